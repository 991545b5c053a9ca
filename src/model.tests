// A plain model of one beam, written from the spec's words. It keeps a list of what each station
// was told and said, and calls nothing of the real code.
import ./beam { Outcome }
import ./job { Length }

pub type Kind = cut | flip | datum_flip
pub type Station = east | west
pub type Age = Int where -1 <= it <= 2  // How far a ticket is behind the latest one.

// `length` is what `written` rounds to.
pub table Reading | written: Str                | length: Length | is_good: Bool {
  too_short       | "998.99949999999999999999"  | 998.999        | false
  shortest        | "998.9995"                  | 999            | true
  longest         | "1001.00049999999999999999" | 1001           | true
  too_long        | "1001.0005"                 | 1001.001       | false
}

pub type Say = open | close | next | acknowledge(Age) | measure(Age, Reading) | report(Age, Outcome)

// What a beam's job file holds. `corrected` is a valid job that differs from `original` in one cut.
pub type Edition = original | corrected | missing | invalid

data Release {
  step: Int,
  outcome: Outcome? = none,
  was_dropped: Bool = false,
  is_good: Bool? = none,  // Whether its latest reading is within tolerance.
}

pub type Model {
  name: Text,
  kinds: List<Kind>,
  releases: List<Release> = [],  // Ticket n is releases[n - 1].
  holder: Station? = none,
  pub file: Edition = :original,
  pub readonly job: Edition = :original,  // The one that the beam has.
}

pub fn Model.new(take name: Text, take kinds: List<Kind>) -> Model { Model { name, kinds } }

pub fn Model.ticket(self, age: Age) -> Int { @releases.size - age }

fn Model.unsettled(self) -> read Release? {
  @releases.first_where(release => release.outcome is none)
}

fn Model.steps_done(self) -> Int { @releases.count(release => release.outcome == :done) }

fn Model.is_made_flip(self, release: Release) -> Bool {
  release.outcome == :done and @kinds[release.step - 1] is :datum_flip
}

fn Model.is_stopped(self) -> Bool {
  @releases.any(release => release.outcome is none | some(:spoiled))
}

// The model marks a drop as it happens, where the real code finds it later.
pub fn Model.drop(edit self, station: Station) {
  if @holder != station { return }
  @holder = none
  for edit release in @releases {
    if release.outcome is none { release.was_dropped = true }
  }
}

// Returns the code of the refusal, if the file doesn't describe the beam's job.
fn Model.file_refusal(self) -> Text? {
  match @file {
    :missing => "no-job"
    :invalid => "bad-job"
    :original | :corrected => if @file == @job { none } else { "job-changed" }
  }
}

// Returns the code of the refusal, if something other than the file is in the way of NEXT.
fn Model.next_refusal(self) -> Text? {
  if @unsettled() is some(release) {
    return if release.was_dropped { "in-doubt" } else { "outstanding" }
  }

  if @is_stopped() { return "spoiled" }
  flip = try @releases.first_where(release => @is_made_flip(release) and release.is_good != true)
  if flip.is_good is none { "unmeasured" } else { "out-of-tolerance" }
}

fn Model.open(edit self, station: Station) -> Text {
  is_busy = @holder is some(holder) and holder != station
  if not is_busy and @unsettled()?.was_dropped == true {
    @holder = station
    return "ASK"
  }

  if @file is :original | :corrected {
    if is_busy { return "REFUSED {@name} busy" }
    if @releases.is_empty() { @job = @file }
  }

  if @file_refusal() is some(code) { return "REFUSED {@name} {code}" }
  @holder = station
  "OPENED"
}

// Returns how the reply should begin.
pub fn Model.answer(edit self, station: Station, say: Say) -> Text {
  if say is not :open and @holder != station { return "REFUSED {@name} not-open" }

  match say {
    :open => @open(station)
    :close => {
      if @unsettled()?.was_dropped == false { return "REFUSED" }
      @holder = none
      "CLOSED"
    }
    :next => {
      if (@next_refusal() else @file_refusal()) is some(code) { return "REFUSED {@name} {code}" }
      if @steps_done() == @kinds.size { return "FINISHED" }
      step = @steps_done() + 1
      is_begun = @releases.any(release => release.step == step and release.outcome == :partial)
      @releases.push(Release { step })
      begun = if is_begun { "begun=yes " } else { "" }
      "STEP {@name} ticket={@releases.size} step={step} {begun}op={@kinds[step - 1].name}"
    }
    :acknowledge(age) => if @unsettled()?.was_dropped == true {
      "REFUSED"
    } else {
      @settle(age, :done)
    }
    :report(age, outcome) => @settle(age, outcome)
    :measure(age, reading) => {
      index = @releases.size - 1 - age
      release = @releases.get(index) else return "REFUSED"
      if @is_stopped() or not @is_made_flip(release) or release.step != @steps_done() {
        return "REFUSED"
      }

      @releases[index].is_good = reading.is_good
      if reading.is_good { "CONFIRMED" } else { "HELD" }
    }
  }
}

fn Model.settle(edit self, age: Age, outcome: Outcome) -> Text {
  index = @releases.size - 1 - age
  if not (@releases.get(index) is some(release) and release.outcome is none) { return "REFUSED" }
  @releases[index].outcome = outcome
  "OK {@name} done={@steps_done()}"
}
