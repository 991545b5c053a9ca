// A plain model of one beam, written from the spec's words. It keeps a list of what each station
// was told and said, and calls nothing of the real code.
import ./beam { Outcome }
import ./job { Cut, DatumFlip, Flip, Length, Operation }

pub type Kind = cut | flip | datum_flip
pub type Station = east | west
pub type Age = Int where -1 <= it <= 2  // How far a ticket is behind the latest one.

pub const ages: List<Age> = [-1, 0, 1, 2]

// `length` is what `written` rounds to. A corrected flip is just wide enough to pass them all.
pub table Reading | written: Str                | length: Length | is_good: Bool {
  too_short       | "998.99949999999999999999"  | 998.999        | false
  shortest        | "998.9995"                  | 999            | true
  longest         | "1001.00049999999999999999" | 1001           | true
  too_long        | "1001.0005"                 | 1001.001       | false
}

// What a station may send in place of a reading. Most would pass if the server guessed at them.
pub table Typo  | written: Str {
  nothing       | ""
  comma         | "1000,5"
  letters       | "1OOO"
  unit          | "1000mm"
  extra_word    | "1000 mm"
  repeated      | "1000 1000 1000"
  too_large     | "1000000.001"
  too_fine      | "1000.000000000000000000001"
  long_exponent | "1e0003"
}

pub type Say =
  | open
  | close
  | next
  | revise
  | acknowledge(Age)
  | acknowledge_then_next(Age)
  | measure(Age, Reading)
  | mistype(Age, Typo)
  | report(Age, Outcome)

// One thing that's done to a beam, by a station or by the shop.
pub type Act = say(Say) | edit_file(Edition)

// Which form of ACK a station uses, as it finishes the operation that's out and gets another.
pub type Form = plain | with_next

pub fn Form.acts(self) -> List<Act> {
  acknowledgment: Say = if self is :plain { :acknowledge(0) } else { :acknowledge_then_next(0) }
  [:say(:open), :say(acknowledgment), :say(:measure(0, :longest)), :say(:next)]
}

// How a station leaves the operation that's out, before it revises the job.
pub type Pause = after(Reading) | partway

// The station pauses, the shop makes these edits, and the station takes them and goes on.
pub fn Pause.acts(self, edits: Edits) -> List<Act> {
  pausing: List<Act> = match self {
    :after(reading) => [:say(:acknowledge(0)), :say(:measure(0, reading))]
    :partway => [:say(:report(0, :partial))]
  }

  pausing + [:edit_file(:edited(edits)), :say(:revise), :say(:next)]
}

// One step of a job. Correcting it changes one of its fields.
data Step { kind: Kind, is_corrected: Bool = false }

// A valid job. Every datum flip is to "end-b".
pub type Plan { pub readonly datum: Text = "end-a", steps: List<Step> }

pub fn Plan.operations(self) -> List<Operation> {
  var datum = @datum, operations = List<Operation>()
  for step in @steps {
    if step.kind is :datum_flip { datum = "end-b" }
    operations.push(match step.kind {
      :cut => :cut(Cut { datum, at_mm: step.at(), instruction: "cut" })
      :flip => :flip(Flip { instruction: if step.is_corrected { "spin" } else { "roll" } })
      :datum_flip => :datum_flip(DatumFlip {
        datum,
        expect_mm: 1000,
        tolerance_mm: if step.is_corrected { 1.001 } else { 1 },
        instruction: "turn",
      })
    })
  }

  operations
}

fn Step.at(self) -> Length {
  if @is_corrected { 110 } else { 100 }
}

// The starting datum counts as step 0.
fn Plan.differs_at(self, other: Plan, number: Int) -> Bool {
  if number == 0 { return @datum != other.datum }
  @steps.get(number - 1) != other.steps.get(number - 1)
}

pub type Place = Int where -2 <= it <= 2  // How far a step is past the first that isn't done.
pub type Edit = correct(Place) | insert(Place, Kind) | remove(Place) | rename_datum
pub type Edits = List<Edit> where it.size <= 3

// What the shop does to a job file. Edits are made to the job that the beam has.
pub type Edition = edited(Edits) | missing | invalid

pub type File = valid(Plan) | missing | invalid

data Release {
  step: Int,
  outcome: Outcome? = none,
  was_dropped: Bool = false,
  is_good: Bool? = none,  // Whether its latest reading is within tolerance.
}

pub type Model {
  name: Text,
  releases: List<Release> = [],  // Ticket n is releases[n - 1].
  holder: Station? = none,
  was_opened: Bool = false,
  is_spoiled: Bool = false,
  pub readonly file: File,
  job: Plan,  // The one that the beam has.
}

pub fn Model.new(take name: Text, kinds: [Kind]) -> Model {
  job = Plan { steps: kinds.map(kind => Step { kind }) }
  Model { name, file: :valid(job), job }
}

pub fn Model.edit_file(edit self, edition: Edition) {
  @file = match edition {
    :edited(edits) => :valid(@job_after(edits))
    :missing => :missing
    :invalid => :invalid
  }
}

fn Model.job_after(self, edits: Edits) -> Plan {
  var plan = @job
  for change in edits {
    last = plan.steps.size - 1
    match change {
      :correct(place) => {
        edit step = plan.steps[(@steps_done() + place).clamp(0, last)]
        step.is_corrected = not step.is_corrected
      }
      :insert(place, kind) =>
        plan.steps.insert((@steps_done() + place).clamp(0, last + 1), Step { kind })
      :remove(place) => if last > 0 {
        _ = plan.steps.remove((@steps_done() + place).clamp(0, last))
      }
      :rename_datum => plan.datum = if plan.datum == "end-a" { "end-c" } else { "end-a" }
    }
  }

  plan
}

// Returns what the file has as the first step that isn't done.
pub fn Model.next_in_file(self) -> Operation? {
  :valid(plan) = @file else return none
  operations = plan.operations()
  operations.get(@steps_done())
}

pub fn Model.ticket(self, age: Age) -> Int { @releases.size - age }

fn Model.unsettled(self) -> read Release? {
  @releases.first_where(release => release.outcome is none)
}

fn Model.steps_done(self) -> Int { @releases.count(release => release.outcome == :done) }

fn Model.is_made_flip(self, release: Release) -> Bool {
  release.outcome == :done and @job.steps[release.step - 1].kind is :datum_flip
}

// Returns the code of the refusal, if an operation is unsettled or the beam is spoiled.
fn Model.stoppage(self) -> Text? {
  if @unsettled() is some(release) {
    return if release.was_dropped { "in-doubt" } else { "outstanding" }
  }

  if @is_spoiled { "spoiled" } else { none }
}

// The model marks a drop as it happens, where the real code finds it later.
pub fn Model.drop(edit self, station: Station) {
  if @holder != station { return }
  @holder = none
  for edit release in @releases {
    if release.outcome is none { release.was_dropped = true }
  }
}

// Returns the code of the refusal, if the file doesn't describe the beam's job.
fn Model.file_refusal(self) -> Text? {
  match @file {
    :missing => "no-job"
    :invalid => "bad-job"
    :valid(plan) => if plan == @job { none } else { "job-changed" }
  }
}

// Returns the code of the refusal, if something other than the file is in the way of NEXT.
fn Model.next_refusal(self) -> Text? {
  if @stoppage() is some(code) { return code }
  flip = try @releases.first_where(release => @is_made_flip(release) and release.is_good != true)
  if flip.is_good is none { "unmeasured" } else { "out-of-tolerance" }
}

fn Model.open(edit self, station: Station) -> Text {
  is_busy = @holder is some(holder) and holder != station
  if not is_busy and @unsettled()?.was_dropped == true {
    @holder = station
    return "ASK"
  }

  if @file is :valid(plan) {
    if is_busy { return "REFUSED {@name} busy" }
    if @releases.is_empty() { @job = plan }
  }

  if @file_refusal() is some(code) { return "REFUSED {@name} {code}" }
  @holder = station
  @was_opened = true
  warning = if @is_spoiled { " spoiled=yes : " } else { "" }
  "OPENED {@name} done={@steps_done()} total={@job.steps.size}{warning}"
}

fn Model.is_fixed(self, number: Int) -> Bool {
  @releases.any(release => {
    release.outcome is some(:done | :partial) and (number == 0 or release.step == number)
  })
}

fn Model.may_change(self, number: Int, plan: Plan) -> Bool {
  if not @is_fixed(number) { return true }
  number == @steps_done()
    and @job.steps.get(number - 1)?.kind == :datum_flip
    and plan.steps.get(number - 1)?.kind == :datum_flip
    and not @is_fixed(number + 1)
}

fn Model.revise(edit self, station: Station) -> Text {
  refused = "REFUSED {@name}"
  if not @was_opened { return "{refused} not-open" }
  if @holder is some(holder) and holder != station { return "{refused} busy" }
  if @is_spoiled { return "{refused} spoiled" }
  if @unsettled() is some(release) {
    code = if release.was_dropped { "in-doubt" } else { "outstanding" }
    return "{refused} {code} ticket={@releases.size} step={release.step} "
  }

  plan = match @file {
    :valid(valid) => valid
    :missing => return "{refused} no-job"
    :invalid => return "{refused} bad-job"
  }

  var changed = List<Int>()
  for number in 0..=max(@job.steps.size, plan.steps.size) {
    if not @job.differs_at(plan, number) { continue }
    if not @may_change(number, plan) { return "{refused} rewrites-work step={number} " }
    changed.push(number)
  }

  var words = ""
  for edit release in @releases {
    if changed.has(release.step) and release.is_good.take() is not none { words = " : " }
  }

  @job = plan
  @holder = station
  first = changed.first().map(number => "{number}") else "none"
  "REVISED {@name} done={@steps_done()} total={plan.steps.size} changed={first}{words}"
}

// Returns how the reply should begin.
pub fn Model.answer(edit self, station: Station, say: Say) -> Text {
  if say is not :open | :revise | :mistype(_, _) and @holder != station {
    return "REFUSED {@name} not-open"
  }

  match say {
    :open => @open(station)
    :revise => @revise(station)
    :close => {
      if @unsettled()?.was_dropped == false { return "REFUSED" }
      @holder = none
      "CLOSED"
    }
    :next => {
      if (@next_refusal() else @file_refusal()) is some(code) { return "REFUSED {@name} {code}" }
      if @steps_done() == @job.steps.size { return "FINISHED" }
      step = @steps_done() + 1
      is_begun = @releases.any(release => release.step == step and release.outcome == :partial)
      @releases.push(Release { step })
      begun = if is_begun { "begun=yes " } else { "" }
      "STEP {@name} ticket={@releases.size} step={step} {begun}op={@job.steps[step - 1].kind.name}"
    }
    :acknowledge(age) => if @unsettled()?.was_dropped == true {
      "REFUSED"
    } else {
      @settle(age, :done)
    }
    :acknowledge_then_next(age) => {
      reply = @answer(station, :acknowledge(age))
      if reply.starts_with("OK") { @answer(station, :next) } else { reply }
    }
    :report(age, :spoiled) => @spoil(age)
    :report(age, outcome) => @settle(age, outcome)
    :measure(age, reading) => @measure(age, reading)
    :mistype(age, _) => {
      if @holder == station and @find_measurable(age) is some(index) {
        @releases[index].is_good = none
        return "ERROR bad-arguments : that isn't a valid reading"
      }

      "ERROR bad-arguments : an argument is"
    }
  }
}

// Returns where the release under this ticket is, if it's the flip that can be measured.
fn Model.find_measurable(self, age: Age) -> Int? {
  if @stoppage() == "spoiled" { return none }
  if @unsettled() is some(out) and @job.steps[out.step - 1].kind is :datum_flip { return none }
  index = try @releases.find_last_where(release => @is_made_flip(release))
  if index + 1 == @ticket(age) { index } else { none }
}

fn Model.measure(edit self, age: Age, reading: Reading) -> Text {
  index = @find_measurable(age) else return "REFUSED {@name} {@stoppage() else "wrong-flip"} "
  step = @releases[index].step
  is_good = reading.is_good or @job.steps[step - 1].is_corrected
  @releases[index].is_good = is_good
  if is_good { return "CONFIRMED" }
  "HELD {@name} out-of-tolerance ticket={index + 1} step={step} "
}

fn Model.spoil(edit self, age: Age) -> Text {
  if @is_spoiled { return "REFUSED {@name} spoiled " }
  was_issued = @releases.get(@ticket(age) - 1) is not none
  reply = if @unsettled() is none and was_issued {
    "OK {@name} done={@steps_done()} "
  } else {
    @settle(age, :spoiled)
  }

  @is_spoiled = reply.starts_with("OK")
  reply
}

fn Model.settle(edit self, age: Age, outcome: Outcome) -> Text {
  index = @releases.size - 1 - age
  release = @releases.get(index) else return "REFUSED {@name} stale-ticket "
  if release.outcome is some(earlier) {
    return "REFUSED {@name} {if earlier is :done { "already-done" } else { "stale-ticket" }} "
  }

  @releases[index].outcome = outcome
  "OK {@name} done={@steps_done()}"
}
