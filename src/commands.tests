// Compares the commands with a plain model, over any mix of requests, reconnections and drops. The
// model is written from the spec's words. It keeps a list of what each station was told and said,
// and calls nothing of the real code.
import ./beam { Outcome, Ticket }
import ./job { Cut, DatumFlip, Flip, Length, Operation }

type Kind = cut | flip | datum_flip
type Station = east | west
type Age = Int where -1 <= it <= 2  // How far a ticket is behind the latest one.

table Reading | length: Length | is_good: Bool {
  too_short   | 998.999        | false
  shortest    | 999            | true
  longest     | 1001           | true
  too_long    | 1001.001       | false
}

type Say = open | close | next | acknowledge(Age) | measure(Age, Reading) | report(Age, Outcome)

type Event =
  | connect(Station)
  | drop(Station)
  | say(Station, Say)
  | say_on_old_connection(Station, Say)
  | work_properly(Station)  // Without this, few runs would get far into a job.

// ## The model

data Release {
  step: Int,
  outcome: Outcome? = none,
  was_dropped: Bool = false,
  is_measured: Bool = false,
}

type Model {
  kinds: List<Kind>,
  releases: List<Release> = [],  // Ticket n is releases[n - 1].
  holder: Station? = none,
}

fn Model.unsettled(self) -> read Release? {
  @releases.first_where(release => release.outcome is none)
}

fn Model.steps_done(self) -> Int { @releases.count(release => release.outcome == :done) }

fn Model.is_made_flip(self, release: Release) -> Bool {
  release.outcome == :done and @kinds[release.step - 1] is :datum_flip
}

fn Model.is_stopped(self) -> Bool {
  @releases.any(release => release.outcome is none | some(:spoiled))
}

// The model marks a drop as it happens, where the real code finds it later.
fn Model.drop(edit self, station: Station) {
  if @holder != station { return }
  @holder = none
  for edit release in @releases {
    if release.outcome is none { release.was_dropped = true }
  }
}

// Returns how the reply should begin.
fn Model.answer(edit self, station: Station, say: Say) -> Text {
  if say is :open and @holder is none { @holder = station }
  if @holder != station { return "REFUSED" }

  match say {
    :open => if @unsettled()?.was_dropped == true { "ASK" } else { "OPENED" }
    :close => {
      if @unsettled()?.was_dropped == false { return "REFUSED" }
      @holder = none
      "CLOSED"
    }
    :next => {
      if @is_stopped() { return "REFUSED" }
      if @releases.any(release => @is_made_flip(release) and not release.is_measured) {
        return "REFUSED"
      }

      if @steps_done() == @kinds.size { return "FINISHED" }
      step = @steps_done() + 1
      is_begun = @releases.any(release => release.step == step and release.outcome == :partial)
      @releases.push(Release { step })
      begun = if is_begun { "begun=yes " } else { "" }
      "STEP beam ticket={@releases.size} step={step} {begun}op={@kinds[step - 1].name}"
    }
    :acknowledge(age) => if @unsettled()?.was_dropped == true {
      "REFUSED"
    } else {
      @settle(age, :done)
    }
    :report(age, outcome) => @settle(age, outcome)
    :measure(age, reading) => {
      index = @releases.size - 1 - age
      release = @releases.get(index) else return "REFUSED"
      if @is_stopped() or not @is_made_flip(release) or release.step != @steps_done() {
        return "REFUSED"
      }

      @releases[index].is_measured = reading.is_good
      if reading.is_good { "CONFIRMED" } else { "HELD" }
    }
  }
}

fn Model.settle(edit self, age: Age, outcome: Outcome) -> Text {
  index = @releases.size - 1 - age
  if not (@releases.get(index) is some(release) and release.outcome is none) { return "REFUSED" }
  @releases[index].outcome = outcome
  "OK beam done={@steps_done()}"
}

// ## The real commands

fn operation_of(kind: Kind) -> Operation {
  match kind {
    :cut => :cut(Cut { datum: "a", at_mm: 10, instruction: "cut" })
    :flip => :flip(Flip { instruction: "roll" })
    :datum_flip =>
      :datum_flip(DatumFlip { datum: "a", expect_mm: 1000, tolerance_mm: 1, instruction: "turn" })
  }
}

// Returns the reply. As in the store, a refused command's edits are discarded.
fn run(edit state: State, session: Session, job: Job, say: Say) -> Text {
  latest = state.beams.get("beam")?.last_ticket else 0
  action: Action? = match say {
    :open => none
    :close => :close
    :next => :next
    :acknowledge(age) => :acknowledge(latest - Ticket(age))
    :measure(age, reading) => :measure(latest - Ticket(age), reading.length)
    :report(age, outcome) => :report(latest - Ticket(age), outcome)
  }

  var draft = copy state
  reply = (if action is some(act) {
    work(edit draft, session, "beam", act)
  } else {
    open(edit draft, session, "beam", job)
  }) catch refusal {
    return replies.refused("beam", refusal)
  }

  state = draft
  reply
}

// Each station's sessions are numbered in turn.
fn session_of(station: Station, number: Int) -> Session {
  Session { station: station.name, id: "{number}" }
}

test "the commands agree with the model" (first: Kind, rest: List<Kind>, events: List<Event>) {
  kinds = [first] + rest
  job = Job("a", kinds.map(kind => operation_of(kind)))
  var model = Model { kinds }, state = State.new(), numbers = [1, 1], is_up = [true, true]
  for station in Station.all { state.connect(session_of(station, 1)) }

  for event in events {
    match event {
      :connect(station) => {
        numbers[Int(station)] += 1
        is_up[Int(station)] = true
        state.connect(session_of(station, numbers[Int(station)]))

        // The connection that was replaced notices only now.
        state.disconnect(session_of(station, numbers[Int(station)] - 1))
        model.drop(station)
      }
      :drop(station) => {
        is_up[Int(station)] = false
        state.disconnect(session_of(station, numbers[Int(station)]))
        model.drop(station)
      }
      :say_on_old_connection(station, say) => {
        session = session_of(station, numbers[Int(station)] - 1)
        expect run(edit state, session, job, say).starts_with("REFUSED")
      }
      :say(station, _) | :work_properly(station) => {
        if not is_up[Int(station)] { continue }
        says: List<Say> = if event is :say(_, say) {
          [say]
        } else {
          [:open, :acknowledge(0), :measure(0, :longest), :next]
        }

        for say in says {
          reply = run(edit state, session_of(station, numbers[Int(station)]), job, say)
          expect reply.starts_with(model.answer(station, say))
        }
      }
    }
  }
}
