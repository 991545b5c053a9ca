// Compares the commands with a plain model, over any mix of requests, edits and drops.
import ./beam { Ticket }
import ./job { Job }
import ./model { Act, Edition, Edits, File, Form, Kind, Model, Pause, Say, Station }

type Event =
  | connect(Station)
  | drop(Station)
  | say(Station, Say)
  | say_on_old_connection(Station, Say)
  | work_properly(Station, Form)            // Without this, few runs would get far into a job.
  | revise_properly(Station, Edits, Pause)  // Nor would many revise one.
  | edit_file(Edition)

fn lookup_of(file: File) -> Lookup {
  match file {
    :valid(plan) => :found(Job(plan.datum, plan.operations()))
    :missing => :missing
    :invalid => :invalid("it's broken")
  }
}

// Returns the reply. As in the store, a refused command's edits are discarded.
fn run(edit state: State, session: Session, file: File, say: Say) -> Text {
  latest = state.beams.get("beam")?.last_ticket else 0
  lookup = lookup_of(file)
  var draft = copy state, tx = saved_state.fake_tx("", Moment.epoch())
  reply = match say {
    :open => open(edit draft, session, "beam", lookup)
    :next => next(edit draft, session, "beam", lookup)
    :revise => revise(edit draft, edit tx, session, "beam", lookup)
    :close => work(edit draft, session, "beam", :close)
    :acknowledge(age) => work(edit draft, session, "beam", :acknowledge(latest - Ticket(age)))
    :acknowledge_then_next(age) => {
      // These are two changes, so the first stands even if the second is refused.
      first = run(edit state, session, file, :acknowledge(age))
      return if first.starts_with("OK") { run(edit state, session, file, :next) } else { first }
    }
    :measure(age, reading) =>
      work(edit draft, session, "beam", :measure(latest - Ticket(age), reading.length))
    :mistype(age, _) => work(edit draft, session, "beam", :mistyped_reading(latest - Ticket(age)))
    :report(age, outcome) =>
      work(edit draft, session, "beam", :report(latest - Ticket(age), outcome))
  } catch Refusal(refusal) {
    if say is :mistype(_, _) { return replies.bad_arguments }
    return replies.refused("beam", refusal)
  }

  state = draft
  reply
}

// The commands' state and the model, which are given the same events. Each station's sessions are
// numbered from 1.
type Comparison {
  model: Model,
  state: State = State.new(),
  numbers: List<Int> = [1, 1],
  is_up: List<Bool> = [true, true],
}

fn Comparison.session(self, station: Station) -> Session {
  Session { station: station.name, id: "{@numbers[Int(station)]}" }
}

fn Comparison.old_session(self, station: Station) -> Session {
  Session { station: station.name, id: "{@numbers[Int(station)] - 1}" }
}

fn Comparison.play(edit self, event: Event) {
  match event {
    :connect(station) => @connect(station)
    :drop(station) => @drop(station)
    :say(station, say) => @perform(station, [:say(say)])
    :say_on_old_connection(station, say) => @expect_turned_away(@old_session(station), say)
    :work_properly(station, form) => @perform(station, [Act.edit_file(:edited([]))] + form.acts())
    :revise_properly(station, edits, pause) => @perform(station, pause.acts(edits))
    :edit_file(edition) => @model.edit_file(edition)
  }
}

fn Comparison.connect(edit self, station: Station) {
  @numbers[Int(station)] += 1
  @is_up[Int(station)] = true
  @state.connect(@session(station))
  @state.disconnect(@old_session(station))  // The connection that was replaced notices only now.
  @model.drop(station)
}

fn Comparison.drop(edit self, station: Station) {
  @is_up[Int(station)] = false
  @state.disconnect(@session(station))
  @model.drop(station)
}

fn Comparison.perform(edit self, station: Station, acts: [Act]) {
  if not @is_up[Int(station)] { return }

  session = @session(station)
  for act in acts {
    match act {
      :edit_file(edition) => @model.edit_file(edition)
      :say(say) => {
        reply = run(edit @state, session, @model.file, say)
        expect reply.starts_with(@model.answer(station, say))
      }
    }
  }
}

fn Comparison.expect_turned_away(edit self, session: Session, say: Say) {
  expected = if say is :mistype(_, _) { "ERROR bad-arguments : an argument" } else { "REFUSED" }
  expect run(edit @state, session, @model.file, say).starts_with(expected)
}

test "the commands agree with the model" (first: Kind, rest: List<Kind>, events: List<Event>) {
  var comparison = Comparison { model: Model("beam", [first] + rest) }
  for station in Station.all { comparison.state.connect(comparison.session(station)) }
  for event in events { comparison.play(event) }
}
