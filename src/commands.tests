// Compares the commands with a plain model, over any mix of requests, edits and drops.
import ./beam { Ticket }
import ./job { Job }
import ./model { Edition, Edits, File, Form, Kind, Model, Pause, Say, Station }

type Event =
  | connect(Station)
  | drop(Station)
  | say(Station, Say)
  | say_on_old_connection(Station, Say)
  | work_properly(Station, Form)            // Without this, few runs would get far into a job.
  | revise_properly(Station, Edits, Pause)  // Nor would many revise one.
  | edit_file(Edition)

fn lookup_of(file: File) -> Lookup {
  match file {
    :valid(plan) => :found(Job(plan.datum, plan.operations()))
    :missing => :missing
    :invalid => :invalid("it's broken")
  }
}

// Returns the reply. As in the store, a refused command's edits are discarded.
fn run(edit state: State, session: Session, file: File, say: Say) -> Text {
  latest = state.beams.get("beam")?.last_ticket else 0
  lookup = lookup_of(file)
  var draft = copy state, tx = saved_state.fake_tx("", Moment.epoch())
  reply = match say {
    :open => open(edit draft, session, "beam", lookup)
    :next => next(edit draft, session, "beam", lookup)
    :revise => revise(edit draft, edit tx, session, "beam", lookup)
    :close => work(edit draft, session, "beam", :close)
    :acknowledge(age) => work(edit draft, session, "beam", :acknowledge(latest - Ticket(age)))
    :acknowledge_then_next(age) => {
      // These are two changes, so the first stands even if the second is refused.
      first = run(edit state, session, file, :acknowledge(age))
      return if first.starts_with("OK") { run(edit state, session, file, :next) } else { first }
    }
    :measure(age, reading) =>
      work(edit draft, session, "beam", :measure(latest - Ticket(age), reading.length))
    :mistype(age, _) => work(edit draft, session, "beam", :mistyped_reading(latest - Ticket(age)))
    :report(age, outcome) =>
      work(edit draft, session, "beam", :report(latest - Ticket(age), outcome))
  } catch Refusal(refusal) {
    if say is :mistype(_, _) { return replies.bad_arguments }
    return replies.refused("beam", refusal)
  }

  state = draft
  reply
}

// Each station's sessions are numbered in turn.
fn session_of(station: Station, number: Int) -> Session {
  Session { station: station.name, id: "{number}" }
}

test "the commands agree with the model" (first: Kind, rest: List<Kind>, events: List<Event>) {
  kinds = [first] + rest
  var model = Model("beam", kinds), state = State.new(), numbers = [1, 1], is_up = [true, true]
  for station in Station.all { state.connect(session_of(station, 1)) }

  for event in events {
    match event {
      :connect(station) => {
        numbers[Int(station)] += 1
        is_up[Int(station)] = true
        state.connect(session_of(station, numbers[Int(station)]))

        // The connection that was replaced notices only now.
        state.disconnect(session_of(station, numbers[Int(station)] - 1))
        model.drop(station)
      }
      :drop(station) => {
        is_up[Int(station)] = false
        state.disconnect(session_of(station, numbers[Int(station)]))
        model.drop(station)
      }
      :say_on_old_connection(station, say) => {
        session = session_of(station, numbers[Int(station)] - 1)
        expected = if say is :mistype(_, _) {
          "ERROR bad-arguments : an argument"
        } else {
          "REFUSED"
        }

        expect run(edit state, session, model.file, say).starts_with(expected)
      }
      :edit_file(edition) => model.edit_file(edition)
      :say(station, _) | :work_properly(station, _) | :revise_properly(station, _, _) => {
        if not is_up[Int(station)] { continue }
        if event is :work_properly(_, _) { model.edit_file(:edited([])) }
        says: List<Say> = match event {
          :say(_, say) => [say]
          :work_properly(_, form) => form.says()
          :revise_properly(_, _, pause) => pause.says()
          else => []
        }

        for say in says {
          if say is :revise and event is :revise_properly(_, edits, _) {
            model.edit_file(:edited(edits))
          }

          reply = run(edit state, session_of(station, numbers[Int(station)]), model.file, say)
          expect reply.starts_with(model.answer(station, say))
        }
      }
    }
  }
}
