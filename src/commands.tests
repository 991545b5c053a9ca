// Compares the commands with a plain model, over any mix of requests, reconnections and drops.
import ./beam { Ticket }
import ./job { Cut, DatumFlip, Flip, Job, Operation }
import ./model { Kind, Model, Say, Station }

type Event =
  | connect(Station)
  | drop(Station)
  | say(Station, Say)
  | say_on_old_connection(Station, Say)
  | work_properly(Station)  // Without this, few runs would get far into a job.

fn operation_of(kind: Kind) -> Operation {
  match kind {
    :cut => :cut(Cut { datum: "a", at_mm: 10, instruction: "cut" })
    :flip => :flip(Flip { instruction: "roll" })
    :datum_flip =>
      :datum_flip(DatumFlip { datum: "a", expect_mm: 1000, tolerance_mm: 1, instruction: "turn" })
  }
}

// Returns the reply. As in the store, a refused command's edits are discarded.
fn run(edit state: State, session: Session, job: Job, say: Say) -> Text {
  latest = state.beams.get("beam")?.last_ticket else 0
  var draft = copy state
  reply = match say {
    :open => open(edit draft, session, "beam", :found(job))
    :next => next(edit draft, session, "beam", :found(job))
    :close => work(edit draft, session, "beam", :close)
    :acknowledge(age) => work(edit draft, session, "beam", :acknowledge(latest - Ticket(age)))
    :measure(age, reading) =>
      work(edit draft, session, "beam", :measure(latest - Ticket(age), reading.length))
    :report(age, outcome) =>
      work(edit draft, session, "beam", :report(latest - Ticket(age), outcome))
  } catch refusal {
    return replies.refused("beam", refusal)
  }

  state = draft
  reply
}

// Each station's sessions are numbered in turn.
fn session_of(station: Station, number: Int) -> Session {
  Session { station: station.name, id: "{number}" }
}

test "the commands agree with the model" (first: Kind, rest: List<Kind>, events: List<Event>) {
  kinds = [first] + rest
  job = Job("a", kinds.map(kind => operation_of(kind)))
  var model = Model("beam", kinds), state = State.new(), numbers = [1, 1], is_up = [true, true]
  for station in Station.all { state.connect(session_of(station, 1)) }

  for event in events {
    match event {
      :connect(station) => {
        numbers[Int(station)] += 1
        is_up[Int(station)] = true
        state.connect(session_of(station, numbers[Int(station)]))

        // The connection that was replaced notices only now.
        state.disconnect(session_of(station, numbers[Int(station)] - 1))
        model.drop(station)
      }
      :drop(station) => {
        is_up[Int(station)] = false
        state.disconnect(session_of(station, numbers[Int(station)]))
        model.drop(station)
      }
      :say_on_old_connection(station, say) => {
        session = session_of(station, numbers[Int(station)] - 1)
        expect run(edit state, session, job, say).starts_with("REFUSED")
      }
      :say(station, _) | :work_properly(station) => {
        if not is_up[Int(station)] { continue }
        says: List<Say> = if event is :say(_, say) {
          [say]
        } else {
          [:open, :acknowledge(0), :measure(0, :longest), :next]
        }

        for say in says {
          reply = run(edit state, session_of(station, numbers[Int(station)]), job, say)
          expect reply.starts_with(model.answer(station, say))
        }
      }
    }
  }
}
