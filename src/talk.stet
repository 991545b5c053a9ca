// Handles one station's connection: it signs the station in, and then answers each line with one.
import error
import net
import tasks
import uuid
import server/auth_throttle
import server/config
import server/listener
import server/rules
import server/saved_state
import ./beam { Beam, Refusal }
import ./commands
import ./name { Name }
import ./precheck
import ./presence { Present }
import ./protocol
import ./replies
import ./session { Session }
import ./state { database, State }
import ./jobs_folder

const max_line_size = 1_024
const min_token_size = 16  // A shorter one could be guessed, so it isn't taken even if it's listed.

pub const options: listener.Options = listener.Options {
  idle_timeout: 10m,
  request_read_timeout: 30s,
  shutdown_timeout: 4s,
}

pub fn handle_connection(edit connection: listener.Connection, tokens: config.Tokens, jobs: Path) {
  // A connection is served only as the station whose token it gave, and never for a short token.
  claim before serve_session(_, session, _) {
    any auth_throttle.verify_token_text(_, token, _) returned outcome {
      outcome is :valid(owner) and owner == session.station and token.size >= 16
    }
  }

  connection.mark_idle()
  hello = protocol.parse_hello(connection.read_line(max_line_size))
    else return connection.send(goodbye("bad-request", "begin with HELLO station token"))

  match auth_throttle.verify_token_text(connection.socket, hello.token, tokens) {
    :valid(owner) if owner == hello.station and hello.token.size >= min_token_size => {}
    :valid(_) | :invalid => return connection.send(goodbye("bad-token", "wrong station or token"))
    :try_later => return connection.send(goodbye("try-later", "too many wrong tokens"))
  }

  session = Session { station: hello.station, id: "{uuid.v4(Random.bytes(16))}" }
  _presence = Present.arrive(session)
  serve_session(edit connection, session, jobs) catch error.Error(e) {
    Log.line("can't save a change for {session.station}: {e}")
    connection.send(goodbye("save-failed", "the request may or may not have been saved"))
  }
}

fn serve_session(edit connection: listener.Connection, session: Session, jobs: Path) {
  // What's carried out is the line that was just parsed, once, in this connection's name.
  claim before respond(request, sender, _) {
    sender == session
      and last protocol.parse returned request
      and respond.calls.size < protocol.parse.calls.size
  }

  // Anything that's sent about a beam is the reply to the latest request, and is sent only once.
  claim before listener.Connection.send(_, sent) {
    sent.starts_with("WELCOME ")
      or sent.starts_with("BYE ")
      or sent == "{replies.bad_arguments}\n"
      or (last protocol.parse returned _
        and last respond returned answer
        and sent == "{answer}\n"
        and listener.Connection.send.calls.size == protocol.parse.calls.size)
  }

  database.change(rules.no_caller(), (state, _) => state.connect(session))
  connection.send("WELCOME {session.station}\n")

  loop {
    replacement = database.watch(state => not state.is_connected(session))
    if not database.state().is_connected(session) {
      return connection.send(goodbye("replaced", "this station has signed in again"))
    }

    connection.mark_idle()  // A shutdown doesn't wait for a connection that is between requests.
    line = connection.read_line_or(max_line_size, replacement.key, () => replacement.is_due())
      else continue

    reply = respond(protocol.parse(line), session, jobs) catch protocol.BadLine(problem) {
      match problem {
        :bad_arguments => replies.bad_arguments

        // The client may be speaking another protocol, so its later lines mustn't run as requests.
        :unknown_request => return connection.send(goodbye("bad-request", "that isn't a request"))
      }
    }

    connection.send("{reply}\n")
    connection.flush()  // The next request may wait for the disk.
  }
}

fn respond(request: protocol.Request, session: Session, jobs: Path) -> Text {
  // A request reaches only its own command, with its own arguments.
  claim before commands.work(_, sender, name, action) {
    sender == session
      and (request == :work(name, action)
        or (action is :acknowledge(ticket) and request == :acknowledge_then_next(name, ticket)))
  }

  claim before commands.open(_, sender, name, file) {
    sender == session and request == :open(name) and jobs_folder.load(jobs, name) returned file
  }

  claim before commands.next(_, sender, name, file) {
    sender == session
      and asks_for_step(request, name)
      and jobs_folder.load(jobs, name) returned file
  }

  claim before commands.revise(_, _, sender, name, file) {
    sender == session and request == :revise(name) and jobs_folder.load(jobs, name) returned file
  }

  // A step is released, or a beam called finished, only by the job that its file has just given.
  claim before Beam.release(beam, _) {
    request is :next(name) | :acknowledge_then_next(name, _)
      and jobs_folder.load(jobs, name) returned :found(beam.job)
  }

  // An ACK with `next` is saved before the file is read, so a step never comes without it, and the
  // file can't keep it from counting.
  claim before jobs_folder.load(_, _) {
    if request is :acknowledge_then_next(_, _) { is_work_saved() }
  }

  // It's never answered with OK, or with anything but a refusal or what NEXT's command says.
  claim if succeeds and request is :acknowledge_then_next(_, _) {
    result.starts_with("REFUSED ") or commands.next returned result
  }

  // A beam is never refused as busy without a look at whether its holder has dropped.
  claim before commands.open(_, _, name, _) { disconnect_if_dropped(name) returned _ }
  claim before commands.revise(_, _, _, name, _) { disconnect_if_dropped(name) returned _ }

  claim if succeeds and request is :ping { result == "PONG" }
  claim if succeeds and is_mistyped(request) { result.starts_with("ERROR bad-arguments : ") }

  // Unless a request about a beam is turned away, it gets its command's reply, once that's saved.
  claim if succeeds and request is not :ping and not is_turned_away(request, result) {
    saved_state.Database<State>.change<Text> returned result
      and (commands.open returned result
        or commands.next returned result
        or commands.revise returned result
        or commands.work returned result)
  }

  match request {
    :ping => "PONG"
    :open(name) => reply_or_refuse(name, () => run_open(session, name, jobs))
    :next(name) => reply_or_refuse(name, () => run_next(session, name, jobs))
    :revise(name) => reply_or_refuse(name, () => run_revise(session, name, jobs))
    :acknowledge_then_next(name, ticket) => reply_or_refuse(name, () => {
      // This is saved by itself, so it counts whatever becomes of the file or the next step.
      _ = run_work(session, name, :acknowledge(ticket))
      run_next(session, name, jobs)
    })

    // Where a valid reading would be refused, a mistyped one is just another malformed line.
    :work(name, action) if action is :mistyped_reading(_) => run_work(
      session, name, action,
    ) catch Refusal(_) {
      replies.bad_arguments
    }
    :work(name, action) => reply_or_refuse(name, () => run_work(session, name, action))
  }
}

spec fn asks_for_step(request: protocol.Request, name: Name) -> Bool {
  request is :next(beam) | :acknowledge_then_next(beam, _) and beam == name
}

spec fn is_mistyped(request: protocol.Request) -> Bool { request is :work(_, :mistyped_reading(_)) }

// Whether this is a refusal, or the usual ERROR that a mistyped reading gets in place of one.
spec fn is_turned_away(request: protocol.Request, reply: Str) -> Bool {
  if is_mistyped(request) { reply == replies.bad_arguments } else { reply.starts_with("REFUSED ") }
}

// Whether `commands.work` has gone ahead, and the store has saved its change.
spec fn is_work_saved() -> Bool {
  any commands.work returned reply { saved_state.Database<State>.change<Text> returned reply }
}

fn reply_or_refuse(name: Name, run: fn() -> Text fails Refusal | error.Error) -> Text {
  run() catch Refusal(refusal) { replies.refused(name, refusal) }
}

fn run_open(session: Session, name: Name, jobs: Path) -> Text {
  file = jobs_folder.load(jobs, name)
  precheck.open(database.state(), session, name, file)
  disconnect_if_dropped(name)
  save((state, _) => commands.open(edit state, session, name, file))
}

fn run_next(session: Session, name: Name, jobs: Path) -> Text {
  precheck.next(database.state(), session, name)
  file = jobs_folder.load(jobs, name)
  save((state, _) => commands.next(edit state, session, name, file))
}

fn run_revise(session: Session, name: Name, jobs: Path) -> Text {
  precheck.revise(database.state(), session, name)
  file = jobs_folder.load(jobs, name)
  disconnect_if_dropped(name)
  save((state, tx) => commands.revise(edit state, edit tx, session, name, file))
}

fn run_work(session: Session, name: Name, action: protocol.Action) -> Text {
  precheck.work(database.state(), session, name, action)
  save((state, _) => commands.work(edit state, session, name, action))
}

// Ends the session that has this beam, if its connection is gone. A session never comes back, so
// that's still so when the change runs. If the change fails, the next request tries again.
fn disconnect_if_dropped(name: Name) {
  claim before State.disconnect(_, ended) { Present.has(ended) returned false }

  holder = database.state().beams.get(name)?.holder else return
  if Present.has(holder) { return }
  database.change(rules.no_caller(), (state, _) => state.disconnect(holder))
}

// Returns the command's reply once its edits are on disk. If it's refused, they're discarded.
fn save(command: pure fn(edit State, edit saved_state.Tx) -> Text fails Refusal) -> Text {
  database.change(rules.no_caller(), (state, tx) => command(edit state, edit tx))
}

fn goodbye(code: Str, explanation: Str) -> Text { "BYE {code} : {explanation}\n" }

// The listener calls this whenever a connection ends, unless handle_connection returned normally.
pub fn send_goodbye(socket: net.Conn, reason: listener.EndReason) {
  line = match reason {
    :full => goodbye("full", "the server has no room for this connection")
    :idle => goodbye("idle", "nothing arrived in time")
    :draining => goodbye("stopping", "the server is shutting down")
    :too_long => goodbye("bad-request", "the line is too long")
    :stopped(_) | :closed | :aborted => return
  }

  _ = Net.write(socket, line)
}
