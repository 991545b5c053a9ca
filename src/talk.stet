// Handles one station's connection: it signs the station in, and then answers each line with one.
import error
import net
import tasks
import uuid
import server/auth_throttle
import server/config
import server/listener
import server/rules
import ./protocol
import ./session { Session }
import ./state { database }
import ./name { Name }

const max_line_size = 1_024

pub const options: listener.Options = listener.Options {
  idle_timeout: 10m,
  request_read_timeout: 30s,
  shutdown_timeout: 4s,
}

// However a connection ends, even in a panic, this is dropped and its session ends.
unique type Presence { station: Name, id: Text } cleanup disconnect(Session { station, id })

fn disconnect(session: Session) {
  database.change(rules.no_caller(), (state, _) => state.disconnect(session)) catch e {
    Log.line("{session.station} counts as connected until it signs in again: {e}")
  }
}

pub fn handle_connection(edit connection: listener.Connection, tokens: config.Tokens) {
  connection.mark_idle()
  hello = protocol.parse_hello(connection.read_line(max_line_size))
    else return connection.send(goodbye("bad-request", "begin with HELLO station token"))

  match auth_throttle.verify_token_text(connection.socket, hello.token, tokens) {
    :valid(owner) if owner == hello.station => {}
    :valid(_) | :invalid => return connection.send(goodbye("bad-token", "wrong station or token"))
    :try_later => return connection.send(goodbye("try-later", "too many wrong tokens"))
  }

  session = Session { station: hello.station, id: "{uuid.v4(Random.bytes(16))}" }
  _presence = Presence { station: session.station, id: session.id }
  serve_session(edit connection, session) catch error.Error(e) {
    Log.line("can't save a change for {session.station}: {e}")
    connection.send(goodbye("save-failed", "the request may or may not have been saved"))
  }
}

fn serve_session(edit connection: listener.Connection, session: Session) {
  database.change(rules.no_caller(), (state, _) => state.connect(session))
  connection.send("WELCOME {session.station}\n")

  loop {
    replacement = database.watch(state => not state.is_connected(session))
    if not database.state().is_connected(session) {
      return connection.send(goodbye("replaced", "this station has signed in again"))
    }

    connection.mark_idle()  // A shutdown doesn't wait for a connection that is between requests.
    line = connection.read_line_or(max_line_size, replacement.key, () => replacement.is_due())
      else continue

    // A bad line closes the connection, since the client may be speaking some other protocol.
    request = protocol.parse(line)
      else return connection.send(goodbye("bad-request", "that isn't a request"))
    connection.send("{respond(request)}\n")
  }
}

fn respond(request: protocol.Request) -> Text {
  match request {
    :ping => "PONG"
  }
}

fn goodbye(code: Str, explanation: Str) -> Text { "BYE {code} : {explanation}\n" }

// The listener calls this whenever a connection ends, unless handle_connection returned normally.
pub fn send_goodbye(socket: net.Conn, reason: listener.EndReason) {
  line = match reason {
    :full => goodbye("full", "the server has no room for this connection")
    :idle => goodbye("idle", "nothing arrived in time")
    :draining => goodbye("stopping", "the server is shutting down")
    :too_long => goodbye("bad-request", "the line is too long")
    :stopped(_) | :closed | :aborted => return
  }

  _ = Net.write(socket, line)
}
