// These tests run the real main on a simulated network, disk and clock.
import server/scenarios { send_sigterm, wait, write_bytes }

with scenarios

fn token(station: Str) -> Text { "the-secret-token-of-{station}" }

fn with_server(scenario: fn()) {
  stations = ["saw-1", "saw-2", "saw-3"].map(station => "{station}:{token(station)}").join(",")
  scenarios.run(main, settings: ["--listen", "127.0.0.1:8090", "STATIONS={stations}"], scenario)
}

// Sends a line on the named connection, which stays open. Returns the reply, which is empty if
// there wasn't one.
fn send(connection: Str, request: Str) -> Text {
  write_bytes(connection, "{request}\n", 10s).bytes().utf8_lossy().trim_end()
}

fn receive(connection: Str) -> Text {
  write_bytes(connection, "", 1s).bytes().utf8_lossy().trim_end()
}

fn sign_in(connection: Str, station: Str) {
  expect send(connection, "HELLO {station} {token(station)}") == "WELCOME {station}"
}

// ## Connections

test "nothing is answered until a station signs in with its own token" {
  with_server(() => {
    (first_line, goodbye) = each(
      ("PING", "BYE bad-request : begin with HELLO station token\n"),
      ("HELLO saw-1 guess", "BYE bad-token : wrong station or token\n"),
      ("HELLO saw-1 the-secret-token-of-saw-2", "BYE bad-token : wrong station or token\n"),
    )
    reply = write_bytes("a", "{first_line}\nPING\n", 1s)
    expect reply.bytes() == goodbye
    expect reply.is_closed()
  })
}

test "a line that isn't a request closes the connection, and later lines aren't run" {
  with_server(() => {
    sign_in("a", "saw-1")
    reply = write_bytes("a", "PING\r\nSING\nPING\n", 1s)
    expect reply.bytes() == "PONG\nBYE bad-request : that isn't a request\n"
    expect reply.is_closed()

    sign_in("b", "saw-1")
    expect send("b", "x".repeat(1_025)) == "BYE bad-request : the line is too long"
  })
}

test "a station that signs in again replaces its earlier connection, and no other" {
  with_server(() => {
    sign_in("old", "saw-1")
    sign_in("other", "saw-2")
    sign_in("new", "saw-1")
    expect receive("old") == "BYE replaced : this station has signed in again"
    expect send("new", "PING") == "PONG"
    expect send("other", "PING") == "PONG"
  })
}

test "a station is dropped after ten silent minutes" {
  with_server(() => {
    sign_in("a", "saw-1")
    wait(9m)
    expect send("a", "PING") == "PONG"
    wait(11m)
    expect receive("a") == "BYE idle : nothing arrived in time"
  })
}

test "a shutdown tells the stations why" {
  with_server(() => {
    sign_in("a", "saw-1")
    send_sigterm()
    expect receive("a") == "BYE stopping : the server is shutting down"
  })
}
