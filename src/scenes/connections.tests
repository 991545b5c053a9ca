// Signing in, and the ways that a connection ends.
import fake_net
import net
import server/listener
import server/scenarios { close, send_sigterm, wait, write_bytes, write_file }
import ./samples { brace }
import ./shop { ask, receive, send, sign_in, token, with_server, with_stations, work_on }

with scenarios

const bad_token = "BYE bad-token : wrong station or token"

// ## Signing in

test "nothing is answered until a station signs in with its own token" {
  with_server(() => {
    (first_line, goodbye) = each(
      ("PING", "BYE bad-request : begin with HELLO station token\n"),
      ("HELLO saw-1 guess", "BYE bad-token : wrong station or token\n"),
      ("HELLO saw-1 the-secret-token-of-saw-2", "BYE bad-token : wrong station or token\n"),
    )
    reply = write_bytes("a", "{first_line}\nPING\n", 1s)
    expect reply.bytes() == goodbye
    expect reply.is_closed()
  })
}

test "a token of 15 bytes doesn't sign in, even if it's listed, and one of 16 does" {
  with_stations("saw-1:123456789012345,saw-2:1234567890123456", _ => {
    expect send("a", "HELLO saw-1 123456789012345") == bad_token
    expect send("b", "HELLO saw-2 1234567890123456") == "WELCOME saw-2"
  })
}

test "a listed token signs in, and ends the station's connection, only if it has 16 bytes" {
  secret = each("7", "é").repeat(each(1, 4, 7, 8, 15, 16, 17))
  with_stations("saw-1:{token("saw-1")},saw-1:{secret}", _ => {
    sign_in("old", "saw-1")
    reply = write_bytes("new", "HELLO saw-1 {secret}\nPING\n", 1s)
    if secret.bytes.size >= 16 {
      expect reply.bytes() == "WELCOME saw-1\nPONG\n"
      expect receive("old").starts_with("BYE replaced ")
    } else {
      expect reply.bytes() == "{bad_token}\n" and reply.is_closed()
      expect send("old", "PING") == "PONG"
    }
  })
}

// Returns what a guesser and saw-1 are told while saw-2, which has this token, starts a cut and
// drops.
fn seen_by_others(secret: Str) -> List<Text> {
  var seen = List<Text>()
  with_stations("saw-1:{token("saw-1")},saw-2:{secret}", since => {
    write_file("jobs/brace.json", brace)
    expect send("owner", "HELLO saw-2 {secret}") == "WELCOME saw-2"
    for line in ["OPEN brace", "NEXT brace"] { _ = send("owner", line) }

    for guess in ["saw-2 {token("saw-2")}", "saw-2 {token("saw-1")}", "saw-2", "saw-9 x"] {
      seen.push(send(guess, "HELLO {guess}"))
    }

    sign_in("a", "saw-1")
    for line in ["OPEN brace", "NEXT brace", "ACK brace 1"] { seen.push(send("a", line)) }
    close("owner")
    wait(1s)
    for line in ["OPEN brace", "NEXT brace", "REPORT brace 1 done"] { seen.push(send("a", line)) }
    expect since.places_reached(secret).is_empty()
  })

  seen
}

test "nothing that others are told depends on a station's token, and it isn't logged" {
  seen = seen_by_others("{token("saw-2")}-and-more")
  expect seen == seen_by_others("something-quite-different")
  expect seen.any(line => line.starts_with("REFUSED brace busy station=saw-2"))
  expect seen.any(line => line.starts_with("ASK brace dropped=saw-2"))
}

// ## Guessing at a token

// Only public addresses get `try-later`, and these clients are local.
test "other people's wrong tokens don't lock a station out" {
  with_server(() => {
    for n in 0..40 { expect send("guess {n}", "HELLO saw-1 guess") == bad_token }

    sign_in("a", "saw-1")
  })
}

// This dials for itself, since the connections that `send` makes are always local.
fn sign_in_from_afar(secret: Str) -> Text {
  fake_net.at(fake_net.nth_address(1))
  socket = net.connect("127.0.0.1", 8090)
  var connection = listener.wrap_outgoing(socket.id(), 10s)
  connection.send("HELLO saw-1 {secret}\n")
  connection.read_line(100).utf8_lossy()
}

test "a public address gets thirty guesses at once, but a long token is always checked" {
  with_server(() => {
    for _ in 0..30 { expect sign_in_from_afar("guess") == bad_token }
    expect sign_in_from_afar("guess") == "BYE try-later : too many wrong tokens"

    expect sign_in_from_afar(token("saw-9")) == bad_token
    expect sign_in_from_afar(token("saw-1")) == "WELCOME saw-1"
  })
}

test "an address that's out of guesses gets try-later, even with a short token that's listed" {
  with_stations("saw-1:1234", _ => {
    for _ in 0..30 { expect sign_in_from_afar("guess") == bad_token }
    expect sign_in_from_afar("1234") == "BYE try-later : too many wrong tokens"
  })
}

// ## Ending a connection

test "a line that isn't a request closes the connection, and later lines aren't run" {
  with_server(() => {
    sign_in("a", "saw-1")
    reply = write_bytes("a", "PING\r\nSING\nPING\n", 1s)
    expect reply.bytes() == "PONG\nBYE bad-request : that isn't a request\n"
    expect reply.is_closed()

    sign_in("b", "saw-1")
    expect send("b", "x".repeat(1_025)) == "BYE bad-request : the line is too long"

    sign_in("c", "saw-1")
    expect write_bytes("c", concat(["OPEN ", [0xff], "\n"]), 1s).bytes()
      == "BYE bad-request : that isn't a request\n"
  })
}

test "a station that signs in again replaces its earlier connection, and no other" {
  with_server(() => {
    sign_in("old", "saw-1")
    sign_in("other", "saw-2")
    sign_in("new", "saw-1")
    expect receive("old") == "BYE replaced : this station has signed in again"
    expect send("new", "PING") == "PONG"
    expect send("other", "PING") == "PONG"
  })
}

test "a station is dropped after ten silent minutes" {
  with_server(() => {
    sign_in("a", "saw-1")
    wait(9m)
    expect send("a", "PING") == "PONG"
    wait(11m)
    expect receive("a") == "BYE idle : nothing arrived in time"
  })
}

test "a line has 30 seconds to arrive, and one that doesn't isn't carried out" {
  with_server(() => {
    work_on("e", until: :released(3))
    expect write_bytes("saw", "ACK e 3 ", 25s).bytes().is_empty()
    expect ask("saw", "next") == "STEP e ticket=4 step=4 op=flip"

    expect write_bytes("saw", "ACK e 4", 29s).bytes().is_empty()
    wait(1s)
    expect receive("saw") == "BYE idle : nothing arrived in time"
    sign_in("other", "saw-2")
    expect ask("other", "OPEN e") == "ASK e dropped=saw-1 ticket=4 step=4 op=flip"
  })
}

test "a shutdown tells the stations why" {
  with_server(() => {
    sign_in("a", "saw-1")
    send_sigterm()
    expect receive("a") == "BYE stopping : the server is shutting down"
  })
}
