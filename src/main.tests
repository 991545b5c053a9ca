// These tests run the real main on a simulated network, disk and clock.
import fake_net
import json
import server/scenarios { checkpoint, close, kill, send_sigterm, start, wait, write_bytes }
import ./scenes/samples { bad_arguments, brace, brace_cut }
import ./scenes/shop {
  ask, converse, receive, saw, send, sign_in, sign_in_after, start_cutting, token, with_server,
  with_stations, work_on,
}

with scenarios

// ## Connections

test "nothing is answered until a station signs in with its own token" {
  with_server(() => {
    (first_line, goodbye) = each(
      ("PING", "BYE bad-request : begin with HELLO station token\n"),
      ("HELLO saw-1 guess", "BYE bad-token : wrong station or token\n"),
      ("HELLO saw-1 the-secret-token-of-saw-2", "BYE bad-token : wrong station or token\n"),
    )
    reply = write_bytes("a", "{first_line}\nPING\n", 1s)
    expect reply.bytes() == goodbye
    expect reply.is_closed()
  })
}

const bad_token = "BYE bad-token : wrong station or token"

test "a token of 15 bytes doesn't sign in, even if it's listed, and one of 16 does" {
  with_stations("saw-1:123456789012345,saw-2:1234567890123456", _ => {
    expect send("a", "HELLO saw-1 123456789012345") == bad_token
    expect send("b", "HELLO saw-2 1234567890123456") == "WELCOME saw-2"
  })
}

test "a listed token signs in, and ends the station's connection, only if it has 16 bytes" {
  secret = each("7", "é").repeat(each(1, 4, 7, 8, 15, 16, 17))
  with_stations("saw-1:{token("saw-1")},saw-1:{secret}", _ => {
    sign_in("old", "saw-1")
    reply = write_bytes("new", "HELLO saw-1 {secret}\nPING\n", 1s)
    if secret.bytes.size >= 16 {
      expect reply.bytes() == "WELCOME saw-1\nPONG\n"
      expect receive("old").starts_with("BYE replaced ")
    } else {
      expect reply.bytes() == "{bad_token}\n" and reply.is_closed()
      expect send("old", "PING") == "PONG"
    }
  })
}

test "any bad name stops the server, which gives the rule and prints nothing from STATIONS" {
  name = each("Kq-1", "kq 1", "kq.1", "kqé", " kq", "", "kq".repeat(32) + "x", "kq".repeat(200))
  (good, bad) = ("good-saw:{token("one")}", "{name}:{token("two")}")
  stations = each(
    "{good},{bad}",
    "{bad},{good}",
    json.object().put(token("one"), "good-saw").put(token("two"), name).finish(),
  )

  with_stations(stations, since => {
    expect since.exit_codes() == [2]
    expect since.output() == ""
    expect since.was_logged("must be 1 to 64 of a-z, 0-9, - and _")
    for listed in ["kq", "Kq", "good-saw", token("")] { expect not since.was_logged(listed) }
  })
}

test "every valid name can sign in" {
  name = each("a", "0", "-", "_", "z9".repeat(32))
  with_stations("{name}:{token(name)}", _ => sign_in("a", name))
}

test "the server doesn't start with a station that could never sign in" {
  with_stations("Saw-1:change-this-secret-token", since => {
    expect since.exit_codes() == [2]
    expect since.output() == ""
  })
}

// Returns what a guesser and saw-1 are told while saw-2, which has this token, starts a cut and
// drops.
fn seen_by_others(secret: Str) -> List<Text> {
  var seen = List<Text>()
  scenarios.run(
    main,
    settings: [
      "--listen",
      "127.0.0.1:8090",
      "--jobs",
      "jobs",
      "STATIONS=saw-1:{token("saw-1")},saw-2:{secret}",
    ],
    files: [("jobs/brace.json", brace)],
    () => {
      since = checkpoint()
      expect send("owner", "HELLO saw-2 {secret}") == "WELCOME saw-2"
      for line in ["OPEN brace", "NEXT brace"] { _ = send("owner", line) }

      for guess in ["saw-2 {token("saw-2")}", "saw-2 {token("saw-1")}", "saw-2", "saw-9 x"] {
        seen.push(send(guess, "HELLO {guess}"))
      }

      sign_in("a", "saw-1")
      for line in ["OPEN brace", "NEXT brace", "ACK brace 1"] { seen.push(send("a", line)) }
      close("owner")
      wait(1s)
      for line in ["OPEN brace", "NEXT brace", "REPORT brace 1 done"] { seen.push(send("a", line)) }
      expect since.places_reached(secret).is_empty()
    },
  )

  seen
}

test "nothing that others are told depends on a station's token, and it isn't logged" {
  seen = seen_by_others("{token("saw-2")}-and-more")
  expect seen == seen_by_others("something-quite-different")
  expect seen.any(line => line.starts_with("REFUSED brace busy station=saw-2"))
  expect seen.any(line => line.starts_with("ASK brace dropped=saw-2"))
}

// Only public addresses get `try-later`, and these clients are local.
test "other people's wrong tokens don't lock a station out" {
  with_server(() => {
    for n in 0..40 { expect send("guess {n}", "HELLO saw-1 guess") == bad_token }

    sign_in("a", "saw-1")
  })
}

// This dials for itself, since the connections that `send` makes are always local.
fn sign_in_from_afar(secret: Str) -> Text {
  fake_net.at(fake_net.nth_address(1))
  socket = net.connect("127.0.0.1", 8090)
  var connection = listener.wrap_outgoing(socket.id(), 10s)
  connection.send("HELLO saw-1 {secret}\n")
  connection.read_line(100).utf8_lossy()
}

test "a public address gets thirty guesses at once, but a long token is always checked" {
  with_server(() => {
    for _ in 0..30 { expect sign_in_from_afar("guess") == bad_token }
    expect sign_in_from_afar("guess") == "BYE try-later : too many wrong tokens"

    expect sign_in_from_afar(token("saw-9")) == bad_token
    expect sign_in_from_afar(token("saw-1")) == "WELCOME saw-1"
  })
}

test "an address that's out of guesses gets try-later, even with a short token that's listed" {
  with_stations("saw-1:1234", _ => {
    for _ in 0..30 { expect sign_in_from_afar("guess") == bad_token }
    expect sign_in_from_afar("1234") == "BYE try-later : too many wrong tokens"
  })
}

test "a line that isn't a request closes the connection, and later lines aren't run" {
  with_server(() => {
    sign_in("a", "saw-1")
    reply = write_bytes("a", "PING\r\nSING\nPING\n", 1s)
    expect reply.bytes() == "PONG\nBYE bad-request : that isn't a request\n"
    expect reply.is_closed()

    sign_in("b", "saw-1")
    expect send("b", "x".repeat(1_025)) == "BYE bad-request : the line is too long"

    sign_in("c", "saw-1")
    expect write_bytes("c", concat(["OPEN ", [0xff], "\n"]), 1s).bytes()
      == "BYE bad-request : that isn't a request\n"
  })
}

test "a station that signs in again replaces its earlier connection, and no other" {
  with_server(() => {
    sign_in("old", "saw-1")
    sign_in("other", "saw-2")
    sign_in("new", "saw-1")
    expect receive("old") == "BYE replaced : this station has signed in again"
    expect send("new", "PING") == "PONG"
    expect send("other", "PING") == "PONG"
  })
}

test "a station is dropped after ten silent minutes" {
  with_server(() => {
    sign_in("a", "saw-1")
    wait(9m)
    expect send("a", "PING") == "PONG"
    wait(11m)
    expect receive("a") == "BYE idle : nothing arrived in time"
  })
}

test "a line has 30 seconds to arrive, and one that doesn't isn't carried out" {
  with_server(() => {
    work_on("e", until: :released(3))
    expect write_bytes("saw", "ACK e 3 ", 25s).bytes().is_empty()
    expect ask("saw", "next") == "STEP e ticket=4 step=4 op=flip"

    expect write_bytes("saw", "ACK e 4", 29s).bytes().is_empty()
    wait(1s)
    expect receive("saw") == "BYE idle : nothing arrived in time"
    sign_in("other", "saw-2")
    expect ask("other", "OPEN e") == "ASK e dropped=saw-1 ticket=4 step=4 op=flip"
  })
}

test "a shutdown tells the stations why" {
  with_server(() => {
    sign_in("a", "saw-1")
    send_sigterm()
    expect receive("a") == "BYE stopping : the server is shutting down"
  })
}

// ## Working through a job

test "a station is led through a job, and a repeated acknowledgment skips nothing" {
  with_server(() => {
    sign_in("a", "saw-1")
    converse(
      "a",
      """
        NEXT brace
          REFUSED brace not-open : send OPEN first
        OPEN brace
          OPENED brace done=0 total=3
        NEXT brace
          STEP brace ticket=1 step=1 op=cut datum=end-a at=100 : shoulder
        NEXT brace
          REFUSED brace outstanding ticket=1 step=1 : that operation isn't acknowledged yet
        ACK brace 1
          OK brace done=1 total=3
        NEXT brace
          STEP brace ticket=2 step=2 op=flip : roll it over
        ACK brace 1
          REFUSED brace already-done : that ticket's operation was already recorded as done
        ACK brace 3
          REFUSED brace stale-ticket : that ticket isn't outstanding
        ACK brace 2
          OK brace done=2 total=3
        NEXT brace
          STEP brace ticket=3 step=3 op=cut datum=end-a at=62.5 : peg hole
        ACK brace 3
          OK brace done=3 total=3
        NEXT brace
          FINISHED brace
        """,
    )
  })
}

test "a bad argument is an error that leaves the connection open" {
  with_server(() => {
    sign_in("a", "saw-1")
    for line in [
      "OPEN ../brace",
      "NEXT",
      "ACK brace",
      "ACK brace -1",
      "ACK brace {"9".repeat(20)}",
    ] {
      expect send("a", line) == bad_arguments
    }
  })
}

test "when stations reach for a beam at once, only one is given its first cut" {
  with_server(() => {
    stations = ["saw-1", "saw-2", "saw-3"]
    for station in stations { sign_in(station, station) }
    replies = simulate(only: [], () => tasks.map(stations, station => {
      _ = send(station, "OPEN brace")
      send(station, "NEXT brace")
    }))

    expect replies.sorted() == [
      "REFUSED brace not-open : send OPEN first",
      "REFUSED brace not-open : send OPEN first",
      "STEP brace ticket=1 step=1 op=cut datum=end-a at=100 : shoulder",
    ]
  })
}

test "a station can hand a beam over between steps, but not during one" {
  with_server(() => {
    start_cutting("a")
    sign_in("b", "saw-2")
    expect send("b", "CLOSE brace") == "REFUSED brace not-open : send OPEN first"
    converse(
      "a",
      """
        CLOSE brace
          REFUSED brace outstanding ticket=1 step=1 : that operation isn't acknowledged yet
        ACK brace 1
          OK brace done=1 total=3
        CLOSE brace
          CLOSED brace
        NEXT brace
          REFUSED brace not-open : send OPEN first
        """,
    )
    expect send("b", "OPEN brace") == "OPENED brace done=1 total=3"
  })
}

test "a beam's progress survives a power cut" {
  with_server(() => {
    sign_in("a", "saw-1")
    for line in ["OPEN brace", "NEXT brace"] { _ = send("a", line) }
    expect send("a", "ACK brace 1") == "OK brace done=1 total=3"

    sign_in_after(:power_cut, "b", "saw-1")
    expect send("b", "OPEN brace") == "OPENED brace done=1 total=3"
    expect send("b", "NEXT brace") == "STEP brace ticket=2 step=2 op=flip : roll it over"
  })
}

fn start_elsewhere() {
  start(["--listen", "127.0.0.1:8090", "--jobs", "jobs", "--data", "elsewhere"])
}

test "progress is kept in the folder that --data names" {
  with_server(() => {
    start_cutting("a")
    kill()

    start_elsewhere()
    sign_in("b", "saw-1")
    expect send("b", "OPEN brace") == "OPENED brace done=0 total=3"
  })
}

test "with DATA_THERE, the server refuses to start without its saved progress" {
  with_server(() => {
    start_cutting("a")
    kill()
    start(["DATA_THERE=1"])
    sign_in("b", "saw-1")
    expect send("b", "OPEN brace") == "ASK brace dropped=saw-1 ticket=1 {brace_cut}"

    kill()
    since = checkpoint()
    start_elsewhere()
    expect since.was_logged("the data folder doesn't contain a store")
    expect since.exit_codes() == [2]
  })
}
