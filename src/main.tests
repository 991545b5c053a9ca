// These tests run the real main on a simulated network, disk and clock.
import fake_net
import json
import server/scenarios {
  checkpoint, close, kill, power_loss, remove_file, send_sigterm, set_disk_fault, start, wait,
  write_bytes, write_bytes_until, write_file,
}
import ./scenes/samples {
  bad_arguments, begun_brace_cut, brace, brace_cut, post_1, post_1_flip, post_1_mortise,
  post_1_shoulder, post_1_with, spoiled_warning,
}
import ./scenes/shop {
  ask, converse, receive, restart_after, saw, send, sign_in, sign_in_after, start_cutting, token,
  with_server, with_stations, work_on,
}

with scenarios

// ## Connections

test "nothing is answered until a station signs in with its own token" {
  with_server(() => {
    (first_line, goodbye) = each(
      ("PING", "BYE bad-request : begin with HELLO station token\n"),
      ("HELLO saw-1 guess", "BYE bad-token : wrong station or token\n"),
      ("HELLO saw-1 the-secret-token-of-saw-2", "BYE bad-token : wrong station or token\n"),
    )
    reply = write_bytes("a", "{first_line}\nPING\n", 1s)
    expect reply.bytes() == goodbye
    expect reply.is_closed()
  })
}

const bad_token = "BYE bad-token : wrong station or token"

test "a token of 15 bytes doesn't sign in, even if it's listed, and one of 16 does" {
  with_stations("saw-1:123456789012345,saw-2:1234567890123456", _ => {
    expect send("a", "HELLO saw-1 123456789012345") == bad_token
    expect send("b", "HELLO saw-2 1234567890123456") == "WELCOME saw-2"
  })
}

test "a listed token signs in, and ends the station's connection, only if it has 16 bytes" {
  secret = each("7", "é").repeat(each(1, 4, 7, 8, 15, 16, 17))
  with_stations("saw-1:{token("saw-1")},saw-1:{secret}", _ => {
    sign_in("old", "saw-1")
    reply = write_bytes("new", "HELLO saw-1 {secret}\nPING\n", 1s)
    if secret.bytes.size >= 16 {
      expect reply.bytes() == "WELCOME saw-1\nPONG\n"
      expect receive("old").starts_with("BYE replaced ")
    } else {
      expect reply.bytes() == "{bad_token}\n" and reply.is_closed()
      expect send("old", "PING") == "PONG"
    }
  })
}

test "any bad name stops the server, which gives the rule and prints nothing from STATIONS" {
  name = each("Kq-1", "kq 1", "kq.1", "kqé", " kq", "", "kq".repeat(32) + "x", "kq".repeat(200))
  (good, bad) = ("good-saw:{token("one")}", "{name}:{token("two")}")
  stations = each(
    "{good},{bad}",
    "{bad},{good}",
    json.object().put(token("one"), "good-saw").put(token("two"), name).finish(),
  )

  with_stations(stations, since => {
    expect since.exit_codes() == [2]
    expect since.output() == ""
    expect since.was_logged("must be 1 to 64 of a-z, 0-9, - and _")
    for listed in ["kq", "Kq", "good-saw", token("")] { expect not since.was_logged(listed) }
  })
}

test "every valid name can sign in" {
  name = each("a", "0", "-", "_", "z9".repeat(32))
  with_stations("{name}:{token(name)}", _ => sign_in("a", name))
}

test "the server doesn't start with a station that could never sign in" {
  with_stations("Saw-1:change-this-secret-token", since => {
    expect since.exit_codes() == [2]
    expect since.output() == ""
  })
}

// Returns what a guesser and saw-1 are told while saw-2, which has this token, starts a cut and
// drops.
fn seen_by_others(secret: Str) -> List<Text> {
  var seen = List<Text>()
  scenarios.run(
    main,
    settings: [
      "--listen",
      "127.0.0.1:8090",
      "--jobs",
      "jobs",
      "STATIONS=saw-1:{token("saw-1")},saw-2:{secret}",
    ],
    files: [("jobs/brace.json", brace)],
    () => {
      since = checkpoint()
      expect send("owner", "HELLO saw-2 {secret}") == "WELCOME saw-2"
      for line in ["OPEN brace", "NEXT brace"] { _ = send("owner", line) }

      for guess in ["saw-2 {token("saw-2")}", "saw-2 {token("saw-1")}", "saw-2", "saw-9 x"] {
        seen.push(send(guess, "HELLO {guess}"))
      }

      sign_in("a", "saw-1")
      for line in ["OPEN brace", "NEXT brace", "ACK brace 1"] { seen.push(send("a", line)) }
      close("owner")
      wait(1s)
      for line in ["OPEN brace", "NEXT brace", "REPORT brace 1 done"] { seen.push(send("a", line)) }
      expect since.places_reached(secret).is_empty()
    },
  )

  seen
}

test "nothing that others are told depends on a station's token, and it isn't logged" {
  seen = seen_by_others("{token("saw-2")}-and-more")
  expect seen == seen_by_others("something-quite-different")
  expect seen.any(line => line.starts_with("REFUSED brace busy station=saw-2"))
  expect seen.any(line => line.starts_with("ASK brace dropped=saw-2"))
}

// Only public addresses get `try-later`, and these clients are local.
test "other people's wrong tokens don't lock a station out" {
  with_server(() => {
    for n in 0..40 { expect send("guess {n}", "HELLO saw-1 guess") == bad_token }

    sign_in("a", "saw-1")
  })
}

// This dials for itself, since the connections that `send` makes are always local.
fn sign_in_from_afar(secret: Str) -> Text {
  fake_net.at(fake_net.nth_address(1))
  socket = net.connect("127.0.0.1", 8090)
  var connection = listener.wrap_outgoing(socket.id(), 10s)
  connection.send("HELLO saw-1 {secret}\n")
  connection.read_line(100).utf8_lossy()
}

test "a public address gets thirty guesses at once, but a long token is always checked" {
  with_server(() => {
    for _ in 0..30 { expect sign_in_from_afar("guess") == bad_token }
    expect sign_in_from_afar("guess") == "BYE try-later : too many wrong tokens"

    expect sign_in_from_afar(token("saw-9")) == bad_token
    expect sign_in_from_afar(token("saw-1")) == "WELCOME saw-1"
  })
}

test "an address that's out of guesses gets try-later, even with a short token that's listed" {
  with_stations("saw-1:1234", _ => {
    for _ in 0..30 { expect sign_in_from_afar("guess") == bad_token }
    expect sign_in_from_afar("1234") == "BYE try-later : too many wrong tokens"
  })
}

test "a line that isn't a request closes the connection, and later lines aren't run" {
  with_server(() => {
    sign_in("a", "saw-1")
    reply = write_bytes("a", "PING\r\nSING\nPING\n", 1s)
    expect reply.bytes() == "PONG\nBYE bad-request : that isn't a request\n"
    expect reply.is_closed()

    sign_in("b", "saw-1")
    expect send("b", "x".repeat(1_025)) == "BYE bad-request : the line is too long"

    sign_in("c", "saw-1")
    expect write_bytes("c", concat(["OPEN ", [0xff], "\n"]), 1s).bytes()
      == "BYE bad-request : that isn't a request\n"
  })
}

test "a station that signs in again replaces its earlier connection, and no other" {
  with_server(() => {
    sign_in("old", "saw-1")
    sign_in("other", "saw-2")
    sign_in("new", "saw-1")
    expect receive("old") == "BYE replaced : this station has signed in again"
    expect send("new", "PING") == "PONG"
    expect send("other", "PING") == "PONG"
  })
}

test "a station is dropped after ten silent minutes" {
  with_server(() => {
    sign_in("a", "saw-1")
    wait(9m)
    expect send("a", "PING") == "PONG"
    wait(11m)
    expect receive("a") == "BYE idle : nothing arrived in time"
  })
}

test "a line has 30 seconds to arrive, and one that doesn't isn't carried out" {
  with_server(() => {
    work_on("e", until: :released(3))
    expect write_bytes("saw", "ACK e 3 ", 25s).bytes().is_empty()
    expect ask("saw", "next") == "STEP e ticket=4 step=4 op=flip"

    expect write_bytes("saw", "ACK e 4", 29s).bytes().is_empty()
    wait(1s)
    expect receive("saw") == "BYE idle : nothing arrived in time"
    sign_in("other", "saw-2")
    expect ask("other", "OPEN e") == "ASK e dropped=saw-1 ticket=4 step=4 op=flip"
  })
}

test "a shutdown tells the stations why" {
  with_server(() => {
    sign_in("a", "saw-1")
    send_sigterm()
    expect receive("a") == "BYE stopping : the server is shutting down"
  })
}

// ## Working through a job

test "a station is led through a job, and a repeated acknowledgment skips nothing" {
  with_server(() => {
    sign_in("a", "saw-1")
    converse(
      "a",
      """
        NEXT brace
          REFUSED brace not-open : send OPEN first
        OPEN brace
          OPENED brace done=0 total=3
        NEXT brace
          STEP brace ticket=1 step=1 op=cut datum=end-a at=100 : shoulder
        NEXT brace
          REFUSED brace outstanding ticket=1 step=1 : that operation isn't acknowledged yet
        ACK brace 1
          OK brace done=1 total=3
        NEXT brace
          STEP brace ticket=2 step=2 op=flip : roll it over
        ACK brace 1
          REFUSED brace already-done : that ticket's operation was already recorded as done
        ACK brace 3
          REFUSED brace stale-ticket : that ticket isn't outstanding
        ACK brace 2
          OK brace done=2 total=3
        NEXT brace
          STEP brace ticket=3 step=3 op=cut datum=end-a at=62.5 : peg hole
        ACK brace 3
          OK brace done=3 total=3
        NEXT brace
          FINISHED brace
        """,
    )
  })
}

test "a bad argument is an error that leaves the connection open" {
  with_server(() => {
    sign_in("a", "saw-1")
    for line in [
      "OPEN ../brace",
      "NEXT",
      "ACK brace",
      "ACK brace -1",
      "ACK brace {"9".repeat(20)}",
    ] {
      expect send("a", line) == bad_arguments
    }
  })
}

test "a job that's missing or broken is refused, and the shop can supply it without a restart" {
  with_server(() => {
    sign_in("a", "saw-1")
    expect send("a", "OPEN sill") == "REFUSED sill no-job : the shop has no sill.json"
    write_file("jobs/sill.json", `{"datum": "end-a"}`)
    expect send("a", "OPEN sill") == `REFUSED sill bad-job : "operations": is needed`
    write_file("jobs/sill.json", " ".repeat(1 << 20) + brace)
    expect send("a", "OPEN sill")
      == "REFUSED sill bad-job : the file can't be read (it's too large)"
    write_file("jobs/sill.json", brace)
    expect send("a", "OPEN sill") == "OPENED sill done=0 total=3"
  })
}

test "the shop can correct a job until its first release, and after that an edit stops the beam" {
  with_server(() => {
    sign_in("a", "saw-1")
    expect send("a", "OPEN brace") == "OPENED brace done=0 total=3"
    corrected = brace.replace("100", "110")
    write_file("jobs/brace.json", corrected)
    expect send("a", "OPEN brace") == "OPENED brace done=0 total=3"
    expect send("a", "NEXT brace")
      == "STEP brace ticket=1 step=1 op=cut datum=end-a at=110 : shoulder"
    expect send("a", "ACK brace 1") == "OK brace done=1 total=3"

    close("a")
    sign_in("b", "saw-2")
    write_file("jobs/brace.json", brace)
    expect send("b", "OPEN brace")
      == "REFUSED brace job-changed : the job file has changed since work on this beam began, "
        + "so put it back or REVISE the beam"
    expect send("b", "NEXT brace") == "REFUSED brace not-open : send OPEN first"

    write_file("jobs/brace.json", corrected + "\n\n")
    expect send("b", "OPEN brace") == "OPENED brace done=1 total=3"
  })
}

test "when stations reach for a beam at once, only one is given its first cut" {
  with_server(() => {
    stations = ["saw-1", "saw-2", "saw-3"]
    for station in stations { sign_in(station, station) }
    replies = simulate(only: [], () => tasks.map(stations, station => {
      _ = send(station, "OPEN brace")
      send(station, "NEXT brace")
    }))

    expect replies.sorted() == [
      "REFUSED brace not-open : send OPEN first",
      "REFUSED brace not-open : send OPEN first",
      "STEP brace ticket=1 step=1 op=cut datum=end-a at=100 : shoulder",
    ]
  })
}

test "a station can hand a beam over between steps, but not during one" {
  with_server(() => {
    start_cutting("a")
    sign_in("b", "saw-2")
    expect send("b", "CLOSE brace") == "REFUSED brace not-open : send OPEN first"
    converse(
      "a",
      """
        CLOSE brace
          REFUSED brace outstanding ticket=1 step=1 : that operation isn't acknowledged yet
        ACK brace 1
          OK brace done=1 total=3
        CLOSE brace
          CLOSED brace
        NEXT brace
          REFUSED brace not-open : send OPEN first
        """,
    )
    expect send("b", "OPEN brace") == "OPENED brace done=1 total=3"
  })
}

test "a beam's progress survives a power cut" {
  with_server(() => {
    sign_in("a", "saw-1")
    for line in ["OPEN brace", "NEXT brace"] { _ = send("a", line) }
    expect send("a", "ACK brace 1") == "OK brace done=1 total=3"

    sign_in_after(:power_cut, "b", "saw-1")
    expect send("b", "OPEN brace") == "OPENED brace done=1 total=3"
    expect send("b", "NEXT brace") == "STEP brace ticket=2 step=2 op=flip : roll it over"
  })
}

fn start_elsewhere() {
  start(["--listen", "127.0.0.1:8090", "--jobs", "jobs", "--data", "elsewhere"])
}

test "progress is kept in the folder that --data names" {
  with_server(() => {
    start_cutting("a")
    kill()

    start_elsewhere()
    sign_in("b", "saw-1")
    expect send("b", "OPEN brace") == "OPENED brace done=0 total=3"
  })
}

test "with DATA_THERE, the server refuses to start without its saved progress" {
  with_server(() => {
    start_cutting("a")
    kill()
    start(["DATA_THERE=1"])
    sign_in("b", "saw-1")
    expect send("b", "OPEN brace") == "ASK brace dropped=saw-1 ticket=1 {brace_cut}"

    kill()
    since = checkpoint()
    start_elsewhere()
    expect since.was_logged("the data folder doesn't contain a store")
    expect since.exit_codes() == [2]
  })
}

// ## Job files that change while a beam is open

test "a cut that's corrected after OPEN is released only with its new value" {
  with_server(() => {
    work_on("a", until: :opened)
    write_file("jobs/a.json", post_1.replace("100", "110"))
    converse(
      "saw",
      """
        NEXT a
          REFUSED a job-changed : the job file has changed, so OPEN again to take the correction
        OPEN a
          OPENED a done=0 total=5
        NEXT a
          STEP a ticket=1 step=1 op=cut datum=foot at=110 : tenon shoulder
        """,
    )
  })
}

test "once work has begun, NEXT is refused in OPEN's words until the file is put back" {
  with_server(() => {
    work_on("b", until: :done(2))
    write_file("jobs/b.json", post_1.replace("450", "540"))
    expect ask("saw", "NEXT b") == "REFUSED b unmeasured {post_1_flip}"
    expect ask("saw", "MEASURE b 2 3600") == "CONFIRMED b"
    expect ask("saw", "NEXT b") == "REFUSED b job-changed"
    expect send("saw", "NEXT b") == send("saw", "OPEN b")

    remove_file("jobs/b.json")
    expect ask("saw", "NEXT b") == "REFUSED b no-job"
    expect send("saw", "NEXT b") == send("saw", "OPEN b")

    write_file("jobs/b.json", "\{")
    expect ask("saw", "NEXT b") == "REFUSED b bad-job"
    expect send("saw", "NEXT b") == send("saw", "OPEN b")

    write_file("jobs/b.json", post_1.replace(": ", ":\n\t"))
    expect ask("saw", "NEXT b") == "STEP b {post_1_mortise}"
  })
}

test "a job's lengths are rounded, and it's the same job if they round the same way" {
  with_server(() => {
    (written, rounded) = each(
      ("304.79999999999995", "304.8"),
      ("-12.0005", "-12.001"),
      ("1.00049999999999999999", "1"),
    )
    write_file("jobs/g.json", post_1.replace("100", written))
    sign_in("saw", "saw-1")
    expect send("saw", "OPEN g") == "OPENED g done=0 total=5"
    expect ask("saw", "NEXT g") == "STEP g ticket=1 step=1 op=cut datum=foot at={rounded}"
    expect ask("saw", "ACK g 1") == "OK g done=1 total=5"

    write_file("jobs/g.json", post_1.replace("100", rounded))
    expect ask("saw", "NEXT g").starts_with("STEP g ticket=2 step=2 ")
  })
}

test "a beam isn't finished while its file has another step" {
  with_server(() => {
    work_on("c", until: :done(5))
    write_file("jobs/c.json", post_1_with(`{"op": "flip", "instruction": "stack it"}`))
    expect ask("saw", "NEXT c") == "REFUSED c job-changed"
    write_file("jobs/c.json", post_1)
    expect ask("saw", "NEXT c") == "FINISHED c"
  })
}

test "a renamed job file is a new beam, and the question about a drop stays with the old name" {
  with_server(() => {
    work_on("c", until: :released(3))
    expect ask("saw", "") == "BYE bad-request"
    remove_file("jobs/c.json")
    write_file("jobs/c2.json", post_1)

    sign_in("other", "saw-2")
    expect ask("other", "OPEN c2") == "OPENED c2 done=0 total=5"
    expect ask("other", "OPEN c") == "ASK c dropped=saw-1 {post_1_mortise}"
  })
}

test "a finished beam's record outlasts its job file and a crash" {
  with_server(() => {
    work_on("d", until: :done(5))
    remove_file("jobs/d.json")

    sign_in_after(:crash, "again", "saw-1")
    expect ask("again", "OPEN d") == "REFUSED d no-job"
    write_file("jobs/d.json", post_1)
    expect ask("again", "OPEN d") == "OPENED d done=5 total=5"
    expect ask("again", "NEXT d") == "FINISHED d"
  })
}

test "an instruction has 1 to 200 bytes, and the operator is sent all of them" {
  with_server(() => {
    sign_in("saw", "saw-1")
    for wrong in ["", "é".repeat(100) + "x"] {
      write_file("jobs/g.json", post_1.replace("tenon shoulder", wrong))
      expect ask("saw", "OPEN g") == "REFUSED g bad-job"
    }

    longest = "a : " + "é".repeat(98)
    write_file("jobs/g.json", post_1.replace("tenon shoulder", longest))
    expect ask("saw", "OPEN g") == "OPENED g done=0 total=5"
    expect send("saw", "NEXT g") == "STEP g {post_1_shoulder} : {longest}"
  })
}

// ## Drops

type Drop = hang_up | silence | bad_line | crash | power_cut | shutdown

test "however a station drops mid-cut, the server asks what happened before it releases more" {
  with_server(() => {
    start_cutting("a")
    drop = each(Drop.all)
    match drop {
      :hang_up => close("a")
      :silence => wait(11m)
      :bad_line => _ = send("a", "???")
      :crash => kill()
      :power_cut => power_loss()
      :shutdown => send_sigterm()
    }

    if drop is :crash | :power_cut | :shutdown { start([]) }
    sign_in("b", each("saw-1", "saw-2"))
    converse(
      "b",
      """
        ACK brace 1
          REFUSED brace not-open : send OPEN first
        OPEN brace
          ASK brace dropped=saw-1 ticket=1 {brace_cut}
        NEXT brace
          REFUSED brace in-doubt ticket=1 step=1 : REPORT what happened to that operation
        ACK brace 1
          REFUSED brace in-doubt ticket=1 step=1 : REPORT what happened to that operation
        REPORT brace 1 done
          OK brace done=1 total=3
        NEXT brace
          STEP brace ticket=2 step=2 op=flip : roll it over
        """,
    )
  })
}

test "a dropped cut is asked about after its job file is removed" {
  with_server(() => {
    work_on("d", until: :opened)
    expect ask("saw", "NEXT d") == "STEP d {post_1_shoulder}"
    if each(true, false) { close("saw") } else { restart_after(:crash) }

    remove_file("jobs/d.json")
    sign_in("other", "saw-2")
    expect ask("other", "OPEN d") == "ASK d dropped=saw-1 {post_1_shoulder}"
    expect ask("other", "NEXT d") == "REFUSED d in-doubt ticket=1 step=1"
    expect ask("other", "REPORT d 1 done") == "OK d done=1 total=5"
    expect ask("other", "NEXT d") == "REFUSED d no-job"
    expect ask("other", "OPEN d") == "REFUSED d no-job"
  })
}

type FileFault = removed | invalid | too_large | changed | hung

// The ways that a question can be waiting when saw-2 opens the beam.
type Waiting = never_asked | asked_of_saw_2 | passed_on | dropped_again | restarted

test "whatever became of the job file, whoever opens a dropped beam next has to answer for it" {
  with_server(() => {
    question = "ASK brace dropped=saw-1 ticket=1 {brace_cut}"
    start_cutting("a")
    close("a")
    waiting = each(Waiting.all)
    if waiting is :passed_on | :dropped_again | :restarted {
      sign_in("c", "saw-3")
      expect send("c", "OPEN brace") == question
    }

    if waiting is :passed_on { expect send("c", "CLOSE brace") == "CLOSED brace" }
    if waiting is :dropped_again { close("c") }
    if waiting is :restarted { restart_after(:power_cut) }

    sign_in("b", "saw-2")
    if waiting is :asked_of_saw_2 { expect send("b", "OPEN brace") == question }

    match each(FileFault.all) {
      :removed => remove_file("jobs/brace.json")
      :invalid => write_file("jobs/brace.json", "\{")
      :too_large => write_file("jobs/brace.json", " ".repeat(1 << 20) + brace)
      :changed => write_file("jobs/brace.json", brace.replace("100", "110"))
      :hung => set_disk_fault(:stalled("jobs"))
    }

    expect write_bytes("b", "OPEN brace\n", 11s).bytes() == "{question}\n"
    expect ask("b", "NEXT brace") == "REFUSED brace in-doubt ticket=1 step=1"
    expect send("b", "REPORT brace 1 partial") == "OK brace done=0 total=3"

    set_disk_fault(:ok)
    write_file("jobs/brace.json", brace)
    expect send("b", "NEXT brace") == "STEP brace ticket=2 {begun_brace_cut}"
  })
}

test "a cut that wasn't dropped isn't asked about when its job file is removed" {
  with_server(() => {
    work_on("e", until: :opened)
    expect ask("saw", "NEXT e") == "STEP e {post_1_shoulder}"
    remove_file("jobs/e.json")
    sign_in("other", "saw-2")
    expect ask("other", "OPEN e") == "REFUSED e no-job"
    expect ask("saw", "ACK e 1") == "OK e done=1 total=5"
  })
}

test "a station that's still connected keeps its cut, until it signs in again itself" {
  with_server(() => {
    start_cutting("old")
    sign_in("other", "saw-2")
    expect send("other", "OPEN brace")
      == "REFUSED brace busy station=saw-1 : another station has this beam open"
    expect send("other", "REPORT brace 1 untouched") == "REFUSED brace not-open : send OPEN first"

    sign_in("new", "saw-1")
    converse(
      "new",
      """
        OPEN brace
          ASK brace dropped=saw-1 ticket=1 {brace_cut}
        REPORT brace 1 maybe
          ERROR bad-arguments : an argument is missing, extra or malformed
        REPORT brace 1 partial
          OK brace done=0 total=3
        NEXT brace
          STEP brace ticket=2 step=1 begun=yes op=cut datum=end-a at=100 : shoulder
        ACK brace 1
          REFUSED brace stale-ticket : that ticket isn't outstanding
        REPORT brace 2 spoiled
          OK brace done=0 total=3
        NEXT brace
          REFUSED brace spoiled : this beam was reported spoiled
        """,
    )
  })
}

test "an acknowledgment that races a reconnection counts before the question or not at all" {
  with_server(() => {
    start_cutting("old")
    (acknowledged, opened) = simulate(
      only: [],
      () => tasks.all(
        () => send("old", "ACK brace 1"),
        () => write_bytes_until(
          "new",
          "HELLO saw-1 {token("saw-1")}\nOPEN brace\n",
          10s,
          reply => reply.bytes().contains("brace"),
        )
          .bytes()
          .utf8_lossy(),
      ),
    )

    if acknowledged.starts_with("OK") {
      expect opened == "WELCOME saw-1\nOPENED brace done=1 total=3\n"
    } else {
      expect opened == "WELCOME saw-1\nASK brace dropped=saw-1 ticket=1 {brace_cut}\n"
    }
  })
}

test "when stations answer for a dropped cut at once, only one answer counts" {
  with_server(() => {
    start_cutting("a")
    close("a")
    for station in ["saw-2", "saw-3"] { sign_in(station, station) }
    answers = [("saw-2", "done"), ("saw-3", "partial")]
    replies = simulate(only: [], () => tasks.map(answers, ((station, outcome)) => {
      for line in ["OPEN brace", "REPORT brace 1 {outcome}"] { _ = send(station, line) }
      send(station, "NEXT brace")
    }))

    refused = "REFUSED brace not-open : send OPEN first"
    expect replies == ["STEP brace ticket=2 step=2 op=flip : roll it over", refused]
      or replies == [refused, "STEP brace ticket=2 {begun_brace_cut}"]
  })
}

// ## Spoiled beams

test "a beam can be reported spoiled between operations, under a ticket that it has issued" {
  with_server(() => {
    work_on("f", until: :released(3))
    expect ask("saw", "REPORT f 2 spoiled") == "REFUSED f already-done"
    expect ask("saw", "ACK f 3") == "OK f done=3 total=5"
    expect ask("saw", "REPORT f 3 partial") == "REFUSED f already-done"
    for ticket in [0, 4] {
      expect ask("saw", "REPORT f {ticket} spoiled") == "REFUSED f stale-ticket"
    }

    sign_in("other", "saw-2")
    expect ask("other", "REPORT f 3 spoiled") == "REFUSED f not-open"
    expect send("saw", "REPORT f 3 spoiled") == "OK f done=3 total=5"
    for line in [
      "REPORT f 3 spoiled", "REPORT f 9 spoiled", "NEXT f", "MEASURE f 2 3600", "REVISE f",
    ] {
      expect ask("saw", line) == "REFUSED f spoiled"
    }

    expect ask("other", "REPORT f 3 spoiled") == "REFUSED f not-open"
    expect ask("saw", "REPORT f 3 untouched") == "REFUSED f already-done"
    expect ask("saw", "REPORT f 4 done") == "REFUSED f stale-ticket"
    expect send("saw", "MEASURE f 2 x") == bad_arguments
  })
}

test "a held beam can be reported spoiled, and whoever opens it after a crash is told" {
  with_server(() => {
    work_on("g", until: :confirmed)
    expect ask("saw", "MEASURE g 2 3500") == "HELD g out-of-tolerance {post_1_flip} measured=3500"
    expect ask("saw", "REPORT g 2 spoiled") == "OK g done=2 total=5"

    sign_in_after(:crash, "other", "saw-2")
    expect send("other", "OPEN g") == "OPENED g done=2 total=5 {spoiled_warning}"
    expect ask("other", "NEXT g") == "REFUSED g spoiled"
    expect ask("other", "CLOSE g") == "CLOSED g"
  })
}

test "a finished beam can be reported spoiled" {
  with_server(() => {
    work_on("h", until: :done(5))
    expect ask("saw", "NEXT h") == "FINISHED h"
    expect ask("saw", "REPORT h 1 spoiled") == "OK h done=5 total=5"
    expect ask("saw", "NEXT h") == "REFUSED h spoiled"
    expect ask("saw", "OPEN h") == "OPENED h done=5 total=5 spoiled=yes"
  })
}

test "a spoiled beam's OPEN needs the job file, but its NEXT doesn't" {
  with_server(() => {
    work_on("f", until: :confirmed)
    expect ask("saw", "REPORT f 2 spoiled") == "OK f done=2 total=5"
    remove_file("jobs/f.json")
    expect ask("saw", "OPEN f") == "REFUSED f no-job"
    expect ask("saw", "NEXT f") == "REFUSED f spoiled"
    write_file("jobs/f.json", post_1)
    expect ask("saw", "OPEN f") == "OPENED f done=2 total=5 spoiled=yes"
  })
}
