// A station that drops mid-operation, and the question that whoever opens the beam next is asked.
import tasks
import server/scenarios {
  close, kill, power_loss, remove_file, send_sigterm, set_disk_fault, start, wait, write_bytes,
  write_bytes_until, write_file,
}
import ./samples { begun_brace_cut, brace, brace_cut, post_1_shoulder }
import ./shop {
  ask, converse, restart_after, send, sign_in, start_cutting, token, with_server, work_on,
}

with scenarios

type Drop = hang_up | silence | bad_line | crash | power_cut | shutdown

test "however a station drops mid-cut, the server asks what happened before it releases more" {
  with_server(() => {
    start_cutting("a")
    drop = each(Drop.all)
    match drop {
      :hang_up => close("a")
      :silence => wait(11m)
      :bad_line => _ = send("a", "???")
      :crash => kill()
      :power_cut => power_loss()
      :shutdown => send_sigterm()
    }

    if drop is :crash | :power_cut | :shutdown { start([]) }
    sign_in("b", each("saw-1", "saw-2"))
    converse(
      "b",
      """
        ACK brace 1
          REFUSED brace not-open : send OPEN first
        OPEN brace
          ASK brace dropped=saw-1 ticket=1 {brace_cut}
        NEXT brace
          REFUSED brace in-doubt ticket=1 step=1 : REPORT what happened to that operation
        ACK brace 1
          REFUSED brace in-doubt ticket=1 step=1 : REPORT what happened to that operation
        REPORT brace 1 done
          OK brace done=1 total=3
        NEXT brace
          STEP brace ticket=2 step=2 op=flip : roll it over
        """,
    )
  })
}

test "a dropped cut is asked about after its job file is removed" {
  with_server(() => {
    work_on("d", until: :opened)
    expect ask("saw", "NEXT d") == "STEP d {post_1_shoulder}"
    if each(true, false) { close("saw") } else { restart_after(:crash) }

    remove_file("jobs/d.json")
    sign_in("other", "saw-2")
    expect ask("other", "OPEN d") == "ASK d dropped=saw-1 {post_1_shoulder}"
    expect ask("other", "NEXT d") == "REFUSED d in-doubt ticket=1 step=1"
    expect ask("other", "REPORT d 1 done") == "OK d done=1 total=5"
    expect ask("other", "NEXT d") == "REFUSED d no-job"
    expect ask("other", "OPEN d") == "REFUSED d no-job"
  })
}

type FileFault = removed | invalid | too_large | changed | hung

// The ways that a question can be waiting when saw-2 opens the beam.
type Waiting = never_asked | asked_of_saw_2 | passed_on | dropped_again | restarted

test "whatever became of the job file, whoever opens a dropped beam next has to answer for it" {
  with_server(() => {
    question = "ASK brace dropped=saw-1 ticket=1 {brace_cut}"
    start_cutting("a")
    close("a")
    waiting = each(Waiting.all)
    if waiting is :passed_on | :dropped_again | :restarted {
      sign_in("c", "saw-3")
      expect send("c", "OPEN brace") == question
    }

    if waiting is :passed_on { expect send("c", "CLOSE brace") == "CLOSED brace" }
    if waiting is :dropped_again { close("c") }
    if waiting is :restarted { restart_after(:power_cut) }

    sign_in("b", "saw-2")
    if waiting is :asked_of_saw_2 { expect send("b", "OPEN brace") == question }

    match each(FileFault.all) {
      :removed => remove_file("jobs/brace.json")
      :invalid => write_file("jobs/brace.json", "\{")
      :too_large => write_file("jobs/brace.json", " ".repeat(1 << 20) + brace)
      :changed => write_file("jobs/brace.json", brace.replace("100", "110"))
      :hung => set_disk_fault(:stalled("jobs"))
    }

    expect write_bytes("b", "OPEN brace\n", 11s).bytes() == "{question}\n"
    expect ask("b", "NEXT brace") == "REFUSED brace in-doubt ticket=1 step=1"
    expect send("b", "REPORT brace 1 partial") == "OK brace done=0 total=3"

    set_disk_fault(:ok)
    write_file("jobs/brace.json", brace)
    expect send("b", "NEXT brace") == "STEP brace ticket=2 {begun_brace_cut}"
  })
}

test "a cut that wasn't dropped isn't asked about when its job file is removed" {
  with_server(() => {
    work_on("e", until: :opened)
    expect ask("saw", "NEXT e") == "STEP e {post_1_shoulder}"
    remove_file("jobs/e.json")
    sign_in("other", "saw-2")
    expect ask("other", "OPEN e") == "REFUSED e no-job"
    expect ask("saw", "ACK e 1") == "OK e done=1 total=5"
  })
}

test "a station that's still connected keeps its cut, until it signs in again itself" {
  with_server(() => {
    start_cutting("old")
    sign_in("other", "saw-2")
    expect send("other", "OPEN brace")
      == "REFUSED brace busy station=saw-1 : another station has this beam open"
    expect send("other", "REPORT brace 1 untouched") == "REFUSED brace not-open : send OPEN first"

    sign_in("new", "saw-1")
    converse(
      "new",
      """
        OPEN brace
          ASK brace dropped=saw-1 ticket=1 {brace_cut}
        REPORT brace 1 maybe
          ERROR bad-arguments : an argument is missing, extra or malformed
        REPORT brace 1 partial
          OK brace done=0 total=3
        NEXT brace
          STEP brace ticket=2 step=1 begun=yes op=cut datum=end-a at=100 : shoulder
        ACK brace 1
          REFUSED brace stale-ticket : that ticket isn't outstanding
        REPORT brace 2 spoiled
          OK brace done=0 total=3
        NEXT brace
          REFUSED brace spoiled : this beam was reported spoiled
        """,
    )
  })
}

test "an acknowledgment that races a reconnection counts before the question or not at all" {
  with_server(() => {
    start_cutting("old")
    (acknowledged, opened) = simulate(
      only: [],
      () => tasks.all(
        () => send("old", "ACK brace 1"),
        () => write_bytes_until(
          "new",
          "HELLO saw-1 {token("saw-1")}\nOPEN brace\n",
          10s,
          reply => reply.bytes().contains("brace"),
        )
          .bytes()
          .utf8_lossy(),
      ),
    )

    if acknowledged.starts_with("OK") {
      expect opened == "WELCOME saw-1\nOPENED brace done=1 total=3\n"
    } else {
      expect opened == "WELCOME saw-1\nASK brace dropped=saw-1 ticket=1 {brace_cut}\n"
    }
  })
}

test "when stations answer for a dropped cut at once, only one answer counts" {
  with_server(() => {
    start_cutting("a")
    close("a")
    for station in ["saw-2", "saw-3"] { sign_in(station, station) }
    answers = [("saw-2", "done"), ("saw-3", "partial")]
    replies = simulate(only: [], () => tasks.map(answers, ((station, outcome)) => {
      for line in ["OPEN brace", "REPORT brace 1 {outcome}"] { _ = send(station, line) }
      send(station, "NEXT brace")
    }))

    refused = "REFUSED brace not-open : send OPEN first"
    expect replies == ["STEP brace ticket=2 step=2 op=flip : roll it over", refused]
      or replies == [refused, "STEP brace ticket=2 {begun_brace_cut}"]
  })
}
