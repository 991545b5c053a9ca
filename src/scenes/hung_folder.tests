// A jobs folder that hangs, as a network share may.
import server/scenarios {
  checkpoint, close, send_sigterm, set_disk_fault, wait, write_bytes, write_file,
}
import ./samples { brace_cut, post_1, post_1_flip }
import ./shop { ask, receive, restart_after, send, sign_in, start_cutting, with_server, work_on }

with scenarios

fn at_once(connection: Str, request: Str, reply: Str) {
  expect write_bytes(connection, "{request}\n", 1s).bytes().starts_with("{reply} : ")
}

// ## Who has to wait

test "a jobs folder that hangs holds up only the OPEN that reads it, and not for long" {
  with_server(() => {
    start_cutting("a")
    sign_in("b", "saw-2")
    set_disk_fault(:stalled("jobs"))
    expect write_bytes("b", "OPEN post\n", 1s).bytes().is_empty()
    expect send("a", "ACK brace 1") == "OK brace done=1 total=3"

    wait(10s)
    expect receive("b") == "REFUSED post bad-job : the file can't be read (it's taking too long)"

    set_disk_fault(:ok)
    expect send("b", "OPEN post") == "OPENED post done=0 total=2"
  })
}

test "a jobs folder that hangs holds up only a NEXT that's in turn, and not for long" {
  with_server(() => {
    start_cutting("a")
    outstanding = "REFUSED brace outstanding ticket=1 step=1"
    sign_in("b", "saw-2")
    expect send("b", "OPEN post") == "OPENED post done=0 total=2"
    set_disk_fault(:stalled("jobs"))
    expect write_bytes("b", "NEXT post\n", 1s).bytes().is_empty()
    expect write_bytes("a", "NEXT brace\n", 1s).bytes().starts_with(outstanding)
    expect send("a", "ACK brace 1") == "OK brace done=1 total=3"
    expect send("a", "CLOSE brace") == "CLOSED brace"

    wait(7s)
    expect receive("b") == ""
    wait(1s)
    expect receive("b") == "REFUSED post bad-job : the file can't be read (it's taking too long)"

    set_disk_fault(:ok)
    expect send("b", "NEXT post").starts_with("STEP post ticket=1 step=1 ")
  })
}

test "a jobs folder that hangs holds up only a REVISE that's in turn, and not for long" {
  with_server(() => {
    start_cutting("a")
    sign_in("b", "saw-2")
    expect send("b", "OPEN post") == "OPENED post done=0 total=2"
    set_disk_fault(:stalled("jobs"))
    at_once("b", "REVISE sill", "REFUSED sill not-open")
    at_once("b", "REVISE brace", "REFUSED brace busy station=saw-1")
    at_once("a", "REVISE brace", "REFUSED brace outstanding ticket=1 step=1")
    if each(true, false) {
      close("a")
      wait(1s)
      at_once("b", "REVISE brace", "REFUSED brace in-doubt ticket=1 step=1")
    } else {
      expect send("a", "REPORT brace 1 spoiled") == "OK brace done=0 total=3"
      at_once("a", "REVISE brace", "REFUSED brace spoiled")
    }

    expect write_bytes("b", "REVISE post\n", 1s).bytes().is_empty()
    wait(10s)
    expect receive("b") == "REFUSED post bad-job : the file can't be read (it's taking too long)"
  })
}

test "a jobs folder that hangs holds up the step that ACK with next asks for, but not its record" {
  with_server(() => {
    work_on("o", until: :released(2))
    for line in ["OPEN brace", "NEXT brace"] { _ = send("saw", line) }
    set_disk_fault(:stalled("jobs"))
    at_once("saw", "ACK o 1 next", "REFUSED o already-done")
    at_once("saw", "ACK o 2 next", "REFUSED o unmeasured {post_1_flip}")
    expect write_bytes("saw", "ACK brace 1 next\n", 1s).bytes().is_empty()

    ending = each("timeout", "power cut", "replacement")
    if ending == "timeout" {
      wait(10s)
      expect receive("saw")
        == "REFUSED brace bad-job : the file can't be read (it's taking too long)"
    }

    if ending == "power cut" { restart_after(:power_cut) }

    sign_in("new", "saw-1")
    set_disk_fault(:ok)
    if ending == "replacement" { expect receive("saw").starts_with("REFUSED brace not-open ") }
    expect send("new", "OPEN brace") == "OPENED brace done=1 total=3"
    expect ask("new", "NEXT brace") == "STEP brace ticket=2 step=2 op=flip"
  })
}

test "a jobs folder that hangs doesn't hold up a shutdown" {
  with_server(() => {
    sign_in("a", "saw-1")
    expect send("a", "OPEN post") == "OPENED post done=0 total=2"
    set_disk_fault(:stalled("jobs"))
    _ = write_bytes("a", each("OPEN post\n", "NEXT post\n"), 1s)
    since = checkpoint()
    send_sigterm()
    expect since.exit_codes() == [0]
  })
}

// ## A connection that is replaced while it waits

test "a NEXT that's still reading its file releases nothing once the beam has changed hands" {
  with_server(() => {
    sign_in("old", "saw-1")
    expect send("old", "OPEN brace") == "OPENED brace done=0 total=3"
    set_disk_fault(:stalled("jobs"))
    expect write_bytes("old", "NEXT brace\n", 1s).bytes().is_empty()
    sign_in("new", "saw-1")
    sign_in("other", "saw-2")
    expect write_bytes("other", "OPEN brace\n", 1s).bytes().is_empty()

    set_disk_fault(:ok)
    expect receive("old").starts_with("REFUSED brace not-open ")
    expect receive("other") == "OPENED brace done=0 total=3"
    expect send("other", "NEXT brace") == "STEP brace ticket=1 {brace_cut}"
  })
}

test "a REVISE that's still reading its file changes nothing once its connection is replaced" {
  with_server(() => {
    work_on("k", until: :done(1))
    write_file("jobs/k.json", post_1.replace("450", "540"))
    set_disk_fault(:stalled("jobs"))
    expect write_bytes("saw", "REVISE k\n", 1s).bytes().is_empty()
    sign_in("new", "saw-1")

    set_disk_fault(:ok)
    expect receive("saw").starts_with("REFUSED k not-open ")
    expect send("new", "REVISE k") == "REVISED k done=1 total=5 changed=3"
  })
}
