// REVISE, which corrects a job once work on its beam has begun.
import tasks
import server/scenarios { checkpoint, close, remove_file, set_disk_fault, wait, write_file }
import ./samples {
  housing, post_1, post_1_flip, post_1_mortise, post_1_shoulder, post_1_up_to, post_1_with,
}
import ./shop { ask, send, sign_in, sign_in_after, with_server, work_on }

with scenarios

test "a corrected cut is taken by REVISE, which can be repeated and survives a crash" {
  with_server(() => {
    work_on("a", until: :confirmed)
    expect ask("saw", "CLOSE a") == "CLOSED a"
    write_file("jobs/a.json", post_1.replace("450", "540"))
    expect ask("saw", "OPEN a") == "REFUSED a job-changed"
    expect send("saw", "REVISE a") == "REVISED a done=2 total=5 changed=3"
    expect send("saw", "REVISE a") == "REVISED a done=2 total=5 changed=none"
    expect ask("saw", "ACK a 2") == "REFUSED a already-done"
    expect ask("saw", "NEXT a") == "STEP a ticket=3 step=3 op=cut datum=head at=540"

    sign_in_after(:crash, "again", "saw-1")
    expect ask("again", "OPEN a") == "ASK a dropped=saw-1 ticket=3 step=3 op=cut datum=head at=540"
  })
}

test "a mistyped flip can be corrected, and is then measured again under its own ticket" {
  with_server(() => {
    work_on("b", until: :done(2), file: post_1.replace("3600", "3060"))
    expect ask("saw", "MEASURE b 2 3600").starts_with("HELD b ")
    write_file("jobs/b.json", post_1)
    since = checkpoint()
    expect send("saw", "REVISE b")
      == "REVISED b done=2 total=5 changed=2 : the flip at step 2 has changed, so measure again"
    expect since.log_lines() == ["revised beam=b station=saw-1 step=2 discarded=3600"]
    expect ask("saw", "NEXT b") == "REFUSED b unmeasured {post_1_flip}"
    expect ask("saw", "MEASURE b 2 3600.4") == "CONFIRMED b"
    expect ask("saw", "NEXT b") == "STEP b {post_1_mortise}"
  })
}

test "neither a shorter job nor a wider tolerance lifts a hold" {
  with_server(() => {
    work_on("c", until: :done(2))
    expect ask("saw", "MEASURE c 2 3602").starts_with("HELD c ")
    write_file("jobs/c.json", post_1_up_to(2))
    expect ask("saw", "REVISE c") == "REVISED c done=2 total=2 changed=3"
    expect ask("saw", "NEXT c") == "REFUSED c out-of-tolerance {post_1_flip} measured=3602"

    write_file("jobs/c.json", post_1_up_to(2).replace("1.5", "3"))
    expect ask("saw", "REVISE c") == "REVISED c done=2 total=2 changed=2"
    expect ask("saw", "NEXT c")
      == "REFUSED c unmeasured ticket=2 step=2 datum=head expect=3600 tolerance=3"
    expect ask("saw", "MEASURE c 2 3602") == "CONFIRMED c"
    expect ask("saw", "NEXT c") == "FINISHED c"
  })
}

test "a finished beam's steps are all fixed, but it can be given more" {
  with_server(() => {
    work_on("d", until: :done(5))
    for (file, step) in [
      (post_1.replace("100", "110"), 1),
      (post_1.replace("1.5", "3"), 2),
      (post_1_up_to(4), 5),
      (post_1.replace("foot", "butt"), 0),
    ] {
      write_file("jobs/d.json", file)
      expect ask("saw", "REVISE d") == "REFUSED d rewrites-work step={step}"
    }

    write_file("jobs/d.json", post_1_with(housing))
    expect ask("saw", "REVISE d") == "REVISED d done=5 total=6 changed=6"
    expect ask("saw", "NEXT d") == "STEP d ticket=6 step=6 op=cut datum=head at=900"
  })
}

test "a partial cut is fixed, and so is the flip before it" {
  with_server(() => {
    work_on("e", until: :released(3))
    expect ask("saw", "REPORT e 3 partial") == "OK e done=2 total=5"
    write_file("jobs/e.json", post_1.replace("450", "540"))
    expect ask("saw", "REVISE e") == "REFUSED e rewrites-work step=3"
    write_file("jobs/e.json", post_1.replace("1.5", "3"))
    expect ask("saw", "REVISE e") == "REFUSED e rewrites-work step=2"
    write_file("jobs/e.json", post_1.replace("487.5", "490"))
    expect ask("saw", "REVISE e") == "REVISED e done=2 total=5 changed=5"
    expect ask("saw", "NEXT e") == "STEP e ticket=4 step=3 begun=yes op=cut datum=head at=450"
  })
}

test "a cut that's out or was dropped has to be settled before its job is revised" {
  with_server(() => {
    work_on("f", until: :opened)
    expect ask("saw", "NEXT f") == "STEP f {post_1_shoulder}"
    write_file("jobs/f.json", post_1.replace("100", "110"))
    sign_in("other", "saw-2")
    expect ask("saw", "REVISE f") == "REFUSED f outstanding ticket=1 step=1"
    expect ask("other", "REVISE f") == "REFUSED f busy station=saw-1"

    close("saw")
    wait(1s)
    in_doubt = "REFUSED f in-doubt ticket=1 step=1 : "
      + "OPEN the beam, and REPORT what happened to that operation"
    expect send("other", "REVISE f") == in_doubt
    expect ask("other", "REPORT f 1 untouched") == "REFUSED f not-open"
    expect ask("other", "OPEN f") == "ASK f dropped=saw-1 {post_1_shoulder}"
    expect send("other", "REVISE f") == in_doubt
    expect ask("other", "REPORT f 1 untouched") == "OK f done=0 total=5"
    expect ask("other", "REVISE f") == "REVISED f done=0 total=5 changed=1"
    expect ask("other", "ACK f 1") == "REFUSED f stale-ticket"
    expect ask("other", "NEXT f") == "STEP f ticket=2 step=1 op=cut datum=foot at=110"
  })
}

test "the starting datum can be revised after a release that was reported untouched" {
  with_server(() => {
    work_on("f", until: :opened)
    expect ask("saw", "NEXT f") == "STEP f {post_1_shoulder}"
    expect ask("saw", "REPORT f 1 untouched") == "OK f done=0 total=5"
    write_file("jobs/f.json", post_1.replace("foot", "butt"))
    expect ask("saw", "REVISE f") == "REVISED f done=0 total=5 changed=0"
    expect ask("saw", "NEXT f") == "STEP f ticket=2 step=1 op=cut datum=butt at=100"

    expect ask("saw", "REPORT f 2 {each("partial", "done")}").starts_with("OK f ")
    write_file("jobs/f.json", post_1)
    expect ask("saw", "REVISE f") == "REFUSED f rewrites-work step=0"
  })
}

test "a REVISE that's refused doesn't take the beam" {
  with_server(() => {
    work_on("g", until: :done(2))
    expect ask("saw", "CLOSE g") == "CLOSED g"
    sign_in("other", "saw-2")
    write_file("jobs/g.json", post_1.replace("head", "top"))
    expect ask("other", "REVISE g") == "REFUSED g rewrites-work step=2"
    expect ask("other", "NEXT g") == "REFUSED g not-open"
    remove_file("jobs/g.json")
    expect ask("other", "REVISE g") == "REFUSED g no-job"
    write_file("jobs/g.json", "\{")
    expect ask("other", "REVISE g") == "REFUSED g bad-job"
    write_file("jobs/g.json", post_1)
    expect ask("saw", "OPEN g") == "OPENED g done=2 total=5"
  })
}

test "a beam that was never opened, or is spoiled, can't be revised" {
  with_server(() => {
    write_file("jobs/h.json", post_1)
    sign_in("saw", "saw-1")
    expect ask("saw", "REVISE h") == "REFUSED h not-open"
    for line in ["OPEN h", "NEXT h", "REPORT h 1 spoiled"] { _ = send("saw", line) }
    expect ask("saw", "REVISE h") == "REFUSED h spoiled"
    remove_file("jobs/h.json")
    expect ask("saw", "REVISE h") == "REFUSED h spoiled"
    for line in ["REVISE", "REVISE h 1"] { expect ask("saw", line) == "ERROR bad-arguments" }
  })
}

test "a fixed step's lengths are compared after rounding, and the revised job is the one to match" {
  with_server(() => {
    work_on("m", until: :confirmed)
    write_file("jobs/m.json", post_1.replace("100", "100.0005"))
    expect ask("saw", "REVISE m") == "REFUSED m rewrites-work step=1"

    revised = post_1.replace("100", "100.0004").replace("3600", "3599.9995").replace("450", "540")
    write_file("jobs/m.json", revised)
    expect send("saw", "REVISE m") == "REVISED m done=2 total=5 changed=3"
    write_file("jobs/m.json", post_1)
    for line in ["OPEN m", "NEXT m"] { expect ask("saw", line) == "REFUSED m job-changed" }
    write_file("jobs/m.json", revised)
    expect ask("saw", "NEXT m") == "STEP m ticket=3 step=3 op=cut datum=head at=540"
  })
}

test "a revision is logged only if it changes the job and is saved" {
  with_server(() => {
    work_on("i", until: :done(2))
    since = checkpoint()
    expect send("saw", "REVISE i") == "REVISED i done=2 total=5 changed=none"
    write_file("jobs/i.json", post_1.replace("100", "110"))
    expect ask("saw", "REVISE i") == "REFUSED i rewrites-work step=1"
    write_file("jobs/i.json", post_1.replace("1.5", "3"))
    set_disk_fault(:full)
    expect ask("saw", "REVISE i") == "BYE save-failed"
    expect not since.was_logged("revised")

    set_disk_fault(:ok)
    sign_in("other", "saw-2")
    for changed in ["2", "none"] {
      expect send("other", "REVISE i") == "REVISED i done=2 total=5 changed={changed}"
    }

    expect since.log_lines().filter(line => line.contains("revised"))
      == ["revised beam=i station=saw-2 step=2 discarded=none"]
  })
}

test "when stations revise a dropped station's beam at once, only one does" {
  with_server(() => {
    work_on("l", until: :done(1))
    close("saw")
    write_file("jobs/l.json", post_1.replace("450", "540"))
    stations = ["saw-2", "saw-3"]
    for station in stations { sign_in(station, station) }
    since = checkpoint()
    replies = simulate(only: [], () => tasks.map(stations, station => ask(station, "REVISE l")))

    revised = "REVISED l done=1 total=5 changed=3"
    winner = if replies[0] == revised { "saw-2" } else { "saw-3" }
    expect replies.sorted() == ["REFUSED l busy station={winner}", revised]
    expect since.log_lines() == ["revised beam=l station={winner} step=3 discarded=none"]
  })
}
