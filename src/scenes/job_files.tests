// The files in the jobs folder, which the shop may supply, change or remove at any time.
import server/scenarios { close, remove_file, write_file }
import ./samples { brace, post_1, post_1_flip, post_1_mortise, post_1_shoulder, post_1_with }
import ./shop { ask, converse, send, sign_in, sign_in_after, with_server, work_on }

with scenarios

// ## What a file may hold

test "a job that's missing or broken is refused, and the shop can supply it without a restart" {
  with_server(() => {
    sign_in("a", "saw-1")
    expect send("a", "OPEN sill") == "REFUSED sill no-job : the shop has no sill.json"
    write_file("jobs/sill.json", `{"datum": "end-a"}`)
    expect send("a", "OPEN sill") == `REFUSED sill bad-job : "operations": is needed`
    write_file("jobs/sill.json", " ".repeat(1 << 20) + brace)
    expect send("a", "OPEN sill")
      == "REFUSED sill bad-job : the file can't be read (it's too large)"
    write_file("jobs/sill.json", brace)
    expect send("a", "OPEN sill") == "OPENED sill done=0 total=3"
  })
}

test "an instruction has 1 to 200 bytes, and the operator is sent all of them" {
  with_server(() => {
    sign_in("saw", "saw-1")
    for wrong in ["", "é".repeat(100) + "x"] {
      write_file("jobs/g.json", post_1.replace("tenon shoulder", wrong))
      expect ask("saw", "OPEN g") == "REFUSED g bad-job"
    }

    longest = "a : " + "é".repeat(98)
    write_file("jobs/g.json", post_1.replace("tenon shoulder", longest))
    expect ask("saw", "OPEN g") == "OPENED g done=0 total=5"
    expect send("saw", "NEXT g") == "STEP g {post_1_shoulder} : {longest}"
  })
}

test "a job's lengths are rounded, and it's the same job if they round the same way" {
  with_server(() => {
    (written, rounded) = each(
      ("304.79999999999995", "304.8"),
      ("-12.0005", "-12.001"),
      ("1.00049999999999999999", "1"),
    )
    write_file("jobs/g.json", post_1.replace("100", written))
    sign_in("saw", "saw-1")
    expect send("saw", "OPEN g") == "OPENED g done=0 total=5"
    expect ask("saw", "NEXT g") == "STEP g ticket=1 step=1 op=cut datum=foot at={rounded}"
    expect ask("saw", "ACK g 1") == "OK g done=1 total=5"

    write_file("jobs/g.json", post_1.replace("100", rounded))
    expect ask("saw", "NEXT g").starts_with("STEP g ticket=2 step=2 ")
  })
}

// ## Files that change

test "the shop can correct a job until its first release, and after that an edit stops the beam" {
  with_server(() => {
    sign_in("a", "saw-1")
    expect send("a", "OPEN brace") == "OPENED brace done=0 total=3"
    corrected = brace.replace("100", "110")
    write_file("jobs/brace.json", corrected)
    expect send("a", "OPEN brace") == "OPENED brace done=0 total=3"
    expect send("a", "NEXT brace")
      == "STEP brace ticket=1 step=1 op=cut datum=end-a at=110 : shoulder"
    expect send("a", "ACK brace 1") == "OK brace done=1 total=3"

    close("a")
    sign_in("b", "saw-2")
    write_file("jobs/brace.json", brace)
    expect send("b", "OPEN brace")
      == "REFUSED brace job-changed : the job file has changed since work on this beam began, "
        + "so put it back or REVISE the beam"
    expect send("b", "NEXT brace") == "REFUSED brace not-open : send OPEN first"

    write_file("jobs/brace.json", corrected + "\n\n")
    expect send("b", "OPEN brace") == "OPENED brace done=1 total=3"
  })
}

test "a cut that's corrected after OPEN is released only with its new value" {
  with_server(() => {
    work_on("a", until: :opened)
    write_file("jobs/a.json", post_1.replace("100", "110"))
    converse(
      "saw",
      """
        NEXT a
          REFUSED a job-changed : the job file has changed, so OPEN again to take the correction
        OPEN a
          OPENED a done=0 total=5
        NEXT a
          STEP a ticket=1 step=1 op=cut datum=foot at=110 : tenon shoulder
        """,
    )
  })
}

test "once work has begun, NEXT is refused in OPEN's words until the file is put back" {
  with_server(() => {
    work_on("b", until: :done(2))
    write_file("jobs/b.json", post_1.replace("450", "540"))
    expect ask("saw", "NEXT b") == "REFUSED b unmeasured {post_1_flip}"
    expect ask("saw", "MEASURE b 2 3600") == "CONFIRMED b"
    expect ask("saw", "NEXT b") == "REFUSED b job-changed"
    expect send("saw", "NEXT b") == send("saw", "OPEN b")

    remove_file("jobs/b.json")
    expect ask("saw", "NEXT b") == "REFUSED b no-job"
    expect send("saw", "NEXT b") == send("saw", "OPEN b")

    write_file("jobs/b.json", "\{")
    expect ask("saw", "NEXT b") == "REFUSED b bad-job"
    expect send("saw", "NEXT b") == send("saw", "OPEN b")

    write_file("jobs/b.json", post_1.replace(": ", ":\n\t"))
    expect ask("saw", "NEXT b") == "STEP b {post_1_mortise}"
  })
}

test "a beam isn't finished while its file has another step" {
  with_server(() => {
    work_on("c", until: :done(5))
    write_file("jobs/c.json", post_1_with(`{"op": "flip", "instruction": "stack it"}`))
    expect ask("saw", "NEXT c") == "REFUSED c job-changed"
    write_file("jobs/c.json", post_1)
    expect ask("saw", "NEXT c") == "FINISHED c"
  })
}

test "a renamed job file is a new beam, and the question about a drop stays with the old name" {
  with_server(() => {
    work_on("c", until: :released(3))
    expect ask("saw", "") == "BYE bad-request"
    remove_file("jobs/c.json")
    write_file("jobs/c2.json", post_1)

    sign_in("other", "saw-2")
    expect ask("other", "OPEN c2") == "OPENED c2 done=0 total=5"
    expect ask("other", "OPEN c") == "ASK c dropped=saw-1 {post_1_mortise}"
  })
}

test "a finished beam's record outlasts its job file and a crash" {
  with_server(() => {
    work_on("d", until: :done(5))
    remove_file("jobs/d.json")

    sign_in_after(:crash, "again", "saw-1")
    expect ask("again", "OPEN d") == "REFUSED d no-job"
    write_file("jobs/d.json", post_1)
    expect ask("again", "OPEN d") == "OPENED d done=5 total=5"
    expect ask("again", "NEXT d") == "FINISHED d"
  })
}
