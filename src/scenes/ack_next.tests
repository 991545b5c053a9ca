// ACK with next, which acknowledges a step and asks for the following one in one line.
import tasks
import server/scenarios { remove_file, write_file }
import ./samples { post_1, post_1_flip, post_1_mortise, post_1_up_to }
import ./shop {
  ask, converse, Outage, send, sign_in, sign_in_after, start_cutting, with_server, work_on,
}

with scenarios

test "ACK with next gets the following step, which is then outstanding, and a repeat skips none" {
  with_server(() => {
    work_on("a", until: :released(1))
    expect ask("saw", "ACK a 1 next")
      == "STEP a ticket=2 step=2 op=datum_flip datum=head expect=3600 tolerance=1.5"
    expect ask("saw", "NEXT a") == "REFUSED a outstanding ticket=2 step=2"
    expect ask("saw", "ACK a 1 next") == "REFUSED a already-done"
    expect ask("saw", "NEXT a") == "REFUSED a outstanding ticket=2 step=2"
  })
}

test "ACK with next leads a station to the end of a job" {
  with_server(() => {
    work_on("b", until: :released(3))
    converse(
      "saw",
      """
        ACK b 3 next
          STEP b ticket=4 step=4 op=flip : roll a quarter turn
        ACK b 4 next
          STEP b ticket=5 step=5 op=cut datum=head at=487.5 : peg hole
        ACK b 5 next
          FINISHED b
        OPEN b
          OPENED b done=5 total=5
        """,
    )
  })
}

test "the step after a partial one isn't marked as begun, and the two forms of ACK can be mixed" {
  with_server(() => {
    work_on("c", until: :released(3))
    expect ask("saw", "REPORT c 3 partial") == "OK c done=2 total=5"
    expect ask("saw", "NEXT c") == "STEP c ticket=4 step=3 begun=yes op=cut datum=head at=450"
    expect ask("saw", "ACK c 4 next") == "STEP c ticket=5 step=4 op=flip"
    expect ask("saw", "ACK c 5") == "OK c done=4 total=5"
    expect ask("saw", "NEXT c") == "STEP c ticket=6 step=5 op=cut datum=head at=487.5"
  })
}

test "a step that ACK with next released is asked about after a crash" {
  with_server(() => {
    work_on("d", until: :released(3))
    expect ask("saw", "ACK d 3 next") == "STEP d ticket=4 step=4 op=flip"
    sign_in_after(each(Outage.all), "again", "saw-1")
    expect ask("again", "OPEN d") == "ASK d dropped=saw-1 ticket=4 step=4 op=flip"
    expect ask("again", "ACK d 4 next") == "REFUSED d in-doubt ticket=4 step=4"
    expect ask("again", "REPORT d 4 untouched") == "OK d done=3 total=5"

    // A plain NEXT would go ahead now.
    expect ask("again", "ACK d 4 next") == "REFUSED d stale-ticket"
    expect ask("again", "NEXT d") == "STEP d ticket=5 step=4 op=flip"
  })
}

test "ACK with next is refused as a plain ACK is, and only ACK takes the word" {
  with_server(() => {
    work_on("e", until: :released(1))
    sign_in("other", "saw-2")
    expect ask("other", "ACK e 1 next") == "REFUSED e not-open"
    expect ask("saw", "ACK e 7 next") == "REFUSED e stale-ticket"
    for line in [
      "ACK e 1 NEXT",
      "ACK e 1 next next",
      "ACK e next",
      "ACK e -1 next",
      "ACK ../e 1 next",
      "REPORT e 1 done next",
      "MEASURE e 1 3600 next",
    ] {
      expect ask("saw", line) == "ERROR bad-arguments"
    }

    expect ask("saw", "ACK e 1") == "OK e done=1 total=5"
  })
}

test "ACK with next records a datum flip, and is told what's missing, even at the end of a job" {
  with_server(() => {
    work_on("f", until: :released(1))
    expect ask("saw", "ACK f 1") == "OK f done=1 total=5"
    (steps, after_reading) = each((5, "STEP f {post_1_mortise}"), (2, "FINISHED f"))
    if steps == 2 { write_file("jobs/f.json", post_1_up_to(2)) }
    for line in ["REVISE f", "NEXT f"] { _ = send("saw", line) }

    expect send("saw", "ACK f 2 next")
      == "REFUSED f unmeasured {post_1_flip} : "
        + "the flip at step 2 needs a measurement within 1.5 mm of 3600"
    expect ask("saw", "OPEN f") == "OPENED f done=2 total={steps}"
    expect ask("saw", "MEASURE f 2 3600") == "CONFIRMED f"
    expect ask("saw", "ACK f 2 next") == "REFUSED f already-done"
    expect ask("saw", "NEXT f") == after_reading
  })
}

test "ACK with next counts whatever became of the job file, but goes on only if that's in order" {
  with_server(() => {
    (step, following) = each((3, "STEP g ticket=4 step=4 op=flip"), (5, "FINISHED g"))
    work_on("g", until: :released(step))
    (file, code) = each<(Text?, Str)>(
      (none, "no-job"),
      ("\{", "bad-job"),
      (post_1.replace("487.5", "490"), "job-changed"),
    )
    if file is some(text) { write_file("jobs/g.json", text) } else { remove_file("jobs/g.json") }
    expect ask("saw", "ACK g {step} next") == "REFUSED g {code}"

    write_file("jobs/g.json", post_1)
    expect ask("saw", "OPEN g") == "OPENED g done={step} total=5"
    expect ask("saw", "NEXT g") == following
  })
}

test "when ACK with next races a reconnection, any step that it releases is asked about" {
  with_server(() => {
    start_cutting("old")
    head_start = each(0ms, 1ms, 1s)  // Without one, the reconnection always comes before the step.
    (reply, opened) = simulate(
      only: [],
      () => tasks.all(
        () => ask("old", "ACK brace 1 next"),
        () => {
          _ = tasks.sleep(head_start)
          sign_in("new", "saw-1")
          ask("new", "OPEN brace")
        },
      ),
    )

    if reply == "STEP brace ticket=2 step=2 op=flip" {
      expect opened == "ASK brace dropped=saw-1 ticket=2 step=2 op=flip"
    } else {
      expect opened == "OPENED brace done=1 total=3"
        or opened == "ASK brace dropped=saw-1 ticket=1 step=1 op=cut datum=end-a at=100"
    }
  })
}
