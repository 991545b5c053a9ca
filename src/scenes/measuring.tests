// Flips that change the datum, and the readings that confirm them or hold the beam.
import tasks
import server/scenarios { close, wait, write_bytes, write_file }
import ./samples {
  bad_arguments, bad_reading, flip_back, housing, post_1, post_1_flip, post_1_is_short,
  post_1_mortise, post_1_needs, post_1_with, post_flip, post_needs,
}
import ./shop { ask, converse, send, sign_in, sign_in_after, with_server, work_on }

with scenarios

// ## Confirming a flip

test "a cut is refused, with what's missing, until its flip is measured within tolerance" {
  with_server(() => {
    sign_in("a", "saw-1")
    converse(
      "a",
      """
        OPEN post
          OPENED post done=0 total=2
        NEXT post
          STEP post ticket=1 step=1 op=datum_flip datum=end-b expect=3600 tolerance=1.5 : end for end
        ACK post 1
          OK post done=1 total=2
        NEXT post
          REFUSED post unmeasured {post_flip} : {post_needs}
        MEASURE post 2 3600
          REFUSED post wrong-flip : that ticket isn't a datum flip that was just made
        MEASURE post 1 3601.500000000000000000001
          {bad_reading}
        MEASURE post 1 1000000.001
          {bad_reading}
        MEASURE post 1 3601.501
          HELD post out-of-tolerance {post_flip} measured=3601.501 : {post_needs}
        NEXT post
          REFUSED post out-of-tolerance {post_flip} measured=3601.501 : {post_needs}
        MEASURE post 1 3601.5
          CONFIRMED post
        NEXT post
          STEP post ticket=2 step=2 op=cut datum=end-b at=100 : shoulder
        """,
    )
  })
}

test "a fine reading is rounded to a thousandth, and then confirms the flip or holds the beam" {
  with_server(() => {
    work_on("f", until: :done(2))
    for reading in ["3600.053125", "3601.5004", "3598.4995"] {
      expect ask("saw", "MEASURE f 2 {reading}") == "CONFIRMED f"
    }

    expect ask("saw", "MEASURE f 2 3601.5005")
      == "HELD f out-of-tolerance {post_1_flip} measured=3601.501"

    for reading in ["3600", "3590.1234"] { _ = send("saw", "MEASURE f 2 {reading}") }
    expect ask("saw", "NEXT f") == "REFUSED f out-of-tolerance {post_1_flip} measured=3590.123"
    expect ask("saw", "MEASURE f 2 3600,5") == "ERROR bad-arguments"
  })
}

test "neither a power cut nor another station gets past an unmeasured flip" {
  with_server(() => {
    sign_in("a", "saw-1")
    for line in ["OPEN post", "NEXT post", "ACK post 1"] { _ = send("a", line) }

    sign_in_after(:power_cut, "b", "saw-2")
    expect send("b", "OPEN post") == "OPENED post done=1 total=2"
    expect send("b", "NEXT post") == "REFUSED post unmeasured {post_flip} : {post_needs}"
  })
}

test "a reading that's cut off by a drop isn't taken for a shorter one" {
  with_server(() => {
    sign_in("a", "saw-1")
    for line in ["OPEN post", "NEXT post", "ACK post 1"] { _ = send("a", line) }
    _ = write_bytes("a", "MEASURE post 1 3601", 1s)  // It was going to be 3601.9.
    if each(true, false) { close("a") }
    wait(1m)

    sign_in("b", "saw-2")
    expect send("b", "OPEN post") == "OPENED post done=1 total=2"
    expect send("b", "NEXT post") == "REFUSED post unmeasured {post_flip} : {post_needs}"
  })
}

// ## Measuring again

test "a bad reading counts while a cut is in doubt, and doesn't answer the question" {
  with_server(() => {
    work_on("a", until: :released(3))
    close("saw")
    sign_in("other", "saw-2")
    expect ask("other", "OPEN a") == "ASK a dropped=saw-1 {post_1_mortise}"
    expect send("other", "MEASURE a 2 3590")
      == "HELD a {post_1_is_short} : {post_1_needs}, so stop work on step 3"
    expect ask("other", "NEXT a") == "REFUSED a in-doubt ticket=3 step=3"
    expect ask("other", "REPORT a 3 untouched") == "OK a done=2 total=5"
    expect ask("other", "NEXT a") == "REFUSED a {post_1_is_short}"
    expect ask("other", "MEASURE a 2 3601") == "CONFIRMED a"
    expect ask("other", "NEXT a") == "STEP a ticket=4 step=3 op=cut datum=head at=450"
  })
}

test "a bad reading counts while a cut is out, and holds the beam once that cut is done" {
  with_server(() => {
    work_on("b", until: :released(3))
    expect ask("saw", "MEASURE b 3 3590") == "REFUSED b outstanding ticket=3 step=3"
    expect send("saw", "MEASURE b 2 3590")
      == "HELD b {post_1_is_short} : {post_1_needs}, so stop work on step 3"
    expect ask("saw", "NEXT b") == "REFUSED b outstanding ticket=3 step=3"
    expect ask("saw", "ACK b 3 next") == "REFUSED b {post_1_is_short}"
    expect ask("saw", "OPEN b") == "OPENED b done=3 total=5"

    write_file("jobs/b.json", post_1.replace("1.5", "20"))
    expect ask("saw", "REVISE b") == "REFUSED b rewrites-work step=2"
    write_file("jobs/b.json", post_1)
    expect ask("saw", "MEASURE b 2 3600") == "CONFIRMED b"
    expect ask("saw", "NEXT b") == "STEP b ticket=4 step=4 op=flip"
  })
}

test "a bad reading counts after a quarter turn, through a crash, and on a finished beam" {
  with_server(() => {
    var lines = post_1.lines()
    lines.swap(4, 5)  // These are steps 3 and 4.
    work_on("c", until: :confirmed, file: lines.join("\n"))
    expect ask("saw", "NEXT c") == "STEP c ticket=3 step=3 op=flip"
    expect ask("saw", "ACK c 3") == "OK c done=3 total=5"
    expect ask("saw", "MEASURE c 3 3590") == "REFUSED c wrong-flip"
    expect send("saw", "MEASURE c 2 3590") == "HELD c {post_1_is_short} : {post_1_needs}"

    sign_in_after(:crash, "again", "saw-1")
    expect ask("again", "OPEN c") == "OPENED c done=3 total=5"
    expect ask("again", "NEXT c") == "REFUSED c {post_1_is_short}"
    expect ask("again", "MEASURE c 2 3598.5") == "CONFIRMED c"
    expect ask("again", "NEXT c") == "STEP c ticket=4 step=4 op=cut datum=head at=450"

    expect ask("again", "ACK c 4 next").starts_with("STEP c ticket=5 ")
    expect ask("again", "ACK c 5 next") == "FINISHED c"
    expect ask("again", "MEASURE c 2 3602") == "HELD c out-of-tolerance {post_1_flip} measured=3602"
    expect ask("again", "NEXT c") == "REFUSED c out-of-tolerance {post_1_flip} measured=3602"
    expect ask("again", "MEASURE c 2 3600") == "CONFIRMED c"
    expect ask("again", "NEXT c") == "FINISHED c"
  })
}

test "a flip can't be measured once a later datum flip is out or done" {
  with_server(() => {
    work_on("d", until: :done(5), file: post_1_with(flip_back))
    expect ask("saw", "NEXT d").starts_with("STEP d ticket=6 step=6 op=datum_flip ")
    expect ask("saw", "MEASURE d 2 3590") == "REFUSED d outstanding ticket=6 step=6"
    expect ask("saw", "MEASURE d 2 x") == "ERROR bad-arguments"
    expect ask("saw", "ACK d 6") == "OK d done=6 total=6"
    expect ask("saw", "MEASURE d 2 3590") == "REFUSED d wrong-flip"
    expect ask("saw", "MEASURE d 6 100") == "CONFIRMED d"
    expect ask("saw", "NEXT d") == "FINISHED d"
  })
}

test "a reading that was refused during a later datum flip doesn't hold a cut put in its place" {
  with_server(() => {
    work_on("b", until: :released(6), file: post_1_with(flip_back))
    expect ask("saw", "MEASURE b 2 3590") == "REFUSED b outstanding ticket=6 step=6"
    expect ask("saw", "REPORT b 6 untouched") == "OK b done=5 total=6"

    write_file("jobs/b.json", post_1_with(housing))
    expect ask("saw", "REVISE b") == "REVISED b done=5 total=6 changed=6"
    expect ask("saw", "NEXT b") == "STEP b ticket=7 step=6 op=cut datum=head at=900"
    expect send("saw", "MEASURE b 2 3590")
      == "HELD b {post_1_is_short} : {post_1_needs}, so stop work on step 6"
  })
}

// ## Mistyped readings

test "a mistyped reading leaves its flip unmeasured, even after a crash" {
  with_server(() => {
    work_on("e", until: :confirmed)
    if each(false, true) {
      expect ask("saw", "MEASURE e 2 3590") == "HELD e {post_1_is_short}"
    }

    line = each("MEASURE e 2 3590,5", "MEASURE e 2 3590000", "MEASURE e 2 3590 mm", "MEASURE e 2")
    for _ in 0..2 {
      expect send("saw", line) == bad_reading
      expect ask("saw", "NEXT e") == "REFUSED e unmeasured {post_1_flip}"
    }

    sign_in_after(:crash, "again", "saw-1")
    expect ask("again", "OPEN e") == "OPENED e done=2 total=5"
    expect ask("again", "NEXT e") == "REFUSED e unmeasured {post_1_flip}"
    expect ask("again", "MEASURE e 2 3600") == "CONFIRMED e"
    expect ask("again", "NEXT e") == "STEP e {post_1_mortise}"
  })
}

test "any other ERROR leaves a reading standing" {
  with_server(() => {
    work_on("e", until: :confirmed)
    sign_in("other", "saw-2")
    expect send("other", "MEASURE e 2 x") == bad_arguments
    for line in ["MEASURE e 1 x", "MEASURE e x 3590", "MEASURE e", "MEASURE z 2 x", "ACK e 2 x"] {
      expect send("saw", line) == bad_arguments
    }

    expect ask("saw", "NEXT e") == "STEP e {post_1_mortise}"
  })
}

test "a MEASURE that isn't UTF-8, or is too long, is a drop that leaves a reading standing" {
  with_server(() => {
    work_on("a", until: :confirmed)
    reading = "MEASURE a 2 3590"
    line = each(concat([reading, [0xbd], "\n"]), concat([reading.pad_end(2_000), "\n"]))
    expect write_bytes("saw", line, 1s).bytes().starts_with("BYE bad-request : ")

    sign_in("other", "saw-2")
    expect ask("other", "OPEN a") == "OPENED a done=2 total=5"
    expect ask("other", "NEXT a") == "STEP a {post_1_mortise}"
  })
}

test "a mistyped reading that races a reconnection counts exactly when it's told so" {
  with_server(() => {
    work_on("e", until: :confirmed)
    head_start = each(0ms, 1ms)
    (reply, next) = simulate(
      only: [],
      () => tasks.all(
        () => send("saw", "MEASURE e 2 x"),
        () => {
          _ = tasks.sleep(head_start)
          sign_in("new", "saw-1")
          expect ask("new", "OPEN e") == "OPENED e done=2 total=5"
          ask("new", "NEXT e")
        },
      ),
    )

    if reply.starts_with(bad_reading) {
      expect next == "REFUSED e unmeasured {post_1_flip}"
    } else {
      expect next == "STEP e {post_1_mortise}"
    }
  })
}
