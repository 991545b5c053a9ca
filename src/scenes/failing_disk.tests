// What stations are told, and what is kept, when the disk or the power fails.
import server/scenarios { close, remove_file, set_disk_fault, wait, write_file }
import ../model { Station }
import ./samples {
  bad_arguments, begun_brace_cut, brace, brace_cut, post_1, post_1_flip, post_1_is_short,
  post_1_mortise, post_flip, post_needs, spoiled_warning,
}
import ./shop {
  ask, BeamName, saw, send, sign_in, sign_in_after, start_cutting, token, with_server, work_on,
}

with scenarios

// ## A fault at any moment

// This runs many times, each with a different fault inside `simulate`: a crash, a power cut, a full
// disk or a failed sync, at each write and sync in turn.
test "whatever fails, a cut that was sent is asked about, and one that was recorded stays done" {
  with_server(() => {
    sign_in("a", "saw-1")
    expect send("a", "OPEN brace") == "OPENED brace done=0 total=3"
    (was_sent, was_recorded) = simulate(() => {
      if not send("a", "NEXT brace").starts_with("STEP") { return (false, false) }
      (true, send("a", "ACK brace 1").starts_with("OK"))
    })

    sign_in_after(:power_cut, "b", "saw-2")
    reply = send("b", "OPEN brace")
    is_asked = reply == "ASK brace dropped=saw-1 ticket=1 {brace_cut}"
    is_done = reply == "OPENED brace done=1 total=3"
    is_fresh = reply == "OPENED brace done=0 total=3"
    expect if was_recorded {
      is_done
    } else {
      is_asked or if was_sent { is_done } else { is_fresh }
    }
  })
}

test "whatever fails, a bad reading that was answered still holds the beam" {
  with_server(() => {
    sign_in("a", "saw-1")
    for line in ["OPEN post", "NEXT post", "ACK post 1"] { _ = send("a", line) }
    expect send("a", "MEASURE post 1 3600") == "CONFIRMED post"
    was_held = simulate(() => send("a", "MEASURE post 1 3590").starts_with("HELD"))

    sign_in("b", "saw-1")
    expect send("b", "OPEN post") == "OPENED post done=1 total=2"
    reply = send("b", "NEXT post")
    is_held = reply == "REFUSED post out-of-tolerance {post_flip} measured=3590 : {post_needs}"
    expect is_held or (not was_held and reply.starts_with("STEP post ticket=2 step=2"))
  })
}

test "whatever fails, a bad reading that was answered mid-cut holds, and the cut is asked about" {
  with_server(() => {
    work_on("p", until: :released(3))
    was_held = simulate(() => send("saw", "MEASURE p 2 3590").starts_with("HELD"))

    sign_in_after(:power_cut, "other", "saw-2")
    expect ask("other", "OPEN p") == "ASK p dropped=saw-1 {post_1_mortise}"
    expect ask("other", "REPORT p 3 done") == "OK p done=3 total=5"
    reply = ask("other", "NEXT p")
    expect reply == "REFUSED p {post_1_is_short}"
      or (not was_held and reply == "STEP p ticket=4 step=4 op=flip")
  })
}

test "whatever fails, a flip whose operator was told to measure again has no reading" {
  with_server(() => {
    work_on("q", until: :confirmed)
    was_told = simulate(() => send("saw", "MEASURE q 2 3590,5").starts_with("ERROR"))

    sign_in_after(:power_cut, "other", "saw-2")
    expect ask("other", "OPEN q") == "OPENED q done=2 total=5"
    reply = ask("other", "NEXT q")
    expect reply == "REFUSED q unmeasured {post_1_flip}"
      or (not was_told and reply == "STEP q {post_1_mortise}")
  })
}

test "whatever fails, a question stays open until its answer is saved, and then that holds" {
  with_server(() => {
    start_cutting("a")
    close("a")
    sign_in("b", "saw-2")
    (outcome, warning, next) = each(
      ("partial", "", "STEP brace ticket=2 {begun_brace_cut}"),
      ("spoiled", " {spoiled_warning}", "REFUSED brace spoiled : this beam was reported spoiled"),
    )
    was_recorded = simulate(() => {
      send("b", "OPEN brace").starts_with("ASK")
        and send("b", "REPORT brace 1 {outcome}").starts_with("OK")
    })

    sign_in_after(:power_cut, "c", "saw-3")
    reply = send("c", "OPEN brace")
    if reply == "ASK brace dropped=saw-1 ticket=1 {brace_cut}" {
      expect not was_recorded
    } else {
      expect reply == "OPENED brace done=0 total=3{warning}"
      expect send("c", "NEXT brace") == next
    }
  })
}

test "whatever fails, a beam that was told OK for being spoiled between operations stays so" {
  with_server(() => {
    work_on("s", until: :done(3))
    was_recorded = simulate(() => send("saw", "REPORT s 1 spoiled").starts_with("OK"))

    sign_in_after(:power_cut, "other", "saw-2")
    _ = send("other", "OPEN s")
    reply = ask("other", "NEXT s")
    expect reply == "REFUSED s spoiled"
      or (not was_recorded and reply == "STEP s ticket=4 step=4 op=flip")
  })
}

test "whatever fails, a revision is saved whole or not at all, and one that was answered holds" {
  with_server(() => {
    work_on("j", until: :confirmed)
    write_file("jobs/j.json", post_1.replace("3600", "3601").replace("450", "540"))
    was_revised = simulate(() => send("saw", "REVISE j").starts_with("REVISED"))

    sign_in_after(:power_cut, "other", "saw-2")
    if ask("other", "OPEN j") == "OPENED j done=2 total=5" {
      expect ask("other", "NEXT j")
        == "REFUSED j unmeasured ticket=2 step=2 datum=head expect=3601 tolerance=1.5"
    } else {
      expect not was_revised
      write_file("jobs/j.json", post_1)
      expect ask("other", "OPEN j") == "OPENED j done=2 total=5"
      expect ask("other", "NEXT j") == "STEP j {post_1_mortise}"
    }
  })
}

test "whatever fails, ACK with next saves both parts before it sends a step, and skips none" {
  with_server(() => {
    work_on("n", until: :released(3))
    was_sent = simulate(() => send("saw", "ACK n 3 next").starts_with("STEP"))

    sign_in_after(:power_cut, "other", "saw-2")
    reply = ask("other", "OPEN n")
    is_released = reply == "ASK n dropped=saw-1 ticket=4 step=4 op=flip"
    is_only_recorded = reply == "OPENED n done=3 total=5"
    is_lost = reply == "ASK n dropped=saw-1 {post_1_mortise}"
    expect is_released or (not was_sent and (is_only_recorded or is_lost))
  })
}

// ## A disk that takes no changes

test "a cut that can't be saved isn't sent, and the beam is free once there's room" {
  with_server(() => {
    sign_in("a", "saw-1")
    expect send("a", "OPEN brace") == "OPENED brace done=0 total=3"
    set_disk_fault(:full)
    expect send("a", "NEXT brace") == "BYE save-failed : the request may or may not have been saved"

    set_disk_fault(:ok)
    sign_in("b", "saw-2")
    expect send("b", "OPEN brace") == "OPENED brace done=0 total=3"
    expect send("b", "NEXT brace") == "STEP brace ticket=1 {brace_cut}"
  })
}

test "an ACK with next that can't be saved releases nothing" {
  with_server(() => {
    start_cutting("a")
    set_disk_fault(:full)
    expect ask("a", "ACK brace 1 next") == "BYE save-failed"

    set_disk_fault(:ok)
    sign_in("b", "saw-2")
    expect send("b", "OPEN brace") == "ASK brace dropped=saw-1 ticket=1 {brace_cut}"
  })
}

test "a mistyped reading that changes nothing gets ERROR, even while the disk is failing" {
  with_server(() => {
    work_on("r", until: :confirmed)
    for station in ["saw-2", "saw-3"] { sign_in(station, station) }
    set_disk_fault(each<scenarios.DiskFault>(:error, :full))
    expect ask("saw-3", "OPEN brace") == "BYE save-failed"

    expect send("saw-2", "MEASURE r 2 x") == bad_arguments
    expect send("saw", "MEASURE r 1 x") == bad_arguments
    expect ask("saw", "MEASURE r 2 x") == "BYE save-failed"
  })
}

test "an OPEN that has no job and no question is told so, even while the disk is failing" {
  with_server(() => {
    start_cutting("a")
    sign_in("b", "saw-2")
    expect send("b", "OPEN post") == "OPENED post done=0 total=2"
    sign_in("c", "saw-3")
    for beam in ["brace", "post"] { remove_file("jobs/{beam}.json") }
    close("b")
    write_file("jobs/sill.json", brace)
    set_disk_fault(each<scenarios.DiskFault>(:error, :full))
    expect ask("c", "OPEN sill") == "BYE save-failed"

    for beam in ["rafter", "brace", "post"] {
      expect ask("a", "OPEN {beam}") == "REFUSED {beam} no-job"
    }
  })
}

// ## Drops while the disk is failing

test "a station that drops while the disk is failing doesn't keep its beam" {
  with_server(() => {
    start_cutting("a")
    set_disk_fault(:error)
    expect send("a", "ACK brace 1")
      == "BYE save-failed : the request may or may not have been saved"

    set_disk_fault(:ok)
    wait(1m)
    sign_in("b", "saw-2")
    expect send("b", "OPEN brace") == "ASK brace dropped=saw-1 ticket=1 {brace_cut}"
  })
}

type Move = work(Station, BeamName) | hang_up(Station) | bad_line(Station) | silence

table DiskState | fault: scenarios.DiskFault {
  working       | :ok
  full          | :full
  failing       | :error
  slow          | :slow(2s)
}

type Moves = List<(DiskState, Move)> where it.size <= 8

test "whatever the disk did, a beam is busy only while its connection answers" (moves: Moves) {
  with_server(() => {
    var connections: List<Text?> = [none, none]
    var holders: List<Text?> = [none, none]  // The last connection that was given each beam.

    // Each run begins with both stations at work.
    beginning: Moves = [(:working, :work(:east, :brace)), (:working, :work(:west, :post))]
    for index, (disk, move) in beginning + moves {
      set_disk_fault(disk.fault, optional: true)
      match move {
        :work(station, beam) => {
          edit current = connections[Int(station)]
          connection = current else "connection {index}"
          if current is none {
            _ = send(connection, "HELLO {saw(station)} {token(saw(station))}")
          }

          reply = send(connection, "OPEN {beam.name}")
          if reply.starts_with("OPENED") or reply.starts_with("ASK") {
            holders[Int(beam)] = connection
          }

          _ = send(connection, "NEXT {beam.name}")
          current = if is_answering(connection) { connection } else { none }
        }
        :hang_up(station) => {
          if connections[Int(station)].take() is some(connection) { close(connection) }
          wait(1s)
        }
        :bad_line(station) => {
          if connections[Int(station)].take() is some(connection) { _ = send(connection, "???") }
        }
        :silence => {
          wait(11m, jumps: 4)
          connections = [none, none]
        }
      }
    }

    set_disk_fault(:ok)
    wait(1m, jumps: 4)
    sign_in("newcomer", "saw-3")
    for beam in BeamName.all {
      reply = send("newcomer", "OPEN {beam.name}")
      if holders[Int(beam)] is some(connection) and is_answering(connection) {
        expect reply.starts_with("REFUSED {beam.name} busy ")
      } else {
        expect reply.starts_with("ASK {beam.name} ")
      }
    }
  })
}

fn is_answering(connection: Str) -> Bool { send(connection, "PING") == "PONG" }
