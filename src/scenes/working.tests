// Working through a job, one operation at a time.
import tasks
import server/scenarios
import ./samples { bad_arguments }
import ./shop { converse, send, sign_in, sign_in_after, start_cutting, with_server }

with scenarios

test "a station is led through a job, and a repeated acknowledgment skips nothing" {
  with_server(() => {
    sign_in("a", "saw-1")
    converse(
      "a",
      """
        NEXT brace
          REFUSED brace not-open : send OPEN first
        OPEN brace
          OPENED brace done=0 total=3
        NEXT brace
          STEP brace ticket=1 step=1 op=cut datum=end-a at=100 : shoulder
        NEXT brace
          REFUSED brace outstanding ticket=1 step=1 : that operation isn't acknowledged yet
        ACK brace 1
          OK brace done=1 total=3
        NEXT brace
          STEP brace ticket=2 step=2 op=flip : roll it over
        ACK brace 1
          REFUSED brace already-done : that ticket's operation was already recorded as done
        ACK brace 3
          REFUSED brace stale-ticket : that ticket isn't outstanding
        ACK brace 2
          OK brace done=2 total=3
        NEXT brace
          STEP brace ticket=3 step=3 op=cut datum=end-a at=62.5 : peg hole
        ACK brace 3
          OK brace done=3 total=3
        NEXT brace
          FINISHED brace
        """,
    )
  })
}

test "a bad argument is an error that leaves the connection open" {
  with_server(() => {
    sign_in("a", "saw-1")
    for line in [
      "OPEN ../brace",
      "NEXT",
      "ACK brace",
      "ACK brace -1",
      "ACK brace {"9".repeat(20)}",
    ] {
      expect send("a", line) == bad_arguments
    }
  })
}

test "when stations reach for a beam at once, only one is given its first cut" {
  with_server(() => {
    stations = ["saw-1", "saw-2", "saw-3"]
    for station in stations { sign_in(station, station) }
    replies = simulate(only: [], () => tasks.map(stations, station => {
      _ = send(station, "OPEN brace")
      send(station, "NEXT brace")
    }))

    expect replies.sorted() == [
      "REFUSED brace not-open : send OPEN first",
      "REFUSED brace not-open : send OPEN first",
      "STEP brace ticket=1 step=1 op=cut datum=end-a at=100 : shoulder",
    ]
  })
}

test "a station can hand a beam over between steps, but not during one" {
  with_server(() => {
    start_cutting("a")
    sign_in("b", "saw-2")
    expect send("b", "CLOSE brace") == "REFUSED brace not-open : send OPEN first"
    converse(
      "a",
      """
        CLOSE brace
          REFUSED brace outstanding ticket=1 step=1 : that operation isn't acknowledged yet
        ACK brace 1
          OK brace done=1 total=3
        CLOSE brace
          CLOSED brace
        NEXT brace
          REFUSED brace not-open : send OPEN first
        """,
    )
    expect send("b", "OPEN brace") == "OPENED brace done=1 total=3"
  })
}

test "a beam's progress survives a power cut" {
  with_server(() => {
    sign_in("a", "saw-1")
    for line in ["OPEN brace", "NEXT brace"] { _ = send("a", line) }
    expect send("a", "ACK brace 1") == "OK brace done=1 total=3"

    sign_in_after(:power_cut, "b", "saw-1")
    expect send("b", "OPEN brace") == "OPENED brace done=1 total=3"
    expect send("b", "NEXT brace") == "STEP brace ticket=2 step=2 op=flip : roll it over"
  })
}
