// Beams that are reported spoiled.
import server/scenarios { remove_file, write_file }
import ./samples { bad_arguments, post_1, post_1_flip, spoiled_warning }
import ./shop { ask, send, sign_in, sign_in_after, with_server, work_on }

with scenarios

test "a beam can be reported spoiled between operations, under a ticket that it has issued" {
  with_server(() => {
    work_on("f", until: :released(3))
    expect ask("saw", "REPORT f 2 spoiled") == "REFUSED f already-done"
    expect ask("saw", "ACK f 3") == "OK f done=3 total=5"
    expect ask("saw", "REPORT f 3 partial") == "REFUSED f already-done"
    for ticket in [0, 4] {
      expect ask("saw", "REPORT f {ticket} spoiled") == "REFUSED f stale-ticket"
    }

    sign_in("other", "saw-2")
    expect ask("other", "REPORT f 3 spoiled") == "REFUSED f not-open"
    expect send("saw", "REPORT f 3 spoiled") == "OK f done=3 total=5"
    for line in [
      "REPORT f 3 spoiled", "REPORT f 9 spoiled", "NEXT f", "MEASURE f 2 3600", "REVISE f",
    ] {
      expect ask("saw", line) == "REFUSED f spoiled"
    }

    expect ask("other", "REPORT f 3 spoiled") == "REFUSED f not-open"
    expect ask("saw", "REPORT f 3 untouched") == "REFUSED f already-done"
    expect ask("saw", "REPORT f 4 done") == "REFUSED f stale-ticket"
    expect send("saw", "MEASURE f 2 x") == bad_arguments
  })
}

test "a held beam can be reported spoiled, and whoever opens it after a crash is told" {
  with_server(() => {
    work_on("g", until: :confirmed)
    expect ask("saw", "MEASURE g 2 3500") == "HELD g out-of-tolerance {post_1_flip} measured=3500"
    expect ask("saw", "REPORT g 2 spoiled") == "OK g done=2 total=5"

    sign_in_after(:crash, "other", "saw-2")
    expect send("other", "OPEN g") == "OPENED g done=2 total=5 {spoiled_warning}"
    expect ask("other", "NEXT g") == "REFUSED g spoiled"
    expect ask("other", "CLOSE g") == "CLOSED g"
  })
}

test "a finished beam can be reported spoiled" {
  with_server(() => {
    work_on("h", until: :done(5))
    expect ask("saw", "NEXT h") == "FINISHED h"
    expect ask("saw", "REPORT h 1 spoiled") == "OK h done=5 total=5"
    expect ask("saw", "NEXT h") == "REFUSED h spoiled"
    expect ask("saw", "OPEN h") == "OPENED h done=5 total=5 spoiled=yes"
  })
}

test "a spoiled beam's OPEN needs the job file, but its NEXT doesn't" {
  with_server(() => {
    work_on("f", until: :confirmed)
    expect ask("saw", "REPORT f 2 spoiled") == "OK f done=2 total=5"
    remove_file("jobs/f.json")
    expect ask("saw", "OPEN f") == "REFUSED f no-job"
    expect ask("saw", "NEXT f") == "REFUSED f spoiled"
    write_file("jobs/f.json", post_1)
    expect ask("saw", "OPEN f") == "OPENED f done=2 total=5 spoiled=yes"
  })
}
