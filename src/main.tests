// The settings that main reads as it starts. The scenes in scenes/ cover the rest of the server,
// with a file for each subject.
import json
import server/scenarios { checkpoint, kill, start }
import ./scenes/samples { brace_cut }
import ./scenes/shop { send, sign_in, start_cutting, token, with_server, with_stations }

with scenarios

// ## STATIONS

test "any bad name stops the server, which gives the rule and prints nothing from STATIONS" {
  name = each("Kq-1", "kq 1", "kq.1", "kqé", " kq", "", "kq".repeat(32) + "x", "kq".repeat(200))
  (good, bad) = ("good-saw:{token("one")}", "{name}:{token("two")}")
  stations = each(
    "{good},{bad}",
    "{bad},{good}",
    json.object().put(token("one"), "good-saw").put(token("two"), name).finish(),
  )

  with_stations(stations, since => {
    expect since.exit_codes() == [2]
    expect since.output() == ""
    expect since.was_logged("must be 1 to 64 of a-z, 0-9, - and _")
    for listed in ["kq", "Kq", "good-saw", token("")] { expect not since.was_logged(listed) }
  })
}

test "every valid name can sign in" {
  name = each("a", "0", "-", "_", "z9".repeat(32))
  with_stations("{name}:{token(name)}", _ => sign_in("a", name))
}

test "the server doesn't start with a station that could never sign in" {
  with_stations("Saw-1:change-this-secret-token", since => {
    expect since.exit_codes() == [2]
    expect since.output() == ""
  })
}

// ## The data folder

fn start_elsewhere() {
  start(["--listen", "127.0.0.1:8090", "--jobs", "jobs", "--data", "elsewhere"])
}

test "progress is kept in the folder that --data names" {
  with_server(() => {
    start_cutting("a")
    kill()

    start_elsewhere()
    sign_in("b", "saw-1")
    expect send("b", "OPEN brace") == "OPENED brace done=0 total=3"
  })
}

test "with DATA_THERE, the server refuses to start without its saved progress" {
  with_server(() => {
    start_cutting("a")
    kill()
    start(["DATA_THERE=1"])
    sign_in("b", "saw-1")
    expect send("b", "OPEN brace") == "ASK brace dropped=saw-1 ticket=1 {brace_cut}"

    kill()
    since = checkpoint()
    start_elsewhere()
    expect since.was_logged("the data folder doesn't contain a store")
    expect since.exit_codes() == [2]
  })
}
