// What every scene needs. A scene is a test that runs the real main on a simulated network, disk
// and clock.
import server/scenarios { checkpoint, kill, power_loss, start, write_bytes, write_file }
import ../main
import ../model { Station }
import ./samples { brace, brace_cut, post, post_1 }

// ## The server

pub fn token(station: Str) -> Text { "the-secret-token-of-{station}" }

// The beams whose files `with_server` supplies.
pub type BeamName = brace | post

pub fn with_server(scenario: fn()) {
  stations = ["saw-1", "saw-2", "saw-3"].map(station => "{station}:{token(station)}").join(",")
  scenarios.run(
    main.main,
    settings: ["--listen", "127.0.0.1:8090", "--jobs", "jobs", "STATIONS={stations}"],
    files: [("jobs/brace.json", brace), ("jobs/post.json", post)],
    scenario,
  )
}

// Runs the scenario once the server has been started with this STATIONS, and gives it the moment
// before that.
pub fn with_stations(stations: Str, scenario: fn(scenarios.Checkpoint)) {
  scenarios.run(main.main, autostart: false, settings: ["STATIONS={stations}"], () => {
    since = checkpoint()
    start(["--listen", "127.0.0.1:8090", "--jobs", "jobs"])
    scenario(since)
  })
}

// A power cut also loses whatever wasn't synced.
pub type Outage = crash | power_cut

pub fn restart_after(outage: Outage) {
  match outage {
    :crash => kill()
    :power_cut => power_loss()
  }

  start([])
}

// ## Stations

// The name that one of the model's stations signs in with.
pub fn saw(station: Station) -> Text { "saw-{Int(station) + 1}" }

// Sends a line on the named connection, which stays open. Returns the reply, which is empty if
// there wasn't one.
pub fn send(connection: Str, request: Str) -> Text {
  write_bytes(connection, "{request}\n", 10s).bytes().utf8_lossy().trim_end()
}

// Returns the reply without its words for the operator.
pub fn ask(connection: Str, request: Str) -> Text { send(connection, request).cut_text(" : ").0 }

pub fn receive(connection: Str) -> Text {
  write_bytes(connection, "", 1s).bytes().utf8_lossy().trim_end()
}

pub fn sign_in(connection: Str, station: Str) {
  expect send(connection, "HELLO {station} {token(station)}") == "WELCOME {station}"
}

// Restarts the server, and has a station come back on a new connection.
pub fn sign_in_after(outage: Outage, connection: Str, station: Str) {
  restart_after(outage)
  sign_in(connection, station)
}

// Plays a conversation, in which each line that's sent is followed by its reply.
pub fn converse(connection: Str, transcript: Str) {
  for exchange in transcript.lines().chunks(2) {
    expect send(connection, exchange[0]) == exchange[1].trim_start()
  }
}

// ## Beams that are partway through

// Has saw-1 sign in on this connection and start the brace's first cut.
pub fn start_cutting(connection: Str) {
  sign_in(connection, "saw-1")
  expect send(connection, "OPEN brace") == "OPENED brace done=0 total=3"
  expect send(connection, "NEXT brace") == "STEP brace ticket=1 {brace_cut}"
}

// How far saw-1 has got with a copy of post-1. Its flip, step 2, is done before it's confirmed.
pub type Progress = opened | released(step: Int) | done(step: Int) | confirmed

// Has saw-1 sign in on the connection "saw", open a copy of post-1 and work on it up to this point.
// Each step is released under the ticket of the same number.
pub fn work_on(beam: Str, until: Progress, file: Str = post_1) {
  total = file.count(`"op"`)
  write_file("jobs/{beam}.json", file)
  sign_in("saw", "saw-1")
  expect send("saw", "OPEN {beam}") == "OPENED {beam} done=0 total={total}"
  if until is :opened { return }

  for step in 1..=total {
    expect send("saw", "NEXT {beam}").starts_with("STEP {beam} ticket={step} step={step} ")
    if until == :released(step) { return }

    expect send("saw", "ACK {beam} {step}") == "OK {beam} done={step} total={total}"
    if until == :done(step) { return }

    if step == 2 {
      expect send("saw", "MEASURE {beam} 2 3600") == "CONFIRMED {beam}"
      if until is :confirmed { return }
    }
  }

  panic("the job never gets that far")
}
