// release-station --listen HOST:PORT --jobs DIR [--data DIR]
//
// Feeds each beam's operations to saw stations, one at a time. STATIONS lists the stations that may
// connect, as name:token pairs with commas between them.

import cli
import net
import system
import tasks
import server/config
import server/listener
import server/saved_state
import ./beam
import ./commands
import ./name { Name }
import ./state { database }
import ./talk

// The rule on saves can't see the request. These make sure that a beam changes only when a station
// asks, so that the server never revises, reports, measures or acknowledges on a station's behalf.
claim never uses state.State.put_beam except [
  commands.open,
  commands.next,
  commands.revise,
  commands.work,
]

claim never uses beam.Beam.revise except [commands.revise]
claim never uses beam.Beam.release except [commands.next]
claim never uses beam.Beam.acknowledge except [commands.work]
claim never uses beam.Beam.measure except [commands.work]
claim never uses beam.Beam.discard_reading except [commands.work]
claim never uses beam.Beam.report except [commands.work]
claim never uses commands.open except [talk.respond]
claim never uses commands.next except [talk.respond]
claim never uses commands.revise except [talk.respond]
claim never uses commands.work except [talk.respond]
claim never uses talk.respond except [talk.serve_session]
claim never uses talk.serve_session except [talk.handle_connection]

// A station loses its beams to another only by dropping, or by signing in again.
claim never uses state.State.disconnect except [talk.disconnect_if_dropped]
claim never uses state.State.connect except [talk.serve_session]

data Options is cli.Cli {
  listen: net.Address,  // where stations connect
  jobs: cli.File,       // the folder that has a NAME.json for each beam
  data: cli.File?,      // the folder that records each beam's progress (data by default)
}

// No message here quotes a name, since in a swapped pair that would be the token.
fn read_stations() -> config.Tokens {
  rule: LogLine = "each station's name must be 1 to 64 of a-z, 0-9, - and _"

  // The library refuses some bad names itself, but by a looser rule.
  tokens = config.tokens_from_env("STATIONS") catch e {
    Log.line("STATIONS: {rule}")
    fail e
  }

  if tokens.names().any(name => Name.of(name) is none) { fail config.invalid("STATIONS", rule) }
  tokens
}

fn listen(address: net.Address, tokens: config.Tokens, jobs: Path) {
  has_listened = listener.serve(
    address.host,
    address.port,
    talk.options,
    port => Console.line("listening on {address.line_with_port(port)}"),
    connection => talk.handle_connection(edit connection, tokens, jobs),
    talk.send_goodbye,
  )
  if not has_listened { tasks.quit(1) }
}

fn main() {
  system.private_file_modes()  // so that this machine's other users can't read what it saves
  options = cli.read<Options>("release-station")
  tokens = read_stations()
  data: Path = options.data?.path() else "data"
  with saved_state.Store = database.open_in(data) {
    database.upkeep().run(() => listen(options.listen, tokens, options.jobs.path()))
  }
}
