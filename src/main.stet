// voices --listen HOST:PORT [--plan FILE] [--night 10m] [--seals N] [--seed N]
//
// A relay for a haunted house game. README.md describes its protocol.

import cli
import io
import net
import tasks
import server/config
import server/listener
import ./backlog { Writes }
import ./house { House, Settings }
import ./memory_policy
import ./mirror { SealCount }
import ./plan { Plan }
import ./replay { Replay }
import ./shutdown
import ./state { Shared, State }
import ./talk
import ./timer

// A replay's text comes out only as its night ends, and an outbox only to its own connection.
claim never uses Replay.finish except [House.end_night]
claim never uses House.take_output except [State.take_output]
claim never uses State.take_output except [talk.handle_connection]
claim never uses listener.Connection.send except [talk.handle_connection]

type NightLength = Duration where it >= 1s

data Options is cli.Cli {
  listen: net.Address,       // where players connect
  plan: cli.File?,           // a floor plan to use in place of the built-in one
  night: NightLength = 10m,  // how long it is until dawn
  seals: SealCount = 3,      // how many seals the lamp begins each night with
  seed: Int?,                // makes every night start the same way, for trying things out
}

// The exit code is 2 for a bad option or a bad plan, and 1 for any other failure.
fn main() {
  Options { listen: address, plan: plan_file, night, seals, seed } = cli.read<Options>("voices")
  settings = Settings { plan: load_plan(plan_file), night_length: night, seals, seed }
  with Shared = state.new(settings, memory_policy.budget()), Writes = backlog.new() {
    has_listened = listener.serve(
      address.host,
      address.port,
      talk.options,
      port => Console.line("listening on {address.line_with_port(port)}"),
      talk.handle_connection,
      talk.send_goodbye,
      background: () => { _ = tasks.all(timer.run, backlog.run, shutdown.run) },
    )
    if not has_listened { tasks.quit(1) }
  }
}

fn load_plan(given: cli.File?) -> Plan {
  file = given else return plan.built_in()
  plan.parse(io.read_text(file.path())) catch e {
    fail config.exit_error(2, "can't use the floor plan: {e}")
  }
}
