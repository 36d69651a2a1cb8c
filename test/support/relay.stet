// Starts and stops the built relay for a script.
import exec
import io
import net
import settings

// The players all wake in one room, where everyone hears everyone and nobody is taken.
pub const three_rooms = "doorway x a b archway\ndoorway y b c archway\n"

// Whatever is left out is the relay's own default.
pub data Setup {
  plan: Text? = none,
  night: Duration? = none,
  memory: Setting? = none,
  port_offset: net.Port = 0,  // added to PORT, for a script that runs several relays at once
}

// Calls `play` with the port of a running relay, which then has to stop cleanly.
pub fn with_relay<E>(setup: Setup, play: fn(net.Port) fails E) {
  port = (settings.port("PORT") else panic("PORT isn't set")) + setup.port_offset
  var options = List<Text>(), variables = List<exec.EnvVar>()
  if setup.plan is some(plan) {
    io.save("./{port}.plan", plan)
    options += ["--plan", "./{port}.plan"]
  }

  if setup.night is some(night) { options += ["--night", "{night.ms()}ms"] }
  if setup.memory is some(value) { variables.push(exec.EnvVar { name: "STET_MEMORY", value }) }

  start = exec.Start { output: :pipe, error: :inherit, settings: variables }
  :started(server) = exec.start(command(port, options), start) else panic("the relay didn't start")
  if Exec.stream(server, :output)?.next() is none { panic("the relay didn't listen") }

  play(port)
  if exec.stop(server, :term, 10s) is not :exited(0) { panic("the relay didn't stop cleanly") }
}

pub fn command(port: net.Port, options: [Text] = []) -> exec.Command {
  program = Env.get("PROGRAM") else panic("PROGRAM isn't set")
  exec.any_program(program, ["--listen", "127.0.0.1:{port}"] + options)
}
