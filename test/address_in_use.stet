// A second relay that's given the address of a running one exits with 1, and doesn't say that it's
// listening.
import exec
import ./support/relay { Setup, with_relay }

fn main() {
  with_relay(Setup {}, port => {
    second = exec.run(relay.command(port), timeout: 60s)
    if second.code() != 1 { panic("the second relay didn't exit with 1") }
    if second.unchecked_output.contains("listening on") or second.error.contains("listening on") {
      panic("the second relay said that it was listening")
    }
  })
}
