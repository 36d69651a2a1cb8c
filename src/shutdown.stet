// On SIGTERM, ends every night and closes every house. Each connection then sends its last lines
// and ends by itself, and the listener waits for that.
import net { Signal }
import shared_state
import ./state { Shared }

pub fn run() {
  if Signal.wait_for_term() is not :stop { return }

  // A change for each house frees one replay's rows before the next is written out.
  for house in shared_state.read(Shared, state => state.open_houses()) {
    shared_state.change(Shared, (state, tx) => state.shut_down(edit tx, house, Clock.monotonic()))
  }
}
