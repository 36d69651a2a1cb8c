// Moves each house's night along when its time comes.
import shared_state
import tasks
import ./state { Shared }

// It sleeps until the exact time and has no regular tick, whose beat a client could pick out.
pub fn run() {
  while not tasks.is_canceled() {
    for house in shared_state.read(Shared, state => state.houses_due(Clock.monotonic())) {
      advance(house)
    }

    due = next_due()
    timeout = due.map(time => time - Clock.monotonic()) else forever
    _ = state.night_started.wait_until(timeout, () => next_due() != due)
  }
}

fn next_due() -> MonotonicTime? { shared_state.read(Shared, state => state.next_due()) }

// A bug here costs one house its night, and the other houses carry on.
fn advance(house: Str) {
  tasks.isolated(() => {
    shared_state.change(Shared, (state, tx) => {
      state.advance(edit tx, house, Clock.monotonic())
      state.make_room(edit tx)
    })
  }) catch why {
    Log.line("abandoned a night: {why}")
    shared_state.change(Shared, (state, tx) => state.abandon_night(edit tx, house))
  }
}
