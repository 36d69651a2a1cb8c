// Moves each house's night along when its time comes, ends one early if it has no room to go on,
// and closes idle houses.
import shared_state
import tasks
import ./event { Ending }
import ./state { HouseId, Shared }

// It sleeps until the exact time and has no regular tick, whose beat a client could pick out.
pub fn run() {
  while not tasks.is_canceled() {
    for house in shared_state.read(Shared, state => state.houses_due(Clock.monotonic())) {
      contain_fault(house, () => advance(house))
    }

    while night_to_cut_short() is some((house, ending)) {
      contain_fault(house, () => end_night(house, ending))
    }

    due = next_due()
    timeout = due.map(time => time - Clock.monotonic()) else forever
    _ = state.timer_needed.wait_until(
      timeout,
      () => next_due() != due or night_to_cut_short() is not none,
    )
  }
}

fn next_due() -> MonotonicTime? { shared_state.read(Shared, state => state.next_due()) }

fn night_to_cut_short() -> (HouseId, Ending)? {
  shared_state.read(Shared, state => state.night_to_cut_short())
}

fn advance(house: HouseId) {
  shared_state.change(Shared, (state, tx) => state.advance(edit tx, house, Clock.monotonic()))
}

fn end_night(house: HouseId, ending: Ending) {
  shared_state.change(
    Shared,
    (state, tx) => state.end_night(edit tx, house, ending, Clock.monotonic()),
  )
}

// A bug here costs one house its night, and the other houses carry on.
fn contain_fault(house: HouseId, work: concurrent fn()) {
  tasks.isolated(work) catch why {
    Log.line("abandoned a night: {why}")
    end_night(house, :relay_fault)
  }
}
