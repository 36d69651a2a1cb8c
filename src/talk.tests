import random
import ./house { Settings }
import ./names { Name }
import ./plan as plans
import ./samples { three_rooms }
import ./timer

const budget = 20_000

fn small_relay() -> shared_state.SharedState<State> {
  plan = plans.parse(three_rooms)
  state.new(
    Settings { plan, night_length: 10m, seals: 0, seed: 1 },
    memory_policy.Budget { replays: budget, nights: 1 << 20 },
  )
}

fn take_seat(house: Name, player: Name) -> Seat {
  shared_state.change(Shared, (state, tx) => state.join(edit tx, house, player, Clock.monotonic()))
}

fn receive(seat: Seat) -> Text {
  outbox = shared_state.change(Shared, (state, _) => state.take_output(seat))
  outbox.parts.map(part => part.value).join("")
}

// The first house says too little ever to have the largest replay of a relay that's over budget.
fn shout_in_several_houses(seed: Int) {
  var rng = random.new(seed), cut_short = 0
  seats = List.filled_by(rng.between(2, 5), i => take_seat("h{i}", "ayu"))
  for i, seat in seats {
    _ = take_seat("h{i}", "budi")
    send_to_house(seat, :start)
  }

  var shouts = List.filled(seats.size, 0)
  for step in 0..100 {
    at = if step % 10 == 0 { 0 } else { rng.between(1, seats.size - 1) }
    word = "a".repeat(if at == 0 { 1 } else { rng.between(1, 506) })
    before = shared_state.read(Shared, state => state.usage().replays)
    send_to_house(seats[at], :act(:speak(:shout, [word])))
    shouts[at] += 1
    _ = tasks.sleep(1ms)
    expect shared_state.read(Shared, state => state.usage().replays) <= budget

    for i, seat in seats {
      received = receive(seat)
      replay = received.cut_text("end replay_full\n").1 else continue
      expect i != 0 and before > budget - 2_000
      expect replay.count(" spoke ayu ") == shouts[i] and replay.ends_with("replay done\n")
      shouts[i] = 0
      cut_short += 1
      send_to_house(seat, :start)
    }
  }

  expect cut_short > 0
}

test "loud houses pay for a shortage of room, with a whole replay, and a quiet one plays on" (
  seed: Int,
) with Shared = small_relay() {
  tasks.cancel_when(() => shout_in_several_houses(seed), timer.run)
}
