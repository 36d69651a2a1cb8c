import ./plan
import ./samples { three_rooms }

test "a full relay refuses a new house, but not a new player, until a house closes" {
  settings = Settings { plan: plan.built_in(), night_length: 10m, seals: 0, seed: none }
  var state = State { settings: Frozen.of(settings), budget: memory_policy.budget() }
  var tx = Tx.for_test()
  for i in 0..max_houses { _ = state.join(edit tx, "h{i}", "ayu", Clock.monotonic()) }
  expect state.join(edit tx, "new", "ayu", Clock.monotonic()) fails :server_full
  _ = state.join(edit tx, "h0", "budi", Clock.monotonic())

  state.leave(edit tx, Seat { house: state.open.at("h1"), player: "ayu" }, Clock.monotonic())
  expect state.seats.size() == max_houses  // There are two players in h0, and none in h1.
  _ = state.join(edit tx, "new", "ayu", Clock.monotonic())
}

test "an idle house makes way for a new one, while its members are still being sent their lines" {
  settings = Settings { plan: plan.built_in(), night_length: 10m, seals: 0, seed: none }
  var state = State { settings: Frozen.of(settings), budget: memory_policy.budget() }
  var tx = Tx.for_test()
  began = Clock.monotonic()
  old_seats = ["ayu", "budi"].map(player => state.join(edit tx, "rumah", player, began))
  for i in 1..max_houses { _ = state.join(edit tx, "h{i}", "ayu", began + 1m) }
  later = began + 15m
  state.advance(edit tx, old_seats[0].house, later)
  new_seat = state.join(edit tx, "rumah", "ayu", later)

  // Nothing that the old members do reaches anyone, or takes the name from the new house.
  state.play(edit tx, old_seats[0], :start, later)
  state.leave(edit tx, old_seats[0], later)
  expect state.receive(old_seats[1]) == "party ayu budi\n" + Refusal.idle.line()
  state.leave(edit tx, old_seats[1], later)
  expect state.receive(new_seat) == "party ayu\n"
  expect state.join(edit tx, "rumah", "budi", later).house == new_seat.house
  expect state.houses.size() == max_houses
}

fn State.receive(edit self, seat: Seat) -> Text {
  @take_output(seat).parts.map(part => part.value).join("")
}

test "when the nights need room, the one that holds the most ends, though its replay is smaller" {
  floor = plan.parse(three_rooms)
  settings = Settings { plan: floor, night_length: 10m, seals: 3, seed: 1 }
  var state = State {
    settings: Frozen.of(settings),
    budget: Budget { replays: 1 << 20, nights: 150_000 },
  }

  var tx = Tx.for_test()
  now = Clock.monotonic()
  houses: List<Name> = ["one-word", "many-words"]
  seats = houses.map(house => state.join(edit tx, house, "ayu", now))
  for at, house in houses {
    _ = state.join(edit tx, house, "budi", now)
    state.play(edit tx, seats[at], :start, now)
  }

  for _ in 0..16 {
    state.play(edit tx, seats[0], :act(:speak(:shout, ["a".repeat(506)])), now)
  }

  expect state.night_to_cut_short() is none

  // The creature keeps each of these words apart.
  many = List<Text>.filled(253, "a")
  for _ in 0..8 {
    state.play(edit tx, seats[1], :act(:speak(:shout, many)), now)
  }

  expect state.houses.at(seats[1].house).replay_bytes() < state.usage().largest_replay
  expect state.night_to_cut_short() == some((seats[1].house, Ending.replay_full))
}
