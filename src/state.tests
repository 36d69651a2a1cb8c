import ./plan

test "a full relay refuses a new house, but not a new player, until a house closes" {
  settings = Settings { plan: plan.built_in(), night_length: 10m, seed: none }
  var state = State { settings: Frozen.of(settings), replay_budget: 1 << 20 }, tx = Tx.for_test()
  for i in 0..max_houses { _ = state.join(edit tx, "h{i}", "ayu") }
  expect state.join(edit tx, "new", "ayu") fails :server_full
  _ = state.join(edit tx, "h0", "budi")

  state.leave(edit tx, Seat { house: state.open.at("h1"), player: "ayu" }, Clock.monotonic())
  expect state.seats.size() == max_houses  // There are two players in h0, and none in h1.
  _ = state.join(edit tx, "new", "ayu")
}
