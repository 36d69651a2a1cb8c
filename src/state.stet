// The houses that all connections share. A change runs on a draft, so if it fails or panics, the
// state stays as it was and the other connections carry on.
import shared_state { SharedState, Table, Tx, Visitor }
import tasks
import ./house { House }
import ./names { Name }
import ./outbox { Outbox }
import ./plan { Plan }
import ./refusal { Refusal }

const max_houses = 250
const house_changed = tasks.Notify.new()

pub shared port Shared = SharedState<State>

pub type State { pub readonly plan: Frozen<Plan>, houses: Table<Text, House> = Table() }

// One player's place in one house.
pub data Seat { house: Name, player: Name }

fn State.visit_tables(edit self, edit visitor: Visitor) { @houses.visit(edit visitor) }

pub fn new(take plan: Plan) -> SharedState<State> {
  shared_state.new(State { plan: Frozen.of(plan) }, State.visit_tables)
}

// This is woken whenever the house's members may have something new to be sent.
pub fn output_added(house: Str) -> tasks.Notify { house_changed.derive_from_text(house) }

// The first player to name a house opens it.
pub fn State.join(edit self, edit tx: Tx, seat: Seat) fails Refusal {
  if @houses.size() >= max_houses and not @houses.has(seat.house) { fail Refusal.server_full }
  @houses.get_or_insert(seat.house, House()).join(seat.player)
  tx.wake_all(output_added(seat.house))
}

// The last player to leave a house closes it.
pub fn State.leave(edit self, edit tx: Tx, seat: Seat) {
  edit house = @houses.at_to_edit(seat.house)
  house.leave(seat.player)
  if house.is_empty() { @houses.remove(seat.house) }
  tx.wake_all(output_added(seat.house))
}

pub fn State.has_output(self, seat: Seat) -> Bool { @houses.at(seat.house).has_output(seat.player) }

pub fn State.take_output(edit self, seat: Seat) -> Outbox {
  @houses.at_to_edit(seat.house).take_output(seat.player)
}
