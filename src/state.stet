// The houses that all connections share. A change runs on a draft, so if it fails or panics, the
// state stays as it was and the other connections carry on.
import shared_state { SharedState, Table, Tx, Visitor }
import tasks
import ./command { Play }
import ./event { Ending }
import ./house { House, Settings }
import ./memory_policy { Budget, Timing, Usage }
import ./names { Name }
import ./outbox { Outbox }
import ./refusal { Refusal }

const max_houses = 250
const house_changed = tasks.Notify.new()
pub const timer_needed = tasks.Notify.new()

pub shared port Shared = SharedState<State>

pub type State {
  pub readonly settings: Frozen<Settings>,
  budget: Budget,
  houses: Table<HouseId, House> = Table(),
  // A closed house stays until its members have gone, but has no name.
  open: Table<Name, HouseId> = Table(),
  next_id: HouseId = 0,
  given_up: List<HouseId> = [],  // houses whose night the timer has yet to end

  // A row for each player. When memory is nearly gone, only a change that removes a row is allowed,
  // and leaving has to be one.
  seats: Table<Seat, ()> = Table(),
}
  claim every id: HouseId {
    if @houses.has(id) { id < @next_id }
  }

// A name can be used again once its house has closed, but an id never is.
pub type HouseId = Size

// One player's place in one house.
pub data Seat { house: HouseId, player: Name }

fn State.visit_tables(edit self, edit visitor: Visitor) {
  @houses.visit_with_rows(edit visitor, House.visit_tables)
  @open.visit(edit visitor)
  @seats.visit(edit visitor)
}

pub fn new(take settings: Settings, budget: Budget) -> SharedState<State> {
  shared_state.new(State { settings: Frozen.of(settings), budget }, State.visit_tables)
}

// This is woken whenever the house's members may have something new to be sent.
pub fn output_added(house: HouseId) -> tasks.Notify { house_changed.derive(house) }

// No other house has changed in any way.
spec fn State.differs_only_in(self, earlier: State, house: HouseId) -> Bool {
  every other: HouseId {
    other == house or identical(@houses.get(other), earlier.houses.get(other))
  }
}

// The first player to name a house opens it.
pub fn State.join(edit self, edit tx: Tx, house: Name, player: Name, now: MonotonicTime) -> Seat
    fails Refusal {
  spec named = (old @open).get(house) else old @next_id
  claim @differs_only_in(old self, named)
  claim before House.join(_, name, _) { name == player }
  claim if succeeds {
    House.join returned _ and result == Seat { house: named, player } and @open.get(house) == named
  }

  if not @open.has(house) {
    if @open.size() >= max_houses { fail Refusal.server_full }
    @houses.put(@next_id, House(now))
    @open.put(house, @next_id)
    @next_id += 1
    tx.wake_all(timer_needed)
  }

  seat = Seat { house: @open.at(house), player }
  @houses.at_to_edit(seat.house).join(player, now)
  @seats.put(seat, ())
  tx.wake_all(output_added(seat.house))
  seat
}

// The last player to leave a house closes it.
pub fn State.leave(edit self, edit tx: Tx, seat: Seat, now: MonotonicTime) {
  claim @differs_only_in(old self, seat.house)
  claim before House.leave(_, name, _) { name == seat.player }

  edit house = @houses.at_to_edit(seat.house)
  house.leave(seat.player, now)
  if house.is_empty() {
    @houses.remove(seat.house)
    @free_name(seat.house)
  }

  @seats.remove(seat)
  tx.wake_all(output_added(seat.house))
}

fn State.free_name(edit self, id: HouseId) { @open.retain((_, named) => named != id) }

pub fn State.play(edit self, edit tx: Tx, seat: Seat, play: Play, now: MonotonicTime)
    fails Refusal {
  claim @differs_only_in(old self, seat.house)
  claim never fails :server_full
  claim before House.play(house, name, asked, _, _) {
    identical((old @houses).get(seat.house), some(house)) and name == seat.player and asked == play
  }

  if @is_closed(seat.house) { return }
  @houses.at_to_edit(seat.house).play(seat.player, play, @settings.value, now)
  if play is :start or @night_to_cut_short() is not none { tx.wake_all(timer_needed) }
  tx.wake_all(output_added(seat.house))
}

pub fn State.is_closed(self, id: HouseId) -> Bool { @houses.at(id).is_closed }

pub fn State.has_night(self, id: HouseId) -> Bool { @houses.at(id).has_night() }

fn due_time(house: House) -> MonotonicTime? { house.next_due() else house.closing_time() }

pub fn State.next_due(self) -> MonotonicTime? {
  @houses.keys().filter_map(id => due_time(@houses.at(id))).min()
}

pub fn State.houses_due(self, now: MonotonicTime) -> List<HouseId> {
  @houses.keys_where((_, house) => due_time(house) is some(due) and due <= now)
}

// The house may have closed since it came due.
pub fn State.advance(edit self, edit tx: Tx, id: HouseId, now: MonotonicTime) {
  claim @differs_only_in(old self, id)

  // A house is closed only once it has been idle for its whole time.
  claim before House.close(house, _) { house.closing_time() is some(time) and time <= now }

  edit house = @houses.get_to_edit(id) else return
  if house.closing_time() is some(time) and time <= now {
    house.close(:idle)
    @free_name(id)
  } else {
    house.advance(now)
  }

  tx.wake_all(output_added(id))
}

pub fn State.end_night(edit self, edit tx: Tx, id: HouseId, ending: Ending, now: MonotonicTime) {
  claim @differs_only_in(old self, id)

  @given_up.retain(other => other != id)
  edit house = @houses.get_to_edit(id) else return
  house.end_night(ending, now)
  tx.wake_all(output_added(id))
}

pub fn State.open_houses(self) -> List<HouseId> {
  @houses.keys_where((_, house) => not house.is_closed)
}

pub fn State.shut_down(edit self, edit tx: Tx, id: HouseId, now: MonotonicTime) {
  claim @differs_only_in(old self, id)

  @houses.at_to_edit(id).shut_down(now)
  @free_name(id)
  tx.wake_all(output_added(id))
}

pub fn State.give_up_night(
  edit self,
  edit tx: Tx,
  id: HouseId,
  timing: Timing,
  now: MonotonicTime,
) {
  match timing {
    :at_once => @end_night(edit tx, id, :relay_fault, now)
    :by_timer => {
      @given_up.push_unique(id)
      tx.wake_all(timer_needed)
    }
  }
}

// The next night that the timer has to end for want of memory.
pub fn State.night_to_cut_short(self) -> (HouseId, Ending)? {
  if @given_up.first() is some(id) { return (id, :relay_fault) }
  largest = match try @budget.excess(@usage()) {
    :in_replays => @houses.keys().max_by(id => @houses.at(id).replay_bytes())
    :in_nights => @houses.keys().max_by(id => @houses.at(id).night_bytes())
  }

  (try largest, :replay_full)
}

pub fn State.usage(self) -> Usage {
  var usage = Usage {}
  @houses.each((_, house) => {
    usage.replays += house.replay_bytes()
    usage.nights += house.night_bytes()
    usage.largest_replay = max(usage.largest_replay, house.replay_bytes())
  })

  usage
}

pub fn State.output_bytes(self, seat: Seat) -> Size {
  @houses.at(seat.house).output_bytes(seat.player)
}

pub fn State.has_output(self, seat: Seat) -> Bool { @houses.at(seat.house).has_output(seat.player) }

pub fn State.take_output(edit self, seat: Seat) -> Outbox {
  claim @differs_only_in(old self, seat.house)
  claim (old @houses).get(seat.house) is some(house) and house.has_outbox(seat.player, result)
  claim House.take_output.calls.size == 1  // No other outbox is emptied.

  @houses.at_to_edit(seat.house).take_output(seat.player)
}
