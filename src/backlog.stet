// Closes the connections that are furthest behind, when what they have yet to read would leave the
// others short of memory.
import net
import shared_state
import tasks
import server/listener
import ./memory_policy
import ./state { Seat, Shared }

const check_interval = 100ms

// Even a good link needs a moment for a replay, so a shorter wait isn't falling behind.
const prompt_wait = 2s

// What each connection is in the middle of sending.
pub shared port Writes = WriteTable { begin, end, snapshot }

pub type WriteTable { writes: Map<Seat, Write> = Map() }

data Write { socket: net.ConnId, bytes: Size, began: MonotonicTime }

pub fn new() -> WriteTable { WriteTable {} }

fn WriteTable.begin(edit self, seat: Seat, write: Write) { @writes[seat] = write }
fn WriteTable.end(edit self, seat: Seat) { _ = @writes.swap_remove(seat) }
fn WriteTable.snapshot(self) -> Map<Seat, Write> { @writes }

// A connection holds one of these until the system has accepted all that it's sending.
pub unique type Sending { seat: Seat } cleanup Writes.end(seat)

pub fn begin_sending(seat: Seat, socket: net.ConnId, bytes: Size) -> Sending {
  Writes.begin(seat, Write { socket, bytes, began: Clock.monotonic() })
  Sending { seat }
}

// `bytes` is all that the relay holds for a player, and `waited` is how long their write has taken.
data Lag { seat: Seat, bytes: Size, waited: Duration }

// A shutdown sends every replay at once, and leaves nothing to make room for.
pub fn run() {
  while tasks.sleep(check_interval) is :woke and not listener.is_stopping() { make_room() }
}

fn make_room() {
  writes = Writes.snapshot()
  if writes.is_empty() { return }
  now = Clock.monotonic()
  lags = shared_state.read(Shared, state => writes.map((seat, write) => Lag {
    seat,
    bytes: write.bytes + state.output_bytes(seat),
    waited: now - write.began,
  }))

  shortfall = memory_policy.shortfall(shared_state.read(Shared, state => state.usage()))

  // This fails the connection's write, so it ends and frees its seat as any other does.
  for lag in furthest_behind(lags, shortfall) { Net.shutdown(writes[lag.seat].socket) }
}

// A replay that several players share is freed only with the last of them, so this may choose too
// few. The next check then chooses more.
fn furthest_behind(lags: [Lag], shortfall: Int) -> List<Lag> {
  // Nobody is closed while there's room, and a prompt reader never is.
  claim if shortfall <= 0 { result.is_empty() }
  claim every lag in result { lags.has(lag) and lag.waited >= 2s }

  // Either they hold enough, or nobody who is behind is spared.
  claim result.sum(lag => lag.bytes) >= shortfall
    or result.size == lags.count(lag => lag.waited >= 2s)

  // By size alone, a good link that has just been handed a long replay would come first.
  behind =
    lags.filter(lag => lag.waited >= prompt_wait).sorted_by(lag => -lag.bytes * lag.waited.ms())
  var chosen = List<Lag>(), freed = 0
  for lag in behind {
    if freed >= shortfall { break }
    chosen.push(lag)
    freed += lag.bytes
  }

  chosen
}

test "those who have kept the most waiting the longest go first, and no more than are needed" {
  readers: List<(Str, Size, Duration)> = [
    ("prompt", 4_000_000, 1s),
    ("good-link", 4_000_000, 3s),
    ("trickle", 600_000, 50s),
    ("nearly-there", 1_000, 55s),
    ("stalled", 2_000_000, 30s),
  ]
  lags =
    readers.map(((player, bytes, waited)) => Lag { seat: Seat { house: 0, player }, bytes, waited })

  (shortfall, closed) = each(
    (0, ""),
    (2_000_000, "stalled"),
    (2_000_001, "stalled trickle"),
    (50_000_000, "stalled trickle good-link nearly-there"),
  )
  expect furthest_behind(lags, shortfall).map(lag => lag.seat.player).join(" ") == closed
}
