// Who pays when memory is short. Each limit is a share of the relay's memory, and they're set so
// that those who hold the most pay before anyone else does.
//
//   Past this share   of memory held by   this happens
//   a sixth           the replays         The night with the largest replay ends.
//   two fifths        the nights          The night that holds the most ends.
//   65%               the whole relay     The connections that are furthest behind are closed.
//   70%               the whole relay     Whatever would add to it is refused, except fleeing.
//   75%               the whole relay     A night is given up when a player flees or leaves.
//
// This module only decides. timer.stet ends the nights, backlog.stet closes the connections, and
// talk.stet does the rest.
import runtime
import serving
import server/config
import ./command { Play }

data Share { parts: Size, out_of: Size }

const replays_share = Share { parts: 1, out_of: 6 }

// Nights can take up to half as much again as they're counted as holding, since the gaps that they
// leave can't always be used. That still leaves them under the next share.
const nights_share = Share { parts: 2, out_of: 5 }

const slow_readers_share = Share { parts: 65, out_of: 100 }

// The last two shares are the libraries' own. This one is 70%.
fn is_short() -> Bool { not config.has_memory_for_growth() }

// Past 75%, shared_state panics at a change that adds a row, as one to a replay does.
fn has_run_out(spare_pages: Int) -> Bool { serving.lasts_past(75, spare_pages) }

// A step leaves 1 MiB to spare, so that it doesn't take memory past that share itself.
const spare_pages_for_a_step = 256

// Ending a night takes up to this many times the size of its replay, so the nights' share and the
// slow readers' each keep room to end the largest.
const copies_to_end_a_night = 3

fn Share.of(self, limit: Size) -> Size { limit / @out_of * @parts }

// The bytes that the running nights hold. `nights` includes their replays.
pub data Usage { replays: Int = 0, nights: Int = 0, largest_replay: Size = 0 }

// The most bytes that all the running nights may hold together, in their replays and in all.
pub data Budget { replays: Size, nights: Size }

pub type Excess = in_replays | in_nights

pub fn budget() -> Budget {
  budget_within(runtime.read(:memory_limit) else Size.largest())
}

fn budget_within(limit: Size) -> Budget {
  Budget { replays: replays_share.of(limit), nights: nights_share.of(limit) }
}

pub fn Budget.excess(self, usage: Usage) -> Excess? {
  if usage.replays > @replays { return :in_replays }

  // The replay itself is one of the copies, and is already counted.
  room_to_end = (copies_to_end_a_night - 1) * usage.largest_replay
  if usage.nights + room_to_end > @nights { :in_nights } else { none }
}

// How many bytes have to be freed by closing slow readers. It's 0 or less while there's room.
pub fn shortfall(usage: Usage) -> Int {
  limit = runtime.read(:memory_limit) else return 0

  // A simulated shortage reports only the long-lived part.
  in_use = runtime.read(:memory) else runtime.read(:memory_long_lived) else return 0
  shortfall_within(limit, in_use, usage)
}

// Unlike the nights' share, this keeps room for all the copies on top of the replay itself.
fn shortfall_within(limit: Size, in_use: Size, usage: Usage) -> Int {
  in_use + copies_to_end_a_night * usage.largest_replay - slow_readers_share.of(limit)
}

// What a connection is about to do to its house. Joining counts as adding.
pub type Demand = reading | adding | fleeing | leaving

pub fn demand_of(play: Play) -> Demand {
  match play {
    :look | :recall(_) => :reading
    :start | :act(:speak(_, _) | :chant(_) | :close(_)) => :adding
    :act(:go(_) | :open(_)) => :fleeing
  }
}

pub type Verdict = go_ahead | refuse | give_up_night(Timing)

// When a night that's given up is ended. The timer is safer, since a connection that built a replay
// with so little memory could be dropped. But a seat has to be freed at once, so leaving can't
// wait.
pub type Timing = at_once | by_timer

pub fn verdict(demand: Demand) -> Verdict {
  match demand {
    :reading => :go_ahead
    :adding => if is_short() { :refuse } else { :go_ahead }

    // The creature is still hunting, so if there's no room for a step, the night can't go on.
    :fleeing if is_short() and has_run_out(spare_pages_for_a_step) => :give_up_night(:by_timer)
    :leaving if has_run_out(spare_pages: 0) => :give_up_night(:at_once)
    :fleeing | :leaving => :go_ahead
  }
}

test "the replays may hold a sixth of memory, and not a byte more" {
  budget = budget_within(30_000)
  expect budget.excess(Usage { replays: 5_000, nights: 5_000 }) is none
  expect budget.excess(Usage { replays: 5_001, nights: each(5_001, 30_000) }) == Excess.in_replays
}

test "the nights may hold two fifths, counting two more copies of the largest replay" {
  budget = budget_within(30_000)
  usage = Usage { replays: 1_000, nights: 10_000, largest_replay: 1_000 }
  expect budget.excess(usage) is none
  expect budget.excess(Usage { ..usage, nights: 10_001 }) == Excess.in_nights
}

test "slow readers pay for what's past 65%, counting three more copies of the largest replay" {
  usage = Usage { replays: 1_000, nights: 1_000, largest_replay: 1_000 }
  expect shortfall_within(30_000, in_use: 16_500, usage) == 0
  expect shortfall_within(30_000, in_use: 16_700, usage) == 200
}
