// Fills a small relay, and has every house but one play as busily as it can, until half of them
// have run out of room. Then the rest reach dawn together. However they play, nobody may be refused
// for memory or lose any of a replay, and the quiet house mustn't be the one to pay.
//
// At a connection's pace, that takes walkers ten minutes, as in slow/walking.stet. So this plays
// straight on the relay's houses, in a copy of itself for each load.
import exec
import serving
import shared_state
import tasks
import unix
import /src/command
import /src/house { Settings }
import /src/memory_policy
import /src/names { Name }
import /src/plan
import /src/state { Seat, Shared }
import /src/talk
import /src/timer

const memory = "16M"
const connections = 42  // as many as the relay lets in

type Habit = walking | slamming_doors | murmuring | shouting

// A house gets its first players, and all but those who stay quit early in the night.
table Party | first: Int | staying: Int {
  full      | 8          | 8
  pair      | 2          | 2
  widowed   | 2          | 1
  deserted  | 8          | 1
}

// If it's lopsided, all but one of the houses go quiet early, so that one replay grows large.
data Load { habit: Habit, party: Party, doorways: Int, is_lopsided: Bool }

// The largest plan is slow to play on, so it gets only the habit that holds the most.
fn all_loads() -> List<Load> {
  var loads = List<Load>()
  for party in Party.all {
    for is_lopsided in [false, true] {
      for habit in Habit.all { loads.push(Load { habit, party, doorways: 2, is_lopsided }) }
      loads.push(Load { habit: :shouting, party, doorways: 2_000, is_lopsided })
    }
  }

  loads
}

// Every doorway leads from one hall, so the creature hears every shout.
fn plan_text(doorways: Int) -> Text {
  List.filled_by(doorways, i => "doorway {i.zero_pad(32)} hall {i.zero_pad(32)} open\n").join("")
}

fn Habit.lines(self, doorway: Str) -> List<Text> {
  match self {
    :walking => ["go {doorway}"]
    :slamming_doors => ["close {doorway}", "open {doorway}"]
    :murmuring => ["whisper a"]
    :shouting => ["shout {"a ".repeat(252)}zz"]
  }
}

data Player { seat: Seat, doorway: Text = "" }
data House { players: List<Player>, deeds: Int = 0, ending: Text? = none }

fn take_seat(house: Str, player: Int) -> Player {
  (house_name, name) = (Name.of(house), Name.of("p{player}"))
  (some(named), some(who)) = (house_name, name) else panic("those are names")
  seat =
    shared_state.change(Shared, (state, tx) => state.join(edit tx, named, who, Clock.monotonic()))
  Player { seat }
}

fn House.start(name: Str, size: Int) -> House {
  var house = House { players: List.filled_by(size, player => take_seat(name, player)) }
  talk.send_to_house(house.players[0].seat, :start)
  house.read()
  house
}

// Everyone reads all that they've been sent.
fn House.read(edit self) {
  for edit player in @players {
    for part in shared_state.change(Shared, (state, _) => state.take_output(player.seat)).parts {
      text = part.value
      if player.doorway.is_empty() and text.cut_text("\ndoorway ").1 is some(rest) {
        player.doorway = Text(rest.cut(' ').0)
      }

      if text.starts_with("end ") {
        @ending = Text(text.cut('\n').0)
        shown = [" moved ", " door ", " spoke "].sum(event => text.count(event))
        if shown != @deeds or not text.ends_with("replay done\n") { panic("a replay isn't whole") }
      }
    }
  }
}

// Each player has a turn, and then the timer does.
fn House.play(edit self, habit: Habit) {
  for player in copy @players {
    for line in habit.lines(player.doorway) {
      :play(play) = command.parse(line) else panic("not a command for a house")
      talk.send_to_house(player.seat, play) catch refusal {
        if refusal is :taken | :no_night { continue }
        panic("{refusal.line()}")
      }

      @deeds += 1
    }
  }

  _ = tasks.sleep(0s)
  @read()
}

fn House.lose_player(edit self) {
  player = @players.pop() else panic("someone stays")
  shared_state.change(Shared, (state, tx) => state.leave(edit tx, player.seat, Clock.monotonic()))
}

fn play_all_night(load: Load) {
  var quiet = House.start("quiet", 2), houses = List<House>()
  for at in 0..(connections - 2) / load.party.staying {
    var house = House.start("h{at}", load.party.first)
    house.play(:slamming_doors)  // A night has its own copy of the plan from then on.
    for _ in 0..5 { house.play(load.habit) }
    while house.players.size > load.party.staying { house.lose_player() }
    houses.push(house)
    for edit earlier in houses { earlier.read() }
  }

  busy = if load.is_lopsided { 1 } else { houses.size }
  var round = 0
  while houses[..busy].count(house => house.ending is none) > busy / 2 {
    for edit house in houses[..busy] { house.play(load.habit) }
    if round % 200 == 0 { quiet.play(:murmuring) }
    round += 1
  }

  quiet.play(:murmuring)
  if quiet.ending == "end replay_full" { panic("the quiet house's night was cut short") }

  houses.push(quiet)
  for house in houses {
    id = house.players[0].seat.house
    shared_state.change(
      Shared,
      (state, tx) => state.end_night(edit tx, id, :dawn, Clock.monotonic()),
    )
  }

  for edit house in houses {
    house.read()
    if house.ending is not some("end dawn" | "end nobody_left" | "end replay_full") {
      panic("a night got `{house.ending else "no ending"}`")
    }
  }
}

fn main() {
  loads = all_loads()
  if Env.args() is [number] {
    load = loads[number.to_int() else panic("that isn't the number of a load")]
    _serving = serving.begin()  // as the listener does, so that memory is limited in the same way
    floor = plan.parse(plan_text(load.doorways))
    settings = Settings { plan: floor, night_length: 10m, seals: 3, seed: 1 }
    with Shared = state.new(settings, memory_policy.budget()) {
      return tasks.cancel_when(() => play_all_night(load), timer.run)
    }
  }

  :ok(program) = unix.Process.program_path() else panic("this script can't find itself")
  var failures = 0
  for number, load in loads {
    run = exec.run(exec.any_program(program, ["{number}"]), exec.Start {
      error: :inherit,
      settings: [exec.EnvVar { name: "STET_MEMORY", value: memory }],
    })

    if run.code() != 0 {
      Log.line("failed with {load}")
      failures += 1
    }
  }

  if failures > 0 { panic("{failures} of {loads.size} loads failed") }
}
