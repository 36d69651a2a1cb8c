// Plays generated nights, in one House and then on the whole relay, and audits each of them.
import random { Rng }
import tasks
import server/scenarios { wait }
import ./auditor { Deed, Transcript, audit_night }
import ./command
import ./house { House, Settings }
import ./mirror { SealCount }
import ./names { Name }
import ./plan { Plan }
import ./scenes/relay { receive, send, with_plan }

// Each room is joined to an earlier one. A few more doorways make loops, or double one up.
fn random_plan(edit rng: Rng) -> Text {
  rooms = rng.between(3, 12)
  var text = ""
  for id in 1..rooms + rng.below(4) {
    a = if id < rooms { id } else { rng.between(1, rooms - 1) }
    door = ["archway", "open", "open", "closed"][rng.below(4)]
    text.add("doorway d{id} r{a} r{rng.below(a)} {door}\n")
  }

  text
}

// Plays a night, audits it and returns its replay. `leaving` is the chance that a player leaves in
// place of a command, but the last one stays for the replay.
fn play_night(
  edit house: House,
  edit party: List<Name>,
  settings: Settings,
  leaving: F64,
  edit rng: Rng,
) -> List<Text> {
  var transcript = Transcript {
    map: settings.plan.map_lines(),
    party: party.map(name => Text(name)),
  }

  var now = Clock.monotonic(), spoken = 0, step = 0
  for name in party { _ = house.take_output(name) }
  house.play(party[0], :start, settings, now)

  while house.next_due() is some(due) {
    now = min(due, now + Duration.from_ms(rng.below(1500)))
    at = rng.below(party.size)
    step += 1
    transcript.play(
      edit house,
      Deed { player: party[at], line: transcript.recall_line(step) },
      settings,
      now,
    )
    transcript.receive(edit house, party)
    if now == due {
      house.advance(now)
    } else if party.size > 1 and rng.chance(leaving) {
      name = party.remove(at)
      house.leave(name, now)
      transcript.deeds.push(Deed { player: name, line: "quit" })
    } else {
      line =
        random_chant(transcript, edit rng) else random_line(settings.plan, edit spoken, edit rng)
      transcript.play(edit house, Deed { player: party[at], line }, settings, now)
    }
  }

  transcript.receive(edit house, party)
  audit_night(transcript, settings.night_length, settings.seals)
}

fn Transcript.play(
  edit self,
  edit house: House,
  deed: Deed,
  settings: Settings,
  now: MonotonicTime,
) {
  :play(play) = command.parse(deed.line) else panic("not a command for a house")

  // Many of the random commands are refused, and that's part of the test.
  house.play(deed.player, play, settings, now) catch _ { return }
  @deeds.push(deed)
}

// It takes each name in turn, including those of players who have left.
fn Transcript.recall_line(self, step: Int) -> Text { "recall {@party[step % @party.size]}" }

fn random_line(floor: Plan, edit spoken: Int, edit rng: Rng) -> Text {
  verb = ["go", "go", "go", "open", "close", "whisper", "say", "shout"][rng.below(8)]
  if verb is "go" | "open" | "close" {
    return "{verb} {floor.doorways[rng.below(floor.doorways.size)].name}"
  }

  words = List.filled_by(rng.between(1, 12), i => "w{spoken + i}")
  spoken += words.size
  "{verb} {words.join(" ")}"
}

// Sometimes returns a chant of some player's latest charm, which may be dead or out of order.
fn random_chant(transcript: Transcript, edit rng: Rng) -> Text? {
  charms = transcript.received.filter_map((_, text) => {
    Text(try text.split_text("\ncharm ").list()[1..].last()?.cut('\n').0)
  })

  var words = (try rng.choice(charms)).words().map(word => Text(word))
  if rng.chance(0.6) { return none }
  if rng.chance(0.2) { rng.shuffle(edit words) }
  if rng.chance(0.5) { words[0] = words[0].upper_ascii() }
  "chant {words.join(" ")}"
}

fn Transcript.receive(edit self, edit house: House, party: [Name]) {
  for name in party {
    for part in house.take_output(name).parts { @received.get_or_insert(name, "") += part.value }
  }
}

// Four players in the built-in house. Returns the replay.
fn audit_built_in_night(seed: Int) -> List<Text> {
  settings = Settings { plan: plan.built_in(), night_length: 2m, seals: 0, seed }
  var house = House(Clock.monotonic())
  var rng = random.new(seed)
  var party: List<Name> = ["ayu", "budi", "citra", "dewi"]
  for name in party { house.join(name, Clock.monotonic()) }
  play_night(edit house, edit party, settings, leaving: 0.0, edit rng)
}

// Two nights on a random plan. Some players leave, and their names may be taken up for the second
// night. Returns both replays.
fn audit_random_house(seed: Int, seals: SealCount) -> List<Text> {
  var house = House(Clock.monotonic())
  var rng = random.new(seed)
  var party = List<Name>()
  var replays = List<Text>()
  floor = plan.parse(random_plan(edit rng))
  for _ in 0..2 {
    for i in 0..rng.between(2, 8) {
      if party.has("p{i}") { continue }
      house.join("p{i}", Clock.monotonic())
      party.push("p{i}")
    }

    settings = Settings { plan: floor, night_length: 1m, seals, seed: rng.below(1 << 32) }
    replays += play_night(edit house, edit party, settings, leaving: 0.02, edit rng)
  }

  replays
}

fn count_with(replays: [List<Text>], wanted: Str) -> Int {
  replays.count(lines => lines.any(line => line.contains(wanted)))
}

test "a random night in the built-in house keeps every rule" (seed: Int) {
  _ = audit_built_in_night(seed)
}

test "the random nights in the built-in house do have fakes in them" {
  expect count_with(List.filled_by(20, seed => audit_built_in_night(seed)), " fooled ") >= 15
}

test "a night on any plan keeps every rule, whoever plays or leaves" (seed: Int) {
  _ = audit_random_house(seed, seals: 0)
}

test "the nights on random plans have every kind of event and ending" {
  replays = List.filled_by(40, seed => audit_random_house(seed, seals: 0))
  for wanted in [" fooled ", " left ", " taken ", " forced ", "escaped", "dawn", "nobody_left"] {
    expect count_with(replays, wanted) >= 5
  }
}

test "a night with any number of seals keeps every rule" (seed: Int, seals: SealCount) {
  _ = audit_random_house(seed, seals)
}

test "in the random nights with seals, charms fade, chants go wrong, seals break and parties escape" {
  replays = List.filled_by(150, seed => audit_random_house(seed, seals: 1 + seed % 2))
  for wanted in [" faded ", " miscast ", " unsealed ", "escaped"] {
    expect count_with(replays, wanted) >= 5
  }
}

fn connection(house: Int, name: Str) -> Text { "h{house} {name}" }

// Keeps what arrives, apart from the refusal of this line. Returns false if there was one.
fn Transcript.send(edit self, house: Int, name: Text, text: Str) -> Bool {
  lines = send(connection(house, name), text).lines().map(line => "{line}\n")
  @received.get_or_insert(name, "") += lines.filter(line => not line.starts_with("error ")).join("")
  not lines.any(line => line.starts_with("error "))
}

const wire_night = 40s

// Every house has the same names for its players, and none has a word that another has, apart
// from its charms.
fn play_over_the_wire(house: Int, floor: Plan, seals: SealCount, seed: Int) -> List<Text> {
  var rng = random.stream(seed, house), spoken = house * 100_000, step = 0
  var party = List.filled_by(rng.between(2, 8), i => "p{i}")
  for name in party { _ = send(connection(house, name), "join h{house} {name}\n") }
  for name in party { _ = receive(connection(house, name)) }
  var transcript = Transcript { map: send(connection(house, "p0"), "map\n"), party }
  expect transcript.send(house, "p0", "start\n")

  while not transcript.received.any((_, text) => text.contains("\nend ")) {
    wait(Duration.from_ms(rng.between(300, 800)))  // Nobody is slowed at this pace.
    at = rng.below(party.size)
    step += 1
    recall = Deed { player: party[at], line: transcript.recall_line(step) }
    if transcript.send(house, recall.player, "{recall.line}\n") { transcript.deeds.push(recall) }

    is_leaving = party.size > 1 and rng.chance(0.03)
    player = if is_leaving { party.remove(at) } else { copy party[at] }
    line = if is_leaving {
      "quit"
    } else {
      random_chant(transcript, edit rng) else random_line(floor, edit spoken, edit rng)
    }

    is_done = transcript.send(house, player, "{line}\n")

    // The night may just have ended, and a player who leaves after that is no part of it.
    if is_leaving and transcript.received[player].contains("\nend ") {
      for name in party {
        _ = transcript.send(house, name, "")
        transcript.received[name] =
          transcript.received[name].trim_suffix("party {party.join(" ")}\n")
      }
    } else if is_done {
      transcript.deeds.push(Deed { player, line })
    }
  }

  for name in party { _ = transcript.send(house, name, "") }
  audit_night(transcript, wire_night, seals)
}

test "with several houses at once, each connection gets just its own player's lines"
    with scenarios {
  (seed, seals) = (each(0..8), each(0, 2))
  var rng = random.new(seed)
  text = random_plan(edit rng)
  floor = plan.parse(text)
  with_plan(text, ["--night", "{wire_night}", "--seals", "{seals}"], () => {
    replays = tasks.map_index(4, house => play_over_the_wire(house, floor, seals, seed))
    expect count_with(replays, " heard ") >= 2
  })
}
