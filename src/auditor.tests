// Audits a night from the lines that its players sent and were sent. It holds the replay against
// what the players really did, and works out from it every line that each should have got. The
// audit follows README.md, and calls none of the code that it checks.

// A command that wasn't refused.
pub data Deed { player: Text, line: Text }

fn Deed.is_recall(self) -> Bool { @line.starts_with("recall ") }

// One night, as its players saw it. No word is spoken twice, apart from those that are chanted at
// the lamp, so each can be traced to its source.
pub data Transcript {
  map: Text,  // the reply to `map`
  party: List<Text>,
  deeds: List<Deed> = [],
  received: Map<Text, Text> = Map(),  // from the line `night`, until it ended or the player left
}

data Way { name: Text, a: Text, b: Text, door: Text }
data Voice { name: Text, room: Text, volume: Text, words: List<Text>, is_fake: Bool }
data Hearing { listener: Text, at: Duration }
data Charm { reader: Text, words: Text }

// The house as the replay has described it so far.
type Audit {
  ways: List<Way>,
  party: List<Text>,               // those who haven't left
  deeds: List<Deed>,               // those that the replay has yet to show
  rooms: Map<Text, Text> = Map(),  // where each player is
  lamp: Text = "",
  creature: Text? = none,
  voice: Voice? = none,          // the latest to sound
  listeners: Set<Text> = Set(),  // who has yet to hear it
  stolen: List<Voice> = [],
  due: Map<Text, Text> = Map(),  // what each player should have been sent, apart from recalls
  hearings: List<Hearing> = [],
  now: Duration = 0s,
  called_at: Duration? = none,  // if it has called, and nobody has walked in on it since
  fooled: Set<Text> = Set(),    // who was sent its latest call
  cornered: Cornered? = none,
  seals: Int,  // how many are left
  broken: Int = 0,
  mirror: Text? = none,
  charm: Charm? = none,
  owed: List<Text> = [],  // what the replay has to show before anything else happens
}

// A player who is alone with the creature, and the soonest that it may take them.
data Cornered { name: Text, safe_until: Duration }

// The replay rounds its times to this.
const tick = 100ms

fn Way.joins(self, one: Str, other: Str) -> Bool {
  (@a == one and @b == other) or (@a == other and @b == one)
}

fn Audit.way(self, name: Str) -> edit Way {
  @ways.first_where(way => way.name == name) else panic("that isn't a doorway")
}

fn Audit.players_in(self, room: Str) -> List<Text> {
  @party.filter(name => @rooms.get(name) == room)
}

fn Audit.tell(edit self, names: [Text], line: Str) {
  for name in names { @due.get_or_insert(name, "").add("{line}\n") }
}

// Whatever the replay says that a player did has to be the next thing that anyone really did.
fn Audit.next_deed(edit self, name: Str) -> Text {
  expect @deeds.first()?.player == name
  @deeds.remove(0).line
}

// The strength of the best path, trying every one.
fn Audit.strength(self, origin: Str, loudness: Int, room: Str) -> Int {
  if loudness <= 0 or origin == room { return max(loudness, 0) }
  var best = 0
  for way in @ways {
    if way.a == origin {
      best = max(best, @strength(way.b, loudness - loss(way), room))
    }

    if way.b == origin {
      best = max(best, @strength(way.a, loudness - loss(way), room))
    }
  }

  best
}

fn loss(way: Way) -> Int {
  if way.door == "closed" { 7 } else { 3 }
}

table loudness(volume: Str) -> Int {
  "whisper" => 4
  "say"     => 10
  else      => 18
}

fn Audit.strength_in(self, room: Str) -> Int {
  voice = @voice else panic("nobody has spoken")
  @strength(voice.room, loudness(voice.volume), room)
}

// Checks that these words are the right share of the latest voice's, in its order.
fn Audit.expect_fragment(self, room: Str, words: [Text]) {
  voice = @voice else panic("nobody has spoken")
  expect @strength_in(room) > 0
  expect voice.words.filter(word => words.has(word)) == words

  whole = min(loudness(voice.volume), 10)
  share = voice.words.size * min(@strength_in(room), whole)
  expect share / whole <= words.size <= share.ceil_div(whole)
}

fn Audit.begin_voice(edit self, voice: Voice) {
  @voice = voice
  for name, room in copy @rooms {
    is_spared = name == voice.name or (voice.is_fake and @rooms.get(voice.name) == room)
    if not is_spared and @strength_in(room) > 0 { @listeners.add(name) }
  }

  if not voice.is_fake {
    line = "{voice.volume} {voice.words.join(" ")}"
    deed = @next_deed(voice.name)
    is_chant = voice.volume == "shout" and deed == "chant {voice.words.join(" ")}"
    expect @rooms[voice.name] == voice.room and (deed == line or is_chant)
    @tell([voice.name], "said {line}")
    if is_chant { @chant(voice) }
    return
  }

  expect voice.room == @creature and not @rooms.values().has(voice.room)
  at = @stolen.find_where(phrase => phrase.name == voice.name and phrase.words == voice.words)
    else panic("the creature said what it never heard")
  expect @stolen.remove(at).room != voice.room
  @called_at = @now
  @fooled = Set()
}

fn Audit.hear(edit self, listener: Str, via: Str, words: [Text], is_fake: Bool) {
  voice = copy (@voice else panic("nobody has spoken"))
  room = copy @rooms[listener]
  expect voice.is_fake == is_fake and @listeners.swap_remove(listener)
  @expect_fragment(room, words.filter(word => word != "..."))
  expect (via == "here") == (room == voice.room)
  if via != "here" {
    way = @ways.first_where(way => way.name == via and (way.a == room or way.b == room))
      else panic("that isn't a doorway of the listener's room")
    expect @strength_in(if way.a == room { way.b } else { way.a }) - loss(way) == @strength_in(room)
  }

  if is_fake { @fooled.add(listener) }
  @hearings.push(Hearing { listener, at: @now })
  @tell([listener], "hear {voice.name} {via} {words.join(" ")}")
}

// The rooms one to four doorways from the lamp, with the furthest first.
fn Audit.mirror_rooms(self) -> List<Text> {
  named = Set.of(@ways.flat_map(way => [way.a, way.b])).keys()
  [4, 3, 2, 1].flat_map(
    steps => named.filter(room => @is_near_lamp(room, steps) and not @is_near_lamp(room, steps - 1))
  )
}

fn Audit.is_near_lamp(self, room: Str, steps: Int) -> Bool {
  if room == @lamp or steps == 0 { return room == @lamp }
  @ways.any(way => way.a == room and @is_near_lamp(way.b, steps - 1))
    or @ways.any(way => way.b == room and @is_near_lamp(way.a, steps - 1))
}

fn Audit.place_mirror(edit self) {
  rooms = @mirror_rooms()
  @mirror = if @seals == 0 { none } else { some(rooms[@broken % rooms.size]) }
}

fn Audit.show_room(edit self, name: Text) {
  room = copy @rooms[name]
  @tell([name], "room {room}")
  for way in copy @ways {
    if way.a == room { @tell([name], "doorway {way.name} {way.door} {way.b}") }
    if way.b == room { @tell([name], "doorway {way.name} {way.door} {way.a}") }
  }

  others = @players_in(room).filter(other => other != name)
  if room == @lamp { @tell([name], "lamp") }
  if room == @lamp and @mirror is some(there) { @tell([name], "seals {@seals} {there}") }
  if room == @mirror { @tell([name], "mirror") }
  if not others.is_empty() { @tell([name], "with {others.join(" ")}") }
  if room == @creature { @tell([name], "creature here") }
}

fn Audit.wake(edit self, name: Text, room: Text) {
  @rooms[name] = room
  if @rooms.size < @party.size { return }
  for each in copy @party { @show_room(each) }
  if @mirror is some(there) { @owed.push("mirror {there}") }
}

fn Audit.move(edit self, name: Text, to: Text) {
  line = @next_deed(name)
  doorway = line.strip_prefix("go ") else panic("the replay has a move that nobody made")
  from = @rooms.swap_remove(name) else panic("only a player in the house can move")
  expect @way(doorway).joins(from, to) and @way(doorway).door != "closed"
  @tell(@players_in(from), "went {name} {doorway}")
  @tell(@players_in(to), "came {name} {doorway}")
  @rooms[name] = to
  @show_room(name)
  if @rooms.size > 1 and (@charm?.reader == name or to == @mirror) { @kill_charm() }
}

fn Audit.move_creature(edit self, to: Text) {
  from = replace(edit @creature, to) else return
  expect @ways.any(way => way.joins(from, to) and way.door != "closed")
  @tell(@players_in(from), "creature gone")
  @tell(@players_in(to), "creature here")
}

fn Audit.swing(edit self, from: Text?, doorway: Str, door: Text) {
  way = copy @way(doorway)
  expect from == way.a or from == way.b
  expect way.door != "archway" and way.door != door
  @way(doorway).door = door
  @tell(@players_in(way.a) + @players_in(way.b), "door {doorway} {door}")
}

fn Audit.leave(edit self, name: Text) {
  expect @next_deed(name) == "quit"
  @rooms.swap_remove(name)
  @stolen.retain(phrase => phrase.name != name)
  @party.retain(other => other != name)
  @tell(@party, "party {@party.join(" ")}")
  if @charm?.reader == name { @kill_charm() }
}

fn Audit.chant(edit self, voice: Voice) {
  expect voice.room == @lamp and @seals > 0
  is_right = @charm is some(alive) and alive.words.equals_no_case_ascii(voice.words.join(" "))
  @owed.push("{if is_right { "unsealed" } else { "miscast" }} {voice.name}")
  if not is_right { @kill_charm() }
}

fn Audit.unseal(edit self) {
  @tell(@players_in(@mirror else panic("no seal was left")), "mirror gone")
  @charm = none
  @seals -= 1
  @broken += 1
  @place_mirror()
  there = @mirror else return @tell(@players_in(@lamp), "seals 0")
  @tell(@players_in(@lamp), "seals {@seals} {there}")
  @tell(@players_in(there), "mirror")
  @owed.push("mirror {there}")
}

fn Audit.kill_charm(edit self) {
  if @charm.take() is some(dead) { @owed.push("faded {dead.reader}") }
}

fn Audit.expect_owed(edit self, fields: [Text]) {
  expect @owed.first() == fields.join(" ")
  @owed.remove(0)
}

fn Audit.due_a_charm(self) -> Text? {
  if @charm is none and @players_in(try @mirror) is [name] { name } else { none }
}

fn Audit.give_charm(edit self, reader: Text, words: [Text]) {
  expect @owed.is_empty() and @due_a_charm() == reader
  expect words.size == 4 and Set.of(words).size == 4
  @charm = Charm { reader, words: words.join(" ") }
  @tell([reader], "charm {words.join(" ")}")
}

// All that should follow from the events so far has been shown.
fn Audit.expect_settled(self) { expect @owed.is_empty() and @due_a_charm() is none }

// However a player comes to be alone with the creature, they have four seconds to leave, unless
// they were sent its call and walked in while it lay in wait.
fn Audit.watch_creature(edit self) {
  with_it = @players_in(@creature else return)
  is_waiting = @called_at is some(time) and @now - time <= 12s
  if @cornered is some(one) and with_it == [one.name] { return }
  @cornered = none
  if with_it is [name] {
    is_ambush = is_waiting and @fooled.has(name)
    @cornered = Cornered { name, safe_until: if is_ambush { @now } else { @now + 4s - tick } }
  }

  if not with_it.is_empty() { @called_at = none }
}

// `fields` is a line of the replay, without `replay` and the time.
fn Audit.read(edit self, fields: [Text]) {
  if fields[0] != "heard" and fields[0] != "fooled" { expect @listeners.is_empty() }
  if fields[0] is "moved" | "left" | "creature" | "door" | "forced" | "spoke" | "faked" {
    @expect_settled()
  }

  match fields {
    ["lamp", room] => {
      @lamp = room
      @place_mirror()
    }
    ["mirror", _] => @expect_owed(fields)
    ["unsealed", _] => {
      @expect_owed(fields)
      @unseal()
    }
    ["miscast", _] => {
      @expect_owed(fields)
      @tell(@players_in(@lamp), "miscast")
    }
    ["charm", reader, ..] => @give_charm(reader, fields[2..])
    ["faded", reader] => {
      @expect_owed(fields)
      if @rooms.has(reader) { @tell([reader], "faded") }
    }
    ["woke", name, room] => @wake(name, room)
    ["moved", name, room] => @move(name, room)
    ["taken", name, room] => {
      expect room == @creature and @players_in(room) == [name]
      expect @cornered is some(prey) and @now >= prey.safe_until
      @rooms.swap_remove(name)
      @tell([name], "taken")
      if @charm?.reader == name { @kill_charm() }
    }
    ["left", name] => @leave(name)
    ["creature", room] => @move_creature(room)
    ["door", name, doorway, door] => {
      expect @next_deed(name) == "{if door == "closed" { "close" } else { "open" }} {doorway}"
      @swing(@rooms[name], doorway, door)
    }
    ["forced", doorway] => @swing(@creature, doorway, "open")
    ["spoke" | "faked", name, room, volume, ..] => {
      @begin_voice(Voice { name, room, volume, words: fields[4..], is_fake: fields[0] == "faked" })
    }
    ["heard" | "fooled", name, via, ..] => @hear(name, via, fields[3..], fields[0] == "fooled")
    ["stole", name, ..] => {
      voice = copy (@voice else panic("nobody has spoken"))
      expect voice.name == name and not voice.is_fake
      @expect_fragment(@creature else panic("the creature isn't awake"), fields[2..])
      @stolen.push(Voice { ..voice, words: fields[2..] })
    }
    else => panic("an unknown line in the replay")
  }
}

fn Audit.ending(self) -> Text {
  if @rooms.is_empty() { return "nobody_left" }
  at_lamp = @players_in(@lamp)
  if @seals == 0 and at_lamp.size == @rooms.size { "escaped {at_lamp.join(" ")}" } else { "dawn" }
}

// Each recall has to repeat the last five `hear` lines that came before it in that voice, with the
// replay's times. Returns the rest of what the player was sent.
fn Audit.check_recalls(self, transcript: Transcript, name: Str) -> Text {
  var times = @hearings.filter(hearing => hearing.listener == name).map(hearing => hearing.at.ms())
  var asked = transcript.deeds.filter(deed => deed.player == name and deed.is_recall())
  var heard = Map<Text, List<Text>>(), listed = List<Text>(), rest = ""
  for line in transcript.received[name].lines() {
    match line.words().list() {
      ["recall", "done"] => {
        voice = Text(asked.remove(0).line.trim_prefix("recall "))
        expect replace(edit listed, []) == heard.get_or_insert(voice, []).last_items(5)
      }
      ["recall", ..] => listed.push(line)
      fields => {
        expect listed.is_empty()
        rest.add("{line}\n")
        ["hear", voice, ..] = fields else continue
        ms = times.remove(0)
        heard.get_or_insert(voice, [])
          .push("recall {ms / 1000}.{ms / 100 % 10} {line.trim_prefix("hear ")}")
      }
    }
  }

  expect asked.is_empty() and listed.is_empty()
  rest
}

// Returns the lines of the replay, once they've passed.
pub fn audit_night(transcript: Transcript, length: Duration, seals: Int) -> List<Text> {
  ways = transcript.map.lines().map(line => {
    ["map", name, a, b, door] = line.words().list() else panic("not a line of the map")
    Way { name, a, b, door }
  })

  deeds = transcript.deeds.filter(deed => not deed.is_recall())
  var audit = Audit { ways, party: transcript.party, deeds, seals }
  audit.tell(transcript.party, "night {length.seconds()}")
  endings = transcript.received.values().filter_map(text => Text(try text.cut_text("\nend ").1))
  lines = (endings.first() else panic("the night didn't end")).lines().map(line => Text(line))
  expect lines.last() == "replay done"
  for line in lines[1..lines.size - 1] {
    expect line.starts_with("replay ")
    fields = line.words().map(word => Text(word))
    audit.now = tick * (fields[1].replace(".", "").to_int() else panic("not a time"))
    audit.read(fields[2..])
    audit.watch_creature()
  }

  audit.expect_settled()
  expect audit.listeners.is_empty() and audit.deeds.is_empty() and lines[0] == audit.ending()

  // Each player got just those lines, and then the replay if they stayed for it.
  audit.tell(audit.party, "end {lines.join("\n")}")
  for name in transcript.party {
    expect audit.check_recalls(transcript, name) == audit.due[name]
  }

  lines
}
