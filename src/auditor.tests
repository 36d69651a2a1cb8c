// Audits a night from the lines that its players were sent. The audit follows README.md, and calls
// none of the code that it checks.

// One night, as its players saw it. No word is spoken twice, so each can be traced to its source.
pub data Transcript {
  map: Text,                  // the reply to `map`
  received: Map<Text, Text>,  // what each player was sent, until the night ended or they left
}

data Way { name: Text, a: Text, b: Text, is_closed: Bool }
data Voice { name: Text, room: Text, volume: Text, words: List<Text>, is_fake: Bool }

// The house as the replay has described it so far.
type Audit {
  ways: List<Way>,
  rooms: Map<Text, Text> = Map(),  // where each player is
  leavers: Set<Text> = Set(),
  creature: Text = "",
  voice: Voice? = none,          // the latest to sound
  listeners: Set<Text> = Set(),  // who has yet to hear it
  stolen: List<Voice> = [],
  hear_lines: Map<Text, List<Text>> = Map(),
  fooled: Int = 0,
}

// The strength of the best path, trying every one.
fn Audit.strength(self, origin: Str, loudness: Int, room: Str) -> Int {
  if loudness <= 0 or origin == room { return max(loudness, 0) }
  var best = 0
  for way in @ways {
    if way.a == origin {
      best = max(best, @strength(way.b, loudness - loss(way), room))
    }

    if way.b == origin {
      best = max(best, @strength(way.a, loudness - loss(way), room))
    }
  }

  best
}

fn loss(way: Way) -> Int {
  if way.is_closed { 7 } else { 3 }
}

table loudness(volume: Str) -> Int {
  "whisper" => 4
  "say"     => 10
  else      => 18
}

fn Audit.strength_in(self, room: Str) -> Int {
  voice = @voice else panic("nobody has spoken")
  @strength(voice.room, loudness(voice.volume), room)
}

// Checks that these words are the right share of the latest voice's, in its order.
fn Audit.expect_fragment(self, room: Str, words: [Text]) {
  voice = @voice else panic("nobody has spoken")
  expect @strength_in(room) > 0
  expect voice.words.filter(word => words.has(word)) == words

  whole = min(loudness(voice.volume), 10)
  share = voice.words.size * min(@strength_in(room), whole)
  expect share / whole <= words.size <= share.ceil_div(whole)
}

fn Audit.begin_voice(edit self, voice: Voice) {
  @voice = voice
  for name, room in copy @rooms {
    is_spared = name == voice.name or (voice.is_fake and @rooms.get(voice.name) == room)
    if not is_spared and @strength_in(room) > 0 { @listeners.add(name) }
  }

  if not voice.is_fake {
    expect @rooms[voice.name] == voice.room
    return
  }

  expect voice.room == @creature and not @rooms.values().has(voice.room)
  at = @stolen.find_where(phrase => phrase.name == voice.name and phrase.words == voice.words)
    else panic("the creature said what it never heard")
  expect @stolen.remove(at).room != voice.room
}

fn Audit.hear(edit self, listener: Str, via: Str, words: [Text], is_fake: Bool) {
  voice = copy (@voice else panic("nobody has spoken"))
  room = copy @rooms[listener]
  expect voice.is_fake == is_fake and @listeners.swap_remove(listener)
  @expect_fragment(room, words.filter(word => word != "..."))
  expect (via == "here") == (room == voice.room)
  if via != "here" {
    way = @ways.first_where(way => way.name == via and (way.a == room or way.b == room))
      else panic("that isn't a doorway of the listener's room")
    expect @strength_in(if way.a == room { way.b } else { way.a }) - loss(way) == @strength_in(room)
  }

  @hear_lines.get_or_insert(listener, []).push("hear {voice.name} {via} {words.join(" ")}")
  if is_fake { @fooled += 1 }
}

fn Audit.set_door(edit self, name: Str, is_closed: Bool) {
  for edit way in @ways {
    if way.name == name { way.is_closed = is_closed }
  }
}

// `fields` is a line of the replay, without `replay` and the time.
fn Audit.read(edit self, fields: [Text]) {
  if fields[0] != "heard" and fields[0] != "fooled" { expect @listeners.is_empty() }
  match fields {
    ["lamp", _] => {}
    ["woke" | "moved", name, room] => @rooms[name] = room
    ["taken", name, room] => expect room == @creature and @rooms.swap_remove(name) == room
    ["left", name] => {
      @rooms.swap_remove(name)
      @stolen.retain(phrase => phrase.name != name)
      @leavers.add(name)
    }
    ["creature", room] => @creature = room
    ["door", _, doorway, door] => @set_door(doorway, door == "closed")
    ["forced", doorway] => @set_door(doorway, false)
    ["spoke" | "faked", name, room, volume, ..] => {
      @begin_voice(Voice { name, room, volume, words: fields[4..], is_fake: fields[0] == "faked" })
    }
    ["heard" | "fooled", name, via, ..] => @hear(name, via, fields[3..], fields[0] == "fooled")
    ["stole", name, ..] => {
      voice = copy (@voice else panic("nobody has spoken"))
      expect voice.name == name and not voice.is_fake
      @expect_fragment(@creature, fields[2..])
      @stolen.push(Voice { ..voice, words: fields[2..] })
    }
    else => panic("an unknown line in the replay")
  }
}

// Returns the lines of the replay, once they've passed.
pub fn audit_night(transcript: Transcript) -> List<Text> {
  ways = transcript.map.lines().map(line => {
    ["map", name, a, b, door] = line.words().list() else panic("not a line of the map")
    Way { name, a, b, is_closed: door == "closed" }
  })

  var audit = Audit { ways }
  endings = transcript.received.values().filter_map(text => Text(try text.cut_text("\nend ").1))
  replay = endings.first() else panic("the night didn't end")
  lines = replay.lines()
  expect lines.last() == "replay done"
  for line in lines[1..lines.size - 1] { audit.read(line.words().map(word => Text(word))[2..]) }
  expect audit.listeners.is_empty()

  // The replay accounts for every voice that a player heard, and nothing else carried words.
  for name, received in transcript.received {
    (night, ending) = received.cut_text("\nend ")
    if audit.leavers.has(name) { expect ending is none } else { expect ending == replay }
    heard = night.lines().filter(line => line.starts_with("hear ")).map(line => Text(line))
    expect heard == (audit.hear_lines.get(name) else [])
    for line in night.lines() {
      expect line.cut(' ').0 is "party" | "night" | "room" | "doorway" | "lamp" | "with" | "came"
        | "went" | "door" | "said" | "hear" | "creature" | "taken"
    }
  }

  lines.map(line => Text(line))
}
