// The bytes that README.md says a player is sent. Only claims use these, to check the code in
// lines.stet and replay.stet, so keep them apart from that code.
import ./event { Ending, Entry, Event, Hearing, Letter, Notice, Seals, Utterance, View }
import ./plan { Door, DoorwayId, Plan, RoomId }
import ./speech { Speech }

pub spec fn notice(plan: Plan, told: Notice) -> [u8] {
  opaque
  match told {
    :view(seen) => view(plan, seen)
    :came(player, way) => "came {player} ".bytes + doorway(plan, way) + "\n"
    :went(player, way) => "went {player} ".bytes + doorway(plan, way) + "\n"
    :door(way, door) => "door ".bytes + doorway(plan, way) + " {door.name}\n"
    :said(said) => "said ".bytes + spoken(said) + "\n"
    :hear(hearing) => "hear {hearing.voice} ".bytes + heard(plan, hearing) + "\n"
    :creature_came => "creature here\n".bytes
    :creature_went => "creature gone\n".bytes
    :taken => "taken\n".bytes
    :charm(words) => "charm {words.join(" ")}\n".bytes
    :faded => "faded\n".bytes
    :seal_broke(some(remaining)) => seals(plan, remaining)
    :seal_broke(none) => "seals 0\n".bytes
    :mirror_came => "mirror\n".bytes
    :mirror_went => "mirror gone\n".bytes
    :miscast => "miscast\n".bytes
  }
}

pub spec fn view(plan: Plan, seen: View) -> [u8] {
  "room ".bytes
    + room(plan, seen.room)
    + "\n"
    + ways_out(plan, seen.room, seen.doors)
    + (if seen.has_lamp { "lamp\n".bytes } else { [] })
    + (if seen.seals is some(remaining) { seals(plan, remaining) } else { [] })
    + (if seen.has_mirror { "mirror\n".bytes } else { [] })
    + (if seen.others.is_empty() { [] } else { "with {seen.others.join(" ")}\n".bytes })
    + (if seen.has_creature { "creature here\n".bytes } else { [] })
    + (if seen.charm is some(words) { "charm {words.join(" ")}\n".bytes } else { [] })
}

spec fn seals(plan: Plan, remaining: Seals) -> [u8] {
  "seals {remaining.left} ".bytes + room(plan, remaining.mirror) + "\n"
}

pub spec fn ways_out(plan: Plan, from: RoomId, doors: [(DoorwayId, Door)]) -> [u8] {
  doors.flat_map(((id, door)) => way_out(plan, from, id, door))
}

spec fn way_out(plan: Plan, from: RoomId, id: DoorwayId, door: Door) -> [u8] {
  way = plan.doorways.get(id) else return []
  "doorway {way.name} {door.name} ".bytes
    + room(plan, if way.a == from { way.b } else { way.a })
    + "\n"
}

pub spec fn recalled(plan: Plan, at: Duration, hearing: Hearing) -> [u8] {
  opaque
  "recall ".bytes + seconds(at) + " {hearing.voice} " + heard(plan, hearing) + "\n"
}

pub spec fn ending(how: Ending) -> [u8] {
  match how {
    :escaped(players) => "end escaped {players.join(" ")}\n".bytes
    :dawn => "end dawn\n".bytes
    :nobody_left => "end nobody_left\n".bytes
    :replay_full => "end replay_full\n".bytes
    :relay_fault => "end relay_fault\n".bytes
    :shutdown => "end shutdown\n".bytes
  }
}

// An entry's part of the replay: the event, and then a line for each player who heard it.
pub spec fn passage(plan: Plan, entry: Entry) -> [u8] {
  opaque
  prefix = "replay ".bytes + seconds(entry.at) + " "
  verb = if entry.event is :faked(_) { "fooled ".bytes } else { "heard ".bytes }
  prefix + event(plan, entry.event) + "\n" + listeners(plan, prefix + verb, entry.letters)
}

spec fn seconds(at: Duration) -> [u8] { at.float_seconds().to_fixed(1).bytes }

pub spec fn listeners(plan: Plan, prefix: [u8], letters: [Letter]) -> [u8] {
  letters.flat_map(letter => listener(plan, prefix, letter))
}

spec fn listener(plan: Plan, prefix: [u8], letter: Letter) -> [u8] {
  :hear(hearing) = letter.notice else return []
  prefix + "{letter.to} " + heard(plan, hearing) + "\n"
}

pub spec fn event(plan: Plan, what: Event) -> [u8] {
  opaque
  match what {
    :lit(at) => "lamp ".bytes + room(plan, at)
    :woke(player, at) => "woke {player} ".bytes + room(plan, at)
    :moved(player, _, to) => "moved {player} ".bytes + room(plan, to)
    :swung(player, way, door) => "door {player} ".bytes + doorway(plan, way) + " {door.name}"
    :spoke(voiced) => "spoke ".bytes + utterance(plan, voiced)
    :left(player) => "left {player}".bytes
    :creature_woke(at) | :creature_moved(_, at) => "creature ".bytes + room(plan, at)
    :creature_opened(way) => "forced ".bytes + doorway(plan, way)
    :stole(voice, words) => "stole {voice} {words.join(" ")}".bytes
    :faked(voiced) => "faked ".bytes + utterance(plan, voiced)
    :taken(player, at) => "taken {player} ".bytes + room(plan, at)
    :mirror_hung(at) | :mirror_moved(at) => "mirror ".bytes + room(plan, at)
    :charmed(charm) => "charm {charm.reader} {charm.words.join(" ")}".bytes
    :faded(reader) => "faded {reader}".bytes
    :unsealed(chanter, _) => "unsealed {chanter}".bytes
    :miscast(chanter) => "miscast {chanter}".bytes
  }
}

// NAME ROOM VOLUME WORDS
spec fn utterance(plan: Plan, voiced: Utterance) -> [u8] {
  "{voiced.voice} ".bytes + room(plan, voiced.room) + " " + spoken(voiced.speech)
}

// VOLUME WORDS
pub spec fn spoken(speech: Speech) -> [u8] {
  "{speech.volume.name} {speech.words.map(word => word.text).join(" ")}".bytes
}

// DOORWAY WORDS
pub spec fn heard(plan: Plan, hearing: Hearing) -> [u8] {
  opaque
  via = if hearing.via is :through(way) { doorway(plan, way) } else { "here".bytes }
  via + " " + gapped(hearing.words)
}

// The words that got through, with one `...` for each run of those that didn't.
pub spec fn gapped(words: [Text?]) -> [u8] {
  if words.is_empty() { return [] }
  (earlier, last) = (words[..words.size - 1], words[words.size - 1])
  shown = if last is some(word) { word.bytes } else { "...".bytes }
  if earlier.is_empty() { return shown }
  if last is none and earlier[earlier.size - 1] is none { return gapped(earlier) }
  gapped(earlier) + " " + shown
}

pub spec fn room(plan: Plan, id: RoomId) -> [u8] {
  if plan.rooms.get(id) is some(name) { name.bytes } else { [] }
}

pub spec fn doorway(plan: Plan, id: DoorwayId) -> [u8] {
  if plan.doorways.get(id) is some(way) { way.name.bytes } else { [] }
}
