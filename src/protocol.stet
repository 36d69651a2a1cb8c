// The bytes that README.md says a player is sent. Only claims use these, to check the code in
// lines.stet and replay.stet, so keep them apart from that code.
import ./event { Ending, Hearing, Notice, View }
import ./plan { Door, DoorwayId, Plan, RoomId }
import ./speech { Speech }

pub spec fn notice(plan: Plan, told: Notice) -> [u8] {
  opaque
  match told {
    :view(seen) => view(plan, seen)
    :came(player, way) => "came {player} ".bytes + doorway(plan, way) + "\n"
    :went(player, way) => "went {player} ".bytes + doorway(plan, way) + "\n"
    :door(way, door) => "door ".bytes + doorway(plan, way) + " {door.name}\n"
    :said(said) => "said ".bytes + spoken(said) + "\n"
    :hear(hearing) => "hear {hearing.voice} ".bytes + heard(plan, hearing) + "\n"
    :creature_came => "creature here\n".bytes
    :creature_went => "creature gone\n".bytes
    :taken => "taken\n".bytes
  }
}

pub spec fn view(plan: Plan, seen: View) -> [u8] {
  "room ".bytes
    + room(plan, seen.room)
    + "\n"
    + ways_out(plan, seen.room, seen.doors)
    + (if seen.has_lamp { "lamp\n".bytes } else { [] })
    + (if seen.others.is_empty() { [] } else { "with {seen.others.join(" ")}\n".bytes })
    + (if seen.has_creature { "creature here\n".bytes } else { [] })
}

pub spec fn ways_out(plan: Plan, from: RoomId, doors: [(DoorwayId, Door)]) -> [u8] {
  doors.flat_map(((id, door)) => way_out(plan, from, id, door))
}

spec fn way_out(plan: Plan, from: RoomId, id: DoorwayId, door: Door) -> [u8] {
  way = plan.doorways.get(id) else return []
  "doorway {way.name} {door.name} ".bytes
    + room(plan, if way.a == from { way.b } else { way.a })
    + "\n"
}

pub spec fn ending(how: Ending) -> [u8] {
  match how {
    :escaped(players) => "end escaped {players.join(" ")}\n".bytes
    :dawn => "end dawn\n".bytes
    :nobody_left => "end nobody_left\n".bytes
    :replay_full => "end replay_full\n".bytes
    :relay_fault => "end relay_fault\n".bytes
  }
}

// VOLUME WORDS
pub spec fn spoken(speech: Speech) -> [u8] {
  "{speech.volume.name} {speech.words.map(word => word.text).join(" ")}".bytes
}

// DOORWAY WORDS
pub spec fn heard(plan: Plan, hearing: Hearing) -> [u8] {
  opaque
  via = if hearing.via is :through(way) { doorway(plan, way) } else { "here".bytes }
  via + " " + gapped(hearing.words)
}

// The words that got through, with one `...` for each run of those that didn't.
pub spec fn gapped(words: [Text?]) -> [u8] {
  if words.is_empty() { return [] }
  (earlier, last) = (words[..words.size - 1], words[words.size - 1])
  shown = if last is some(word) { word.bytes } else { "...".bytes }
  if earlier.is_empty() { return shown }
  if last is none and earlier[earlier.size - 1] is none { return gapped(earlier) }
  gapped(earlier) + " " + shown
}

pub spec fn room(plan: Plan, id: RoomId) -> [u8] {
  if plan.rooms.get(id) is some(name) { name.bytes } else { [] }
}

pub spec fn doorway(plan: Plan, id: DoorwayId) -> [u8] {
  if plan.doorways.get(id) is some(way) { way.name.bytes } else { [] }
}
