import ./plan as plans

// From a, there are two ways to c: straight through the door, or around by b.
fn triangle(door: Str) -> Plan {
  plans.parse("doorway ab a b open\ndoorway bc b c archway\ndoorway ac a c {door}")
}

test "a closed door sends the sound the long way around" {
  expect arrival(triangle("open"), 0, :say, 2) == Arrival { strength: 7, via: :through(2) }
  expect arrival(triangle("closed"), 0, :say, 2) == Arrival { strength: 4, via: :through(1) }
}

test "a whisper passes one open doorway, and no closed door" {
  plan = triangle("closed")
  expect arrival(plan, 0, :whisper, 0) == Arrival { strength: 4, via: :here }
  expect arrival(plan, 0, :whisper, 1) == Arrival { strength: 1, via: :through(0) }
  expect arrival(plan, 0, :whisper, 2) is none
}

test "of two equally clear doorways, the first in the plan is named" {
  plan = plans.parse("doorway bc b c open\ndoorway x b a open\ndoorway y a b open")
  expect arrival(plan, 2, :say, 0)?.via == Via.through(1)
}

type SmallRoom = Int where 0 <= it < 6
data Shortcut { a: SmallRoom, b: SmallRoom, door: Door }

// Six rooms in a row, with up to five more doorways between any two.
fn six_rooms(row: [Door; 5], shortcuts: [Shortcut]) -> Plan {
  var text = ""
  for i, door in row { text.add("doorway row{i} r{i} r{i + 1} {door.name}\n") }
  for i, way in shortcuts.first_items(5) {
    if way.a != way.b {
      text.add("doorway cut{i} r{way.a} r{way.b} {way.door.name}\n")
    }
  }

  plans.parse(text)
}

// The model walks every path that the sound can take, and notes each arrival.
fn walk(plan: Plan, room: RoomId, heard: Arrival, edit found: List<(RoomId, Arrival)>) {
  if heard.strength <= 0 { return }
  found.push((room, heard))
  for id, way in plan.doorways {
    next = Arrival {
      strength: heard.strength - if way.door is :closed { 7 } else { 3 },
      via: :through(id),
    }

    if way.a == room { walk(plan, way.b, next, edit found) }
    if way.b == room { walk(plan, way.a, next, edit found) }
  }
}

test "each room gets the best of all paths" (
  row: [Door; 5],
  shortcuts: List<Shortcut>,
  origin: SmallRoom,
  volume: Volume,
) {
  plan = six_rooms(row, shortcuts)
  var found = List<(RoomId, Arrival)>()
  walk(plan, origin, Arrival { strength: volume.loudness, via: :here }, edit found)

  for room in 0..6 {
    heard = arrival(plan, origin, volume, room)
    paths = found.filter(path => path.0 == room).map(path => path.1)
    expect heard?.strength == paths.map(path => path.strength).max()
    if heard is some(best) { expect paths.has(best) }
  }
}
