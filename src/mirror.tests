import random
import ./plan as plans
import ./samples { three_rooms }

fn named_route(plan: Plan, lamp: Str, seals: SealCount) -> Text {
  from = plan.rooms.find_where(name => name == lamp) else panic("that isn't a room")
  route(plan, from, seals).map(room => plan.rooms[room]).join(" ")
}

expect named_route(plans.built_in(), "gudang", 5) == "loteng teras kamar-anak lorong kebun"
expect named_route(plans.built_in(), "gudang", 0) == ""

test "the mirror starts over when it runs out of rooms" {
  plan = plans.parse(three_rooms)
  expect named_route(plan, "b", 5) == "a c a c a"
  expect named_route(plan, "a", 3) == "c b c"
}

test "the mirror is never more than four doorways from the lamp" {
  plan = plans.parse(List.filled_by(6, n => "doorway d{n} r{n} r{n + 1} closed\n").join(""))
  expect named_route(plan, "r0", 5) == "r4 r3 r2 r1 r4"
  expect named_route(plan, "r6", 5) == "r2 r3 r4 r5 r2"
}

// Tries every walk.
fn is_within(plan: Plan, from: RoomId, to: RoomId, steps: Int) -> Bool {
  from == to
    or (steps > 0
      and plan.doorways.any(
        way => way.touches(from) and is_within(plan, way.beyond(from), to, steps - 1)
      ))
}

test "on any plan it goes by the shortest walk, and each move is to another room" (seed: Int) {
  var rng = random.new(seed)
  size = rng.between(3, 10)
  var doorways = List.filled_by(size - 1 + rng.below(3), id => {
    a = if id < size - 1 { id + 1 } else { rng.between(1, size - 1) }
    "doorway d{id} r{a} r{rng.below(a)} {["archway", "open", "closed"][rng.below(3)]}\n"
  })

  rng.shuffle(edit doorways)
  plan = plans.parse(doorways.join(""))
  lamp = rng.below(size)

  var listed = List<RoomId>()
  for steps in [4, 3, 2, 1] {
    for room in 0..size {
      if is_within(plan, lamp, room, steps) and not is_within(plan, lamp, room, steps - 1) {
        listed.push(room)
      }
    }
  }

  rooms = route(plan, lamp, 5)
  expect rooms == (listed + listed + listed)[..5]
  for at in 1..5 { expect rooms[at] != rooms[at - 1] }
}
