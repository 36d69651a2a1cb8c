// Where the mirror is while each of the lamp's seals remains.
import ./plan { Plan, RoomId }

// The most doorways that there may be between the lamp and the mirror.
const max_distance = 4

pub type SealCount = Int where 0 <= it <= 5

// Returns the mirror's room for each seal, in the order that they break.
pub fn route(plan: Plan, lamp: RoomId, seals: SealCount) -> List<RoomId> {
  rooms = furthest_first(plan, lamp)
  List.filled_by(seals, seal => rooms[seal % rooms.size])
}

// A closed door counts like any other doorway. Rooms that tie are in the plan's order.
fn furthest_first(plan: Plan, lamp: RoomId) -> List<RoomId> {
  var is_reached = List.filled_by(plan.rooms.size, room => room == lamp), rooms = List<RoomId>()
  for _ in 0..max_distance {
    var ring = Set<RoomId>()
    for way in plan.doorways {
      if is_reached[way.a] and not is_reached[way.b] { ring.add(way.b) }
      if is_reached[way.b] and not is_reached[way.a] { ring.add(way.a) }
    }

    for room in ring { is_reached[room] = true }
    rooms = ring.keys().sorted() + rooms
  }

  rooms
}
