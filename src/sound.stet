// How a sound travels through a floor plan.
part proofs/sound

import ./plan { Door, Doorway, DoorwayId, Plan, RoomId, only_closes_doors }

// A sound's strength in the room where it's made.
pub table Volume | loudness: Int {
  whisper        | 4
  say            | 10
  shout          | 18
}

// The strength that a sound loses on its way into the next room.
table loss(door: Door) -> Int {
  :archway or :open => 3
  :closed           => 7
}

pub type Via = here | through(DoorwayId)

// How a sound reaches one room by its clearest path.
pub data Arrival { strength: Int, via: Via }

// The rule, apart from how it's worked out: some path brings the sound to this room with at least
// this strength.
pub spec fn carries(
  plan: Plan,
  origin: RoomId,
  volume: Volume,
  room: RoomId,
  strength: Int,
) -> Bool {
  decreases volume.loudness - strength

  if strength > volume.loudness { return false }
  room == origin or any way in plan.doorways {
    way.touches(room) and carries(plan, origin, volume, way.beyond(room), strength + toll(way))
  }
}

pub spec fn toll(way: Doorway) -> Int {
  if way.door is :closed { 7 } else { 3 }
}

// This is the strength of the clearest path, and the doorway that such a path ends with.
pub spec fn is_clearest(
  plan: Plan,
  origin: RoomId,
  volume: Volume,
  room: RoomId,
  found: Arrival,
) -> Bool {
  found.strength >= 1
    and carries(plan, origin, volume, room, found.strength)
    and not carries(plan, origin, volume, room, found.strength + 1)
    and match found.via {
      :here => room == origin
      :through(doorway) => room != origin
        and plan.doorways.get(doorway) is some(way)
        and way.touches(room)
        and carries(plan, origin, volume, way.beyond(room), found.strength + toll(way))
    }
}

// Returns how the sound reaches a room, or none if the room is out of earshot. If two doorways are
// equally clear, it comes through the one that's first in the plan.
pub fn arrival(plan: Plan, origin: RoomId, volume: Volume, room: RoomId) -> Arrival? {
  claim (result is not none) == carries(plan, origin, volume, room, 1)
  claim if result is some(found) { is_clearest(plan, origin, volume, room, found) }

  if room == origin { return Arrival { strength: volume.loudness, via: :here } }
  strengths = strengths_by_room(plan, origin, volume)
  strength = strengths[room]
  proof no_path_is_clearer(plan, origin, volume, strengths, room, strength + 1)
  proof carries_less(plan, origin, volume, room, strength, 1)
  if strength == 0 { return none }
  doorway = plan.doorways.find_where(
    way => way.touches(room) and strengths[way.beyond(room)] - loss(way.door) == strength
  ) else panic("a sound that reached a room came through one of its doorways")
  Arrival { strength, via: :through(doorway) }
}

// Passes the sound through every doorway, again and again, until no room gets it any clearer.
// Sound dies within a few rooms, so that takes few passes however large the plan is.
fn strengths_by_room(plan: Plan, origin: RoomId, volume: Volume) -> List<Int> {
  claim is_reached(plan, origin, volume, result) and is_stable(plan.doorways, result)

  var strengths = List.filled(plan.rooms.size, 0)
  strengths[origin] = volume.loudness
  loop {
    // No room is ever given more than a real path brings it.
    invariant is_reached(plan, origin, volume, strengths)

    var is_settled = true
    for at, way in plan.doorways {
      invariant if is_settled { is_stable(plan.doorways[..at], strengths) }

      lost = loss(way.door)
      if strengths[way.a] - lost > strengths[way.b] {
        strengths[way.b] = strengths[way.a] - lost
        is_settled = false
      } else if strengths[way.b] - lost > strengths[way.a] {
        strengths[way.a] = strengths[way.b] - lost
        is_settled = false
      }
    }

    if is_settled { return strengths }
  }
}
