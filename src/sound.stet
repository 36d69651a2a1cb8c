// How a sound travels through a floor plan.
import ./plan { Door, DoorwayId, Plan, RoomId }

// A sound's strength in the room where it's made.
pub table Volume | loudness: Int {
  whisper        | 4
  say            | 10
  shout          | 18
}

// The strength that a sound loses on its way into the next room.
table loss(door: Door) -> Int {
  :archway or :open => 3
  :closed           => 7
}

pub type Via = here | through(DoorwayId)

// How a sound reaches one room by its clearest path.
pub data Arrival { strength: Int, via: Via }

// Returns how the sound reaches a room, or none if the room is out of earshot. If two doorways are
// equally clear, it comes through the one that's first in the plan.
pub fn arrival(plan: Plan, origin: RoomId, volume: Volume, room: RoomId) -> Arrival? {
  if room == origin { return Arrival { strength: volume.loudness, via: :here } }
  strengths = strengths_by_room(plan, origin, volume)
  strength = strengths[room]
  if strength == 0 { return none }
  doorway = plan.doorways.find_where(
    way => way.touches(room) and strengths[way.beyond(room)] - loss(way.door) == strength
  ) else panic("a sound that reached a room came through one of its doorways")
  Arrival { strength, via: :through(doorway) }
}

// Passes the sound through every doorway, again and again, until no room gets it any clearer.
// Sound dies within a few rooms, so that takes few passes however large the plan is.
fn strengths_by_room(plan: Plan, origin: RoomId, volume: Volume) -> List<Int> {
  var strengths = List.filled(plan.rooms.size, 0)
  strengths[origin] = volume.loudness
  loop {
    var is_settled = true
    for way in plan.doorways {
      lost = loss(way.door)
      if strengths[way.a] - lost > strengths[way.b] {
        strengths[way.b] = strengths[way.a] - lost
        is_settled = false
      } else if strengths[way.b] - lost > strengths[way.a] {
        strengths[way.a] = strengths[way.b] - lost
        is_settled = false
      }
    }

    if is_settled { return strengths }
  }
}
