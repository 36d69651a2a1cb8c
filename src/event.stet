// What happens in a night, and the part of it that a player is told.
import ./names { Name }
import ./plan { Door, DoorwayId, RoomId }

// The truth, which players don't get to see while the night lasts.
pub type Event =
  | woke(player: Name, room: RoomId)
  | moved(player: Name, doorway: DoorwayId, to: RoomId)
  | swung(player: Name, doorway: DoorwayId, door: Door)

// What a player sees in their room.
pub data View { room: RoomId, has_lamp: Bool, others: List<Name>, doors: List<(DoorwayId, Door)> }

pub type Notice =
  | view(View)
  | came(player: Name, doorway: DoorwayId)
  | went(player: Name, doorway: DoorwayId)
  | door(doorway: DoorwayId, door: Door)

pub data Letter { to: Name, notice: Notice }

// An event, its time since the night began, and what each player was told of it.
pub data Entry { at: Duration, event: Event, letters: List<Letter> }

pub type Ending = escaped(List<Name>) | dawn | nobody_left | relay_fault
