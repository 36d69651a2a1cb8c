// What happens in a night, and the part of it that a player is told.
import ./charm { Charm }
import ./names { Name }
import ./plan { Door, DoorwayId, RoomId }
import ./sound { Via }
import ./speech { Speech }

// Words that sound in a room, in a player's voice.
pub data Utterance { voice: Name, room: RoomId, speech: Speech }

// The truth, which players don't get to see while the night lasts.
pub type Event =
  | lit(room: RoomId)
  | woke(player: Name, room: RoomId)
  | moved(player: Name, doorway: DoorwayId, to: RoomId)
  | swung(player: Name, doorway: DoorwayId, door: Door)
  | spoke(Utterance)
  | left(player: Name)
  | creature_woke(room: RoomId)
  | creature_moved(doorway: DoorwayId, to: RoomId)
  | creature_opened(doorway: DoorwayId)
  | stole(voice: Name, words: List<Text>)
  | faked(Utterance)
  | taken(player: Name, room: RoomId)
  | mirror_hung(room: RoomId)
  | charmed(Charm)
  | faded(reader: Name)
  | unsealed(chanter: Name, old_mirror: RoomId)
  | mirror_moved(to: RoomId)
  | miscast(chanter: Name)

// How many seals a lamp has left, and where the mirror is.
pub data Seals { left: Size, mirror: RoomId }

// What a player sees in their room.
pub data View {
  room: RoomId,
  has_lamp: Bool,
  seals: Seals?,  // only at a lamp that's still sealed
  has_mirror: Bool,
  has_creature: Bool,
  others: List<Name>,
  doors: List<(DoorwayId, Door)>,
  charm: List<Text>? = none,  // only when its reader looks
}

// All that a listener gets of an utterance. A word that was lost on the way is none.
pub data Hearing { voice: Name, via: Via, words: List<Text?> }

pub type Notice =
  | view(View)
  | came(player: Name, doorway: DoorwayId)
  | went(player: Name, doorway: DoorwayId)
  | door(doorway: DoorwayId, door: Door)
  | said(Speech)
  | hear(Hearing)
  | creature_came
  | creature_went
  | taken
  | charm(words: List<Text>)
  | faded
  | seal_broke(remaining: Seals?)
  | mirror_came
  | mirror_went
  | miscast

pub data Letter { to: Name, notice: Notice }

// An event, its time since the night began, and what each player was told of it.
pub data Entry { at: Duration, event: Event, letters: List<Letter> }

pub type Ending = escaped(List<Name>) | dawn | nobody_left | replay_full | relay_fault | shutdown
