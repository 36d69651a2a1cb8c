// Where the creature is, and where it goes next.
import random { Rng }
import ./names { Name }
import ./plan { DoorwayId, Plan, RoomId }
import ./sound { Volume }

// The time between its turns is drawn from this range, so that there's no beat to give it away.
pub const shortest_pause = 4s
const longest_pause = 7s

// How long it keeps still after a call, for someone to come.
const patience = 12s

// The last sound that it heard.
data Trail { origin: RoomId, volume: Volume }

pub type Creature {
  pub readonly room: RoomId,
  pub readonly next_turn: Duration,
  pub readonly may_call: Bool = true,   // It calls only once from a room, and then has to move on.
  pub readonly lured: List<Name> = [],  // those who heard its latest call
  waits_until: Duration = 0s,
  came_by: DoorwayId? = none,
  trail: Trail? = none,
  rng: Rng,  // its own, so that speech that it doesn't hear can't change its choices
}

pub fn Creature.new(room: RoomId, seed: Int) -> Creature {
  var rng = random.stream(seed, 1)
  Creature { room, next_turn: pause(edit rng), rng }
}

pub fn Creature.begin_turn(edit self, now: Duration) { @next_turn = now + pause(edit @rng) }

pub fn Creature.follow(edit self, origin: RoomId, volume: Volume) {
  @trail = Trail { origin, volume }
}

// It goes back along the path that the last sound would take now, so closing doors can throw it
// off. With no trail it wanders, and turns back only at a dead end.
pub fn Creature.choose_doorway(edit self, plan: Plan) -> DoorwayId {
  if @trail is some(trail)
      and sound.arrival(plan, trail.origin, trail.volume, @room)?.via is some(:through(doorway)) {
    return doorway
  }

  @trail = none
  onward = plan.doorways_of(@room).filter(doorway => @came_by != doorway)
  @rng.choice(onward) else @came_by else panic("every room has a doorway")
}

pub fn Creature.go(edit self, plan: Plan, doorway: DoorwayId) {
  @room = plan.doorways[doorway].beyond(@room)
  @came_by = doorway
  @may_call = true
}

pub fn Creature.lie_in_wait(edit self, now: Duration, take lured: List<Name>) {
  @may_call = false
  @lured = lured
  @waits_until = now + patience
}

pub fn Creature.stop_waiting(edit self) { @waits_until = 0s }

pub fn Creature.is_waiting(self, now: Duration) -> Bool { now < @waits_until }

fn pause(edit rng: Rng) -> Duration {
  Duration.from_ms(rng.between(shortest_pause.ms(), longest_pause.ms()))
}
