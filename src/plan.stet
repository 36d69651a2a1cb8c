// A floor plan: its rooms, the doorways between them, and which doors are closed.
import ./names { Name }

// The lamp, the creature and the players each start in a different room.
const min_rooms = 3
const max_doorways = 2_000

pub type RoomId = Size     // A position in a Plan's rooms.
pub type DoorwayId = Size  // A position in a Plan's doorways.

// An archway has no door to close.
pub type Door = archway | open | closed

pub data Doorway { name: Name, a: RoomId, b: RoomId, door: Door }

pub fn Doorway.touches(self, room: RoomId) -> Bool { @a == room or @b == room }

// The room on the far side, for someone in a room that this doorway touches.
pub fn Doorway.beyond(self, room: RoomId) -> RoomId {
  if @a == room { @b } else { @a }
}

// These are Frozen, or each change to a house would need room for a copy of its plan. A night gets
// doorways of its own when it first moves a door.
pub type Plan {
  pub readonly rooms: Frozen<List<Name>>,
  pub readonly doorways: Frozen<List<Doorway>>,
}
  // However a plan is made, a full relay has room for each night's copy.
  claim @doorways.size <= 2_000

// The most memory that its own doorways take, which is with the longest names.
pub fn Plan.held_bytes(self) -> Int { 80 * @doorways.size }

pub fn Plan.doorways_of(self, room: RoomId) -> List<DoorwayId> {
  List<DoorwayId>.filled_by(@doorways.size, id => id).filter(id => @doorways[id].touches(room))
}

// These are the same doorways, and every door that was closed still is.
pub spec fn only_closes_doors(before: Plan, after: Plan) -> Bool {
  after.doorways.size == before.doorways.size and every at, way in before.doorways {
    later = after.doorways[at]
    later.a == way.a and later.b == way.b and (later.door is :closed or later.door == way.door)
  }
}

pub fn Plan.swing(edit self, doorway: DoorwayId, is_closed: Bool) {
  require doorway < @doorways.size and @doorways[doorway].door is not :archway
  claim if is_closed { only_closes_doors(old self, self) }

  @doorways.edit_value(ways => {
    ways[doorway].door = if is_closed { :closed } else { :open }
  })
}

pub fn Plan.with_doors_open(self) -> Plan {
  doorways =
    @doorways.map(way => if way.door is :closed { Doorway { ..way, door: :open } } else { way })
  Plan { rooms: @rooms, doorways: Frozen.of(doorways) }
}

// The two plans differ only in that this door, which was open, is now closed.
pub spec fn closes_door(before: Plan, after: Plan, doorway: DoorwayId) -> Bool {
  after.rooms == before.rooms
    and after.doorways.size == before.doorways.size
    and every at, way in before.doorways {
      if at == doorway {
        way.door is :open and after.doorways[at] == Doorway { ..way, door: :closed }
      } else {
        after.doorways[at] == way
      }
    }
}

// The plan in the form that `parse` reads, with `map` in place of `doorway`.
pub fn Plan.map_lines(self) -> Text {
  @doorways.map(way => "map {way.name} {@rooms[way.a]} {@rooms[way.b]} {way.door.name}\n").join("")
}

pub type PlanError =
  | bad_line(Int)
  | name_in_use(Int)
  | leads_nowhere(Int)
  | too_few_rooms
  | too_many_doorways
  | cut_off(Name)

PlanError is Shown {
  fn text(self) -> LogLine {
    match self {
      :bad_line(n) => "line {n} isn't `doorway NAME ROOM ROOM archway|open|closed`"
      :name_in_use(n) => "line {n} gives a doorway a name that's already in use"
      :leads_nowhere(n) => "line {n} joins a room to itself"
      :too_few_rooms => "a plan needs at least {min_rooms} rooms"
      :too_many_doorways => "a plan can have at most {max_doorways} doorways"
      :cut_off(room) => "there's no way from the first room to {room}"
    }
  }
}

const built_in_text: [u8] = embed "rumah.plan"

pub fn built_in() -> Plan {
  parse(built_in_text.utf8_lossy()) catch _ { panic("the built-in plan is valid") }
}

// Each line declares a doorway, and a room exists once a doorway names it.
pub fn parse(text: Str) -> Plan fails PlanError {
  var plan = Plan { rooms: Frozen.of([]), doorways: Frozen.of([]) }
  for index, line in text.lines() {
    (content, _) = line.cut('#')
    if not content.is_blank() { plan.add_doorway(content, index + 1) }
  }

  if plan.rooms.size < min_rooms { fail PlanError.too_few_rooms }
  if plan.first_room_cut_off() is some(room) { fail PlanError.cut_off(plan.rooms[room]) }
  plan
}

fn Plan.add_doorway(edit self, line: Str, number: Int) fails PlanError {
  bad_line = PlanError.bad_line(number)
  ["doorway", label, first, second, state] = line.words().list() else fail bad_line
  if @doorways.size >= max_doorways { fail PlanError.too_many_doorways }
  name = Name.of(label) else fail bad_line
  door = Door.from_name(state) else fail bad_line
  a = @find_or_add_room(Name.of(first) else fail bad_line)
  b = @find_or_add_room(Name.of(second) else fail bad_line)
  if a == b { fail PlanError.leads_nowhere(number) }

  // The protocol says `here` in place of a doorway, for a voice in the listener's own room.
  if name == "here" or @doorways.any(way => way.name == name) { fail PlanError.name_in_use(number) }
  @doorways.edit_value(ways => ways.push(Doorway { name, a, b, door }))
}

fn Plan.find_or_add_room(edit self, name: Name) -> RoomId {
  if @rooms.find(name) is some(room) { return room }
  @rooms.edit_value(rooms => rooms.push(name))
  @rooms.size - 1
}

fn Plan.first_room_cut_off(self) -> RoomId? {
  var reached = Set<RoomId>.of([0]), to_visit: List<RoomId> = [0]
  while to_visit.pop() is some(room) {
    for way in @doorways {
      if way.touches(room) and reached.add(way.beyond(room)) { to_visit.push(way.beyond(room)) }
    }
  }

  for room in 0..@rooms.size {
    if not reached.has(room) { return room }
  }

  none
}
