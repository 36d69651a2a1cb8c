// Why `arrival` finds the clearest path, and why closing a door can't help a sound.
part of sound

// Each room's strength is 0, or comes from a real path.
spec fn is_reached(plan: Plan, origin: RoomId, volume: Volume, strengths: [Int]) -> Bool {
  origin < strengths.size
    and strengths[origin] == volume.loudness
    and every room in 0..strengths.size {
      0 <= strengths[room] <= volume.loudness
        and (strengths[room] == 0 or carries(plan, origin, volume, room, strengths[room]))
    }
}

// None of these doorways could make either of its rooms any clearer.
spec fn is_stable(doorways: [Doorway], strengths: [Int]) -> Bool {
  every way in doorways {
    way.a < strengths.size
      and way.b < strengths.size
      and strengths[way.a] - toll(way) <= strengths[way.b]
      and strengths[way.b] - toll(way) <= strengths[way.a]
  }
}

proof fn no_path_is_clearer(
  plan: Plan,
  origin: RoomId,
  volume: Volume,
  strengths: [Int],
  room: RoomId,
  strength: Int,
) {
  require is_stable(plan.doorways, strengths), room < strengths.size
  require origin < strengths.size and strengths[origin] == volume.loudness
  claim if carries(plan, origin, volume, room, strength) { strength <= strengths[room] }
  decreases volume.loudness - strength

  if last_step(plan, origin, volume, room, strength) is some(way) {
    no_path_is_clearer(plan, origin, volume, strengths, way.beyond(room), strength + toll(way))
  }
}

pub proof fn carries_less(
  plan: Plan,
  origin: RoomId,
  volume: Volume,
  room: RoomId,
  more: Int,
  less: Int,
) {
  claim if less <= more and carries(plan, origin, volume, room, more) {
    carries(plan, origin, volume, room, less)
  }

  decreases volume.loudness - more

  if last_step(plan, origin, volume, room, more) is some(way) {
    carries_less(plan, origin, volume, way.beyond(room), more + toll(way), less + toll(way))
  }
}

pub proof fn closed_doors_carry_no_more(
  before: Plan,
  after: Plan,
  origin: RoomId,
  volume: Volume,
  room: RoomId,
  strength: Int,
) {
  require only_closes_doors(before, after)
  claim if carries(after, origin, volume, room, strength) {
    carries(before, origin, volume, room, strength)
  }

  decreases volume.loudness - strength

  if last_step(after, origin, volume, room, strength) is some(way) {
    closed_doors_carry_no_more(
      before,
      after,
      origin,
      volume,
      way.beyond(room),
      strength + toll(way),
    )
    if after.doorways.find(way) is some(at) {
      carries_less(
        before,
        origin,
        volume,
        way.beyond(room),
        strength + toll(way),
        strength + toll(before.doorways[at]),
      )
    }
  }
}

// The doorway that ends a path, if there is one.
spec fn last_step(
  plan: Plan,
  origin: RoomId,
  volume: Volume,
  room: RoomId,
  strength: Int,
) -> Doorway? {
  if strength > volume.loudness { return none }
  plan.doorways.first_where(
    way => way.touches(room)
      and carries(plan, origin, volume, way.beyond(room), strength + toll(way))
  )
}
