// Which stolen phrase the creature should call out, and how loudly.
import ./command
import ./phrasebook { Phrase }
import ./names { Name }
import ./plan { DoorwayId, Plan, RoomId, closes_door }
import ./sound { Volume }

// Any sooner, and the phrase would sound like an echo.
const ripening_time = 8s

// The strength that a call needs where its target stands, to be worth following.
const tempting_strength = 7

// A player who is alone.
pub data Target { name: Name, room: RoomId }

pub data Lure { phrase: Size, volume: Volume }

// The phrase and the volume are picked as if every door were open. The real doors only decide
// whether that call is worth making, since any other call could bring someone a word that they
// wouldn't have had.
pub fn choose(
  plan: Plan,
  room: RoomId,
  phrases: [Frozen<Phrase>],
  targets: [Target],
  now: Duration,
) -> Lure? {
  lure = try best_lure(plan.with_doors_open(), room, phrases, targets, now)
  voice = phrases[lure.phrase].voice
  is_tempting =
    targets.any(target => target.name != voice and tempts(plan, room, lure.volume, target))
  if is_tempting { lure } else { none }
}

// Picks the longest phrase that would tempt someone other than its speaker. It's never called from
// the room where it was spoken, or at a volume at which a player couldn't have sent it.
fn best_lure(
  plan: Plan,
  room: RoomId,
  phrases: [Frozen<Phrase>],
  targets: [Target],
  now: Duration,
) -> Lure? {
  var lures = List<Lure>()
  for target in targets {
    volume = volume_to_tempt(plan, room, target) else continue
    for at, phrase in phrases {
      is_ripe = now - phrase.stolen_at >= ripening_time
      is_believable = phrase.voice != target.name
        and phrase.spoken_in != room
        and command.fits_in_a_line(volume, phrase.words)
      if is_ripe and is_believable { lures.push(Lure { phrase: at, volume }) }
    }
  }

  lures.max_by(lure => phrases[lure.phrase].words.size)
}

// The quietest volume that will do.
fn volume_to_tempt(plan: Plan, room: RoomId, target: Target) -> Volume? {
  Volume.all.first_where(volume => tempts(plan, room, volume, target))
}

fn tempts(plan: Plan, room: RoomId, volume: Volume, target: Target) -> Bool {
  claim result == sound.carries(plan, room, volume, target.room, tempting_strength)

  proof if sound.arrival(plan, room, volume, target.room) is some(found) {
    sound.carries_less(plan, room, volume, target.room, found.strength, tempting_strength)
    sound.carries_less(plan, room, volume, target.room, tempting_strength, found.strength + 1)
  }

  sound.arrival(plan, room, volume, target.room) is some(arrival)
    and arrival.strength >= tempting_strength
}

// A call that's made with the door closed is the very call that would be made with it open.
pub proof fn closing_a_door_changes_no_call(
  before: Plan,
  after: Plan,
  doorway: DoorwayId,
  room: RoomId,
  phrases: [Frozen<Phrase>],
  targets: [Target],
  now: Duration,
) {
  require closes_door(before, after, doorway)
  claim if choose(before, room, phrases, targets, now) returns first
      and choose(after, room, phrases, targets, now) is some(lure) {
    first == lure
  }

  // The phrase and the volume are picked on this plan, which the door makes no difference to.
  prove before.with_doors_open() == after.with_doors_open()
  prove every target in targets {
    every volume: Volume {
      if sound.carries(after, room, volume, target.room, tempting_strength) {
        sound.carries(before, room, volume, target.room, tempting_strength)
      }
    }
  } by {
    // The quieter volumes tempt nobody beyond the next room, which the prover sees by itself.
    sound.closed_doors_carry_no_more(before, after, room, :shout, target.room, tempting_strength)
  }
}
