// Which stolen phrase the creature should call out, and how loudly.
import ./memory { Phrase }
import ./names { Name }
import ./plan { Plan, RoomId }
import ./sound { Volume }

// Any sooner, and the phrase would sound like an echo.
const ripening_time = 8s

// The strength that a call needs where its target stands, to be worth following.
const tempting_strength = 7

// A player who is alone.
pub data Target { name: Name, room: RoomId }

pub data Lure { phrase: Size, volume: Volume }

// Picks the longest phrase that would tempt someone other than its speaker. It's never called from
// the room where it was spoken.
pub fn choose(
  plan: Plan,
  room: RoomId,
  phrases: [Phrase],
  targets: [Target],
  now: Duration,
) -> Lure? {
  var lures = List<Lure>()
  for target in targets {
    volume = volume_to_tempt(plan, room, target) else continue
    for at, phrase in phrases {
      is_ripe = now - phrase.stolen_at >= ripening_time
      if is_ripe and phrase.voice != target.name and phrase.spoken_in != room {
        lures.push(Lure { phrase: at, volume })
      }
    }
  }

  lures.max_by(lure => phrases[lure.phrase].words.size)
}

// The quietest volume that will do.
fn volume_to_tempt(plan: Plan, room: RoomId, target: Target) -> Volume? {
  Volume.all.first_where(
    volume => sound.arrival(plan, room, volume, target.room) is some(arrival)
      and arrival.strength >= tempting_strength
  )
}
