# Voices Through the House

This is the server, or *relay*, for a haunted house game in which talking is the risky part. Two to eight players wake in different rooms, and escape if they break the lamp's seals and all gather there before dawn. Each seal takes a charm, which is read in one room and chanted in another. Their speech loses words in every room and door that it passes. A creature listens too. It follows sounds, takes players who are alone, and calls out the words that it has stolen in a friend's name. Only the replay at the end says which voices were real.

**A whisper is private only while the night lasts.** The whole party gets the same replay, and reads every whisper in it, even one that nobody overheard.

Players send and receive lines of UTF-8 over plain TCP, so a client such as `nc` will do.

## Your first nights
Build the relay first. This writes it to tmp/main.

    stet build

### Watch two players escape
Paste this into bash. It starts a relay with one seal, plays both ayu and budi, and after seven seconds prints all that budi was sent. The seed makes the night the same every time.

```bash
tmp/main --listen 127.0.0.1:7000 --seed 4 --seals 1 &
sleep 1
exec 3<>/dev/tcp/127.0.0.1/7000 4<>/dev/tcp/127.0.0.1/7000
ayu() { printf '%s\n' "$@" >&3; sleep 0.5; }
budi() { printf '%s\n' "$@" >&4; sleep 0.5; }

ayu 'join rumah ayu'
budi 'join rumah budi' 'start'
ayu 'go attic-hatch'
budi 'go front-door' 'open teak-door' 'go teak-door' 'go low-door' 'open iron-door'
for n in 1 2 3 4; do ayu 'shout ular ikan mata besi'; done
budi 'recall ayu' 'chant ular ikan mata besi'
ayu 'go attic-hatch' 'go dark-arch' 'go carved-arch' 'go teak-door' 'go low-door'
budi 'quit'
cat <&4
kill $!
```

ayu climbs to the mirror in loteng, where she alone is sent `charm ular ikan mata besi`. budi walks to the lamp, and opens a door to hear better. None of her four shouts reaches him whole, so he pieces them together with `recall`, and chants the charm. That breaks the seal, and they escape as soon as she joins him. This is the middle of what's printed, though your times may differ a little:

    lamp
    seals 1 loteng
    door iron-door open
    hear ayu iron-door ular ... besi
    hear ayu iron-door ular ... mata besi
    hear ayu iron-door ... mata besi
    hear ayu iron-door ... ikan mata ...
    recall 1.5 ayu iron-door ular ... besi
    recall 2.0 ayu iron-door ular ... mata besi
    recall 2.5 ayu iron-door ... mata besi
    recall 3.0 ayu iron-door ... ikan mata ...
    recall done
    said shout ular ikan mata besi
    seals 0
    came ayu low-door
    end escaped ayu budi

### Follow a stolen voice
Play this night by hand, in three terminals. Run the relay in the first:

    tmp/main --listen 127.0.0.1:7000 --seed 4

1. Run `nc 127.0.0.1 7000` in each of the other two. Type `join rumah ayu` in one, and after that `join rumah budi` in the other.
2. Paste these two lines together into ayu's terminal:

       start
       shout budi aku di sini cepat ikuti suaraku jangan takut

3. Watch budi's terminal. He hears her at once, and 11 seconds later he hears her again. The second call is clearer, as if she had come closer:

       hear ayu front-door budi aku di sini cepat ikuti suaraku ... takut
       hear ayu front-door budi aku di sini cepat ikuti suaraku jangan takut

4. Within 12 seconds of that second call, have budi follow it with `go front-door` and then `go carved-arch`. His view of the second room ends with:

       creature here
       taken

5. Wait about 15 seconds, until the creature has found ayu too. That ends the night, and these lines of the replay show whose voice he followed:

       replay 10.7 faked ayu ruang-makan shout budi aku di sini cepat ikuti suaraku jangan takut
       replay 10.7 fooled budi front-door budi aku di sini cepat ikuti suaraku jangan takut

Either player can now `start` another night. For a real game, leave out `--seed`, listen on an address that your friends can reach, and have everyone join the same house. Use `map` and `look` to find your way.

## The rules
### Breaking the seals
While seals remain, one room has a mirror, and the lamp says which. Whoever is alone with the mirror reads a charm of four words. It dies if they leave, are joined, are taken or quit, so they have to call it across the house to someone who can chant it at the lamp. That spends the charm and breaks one seal, and the next charm is read in another room.

- A chant has to be exactly the live charm's words, in order, in any capitals. Anything else is a `miscast`, which kills the charm. A reader who's still alone with the mirror gets a new one.
- A chant is a shout, so the creature follows it and steals it. It may call out a charm, alive or dead, but neither its calls nor ordinary speech can break a seal or kill a charm.
- The last player left in a night can carry a charm to the lamp.
- The mirror's rooms are those one to four doorways from the lamp by the shortest walk, whether doors are closed or not. It takes the furthest first, with ties in the order that the plan first names them, and starts over if they run out.

### How sound travels
A whisper starts with a strength of 4, speech with 10 and a shout with 18. A sound loses 3 through an archway or an open door, and 7 through a closed one. It takes the path that loses least, and a room that it reaches with nothing left is out of earshot. Each point of strength carries a tenth of the words, or a quarter of a whisper's. Lost words become `...`. The creature's calls lose words in the same way, so one may be only `...`.

## The protocol
A name is 1 to 32 lower-case letters, digits or hyphens. A line is at most 512 bytes, without its line break. Once you've joined, one of 513 to 4,096 bytes gets `error line_too_long`, none of it is acted on, and you play on. A longer one gets that error and closes the connection, and so does a first line of over 512.

| A client sends | To |
|-|-|
| `join HOUSE NAME` | Join a party. This has to come first, and opens the house if it's new |
| `start` | Begin a night for everyone in the house |
| `whisper WORDS`, `say WORDS`, `shout WORDS` | Speak |
| `chant WORDS` | Shout a charm at the lamp. It's refused elsewhere with `not_at_lamp`, and at an unsealed lamp with `no_seals` |
| `go DOORWAY`, `open DOORWAY`, `close DOORWAY` | Use a doorway of this room |
| `look` | See the room again, and then your `charm` if it's alive |
| `recall NAME` | List the last five things that you heard in NAME's voice in this night, even if they've quit. It makes no sound, and is refused when `look` would be |
| `map` | List the plan, with its doors as they are at nightfall |
| `quit` | Leave |

| The relay sends | When |
|-|-|
| `party NAME…` | Someone joins or leaves |
| `map DOORWAY ROOM ROOM STATE` | You asked. A STATE is `archway`, `open` or `closed` |
| `night SECONDS` | A night begins |
| `room ROOM` | You wake, move or look. `doorway DOORWAY STATE ROOM` follows for each way out, and then `lamp`, `seals LEFT ROOM`, `mirror`, `with NAME…` and `creature here` if they apply |
| `came NAME DOORWAY`, `went NAME DOORWAY` | Someone enters or leaves your room |
| `door DOORWAY STATE` | One of your room's doors is moved, from either side |
| `said VOLUME WORDS` | You spoke |
| `hear NAME DOORWAY WORDS` | A voice reaches you. DOORWAY is `here` if it's in your room |
| `recall SECONDS NAME DOORWAY WORDS` | You asked. Each is a `hear` line as it reached you, with its time as in the replay. They come oldest first, and then `recall done`. The creature's calls are among them, count toward the five, and look the same |
| `charm WORD WORD WORD WORD` | You're alone with the mirror, and no charm was alive |
| `faded` | Your charm has died |
| `seals LEFT ROOM`, `seals 0` | You're at the lamp as a seal breaks. ROOM now has the mirror |
| `miscast` | You're at the lamp as a chant fails, whether or not a charm was alive |
| `mirror`, `mirror gone` | The mirror comes to your room, or leaves it |
| `creature here`, `creature gone` | From the moment that you're alone with it, you have at least four seconds to leave. That's by the relay's clock, even if your step waits behind your own slowed lines, or you're still reading the last replay. But if it's lying in wait after a call that you were sent, it takes you as you walk in alone |
| `taken` | It has you. You hear nothing more until the night ends |
| `end escaped NAME…`, `end dawn`, `end nobody_left` | The night is over. Rarely, it's `end replay_full`, `end relay_fault` or `end shutdown` |
| `replay SECONDS EVENT` | After `end`, for each event in order, and then `replay done` |
| `error CODE REASON` | A line was refused, or the relay is closing your connection, as with `error idle`. A refusal comes after your lines for all that happened before it. [src/refusal.stet](src/refusal.stet) has the codes |

A replay's events are `lamp ROOM`, `woke NAME ROOM`, `moved NAME ROOM`, `door NAME DOORWAY STATE`, `left NAME` and `spoke NAME ROOM VOLUME WORDS`, which is followed by `heard LISTENER DOORWAY WORDS` for each listener. The creature's are `creature ROOM`, `forced DOORWAY`, `stole NAME WORDS`, `taken NAME ROOM` and `faked NAME ROOM VOLUME WORDS`, which is followed by `fooled LISTENER DOORWAY WORDS`. Seals add `mirror ROOM`, `charm NAME WORDS` and `faded NAME`. A chant is shown as a shout, and then `unsealed NAME` or `miscast NAME`.

## Running a relay for others
The relay keeps everything in memory, and takes these options:

| Option | |
|-|-|
| `--listen HOST:PORT` | Where players connect |
| `--plan FILE` | A floor plan of your own, with at most 2,000 doorways. [src/rumah.plan](src/rumah.plan) is the built-in one, and shows the format |
| `--night 10m` | How long it is until dawn |
| `--seals 3` | How many seals the lamp begins each night with, from 0 to 5 |
| `--seed N` | Starts every night the same way, and with the same charms in the same order. Leave it out for real games |

**Memory.** Give the relay 1 GiB to hold all 2,000 players. It goes by `STET_MEMORY`, as in `STET_MEMORY=1G`, or else by the container's or the machine's memory, and lets in about 170 players for each 64 MiB. If nights need more room than they have, the largest ends early with `end replay_full` and its whole replay, whatever its players have been doing. [NOTES.md](NOTES.md#memory) gives each limit in order.

**Slow readers.** While there's room, it's safe for a player on a poor link to read 10,000 bytes a second. A slower reader may be dropped, since the relay can't tell very slow reading from none. When there's no room, those who are furthest behind are disconnected, so that nobody else is refused or loses a night.

**Stopping.** On SIGTERM, each running night ends with `end shutdown` and its replay, and then everyone gets `error shutting_down`. The relay exits with 0 within ten seconds, so a client that's slow to read may lose the rest of its replay. It exits with 2 for a bad option or plan, and with 1 if it can't listen.

**Strangers.** There are no accounts, so anyone who knows a house's name may join it between nights. An idle house closes after 15 minutes, but anyone can keep one open by playing in it. So a relay that's open to strangers needs its own guard against someone who holds houses on purpose.

**Shared addresses.** A venue's players can share one address, though once the relay is three quarters full, a public address that holds half of its places gets no more. That limit is approximate, it doesn't apply to a private network, and it hasn't been tested here.

## What's proved, and what's only tested
A promise that's **proved** holds on any floor plan, whatever the players do. One that's **only tested** has held in the cases that were tried. It isn't proved that the relay never hits an internal fault, but a change that hits one is undone.

### Sound
**Proved:**
- A listener gets a word exactly when some path carries it to their room, and no player in earshot misses a friend's voice. The doorway that they're told is the end of a clearest path.
- Closing doors never lets anyone hear a word of a line that they'd have missed with those doors open.

**Only tested:**
- Each volume starts with the strength that's given above, and each strength carries its share of the words.

### The creature
**Proved:**
- It hears just what a player in its room would. Each thing that it says is exactly the words that it heard of one line, in that speaker's name.
- On any one of its turns, closing a door brings no player a word that they wouldn't have had with it open. That covers its choice of phrase and volume, and whether it calls at all.
- On a turn when it calls, a player is told just what they'd be told if their friend stood in the creature's room and said those words, and then sees the same room. The friend and anyone standing with them hear no word of it. This covers only that turn, since walking into the room or asking the friend can still give the creature away.
- A step gets a player taken at once only if the creature is still waiting, and they were sent a `hear` line for its latest call.
- From dawn on, it takes nobody.

**Only tested:**
- A player who isn't ambushed has four seconds to flee.
- Refusals, replies to later commands and timing don't give a fake away.
- Each call is a line that the friend could have sent.
- It hunts as NOTES.md says, which includes when it calls and how loudly.

### Seals, rooms and escape
**Proved:**
- The party escapes exactly when no seal remains and everyone who is left is at the lamp before dawn.
- A night begins with the number of seals that it's given. One breaks exactly when a player at the lamp chants the live charm. No charm is spent twice or comes back to life, and each one that dies is recorded.
- While the night lasts, only its reader is sent a `charm` line. The creature learns words only from speech and chants in its earshot.
- After each thing that a player or the creature does, a live charm's reader is alone with the mirror, or is the last player. If none is alive, nobody is alone with the mirror.
- Unless it's refused, a chant is heard just as a shout of its words would be, by the players and by the creature.
- Ordinary speech, doors and refused commands leave the charm as it was. So does any turn of the creature's on which it takes nobody.

**Only tested:**
- The mirror visits the right rooms, and a charm is four different words.
- A miscast kills the charm, and the last player can carry one.
- The right players are sent `seals`, `mirror`, `miscast` and `faded`.
- A seed gives the same starting rooms, creature and lost words with any number of seals.
- Players walk, move doors and see their rooms as the protocol says.
- Dawn comes when `--night` says.

### Recalls and the replay
**Proved:**
- A `recall` gets exactly the last five `hear` lines that the player was sent in that voice in this night, or all of them if there are fewer. They come oldest first, each with the time that the replay gives it, whether the voice was a friend's or a fake. So none has a word that the player didn't catch.
- A `recall` changes nothing in the house but what the asker is sent. The house refuses it just when it would refuse a `look`, with the same error.
- Every voice that a player hears is recorded as either a friend's or a fake. Nothing that a player does is recorded as a fake, and nothing that the creature does as a player's speech.
- The replay has every recorded event of that night in order, and no other.
- Each fake, and nothing else, is written as `faked`, with a `fooled` line for each player who got it.
- The replay is sent only as the night ends, and then to everyone who is still connected to the house.

**Only tested:**
- Steps, doors and players being taken are all recorded.
- The times in a replay or a recall are when things really happened.
- No word can hold a line break, and so forge a line of the replay.

### Connections
A player's *outbox* holds the lines that are waiting to be sent to them. The proofs stop where bytes are handed to the connection.

**Proved:**
- An outbox gets just these, in order: what the night tells that player, the answers to their `look` and `recall`, the `party` and `night` lines, the ending with its replay, and the error that closes the house. [src/protocol.stet](src/protocol.stet) gives the bytes. An outbox loses nothing unless it overflows.
- A connection plays as the player that it joined as. It's sent only that player's outbox, and refusals and the map.
- When a joined player's line is refused, they're first sent all that was in their outbox, so the refusal never overtakes the news that explains it.
- A line of over 512 bytes is never read as a command.

**Only tested:**
- Each command is read rightly and reaches the player's house, and no refused line changes the night.
- After a line of 513 to 4,096 bytes, the player plays on, and it counts once for their pace.
- A waiting connection is woken and sends what it has, even while its player is being slowed.
- A closed connection frees its seat.
- The timer moves each night along and closes idle houses, and SIGTERM closes them all.

### Memory and other houses
**Proved:**
- A change to one house leaves every other as it was. Houses do share memory, so a night can still end early to make room for the rest.
- A `go`, an `open`, a `look` or a `recall` is never refused with `server_full`.
- No plan has over 2,000 doorways.

**Only tested:**
- The relay holds 2,000 players, and one that's full can play on a plan of 2,000 doorways.
- When nights need room, the largest is the one to end. Nobody else is refused or loses a replay, and a quiet house plays on beside busy ones.
- Slow readers are closed before anyone else pays for them, starting with those who are furthest behind. While there's room, one who reads 10,000 bytes a second gets a whole replay.
- In a simulated shortage, the right commands are refused, and a `go` or an `open` is either handled or ends the night with `end relay_fault`.

Nothing is promised if memory runs out altogether. Connections are then dropped, and a dropped player's name may stay taken until the relay restarts.

### Running the checks
`stet prove --thorough` checks the proofs, and `stet test --thorough --scripts` runs the tests, apart from those in slow/. These are the widest:

| Test | What it does |
|-|-|
| src/audit.tests | It plays random nights on random plans, both directly and over the wire in several houses at once. It holds each replay against what the players really did and an independent model of sound, checks how long each player had to flee, and compares every line that each was sent |
| src/scenes/twins.tests | It plays one night with a fake call and then with a real one, and compares all that the listener is sent, second by second |
| test/two_thousand_players.stet | It fills every house of the built relay |
| test/recall.stet | It has a full house recall the longest lines |
| test/busy_nights.stet | It tries 40 ways of filling a relay, on real memory but with no connections |
| test/flood.stet, test/large_plan.stet, test/slow_readers.stet | They fill the built relay in 64 MiB, with everyone shouting, with the largest plan and with slow readers |
| slow/walking.stet | It has everyone walk all night, in 64 MiB |
| slow/poor_link.stet | It reads a 1 MB replay at 10,000 bytes a second |
