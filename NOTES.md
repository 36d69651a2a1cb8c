# Notes

## Rules that must always hold
1. While the night lasts, I never receive a word from a voice that's out of my earshot. A charm's words reach nobody but its reader, not even the creature, except through a voice in their earshot.
2. Closing a door never makes speech clearer for anyone, whether the voice is a friend's or the creature's.
3. I hear a voice by its clearest path, and I'm told only which doorway it came through.
4. The creature repeats only words that it actually heard.
5. While the night lasts, I can't tell the creature's messages from my friends'.
6. The final replay shows every message that was the creature's, and blames it for no other, however the night ends.
7. However slowly other people read, my commands aren't refused and my night isn't cut short for it. And while we all keep to the relay's limits and read promptly, nothing that's done in other houses gets my commands in a night refused, or costs me my connection or my replay.
8. Unless I was sent the call that it's waiting on, I have four seconds to flee from the moment that I'm alone with the creature. They run on the relay's clock, even while my own lines are slowed or I'm still reading the last replay.
9. Nobody escapes while a seal remains, and a seal breaks only when a player at the lamp chants the live charm, once for each charm.
10. While two or more of us are in the night, a charm is alive only as long as its reader stays alone with the mirror.
11. A recalled line has no word that I didn't catch at the time. Recalling changes nothing in the night, and nobody else is sent anything for it.
12. A refused line changes nothing in the night, unless it closes my connection, and its refusal comes after my lines for all that happened before it.

## Other rules
### Speech
- A word is whatever lies between spaces, and is heard whole or not at all. A line with a control character in a word is refused.
- Everyone in earshot gets a `hear` line, even if it's only `...`. A run of lost words is one `...`.
- A listener who is further off hears only some of the words that a nearer one hears.
- If two doorways are equally clear, the one that's first in the plan is named.
- Nobody can speak between nights. Steps and doors make no sound that the creature hears.
- What I heard in a player's voice can still be recalled after they're taken.

### The creature
- It acts every 4 to 7 seconds. It heads for the last voice that it heard, while that would still be in earshot, and otherwise wanders. Opening a door costs it a turn.
- It never takes a player who has company, and the others aren't told when it takes one.
- It keeps its last 16 phrases, with their gaps closed up, and uses each once. It keeps the voices of the players that it has taken, and forgets those who leave.
- A phrase has to be 8 seconds old, and is never called from the room where it was spoken. It's never shouted if it's too long for a player's `shout` line.
- It calls only from an empty room, and only when a player who is alone would on average hear most of the words. Others in earshot hear it too, apart from anyone in the same room as the voice's owner.
- It picks a call's phrase and volume as if every door were open, even those that were closed at nightfall. If closed doors would keep that call from tempting anyone, it moves on, and tries no louder call or other phrase on that turn. Doors can still change what it overhears and where it walks, and so its later calls.
- After a call it waits for 12 seconds. A player who walks in during that time is taken at once if they were sent a `hear` line for that call, even one of just `...`, unless they left a friend in the room behind them. Anyone's walking in ends the wait.

### Seals and charms
- A player who has been taken or has quit is no longer in the night, and doesn't have to reach the lamp. The creature doesn't count as company at the mirror.
- An ambush is part of the step into it. So a reader who walks out into one gets `taken` and no `faded`, and the replay has `moved`, `taken` and then `faded`.
- A charm's fate may hint at who is real, and rule 5 allows that. A shout that's followed by `faded` or `mirror gone` was a real chant, and a reader who walks out with no `faded` is the last one left.
- Only `look` repeats a `charm` line. The rooms that the last player carries one through don't, and coming back to the mirror brings no new one.
- A charm that's spent, or still alive when the night ends, has no `faded` in the replay.
- The last seal takes the mirror away, with `mirror gone` for anyone in its room and no `mirror` line in the replay.
- A chant away from the lamp is refused with `not_at_lamp` even if no seal remains, as with `--seals 0`.

### Houses
- A plan needs three rooms, all joined up. Players wake in the same room only if it has too few.
- A player whose connection drops waits for the next night. The party can `start` that even while one of them is still reading the replay.
- The relay holds 250 houses. One closes when its last player leaves, or with no night running, 15 minutes after the later of its last join and its last night's end. Nothing else restarts that count.
- An idle house is free at once. Its members get the rest of any replay that they're reading, then `error idle`, and are disconnected.
- Nobody is shown as leaving because of a shutdown.

### Connections
- After a burst of 20 lines, a client is slowed to 4 a second. A line counts once more for each 64 bytes in it, but one that's too long counts just once. Its lines are handled in order, so a step waits behind its own slowed lines. What it's sent isn't held up.
- A connection is closed if its first line isn't a `join` that succeeds, if it's silent for a minute before joining or partway through a line, if it falls 2,000 messages or 16 MiB behind, or if it seems to read nothing for a minute while the relay waits to send. There's no other deadline for reading while there's room.

### Memory
A night ends early with `replay_full` once its replay reaches 4 MiB, so that no replay leaves anything out. The other limits are shares of the relay's memory:

| When | Then |
|-|-|
| The replays together pass a sixth | The night with the largest replay ends with `replay_full`. |
| The nights together need over two fifths | The night that holds the most ends with `replay_full`. This counts their replays, what can be recalled, the creature's phrases, a copy of the plan's doorways for each, and what it would take to end the largest. So a relay of 30 MiB or less has no room for a replay of 4 MiB. |
| The relay passes 65%, counting what it would take to end the largest night | The connections that are furthest behind are reset, with no `error` line, until there's room again. Those players leave as if they had quit. How far behind one is goes by the bytes that wait for it, times how long its current write has taken. One whose write has taken under two seconds isn't behind. |
| The relay reaches 70% | Joining, starting, speaking, chanting and closing a door are refused with `server_full`. No other command is. |
| The relay reaches about 75% | A night ends with `relay_fault` at the next thing that happens in it, such as a step or a player leaving. |
