# Reviews

## 2027-01-08, at 3c6ce63
**No bug found.** All of this was tried on the built relay:
- 717 random nights on 12 random plans, with 2 to 8 players acting at once, held against a separate model of the rules. That covered earshot, doorways, lost words, charms, 1,729 fakes, 1,490 players taken and 45,103 recalls.
- `recall` after a quit, between nights, in a second night, of oneself, with bad names and of a player named `done`.
- Lines of 512 and 513 bytes, CR LF, emoji, a spoken `...`, bad UTF-8, half a line, and a line typed over 80 seconds. The extremes of `--night` and `--seed`.
- A stranger joining during a night, the minute's timeouts, a house left idle for 15 minutes, and 6,000 houses opened and closed, which left memory level.
- 2,000 players in 1 GiB and 160 in 64 MiB, shouting 510-byte lines and recalling for 280 seconds, with slow readers in every house, and then SIGTERM. No prompt reader got `server_full` or `relay_fault`, was dropped or lost a replay.

### For the owner to decide
README.md or NOTES.md allows each of these, but each could hurt a player.

1. **Should a step wait behind my own slowed lines?** With `--seed 4`, ayu and then budi join, and budi starts. ayu sends `go dark-arch` and `go bead-curtain`, and sees `creature here`. She at once sends five 512-byte whispers and `go bead-curtain`. She's taken at 5.5 seconds, though she sent the step over five seconds earlier. With four whispers she gets away. Rule 8 promises four seconds to flee, and doesn't mention the pace.
2. **Should a night start while someone is still reading the last replay?** With `--seed 1 --night 30s` and eight players, the sixth to join reads 10,000 bytes a second. The others shout 500 bytes every two seconds, and one sends `start` at dawn. The slow reader is taken 26.3 seconds into that night, before the 327 KB replay has ended and `night` has reached them. Rule 8 doesn't mention this either.
3. **Should a line that's too long cost the whole night?** `say` with a word of 509 letters gets `error line_too_long`, and the connection is closed. That player can't rejoin the night, and never gets its replay. Any other bad line in a night is only refused.
4. **Should a fake push a real line out of `recall`?** This is the open question in NOTES.md. In README.md's first example, ayu follows her shout with `shout ini bagian 2`, and so on up to 5. After the call at 10.7 seconds, budi's `recall ayu` has lost her first shout, and ends with the fake. The creature reused that shout, so her first piece now looks like her last.
5. **Should a plan that's too large for memory be refused at startup?** With `STET_MEMORY=64M` and a grid of 85 by 85 rooms, 33 houses of two were let in and sent `start`. Everyone then sent `recall budi` and `look`, and all 66 were dropped with no error or replay. At 70 by 70, one of 98 was dropped. A grid of 32 by 32 served 2,000 players in 1 GiB, so a real house is unlikely to meet this.

## 2027-01-08, at b32cebd
**Three bugs found,** of which the last is small. This review looked where the one above didn't, all on the built relay:
- Whole nights of walking, at one to four steps a second, with many houses reaching dawn together.
- 253-word shouts in 16 MiB, 64 MiB and 1 GiB, about 3,500 one-second nights across 21 houses, and 2,000 players at close to full pace, whose slowest answer took 0.55 seconds.
- A 4 MiB replay read at 300 to 20,000 bytes a second. SIGINT, a second SIGTERM, and a shutdown while slow readers keep sending.
- 480 strangers at a full relay, who joined, kept silent or sent half a line. No player lost their place.
- Eight players sending `start` at once, 3,000 quits and rejoins, half-closed connections, and speech that looks like HTTP or the relay's own lines, or is in Javanese script.
- Plans with a byte-order mark, CR LF or Latin-1, and ones that are cut short, doubled, missing, linked or piped in.

### Bugs
The first two share this load, in which everyone reads promptly. Run the relay with `STET_MEMORY=64M`, for which README.md allows about 170 players. Fill 21 houses with ayu, budi, citra, dewi, eko, fitri, gita and hadi, and start them all at once. Every 255 ms, each player sends `go` for the first doorway of their room that isn't closed. Nobody speaks. The *small plan* is `doorway x a b archway`, `doorway y b c archway`.

1. **After a long night of walking, players are dropped at dawn and lose the replay.**
   - Input: that load, with `--night 540s` on the built-in plan.
   - Right answer: everyone gets an `end` line and the whole replay, by rule 6. If the replays need room, the largest ends early with `replay_full`. README.md does allow drops "if memory runs out altogether", but here the players, their pace and the replays were all within the relay's own limits.
   - What it did: 48 of the 168 were disconnected at dawn, with no `end` line or replay. Another 26 got `end relay_fault`.
   - It repeats. On the small plan, with nights of 510 to 600 seconds, six runs of seven dropped 10 to 69 players. `--night 560s` did so both times. On the built-in plan, a step every 500 ms with `--night 18m` dropped 14.
   - Try it on a quiet machine. With the processor overloaded nobody was dropped, but 40 to 168 players got `end relay_fault`. Neither happened at about a step a second with `--night 30m`, or to 2,000 players in 1 GiB with `--night 13m`.
2. **Other houses' walking stops a quiet house from speaking.**
   - Input: that load on the small plan, with the usual ten-minute night. In a 22nd house, of two players, one sends `say halo` every two seconds.
   - Right answer: each gets `said say halo`. README.md says that the largest replay is the one to end when they need room, and that a quiet house plays on beside loud ones.
   - What it did: from 520 to 592 seconds, all 37 of those lines got `error server_full`. No night ended with `replay_full`. A second run refused two lines.
3. **The creature makes a call of which nobody hears a word.**
   - Input: with `--seed 6`, ayu and then budi join, and budi starts. At 2 seconds ayu sends `shout tolong`, and at 12 budi sends `go low-door`.
   - Right answer: budi hears `tolong`, or there's no call. NOTES.md says that it calls "only when a player who is alone would hear most of the words". If that's meant only on average, it's the sentence that's wrong.
   - What it did: at 10.3 seconds budi, the only listener, got `hear ayu low-door ...`, and he was taken at once as he walked in. Over seeds 1 to 24, three of the 11 calls of that word were only `...`.

### For the owner to decide
These follow the five above.

6. **Should a player who reads slowly but steadily be dropped?** One who read 100 bytes ten times a second, with the system's usual socket buffers, was reset partway through a 4 MiB replay, on a relay with room to spare. NOTES.md allows that only if a client "reads nothing for a minute". But the system reports reading in large steps, so the relay can't tell the two apart. At 3,000 bytes a second the player stayed connected, and so did one at 300 with an 8 KB buffer.
7. **May a refusal arrive before the line that explains it?** When eight players send `start` at once, one night begins, as it should. But of 1,400 who were refused, 626 got `error night_under_way wait until this night is over` before their own `night 600`. A client could take that to mean that it was left out.
