# Reviews

## 2027-01-08, at 3c6ce63
**No bug found.** All of this was tried on the built relay:
- 717 random nights on 12 random plans, with 2 to 8 players acting at once, held against a separate model of the rules. That covered earshot, doorways, lost words, charms, 1,729 fakes, 1,490 players taken and 45,103 recalls.
- `recall` after a quit, between nights, in a second night, of oneself, with bad names and of a player named `done`.
- Lines of 512 and 513 bytes, CR LF, emoji, a spoken `...`, bad UTF-8, half a line, and a line typed over 80 seconds. The extremes of `--night` and `--seed`.
- A stranger joining during a night, the minute's timeouts, a house left idle for 15 minutes, and 6,000 houses opened and closed, which left memory level.
- 2,000 players in 1 GiB and 160 in 64 MiB, shouting 510-byte lines and recalling for 280 seconds, with slow readers in every house, and then SIGTERM. No prompt reader got `server_full` or `relay_fault`, was dropped or lost a replay.

### For the owner to decide
README.md or NOTES.md allows each of these, but each could hurt a player.

1. **Should a step wait behind my own slowed lines?** With `--seed 4`, ayu and then budi join, and budi starts. ayu sends `go dark-arch` and `go bead-curtain`, and sees `creature here`. She at once sends five 512-byte whispers and `go bead-curtain`. She's taken at 5.5 seconds, though she sent the step over five seconds earlier. With four whispers she gets away. Rule 8 promises four seconds to flee, and doesn't mention the pace.
2. **Should a night start while someone is still reading the last replay?** With `--seed 1 --night 30s` and eight players, the sixth to join reads 10,000 bytes a second. The others shout 500 bytes every two seconds, and one sends `start` at dawn. The slow reader is taken 26.3 seconds into that night, before the 327 KB replay has ended and `night` has reached them. Rule 8 doesn't mention this either.
3. **Should a line that's too long cost the whole night?** `say` with a word of 509 letters gets `error line_too_long`, and the connection is closed. That player can't rejoin the night, and never gets its replay. Any other bad line in a night is only refused.
4. **Should a fake push a real line out of `recall`?** This is the open question in NOTES.md. In README.md's first example, ayu follows her shout with `shout ini bagian 2`, and so on up to 5. After the call at 10.7 seconds, budi's `recall ayu` has lost her first shout, and ends with the fake. The creature reused that shout, so her first piece now looks like her last.
5. **Should a plan that's too large for memory be refused at startup?** With `STET_MEMORY=64M` and a grid of 85 by 85 rooms, 33 houses of two were let in and sent `start`. Everyone then sent `recall budi` and `look`, and all 66 were dropped with no error or replay. At 70 by 70, one of 98 was dropped. A grid of 32 by 32 served 2,000 players in 1 GiB, so a real house is unlikely to meet this.
