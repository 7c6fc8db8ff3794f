# Reviews

## 2027-01-08, of commit 5f85443
**No bug was found.**

### What was tried
All of this was against the built server, over real sockets.
- Odd talk: tabs, form feeds, carriage returns, NUL, U+0085, bad UTF-8, a character split between two
  writes, a line of 256 bytes ending in CR LF, one of 257, and half a line left for 70 seconds.
- Hanging up, or closing only the sending side, with talk still waiting. A shutdown and a restart.
- 200 clients typing commands at random at 60 tables for 90 seconds, with one-second turns and reset
  connections. Nothing panicked, each `said:` line was from its named speaker at the reader's table, and
  shifts were shown only to the player whose turn it was.
- 5,000 tables of computers at once, and 300 while 1,000 clients flooded `look`, `help` or blank lines.
  Every computer played 1.0 to 1.2 seconds after its `turn:` line.
- Two riders with one hard card each, passing as fast as they could beside a player who had finished.
  With two 32s, she was sent 59 KB in the first second and then 5.6 KB a second. That's over the 24 KB
  and 4 KB a second that the flood tests allow, but reading 8 KB a second, she stayed connected for
  the four minutes that it ran.
- The three scripts in test/, which passed.

### For the owner to decide
README.md, NOTES.md or the ticket allows each of these, but each could hurt a player.
1. **A long paste can cost its speaker a turn, and spend their move on the next.** With
   `--turn-seconds 3` and two computers, Ann began her turn by sending 45 `say` lines of 256 bytes and then
   `pass`. She ran out of time, and the pass was refused as out of turn. With 52 lines, she ran out of
   time, and the pass was then taken in her *next* turn, which she hadn't seen when she typed it. At the
   stated pace, a turn of 60 seconds would take some 60 KB. This is the open question in NOTES.md.
2. **Talk can look like someone else's line.** `say hi`, 67 spaces and `said: cy, I give up` is passed on
   as one line, whose second `said:` would begin a row on an 80-column terminal. U+2028, at which some
   clients split lines, and the right-to-left override U+202E are passed on too.
3. **A table can be held for ever.** Six clients that join `main` and go silent keep everyone else out
   of it, and a plain `join NAME` is told only that the table is full. Two riders who keep passing keep
   a player who has finished from her ranking and her next game.
4. **The shuffle has a 63-bit seed,** so someone who could search those would learn every hand. That
   search wasn't tried.
