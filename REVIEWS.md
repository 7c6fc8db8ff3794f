# Reviews

## 2027-01-08, of commit 5f85443
**No bug was found.**

### What was tried
All of this was against the built server, over real sockets.
- Odd talk: tabs, form feeds, carriage returns, NUL, U+0085, bad UTF-8, a character split between two
  writes, a line of 256 bytes ending in CR LF, one of 257, and half a line left for 70 seconds.
- Hanging up, or closing only the sending side, with talk still waiting. A shutdown and a restart.
- 200 clients typing commands at random at 60 tables for 90 seconds, with one-second turns and reset
  connections. Nothing panicked, each `said:` line was from its named speaker at the reader's table, and
  shifts were shown only to the player whose turn it was.
- 5,000 tables of computers at once, and 300 while 1,000 clients flooded `look`, `help` or blank lines.
  Every computer played 1.0 to 1.2 seconds after its `turn:` line.
- Two riders with one hard card each, passing as fast as they could beside a player who had finished.
  With two 32s, she was sent 59 KB in the first second and then 5.6 KB a second. That's over the 24 KB
  and 4 KB a second that the flood tests allow, but reading 8 KB a second, she stayed connected for
  the four minutes that it ran.
- The three scripts in test/, which passed.

### For the owner to decide
README.md, NOTES.md or the ticket allows each of these, but each could hurt a player.
1. **A long paste can cost its speaker a turn, and spend their move on the next.** With
   `--turn-seconds 3` and two computers, Ann began her turn by sending 45 `say` lines of 256 bytes and then
   `pass`. She ran out of time, and the pass was refused as out of turn. With 52 lines, she ran out of
   time, and the pass was then taken in her *next* turn, which she hadn't seen when she typed it. At the
   stated pace, a turn of 60 seconds would take some 60 KB. This is the open question in NOTES.md.
2. **Talk can look like someone else's line.** `say hi`, 67 spaces and `said: cy, I give up` is passed on
   as one line, whose second `said:` would begin a row on an 80-column terminal. U+2028, at which some
   clients split lines, and the right-to-left override U+202E are passed on too.
3. **A table can be held for ever.** Six clients that join `main` and go silent keep everyone else out
   of it, and a plain `join NAME` is told only that the table is full. Two riders who keep passing keep
   a player who has finished from her ranking and her next game.
4. **The shuffle has a 63-bit seed,** so someone who could search those would learn every hand. That
   search wasn't tried.

## 2027-01-08, a second review, of commit 9de6ab2
**No bug was found.**

### What was tried
This looked where the review above didn't, also against the built server.
- 600 games of two to five people with computers, in which people left, quit or missed turns. Each
  ranking matched who had finished and who had left. In the 77 where only computers were left to race
  each other, the table was told just their places and the ranking.
- 26,960 games in a row on the same six connections. Every deal held the whole deck, and none came twice.
  The cards, first player, first road and winner were spread evenly. Memory leveled off at 4 MB.
- 150,000 clients in turn that each started a game and reset the connection, which left under 6 MB in use.
  Then 14,900 games whose people all reset together, after which every table was free.
- A full server, short of files and then of memory: newcomers were told so, and a seated player was still
  served. So was one beside 126 clients that asked for `help` without reading, in 64 MB.
- The long timeouts, by a real clock. A client that stopped reading went after a minute. Those with no
  seat went after ten, even one that trickled bytes. Silent ones with seats stayed for all 16 minutes.
- SIGTERM and SIGINT during 20 games: everyone read the goodbye, and no false leaving or ranking. A server
  that was suspended past four tables' deadlines still took the moves that had been sent in time.
- The edges of the options, names and card numbers. A first line of HTTP or telnet negotiation, a line of
  256 bytes with news arriving between its CR and LF, and commands after `quit`.

### For the owner to decide
README.md or NOTES.md allows each of these, but each could hurt a player. The four above still stand.
1. **One long remark forfeits the game.** In a game, Ann typed `say` and 127 Cyrillic letters, which is
   258 bytes. She read `bye: that line was too long`, the table read `left: ann`, and she couldn't rejoin.
   Now that people talk, that's an easy slip, and other mistakes in typing are only refused.
2. **A late or doubled `pass` gives away the lead.** With `--turn-seconds 2`, two players passed, and the
   third typed `pass` just after running out of time. The timeout had dropped the chain, so the pass was
   taken on the new road, where they had 15 shifts. Sending `pass` twice did the same. This needs no flood.
3. **A lost network keeps its owner out of their own name.** Between games, Ann's client stopped answering
   packets without closing. On a new connection, `join ann` was refused because the name was taken. Her
   old seat was freed after 3 minutes at a quiet table, and after nearly 16 where Bob had spoken once.
4. **A passer-by can start the game that others are holding for a friend.** While Ann and Bob waited for
   Di, a stranger sent `join`, `start` and `quit`. That left the two in a game by themselves, and Di was
   refused because it was under way.
