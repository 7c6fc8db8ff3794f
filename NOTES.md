# Notes

## Open questions about the spec
None.

## Rules that must always hold
1. A play has to beat the gear: higher downhill, lower uphill. An equal ratio never beats it.
2. The chain never hops too far, and is never too tight or too slack.
3. A refused play costs me nothing, and I'm told a true reason. An accepted one costs exactly the
   cards that I played.
4. The shifts that I'm shown are exactly those that I may play, each once, and nobody plays in my turn.
5. Whoever empties their hand first ranks first, and everyone who was dealt in is ranked once.
6. I'm shown my own hand, and never another person's or a computer's.
7. Nothing can hold up a game: not a computer, a hand, or someone who goes silent, hangs up or doesn't
   read.
8. Others can't get me disconnected by flooding my table, if I read 8 KB a second. Whatever the hands,
   passing sends me at most 24 KB at once and then 4 KB a second.
9. A computer can't cheat. It plays only shifts that I could play with its hand, and its choice depends
   on nothing but that hand, the gear and the slope.
10. Computers never keep a person from a seat between games, and never keep a table that has no person.
    A table may still refuse a newcomer as too busy, even when it was `bot` that used up its joins.
11. Whatever someone says reaches me only if I sit at their table, and only as one `said:` line under
    their own name. It changes no hand, gear, turn, deadline or missed turn.
12. A line that's too long costs me nothing, and no part of it is obeyed.

## Other rules that a player would notice
These are the ones that neither SPEC.md nor README.md gives.

### Seats
- Names of players and tables are 1 to 16 ASCII letters or digits, and case is ignored. A player's
  name only has to be unique at their table. Anyone who knows a table's name may join it.
- Players stay seated after a game, for as long as they like, so six idle clients can fill `main`.
- A `join` that's refused for a full table or a game under way says how to use another table, and one
  that's refused for its name says to join under another.
- A table takes 30 joins at once, and after that two a second. Any more are refused.

### A game
- The order of play is drawn afresh for each game. The road deck is shuffled once, and goes round, so
  people who all keep passing never end their game.
- Only a dropped chain ends a road, and it's never a penalty for a bad play.
- A card may replace a wheel of its own size, as long as the other wheel's card beats the gear.
- Everyone is told when the server passes for a player with no shift, and how many cards each holds.
- A turn that runs out is a pass. Missing two of your turns in a row costs you your seat, but not
  your connection. Refused plays and `look` don't restart the timer.
- The first `pass` on a new road isn't refused if another person or a computer had a turn in between,
  even one that they left in. A refused line, `look`, talk or someone else's leaving neither uses up
  that refusal nor renews it.
- Leaving, hanging up or losing your seat takes you out of the game for good, and ranks you below all
  who stay longer. If your hand was already empty, you keep your place.
- If the only player who hasn't passed leaves, the chain drops, and the last to pass still leads. But if
  only computers are then racing, the drop isn't announced.

### Computer riders
- The table is told of `bot` and `unbot` as it is of a person's joining or leaving.
- `bot` counts as a join, and is refused as one is: during a game, at a table of six, or when the table
  is too busy. `unbot` is refused during a game, and otherwise if there's no computer.
- A person may take a name such as `bot1`, unless a seated computer has it.
- Replacing a computer at a full table counts as one join. Those already seated get its `left:` and
  `table:` lines first, and the newcomer doesn't.
- A person who joins a table that then has fewer than three, counting computers, gets a hint about `bot`.
- A computer is dealt in, ordered, ranked and passed for like anyone else. It never starts a game, talks
  or takes over a leaver's hand.
- It plays half a second to two seconds after its `turn:` line, whatever others type and however long a
  turn is.

### Talk
- The text keeps its case and inner spaces, and loses the spaces, tabs and carriage returns at its ends.
  It isn't kept for newcomers.
- It's refused if it's empty, or else if it isn't plain text, or else if the speaker has no seat. Only
  the speaker is told. An inner tab isn't plain text, and nor is a form feed at either end.

### Waits
- Each person may talk at 500 bytes a second, whatever the others do. A line counts as its text and 25
  bytes more. For faster talk, such as a paste, a table shares 8 KB, which refills at 500 bytes a second.
  When that's used up, the speaker's next line waits, for under 0.6 seconds.
- A pass waits while any person at the table has been sent over 16 KB beyond 4 KB a second. That counts
  all that comes of a pass in turn, a late turn or a computer's play, such as the passes that the server
  makes, and the next prompt. The wait is about a second at most, and never runs into the last half
  second of the turn.
- Whoever is waiting still gets their news, and whatever they typed next waits too. Lines that are still
  waiting when they hang up, or when the server shuts down, may be dropped.

### Connections
- A mistyped command is refused, and a blank line is ignored.
- A line of over 256 bytes, not counting its ending, gets one refusal, which may come before the line
  has ended. The rest is thrown away as it arrives, and news still goes out meanwhile.
- The connection is closed after ten minutes with neither a seat nor a whole line, or for falling far
  behind in reading (32 KB queued, or a minute without taking any).
