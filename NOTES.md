# Notes

## Open questions about the spec
None.

## Rules that must always hold
These hold at every table, with computers or without.

1. A play has to beat the gear: higher downhill, lower uphill. An equal ratio never beats it.
2. The chain never hops too far, and is never too tight or too slack.
3. A refused play costs me nothing, and I'm told a true reason. An accepted one costs exactly the
   cards that I played.
4. The shifts that I'm shown are exactly those that I may play, each once, and nobody plays in my turn.
5. Whoever empties their hand first ranks first, and everyone who was dealt in is ranked once.
6. I'm shown my hand, and nobody else is.
7. Nobody can hold up a game by going silent, hanging up or not reading, and no hand can jam it.
8. Others can't get me disconnected by flooding my table with more than an ordinary line can carry.
9. A computer can't cheat. It plays only shifts that I could play with its hand, and its choice depends
   on nothing but that hand, the gear and the slope. Its hand is as hidden from me as a person's.
10. Computers never hold up a game, never keep a person from a seat between games, and never keep a
    table that has no person. A table may still refuse a newcomer as too busy, even when it was `bot`
    that used up its joins.
11. Whatever someone says reaches me only if I sit at their table, and only as one `said:` line under
    their own name.
12. Talking changes no hand, gear, turn or deadline.
13. A line that's too long costs me nothing, and no part of it is obeyed.
14. Others can't get me disconnected by passing, if I read 8 KB a second. Whatever the hands, passing
    sends me at most 24 KB at once and then 4 KB a second.

## Other rules that a player would notice
- A dropped chain is what ends a road: everyone who is still racing has passed in a row. It's never a
  penalty for a bad play.
- The road deck turns only when the chain drops. The new road brings its own starting gear, so there is
  no free lead: every play has a gear to beat and limits to fit.
- The chain's length is the front teeth plus the rear teeth. It has a lower limit (the slack) as well as
  an upper one.
- The jump limit covers each wheel by itself.
- The game's numbers are those in README.md.
- A person may hold a seat for ever, since others can use another table. So six idle clients can fill
  `main`, and people who all keep passing never end their game.
- The game isn't for stakes, so the shuffle needn't resist a determined cheat.
- The order of play is drawn afresh for each game. The road deck is shuffled once, and goes round.
- A card may replace a wheel of its own size, as long as the other wheel's card beats the gear.
- Everyone is told when the server passes for a player with no shift, and how many cards each holds.
- A turn that runs out is a pass. Missing two of your turns in a row costs you your seat, but not
  your connection. Refused plays and `look` don't restart the timer.
- The first `pass` on a new road is refused, as README.md says, unless another person or a computer had a
  turn in between, even one that they left in. A refused play, `look`, talk or someone else's leaving
  neither uses up that refusal nor renews it.
- Leaving, hanging up or losing your seat takes you out of the game for good, and ranks you below all
  who stay longer. If your hand was already empty, you keep your place.
- If the only player who hasn't passed leaves, the chain drops, and the last to pass still leads.
- Nobody can join a table during a game. Players stay seated afterwards, and anyone may start another.
- A `join` that's refused for a full table or a game under way says how to use another table, and one
  that's refused for its name says to join under another. `bot`, `unbot` and `start` get no such advice.
- A table takes 30 joins at once, and after that two a second. Any more are refused.
- A pass waits while passing has sent any person at the table over 16 KB beyond 4 KB a second. That counts
  all that a pass or a late turn leads to, such as the passes that the server makes, and the next prompt.
  The wait is about a second at most, and never runs into the last half second of the turn. The passer
  still gets their news, and their next line waits too. No pass is refused for this.
- Names of players and tables are 1 to 16 ASCII letters or digits, and case is ignored. A player's
  name only has to be unique at their table. Anyone who knows a table's name may join it.
- A mistyped command is refused, and a blank line is ignored. The connection is closed after ten
  minutes with neither a seat nor a whole line, or falling far behind in reading (32 KB queued, or a
  minute without taking any).
- A line of over 256 bytes, not counting its ending, gets one refusal, which may come before the line
  has ended. The rest is thrown away as it arrives, and news still goes out meanwhile.

### Computer riders
- Between games, anyone seated may type `bot` to seat a computer, or `unbot` to unseat the one that was
  seated last. The table is told as for a person's joining or leaving.
- A computer takes the first free name of `bot1`, `bot2` and so on. People may use such names too, so
  `table:` lines, and no others, put ` (computer)` after a computer's name.
- `bot` counts as a join, and is refused as one is: during a game, at a table of six, or when the table
  is too busy. `unbot` is refused during a game, and otherwise if there's no computer.
- Between games, a person who joins a full table replaces the computer that was seated last, which counts
  as one join. Those already seated get its `left:` and `table:` lines first, and the newcomer doesn't.
  A refused join unseats nobody, and every seated computer's name counts as taken.
- A person who joins a table that then has fewer than three, counting computers, gets a hint about `bot`.
- Computers count toward the three that a game needs, stay seated afterwards, and never start a game.
- When the last person goes, in whatever way, the computers and any game go too. No computer takes over
  a leaver's hand.
- A computer is dealt in, ordered, ranked and passed for like anyone else. With a shift, it never passes.
  It plays the one whose cards' distances from 21 teeth add up to the most. Of equals, it takes the
  highest gear downhill, or the lowest uphill.
- It plays half a second to two seconds after its `turn:` line, whatever others type and however long a
  turn is. It never misses a turn, and the person after it gets a whole one.
- Once no person is still racing, the computers finish at once, by the same choices. The table is told
  only their `finished:` lines, and then the ranking. So if the last person in the race leaves, and that
  drops the chain, the drop isn't announced.

### Talk
- Anyone seated may type `say TEXT`, at any time. Every person who sits at that table then, the speaker
  included, reads `said: NAME, TEXT`. Talk isn't kept for newcomers, and computers don't answer.
- The text keeps its case and inner spaces, and loses the spaces, tabs and carriage returns at its ends.
  It's never taken as a command.
- It's refused if it's empty, or else if it isn't UTF-8 or has a control character (U+0000 to U+001F,
  U+007F to U+009F, U+2028 to U+202E, or U+2066 to U+2069), or else if the speaker has no seat. Only the
  speaker is told. An inner tab is a control character, and so is a form feed at either end. Every other
  character is passed on as it is.
- Talking isn't a move, so it doesn't make up for a missed turn.
- Each person may talk at 500 bytes a second, whatever the others do. A line counts as its text and 25
  bytes more. For faster talk, such as a paste, a table shares 8 KB, which refills at 500 bytes a second.
  When that's used up, the speaker's next line waits, for under 0.6 seconds. They still get their news.
  None of it is refused, and whatever they typed after it waits too, even a move.
  Lines that are still waiting when they hang up, or when the server shuts down, may be dropped.
