# Notes

## Open questions about the spec
SPEC.md is a brief, so these were decided here. Each is the owner's to change.

- **What is a dropped chain?** Here it's what ends a road: everyone who is still racing has passed
  in a row. It isn't a penalty for a bad play, since a refused play has to leave the hand unchanged.
- **When does the road deck turn?** Only when the chain drops. The new road card brings its own
  starting gear, so there is no free lead: every play has a gear to beat and limits to fit.
- **What is the chain's length?** The front teeth plus the rear teeth. It has a lower limit (the
  slack) as well as an upper one.
- **Does the jump limit cover each wheel, or both together?** Each wheel by itself.
- **What are the numbers?** The spec gives none. Those in README.md were picked by playing simulated
  games, so that a turn offers about four shifts and no card is ever unplayable for good.
- **May a seat be held for ever?** Here it may. Six idle clients can fill the table `main`, and riders
  who all keep passing never end their game. Others can use another table. The alternative is to
  unseat the idle, and to end a game after a round of the road deck with no play.
- **Does the shuffle have to resist a determined cheat?** It uses a fast generator that isn't meant for
  secrets, with a 63-bit seed. Whoever could search those seeds would learn every hand from what they
  see of a game. For play with stakes, draw each card from the system's randomness instead.

## Rules that must always hold
1. A play has to beat the gear: higher downhill, lower uphill. An equal ratio never beats it.
2. The chain never hops too far, and is never too tight or too slack.
3. A refused play costs me nothing, and I'm told a true reason. An accepted one costs exactly the
   cards that I played.
4. The shifts that I'm shown are exactly those that I may play, each once, and nobody plays in my turn.
5. Whoever empties their hand first ranks first, and everyone who was dealt in is ranked once.
6. I'm shown my hand, and nobody else is.
7. Nobody can hold up a game by going silent, hanging up or not reading, and no hand can jam it.
8. Others can't get me disconnected by flooding my table with more than an ordinary line can carry.

## Other rules that a player would notice
- The order of play is drawn afresh for each game. The road deck is shuffled once, and goes round.
- A card may replace a wheel of its own size, as long as the other wheel's card beats the gear.
- Everyone is told when the server passes for a player with no shift, and how many cards each holds.
- A turn that runs out is a pass. Missing two of your turns in a row costs you your seat, but not
  your connection. Refused plays and `look` don't restart the timer.
- Leaving, hanging up or losing your seat takes you out of the game for good, and ranks you below all
  who stay longer. If your hand was already empty, you keep your place.
- If the only player who hasn't passed leaves, the chain drops, and the last to pass still leads.
- Nobody can join a table during a game. Players stay seated afterwards, and anyone may start another.
- A table takes 30 joins at once, and after that two a second. Any more are refused.
- After 50 passes in quick succession, a client is slowed to five a second. None is refused for that.
- Names of players and tables are 1 to 16 ASCII letters or digits, and case is ignored. A player's
  name only has to be unique at their table. Anyone who knows a table's name may join it.
- A mistyped command is refused, and a blank line is ignored. The connection is closed after a line of
  over 256 bytes, ten minutes with neither a seat nor a whole line, or falling far behind in reading
  (32 KB queued, or a minute without taking any).
