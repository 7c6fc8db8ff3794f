# Notes

## Open questions about the spec
SPEC.md is a brief, so these were decided here. Each is the owner's to change.

- **What is a dropped chain?** Here it's what ends a road: everyone who is still racing has passed
  in a row. It isn't a penalty for a bad play, since a refused play has to leave the hand unchanged.
- **When does the road deck turn?** Only when the chain drops. The new road card brings its own
  starting gear, so there is no free lead: every play has a gear to beat and limits to fit.
- **What is the chain's length?** The front teeth plus the rear teeth. It has a lower limit (the
  slack) as well as an upper one.
- **Does the jump limit cover each wheel, or both together?** Each wheel by itself.
- **What are the numbers?** The spec gives none. Those in README.md were picked by playing simulated
  games, so that a turn offers about four shifts and no card is ever unplayable for good.

## Rules that must always hold
1. A play has to beat the gear: higher downhill, lower uphill. An equal ratio never beats it.
2. The chain never hops too far, and is never too tight or too slack.
3. A refused play costs me nothing, and an accepted one costs exactly the cards that I played.
4. The shifts that I'm shown are exactly those that I may play, and nobody plays in my turn.
5. Whoever empties their hand first ranks first, and everyone who was dealt in is ranked once.
6. Nobody else is shown my hand.
7. Nobody can hold up a game by going silent, hanging up or not reading, and no hand can jam it.
