# One Gear Higher

A TCP server for a shedding card game for three to six players. Each play must beat the last gear
ratio, while the chain hops only to nearby sprockets.

    stet build
    tmp/main --listen 127.0.0.1:9000

Each player connects with a plain line client, such as `nc 127.0.0.1 9000`, and types `join NAME`.
Once three are seated, any of them types `start`. A turn lasts 60 seconds, or as long as
`--turn-seconds N` says. Nothing is saved, and there are no accounts.

## The game
- There are five sprocket cards of each even size from 10 to 32 teeth. Everyone is dealt ten.
- The bicycle has a front and a rear wheel, and its gear is the fraction front/rear. In your turn,
  pass, or shift by putting a card from your hand on one wheel or on each.
- Downhill the new gear must be higher, and uphill lower. Equal ratios, such as 24/16 and 30/20,
  never beat each other.
- Neither wheel may change by more than 6 teeth, and the two must total 34 to 50.
- You may shift again after a pass. If you have no legal shift, the server passes for you.
- When everyone still racing has passed in a row, the chain drops. The next of the twelve road cards
  sets the slope and the gear, and whoever passed last leads. You can always see which road is next.
- Players rank in the order that their hands empty, and the game ends when one is left.

The largest and smallest sprockets are the hardest to shed, so play them when you can.

| Type | To |
|-|-|
| `join NAME`, `join NAME TABLE` | sit at the table `main`, or at another |
| `start` | deal a game at your table |
| `front 22`, `rear 18`, `both 22 18` | shift |
| `pass` | play nothing this turn |
| `look` | see the road, the gear, your hand and your shifts again |
| `leave`, `quit` | leave the table, or the server |
| `help` | see the rules and these commands |

Each line from the server begins with a word and a colon. A turn looks like this:

    turn: ann, to go higher than 20/20 (1.000)
    cards: ann 7, bob 8, cy 8
    hand: 12 12 18 18 18 26 28
    shift: front 26    26/20 (1.300)
    shift: rear 18     20/18 (1.111)
    shift: both 26 18  26/18 (1.444)
    go: type one of those shifts, or pass, within 60s

## What's proved
These hold of the game's rules (src/gear.stet, hand.stet, road.stet and game.stet), for every input:
- A play is accepted exactly when it's your turn, you hold the cards, the gear beats the last one as
  an exact fraction, and the jump and the chain fit. The shifts that are listed are exactly those.
- Equal ratios never beat each other, and the chain on the table always fits.
- A refused play changes nothing. An accepted one takes just the cards played, from just your hand.
- Emptying your hand gives you the best place that is still free, and leaving gives you the worst.
  Everyone who was dealt in is ranked once.
- A player's view of the game is the same whichever cards the others hold.
- Every card can be played alone at the start of some road.

## What's only tested
- All that lies between those rules and the socket: reading commands, knowing whose they are, wording
  the replies, and sending each view to its owner alone.
- The deal, passing for a player with no shift, and that a game ends if players shift when they can.
- That the chain drops and the turn moves on correctly over a whole game, with players leaving.
- Seats, the turn timer, hang-ups, clients that don't read, and players who act at the same time.

test/play.py plays 100 games at once against the built server, and referees them by its own rules.
