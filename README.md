# One Gear Higher

A TCP server for a shedding card game for three to six players. Each play must beat the last gear
ratio, while the chain hops only to nearby sprockets.

    stet build
    tmp/main --listen 127.0.0.1:9000

Each player connects with a plain line client, such as `nc 127.0.0.1 9000`, and types `join NAME`.
Once three are seated, any of them types `start`. One or two people can make up the number by typing
`bot`. A turn lasts 60 seconds, or as long as `--turn-seconds N` says. Nothing is saved, and there are
no accounts.

Anyone seated may start a game, and nobody can join during one. So friends should use a table of their
own, by typing `join NAME TABLE`, and not `main`. A lost connection can hold its seat and its name for
many minutes, so if yours is taken when you come back, join under another.

The game isn't for stakes. Its shuffle uses a fast generator with a 63-bit seed, and a determined cheat
who could search those seeds would learn every hand.

## The game
- There are five sprocket cards of each even size from 10 to 32 teeth. Everyone is dealt ten.
- The bicycle has a front and a rear wheel, and its gear is the fraction front/rear. In your turn,
  pass, or shift by putting a card from your hand on one wheel or on each.
- Downhill the new gear must be higher, and uphill lower. Equal ratios, such as 24/16 and 30/20,
  never beat each other.
- Neither wheel may change by more than 6 teeth, and the two must total 34 to 50.
- You may shift again after a pass. If you have no legal shift, the server passes for you.
- When everyone still racing has passed in a row, the chain drops. The next of the twelve road cards
  sets the slope and the gear, and whoever passed last leads. You can always see which road is next.
- If your pass, or your running out of time, brings the turn straight back to you, you're on a new road.
  Your first `pass` there is refused, in case it was late or doubled, and your next is taken. A legal
  shift is always taken at once, so a late one may be played on the new road.
- Riders who pass far faster than anyone types are slowed down, and not refused.
- Players rank in the order that their hands empty, and the game ends when one is left.

The largest and smallest sprockets are the hardest to shed, so play them when you can.

| Type | To |
|-|-|
| `join NAME`, `join NAME TABLE` | sit at the table `main`, or at another |
| `bot` | seat a computer rider at your table, between games |
| `unbot` | unseat the computer that was seated last, between games |
| `start` | deal a game at your table |
| `front 22`, `rear 18`, `both 22 18` | shift |
| `pass` | play nothing this turn |
| `look` | see the road, the gear, your hand and your shifts again |
| `say TEXT` | talk to everyone at your table |
| `leave`, `quit` | leave the table, or the server |
| `help` | see the rules and these commands |

Each line from the server begins with a word and a colon. A turn looks like this:

    turn: ann, to go higher than 20/20 (1.000)
    cards: ann 7, bob 8, cy 8
    hand: 12 12 18 18 18 26 28
    shift: front 26    26/20 (1.300)
    shift: rear 18     20/18 (1.111)
    shift: both 26 18  26/18 (1.444)
    go: type one of those shifts, or pass, within 60s

## Talking
Once you're seated, you can talk at any time, in or out of turn. If Ann types `say One more game?`,
every person at her table reads this, and so does she:

    said: ann, One more game?

- A line is 256 bytes at most, which leaves 252 for the text after `say` and a space. A longer line
  is refused whole, and costs you nothing. An accented letter takes two bytes or more.
- Any UTF-8 will do, except for control characters and those that break a line or override its direction
  (U+2028 to U+202E, and U+2066 to U+2069). The text is never taken as a command.
- Talking isn't a move, so your turn's timer keeps running.
- A flood of talk is slowed down, and not refused. Whatever you type next waits behind it.

## Computer riders
- A computer takes the first free name of `bot1`, `bot2` and so on, and `table:` lines put `(computer)`
  after it. It counts toward the three that a game needs, and stays for the next game.
- Between games, a person who joins a full table replaces the computer that was seated last. When the
  last person goes, the computers and any game go too.
- A computer never passes if it has a shift, and plays about a second after its turn begins.
- It sheds its hard cards first. A shift scores the sum of its cards' distances from 21 teeth, so
  `both 26 18` scores 8. It plays the highest score, and of equals the highest gear downhill, or the
  lowest uphill.
- Once no person is still racing, the computers finish at once, and you're told only their places.

## What's proved
Each of these holds for every input. They cover what the game and its tables decide. Reading what you
type and telling you the outcome are mostly just tested, as the next section says.

**The rules** (src/gear.stet, hand.stet, road.stet and game.stet)
- A play is accepted exactly when it's your turn, you hold the cards, the gear beats the last one as
  an exact fraction, and the jump and the chain fit. Exactly those shifts are listed, each once.
- Equal ratios never beat each other, and the chain on the table always fits.
- A refused play changes nothing, and its reason is true. An accepted one takes just the cards
  played, from just your hand.
- The chain drops exactly when everyone still racing has passed in a row, even if it's a leaver who
  makes that so, and whoever passed last then leads. Otherwise leaving keeps the others' order, their
  passes, the road and the gear. It never touches their hands.
- Everyone is dealt ten cards. Emptying your hand gives you the best place that is still free, and
  leaving gives you the worst. Everyone who was dealt in is ranked once.
- Every card can be played alone at the start of some road. The passing for players with no shift
  skips nobody who has one, and comes to one who has within 78 passes.

**A table** (src/room.stet and lobby.stet)
- A table makes each move once, by the rules above, and then passes for those who have no shift. That
  goes for a deal, a play, a pass, a late turn and a leaving. A move that ends the game frees the table
  for another, but the ranking that's then announced is only tested.
- The lobby and each table agree on who sits there.
- Everyone who is still racing has a seat. A running game always has a deadline, and is waiting for a
  player who has a shift.
- A deal, a play or a pass that's taken gives the next player a whole turn, which for a computer is one second, and
  so does leaving in your own turn. A refused move doesn't shift the deadline, and nor does anyone
  else's leaving.
- A missed turn counts against that player alone. The first is a pass, and at the second the table asks
  the lobby to unseat them. A play or a pass clears that player's missed turn, and a deal clears
  everyone's.
- Joining, `bot`, `unbot`, starting, playing and passing are refused exactly when they have to be, for
  a true reason.
- A pass in your turn is refused exactly when it's your first since your own pass or late turn brought the
  turn straight back. Only you are told, and no hand, gear, turn, deadline or missed turn changes. Of
  two passes in a row from you, one at most is taken.
- No command or late turn makes a table panic, as long as the client sits there, or for a join, doesn't
  yet. That condition is checked on every call.

**Computers** (src/computer.stet, game.stet, privacy.stet, room.stet and lobby.stet)
- A computer chooses a shift that a person could play with its hand, and no other is better by the rule
  above. The choice depends only on that hand, the gear and the slope.
- When its second is up, a computer plays that shift, and the next player gets a whole turn. It never
  misses a turn.
- When computers finish a game at once, that always ends, they play only their own choices, and everyone
  is ranked once. That they do so exactly when no person is still racing is only tested.
- Between games, a join is refused as full only if six people sit there. At a full table it replaces the
  last computer, which is also the one that `unbot` unseats. A refused join unseats nobody.
- Every table in the lobby has a person. The last one's leaving empties it and ends its game.

**Talk** (src/command.stet, room.stet and lobby.stet)
- A remark is accepted exactly when its speaker has a seat. Each person at that table then gets one
  `said:` line, with the speaker's name and the remark, unless their connection is ending. Nobody else
  gets anything.
- No name or remark holds a line feed, a carriage return, an escape or any other ASCII control character.
  No remark holds another of Unicode's line breaks, or an embedding, override or isolate of direction. A
  remark may still look like two lines, if your terminal wraps it.
- A remark changes no seat, hand, gear, turn, deadline or missed turn. But if you flood the table, your
  own next move waits behind your talk, so it may miss your turn or be played in a later one.

**Hidden hands** (src/privacy.stet, and the claims in main.stet, room.stet and lobby.stet)
- Your view of a game has your own cards. Nothing that a game answers you, refusals included, depends
  on which cards the others hold, except the cards that they play and when they have no shift.
  Since a computer's rule is known, its play also tells you that it had no better one, and the order in
  which computers finish at once depends on their cards.
- A line that shows a hand or its shifts is addressed to that hand's owner alone, or for a computer, to
  nobody. A shift that you type is tried only on your own hand.
- The lines that are addressed to you go into your outbox, once each and in order, until you quit or fall
  too far behind. Nobody else's do.
- Each deal is given a seed that's drawn at random, from over 2^62. Shuffling by it is only tested.

These proofs say nothing of timing, of code that shows the seed or compares a hand with a guess, or of
how hard the seed is to work out from the cards.

## What's only tested
- Reading commands, knowing whose they are, and wording the lines. That includes trimming a remark, and
  refusing one that isn't UTF-8 or has a character from U+0080 to U+009F. Every character is tried.
- That everyone is told of each move, that the lines are handed over for delivery, and that an outbox
  is written to its own socket alone.
- That the deal shares out the right deck, and that a game ends if players shift when they can.
- That the lobby passes each command to its table, notices when a turn has run out or a computer is due,
  and unseats a player when the table asks.
- That a computer plays within two seconds by a real clock, that it takes the first free name, and that
  its rule never leaves a tie. The last is tried for every gear and pair of shifts.
- That others can't flood a player with news, and the limits on joins, passes and talk that see to it.
  That includes that a slowed pass costs no turn, and that ordinary play isn't slowed.
- That a line of over 256 bytes is refused once, that none of it is obeyed, and that it isn't kept.
- Hang-ups, idle clients, clients that don't read, and players who act at the same time.

test/play.py plays 100 games at once against the built server, with players who leave, quit or hang
up, and then eight in which one runs out of time. Its referee keeps its own game, and checks every
line that each player is sent. test/computers.py has it check 40 games against computers, and times
each of their plays. test/talk.py floods tables with the longest talk, and bounds what a player is sent.
test/long_line.py sends a line of 500 MB, while others talk. test/passes.py has riders who each hold one
32 pass as fast as they can, and bounds what each player is sent.
