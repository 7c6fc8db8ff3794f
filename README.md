# One Gear Higher

One Gear Higher is a card game for three to six players, and this is a TCP server for playing it with
friends or against computers. The cards are a bicycle's sprockets. Each play has to beat the last gear,
and the first player to run out of cards wins.

## A first game
Build the server and start it:

    stet build
    tmp/main --listen 127.0.0.1:9000

In another terminal, connect with any client that sends plain lines:

    nc 127.0.0.1 9000

To start a game against two computers, type the four lines that are marked with `>`, without the mark.

      welcome: this is One Gear Higher. Type join NAME, or help
    > join ann
      joined: ann
      table: main has ann
      hint: type bot to add a computer rider
    > bot
      joined: bot1
      table: main has ann, bot1 (computer)
    > bot
      joined: bot2
      table: main has ann, bot1 (computer), bot2 (computer)
      ready: anyone may type start
    > start
      start: the order of play is ann, bot2, bot1
      hand: 10 12 14 14 16 24 24 26 28 30
      road: Pine Run, downhill. Then comes Orchard Rise, uphill
      turn: ann, to go higher than 14/24 (0.583)
      cards: ann 10, bot2 10, bot1 10
      hand: 10 12 14 14 16 24 24 26 28 30
      shift: front 16    16/24 (0.667)
      shift: both 16 24  16/24 (0.667)
      shift: both 16 26  16/26 (0.615)
      go: type one of those shifts, or pass, within 60s

The lines from `start:` to the last `shift:` depend on the deal, so yours will differ, and the computers
may move before you do. When you read `go:`, type one of your own shifts. Ann could type `both 16 26`.

## The game
- There are five sprocket cards of each even size from 10 to 32 teeth. Everyone is dealt ten.
- The bicycle has a front and a rear wheel, and its gear is the fraction front/rear. In your turn,
  pass, or shift by putting a card from your hand on one wheel or on each.
- Downhill the new gear must be higher, and uphill lower. Equal ratios, such as 24/16 and 30/20,
  never beat each other.
- Neither wheel may change by more than 6 teeth, and the two must total 34 to 50.
- A turn lasts 60 seconds, unless the server is started with `--turn-seconds N`, from 1 to 86400.
- You may shift again after a pass. If you have no legal shift, the server passes for you.
- When everyone still racing has passed in a row, the chain drops. The next of the twelve road cards
  sets the slope and the gear, and whoever passed last leads. You can always see which road is next.
- If your pass, or your running out of time, brings the turn straight back to you, you're on a new road.
  Your first `pass` there is refused, in case it was late or doubled, and your next is taken. A legal
  shift is always taken at once, so a late one may be played on the new road.
- Riders who pass far faster than anyone types are slowed down, and not refused.
- Players rank in the order that their hands empty, and the game ends when one is left.

The largest and smallest sprockets are the hardest to shed, so play them when you can.

| Type | To |
|-|-|
| `join NAME`, `join NAME TABLE` | sit at the table `main`, or at another |
| `bot` | seat a computer rider at your table, between games |
| `unbot` | unseat the computer that was seated last, between games |
| `start` | deal a game at your table |
| `front 22`, `rear 18`, `both 22 18` | shift |
| `pass` | play nothing this turn |
| `look` | see the road, the gear, your hand and your shifts again |
| `say TEXT` | talk to everyone at your table |
| `leave`, `quit` | leave the table, or the server |
| `help` | see the rules and these commands |

Each line from the server begins with a word and a colon.

## Playing with friends
Each of you connects and types `join NAME TABLE`, with the same table. Once three are seated, any of you
types `start`. Choose a table of your own and not `main`, because anyone seated may start a game, and
nobody can join during one.

Nothing is saved, and there are no accounts. A lost connection can hold its seat and its name for many
minutes, so if yours is taken when you come back, join under another.

The game isn't for stakes. Its shuffle uses a fast generator with a 63-bit seed, and a determined cheat
who could search those seeds would learn every hand.

## Talking
Once you're seated, you can talk at any time, in or out of turn. If Ann types `say One more game?`,
every person at her table reads this, and so does she:

    said: ann, One more game?

- A line is 256 bytes at most, which leaves 252 for the text after `say` and a space. A longer line
  is refused whole, and costs you nothing. An accented letter takes two bytes or more.
- Any UTF-8 will do, except for control characters and those that break a line or override its direction
  (U+2028 to U+202E, and U+2066 to U+2069). The text is never taken as a command, though it may look
  like two lines if your terminal wraps it.
- Talking isn't a move, so your turn's timer keeps running.
- A flood of talk is slowed down, and not refused. Whatever you type next waits behind it, so a move
  may miss your turn, or be played in a later one.

## Computer riders
- A computer takes the first free name of `bot1`, `bot2` and so on, and `table:` lines put `(computer)`
  after it. It counts toward the three that a game needs, and stays for the next game.
- Between games, a person who joins a full table replaces the computer that was seated last. When the
  last person goes, the computers and any game go too.
- A computer never passes if it has a shift, and plays about a second after its turn begins. It never
  misses a turn.
- It sheds its hard cards first. A shift scores the sum of its cards' distances from 21 teeth, so
  `both 26 18` scores 8. It plays the highest score, and of equals the highest gear downhill, or the
  lowest uphill.
- Once no person is still racing, the computers finish at once, and you're told only their places.

## What's proved
`stet prove` shows that these hold for every deal and every move.

- **Plays.** A play is accepted exactly when the rules allow it, and just those shifts are listed, each
  once. Equal ratios never beat each other, and the chain always fits. A refused play changes nothing and
  has a true reason. An accepted one costs just the cards that were played.
- **Passes.** The chain drops exactly when everyone still racing has passed in a row. The server passes
  only for those who have no shift, and always comes to someone who has one. A doubled pass counts once.
- **Places.** Everyone is dealt ten cards and has one place. Emptying your hand gives you the best place
  that's still free, and leaving gives you the worst.
- **Turns.** Each move gives the next person a whole turn. A refused move, talk or someone else's
  leaving doesn't change the deadline. A missed turn counts only against the person who missed it.
- **Seats.** A table refuses `join`, `bot`, `unbot` and `start` only for a true reason, and then unseats
  nobody. It's only too full for you if six people sit there, and it goes when its last person does.
- **Computers.** A computer plays its best legal shift by the rule above. Its choice depends only on its
  own hand, the gear and the slope.
- **Talk.** A remark is addressed to just the people at your table, once each and under your name. It
  can't hold a line break, an ASCII control character or an override of direction.
- **Hidden hands.** A hand and its shifts are addressed only to their owner. The game's answers tell you
  nothing of another hand but its size, the cards that it plays and when it has no shift. Since a
  computer's rule is known, its plays and its place do give you hints.

## What's only tested
`stet test --scripts` tries these, on a simulated network and on the built server. In over a hundred of
those games, a separate referee works out every line that each player should be sent.

- The server understands what you type, and passes it to your table as yours. It refuses a line that's
  too long, and any other remark that isn't plain text.
- Everyone is told of each move and of the ranking, in the right words, and a line reaches only the
  connection that it's addressed to.
- The deal shares out the right deck, and a game ends if players shift when they can.
- Turns run out on time, and a second missed turn in a row costs the seat.
- Computers take the first free name, play within two seconds, never face a tie, and finish at once
  exactly when no person is still racing.
- Floods of joins, passes or talk can't get you disconnected. Ordinary play isn't slowed, and a slowed
  pass doesn't cost a turn.
- The server copes with hang-ups, idle clients, clients that don't read, players who act at the same
  time, and being shut down.

Nothing checks whether a cheat could work out the hands from timing, or from the shuffle's seed.
