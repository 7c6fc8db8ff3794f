"""A referee, who keeps a table's game by README.md's rules, with Python's exact fractions.

It learns only the deal and the order of the roads from the server, and works out every other line
that each player must be sent. So a line that shows someone else's cards fails too.
"""
import random
from collections import Counter
from fractions import Fraction

from harness import join

SIZES = range(10, 33, 2)
NEW_ROAD = "refused: this is a new road. Type pass again if you mean it"

# Each shift as it's typed, with the cards that it puts on the front and the rear.
SHIFTS = {f"front {f}": (f, None) for f in SIZES}
SHIFTS |= {f"rear {r}": (None, r) for r in SIZES}
SHIFTS |= {f"both {f} {r}": (f, r) for f in SIZES for r in SIZES}
RATIOS = {(f, r): Fraction(f, r) for f in SIZES for r in SIZES}

# The slope and the starting gear of each road.
ROADS = {
    "Summit Drop": ("downhill", (12, 30)), "Long Drag": ("uphill", (30, 12)),
    "Pine Run": ("downhill", (14, 24)), "Chapel Hill": ("uphill", (24, 14)),
    "Vineyard Way": ("downhill", (18, 26)), "Orchard Rise": ("uphill", (26, 18)),
    "Mill Lane": ("downhill", (20, 20)), "Switchbacks": ("uphill", (20, 20)),
    "River Road": ("downhill", (24, 16)), "Goat Track": ("uphill", (16, 24)),
    "Harbor Dash": ("downhill", (26, 16)), "Cobbled Wall": ("uphill", (16, 26)),
}

seen = Counter()  # how often each of the rarer events came up


def cards_of(shift):
    return Counter(card for card in SHIFTS[shift] if card)


def shifted(gear, shift):
    return tuple(card or wheel for card, wheel in zip(SHIFTS[shift], gear))


def ratio(gear):
    return f"{gear[0]}/{gear[1]} ({int(Fraction(*gear) * 1000 + Fraction(1, 2)) / 1000:.3f})"


def objections(shift, hand, gear, slope):
    """Every true reason to refuse a shift."""
    front, rear = shifted(gear, shift)
    rise = RATIOS[front, rear] - RATIOS[gear]
    reasons = {
        "that isn't in your hand":
            any(hand[card] < SHIFTS[shift].count(card) for card in SHIFTS[shift] if card),
        "the chain can't hop more than 6 teeth on a wheel":
            abs(front - gear[0]) > 6 or abs(rear - gear[1]) > 6,
        "the chain doesn't reach round more than 50 teeth in all": front + rear > 50,
        "the chain sags on fewer than 34 teeth in all": front + rear < 34,
        "that's the same ratio, so it doesn't beat the gear": rise == 0,
        "the gear has to go higher downhill, and lower uphill":
            rise < 0 if slope == "downhill" else rise > 0,
    }
    return [reason for reason, is_true in reasons.items() if is_true]


class Referee:
    def __init__(self, name, turn_seconds):
        self.name, self.turn_seconds = name, turn_seconds
        self.seats = []
        self.ring = []  # the order of play, which never changes
        self.turn = None  # a player
        self.passer = None  # whoever made the last choice, if it was to pass or to run out of time
        self.passed, self.finished, self.left = [], [], []  # each from the earliest
        self.deck, self.roads_ridden = [], 0
        self.slope = self.gear = self.road_line = None

    async def all_hear(self, *lines):
        for player in self.seats:
            await player.hear(*lines)

    def roll_call(self):
        return f"table: {self.name} has {', '.join(player.name for player in self.seats)}"

    def racing(self):
        """From the player whose turn it is, or would be if they were still in."""
        at = self.ring.index(self.turn)
        return [p for p in self.ring[at:] + self.ring[:at] if p not in self.finished + self.left]

    def move_turn_on(self):
        self.turn = next(player for player in self.racing() if player is not self.turn)

    def legal_shifts(self):
        hand = self.turn.hand
        within = {None, *hand}
        candidates = [shift for shift, cards in SHIFTS.items() if within.issuperset(cards)]
        return [s for s in candidates if not objections(s, hand, self.gear, self.slope)]

    def turn_line(self):
        way = "higher" if self.slope == "downhill" else "lower"
        return f"turn: {self.turn.name}, to go {way} than {ratio(self.gear)}"

    def cards_line(self):
        return "cards: " + ", ".join(f"{p.name} {sum(p.hand.values())}" for p in self.racing())

    async def seat(self, name):
        player = await join(name, self.name)
        self.seats.append(player)
        await self.all_hear(f"joined: {name}", self.roll_call())
        if len(self.seats) >= 3:
            await self.all_hear("ready: anyone may type start")
        else:
            await player.hear("hint: type bot to add a computer rider")

    async def deal(self):
        random.choice(self.seats).send("start")
        (order,) = {await player.read("start: the order of play is ") for player in self.seats}
        by_name = {player.name: player for player in self.seats}
        self.ring = [by_name.pop(name) for name in order.split(", ")]
        assert not by_name
        self.turn = self.ring[0]
        for player in self.seats:
            player.hand = Counter(map(int, (await player.read("hand: ")).split()))
            assert sum(player.hand.values()) == 10
        dealt = sum((player.hand for player in self.seats), Counter())
        assert not dealt - Counter({size: 5 for size in SIZES}), dealt
        await self.begin_road()

    async def begin_road(self):
        (line,) = {await player.read("road: ") for player in self.seats}
        for at, shown in enumerate(line.split(". Then comes "), self.roads_ridden):
            title, slope = shown.split(", ")
            if at == len(self.deck) < len(ROADS):
                assert title not in self.deck, (title, self.deck)
                self.deck.append(title)
            assert title == self.deck[at % len(ROADS)], (line, self.deck)
            assert slope == ROADS[title][0], line
        self.slope, self.gear = ROADS[self.deck[self.roads_ridden % len(ROADS)]]
        self.road_line = f"road: {line}"
        self.roads_ridden += 1

    async def drop_chain_if_due(self):
        if len(self.racing()) < 2 or any(player not in self.passed for player in self.racing()):
            return False
        await self.all_hear("dropped: everyone has passed, and the chain comes off")
        self.turn = [player for player in self.passed if player not in self.left][-1]
        self.passed = []
        await self.begin_road()
        return True

    async def passes(self, why=""):
        await self.all_hear(f"passed: {self.turn.name}{why}")
        self.passed.append(self.turn)
        if why != ", who has no shift":
            self.passer = self.turn
        if not await self.drop_chain_if_due():
            self.move_turn_on()

    async def plays(self, shift):
        player = self.turn
        self.gear, self.passed, self.passer = shifted(self.gear, shift), [], None
        player.hand -= cards_of(shift)
        await self.all_hear(f"played: {player.name}, {shift}, for {ratio(self.gear)}")
        if not player.hand:
            self.finished.append(player)
            await self.all_hear(f"finished: {player.name} takes place {len(self.finished)}")
        self.move_turn_on()

    async def leaves(self, player):
        self.seats.remove(player)
        await self.all_hear(f"left: {player.name}", self.roll_call())
        if player in self.finished:
            seen["finisher left"] += 1
            return
        self.left.append(player)
        if player is self.turn:
            self.passer = None
        if await self.drop_chain_if_due():
            seen["leaver dropped the chain"] += 1
        elif player is self.turn:
            self.move_turn_on()

    async def open_turn(self):
        while not (shifts := self.legal_shifts()):
            seen["no shift"] += 1
            await self.passes(", who has no shift")
        await self.all_hear(self.turn_line())
        await self.turn.hear(
            self.cards_line(),
            self.turn.hand_line(),
            *(f"shift: {shift:10}  {ratio(shifted(self.gear, shift))}" for shift in shifts),
            f"go: type one of those shifts, or pass, within {self.turn_seconds}s",
        )
        return shifts

    async def end(self):
        for place, player in enumerate(self.finished + self.racing() + self.left[::-1], 1):
            note = " (left)" if player in self.left else ""
            await self.all_hear(f"rank: {place} {player.name}{note}")
        await self.all_hear("over: type start to play again")
        while self.seats:
            player = self.seats.pop()
            await player.quit()
            await self.all_hear(f"left: {player.name}", self.roll_call())

    async def meddle(self):
        """Someone else talks, looks at the table, and tries to move out of turn."""
        player = random.choice([player for player in self.seats if player is not self.turn])
        remark = random.choice(["pass", "quit", "front 20", "Allez,  René", "x" * 252])
        player.send(f"say {remark}")
        await self.all_hear(f"said: {player.name}, {remark}")
        player.send(f"look\npass\n{random.choice(list(SHIFTS))}")
        await player.hear(self.roll_call(), self.road_line, self.turn_line(), self.cards_line())
        if player.hand:
            await player.hear(player.hand_line())
        await player.hear("refused: it isn't your turn", "refused: it isn't your turn")

    async def move(self, shifts, pass_rate):
        """The player tries a shift that must be refused, and then makes a real move."""
        player = self.turn
        wrongs = [shift for shift in SHIFTS if shift not in shifts]
        held = [s for s in wrongs if all(player.hand[card] for card in SHIFTS[s] if card)]
        wrong = random.choice(wrongs + 5 * held)
        move = "pass" if random.random() < pass_rate else random.choice(shifts)
        player.send(f"{wrong}\n{move}")
        reason = await player.read("refused: ")
        assert reason in objections(wrong, player.hand, self.gear, self.slope), (wrong, reason)
        if move == "pass" and self.passer is player:
            seen["passed again on a new road"] += 1
            await player.hear(NEW_ROAD)
            player.send("pass")
        player.missed = 0
        await (self.passes() if move == "pass" else self.plays(move))

    async def walk_out(self, player):
        way = random.choice(["leave", "quit", "hang up"])
        seen[way] += 1
        if way == "leave":
            player.send("leave")
            await player.hear(f"left: {player.name}")
        if way == "hang up":
            player.writer.close()
        else:
            await player.quit()
        await self.leaves(player)

    async def sleep_through_turn(self):
        player = self.turn
        player.missed += 1
        if player.missed == 1:
            seen["ran out of time"] += 1
            return await self.passes(", who ran out of time")
        seen["lost a seat"] += 1
        await self.all_hear(f"away: {player.name} has missed 2 turns in a row")
        await player.hear(f"left: {player.name}")
        await self.leaves(player)
        await player.quit()
