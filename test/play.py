#!/usr/bin/env python3
"""Plays whole games against the built server, at many tables at once, over real sockets.

Each player referees what it's told by README.md's rules, with Python's exact fractions.
PROGRAM names the server, PORT is a free port, and TABLES may ask for more load.
"""
import asyncio
import os
import random
import re
import subprocess
import time
from collections import Counter
from fractions import Fraction

PORT = int(os.environ["PORT"])
TABLES = int(os.environ.get("TABLES", 100))
SIZES = range(10, 33, 2)

# Each shift as it's typed, with the cards that it puts on the front and the rear.
SHIFTS = {f"front {f}": (f, None) for f in SIZES}
SHIFTS |= {f"rear {r}": (None, r) for r in SIZES}
SHIFTS |= {f"both {f} {r}": (f, r) for f in SIZES for r in SIZES}


def cards_of(shift):
    return Counter(card for card in SHIFTS[shift] if card)


def is_legal(shift, gear, slope):
    front, rear = (card or wheel for card, wheel in zip(SHIFTS[shift], gear))
    if abs(front - gear[0]) > 6 or abs(rear - gear[1]) > 6 or not 34 <= front + rear <= 50:
        return False
    new, old = Fraction(front, rear), Fraction(*gear)
    return new > old if slope == "downhill" else new < old


async def play(name, table, size):
    """Plays one game, and returns the hand that was dealt and the ranking."""
    reader, writer = await asyncio.open_connection("127.0.0.1", PORT)
    writer.write(f"join {name} {table}\n".encode())
    dealt = hand = gear = slope = None
    listed, emptied, ranking, shed, refusals_due = set(), [], [], Counter(), 0
    while True:
        line = (await reader.readline()).decode().rstrip("\n")
        kind, _, rest = line.partition(": ")
        assert kind not in ("", "bye"), f"{name} at {table} was cut off: {line!r}"
        if kind == "table" and name == "p0" and rest.count(",") == size - 1 and not dealt:
            writer.write(b"start\n")
        elif kind == "hand":
            shown = Counter(map(int, rest.split()))
            if dealt is None:
                dealt = hand = shown
            assert shown == hand, (line, hand)
        elif kind == "road":
            slope = re.search(r"\w+hill", rest)[0]
        elif kind == "turn":
            gear = tuple(map(int, re.search(r"(\d+)/(\d+)", rest).groups()))
        elif kind == "shift":
            listed.add(rest.split("  ")[0])
        elif kind == "go":
            legal = {s for s in SHIFTS if is_legal(s, gear, slope) and not cards_of(s) - hand}
            assert listed == legal, (listed, legal, hand, gear, slope)
            wrong = random.choice([s for s in SHIFTS if s not in legal])
            move = "pass" if random.random() < 0.1 else random.choice(sorted(legal))
            writer.write(f"{wrong}\n{move}\n".encode())
            listed, refusals_due = set(), refusals_due + 1
        elif kind == "refused":
            refusals_due -= 1
            assert refusals_due == 0, line
        elif kind == "played":
            player, shift, _ = rest.split(", ")
            assert is_legal(shift, gear, slope), (line, gear, slope)
            if player == name:
                hand = hand - cards_of(shift)
            shed[player] += sum(cards_of(shift).values())
            if shed[player] == 10:
                emptied.append(player)
        elif kind == "rank":
            ranking.append(rest.split()[1])
        elif kind == "over":
            assert ranking[:-1] == emptied and refusals_due == 0, (ranking, emptied)
            return dealt, ranking, writer


async def run_table(number):
    size = 3 + number % 4
    names = [f"p{i}" for i in range(size)]
    hands, rankings, writers = zip(*await asyncio.gather(*(play(n, f"t{number}", size) for n in names)))
    for writer in writers:
        writer.close()
    assert all(ranking == rankings[0] for ranking in rankings) and sorted(rankings[0]) == names
    assert max(sum(hands, Counter()).values()) <= 5


async def flood():
    """Asks for the longest reply many times over, with lines of the greatest length."""
    reader, writer = await asyncio.open_connection("127.0.0.1", PORT)
    writer.write((b"help".ljust(256) + b"\n") * 5000 + b"quit\n")
    replies = await reader.read()
    assert replies.count(b"help: Be the first") == 5000
    assert replies.endswith(b"bye: thanks for riding\n")


async def main():
    began = time.monotonic()
    await asyncio.gather(flood(), *(run_table(number) for number in range(TABLES)))
    print(f"{TABLES} games in {time.monotonic() - began:.1f} s")


server = subprocess.Popen(
    [os.environ["PROGRAM"], "--listen", f"127.0.0.1:{PORT}"], stdout=subprocess.PIPE
)
try:
    assert server.stdout.readline().startswith(b"listening on ")
    asyncio.run(asyncio.wait_for(main(), 120))
    server.terminate()
    assert server.wait(10) == 0
finally:
    server.kill()
