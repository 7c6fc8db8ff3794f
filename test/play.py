#!/usr/bin/env python3
"""Plays whole games against the built server, at many tables at once, over real sockets.

A referee at each table checks every line that each player is sent. TABLES may ask for more load.
"""
import asyncio
import os
import random
import time

from harness import connect, with_server
from referee import Referee, seen

TABLES = int(os.environ.get("TABLES", 100))


async def run_table(number, turn_seconds, naps=()):
    """Plays one game. `naps` says which of their first turns the player p0 sleeps through."""
    referee, naps = Referee(f"t{number}", turn_seconds), list(naps)
    has_leavers = number % 3 != 0 and not naps
    for at in range(3 + number % 4):
        await referee.seat(f"p{at}")

    began = time.monotonic()  # The server can't have begun the turn before this.
    await referee.deal()
    while len(referee.racing()) > 1:
        shifts = await referee.open_turn()
        if random.random() < 0.2:
            await referee.meddle()
        if has_leavers and random.random() < (0.2 if referee.finished else 0.02):
            bystanders = [player for player in referee.seats if player is not referee.turn]
            await referee.walk_out(random.choice(bystanders))
            if len(referee.racing()) == 1:
                break

        if referee.turn.name == "p0" and naps and naps.pop(0):
            await referee.sleep_through_turn()
            began += turn_seconds
            assert time.monotonic() >= began, "a turn was cut short"
            continue

        began = time.monotonic()
        is_last_to_pass = all(player in referee.passed for player in referee.racing()[1:])
        if has_leavers and random.random() < (0.6 if is_last_to_pass else 0.01):
            await referee.walk_out(referee.turn)
        else:
            await referee.move(shifts, pass_rate=0.3 if has_leavers else 0.1)

    await referee.end()


async def flood():
    """Asks for the longest reply many times over, with lines of the greatest length."""
    player = await connect("flooder")
    player.send(("help".ljust(256) + "\n") * 5000 + "quit")
    replies = await player.reader.read()
    assert replies.count(b"help: Be the first") == 5000
    assert replies.endswith(b"bye: thanks for riding\n")


async def play_under_load():
    began = time.monotonic()
    await asyncio.gather(flood(), *(run_table(number, 60) for number in range(TABLES)))
    print(f"{TABLES} games in {time.monotonic() - began:.1f} s")


async def play_against_the_clock():
    naps = [[True, True], [True, False, True, True]]
    await asyncio.gather(*(run_table(n, 4, naps[n // 4]) for n in range(8)))


with_server([], play_under_load)
with_server(["--turn-seconds", "4"], play_against_the_clock)
print(dict(seen))
assert len(seen) == 9, "one of the rarer events never came up"
