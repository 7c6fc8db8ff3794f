#!/usr/bin/env python3
"""Has riders on the built server pass as fast as they can, each with just one 32.

They seldom have a shift, so each pass is followed by many that the server makes. There's a table of
six and a table of three, and at each, one player has finished. That's done again with one-second
turns, which nobody may miss for being slowed. SECONDS may ask for a longer flood.
"""
import asyncio
import itertools
import os
import time
from collections import Counter

from harness import join, with_server
from referee import NEW_ROAD, cards_of

SECONDS = int(os.environ.get("SECONDS", 8))


async def deal(size):
    """Deals until all but one have a 32. Returns the players, from the one who is to finish."""
    for number in itertools.count():
        players = []
        for at in range(size):
            player = await join(f"p{at}".ljust(16, "x"), f"t{size}x{number}")
            await player.read("joined: ")
            players.append(player)

        players[0].send("start")
        for player in players:
            await player.reader.readuntil(b"hand: ")
            player.hand = Counter(map(int, (await player.read("")).split()))
        if sum(32 in player.hand for player in players) >= size - 1:
            return sorted(players, key=lambda player: player.hand[32])
        for player in players:
            player.writer.close()


class Table:
    def __init__(self, players):
        self.players = players
        self.is_ready, self.may_flood = asyncio.Event(), asyncio.Event()
        self.sent = {player: [] for player in players}  # the time and size of each line of the flood
        self.passes = 0

    def kept(self, player):
        return Counter() if player is self.players[0] else Counter([32])

    async def ride(self, player):
        shifts = []
        while True:
            line = await player.read("")
            assert line == NEW_ROAD or not line.startswith(("refused: ", "bye: ")), line
            assert not line.endswith("who ran out of time"), line
            if self.may_flood.is_set():
                self.sent[player].append((time.monotonic(), len(line) + 1))
                self.passes += line == f"passed: {player.name}"

            if line == NEW_ROAD:
                player.send("pass")
            elif line.startswith("shift: "):
                shifts.append(line[len("shift: "):].split("  ")[0])
            elif line.startswith("go: "):
                if all(each.hand == self.kept(each) for each in self.players):
                    self.is_ready.set()
                    await self.may_flood.wait()
                spare = player.hand - self.kept(player)
                move = next((shift for shift in shifts if not cards_of(shift) - spare), "pass")
                if move != "pass":
                    player.hand -= cards_of(move)
                player.send(move)
                shifts = []


def worst_burst(lines):
    """The most that was sent in any stretch of time, beyond 4 KB for each of its seconds."""
    worst = excess = previous = 0
    for at, size in lines:
        excess = max(0, excess - 4000 * (at - previous)) + size
        worst, previous = max(worst, excess), at
    return round(worst)


async def flood(size, pause):
    table = Table(await deal(size))
    riding = asyncio.gather(*map(table.ride, table.players))
    await table.is_ready.wait()
    await asyncio.sleep(pause)
    table.may_flood.set()
    await asyncio.wait([riding], timeout=SECONDS)
    assert not riding.done(), riding.exception()
    riding.cancel()
    await asyncio.gather(riding, return_exceptions=True)

    bursts = list(map(worst_burst, table.sent.values()))
    print(f"{table.passes} passes at a table of {size}, with bursts of {bursts} bytes")
    assert max(bursts) <= 24_000 and table.passes >= 2 * SECONDS


async def flood_tables(pause):
    await asyncio.gather(flood(6, pause), flood(3, pause))


# After six seconds the passes so far are forgotten, so the flood gets its whole burst.
with_server([], lambda: flood_tables(pause=6))
with_server(["--turn-seconds", "1"], lambda: flood_tables(pause=0))
