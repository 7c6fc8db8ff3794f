#!/usr/bin/env python3
"""Plays one person against two to five computers on the built server, with one-second turns.

Ann keeps a card back, so the computers play out their whole hands in front of her. That tells what
they were dealt. The referee then goes over the game again, and works out every line that she
should have been sent, with each computer's choice. TABLES may ask for more load.
"""
import asyncio
import os
import random
import time
from collections import Counter

from harness import Player, join, with_server
from referee import NEW_ROAD, RATIOS, Referee, cards_of, shifted

TABLES = int(os.environ.get("TABLES", 40))

pauses = []  # in seconds, from each computer's turn: line to its played: line


class Computer(Player):
    def __init__(self, name, story):
        super().__init__(name, None, None)
        shifts = [line.split(", ")[1] for line in story if line.startswith(f"played: {name},")]
        self.hand = sum(map(cards_of, shifts), Counter())

    async def hear(self, *lines):
        pass


def best(shifts, gear, slope):
    def merit(shift):
        score = sum(abs(card - 21) for card in cards_of(shift).elements())
        ratio = RATIOS[shifted(gear, shift)]
        return score, ratio if slope == "downhill" else -ratio

    most = max(map(merit, shifts))
    (choice,) = [shift for shift in shifts if merit(shift) == most]
    return choice


async def ride(number, computers):
    """Plays a game, and returns its lines and Ann's moves."""
    await asyncio.sleep(random.random())  # Games start at any point between the server's ticks.
    ann = await join("ann", f"t{number}")
    table = f"table: t{number} has ann"
    await ann.hear("joined: ann", table, "hint: type bot to add a computer rider")
    for count in range(1, computers + 1):
        ann.send("bot")
        table += f", bot{count} (computer)"
        await ann.hear(f"joined: bot{count}", table)
        if count >= 2:
            await ann.hear("ready: anyone may type start")

    ann.send("start")
    story, moves = [], []
    while not story or not story[-1].startswith("over: "):
        story.append(await ann.read(""))
        kind, rest = story[-1].split(": ")
        if kind == "turn":
            began, shifts = time.monotonic(), []
        elif kind == "played" and rest.startswith("bot"):
            pauses.append(time.monotonic() - began)
        elif kind == "hand":
            held = len(rest.split())
        elif kind == "shift":
            shifts.append(rest.split("  ")[0])
        elif kind == "go":
            moves.append(random.choice(shifts) if held > 2 else "pass")
            ann.send(moves[-1])
        elif story[-1] == NEW_ROAD:
            ann.send("pass")

    await ann.quit()
    return story, moves


async def judge(story, moves):
    ann = Player("ann", asyncio.StreamReader(), None)
    ann.reader.feed_data("".join(f"{line}\n" for line in story).encode())
    ann.reader.feed_eof()
    order = (await ann.read("start: the order of play is ")).split(", ")
    ann.hand = Counter(map(int, (await ann.read("hand: ")).split()))

    referee = Referee("", turn_seconds=1)
    referee.seats = [ann]
    referee.ring = [ann if name == "ann" else Computer(name, story) for name in order]
    referee.turn = referee.ring[0]
    assert all(sum(player.hand.values()) == 10 for player in referee.ring)
    await referee.begin_road()
    while len(referee.racing()) > 1:
        shifts = await referee.open_turn()
        move = moves.pop(0) if referee.turn is ann else best(shifts, referee.gear, referee.slope)
        if move == "pass" and referee.passer is ann:
            await ann.hear(NEW_ROAD)
        await (referee.passes() if move == "pass" else referee.plays(move))

    for place, player in enumerate(referee.finished + [ann], 1):
        await ann.hear(f"rank: {place} {player.name}")
    await ann.hear("over: type start to play again")


async def play_against_computers():
    for game in await asyncio.gather(*(ride(number, 2 + number % 4) for number in range(TABLES))):
        await judge(*game)


with_server(["--turn-seconds", "1"], play_against_computers)
print(f"{len(pauses)} plays by computers, after {min(pauses):.2f} to {max(pauses):.2f} s")
assert 0.5 <= min(pauses) and max(pauses) <= 2
