#!/usr/bin/env python3
"""Sends the built server one line of 500 MB, while another player talks.

A connection may use 2 MB, so the server would end Ann's if it kept the line.
"""
import asyncio
import time

from harness import with_server
from referee import Referee

MEGABYTE = b"quit " * 200_000


async def send_long_line():
    table = Referee("main", 60)
    await table.seat("ann")
    await table.seat("bob")
    ann, bob = table.seats
    ann.writer.write(MEGABYTE)
    await ann.hear("refused: that line is over 256 bytes")
    for count in range(50):
        ann.writer.write(MEGABYTE * 10)
        bob.send(f"say {count}")
        await table.all_hear(f"said: bob, {count}")
        await ann.writer.drain()

    ann.send("quit\nlook")
    await ann.hear(table.roll_call())
    await ann.quit()


began = time.monotonic()
with_server([], send_long_line)
print(f"a line of 500 MB in {time.monotonic() - began:.1f} s")
