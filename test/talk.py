#!/usr/bin/env python3
"""Floods tables on the built server with the longest talk, from players with the longest names.

At each table, Ann reads slowly while five others talk as fast as they can. At half of the tables
they keep their seats. At the rest they reset their connections and come back, to shake off their
pace. TABLES may ask for more load.
"""
import asyncio
import os
import socket
import struct
import time

from harness import join, with_server

TABLES = int(os.environ.get("TABLES", 10))
SECONDS = 8
REMARK = "é" * 126  # With "say ", that's a line of 256 bytes.
READ_RATE = 8000  # bytes a second

totals = []  # the bytes that each Ann was sent


async def flood(name, table, until, comes_back):
    while time.monotonic() < until:
        player = await join(name, table)
        player.send("\n".join([f"say {REMARK}"] * 200))
        while time.monotonic() < until:
            line = await player.reader.readline()
            assert line, f"{name} was disconnected"
            if line.startswith(b"refused: "):
                await asyncio.sleep(0.2)
                break
            if comes_back and line.startswith(f"said: {name}".encode()):
                break
        linger = struct.pack("ii", 1, 0)
        connection = player.writer.get_extra_info("socket")
        connection.setsockopt(socket.SOL_SOCKET, socket.SO_LINGER, linger)
        player.writer.transport.abort()


async def read_slowly(ann, names):
    remarks = {f"said: {name}, {REMARK}\n" for name in names}
    total = heard = 0
    while (line := await ann.read("") + "\n") != "said: ann, still here\n":
        assert line in remarks or line.startswith(("joined: ", "left: ", "table: ", "ready: ")), line
        heard += line in remarks
        total += len(line.encode())
        await asyncio.sleep(len(line.encode()) / READ_RATE)
    assert heard >= 30, heard
    totals.append(total)


async def run_table(number):
    table = f"t{number}".ljust(16, "x")
    names = [f"p{at}".ljust(16, "x") for at in range(5)]
    ann = await join("ann", table)
    await ann.hear("joined: ann", f"table: {table} has ann", "hint: type bot to add a computer rider")

    began = time.monotonic()
    reading = asyncio.create_task(read_slowly(ann, names))
    await asyncio.gather(*(flood(name, table, began + SECONDS, number % 2) for name in names))
    ann.send("say still here")
    await reading
    ann.writer.close()


async def flood_tables():
    await asyncio.gather(*(run_table(number) for number in range(TABLES)))


with_server([], flood_tables)
print(f"in {SECONDS} s of flooding, a player was sent {min(totals)} to {max(totals)} bytes")
assert max(totals) <= 24_000 + 4000 * SECONDS
