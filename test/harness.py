"""Starts the built server, and connects players to it. The scripts in this folder share this.

PROGRAM names the server, and PORT is a free port.
"""
import asyncio
import os
import subprocess
from collections import Counter

PORT = int(os.environ["PORT"])


def with_server(options, scenario):
    command = [os.environ["PROGRAM"], "--listen", f"127.0.0.1:{PORT}", *options]
    server = subprocess.Popen(command, stdout=subprocess.PIPE)
    try:
        assert server.stdout.readline().startswith(b"listening on ")
        asyncio.run(asyncio.wait_for(scenario(), 120))
        server.terminate()
        assert server.wait(10) == 0
    finally:
        server.kill()


async def connect(name):
    player = Player(name, *await asyncio.open_connection("127.0.0.1", PORT))
    await player.read("welcome: ")
    return player


async def join(name, table):
    """Connects a player who asks for a seat. The answer is left for the caller to read."""
    player = await connect(name)
    player.send(f"join {name} {table}")
    return player


class Player:
    def __init__(self, name, reader, writer):
        self.name, self.reader, self.writer = name, reader, writer
        self.hand, self.missed = Counter(), 0

    def send(self, line):
        self.writer.write(f"{line}\n".encode())

    async def read(self, prefix):
        line = (await self.reader.readline()).decode()
        assert line.startswith(prefix), f"{self.name} expected {prefix!r}, and got {line!r}"
        return line[len(prefix):-1]

    async def hear(self, *lines):
        for line in lines:
            await self.read(f"{line}\n")

    async def quit(self):
        self.send("quit")
        assert await self.reader.read() == b"bye: thanks for riding\n"
        self.writer.close()

    def hand_line(self):
        return "hand: " + " ".join(map(str, sorted(self.hand.elements())))
