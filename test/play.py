#!/usr/bin/env python3
"""Runs the built server, which PROGRAM names, on PORT, and talks to it over real sockets."""
import asyncio
import os
import subprocess

PORT = int(os.environ["PORT"])


async def read_until(reader, prefix):
    while True:
        line = (await reader.readline()).decode()
        assert line, f"the connection closed before {prefix!r}"
        if line.startswith(prefix):
            return line.rstrip("\n")


async def sit(name, table):
    reader, writer = await asyncio.open_connection("127.0.0.1", PORT)
    writer.write(f"join {name} {table}\n".encode())
    await read_until(reader, f"joined: {name}")
    return reader, writer


async def main():
    await asyncio.gather(*(sit(f"p{i}", f"t{i // 6}") for i in range(120)))


server = subprocess.Popen(
    [os.environ["PROGRAM"], "--listen", f"127.0.0.1:{PORT}"], stdout=subprocess.PIPE
)
try:
    assert server.stdout.readline().startswith(b"listening on ")
    asyncio.run(asyncio.wait_for(main(), 120))
    server.terminate()
    assert server.wait(10) == 0
finally:
    server.kill()
