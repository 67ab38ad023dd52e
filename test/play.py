#!/usr/bin/env python3
"""Fills many houses on the built server, over real sockets.

The test runner gives the program's path in PROGRAM, and a free port in PORT.
"""
import asyncio
import os
import subprocess

PORT = int(os.environ["PORT"])
HOUSES = 50


async def housemate(house, name, size):
    reader, writer = await asyncio.open_connection("127.0.0.1", PORT)
    writer.write(f"join {house} {name}\n".encode())
    while line := (await reader.readline()).decode():
        if "Housemates:" in line and line.count(",") == size - 1:
            return writer
    raise AssertionError(f"{name} in {house} was disconnected")


async def fill_house(house, size):
    await asyncio.gather(*(housemate(house, f"p{i}", size) for i in range(size)))


async def fill_houses():
    houses = asyncio.gather(*(fill_house(f"h{i}", 3 + i % 6) for i in range(HOUSES)))
    await asyncio.wait_for(houses, 50)


command = [os.environ["PROGRAM"], "--listen", f"127.0.0.1:{PORT}"]
with subprocess.Popen(command, stdout=subprocess.PIPE) as server:
    try:
        assert server.stdout.readline().startswith(b"listening"), "the server didn't start"
        asyncio.run(fill_houses())
        server.terminate()
        assert server.wait(10) == 0, "the server didn't stop cleanly"
    finally:
        server.kill()
