#!/usr/bin/env python3
"""In 300 houses on the built server, seven quit at once while a skipped eighth keeps reading.

It has to wait out two real minutes, so the gate doesn't run it. After `stet build`, run:

    PROGRAM=tmp/main PORT=7777 slow/listeners.py
"""
import asyncio
import pathlib
import resource
import sys

sys.path.insert(0, str(pathlib.Path(__file__).resolve().parent.parent / "test"))
from server import PORT, running_server

HOUSES = 300
NAMES = [letter * 20 for letter in "一丁丂七丄丅丆万"]


async def read_until(reader, last):
    heard = ""
    while line := (await reader.readline()).decode():
        heard += line
        if last in line:
            return heard
    raise AssertionError(f"disconnected after {heard[-200:]}")


async def play(house):
    await asyncio.sleep(house / 100)
    clients = []
    for name in NAMES:
        reader, writer = await asyncio.open_connection("127.0.0.1", PORT)
        writer.write(f"join h{house} {name}\n".encode())
        await read_until(reader, "moves into")
        clients.append((reader, writer))

    (reader, writer), *others = clients
    writer.write(b"start\n")
    await read_until(reader, "> Rank")
    await asyncio.sleep(121)
    others[0][1].write(f"skip {NAMES[0]}\n".encode())
    await read_until(reader, "Your misery")
    for _, other in others:
        other.write(b"quit\n")

    week = await read_until(reader, "Waiting for 2 more.")
    assert week.count("\nToday ") == 7 and "=== The week's misery ===" in week
    writer.write(b"look\n")
    assert await read_until(reader, "Housemates") == f"Housemates: {NAMES[0]}.\n"
    for _, each in clients:
        each.close()


async def play_houses():
    await asyncio.wait_for(asyncio.gather(*(play(house) for house in range(HOUSES))), 180)


_, max_files = resource.getrlimit(resource.RLIMIT_NOFILE)
resource.setrlimit(resource.RLIMIT_NOFILE, (max_files, max_files))
with running_server():
    asyncio.run(play_houses())
