#!/usr/bin/env python3
"""Empties 1,001 of the fullest houses on the built server, one after another.

Each has the longest names, and is cut off with seven of the longest picks in.
"""
import re
import socket

from server import PORT, running_server

HOUSES = 1001
NAMES = [letter * 20 for letter in "abcdefgh"]
LONGEST_WORD = "w" * (1024 - len("pick  8"))


class Client:
    def __init__(self):
        self.socket = socket.create_connection(("127.0.0.1", PORT), timeout=20)
        self.lines = self.socket.makefile(encoding="utf-8")

    def ask(self, command, last):
        """Returns what arrives, up to the first line that has `last` or is a refusal."""
        self.socket.sendall(f"{command}\n".encode())
        heard = ""
        for line in self.lines:
            heard += line
            if last in line or line.startswith("Sorry"):
                return heard
        raise AssertionError(f"disconnected after {heard}")

    def do(self, command, last):
        heard = self.ask(command, last)
        assert "Sorry" not in heard, heard
        return heard

    def hang_up(self):
        """Returns once the server has noticed."""
        self.socket.shutdown(socket.SHUT_WR)
        self.lines.read()
        self.lines.close()
        self.socket.close()


def fill_and_empty(house):
    """Returns the rejoin line of a housemate who had picked."""
    clients, rejoins = {name: Client() for name in NAMES}, {}
    for name, client in clients.items():
        rejoins[name] = re.search(r"rejoin .*", client.do(f"join {house} {name}", "rejoin"))[0]

    news = clients[NAMES[0]].do("start", "Round the table")
    seats = re.search(r"Round the table: (.*)\.", news)[1].split(", ")
    for name in seats:
        clients[name].do("rank b c d i l s t v", "Your misery")
    for flap, (name, chore) in enumerate(zip(seats, "bcdilst"), 1):
        clients[name].do(f"write {chore} {flap}", "You write")
    for name in seats[:7]:
        clients[name].do(f"pick {LONGEST_WORD} 8", "You pick")
    for client in clients.values():
        client.hang_up()
    return rejoins[seats[0]]


def check_houses():
    rejoins = [fill_and_empty(f"{house:020}") for house in range(HOUSES)]
    assert "no seat is being kept" in Client().ask(rejoins[0], "is back")
    for rejoin in rejoins[1:]:
        client = Client()
        reply = client.do(rejoin, "Waiting for")
        assert f"\nYou pick {LONGEST_WORD} and 8.\n" in reply and "| 1 bins " in reply, reply
        client.hang_up()


with running_server():
    check_houses()
