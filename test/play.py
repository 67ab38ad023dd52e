#!/usr/bin/env python3
"""Plays whole weeks in many houses at once on the built server, over real sockets.

Each player checks the game's rules against nothing but the lines that it's sent.
"""
import asyncio
import random
import re

from server import PORT, running_server

HOUSES = 50
MAX_LINE = 1024
CHORES = "bins cooking dishes ironing laundry shopping toilet vacuuming".split()


class Player:
    def __init__(self, house, name, size, word_length, ranking=None):
        self.house, self.name, self.size, self.word_length = house, name, size, word_length
        self.rng = random.Random(house + name)
        self.ranking = ranking or self.rng.sample(CHORES, 8)
        self.misery = self.days = 0
        self.totals = {}

    async def play(self):
        reader, writer = await asyncio.open_connection("127.0.0.1", PORT)
        writer.write(f"join {self.house} {self.name}\n".encode())
        while line := (await reader.readline()).decode():
            assert not line.startswith("Sorry"), line
            if winners := re.fullmatch(r"(.*) (wins|share the win)!\n", line):
                self.check_week(winners[1].split(" and "))
                return writer.close()
            self.observe(line.strip())
            if reply := self.answer(line):
                writer.write(f"{reply}\n".encode())
        raise AssertionError(f"{self.name} in {self.house} was disconnected")

    def answer(self, line):
        if f"{self.name} moves into" in line and line.count(",") == self.size - 1:
            return "start"
        if line.startswith("> Rank"):
            return "rank " + " ".join(self.ranking)
        if line.startswith("> Your turn"):
            flap = self.rng.choice(re.findall(r"\d", line))
            return f"write {self.favorite(self.unwritten)} {flap}"
        if line.startswith("> In secret: pick"):
            self.number = self.rng.randint(1, 8)
            pick = f"{'a' * self.word_length} {self.number}"
            return f"try {pick}\npick {pick}"
        if line.startswith("> In secret: point"):
            chores = sorted((self.held[name] for name in self.in_play), key=self.ranking.index)
            count = self.rng.randint(1, chores.index(self.held[self.name]) + 1)
            return f"point {', '.join(chores[:count])}"

    def favorite(self, chores):
        return min(chores, key=self.ranking.index)

    def observe(self, line):
        if line.startswith("==="):
            self.dealt, self.held, self.wants, self.written = {}, {}, {}, {}
            self.in_play, self.writers, self.landings = set(), {}, set()
            self.fold = [(self.days + i) % 8 + 1 for i in range(8)]
        elif line.startswith("Left to write"):
            self.unwritten = re.findall(r"(\w+) \d", line)
        elif m := re.fullmatch(r"You write (\w+) under flap (\d)\.", line):
            self.written[int(m[2])] = m[1]
        elif m := re.fullmatch(r"(\w+) writes something under flap (\d)\.", line):
            self.writers[int(m[2])] = m[1]
        elif line.startswith("That's"):
            self.landings.add(line)
        elif m := re.fullmatch(r"\w+ counts round (.*): (\S+) and (\d) more opens flap (\d)\.", line):
            assert m[1].split() == [str(flap) for flap in self.fold], line
            for _ in range(len(m[2].split("-")) + int(m[3])):
                self.fold.append(self.fold.pop(0))
            self.opened = self.fold.pop()
            assert self.opened == int(m[4]), line
        elif m := re.fullmatch(r'".*" (\w+) gets (\w+)\.', line):
            assert self.written.get(self.opened, m[2]) == m[2], line
            if m[1] == self.name:
                self.check_landing(m[2])
            self.dealt[m[1]] = self.held[m[1]] = m[2]
            self.in_play.add(m[1])
        elif m := re.fullmatch(r"(\w+) (?:keeps|points at (\w+)'s) \w+", line):
            self.wants[m[1]] = m[2] or m[1]
        elif line.startswith("Still in play"):
            self.play_round()
            assert len(self.in_play) >= 2, line
            still = dict(re.findall(r"(\w+) has (\w+)", line))
            assert still == {name: self.dealt[name] for name in self.in_play}, line
        elif line.startswith("Today"):
            self.play_round()
            self.check_day(dict(re.findall(r"(\w+) does (\w+)", line)))
        elif m := re.fullmatch(r"(\d+) #+ (\w+)", line):
            self.totals[m[2]] = int(m[1])

    def check_landing(self, chore):
        if self.dealt:
            place = "from wherever the count before yours ends"
        elif self.opened in self.written:
            place = f"to flap {self.opened}, where you wrote {chore}"
        else:
            place = f"to flap {self.opened}, which {self.writers[self.opened]} wrote"
        assert self.landings == {f"That's {self.word_length + self.number} steps, {place}."}

    def play_round(self):
        assert set(self.wants) == self.in_play
        if self.name in self.in_play:
            best = self.favorite(self.held[name] for name in self.in_play)
            assert self.held[self.wants[self.name]] == best

        in_circles = self.in_play
        for _ in self.wants:
            in_circles = {self.wants[name] for name in in_circles}
        for name in in_circles:
            self.held[name] = self.dealt[self.wants[name]]
        self.in_play, self.wants = self.in_play - in_circles, {}

    def check_day(self, held):
        assert held == self.held and len(self.in_play) < 2
        assert len(set(held.values())) == self.size
        assert sorted(held.values()) == sorted(self.dealt.values())
        mine = held[self.name]
        assert self.ranking.index(mine) <= self.ranking.index(self.dealt[self.name])

        self.misery += self.ranking.index(mine) + 1
        self.days += 1

    def check_week(self, winners):
        assert self.days == 7 and len(self.totals) == self.size
        assert self.totals[self.name] == self.misery
        lowest = min(self.totals.values())
        assert set(winners) == {name for name, total in self.totals.items() if total == lowest}


async def play_houses():
    players = [
        Player(f"h{house}", f"p{i}", size, 3 + i)
        for house in range(HOUSES)
        for size in [3 + house % 6]
        for i in range(size)
    ]

    # The fullest house, with the longest names and words. Ranking alike makes the most rounds.
    longest_word = MAX_LINE - len("pick  8")
    players += [Player("h" * 20, letter * 20, 8, longest_word, CHORES) for letter in "abcdefgh"]
    await asyncio.wait_for(asyncio.gather(*(player.play() for player in players)), 50)


with running_server():
    asyncio.run(play_houses())
