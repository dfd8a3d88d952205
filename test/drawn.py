#!/usr/bin/env python3
"""Plays drawn batches, merges and searches on the built program, $PROGRAM, and on a plain model.

The stores are large enough for their trees to branch, and for their bits to fill several pages.
"""
import json
import os
import random
import re
import subprocess
import unicodedata
from functools import cache

program = os.environ["PROGRAM"]


@cache
def key(name):
    parts = unicodedata.normalize("NFD", name.lower())
    return "".join(part for part in parts if not unicodedata.combining(part))


def order(show):
    return (-show["score"], key(show["title"]), show["title"], show["id"])


def matches(show, typed):
    return any(key(name).startswith(typed) for name in [show["title"], *show["alternates"]])


class Store:
    """Runs each command, and checks what it prints."""

    def __init__(self, folder):
        self.folder = folder
        self.current = {}  # By id.
        self.segments = {}  # By number, the shows that each lists, whether current or not.
        self.waste = {}  # By number.
        self.run("create")

    def run(self, command, *arguments, stdin=""):
        words = [program, command, self.folder, *arguments]
        return subprocess.run(words, input=stdin, stdout=subprocess.PIPE, encoding="utf-8", check=True).stdout

    def is_current(self, show):
        return self.current.get(show["id"]) is show

    def note_segment(self, description, shows):
        number, count = map(int, re.search(r"segment (\d+): (\d+)", description.replace(",", "")).groups())
        assert count == len(shows), description
        self.segments[number], self.waste[number] = shows, 0

    def note_merge(self, line, count):
        merged = [int(number) for number in re.findall(r"\d+", line.split(" into ")[0])]
        assert len(merged) == min(count, len(self.segments)), line
        least_waste = min(self.waste.pop(number) for number in merged)
        assert all(waste <= least_waste for waste in self.waste.values()), line
        shows = [show for number in merged for show in self.segments.pop(number)]
        self.note_segment(line, list(filter(self.is_current, shows)))

    def merge(self, count):
        self.note_merge(self.run("merge", "-n", str(count)), count)

    def add(self, changes):
        batch = "\n".join(json.dumps(change, ensure_ascii=False) for change in changes)
        *merges, sealed = self.run("add", stdin=batch).splitlines()
        assert len(merges) == (len(self.segments) == 16)
        for line in merges:
            self.note_merge(line, 8)
        last = {change["id"]: change for change in changes}
        self.current = {id: show for id, show in (self.current | last).items() if "withdraw" not in show}
        self.note_segment(sealed, [show for show in last.values() if "withdraw" not in show])

    def search(self, prefix, limits):
        typed = key(prefix)
        found = [
            (order(show), number, show)
            for number, shows in self.segments.items()
            for show in shows
            if matches(show, typed)
        ]
        ranked = sorted((show for _, _, show in found if self.is_current(show)), key=order)
        stale = [(place, number) for place, number, show in found if not self.is_current(show)]
        for limit in limits:
            lines = [f"{show['score']}\t{show['id']}\t{show['title']}" for show in ranked[:limit]]
            assert self.run("suggest", prefix, "-n", str(limit)).splitlines() == lines, (prefix, limit)
            cutoff = order(ranked[limit - 1]) if limit <= len(ranked) else None
            for place, number in stale:
                self.waste[number] += cutoff is None or place < cutoff

        listed = re.findall(r"segment (\d+):.* waste (\d+)", self.run("segments"))
        assert {int(number): int(waste) for number, waste in listed} == self.waste, prefix


def play(seed, ids, letters, names, scores):
    rng, store = random.Random(seed), Store(f"store{seed}")

    def name(longest):
        return "".join(rng.choices(letters, k=rng.randint(1, longest)))

    def change():
        id = str(rng.randrange(ids))
        if rng.random() < 0.1:
            return {"id": id, "withdraw": True}
        if id in store.current and rng.random() < 0.1:
            return dict(store.current[id])  # It ties in every way with the one that it replaces.
        alternates = [name(7) for _ in range(names - 1)]
        return {"id": id, "title": name(7), "alternates": alternates, "score": rng.randrange(scores) - 2}

    store.add([change() for _ in range(2 * ids)])
    for _ in range(26):
        if rng.random() < 0.15:
            store.merge(rng.randint(1, 3))
        else:
            store.add([change() for _ in range(rng.choice([1, 20, ids // 20, ids // 4]))])
        for prefix in [name(1), name(2), rng.choice(["", name(4)])]:
            store.search(prefix, [rng.randint(1, most) for most in (3, 30, 300, 3000)])


MIXED = ["a", "A", "á", "Ä", "a\u0301", "b", "_", "Ω", "ώ", "Я", "я", "日"]

play(1, ids=2000, letters="abc", names=7, scores=10**9)
play(2, ids=2000, letters="abc", names=7, scores=30)
play(3, ids=2000, letters=MIXED, names=4, scores=3)
play(4, ids=6000, letters="aAb", names=2, scores=300)
play(5, ids=1000, letters=["a", "the long start that they share "], names=3, scores=1)
