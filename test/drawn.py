#!/usr/bin/env python3
"""Plays drawn batches, merges and searches on the built program, $PROGRAM, and on a plain model.

The stores are large enough for their trees to branch, and for their bits to fill several pages.
"""
import json
import os
import random
import re
import subprocess
import unicodedata
from functools import cache

program = os.environ["PROGRAM"]


@cache
def key(name):
    parts = unicodedata.normalize("NFD", name.lower())
    return "".join(part for part in parts if not unicodedata.combining(part))


def order(show):
    return (-show["score"], key(show["title"]), show["title"], show["id"])


@cache
def words_of(text):
    text = key(text).replace("'", "")
    categories = "".join(unicodedata.category(character)[0] for character in text)
    return [text[found.start() : found.end()] for found in re.finditer("[LN][LNM]*", categories)]


@cache
def from_each_starting_word(name):
    return [
        "".join(words[at:])
        for words in [words_of(name), words_of(name.replace("&", " and "))]
        for at, word in enumerate(words[:16])
        if at == 0 or word not in ["a", "an", "and", "in", "of", "on", "the"]
    ]


def matches(show, typed, by_words):
    names = [show["title"], *show["alternates"]]
    if by_words and (joined := "".join(words_of(typed))):
        return any(rest.startswith(joined) for name in names for rest in from_each_starting_word(name))
    return any(key(name).startswith(typed) for name in names)


class Store:
    """Runs each command, and checks what it prints."""

    def __init__(self, folder):
        self.folder = folder
        self.current = {}  # By id.
        self.segments = {}  # By number, the shows that each lists, whether current or not.
        self.waste = {}  # By number.
        self.run("create")

    def run(self, command, *arguments, stdin=""):
        words = [program, command, self.folder, *arguments]
        return subprocess.run(words, input=stdin, stdout=subprocess.PIPE, encoding="utf-8", check=True).stdout

    def is_current(self, show):
        return self.current.get(show["id"]) is show

    def note_segment(self, description, shows):
        number, count = map(int, re.search(r"segment (\d+): (\d+)", description.replace(",", "")).groups())
        assert count == len(shows), description
        self.segments[number], self.waste[number] = shows, 0

    def note_merge(self, line, count):
        merged = [int(number) for number in re.findall(r"\d+", line.split(" into ")[0])]
        assert len(merged) == min(count, len(self.segments)), line
        least_waste = min(self.waste.pop(number) for number in merged)
        assert all(waste <= least_waste for waste in self.waste.values()), line
        shows = [show for number in merged for show in self.segments.pop(number)]
        self.note_segment(line, list(filter(self.is_current, shows)))

    def merge(self, count):
        self.note_merge(self.run("merge", "-n", str(count)), count)

    def add(self, changes):
        batch = "\n".join(json.dumps(change, ensure_ascii=False) for change in changes)
        *merges, sealed = self.run("add", stdin=batch).splitlines()
        assert len(merges) == (len(self.segments) == 16)
        for line in merges:
            self.note_merge(line, 8)
        last = {}
        for change in changes:
            id = change["id"]
            if set(change) != {"id", "score"}:
                last[id] = change
            elif "title" in (show := last.get(id) or self.current.get(id, {})):
                last[id] = show | change
        self.current = {id: show for id, show in (self.current | last).items() if "withdraw" not in show}
        self.note_segment(sealed, [show for show in last.values() if "withdraw" not in show])

    def search(self, prefix, limits, by_words):
        typed, options = key(prefix), ["--words"] * by_words
        found = [
            (order(show), number, show)
            for number, shows in self.segments.items()
            for show in shows
            if matches(show, typed, by_words)
        ]
        ranked = sorted((show for _, _, show in found if self.is_current(show)), key=order)
        stale = [(place, number) for place, number, show in found if not self.is_current(show)]
        for limit in limits:
            lines = [f"{show['score']}\t{show['id']}\t{show['title']}" for show in ranked[:limit]]
            printed = self.run("suggest", *options, "-n", str(limit), "--", prefix)
            assert printed.splitlines() == lines, (prefix, limit, by_words)
            cutoff = order(ranked[limit - 1]) if limit <= len(ranked) else None
            for place, number in stale:
                self.waste[number] += cutoff is None or place < cutoff

        listed = re.findall(r"segment (\d+):.* waste (\d+)", self.run("segments"))
        assert {int(number): int(waste) for number, waste in listed} == self.waste, prefix


def play(seed, ids, letters, names, scores, longest_name=7, ways=(False,), score_lines=False):
    rng, store = random.Random(seed), Store(f"store{seed}")

    def name(longest):
        return "".join(rng.choices(letters, k=rng.randint(1, longest)))

    def change():
        id = str(rng.randrange(ids))
        if score_lines and rng.random() < 0.6:
            return {"id": id, "score": rng.randrange(scores) - 2}
        if rng.random() < 0.1:
            return {"id": id, "withdraw": True}
        if id in store.current and rng.random() < 0.1:
            return dict(store.current[id])  # It ties in every way with the one that it replaces.
        alternates = [name(longest_name) for _ in range(names - 1)]
        return {"id": id, "title": name(longest_name), "alternates": alternates, "score": rng.randrange(scores) - 2}

    store.add([change() for _ in range(2 * ids)])
    for _ in range(26):
        if rng.random() < 0.15:
            store.merge(rng.randint(1, 3))
        else:
            store.add([change() for _ in range(rng.choice([1, 20, ids // 20, ids // 4]))])
        for prefix in [name(1), name(2), rng.choice(["", name(4)])]:
            for by_words in ways:
                store.search(prefix, [rng.randint(1, most) for most in (3, 30, 300, 3000)], by_words)


MIXED = ["a", "A", "á", "Ä", "a\u0301", "b", "_", "Ω", "ώ", "Я", "я", "日"]
WORDY = ["a", "Á ", "b", " B", "n", "o", "я", "日", "1", "\u093e", ", ", "-", "¿", "&", "'", " The ", " of "]

play(1, ids=2000, letters="abc", names=7, scores=10**9)
play(2, ids=2000, letters="abc", names=7, scores=30)
play(3, ids=2000, letters=MIXED, names=4, scores=3)
play(4, ids=6000, letters="aAb", names=2, scores=300)
play(5, ids=1000, letters=["a", "the long start that they share "], names=3, scores=1)
play(6, ids=2000, letters=WORDY, names=3, scores=30, ways=(False, True))
play(7, ids=1000, letters=WORDY, names=2, scores=10**9, longest_name=70, ways=(False, True))
play(8, ids=5000, letters=WORDY, names=2, scores=30, ways=(False, True), score_lines=True)
