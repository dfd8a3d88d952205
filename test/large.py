#!/usr/bin/env python3
"""Runs the built program, $PROGRAM, on a large catalog, and compares it with a plain dictionary."""
import json
import os
import random
import subprocess

SHOWS = 200_000
PREFIXES = ["", "t", "St", "eta", "zz"]

program = os.environ["PROGRAM"]
rng = random.Random(1)
words = ["".join(rng.choices("etaoinshr", k=rng.randint(2, 7))) for _ in range(5000)]
catalog = {}


def run(*arguments, stdin=""):
    return subprocess.run(
        [program, *arguments], input=stdin, stdout=subprocess.PIPE, text=True, check=True
    ).stdout


def random_name():
    return " ".join(rng.choices(words, k=rng.randint(1, 3))).title()


def random_show(number):
    alternates = [random_name() for _ in range(rng.randint(0, 2))]
    score = rng.randint(0, 5000)
    return {"id": f"tt{number}", "title": random_name(), "alternates": alternates, "score": score}


def add(changes):
    run("add", "tv", stdin="\n".join(map(json.dumps, changes)))
    for change in changes:
        if change.get("withdraw"):
            catalog.pop(change["id"], None)
        elif "title" in change:
            catalog[change["id"]] = change
        elif change["id"] in catalog:
            catalog[change["id"]] |= change


def by_start(name, prefix):
    return name.startswith(prefix)


def by_words(name, prefix):
    parts = name.split()
    starts = (at for at, part in enumerate(parts) if at == 0 or part not in ["an", "in", "on", "the"])
    return prefix in "".join(parts) and any("".join(parts[at:]).startswith(prefix) for at in starts)


def best(prefix, limit, matches=by_start):
    matching = [
        show
        for show in catalog.values()
        if any(matches(name.lower(), prefix.lower()) for name in [show["title"], *show["alternates"]])
    ]
    matching.sort(key=lambda show: (-show["score"], show["title"].lower(), show["title"], show["id"]))
    return matching[:limit]


def expected(prefix, limit, matches=by_start):
    return "".join(f"{show['score']}\t{show['id']}\t{show['title']}\n" for show in best(prefix, limit, matches))


def check_suggestions():
    for prefix in PREFIXES:
        assert run("suggest", "tv", prefix, "-n", "50") == expected(prefix, 50), prefix
        assert run("suggest", "tv", prefix, "-n", "50", "--words") == expected(prefix, 50, by_words), prefix


run("create", "tv")
add([random_show(number) for number in range(SHOWS)])
check_suggestions()

# Demote or withdraw the 20,000 favorites, which every search then has to get past.
favorites = best("", 20_000)
add([{**show, "score": 1} for show in favorites[::2]])
add([{"id": show["id"], "withdraw": True} for show in favorites[1::2]])
check_suggestions()

# Searches give the same answer before, during and after a merge.
answer, word_answer = expected("t", 10), expected("t", 10, by_words)
merge = subprocess.Popen([program, "merge", "tv"], stdout=subprocess.PIPE, text=True)
while merge.poll() is None:
    assert run("suggest", "tv", "t") == answer
    assert run("suggest", "tv", "t", "--words") == word_answer
assert merge.returncode == 0 and merge.stdout.read().startswith("merged 1, ")
check_suggestions()
assert all(line.endswith("waste 0") for line in run("segments", "tv").splitlines())

# An hour's scores, some for unknown or withdrawn shows, leave the catalog's segment as it is.
before = run("segments", "tv")
add([{"id": f"tt{rng.randrange(SHOWS + 9000)}", "score": rng.randint(0, 5000)} for _ in range(20_000)])
assert run("segments", "tv").splitlines()[:-1] == before.splitlines()
check_suggestions()

# Small batches keep coming, and nobody merges by hand.
for _ in range(40):
    add([random_show(rng.randrange(SHOWS)) for _ in range(500)])
assert len(run("segments", "tv").splitlines()) <= 16
assert run("suggest", "tv", "", "-n", str(SHOWS)) == expected("", SHOWS)
