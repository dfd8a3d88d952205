#!/usr/bin/env python3
"""Times the built program, $PROGRAM, on each way that a search can meet a show with very many names."""
import itertools
import json
import os
import shutil
import subprocess

NAMES = 300_000
SECONDS = 10  # Each command takes under a fiftieth of this, unless its work is quadratic.


def run(*arguments, stdin=""):
    words = [os.environ["PROGRAM"], *arguments]
    return subprocess.run(words, input=stdin, stdout=subprocess.PIPE, text=True, check=True, timeout=SECONDS).stdout


def add(store, **change):
    run("add", store, stdin=json.dumps(change))


def check(store, alternates, fate, rival_title, rival_score):
    run("create", store)
    news = {"id": "news", "title": "News", "score": 9}
    rival = {"id": "rival", "title": rival_title, "score": rival_score}
    add(store, **news, alternates=alternates)
    add(store, **rival)
    if fate == "listed again":
        add(store, **news, alternates=alternates)
    elif fate == "rescored":
        add(store, id="news", score=9)
    elif fate == "withdrawn":
        add(store, id="news", withdraw=True)

    shows = [rival] if fate == "withdrawn" else [news, rival]
    shows.sort(key=lambda show: (-show["score"], show["title"]))
    expected = "".join(f"{show['score']}\t{show['id']}\t{show['title']}\n" for show in shows)
    for prefix in ["", "n"]:
        assert run("suggest", store, prefix) == expected, (fate, rival, prefix)
        assert run("suggest", store, prefix, "--words") == expected, (fate, rival, prefix)
    shutil.rmtree(store)


# Names that differ make a tree of many branches, and equal ones a chain.
for alternates, fate, rival in itertools.product(
    [[f"News {n}" for n in range(NAMES)], ["News"] * NAMES],
    ["current", "listed again", "rescored", "withdrawn"],
    [("Nashville", 9), ("Nightline", 9), ("Nightline", 8)],
):
    check("tv", alternates, fate, *rival)

# A name with very many words is only held from its first 16.
run("create", "tv")
add("tv", id="news", title="News", score=9, alternates=[" & ".join(f"w{n}x" for n in range(NAMES))])
assert run("suggest", "tv", "w15x w16x", "--words") == "9\tnews\tNews\n"
assert run("suggest", "tv", "w16x", "--words") == ""
