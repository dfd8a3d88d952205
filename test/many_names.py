#!/usr/bin/env python3
"""Times the built program, $PROGRAM, on a show that has very many names."""
import json
import os
import subprocess

NAMES = 300_000
SECONDS = 10  # Each command takes under a fiftieth of this, unless its work is quadratic.


def run(*arguments, stdin=""):
    words = [os.environ["PROGRAM"], *arguments]
    return subprocess.run(words, input=stdin, stdout=subprocess.PIPE, text=True, check=True, timeout=SECONDS).stdout


def add(store, **change):
    run("add", store, stdin=json.dumps(change))


run("create", "tv")
add("tv", id="news", title="News", score=9, alternates=[f"News {n}" for n in range(NAMES)])
add("tv", id="night", title="Nightline", score=9)
assert run("suggest", "tv", "n") == "9\tnews\tNews\n9\tnight\tNightline\n"
