#!/usr/bin/env python3
"""Times a large portal's day.

    slow/day.py [--words] [--scores] FOLDER PROGRAM...

The day starts with a catalog of a million shows, which have about two million names. Then come 24
batches of 20,000 lines that raise, demote and withdraw popular shows, and midway one that lists the
whole catalog again at a tenth of its scores. After each batch come 200 searches, most for the first
one or two letters of a popular title. Last, all the segments are merged.

This writes the day's batches in FOLDER, unless they're there already, and plays the day with each
program in turn. The programs have to agree on every suggestion. With --words, the day's searches
are by words. With --scores, its hourly batches have score lines in place of whole shows.
"""
import hashlib
import json
import os
import random
import shutil
import sys
import time
from collections import defaultdict

SHOWS = 1_000_000
BATCHES = 24
BATCH_LINES = 20_000
SEARCHES = 200


def write_day(folder):
    rng = random.Random(1)
    starts = "s s t t m m b c c d l l r r p n h g f w k v j st tr br ch sh z y qu".split() + [""] * 6
    vowels = "a a a e e e i i o o u ai ea ou y".split()
    endings = "n r s t l m d ng ck st".split() + [""] * 8
    accents = dict(zip("aeioucn", "áéïöüçñ"))

    def random_word():
        word = "".join(rng.choice(starts) + rng.choice(vowels) for _ in range(rng.randint(1, 3)))
        word += rng.choice(endings)
        if rng.random() < 0.04:
            at = rng.randrange(len(word))
            word = word[:at] + accents.get(word[at], "é") + word[at + 1 :]
        return word.capitalize()

    words = [random_word() for _ in range(60_000)]

    def random_name():
        name = [words[int(len(words) * rng.random() ** 2)] for _ in range(rng.randint(1, 4))]
        return " ".join(["The", *name[:3]] if rng.random() < 0.2 else name)

    def random_show(number):
        show = {"id": f"tt{number:07}", "title": random_name()}
        if alternates := [random_name() for _ in range(rng.randint(0, 2))]:
            show["alternates"] = alternates
        return {**show, "score": int(10 * rng.paretovariate(1.1))}

    catalog = {show["id"]: show for show in map(random_show, rng.sample(range(9 * SHOWS), SHOWS))}
    steps = []

    def favorites():
        return sorted(catalog.values(), key=lambda show: -show["score"])[: 5 * BATCH_LINES]

    def popular(shows):
        return shows[int(len(shows) * rng.random() ** 2)]

    def add(changes):
        name = f"batch{len(steps)}.jsonl"
        with open(f"{folder}/{name}", "w") as file:
            for change in changes:
                print(json.dumps(change, ensure_ascii=False, separators=(",", ":")), file=file)
                if "withdraw" in change:
                    catalog.pop(change["id"], None)
                else:
                    catalog[change["id"]] = change
        shows = favorites()
        sizes = rng.choices([0, 1, 2, 3, 4, 5, 6, 7, 8], [3, 41, 41, 3, 3, 3, 2, 2, 2], k=SEARCHES)
        steps.append([name, len(changes), [popular(shows)["title"][:size] for size in sizes]])

    def random_change(show):
        if rng.random() < 0.02:
            return {"id": show["id"], "withdraw": True}
        return {**show, "score": int(show["score"] * 2 ** rng.uniform(-2, 1.5))}

    add(list(catalog.values()))
    for number in range(BATCHES):
        if number == BATCHES // 2:
            add([{**show, "score": show["score"] // 10} for show in catalog.values()])
        shows = favorites()
        add([random_change(popular(shows)) for _ in range(BATCH_LINES)])
    with open(f"{folder}/steps.json", "w") as file:
        json.dump(steps, file)


def as_score_lines(path):
    """Returns the path of a copy of the batch that has no names."""
    with open(path) as batch, open(f"{path}.scores", "w") as file:
        for change in map(json.loads, batch):
            line = {field: change[field] for field in change if field not in ["title", "alternates"]}
            print(json.dumps(line, separators=(",", ":")), file=file)
    return file.name


def play(folder, program, flags):
    """Prints the time that each kind of command took, and returns a digest of the suggestions."""
    store = f"{folder}/store"
    search_options = ["--words"] if "--words" in flags else []
    shutil.rmtree(store, ignore_errors=True)
    times, peaks, digest = defaultdict(list), defaultdict(int), hashlib.sha256()

    def run(kind, *arguments):
        reader, writer = os.pipe()
        start = time.perf_counter()
        actions = [(os.POSIX_SPAWN_DUP2, writer, 1)]
        child = os.posix_spawn(program, [program, *arguments], {}, file_actions=actions)
        _, status, usage = os.wait4(child, 0)
        times[kind].append(time.perf_counter() - start)
        peaks[kind] = max(peaks[kind], usage.ru_maxrss)
        assert status == 0, arguments
        os.close(writer)
        with open(reader, "rb") as output:
            return output.read()

    run("create", "create", store)
    with open(f"{folder}/steps.json") as file:
        steps = json.load(file)
    for name, lines, prefixes in steps:
        path = f"{folder}/{name}"
        if lines > BATCH_LINES:
            run("large batch", "add", store, path)
        else:
            run("small batch", "add", store, as_score_lines(path) if "--scores" in flags else path)
        for prefix in prefixes:
            digest.update(run("search", "suggest", store, *search_options, "--", prefix))
    run("last merge", "merge", store, "-n", "99")

    print(f"{program}: {sum(map(sum, times.values())):.2f} s in all")
    for kind, taken in times.items():
        taken.sort()
        print(
            f"  {kind:12}{len(taken):5} in {sum(taken):7.3f} s, median {taken[len(taken) // 2] * 1e3:8.2f} ms,"
            f" worst {taken[-1] * 1e3:8.2f} ms, peak {peaks[kind] // 1024} MB"
        )
    digest.update(run("check", "suggest", store, "", "-n", "500"))
    return digest.digest()


flags = {"--words", "--scores"} & set(sys.argv)
folder, *programs = [word for word in sys.argv[1:] if word not in flags]
if not os.path.exists(f"{folder}/steps.json"):
    os.makedirs(folder, exist_ok=True)
    # In a child, since a program's peak memory starts at that of the process that runs it.
    if os.fork() == 0:
        write_day(folder)
        sys.exit()
    os.wait()
assert len({play(folder, program, flags) for program in programs}) <= 1, "the suggestions differ"
