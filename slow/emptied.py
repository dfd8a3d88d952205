#!/usr/bin/env python3
"""Checks that the proofs can't be emptied through `is_as_read`.

    slow/emptied.py

Makes the flag false at each place where it's given a value or passed to `reads.note`, one at a
time, in a copy of the project. The copy has to compile, and `stet prove` has to refuse it.
"""
import re
import shutil
import subprocess
import sys
import tempfile
from pathlib import Path

PROJECT = Path(__file__).resolve().parent.parent

# Each of these ends where the value starts.
ASSIGNED = re.compile(r"is_as_read(?:: reads\.Flag)?(?: =|:)\s+(?!(?:reads\.)?Flag)")
NOTED = re.compile(r"reads\.note\(\s*edit [^,]+,\s+")

IN_RECORD = re.compile(r"(?<=, )is_as_read(?= })")


def end_of_value(source, at):
    depth = 0
    while depth > 0 or source[at] not in ",\n})":
        depth += (source[at] in "({") - (source[at] in ")}")
        at += 1
    return at


def edits(source):
    """Yields where each edit starts and ends, and what goes there."""
    for found in [*ASSIGNED.finditer(source), *NOTED.finditer(source)]:
        end = end_of_value(source, found.end())
        is_pattern = source.startswith("} =", end)
        if not is_pattern:
            yield found.end(), end, "proof_only(false)"
    for found in IN_RECORD.finditer(source):
        yield found.end(), found.end(), ": proof_only(false)"


def passes(command, folder):
    return subprocess.run(["stet", command], cwd=folder, capture_output=True).returncode == 0


with tempfile.TemporaryDirectory() as temporary:
    copy = Path(temporary) / "titles"
    shutil.copytree(PROJECT, copy, ignore=shutil.ignore_patterns(".*", "tmp", "out"))
    assert passes("prove", copy), "the project has to be proved as it is"

    verdicts = []
    for path in sorted(copy.glob("src/**/*.stet")):
        source = path.read_text()
        for start, end, text in sorted(edits(source)):
            place = f"{path.relative_to(copy)}:{len(source[:start].splitlines())}"
            path.write_text(source[:start] + text + source[end:])
            assert passes("check", copy), f"{place}: the edit doesn't compile"
            verdicts.append("MISSED" if passes("prove", copy) else "caught")
            print(f"{place}: {verdicts[-1]}", flush=True)
        path.write_text(source)

sys.exit(set(verdicts) != {"caught"})
