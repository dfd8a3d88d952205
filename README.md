# titles

An autocomplete store for a television portal. Give it batches of shows, and it suggests the most
popular current ones for whatever has been typed so far.

## Trying it
Build it with `stet build`, which writes `tmp/main`. Then:

```sh
cp tmp/main tmp/titles && cd tmp
./titles create tv
./titles add tv <<'END'
{"id":"st","title":"Stranger Things","score":95}
{"id":"su","title":"Succession","score":90}
{"id":"tng","title":"Star Trek: The Next Generation","alternates":["STNG"],"score":80}
END
./titles add tv <<'END'
{"id":"st","title":"Stranger Things","score":40}
{"id":"su","withdraw":true}
END
./titles suggest tv s
./titles segments tv
./titles merge tv
```
```text
sealed segment 1: 3 shows, 0 withdrawals
sealed segment 2: 1 show, 1 withdrawal
80	tng	Star Trek: The Next Generation
40	st	Stranger Things
segment 1: 3 shows, 0 withdrawals, 312 bytes, waste 2
segment 2: 1 show, 1 withdrawal, 148 bytes, waste 0
merged 1, 2 into segment 3: 2 shows, 0 withdrawals
```

| Command | What it does |
|-|-|
| `create STORE` | Makes an empty store, in a new or empty folder. |
| `add STORE [BATCH]` | Seals a batch, from a file or standard input, as the newest segment. If the store has 16 segments, it first merges 8. |
| `suggest STORE PREFIX [-n 10]` | Prints the score, id and title of the best shows, separated by tabs. Put `--` before a prefix that may start with `-`. |
| `merge STORE [-n 2]` | Merges the segments that have wasted the most effort into one. A large `-n` merges them all. |
| `segments STORE` | Lists the segments, oldest first, with the effort that each has wasted. |

A batch has one JSON object on each line, which replaces or withdraws the show with that id. A show
matches if its title or one of its alternates starts with the prefix, ignoring case and accents.

The exit code is 1 for a bad batch or a wrong folder, 2 for a wrong command line, 3 if a file can't
be read or written, and 4 if one is damaged.

## How it works
- A **segment** (src/segment.stet) is a file of checksummed blocks that never changes. It holds its
  shows in rank order, a prefix tree of their names, and another of their ids. Each branch is marked
  with the best score below it and with that show's rank, so tied scores don't widen a search.
- A **search** (src/search.stet) keeps opening the best branch of any segment, and reads only those
  blocks. It discards a show whose id is in a newer segment, and counts that as waste.
- A **merge** (src/merging.stet) copies what's still current from the most wasteful segments.
- The **manifest** (src/store.stet) lists the segments, and replacing it commits a change. Writers
  take turns, and a search never waits for them.

With a million shows and two million names, a segment is 135 MB, and sealing it takes 3 s and 500 MB
of memory. A search takes about 1 ms, plus 6 µs for each stale show that it has to get past. So
after a batch that demotes the whole catalog, run `merge`, which then takes about 10 s.

## How far it's checked
**Proved:**
- Higher scores rank first, then titles' search keys in order, and any set of shows has just one
  order. That the keys ignore case and accents is only tested.
- A tree that's built in memory leads to every name that it was given, and no branch on the way is
  marked with a worse score or rank than that name's.
- The rule for what a merge carries over keeps every current show current, and brings back none that
  was replaced or withdrawn. The lookups that feed it, and the copying, are only tested.
- A merge chooses as many segments as were asked for, or all there are, and never passes over one
  with a higher count of waste. The counting is only tested.
- A change saves its segment before the manifest. A segment is removed only after a manifest without
  it has been saved.

**Only tested:**
- That suggestions are exactly the best current shows, each once and none withdrawn. Searches are
  compared with a plain model over random batches and merges, and on a catalog of 200,000 shows.
- That a command happens whole or not at all. A kill, a power cut and a failing disk are simulated
  at its file operations.
- That commands at the same time act as if one ran after the other.

**Checked at run time:** every block's checksum, as it's read. Damage in a block that a command
doesn't need goes unnoticed until one does.
