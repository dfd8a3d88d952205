# titles

`titles` is an autocomplete store for a television portal, where typing with a remote control is
slow. You give it batches of shows, each with its names and a popularity score, and it suggests the
most popular current shows for whatever has been typed so far. Ties go in alphabetical order.

A store is a folder. Each batch is sealed there as a *segment*, a file that never changes, and a
later batch can replace or withdraw any show. A search has to skip the entries that this leaves
stale, which is counted as *waste*, and a *merge* rewrites segments without them.

## Trying it
Run this in the project's folder. It builds the program, adds three shows, demotes one and withdraws
another, and then asks for suggestions.

```sh
stet build -o tmp/titles && cd tmp
./titles create tv
./titles add tv <<'END'
{"id":"st","title":"Stranger Things","score":95}
{"id":"su","title":"Succession","score":90}
{"id":"tng","title":"Star Trek: The Next Generation","alternates":["STNG"],"score":80}
END
./titles add tv <<'END'
{"id":"st","score":40}
{"id":"su","withdraw":true}
END
./titles suggest tv s
./titles suggest tv next --words
./titles segments tv
./titles merge tv
```

After the build's own messages, it prints:

```text
sealed segment 1: 3 shows, 0 withdrawals
sealed segment 2: 1 show, 1 withdrawal
80	tng	Star Trek: The Next Generation
40	st	Stranger Things
80	tng	Star Trek: The Next Generation
segment 1: 3 shows, 0 withdrawals, 456 bytes, waste 2
segment 2: 1 show, 1 withdrawal, 187 bytes, waste 0
merged 1, 2 into segment 3: 2 shows, 0 withdrawals
```

## Commands
| Command | What it does |
|-|-|
| `create STORE` | Makes an empty store, in a new or empty folder. |
| `add STORE [BATCH] [--whole]` | Seals a batch, from a file or standard input, as the newest segment. If the store has 16 segments, it first merges 8, passing over any that it finds damaged or can't read. |
| `suggest STORE PREFIX [-n 10] [--words]` | Prints the score, id and title of the best shows, separated by tabs. Put `--` before a prefix that may start with `-`. |
| `merge STORE [-n 2]` | Merges the segments that have wasted the most effort into one. A large `-n` merges them all. |
| `segments STORE` | Lists the segments, oldest first, with the effort that each has wasted. |

A batch has one JSON object on each line, which lists, replaces or withdraws the show with that id.

A score line has just an id and a score, as in `{"id":"st","score":40}`. The show gets that score,
and keeps the title and alternates that it was last listed with, in this batch or an earlier one. If
the id is unknown or withdrawn, the line is skipped and isn't counted. If damage hides the names,
`add` exits with 4 and doesn't store the batch.

A batch may close with the end line `{"end":true}`, and `--whole` refuses one that doesn't, even if
it's empty. Use that wherever a batch's writer could die. Without it, a batch that's cut off at the
end of a line is stored as if it were whole.

A show matches if its title or one of its alternates starts with the prefix, ignoring case and
accents. The limits below and NOTES.md have the details.

With `--words`, a match may start at any of a name's first 16 words, and spaces and punctuation are
ignored. So "bad" finds Breaking Bad, "spiderm" finds Spider-Man, and "law and order" finds Law &
Order. A small word such as "of" or "the" starts a match only as the name's first word.

The exit code is 1 for a bad batch, a wrong folder or a store that needs a merge (see below), 2 for
a wrong command line, 3 if a file can't be read or written, and 4 if one is damaged. It's 101 if
`add`, `merge` or `segments` can't print, though any change has then been made. An `add` that exits
with 3 may have stored its batch, so send it again.

Commands that overlap have no promised order, so wait for one `add` to end before sending the next.

## Upgrading
Earlier builds matched and ordered names by other rules. So while a store has a segment from one,
every search exits with 1 and asks for a merge. `add` and `segments` still work. As soon as this
build is installed, run:

```sh
./titles merge tv -n 16
```

That takes a second or two for a million shows, and needs room for a second copy of them. If it
finds damage, recover as below. Earlier builds can't read a store once this one has changed it, so
upgrade all its readers and senders together, and copy the folder first if you may have to go back.

Under an earlier build, a kill and then a power cut can have left a manifest that's now called
damaged. Recover such a store as below too.

## Recovering from damage
If `add` warns that a segment wasn't merged, because it's damaged or can't be read, that segment
stays in the store, and a search or a `merge` that needs its bad part still fails. A segment file
that's missing or of the wrong size fails every search. `segments` warns of each, though it exits
with 0, and so does an `add` that succeeds.

To recover fully, build a new store from the whole current catalog, and move it into place. The
catalog needs its end line, and the current scores, including any that were sent as score lines.

```sh
./titles create tv.new && ./titles add tv.new catalog.jsonl --whole &&
  mv tv tv.damaged && mv tv.new tv
```

If the catalog is empty or cut off, nothing is moved. Remove tv.new before you try again.

Hold back other batches meanwhile, or they'll go to the old store. A command that starts between the
two moves finds no store.

## Limits
- An old manifest, or another store's, is damaged if the folder has a segment file that's numbered
  two or more past its newest (0 if it lists none). `suggest`, `add`, `merge` and `segments` then
  exit with 4 and change nothing. A file that's just one past could be from a crash, so it's
  ignored, and the next change overwrites it. So putting back the manifest from just before a batch
  can lose that batch.
- A half-typed Korean or Japanese syllable doesn't match: "하" doesn't find "한국", nor "カ" "ガンダム".
- Case isn't ignored in Cherokee, Coptic and a few other alphabets, or for rare letters such as Ɪ
  and Ⓐ.
- Superscripts and half-width kana have to be typed as they are, so "alien3" doesn't find Alien³.
  Without `--words`, so do leading spaces and U+200B.
- A Roman numeral that's one character has to be typed as it is, so "rocky ii" doesn't find Rocky Ⅱ.
- Without `--words`, "..." doesn't match the single character ….
- A soft hyphen or a mark of direction keeps a letter from its combining mark, so "が" doesn't match
  か, U+00AD, U+3099.
- With `--words`, the small words are English, so "de" does find La casa de papel.
- Text without spaces or punctuation is one word, so "巨人" doesn't find 進撃の巨人.
- An apostrophe doesn't separate words, so "amica" doesn't find L'amica geniale.
- Typed words are joined, so "the o" also finds Theodore.

## How it works
- A **segment** (src/segment.stet) is a file of checksummed blocks that never changes. It holds its
  shows in rank order, an index of their ids, and a prefix tree of their names (src/names.stet).
  Each branch is marked with the best score below it and with that show's rank, so tied scores don't
  widen a search. Each node keeps its best names itself, so the favorites are near the root.
- For **`--words`**, a segment has a second tree of the same kind. It holds each name once for each
  starting word, as its words joined from there on (src/words.stet). The search is the same.
- A **batch** looks up its ids in the older segments as it's added, and sets a bit for each change
  that it replaces (src/replacing.stet). Writers change the segments only through src/layers.stet.
- A **score line** becomes a whole listing as its batch is added, with names copied from the show's
  current record (src/batches.stet). So a segment holds only whole shows.
- A **search** (src/search.stet) keeps opening the best branch of any segment, and reads only those
  blocks. It discards a show whose bit is set, and counts that as waste.
- A **merge** (src/merging.stet) copies what's still current from the most wasteful segments.
- The **manifest** (src/manifest.stet) lists the segments and holds the bits, and replacing it
  commits a change (src/store.stet). It has a fingerprint of each segment, which that segment's
  checksums depend on. Writers take turns, and a search never waits for them.
- The **earlier formats** are listed in src/formats.stet. A store in the first of them (src/legacy)
  is converted by its first `add` or `merge`.

## Speed
`slow/day.py FOLDER tmp/main` times a large portal's day, which takes about 6 s. Put `--words`
first to have it search by words. Its catalog has a million shows, two million names and 5.3 million
starting words. These figures are from one machine:

| What | Cost |
|-|-|
| The catalog's segment | 171 MB |
| Sealing it | 0.9 s, and 195 MB of memory |
| Merging it | 0.6 s, and 193 MB of memory |
| A batch of 20,000 lines | 22 ms |
| A search, with or without `--words` | 0.5 ms |

Over half of a search is starting the program, and each stale name that it has to get past adds under
0.1 µs. Each starting word stores the rest of its name, so long names cost more: a million titles of
16 words each make a segment of 912 MB, in 3.2 s and 965 MB of memory.

With `--scores`, the day's batches of 20,000 have score lines, and take about 1.4 times as long as
with whole shows. A score line for each of the million takes about 3 s and 212 MB. A batch writes
only the shows that it changes. But whatever its lines, one that finds 16 segments first merges the
most wasteful, and the catalog's may be among them.

The program uses one thread on purpose: one that can start threads takes 0.2 ms longer to start, and
every search would pay that. Builds use the profile in src/main.counts, so take it again with
`stet build --profile` after changing the busiest code.

## How far it's checked
### What is proved
The proofs cover parts of the program, and not a whole command. They take what's read from a file as
right (src/reads.stet), and unless they mention a failure, they're about calls that succeed. The
claims are beside the code, and their lemmas are in src/proofs.

- **A search** suggests exactly the best matching shows that aren't marked as replaced, in order and
  each once. That assumes that each segment has a right tree and is in rank order, and that no id
  has two unmarked shows.
- **The ranking** goes by score and then by the title's search key, which is the form in which names
  are compared. Any set of shows has just one order, and a segment is sorted in it, provided that
  its lowest and highest scores were noted rightly.
- **A tree** that's given its names best first holds just those, and marks each branch with the best
  show below it. A prefix reaches only names that start with it, and misses none that scores high
  enough.
- **With `--words`,** a name is held as its words joined from each starting word, and a name that
  matches without `--words` matches with it too.
- **A show is marked as replaced** just when a newer change has replaced or withdrawn it.
- **A merge** keeps the id of every current show, and brings back none that was replaced or
  withdrawn. It takes the most wasteful segments first. `add` passes over one only if it has failed
  to copy it, and that failure changes no segment or mark.
- **A score line** lists a show again with the names that were read for it and the last score given.
  It never reads a show that's marked as replaced, and never lists or withdraws another id.
- **Waste** goes up by one for each replaced show that a search has to get past, on the same
  assumptions as the search. Counts that can't be read never fail a merge or `segments`.
- **A bad batch** changes nothing: `add` doesn't open the store if a line failed to parse or, with
  `--whole`, until it has read an end line.
- **A segment's file** is saved before the manifest that lists it, and is removed only after a
  manifest without it has been saved.
- **A search asks for a merge** just when the manifest gives a segment another version of search
  keys than this build's.

### What is only tested
A slip in any of these could lose a show or give a wrong suggestion, and leave every proof true.

- **That the parts add up to the rules in NOTES.md.** Suggestions, waste and merges are compared
  with plain models, with and without `--words`. src/main.tests says which tests cover each rule.
- **That input and output are right.** That covers the command line, a batch's lines and its end
  line, giving the search its tree, key and limit, and printing suggestions and warnings.
- **That search keys and words follow the rules** for case, accents and other characters, that a key
  has no zero byte, and that the version of keys goes up when those rules change.
- **That a batch or a merge writes the right segment,** with a new number, this build's keys, each
  id's last change, the right names and scores, and every id and name in its index and trees.
- **That a score line finds its show,** and combines rightly with the other lines of its batch.
- **That files read back as they were written,** and that the manifest lists every segment that's
  still needed.
- **That a command happens whole or not at all,** despite a kill, a power cut or a failing disk.
- **That damage gives an error and no wrong suggestion,** that only the expected damage stops `add`,
  and that a sound store is never called damaged. A block's checksum is checked whenever it's read,
  so damage goes unnoticed until a command needs that block. A manifest that's one segment behind
  can go unnoticed altogether, as can another store's segment from before there were fingerprints.
- **That commands at the same time act as if one ran after the other,** even if another store is
  moved into place. But a search beside an `add` that converts a store may see it converted, and
  without the batch.

### Running the checks
Run `stet prove --thorough` and then `stet test --thorough --scripts`. After changing the proofs
about searches or marks, also run slow/emptied.py, which checks that they can't be switched off.
