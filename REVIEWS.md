# Reviews

## 2027-01-07, at 0057faa
One small bug. I saw no lost batch, no wrong score or name after a score line, and no slow command.

### Bug: some quotes, dashes, spaces and full-width signs don't match their plain forms
Add each title to a new store, as in `{"id":"a","title":"￥マネーの虎","score":1}`, and run
`suggest` without `--words`:

| Title | Its character | Typed |
|-|-|-|
| `￥マネーの虎` | U+FFE5, the full-width yen sign | `¥マネ` |
| `Die ‚Titanic‘` | U+201A, the German opening single quote | `die 't` |
| `相棒―劇場版` | U+2015, a long dash | `相棒-` or `相棒—` |
| `Apollo\u200713` | U+2007, a no-break space | `apollo 1` |

- **Right answer:** the show. NOTES.md says that "curly quotes, dashes, no-break spaces and
  full-width forms match their plain ones", and README.md's limits give no exception.
- **What it did:** printed nothing, and exited with 0. Yet `die "t` does find `Die „Titanic“`. The
  quotes U+201B and U+201F, the dash U+FE63, and the full-width U+FF5F, U+FF60 and U+FFE0 to U+FFE6
  miss in the same way. `--words` finds all four shows.

### For the owner to decide
1. **Hourly scores do get the catalog rewritten,** though the ticket says that they mustn't. I sent
   a million shows, and then each "hour" 20,000 score lines for random shows and 50 searches. The
   `add` of hours 16, 23, 30, 37 and 44 each merged about 850,000 shows, in 0.5 s. This is NOTES.md's
   open question, and it's the usual course of a day.
2. **The manifest is trusted, even if it's an old one.** Put back an earlier copy of just that file,
   and a show that was withdrawn since is suggested again. With the manifest of another, empty
   store, every search finds nothing. There's no warning, and the next `add` deletes the segments
   that it doesn't list. NOTES.md says that a file from another store counts as damaged.
3. **Recovery now loses scores.** It builds a store from "the whole current catalog", but with score
   lines only the store may have the current scores. README.md doesn't say to send them again.
4. **`add` says nothing about a store that no search can use.** With a segment's last byte cut off,
   `add` and `segments` exit with 0 and no warning, while `suggest` and `merge` exit with 4.
5. **A segment without a fingerprint can be swapped for another store's** of the same size. Searches
   then give the other store's title, and a score line copies it into a new segment.
6. **Some titles can't be typed plainly,** even with `--words`, and README.md's limits don't say so.
   "alien3" doesn't find Alien³, nor "ガン" the half-width ｶﾞﾝﾀﾞﾑ.

### What I tried
- 400 drawn stores against a model of my own: score lines, withdrawals, merges and both searches,
  with ties, extreme scores and ids of 4 KB. Most began as stores of up to five earlier builds.
- 1,200 score batches on a full store with one file flipped, zeroed, cut short or added to. Each
  batch, and each search and merge after it, was right or exited with 4.
- About 25,000 score batches from three writers at once, beside merges and searches. About 2,900
  were killed. None was half stored, and none that was acknowledged was lost.
- A million shows, all tied, all rescored and all withdrawn, and one title of 50 MB. No command took
  over 6 s.
- About 60 odd batch lines, odd command lines, links, pipes, closed streams, and 25,000 characters
  in each case and in decomposed form.

## 2027-01-07, at d574f0b
No new bug. The code is as it was for the review above, so that one's bug and questions still stand.

### For the owner to decide
1. **A batch that's waiting its turn can be overtaken, and then undoes the later one.** I started a
   `merge` of a million shows. After 50 ms I started an `add` that listed a show, and 250 ms after
   that, one that withdrew it. All exited with 0, and in 13 of 20 runs the show was still suggested.
   README.md promises no order for commands that overlap, but "writers take turns" suggests one.
   Should they go in order of arrival, or should it say to wait for each `add` before the next?
2. **A block that can't be read still stops withdrawals from a full store.** I made 16 segments,
   the most wasteful with 20,000 shows, and had a read of its records fail with EIO, as a bad sector
   would. Withdrawing a show exited with 3 at each try, and searches went on suggesting it. `add`
   passes over a segment with a wrong byte. Should it pass over this one too?
3. **The recovery command takes a cut-off catalog,** since it has no `--whole`. With an empty
   catalog.jsonl it moved an empty store into place, and exited with 0. The old store was kept.
4. **`add` can exit with 3 though it has stored the batch.** That happens if its last sync of the
   folder fails. README.md only says that the change has been made for 101.
5. **Characters that can't be seen can hide a show,** and README.md's limits don't say so. Without
   `--words`, "fauda" misses a title that has a space or U+FEFF before "Fauda". The joiners U+200C
   and U+200D, and U+200B, have to be typed too: left out, 28 of 70 Malayalam names and 37 of 70
   Khmer ones were missed. Even with `--words`, "葛城" misses `葛\udb40\udd00城`, which has a
   variation selector, and "12" misses the keycaps 1️⃣2️⃣.

### What I tried
- About 22,000 runs of the built program with one system call failed or interrupted, or a signal
  sent there, on a full store and on one in the first format. No batch was half stored, no
  suggestion was wrong, and the next `add` always worked and left no temporary file.
- About 7,900 real names in 142 locales, typed a character at a time, in each case, decomposed and
  without accents. The only misses were question 5, Cherokee's case, and "и" for the letter "й".
- 30,000 mutated batch lines against Python's JSON parser, each as a first line and as a later one.
- A segment of 6 GB, with 4.5 million shows, rescored, searched both ways and merged. Sealing it and
  merging it took 23 s each.
- 300 stores against a model of suggestions and waste, with sizes at the edges of blocks and pages,
  thousands of equal names, and names that share up to 3,000 bytes.
- Two months of nightly catalogs and hourly scores, for 50,000 shows. The suggestions were right, and
  the store stayed within about 2.2 times the catalog's size.
- 19,200 searches, 64 at a time. No waste was lost, and the slowest took 0.16 s.
- A batch file overwritten as it was read, a batch sent a byte at a time or from a terminal, UTF-16,
  prefixes and paths that aren't UTF-8, a store inside a store, and one swapped during an `add`.
