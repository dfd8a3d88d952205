# Reviews

## 2027-01-07, at 0057faa
One small bug. I saw no lost batch, no wrong score or name after a score line, and no slow command.

### Bug: some quotes, dashes, spaces and full-width signs don't match their plain forms
Add each title to a new store, as in `{"id":"a","title":"￥マネーの虎","score":1}`, and run
`suggest` without `--words`:

| Title | Its character | Typed |
|-|-|-|
| `￥マネーの虎` | U+FFE5, the full-width yen sign | `¥マネ` |
| `Die ‚Titanic‘` | U+201A, the German opening single quote | `die 't` |
| `相棒―劇場版` | U+2015, a long dash | `相棒-` or `相棒—` |
| `Apollo\u200713` | U+2007, a no-break space | `apollo 1` |

- **Right answer:** the show. NOTES.md says that "curly quotes, dashes, no-break spaces and
  full-width forms match their plain ones", and README.md's limits give no exception.
- **What it did:** printed nothing, and exited with 0. Yet `die "t` does find `Die „Titanic“`. The
  quotes U+201B and U+201F, the dash U+FE63, and the full-width U+FF5F, U+FF60 and U+FFE0 to U+FFE6
  miss in the same way. `--words` finds all four shows.

### For the owner to decide
1. **Hourly scores do get the catalog rewritten,** though the ticket says that they mustn't. I sent
   a million shows, and then each "hour" 20,000 score lines for random shows and 50 searches. The
   `add` of hours 16, 23, 30, 37 and 44 each merged about 850,000 shows, in 0.5 s. This is NOTES.md's
   open question, and it's the usual course of a day.
2. **The manifest is trusted, even if it's an old one.** Put back an earlier copy of just that file,
   and a show that was withdrawn since is suggested again. With the manifest of another, empty
   store, every search finds nothing. There's no warning, and the next `add` deletes the segments
   that it doesn't list. NOTES.md says that a file from another store counts as damaged.
3. **Recovery now loses scores.** It builds a store from "the whole current catalog", but with score
   lines only the store may have the current scores. README.md doesn't say to send them again.
4. **`add` says nothing about a store that no search can use.** With a segment's last byte cut off,
   `add` and `segments` exit with 0 and no warning, while `suggest` and `merge` exit with 4.
5. **A segment without a fingerprint can be swapped for another store's** of the same size. Searches
   then give the other store's title, and a score line copies it into a new segment.
6. **Some titles can't be typed plainly,** even with `--words`, and README.md's limits don't say so.
   "alien3" doesn't find Alien³, nor "ガン" the half-width ｶﾞﾝﾀﾞﾑ.

### What I tried
- 400 drawn stores against a model of my own: score lines, withdrawals, merges and both searches,
  with ties, extreme scores and ids of 4 KB. Most began as stores of up to five earlier builds.
- 1,200 score batches on a full store with one file flipped, zeroed, cut short or added to. Each
  batch, and each search and merge after it, was right or exited with 4.
- About 25,000 score batches from three writers at once, beside merges and searches. About 2,900
  were killed. None was half stored, and none that was acknowledged was lost.
- A million shows, all tied, all rescored and all withdrawn, and one title of 50 MB. No command took
  over 6 s.
- About 60 odd batch lines, odd command lines, links, pipes, closed streams, and 25,000 characters
  in each case and in decomposed form.
