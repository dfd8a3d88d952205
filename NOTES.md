# Notes

## Open questions
None.

## Rules that must always hold
They hold with and without `--words`.

1. I get exactly the highest-scoring current shows that match what I typed, with ties in
   alphabetical order.
2. I see a show only once, however many of its names match.
3. I never see a withdrawn show or a replaced score, and never see or find a show by a name that a
   newer batch has replaced.
4. A merge never changes what is suggested. Even if it passes over a segment, it loses no current
   show, and brings back no replaced or withdrawn one.
5. The segments that have wasted the most search effort are merged first, except that `add` passes
   over one that's damaged or can't be read.
6. A batch is stored whole or not at all, and once it's acknowledged, no crash, power cut or other
   command loses it. With `--whole`, one that's cut off at any byte before its end line is complete
   changes nothing.
7. A damaged file gives me an error, and never a wrong suggestion. A manifest that's two or more
   segments behind its folder gives me no suggestion at all, and never costs me a segment.
8. A sound store is never called damaged, whatever has crashed or is running beside my command.
9. Every show that matches what I typed without `--words` also matches it with `--words`.
10. A score line never changes a show's title or alternates, or any other show's score.
11. A store from an earlier build never gives me a wrong suggestion, even if it's only through the
    toolchain that the build's search keys or words differ.

## Other rules

### Matching and order
- Without `--words`, spaces and punctuation have to match as typed, except that curly and low
  quotes, dashes, no-break and fixed-width spaces and full-width forms match their plain ones, and
  tie as those do. Either way, ß matches ss, and æ matches ae. An empty prefix matches every show,
  and so does one that's only an accent.
- U+200C, U+200D, U+2060, U+20E3, U+FE00 to U+FE0F, U+FEFF and U+E0100 to U+E01EF are ignored in
  names, typed text and the order of ties, as soft hyphens and marks of direction are. So they don't
  separate words, though U+200B does. Titles print as given.
- With `--words`, a name matches if its words, joined from some starting word onward, begin with the
  typed words joined. Typed text with no word in it matches as it does without `--words`.
- A word is a run of letters and numbers of any script, with the combining marks that follow them,
  once case, accents and curly quotes have been treated as usual and apostrophes have been dropped.
  An apostrophe is whatever matches ' without `--words`, so ´ and \` separate words.
- The small words are "a", "an", "and", "in", "of", "on" and "the". They count toward the 16 words
  that may start a match, and a match may run on past those 16.
- A name with "&" is also read with each "&" as the word "and", even inside "AT&T". Each reading
  counts its own 16 words. A typed "&" only separates words, so "law & order" doesn't find "Law and
  Order".
- A tie is settled by the show's title, even if it was an alternate or a later word that matched.
  Alphabetical order ignores case and accents, and otherwise goes by Unicode code point. Shows that
  still tie go by their titles' exact spelling, and then by id.

### Batches
- Ids are compared exactly. No id, title or alternate may be blank or have a control character.
- A score is a whole number that fits in 64 bits, and may be negative.
- A batch may have blank lines, but any other bad line or unknown field refuses all of it.
- If a batch names an id twice, the later line wins, unless it's a score line that's skipped. That
  one gives no warning, undoes no withdrawal, and has no effect on a later listing.
- Withdrawing an unknown id is allowed, and a withdrawn show comes back if a later batch lists it.
- A listing replaces the whole show, names included. A score line acts as a listing, so it's counted
  as a show and leaves waste, even if the score is the same.
- Even `"alternates":[]`, `"title":null` or `"withdraw":false` makes a score line a bad line.
- The end line may have any JSON spacing, and isn't counted as a change. `end` with another value or
  beside another field is a bad line, and so is the first line after the end line that isn't blank.
  So `add` reads on until its input is closed.
- A bad line is reported ahead of a missing end line. Either refusal seals, merges and converts
  nothing.

### Waste
- Wasted effort is one unit for each replaced show that a search has to get past, which is each
  matching one that outranks its last suggestion, or all of them if it runs out of shows. Searches
  with and without `--words` add to the same counts.
- Of two segments with equal waste, the smaller is merged first. A merged segment starts at zero.
- The counts of waste are advisory, and are the exception to rule 7. If they're damaged they start
  again. If they can't be read they count as zero, and if they can't be saved, as on a read-only
  store, the search still succeeds. A command waits a second at most for their lock. Each of these
  prints a warning. If a power cut empties them, they start again without one.

### Files that are damaged or can't be read
- `add` has to open every listed segment, and to read the manifest, the ids that the batch or its
  merge looks up, and all the changes of a store that it converts. If any of that is damaged or
  can't be read, it fails.
- `add` reads what score lines need before it makes room: whether each show is current, and its
  names. A score line needs no stored names if its batch also lists or withdraws that id.
- When `add` passes over a segment, it prints one warning that names the file, and chooses again
  among the rest: 8, or all that are left. The segment keeps its waste. If fewer than two are left,
  even because of failed reads, `add` exits with 4 and stores nothing. `merge` passes over none.
- A merge only finds damage in what it has to read. So it merges a segment whose tree is damaged,
  and one whose changes have all been replaced, as if they were sound.
- A segment file of the wrong size fails every `merge`. To `add` it's like any other damage, unless
  the segment has no fingerprint: then its ids can't be trusted, and `add` fails too.
- `add` warns just once of each segment of the wrong size that's still listed, even if it passed
  over that one. `segments` also warns of each that can't be opened, for whatever reason.
- A file from another store counts as damaged, unless it was made from the same batches. A segment
  with no fingerprint doesn't get that check until it's merged.

### The store's folder
- A command keeps to the folder that it opened, which for `add` is once the batch has arrived. So a
  new store can be moved or linked into place at any time. A command that's under way then changes
  only the old one, and may fail if that's removed, or if a link is changed just as it starts.
- The store's folder may be a link, but the files in it may not.

### Earlier builds
- Converting a store in the first format needs room for both copies. Its segments keep their numbers
  and their waste.
- Even an empty segment from a build with other search keys makes a search ask for a merge, and that
  search counts no waste. It asks after damage to the manifest is noticed, and before any to a
  segment.
- An earlier build reports a store that this one has changed as damaged.
