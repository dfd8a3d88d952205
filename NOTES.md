# Notes

## Open questions
None.

## Rules that must always hold
1. I get exactly the highest-scoring current shows that match what I typed, with ties in
   alphabetical order.
2. I see a show only once, however many of its names match.
3. I never see a withdrawn show, or a score or a name that a newer batch has replaced.
4. A merge never changes what is suggested.
5. The segments that have wasted the most search effort are merged first, except that `add` passes
   over one that's damaged or can't be read.
6. A batch is stored whole or not at all, and once it's acknowledged, no crash, power cut or other
   command loses it.
7. A damaged file gives me an error, and never a wrong suggestion.
8. Passing over a segment never loses a current show, or brings back a replaced or withdrawn one.
9. With `--whole`, a batch that's cut off at any byte before its end line is complete changes
   nothing.
10. Every show that matches what I typed without `--words` also matches it with `--words`.
11. With `--words`, I get exactly the highest-scoring current shows that match, each once, and never
    through a withdrawn show or a replaced name. Rules 4 to 8 cover these searches too.
12. A score line never changes a show's title or alternates, or any other show's score.
13. A manifest that's two or more segments behind its folder never gives me a suggestion, or costs
    me a segment.
14. A sound store is never called damaged, whatever has crashed or is running beside my command.
15. A store from an earlier build never gives me a wrong suggestion, even if it's only through the
    toolchain that the build's search keys or words differ.

## Other rules
- Without `--words`, a prefix matches only at the start of a name, so "bad" doesn't find "Breaking
  Bad".
- With `--words`, the typed words are joined, with nothing between them. A title or an alternate
  matches if its words, joined from some starting word onward, begin with that. Typed text with no
  word in it matches as it does without `--words`.
- A word is a run of letters and numbers of any script, with the combining marks that follow them,
  once case, accents and curly quotes have been treated as usual and apostrophes have been dropped.
  An apostrophe is whatever matches ' without `--words`, so ´ and \` separate words.
- Any of a name's first 16 words may start a match, which may run on past them. "a", "an", "and",
  "in", "of", "on" and "the" count toward the 16, but start a match only as the first word.
- A name with "&" is also read with each "&" as the word "and", even inside "AT&T". Each reading
  counts its own 16 words. A typed "&" only separates words, so "law & order" doesn't find "Law and
  Order".
- A tie is settled by the show's title, even if it was an alternate name or a later word that
  matched.
- A listing replaces the whole show, names included. A score line acts as a listing with the names
  that the show has at that line, so it's counted as a show and leaves waste, even if the score is
  the same.
- A score line for an id that's unknown or withdrawn at that line is skipped without a warning. It
  isn't counted, doesn't undo a withdrawal in its batch, and has no effect on a later listing.
- A score line has just `id` and `score`. Any other field makes it a bad line, even
  `"alternates":[]`, `"title":null` or `"withdraw":false`.
- If damage hides the names that a score line needs, or whether its show is current, `add` exits
  with 4 before it makes room, and doesn't store the batch. A score line needs no stored names if
  its batch also lists or withdraws that id.
- Wasted effort is one unit for each replaced show that a search has to get past, which is each
  matching one that outranks its last suggestion, or all of them if it runs out of shows. Searches
  with and without `--words` add to the same counts.
- A score is a whole number that fits in 64 bits, and may be negative.
- Alphabetical order ignores case and accents, and otherwise goes by Unicode code point. Shows that
  still tie go by their titles' exact spelling, and then by id.
- Without `--words`, spaces and punctuation have to match as typed, except that curly and low
  quotes, dashes, no-break and fixed-width spaces and full-width forms match their plain ones, and
  tie as those do. Either way, ß matches ss, and æ matches ae. An empty prefix matches every show,
  and so does one that's only an accent.
- U+200C, U+200D, U+2060, U+20E3, U+FE00 to U+FE0F, U+FEFF and U+E0100 to U+E01EF are ignored in
  names, typed text and the order of ties, as soft hyphens and marks of direction are. So they don't
  separate words. U+200B does, and has to be typed without `--words`. Titles print as given.
- Ids are compared exactly. No id, title or alternate may be blank or have a control character.
- A batch may have blank lines, but any other bad line or unknown field refuses all of it.
- The end line may have any JSON spacing, and isn't counted as a change. `end` with another value or
  beside another field is a bad line, and so is the first line after the end line that isn't blank.
  So `add` reads on until its input is closed.
- A bad line is reported ahead of a missing end line. Either refusal seals, merges and converts
  nothing.
- If a batch names an id twice, the later line wins, unless it's a score line that's skipped.
- Withdrawing an unknown id is allowed, and a withdrawn show comes back if a later batch lists it.
- Of two segments with equal waste, the smaller is merged first. A merged segment starts at zero.
- The counts of waste are advisory, and are the exception to rule 7. If they're damaged they start
  again. If they can't be read they count as zero, and if they can't be saved, as on a read-only
  store, the search still succeeds. A command waits a second at most for their lock. Each of these
  prints a warning. If a power cut empties them, they start again without one.
- Adding a batch reads the ids of the older segments, so it fails if one is missing or damaged there.
  So does the merge that makes room for it. Damage to the manifest, or to a store in the first
  format, may refuse a batch too.
- When `add` makes room and finds that a chosen segment is damaged, or fails to read its records, it
  prints one warning that names the file, and chooses again among the rest: 8, or all that are left.
  If fewer than two are left, for either reason, it exits with 4 and stores nothing. The segment
  stays, with its waste. `merge` exits with 4 for the damage, and with 3 for the read.
- `add` exits with 3 if a write fails, if a listed segment can't be opened, or if a read fails of
  the ids or names that the batch or its merge needs.
- A merge only finds damage in what it has to read. So it merges a segment whose tree is damaged,
  and one whose changes have all been replaced, as if they were sound.
- A segment file of the wrong size fails every search and `merge`. To `add` it's like any other
  damage, unless the segment has no fingerprint: then its ids can't be trusted, and `add` fails too.
- An `add` that succeeds warns once of each segment of the wrong size that's still listed. For one
  that it passed over, that warning is the only one. `segments` warns of each that's of the wrong
  size or can't be opened, for whatever reason.
- A command keeps to the folder that it opened, which for `add` is once the batch has arrived. So a
  new store can be moved or linked into place at any time. A command that's under way then changes
  only the old one, and may fail if that's removed, or if a link is changed just as it starts.
- The store's folder may be a link, but the files in it may not.
- A file from another store counts as damaged, unless it was made from the same batches. Segments
  that were sealed before they had fingerprints don't get that check until they're merged, and
  builds from then report a store as damaged once a later one has changed it.
- A store in the first format is converted by its first `add` or `merge`, which needs room for both
  copies. Its segments keep their numbers and their waste. Earlier builds then report it as damaged.
- While a store has a segment from a build with other search keys, even an empty one, every search
  exits with 1 and counts no waste. That comes after damage to the manifest is noticed, and before
  any to a segment. Earlier builds report a store as damaged once this one has changed it.
