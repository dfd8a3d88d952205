import io
import random
import system { Disk, FakeDisk }
import ./helpers { batch_of_changes, put }
import ./legacy/sealing { sealed }
import ./legacy/search as plain
import ./legacy/segment as legacy
import ./model { Model }
import ./shows { Change, Mention, Show }
import ./store

with Fs, Disk, FileInfo, FileControl = FakeDisk.new()

fn tv() -> io.Folder { store.open("tv") }

fn fill_store(batches: [List<Change>]) {
  store.create("tv")
  for batch in batches { _ = store.add(tv(), batch_of_changes(batch)) }
}

// The program's search of the store, or the plain search of segments in the first format.
type Searcher = program | plain(List<legacy.Segment>)

// Runs the test once with each search.
fn each_searcher(batches: [List<Change>]) -> Searcher {
  if each(false, true) {
    return :plain(List.filled_by(batches.size, at => sealed(at + 1, batches[at])))
  }

  fill_store(batches)
  :program
}

fn Searcher.suggest(self, prefix: Str, limit: Size) -> Outcome {
  match self {
    :program => store.suggest(tv(), prefix, limit)
    :plain(segments) => plain.suggest(segments, prefix, limit)
  }
}

fn Searcher.ids(self, prefix: Str, limit: Size = 10) -> Text {
  @suggest(prefix, limit).shows.map(show => show.id).join(" ")
}

test "a show appears once, however many of its names match" {
  searcher = each_searcher([
    [
      put("tng", "Star Trek: The Next Generation", 9, ["Star Trek TNG", "STNG", "star trek tng"]),
      put("sg", "Stargate", 5),
    ],
  ])

  expect searcher.ids("st", 2) == "tng sg"
}

test "a newer segment demotes, renames and withdraws old favorites" {
  searcher = each_searcher([
    [put("a", "Sa", 90), put("b", "Sb", 80), put("c", "Sc", 70), put("d", "Sd", 5)],
    [put("a", "Sa", 1), :withdraw("b"), put("c", "Renamed", 70)],
  ])

  expect searcher.ids("s") == "d a"
  expect searcher.ids("s", 1) == "d"
  expect searcher.ids("r") == "c"
  expect searcher.suggest("s", 1).waste.values() == [3, 0]
  expect searcher.suggest("r", 1).waste.values() == [0, 0]
}

test "a withdrawn show can come back" {
  searcher = each_searcher([[put("a", "Alf", 9)], [:withdraw("a")], [put("a", "Alf", 2)]])
  expect searcher.suggest("a", 5).shows.map(show => show.score) == [2]
}

test "ties go by title across segments, whichever name matched" {
  searcher = each_searcher([
    [put("z", "Zorro", 5, ["Ea"]), put("e1", "Élite", 5)],
    [put("a", "alf", 5, ["Ez"]), put("e2", "Emma", 5)],
  ])

  expect searcher.ids("E") == "a e1 e2 z"
  expect searcher.ids("él") == "e1"
}

test "a search reads a small part of a segment, even if every score ties" {
  searcher = each_searcher([List.filled_by(5000, n => put("{n}", "Show {n * 7919 % 5000}", 0))])
  reads_before = Disk.read_at_yielding.calls.size
  expect searcher.suggest("s", 3).shows.map(show => show.title) == ["Show 0", "Show 1", "Show 10"]
  expect 1 <= Disk.read_at_yielding.calls.size - reads_before <= 20
}

// What a segment should hold: its number, and each id's change.
data Expected { number: Size, changes: Map<Text, Change> }

fn Expected.mention(self, id: Str) -> Mention {
  change = @changes.get(id) else return :absent
  if change is :put(_) { :listed } else { :withdrawn }
}

// Applies the rule for merges to one id at a time.
fn merge_expected(edit segments: List<Expected>, done: store.Merge) {
  is_chosen = segments.map(segment => done.replaced.any(gone => gone.number == segment.number))
  var changes = Map<Text, Change>()
  for id in segments.flat_map(segment => segment.changes.keys()) {
    mentions = segments.map(segment => segment.mention(id))
    source = model.carried_given(mentions, is_chosen) else continue
    changes[id] = segments[source].changes[id]
  }

  expect done.merged.shows == changes.count((_, change) => change is :put(_))
  expect done.merged.ranks() == changes.size
  segments.retain(segment => done.replaced.all(gone => gone.number != segment.number))
  segments.push(Expected { number: done.merged.number, changes })
}

test "suggestions match the model's, and waste matches the plain search's" (seed: u64) {
  set_time_limit(120s)
  var rng = random.new(seed), segments = List<Expected>(), expected = Model()
  fill_store([])
  for _ in 0..7 {
    if rng.below(3) == 0 and store.merge(tv(), 1 + rng.below(3)) is some(done) {
      merge_expected(edit segments, done)
    } else {
      batch = model.random_batch(edit rng)
      number = store.add(tv(), batch_of_changes(batch)).sealed.number
      changes = Map.of(batch, change => (copy change.id(), change))
      segments.push(Expected { number, changes })
      expected.apply(batch)
    }

    plain_segments = segments.map(segment => sealed(segment.number, segment.changes.values()))
    for prefix in model.prefixes {
      limit = [1, 4, 1000][rng.below(3)]
      outcome = store.suggest(tv(), prefix, limit)
      expect outcome.shows == expected.suggest(prefix, limit)
      expect outcome == plain.suggest(plain_segments, prefix, limit)
    }
  }
}

// Each show has seven names from a few letters, so a search meets it in many branches of a tree.
fn crowded_batch(edit rng: random.Rng, size: Size, letters: [Text], scores: Size) -> List<Change> {
  List.filled_by(size, _ => {
    id = "{rng.below(1500)}"
    if rng.below(10) == 0 { return Change.withdraw(id) }

    title = model.random_name(edit rng, letters)
    alternates = List.filled_by(6, _ => model.random_name(edit rng, letters))
    :put(Show { id, title, alternates, score: rng.below(scores) })
  })
}

test "suggestions match the model's in trees that branch, whether scores tie seldom or often" {
  set_time_limit(120s)
  letters: List<Text> = if each(true, false) { ["a", "b", "c"] } else { model.mixed_letters }
  scores = each(3, 40, 1_000_000)
  var rng = random.new(u64(scores)), expected = Model()
  batches = [1200, 400, 30].map(size => crowded_batch(edit rng, size, letters, scores))
  fill_store(batches)
  for batch in batches { expected.apply(batch) }

  for _ in 0..12 {
    prefix = model.random_name(edit rng, letters, longest: 3)
    matching = expected.suggest(prefix, 2000)
    for limit in [1, 2 + rng.below(10), 12 + rng.below(50), 62 + rng.below(300), 2000] {
      expect store.suggest(tv(), prefix, limit).shows == matching.first_items(limit)
    }
  }
}

test "scores can be as high or as low as they like, in a tree and across segments" {
  set_time_limit(120s)
  (lowest, highest) = (Int.min_value(), Int.max_value())
  scores = [lowest, lowest + 1, -(1 << 41), -1, 0, 1 << 41, (1 << 41) + 1, highest - 1, highest]
  batches = [600, 100].map(size => {
    List.filled_by(size, n => put("{n}", "Show {n * 7 % 50}", scores[(n + size) % scores.size]))
  })

  fill_store(batches)
  var expected = Model()
  for batch in batches { expected.apply(batch) }
  for prefix in ["", "s", "show 1"] {
    for limit in [1, 100, 590, 1000] {
      expect store.suggest(tv(), prefix, limit).shows == expected.suggest(prefix, limit)
    }
  }
}

test "spaces and punctuation have to match as typed, however long the prefix is" {
  long = "Star Trek: ".repeat(30)
  searcher = each_searcher([
    [put("a", "Star Trek", 4), put("b", "Stargate", 3), put("c", " Star", 2)],
    [put("d", long + "1", 1), put("e", long + "2", 0)],
  ])

  expect searcher.ids("star ") == "a d e"
    and searcher.ids(" star") == "c"
    and searcher.ids("star  trek") == ""
  expect searcher.ids("star trek:") == "d e" and searcher.ids(long + "2") == "e"
}

test "by words, suggestions match the model's and include the plain ones, in trees that branch" {
  set_time_limit(120s)
  scores = each(3, 40, 1_000_000)
  var rng = random.new(u64(scores)), expected = Model()
  batches = [1200, 400, 30].map(size => crowded_batch(edit rng, size, model.word_pieces, scores))
  fill_store(batches)
  for batch in batches { expected.apply(batch) }

  for round in 1..=24 {
    if round % 10 == 0 { _ = store.merge(tv(), 2) }
    typed = model.random_name(edit rng, model.word_pieces, longest: 3)
    matching = expected.suggest(typed, 2000, by_words: true)
    for limit in [1, 2 + rng.below(10), 12 + rng.below(300), 2000] {
      expect store.suggest(tv(), typed, limit, by_words: true).shows == matching.first_items(limit)
    }

    expect store.suggest(tv(), typed, 2000).shows.all(show => matching.has(show))
  }
}

test "a replaced show is wasted once, however many of its words match" {
  fill_store([
    [put("a", "Big Bad & Bold", 9, ["Be Bad"]), put("b", "So Bad", 5), put("c", "Too Bad", 1)],
    [:withdraw("a"), put("c", "Renamed", 1)],
  ])

  expect store.suggest(tv(), "b", 1, by_words: true).waste.values() == [1, 0]
  expect store.suggest(tv(), "b", 2, by_words: true).waste.values() == [2, 0]
}

test "a search by words reads a small part of a segment, even if every show matches and ties" {
  fill_store([List.filled_by(5000, n => put("{n}", "The {n * 7919 % 5000} Show Show", 0))])
  reads_before = Disk.read_at_yielding.calls.size
  expect store.suggest(tv(), "s", 3, by_words: true).shows.map(show => show.title)
    == ["The 0 Show Show", "The 1 Show Show", "The 10 Show Show"]
  expect 1 <= Disk.read_at_yielding.calls.size - reads_before <= 20
}

test "matches and ties go by plain forms, in names and in what's typed" (seed: u64) {
  set_time_limit(120s)
  var rng = random.new(seed)
  var expected = Model()
  var letters: List<Text> = ["a", "B", "日", "\u{200d}", "\u{fe0f}"]
  for _ in 0..2 {
    (plain, others) = model.plain_forms[rng.below(model.plain_forms.size)]
    letters.push("{plain}a")
    for _ in 0..2 {
      letters.push("{others.char_list()[rng.below(others.char_count())]}")
    }
  }

  batches = [40, 20].map(size => crowded_batch(edit rng, size, letters, scores: 2))
  fill_store(batches)
  for batch in batches { expected.apply(batch) }

  for _ in 0..10 {
    (typed, by_words) = (model.random_name(edit rng, letters, longest: 3), rng.below(2) == 0)
    expect store.suggest(tv(), typed, 30, by_words).shows == expected.suggest(typed, 30, by_words)
  }
}
