import random
import system { Disk, FakeDisk }
import ../helpers { put }
import ./sealing { sealed }
import ../model { Model }
import ../shows { Change }

with Fs, Disk, FileInfo, FileControl = FakeDisk.new()

fn segments_of(batches: [List<Change>]) -> List<Segment> {
  var segments = List<Segment>()
  for number, batch in batches { segments.push(sealed(number, batch)) }
  segments
}

fn ids(edit segments: [Segment], prefix: Str, limit: Size = 10) -> Text {
  suggest(edit segments, prefix, limit).shows.map(show => show.id).join(" ")
}

test "a show appears once, however many of its names match" {
  var segments = segments_of([
    [
      put("tng", "Star Trek: The Next Generation", 9, ["Star Trek TNG", "STNG", "star trek tng"]),
      put("sg", "Stargate", 5),
    ],
  ])

  expect ids(edit segments, "st", 2) == "tng sg"
}

test "a newer segment demotes, renames and withdraws old favorites" {
  var segments = segments_of([
    [put("a", "Sa", 90), put("b", "Sb", 80), put("c", "Sc", 70), put("d", "Sd", 5)],
    [put("a", "Sa", 1), :withdraw("b"), put("c", "Renamed", 70)],
  ])

  expect ids(edit segments, "s") == "d a"
  expect ids(edit segments, "s", 1) == "d"
  expect ids(edit segments, "r") == "c"
  expect suggest(edit segments, "s", 1).waste.values() == [3, 0]
  expect suggest(edit segments, "r", 1).waste.values() == [0, 0]
}

test "a withdrawn show can come back" {
  var segments = segments_of([[put("a", "Alf", 9)], [:withdraw("a")], [put("a", "Alf", 2)]])
  expect suggest(edit segments, "a", 5).shows.map(show => show.score) == [2]
}

test "ties go by title across segments, whichever name matched" {
  var segments = segments_of([
    [put("z", "Zorro", 5, ["Ea"]), put("e1", "Élite", 5)],
    [put("a", "alf", 5, ["Ez"]), put("e2", "Emma", 5)],
  ])

  expect ids(edit segments, "E") == "a e1 e2 z"
  expect ids(edit segments, "él") == "e1"
}

test "a search reads a small part of a segment, even if every score ties" {
  var segments = segments_of([List.filled_by(5000, n => put("{n}", "Show {n * 7919 % 5000}", 0))])
  reads_before = Disk.read_at.calls.size
  expect suggest(edit segments, "s", 3).shows.map(show => show.title)
    == ["Show 0", "Show 1", "Show 10"]
  expect Disk.read_at.calls.size - reads_before <= 20
}

test "suggestions match the model's" (seed: u64) {
  var rng = random.new(seed), segments = List<Segment>(), expected = Model()
  for number in 0..4 {
    batch = model.random_batch(edit rng)
    segments.push(sealed(number, batch))
    expected.apply(batch)
    for prefix in model.prefixes {
      limit = [1, 4, 1000][rng.below(3)]
      expect suggest(edit segments, prefix, limit).shows == expected.suggest(prefix, limit)
    }
  }
}
