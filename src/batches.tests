import random
import system { FakeDisk }
import ./helpers { batch_of, put }
import ./legacy/sealing
import ./model { Model }
import ./store

with Fs, Disk, FileInfo, FileControl = FakeDisk.new()

// Returns how many shows and withdrawals were sealed.
fn add(lines: [Line]) -> (Size, Size) {
  sealed = store.add(store.open("tv"), batch_of(lines)).sealed
  (sealed.shows, sealed.withdrawals)
}

fn current_shows() -> List<Show> { store.suggest(store.open("tv"), "", 1000).shows }

test "a score line doesn't bring back a withdrawn show, wherever the batches end" {
  lines: List<Line> = [
    :change(put("b", "Bones", 2)),
    :change(put("a", "Alf", 1)),
    :change(:withdraw("a")),
    :score("a", 9),
  ]

  second = each(0..=lines.size)
  first = each(0..=second)
  store.create("tv")
  for batch in [lines[..first], lines[first..second], lines[second..]] { _ = add(batch) }
  expect current_shows() == [Show { id: "b", title: "Bones", score: 2 }]
}

test "any four lines for one id do as the model says, wherever the first batch ends" {
  set_time_limit(120s)
  var lines = List<Line>(), expected = Model()
  for n in 0..4 {
    listing = put("a", "Title {n}", n, ["Älias {n}"])
    lines.push(each(Line.change(listing), Line.change(:withdraw("a")), Line.score("a", n)))
  }

  end = each(0..lines.size)
  store.create("tv")
  for batch in [lines[..end], lines[end..]] {
    expect add(batch) == expected.apply_lines(batch)
    expect current_shows() == expected.suggest("", 1000)
  }
}

test "shows keep their names through any score lines, merges and a conversion" (seed: u64) {
  set_time_limit(120s)
  var rng = random.new(seed), expected = Model()
  legacy_batches = List.filled_by([0, 3, 15][rng.below(3)], _ => model.random_batch(edit rng))
  sealing.save_store("tv", legacy_batches)
  for batch in legacy_batches { expected.apply(batch) }

  for _ in 0..6 {
    lines = model.random_lines(edit rng)
    expect add(lines) == expected.apply_lines(lines)
    if rng.below(3) == 0 { _ = store.merge(store.open("tv"), 1 + rng.below(3)) }

    expect current_shows() == expected.suggest("", 1000)
    (prefix, by_words) = (model.prefixes[rng.below(model.prefixes.size)], rng.below(2) == 0)
    expect store.suggest(store.open("tv"), prefix, 5, by_words).shows
      == expected.suggest(prefix, 5, by_words)
  }
}
