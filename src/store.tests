import random
import system { FakeDisk }
import ./helpers { batch_of_changes, put }
import ./legacy/sealing
import ./model { Model }

with Fs, Disk, FileInfo, FileControl = FakeDisk.new()

// The empty prefix lists every show that isn't marked as replaced.
fn expect_holds(expected: Model) {
  for prefix in ["", "a", "b"] {
    expect suggest(open("tv"), prefix, 1000).shows == expected.suggest(prefix, 1000)
  }
}

test "a conversion of any number of segments keeps just the current shows" (seed: u64) {
  set_time_limit(120s)
  var rng = random.new(seed), expected = Model()
  batches = List.filled_by(each(1, 3, 7, max_segments), _ => model.random_batch(edit rng))
  sealing.save_store("tv", batches)
  for batch in batches { expected.apply(batch) }
  expect suggest(open("tv"), "", 1000) fails Refusal.needs_merge

  // Either of these converts the store, and the other then relies on the bits that it set.
  adds_first = rng.below(2) == 0
  for adds in [adds_first, not adds_first] {
    if adds {
      batch = model.random_batch(edit rng)
      _ = add(open("tv"), batch_of_changes(batch))
      expected.apply(batch)
    } else {
      _ = merge(open("tv"), 1 + rng.below(3))
    }

    expect not read_manifest(open("tv")).is_legacy
    expect_holds(expected)
    expect suggest(open("tv"), "b", 1000, by_words: true).shows
      == expected.suggest("b", 1000, by_words: true)
  }
}

test "a legacy store with no segments needs no merge to be searched" {
  sealing.save_store("tv", [])
  expect suggest(open("tv"), "a", 1, by_words: true).shows.is_empty()
}

fn change_store(merges: Bool) {
  if merges { _ = merge(open("tv"), 1) } else { _ = add(open("tv"), Batch()) }
}

// The disk may fail it, but it mustn't find damage.
fn try_to_change_store(merges: Bool) {
  (change_store(merges) catch io.Error(_) {}) catch Fault.unreadable(_) {}
}

// The first writer may leave a manifest that can be read, but that a power cut would still undo.
test "a store is sound after one writer is killed or fails, and the next one's power is cut" {
  set_time_limit(120s)
  create("tv")
  change_store(merges: false)
  start = Fs.changes_tried
  change_store(merges: false)
  steps = Fs.changes_tried - start

  if each(true, false) {
    Fs.snapshot_at = each(0..steps)
  } else {
    Fs.failing_changes = [each(0..steps)]
  }

  try_to_change_store(merges: false)
  with Fs, Disk, FileInfo, FileControl = Fs.at_snapshot() {
    Disk.power_loss_after = each(0..steps)
    try_to_change_store(merges: each(false, true))
    Disk.restart(each(0..16))
    expect suggest(open("tv"), "", 1).shows.is_empty()
    change_store(merges: false)
  }
}

fn count_calls(work: fn()) -> Int {
  Fs.failing_calls = [1000]
  work()
  1000 - Fs.failing_calls[0]
}

test "a full store makes room, though its most wasteful segment can't be read" {
  set_time_limit(120s)
  create("tv")
  folder = open("tv")
  _ = add(folder, batch_of_changes(List.filled_by(20_000, n => put("{n}", "Show {n}", n))))
  for n in 1..16 {
    _ = add(folder, batch_of_changes([put("{20_000 - n}", "News", 0)]))
  }

  waste.record(folder, suggest(folder, "show", 1).waste)

  // That segment's records are read next after the counts of waste.
  var segments = open_for_writing(folder)
  Fs.failing_calls = [count_calls(() => { _ = waste.read(folder) })]
  merged = make_room(folder, edit segments).merge.replaced
  expect merged.map(summary => summary.number) == [2, 3, 4, 5, 6, 7, 8, 9]
}
