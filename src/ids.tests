import random
import system { FakeDisk }
import ./helpers { here }

with Fs, Disk, FileInfo, FileControl = FakeDisk.new()

// Looks up `wanted` in several lots, in an index where each id's rank is its place in `listed`.
fn expect_finds(take listed: List<Text>, take wanted: List<Text>) {
  listed.sort()
  listed.dedup()
  wanted.sort()
  wanted.dedup()

  var directory: Size = 0
  blocks.save(here(), "ids", 1, 0, (edit stream) => {
    directory = write(edit stream, listed.size, at => RankedId { id: listed[at], rank: u32(at) })
  })

  file = Reader.open(here(), "ids", 1)
  ranks = Map.of_pairs(List.filled_by(listed.size, at => (copy listed[at], u32(at))))
  var index = Index.open(file, directory)
  for lot in wanted.chunks(700) {
    var found = List<(Text, u32)>()
    index.find(file, lot.map(id => id.bytes), (at, rank) => found.push((lot[at], rank)))
    expect found == lot.filter_map(id => (copy id, try ranks.get(id)))
  }
}

fn random_ids(edit rng: random.Rng) -> List<Text> {
  List.filled_by(rng.below([3, 50, 2000][rng.below(3)]), _ => "id{rng.below(3000)}")
}

test "ids are found however many are listed and wanted" (seed: u64) {
  set_time_limit(120s)
  var rng = random.new(seed)
  expect_finds(random_ids(edit rng), random_ids(edit rng))
}

test "ids that are prefixes of others, or before or after them all, aren't found" {
  listed = List.filled_by(3000, n => "id{n}")
  expect_finds(listed, ["", "a", "i", "id", "id1", "id1!", "id10000", "id999", "ie", "z"])
}

test "an id can be longer than a block" {
  listed = List.filled_by(60, n => "a".repeat(2 * n * n + 1))
  expect_finds(listed, listed + listed.map(id => id + "a"))
}
