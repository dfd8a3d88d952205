import random
import system { FakeDisk }
import ./helpers { here }

with Fs, Disk, FileInfo, FileControl = FakeDisk.new()

test "several segments' bits read back, whole or one at a time" (seed: u64) {
  set_time_limit(120s)
  var rng = random.new(seed), writer = Writer(0), written = List<(Saved, List<Bool>)>()
  for _ in 0..3 {
    size = [0, 1, 9, 4096, 4097, 9000][rng.below(6)]
    in_ten = [0, 5, 10][rng.below(3)]
    is_replaced = List.filled_by(size, _ => rng.below(10) < in_ten)

    // A rank that's added twice counts once.
    var ranks = Ranks.none_of(size)
    for at in 0..2 * size {
      if is_replaced[at / 2] { ranks.add(at / 2) }
    }

    saved = Saved { start: writer.size(), ranks: size, count: ranks.count }
    ranks.write(edit writer)
    expect ranks.count == is_replaced.count(each => each) and saved.end() == writer.size()
    written.push((saved, is_replaced))
  }

  Fs.files["bits"] = writer.finish()
  file = Reader.open(here(), "bits", 0)
  var window = Window()
  for (saved, is_replaced) in written {
    ranks = Ranks.read(file, edit window, saved)
    var lookup = Lookup(saved)
    expect List.filled_by(saved.ranks, rank => ranks.has(rank)) == is_replaced
    expect List.filled_by(saved.ranks, rank => lookup.has(file, edit window, u32(rank)))
      == is_replaced
  }
}
