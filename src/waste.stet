// Keeps count of the effort that searches have wasted on each segment.
//
// The counts only decide what's merged first, and they're saved while someone waits for a
// suggestion. So they're overwritten in place, under the file's lock, and aren't synced. If a power
// cut damages them they start again from zero.
import bytes { Bytes }
import io
import ./blocks

pub type Waste { by_segment: Map<Size, Size> = Map() }

Waste is Bytes { is_saved = true }

const file_number = 0

// The lock is held for microseconds, unless its holder has been stopped.
const longest_wait = 1s

pub fn Waste.of_segment(self, number: Size) -> Size { @by_segment.get(number) else 0 }

pub fn read(folder: io.Folder) -> Waste {
  // The counts are advisory, so they never stop a command.
  claim succeeds
  claim if counts_in returned _ { last counts_in returned had and identical(result, had) }

  {
    file = folder.open("waste")
    file.lock(longest_wait, shared: true)
    counts_in(file)
  } catch e {
    if e.reason is not :missing {
      io.print_error("titles: couldn't read wasted effort: {e.unquoted()}")
    }

    Waste {}
  }
}

fn counts_in(file: io.File) -> Waste {
  contents = file.read_all()

  // The first search to waste anything makes the file before it has the lock.
  if contents.is_empty() { return Waste {} }
  blocks.decode_first<Waste>(file_number, contents) else {
    Log.line("titles: the counts of wasted effort are damaged, and start again from zero")
    Waste {}
  }
}

// Adds one search's waste, which has an amount for the number of each segment that it searched.
pub fn record(folder: io.Folder, searched: Map<Size, Size>) {
  claim before save(_, saved) {
    last counts_in returned had and saved.is_sum_of(had, searched)
  }

  claim if succeeds {
    save returned _ or every _, amount in searched { amount == 0 }
  }

  if searched.all((_, amount) => amount == 0) { return }

  file = folder.open_to_write("waste", durable: false)
  file.lock(longest_wait)
  var waste = counts_in(file)
  waste.add(searched)
  save(file, waste)
  file.close()
}

fn save(file: io.File, waste: Waste) {
  var writer = blocks.Writer(file_number)
  _ = writer.add(waste)
  file.write_at(0, writer.finish())
}

// Each count goes up by just the search's waste, and only one that's older than it is forgotten.
spec fn Waste.is_sum_of(self, had: Waste, searched: Map<Size, Size>) -> Bool {
  every number: Size {
    is_gone = not searched.has(number) and any other, _ in searched { other > number }
    @of_segment(number)
      == if is_gone { 0 } else { had.of_segment(number) + (searched.get(number) else 0) }
  }
}

// Also forgets the segments that had been merged away before the search. Those with higher numbers
// than it saw were sealed since, so their counts stay.
fn Waste.add(edit self, searched: Map<Size, Size>) {
  claim @is_sum_of(old self, searched)

  newest = searched.keys().max() else return
  @by_segment.retain((number, _) => searched.has(number) or number > newest)
  prove searched.has(newest) and every number, _ in searched { number <= newest }
  spec kept = self
  prove every number: Size {
    kept.of_segment(number)
      == if searched.has(number) or number > newest { (old self).of_segment(number) } else { 0 }
  }

  for number, amount in searched {
    invariant every each: Size {
      @of_segment(each)
        == kept.of_segment(each) + if _rest.has(each) { 0 } else { searched.get(each) else 0 }
    }

    @by_segment.get_or_insert(number, 0) += amount
  }
}
