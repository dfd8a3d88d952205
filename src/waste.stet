// Keeps count of the effort that searches have wasted on each segment.
//
// The counts only decide what's merged first, and they're saved while someone waits for a
// suggestion. So they aren't synced, and if a power cut damages them they start again from zero.
import bytes { Bytes }
import io
import ./blocks

pub type Waste { by_segment: Map<Size, Size> = Map() }

Waste is Bytes { is_saved = true }

const file_number = 0

pub fn Waste.of_segment(self, number: Size) -> Size { @by_segment.get(number) else 0 }

pub fn read(folder: Path) -> Waste {
  file = blocks.Reader.open("{folder}/waste", file_number) catch io.Error { reason: :missing, .. } {
    return Waste {}
  }

  file.read_at<Waste>(0) catch blocks.Damaged(_) {
    Log.line("titles: the counts of wasted effort are damaged, and start again from zero")
    Waste {}
  }
}

// Adds one search's waste, which has an amount for the number of each segment that it searched.
pub fn record(folder: Path, searched: Map<Size, Size>) {
  if searched.all((_, amount) => amount == 0) { return }

  _lock = io.lock("{folder}/waste.lock")
  var waste = read(folder)
  waste.add(searched)
  var writer = blocks.Writer(file_number)
  _ = writer.add(waste)
  io.save("{folder}/waste", writer.finish(), durable: false)
}

// Also forgets the segments that had been merged away before the search. Those with higher numbers
// than it saw were sealed since, so their counts stay.
fn Waste.add(edit self, searched: Map<Size, Size>) {
  newest = searched.keys().max() else return
  @by_segment.retain((number, _) => searched.has(number) or number > newest)
  for number, amount in searched { @by_segment.get_or_insert(number, 0) += amount }
}
