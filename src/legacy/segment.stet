// Reads a segment in the first, legacy format (see ../formats.stet). The file is a run of blocks:
// 1. The shows, best first. A show's place is its block's offset, so places compare as ranks do.
// 2. The withdrawals.
// 3. The nodes of a prefix tree from each name's search key to its show, with the root last.
// 4. The nodes of a prefix tree from each id to its show or its withdrawal, with the root last.
//
// A conversion reads just the changes. Only tests read the trees (see segment.tests).
import io
import ../blocks
import ../changes { Changes }
import ../segment { Summary }
import ../shows { Change }

pub type Segment { pub readonly summary: Summary, file: blocks.Reader }

pub fn Segment.open(folder: io.Folder, summary: Summary) -> Segment {
  file = blocks.Reader.open(folder, summary.file_name(), summary.number)
  if file.size != summary.size { fail file.damaged() }
  Segment { summary, file }
}

// Returns the segment's shows, best first, and then its withdrawals.
pub fn Segment.packed_changes(self) -> Changes {
  var changes = Changes(), window = blocks.Window(), offset: Size = 0
  for _ in 0..@summary.shows + @summary.withdrawals {
    changes.add(@file.read_next<Change>(edit window, edit offset))
  }

  changes
}
