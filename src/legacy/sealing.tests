import io
import ../shows { Change }
import ./segment { Segment }

// Seals the changes into a file, which needs a fake disk, and opens it.
pub fn sealed(number: Size, changes: [Change]) -> Segment {
  made = segment.seal(number, changes)
  io.save("./{number}.segment", made.contents)
  Segment.open("./{number}.segment", made.summary)
}
