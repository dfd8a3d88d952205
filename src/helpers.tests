import io
import ./segment { Segment }
import ./shows { Change, Show }

pub fn put(id: Str, title: Str, score: Int, alternates: [Text] = []) -> Change {
  :put(Show { id, title, score, alternates })
}

// Seals the changes into a file, which needs a fake disk, and opens it.
pub fn sealed(number: Size, changes: [Change]) -> Segment {
  made = segment.seal(number, changes)
  io.save("./{number}.segment", made.contents)
  Segment.open("./{number}.segment", made.summary)
}
