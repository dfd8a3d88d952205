import io
import ./changes { Changes }
import ./segment { Segment }
import ./shows { Change, Show }

pub fn put(id: Str, title: Str, score: Int, alternates: [Text] = []) -> Change {
  :put(Show { id, title, score, alternates })
}

// Seals the changes into a file, which needs a fake disk, and opens it.
pub fn sealed(number: Size, changes: [Change]) -> Segment {
  made = segment.seal(number, changes)
  io.save("./{number}.segment", made.contents)
  Segment.open("./{number}.segment", made.summary)
}

pub fn packed_changes(changes: [Change]) -> Changes {
  var packed = Changes()
  for change in changes { packed.add(change) }
  packed
}
