import io
import ./batches { Batch }
import ./changes { Changes }
import ./shows { Change, Line, Show }

// The working folder, which needs a fake disk.
pub fn here() -> io.Folder { io.Folder.open_to_edit(".") }

pub fn put(id: Str, title: Str, score: Int, alternates: [Text] = []) -> Change {
  :put(Show { id, title, score, alternates })
}

pub fn packed_changes(changes: [Change]) -> Changes {
  var packed = Changes()
  for change in changes { packed.add(change) }
  packed
}

pub fn batch_of(lines: [Line]) -> Batch {
  var batch = Batch()
  for line in lines { batch.add(line) }
  batch
}

pub fn batch_of_changes(changes: [Change]) -> Batch {
  batch_of(changes.map(change => Line.change(change)))
}
