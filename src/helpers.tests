import io
import ./changes { Changes }
import ./shows { Change, Show }

// The working folder, which needs a fake disk.
pub fn here() -> io.Folder { io.Folder.open_to_edit(".") }

pub fn put(id: Str, title: Str, score: Int, alternates: [Text] = []) -> Change {
  :put(Show { id, title, score, alternates })
}

pub fn packed_changes(changes: [Change]) -> Changes {
  var packed = Changes()
  for change in changes { packed.add(change) }
  packed
}
