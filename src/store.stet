// A store is a folder of segment files, and a manifest that lists the ones that count.
//
// A change saves one new segment and then replaces the manifest, which is the moment that it takes
// effect. Writers take turns by locking the folder. Readers take no lock, so they never wait.
import bytes { Bytes }
import file_trees
import io
import ./blocks
import ./segment { Sealed, Segment, Summary }
import ./shows { Change }

pub table Refusal | message: Str {
  not_a_store     | "there's no store here"
  not_empty       | "a store can only be created in an empty folder"
}

// The oldest segment is first. A new one always goes last, with a number that's never been listed.
data Manifest { segments: List<Summary> }

Manifest is Bytes { is_saved = true }

const manifest_file_number = 0

fn Manifest.next_number(self) -> Size { (@segments.last()?.number else manifest_file_number) + 1 }

fn segment_name(number: Size) -> Text { "{number.zero_pad(6)}.segment" }

fn read_manifest(folder: Path) -> Manifest {
  file = blocks.Reader.open(
    "{folder}/manifest",
    manifest_file_number,
  ) catch io.Error { reason: :missing, .. } {
    fail Refusal.not_a_store
  }

  file.read_at<Manifest>(0)
}

fn save_manifest(folder: Path, manifest: Manifest) {
  var writer = blocks.Writer(manifest_file_number)
  _ = writer.add(manifest)
  io.save("{folder}/manifest", writer.finish())
}

fn lock_for_writing(folder: Path) -> io.Lock {
  io.lock("{folder}/") catch io.Error { reason: :missing, .. } { fail Refusal.not_a_store }
}

pub fn create(folder: Path) {
  io.make_folders(folder)
  _lock = lock_for_writing(folder)
  if not io.list_names(folder).all(name => file_trees.is_unfinished(name)) {
    fail Refusal.not_empty
  }

  save_manifest(folder, Manifest { segments: [] })
}

// Seals the changes as the newest segment. They're durable when this returns.
pub fn add(folder: Path, take changes: List<Change>) -> Summary {
  _lock = lock_for_writing(folder)
  manifest = read_manifest(folder)
  sealed = segment.seal(manifest.next_number(), changes)
  commit(folder, manifest.segments, sealed)
  sealed.summary
}

// Makes the store consist of the kept segments and then the new one. The caller holds the lock.
fn commit(folder: Path, kept: [Summary], sealed: Sealed) {
  io.save("{folder}/{segment_name(sealed.summary.number)}", sealed.contents)
  save_manifest(folder, Manifest { segments: kept + [sealed.summary] })
}

// Describes the store's segments, oldest first.
pub fn summaries(folder: Path) -> List<Summary> { read_manifest(folder).segments }

// Opens the store's segments, oldest first.
pub fn open(folder: Path) -> List<Segment> { open_listed(folder, read_manifest(folder)) }

fn open_listed(folder: Path, manifest: Manifest) -> List<Segment> {
  manifest.segments.map(summary => Segment.open("{folder}/{segment_name(summary.number)}", summary))
}
