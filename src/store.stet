// A store is a folder of segment files, and a manifest that lists the ones that count.
//
// A change saves one new segment and then replaces the manifest, which is the moment that it takes
// effect. Writers take turns by locking the folder. Readers take no lock, so they never wait.
import bytes { Bytes }
import file_trees
import io
import ./blocks
import ./merging
import ./legacy/segment as legacy { Sealed, Segment }
import ./segment { Summary }
import ./shows { Change }
import ./waste

pub table Refusal | message: Str {
  not_a_store     | "there's no store here"
  not_empty       | "a store can only be created in an empty folder"
}

// The oldest segment is first. A new one always goes last, with a number that's never been listed.
data Manifest { segments: List<Summary> }

Manifest is Bytes { is_saved = true }

const manifest_file_number = 0

fn Manifest.next_number(self) -> Size { (@segments.last()?.number else manifest_file_number) + 1 }

fn Manifest.lists(self, number: Int) -> Bool { @segments.any(summary => summary.number == number) }

fn segment_name(number: Int) -> Text { "{number.zero_pad(6)}.segment" }

fn read_manifest(folder: Path) -> Manifest {
  file = blocks.Reader.open(
    "{folder}/manifest",
    manifest_file_number,
  ) catch io.Error { reason: :missing, .. } {
    fail Refusal.not_a_store
  }

  file.read_at<Manifest>(0)
}

fn save_manifest(folder: Path, manifest: Manifest) {
  var writer = blocks.Writer(manifest_file_number)
  _ = writer.add(manifest)
  io.save("{folder}/manifest", writer.finish())
}

fn lock_for_writing(folder: Path) -> io.Lock {
  io.lock("{folder}/") catch io.Error { reason: :missing, .. } { fail Refusal.not_a_store }
}

pub fn create(folder: Path) {
  io.make_folders(folder)
  _lock = lock_for_writing(folder)
  if not io.list_names(folder).all(name => file_trees.is_unfinished(name)) {
    fail Refusal.not_empty
  }

  save_manifest(folder, Manifest { segments: [] })
}

// Every search opens every segment, so a store that has this many merges half to make room.
const max_segments = 16

pub data Addition { merge: Merge?, sealed: Summary }

// Seals the changes as the newest segment. They're durable when this returns.
pub fn add(folder: Path, take changes: List<Change>) -> Addition {
  _lock = lock_for_writing(folder)
  is_full = summaries(folder).size >= max_segments
  room_made = if is_full { merge_while_locked(folder, max_segments / 2) } else { none }

  manifest = read_manifest(folder)
  sealed = legacy.seal(manifest.next_number(), changes)
  commit(folder, manifest.segments, sealed)
  Addition { merge: room_made, sealed: sealed.summary }
}

pub data Merge { replaced: List<Summary>, merged: Summary }

// Replaces up to `count` segments with one, starting with those that have wasted the most effort.
// Returns none if the store has no segments.
pub fn merge(folder: Path, count: Int) -> Merge? {
  _lock = lock_for_writing(folder)
  merge_while_locked(folder, count)
}

fn merge_while_locked(folder: Path, count: Int) -> Merge? {
  manifest = read_manifest(folder)
  if manifest.segments.is_empty() { return none }

  wasted = waste.read(folder)
  candidates = manifest.segments.map(summary => {
    merging.Candidate { waste: wasted.of_segment(summary.number), size: summary.size }
  })

  is_chosen = merging.choose(candidates, count)
  var kept = List<Summary>(), replaced = List<Summary>()
  for at, summary in manifest.segments {
    if is_chosen[at] { replaced.push(summary) } else { kept.push(summary) }
  }

  sealed = legacy.seal(manifest.next_number(), carried_changes(folder, manifest, is_chosen))
  commit(folder, kept, sealed)
  Merge { replaced, merged: sealed.summary }
}

// The segments are closed on return, which frees their nodes before the sealing needs memory.
fn carried_changes(folder: Path, manifest: Manifest, is_chosen: [Bool]) -> List<Change> {
  var segments = open_listed(folder, manifest)
  merging.carried_changes(edit segments, is_chosen)
}

// Makes the store consist of the kept segments and then the new one. The caller holds the lock.
fn commit(folder: Path, kept: [Summary], sealed: Sealed) {
  claim before save_manifest(_, _) { io.save returned _ }
  claim if succeeds { save_manifest returned _ }
  claim before remove_segment(_, number) {
    last save_manifest(_, saved) returned _ and not saved.lists(number)
  }

  io.save("{folder}/{segment_name(sealed.summary.number)}", sealed.contents)
  manifest = Manifest { segments: kept + [sealed.summary] }
  save_manifest(folder, manifest)

  // The change has been made, so this mustn't fail it. The next change tries again.
  remove_unlisted(folder, manifest) catch e {
    io.print_error("titles: couldn't remove an old segment: {e.unquoted()}")
  }
}

// Removes the segments that a merge has replaced, even if it crashed before it got this far.
fn remove_unlisted(folder: Path, manifest: Manifest) {
  for name in io.list_names(folder) {
    digits = name.strip_suffix(".segment") else continue
    number = digits.to_int() else continue
    if name == segment_name(number) and not manifest.lists(number) {
      remove_segment(folder, number)
    }
  }
}

fn remove_segment(folder: Path, number: Int) { io.remove("{folder}/{segment_name(number)}") }

// Describes the store's segments, oldest first.
pub fn summaries(folder: Path) -> List<Summary> { read_manifest(folder).segments }

// Opens the store's segments, oldest first. They stay readable even if a merge then removes them.
pub fn open(folder: Path) -> List<Segment> {
  var manifest = read_manifest(folder)
  loop {
    return open_listed(folder, manifest) catch io.Error(e) {
      // A merge may have removed a segment since the manifest was read.
      latest = read_manifest(folder)
      if latest == manifest { fail e }
      manifest = latest
      continue
    }
  }
}

fn open_listed(folder: Path, manifest: Manifest) -> List<Segment> {
  manifest.segments.map(summary => Segment.open("{folder}/{segment_name(summary.number)}", summary))
}
