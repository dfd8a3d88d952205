// A store is a folder of segment files, and a manifest that lists the ones that count.
//
// A change saves one new segment and then replaces the manifest, which is the moment that it takes
// effect. Writers take turns by locking the folder. Readers take no lock, so they never wait.
import file_trees
import io
import ./blocks { Window }
import ./changes { Changes, Settled }
import ./legacy/search as legacy_search
import ./legacy/segment as legacy
import ./manifest { Manifest }
import ./merging
import ./replaced
import ./replacing { Listed }
import ./search { Outcome }
import ./segment { Segment, Summary }
import ./waste

pub table Refusal | message: Str {
  not_a_store     | "there's no store here"
  not_empty       | "a store can only be created in an empty folder"
}

fn open_manifest(folder: Path, edit window: Window) -> manifest.Opened {
  manifest.open(folder, edit window) catch io.Error { reason: :missing, .. } {
    fail Refusal.not_a_store
  }
}

fn read_manifest(folder: Path) -> Manifest {
  var window = Window()
  open_manifest(folder, edit window).manifest
}

fn open_segment(folder: Path, summary: Summary) -> Segment {
  Segment.open("{folder}/{summary.file_name()}", summary)
}

fn open_legacy(folder: Path, summary: Summary) -> legacy.Segment {
  legacy.Segment.open("{folder}/{summary.file_name()}", summary)
}

fn lock_for_writing(folder: Path) -> io.Lock {
  io.lock("{folder}/") catch io.Error { reason: :missing, .. } { fail Refusal.not_a_store }
}

pub fn create(folder: Path) {
  io.make_folders(folder)
  _lock = lock_for_writing(folder)
  if not io.list_names(folder).all(name => file_trees.is_unfinished(name)) {
    fail Refusal.not_empty
  }

  manifest.save(folder, Manifest { segments: [], is_legacy: false }, [])
}

// Opens the segments, oldest first, once a legacy store has been converted. The caller holds the
// lock.
fn open_for_writing(folder: Path) -> List<Listed> {
  var window = Window(), segments = List<Listed>()
  opened = open_manifest(folder, edit window)
  if opened.manifest.is_legacy { return convert(folder, opened.manifest) }

  for at, saved in opened.bits() {
    segment = open_segment(folder, opened.manifest.segments[at])
    segments.push(Listed {
      segment,
      replaced: replaced.Ranks.read(opened.file, edit window, saved),
    })
  }

  segments
}

// Gives each legacy segment a successor with the same number and changes, which then take their
// places all at once.
fn convert(folder: Path, old_manifest: Manifest) -> List<Listed> {
  claim before publish(_, successors) {
    successors.size == old_manifest.segments.size
      and every listed in successors { is_saved(listed) }
  }

  var segments = List<Listed>()
  for summary in old_manifest.segments {
    batch = open_legacy(folder, summary).packed_changes().settle()
    replacing.mark_replaced(edit segments, batch)
    segments.push(save_segment(folder, summary.number, batch, is_converted: true))
  }

  publish(folder, segments)
  segments
}

// Whether this segment's file is one of those that have been saved.
spec fn is_saved(listed: Listed) -> Bool {
  any segment.save(_, _, _) returned saved {
    saved.number == listed.segment.summary.number and saved.size == listed.segment.summary.size
  }
}

fn next_number(segments: [Listed]) -> Size { (segments.last()?.segment.summary.number else 0) + 1 }

// Every search opens every segment, so a store that has this many merges half to make room.
const max_segments = 16

pub data Addition { merge: Merge?, sealed: Summary }

// Seals the changes as the newest segment. They're durable when this returns.
pub fn add(folder: Path, take changes: Changes) -> Addition {
  _lock = lock_for_writing(folder)
  var segments = open_for_writing(folder)
  is_full = segments.size >= max_segments
  room_made = if is_full { merge_listed(folder, edit segments, max_segments / 2) } else { none }

  batch = changes.settle()
  replacing.mark_replaced(edit segments, batch)
  number = next_number(segments)
  Addition { merge: room_made, sealed: commit(folder, edit segments, number, batch) }
}

pub data Merge { replaced: List<Summary>, merged: Summary }

// Replaces up to `count` segments with one, starting with those that have wasted the most effort.
// Returns none if the store has no segments.
pub fn merge(folder: Path, count: Int) -> Merge? {
  _lock = lock_for_writing(folder)
  var segments = open_for_writing(folder)
  merge_listed(folder, edit segments, count)
}

fn merge_listed(folder: Path, edit segments: List<Listed>, count: Int) -> Merge? {
  if segments.is_empty() { return none }

  wasted = waste.read(folder)
  candidates = segments.map(listed => {
    summary = listed.segment.summary
    merging.Candidate { waste: wasted.of_segment(summary.number), size: summary.size }
  })

  is_chosen = merging.choose(candidates, count)
  carried = merging.carried_changes(segments, is_chosen)
  number = next_number(segments)
  var replaced = List<Summary>()
  for at, listed in take segments.take() {
    if is_chosen[at] { replaced.push(listed.segment.summary) } else { segments.push(listed) }
  }

  Merge { replaced, merged: commit(folder, edit segments, number, carried.settle()) }
}

// Makes the store consist of these segments and then a new one. The caller holds the lock.
fn commit(
  folder: Path,
  edit segments: List<Listed>,
  number: Size,
  take changes: Settled,
) -> Summary {
  claim before publish(_, _) { segment.save returned _ }
  claim if succeeds { manifest.save returned _ }

  saved = save_segment(folder, number, changes, is_converted: false)
  summary = saved.segment.summary
  segments.push(saved)
  publish(folder, segments)
  summary
}

fn save_segment(folder: Path, number: Size, take changes: Settled, is_converted: Bool) -> Listed {
  claim if succeeds { is_saved(result) }

  saved = segment.save("{folder}/{segment.file_name(number, is_converted)}", number, changes)
  Listed {
    segment: open_segment(folder, Summary { ..saved, is_converted }),
    replaced: replaced.Ranks.none_of(saved.ranks()),
  }
}

// Makes the store consist of these segments, which have been saved. The caller holds the lock.
fn publish(folder: Path, segments: [Listed]) {
  claim if succeeds { manifest.save returned _ }
  claim before remove_segment(_, name) {
    last manifest.save(_, saved, _) returned _ and not saved.lists(name)
  }

  summaries =
    segments.map(listed => Summary { ..listed.segment.summary, replaced: listed.replaced.count })
  listing = Manifest { segments: summaries, is_legacy: false }
  manifest.save(folder, listing, segments.map(listed => listed.replaced))

  // The change has been made, so this mustn't fail it. The next change tries again.
  remove_unlisted(folder, listing) catch e {
    io.print_error("titles: couldn't remove an old segment: {e.unquoted()}")
  }
}

// Removes the segments that a change has replaced, even if it crashed before it got this far.
fn remove_unlisted(folder: Path, listing: Manifest) {
  for name in io.list_names(folder) {
    if is_segment_name(name) and not listing.lists(name) { remove_segment(folder, name) }
  }
}

fn is_segment_name(name: Str) -> Bool {
  number = name.cut('.').0.to_int() else return false
  [false, true].any(is_converted => name == segment.file_name(number, is_converted))
}

fn remove_segment(folder: Path, name: Str) { io.remove("{folder}/{name}") }

// Describes the store's segments, oldest first.
pub fn summaries(folder: Path) -> List<Summary> { read_manifest(folder).segments }

// Once the segments are open, they stay readable even if a merge removes them.
pub fn suggest(folder: Path, prefix: Str, limit: Int) -> Outcome {
  loop {
    var window = Window()
    opened = open_manifest(folder, edit window)
    return search_listed(folder, opened, window, prefix, limit) catch io.Error(e) {
      // A merge may have removed a segment since the manifest was read.
      if read_manifest(folder) == opened.manifest { fail e }
      continue
    }
  }
}

fn search_listed(
  folder: Path,
  opened: manifest.Opened,
  take window: Window,
  prefix: Str,
  limit: Int,
) -> Outcome {
  listed = opened.manifest.segments
  if opened.manifest.is_legacy {
    var segments = listed.map(summary => open_legacy(folder, summary))
    return legacy_search.suggest(edit segments, prefix, limit)
  }

  segments = listed.map(summary => open_segment(folder, summary))
  search.suggest(opened, window, segments, prefix, limit)
}
