// A store is a folder of segment files, and a manifest that lists the ones that count.
//
// A change saves one new segment and then replaces the manifest, which is the moment that it takes
// effect. Writers take turns by locking the folder. Readers take no lock, so they never wait.
//
// A command opens the folder once, so it keeps to one store even if another takes over its path.
import file_trees
import io
import ./batches { Batch }
import ./blocks { Fault, Window }
import ./changes { Settled }
import ./formats
import ./layers { Layers, is_newest_saved, is_saved }
import ./legacy/segment as legacy
import ./manifest { Manifest }
import ./merging { UnusableSource, was_found_unusable }
import ./search { Outcome }
import ./segment { Segment, Summary, Tree }
import ./shows { key_version, search_key }
import ./waste
import ./words { Words, joined_words }

pub table Refusal | message: Str {
  not_a_store     | "there's no store here"
  not_empty       | "a store can only be created in an empty folder"
  needs_merge     | "another build wrote some of this store, so run `merge STORE -n 16` first"
}

pub fn open(path: Path) -> io.Folder {
  io.Folder.open_to_edit(path) catch io.Error { reason: :missing, .. } { fail Refusal.not_a_store }
}

fn open_manifest(folder: io.Folder, edit window: Window) -> manifest.Opened {
  manifest.open(folder, edit window) catch :unreadable(io.Error { reason: :missing, .. }) {
    fail Refusal.not_a_store
  }
}

fn read_manifest(folder: io.Folder) -> Manifest {
  var window = Window()
  open_manifest(folder, edit window).manifest
}

pub fn create(path: Path) {
  io.make_folders(path)
  folder = open(path)
  _lock = folder.lock()
  if not folder.list_names().all(name => file_trees.is_unfinished(name)) { fail Refusal.not_empty }

  manifest.save(folder, Manifest { segments: [], is_legacy: false }, [])
}

// Opens the segments, once a legacy store has been converted. The caller holds the lock.
fn open_for_writing(folder: io.Folder) -> Layers {
  var window = Window()
  opened = open_manifest(folder, edit window)

  // The last writer may have died before its manifest was durable. If a power cut undid that, and
  // kept the next segment, the manifest would be two behind.
  folder.sync()
  if formats.needs_conversion(opened.manifest) { return convert(folder, opened.manifest) }
  Layers.open(folder, opened, edit window)
}

// Gives each legacy segment a successor with the same number and changes, which then take their
// places all at once.
fn convert(folder: io.Folder, old_manifest: Manifest) -> Layers {
  claim before publish(_, successors) {
    successors.listed.size == old_manifest.segments.size
      and every summary in successors.summaries() { is_saved(summary) }
  }

  var segments = Layers()
  for summary in old_manifest.segments {
    batch = legacy.Segment.open(folder, summary).packed_changes().settle()
    segments = segments.with_batch(folder, summary.number, batch, is_converted: true)
  }

  publish(folder, segments)
  segments
}

// Every search opens every segment, so a store that has this many merges half to make room.
const max_segments = 16

pub data Addition { merge: Merge?, sealed: Summary }

// Seals the batch as the newest segment. It's durable when this returns.
pub fn add(folder: io.Folder, take batch: Batch) -> Addition {
  _lock = folder.lock()
  var segments = open_for_writing(folder)
  changes = batch.resolve(segments.listed)
  room = if segments.listed.size >= max_segments { make_room(folder, edit segments) } else { none }
  segments = commit_batch(folder, segments, changes.settle())
  warn_of_wrong_sizes(segments, room)
  Addition { merge: room?.merge, sealed: segments.newest() }
}

// Leaves out the segments that were passed over to make room, which have had their warning.
fn warn_of_wrong_sizes(segments: Layers, room: Room?) {
  for listed in segments.listed {
    if room is some(made) and made.passed_over.has(listed.segment.summary.number) { continue }
    listed.segment.check_size() catch fault { warn_that_searches_fail(fault) }
  }
}

fn warn_that_searches_fail(fault: Fault) {
  io.print_error("titles: {fault.message()}, and no search works without it")
}

// `passed_over` has the numbers of the segments that were due, but couldn't be copied.
data Room { merge: Merge, passed_over: List<Size> }

// Fewer than two segments are left to merge, once the unusable ones have been passed over.
pub data NoRoom {}

// Merges half of a full store. A segment that turns out to be damaged or unreadable stays as it is,
// and the choice is made again without it. The caller holds the lock.
fn make_room(folder: io.Folder, edit segments: Layers) -> Room {
  claim before Layers.merge(all, _, is_chosen) { is_due(all, is_chosen, 8) }
  claim before Layers.merge(_, _, is_chosen) { is_chosen.count(each => each) >= 2 }
  claim if fails NoRoom(_) {
    manifest.save never called and old segments.listed.size - Layers.merge.calls.size < 2
  }

  var candidates = read_candidates(folder, segments), passed_over = List<Size>()
  while candidates.count(each => not each.is_unusable) >= 2 {
    invariant candidates.count(each => not each.is_unusable)
      == candidates.size - Layers.merge.calls.size
    invariant are_candidates(candidates, segments)

    is_chosen = merging.choose(candidates, max_segments / 2)
    done = commit_merge(folder, edit segments, is_chosen) catch UnusableSource { at, fault } {
      io.print_error("titles: {fault.message()}, so it wasn't merged")
      candidates[at].is_unusable = true
      passed_over.push(segments.listed[at].segment.summary.number)
      continue
    }

    return Room { merge: done, passed_over }
  }

  fail NoRoom {}
}

// The caller holds the lock.
fn commit_batch(folder: io.Folder, take older: Layers, take batch: Settled) -> Layers {
  claim before publish(_, listing) { is_newest_saved(listing.summaries()) }
  claim if succeeds { manifest.save returned _ }

  number = older.next_number()
  segments = older.with_batch(folder, number, batch, is_converted: false)
  publish(folder, segments)
  segments
}

pub data Merge { replaced: List<Summary>, merged: Summary }

// Replaces up to `count` segments with one, starting with those that have wasted the most effort.
// Returns none if the store has no segments.
pub fn merge(folder: io.Folder, count: Int) -> Merge? {
  claim before Layers.merge(all, _, is_chosen) {
    is_due(all, is_chosen, count) and Layers.merge never called
  }

  _lock = folder.lock()
  var segments = open_for_writing(folder)
  if segments.listed.is_empty() { return none }
  for listed in segments.listed { listed.segment.check_size() }

  is_chosen = merging.choose(read_candidates(folder, segments), count)
  commit_merge(folder, edit segments, is_chosen) catch UnusableSource(source) { fail source.fault }
}

fn read_candidates(folder: io.Folder, segments: Layers) -> List<merging.Candidate> {
  wasted = waste.read(folder)
  segments.listed.map(listed => {
    summary = listed.segment.summary
    merging.Candidate { waste: wasted.of_segment(summary.number), size: summary.size }
  })
}

// Whether `count` segments are chosen, or all but one for each merge that's been tried already, and
// none that has wasted more is left out unless it's unusable.
spec fn is_due(all: Layers, is_chosen: [Bool], count: Int) -> Bool {
  last waste.read returned wasted
    and is_chosen.count(each => each) == min(count, all.listed.size - Layers.merge.calls.size)
    and every i, chosen in all.listed {
      every j, other in all.listed {
        if is_chosen.get(i) == true and is_chosen.get(j) == false {
          wasted.of_segment(chosen.segment.summary.number)
              >= wasted.of_segment(other.segment.summary.number)
            or was_found_unusable(other)
        }
      }
    }
}

spec fn are_candidates(candidates: [merging.Candidate], all: Layers) -> Bool {
  last waste.read returned wasted
    and candidates.size == all.listed.size
    and every at, listed in all.listed {
      candidates[at].waste == wasted.of_segment(listed.segment.summary.number)
        and (not candidates[at].is_unusable or was_found_unusable(listed))
    }
}

// The caller holds the lock.
fn commit_merge(folder: io.Folder, edit segments: Layers, is_chosen: [Bool]) -> Merge {
  claim before publish(_, listing) { is_newest_saved(listing.summaries()) }
  claim if succeeds { manifest.save returned _ }

  var replaced = List<Summary>()
  for at, listed in segments.listed {
    if is_chosen[at] { replaced.push(listed.segment.summary) }
  }

  segments.merge(folder, is_chosen)
  publish(folder, segments)
  Merge { replaced, merged: segments.newest() }
}

// Makes the store consist of these segments, which have been saved. The caller holds the lock.
fn publish(folder: io.Folder, segments: Layers) {
  claim if succeeds { manifest.save returned _ }
  claim before remove_segment(_, name) {
    last manifest.save(_, saved, _) returned _ and not saved.lists(name)
  }

  summaries = segments.listed.map(listed => Summary {
    ..listed.segment.summary,
    replaced: listed.replaced.count,
  })

  listing = Manifest { segments: summaries, is_legacy: false }
  manifest.save(folder, listing, segments.listed.map(listed => listed.replaced))

  // The change has been made, so this mustn't fail it. The next change tries again.
  remove_unlisted(folder, listing) catch e {
    io.print_error("titles: couldn't remove an old segment: {e.unquoted()}")
  }
}

// Removes the segments that a change has replaced, even if it crashed before it got this far.
fn remove_unlisted(folder: io.Folder, listing: Manifest) {
  for name in folder.list_names() {
    if segment.number_in(name) is not none and not listing.lists(name) {
      remove_segment(folder, name)
    }
  }
}

fn remove_segment(folder: io.Folder, name: Str) { folder.remove(name) }

// Describes the store's segments, oldest first, and warns of each that a search couldn't open.
pub fn summaries(folder: io.Folder) -> List<Summary> {
  loop {
    listing = read_manifest(folder)
    faults = listing.segments.filter_map(summary => fault_in_opening(folder, summary))

    // A merge may have removed a segment since the manifest was read.
    if faults.is_empty() or read_manifest(folder) == listing {
      for fault in faults { warn_that_searches_fail(fault) }
      return listing.segments
    }
  }
}

fn fault_in_opening(folder: io.Folder, summary: Summary) -> Fault? {
  _ = Segment.open(folder, summary) catch fault { return fault }
  none
}

// Once the segments are open, they stay readable even if a merge removes them.
pub fn suggest(folder: io.Folder, prefix: Str, limit: Int, by_words: Bool = false) -> Outcome {
  loop {
    var window = Window()
    opened = open_manifest(folder, edit window)
    return search_listed(
      folder, opened, window, prefix, limit, by_words,
    ) catch Fault.unreadable(e) {
      // A merge may have removed a segment since the manifest was read.
      if read_manifest(folder) == opened.manifest { fail Fault.unreadable(e) }
      continue
    }
  }
}

fn search_listed(
  folder: io.Folder,
  opened: manifest.Opened,
  take window: Window,
  prefix: Str,
  limit: Int,
  by_words: Bool,
) -> Outcome {
  // A search is refused just when a segment's keys may not be those that this build makes.
  claim (fails Refusal(_))
    == any summary in opened.manifest.segments { summary.key_version != key_version }

  listed = opened.manifest.segments
  if not listed.all(formats.can_be_searched) { fail Refusal.needs_merge }

  (tree, key) = look_for(search_key(prefix), by_words)
  segments = listed.map(summary => Segment.open(folder, summary, tree))
  search.suggest(opened, window, segments, key, limit)
}

// Returns which tree to search and for what, given the search key of what was typed.
fn look_for(take typed: Text, by_words: Bool) -> (Tree, Text) {
  claim if by_words and not joined_words(typed).is_empty() {
    result.0 == :of_words and result.1 == joined_words(typed)
  } else {
    result.0 == :of_names and result.1 == typed
  }

  if by_words {
    joined = Words(typed).joined
    if not joined.is_empty() { return (:of_words, joined) }
  }

  (:of_names, typed)
}
