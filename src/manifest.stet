// The manifest lists a store's segments, and says which of their changes have been replaced. Its
// file has the list as one block, and then each segment's bits (see replaced.stet).
import bytes { Bytes }
import io
import ./blocks { Fault, Reader, Window }
import ./replaced
import ./segment { Summary }

// The oldest segment is first. A new one always goes last, with a number that's never been listed.
// A legacy store (see formats.stet) has no bits.
pub data Manifest { segments: List<Summary>, is_legacy: Bool = true }

pub Manifest is Bytes { is_saved = true }

const file_number = 0
const usual_list_size = 800

pub fn Manifest.lists(self, name: Str) -> Bool {
  @segments.any(summary => summary.file_name() == name)
}

// Whether the folder has a segment that's two or more past the newest. One that's just one past may
// be from a change that's under way, or that crashed.
fn Manifest.is_behind(self, names: [Text]) -> Bool {
  newest = @segments.last()?.number else 0
  names.any(name => segment.number_in(name) is some(number) and number >= newest + 2)
}

// For the pages of bits, so that they can't be taken for those of other segments. It's 0 if no
// segment has a fingerprint, as in a manifest from an earlier build.
fn Manifest.fingerprint(self) -> u32 {
  var mixed: u32 = 0
  for summary in @segments { mixed = mixed *% 31 +% summary.fingerprint }
  mixed
}

// A manifest whose file is still open, so its bits can be read even after it has been replaced.
pub type Opened { pub readonly manifest: Manifest, pub readonly file: Reader, bits_start: Size }

pub fn open(folder: io.Folder, edit window: Window) -> Opened {
  // The folder is listed first, so that changes made meanwhile can't leave the manifest behind it.
  claim before Reader.open(_, _, _, _) { io.Folder.list_names returned _ }
  claim if succeeds {
    last io.Folder.list_names returned found and not result.manifest.is_behind(found)
  }

  names = folder.list_names() catch e { fail Fault.unreadable(e) }
  var file = Reader.open(folder, "manifest", file_number)

  // What the window has seen may be from an earlier manifest.
  window.clear()
  list = window.block(file, 0, usual_list_size)
  manifest = bytes.try_decode<Manifest>(list) else fail file.damaged()
  if manifest.is_behind(names) { fail file.damaged() }

  file.fingerprint = manifest.fingerprint()
  Opened { manifest, file, bits_start: blocks.header_size + list.size }
}

// Says where each segment's bits are.
pub fn Opened.bits(self) -> List<replaced.Saved> {
  var bits = List<replaced.Saved>(), start = @bits_start
  for summary in @manifest.segments {
    saved = replaced.Saved { start, ranks: summary.ranks(), count: summary.replaced }
    start = saved.end()
    bits.push(saved)
  }

  bits
}

// `bits` has to have each segment's replaced ranks, as many as its summary says.
pub fn save(folder: io.Folder, manifest: Manifest, bits: [replaced.Ranks]) {
  require bits.map(ranks => ranks.count) == manifest.segments.map(summary => summary.replaced)
  claim if succeeds { io.Folder.save returned _ }

  var writer = blocks.Writer(file_number)
  _ = writer.add(manifest)
  writer.fingerprint = manifest.fingerprint()
  for ranks in bits { ranks.write(edit writer) }
  folder.save("manifest", writer.finish())
}
