// Reads the first format's trees, for the plain search, and tests all the reading of that format.
import bytes { Anywhere, Bytes }
import system { FakeDisk }
import ../helpers { here, packed_changes, put }
import ../shows { Mention, Show }
import ./sealing { sealed }

// A branch as it's stored, with the best score and place below it. `node` is the offset of the node
// that it leads to, and a link without one is an entry for the show at `place`.
pub data Link { label: List<u8>, score: Int, place: Size, node: Size? = none }

pub data Node { links: List<Link> }

pub Node is Bytes

fn Segment.read_at<T: Bytes<Anywhere> + Owned>(self, offset: Size) -> T {
  var window = blocks.Window(), next = offset
  @file.read_next<T>(edit window, edit next)
}

pub fn links_at(segment: Segment, node: Size) -> List<Link> {
  links = segment.read_at<Node>(node).links

  // Links only lead backward, so no walk can go around in a circle.
  if links.any(link => link.node is some(below) and below >= node) { fail segment.file.damaged() }
  links
}

pub fn show_at(segment: Segment, place: Size) -> Show {
  :put(show) = segment.read_at<Change>(place) else fail segment.file.damaged()
  show
}

pub fn mention(segment: Segment, id: Str) -> Mention {
  var offset = segment.summary.ids_root, rest = id.bytes
  loop {
    links = links_at(segment, offset)

    // Labels are in order, so only the last one that isn't after the id can lead to it.
    link = links[..links.partition_point(link => link.label <= rest)].last() else return :absent
    rest = rest.strip_prefix(link.label) else return :absent
    offset = link.node else {
      if not rest.is_empty() { return :absent }
      return if link.place < segment.summary.shows_end { :listed } else { :withdrawn }
    }
  }
}

with Fs, Disk, FileInfo, FileControl = FakeDisk.new()

test "a segment holds each id's last change, with the best show first" {
  segment = sealed(1, [
    put("a", "Alf", 9),
    :withdraw("b"),
    put("c", "Cheers", 3),
    put("a", "ALF", 1, ["Alien Life Form"]),
    put("b", "Bones", 2),
    :withdraw("c"),
  ])

  expect segment.packed_changes() == packed_changes([
    put("b", "Bones", 2),
    put("a", "ALF", 1, ["Alien Life Form"]),
    :withdraw("c"),
  ])
  expect segment.summary.shows == 2 and segment.summary.withdrawals == 1
}

test "an entry leads to its show" {
  segment = sealed(1, [put("a", "Alf", 1, ["Ölf"]), put("b", "Bones", 2)])
  found = links_at(segment, segment.summary.names_root)
    .map(link => "{link.label.utf8_lossy()} {link.score} {show_at(segment, link.place).id}")
  expect found == ["alf 1 a", "bones 2 b", "olf 1 a"]
}

test "ids are found at every depth, even those that are prefixes of others" {
  var changes = List<Change>()
  for n in 0..3000 {
    if n % 3 == 1 { changes.push(put("id{n}", "Show", n)) }
    if n % 3 == 2 { changes.push(:withdraw("id{n}")) }
  }

  segment = sealed(1, changes)
  for n in 0..3000 { expect mention(segment, "id{n}") == Mention.all[n % 3] }
  for id in ["", "a", "i", "id", "id1!", "id10000", "ie", "z"] {
    expect mention(segment, id) == :absent
  }
}

test "ids are found below the deepest split" {
  segment = sealed(1, List.filled_by(200, n => put("a".repeat(2 * n + 1), "Show", n)))
  for size in 0..400 {
    expect mention(segment, "a".repeat(size)) == if size % 2 == 1 { :listed } else { :absent }
  }
}

test "a segment can be empty" {
  segment = sealed(1, [])
  expect segment.packed_changes() == Changes() and mention(segment, "a") == :absent
}

test "a file of the wrong size isn't opened" {
  summary = sealed(1, [put("a", "Alf", 1)]).summary
  Fs.files["000001.segment"].pop()
  expect Segment.open(here(), summary) fails :damaged("000001.segment")
}
