// Reads a segment in the first format, which is no longer written. The file is a run of blocks:
// 1. The shows, best first. A show's place is its block's offset, so places compare as ranks do.
// 2. The withdrawals.
// 3. The nodes of a prefix tree from each name's search key to its show, with the root last.
// 4. The nodes of a prefix tree from each id to its show or its withdrawal, with the root last.
//
// A conversion reads just the changes. The trees are read by the tests' plain search.
import bytes { Bytes }
import io
import ../blocks
import ../changes { Changes }
import ../segment { Summary }
import ../shows { Change, Mention, Show }

// A branch as it's stored, with the best score and place below it. `node` is the offset of the node
// that it leads to, and a link without one is an entry for the show at `place`.
pub data Link { label: List<u8>, score: Int, place: Size, node: Size? = none }

pub data Node { links: List<Link> }

pub Node is Bytes { is_saved = true }

// An open segment, which reads only the blocks that it's asked about. It keeps the nodes of its
// tree of ids, since a search or a merge can look up very many.
pub type Segment { pub readonly summary: Summary, file: blocks.Reader, id_nodes: Map<Size, Node> }

pub fn Segment.open(folder: io.Folder, summary: Summary) -> Segment {
  file = blocks.Reader.open(folder, summary.file_name(), summary.number)
  if file.size != summary.size { fail file.damaged() }
  Segment { summary, file, id_nodes: Map() }
}

pub fn Segment.links_at(self, node: Size) -> List<Link> { @read_node(node).links }

fn Segment.read_node(self, offset: Size) -> Node {
  node = @file.read_at<Node>(offset)

  // Links only lead backward, so no walk can go around in a circle.
  if node.links.any(link => link.node is some(below) and below >= offset) { fail @file.damaged() }
  node
}

pub fn Segment.show_at(self, place: Size) -> Show {
  :put(show) = @file.read_at<Change>(place) else fail @file.damaged()
  show
}

pub fn Segment.mention(edit self, id: Str) -> Mention {
  var offset = @summary.ids_root, rest = id.bytes
  loop {
    if not @id_nodes.has(offset) { @id_nodes[offset] = @read_node(offset) }
    links = @id_nodes[offset].links[..]

    // Labels are in order, so only the last one that isn't after the id can lead to it.
    link = links[..links.partition_point(link => link.label <= rest)].last() else return :absent
    rest = rest.strip_prefix(link.label) else return :absent
    offset = link.node else {
      if not rest.is_empty() { return :absent }
      return if link.place < @summary.shows_end { :listed } else { :withdrawn }
    }
  }
}

// Returns the segment's shows, best first, and then its withdrawals.
pub fn Segment.packed_changes(self) -> Changes {
  var changes = Changes(), window = blocks.Window(), offset: Size = 0
  for _ in 0..@summary.shows + @summary.withdrawals {
    changes.add(@file.read_next<Change>(edit window, edit offset))
  }

  changes
}
