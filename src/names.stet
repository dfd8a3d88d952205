// A segment's prefix tree of names, in which each branch is marked with the best show below it.
//
// A node keeps the best few of its names itself, and passes only the rest down to its branches. So
// the favorites for a short prefix are within a block or two of the root. Names arrive best first,
// and dealing them out by their next byte keeps that order, so building a tree takes no sort.
//
// A node is a block of items (items.stet): its branches, and then its names, best first.
import ./blocks { Reader, Stream, Window }
import ./groups { Group, Groups, end_of_first }
import ./items { Lead, Mark, Node, put_branch, put_name }

// A node keeps names until they fill this many bytes.
const kept_size = 2000

// Nearly every search reads the root, and few want its names.
const root_kept_size = 400

// Names that fit in this many bytes aren't split, since it's quicker to read them all at once.
const leaf_size = 3000

// Nor are those that are this deep, so that no set of names can overflow the stack.
const max_levels = 64

pub type Builder { kept: List<u8> = [], below: Groups }

pub fn Builder.new() -> Builder { Builder { below: Groups() } }

// Names have to be added in the order of their ranks. A key is the first `size` bytes of `source`.
// It has no zero byte, and its ASCII capitals stand for small letters.
pub inline fn Builder.add(edit self, source: [u8], size: Size, mark: Mark) {
  if @kept.size < root_kept_size { return put_name(edit @kept, source, size, mark) }
  @below.add(source, size, mark)
}

// Writes each node after those below it, and returns the root's offset.
pub fn Builder.write(take self, edit stream: Stream) -> Size {
  var below = take @below, spare = List<Groups>()
  write_parent(edit stream, @kept, edit below, edit spare, 0).offset
}

// Writes a node that has these names, and a branch to each group. That leaves the groups empty.
fn write_parent(
  edit stream: Stream,
  names: [u8],
  edit below: Groups,
  edit spare: List<Groups>,
  level: Int,
) -> Node {
  var branches = List<u8>()
  for byte, edit group in below.by_byte {
    if group.is_empty() { continue }
    write_branch(edit stream, u8(byte), edit group, edit branches, edit spare, level + 1)
    group.clear()
  }

  write_node(edit stream, names, branches)
}

fn write_node(edit stream: Stream, names: [u8], branches: [u8]) -> Node {
  offset = stream.add_with((edit out) => {
    out.extend(branches)
    out.extend(names)
  })

  Node { offset, size: stream.size() - offset }
}

// Writes a group's subtree, and appends the branch that leads to it.
fn write_branch(
  edit stream: Stream,
  byte: u8,
  edit group: Group,
  edit branches: List<u8>,
  edit spare: List<Groups>,
  level: Int,
) {
  if byte == 0 {
    group.join()
    names = group.first_piece()
    return put_branch(edit branches, [], names, write_chain(edit stream, names, 1))
  }

  if group.first_piece().size <= leaf_size or level == max_levels {
    group.join()
    names = group.first_piece()
    return put_branch(edit branches, [byte], names, write_node(edit stream, names, []))
  }

  label = concat([[byte], group.remove_shared_start()])
  var below = spare.pop() else Groups()
  kept = group.split(kept_size, edit below)
  put_branch(
    edit branches,
    label,
    kept,
    write_parent(edit stream, kept, edit below, edit spare, level),
  )
  spare.push(below)
}

// Equal keys can't be split by a byte, so they go in a chain of ever larger nodes.
fn write_chain(edit stream: Stream, names: [u8], scale: Int) -> Node {
  kept_end = end_of_first(names, scale * leaf_size)
  rest = names[kept_end..]
  var branches = List<u8>()
  if not rest.is_empty() {
    put_branch(edit branches, [], rest, write_chain(edit stream, rest, 2 * scale))
  }

  write_node(edit stream, names[..kept_end], branches)
}

// Passes `found` the leads that have all the names starting with `key` at or below them, and no
// others. `node` is the root, or with an empty key any node. Once `found` returns false for a name,
// it's given no more of that node's names, which are no better.
pub inline fn find<E>(
  file: Reader,
  edit window: Window,
  node: Node,
  key: [u8],
  found: fn(Lead) -> Bool fails E,
) {
  if key.has(0) { return }

  var next: Node? = node, rest = key
  while next.take() is some(current) {
    block = window.block(file, current.offset, current.size)
    var at = 0, followed: Size = 0
    while at < block.size {
      item = items.read_item(block, edit at) else fail file.damaged()
      if not rest.is_empty() and item.first() != rest[0] { continue }

      label = item[..item.find_or_end(0)]
      lead = items.read_lead(item, label.size) else fail file.damaged()

      // Branches only lead backward, so no walk can go around in a circle.
      if lead.node is some(below) and below.offset >= current.offset { fail file.damaged() }
      if label.starts_with(rest) {
        if not found(lead) and lead.node is none { break }
      } else if lead.node is not none and rest.starts_with(label) {
        (next, followed) = (lead.node, label.size)
      }
    }

    rest = rest[followed..]
  }
}
