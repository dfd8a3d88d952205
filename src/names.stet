// A segment's prefix tree of names, in which each branch is marked with the best show below it.
//
// A node keeps the best few of its names itself, and passes only the rest down to its branches. So
// the favorites for a short prefix are within a block or two of the root. Names arrive best first,
// and dealing them out by their next byte keeps that order, so building a tree takes no sort.
//
// A node is a block of items (items.stet): its branches, and then its names, best first.
import ./blocks { Reader, Stream, Window }
import ./items { Lead, Mark, Node, next_item, put_branch, put_item, put_name }

// A node keeps names until they fill this many bytes.
const kept_size = 2000

// Nearly every search reads the root, and few want its names.
const root_kept_size = 400

// Names that fit in this many bytes aren't split, since it's quicker to read them all at once.
const leaf_size = 3000

// Nor are those that are this deep, so that no set of names can overflow the stack.
const max_levels = 64

// Names go to too many lists at once for the processor to fetch ahead in each by itself.
const write_ahead = 256

// Names, best first. A large group is held in pieces, so it's never copied as it grows, and the
// groups below it can reuse each piece's memory once that has been dealt out.
type Group { full: List<List<u8>> = [], last: List<u8> = [] }

const piece_size = 64 * 1024

// Returns the piece that the next name goes in.
inline fn Group.room(edit self) -> edit List<u8> {
  if @last.size > piece_size - 256 { @start_piece() }
  @last.prefetch(@last.size + write_ahead)
  @last
}

fn Group.start_piece(edit self) {
  @full.push(@last.take())
  @last.reserve_exact(piece_size)
}

fn Group.is_empty(self) -> Bool { @last.is_empty() }

fn Group.first_piece(self) -> [u8] {
  if @full.is_empty() { @last } else { @full[0] }
}

// Returns all the names in one piece.
fn Group.joined(edit self) -> edit [u8] {
  if not @full.is_empty() {
    @full.push(@last.take())
    @last = @full.take().flatten()
  }

  @last
}

// For each byte, the names whose keys go on with it, less that byte. Keys that have ended are at 0.
type Groups { by_byte: List<Group> }

fn Groups.new() -> Groups { Groups { by_byte: List.filled(256, Group {}) } }

pub type Builder { kept: List<u8> = [], below: Groups }

pub fn Builder.new() -> Builder { Builder { below: Groups() } }

// Names have to be added in the order of their ranks. A key is the first `size` bytes of `source`.
// It has no zero byte, and its ASCII capitals stand for small letters.
pub inline fn Builder.add(edit self, source: [u8], size: Size, mark: Mark) {
  if @kept.size < root_kept_size { return put_name(edit @kept, source, size, mark) }
  if size == 0 {
    return put_name(edit @below.by_byte[0].room(), source, 0, mark)
  }

  put_name(edit @below.by_byte[source[0].lower_ascii()].room(), source[1..], size - 1, mark)
}

// Writes each node after those below it, and returns the root's offset.
pub fn Builder.write(take self, edit stream: Stream) -> Size {
  Builder { kept, below } = take self
  var groups = below, spare = List<Groups>()
  write_parent(edit stream, kept, edit groups, edit spare, 0).offset
}

// Writes a node that has these names, and a branch to each group. That leaves the groups empty.
fn write_parent(
  edit stream: Stream,
  names: [u8],
  edit groups: Groups,
  edit spare: List<Groups>,
  level: Int,
) -> Node {
  var branches = List<u8>()
  for byte, edit group in groups.by_byte {
    if group.is_empty() { continue }
    write_branch(edit stream, u8(byte), edit group, edit branches, edit spare, level + 1)
    group.last.clear()
  }

  write_node(edit stream, names, branches)
}

fn write_node(edit stream: Stream, names: [u8], branches: [u8]) -> Node {
  offset = stream.add_with((edit out) => {
    out.extend(branches)
    out.extend(names)
  })

  Node { offset, size: stream.size() - offset }
}

// Writes a group's subtree, and appends the branch that leads to it.
fn write_branch(
  edit stream: Stream,
  byte: u8,
  edit group: Group,
  edit branches: List<u8>,
  edit spare: List<Groups>,
  level: Int,
) {
  if byte == 0 {
    names = group.joined()
    return put_branch(edit branches, [], names, write_chain(edit stream, names, 1))
  }

  if group.first_piece().size <= leaf_size or level == max_levels {
    names = group.joined()
    return put_branch(edit branches, [byte], names, write_node(edit stream, names, []))
  }

  label = concat([[byte], group.remove_shared_start()])
  kept = copy group.first_piece()[..end_of_first(group.first_piece(), kept_size)]
  var groups = spare.pop() else Groups(), skipped = kept.size
  for piece in take group.full.take() {
    deal(piece[skipped..], edit groups)
    skipped = 0
  }

  deal(group.last[skipped..], edit groups)
  put_branch(
    edit branches,
    label,
    kept,
    write_parent(edit stream, kept, edit groups, edit spare, level),
  )
  spare.push(groups)
}

// Equal keys can't be split by a byte, so they go in a chain of ever larger nodes.
fn write_chain(edit stream: Stream, names: [u8], scale: Int) -> Node {
  kept_end = end_of_first(names, scale * leaf_size)
  rest = names[kept_end..]
  var branches = List<u8>()
  if not rest.is_empty() {
    put_branch(edit branches, [], rest, write_chain(edit stream, rest, 2 * scale))
  }

  write_node(edit stream, names[..kept_end], branches)
}

// Returns the end of the fewest items that fill `size` bytes, or of all that there are.
fn end_of_first(names: [u8], size: Int) -> Int {
  var at = 0
  while at < min(size, names.size) { _ = next_item(names, edit at) }
  at
}

fn deal(names: [u8], edit groups: Groups) {
  var at = 0
  while at < names.size {
    name = next_item(names, edit at)
    rest_size = name.size - Int(name[0] != 0)
    put_item(edit groups.by_byte[name[0]].room(), names[at - rest_size..], rest_size)
  }
}

// Removes and returns the longest start that all the keys share.
fn Group.remove_shared_start(edit self) -> List<u8> {
  var at = 0
  first = next_item(@first_piece(), edit at)
  var shared = copy first[..first.find_or_end(0)]
  for piece in @full { shorten_to_shared(edit shared, piece) }
  shorten_to_shared(edit shared, @last)

  if not shared.is_empty() {
    for edit piece in @full { piece = without_start(piece, shared.size) }
    @last = without_start(@last, shared.size)
  }

  shared
}

fn shorten_to_shared(edit shared: List<u8>, names: [u8]) {
  var at = 0
  while at < names.size and not shared.is_empty() {
    shared.truncate(shared.common_prefix(next_item(names, edit at)).size)
  }
}

fn without_start(names: [u8], size: Size) -> List<u8> {
  var shortened = List<u8>(), at = 0
  shortened.reserve(names.size)
  while at < names.size {
    rest = next_item(names, edit at)[size..]
    put_item(edit shortened, rest, rest.size)
  }

  shortened
}

// Passes `found` the leads that have all the names starting with `key` at or below them, and no
// others. `node` is the root, or with an empty key any node. Once `found` returns false for a name,
// it's given no more of that node's names, which are no better.
pub inline fn find<E>(
  file: Reader,
  edit window: Window,
  node: Node,
  key: [u8],
  found: fn(Lead) -> Bool fails E,
) {
  if key.has(0) { return }

  var next: Node? = node, rest = key
  while next.take() is some(current) {
    block = window.block(file, current.offset, current.size)
    var at = 0, followed: Size = 0
    while at < block.size {
      item = items.read_item(block, edit at) else fail file.damaged()
      if not rest.is_empty() and item.first() != rest[0] { continue }

      label = item[..item.find_or_end(0)]
      lead = items.read_lead(item, label.size) else fail file.damaged()

      // Branches only lead backward, so no walk can go around in a circle.
      if lead.node is some(below) and below.offset >= current.offset { fail file.damaged() }
      if label.starts_with(rest) {
        if not found(lead) and lead.node is none { break }
      } else if lead.node is not none and rest.starts_with(label) {
        (next, followed) = (lead.node, label.size)
      }
    }

    rest = rest[followed..]
  }
}
