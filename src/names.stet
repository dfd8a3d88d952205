// A segment's prefix tree of names, in which each branch is marked with the best show below it.
//
// A node keeps the best few of its names itself, and passes only the rest down to its branches. So
// the favorites for a short prefix are within a block or two of the root. Names arrive best first,
// and dealing them out by their next byte keeps that order, so building a tree takes no sort.
//
// A node is a block of items (items.stet): its branches, and then its names, best first.
import ./blocks { Contents, Reader, Stream, Window, agree_before }
import ./groups { Group, Groups, all_after, all_start_with, dealt, end_of_first, rest_of }
import ./items { Item, Lead, Mark, Node, are_items, items_in, put_branch, put_name }

part proofs/building, proofs/finding

// A node keeps names until they fill this many bytes.
const kept_size = 2000

// Nearly every search reads the root, and few want its names.
const root_kept_size = 400

// Names that fit in this many bytes aren't split, since it's quicker to read them all at once.
const leaf_size = 3000

// Nor are those that are this deep, so that no set of names can overflow the stack.
const max_levels = 64

// Whether a search that goes by the first mark would come to it no later than to the second.
pub spec fn is_bound(best: Mark, mark: Mark) -> Bool {
  best.score >= mark.score and best.rank <= mark.rank
}

pub spec fn are_best_first(names: [Item]) -> Bool {
  (every name in names { name.lead.node is none }) and every later in 0..names.size {
    every at in 0..later { is_bound(names[at].lead.mark, names[later].lead.mark) }
  }
}

spec fn items_at(file: Contents, offset: Int) -> [Item] { items_in(file.get(offset) else []) }

// Whether the labels from this node down spell the name's key, and end at its mark.
pub spec fn holds(file: Contents, offset: Int, name: Item) -> Bool {
  decreases offset

  any item in items_at(file, offset) {
    if item.lead.node is some(node) {
      node.offset < offset
        and name.key.starts_with(item.key)
        and holds(file, node.offset, name.after(item.key.size))
    } else {
      item == name
    }
  }
}

// Whether a search can rely on this node, and on all below it. Its branches come first, each for
// another byte, and then its names, best first. Each branch has the best mark that's below it.
pub spec fn is_sound(file: Contents, offset: Int) -> Bool {
  decreases offset

  are_in_order(items_at(file, offset)) and every item in items_at(file, offset) {
    if item.lead.node is some(node) {
      node.offset < offset and is_sound(file, node.offset) and fits(file, item, node.offset)
    }
  }
}

spec fn are_in_order(items: [Item]) -> Bool {
  every later in 0..items.size {
    every at in 0..later {
      if items[at].lead.node is none {
        items[later].lead.node is none and is_bound(items[at].lead.mark, items[later].lead.mark)
      } else {
        items[later].lead.node is none or items[at].first_byte() < items[later].first_byte()
      }
    }
  }
}

// Whether a branch suits the names below it. One with no label only leads to keys that have ended.
spec fn fits(file: Contents, branch: Item, offset: Int) -> Bool {
  (any name: Item {
    holds(file, offset, name) and name.lead.mark == branch.lead.mark
  })
    and every name: Item {
      if holds(file, offset, name) {
        is_bound(branch.lead.mark, name.lead.mark)
          and (not branch.key.is_empty() or name.first_byte() == 0)
      }
    }
}

pub spec fn is_tree_of(file: Contents, root: Int, names: [Item]) -> Bool {
  is_sound(file, root) and every name: Item { holds(file, root, name) == names.has(name) }
}

pub type Builder {
  kept: List<u8> = [],
  below: Groups,
  pub readonly given: ProofOnly<List<Item>> = proof_only([]),
}
  claim are_items(@kept)
  claim @kept.size >= root_kept_size or @below.are_dealt([])
  claim if have_no_zero(@given) {
    items_in(@kept).is_prefix_of(@given)
      and @below.are_dealt(@given[items_in(@kept).size..])
      and (@kept.size >= root_kept_size or items_in(@kept) == @given)
  }

pub spec fn have_no_zero(names: [Item]) -> Bool {
  every name in names { not name.key.has(0) }
}

pub fn Builder.new() -> Builder {
  claim result.given.is_empty()

  Builder { below: Groups() }
}

// Names have to be added in the order of their ranks. A key is the first `size` bytes of `source`.
// It has no zero byte, and its ASCII capitals stand for small letters.
pub inline fn Builder.add(edit self, source: [u8], size: Size, mark: Mark) {
  claim size <= source.size
  claim @given == old @given + [Item { key: source[..size].lower_ascii(), lead: Lead { mark } }]

  spec kept_count = items_in(@kept).size
  if @kept.size < root_kept_size {
    put_name(edit @kept, source, size, mark)
  } else {
    @below.add(source, size, mark)
  }

  spec name = Item { key: source[..size].lower_ascii(), lead: Lead { mark } }
  prove name.key.has(0) == source[..size].has(0)
  prove if kept_count <= @given.size {
    (@given + [name])[kept_count..] == @given[kept_count..] + [name]
  }

  @given = proof_only(@given + [name])
}

// Writes each node after those below it, and returns the root's offset.
pub fn Builder.write(take self, edit stream: Stream) -> Size {
  // The tree leads to every name that it was given and to no other, under marks that hide none.
  claim if succeeds and have_no_zero(@given) and are_best_first(@given) {
    is_tree_of(stream.contents(), result, @given)
  }

  spec given = @given
  Builder { kept, below, .. } = take self
  var groups = below, spare = List<Groups>()
  spec rest = given[min(items_in(kept).size, given.size)..]
  write_parent(edit stream, kept, edit groups, proof_only(rest), edit spare, 0).offset
}

spec fn are_empty(spare: [Groups]) -> Bool {
  every groups in spare { groups.are_dealt([]) }
}

// Whether this node was the last to be written, after any others that have been since then.
spec fn is_newest(stream: Stream, earlier: Stream, node: Node) -> Bool {
  stream.follows(earlier) and node.offset < stream.end()
}

// Writes a node that has these names, and a branch to each group. That leaves the groups empty.
fn write_parent(
  edit stream: Stream,
  names: [u8],
  edit below: Groups,
  rest: ProofOnly<List<Item>>,
  edit spare: List<Groups>,
  level: Int,
) -> Node {
  spec is_ready = (old below).are_dealt(rest) and are_best_first(items_in(names) + rest)
  proved require are_empty(spare)
  claim if succeeds { is_newest(stream, old stream, result) }
  claim if succeeds { below.are_dealt([]) and are_empty(spare) }
  claim if succeeds and is_ready {
    is_tree_of(stream.contents(), result.offset, items_in(names) + rest)
  }

  var branches = List<u8>()
  for byte in 0..256 {
    invariant stream.follows(old stream) and are_empty(spare) and are_items(branches)

    invariant if is_ready {
      are_branches(stream.contents(), stream.end(), items_in(branches), rest, byte)
    }

    spec (earlier, known) = (stream, items_in(branches))
    edit group = below.by_byte[byte]
    if group.is_empty() { continue }

    proof if is_ready { group_is_ready(rest, byte) }
    write_branch(edit stream, u8(byte), edit group, edit branches, edit spare, level + 1)
    group.clear()
    proof if is_ready {
      branches_stay(
        earlier.contents(),
        stream.contents(),
        earlier.end(),
        stream.end(),
        known,
        rest,
        byte,
      )
      branch_is_added(
        stream.contents(),
        stream.end(),
        known,
        items_in(branches)[known.size],
        rest,
        byte,
      )
    }
  }

  write_node(edit stream, names, branches, rest)
}

// The branches have to lead to `rest`.
fn write_node(
  edit stream: Stream,
  names: [u8],
  branches: [u8],
  rest: ProofOnly<List<Item>>,
) -> Node {
  spec is_ready = are_best_first(items_in(names) + rest)
    and are_branches((old stream).contents(), (old stream).end(), items_in(branches), rest, 256)
  proved require are_items(branches)
  claim if succeeds { is_newest(stream, old stream, result) }
  claim if succeeds and is_ready {
    is_tree_of(stream.contents(), result.offset, items_in(names) + rest)
  }

  spec earlier = stream
  offset = stream.add_with((edit out) => {
    out.extend(branches)
    out.extend(names)
  })

  prove offset == earlier.end() and stream.follows(earlier)
  proof if is_ready {
    items.items_join(branches, names)
    branches_stay(
      earlier.contents(),
      stream.contents(),
      offset,
      offset,
      items_in(branches),
      rest,
      256,
    )
    node_is_a_tree(stream.contents(), offset, items_in(branches), items_in(names), rest)
  }

  Node { offset, size: stream.size() - offset }
}

fn write_leaf(edit stream: Stream, names: [u8]) -> Node {
  claim if succeeds { is_newest(stream, old stream, result) }
  claim if succeeds and are_best_first(items_in(names)) {
    is_tree_of(stream.contents(), result.offset, items_in(names))
  }

  write_node(edit stream, names, [], proof_only([]))
}

// Writes a group's subtree, and appends the branch that leads to it.
fn write_branch(
  edit stream: Stream,
  byte: u8,
  edit group: Group,
  edit branches: List<u8>,
  edit spare: List<Groups>,
  level: Int,
) {
  spec given = (old group).names()
  spec known = items_in(old branches)
  proved require are_items(branches), are_empty(spare)
  claim if succeeds {
    stream.follows(old stream) and are_items(branches) and are_empty(spare)
  }

  claim if succeeds and is_group(given, byte) {
    items_in(branches).last() is some(branch)
      and items_in(branches) == known + [branch]
      and is_branch_to(stream.contents(), stream.end(), branch, byte, given)
  }

  if byte == 0 {
    group.join()
    names = group.first_piece()
    node = write_chain(edit stream, names, 1)
    put_branch(edit branches, [], names, node)

    return
  }

  if group.first_piece().size <= leaf_size or level == max_levels {
    group.join()
    names = group.first_piece()
    node = write_leaf(edit stream, names)
    put_branch(edit branches, [byte], names, node)

    return
  }

  shared = group.remove_shared_start()
  spec shortened = group.names()
  var below = spare.pop() else Groups()
  kept = group.split(kept_size, edit below)
  spec rest = shortened[items_in(kept).size..]
  node = write_parent(edit stream, kept, edit below, proof_only(rest), edit spare, level)
  label = concat([[byte], shared])
  put_branch(edit branches, label, kept, node)
  proof if is_group(given, byte) {
    prove are_best_first(shortened)
    tree_is_a_branch(stream.contents(), stream.end(), node, byte, shared, given)
  }

  spare.push(below)
}

// Equal keys can't be split by a byte, so they go in a chain of ever larger nodes.
fn write_chain(edit stream: Stream, names: [u8], scale: Int) -> Node {
  claim if succeeds { is_newest(stream, old stream, result) }
  claim if succeeds and is_group(items_in(names), 0) {
    is_tree_of(stream.contents(), result.offset, items_in(names))
  }

  kept_end = end_of_first(names, scale * leaf_size)
  (kept, rest) = (names[..kept_end], names[kept_end..])
  if rest.is_empty() { return write_leaf(edit stream, names) }

  node = write_chain(edit stream, rest, 2 * scale)
  var branch = List<u8>()
  put_branch(edit branch, [], rest, node)
  proof if is_group(items_in(names), 0) {
    parts_are_best_first(items_in(kept), items_in(rest))
    chain_is_all(stream.contents(), stream.end(), items_in(branch)[0], items_in(rest))
  }

  write_node(edit stream, kept, branch, proof_only(items_in(rest)))
}

// Whether a name at or below this node starts with `key`, and has this mark.
pub spec fn matches(file: Contents, offset: Int, key: [u8], mark: Mark) -> Bool {
  any name: Item {
    holds(file, offset, name) and name.key.starts_with(key) and name.lead.mark == mark
  }
}

// Whether a name with this mark is at or below the lead.
pub spec fn covers(file: Contents, lead: Lead, mark: Mark) -> Bool {
  if lead.node is some(node) { matches(file, node.offset, [], mark) } else { lead.mark == mark }
}

// Whether it has the best mark that it covers, and a search can rely on what's below it.
pub spec fn is_sound_lead(file: Contents, lead: Lead) -> Bool {
  covers(file, lead, lead.mark)
    and (every mark: Mark {
      if covers(file, lead, mark) { is_bound(lead.mark, mark) }
    })
    and (lead.node is not some(node) or is_sound(file, node.offset))
}

// Whether the leads cover only names that match.
pub spec fn cover_only(file: Contents, offset: Int, key: [u8], leads: [Lead]) -> Bool {
  every lead in leads {
    is_sound_lead(file, lead) and every mark: Mark {
      if covers(file, lead, mark) { matches(file, offset, key, mark) }
    }
  }
}

pub spec fn any_covers(file: Contents, leads: [Lead], mark: Mark) -> Bool {
  any lead in leads { covers(file, lead, mark) }
}

// Sets `leads` to those that have the names starting with `key` at or below them, leaving out any
// with a score below `lowest`. `node` is the root, or with an empty key any node.
pub fn find(
  file: Reader,
  edit window: Window,
  node: Node,
  key: [u8],
  lowest: Int,
  edit leads: List<Lead>,
) {
  claim every tree: Contents {
    if succeeds and window.agrees(file, tree) and is_sound(tree, node.offset) {
      cover_only(tree, node.offset, key, leads) and every mark: Mark {
        if matches(tree, node.offset, key, mark) and mark.score >= lowest {
          any_covers(tree, leads, mark)
        }
      }
    }
  }

  leads.clear()
  if key.has(0) {
    prove every tree: Contents {
      every name: Item {
        if holds(tree, node.offset, name) { not name.key.starts_with(key) }
      }
    } by {
      no_key_has_a_zero(tree, node.offset, name)
    }

    return
  }

  var next: Node? = node, rest = key
  while next.take() is some(current) {
    invariant every tree: Contents {
      if window.agrees(file, tree) and is_sound(tree, node.offset) {
        is_on_course(tree, node.offset, key, lowest, leads, next, rest)
      }
    }

    spec (earlier, seen, typed) = (leads, window, rest)
    block = window.block(file, current.offset, current.size)
    onward = scan(file, block, current.offset, rest, lowest, edit leads)
    if onward is some(step) { (next, rest) = (step.node, rest[step.label_size..]) }
    prove every tree: Contents {
      if window.agrees(file, tree) and is_sound(tree, node.offset) {
        is_on_course(tree, node.offset, key, lowest, leads, next, rest)
      }
    } by {
      scan_finds(tree, current.offset, typed, lowest, leads[earlier.size..], onward)
    }
  }
}

// A branch whose label is only the start of a key.
data Step { node: Node, label_size: Size }

// Adds the leads of one node whose labels or keys start with `key`.
inline fn scan(
  file: Reader,
  block: [u8],
  offset: Size,
  key: [u8],
  lowest: Int,
  edit leads: List<Lead>,
) -> Step? {
  proved require not key.has(0)
  claim if succeeds { (old leads).is_prefix_of(leads) }
  claim if succeeds and are_in_order(items_in(block)) {
    is_scan_of(items_in(block), key, lowest, leads[(old leads).size..], result)
  }

  spec (all, start) = (items_in(block), leads.size)
  var at = 0, onward: Step? = none
  while at < block.size {
    spec (done, found, earlier) = (items_in(block[..at]), leads[start..], onward)
    item = items.read_item(block, edit at) else fail file.damaged()
    spec this = items.item_in(item)
    spec left = items_in(block[at..])
    if not key.is_empty() and item.first() != key[0] { continue }

    label = item[..item.find_or_end(0)]
    lead = items.read_lead(item, label.size) else fail file.damaged()

    // Branches only lead backward, so no walk can go around in a circle.
    if lead.node is some(below) and below.offset >= offset { fail file.damaged() }
    if label.starts_with(key) {
      if lead.mark.score >= lowest {
        leads.push(lead)
      } else if lead.node is none {
        // Only names follow, and they're no better.
        proof if are_in_order(all) { rest_is_lower(done, this, left, key, lowest, found, earlier) }
        return onward
      }
    } else if lead.node is some(below) and key.starts_with(label) {
      onward = Step { node: below, label_size: label.size }
    }

    proof if are_in_order(all) {
      item_is_scanned(done, this, left, key, lowest, found, earlier, leads[start..], onward)
    }
  }

  onward
}
