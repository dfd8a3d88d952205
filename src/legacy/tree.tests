// The first format's prefix trees, in which each branch is marked with the best that's below it.

// A show's score, and its place in its segment. A show with a lower place outranks the others.
pub data Mark { score: Int, place: Size }

pub data Entry { key: [u8], mark: Mark }

// A branch with nothing below it is an entry, whose key is the labels on the way to it.
pub data Branch { label: [u8], best: Mark, below: List<Branch> = [] }

// A node with no more entries than this isn't split, since it's quicker to read them all at once.
const leaf_size = 32

// Nor is one that's this deep, so that no set of names can overflow the stack.
const max_levels = 64

// Returns the root's branches. Each node's branches are in the order of their labels.
pub fn build(take entries: List<Entry>) -> List<Branch> {
  entries.sort_by(entry => entry.key)
  branches_for(entries, 0, max_levels)
}

// The entries' keys all start with the same `depth` bytes, which the labels leave out.
fn branches_for(entries: [Entry], depth: Size, levels: Size) -> List<Branch> {
  if entries.size <= leaf_size or levels == 0 { return entries.map(entry => leaf(entry, depth)) }

  var branches = List<Branch>(), start = 0
  while start < entries.size {
    end = start + group_size(entries[start..], depth)
    branches.push(branch_for(entries[start..end], depth, levels - 1))
    start = end
  }

  branches
}

fn branch_for(group: [Entry], depth: Size, levels: Size) -> Branch {
  if group.size == 1 { return leaf(group[0], depth) }

  end = shared_size(group, depth)
  Branch {
    label: group[0].key[depth..end],
    best: best_mark(group),
    below: branches_for(group, end, levels),
  }
}

fn leaf(entry: Entry, depth: Size) -> Branch {
  Branch { label: entry.key[depth..], best: entry.mark }
}

// Counts the entries at the front that go on with the same byte. A key that ends here is alone.
fn group_size(entries: [Entry], depth: Size) -> Size {
  next = entries[0].key.get(depth) else return 1
  entries.find_where(entry => entry.key.get(depth) != next) else entries.size
}

// Returns the size of the longest prefix that all the keys share, which is at least `depth`.
fn shared_size(group: [Entry], depth: Size) -> Size {
  first = group[0].key
  var end = depth
  while end < first.size and group.all(entry => entry.key.get(end) == first[end]) { end += 1 }
  end
}

fn best_mark(group: [Entry]) -> Mark {
  var best = group[0].mark
  for entry in group {
    best = Mark {
      score: max(best.score, entry.mark.score),
      place: min(best.place, entry.mark.place),
    }
  }

  best
}

// With so few letters, keys often repeat, and one is often a prefix of another.
type Letter = u8 where 'a' <= it <= 'c'

data Spelled { key: List<u8>, mark: Mark }

// Lists the entries below these branches, and checks each branch's mark on the way.
fn spell_out(branches: [Branch], path: [u8]) -> List<Spelled> {
  var spelled = List<Spelled>()
  for branch in branches {
    key = concat([path, branch.label])
    if branch.below.is_empty() {
      spelled.push(Spelled { key, mark: branch.best })
      continue
    }

    below = spell_out(branch.below, key)
    expect below.map(entry => entry.mark.score).max() == branch.best.score
    expect below.map(entry => entry.mark.place).min() == branch.best.place
    spelled.append(below)
  }

  spelled
}

fn expect_tree_holds(keys: [List<u8>]) {
  var entries = List<Entry>()
  for place, key in keys {
    entries.push(Entry { key, mark: Mark { score: place % 7, place } })
  }

  expected = entries.map(entry => Spelled { key: copy entry.key, mark: entry.mark })
  expect spell_out(build(entries), []) == expected.sorted_by(entry => entry.key[..])
}

fn levels_of(branches: [Branch]) -> Int {
  branches.map(branch => 1 + levels_of(branch.below)).max() else 0
}

test "a tree holds exactly its entries, in order, under exact marks" (stems: List<List<Letter>>) {
  // Every pair of stems makes a key, so that there are enough to split nodes.
  few = stems.first_items(16).map(stem => stem.map(letter => u8(letter)))
  expect_tree_holds(few.flat_map(first => few.map(second => first + second)))
}

test "a run of bytes that all the keys share is one label" {
  keys = List.filled_by(100, n => "star trek {n}")
  root = build(keys.map(key => Entry { key, mark: Mark { score: 0, place: 0 } }))
  expect root.size == 1 and root[0].label == "star trek ".bytes and root[0].below.size == 10
}

test "keys that each extend the last don't make the tree deep" {
  keys = List.filled_by(500, n => List.filled(n, u8('a')))
  expect_tree_holds(keys)
  expect levels_of(build(keys.map(key => Entry { key, mark: Mark { score: 0, place: 0 } }))) == 65
}

test "many entries can have the same key" { expect_tree_holds(List.filled(100, copy "news".bytes)) }
