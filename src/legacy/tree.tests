// With so few letters, keys often repeat, and one is often a prefix of another.
type Letter = u8 where 'a' <= it <= 'c'

data Spelled { key: List<u8>, mark: Mark }

// Lists the entries below these branches, and checks each branch's mark on the way.
fn spell_out(branches: [Branch], path: [u8]) -> List<Spelled> {
  var spelled = List<Spelled>()
  for branch in branches {
    key = concat([path, branch.label])
    if branch.below.is_empty() {
      spelled.push(Spelled { key, mark: branch.best })
      continue
    }

    below = spell_out(branch.below, key)
    expect below.map(entry => entry.mark.score).max() == branch.best.score
    expect below.map(entry => entry.mark.place).min() == branch.best.place
    spelled.append(below)
  }

  spelled
}

fn expect_tree_holds(keys: [List<u8>]) {
  var entries = List<Entry>()
  for place, key in keys {
    entries.push(Entry { key, mark: Mark { score: place % 7, place } })
  }

  expected = entries.map(entry => Spelled { key: copy entry.key, mark: entry.mark })
  expect spell_out(build(entries), []) == expected.sorted_by(entry => entry.key[..])
}

fn levels_of(branches: [Branch]) -> Int {
  branches.map(branch => 1 + levels_of(branch.below)).max() else 0
}

test "a tree holds exactly its entries, in order, under exact marks" (stems: List<List<Letter>>) {
  // Every pair of stems makes a key, so that there are enough to split nodes.
  few = stems.first_items(16).map(stem => stem.map(letter => u8(letter)))
  expect_tree_holds(few.flat_map(first => few.map(second => first + second)))
}

test "a run of bytes that all the keys share is one label" {
  keys = List.filled_by(100, n => "star trek {n}")
  root = build(keys.map(key => Entry { key, mark: Mark { score: 0, place: 0 } }))
  expect root.size == 1 and root[0].label == "star trek ".bytes and root[0].below.size == 10
}

test "keys that each extend the last don't make the tree deep" {
  keys = List.filled_by(500, n => List.filled(n, u8('a')))
  expect_tree_holds(keys)
  expect levels_of(build(keys.map(key => Entry { key, mark: Mark { score: 0, place: 0 } }))) == 65
}

test "many entries can have the same key" { expect_tree_holds(List.filled(100, copy "news".bytes)) }
