import random
import system { FakeDisk }
import ./helpers { here }
import ./groups { piece_size }

with Fs, Disk, FileInfo, FileControl = FakeDisk.new()

type Tree { file: Reader, root: Node }

fn mark_of(rank: Int) -> Mark { Mark { score: 100 - rank / 3, rank: u32(rank) } }

// Each key's rank is its index.
fn tree_of(keys: [Text]) -> Tree {
  var builder = Builder(), root: Size = 0
  for rank, key in keys {
    builder.add(key + "Z".repeat(rank % 60), key.size, mark_of(rank))
  }

  blocks.save(here(), "tree", 1, 0, (edit stream) => {
    root = replace(edit builder, Builder()).write(edit stream)
  })

  Tree { file: Reader.open(here(), "tree", 1), root: Node { offset: root, size: 0 } }
}

fn Tree.leads(self, node: Node, key: Str) -> List<Lead> {
  var leads = List<Lead>(), window = Window()
  find(@file, edit window, node, key, Int.min_value(), edit leads)
  leads
}

// Lists the marks of the names that match, best first, and checks each branch's mark on the way.
fn Tree.marks(self, node: Node, key: Str) -> List<Mark> {
  var marks = List<Mark>()
  for lead in @leads(node, key) {
    below = if lead.node is some(child) { @marks(child, "") } else { [lead.mark].list() }
    expect below[0] == lead.mark
    marks.append(below)
  }

  marks.sorted_by(mark => mark.rank)
}

fn Tree.levels(self, node: Node) -> Int {
  1 + (@leads(node, "").filter_map(lead => @levels(try lead.node)).max() else 0)
}

fn expect_finds(keys: [Text], prefixes: [Text]) {
  tree = tree_of(keys)
  for prefix in prefixes {
    ranks = List.filled_by(keys.size, rank => rank)
    matching = ranks.filter(rank => keys[rank].lower_ascii().starts_with(prefix))
    expect tree.marks(tree.root, prefix) == matching.map(mark_of)
  }
}

// With so few pieces, keys often repeat, share long starts, and are prefixes of others.
fn random_key(edit rng: random.Rng) -> Text {
  pieces = ["a", "A", "b", "é", "c and then a long way on ", "d".repeat(130)]
  List.filled_by(rng.below(5), _ => copy pieces[rng.below(pieces.size)]).join("")
}

test "a prefix leads to exactly the names that start with it, under exact marks" (seed: u64) {
  set_time_limit(120s)
  var rng = random.new(seed)
  keys = List.filled_by(rng.below(1500), _ => random_key(edit rng))
  prefixes = List.filled_by(8, _ => {
    copy random_key(edit rng).lower_ascii().first_bytes(rng.below(30))
  })

  expect_finds(keys, prefixes + ["", "z", "a\u{0}"])
}

test "a run of bytes that all the keys share is one label" {
  tree = tree_of(List.filled_by(500, n => "star trek {n}"))
  branches = tree.leads(tree.root, "").filter(lead => lead.node is not none)
  expect branches.size == 1 and tree.leads(tree.root, "star trek ").has(branches[0])
}

test "keys that each extend the last don't make the tree deep" {
  keys = List.filled_by(1000, n => "a".repeat(1000 - n))
  expect_finds(keys, ["", "a", "a".repeat(300), "a".repeat(999), "a".repeat(1000), "aab"])
  tree = tree_of(keys)
  expect tree.levels(tree.root) == 1 + max_levels
}

test "many names can have the same key, and the best of them are still read alone" {
  keys = List.filled(5000, copy each("news", ""))
  expect_finds(keys, ["", "new", "news", "newsy"])
  tree = tree_of(keys)
  expect tree.levels(tree.root) <= 8 and tree.leads(tree.root, keys[0]).size < 300
}

test "a group can fill several pieces, whatever its keys share" {
  set_time_limit(120s)
  stem = each("s", "star trek: the next generation, episode ", "s".repeat(piece_size / 50))
  keys = List.filled_by(3 * piece_size / (stem.size + 10), n => "{stem}{n * 7 % 1000}")
  expect_finds(keys + [stem, "t"], ["", "s", stem, "{stem}7", "{stem}77", "{stem}x"])
}

test "a key can be longer than a piece" {
  keys = List.filled_by(8, n => "s".repeat(piece_size + n % 3) + "{n}")
  expect_finds(keys, ["", "s", keys[5], "s".repeat(piece_size + 2)])
}
