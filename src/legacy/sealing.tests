// Writes segments in the first format, for the plain search that the fast one is compared with.
import io
import ../blocks
import ../helpers { here }
import ../manifest { Manifest }
import ../replaced
import ../segment { Summary }
import ../shows { Change, Ranked, search_key }
import ./segment as legacy { Link, Node, Segment }
import ./tree

// Seals the changes into a file, which needs a fake disk, and opens it.
pub fn sealed(number: Size, changes: [Change]) -> Segment {
  made = seal(number, changes)
  here().save(made.summary.file_name(), made.contents)
  Segment.open(here(), made.summary)
}

// Makes a store in the first format, with a segment for each batch.
pub fn save_store(path: Path, batches: [List<Change>]) {
  folder = io.Folder.open_or_create(path)
  var segments = List<Summary>()
  for at, batch in batches {
    made = seal(at + 1, batch)
    folder.save(made.summary.file_name(), made.contents)
    segments.push(made.summary)
  }

  bits = segments.map(summary => replaced.Ranks.none_of(summary.ranks()))
  manifest.save(folder, Manifest { segments, is_legacy: true }, bits)
}

data Sealed { summary: Summary, contents: List<u8> }

// Lays out a segment's file. If an id has several changes, only the last counts.
fn seal(number: Size, take changes: List<Change>) -> Sealed {
  var writer = blocks.Writer(number), names = List<Key>(), ids = List<Key>()
  (ranked, withdrawn) = settle(changes)
  show_count = ranked.size

  for Ranked { show, title_key } in take ranked {
    mark = tree.Mark { score: show.score, place: writer.add(Change.put(show)) }
    ids.push(Key { text: show.id, mark })
    names.push(Key { text: title_key, mark })
    for name in show.alternates { names.push(Key { text: search_key(name), mark }) }
  }

  shows_end = writer.written.size
  for id in withdrawn {
    ids.push(Key { text: id, mark: tree.Mark { score: 0, place: writer.add(Change.withdraw(id)) } })
  }

  names_root = write_tree(edit writer, names)
  ids_root = write_tree(edit writer, ids)
  summary = Summary {
    number,
    size: writer.written.size,
    shows: show_count,
    withdrawals: withdrawn.size,
    shows_end,
    names_root,
    ids_root,
  }

  Sealed { summary, contents: writer.finish() }
}

// Keeps each id's last change, and returns the shows, best first, and the withdrawn ids.
fn settle(take changes: List<Change>) -> (List<Ranked>, List<Text>) {
  var seen = Set<Text>(), ranked = List<Ranked>(), withdrawn = List<Text>()
  while changes.pop() is some(change) {
    if not seen.add(change.id()) { continue }
    match take change {
      :put(show) => ranked.push(Ranked(show))
      :withdraw(id) => withdrawn.push(id)
    }
  }

  ranked.sort_with((a, b) => a.outranks(b))
  (ranked, withdrawn)
}

// Owns the text that a tree's entry borrows.
data Key { text: Text, mark: tree.Mark }

// Returns the offset of the tree's root.
fn write_tree(edit writer: blocks.Writer, take keys: List<Key>) -> Size {
  write_node(edit writer, tree.build(keys.map(key => tree.Entry { key: key.text, mark: key.mark })))
}

// Writes a node after all those below it, and returns its offset.
fn write_node(edit writer: blocks.Writer, branches: [tree.Branch]) -> Size {
  var links = List<Link>()
  for branch in branches {
    links.push(Link {
      label: branch.label,
      score: branch.best.score,
      place: branch.best.place,
      node: if branch.below.is_empty() { none } else { write_node(edit writer, branch.below) },
    })
  }

  writer.add(Node { links })
}
