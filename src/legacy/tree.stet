// Prefix trees in memory, in which each branch is marked with the best that's below it.

// A show's score, and its place in its segment. A show with a lower place outranks the others.
pub data Mark { score: Int, place: Size }

pub data Entry { key: [u8], mark: Mark }

// A branch with nothing below it is an entry, whose key is the labels on the way to it.
pub data Branch { label: [u8], best: Mark, below: List<Branch> = [] }

// A node with no more entries than this isn't split, since it's quicker to read them all at once.
const leaf_size = 32

// Nor is one that's this deep, so that no set of names can overflow the stack.
const max_levels = 64

// Whether the labels from this branch down spell the key and end at an entry with this mark, with
// no branch on the way marked as less promising than that.
spec fn leads_to(branch: Branch, key: [u8], mark: Mark) -> Bool {
  if branch.below.is_empty() { return branch.label == key and branch.best == mark }
  is_bound(branch.best, mark)
    and key.starts_with(branch.label)
    and any below in branch.below { leads_to(below, key[branch.label.size..], mark) }
}

spec fn is_bound(best: Mark, mark: Mark) -> Bool {
  best.score >= mark.score and best.place <= mark.place
}

spec fn holds(branches: [Branch], key: [u8], mark: Mark) -> Bool {
  any branch in branches { leads_to(branch, key, mark) }
}

// Returns the root's branches. Each node's branches are in the order of their labels.
pub fn build(take entries: List<Entry>) -> List<Branch> {
  claim every entry in old entries { holds(result, entry.key, entry.mark) }

  entries.sort_by(entry => entry.key)
  branches_for(entries, 0, max_levels)
}

// The entries' keys all start with the same `depth` bytes, which the labels leave out.
fn branches_for(entries: [Entry], depth: Size, levels: Size) -> List<Branch> {
  proved require every entry in entries { depth <= entry.key.size }
  claim every entry in entries { holds(result, entry.key[depth..], entry.mark) }

  if entries.size <= leaf_size or levels == 0 { return entries.map(entry => leaf(entry, depth)) }

  var branches = List<Branch>(), start = 0
  while start < entries.size {
    // Each group gets one branch, which leads to all of its entries.
    invariant every at in 0..start { holds(branches, entries[at].key[depth..], entries[at].mark) }

    end = start + group_size(entries[start..], depth)
    branches.push(branch_for(entries[start..end], depth, levels - 1))
    start = end
  }

  branches
}

fn branch_for(group: [Entry], depth: Size, levels: Size) -> Branch {
  proved require group.size > 0, every entry in group { depth <= entry.key.size }
  claim every entry in group { leads_to(result, entry.key[depth..], entry.mark) }

  if group.size == 1 { return leaf(group[0], depth) }

  end = shared_size(group, depth)
  Branch {
    label: group[0].key[depth..end],
    best: best_mark(group),
    below: branches_for(group, end, levels),
  }
}

fn leaf(entry: Entry, depth: Size) -> Branch {
  Branch { label: entry.key[depth..], best: entry.mark }
}

// Counts the entries at the front that go on with the same byte. A key that ends here is alone.
fn group_size(entries: [Entry], depth: Size) -> Size {
  next = entries[0].key.get(depth) else return 1
  entries.find_where(entry => entry.key.get(depth) != next) else entries.size
}

// Returns the size of the longest prefix that all the keys share, which is at least `depth`.
fn shared_size(group: [Entry], depth: Size) -> Size {
  proved require group.size > 0, every entry in group { depth <= entry.key.size }
  claim depth <= result and every entry in group { result <= entry.key.size }
  claim every entry in group {
    every at in depth..result { entry.key[at] == group[0].key[at] }
  }

  first = group[0].key
  var end = depth
  while end < first.size and group.all(entry => entry.key.get(end) == first[end]) { end += 1 }
  end
}

fn best_mark(group: [Entry]) -> Mark {
  claim every entry in group { is_bound(result, entry.mark) }

  var best = group[0].mark
  for entry in group {
    best = Mark {
      score: max(best.score, entry.mark.score),
      place: min(best.place, entry.mark.place),
    }
  }

  best
}
