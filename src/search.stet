// Finds the best current shows for a prefix, by a best-first search of all the segments at once.
import ./blocks { Window }
import ./manifest
import ./names { Lead, Mark }
import ./replaced
import ./segment { Segment }
import ./shows { Ranked, Show, search_key }

pub data Outcome {
  shows: List<Show>,
  waste: Map<Size, Size>,  // By segment number, the replaced shows that were reached and discarded.
}

// Large enough for a usual node or block of records.
pub const window_size = 2000

// All the segments share these, since a search spends more on touching new memory than on reading.
type Windows { bits: Window, nodes: Window, offsets: Window }

// The segments have to be those that the manifest lists. `window` is for the manifest's file.
pub fn suggest(
  listing: manifest.Opened,
  take window: Window,
  segments: [Segment],
  prefix: Str,
  limit: Int,
) -> Outcome {
  key = search_key(prefix)
  var windows = Windows { bits: window, nodes: Window(window_size), offsets: Window(window_size) }
  var walks = List<Walk>(), shows = List<Show>()
  for at, bits in listing.bits() {
    var walk = Walk { replaced: replaced.Lookup(bits) }
    walk.open(segments[at], edit windows, segments[at].summary.names_root, key)
    walks.push(walk)
  }

  while shows.size < limit {
    at = most_promising(edit walks, segments, edit windows) else break
    edit walk = walks[at]
    if walk.replaced.has(listing.file, edit windows.bits, walk.best_rank()) {
      walk.waste += 1
    } else {
      walk.read_best(segments[at], edit windows)
      shows.push((walk.best.take() else panic("it was just read")).show)
    }

    if shows.size < limit { walk.pass_best(segments[at], edit windows) }
  }

  waste =
    Map.of_pairs(List.filled_by(walks.size, at => (segments[at].summary.number, walks[at].waste)))
  Outcome { shows, waste }
}

// Returns which walk has the best show left. The marks say which have the best score, so shows are
// only read to settle a tie.
fn most_promising(edit walks: [Walk], segments: [Segment], edit windows: Windows) -> Size? {
  var leader: Size? = none, best_score = Int.min_value(), is_tied = false
  for at, walk in walks {
    score = walk.best_mark()?.score else continue
    if leader is none or score > best_score {
      (leader, best_score, is_tied) = (at, score, false)
    } else if score == best_score {
      is_tied = true
    }
  }

  var winner = try leader
  if not is_tied { return winner }

  walks[winner].read_best(segments[winner], edit windows)
  for at in winner + 1..walks.size {
    if walks[at].best_mark()?.score != best_score { continue }
    walks[at].read_best(segments[at], edit windows)
    if not walks[winner].best_show().outranks(walks[at].best_show()) { winner = at }
  }

  winner
}

// A search's progress through one segment. Each matching name that's left is at or below a lead in
// the frontier. `best` is the first lead's show, once it has been read.
type Walk {
  replaced: replaced.Lookup,
  frontier: Heap<Lead> = Heap(),
  best: Ranked? = none,
  waste: Size = 0,
}

// Ranks order a segment's shows by score and then alphabetically. So when many scores tie, a walk
// still opens only the branches that lead to the shows that it takes.
fn is_more_promising(a: Lead, b: Lead) -> Bool { a.mark.rank < b.mark.rank }

fn Walk.open(edit self, segment: Segment, edit windows: Windows, node: Size, key: [u8]) {
  segment.find_names(edit windows.nodes, node, key, lead => @frontier.push(lead, is_more_promising))
}

fn Walk.best_mark(self) -> Mark? { @frontier.peek()?.mark }

fn Walk.best_rank(self) -> u32 { @best_mark()?.rank else panic("the walk has a show left") }

fn Walk.read_best(edit self, segment: Segment, edit windows: Windows) {
  if @best is none {
    @best = Ranked(segment.show_at(edit windows.offsets, edit windows.nodes, @best_rank()))
  }
}

fn Walk.best_show(self) -> read Ranked { @best else panic("read_best comes first") }

// Moves past every one of the best show's names. They all have the same rank, so they leave the
// frontier together, and the show can't come up again.
fn Walk.pass_best(edit self, segment: Segment, edit windows: Windows) {
  @best = none
  rank = @best_rank()
  while @best_mark()?.rank == rank {
    lead = @frontier.pop(is_more_promising) else break
    if lead.node is some(node) { @open(segment, edit windows, node, []) }
  }
}
