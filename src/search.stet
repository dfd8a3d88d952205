// Finds the best current shows for a prefix, by a best-first search of all the segments at once.
import sorted/numbers
import ./blocks { Window }
import ./manifest
import ./floor { Floor, Place }
import ./items { Lead, Mark }
import ./replaced
import ./segment { Segment }
import ./shows { Ranked, Show, search_key }

pub data Outcome {
  shows: List<Show>,
  waste: Map<Size, Size>,  // By segment number, the replaced shows that were reached and discarded.
}

// The segments have to be those that the manifest lists.
pub fn suggest(
  listing: manifest.Opened,
  take window: Window,
  segments: [Segment],
  prefix: Str,
  limit: Int,
) -> Outcome {
  require limit >= 1

  key = search_key(prefix)
  floor = Floor(limit, segments.size)
  var search = Search { listing, segments, key, window, page_window: Window(), floor }
  search.leads.reserve(usual_lead_count)
  search.stale.reserve(usual_stale_count)
  search.walks = listing.bits().map(bits => Walk { replaced: replaced.Lookup(bits) })

  // The newest segments have the fewest stale shows, so they raise the floor soonest.
  for at in reverse 0..segments.size { search.open(at, none) }

  var shows = List<Show>()
  while search.next_show() is some(next) {
    shows.push(next.show)
    if shows.size == limit { return Outcome { shows, waste: search.waste_before(next) } }
  }

  Outcome { shows, waste: search.waste_before(none) }
}

// Room for this many costs nothing until it's used, and growing a list touches memory twice.
const usual_lead_count = 256
const usual_stale_count = 2048

// A replaced show that a search has come across. It may have come across others of its names too.
// `show` has its segment's index and then its rank, in 32 bits each.
data Stale { score: Int, show: u64 }

type Search {
  listing: read manifest.Opened,
  segments: [Segment],
  key: [u8],
  window: Window,          // For nodes and records.
  page_window: Window,     // For pages of bits and of offsets.
  leads: List<Lead> = [],  // Those of the branch that was opened last.
  walks: List<Walk> = [],
  stale: List<Stale> = [],
  floor: Floor,
}

// A search's progress through one segment. Each current matching name that could still be suggested
// is at or below a lead in the frontier. `best` is the first lead's show, once it has been read.
type Walk {
  replaced: replaced.Lookup,
  frontier: Heap<Lead> = Heap(),
  best: Ranked? = none,
  last_suggested: u32? = none,
}

// Ranks order a segment's shows by score and then alphabetically. So when many scores tie, a walk
// still opens only the branches that lead to the shows that it takes.
fn is_more_promising(a: Lead, b: Lead) -> Bool { a.mark.rank < b.mark.rank }

// Opens a branch, or else the top of the segment. Its own branches and current names join the
// frontier, and its stale names are discarded.
fn Search.open(edit self, at: Size, branch: Lead?) {
  edit walk = @walks[at]
  @segments[at].find_leads(edit @window, @key, branch, @floor.score, edit @leads)
  for lead in @leads {
    Mark { score, rank } = lead.mark
    if score < @floor.score { continue }
    if lead.node is none {
      if walk.replaced.has(@listing.file, edit @page_window, rank) {
        @stale.push(Stale { score, show: (u64(at) << 32) | u64(rank) })
        continue
      }

      @floor.note(Place { segment: at, mark: lead.mark })
    }

    walk.frontier.push(lead, is_more_promising)
  }
}

fn Search.next_show(edit self) -> Ranked? {
  loop {
    at = try @most_promising()
    edit walk = @walks[at]
    lead = walk.frontier.pop(is_more_promising) else panic("a promising walk has a lead")
    best = walk.best.take()
    if lead.node is not none {
      @open(at, lead)
    } else if walk.last_suggested != lead.mark.rank {
      // A show's names all have the same rank, so they leave the frontier one after another.
      walk.last_suggested = lead.mark.rank
      return best else @read_show(at, lead.mark.rank)
    }
  }
}

fn Search.read_show(edit self, at: Size, rank: u32) -> Ranked {
  Ranked(@segments[at].show_at(edit @page_window, edit @window, rank))
}

// Returns which walk has the best lead. The marks say which have the best score, so shows are only
// read to settle a tie.
fn Search.most_promising(edit self) -> Size? {
  var leader: Size? = none, best_score = Int.min_value(), is_tied = false
  for at, walk in @walks {
    score = walk.frontier.peek()?.mark.score else continue
    if leader is none or score > best_score {
      (leader, best_score, is_tied) = (at, score, false)
    } else if score == best_score {
      is_tied = true
    }
  }

  var winner = try leader
  if not is_tied { return winner }

  for at in winner..@walks.size {
    mark = @walks[at].frontier.peek()?.mark else continue
    if mark.score != best_score { continue }
    if @walks[at].best is none { @walks[at].best = @read_show(at, mark.rank) }
    if not @walks[winner].best_show().outranks(@walks[at].best_show()) { winner = at }
  }

  winner
}

fn Walk.best_show(self) -> read Ranked { @best else panic("a tied show has been read") }

// Counts each segment's stale shows that outrank the last suggestion, or all if there's no last.
fn Search.waste_before(edit self, last: read Ranked?) -> Map<Size, Size> {
  var passed = List<u64>(), tied = List<u64>()
  passed.reserve(@stale.size)
  for each in @stale {
    if last is not some(cutoff) or each.score > cutoff.show.score {
      passed.push(each.show)
    } else if each.score == cutoff.show.score {
      tied.push(each.show)
    }
  }

  var waste = List.filled(@segments.size, Size(0))
  for show in without_repeats(passed) { waste[Size(show >> 32)] += 1 }
  if last is some(cutoff) {
    for shows in without_repeats(tied).chunks_by(show => show >> 32) {
      at = Size(shows[0] >> 32)
      waste[at] += shows.partition_point(show => @read_show(at, u32.wrap(show)).outranks(cutoff))
    }
  }

  Map.of_pairs(List.filled_by(waste.size, at => (@segments[at].summary.number, waste[at])))
}

fn without_repeats(take shows: List<u64>) -> List<u64> {
  numbers.sort_u64s(edit shows)
  shows.dedup()
  shows
}
