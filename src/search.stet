// Finds the best current shows for a prefix, by a best-first search of all the segments at once.
import sorted/numbers
import ./blocks { Window }
import ./manifest
import ./catalog { Catalog }
import ./floor { Floor, Place }
import ./items { Lead, Mark }
import ./reads
import ./replaced
import ./segment { Segment, Stored }
import ./shows { Ranked, Show }

part proofs/search, proofs/waste

pub data Outcome {
  shows: List<Show>,
  waste: Map<Size, Size>,  // By segment number, the replaced shows that were reached and discarded.
}

// The segments have to be those that the manifest lists, opened for the tree that the key is for.
pub fn suggest(
  listing: manifest.Opened,
  take window: Window,
  segments: [Segment],
  key: Str,
  limit: Int,
) -> Outcome {
  require limit >= 1

  var search = Search(listing, window, segments, key, limit, proof_only(nothing_known()))
  search.run()
}

spec fn nothing_known() -> Catalog { Catalog { segments: [], replaced: SpecSet() } }

// No code can read `catalog`, so what's proved for each one is true of the one that the files hold.
fn Search.new(
  listing: manifest.Opened,
  take window: Window,
  segments: [Segment],
  key: [u8],
  limit: Int,
  catalog: ProofOnly<Catalog>,
) -> Search {
  require limit >= 1
  claim result.is_new() and result.key == key and result.floor.limit == limit
  claim identical(result.catalog, catalog) and result.is_as_read == catalog.describes(segments)

  walks = listing.bits().map(bits => Walk { replaced: replaced.Lookup(bits) })
  if walks.size != segments.size { panic("the segments are those that the manifest lists") }

  var leads = List<Lead>(), stale = List<Stale>()
  leads.reserve(usual_lead_count)
  stale.reserve(usual_stale_count)
  Search {
    listing,
    segments,
    key,
    window,
    page_window: Window(),
    leads,
    walks,
    stale,
    floor: Floor(limit, segments.size),
    catalog,
    is_as_read: proof_only(catalog.describes(segments)),
  }
}

fn Search.run(edit self) -> Outcome {
  proved require @is_new()
  claim if succeeds and @is_as_read {
    (old @catalog).are_the_best(old @key, old @floor.limit, @suggested)
      and @are_suggested(result.shows)
  }

  claim if succeeds and @is_as_read and @segments.all_distinct(segment => segment.summary.number) {
    every at, segment in @segments {
      result.waste.get(segment.summary.number) == (old @catalog).waste(old @key, @cutoff(), at)
    }
  }

  // The newest segments have the fewest stale shows, so they raise the floor soonest.
  for at in reverse 0..@segments.size {
    invariant @keeps_flag_of(old self)
    invariant if @is_as_read {
      every place: Place {
        if place.segment >= at and @catalog.matches(@key, place) { @is_accounted_for(place) }
      }
    }

    @open(at, none)
  }

  var shows = List<Show>()
  var cutoff: Ranked? = none
  while shows.size < @floor.limit {
    invariant @keeps_flag_of(old self)
    invariant if @is_as_read { @are_suggested(shows) and @is_cutoff(cutoff) }

    next = @next_show() else break
    shows.push(next.show)
    if shows.size == @floor.limit { cutoff = next }
  }

  proof if @is_as_read { best_are_found(self) }
  waste = @waste_before(cutoff)
  Outcome { shows, waste: by_number(@segments, waste) }
}

fn by_number(segments: [Segment], amounts: [Size]) -> Map<Size, Size> {
  proved require amounts.size == segments.size
  claim if segments.all_distinct(segment => segment.summary.number) {
    every at, segment in segments { result.get(segment.summary.number) == amounts[at] }
  }

  var waste = Map<Size, Size>()
  for at, segment in segments { waste[segment.summary.number] = amounts[at] }
  waste
}

// The last suggestion, unless the search ran out of shows.
spec fn Search.cutoff(self) -> Place? {
  if @suggested.size == @floor.limit { @suggested.last() } else { none }
}

// Whether these are the shows at the places that have been suggested.
spec fn Search.are_suggested(self, shows: [Show]) -> Bool {
  shows.size == @suggested.size
    and every at, place in @suggested { @catalog.show(place)?.show == shows[at] }
}

// Room for this many costs nothing until it's used, and growing a list touches memory twice.
const usual_lead_count = 256
const usual_stale_count = 2048

// A replaced show that a search has come across. It may have come across others of its names too.
// `show` has its segment's index and then its rank, in 32 bits each.
data Stale { score: Int, show: u64 }

fn segment_of(show: u64) -> Size { Size(show >> 32) }

fn Stale.at(place: Place) -> Stale {
  claim result.place() == place

  Stale { score: place.mark.score, show: (u64(u32(place.segment)) << 32) | u64(place.mark.rank) }
}

type Search {
  listing: read manifest.Opened,
  segments: [Segment],
  key: [u8],
  window: Window,       // For nodes and records.
  page_window: Window,  // For pages of bits and of offsets.
  leads: List<Lead>,    // Those of the branch that was opened last.
  walks: List<Walk>,
  stale: List<Stale>,
  floor: Floor,

  // These are for proofs (see reads.stet).
  catalog: ProofOnly<Catalog>,
  is_as_read: reads.Flag,
  suggested: ProofOnly<List<Place>> = proof_only([]),
}
  // The three reads are covered through their callers.
  claim every method except [read_leads, read_bit, read_show] {
    if succeeds { @keeps_flag_of(old self) }
  }

// A search's progress through one segment. Each current matching name that could still be suggested
// is at or below a lead in the frontier. `last_tied` is the last show that was read to settle a
// tie. It's kept since many leads in a row can have its mark.
type Walk {
  replaced: replaced.Lookup,
  frontier: Heap<Lead> = Heap(),
  last_tied: Tied? = none,
  last_suggested: u32? = none,
}

data Tied { rank: u32, show: Ranked }

// Ranks order a segment's shows by score and then alphabetically. So when many scores tie, a walk
// still opens only the branches that lead to the shows that it takes.
fn is_more_promising(a: Lead, b: Lead) -> Bool { a.mark.rank < b.mark.rank }

// Whether the flag has stayed true since then, unless a read has disagreed with the catalog.
spec fn Search.keeps_flag_of(self, before: Search) -> Bool {
  @is_as_read or not (before.is_as_read and reads_match_catalog(before.catalog))
}

// Whether each call of the next three, which are all that a search reads, gave what's in the
// catalog.
spec fn reads_match_catalog(catalog: Catalog) -> Bool {
  (every Search.read_leads(search, at, _) returned _ {
    search.segments.get(at) is some(segment)
      and catalog.segments.get(at) is some(stored)
      and segment.was_read_as(stored, search.window, search.key, search.leads)
  })
    and (every Search.read_bit(_, place) returned is_replaced {
      catalog.replaced.has(place) == is_replaced
    })
    and every Search.read_show(_, at, rank) returned show {
      catalog.segments.get(at) is some(stored) and stored.shows.get(rank) == show
    }
}

inline fn Search.read_leads(edit self, at: Size, branch: Lead?) {
  proved require if @is_as_read { @catalog.describes(@segments) and @can_open(at, branch) }
  claim if succeeds and @is_as_read {
    old @is_as_read and @stored(at).are_leads(@key, branch, @floor.score, @leads)
  }

  @segments[at].find_leads(edit @window, @key, branch, @floor.score, edit @leads)
  reads.note(
    edit @is_as_read,
    proof_only(@segments[at].was_read_as(@stored(at), @window, @key, @leads)),
  )
}

inline fn Search.read_bit(edit self, place: Place) -> Bool {
  is_replaced =
    @walks[place.segment].replaced.has(@listing.file, edit @page_window, place.mark.rank)
  reads.note(edit @is_as_read, proof_only(@catalog.replaced.has(place) == is_replaced))
  is_replaced
}

fn Search.read_show(edit self, at: Size, rank: u32) -> Ranked {
  claim if succeeds {
    @is_as_read == (old @is_as_read and @stored(at).shows.get(rank) == result)
  }

  show = Ranked(@segments[at].show_at(edit @page_window, edit @window, rank))
  reads.note(edit @is_as_read, proof_only(@stored(at).shows.get(rank) == show))
  show
}

// Opens a branch, or else the top of the segment. Its own branches and current names join the
// frontier, and its stale names are discarded.
fn Search.open(edit self, at: Size, branch: Lead?) {
  proved require @is_sound() and at < @walks.size
  proved require if @is_as_read { @can_open(at, branch) and @comes_next(at, branch) }
  claim if succeeds { @is_sound() and @follows(old self) }
  claim if succeeds and @is_as_read { @accounts_for(at, branch) }

  @read_leads(at, branch)
  for index in 0..@leads.size {
    invariant @keeps_flag_of(old self)
    invariant @is_sound() and @follows(old self)
    invariant if @is_as_read {
      @stored(at).are_leads(@key, branch, old @floor.score, @leads)
        and every lead in @leads[..index] { @accounts_for(at, lead) }
    }

    proof if @is_as_read { lead_comes_next(old self, self, at, branch, @leads[index]) }
    @consider(at, @leads[index])
  }
}

inline fn Search.consider(edit self, at: Size, lead: Lead) {
  proved require @is_sound() and at < @walks.size
  proved require if @is_as_read { @stored(at).is_lead(@key, lead) and @comes_next(at, lead) }
  claim if succeeds { @is_sound() and @follows(old self) }
  claim if succeeds and @is_as_read { @accounts_for(at, lead) }

  place = Place { segment: at, mark: lead.mark }
  if lead.mark.score < @floor.score {
    proof if @is_as_read { lead_is_a_bound(self, at, lead) }
    return
  }

  if lead.node is none {
    if @read_bit(place) { return @discard(place) }
    @count(place)
  }

  @keep(at, lead)
}

inline fn Search.discard(edit self, place: Place) {
  proved require @is_sound()
  proved require if @is_as_read {
    @catalog.matches(@key, place) and @catalog.replaced.has(place)
  }

  claim @is_sound() and @follows(old self) and (not @is_as_read or @is_accounted_for(place))

  @stale.push(Stale.at(place))
}

inline fn Search.count(edit self, place: Place) {
  proved require @is_sound() and place.mark.score >= @floor.score
  proved require if @is_as_read { @catalog.is_candidate(@key, place) }
  claim @is_sound() and @follows(old self)

  @floor.note(place)
}

inline fn Search.keep(edit self, at: Size, lead: Lead) {
  proved require @is_sound() and at < @walks.size
  proved require if @is_as_read { @may_be_kept(at, lead) }
  claim @is_sound() and @follows(old self) and (not @is_as_read or @accounts_for(at, lead))

  spec before = self
  @walks[at].frontier.push(lead, is_more_promising)
  prove every place: Place {
    if before.is_pending(place) { @is_pending(place) }
  }
}

fn Search.next_show(edit self) -> Ranked? {
  proved require @is_sound() and @is_complete()
  claim if succeeds {
    @is_sound() and @is_complete() and @floor.limit == old @floor.limit
  }

  claim if succeeds and @is_as_read { old @is_as_read }
  claim if succeeds and result is none { @suggested == old @suggested and @is_exhausted() }
  claim if succeeds and @is_as_read and result is some(show) {
    @suggested.last() is some(place)
      and @suggested == old @suggested + [place]
      and @catalog.show(place) == show
  }

  loop {
    // Opening a branch, or skipping a name, leaves every matching show accounted for.
    invariant @is_sound() and @is_complete() and @floor.limit == old @floor.limit

    at = try @most_promising()
    lead = @take_lead(at)
    spec taken = self
    if lead.node is not none {
      @open(at, lead)
      proof if @is_as_read { is_complete_again(taken, self, at, lead) }
    } else if @walks[at].last_suggested != lead.mark.rank {
      // A show's names all have the same rank, so they leave the frontier one after another.
      @note_suggested(at, lead)
      if @walks[at].last_tied is some(tied) and tied.rank == lead.mark.rank { return tied.show }
      return @read_show(at, lead.mark.rank)
    } else {
      proof if @is_as_read { was_suggested(self, at, lead) }
    }
  }
}

// Takes a walk's first lead from its frontier.
inline fn Search.take_lead(edit self, at: Size) -> Lead {
  proved require @is_sound() and @is_complete() and (not @is_as_read or @is_leader(at))
  claim @is_sound() and at < @walks.size
  claim if @is_as_read { @is_taken(at, result) }

  spec before = self
  edit walk = @walks[at]
  lead = walk.frontier.pop(is_more_promising) else panic("a promising walk has a lead")

  prove every place: Place {
    if before.is_pending(place) {
      @is_pending(place) or (place.segment == at and @stored(at).covers(@key, lead, place.mark))
    }
  }

  proof if @is_as_read { leader_is_best(before, at, lead) }
  lead
}

inline fn Search.note_suggested(edit self, at: Size, name: Lead) {
  proved require @is_sound() and name.node is none
  proved require @walks.get(at) is some(walk) and walk.last_suggested != name.mark.rank
  proved require if @is_as_read { @is_taken(at, name) }
  claim @is_sound() and @is_complete()
  claim @suggested == old @suggested + [Place { segment: at, mark: name.mark }]

  spec place = Place { segment: at, mark: name.mark }
  proof if @is_as_read { is_suggested_once(self, at, name) }
  @walks[at].last_suggested = name.mark.rank
  @suggested = proof_only(@suggested + [place])
}

// Returns which walk has the best lead. The marks say which have the best score, so shows are only
// read to settle a tie.
fn Search.most_promising(edit self) -> Size? {
  proved require @is_sound() and @is_complete()
  claim if succeeds {
    @is_sound() and @is_complete() and (not @is_as_read or old @is_as_read)
  }

  claim if succeeds and result is none { @is_exhausted() }
  claim if succeeds and @is_as_read and result is some(at) { @is_leader(at) }

  var leader: Size? = none, best_score = Int.min_value(), is_tied = false
  for at, walk in @walks {
    invariant leader is not some(first) or (first < at and @top(first)?.mark.score == best_score)
    invariant every other in 0..at {
      if @top(other) is some(place) {
        leader is some(first)
          and (place.mark.score < best_score
            or (place.mark.score == best_score and (other == first or (is_tied and other > first))))
      }
    }

    score = walk.frontier.peek()?.mark.score else continue
    if leader is none or score > best_score {
      (leader, best_score, is_tied) = (at, score, false)
    } else if score == best_score {
      is_tied = true
    }
  }

  first = try leader
  if is_tied { return @settle_tie(first, best_score) }

  proof if @is_as_read { tops_go_by_score(self) }
  first
}

// `first` is the first walk whose lead has the best score.
fn Search.settle_tie(edit self, first: Size, score: Int) -> Size {
  proved require @is_sound() and @is_complete() and @top(first)?.mark.score == score
  proved require every other in 0..@walks.size {
    if @top(other) is some(place) {
      place.mark.score < score or (place.mark.score == score and other >= first)
    }
  }

  claim if succeeds {
    @is_sound() and @is_complete() and (not @is_as_read or old @is_as_read)
  }

  claim if succeeds and @is_as_read { @is_leader(result) }

  var winner = first
  for at in first..@walks.size {
    invariant @keeps_flag_of(old self)
    invariant @is_sound() and @is_complete() and @has_tops_of(old self)
    invariant @top(winner)?.mark.score == score and (at > first or winner == first)
    invariant at == first or @has_read_best(winner)
    invariant if @is_as_read {
      every other in 0..at {
        if @top(other)?.mark.score == score { not @is_ahead(other, winner) }
      }
    }

    mark = @walks[at].frontier.peek()?.mark else continue
    if mark.score != score { continue }
    @read_best(at)
    spec earlier = winner
    if not @walks[winner].best_show().outranks(@walks[at].best_show()) { winner = at }
    proof if @is_as_read {
      prove @is_ahead(earlier, at) == (winner != at)
      prove every other in 0..at + 1 {
        if @top(other)?.mark.score == score { not @is_ahead(other, winner) }
      } by {
        tops_are_ordered(self, other, earlier, at)
      }
    }
  }

  proof if @is_as_read { tops_go_by_score(self) }
  winner
}

inline fn Search.read_best(edit self, at: Size) {
  proved require @is_sound() and @is_complete()
  claim if succeeds { @is_sound() and @is_complete() and @has_tops_of(old self) }
  claim every other in 0..@walks.size {
    if succeeds and (other == at or (old self).has_read_best(other)) { @has_read_best(other) }
  }

  rank = @walks[at].frontier.peek()?.mark.rank else return
  if @walks[at].last_tied?.rank != rank {
    @walks[at].last_tied = Tied { rank, show: @read_show(at, rank) }
  }
}

fn Walk.best_show(self) -> read Ranked { @last_tied?.show else panic("a tied show has been read") }

// Counts each segment's stale shows that outrank the cutoff, or all if there's none.
fn Search.waste_before(edit self, cutoff: Ranked?) -> List<Size> {
  proved require if @is_as_read { @is_finished() and @is_cutoff(cutoff) }
  claim if succeeds {
    result.size == @segments.size and (not @is_as_read or old @is_as_read)
  }

  claim if succeeds and @is_as_read {
    every at, amount in result { amount == @catalog.waste(@key, @cutoff(), at) }
  }

  var passed = List<u64>(), tied = List<u64>()
  passed.reserve(@stale.size)
  for each in @stale {
    if is_above(each, cutoff) {
      passed.push(each.show)
    } else if cutoff?.show.score == each.score {
      tied.push(each.show)
    }
  }

  spec (above, level) = (passed, tied)
  if cutoff is some(last) {
    shows = without_repeats(tied)
    passed.append(@outranking(shows, last))
  }

  shows = without_repeats(passed)
  proof if @is_as_read {
    waste_is_found(old self, cutoff, above, level, shows)
    prove every at in 0..@segments.size {
      shows.count(show => segment_of(show) == at) == @catalog.waste(@key, @cutoff(), at)
    } by {
      waste_is_counted(@catalog, @key, @cutoff(), shows, at)
    }
  }

  var waste = List.filled(@segments.size, Size(0))
  for done, show in shows {
    invariant every at, amount in waste {
      amount == shows[..done].count(each => segment_of(each) == at)
    }

    waste[segment_of(show)] += 1
  }

  waste
}

fn is_above(stale: Stale, cutoff: Ranked?) -> Bool {
  cutoff is not some(last) or stale.score > last.show.score
}

// Returns those that outrank the cutoff, which are the first few of each segment's.
fn Search.outranking(edit self, shows: [u64], cutoff: Ranked) -> List<u64> {
  proved require is_rising(shows)
  proved require if @is_as_read { @catalog.describes(@segments) }
  claim if succeeds and @is_as_read {
    old @is_as_read and every show: u64 {
      result.has(show) == (shows.has(show) and @is_before(show, cutoff))
    }
  }

  var found = List<u64>(), start = 0
  while start < shows.size {
    at = segment_of(shows[start])
    end = start + shows[start..].partition_point(show => segment_of(show) <= at)
    count = @count_outranking(at, shows[start..end], cutoff)
    found.extend(shows[start..end][..count])

    start = end
  }

  found
}

// A binary search of one segment's shows, which reads few of them.
fn Search.count_outranking(edit self, at: Size, shows: [u64], cutoff: Ranked) -> Size {
  proved require is_rising(shows) and every show in shows { segment_of(show) == at }
  proved require if @is_as_read { @catalog.describes(@segments) }
  claim if succeeds { result <= shows.size }
  claim if succeeds and @is_as_read {
    old @is_as_read and every index, show in shows { @is_before(show, cutoff) == (index < result) }
  }

  var low: Size = 0, high = shows.size
  while low < high {
    invariant @keeps_flag_of(old self)
    invariant if @is_as_read {
      old @is_as_read
        and (every index in 0..low { @is_before(shows[index], cutoff) })
        and every index in high..shows.size { not @is_before(shows[index], cutoff) }
    }

    middle = low + (high - low) / 2
    outranks = @read_show(at, u32.wrap(shows[middle])).outranks(cutoff)

    if outranks { low = middle + 1 } else { high = middle }
  }

  low
}

fn without_repeats(take shows: List<u64>) -> List<u64> {
  claim is_rising(result) and every show: u64 { result.has(show) == shows.has(show) }

  numbers.sort_u64s(edit shows)
  shows.dedup()
  shows
}
