// A batch collects the lines that `add` reads. Its score lines then become listings, each with the
// names that its show already has. So a segment only ever holds whole shows, and a search or a
// merge needn't know about score lines.
import ./blocks { Window }
import ./changes { Changes }
import ./replacing { Hit, Listed }
import ./segment { Segment }
import ./shows { Change, Id, Line, Show }

// An id's last score line. The changes that came before it are those at lower positions.
data NewScore { score: Int, position: Size }

// A batch as it was read, before the store has been looked at.
pub type Batch { pub changes: Changes, scores: Map<List<u8>, NewScore> }

pub fn Batch.new() -> Batch { Batch { changes: Changes(), scores: Map() } }

pub fn Batch.add(edit self, line: Line) {
  match line {
    :change(change) => @changes.add(change)
    :score(id, score) => @add_score(id, score)
  }
}

pub fn Batch.add_score(edit self, id: [u8], score: Int) {
  claim identical(@changes, old @changes) and every each: List<u8> {
    @scores.get(each)?.score == if each == id { score } else { (old @scores).get(each)?.score }
  }

  @scores[id] = NewScore { score, position: @changes.next_position() }
}

// Returns the changes that the batch makes to a store with these segments, oldest first.
pub fn Batch.resolve(take self, segments: [Listed]) -> Changes {
  // Rule 10 of NOTES.md: all that's added is a show that was read, with the score for its own id.
  claim before Changes.add(_, change) {
    (any Changes.show_at(_, _) returned some(show) { @is_rescoring(change, show) })
      or any Segment.show_at(_, _, _, _) returned show { @is_rescoring(change, show) }
  }

  claim if succeeds {
    every id: Id {
      @scores.has(id.bytes) or result.mention(id) == @changes.mention(id)
    }
  }

  // No withdrawn show or replaced name is brought back from a segment.
  claim before Segment.show_at(source, _, _, rank) {
    rank < source.summary.shows and any listed in segments {
      listed.segment.summary == source.summary and not listed.replaced.is_set(rank)
    }
  }

  claim if @scores.is_empty() { succeeds and identical(result, @changes) }

  if @scores.is_empty() { return @changes }

  spec before = self
  var batch = self
  own = batch.changes.last_positions(id => batch.scores.has(id))
  for id, position in own {
    invariant batch.keeps_other_ids(before)

    if position < batch.scores[id].position and batch.changes.show_at(position) is some(show) {
      batch.rescore(show)
    }
  }

  var sought = batch.scores.keys()
  sought.retain(id => not own.has(id))
  sought.sort()
  for listed in reverse segments {
    invariant batch.keeps_other_ids(before)

    if sought.is_empty() { break }
    if listed.replaced.is_full() { continue }

    hits = hits_by_rank(listed.segment, sought)
    batch.rescore_from(listed, sought, hits)

    // An older segment can only have stale changes to an id that this one mentions.
    remove_found(edit sought, hits)
  }

  batch.changes
}

// Whether the change lists this show as it is, but for the score that its id's last line gives.
spec fn Batch.is_rescoring(self, change: Change, show: Show) -> Bool {
  change is :put(listed)
    and (listed.id, listed.title, listed.alternates) == (show.id, show.title, show.alternates)
    and @scores.get(show.id.bytes)?.score == listed.score
}

spec fn Batch.keeps_other_ids(self, before: Batch) -> Bool {
  identical(@scores, before.scores) and every id: Id {
    @scores.has(id.bytes) or @changes.mention(id) == before.changes.mention(id)
  }
}

// Looks up the sorted ids. If the shows are read in this order, no block is read twice.
fn hits_by_rank(segment: Segment, ids: [List<u8>]) -> List<Hit> {
  var index = segment.ids(), hits = List<Hit>()
  segment.find_ids(edit index, ids.map(id => id[..]), (at, rank) => {
    hits.push(Hit { index: at, rank })
  })

  hits.sort_by_int(hit => hit.rank)
  hits
}

fn remove_found(edit ids: List<List<u8>>, hits: [Hit]) {
  var is_found = List.filled(ids.size, false), kept: Size = 0
  for hit in hits { is_found[hit.index] = true }
  for at in 0..ids.size {
    if is_found[at] { continue }
    ids.swap(kept, at)
    kept += 1
  }

  ids.truncate(kept)
}

// Rescores the segment's current shows among those that were found for these ids.
fn Batch.rescore_from(edit self, listed: Listed, ids: [List<u8>], hits: [Hit]) {
  claim @keeps_other_ids(old self)

  segment = listed.segment
  var pages = Window(), window = Window()
  for hit in hits {
    invariant @keeps_other_ids(old self)

    if hit.rank >= segment.summary.shows or listed.replaced.has(hit.rank) { continue }
    show = segment.show_at(edit pages, edit window, u32(hit.rank))
    if show.id.bytes != ids[hit.index] { fail segment.damaged() }
    @rescore(show)
  }
}

// Lists the show again, with the score of its score line.
fn Batch.rescore(edit self, take show: Show) {
  claim @keeps_other_ids(old self)

  score = @scores[show.id.bytes].score
  @changes.add(:put(Show { ..show, score }))
}
