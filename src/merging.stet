// Decides which segments a merge replaces, and which of their changes it carries over.
import ./blocks { Fault }
import ./changes { Changes }
import ./reads
import ./replacing { Listed, RankTable, are_sorted, as_ids, hides_older, lookups_agree }
import ./segment { Segment }
import ./shows { Id, Mention }

pub data Candidate { waste: Size, size: Size, is_unusable: Bool = false }

// Returns, for each segment, whether it's among the `count` that are merged first, of those that
// aren't known to be unusable. Where waste ties, the smaller segment goes first, since it costs
// less to rewrite.
pub fn choose(candidates: [Candidate], count: Int) -> List<Bool> {
  require count >= 0
  claim result.size == candidates.size
  claim result.count(is_chosen => is_chosen)
    == min(count, candidates.count(each => not each.is_unusable))
  claim every at, candidate in candidates { not (result[at] and candidate.is_unusable) }
  claim every i, chosen in candidates {
    every j, other in candidates {
      if result[i] and not result[j] and not other.is_unusable {
        chosen.waste > other.waste or (chosen.waste == other.waste and chosen.size <= other.size)
      }
    }
  }

  var is_chosen = List.filled(candidates.size, false)
  var is_left = candidates.map(each => not each.is_unusable)
  for _ in 0..min(count, candidates.count(each => not each.is_unusable)) {
    invariant every at, each in candidates {
      is_left.get(at) == (is_chosen.get(at) == false and not each.is_unusable)
    }

    at = most_urgent(candidates, is_left)
    (is_chosen[at], is_left[at]) = (true, false)
  }

  is_chosen
}

fn most_urgent(candidates: [Candidate], is_left: [Bool]) -> Size {
  var best = is_left.find(true) else panic("a segment is left to choose")
  for at, candidate in candidates {
    if is_left[at] and candidate.is_more_urgent(candidates[best]) { best = at }
  }

  best
}

fn Candidate.is_more_urgent(self, other: Candidate) -> Bool {
  if @waste != other.waste { @waste > other.waste } else { @size < other.size }
}

// Whether a segment's change to this id goes in the merged segment. That segment becomes the
// newest, so it may only take changes that nothing has replaced. A withdrawal is needed for as long
// as it hides a show in a segment that stays.
pub spec fn is_carried(
  segments: [Listed],
  is_chosen: [Bool],
  ranks: RankTable,
  source: Int,
  id: Id,
) -> Bool {
  segments.get(source) is some(listed)
    and is_chosen.get(source) == true
    and listed.is_current(ranks, id)
    and (listed.mention(ranks, id) == :listed
      or is_kept_before(segments, is_chosen, ranks, source, id))
}

// Whether one of the segments before `end` lists this id, and stays.
pub spec fn is_kept_before(
  segments: [Listed],
  is_chosen: [Bool],
  ranks: RankTable,
  end: Int,
  id: Id,
) -> Bool {
  any at, listed in segments {
    at < end and is_chosen.get(at) == false and listed.mention(ranks, id) == :listed
  }
}

// Whether these are just the changes that are carried over from the segments before `end`.
pub spec fn are_carried(
  segments: [Listed],
  is_chosen: [Bool],
  ranks: RankTable,
  end: Int,
  carried: Changes,
) -> Bool {
  every id: Id {
    (every source, listed in segments {
      if source < end and is_carried(segments, is_chosen, ranks, source, id) {
        carried.mention(id) == listed.mention(ranks, id)
      }
    })
      and (carried.mention(id) == :absent
        or any source in 0..end { is_carried(segments, is_chosen, ranks, source, id) })
  }
}

// The chosen segment at this index can't be copied. A fault in ids that are looked up in a segment
// that stays is a plain `Fault`.
pub data UnusableSource { at: Size, fault: Fault }

pub spec fn UnusableSource.is_among(self, segments: [Listed], is_chosen: [Bool]) -> Bool {
  is_chosen.get(@at) == true and segments.get(@at) is some(listed) and was_found_unusable(listed)
}

pub spec fn was_found_unusable(listed: Listed) -> Bool {
  any Segment.copy_shows(tried, _, _) failed _ { tried.summary == listed.segment.summary }
}

// Returns the changes that a segment needs in order to take the place of the chosen ones.
pub fn carried_changes(
  segments: [Listed],
  is_chosen: [Bool],
  ranks: ProofOnly<RankTable>,
  edit is_as_read: reads.Flag,
) -> Changes {
  require segments.size == is_chosen.size
  proved require if is_as_read { hides_older(segments, ranks) }
  claim if is_as_read { old is_as_read }
  claim if succeeds and old is_as_read and lookups_and_copies_agree(ranks) { is_as_read }
  claim if succeeds and is_as_read {
    are_carried(segments, is_chosen, ranks, segments.size, result)
  }

  claim if fails UnusableSource(e) { e.is_among(segments, is_chosen) }
  claim if Segment.copy_shows failed _ { fails UnusableSource(_) }

  var carried = Changes()
  for source, listed in segments {
    invariant Segment.copy_shows never failed
    invariant if old is_as_read and lookups_and_copies_agree(ranks) { is_as_read }
    invariant if is_as_read {
      old is_as_read and are_carried(segments, is_chosen, ranks, source, carried)
    }

    if is_chosen[source] and not listed.replaced.is_full() {
      carry(segments, is_chosen, source, edit carried, ranks, edit is_as_read)
    }
  }

  carried
}

// Whether each id that was looked up or copied had the rank that the table gives.
pub spec fn lookups_and_copies_agree(ranks: RankTable) -> Bool {
  lookups_agree(ranks)
    and every Segment.copy_shows(segment, _, _) returned copied {
      every rank, id in copied.ids { ranks.get((Int(segment.summary.number), id)) == rank }
    }
}

// Adds what's carried over from one segment.
fn carry(
  segments: [Listed],
  is_chosen: [Bool],
  source: Size,
  edit carried: Changes,
  ranks: ProofOnly<RankTable>,
  edit is_as_read: reads.Flag,
) {
  proved require source < segments.size == is_chosen.size and is_chosen[source]
  proved require if is_as_read { segments[source].has_bits(ranks) }
  claim if is_as_read { old is_as_read }
  claim if succeeds and old is_as_read and lookups_and_copies_agree(ranks) { is_as_read }
  claim if succeeds and is_as_read {
    every id: Id {
      carried.mention(id)
        == if is_carried(segments, is_chosen, ranks, source, id) {
          segments[source].mention(ranks, id)
        } else {
          (old carried).mention(id)
        }
    }
  }

  listed = segments[source]
  var copied = listed.segment.copy_shows(listed.replaced, edit carried) catch fault {
    fail UnusableSource { at: source, fault }
  }

  reads.note(
    edit is_as_read,
    proof_only(every rank, id in copied.ids { listed.rank_of(ranks, id) == rank }),
  )
  spec with_shows = carried
  proof if is_as_read {
    prove every id: Id {
      if listed.rank_of(ranks, id) is some(rank) { copied.ids.get(rank) == id }
    }

    prove every id: Id {
      is_current = listed.is_current(ranks, id)
      copied.withdrawn.has(id.bytes) == (is_current and listed.mention(ranks, id) == :withdrawn)
        and carried.mention(id)
          == if is_current and listed.mention(ranks, id) == :listed {
            Mention.listed
          } else {
            (old carried).mention(id)
          }
    }
  }

  // Whether a withdrawal hides a show takes a lookup, so that's asked of them all together.
  spec unsorted = copied.withdrawn
  copied.withdrawn.sort()
  withdrawn = copied.withdrawn.map(id => id[..])
  spec ids = as_ids(withdrawn)
  prove every id: Id { ids.has(id) == unsorted.has(id.bytes) }
  hides = hide_shows(segments, is_chosen, source, withdrawn, ranks, edit is_as_read)
  for done, id in withdrawn {
    invariant every each: Id {
      carried.mention(each)
        == if any at in 0..done { ids[at] == each and hides[at] } {
          Mention.withdrawn
        } else {
          with_shows.mention(each)
        }
    }

    prove ids[done] == Id { bytes: id }
    if hides[done] { carried.add_withdrawal(id) }
  }
}

// Returns, for each of the ids, whether a segment that stays lists it, and is older than `source`.
fn hide_shows(
  segments: [Listed],
  is_chosen: [Bool],
  source: Size,
  ids: [[u8]],
  ranks: ProofOnly<RankTable>,
  edit is_as_read: reads.Flag,
) -> List<Bool> {
  proved require are_sorted(as_ids(ids))
  claim if is_as_read { old is_as_read }
  claim if succeeds and old is_as_read and lookups_agree(ranks) { is_as_read }
  claim if succeeds { result.size == ids.size }
  claim if succeeds and is_as_read {
    every index, id in as_ids(ids) {
      result[index] == is_kept_before(segments, is_chosen, ranks, source, id)
    }
  }

  var hides = List.filled(ids.size, false)
  for at in 0..source {
    invariant if old is_as_read and lookups_agree(ranks) { is_as_read }

    if is_chosen[at] or ids.is_empty() { continue }
    listed = segments[at]
    var index = listed.segment.ids()
    hits = listed.look_up(edit index, ids, ranks, edit is_as_read)
    spec before = hides
    for done, hit in hits {
      invariant every found, is_hiding in hides {
        is_hiding
          == (before[found] or any each in hits[..done] {
            each.index == found and each.rank < listed.segment.summary.shows
          })
      }

      prove hits[..done + 1] == hits[..done] + [hit]
      if hit.rank < listed.segment.summary.shows { hides[hit.index] = true }
    }
  }

  hides
}
