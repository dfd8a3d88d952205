// Works out which changes in the older segments a new batch replaces.
import ./changes { Settled }
import ./ids { Index }
import ./reads
import ./replaced
import ./segment { Segment }
import ./shows { Id, Mention }

part proofs/replacing

// A segment as a writer sees it.
pub type Listed { pub segment: Segment, pub replaced: replaced.Ranks }

// For proofs (see reads.stet), the rank that each id has in each segment, by that segment's number.
pub type RankTable = SpecMap<(Int, Id), Size>

pub spec fn Listed.rank_of(self, ranks: RankTable, id: Id) -> Size? {
  ranks.get((Int(@segment.summary.number), id))
}

pub spec fn Listed.mention(self, ranks: RankTable, id: Id) -> Mention {
  rank = @rank_of(ranks, id) else return :absent
  if rank < @segment.summary.shows { :listed } else { :withdrawn }
}

// Whether it has a change to this id that isn't marked as replaced.
pub spec fn Listed.is_current(self, ranks: RankTable, id: Id) -> Bool {
  @rank_of(ranks, id) is some(rank) and not @replaced.is_set(rank)
}

pub spec fn Listed.has_show(self, ranks: RankTable, id: Id) -> Bool {
  @mention(ranks, id) == :listed and @is_current(ranks, id)
}

// Whether each id has a bit of its own, and the bits have been counted right.
pub spec fn Listed.has_bits(self, ranks: RankTable) -> Bool {
  @replaced.is_counted()
    and @replaced.size == @segment.summary.shows + @segment.summary.withdrawals
    and (every id: Id {
      if @rank_of(ranks, id) is some(rank) { rank < @replaced.size }
    })
    and every a: Id {
      every b: Id {
        if @rank_of(ranks, a) is some(rank) and @rank_of(ranks, b) == rank { a == b }
      }
    }
}

// Whether each change that has a newer one is marked.
pub spec fn hides_older(segments: [Listed], ranks: RankTable) -> Bool {
  (every listed in segments { listed.has_bits(ranks) }) and every id: Id {
    every newer, listed in segments {
      every at in 0..newer {
        if listed.rank_of(ranks, id) is not none { not segments[at].is_current(ranks, id) }
      }
    }
  }
}

// Whether these are the same segments, with no change marked since but those to these ids.
pub spec fn marks_only(now: [Listed], before: [Listed], ranks: RankTable, ids: [Id]) -> Bool {
  now.size == before.size and every at, listed in now { listed.marks_only(before[at], ranks, ids) }
}

pub spec fn Listed.marks_only(self, before: Listed, ranks: RankTable, ids: [Id]) -> Bool {
  @segment.summary == before.segment.summary and @has_bits(ranks) and every id: Id {
    if @is_current(ranks, id) != before.is_current(ranks, id) {
      ids.has(id) and not @is_current(ranks, id)
    }
  }
}

pub spec fn marks_all(segments: [Listed], ranks: RankTable, ids: [Id]) -> Bool {
  every listed in segments {
    every id in ids { not listed.is_current(ranks, id) }
  }
}

pub spec fn as_ids(ids: [[u8]]) -> [Id] { ids.map(bytes => Id { bytes }) }

pub spec fn are_sorted(ids: [Id]) -> Bool {
  every later in 0..ids.size {
    every at in 0..later { ids[at].bytes <= ids[later].bytes }
  }
}

// An id that a segment mentions, by its index among those that were looked up.
pub data Hit { index: Size, rank: Size }

pub spec fn Listed.has_hits(self, ranks: RankTable, ids: [Id], hits: [Hit]) -> Bool {
  (every hit in hits {
    ids.get(hit.index) is some(id) and @rank_of(ranks, id) == hit.rank
  })
    and every index, id in ids {
      if @rank_of(ranks, id) is not none {
        any hit in hits { hit.index == index }
      }
    }
}

// The index is only relied on for ids that are sorted.
pub spec fn lookups_agree(ranks: RankTable) -> Bool {
  every Listed.look_up(listed, _, ids, _, _) returned hits {
    not are_sorted(as_ids(ids)) or listed.has_hits(ranks, as_ids(ids), hits)
  }
}

pub fn Listed.look_up(
  self,
  edit index: Index,
  ids: [[u8]],
  ranks: ProofOnly<RankTable>,
  edit is_as_read: reads.Flag,
) -> List<Hit> {
  claim if is_as_read { old is_as_read }
  claim if succeeds and is_as_read and are_sorted(as_ids(ids)) {
    @has_hits(ranks, as_ids(ids), result)
  }

  var hits = List<Hit>()
  @segment.find_ids(edit index, ids, (at, rank) => hits.push(Hit { index: at, rank }))
  reads.note(
    edit is_as_read,
    proof_only(not are_sorted(as_ids(ids)) or @has_hits(ranks, as_ids(ids), hits)),
  )
  hits
}

// This many ids are looked up at a time, which keeps them in the processor's cache.
const lot_size = 1024

// Marks the newest change to each of the batch's ids. Any older ones are marked already.
pub fn mark_replaced(
  edit older: [Listed],
  batch: Settled,
  ranks: ProofOnly<RankTable>,
  edit is_as_read: reads.Flag,
) {
  proved require if is_as_read { hides_older(older, ranks) and are_sorted(batch.ids()) }
  claim if is_as_read { old is_as_read }
  claim if succeeds and old is_as_read and lookups_agree(ranks) { is_as_read }
  claim if succeeds and is_as_read {
    marks_all(older, ranks, batch.ids()) and marks_only(older, old older, ranks, batch.ids())
  }

  var indexes = List<Index?>()
  for listed in older {
    invariant every at, index in indexes {
      index is not none or older.get(at)?.replaced.is_full() == true
    }

    indexes.push(if listed.replaced.is_full() { none } else { listed.segment.ids() })
  }

  if indexes.all(index => index is none) { return }

  var lot = List<[u8]>(), start = 0
  while start < batch.size() {
    invariant if old is_as_read and lookups_agree(ranks) { is_as_read }
    invariant 0 <= start <= batch.ids().size and (not is_as_read or old is_as_read)
    invariant if is_as_read {
      has_indexes(older, ranks, indexes)
        and marks_all(older, ranks, batch.ids()[..start])
        and marks_only(older, old older, ranks, batch.ids())
    }

    end = min(start + lot_size, batch.size())
    lot.clear()
    for at in start..end {
      invariant as_ids(lot) == batch.ids()[start..at]

      lot.push(batch.id(at).id)
    }

    spec before = older
    proof if is_as_read { older_stay_hidden(older, old older, ranks, batch.ids()) }
    mark_lot(edit older, edit indexes, edit lot, ranks, edit is_as_read)
    proof if is_as_read {
      lot_is_marked(older, before, old older, ranks, batch.ids(), start, end)
    }

    start = end
  }
}

// A segment whose changes have all been replaced needs no index.
spec fn has_indexes(segments: [Listed], ranks: RankTable, indexes: [Index?]) -> Bool {
  indexes.size == segments.size and every at, listed in segments {
    if indexes[at] is none {
      every id: Id { not listed.is_current(ranks, id) }
    }
  }
}

// Starts with the newest segment, and drops each id from the lot once it has been found.
fn mark_lot(
  edit older: [Listed],
  edit indexes: [Index?],
  edit lot: List<[u8]>,
  ranks: ProofOnly<RankTable>,
  edit is_as_read: reads.Flag,
) {
  spec ids = as_ids(old lot)
  proved require if is_as_read {
    hides_older(older, ranks) and has_indexes(older, ranks, indexes) and are_sorted(ids)
  }

  claim if is_as_read { old is_as_read }
  claim if succeeds and old is_as_read and lookups_agree(ranks) { is_as_read }
  claim if succeeds and is_as_read {
    marks_all(older, ranks, ids)
      and marks_only(older, old older, ranks, ids)
      and has_indexes(older, ranks, indexes)
  }

  for at in reverse 0..older.size {
    invariant if old is_as_read and lookups_agree(ranks) { is_as_read }
    invariant not is_as_read or old is_as_read
    invariant if is_as_read {
      marks_only(older, old older, ranks, ids)
        and has_indexes(older, ranks, indexes)
        and are_sorted(as_ids(lot))
        and (every id in as_ids(lot) { ids.has(id) })
        and every other, listed in older {
          every id in ids {
            if listed.is_current(ranks, id) { other < at and as_ids(lot).has(id) }
          }
        }
    }

    spec (before, sought) = (older, as_ids(lot))
    edit index = indexes[at] else continue
    hits = older[at].look_up(edit index, lot, ranks, edit is_as_read)
    if hits.is_empty() { continue }

    older[at].mark(hits, ranks, proof_only(sought))
    remove_found(edit lot, hits)
    proof if is_as_read {
      older_stay_hidden(before, old older, ranks, ids)
      prove every id in sought {
        as_ids(lot).has(id) or before[at].rank_of(ranks, id) is not none
      }
    }
  }
}

fn Listed.mark(edit self, hits: [Hit], ranks: ProofOnly<RankTable>, ids: ProofOnly<List<Id>>) {
  spec is_ready = (old self).has_bits(ranks) and (old self).has_hits(ranks, ids, hits)
  claim if is_ready {
    @marks_only(old self, ranks, ids) and every id in ids { not @is_current(ranks, id) }
  }

  for done, hit in hits {
    invariant every rank: Int {
      @replaced.is_set(rank)
        == ((old @replaced).is_set(rank) or any each in hits[..done] { each.rank == rank })
    }

    @replaced.add(hit.rank)
  }
}

fn remove_found(edit lot: List<[u8]>, hits: [Hit]) {
  spec ids = as_ids(old lot)
  claim every id in as_ids(lot) { ids.has(id) }
  claim every index, id in ids {
    as_ids(lot).has(id) or any hit in hits { hit.index == index }
  }

  claim if are_sorted(ids) { are_sorted(as_ids(lot)) }

  var is_found = [false; lot_size], kept = 0
  for hit in hits {
    invariant every index in 0..lot_size {
      if is_found[index] {
        any each in hits { each.index == index }
      }
    }

    is_found[hit.index] = true
  }

  for at in 0..lot.size {
    invariant 0 <= kept <= at and lot.size == ids.size and as_ids(lot)[at..] == ids[at..]
    invariant as_ids(lot)[..kept] == not_found(ids, is_found, at)

    lot[kept] = lot[at]
    kept += Int(not is_found[at])
  }

  lot.truncate(kept)
  proof not_found_are_kept(ids, is_found, ids.size)
}
