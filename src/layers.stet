// A store's segments as a writer changes them. Whatever it does, the bits stay right.
import io
import ./blocks { Window }
import ./changes { Changes, Settled }
import ./manifest
import ./merging
import ./reads
import ./replaced
import ./replacing { Listed, RankTable, are_sorted, hides_older }
import ./segment { Segment, Summary }
import ./shows { Id }

part proofs/layers

// The oldest segment is first. For `ranks` and `is_as_read`, see reads.stet.
pub type Layers {
  pub readonly listed: List<Listed>,
  ranks: ProofOnly<RankTable>,
  is_as_read: reads.Flag,
}
  claim if @is_as_read { are_marked(@listed, @ranks) }

// Whether a show is marked just when a newer change has replaced it. A withdrawal may also be
// marked because of one that a merge has since dropped, but then there's no show left for it to
// hide.
pub spec fn are_marked(segments: [Listed], ranks: RankTable) -> Bool {
  hides_older(segments, ranks) and every id: Id {
    every at, listed in segments {
      if listed.mention(ranks, id) == :listed {
        any newest in at..segments.size { segments[newest].is_current(ranks, id) }
      }
    }
  }
}

fn no_table() -> ProofOnly<RankTable> { proof_only(SpecMap()) }

pub fn Layers.new(ranks: ProofOnly<RankTable> = no_table()) -> Layers {
  claim result.listed.is_empty() and result.is_as_read

  Layers { listed: [], ranks, is_as_read: proof_only(true) }
}

// Opens the segments that a manifest lists, with the bits that the last writer saved.
pub fn Layers.open(
  folder: io.Folder,
  opened: manifest.Opened,
  edit window: Window,
  ranks: ProofOnly<RankTable> = no_table(),
) -> Layers {
  claim if succeeds {
    identical(result.ranks, ranks) and result.is_as_read == are_marked(result.listed, ranks)
  }

  var listed = List<Listed>()
  for at, saved in opened.bits() {
    listed.push(Listed {
      segment: Segment.open_any_size(folder, opened.manifest.segments[at]),
      replaced: replaced.Ranks.read(opened.file, edit window, saved),
    })
  }

  Layers { listed, ranks, is_as_read: proof_only(are_marked(listed, ranks)) }
}

pub fn Layers.next_number(self) -> Size { (@listed.last()?.segment.summary.number else 0) + 1 }

pub fn Layers.newest(self) -> Summary { @listed[@listed.size - 1].segment.summary }

// Saves a batch as the newest segment, and marks what it replaces.
pub fn Layers.with_batch(
  take self,
  folder: io.Folder,
  number: Size,
  take batch: Settled,
  is_converted: Bool,
) -> Layers {
  claim if succeeds { is_newest_saved(result.summaries()) }

  claim if succeeds { result.summaries() == @summaries() + [result.newest()] }

  // Only a batch that isn't sorted, or a file that disagrees with the table, clears the flag.
  claim if succeeds
      and @is_as_read
      and are_sorted(batch.ids())
      and replacing.lookups_agree(@ranks)
      and result.listed.last() is some(newest)
      and newest.has_bits(@ranks)
      and (every id: Id {
        (newest.rank_of(@ranks, id) is not none) == batch.ids().has(id)
      }) {
    result.is_as_read
  }

  spec (before, ids) = (@listed, batch.ids())
  Layers { listed: older, ranks, is_as_read: was_as_read } = take self
  var listed = older, is_as_read: reads.Flag = copy was_as_read
  reads.note(edit is_as_read, proof_only(are_sorted(ids)))
  replacing.mark_replaced(edit listed, batch, ranks, edit is_as_read)
  newest = save(folder, number, batch, is_converted)

  // The new file has to hold what it was given.
  spec has_batch = every id: Id { (newest.rank_of(ranks, id) is not none) == ids.has(id) }
  reads.note(edit is_as_read, proof_only(newest.has_bits(ranks) and has_batch))

  proof if is_as_read { batch_keeps_marks(listed, before, newest, ranks, ids) }
  listed.push(newest)
  Layers { listed, ranks, is_as_read }
}

pub spec fn Layers.summaries(self) -> [Summary] { @listed.map(listed => listed.segment.summary) }

// Whether this segment's file is one of those that have been saved.
pub spec fn is_saved(summary: Summary) -> Bool {
  any segment.save(_, _, _, _) returned saved {
    saved.number == summary.number and saved.size == summary.size
  }
}

pub spec fn is_newest_saved(summaries: [Summary]) -> Bool {
  summaries.last() is some(newest) and is_saved(newest)
}

fn save(folder: io.Folder, number: Size, take changes: Settled, is_converted: Bool) -> Listed {
  claim if succeeds { is_saved(result.segment.summary) }
  claim if succeeds {
    every rank: Int { not result.replaced.is_set(rank) }
  }

  saved = segment.save(folder, segment.file_name(number, is_converted), number, changes)
  Listed {
    segment: Segment.open(folder, Summary { ..saved, is_converted }),
    replaced: replaced.Ranks.none_of(saved.ranks()),
  }
}

// Saves what's still needed from the chosen segments as the newest one, which takes their place.
pub fn Layers.merge(edit self, folder: io.Folder, is_chosen: [Bool]) {
  require is_chosen.size == @listed.size
  claim if succeeds { is_newest_saved(@summaries()) }

  // If it fails, other segments can be tried as if these never had been.
  claim if fails { identical(self, old self) }
  claim if fails merging.UnusableSource(e) { e.is_among(old @listed, is_chosen) }

  // Whatever keeps a chosen segment from being copied, the caller learns which one it was.
  claim if Segment.copy_shows failed _ { fails merging.UnusableSource(_) }

  // A show that was current still is, where it was or else in the new segment, and no other is.
  claim if succeeds and @is_as_read {
    old @is_as_read and every id: Id { keeps_show(old @listed, is_chosen, @listed, old @ranks, id) }
  }

  // Only a file that disagrees with the table clears the flag.
  claim if succeeds
      and old @is_as_read
      and merging.lookups_and_copies_agree(old @ranks)
      and @listed.last() is some(newest)
      and newest.has_bits(old @ranks)
      and (every merging.carried_changes returned given {
        every id: Id { newest.mention(old @ranks, id) == given.mention(id) }
      }) {
    @is_as_read
  }

  spec before = @listed

  // The reads are noted in a copy, so that a failure leaves even the flag as it was.
  var is_as_read: reads.Flag = copy @is_as_read
  carried = merging.carried_changes(@listed, is_chosen, @ranks, edit is_as_read)
  spec given = carried
  newest = save(folder, @next_number(), carried.settle(), is_converted: false)

  // The new file has to hold what it was given.
  spec has_carried = every id: Id { newest.mention(@ranks, id) == given.mention(id) }
  reads.note(edit @is_as_read, proof_only(is_as_read and newest.has_bits(@ranks) and has_carried))

  all = replace(edit @listed, [])
  var listed = List<Listed>()
  spec var places = List<Int>()
  for at, each in take all {
    if is_chosen[at] { continue }
    listed.push(each)
    spec places = places + [at]
  }

  proof if @is_as_read {
    merge_keeps_marks(before, is_chosen, listed, places, newest, @ranks, given)
  }

  listed.push(newest)
  @listed = listed
}

spec fn keeps_show(
  before: [Listed],
  is_chosen: [Bool],
  after: [Listed],
  ranks: RankTable,
  id: Id,
) -> Bool {
  (every at, listed in before {
    if listed.has_show(ranks, id) {
      if is_chosen.get(at) == true {
        after.last() is some(newest) and newest.has_show(ranks, id)
      } else {
        any stayed in after { identical(stayed, listed) }
      }
    }
  })
    and every listed in after {
      if listed.has_show(ranks, id) {
        any source in before { source.has_show(ranks, id) }
      }
    }
}
