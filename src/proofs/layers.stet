// A batch and a merge each leave the bits right.
part of layers

proof fn batch_keeps_marks(
  older: [Listed],
  before: [Listed],
  newest: Listed,
  ranks: RankTable,
  ids: [Id],
) {
  require are_marked(before, ranks), newest.has_bits(ranks)
  require replacing.marks_all(older, ranks, ids), replacing.marks_only(older, before, ranks, ids)
  require every id: Id { (newest.rank_of(ranks, id) is not none) == ids.has(id) }
  require every rank: Int { not newest.replaced.is_set(rank) }
  claim are_marked(older + [newest], ranks)

  all = older + [newest]
  replacing.older_stay_hidden(older, before, ranks, ids)
  prove every id: Id {
    every at, listed in before {
      all[at].mention(ranks, id) == listed.mention(ranks, id)
        and (ids.has(id) or all[at].is_current(ranks, id) == listed.is_current(ranks, id))
    }
  }
}

// Whether `left` has the segments before `end` that aren't chosen. `places` says where each was.
spec fn are_left(
  left: [Listed],
  places: [Int],
  before: [Listed],
  is_chosen: [Bool],
  end: Int,
) -> Bool {
  left.size == places.size
    and (every index, at in places {
      0 <= at < min(end, before.size)
        and is_chosen.get(at) == false
        and identical(left[index], before[at])
    })
    and (every later in 0..places.size {
      every index in 0..later { places[index] < places[later] }
    })
    and every at in 0..end { is_chosen.get(at) == true or places.has(at) }
}

proof fn merge_keeps_marks(
  before: [Listed],
  is_chosen: [Bool],
  left: [Listed],
  places: [Int],
  newest: Listed,
  ranks: RankTable,
  carried: Changes,
) {
  spec after = left + [newest]

  require are_marked(before, ranks), is_chosen.size == before.size
  require are_left(left, places, before, is_chosen, before.size)
  require merging.are_carried(before, is_chosen, ranks, before.size, carried)
  require newest.has_bits(ranks), every id: Id { newest.mention(ranks, id) == carried.mention(id) }
  require every rank: Int { not newest.replaced.is_set(rank) }

  claim are_marked(after, ranks)
  claim every id: Id { keeps_show(before, is_chosen, after, ranks, id) }

  // What's carried over was the id's only current change, so all that's left of that id is marked.
  prove every id: Id {
    every at in places {
      if newest.rank_of(ranks, id) is not none { not before[at].is_current(ranks, id) }
    }
  }

  prove hides_older(after, ranks)

  // A show that stays has a current change, itself or a newer one, that stays too or is carried
  // over.
  prove every id: Id {
    every index, at in places {
      every source in at..before.size {
        if before[at].mention(ranks, id) == :listed and before[source].is_current(ranks, id) {
          any later in index..after.size { after[later].is_current(ranks, id) }
        }
      }
    }
  }

  prove every id: Id {
    if newest.mention(ranks, id) == :listed { after[left.size].is_current(ranks, id) }
  }
}
