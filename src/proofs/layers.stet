// A batch and a merge each leave the bits right.
part of layers

proof fn batch_keeps_marks(
  older: [Listed],
  before: [Listed],
  newest: Listed,
  ranks: RankTable,
  ids: [Id],
) {
  require are_marked(before, ranks), newest.has_bits(ranks)
  require replacing.marks_all(older, ranks, ids), replacing.marks_only(older, before, ranks, ids)
  require every id: Id { (newest.rank_of(ranks, id) is not none) == ids.has(id) }
  require every rank: Int { not newest.replaced.is_set(rank) }
  claim are_marked(older + [newest], ranks)

  all = older + [newest]
  replacing.older_stay_hidden(older, before, ranks, ids)
  prove hides_older(all, ranks)
  prove every id in ids { all[older.size].is_current(ranks, id) }
  prove every id: Id {
    every at, listed in before {
      all[at].mention(ranks, id) == listed.mention(ranks, id)
        and (ids.has(id) or all[at].is_current(ranks, id) == listed.is_current(ranks, id))
    }
  }
}
