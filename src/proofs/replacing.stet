// Marks are only ever added, so what was hidden stays hidden.
part of replacing

pub proof fn older_stay_hidden(now: [Listed], before: [Listed], ranks: RankTable, ids: [Id]) {
  require hides_older(before, ranks), marks_only(now, before, ranks, ids)
  claim hides_older(now, ranks)
}

proof fn lot_is_marked(
  now: [Listed],
  before: [Listed],
  first: [Listed],
  ranks: RankTable,
  ids: [Id],
  start: Int,
  end: Int,
) {
  require 0 <= start <= end <= ids.size
  require marks_all(before, ranks, ids[..start]), marks_only(before, first, ranks, ids)
  require marks_all(now, ranks, ids[start..end]), marks_only(now, before, ranks, ids[start..end])
  claim marks_all(now, ranks, ids[..end]) and marks_only(now, first, ranks, ids)
}

spec fn not_found(ids: [Id], is_found: [Bool], end: Int) -> [Id] {
  decreases end

  if end <= 0 or end > ids.size { return [] }
  earlier = not_found(ids, is_found, end - 1)
  if is_found.get(end - 1) == true { earlier } else { earlier + [ids[end - 1]] }
}

proof fn not_found_are_kept(ids: [Id], is_found: [Bool], end: Int) {
  spec kept = not_found(ids, is_found, end)

  require 0 <= end <= ids.size

  claim every id in kept {
    any at in 0..end { ids[at] == id }
  }

  claim every at in 0..end { kept.has(ids[at]) or is_found.get(at) == true }
  claim if are_sorted(ids) { are_sorted(kept) }

  decreases end

  if end > 0 { not_found_are_kept(ids, is_found, end - 1) }
}
