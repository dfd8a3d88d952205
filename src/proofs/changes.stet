// Sorting by score, then each tie by key, and then each tie by spelling, sorts by all three.
part of changes

spec fn score_at(bytes: [u8], position: u64) -> Int {
  records.score_of(record_in(bytes, Int(position)))
}

spec fn title_key_at(bytes: [u8], position: u64) -> [u8] {
  records.key_of(records.names_of(record_in(bytes, Int(position)))).lower_ascii()
}

spec fn can_be_ranked(bytes: [u8], positions: [u64], lowest: Int, highest: Int) -> Bool {
  every position in positions {
    lowest <= score_at(bytes, position) <= highest and not title_key_at(bytes, position).has(0)
  }
}

spec fn may_lead_by_spelling(bytes: [u8], a: u64, b: u64) -> Bool {
  (first, second) = (record_in(bytes, Int(a)), record_in(bytes, Int(b)))
  (title, other) =
    (records.text_of(records.names_of(first)), records.text_of(records.names_of(second)))
  if title != other { title < other } else { packed.first_run(first) <= packed.first_run(second) }
}

spec fn may_lead_by_title(bytes: [u8], a: u64, b: u64) -> Bool {
  (key, other) = (title_key_at(bytes, a), title_key_at(bytes, b))
  if key != other { key < other } else { may_lead_by_spelling(bytes, a, b) }
}

spec fn may_lead(bytes: [u8], a: u64, b: u64) -> Bool {
  (score, other) = (score_at(bytes, a), score_at(bytes, b))
  if score != other { score > other } else { may_lead_by_title(bytes, a, b) }
}

spec fn are_by_title(bytes: [u8], positions: [u64], tie: Run) -> Bool {
  every later in 0..positions.size {
    every at in 0..later {
      if tie.has(at) and tie.has(later) {
        may_lead_by_title(bytes, positions[at], positions[later])
      }
    }
  }
}

spec fn is_permuted_within(before: [u64], after: [u64], tie: Run) -> Bool {
  tie.start <= tie.end <= before.size == after.size
    and is_permutation(after[tie.start..tie.end], before[tie.start..tie.end])
    and every at in 0..after.size { tie.has(at) or after[at] == before[at] }
}

proof fn part_is_permuted(before: [u64], after: [u64], tie: Run) {
  require is_permuted_within(before, after, tie)
  claim is_permutation(after, before)

  prove after == before[..tie.start] + after[tie.start..tie.end] + before[tie.end..]
}

proof fn tie_is_rearranged<K: Keys>(keys: K, before: [u64], after: [u64], ties: [Run], index: Int) {
  require 0 <= index < ties.size, sorting.are_apart(ties, before.size)
  require sorting.is_sorted_with(keys_at(keys, before), ties),
    is_permuted_within(before, after, ties[index])
  claim is_permutation(after, before) and keys_at(keys, after) == keys_at(keys, before)
  claim every earlier in ties[..index] {
    every at in 0..after.size {
      if earlier.has(at) { after[at] == before[at] }
    }
  }

  tie = ties[index]
  part_is_permuted(before, after, tie)
  prove every at in tie.start..tie.end {
    keys_at(keys, before)[at] == keys_at(keys, before)[tie.start]
  }

  prove every position in before[tie.start..tie.end] {
    keys.key(position) == keys.key(before[tie.start])
  }

  prove every at in tie.start..tie.end { before[tie.start..tie.end].has(after[at]) }
}

proof fn scores_compare(keys: ByScore, lowest: Int, a: Int, b: Int) {
  require Int.min_value() <= lowest <= a <= keys.highest, lowest <= b <= keys.highest
  require keys.width >= (u64.wrap(keys.highest) -% u64.wrap(lowest)).bit_width()
  claim if a > b {
    sorting.number_key(keys.number(a)) < sorting.number_key(keys.number(b))
  }

  claim if b > a {
    sorting.number_key(keys.number(b)) < sorting.number_key(keys.number(a))
  }

  highest = u64.wrap(keys.highest)
  (range, first, second) =
    (highest -% u64.wrap(lowest), highest -% u64.wrap(a), highest -% u64.wrap(b))
  prove range == keys.highest - lowest and first == keys.highest - a and second == keys.highest - b
  shifts_compare(first, second, range, keys.width)
  shifts_compare(second, first, range, keys.width)
  sorting.numbers_compare(keys.number(a), keys.number(b))
}

proof fn shifts_compare(a: u64, b: u64, range: u64, width: Width) {
  require range.bit_width() <= width
  claim if a < b <= range { a <<% (64 - width) < b <<% (64 - width) } by bits
}
