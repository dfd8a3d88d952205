// Decides which segments a merge replaces, and which of their changes it carries over.
import ./changes { Changes }
import ./replacing { Listed }
import ./shows { Mention }

pub data Candidate { waste: Size, size: Size }

// Returns, for each segment, whether it's among the `count` that are merged first. Where waste
// ties, the smaller segment goes first, since it costs less to rewrite.
pub fn choose(candidates: [Candidate], count: Int) -> List<Bool> {
  require count >= 0
  claim result.size == candidates.size
  claim result.count(is_chosen => is_chosen) == min(count, candidates.size)
  claim every i, chosen in candidates {
    every j, other in candidates {
      if result[i] and not result[j] {
        chosen.waste > other.waste or (chosen.waste == other.waste and chosen.size <= other.size)
      }
    }
  }

  var is_chosen = List.filled(candidates.size, false)
  for _ in 0..min(count, candidates.size) { is_chosen[most_urgent(candidates, is_chosen)] = true }
  is_chosen
}

fn most_urgent(candidates: [Candidate], is_chosen: [Bool]) -> Size {
  var best = is_chosen.find(false) else panic("a segment is left to choose")
  for at, candidate in candidates {
    if not is_chosen[at] and candidate.is_more_urgent(candidates[best]) { best = at }
  }

  best
}

fn Candidate.is_more_urgent(self, other: Candidate) -> Bool {
  if @waste != other.waste { @waste > other.waste } else { @size < other.size }
}

// Returns the changes that a segment needs in order to take the place of the chosen ones.
pub fn carried_changes(segments: [Listed], is_chosen: [Bool]) -> Changes {
  require segments.size == is_chosen.size

  var carried = Changes()
  for source, listed in segments {
    if not is_chosen[source] or listed.replaced.is_full() { continue }

    // Whether a withdrawal hides a show takes a lookup, so that's asked of them all together.
    var withdrawn = List<List<u8>>()
    listed.segment.copy_records(edit carried, (rank, id) => {
      own: Mention = if rank < listed.segment.summary.shows { :listed } else { :withdrawn }
      is_replaced = listed.replaced.has(rank)
      if is_carried(own, is_replaced, hides_a_show: false) { return true }
      if is_carried(own, is_replaced, hides_a_show: true) { withdrawn.push(id) }
      false
    })

    withdrawn.sort()
    for at, hides in hide_shows(segments[..source], is_chosen, withdrawn.map(id => id[..])) {
      if hides { carried.add_withdrawal(withdrawn[at]) }
    }
  }

  carried
}

// Returns, for each of the sorted ids, whether an older segment that stays lists it.
fn hide_shows(older: [Listed], is_chosen: [Bool], ids: [[u8]]) -> List<Bool> {
  var hides = List.filled(ids.size, false)
  for at, listed in older {
    if is_chosen[at] or ids.is_empty() { continue }
    var index = listed.segment.ids()
    listed.segment.find_ids(edit index, ids, (found, rank) => {
      if rank < listed.segment.summary.shows { hides[found] = true }
    })
  }

  hides
}

// Returns whether a chosen segment's change goes in the merged segment. That segment becomes the
// newest, so it may only take changes that nothing has replaced. A withdrawal is needed for as long
// as it hides a show in a segment that stays.
fn is_carried(own: Mention, is_replaced: Bool, hides_a_show: Bool) -> Bool {
  not is_replaced and (own == :listed or (own == :withdrawn and hides_a_show))
}

// In what follows, `mentions` has what each segment says about one id, oldest first.

// A claim can't read files, so this returns the segment whose change `is_carried` picks, given the
// right answers to its questions.
pub fn carried_given(mentions: [Mention], is_chosen: [Bool]) -> Size? {
  require mentions.size == is_chosen.size
  claim result == source_to_carry(mentions, is_chosen)

  for source in 0..mentions.size {
    if is_carried_given(mentions, is_chosen, source) { return source }
  }

  none
}

fn is_carried_given(mentions: [Mention], is_chosen: [Bool], source: Size) -> Bool {
  require source < mentions.size == is_chosen.size
  claim result == (source_to_carry(mentions, is_chosen) == source)

  var is_replaced = false, hides_a_show = false
  for at, mention in mentions {
    invariant hides_a_show
      == any older in 0..min(source, at) { mentions[older] == :listed and not is_chosen[older] }

    if at > source and mention != :absent { is_replaced = true }
    if at < source and mention == :listed and not is_chosen[at] { hides_a_show = true }
  }

  is_chosen[source] and is_carried(mentions[source], is_replaced, hides_a_show)
}

spec fn newest_mention(mentions: [Mention]) -> Int? {
  mentions.find_last_where(mention => mention != :absent)
}

spec fn source_to_carry(mentions: [Mention], is_chosen: [Bool]) -> Int? {
  newest = try newest_mention(mentions)
  hides_a_show = any at in 0..newest { mentions[at] == :listed and is_chosen.get(at) == false }
  is_needed = mentions[newest] == :listed or hides_a_show
  if is_chosen.get(newest) == true and is_needed { newest } else { none }
}

// The segment whose listing of the id is current, if the id has one.
spec fn current_listing(mentions: [Mention]) -> Int? {
  newest = try newest_mention(mentions)
  if mentions[newest] == :listed { newest } else { none }
}

// The chosen segments are gone, and the merged one follows the rest.
spec fn after_merge(mentions: [Mention], is_chosen: [Bool], source: Int?) -> [Mention] {
  stayed = range_list(0, mentions.size)
    .map(at => if is_chosen.get(at) == true { Mention.absent } else { mentions[at] })
  stayed + [if source is some(at) { mentions.get(at) else :absent } else { :absent }]
}

// A show that was current is still current, as the same listing or a copy of it. An id that had no
// current show doesn't get one.
pub proof fn merging_keeps_what_is_current(mentions: [Mention], is_chosen: [Bool]) {
  require mentions.size == is_chosen.size

  spec source = source_to_carry(mentions, is_chosen)
  spec merged = after_merge(mentions, is_chosen, source)
  claim match current_listing(mentions) {
    none => current_listing(merged) is none
    some(at) if is_chosen[at] => source == at and current_listing(merged) == mentions.size
    some(at) => current_listing(merged) == at
  }
}
