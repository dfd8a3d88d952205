// Decides which segments a merge replaces, and which of their changes it carries over.
import ./legacy/segment { Mention, Segment }
import ./shows { Change }

pub data Candidate { waste: Size, size: Size }

// Returns, for each segment, whether it's among the `count` that are merged first. Where waste
// ties, the smaller segment goes first, since it costs less to rewrite.
pub fn choose(candidates: [Candidate], count: Int) -> List<Bool> {
  require count >= 0
  claim result.size == candidates.size
  claim result.count(is_chosen => is_chosen) == min(count, candidates.size)
  claim every i, chosen in candidates {
    every j, other in candidates {
      if result[i] and not result[j] {
        chosen.waste > other.waste or (chosen.waste == other.waste and chosen.size <= other.size)
      }
    }
  }

  var is_chosen = List.filled(candidates.size, false)
  for _ in 0..min(count, candidates.size) { is_chosen[most_urgent(candidates, is_chosen)] = true }
  is_chosen
}

fn most_urgent(candidates: [Candidate], is_chosen: [Bool]) -> Size {
  var best = is_chosen.find(false) else panic("a segment is left to choose")
  for at, candidate in candidates {
    if not is_chosen[at] and candidate.is_more_urgent(candidates[best]) { best = at }
  }

  best
}

fn Candidate.is_more_urgent(self, other: Candidate) -> Bool {
  if @waste != other.waste { @waste > other.waste } else { @size < other.size }
}

// Returns the changes that a segment needs in order to take the place of the chosen ones.
pub fn carried_changes(edit segments: [Segment], is_chosen: [Bool]) -> List<Change> {
  require segments.size == is_chosen.size

  var carried = List<Change>()
  for source in 0..segments.size {
    if not is_chosen[source] { continue }
    for change in take segments[source].changes() {
      own: Mention = if change is :put(_) { :listed } else { :withdrawn }
      wanted = carried_from(is_chosen, at => {
        if at == source { own } else { segments[at].mention(change.id()) }
      })

      if wanted == source { carried.push(change) }
    }
  }

  carried
}

// Returns the segment whose change for one id goes in the merged segment, if any does. That segment
// becomes the newest, so it may only take changes that nothing has replaced. `mention_in` looks up
// the id in a segment, which is most of a merge's work, so it's called no more than it has to be.
inline fn carried_from<E>(is_chosen: [Bool], mention_in: fn(Size) -> Mention fails E) -> Size?
    fails E {
  for newest in reverse 0..is_chosen.size {
    mention = mention_in(newest)
    if mention == :absent { continue }
    if not is_chosen[newest] { return none }
    if mention == :listed { return newest }

    // A withdrawal is needed for as long as it hides a show in a segment that stays.
    for older in 0..newest {
      if not is_chosen[older] and mention_in(older) == :listed { return newest }
    }

    return none
  }

  none
}

// In what follows, `mentions` has what each segment says about one id, oldest first.

// A claim can't call a lookup that reads files, so this says what `carried_from` returns for any
// answers that its lookups could get.
pub fn carried_given(mentions: [Mention], is_chosen: [Bool]) -> Size? {
  require mentions.size == is_chosen.size
  claim result == source_to_carry(mentions, is_chosen)

  carried_from(is_chosen, at => mentions[at])
}

spec fn newest_mention(mentions: [Mention]) -> Int? {
  mentions.find_last_where(mention => mention != :absent)
}

spec fn source_to_carry(mentions: [Mention], is_chosen: [Bool]) -> Int? {
  newest = try newest_mention(mentions)
  hides_a_show = any at in 0..newest { mentions[at] == :listed and is_chosen.get(at) == false }
  is_needed = mentions[newest] == :listed or hides_a_show
  if is_chosen.get(newest) == true and is_needed { newest } else { none }
}

// The segment whose listing of the id is current, if the id has one.
spec fn current_listing(mentions: [Mention]) -> Int? {
  newest = try newest_mention(mentions)
  if mentions[newest] == :listed { newest } else { none }
}

// The chosen segments are gone, and the merged one follows the rest.
spec fn after_merge(mentions: [Mention], is_chosen: [Bool], source: Int?) -> [Mention] {
  stayed = range_list(0, mentions.size)
    .map(at => if is_chosen.get(at) == true { Mention.absent } else { mentions[at] })
  stayed + [if source is some(at) { mentions.get(at) else :absent } else { :absent }]
}

// A show that was current is still current, as the same listing or a copy of it. An id that had no
// current show doesn't get one.
pub proof fn merging_keeps_what_is_current(mentions: [Mention], is_chosen: [Bool]) {
  require mentions.size == is_chosen.size

  spec source = source_to_carry(mentions, is_chosen)
  spec merged = after_merge(mentions, is_chosen, source)
  claim match current_listing(mentions) {
    none => current_listing(merged) is none
    some(at) if is_chosen[at] => source == at and current_listing(merged) == mentions.size
    some(at) => current_listing(merged) == at
  }
}
