// Decides which segments a merge replaces, and which of their changes it carries over.
import ./segment { Mention, Segment }
import ./shows { Change }

pub data Candidate { waste: Size, size: Size }

// Returns, for each segment, whether it's among the `count` that are merged first. Where waste
// ties, the smaller segment goes first, since it costs less to rewrite.
pub fn choose(candidates: [Candidate], count: Int) -> List<Bool> {
  require count >= 0
  claim result.size == candidates.size
  claim result.count(is_chosen => is_chosen) == min(count, candidates.size)
  claim every i, chosen in candidates {
    every j, other in candidates {
      if result[i] and not result[j] {
        chosen.waste > other.waste or (chosen.waste == other.waste and chosen.size <= other.size)
      }
    }
  }

  var is_chosen = List.filled(candidates.size, false)
  for _ in 0..min(count, candidates.size) { is_chosen[most_urgent(candidates, is_chosen)] = true }
  is_chosen
}

fn most_urgent(candidates: [Candidate], is_chosen: [Bool]) -> Size {
  var best = is_chosen.find(false) else panic("a segment is left to choose")
  for at, candidate in candidates {
    if not is_chosen[at] and candidate.is_more_urgent(candidates[best]) { best = at }
  }

  best
}

fn Candidate.is_more_urgent(self, other: Candidate) -> Bool {
  if @waste != other.waste { @waste > other.waste } else { @size < other.size }
}

// Returns the changes that a segment needs in order to take the place of the chosen ones.
pub fn carried_changes(edit segments: [Segment], is_chosen: [Bool]) -> List<Change> {
  require segments.size == is_chosen.size

  var carried = List<Change>(), mentions = List.filled(segments.size, Mention.absent)
  for source in 0..segments.size {
    if not is_chosen[source] { continue }
    for change in take segments[source].changes() {
      for at in 0..segments.size { mentions[at] = segments[at].mention(change.id()) }
      if carried_from(mentions, is_chosen) == source { carried.push(change) }
    }
  }

  carried
}

// Given what each segment says about one id, oldest first, returns the segment whose change for it
// goes in the merged segment, if any does. The merged segment becomes the newest, so it may only
// take changes that nothing has replaced.
fn carried_from(mentions: [Mention], is_chosen: [Bool]) -> Size? {
  require mentions.size == is_chosen.size

  newest = try mentions.find_last_where(mention => mention != :absent)
  if not is_chosen[newest] { return none }
  if mentions[newest] == :listed { return newest }

  // A withdrawal is needed for as long as it hides a show in a segment that stays.
  for at, mention in mentions {
    if mention == :listed and not is_chosen[at] { return newest }
  }

  none
}

// The segment whose listing of an id is current, if the id has one.
spec fn current_listing(mentions: [Mention]) -> Int? {
  newest = try mentions.find_last_where(mention => mention != :absent)
  if mentions[newest] == :listed { newest } else { none }
}

// The chosen segments are gone, and the merged one follows the rest.
spec fn after_merge(mentions: [Mention], is_chosen: [Bool], source: Int?) -> [Mention] {
  stayed = range_list(0, mentions.size)
    .map(at => if is_chosen.get(at) == true { Mention.absent } else { mentions[at] })
  stayed + [if source is some(at) { mentions.get(at) else :absent } else { :absent }]
}

// A show that was current is still current, as the same listing or a copy of it. An id that had no
// current show doesn't get one.
pub proof fn merging_keeps_what_is_current(mentions: [Mention], is_chosen: [Bool]) {
  require mentions.size == is_chosen.size

  spec source = carried_from(mentions, is_chosen)
  spec merged = after_merge(mentions, is_chosen, source)
  claim match current_listing(mentions) {
    none => current_listing(merged) is none
    some(at) if is_chosen[at] => source == at and current_listing(merged) == mentions.size
    some(at) => current_listing(merged) == at
  }
}
