// The score below which a search can stop looking, since it has seen enough shows that are better.
import ./items { Mark }

// A show in one of the segments that are being searched.
pub data Place { segment: Size, mark: Mark }

type Limit = Int where it >= 1

// It keeps the best scores of different shows. Once there are as many as the limit, nothing with a
// lower score than all of them can be suggested.
pub type Floor {
  pub readonly limit: Limit,
  pub readonly score: Int = Int.min_value(),
  best_scores: Heap<Int> = Heap(),
  last_ranks: List<Int>,  // By segment, the rank that counted last, or -1.
  pub readonly counted: ProofOnly<List<Place>> = proof_only([]),
}
  // No show counts twice, and the floor is never above the scores of `limit` that have counted.
  claim @counted.all_distinct(place => place)
  claim @score == Int.min_value() or count_from(@counted, @score) >= @limit
  claim every place in @counted {
    @last_ranks.get(place.segment) is some(last) and place.mark.rank <= last
  }
  claim is_heap(@best_scores.items(), is_lower) and @best_scores.size <= @limit
  claim every best in @best_scores.items() { best >= @score }
  claim every lowest: Int {
    @best_scores.items().count(best => best >= lowest) <= count_from(@counted, lowest)
  }

pub spec fn count_from(places: [Place], lowest: Int) -> Int {
  places.count(place => place.mark.score >= lowest)
}

fn is_lower(a: Int, b: Int) -> Bool { a < b }

pub fn Floor.new(limit: Int, segments: Size) -> Floor {
  require limit >= 1
  claim result.limit == limit and result.counted.is_empty()

  Floor { limit, last_ranks: List.filled(segments, -1) }
}

// Notes a current show that matches.
pub inline fn Floor.note(edit self, place: Place) {
  proved require place.mark.score >= @score
  claim @score >= old @score and @limit == old @limit
  claim @counted == old @counted or @counted == old @counted + [place]

  // A show mustn't count twice, and one with a later rank than any so far can't have counted.
  if place.mark.rank <= @last_ranks[place.segment] { return }

  @last_ranks[place.segment] = place.mark.rank
  @counted = proof_only(@counted + [place])
  @best_scores.push(place.mark.score, is_lower)
  if @best_scores.size > @limit { @best_scores.pop(is_lower) }
  if @best_scores.size == @limit and @best_scores.peek() is some(lowest) {
    proof heap_root_is_minimum(@best_scores.items(), is_lower)
    prove @best_scores.items().count(best => best >= lowest) == @limit
    @score = lowest
  }
}
