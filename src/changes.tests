import random
import ./helpers { packed_changes, put }
import ./model
import ./shows { Ranked, Show }

fn shows_of(edit settled: Settled) -> List<Show> {
  var shows = List<Show>()
  for rank in 0..settled.size() {
    var at = 0
    show = records.read_show(settled.visit(rank, (_, _, _) => {}), edit at) else continue
    shows.push(show)
  }

  shows
}

// Compares with a plain sort, by the ranking that a search uses between segments.
fn expect_settles(changes: [Change]) {
  last = Map.of(changes, change => (copy change.id(), change))
  var ranked = last.filter_map((_, change) => {
    if change is :put(show) { Ranked(show) } else { none }
  })

  ranked.sort_with((a, b) => a.outranks(b))
  var settled = packed_changes(changes).settle()
  shows = shows_of(edit settled)
  expect shows == ranked.map(each => each.show)
  expect settled.size() == last.size and settled.withdrawals == last.size - ranked.size

  var ranks = Set<u32>()
  for index, id in last.keys().sorted() {
    found = settled.id(index)
    expect found.id == id.bytes and found.rank < last.size and ranks.add(found.rank)
    expect last[id] == if shows.get(found.rank) is some(show) { :put(show) } else { :withdraw(id) }
  }
}

test "each id's last change is kept, with the best show first" (seed: u64) {
  var rng = random.new(seed)
  expect_settles(model.random_batch(edit rng))
}

test "any scores are ranked" (scores: List<Int>) {
  expect_settles(List.filled_by(scores.size, n => put("{n}", "Show {n % 3}", scores[n])))
}

test "scores can be as far apart as they like, or differ in the last bit" {
  scores = [0, Int.max_value() - 1, Int.min_value(), -1, Int.max_value(), Int.min_value() + 1, 1]
  expect_settles(List.filled_by(scores.size, n => put("{n}", "Show", scores[n])))
}

test "ties go by key, spelling and id, however long a start they share" {
  stem = each("", "The ", "Ä".repeat(100))
  endings = ["b", "É", "e", "E", "e\u{301}", "\u{301}", "Ω", "ea", "[", "e"]
  expect_settles(List.filled_by(40, n => put("{stem}{n * 7 % 40}", stem + endings[n % 10], 5)))
}

test "there can be no changes" { expect_settles([]) }

test "a name's key can be of any length" {
  expect_settles(List.filled_by(140, n => put("{n}", "é".repeat(140 - n), 5, ["Ω".repeat(n + 1)])))
}
