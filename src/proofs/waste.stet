// Why the stale shows that a search has discarded come to its waste.
part of search

spec fn Search.is_cutoff(self, show: Ranked?) -> Bool {
  if @cutoff() is some(last) {
    show is not none and @catalog.show(last) == show
  } else {
    show is none
  }
}

spec fn Search.is_before(self, show: u64, cutoff: Ranked) -> Bool {
  @stored(segment_of(show)).shows.get(u32.wrap(show)) is some(ranked) and ranked.outranks(cutoff)
}

spec fn is_rising(shows: [u64]) -> Bool {
  every later in 0..shows.size {
    every at in 0..later { shows[at] < shows[later] }
  }
}

spec fn is_packed(show: u64, place: Place) -> Bool {
  segment_of(show) == place.segment and u32.wrap(show) == place.mark.rank
}

// Whether these are just the shows that count as waste.
spec fn are_waste(catalog: Catalog, key: [u8], cutoff: Place?, shows: [u64]) -> Bool {
  (every show in shows {
    any place: Place {
      is_packed(show, place) and catalog.is_waste(key, cutoff, place)
    }
  })
    and every place: Place {
      if catalog.is_waste(key, cutoff, place) {
        any show in shows { is_packed(show, place) }
      }
    }
}

// `above` has the stale shows whose scores are above the cutoff's, and `level` those that tie.
proof fn waste_is_found(search: Search, cutoff: Ranked?, above: [u64], level: [u64], shows: [u64]) {
  spec (catalog, key) = (search.catalog, search.key)

  require search.is_finished(), search.is_cutoff(cutoff)
  require every show: u64 {
    above.has(show) == any each in search.stale { each.show == show and is_above(each, cutoff) }
  }

  require every show: u64 {
    level.has(show)
      == any each in search.stale { each.show == show and cutoff?.show.score == each.score }
  }

  require every show: u64 {
    shows.has(show)
      == (above.has(show)
        or (level.has(show) and cutoff is some(last) and search.is_before(show, last)))
  }

  claim are_waste(catalog, key, search.cutoff(), shows)

  prove every each in search.stale {
    is_packed(each.show, each.place())
      and catalog.is_waste(key, search.cutoff(), each.place())
        == (is_above(each, cutoff)
          or (cutoff is some(last)
            and last.show.score == each.score
            and search.is_before(each.show, last)))
  }

  prove every place: Place {
    if catalog.is_waste(key, search.cutoff(), place) { search.was_discarded(place) }
  } by {
    rest_is_past_the_cutoff(search, place)
  }
}

// Counting different shows is the same as counting the ranks that they have.
proof fn ranks_are_counted(shows: [u64], at: Int, is_counted: fn(Int) -> Bool, end: Int) {
  require is_rising(shows), 0 <= end <= 1 << 32, at >= 0
  require every rank in 0..end {
    is_counted(rank) == any show in shows { show == (at << 32) + rank }
  }

  claim shows.count(show => (at << 32) <= show < (at << 32) + end)
    == range_list(0, end).count(is_counted)
  decreases end

  if end > 0 { ranks_are_counted(shows, at, is_counted, end - 1) }
}

proof fn waste_is_counted(catalog: Catalog, key: [u8], cutoff: Place?, shows: [u64], at: Int) {
  require is_rising(shows), are_waste(catalog, key, cutoff, shows), at >= 0
  claim shows.count(show => segment_of(show) == at) == catalog.waste(key, cutoff, at)

  ranks_are_counted(shows, at, rank => catalog.wastes(key, cutoff, at, rank), 1 << 32)
}
