// Why a best-first search finds the best shows.
//
// Each show that matches is accounted for: it's pending, at or below a lead in a frontier, or it's
// below the floor, or it has been suggested or discarded. None that's pending outranks a
// suggestion.
part of search

spec fn Stale.place(self) -> Place {
  Place { segment: segment_of(@show), mark: Mark { score: @score, rank: u32.wrap(@show) } }
}

spec fn Search.stored(self, at: Int) -> Stored {
  @catalog.segments.get(at) else Stored { contents: SpecMap(), names: [], shows: [] }
}

spec fn Search.frontier(self, at: Int) -> [Lead] {
  if @walks.get(at) is some(walk) { walk.frontier.items() } else { [] }
}

spec fn Search.top(self, at: Int) -> Place? {
  Place { segment: try Size.of(at), mark: (try @frontier(at).first()).mark }
}

spec fn Search.is_pending(self, place: Place) -> Bool {
  any lead in @frontier(place.segment) { @stored(place.segment).covers(@key, lead, place.mark) }
}

spec fn Search.was_discarded(self, place: Place) -> Bool {
  any each in @stale { each.place() == place }
}

spec fn Search.is_accounted_for(self, place: Place) -> Bool {
  @is_pending(place)
    or place.mark.score < @floor.score
    or @suggested.has(place)
    or @was_discarded(place)
}

spec fn Search.accounts_for(self, at: Int, branch: Lead?) -> Bool {
  every place: Place {
    if place.segment == at and @stored(at).is_below(@key, branch, place.mark) {
      @is_accounted_for(place)
    }
  }
}

spec fn Search.is_complete(self) -> Bool {
  not @is_as_read or every place: Place {
    if @catalog.matches(@key, place) { @is_accounted_for(place) }
  }
}

spec fn Search.is_exhausted(self) -> Bool {
  every at in 0..@walks.size { @frontier(at).is_empty() }
}

spec fn Search.can_open(self, at: Int, branch: Lead?) -> Bool {
  branch is not some(lead) or (lead.node is not none and @stored(at).is_lead(@key, lead))
}

// Whether nothing below the branch outranks a suggestion.
spec fn Search.comes_next(self, at: Int, branch: Lead?) -> Bool {
  every place: Place {
    if place.segment == at and @stored(at).is_below(@key, branch, place.mark) {
      every earlier in @suggested { not @catalog.outranks(place, earlier) }
    }
  }
}

spec fn Search.may_be_kept(self, at: Int, lead: Lead) -> Bool {
  @stored(at).is_lead(@key, lead)
    and @comes_next(at, lead)
    and (lead.node is not none
      or (Size.of(at) is some(segment)
        and not @catalog.replaced.has(Place { segment, mark: lead.mark })))
}

spec fn Search.has_sound_frontiers(self) -> Bool {
  every at, walk in @walks {
    is_heap(walk.frontier.items(), is_more_promising)
      and (every lead in @frontier(at) { @may_be_kept(at, lead) })
      and (walk.last_tied is not some(tied) or @stored(at).shows.get(tied.rank) == tied.show)
  }
}

spec fn Search.has_sound_suggestions(self) -> Bool {
  (every place in @suggested {
    @catalog.is_candidate(@key, place)
      and @walks.get(place.segment)?.last_suggested is some(last)
      and place.mark.rank <= last
  })
    and (every at, walk in @walks {
      if walk.last_suggested is some(last) {
        any place in @suggested { place.segment == at and place.mark.rank == last }
      }
    })
    and every later in 0..@suggested.size {
      every at in 0..later {
        @suggested[at] != @suggested[later]
          and not @catalog.outranks(@suggested[later], @suggested[at])
      }
    }
}

spec fn Search.is_sound(self) -> Bool {
  @walks.size == @segments.size
    and (not @is_as_read
      or (@catalog.describes(@segments)
        and @has_sound_frontiers()
        and @has_sound_suggestions()
        and (every place in @floor.counted { @catalog.is_candidate(@key, place) })
        and every each in @stale {
          @catalog.matches(@key, each.place()) and @catalog.replaced.has(each.place())
        }))
}

spec fn Search.is_new(self) -> Bool { @is_sound() and @suggested.is_empty() }

// Whether it has only taken in leads since then.
spec fn Search.follows(self, earlier: Search) -> Bool {
  @floor.limit == earlier.floor.limit
    and @floor.score >= earlier.floor.score
    and @walks.size == earlier.walks.size
    and (not @is_as_read
      or (earlier.is_as_read and every place: Place {
        if earlier.is_accounted_for(place) { @is_accounted_for(place) }
      }))
}

spec fn Search.has_tops_of(self, earlier: Search) -> Bool {
  (not @is_as_read or earlier.is_as_read)
    and every at in 0..@walks.size { @top(at) == earlier.top(at) }
}

spec fn Search.has_read_best(self, at: Int) -> Bool {
  @top(at) is not some(place) or @walks.get(at)?.last_tied?.rank == place.mark.rank
}

spec fn Search.is_ahead(self, a: Int, b: Int) -> Bool {
  @top(a) is some(first) and @top(b) is some(second) and @catalog.outranks(first, second)
}

spec fn Search.is_leader(self, at: Int) -> Bool {
  every other in 0..@walks.size { not @is_ahead(other, at) }
}

// Whether this lead was the best of all, and only what it covers is unaccounted for.
spec fn Search.is_taken(self, at: Size, lead: Lead) -> Bool {
  @may_be_kept(at, lead)
    and (every place: Place {
      if @is_pending(place) {
        not @catalog.outranks(place, Place { segment: at, mark: lead.mark })
      }
    })
    and every place: Place {
      if @catalog.matches(@key, place) and not @is_accounted_for(place) {
        place.segment == at and @stored(at).covers(@key, lead, place.mark)
      }
    }
}

proof fn lead_is_a_bound(search: Search, at: Size, lead: Lead) {
  require search.catalog.describes(search.segments), search.stored(at).is_lead(search.key, lead)
  claim every mark: Mark {
    if search.stored(at).covers(search.key, lead, mark) { mark.score <= lead.mark.score }
  }
}

spec fn are_alike(a: Search, b: Search) -> Bool {
  identical(a.catalog, b.catalog) and a.key == b.key
}

proof fn lead_comes_next(start: Search, search: Search, at: Size, branch: Lead?, lead: Lead) {
  require are_alike(start, search),
    start.suggested == search.suggested,
    start.comes_next(at, branch)
  require every mark: Mark {
    if search.stored(at).covers(search.key, lead, mark) {
      search.stored(at).is_below(search.key, branch, mark)
    }
  }

  claim search.comes_next(at, lead)
}

proof fn is_complete_again(taken: Search, search: Search, at: Size, branch: Lead) {
  require are_alike(taken, search), taken.is_taken(at, branch)
  require search.follows(taken), search.accounts_for(at, branch)
  claim search.is_complete()
}

proof fn was_suggested(search: Search, at: Size, name: Lead) {
  require search.is_as_read, search.is_sound(), search.is_taken(at, name), name.node is none
  require search.walks.get(at)?.last_suggested == name.mark.rank
  claim search.is_complete()
}

proof fn is_suggested_once(search: Search, at: Size, name: Lead) {
  spec place = Place { segment: at, mark: name.mark }

  require search.is_as_read, search.is_sound(), search.is_taken(at, name), name.node is none
  require search.walks.get(at)?.last_suggested != name.mark.rank

  claim search.catalog.is_candidate(search.key, place)
  claim every earlier in search.suggested { not search.catalog.outranks(place, earlier) }
  claim every earlier in search.suggested {
    earlier.segment != at or earlier.mark.rank < name.mark.rank
  }
}

proof fn tops_go_by_score(search: Search) {
  require search.is_as_read, search.is_sound()
  claim every a in 0..search.walks.size {
    every b in 0..search.walks.size {
      if search.top(a) is some(first) and search.top(b) is some(second) {
        not search.is_ahead(a, b) or (a != b and first.mark.score >= second.mark.score)
      }
    }
  }
}

proof fn tops_are_ordered(search: Search, a: Int, b: Int, c: Int) {
  require search.is_as_read, search.is_sound(), search.top(b) is not none
  claim not (search.is_ahead(b, c) and search.is_ahead(c, b)) and not search.is_ahead(c, c)
  claim if search.is_ahead(a, c) { search.is_ahead(a, b) or search.is_ahead(b, c) }
}

proof fn leader_is_best(search: Search, at: Size, lead: Lead) {
  spec best = Place { segment: at, mark: lead.mark }

  require search.is_as_read,
    search.is_sound(),
    search.is_leader(at),
    search.frontier(at).first() == lead

  claim every place: Place {
    if search.is_pending(place) { not search.catalog.outranks(place, best) }
  }
}

spec fn Search.is_finished(self) -> Bool {
  @is_as_read
    and @is_sound()
    and @is_complete()
    and (@suggested.size == @floor.limit or (@suggested.size < @floor.limit and @is_exhausted()))
}

proof fn pending_is_past_the_cutoff(search: Search, place: Place) {
  require search.is_finished(), search.is_pending(place)
  claim search.cutoff() is some(last) and not search.catalog.outranks(place, last)
}

// Otherwise the shows that raised the floor would all have been suggested first, and that's too
// many.
proof fn floor_is_past_the_cutoff(search: Search) {
  spec floor = search.floor

  require search.is_finished(), floor.score != Int.min_value()

  claim search.cutoff() is some(last) and last.mark.score >= floor.score

  if search.cutoff() is not some(last) or last.mark.score < floor.score {
    raisers = floor.counted.filter(place => place.mark.score >= floor.score)
    earlier = search.suggested.first_items(floor.limit - 1)
    prove every place in raisers { earlier.has(place) } by {
      if search.is_pending(place) { pending_is_past_the_cutoff(search, place) }
    }

    pigeonhole(raisers, place => place, earlier)
  }
}

// What's neither suggested nor discarded in the end doesn't outrank the last suggestion.
proof fn rest_is_past_the_cutoff(search: Search, place: Place) {
  require search.is_finished(), search.catalog.matches(search.key, place)
  require not search.suggested.has(place), not search.was_discarded(place)
  claim search.cutoff() is some(last) and not search.catalog.outranks(place, last)

  // It's either still pending, or below the floor.
  if search.is_pending(place) {
    pending_is_past_the_cutoff(search, place)
  } else {
    floor_is_past_the_cutoff(search)
  }
}

proof fn candidates_never_tie(search: Search, a: Place, b: Place) {
  spec catalog = search.catalog

  require catalog.describes(search.segments), a != b
  require catalog.is_candidate(search.key, a), catalog.is_candidate(search.key, b)

  claim not catalog.are_one_show(a, b) and (catalog.outranks(a, b) or catalog.outranks(b, a))
}

proof fn best_are_found(search: Search) {
  spec (catalog, suggested) = (search.catalog, search.suggested)

  require search.is_finished()

  claim catalog.are_the_best(search.key, search.floor.limit, suggested)

  prove every later in 0..suggested.size {
    every at in 0..later {
      catalog.outranks(suggested[at], suggested[later])
        and not catalog.are_one_show(suggested[at], suggested[later])
    }
  } by {
    candidates_never_tie(search, suggested[at], suggested[later])
  }

  prove every place: Place {
    if catalog.is_candidate(search.key, place) and not suggested.has(place) {
      search.cutoff() is some(last) and catalog.outranks(last, place)
    }
  } by {
    rest_is_past_the_cutoff(search, place)
  }
}
