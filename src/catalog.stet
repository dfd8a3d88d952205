// What a store holds, and what a search of it has to return. Only claims use this.
import ./floor { Place }
import ./segment { Segment, Stored }
import ./shows { Ranked }

// `replaced` has the shows whose bits are set.
pub spec data Catalog { segments: List<Stored>, replaced: SpecSet<Place> }

pub spec fn Catalog.show(self, place: Place) -> Ranked? {
  (try @segments.get(place.segment)).shows.get(place.mark.rank)
}

pub spec fn Catalog.outranks(self, a: Place, b: Place) -> Bool {
  @show(a) is some(first) and @show(b) is some(second) and first.outranks(second)
}

pub spec fn Catalog.are_one_show(self, a: Place, b: Place) -> Bool {
  @show(a) is some(first) and @show(b) is some(second) and first.show.id == second.show.id
}

pub spec fn Catalog.matches(self, key: [u8], place: Place) -> Bool {
  @segments.get(place.segment) is some(stored) and stored.matches(key, place.mark)
}

pub spec fn Catalog.is_candidate(self, key: [u8], place: Place) -> Bool {
  @matches(key, place) and not @replaced.has(place)
}

// Whether these segments were sealed as the catalog says, and no id has two current shows.
pub spec fn Catalog.describes(self, segments: [Segment]) -> Bool {
  @segments.size == segments.size
    and (every at, segment in segments { segment.is_sealed_as(@segments[at]) })
    and @has_one_show_per_id()
}

pub spec fn Catalog.has_one_show_per_id(self) -> Bool {
  every a: Place {
    every b: Place {
      if @is_candidate([], a) and @is_candidate([], b) and @are_one_show(a, b) { a == b }
    }
  }
}

// Rules 1 to 3 of NOTES.md.
pub spec fn Catalog.are_the_best(self, key: [u8], limit: Int, suggested: [Place]) -> Bool {
  suggested.size <= limit
    and (every place in suggested { @is_candidate(key, place) })
    and (every later in 0..suggested.size {
      every at in 0..later {
        @outranks(suggested[at], suggested[later])
          and not @are_one_show(suggested[at], suggested[later])
      }
    })
    and every place: Place {
      if @is_candidate(key, place) and not suggested.has(place) {
        suggested.size == limit and every better in suggested { @outranks(better, place) }
      }
    }
}

// How many replaced shows of a segment a search has to get past, if it ends at `cutoff`, or else
// runs out of shows.
pub spec fn Catalog.waste(self, key: [u8], cutoff: Place?, segment: Int) -> Int {
  range_list(0, 1 << 32).count(rank => @wastes(key, cutoff, segment, rank))
}

pub spec fn Catalog.wastes(self, key: [u8], cutoff: Place?, segment: Int, rank: Int) -> Bool {
  any place: Place {
    place.segment == segment and place.mark.rank == rank and @is_waste(key, cutoff, place)
  }
}

pub spec fn Catalog.is_waste(self, key: [u8], cutoff: Place?, place: Place) -> Bool {
  @matches(key, place)
    and @replaced.has(place)
    and (cutoff is not some(last) or @outranks(place, last))
}
