// Searches segments in the first format. It looks up each show that it reaches in the newer
// segments, so it's the plain version that ../search.tests compares ../search.stet with. The cases
// that both have to pass are there too.
import random
import system { FakeDisk }
import ../model { Model }
import ../search { Outcome }
import ../shows { Ranked, Show, search_key }
import ./sealing { sealed }
import ./segment { Link, Segment, links_at, mention, show_at }

// The segments have to be in the order that they were sealed, oldest first.
pub fn suggest(segments: [Segment], prefix: Str, limit: Int) -> Outcome {
  key = search_key(prefix)
  var walks = segments.map(segment => Walk.start(segment, key))
  var shows = List<Show>(), waste = Map.of(segments, segment => (segment.summary.number, Size(0)))
  while shows.size < limit {
    at = most_promising(edit walks, segments) else break
    show = walks[at].take_best(segments[at])
    if is_replaced(segments[at + 1..], show.id) {
      waste[segments[at].summary.number] += 1
    } else {
      shows.push(show)
    }
  }

  Outcome { shows, waste }
}

// Starts with the newest, so that if batches keep listing the same shows, only its ids are read.
fn is_replaced(newer: [Segment], id: Str) -> Bool {
  for at in reverse 0..newer.size {
    if mention(newer[at], id) != :absent { return true }
  }

  false
}

// Returns which walk has the best show left. The marks say which have the best score, so only those
// have a show read, to settle a tie.
fn most_promising(edit walks: [Walk], segments: [Segment]) -> Size? {
  best_score = try walks.filter_map(walk => walk.best_score()).max()
  var leader: Size? = none
  for at in 0..walks.size {
    if walks[at].best_score() != best_score { continue }
    walks[at].read_best(segments[at])
    if leader is some(other) and walks[other].best_show().outranks(walks[at].best_show()) {
      continue
    }

    leader = at
  }

  leader
}

// A search's progress through one segment. Each matching name that's left is at or below a link in
// the frontier. `best` is the show at the first link's place, once it has been read.
type Walk { frontier: Heap<Link>, best: Ranked? = none }

// Places order a segment's shows by score and then alphabetically. So when many scores tie, a walk
// still opens only the branches that lead to the shows that it takes.
fn is_more_promising(a: Link, b: Link) -> Bool { a.place < b.place }

fn Walk.start(segment: Segment, key: [u8]) -> Walk {
  Walk { frontier: Heap.of(matching_links(segment, key), is_more_promising) }
}

// Returns the links that have all the names starting with `key` at or below them, and no others.
fn matching_links(segment: Segment, key: [u8]) -> List<Link> {
  var links = links_at(segment, segment.summary.names_root), rest = key
  while links.first_where(link => leads_toward(link, rest)) is some(link)
      and link.node is some(node) {
    rest = rest[link.label.size..]
    links = links_at(segment, node)
  }

  links.retain(link => link.label.starts_with(rest))
  links
}

// Returns whether the key goes on past this link, into the node below it.
fn leads_toward(link: Link, key: [u8]) -> Bool {
  link.node is not none and link.label.size < key.size and key.starts_with(link.label)
}

fn Walk.best_score(self) -> Int? { @frontier.peek()?.score }

fn Walk.best_place(self) -> Size? { @frontier.peek()?.place }

fn Walk.read_best(edit self, segment: Segment) {
  if @best is none and @best_place() is some(place) { @best = Ranked(show_at(segment, place)) }
}

fn Walk.best_show(self) -> read Ranked { @best else panic("read_best comes first") }

// Returns the show that `read_best` read, and moves past every one of its names. They all have the
// same place, so they leave the frontier together, and the show can't come up again.
fn Walk.take_best(edit self, segment: Segment) -> Show {
  best = @best.take() else panic("read_best comes first")
  place = @best_place()
  while @best_place() == place {
    link = @frontier.pop(is_more_promising) else break
    node = link.node else continue
    for below in take links_at(segment, node) { @frontier.push(below, is_more_promising) }
  }

  best.show
}

with Fs, Disk, FileInfo, FileControl = FakeDisk.new()

test "suggestions match the model's" (seed: u64) {
  var rng = random.new(seed), segments = List<Segment>(), expected = Model()
  for number in 0..4 {
    batch = model.random_batch(edit rng)
    segments.push(sealed(number, batch))
    expected.apply(batch)
    for prefix in model.prefixes {
      limit = [1, 4, 1000][rng.below(3)]
      expect suggest(segments, prefix, limit).shows == expected.suggest(prefix, limit)
    }
  }
}
