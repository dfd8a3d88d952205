// Searches segments in the first format. It looks up each show that it reaches in the newer
// segments, so it's the plain version that the tests compare ../search.stet with.
import random
import system { Disk, FakeDisk }
import ../helpers { put }
import ../model { Model }
import ../search { Outcome }
import ../shows { Change, Ranked, Show, search_key }
import ./sealing { sealed }
import ./segment { Link, Segment, links_at, mention, show_at }

// The segments have to be in the order that they were sealed, oldest first.
pub fn suggest(segments: [Segment], prefix: Str, limit: Int) -> Outcome {
  key = search_key(prefix)
  var walks = segments.map(segment => Walk.start(segment, key))
  var shows = List<Show>(), waste = Map.of(segments, segment => (segment.summary.number, Size(0)))
  while shows.size < limit {
    at = most_promising(edit walks, segments) else break
    show = walks[at].take_best(segments[at])
    if is_replaced(segments[at + 1..], show.id) {
      waste[segments[at].summary.number] += 1
    } else {
      shows.push(show)
    }
  }

  Outcome { shows, waste }
}

// Starts with the newest, so that if batches keep listing the same shows, only its ids are read.
fn is_replaced(newer: [Segment], id: Str) -> Bool {
  for at in reverse 0..newer.size {
    if mention(newer[at], id) != :absent { return true }
  }

  false
}

// Returns which walk has the best show left. The marks say which have the best score, so only those
// have a show read, to settle a tie.
fn most_promising(edit walks: [Walk], segments: [Segment]) -> Size? {
  best_score = try walks.filter_map(walk => walk.best_score()).max()
  var leader: Size? = none
  for at in 0..walks.size {
    if walks[at].best_score() != best_score { continue }
    walks[at].read_best(segments[at])
    if leader is some(other) and walks[other].best_show().outranks(walks[at].best_show()) {
      continue
    }

    leader = at
  }

  leader
}

// A search's progress through one segment. Each matching name that's left is at or below a link in
// the frontier. `best` is the show at the first link's place, once it has been read.
type Walk { frontier: Heap<Link>, best: Ranked? = none }

// Places order a segment's shows by score and then alphabetically. So when many scores tie, a walk
// still opens only the branches that lead to the shows that it takes.
fn is_more_promising(a: Link, b: Link) -> Bool { a.place < b.place }

fn Walk.start(segment: Segment, key: [u8]) -> Walk {
  Walk { frontier: Heap.of(matching_links(segment, key), is_more_promising) }
}

// Returns the links that have all the names starting with `key` at or below them, and no others.
fn matching_links(segment: Segment, key: [u8]) -> List<Link> {
  var links = links_at(segment, segment.summary.names_root), rest = key
  while links.first_where(link => leads_toward(link, rest)) is some(link)
      and link.node is some(node) {
    rest = rest[link.label.size..]
    links = links_at(segment, node)
  }

  links.retain(link => link.label.starts_with(rest))
  links
}

// Returns whether the key goes on past this link, into the node below it.
fn leads_toward(link: Link, key: [u8]) -> Bool {
  link.node is not none and link.label.size < key.size and key.starts_with(link.label)
}

fn Walk.best_score(self) -> Int? { @frontier.peek()?.score }

fn Walk.best_place(self) -> Size? { @frontier.peek()?.place }

fn Walk.read_best(edit self, segment: Segment) {
  if @best is none and @best_place() is some(place) { @best = Ranked(show_at(segment, place)) }
}

fn Walk.best_show(self) -> read Ranked { @best else panic("read_best comes first") }

// Returns the show that `read_best` read, and moves past every one of its names. They all have the
// same place, so they leave the frontier together, and the show can't come up again.
fn Walk.take_best(edit self, segment: Segment) -> Show {
  best = @best.take() else panic("read_best comes first")
  place = @best_place()
  while @best_place() == place {
    link = @frontier.pop(is_more_promising) else break
    node = link.node else continue
    for below in take links_at(segment, node) { @frontier.push(below, is_more_promising) }
  }

  best.show
}

with Fs, Disk, FileInfo, FileControl = FakeDisk.new()

fn segments_of(batches: [List<Change>]) -> List<Segment> {
  var segments = List<Segment>()
  for number, batch in batches { segments.push(sealed(number, batch)) }
  segments
}

fn ids(segments: [Segment], prefix: Str, limit: Size = 10) -> Text {
  suggest(segments, prefix, limit).shows.map(show => show.id).join(" ")
}

test "a show appears once, however many of its names match" {
  segments = segments_of([
    [
      put("tng", "Star Trek: The Next Generation", 9, ["Star Trek TNG", "STNG", "star trek tng"]),
      put("sg", "Stargate", 5),
    ],
  ])

  expect ids(segments, "st", 2) == "tng sg"
}

test "a newer segment demotes, renames and withdraws old favorites" {
  segments = segments_of([
    [put("a", "Sa", 90), put("b", "Sb", 80), put("c", "Sc", 70), put("d", "Sd", 5)],
    [put("a", "Sa", 1), :withdraw("b"), put("c", "Renamed", 70)],
  ])

  expect ids(segments, "s") == "d a"
  expect ids(segments, "s", 1) == "d"
  expect ids(segments, "r") == "c"
  expect suggest(segments, "s", 1).waste.values() == [3, 0]
  expect suggest(segments, "r", 1).waste.values() == [0, 0]
}

test "a withdrawn show can come back" {
  segments = segments_of([[put("a", "Alf", 9)], [:withdraw("a")], [put("a", "Alf", 2)]])
  expect suggest(segments, "a", 5).shows.map(show => show.score) == [2]
}

test "ties go by title across segments, whichever name matched" {
  segments = segments_of([
    [put("z", "Zorro", 5, ["Ea"]), put("e1", "Élite", 5)],
    [put("a", "alf", 5, ["Ez"]), put("e2", "Emma", 5)],
  ])

  expect ids(segments, "E") == "a e1 e2 z"
  expect ids(segments, "él") == "e1"
}

test "a search reads a small part of a segment, even if every score ties" {
  segments = segments_of([List.filled_by(5000, n => put("{n}", "Show {n * 7919 % 5000}", 0))])
  reads_before = Disk.read_at.calls.size
  expect suggest(segments, "s", 3).shows.map(show => show.title) == ["Show 0", "Show 1", "Show 10"]
  expect Disk.read_at.calls.size - reads_before <= 20
}

test "suggestions match the model's" (seed: u64) {
  var rng = random.new(seed), segments = List<Segment>(), expected = Model()
  for number in 0..4 {
    batch = model.random_batch(edit rng)
    segments.push(sealed(number, batch))
    expected.apply(batch)
    for prefix in model.prefixes {
      limit = [1, 4, 1000][rng.below(3)]
      expect suggest(segments, prefix, limit).shows == expected.suggest(prefix, limit)
    }
  }
}
