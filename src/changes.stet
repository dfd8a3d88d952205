// The changes that will go in one segment, packed in a single buffer, and put in order there.
import crc
import ./packed
import ./records { Head, Name }
import ./shows { Change, Id, Mention, Ranked, Show }
import ./sorting { Keys, Piece, Run, Span, keys_at, lookahead }

part proofs/changes

// Each record comes after a slot of four bytes, which ends up holding its rank. A change is known
// by its slot's position.
const slot_size = 4
const overridden: u32 = 1  // In a slot, until ranks are given: a later change has the same id.

// No text in a change may have a zero byte.
pub type Changes {
  bytes: List<u8> = [],
  shows: List<u64> = [],
  withdrawals: List<u64> = [],
  lowest_score: Int = Int.max_value(),
  highest_score: Int = Int.min_value(),
  last_mentions: ProofOnly<SpecMap<Id, Mention>> = proof_only(SpecMap()),
}
  claim are_within(@shows, @bytes) and are_within(@withdrawals, @bytes)

spec fn are_within(positions: [u64], bytes: [u8]) -> Bool {
  every position in positions { position < bytes.size }
}

// Code can't compare the field that's only for proofs.
pub Changes is Equal {
  fn equals(self, other: Changes) -> Bool {
    (@bytes, @shows, @withdrawals, @lowest_score, @highest_score)
      == (other.bytes, other.shows, other.withdrawals, other.lowest_score, other.highest_score)
  }
}

// What the last change that was added for this id says about it.
pub spec fn Changes.mention(self, id: Id) -> Mention { @last_mentions.get(id) else :absent }

// Whether a change has been added for this id, and for no other.
pub spec fn Changes.has_gained(self, before: Changes, id: Id, mention: Mention) -> Bool {
  every each: Id {
    @mention(each) == if each == id { mention } else { before.mention(each) }
  }
}

pub fn Changes.new() -> Changes {
  claim every id: Id { result.mention(id) == :absent }

  Changes {}
}

// Begins a change, whose names have to be added next. Its id is the first `id_size` bytes of
// `source`.
pub inline fn Changes.add_head(
  edit self,
  source: [u8],
  id_size: Size,
  score: Int,
  name_count: Size,
) {
  if name_count == 0 {
    @withdrawals.push(u64(@bytes.size))
  } else {
    @shows.push(u64(@bytes.size))
    (@lowest_score, @highest_score) = (min(@lowest_score, score), max(@highest_score, score))
  }

  @bytes.put_le32(0)
  records.put_head(edit @bytes, source, id_size, score, name_count)
  spec mention = if name_count == 0 { Mention.withdrawn } else { Mention.listed }
  @last_mentions = proof_only(@last_mentions.with_entry(Id { bytes: source[..id_size] }, mention))
}

// The name is the first `size` bytes of `source`.
pub inline fn Changes.add_ascii_name(edit self, source: [u8], size: Size) {
  records.put_ascii_name(edit @bytes, source, size)
}

pub fn Changes.add_name(edit self, name: Str) { records.put_name(edit @bytes, name) }

pub fn Changes.add_withdrawal(edit self, id: [u8]) {
  claim @has_gained(old self, Id { bytes: id }, :withdrawn)

  @add_head(id, id.size, 0, 0)
}

pub fn Changes.add(edit self, change: Change) {
  :put(show) = change else return @add_withdrawal(change.id())
  @add_head(show.id, show.id.size, show.score, 1 + show.alternates.size)
  @add_name(show.title)
  for name in show.alternates { @add_name(name) }
}

// Adds a segment's record of a show, with its keys made afresh. Returns false if it's malformed.
pub inline fn Changes.add_record(edit self, block: [u8], edit at: Int) -> Bool {
  claim if result {
    0 <= old at <= block.size
      and @has_gained(old self, Id { bytes: packed.first_run(block[old at..]) }, :listed)
  }

  head = records.read_head(block, edit at) else return false
  if head.name_count == 0 { return false }
  @add_head(block[head.id_start..], head.id.size, head.score, head.name_count)
  for _ in 0..head.name_count {
    name = records.read_name(block, edit at) else return false
    if name.is_ascii {
      @add_ascii_name(block[name.key_start..], name.key.size)
    } else {
      @add_name(name.text.utf8() else return false)
    }
  }

  true
}

// Each change that has been added is at a lower position than this, and no later one will be.
pub fn Changes.next_position(self) -> Size { @bytes.size }

// Returns the position of the last change to each wanted id that has one.
pub fn Changes.last_positions(self, is_wanted: fn([u8]) -> Bool) -> Map<List<u8>, Size> {
  var last = Map<List<u8>, Size>()
  for position in @shows + @withdrawals {
    id = id_at(@bytes, Size(position))
    if not is_wanted(id) { continue }
    edit latest = last.get_or_insert(id, 0)
    latest = max(latest, Size(position))
  }

  last
}

// Returns none if the change at this position is a withdrawal.
pub fn Changes.show_at(self, position: Size) -> Show? {
  if head_at(@bytes, position).name_count == 0 { return none }
  var at = position + slot_size
  records.read_show(@bytes, edit at) else panic(well_formed)
}

// Each id's last change. Shows are ranked from 0, best first, and the withdrawals follow them.
pub type Settled {
  bytes: List<u8>,
  by_id: List<u64>,
  by_rank: List<u64>,
  pub readonly shows: Size,
  pub readonly withdrawals: Size,
}

// Whether these are its shows, by rank, as far as their records go toward ranking them.
pub spec fn Settled.has_shows(self, shows: [Ranked]) -> Bool {
  shows.size == @shows <= @by_rank.size and every rank, ranked in shows {
    record = record_in(@bytes, Int(@by_rank[rank]))
    title = records.names_of(record)
    packed.first_run(record) == ranked.show.id
      and records.score_of(record) == ranked.show.score
      and records.text_of(title) == ranked.show.title
      and records.key_of(title).lower_ascii() == ranked.title_key
  }
}

// Whether no key has a zero byte, and each score is in the range that was noted as they were added.
pub spec fn Changes.allows(self, shows: [Ranked]) -> Bool {
  every ranked in shows {
    @lowest_score <= ranked.show.score <= @highest_score and not ranked.title_key.has(0)
  }
}

pub fn Changes.settle(take self) -> Settled {
  // A segment ranks its shows as a search ranks those of different segments.
  claim every shows: List<Ranked> {
    if result.has_shows(shows) and @allows(shows) {
      every later in 0..shows.size {
        every rank in 0..later { not shows[later].outranks(shows[rank]) }
      }
    }
  }

  var changes = self
  changes.bytes.grow_by(8, 0)
  var by_id = changes.shows + changes.withdrawals
  changes.remove(sort_by_id(changes.bytes, edit by_id))
  sort_by_rank(changes.bytes, edit changes.shows, changes.lowest_score, changes.highest_score)

  (shows, withdrawals) = (changes.shows.size, changes.withdrawals.size)
  changes.shows.extend(changes.withdrawals)
  Settled { bytes: take changes.bytes, by_id, by_rank: take changes.shows, shows, withdrawals }
}

fn Changes.remove(edit self, positions: [u64]) {
  if positions.is_empty() { return }
  for position in positions { @bytes.store_le32(Int(position), overridden) }
  @shows.retain(position => @bytes.load_le32(Int(position)) != overridden)
  @withdrawals.retain(position => @bytes.load_le32(Int(position)) != overridden)
}

// Fetches a record as far as the end of a usual title.
inline fn prefetch(bytes: [u8], position: Size) {
  bytes.prefetch(position)
  bytes.prefetch(position + 40)
}

// The record whose slot is at this position, and all that follows it.
spec fn record_in(bytes: [u8], position: Int) -> [u8] {
  bytes[min(max(position, 0) + slot_size, bytes.size)..]
}

data ById { bytes: [u8] }

ById is Keys {
  spec fn key(self, position: u64) -> [u8] { packed.first_run(record_in(@bytes, Int(position))) }

  inline fn prefetch(self, position: u64) { prefetch(@bytes, Size(position)) }

  inline fn piece_at(self, position: u64, from: Size, to: Size) -> Piece {
    sorting.text_piece(@bytes, id_span(@bytes, Size(position)), from, to)
  }
}

// Removes and returns the positions of the changes that a later one overrides.
fn sort_by_id(bytes: [u8], edit positions: List<u64>) -> List<u64> {
  proved require are_within(positions, bytes)

  var removed = List<u64>()
  for same_id in sorting.sort(edit positions, bytes.size, ById { bytes }) {
    edit earlier = positions[same_id.start..same_id.end - 1]
    removed.extend(earlier)
    earlier.fill(u64.max_value())
  }

  if not removed.is_empty() { positions.retain(position => position != u64.max_value()) }
  removed
}

// The key is how far a score is below the highest, which seldom needs more than one piece. `width`
// is the most bits that takes.
data ByScore { bytes: [u8], highest: Int, width: Width }

type Width = Int where 1 <= it <= 64

inline fn ByScore.number(self, score: Int) -> u64 {
  (u64.wrap(@highest) -% u64.wrap(score)) <<% (64 - @width)
}

ByScore is Keys {
  spec fn key(self, position: u64) -> [u8] {
    sorting.number_key(@number(score_at(@bytes, position)))
  }

  inline fn prefetch(self, position: u64) { prefetch(@bytes, Size(position)) }

  inline fn piece_at(self, position: u64, from: Size, to: Size) -> Piece {
    sorting.number_piece(@number(head_at(@bytes, Size(position)).score), @width, from, to)
  }
}

// Sorts shows as `Ranked.outranks` does, given the range of their scores.
fn sort_by_rank(bytes: [u8], edit positions: [u64], lowest: Int, highest: Int) {
  proved require are_within(positions, bytes)
  claim is_permutation(positions, old positions)
  claim if can_be_ranked(bytes, positions, lowest, highest) {
    every later in 0..positions.size {
      every at in 0..later { may_lead(bytes, positions[at], positions[later]) }
    }
  }

  width = max((u64.wrap(highest) -% u64.wrap(lowest)).bit_width(), 1)
  keys = ByScore { bytes, highest, width }
  ties = sorting.sort(edit positions, bytes.size, keys)
  spec (sorted, is_ready) =
    (keys_at(keys, positions), can_be_ranked(bytes, positions, lowest, highest))
  prove sorting.is_sorted_with(sorted, ties)
  for done, tie in ties {
    invariant is_permutation(positions, old positions) and keys_at(keys, positions) == sorted
    invariant if is_ready {
      can_be_ranked(bytes, positions, lowest, highest)
        and every each in ties[..done] { are_by_title(bytes, positions, each) }
    }

    spec before = positions
    prove are_within(positions, bytes)
    sort_by_title(bytes, edit positions[tie.start..tie.end])
    proof tie_is_rearranged(keys, before, positions, ties, done)
    proof if is_ready {
      prove every each in ties[..done] { are_by_title(bytes, positions, each) }
      prove every at in tie.start..tie.end {
        positions[at] == positions[tie.start..tie.end][at - tie.start]
      }
    }
  }

  proof if can_be_ranked(bytes, positions, lowest, highest) {
    prove is_ready
    prove every later in 0..positions.size {
      every at in 0..later { may_lead(bytes, positions[at], positions[later]) }
    } by {
      scores_compare(
        keys,
        lowest,
        score_at(bytes, positions[at]),
        score_at(bytes, positions[later]),
      )
    }
  }
}

data ByTitle { bytes: [u8] }

ByTitle is Keys {
  spec fn key(self, position: u64) -> [u8] { title_key_at(@bytes, position) }

  inline fn prefetch(self, position: u64) { prefetch(@bytes, Size(position)) }

  inline fn piece_at(self, position: u64, from: Size, to: Size) -> Piece {
    title = title_at(@bytes, Size(position))
    sorting.lowered_piece(@bytes, Span { start: title.key_start, size: title.key.size }, from, to)
  }
}

fn sort_by_title(bytes: [u8], edit positions: [u64]) {
  proved require are_within(positions, bytes)
  claim is_permutation(positions, old positions)
  claim if every position in old positions { not title_key_at(bytes, position).has(0) } {
    every later in 0..positions.size {
      every at in 0..later { may_lead_by_title(bytes, positions[at], positions[later]) }
    }
  }

  keys = ByTitle { bytes }
  spec is_ready = every position in positions { not title_key_at(bytes, position).has(0) }
  ties = sorting.sort(edit positions, bytes.size, keys)
  spec sorted = keys_at(keys, positions)
  prove if is_ready { sorting.is_sorted_with(sorted, ties) }
  for done, tie in ties {
    invariant if is_ready {
      keys_at(keys, positions) == sorted
        and every each in ties[..done] { are_by_title(bytes, positions, each) }
    }

    spec before = positions
    sort_by_spelling(bytes, edit positions[tie.start..tie.end])
    proof if is_ready { tie_is_rearranged(keys, before, positions, ties, done) }
  }
}

inline fn sort_by_spelling(bytes: [u8], edit positions: [u64]) {
  claim is_permutation(positions, old positions)
  claim every later in 0..positions.size {
    every at in 0..later { may_lead_by_spelling(bytes, positions[at], positions[later]) }
  }

  positions.sort_by(
    position => (title_at(bytes, Size(position)).text, id_at(bytes, Size(position)))
  )
}

const well_formed = "these records were made in this module"

inline fn id_span(bytes: [u8], position: Size) -> Span {
  claim bytes.slice(result.start, result.start + result.size) == id_in(bytes, position).bytes

  var at = position + slot_size
  id = packed.read_run(bytes, edit at) else panic(well_formed)
  Span { start: Size(at - id.size), size: id.size }
}

inline fn id_at(bytes: [u8], position: Size) -> [u8] {
  claim id_in(bytes, position) == Id { bytes: result }

  id = id_span(bytes, position)
  bytes[id.start..id.start + id.size]
}

inline fn head_at(bytes: [u8], position: Size) -> Head {
  var at = position + slot_size
  records.read_head(bytes, edit at) else panic(well_formed)
}

inline fn title_at(bytes: [u8], position: Size) -> Name {
  spec title = records.names_of(record_in(bytes, position))
  claim result.text == records.text_of(title) and result.key == records.key_of(title)
  claim bytes.slice(result.key_start, result.key_start + result.key.size) == result.key

  var at = position + slot_size
  _ = records.read_head(bytes, edit at) else panic(well_formed)
  records.read_name(bytes, edit at) else panic(well_formed)
}

// Returns the record with this rank, and passes `see` the buffer, each name's key in it, and the
// score. It also notes the rank in the record's slot for `id`, which saves fetching every record
// twice.
pub inline fn Settled.visit(edit self, rank: Size, see: fn([u8], Span, Int)) -> edit [u8] {
  if @by_rank.get(rank + lookahead) is some(later) {
    for offset in [0, 48, 96] { @bytes.prefetch(Int(later) + offset) }
  }

  position = Int(@by_rank[rank])
  @bytes.store_le32(position, u32(rank))
  var at = position + slot_size
  head = records.read_head(@bytes, edit at) else panic(well_formed)
  for _ in 0..head.name_count {
    name = records.read_name(@bytes, edit at) else panic(well_formed)
    see(@bytes, Span { start: name.key_start, size: name.key.size }, head.score)
  }

  @bytes[position + slot_size..at]
}

// Tells these changes from others, so long as none has been visited. Two stores that are given the
// same batches get the same files, so one's can stand in for the other's.
pub fn Settled.fingerprint(self) -> u32 { crc.crc32c(0, @bytes) }

pub data RankedId { id: [u8], rank: u32 }

pub spec fn Settled.ids(self) -> [Id] { @by_id.map(position => id_in(@bytes, Int(position))) }

spec fn id_in(bytes: [u8], position: Int) -> Id {
  Id { bytes: packed.first_run(record_in(bytes, position)) }
}

pub fn Settled.size(self) -> Size {
  claim result == @ids().size

  @by_id.size
}

// Returns the id that's at this index in the order of their bytes. Its rank is only right once
// `visit` has been to its record.
pub inline fn Settled.id(self, index: Size) -> RankedId {
  claim @ids().get(index) == Id { bytes: result.id }

  if @by_id.get(index + lookahead) is some(later) { prefetch(@bytes, Size(later)) }
  position = Size(@by_id[index])
  RankedId { id: id_at(@bytes, position), rank: @bytes.load_le32(position) }
}
