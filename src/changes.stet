// The changes that will go in one segment, packed in a single buffer, and put in order there.
import ./packed
import ./records { Head, Name }
import ./shows { Change }
import ./sorting { Piece, Span }

// Each record comes after a slot of four bytes, which ends up holding its rank. A change is known
// by its slot's position.
const slot_size = 4
const overridden: u32 = 1  // In a slot, until ranks are given: a later change has the same id.

// No text in a change may have a zero byte.
pub type Changes { bytes: List<u8> = [], positions: List<u64> = [] }

pub fn Changes.new() -> Changes { Changes {} }

// Begins a change. Its names have to be added next.
pub inline fn Changes.add_head(edit self, head: Head) {
  @add_slot()
  records.put_head(edit @bytes, head)
}

inline fn Changes.add_slot(edit self) {
  @positions.push(u64(@bytes.size))
  @bytes.put_le32(0)
}

pub inline fn Changes.add_ascii_name(edit self, name: [u8]) {
  records.put_ascii_name(edit @bytes, name)
}

pub fn Changes.add_name(edit self, name: Str) { records.put_name(edit @bytes, name) }

pub fn Changes.add_withdrawal(edit self, id: [u8]) {
  @add_head(Head { id, score: 0, name_count: 0 })
}

pub fn Changes.add(edit self, change: Change) {
  :put(show) = change else return @add_withdrawal(change.id())
  @add_head(Head { id: show.id, score: show.score, name_count: 1 + show.alternates.size })
  @add_name(show.title)
  for name in show.alternates { @add_name(name) }
}

// Adds a segment's record, with its keys made afresh. Returns false if it's malformed.
pub inline fn Changes.add_record(edit self, block: [u8], edit at: Int) -> Bool {
  head = records.read_head(block, edit at) else return false
  @add_head(head)
  for _ in 0..head.name_count {
    name = (records.read_name(block, edit at) else return false).text
    if name.is_ascii() { @add_ascii_name(name) } else { @add_name(name.utf8() else return false) }
  }

  true
}

// Each id's last change. Shows are ranked from 0, best first, and the withdrawals follow them.
pub type Settled {
  bytes: List<u8>,
  by_id: List<u64>,
  by_rank: List<u64>,
  pub readonly shows: Size,
  pub readonly withdrawals: Size,
}

pub fn Changes.settle(take self) -> Settled {
  Changes { bytes, positions } = take self
  var buffer = bytes, by_rank = positions
  buffer.grow_by(8, 0)

  var by_id = copy by_rank
  overridden_positions = sort_by_id(buffer, edit by_id)
  for position in overridden_positions { buffer.store_le32(Int(position), overridden) }

  var withdrawn = List<u64>(), lowest = Int.max_value(), highest = Int.min_value()
  by_rank.retain(position => {
    if buffer.load_le32(Int(position)) == overridden { return false }
    head = head_at(buffer, Size(position))
    if head.name_count == 0 {
      withdrawn.push(position)
      return false
    }

    (lowest, highest) = (min(lowest, head.score), max(highest, head.score))
    true
  })

  sort_by_rank(buffer, edit by_rank, lowest, highest)
  shows = by_rank.size
  by_rank.extend(withdrawn)
  for rank, position in by_rank {
    if by_rank.get(rank + lookahead) is some(later) { buffer.prefetch(Int(later)) }
    buffer.store_le32(Int(position), u32(rank))
  }

  Settled { bytes: buffer, by_id, by_rank, shows, withdrawals: withdrawn.size }
}

// Sorted records are scattered through memory, so each is fetched this many records early.
const lookahead = 16

// Removes and returns the positions of the changes that a later one overrides.
fn sort_by_id(bytes: [u8], edit positions: List<u64>) -> List<u64> {
  var removed = List<u64>()
  sorting.sort(
    edit positions,
    bytes.size,
    (position, from, to) => sorting.text_piece(bytes, id_span(bytes, position), from, to),
    (edit same_id) => {
      removed.extend(same_id[..same_id.size - 1])
      same_id[..same_id.size - 1].fill(u64.max_value())
    },
  )

  if not removed.is_empty() { positions.retain(position => position != u64.max_value()) }
  removed
}

// Sorts shows as `Ranked.outranks` does, given the range of their scores.
fn sort_by_rank(bytes: [u8], edit positions: [u64], lowest: Int, highest: Int) {
  // The key is how far a score is below the highest, which seldom needs more than one piece.
  key_bits = max((u64.wrap(highest) -% u64.wrap(lowest)).bit_width(), 1)
  sorting.sort(
    edit positions,
    bytes.size,
    (position, from, to) => {
      below = u64.wrap(highest) -% u64.wrap(head_at(bytes, position).score)
      Piece { bits: below <<% (64 - key_bits + from), is_last: key_bits <= to }
    },
    (edit same_score) => sort_by_title(bytes, edit same_score),
  )
}

fn sort_by_title(bytes: [u8], edit positions: [u64]) {
  sorting.sort(
    edit positions,
    bytes.size,
    (position, from, to) => {
      title = title_at(bytes, position)
      sorting.lowered_piece(bytes, Span { start: title.key_start, size: title.key.size }, from, to)
    },
    (edit same_key) => same_key.sort_by(position => {
      (title_at(bytes, Size(position)).text, id_at(bytes, Size(position)))
    }),
  )
}

const well_formed = "these records were made in this module"

inline fn id_span(bytes: [u8], position: Size) -> Span {
  var at = position + slot_size
  size = packed.read_size(bytes, edit at) else panic(well_formed)
  Span { start: Size(at), size }
}

inline fn id_at(bytes: [u8], position: Size) -> [u8] {
  id = id_span(bytes, position)
  bytes[id.start..id.start + id.size]
}

inline fn head_at(bytes: [u8], position: Size) -> Head {
  var at = position + slot_size
  records.read_head(bytes, edit at) else panic(well_formed)
}

inline fn title_at(bytes: [u8], position: Size) -> Name {
  var at = position + slot_size
  _ = records.read_head(bytes, edit at) else panic(well_formed)
  records.read_name(bytes, edit at) else panic(well_formed)
}

// Returns the record with this rank, and passes each name's key and the score to `see`.
pub inline fn Settled.record(self, rank: Size, see: fn([u8], Int)) -> [u8] {
  if @by_rank.get(rank + lookahead) is some(later) {
    @bytes.prefetch(Int(later))
    @bytes.prefetch(Int(later) + 64)
  }

  start = Int(@by_rank[rank]) + slot_size
  var at = start
  head = records.read_head(@bytes, edit at) else panic(well_formed)
  for _ in 0..head.name_count {
    see((records.read_name(@bytes, edit at) else panic(well_formed)).key, head.score)
  }

  @bytes[start..at]
}

pub data RankedId { id: [u8], rank: u32 }

pub fn Settled.size(self) -> Size { @by_id.size }

// Returns the id that's at this index in the order of their bytes.
pub inline fn Settled.id(self, index: Size) -> RankedId {
  if @by_id.get(index + lookahead) is some(later) { @bytes.prefetch(Int(later)) }
  position = Size(@by_id[index])
  RankedId { id: id_at(@bytes, position), rank: @bytes.load_le32(position) }
}
