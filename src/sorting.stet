// Sorts positions in a buffer by keys of any length, without comparing keys.
//
// A position needs only the low bits of a u64. The high bits take a piece of its key, so a vector
// sort of plain numbers orders that piece. Positions that tie are then sorted by the next piece.
import sorted/numbers

part proofs/pieces, proofs/sorting

// `bits` has a key's next bits at its top, at least 56 of them, with zeros past the key's end.
pub data Piece { bits: u64, is_last: Bool }

pub spec fn Piece.is_of(self, key: [u8], from: Size, to: Size) -> Bool {
  @bits == word_at(key, from / 8) <<% (from % 8) and (not @is_last or ends_by(key, to))
}

// The eight bytes of a key from this one on.
pub spec fn word_at(key: [u8], at: Int) -> u64 {
  (u64(byte_at(key, at)) << 56)
    | (u64(byte_at(key, at + 1)) << 48)
    | (u64(byte_at(key, at + 2)) << 40)
    | (u64(byte_at(key, at + 3)) << 32)
    | (u64(byte_at(key, at + 4)) << 24)
    | (u64(byte_at(key, at + 5)) << 16)
    | (u64(byte_at(key, at + 6)) << 8)
    | u64(byte_at(key, at + 7))
}

spec fn byte_at(key: [u8], at: Int) -> u8 { key.get(at) else 0 }

// Whether the key has only zeros from this bit on.
spec fn ends_by(key: [u8], bit: Size) -> Bool {
  byte_at(key, bit / 8) <<% (bit % 8) == 0 and every at in bit / 8 + 1..key.size { key[at] == 0 }
}

// What the positions in a buffer are sorted by.
pub trait Keys {
  spec key(self, position: u64) -> [u8]

  prefetch(self, position: u64)

  // Returns the bits of a key from bit `from`, and whether it has none from bit `to`.
  piece_at(self, position: u64, from: Size, to: Size) -> Piece
    claim result.is_of(@key(position), from, to)
}

pub spec fn keys_at<K: Keys>(keys: K, positions: [u64]) -> [List<u8>] {
  positions.map(position => keys.key(position))
}

// The items from `start` to `end` agree in the first `depth` bits of their keys.
pub data Run { start: Size, end: Size, depth: Size }

pub spec fn Run.has(self, at: Int) -> Bool { @start <= at < @end }

// Whether the runs are within this many items, and none overlaps another.
pub spec fn are_apart(runs: [Run], size: Int) -> Bool {
  (every run in runs { run.start <= run.end <= size }) and every later in 0..runs.size {
    every at in 0..later {
      runs[at].end <= runs[later].start or runs[later].end <= runs[at].start
    }
  }
}

pub spec fn is_sorted_with(keys: [List<u8>], ties: [Run]) -> Bool {
  every later in 0..keys.size {
    every at in 0..later {
      if any tie in ties { tie.has(at) and tie.has(later) } {
        keys[at] == keys[later]
      } else {
        keys[at] < keys[later]
      }
    }
  }
}

// Whether padding with zeros can't make one key look like another.
pub spec fn can_be_padded(keys: [List<u8>]) -> Bool {
  (every key in keys { not key.has(0) }) or every key in keys { key.size == 8 }
}

// Keys are scattered through memory, so each is fetched this many keys, or runs, before it's
// needed.
pub const lookahead = 24
const runs_ahead = 4

// Returns the runs of positions with equal keys, each of which is in ascending order.
pub inline fn sort<K: Keys>(edit positions: [u64], limit: Size, keys: K) -> List<Run> {
  proved require every position in positions { position < limit }
  claim is_permutation(positions, old positions) and are_apart(result, positions.size)
  claim if can_be_padded(keys_at(keys, old positions)) {
    is_sorted_with(keys_at(keys, positions), result)
  }

  position_bits = max(limit.bit_width(), 8)
  var pending: List<Run> = [Run { start: 0, end: positions.size, depth: 0 }], ties = List<Run>()
  while pending.pop() is some(run) {
    invariant is_permutation(positions, old positions)
    invariant is_partly_sorted(keys_at(keys, positions), ties + pending)

    // A tie's keys have no bits left to differ in.
    invariant have_ended(keys_at(keys, positions), ties)

    // Most runs are short, so the keys of one that's coming up are fetched too.
    if pending.get(pending.size - runs_ahead) is some(soon) {
      for position in positions[soon.start..soon.end].first_items(lookahead) {
        keys.prefetch(position)
      }
    }

    spec (before, waiting, tied) = (positions, pending, ties)
    depth = run.depth + 64 - position_bits
    edit items = positions[run.start..run.end]
    is_last = sort_by_piece(edit items, position_bits, keys, run.depth, depth)
    spec tagged = items
    edit found = if is_last { ties } else { pending }
    spec known = found.size
    split(edit items, position_bits, run.start, depth, edit found)
    spec (runs, sorted) = (found[known..], items)
    prove positions == before[..run.start] + sorted + before[run.end..]
    prove if is_last {
      ties == tied + runs and pending == waiting
    } else {
      ties == tied and pending == waiting + runs
    }

    proof {
      spec (was, now) = (keys_at(keys, before), keys_at(keys, positions))
      prove every at in run.start..run.end { before[run.start..run.end].has(positions[at]) }
      prove is_rearranged(was, now, run)
      prove every at in 0..tagged.size {
        tagged[at] >> position_bits == piece_of(now[run.start + at], run.depth, position_bits)
      }

      run_is_refined(was, now, tied + waiting, run, position_bits, tagged, runs)

      if is_last {
        runs_commute(now, tied, waiting, runs)
        prove every at in run.start..run.end { ends_by(now[at], depth) }
      }
    }
  }

  proof if can_be_padded(keys_at(keys, old positions)) {
    prove every position in positions { (old positions).has(position) }
    prove can_be_padded(keys_at(keys, positions))
    ties_are_equal(keys_at(keys, positions), ties)
  }

  ties
}

inline fn mask_of(position_bits: PositionBits) -> u64 { (u64(1) << position_bits) - 1 }

type PositionBits = Int where 8 <= it <= 57

// Puts a piece of each key above its position, and sorts those numbers. Returns whether that was
// the last piece of them all.
inline fn sort_by_piece<K: Keys>(
  edit items: [u64],
  position_bits: PositionBits,
  keys: K,
  from: Size,
  to: Size,
) -> Bool {
  spec mask = mask_of(position_bits)
  proved require every item in items { item <= mask }
  claim is_permutation(items.map(item => item & mask), old items)
  claim every later in 0..items.size {
    every at in 0..later { items[at] <= items[later] }
  }

  claim every item in items {
    item >> position_bits == piece_of(keys.key(item & mask), from, position_bits)
  }

  claim if result {
    every position in old items { ends_by(keys.key(position), to) }
  }

  var is_last = true
  for at in 0..items.size {
    invariant every later in at..items.size { items[later] == (old items)[later] }
    invariant every done in 0..at {
      items[done] & mask == (old items)[done]
        and items[done] >> position_bits
          == piece_of(keys.key((old items)[done]), from, position_bits)
        and (not is_last or ends_by(keys.key((old items)[done]), to))
    }

    if items.get(at + lookahead) is some(later) { keys.prefetch(later) }
    piece = keys.piece_at(items[at], from, to)
    is_last = is_last & piece.is_last
    proof parts_are_apart(items[at], piece.bits, position_bits)
    items[at] |= piece.bits & ~mask_of(position_bits)
  }

  spec tagged = items
  prove tagged.map(item => item & mask) == old items
  if not items.is_sorted() { numbers.sort_u64s(edit items) }
  proof permutation_map(items, tagged, item => item & mask)
  is_last
}

// Leaves just the positions, and adds each run of them that had the same piece. The items begin at
// `offset` of all the positions.
inline fn split(
  edit items: [u64],
  position_bits: PositionBits,
  offset: Size,
  depth: Size,
  edit runs: List<Run>,
) {
  spec mask = mask_of(position_bits)
  spec pieces = (old items).map(item => item >> position_bits)
  proved require every later in 0..items.size {
    every at in 0..later { items[at] <= items[later] }
  }

  claim items == (old items).map(item => item & mask) and (old runs).is_prefix_of(runs)
  claim are_runs_of(pieces, pieces.size, offset, depth, runs[(old runs).size..])

  var start: Size = 0
  while start < items.size {
    invariant start == 0 or start == items.size or pieces[start - 1] != pieces[start]

    piece = items[start] >> position_bits
    var end = start
    while end < items.size and items[end] >> position_bits == piece {
      invariant start <= end <= items.size and every at in start..end { pieces[at] == piece }
      invariant every at, item in items {
        item == if at < end { (old items)[at] & mask } else { (old items)[at] }
      }

      items[end] &= mask_of(position_bits)
      end += 1
    }

    spec earlier = runs[(old runs).size..]
    if end - start > 1 {
      runs.push(Run { start: offset + start, end: offset + end, depth })
    }

    proof run_is_added(pieces, start, end, offset, depth, earlier, runs[(old runs).size..])
    start = end
  }
}

// Where some text is in a buffer. It has no zero byte, and the buffer has 8 more bytes after it.
pub data Span { start: Size, size: Size }

pub spec fn Span.of(self, buffer: [u8]) -> [u8] { buffer.slice(@start, @start + @size) else [] }

// Returns a piece of a key that is text.
pub inline fn text_piece(buffer: [u8], text: Span, from: Size, to: Size) -> Piece {
  proved require text.start + text.size <= buffer.size
  claim result.is_of(text.of(buffer), from, to)

  Piece { bits: text_word(buffer, text, from / 8) <<% (from % 8), is_last: 8 * text.size <= to }
}

// The same, with ASCII capitals as small letters.
pub inline fn lowered_piece(buffer: [u8], text: Span, from: Size, to: Size) -> Piece {
  proved require text.start + text.size <= buffer.size
  claim result.is_of(text.of(buffer).lower_ascii(), from, to)

  proof word_is_lowered(text.of(buffer), from / 8)
  word = lower_ascii(text_word(buffer, text, from / 8))
  Piece { bits: word <<% (from % 8), is_last: 8 * text.size <= to }
}

inline fn text_word(buffer: [u8], text: Span, at: Size) -> u64 {
  proved require text.start + text.size <= buffer.size
  claim result == word_at(text.of(buffer), at)

  skipped = min(at, text.size)
  kept = min(text.size - skipped, 8)
  word = buffer.load_be64(text.start + skipped) & first_bytes[kept]
  prove every k in 0..8 {
    byte_at(text.of(buffer), at + k) == if k < kept { buffer[text.start + skipped + k] } else { 0 }
  }

  word
}

// A key that is a number has its bytes, highest first.
pub spec fn number_key(number: u64) -> [u8] {
  [
    u8.wrap(number >> 56),
    u8.wrap(number >> 48),
    u8.wrap(number >> 40),
    u8.wrap(number >> 32),
    u8.wrap(number >> 24),
    u8.wrap(number >> 16),
    u8.wrap(number >> 8),
    u8.wrap(number),
  ]
}

// Returns a piece of a key that is a number, which has only zeros after its top `width` bits.
pub inline fn number_piece(number: u64, width: Size, from: Size, to: Size) -> Piece {
  proved require width >= 64 or number <<% width == 0
  claim result.is_of(number_key(number), from, to)

  proof number_has_pieces(number, width, from, to)
  Piece { bits: if from < 64 { number <<% from } else { 0 }, is_last: width <= to }
}

const first_bytes: [u64; 9] = [
  0,
  0xff << 56,
  0xffff << 48,
  0xff_ffff << 40,
  0xffff_ffff << 32,
  0xff_ffff_ffff << 24,
  0xffff_ffff_ffff << 16,
  0xff_ffff_ffff_ffff << 8,
  0xffff_ffff_ffff_ffff,
]

// Lowers eight bytes at once.
fn lower_ascii(word: u64) -> u64 {
  low_bits = word & 0x7f7f_7f7f_7f7f_7f7f
  from_a = low_bits + 0x3f3f_3f3f_3f3f_3f3f
  after_z = low_bits + 0x2525_2525_2525_2525
  word | ((from_a & ~after_z & ~word & 0x8080_8080_8080_8080) >> 2)
}
