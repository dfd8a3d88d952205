// Sorts positions in a buffer by keys of any length, without comparing keys.
//
// A position needs only the low bits of a u64. The high bits take a piece of its key, so a vector
// sort of plain numbers orders that piece. Positions that tie are then sorted by the next piece.
import sorted/numbers

// `bits` has a key's next bits at its top, at least 56 of them, with zeros past the key's end.
pub data Piece { bits: u64, is_last: Bool }

// The items from `start` to `end` agree in the first `depth` bits of their keys.
data Run { start: Size, end: Size, depth: Size }

// Keys are scattered through memory, so each is fetched this many keys, or runs, before it's
// needed.
pub const lookahead = 24
const runs_ahead = 4

// Every position has to be below `limit`. `piece_at(position, from, to)` returns the bits of a key
// from bit `from`, and whether it has none from bit `to`. `settle` is given each run of positions
// with equal keys, in ascending order.
pub inline fn sort(
  edit positions: [u64],
  limit: Size,
  prefetch: fn(Size),
  piece_at: fn(Size, Size, Size) -> Piece,
  settle: fn(edit [u64]),
) {
  position_bits = max(limit.bit_width(), 8)
  position_mask = (u64(1) << position_bits) - 1
  var pending: List<Run> = [Run { start: 0, end: positions.size, depth: 0 }]
  while pending.pop() is some(run) {
    // Most runs are short, so the keys of one that's coming up are fetched too.
    if pending.get(pending.size - runs_ahead) is some(soon) {
      for item in positions[soon.start..soon.end].first_items(lookahead) { prefetch(Size(item)) }
    }

    edit items = positions[run.start..run.end]
    depth = run.depth + 64 - position_bits
    var is_last = true
    for at in 0..items.size {
      if items.get(at + lookahead) is some(later) { prefetch(Size(later)) }
      piece = piece_at(Size(items[at]), run.depth, depth)
      is_last = is_last & piece.is_last
      items[at] |= piece.bits & ~position_mask
    }

    if not items.is_sorted() { numbers.sort_u64s(edit items) }

    var start = 0
    while start < items.size {
      piece = items[start] & ~position_mask
      var end = start
      while end < items.size and (items[end] ^ piece) <= position_mask {
        items[end] &= position_mask
        end += 1
      }

      if end - start > 1 {
        if is_last {
          settle(edit items[start..end])
        } else {
          pending.push(Run { start: run.start + start, end: run.start + end, depth })
        }
      }

      start = end
    }
  }
}

// Where some text is in a buffer. It has no zero byte, and the buffer has 8 more bytes after it.
pub data Span { start: Size, size: Size }

// Returns a piece of a key that is text.
pub inline fn text_piece(buffer: [u8], text: Span, from: Size, to: Size) -> Piece {
  skipped = min(from / 8, text.size)
  kept = min(text.size - skipped, 8)
  word = buffer.load_be64(text.start + skipped) & first_bytes[kept]
  Piece { bits: word <<% (from % 8), is_last: 8 * text.size <= to }
}

// The same, with ASCII capitals as small letters.
pub inline fn lowered_piece(buffer: [u8], text: Span, from: Size, to: Size) -> Piece {
  piece = text_piece(buffer, text, from / 8 * 8, to)
  Piece { ..piece, bits: lower_ascii(piece.bits) <<% (from % 8) }
}

const first_bytes: List<u64> = List.filled_by(9, n => {
  if n == 0 { 0 } else { u64.max_value() <<% (64 - 8 * n) }
})

// Lowers eight bytes at once.
fn lower_ascii(word: u64) -> u64 {
  low_bits = word & 0x7f7f_7f7f_7f7f_7f7f
  from_a = low_bits + 0x3f3f_3f3f_3f3f_3f3f
  after_z = low_bits + 0x2525_2525_2525_2525
  word | ((from_a & ~after_z & ~word & 0x8080_8080_8080_8080) >> 2)
}
