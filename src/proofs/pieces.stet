// Comparing the next pieces of two keys that agree so far compares the keys.
part of sorting

spec fn piece_of(key: [u8], from: Size, position_bits: PositionBits) -> u64 {
  (word_at(key, from / 8) <<% (from % 8)) >> position_bits
}

// Whether two keys have the same first `depth` bits.
spec fn agree(a: [u8], b: [u8], depth: Size) -> Bool {
  (every at in 0..depth / 8 { byte_at(a, at) == byte_at(b, at) })
    and u64(byte_at(a, depth / 8)) >> (8 - depth % 8)
      == u64(byte_at(b, depth / 8)) >> (8 - depth % 8)
}

spec fn byte_of_word(word: u64, at: Int) -> u8 {
  require 0 <= at < 8

  u8.wrap(word >> (56 - 8 * at))
}

proof fn word_has_bytes(key: [u8], start: Int) {
  claim every at in 0..8 {
    byte_of_word(word_at(key, start), at) == byte_at(key, start + at)
  }
}

proof fn parts_are_apart(position: u64, bits: u64, position_bits: PositionBits) {
  spec item = position | (bits & ~mask_of(position_bits))

  require position <= mask_of(position_bits)

  claim item & mask_of(position_bits) == position
    and item >> position_bits == bits >> position_bits by bits
}

proof fn word_decides(a: [u8], b: [u8], start: Int) {
  require start >= 0, every at in 0..start { byte_at(a, at) == byte_at(b, at) }
  require word_at(a, start) < word_at(b, start)
  claim a < b

  word_has_bytes(a, start)
  prove every at in 0..8 {
    if byte_at(a, start + at) < byte_at(b, start + at)
        and (every earlier in 0..at {
          byte_at(a, start + earlier) == byte_at(b, start + earlier)
        }) {
      a < b
    }
  } by {
    byte_decides(a, b, start + at)
  }
}

proof fn byte_decides(a: [u8], b: [u8], at: Int) {
  require at >= 0, byte_at(a, at) < byte_at(b, at)
  require every earlier in 0..at { byte_at(a, earlier) == byte_at(b, earlier) }
  claim a < b
}

proof fn words_compare(a: u64, b: u64, skipped: Int, position_bits: PositionBits) {
  spec end = skipped + 64 - position_bits

  require 0 <= skipped < 8,
    u64(byte_of_word(a, 0)) >> (8 - skipped) == u64(byte_of_word(b, 0)) >> (8 - skipped)

  claim if (a <<% skipped) >> position_bits < (b <<% skipped) >> position_bits { a < b } by bits
  claim if (a <<% skipped) >> position_bits == (b <<% skipped) >> position_bits {
    (every at in 0..8 { at >= end / 8 or byte_of_word(a, at) == byte_of_word(b, at) })
      and u64(byte_of_word(a, end / 8)) >> (8 - end % 8)
        == u64(byte_of_word(b, end / 8)) >> (8 - end % 8)
  } by bits
}

proof fn pieces_compare(a: [u8], b: [u8], from: Size, to: Size, position_bits: PositionBits) {
  spec (first, second) = (piece_of(a, from, position_bits), piece_of(b, from, position_bits))

  require agree(a, b, from), to == from + 64 - position_bits

  claim if first < second { a < b }
  claim if first == second { agree(a, b, to) }

  start = from / 8
  word_has_bytes(a, start)
  word_has_bytes(b, start)
  words_compare(word_at(a, start), word_at(b, start), from % 8, position_bits)
  if first < second { word_decides(a, b, start) }
  if first == second {
    prove every at in start..to / 8 { byte_at(a, at) == byte_at(b, at) }
  }
}

proof fn ended_keys_are_equal(a: [u8], b: [u8], depth: Size) {
  require agree(a, b, depth), ends_by(a, depth), ends_by(b, depth)
  require (not a.has(0) and not b.has(0)) or a.size == b.size
  claim a == b

  prove every at in 0..a.size + b.size { byte_at(a, at) == byte_at(b, at) }
}

proof fn bytes_are_lowered(word: u64) {
  claim every at in 0..8 {
    byte_of_word(lower_ascii(word), at) == byte_of_word(word, at).lower_ascii()
  } by bits
}

proof fn bytes_make_a_word(a: u64, b: u64) {
  claim if every at in 0..8 { byte_of_word(a, at) == byte_of_word(b, at) } { a == b } by bits
}

proof fn word_is_lowered(key: [u8], start: Int) {
  claim lower_ascii(word_at(key, start)) == word_at(key.lower_ascii(), start)

  word_has_bytes(key, start)
  word_has_bytes(key.lower_ascii(), start)
  bytes_are_lowered(word_at(key, start))

  bytes_make_a_word(lower_ascii(word_at(key, start)), word_at(key.lower_ascii(), start))
}

proof fn number_has_words(number: u64, start: Size) {
  claim word_at(number_key(number), start) == if start < 8 { number <<% (8 * start) } else { 0 }

  if start < 8 {
    prove word_at(number_key(number), start) == number <<% (8 * start) by { cases start }
  }
}

proof fn number_has_pieces(number: u64, width: Size, from: Size, to: Size) {
  require width >= 64 or number <<% width == 0
  claim word_at(number_key(number), from / 8) <<% (from % 8)
    == if from < 64 { number <<% from } else { 0 }
  claim if width <= to { ends_by(number_key(number), to) }

  number_has_words(number, from / 8)

  if width <= to < 64 {
    prove number <<% to == 0 by bits
    prove every at in 0..8 { number_key(number)[at] == byte_of_word(number, at) }
    prove byte_of_word(number, to / 8) <<% (to % 8) == 0 by bits
  }
}

pub proof fn numbers_compare(a: u64, b: u64) {
  claim if a < b { number_key(a) < number_key(b) }
}
