import random

test "eight bytes are lowered as each would be" {
  for byte in 0..256 {
    for neighbor in [u8(0), 'A', 'z', 0xff] {
      bytes = [neighbor, u8(byte), neighbor, 0, 0, 0, neighbor, u8(byte)]
      expect lower_ascii(bytes.load_be64(0)) == bytes.lower_ascii().load_be64(0)
    }
  }
}

data Texts { buffer: [u8], spans: [Span] }

Texts is Keys {
  spec fn key(self, position: u64) -> [u8] {
    if @spans.get(Int(position)) is some(span) { span.of(@buffer).lower_ascii() } else { [] }
  }

  fn prefetch(self, _position: u64) {}

  fn piece_at(self, position: u64, from: Size, to: Size) -> Piece {
    lowered_piece(@buffer, @spans[Int(position)], from, to)
  }
}

test "texts are sorted, and each run of equal ones is returned" (seed: u64) {
  var rng = random.new(seed), buffer = List<u8>(), spans = List<Span>()
  stem = "x".repeat(rng.below(20))
  for _ in 0..rng.below(300) {
    start = buffer.size
    if rng.below(8) > 0 { buffer.extend(stem) }
    for _ in 0..rng.below(12) { buffer.push([u8('a'), 'A', 'b', 0xc3][rng.below(4)]) }
    spans.push(Span { start, size: buffer.size - start })
  }

  buffer.grow_by(8, 0xff)

  // The limit decides how much of a key each piece has.
  limit = 300 << rng.below(40)
  var sorted = List.filled_by(spans.size, at => u64(at))
  for tie in sort(edit sorted, limit, Texts { buffer, spans }) {
    sorted[tie.start..tie.end].reverse()
  }

  expect sorted == List.filled_by(spans.size, at => u64(at)).reversed().sorted_by(at => {
    buffer[spans[Int(at)].start..][..spans[Int(at)].size].lower_ascii()
  })
}
