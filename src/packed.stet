// Numbers and runs of bytes, as they're packed into records and nodes. A number is a LEB128 varint,
// and a run of bytes follows its size. Each reader returns none if the bytes are malformed.
import leb128 { encoding }

part proofs/packed

// Where the number at the start of these bytes ends, or 0 if it's malformed.
pub spec fn number_end(bytes: [u8]) -> Int { leb128.end(bytes, 0) }

// The same for a run.
pub spec fn run_end(bytes: [u8]) -> Int {
  claim 0 <= result <= bytes.size

  end = number_end(bytes) + Int(leb128.first(bytes))
  if number_end(bytes) > 0 and end <= bytes.size { end } else { 0 }
}

pub spec fn first_run(bytes: [u8]) -> [u8] {
  if run_end(bytes) == 0 { [] } else { bytes[number_end(bytes)..run_end(bytes)] }
}

pub inline fn put_size(edit out: List<u8>, size: Size) {
  claim out == old out + encoding(size)

  if size < 0x80 { out.push(u8(size)) } else { leb128.put(edit out, u64(size)) }
}

pub inline fn read_size(bytes: [u8], edit at: Int) -> Size? {
  claim if result is some(size) {
    0 <= old at < at <= bytes.size
      and at == old at + number_end(bytes[old at..])
      and size == leb128.first(bytes[old at..])
  }

  first = try bytes.get(at)
  if first >= 0x80 { return Size.of(try leb128.read(bytes, edit at)) }
  at += 1
  first
}

pub inline fn put_score(edit out: List<u8>, score: Int) {
  claim out == old out + encoding(Int(leb128.zigzag(score)))

  number = leb128.zigzag(score)
  if number < 0x80 { out.push(u8(number)) } else { leb128.put(edit out, number) }
}

pub inline fn read_score(bytes: [u8], edit at: Int) -> Int? {
  claim if result is some(score) {
    0 <= old at < at <= bytes.size
      and at == old at + number_end(bytes[old at..])
      and score == leb128.from_zigzag(leb128.first(bytes[old at..]))
  }

  first = try bytes.get(at)
  if first >= 0x80 { return leb128.from_zigzag(try leb128.read(bytes, edit at)) }
  at += 1
  leb128.from_zigzag(first)
}

pub inline fn put_run(edit out: List<u8>, run: [u8]) {
  claim out == old out + encoding(run.size) + run

  put_size(edit out, run.size)
  out.extend(run)
}

pub inline fn read_run(bytes: [u8], edit at: Int) -> [u8]? {
  claim if result is some(run) {
    0 <= old at < at <= bytes.size
      and at == old at + run_end(bytes[old at..])
      and run == first_run(bytes[old at..])
      and run.size < at - old at
      and run == bytes[at - run.size..at]
  }

  size = try read_size(bytes, edit at)
  read_bytes(bytes, edit at, size)
}

pub inline fn read_bytes(bytes: [u8], edit at: Int, size: Size) -> [u8]? {
  run = try bytes.slice(at, at + size)
  at += size
  run
}

// The bytes that a number takes.
pub inline fn number_size(number: u64) -> Size {
  claim result == encoding(Int(number)).size by { encoding_size(number) }

  ((number | 1).bit_width() + 6) / 7
}

pub inline fn score_size(score: Int) -> Size { number_size(leb128.zigzag(score)) }

// Appends the first `size` bytes of `source`. Most runs are short, and copying a fixed amount and
// dropping the excess takes no call and no unpredictable branch.
pub inline fn put_from(edit out: List<u8>, source: [u8], size: Size) {
  claim size <= source.size and out == old out + source[..size]

  if size > short_run or source.size < short_run { return out.extend(source[..size]) }
  end = out.size + size
  out.extend(source[..short_run])
  out.truncate(end)
}

// The same, with ASCII capitals as small letters.
pub inline fn put_lowered_from(edit out: List<u8>, source: [u8], size: Size) {
  claim size <= source.size and out == old out + source[..size].lower_ascii()

  if size > short_run or source.size < short_run { return out.append(source[..size].lower_ascii()) }
  end = out.size + size
  var lowered = [u8(0); short_run]

  // `lower_ascii` would be vectorized in 64-bit lanes, and take three times as long.
  for at in 0..short_run {
    capital_bit: u8 = if source[at] -% 'A' < 26 { 0x20 } else { 0 }
    lowered[at] = source[at] | capital_bit
  }

  out.extend(lowered)
  out.truncate(end)
}

const short_run = 48
