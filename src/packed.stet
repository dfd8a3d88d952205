// Numbers and runs of bytes, as they're packed into records and nodes. A number is a LEB128 varint,
// and a run of bytes follows its size. Each reader returns none if the bytes are malformed.
import leb128

pub inline fn put_size(edit out: List<u8>, size: Size) {
  if size < 0x80 { out.push(u8(size)) } else { leb128.put(edit out, u64(size)) }
}

pub inline fn read_size(bytes: [u8], edit at: Int) -> Size? {
  first = try bytes.get(at)
  if first >= 0x80 { return Size.of(try leb128.read(bytes, edit at)) }
  at += 1
  first
}

pub inline fn put_score(edit out: List<u8>, score: Int) {
  number = leb128.zigzag(score)
  if number < 0x80 { out.push(u8(number)) } else { leb128.put(edit out, number) }
}

pub inline fn read_score(bytes: [u8], edit at: Int) -> Int? {
  first = try bytes.get(at)
  if first >= 0x80 { return leb128.from_zigzag(try leb128.read(bytes, edit at)) }
  at += 1
  leb128.from_zigzag(first)
}

pub inline fn put_run(edit out: List<u8>, run: [u8]) {
  put_size(edit out, run.size)
  out.extend(run)
}

pub inline fn read_run(bytes: [u8], edit at: Int) -> [u8]? {
  size = try read_size(bytes, edit at)
  read_bytes(bytes, edit at, size)
}

pub inline fn read_bytes(bytes: [u8], edit at: Int, size: Size) -> [u8]? {
  run = try bytes.slice(at, at + size)
  at += size
  run
}

// The bytes that a number takes.
pub inline fn number_size(number: u64) -> Size { ((number | 1).bit_width() + 6) / 7 }

pub inline fn score_size(score: Int) -> Size { number_size(leb128.zigzag(score)) }

// Appends the first `size` bytes of `source`. Most runs are short, and copying a fixed amount and
// dropping the excess takes no call and no unpredictable branch.
pub inline fn put_from(edit out: List<u8>, source: [u8], size: Size) {
  if size > short_run or source.size < short_run { return out.extend(source[..size]) }
  end = out.size + size
  out.extend(source[..short_run])
  out.truncate(end)
}

// The same, with ASCII capitals as small letters.
pub inline fn put_lowered_from(edit out: List<u8>, source: [u8], size: Size) {
  if size > short_run or source.size < short_run { return out.append(source[..size].lower_ascii()) }
  end = out.size + size
  var lowered = [u8(0); short_run]

  // `lower_ascii` would be vectorized in 64-bit lanes, and take three times as long.
  for at in 0..short_run {
    capital_bit: u8 = if source[at] -% 'A' < 26 { 0x20 } else { 0 }
    lowered[at] = source[at] | capital_bit
  }

  out.extend(lowered)
  out.truncate(end)
}

const short_run = 48
