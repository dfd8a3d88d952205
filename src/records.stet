// A change as a record of bytes, which is how it's held both in memory and in a segment.
//
// A record has an id, a score, a count of names and then the names, with the title first. A
// withdrawal has no names. Each name starts with twice its size, plus one if it isn't ASCII, in
// which case its search key follows it. Any other name's key is just the name in small letters.
import leb128
import ./packed { first_run, number_end, run_end }
import ./shows { Show }

// `id` starts at offset `id_start`.
pub data Head { id: [u8], id_start: Size, score: Int, name_count: Size }

// `key` may have ASCII capitals, which stand for small letters. It starts at offset `key_start`.
pub data Name { text: [u8], is_ascii: Bool, key: [u8], key_start: Size }

// The id is the first `id_size` bytes of `source`, as for `packed.put_from`.
pub inline fn put_head(
  edit out: List<u8>,
  source: [u8],
  id_size: Size,
  score: Int,
  name_count: Size,
) {
  packed.put_size(edit out, id_size)
  packed.put_from(edit out, source, id_size)
  packed.put_score(edit out, score)
  packed.put_size(edit out, name_count)
}

pub inline fn put_ascii_name(edit out: List<u8>, source: [u8], size: Size) {
  packed.put_size(edit out, 2 * size)
  packed.put_from(edit out, source, size)
}

pub fn put_name(edit out: List<u8>, name: Str) {
  if name.is_ascii() { return put_ascii_name(edit out, name, name.size) }
  packed.put_size(edit out, 2 * name.size + 1)
  out.extend(name)

  // A key is nearly always short, so it's made in place, after one byte for its size.
  start = out.size + 1
  out.push(0)
  shows.append_key(edit out, name)
  if out.size - start < 0x80 {
    out[start - 1] = u8(out.size - start)
  } else {
    key = out.split_off(start)
    out.pop()
    packed.put_run(edit out, key)
  }
}

// What's read from the record, or the name, that these bytes start with.
pub spec fn score_of(record: [u8]) -> Int { leb128.from_zigzag(leb128.first(after_run(record))) }

pub spec fn names_of(record: [u8]) -> [u8] { after_number(after_number(after_run(record))) }

pub spec fn text_of(name: [u8]) -> [u8] {
  after_number(name).first_items(Int(leb128.first(name) / 2))
}

pub spec fn key_of(name: [u8]) -> [u8] {
  if leb128.first(name) % 2 == 0 {
    text_of(name)
  } else {
    first_run(after_number(name)[text_of(name).size..])
  }
}

spec fn after_run(bytes: [u8]) -> [u8] { bytes[run_end(bytes)..] }

spec fn after_number(bytes: [u8]) -> [u8] { bytes[number_end(bytes)..] }

pub inline fn read_head(bytes: [u8], edit at: Int) -> Head? {
  claim if result is some(head) {
    0 <= old at <= at <= bytes.size
      and head.id == first_run(bytes[old at..])
      and head.score == score_of(bytes[old at..])
      and bytes[at..] == names_of(bytes[old at..])
  }

  id = try packed.read_run(bytes, edit at)
  id_start = Size(at - id.size)
  score = try packed.read_score(bytes, edit at)
  Head { id, id_start, score, name_count: try packed.read_size(bytes, edit at) }
}

pub inline fn read_name(bytes: [u8], edit at: Int) -> Name? {
  claim if result is some(name) {
    0 <= old at <= bytes.size
      and name.text == text_of(bytes[old at..])
      and name.key == key_of(bytes[old at..])
      and bytes.slice(name.key_start, name.key_start + name.key.size) == name.key
  }

  marked_size = try packed.read_size(bytes, edit at)
  text = try packed.read_bytes(bytes, edit at, marked_size / 2)
  is_ascii = marked_size % 2 == 0
  key = if is_ascii { text } else { try packed.read_run(bytes, edit at) }
  Name { text, is_ascii, key, key_start: Size(at - key.size) }
}

// Moves past a record, and returns its score.
pub inline fn skip(bytes: [u8], edit at: Int) -> Int? {
  head = try read_head(bytes, edit at)
  for _ in 0..head.name_count { _ = try read_name(bytes, edit at) }
  head.score
}

pub fn read_show(bytes: [u8], edit at: Int) -> Show? {
  head = try read_head(bytes, edit at)
  if head.name_count == 0 { return none }

  title = try read_text(bytes, edit at)
  var alternates = List<Text>()
  for _ in 1..head.name_count { alternates.push(try read_text(bytes, edit at)) }
  Show { id: try head.id.utf8(), title, alternates, score: head.score }
}

fn read_text(bytes: [u8], edit at: Int) -> Str? { (try read_name(bytes, edit at)).text.utf8() }
