// A change as a record of bytes, which is how it's held both in memory and in a segment.
//
// A record has an id, a score, a count of names and then the names, with the title first. A
// withdrawal has no names. Each name starts with twice its size, plus one if it isn't ASCII, in
// which case its search key follows it. Any other name's key is just the name in small letters.
import ./packed
import ./shows { Show }

pub data Head { id: [u8], score: Int, name_count: Size }

// `key` may have ASCII capitals, which stand for small letters. It starts at offset `key_start`.
pub data Name { text: [u8], key: [u8], key_start: Size }

pub inline fn put_head(edit out: List<u8>, head: Head) {
  packed.put_run(edit out, head.id)
  packed.put_score(edit out, head.score)
  packed.put_size(edit out, head.name_count)
}

pub inline fn put_ascii_name(edit out: List<u8>, name: [u8]) {
  packed.put_size(edit out, 2 * name.size)
  out.extend(name)
}

pub fn put_name(edit out: List<u8>, name: Str) {
  if name.is_ascii() { return put_ascii_name(edit out, name) }
  packed.put_size(edit out, 2 * name.size + 1)
  out.extend(name)
  packed.put_run(edit out, shows.search_key(name))
}

pub inline fn read_head(bytes: [u8], edit at: Int) -> Head? {
  id = try packed.read_run(bytes, edit at)
  score = try packed.read_score(bytes, edit at)
  Head { id, score, name_count: try packed.read_size(bytes, edit at) }
}

pub inline fn read_name(bytes: [u8], edit at: Int) -> Name? {
  marked_size = try packed.read_size(bytes, edit at)
  text = try packed.read_bytes(bytes, edit at, marked_size / 2)
  key = if marked_size % 2 == 0 { text } else { try packed.read_run(bytes, edit at) }
  Name { text, key, key_start: Size(at - key.size) }
}

// Returns false if the record is malformed.
pub inline fn skip(bytes: [u8], edit at: Int) -> Bool {
  head = read_head(bytes, edit at) else return false
  for _ in 0..head.name_count {
    if read_name(bytes, edit at) is none { return false }
  }

  true
}

pub fn read_show(bytes: [u8], edit at: Int) -> Show? {
  head = try read_head(bytes, edit at)
  if head.name_count == 0 { return none }

  title = try read_text(bytes, edit at)
  var alternates = List<Text>()
  for _ in 1..head.name_count { alternates.push(try read_text(bytes, edit at)) }
  Show { id: try head.id.utf8(), title, alternates, score: head.score }
}

fn read_text(bytes: [u8], edit at: Int) -> Str? { (try read_name(bytes, edit at)).text.utf8() }
