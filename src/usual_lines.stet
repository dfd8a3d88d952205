// Reads the lines that nearly every batch consists of, several times as fast as the JSON decoder.
// It leaves anything else to `batch_lines.parse_line`, which has the last word on what's allowed.
import ./batches { Batch }
import ./changes { Changes }
import ./shows { is_control }

// A string's place in the line if it's plain ASCII, and otherwise in the reader's `decoded`.
data Quoted { start: Size, size: Size, is_plain: Bool }

data Fields {
  id: Quoted? = none,
  title: Quoted? = none,
  score: Int? = none,
  has_alternates: Bool = false,
  is_withdrawal: Bool = false,
}

// Its lists are scratch space for one line.
pub type Reader { alternates: List<Quoted> = [], decoded: List<u8> = [] }

pub fn Reader.new() -> Reader { Reader {} }

pub data Progress { lines: Size, bytes: Size }

// Adds the lines that `input` starts with, up to one that's unusual or has no ending.
pub fn Reader.add_lines(edit self, input: [u8], edit batch: Batch) -> Progress {
  var lines: Size = 0, bytes: Size = 0
  while @add_line(input[bytes..], edit batch) is some(size) {
    (lines, bytes) = (lines + 1, bytes + size)
  }

  Progress { lines, bytes }
}

// Adds the first line and returns its size, or else adds nothing.
inline fn Reader.add_line(edit self, line: [u8], edit batch: Batch) -> Size? {
  var size: Size = 0
  fields = try @read_fields(line, edit size)
  if line.get(size) == '\r' { size += 1 }
  if line.get(size) != '\n' { return none }

  id = try fields.id
  id_source = if id.is_plain { line[id.start..] } else { @decoded[id.start..] }
  if fields.is_withdrawal {
    if fields.title is not none or fields.score is not none or fields.has_alternates { return none }
    batch.changes.add_withdrawal(id_source[..id.size])
    return size + 1
  }

  score = try fields.score
  title = fields.title else {
    if fields.has_alternates { return none }
    batch.add_score(id_source[..id.size], score)
    return size + 1
  }

  batch.changes.add_head(id_source, id.size, score, 1 + @alternates.size)
  @add_name(line, title, edit batch.changes)
  for name in @alternates { @add_name(line, name, edit batch.changes) }
  size + 1
}

inline fn Reader.add_name(self, line: [u8], name: Quoted, edit changes: Changes) {
  if name.is_plain { return changes.add_ascii_name(line[name.start..], name.size) }
  changes.add_name(@decoded[name.start..][..name.size].utf8() else panic("`decode` checked it"))
}

inline fn Reader.read_fields(edit self, line: [u8], edit at: Size) -> Fields? {
  @alternates.clear()
  @decoded.clear()
  var fields = Fields {}
  if not accept(line, edit at, "\{") { return none }
  loop {
    if fields.id is none and accept(line, edit at, `"id":`) {
      fields.id = try @read_string(line, edit at)
    } else if fields.title is none and accept(line, edit at, `"title":`) {
      fields.title = try @read_string(line, edit at)
    } else if fields.score is none and accept(line, edit at, `"score":`) {
      fields.score = try read_score(line, edit at)
    } else if not fields.has_alternates and accept(line, edit at, `"alternates":`) {
      fields.has_alternates = true
      if not @read_alternates(line, edit at) { return none }
    } else if not fields.is_withdrawal and accept(line, edit at, `"withdraw":`) {
      fields.is_withdrawal = true
      if not accept(line, edit at, "true") { return none }
    } else {
      return none
    }

    if accept(line, edit at, ",") { continue }
    return if accept(line, edit at, "}") { fields } else { none }
  }
}

// If `token` is next, this moves past it and any spaces after it.
inline fn accept(line: [u8], edit at: Size, token: [u8]) -> Bool {
  if not line[at..].starts_with(token) { return false }
  at += token.size
  while at < line.size and line[at] == ' ' { at += 1 }
  true
}

inline fn Reader.read_alternates(edit self, line: [u8], edit at: Size) -> Bool {
  if not accept(line, edit at, "[") { return false }
  if accept(line, edit at, "]") { return true }
  loop {
    name = @read_string(line, edit at) else return false
    @alternates.push(name)
    if not accept(line, edit at, ",") { return accept(line, edit at, "]") }
  }
}

// Any number of up to this many digits fits in an Int.
const max_digits = 18

inline fn read_score(line: [u8], edit at: Size) -> Int? {
  is_negative = line.get(at) == '-'
  start = at + Int(is_negative)
  var magnitude = 0
  at = start
  while at < line.size and line[at].is_digit() {
    if at - start == max_digits { return none }
    magnitude = 10 * magnitude + Int(line[at] - '0')
    at += 1
  }

  if at == start or (line[start] == '0' and (is_negative or at > start + 1)) { return none }
  if is_negative { -magnitude } else { magnitude }
}

const plain = ascii_set_where(byte => ' ' <= byte <= '~' and byte != '"' and byte != '\\')

// Reads a string that's allowed as an id or a name.
inline fn Reader.read_string(edit self, line: [u8], edit at: Size) -> Quoted? {
  if line.get(at) != '"' { return none }
  start = at + 1
  end = line.skip(start, plain)
  if line.get(end) != '"' or end == start or line[start] == ' ' {
    (text, after) = try @decode(line, start)
    at = after
    return text
  }

  at = end + 1
  Quoted { start, size: end - start, is_plain: true }
}

// Decodes the string whose contents begin at `from`, and also returns where it ends.
fn Reader.decode(edit self, line: [u8], from: Size) -> (Quoted, Size)? {
  start = @decoded.size
  var at = from
  loop {
    end = line.skip(at, plain)
    @decoded.extend(line[at..end])
    if (try line.get(end)) == '"' {
      if (try @decoded[start..].utf8()).is_blank() { return none }
      return (Quoted { start, size: @decoded.size - start, is_plain: false }, end + 1)
    }

    (character, size) = try if line[end] == '\\' {
      unescape(line[end..])
    } else {
      line.decode_char(end)
    }

    if is_control(character) { return none }
    @decoded.extend("{character}")
    at = end + size
  }
}

// Returns an escape's character and size. Surrogates are left to the JSON decoder.
fn unescape(escape: [u8]) -> (Char, Size)? {
  letter = try escape.get(1)
  if letter is '"' | '\\' | '/' { return (Char(letter), 2) }
  if letter != 'u' { return none }
  code = try (try escape.slice(2, 6)).parse_digits(16)
  (try Char.of(u32(code)), 6)
}
