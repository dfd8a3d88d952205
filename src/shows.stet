// Shows, the changes that a batch makes to them, and the order in which they're suggested.
import bytes { Bytes }
import text_search
import unicode

// The id says which show this is, since a title can change and two shows can share one.
pub data Show { id: Text, title: Text, alternates: List<Text> = [], score: Int }

// A change replaces all that earlier changes said about its id.
pub type Change = put(Show) | withdraw(id: Text)

pub Change is Bytes { is_saved = true }

pub fn Change.id(self) -> Str {
  match self {
    :put(show) => show.id
    :withdraw(id) => id
  }
}

// A batch's line makes a change, or gives a new score to the current show with an id, if any.
pub type Line = change(Change) | score(id: Text, score: Int)

// For claims about every id.
pub spec data Id { bytes: List<u8> }

// For proofs and tests, what a segment says about an id.
pub type Mention = absent | listed | withdrawn

// No id or name has one of these.
pub fn is_control(character: Char) -> Bool { character is '\u{0}'..='\u{1f}' | '\u{7f}'..='\u{9f}' }

// A segment's trees and its order of ties come from search keys and their words. So this has to go
// up whenever those change, and then older segments aren't searched until they've been merged.
pub const key_version = 3

// Returns the form in which names and prefixes are compared, which has no case and no accents.
pub fn search_key(text: Str) -> Text {
  if text.is_ascii() { return text.lower_ascii() }
  var key = List<u8>()
  append_key(edit key, text)
  key.into_text() else panic("keys are made of whole characters")
}

// Appends `search_key(text)`.
pub fn append_key(edit out: List<u8>, text: Str) {
  start = out.size
  for character in text.chars {
    key = latin_keys.get(Int(character)) else 0
    if key == 0 {
      out.truncate(start)
      out.extend(plain_search_key(text))
      return
    }

    out.push(u8.wrap(key))
    if key > 0xff { out.push(u8(key >> 8)) }
  }
}

fn plain_search_key(text: Str) -> Text {
  var plain = ""
  plain.reserve(text.size)
  for character in text.chars {
    if not is_unseen(character) { plain.push_char(plain_form(character)) }
  }

  text_search.fold(unicode.nfc(plain))
}

// Joiners, the keycap, variation selectors and the byte-order mark. U+200B separates words, so it
// stays.
fn is_unseen(character: Char) -> Bool {
  character is '\u{200c}' | '\u{200d}' | '\u{2060}' | '\u{20e3}' | '\u{feff}'
    or character is '\u{fe00}'..='\u{fe0f}' | '\u{e0100}'..='\u{e01ef}'
}

// The quotes, dashes, spaces and full-width signs that `text_search.fold` doesn't know.
fn plain_form(character: Char) -> Char {
  match character {
    '\u{201a}' | '\u{201b}' => '\''
    '\u{201f}' => '"'
    '\u{2015}' | '\u{fe58}' | '\u{fe63}' => '-'
    '\u{2000}'..='\u{200a}' | '\u{205f}' => ' '
    '\u{ff5f}' => '⦅'
    '\u{ff60}' => '⦆'
    '\u{ffe0}' => '¢'
    '\u{ffe1}' => '£'
    '\u{ffe2}' => '¬'
    '\u{ffe3}' => '¯'
    '\u{ffe4}' => '¦'
    '\u{ffe5}' => '¥'
    '\u{ffe6}' => '₩'
    else => character
  }
}

// No character before this one combines with a neighbor, so each has a key of its own.
const latin_end = 0x300

// The one or two bytes of each such character's key, or 0 if it has another size.
const latin_keys: List<u16> = List.filled_by(latin_end, code => {
  key = plain_search_key("{Char.of(u32(code)) else panic("it's below the surrogates")}")
  u16.of(key.bytes.load_le64_padded()) else 0
})

// A show with the key that it's alphabetized by, which is too slow to work out at each comparison.
pub type Ranked { pub readonly show: Show, pub readonly title_key: Text }

pub fn Ranked.new(take show: Show) -> Ranked {
  title_key = search_key(show.title)
  Ranked { show, title_key }
}

// Returns whether this show is suggested before the other.
pub fn Ranked.outranks(self, other: Ranked) -> Bool {
  claim if @show.score != other.show.score { result == (@show.score > other.show.score) }
  claim if @show.score == other.show.score and @title_key != other.title_key {
    result == (@title_key < other.title_key)
  }

  if @show.score != other.show.score { return @show.score > other.show.score }
  if @title_key != other.title_key { return @title_key < other.title_key }
  if @show.title != other.show.title { return @show.title < other.show.title }
  @show.id < other.show.id
}

// Any set of shows has just one order, so it can't depend on which segments they're in.
pub proof fn ranking_is_a_total_order(a: Ranked, b: Ranked, c: Ranked) {
  claim not (a.outranks(b) and b.outranks(a))
  claim if a.show.id != b.show.id { a.outranks(b) or b.outranks(a) }
  claim if a.outranks(b) and b.outranks(c) { a.outranks(c) }
}
