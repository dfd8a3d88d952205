// The rules for suggestions in SPEC.md and NOTES.md, written in the slow and obvious way.
import random
import ./shows { Change, Line, Mention, Show }

pub type Model { current: List<Show> = [] }

pub fn Model.new() -> Model { Model {} }

pub fn Model.apply(edit self, batch: [Change]) {
  for change in batch {
    match change {
      :put(show) => {
        @current.retain(other => other.id != show.id)
        @current.push(show)
      }
      :withdraw(id) => @current.retain(other => other.id != id)
    }
  }
}

// Returns how many shows and withdrawals the batch counts as.
pub fn Model.apply_lines(edit self, batch: [Line]) -> (Size, Size) {
  var changed = Set<Text>()
  for line in batch {
    match line {
      :change(change) => {
        @apply([change])
        changed.add(change.id())
      }
      :score(id, score) => for edit show in @current {
        if show.id != id { continue }
        show.score = score
        changed.add(id)
      }
    }
  }

  shows = @current.count(show => changed.has(show.id))
  (shows, changed.size - shows)
}

pub fn Model.suggest(self, prefix: Str, limit: Size, by_words: Bool = false) -> List<Show> {
  typed = key(prefix)
  var matching = @current.filter(show => {
    if by_words {
      return matches_by_words(show.title, prefix)
        or show.alternates.any(name => matches_by_words(name, prefix))
    }

    key(show.title).starts_with(typed) or show.alternates.any(name => key(name).starts_with(typed))
  })

  // The lowest score has no negative, so its bits are flipped.
  matching.sort_by(show => (~show.score, key(show.title), show.title[..], show.id[..]))
  matching.truncate(limit)
  matching
}

// Each plain form, and the characters that match it.
pub const plain_forms: List<(Text, Text)> = [
  ("'", "‘’\u{201a}\u{201b}"),
  ("\"", "“”„\u{201f}"),
  ("-", "–—\u{2015}\u{fe58}\u{fe63}"),
  (" ", "\u{2000}\u{2001}\u{2002}\u{2003}\u{2004}\u{2005}\u{2006}\u{2007}\u{2008}\u{2009}\u{200a}"),
  (" ", "\u{a0}\u{202f}\u{205f}\u{3000}"),
  ("⦅", "｟"),
  ("⦆", "｠"),
  ("¢", "￠"),
  ("£", "￡"),
  ("¬", "￢"),
  ("¯", "￣"),
  ("¦", "￤"),
  ("¥", "￥"),
  ("₩", "￦"),
  ("", unseen),
]

pub const unseen: Text = "\u{200c}\u{200d}\u{2060}\u{20e3}\u{feff}"
  + characters(0xfe00, 0xfe0f)
  + characters(0xe0100, 0xe01ef)

fn characters(first: u32, last: u32) -> Text {
  var text = ""
  for code in first..=last {
    text.push_char(Char.of(code) else panic("it isn't a surrogate"))
  }

  text
}

const plain_by_character: Map<Char, Text> = Map.of_pairs(
  plain_forms.flat_map(((plain, others)) => others.char_list().map(other => (other, copy plain)))
)

pub fn plain_form(character: Char) -> Text? { plain_by_character.get(character) }

// Drops case and accents from the letters that the tests use, without the program's libraries.
fn key(name: Str) -> Text {
  if name.is_ascii() { return name.lower_ascii() }

  var plain = ""
  for character in name.chars {
    match character {
      'á' | 'Á' | 'ä' => plain.add("a")
      'Ω' | 'ώ' => plain.add("ω")
      'Я' => plain.add("я")
      '\u{301}' => {}
      else => plain.add(plain_form(character) else "{character.lower_ascii()}")
    }
  }

  plain
}

// This too only knows the characters that the tests use.
fn words_of(text: Str) -> List<Text> {
  var spaced = key(text).replace("'", "")
  for separator in `_-&¿"⦅⦆¢£¬¯¦¥₩`.chars { spaced = spaced.replace("{separator}", " ") }
  spaced.words().filter_map(run => {
    var word = run
    while word.strip_prefix(vowel_sign) is some(rest) { word = rest }
    if word.is_empty() { none } else { copy word }
  })
}

// A combining mark that isn't an accent.
const vowel_sign = "\u{93e}"

const small_words: List<Text> = ["a", "an", "and", "in", "of", "on", "the"]

pub fn has_a_word(text: Str) -> Bool { not words_of(text).is_empty() }

pub fn matches_by_words(name: Str, typed: Str) -> Bool {
  joined = words_of(typed).join("")
  if joined.is_empty() { return key(name).starts_with(key(typed)) }

  for words in [words_of(name), words_of(name.replace("&", " and "))] {
    for at, word in words {
      may_start = at == 0 or (at < 16 and not small_words.has(word))
      if may_start and words[at..].join("").starts_with(joined) { return true }
    }
  }

  false
}

// Returns the segment whose change to an id a merge carries over, given what each says about that
// id.
pub fn carried_given(mentions: [Mention], is_chosen: [Bool]) -> Size? {
  newest = try mentions.find_last_where(mention => mention != :absent)
  hides_a_show = any at in 0..newest { mentions[at] == :listed and not is_chosen[at] }
  if is_chosen[newest] and (mentions[newest] == :listed or hides_a_show) { newest } else { none }
}

test "only a current show is carried over" {
  expect carried_given([:listed, :listed, :absent], [true, true, false]) == 1
  expect carried_given([:listed, :absent, :listed], [true, true, false]) is none
  expect carried_given([:listed, :absent, :withdrawn], [true, true, false]) is none
}

test "a withdrawal is dropped once it has nothing left to hide" {
  expect carried_given([:listed, :absent, :withdrawn], [false, true, true]) == 2
  expect carried_given([:listed, :absent, :withdrawn], [true, false, true]) is none
  expect carried_given([:absent, :withdrawn], [false, true]) is none
}

// The numbers of the segments that are merged to make room, and of those that are passed over.
pub data Room { merged: List<Size>, passed_over: List<Size> }

// `in_order` has each segment's number, starting with the one that's due to be merged first.
pub fn make_room(in_order: [Size], damaged: [Size]) -> Room? {
  var room = Room { merged: [], passed_over: [] }
  for number in in_order {
    if room.merged.size == 8 { break }
    if damaged.has(number) { room.passed_over.push(number) } else { room.merged.push(number) }
  }

  if room.merged.size < 2 { none } else { room }
}

pub const prefixes: List<Text> = [
  "", "a", "B", "aa", "ab", "Ba", "abb", "baab", "aabab", "c", "ac", "Á", "äb", "ω", "Яa", "日",
]

const ascii_letters: List<Text> = ["a", "a", "b", "b", "A", "B"]

// "_" comes after the capitals and before the small letters.
pub const mixed_letters: List<Text> = [
  "a",
  "A",
  "á",
  "Á",
  "ä",
  "a\u{301}",
  "b",
  "B",
  "_",
  "Ω",
  "ώ",
  "Я",
  "я",
  "日",
]

pub const word_pieces: List<Text> = [
  "a",
  "Á",
  "b",
  "B ",
  " b",
  "n",
  "d",
  "日",
  "1",
  vowel_sign,
  " ",
  "-",
  "¿",
  "&",
  "'",
  "’",
  " the ",
  " And",
]

pub fn random_name(edit rng: random.Rng, letters: [Text], longest: Size = 6) -> Text {
  var name = ""
  for _ in 0..=rng.below(longest) { name.add(letters[rng.below(letters.size)]) }
  name
}

// There are few ids, letters and scores, so shows often replace each other, share names and tie.
pub fn random_batch(edit rng: random.Rng) -> List<Change> {
  letters = if rng.below(2) == 0 { ascii_letters } else { mixed_letters }
  var batch = List<Change>()
  for _ in 0..=rng.below([3, 20, 120][rng.below(3)]) {
    id = "{rng.below(100)}"
    if rng.below(4) == 0 {
      batch.push(:withdraw(id))
      continue
    }

    title = random_name(edit rng, letters)
    alternates = List.filled_by(rng.below(4), _ => random_name(edit rng, letters))
    batch.push(:put(Show { id, title, alternates, score: rng.below(8) - 2 }))
  }

  batch
}

// Score lines, some of them for ids that are never listed, and often among other lines.
pub fn random_lines(edit rng: random.Rng) -> List<Line> {
  var lines = List.filled_by(rng.below(80), _ => Line.score("{rng.below(110)}", rng.below(8) - 2))
  if rng.below(3) > 0 {
    lines.append(random_batch(edit rng).map(change => Line.change(change)))
  }

  rng.shuffle(edit lines)
  lines
}
