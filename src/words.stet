// The words of a name, for searches that can start at any of them and ignore punctuation.
//
// A segment has a second tree for those searches. It holds each name once for each starting word,
// as its words joined from there on. So changing what's here needs a new `shows.key_version`.
import unicode
import ./items { Item, Lead, Mark }
import ./names

part proofs/words

const max_starting_words = 16

// What a character does to the words of a text. A number counts as a letter.
type Role = letter | combining | apostrophe | separator

inline fn role_of(character: Char) -> Role {
  match character {
    'a'..='z' | 'A'..='Z' | '0'..='9' => :letter
    '\'' => :apostrophe
    else => if Int(character) < 0x80 { :separator } else { role_in(unicode.category(character)) }
  }
}

fn role_in(category: unicode.Category) -> Role {
  match category.label[0] {
    'L' | 'N' => :letter
    'M' => :combining
    else => :separator
  }
}

spec fn ends_in_a_word(text: [Char]) -> Bool {
  last = text.last() else return false
  role = role_of(last)
  role == :letter or (role != :separator and ends_in_a_word(text[..text.size - 1]))
}

// Each run of letters, with the combining marks that follow them and without its apostrophes.
spec fn words_in(text: [Char]) -> [List<u8>] {
  claim if ends_in_a_word(text) { not result.is_empty() }

  last = text.last() else return []
  before = text[..text.size - 1]
  words = words_in(before)
  if not ends_in_a_word(text) or role_of(last) == :apostrophe { return words }
  if not ends_in_a_word(before) { return words + ["{last}".bytes] }
  words[..words.size - 1] + [words[words.size - 1] + "{last}".bytes]
}

spec fn join(words: [List<u8>]) -> [u8] { words.flat_map(word => word) }

pub spec fn joined_words(key: Str) -> [u8] { join(words_in(key.char_list())) }

// The words of a search key, with nothing between them, and the offset at which each starts.
pub type Words { pub readonly joined: Text, starts: List<Size> }

spec fn are_joined(words: [List<u8>], joined: [u8], starts: [Size]) -> Bool {
  joined == join(words)
    and starts.size == words.size
    and every index, start in starts { start == join(words[..index]).size }
}

pub fn Words.new(key: Str) -> Words {
  claim are_joined(words_in(key.char_list()), result.joined, result.starts)

  var joined = "", starts = List<Size>(), is_in_word = false
  spec var done = List<Char>()
  for character in key.chars {
    invariant done + _rest.char_list() == key.char_list()
    invariant is_in_word == ends_in_a_word(done) and are_joined(words_in(done), joined, starts)

    spec done = done + [character]
    match role_of(character) {
      :letter => {
        if not is_in_word { starts.push(joined.size) }
        is_in_word = true
        joined.push_char(character)
      }
      :combining => if is_in_word { joined.push_char(character) }
      :apostrophe => {}
      :separator => is_in_word = false
    }
  }

  Words { joined, starts }
}

fn is_small(word: Str) -> Bool { word is "a" | "an" | "and" | "in" | "of" | "on" | "the" }

// Whether the name has this mark, and is these words joined from one of the first `count` onward.
spec fn is_from_a_start(name: Item, words: [List<u8>], mark: Mark, count: Int) -> Bool {
  name.lead == Lead { mark } and any index, word in words {
    index < count
      and (index == 0 or word is not "a" | "an" | "and" | "in" | "of" | "on" | "the")
      and name.key == join(words[index..]).lower_ascii()
  }
}

// Adds a name to a tree of words, given its search key.
pub fn add_name(edit tree: names.Builder, key: Str, mark: Mark) {
  claim every name: Item {
    tree.given.has(name)
      == ((old tree.given).has(name)
        or is_from_a_start(name, words_in(key.char_list()), mark, 16)
        or (key.has('&')
          and is_from_a_start(name, words_in(key.replace("&", " and ").char_list()), mark, 16)))
  }

  // Whatever finds the name without `--words`, and has a word, finds it here too.
  claim every typed: Text {
    if key.starts_with(typed) and not joined_words(typed).is_empty() {
      any name in tree.given {
        name.lead.mark == mark and name.key.starts_with(joined_words(typed).lower_ascii())
      }
    }
  } by {
    start_has_first_words(typed, key)
    first_word_is_a_start(words_in(key.char_list()), mark)
  }

  add_reading(edit tree, key, mark)
  if key.has('&') { add_reading(edit tree, key.replace("&", " and "), mark) }
}

fn add_reading(edit tree: names.Builder, key: Str, mark: Mark) {
  spec all = words_in(key.char_list())
  claim every name: Item {
    tree.given.has(name) == ((old tree.given).has(name) or is_from_a_start(name, all, mark, 16))
  }

  words = Words(key)
  for index, start in words.starts.first_items(max_starting_words) {
    invariant every name: Item {
      tree.given.has(name)
        == ((old tree.given).has(name) or is_from_a_start(name, all, mark, index))
    }

    end = words.starts.get(index + 1) else words.joined.size
    proof word_is_at_its_start(all, words.joined, words.starts, index)
    if index == 0 or not is_small(words.joined[start..end]) {
      tree.add(words.joined.bytes[start..], words.joined.size - start, mark)
    }
  }
}
