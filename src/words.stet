// The words of a name, for searches that can start at any of them and ignore punctuation.
//
// A segment has a second tree for those searches. It holds each name once for each starting word,
// as its words joined from there on. So changing what's here changes the file format.
import unicode
import ./items { Mark }
import ./names

const max_starting_words = 16

// What a character does to the words of a text. A number counts as a letter.
type Role = letter | combining | apostrophe | separator

inline fn role_of(character: Char) -> Role {
  match character {
    'a'..='z' | 'A'..='Z' | '0'..='9' => :letter
    '\'' => :apostrophe
    else => if Int(character) < 0x80 { :separator } else { role_in(unicode.category(character)) }
  }
}

fn role_in(category: unicode.Category) -> Role {
  match category.label[0] {
    'L' | 'N' => :letter
    'M' => :combining
    else => :separator
  }
}

// The words of a search key, with nothing between them, and the offset at which each starts.
pub type Words { pub readonly joined: Text, starts: List<Size> }

pub fn Words.new(key: Str) -> Words {
  var joined = "", starts = List<Size>(), is_in_word = false
  for character in key.chars {
    match role_of(character) {
      :letter => {
        if not is_in_word { starts.push(joined.size) }
        is_in_word = true
        joined.push_char(character)
      }
      :combining => if is_in_word { joined.push_char(character) }
      :apostrophe => {}
      :separator => is_in_word = false
    }
  }

  Words { joined, starts }
}

fn is_small(word: Str) -> Bool { word is "a" | "an" | "and" | "in" | "of" | "on" | "the" }

// Adds a name to a tree of words, given its search key.
pub fn add_name(edit tree: names.Builder, key: Str, mark: Mark) {
  add_reading(edit tree, Words(key), mark)
  if key.has('&') {
    add_reading(edit tree, Words(key.replace("&", " and ")), mark)
  }
}

fn add_reading(edit tree: names.Builder, words: Words, mark: Mark) {
  for index, start in words.starts.first_items(max_starting_words) {
    end = words.starts.get(index + 1) else words.joined.size
    if index == 0 or not is_small(words.joined[start..end]) {
      tree.add(words.joined.bytes[start..], words.joined.size - start, mark)
    }
  }
}
