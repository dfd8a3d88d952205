import crc
import ./model

test search_key {
  "The WIRE"      => "the wire"
  "Élite"         => "elite"
  "E\u{301}lite"  => "elite"
  "ΟΔΌΣ"          => "οδοσ"
  "οδός"          => "οδοσ"
  "か\u{3099}"    => "が"
  "Dé\u{ad}jà"    => "deja"
  ""              => ""
  "Grey’s – “A”"  => `grey's - "a"`
  "Ａ\u{a0}Ｂ！"  => "a b!"
  "Straße Łódź Æ" => "strasse lodz ae"
}

test "each character has the key of its plain form, or else the one that the libraries give it" {
  set_time_limit(120s)
  for code in 0..0xf_0000 {
    character = Char.of(u32(code)) else continue
    expect search_key("{character}")
      == (model.plain_form(character) else text_search.fold(unicode.nfc("{character}")))
  }
}

// If this fails, even through an upgrade of the toolchain, stored keys may no longer match what's
// typed. So raise `key_version` whenever you change this checksum.
test "keys are made as they were for the segments already on disk" {
  set_time_limit(120s)
  var checksum: u32 = 0
  for code in 0..0xf_0000 {
    character = Char.of(u32(code)) else continue
    checksum = crc.crc32c(checksum, search_key("{character}"))
  }

  expect (key_version, checksum) == (3, 4_181_173_258)
}

// A segment's tree and its sort take a capital for a small letter, and a zero for a key's end.
test "no character's key has an ASCII capital or a zero byte" {
  set_time_limit(120s)
  for code in 1..0x3_0000 {
    character = Char.of(u32(code)) else continue
    key = search_key("{character}")
    expect key == key.lower_ascii() and not key.has(0)
  }
}

fn ranked(id: Str, title: Str, score: Int) -> Ranked { Ranked(Show { id, title, score }) }

test "shows rank by score, then alphabetically, then by spelling and id" {
  in_order = [
    ranked("z", "Zorro", Int.max_value()),
    ranked("y", "alf", 5),
    ranked("x", "Élite", 5),
    ranked("w", "Fargo", 5),
    ranked("u", "fargo", 5),
    ranked("v", "fargo", 5),
    ranked("a", "Alf", Int.min_value()),
  ]

  for i, first in in_order {
    for j, second in in_order { expect first.outranks(second) == (i < j) }
  }
}

test "keys are made as the libraries make them, from any two Latin characters" {
  set_time_limit(120s)
  characters = List.filled_by(latin_end, code => code).filter_map(code => Char.of(u32(code)))
  for first in characters {
    text = characters.map(second => "{first}{second}").filter(pair => is_in_table(pair)).join("")
    expect search_key(text) == plain_search_key(text)
  }
}

fn is_in_table(text: Str) -> Bool { text.chars.all(character => latin_keys[Int(character)] != 0) }

test "keys are made as the libraries make them, from any text" (before: Text, after: Text) {
  text = "{before}É{after}"
  expect search_key(text) == plain_search_key(text)
}

test "an unseen character changes no key, wherever it is" {
  set_time_limit(120s)
  text = each("Fauda", "Grey’s e\u{301}", "葛城", "か\u{3099}", "и\u{306}", "\u{1112}\u{1161}", "")
  for unseen in model.unseen.chars {
    for at in 0..=text.char_count() {
      var characters = text.char_list()
      characters.insert(at, unseen)
      expect search_key(characters.map(character => "{character}").join("")) == search_key(text)
    }
  }
}
