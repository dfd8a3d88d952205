import crc
import random
import system { FakeDisk }
import ./blocks { Reader, Window }
import ./helpers { here }
import ./items { Lead, Node }
import ./model
import ./shows { search_key }

with Fs, Disk, FileInfo, FileControl = FakeDisk.new()

// Returns the words of a text, with a space between each two.
fn spaced(text: Str) -> Text {
  words = Words(search_key(text))
  var shown = copy words.joined
  for index, start in reverse words.starts {
    if index > 0 { shown.insert(start, " ") }
  }

  shown
}

test spaced {
  "Grey’s Anatomy"        => "greys anatomy"
  "'Allo 'Allo!"          => "allo allo"
  "Hawaiʻi Five-0"        => "hawaii five 0"
  "Grey´s"                => "grey s"
  "x\u{200b}y\u{200c}z"   => "x yz"
  "M*A*S*H"               => "m a s h"
  "¿Quién mató a Sara?"   => "quien mato a sara"
  "8½_Ⅱ"                  => "8½ ⅱ"
  "進撃の巨人・完結編"    => "進撃の巨人 完結編"
  "पंचायत २"               => "पंचायत 2"
  "\u{93e}x \u{93e}y"     => "x y"
  "x'\u{93e}y ❤\u{fe0f}z" => "x\u{93e}y z"
  "¿ ' &"                 => ""
}

test "an ASCII character has the role of its category, unless it's the apostrophe" {
  character = Char(u8(each(0..0x80)))
  expect character == '\'' or role_of(character) == role_in(unicode.category(character))
}

// As for the test of keys in shows.tests, raise `key_version` whenever you change this checksum.
test "words are found as they were for the segments already on disk" {
  set_time_limit(120s)
  var roles = List<u8>()
  for code in 0..0x11_0000 {
    roles.push(u8(Int(role_of(Char.of(u32(code)) else continue))))
  }

  expect crc.crc32c(0, roles) == 603_685_043
}

// Returns those of the typed texts that lead to a name, in a tree that has no other.
fn finding(name: Str, typed: [Text]) -> List<Text> {
  var tree = names.Builder(), root = Node { offset: 0, size: 0 }
  add_name(edit tree, search_key(name), Mark { score: 0, rank: 0 })
  blocks.save(here(), "tree", 1, 0, (edit stream) => {
    root.offset = replace(edit tree, names.Builder()).write(edit stream)
  })

  file = Reader.open(here(), "tree", 1)
  typed.filter(text => {
    var leads = List<Lead>(), window = Window()
    names.find(file, edit window, root, Words(search_key(text)).joined, 0, edit leads)
    not leads.is_empty()
  })
}

fn expect_found(name: Str, by: [Text], not_by: [Text]) { expect finding(name, by + not_by) == by }

test "a name is found by any word, without its punctuation" {
  expect_found("The Office", ["off", "the o", "t", "THEOFFICE"], ["ffice", "offices"])
  expect_found("Spider-Man", ["spiderm", "spider m", "spi der", "man"], ["spider n"])
  expect_found("M*A*S*H", ["mash", "m.a.s", "sh"], ["ash"])
  expect_found("9-1-1", ["911", "11"], ["19"])
  expect_found("¿Quién mató a Sara?", ["quien", "¿quié", "mato a s"], ["a sara", "mato sara"])
  expect_found("Sinbad", ["sin bad"], ["bad"])
  expect_found("Breaking Bad", ["bad", " bad! "], ["bad breaking"])
  expect_found("Grey’s Anatomy", ["greys", "grey's a", "an"], ["s"])
  expect_found("L'amica geniale", ["lamica", "l amica"], ["amica"])
  expect_found("Theodore", ["the o"], ["o"])
}

test "a small word starts a match only as the first word" {
  expect_found("Game of Thrones", ["game of t", "t"], ["o", "game t"])
  word = each("A", "An", "And", "In", "Of", "On", "The", "Á", "'an'")
  expect_found("...{word} X", ["{word} x"], [])
  expect_found("X {word} Y {word}z", ["{word}z"], ["{word} y"])
}

test "only the first 16 words start a match, which may run on past them" {
  name = "x ".repeat(7) + "the ".repeat(8) + "last late later"
  expect_found(name, ["last", "last late later", name], ["late"])
}

test "a name with an ampersand is read twice" {
  expect_found("Law & Order", ["law order", "law & order", "law and order", "o"], ["and"])
  expect_found("Law and Order", ["law and order"], ["law order", "law & order"])
  expect_found("AT＆T", ["att", "at and t", "t"], ["and t"])
  expect_found("& the Rest", ["and the", "the rest"], [])
  expect_found("&", ["and"], ["x"])
  expect_found("X & Y & Z", ["x y z", "x and y and z", "y and z"], ["x and y z", "x y and z"])
  expect_found("x & ".repeat(8) + "y & z", ["y z", "x and y and z"], ["y and z"])
}

test "a name is found by just the texts that the model says" (seed: u64) {
  set_time_limit(120s)
  var rng = random.new(seed)
  pieces = List.filled_by(1 + rng.below(80), _ => model.random_name(edit rng, model.word_pieces, 1))
  name = pieces.join("")
  parts = List.filled_by(pieces.size, at => pieces[at..].first_items(1 + rng.below(8)).join(""))
  typed = (parts + parts.map(part => part.replace("&", "and"))).filter(model.has_a_word)
  expect finding(name, typed) == typed.filter(text => model.matches_by_words(name, text))
}
