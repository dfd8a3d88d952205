// Recognizes the usual ways to ask for suggestions, since setting up std/cli takes a tenth as long
// as a whole search. Every other command line is left to std/cli.

// `store` and `prefix` are indexes of words.
pub data Search { store: Size, prefix: Size, limit: Int?, by_words: Bool = false }

pub fn search(words: [Str]) -> Search? {
  if words.first() != "suggest" { return none }

  var operands = List<Size>(), limit: Int? = none, by_words = false
  var has_options = true, at: Size = 1
  while words.get(at) is some(word) {
    if not has_options or not word.starts_with("-") {
      operands.push(at)
    } else if word == "--" {
      has_options = false
    } else if word == "-n" or word == "--limit" {
      at += 1
      count = try (try words.get(at)).parse_digits(10)
      if count == 0 { return none }
      limit = count
    } else if word == "--words" {
      by_words = true
    } else {
      return none
    }

    at += 1
  }

  [store, prefix] = operands[..] else return none
  if words[store].is_empty() or words[store].starts_with("-") { return none }
  Search { store, prefix, limit, by_words }
}
