// Recognizes the usual ways to ask for suggestions, since setting up std/cli takes a tenth as long
// as a whole search. Every other command line is left to std/cli.

// `store` and `prefix` are indexes of arguments.
pub data Search { store: Size, prefix: Size, limit: Int?, by_words: Bool = false }

pub fn search(arguments: [Str]) -> Search? {
  if arguments.first() != "suggest" { return none }

  var operands = List<Size>(), limit: Int? = none, by_words = false
  var has_options = true, at: Size = 1
  while arguments.get(at) is some(argument) {
    if not has_options or not argument.starts_with("-") {
      operands.push(at)
    } else if argument == "--" {
      has_options = false
    } else if argument == "-n" or argument == "--limit" {
      at += 1
      count = try (try arguments.get(at)).parse_digits(10)
      if count == 0 { return none }
      limit = count
    } else if argument == "--words" {
      by_words = true
    } else {
      return none
    }

    at += 1
  }

  [store, prefix] = operands[..] else return none
  if arguments[store].is_empty() or arguments[store].starts_with("-") { return none }
  Search { store, prefix, limit, by_words }
}
