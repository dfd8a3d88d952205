import cli

// The same command as main's, with text in place of the folder.
type Command = suggest(store: Text, prefix: Text, Options) | other
data Options { limit: Int?, by_words: Bool }

Command is cli.Cli
Options is cli.Cli { limit as "-n --limit", by_words as "--words" }

test "the usual searches are recognized" {
  expect search(["suggest", "tv", ""]) == Search { store: 1, prefix: 2, limit: none }
  expect search(["suggest", "tv", "-n", "5", "--", "-n"])
    == Search { store: 1, prefix: 5, limit: 5 }
  expect search(["suggest", "tv", "--words", "--", "--words"])
    == Search { store: 1, prefix: 4, limit: none, by_words: true }
}

test "a wrong folder or limit is left to std/cli to refuse" {
  expect search(["suggest", "", "s"]) is none and search(["suggest", "--", "-", "s"]) is none
  expect search(["suggest", "tv", "s", "-n", "0"]) is none
}

test "whatever is recognized means the same to std/cli" {
  set_time_limit(120s)
  choices = ["tv", "", "--", "-n", "--limit", "07", "-x", "help", "--words"]
  count = each(0..=5)
  for number in 0..choices.size.pow(count) {
    var arguments: List<Str> = ["suggest"]
    for place in 0..count {
      arguments.push(choices[number / choices.size.pow(place) % choices.size])
    }

    found = search(arguments) else continue
    options = Options { limit: found.limit, by_words: found.by_words }
    expect cli.parse<Command>("titles", arguments)
      == :suggest(arguments[found.store], arguments[found.prefix], options)
  }
}
