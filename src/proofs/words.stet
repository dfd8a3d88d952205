// Typing more only adds to the joined words.
part of words

proof fn words_only_grow(start: [Char], text: [Char]) {
  require start.is_prefix_of(text)
  claim join(words_in(text)).starts_with(join(words_in(start)))
  decreases text.size

  if start.size < text.size { words_only_grow(start, text[..text.size - 1]) }
}

proof fn start_has_first_words(typed: Str, key: Str) {
  claim if key.starts_with(typed) { joined_words(key).starts_with(joined_words(typed)) }

  if key.starts_with(typed) { words_only_grow(typed.char_list(), key.char_list()) }
}

proof fn word_is_at_its_start(words: [List<u8>], joined: [u8], starts: [Size], index: Int) {
  require are_joined(words, joined, starts), 0 <= index < words.size

  spec end = starts.get(index + 1) else joined.size
  claim starts[index] <= end <= joined.size
  claim joined[starts[index]..end] == words[index]
  claim joined[starts[index]..] == join(words[index..])
}

proof fn first_word_is_a_start(words: [List<u8>], mark: Mark) {
  claim words.is_empty()
    or is_from_a_start(
      Item { key: join(words).lower_ascii(), lead: Lead { mark } },
      words,
      mark,
      16,
    )
}
