// A group's pieces hold the same names, whether they're apart or joined.
part of groups

proof fn first_piece_is_first(pieces: [List<u8>]) {
  require not pieces.is_empty()
  claim names_in(pieces) == items_in(pieces[0]) + names_in(pieces[1..])
}

proof fn pieces_join(pieces: [List<u8>]) {
  require every piece in pieces { are_items(piece) }

  spec joined = pieces.flat_map(piece => piece)
  claim are_items(joined) and items_in(joined) == names_in(pieces)

  decreases pieces.size

  if pieces.last() is some(last) {
    earlier = pieces[..pieces.size - 1]
    pieces_join(earlier)
    items.items_join(earlier.flat_map(piece => piece), last)
  }
}
