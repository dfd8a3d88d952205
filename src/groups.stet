// Names on their way into a prefix tree, grouped by the byte that their keys go on with.
import ./items { Item, Lead, Mark, are_items, item_in, items_in, next_item }

part proofs/groups

// Names go to too many lists at once for the processor to fetch ahead in each by itself.
const write_ahead = 256

pub const piece_size = 64 * 1024

// Names, in the order that they were added. A large group is held in pieces, so it's never copied
// as it grows, and the groups below it can reuse each piece's memory once that has been dealt out.
pub type Group { full: List<List<u8>> = [], last: List<u8> = [] }
  claim are_items(@last) and every piece in @full { are_items(piece) }

pub spec fn Group.names(self) -> [Item] { names_in(@full) + items_in(@last) }

spec fn names_in(pieces: [List<u8>]) -> [Item] { pieces.flat_map(piece => items_in(piece)) }

// Readies `last` for the next name.
inline fn Group.make_room(edit self) {
  claim @names() == (old self).names()

  if @last.size > piece_size - 256 { @start_piece() }
  @last.prefetch(@last.size + write_ahead)
}

fn Group.start_piece(edit self) {
  claim @names() == (old self).names()

  @full.push(@last.take())
  @last.reserve_exact(piece_size)
}

pub fn Group.is_empty(self) -> Bool {
  claim if result { @names().is_empty() }

  @last.is_empty() and @full.is_empty()
}

// Keeps the memory of one piece.
pub fn Group.clear(edit self) {
  claim @names().is_empty()

  @full.clear()
  @last.clear()
}

pub fn Group.first_piece(self) -> [u8] {
  claim items_in(result).is_prefix_of(@names())

  proof if not @full.is_empty() { first_piece_is_first(@full) }
  if @full.is_empty() { @last } else { @full[0] }
}

// Puts all the names in the first piece.
pub fn Group.join(edit self) {
  claim items_in(@first_piece()) == (old self).names()

  if not @full.is_empty() {
    @full.push(@last.take())
    proof pieces_join(@full)
    @last = @full.take().flatten()
  }
}

// Removes and returns the longest start that all the keys share.
pub fn Group.remove_shared_start(edit self) -> List<u8> {
  claim not result.has(0) and all_start_with((old self).names(), result)
  claim @names() == all_after((old self).names(), result.size)

  var at = 0
  first = next_item(@first_piece(), edit at)
  var shared = copy first[..first.find_or_end(0)]
  for done, piece in @full {
    invariant not shared.has(0)
    invariant every earlier in @full[..done] { all_start_with(items_in(earlier), shared) }

    shorten_to_shared(edit shared, piece)
  }

  shorten_to_shared(edit shared, @last)
  prove every piece in @full { all_start_with(items_in(piece), shared) }

  if not shared.is_empty() {
    spec before = @full
    for done in 0..@full.size {
      invariant @full.size == before.size and @full[done..] == before[done..]
      invariant every piece in @full { are_items(piece) }
      invariant names_in(@full[..done]) == all_after(names_in(before[..done]), shared.size)

      spec earlier = @full[..done]
      @full[done] = without_start(@full[done], shared)
      prove @full[..done + 1] == earlier + [@full[done]]
      prove before[..done + 1] == before[..done] + [before[done]]
    }

    @last = without_start(@last, shared)
  }

  shared
}

pub spec fn all_start_with(names: [Item], start: [u8]) -> Bool {
  every name in names { name.key.starts_with(start) }
}

pub spec fn all_after(names: [Item], size: Int) -> [Item] { names.map(name => name.after(size)) }

fn shorten_to_shared(edit shared: List<u8>, names: [u8]) {
  proved require not shared.has(0)
  claim (old shared).starts_with(shared) and all_start_with(items_in(names), shared)

  var at = 0
  while at < names.size and not shared.is_empty() {
    invariant (old shared).starts_with(shared) and all_start_with(items_in(names[..at]), shared)

    name = next_item(names, edit at)
    shared.truncate(shared.common_prefix(name).size)
  }
}

fn without_start(names: [u8], start: [u8]) -> List<u8> {
  proved require all_start_with(items_in(names), start)
  claim are_items(result) and items_in(result) == all_after(items_in(names), start.size)

  var shortened = List<u8>(), at = 0
  shortened.reserve(names.size)
  while at < names.size {
    invariant items_in(shortened) == all_after(items_in(names[..at]), start.size)

    name = next_item(names, edit at)
    items.put_item(edit shortened, name[start.size..], name.size - start.size)
  }

  shortened
}

// Returns the fewest names that fill `size` bytes, or all of the first piece, and deals out the
// rest.
pub fn Group.split(edit self, size: Int, edit groups: Groups) -> List<u8> {
  proved require groups.are_dealt([])
  claim items_in(result).is_prefix_of((old self).names())
  claim groups.are_dealt((old self).names()[items_in(result).size..])

  spec names = @names()
  kept = copy @first_piece()[..end_of_first(@first_piece(), size)]
  pieces = @full.take()
  var skipped = kept.size
  spec var dealt_names = List<Item>()
  for done, piece in take pieces {
    invariant skipped == if done == 0 { kept.size } else { 0 }
    invariant done > 0 or dealt_names.is_empty()
    invariant done == 0 or items_in(kept) + dealt_names == names_in((old @full)[..done])
    invariant groups.are_dealt(dealt_names)

    groups.deal(piece[skipped..])
    spec dealt_names = dealt_names + items_in(piece[skipped..])
    skipped = 0
  }

  groups.deal(@last[skipped..])
  spec dealt_names = dealt_names + items_in(@last[skipped..])
  prove items_in(kept) + dealt_names == names
  prove groups.are_dealt(dealt_names)
  kept
}

// Returns the end of the fewest names that fill `size` bytes, or of all that there are.
pub fn end_of_first(names: [u8], size: Int) -> Size {
  claim result <= names.size
  claim items_in(names) == items_in(names[..result]) + items_in(names[result..])

  var at = 0
  while at < min(size, names.size) { _ = next_item(names, edit at) }

  at
}

// For each byte, the names whose keys go on with it, less that byte. Keys that have ended are at 0.
pub data Groups { by_byte: List<Group> } where by_byte.size == 256

// Whether the groups have just these names, and each has them in this order.
pub spec fn Groups.are_dealt(self, names: [Item]) -> Bool {
  every byte in 0..256 { @by_byte[byte].names() == dealt(names, byte) }
}

pub spec fn dealt(names: [Item], byte: Int) -> [Item] {
  names.filter(name => name.first_byte() == byte).map(name => rest_of(name))
}

pub spec fn rest_of(name: Item) -> Item { name.after(Int(name.first_byte() != 0)) }

pub fn Groups.new() -> Groups {
  claim result.are_dealt([])

  Groups { by_byte: List.filled(256, Group {}) }
}

// Whether each group is as it was before, followed by its share of these names.
pub spec fn Groups.have_gained(self, before: Groups, names: [Item]) -> Bool {
  every byte in 0..256 {
    @by_byte[byte].names() == before.by_byte[byte].names() + dealt(names, byte)
  }
}

// The key is the first `size` bytes of `source`, with ASCII capitals as small letters.
pub inline fn Groups.add(edit self, source: [u8], size: Size, mark: Mark) {
  claim size <= source.size
  claim if not source[..size].has(0) {
    @have_gained(old self, [Item { key: source[..size].lower_ascii(), lead: Lead { mark } }])
  }

  if size == 0 { return @by_byte[0].add(source, 0, mark) }
  @by_byte[source[0].lower_ascii()].add(source[1..], size - 1, mark)
}

inline fn Group.add(edit self, source: [u8], size: Size, mark: Mark) {
  claim size <= source.size
  claim if not source[..size].has(0) {
    @names()
      == (old self).names() + [Item { key: source[..size].lower_ascii(), lead: Lead { mark } }]
  }

  @make_room()
  items.put_name(edit @last, source, size, mark)
}

inline fn Group.add_item(edit self, source: [u8], size: Size) {
  claim size <= source.size and @names() == (old self).names() + [item_in(source[..size])]

  @make_room()
  items.put_item(edit @last, source, size)
}

fn Groups.deal(edit self, names: [u8]) {
  claim @have_gained(old self, items_in(names))

  var at = 0
  while at < names.size {
    invariant 0 <= at <= names.size and are_items(names[..at])
    invariant @have_gained(old self, items_in(names[..at]))

    spec before = self
    name = next_item(names, edit at)
    rest_size = name.size - Int(name[0] != 0)
    @by_byte[name[0]].add_item(names[at - rest_size..], rest_size)
    prove names[at - rest_size..][..rest_size] == name[Int(name[0] != 0)..]
    prove item_in(name).first_byte() == name[0]
    proof items.start_is_dropped(name, Int(name[0] != 0))
    prove @have_gained(before, [item_in(name)])
  }
}
