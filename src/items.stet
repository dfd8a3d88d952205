// The items that a node of a prefix tree is made of, as they're packed in its block.
//
// An item is a run of bytes that has what's left of a key, a zero byte, a rank (4 bytes) and a
// score. That's all for a name. A branch then has its node's offset and size.
import leb128 { encoding }
import ./packed { first_run, number_end, run_end }

part proofs/items

// A show's score, and its rank in its segment. A show with a lower rank outranks the others.
pub data Mark { score: Int, rank: u32 }

// Where a node's block is.
pub data Node { offset: Size, size: Size }

// A name of the marked show, or a branch to the node whose best name is that.
pub data Lead { mark: Mark, node: Node? = none }

// An item as it's read. A branch's key is its label.
pub spec data Item { key: List<u8>, lead: Lead }

// The same item, as it would be below a label of this size.
pub spec fn Item.after(self, size: Int) -> Item {
  Item { key: @key[min(max(size, 0), @key.size)..], lead: @lead }
}

// This is 0 if the key has ended.
pub spec fn Item.first_byte(self) -> u8 { @key.first() else 0 }

// Whether these bytes are whole items, with nothing left over.
pub spec fn are_items(bytes: [u8]) -> Bool {
  decreases bytes.size

  bytes.is_empty() or (run_end(bytes) > 0 and are_items(bytes[run_end(bytes)..]))
}

pub spec fn items_in(bytes: [u8]) -> [Item] {
  decreases bytes.size
  claim every item in result { not item.key.has(0) }

  if run_end(bytes) == 0 { return [] }
  [item_in(first_run(bytes))] + items_in(bytes[run_end(bytes)..])
}

pub spec fn item_in(run: [u8]) -> Item {
  Item { key: run[..run.find_or_end(0)], lead: lead_in(run[run.find_or_end(0)..]) }
}

// Reads an item from its zero byte on. One that's malformed counts as a branch, so it's no name.
spec fn lead_in(tail: [u8]) -> Lead {
  opaque

  malformed = Lead { mark: Mark { score: 0, rank: 0 }, node: Node { offset: 0, size: 0 } }
  if tail.size < 5 or number_end(tail[5..]) == 0 { return malformed }

  rank = u32(tail[1]) | (u32(tail[2]) << 8) | (u32(tail[3]) << 16) | (u32(tail[4]) << 24)
  mark = Mark { score: leb128.from_zigzag(leb128.first(tail[5..])), rank }
  rest = tail[5 + number_end(tail[5..])..]
  if rest.is_empty() { return Lead { mark } }

  offset = Size.of(leb128.first(rest)) else return malformed
  size = Size.of(leb128.first(rest[number_end(rest)..])) else return malformed
  Lead { mark, node: Node { offset, size } }
}

// The key is the first `size` bytes of `source`, with ASCII capitals as small letters.
pub inline fn put_name(edit out: List<u8>, source: [u8], size: Size, mark: Mark) {
  proved require are_items(out)
  claim size <= source.size and are_items(out)
  claim if not source[..size].has(0) {
    items_in(out)
      == items_in(old out) + [Item { key: source[..size].lower_ascii(), lead: Lead { mark } }]
  }

  spec before = out
  packed.put_size(edit out, size + 5 + packed.score_size(mark.score))
  packed.put_lowered_from(edit out, source, size)
  out.push(0)
  out.put_le32(mark.rank)
  packed.put_score(edit out, mark.score)

  spec key = source[..size].lower_ascii()
  spec run = key + tail_of(mark)
  proof run_is_added(before, run)
  proof mark_reads_back(mark)
  proof if not source[..size].has(0) { key_reads_back(key, tail_of(mark)) }
}

// The branch is marked as the first of the names below it is.
pub fn put_branch(edit out: List<u8>, label: [u8], below: [u8], node: Node) {
  proved require are_items(out), not label.has(0)
  claim are_items(out) and not items_in(below).is_empty()
  claim if items_in(below).first() is some(best) and best.lead.node is none {
    items_in(out)
      == items_in(old out) + [Item { key: label, lead: Lead { mark: best.lead.mark, node } }]
  }

  spec before = out
  var at = 0
  best = next_item(below, edit at)
  mark = best[best.find_or_end(0)..]
  node_size = packed.number_size(u64(node.offset)) + packed.number_size(u64(node.size))
  packed.put_size(edit out, label.size + mark.size + node_size)
  out.extend(label)
  out.extend(mark)
  packed.put_size(edit out, node.offset)
  packed.put_size(edit out, node.size)

  spec tail = mark + encoding(node.offset) + encoding(node.size)
  prove out == before + encoding((label + tail).size) + (label + tail)
  proof run_is_added(before, label + tail)
  proof if lead_in(mark).node is none { node_reads_back(mark, node) }
}

// Appends the first `size` bytes of `source`, which are an item.
pub inline fn put_item(edit out: List<u8>, source: [u8], size: Size) {
  proved require are_items(out)
  claim size <= source.size and are_items(out)
  claim items_in(out) == items_in(old out) + [item_in(source[..size])]

  spec before = out
  packed.put_size(edit out, size)
  packed.put_from(edit out, source, size)
  proof run_is_added(before, source[..size])
}

// Returns none if the item is malformed.
pub inline fn read_item(items: [u8], edit at: Int) -> [u8]? {
  proved require 0 <= at <= items.size, are_items(items[..at])
  claim if result is some(item) {
    old at + item.size < at <= items.size
      and item == items[at - item.size..at]
      and are_items(items[..at])
      and items_in(items[..at]) == items_in(items[..old at]) + [item_in(item)]
      and items_in(items) == items_in(items[..at]) + items_in(items[at..])
  }

  spec start = at
  item = try packed.read_run(items, edit at)
  proof run_is_passed(items, start)
  item
}

// The same, for items that were made here and have never left memory.
pub inline fn next_item(items: [u8], edit at: Int) -> [u8] {
  proved require 0 <= at <= items.size, are_items(items[..at])
  claim old at + result.size < at <= items.size and result == items[at - result.size..at]
  claim are_items(items[..at])
  claim items_in(items[..at]) == items_in(items[..old at]) + [item_in(result)]
  claim items_in(items) == items_in(items[..at]) + items_in(items[at..])

  read_item(items, edit at) else panic("these items were made in this module")
}

// `key_size` is where the item's zero byte is.
pub inline fn read_lead(item: [u8], key_size: Size) -> Lead? {
  proved require key_size == item.find_or_end(0)
  claim if result is some(lead) { lead == item_in(item).lead }

  rank = try item.le32(key_size + 1)
  var at = key_size + 5
  spec tail = item[key_size..]
  prove item[at..] == tail[5..]
  mark = Mark { score: try packed.read_score(item, edit at), rank }
  spec rest = item[at..]
  prove rest == tail[5 + number_end(tail[5..])..]
  if at == item.size { return Lead { mark } }

  offset = try packed.read_size(item, edit at)
  prove item[at..] == rest[number_end(rest)..]
  Lead { mark, node: Node { offset, size: try packed.read_size(item, edit at) } }
}
