// Items read back as they were packed, however their bytes are joined or cut.
part of items

pub proof fn items_join(a: [u8], b: [u8]) {
  require are_items(a)
  claim are_items(a + b) == are_items(b) and items_in(a + b) == items_in(a) + items_in(b)
  decreases a.size

  if not a.is_empty() {
    packed.same_run(a, a + b)
    items_join(a[run_end(a)..], b)
  }
}

proof fn run_is_added(before: [u8], run: [u8]) {
  require are_items(before), run.size <= u64.max_value()

  spec bytes = before + encoding(run.size) + run
  claim are_items(bytes) and items_in(bytes) == items_in(before) + [item_in(run)]

  items_join(before, encoding(run.size) + run)
}

proof fn run_is_passed(bytes: [u8], start: Int) {
  require 0 <= start <= bytes.size, are_items(bytes[..start]), run_end(bytes[start..]) > 0

  spec end = start + run_end(bytes[start..])
  claim are_items(bytes[..end])
  claim items_in(bytes[..end]) == items_in(bytes[..start]) + [item_in(first_run(bytes[start..]))]
  claim items_in(bytes) == items_in(bytes[..end]) + items_in(bytes[end..])

  packed.same_run(bytes[start..], bytes[start..end])
  items_join(bytes[..start], bytes[start..end])
  items_join(bytes[..end], bytes[end..])
}

// A name from its zero byte on.
spec fn tail_of(mark: Mark) -> [u8] {
  rank = mark.rank
  [0, u8.wrap(rank), u8.wrap(rank >> 8), u8.wrap(rank >> 16), u8.wrap(rank >> 24)]
    + encoding(Int(leb128.zigzag(mark.score)))
}

proof fn mark_reads_back(mark: Mark) {
  claim lead_in(tail_of(mark)) == Lead { mark }

  prove tail_of(mark)[5..] == encoding(Int(leb128.zigzag(mark.score))) + []
}

proof fn node_reads_back(name: [u8], node: Node) {
  require lead_in(name).node is none

  spec tail = name + encoding(node.offset) + encoding(node.size)
  claim name.size > 0 and lead_in(tail) == Lead { mark: lead_in(name).mark, node }

  prove name.size >= 5 and 0 < number_end(name[5..]) == name.size - 5
  packed.same_number(name[5..], tail[5..])
}

proof fn key_reads_back(key: [u8], tail: [u8]) {
  require not key.has(0), tail.first() == 0
  claim item_in(key + tail) == Item { key, lead: lead_in(tail) }
}

// Dropping bytes from the start of an item's key leaves its lead as it is.
pub proof fn start_is_dropped(run: [u8], size: Int) {
  require 0 <= size <= run.find_or_end(0)
  claim item_in(run[size..]) == item_in(run).after(size)
}
