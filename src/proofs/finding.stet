// A key is followed down a tree one node at a time, and no name that it matches is left behind.
part of names

// Whether the key goes on past this branch's label. A branch with no label has no such names.
spec fn is_on_the_way(item: Item, key: [u8]) -> Bool {
  item.lead.node is not none and 0 < item.key.size < key.size and key.starts_with(item.key)
}

spec fn is_step(item: Item, step: Step?) -> Bool {
  step is some(taken) and item.lead.node == taken.node and item.key.size == taken.label_size
}

spec fn is_wanted(item: Item, key: [u8], lowest: Int) -> Bool {
  item.key.starts_with(key) and item.lead.mark.score >= lowest
}

spec fn is_scan_of(items: [Item], key: [u8], lowest: Int, leads: [Lead], onward: Step?) -> Bool {
  (every lead in leads {
    any item in items { item.lead == lead and item.key.starts_with(key) }
  })
    and (every item in items {
      if is_wanted(item, key, lowest) { leads.has(item.lead) }
    })
    and (every item in items {
      if is_on_the_way(item, key) { is_step(item, onward) }
    })
    and (onward is none or any item in items { is_on_the_way(item, key) and is_step(item, onward) })
}

proof fn item_is_scanned(
  done: [Item],
  item: Item,
  left: [Item],
  key: [u8],
  lowest: Int,
  found: [Lead],
  earlier: Step?,
  leads: [Lead],
  onward: Step?,
) {
  require are_in_order(done + [item] + left), is_scan_of(done, key, lowest, found, earlier)
  require leads == if is_wanted(item, key, lowest) { found + [item.lead] } else { found }
  require if is_on_the_way(item, key) { is_step(item, onward) } else { onward == earlier }
  claim is_scan_of(done + [item], key, lowest, leads, onward)
}

proof fn rest_is_lower(
  done: [Item],
  name: Item,
  left: [Item],
  key: [u8],
  lowest: Int,
  found: [Lead],
  onward: Step?,
) {
  require are_in_order(done + [name] + left), is_scan_of(done, key, lowest, found, onward)
  require name.lead.node is none, name.lead.mark.score < lowest
  claim is_scan_of(done + [name] + left, key, lowest, found, onward)
}

proof fn no_key_has_a_zero(file: Contents, offset: Int, name: Item) {
  claim if holds(file, offset, name) { not name.key.has(0) }
  decreases offset

  if items_at(file, offset).first_where(item => {
    item.lead.node is some(node) and node.offset < offset and leads_to(file, item, name)
  }) is some(branch) and branch.lead.node is some(node) {
    no_key_has_a_zero(file, node.offset, name.after(branch.key.size))
  }
}

// Whether the rest of the key matches below the next node, if there is one.
spec fn is_ahead(file: Contents, next: Node?, rest: [u8], mark: Mark) -> Bool {
  next is some(node) and matches(file, node.offset, rest, mark)
}

// Whether just the names that match are covered by these leads, or else lie ahead.
spec fn is_on_course(
  file: Contents,
  root: Int,
  key: [u8],
  lowest: Int,
  leads: [Lead],
  next: Node?,
  rest: [u8],
) -> Bool {
  cover_only(file, root, key, leads)
    and (next is not some(node) or is_sound(file, node.offset))
    and (every mark: Mark {
      if is_ahead(file, next, rest, mark) { matches(file, root, key, mark) }
    })
    and every mark: Mark {
      if matches(file, root, key, mark) and mark.score >= lowest {
        any_covers(file, leads, mark) or is_ahead(file, next, rest, mark)
      }
    }
}

// What matches below a branch matches above it, with the label in front.
proof fn match_rises(file: Contents, offset: Int, branch: Item, node: Node, key: [u8], mark: Mark) {
  require items_at(file, offset).has(branch), branch.lead.node == node, node.offset < offset
  require matches(file, node.offset, key[min(branch.key.size, key.size)..], mark)
  require branch.key.starts_with(key) or key.starts_with(branch.key)
  claim matches(file, offset, key, mark)

  prove every name: Item {
    if holds(file, node.offset, name)
        and name.key.starts_with(key[min(branch.key.size, key.size)..])
        and name.lead.mark == mark {
      matches(file, offset, key, mark)
    }
  } by {
    whole = Item { key: branch.key + name.key, lead: name.lead }
    prove whole.after(branch.key.size) == name
    prove holds(file, offset, whole) and whole.key.starts_with(key)
  }
}

proof fn item_is_a_lead(file: Contents, offset: Int, item: Item, key: [u8]) {
  require is_sound(file, offset), items_at(file, offset).has(item)
  claim is_sound_lead(file, item.lead)
  claim every mark: Mark {
    if item.key.starts_with(key) and covers(file, item.lead, mark) {
      matches(file, offset, key, mark)
    }
  }

  if item.lead.node is some(node) {
    prove every mark: Mark {
      if item.key.starts_with(key) and covers(file, item.lead, mark) {
        matches(file, offset, key, mark)
      }
    } by {
      match_rises(file, offset, item, node, key, mark)
    }
  }
}

proof fn scan_finds(
  file: Contents,
  offset: Int,
  key: [u8],
  lowest: Int,
  leads: [Lead],
  onward: Step?,
) {
  require is_sound(file, offset), not key.has(0)
  require is_scan_of(items_at(file, offset), key, lowest, leads, onward)

  spec rest = key[min(onward?.label_size else 0, key.size)..]
  claim is_on_course(file, offset, key, lowest, leads, onward?.node, rest)

  prove every item in items_at(file, offset) {
    is_sound_lead(file, item.lead) and every mark: Mark {
      if item.key.starts_with(key) and covers(file, item.lead, mark) {
        matches(file, offset, key, mark)
      }
    }
  } by {
    item_is_a_lead(file, offset, item, key)
  }

  prove cover_only(file, offset, key, leads)

  if onward is some(step)
      and items_at(file, offset).first_where(item => is_on_the_way(item, key)) is some(branch) {
    prove is_step(branch, onward) and is_sound(file, step.node.offset)
    prove every mark: Mark {
      if is_ahead(file, step.node, rest, mark) { matches(file, offset, key, mark) }
    } by {
      match_rises(file, offset, branch, step.node, key, mark)
    }
  }
}
