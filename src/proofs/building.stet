// A tree is built from the bottom up: branches from trees, and then a tree from branches.
part of names

spec fn leads_to(file: Contents, branch: Item, name: Item) -> Bool {
  branch.lead.node is some(node)
    and name.key.starts_with(branch.key)
    and holds(file, node.offset, name.after(branch.key.size))
}

// Its subtree ends before `end`.
spec fn is_sound_branch(file: Contents, end: Int, branch: Item) -> Bool {
  branch.lead.node is some(node)
    and node.offset < end
    and is_sound(file, node.offset)
    and fits(file, branch, node.offset)
}

// Whether these names could be the group for this byte.
spec fn is_group(names: [Item], byte: Int) -> Bool {
  are_best_first(names) and (byte != 0 or every name in names { name.first_byte() == 0 })
}

spec fn is_branch_to(file: Contents, end: Int, branch: Item, byte: Int, group: [Item]) -> Bool {
  is_sound_branch(file, end, branch) and branch.first_byte() == byte and every name: Item {
    leads_to(file, branch, name) == (name.first_byte() == byte and group.has(rest_of(name)))
  }
}

// Whether these branches lead to just those of the names whose first bytes are below `bytes`.
spec fn are_branches(
  file: Contents,
  end: Int,
  branches: [Item],
  names: [Item],
  bytes: Int,
) -> Bool {
  are_in_order(branches)
    and (every branch in branches {
      is_sound_branch(file, end, branch) and branch.first_byte() < bytes
    })
    and every name: Item {
      (any branch in branches { leads_to(file, branch, name) })
        == (name.first_byte() < bytes and names.has(name))
    }
}

proof fn parts_are_best_first(first: [Item], second: [Item]) {
  require are_best_first(first + second)
  claim are_best_first(first) and are_best_first(second)
}

proof fn group_is_ready(names: [Item], byte: Int) {
  require are_best_first(names)
  claim is_group(dealt(names, byte), byte)
  claim every rest in dealt(names, byte) {
    any name in names { name.lead == rest.lead }
  }

  decreases names.size

  if names.last() is some(last) {
    earlier = names[..names.size - 1]
    group_is_ready(earlier, byte)
  }
}

// Writing more blocks changes no subtree.
proof fn holds_stays(a: Contents, b: Contents, offset: Int, name: Item) {
  require offset >= 0, agree_before(a, b, offset + 1)
  claim holds(a, offset, name) == holds(b, offset, name)
  decreases offset

  prove every item in items_at(a, offset) {
    if item.lead.node is some(node) and node.offset < offset {
      holds(a, node.offset, name.after(item.key.size))
        == holds(b, node.offset, name.after(item.key.size))
    }
  } by {
    if item.lead.node is some(node) { holds_stays(a, b, node.offset, name.after(item.key.size)) }
  }
}

proof fn branch_stays(a: Contents, b: Contents, end: Int, branch: Item) {
  require agree_before(a, b, end), is_sound_branch(a, end, branch)
  claim is_sound_branch(b, end, branch)
  claim every name: Item { leads_to(a, branch, name) == leads_to(b, branch, name) }
  decreases end

  if branch.lead.node is some(node) {
    prove every name: Item { holds(a, node.offset, name) == holds(b, node.offset, name) } by {
      holds_stays(a, b, node.offset, name)
    }

    prove every item in items_at(a, node.offset) {
      if item.lead.node is not none { is_sound_branch(b, node.offset, item) }
    } by {
      branch_stays(a, b, node.offset, item)
    }
  }
}

proof fn branches_stay(
  a: Contents,
  b: Contents,
  end: Int,
  later_end: Int,
  branches: [Item],
  names: [Item],
  bytes: Int,
) {
  require agree_before(a, b, end), end <= later_end, are_branches(a, end, branches, names, bytes)
  claim are_branches(b, later_end, branches, names, bytes)

  prove every branch in branches { is_sound_branch(b, later_end, branch) } by {
    branch_stays(a, b, end, branch)
  }

  prove every branch in branches {
    every name: Item { leads_to(a, branch, name) == leads_to(b, branch, name) }
  }
}

proof fn branch_is_added(
  file: Contents,
  end: Int,
  branches: [Item],
  branch: Item,
  names: [Item],
  byte: Int,
) {
  require are_branches(file, end, branches, names, byte)
  require is_branch_to(file, end, branch, byte, dealt(names, byte))
  claim are_branches(file, end, branches + [branch], names, byte + 1)

  prove every name: Item {
    leads_to(file, branch, name) == (name.first_byte() == byte and names.has(name))
  }
}

proof fn node_is_a_tree(file: Contents, offset: Int, branches: [Item], kept: [Item], rest: [Item]) {
  require items_at(file, offset) == branches + kept, are_best_first(kept)
  require are_branches(file, offset, branches, rest, 256)
  claim is_tree_of(file, offset, kept + rest)
}

spec fn branch_to(label: [u8], node: Node, best: Item) -> Item {
  Item { key: label, lead: Lead { mark: best.lead.mark, node } }
}

proof fn chain_is_all(file: Contents, end: Int, branch: Item, group: [Item]) {
  require is_group(group, 0), is_branch_to(file, end, branch, 0, group)
  claim are_branches(file, end, [branch], group, 256)
}

// A name is told from the others that share its start by what follows that.
proof fn start_is_shared(group: [Item], shared: [u8], name: Item) {
  require all_start_with(group, shared)
  claim group.has(name)
    == (name.key.starts_with(shared) and all_after(group, shared.size).has(name.after(shared.size)))
}

proof fn tree_is_a_branch(
  file: Contents,
  end: Int,
  node: Node,
  byte: u8,
  shared: [u8],
  group: [Item],
) {
  require byte != 0, not group.is_empty(), are_best_first(group), all_start_with(group, shared)
  require node.offset < end, is_tree_of(file, node.offset, all_after(group, shared.size))

  spec branch = branch_to([byte] + shared, node, group[0])
  claim is_branch_to(file, end, branch, byte, group)

  prove holds(file, node.offset, all_after(group, shared.size)[0])
  prove every name in all_after(group, shared.size) { is_bound(branch.lead.mark, name.lead.mark) }
  prove fits(file, branch, node.offset)
  prove every name: Item {
    leads_to(file, branch, name) == (name.first_byte() == byte and group.has(rest_of(name)))
  } by {
    start_is_shared(group, shared, rest_of(name))
    prove name.key.starts_with(branch.key)
      == (name.first_byte() == byte and rest_of(name).key.starts_with(shared))
  }
}
