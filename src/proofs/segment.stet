// Leads are the same to a search, whether they come from the tree or from the records.
part of segment

spec fn is_block_of(shows: Int, first: Int, leads: [Lead]) -> Bool {
  count = max(min(records_per_block, shows - first), 0)
  leads.size == count + Int(count == records_per_block) and every index, lead in leads {
    (lead.node is none) == (index < count) and lead.mark.rank == first + min(index, count - 1)
  }
}

proof fn block_has_leads(stored: Stored, branch: Lead?, first: Int, lowest: Int, leads: [Lead]) {
  require is_block_of(stored.shows.size, first, leads)
  require if branch is some(lead) {
    lead.node is not none and first == Int(lead.mark.rank) + 1
  } else {
    first == 0
  }

  require every lead in leads { stored.has_mark(lead.mark) }
  claim stored.are_leads([], branch, lowest, leads)

  prove every mark: Mark {
    if stored.is_below([], branch, mark) {
      any lead in leads { stored.covers([], lead, mark) }
    }
  } by {
    prove stored.covers([], leads[min(Int(mark.rank) - first, records_per_block)], mark)
  }
}

proof fn tree_has_leads(
  stored: Stored,
  root: Int,
  key: [u8],
  branch: Lead?,
  lowest: Int,
  leads: [Lead],
) {
  spec tree = stored.contents
  spec offset = if branch?.node is some(node) { Int(node.offset) } else { root }
  spec rest = if branch is none { key } else { key[..0] }

  require not key.is_empty(), names.is_tree_of(tree, root, stored.names)
  require every name in stored.names { stored.has_mark(name.lead.mark) }
  require branch is not some(lead) or (lead.node is not none and stored.is_lead(key, lead))
  require names.cover_only(tree, offset, rest, leads)
  require every mark: Mark {
    if names.matches(tree, offset, rest, mark) and mark.score >= lowest {
      names.any_covers(tree, leads, mark)
    }
  }

  claim stored.are_leads(key, branch, lowest, leads)
}
