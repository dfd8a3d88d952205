// A segment is a sealed batch, in a file that never changes. The file is a run of blocks:
// 1. The records of its shows, best first, and then of its withdrawals. A record's index is its
//    rank.
// 2. The offsets of those blocks, in pages, each of which also has where its last block ends.
// 3. The index of ids.
// 4. The prefix tree of names, with the root last.
// 5. The prefix tree of their words (see words.stet), likewise.
import io
import ./blocks { Contents, Reader, Stream, Window }
import ./changes { Changes, Settled }
import ./formats
import ./ids
import ./items { Item, Lead, Mark, Node }
import ./names
import ./packed
import ./records
import ./replaced { Ranks }
import ./shows { Id, Mention, Ranked, Show, key_version }
import ./words

part proofs/segment

const records_per_block = 16
const usual_block_size = 80 * records_per_block
const offsets_per_page = 32
const page_size = blocks.header_size + 8 * (offsets_per_page + 1)

// What a reader has to know about a segment's file. Earlier builds saved fewer fields, and
// formats.stet says what that means for their segments.
pub data Summary {
  number: Size,
  size: Size,
  shows: Size,
  withdrawals: Size,
  shows_end: Size,
  names_root: Size,
  ids_root: Size,
  replaced: Size = 0,          // How many of its changes newer batches have replaced.
  is_converted: Bool = false,  // It was made from the legacy segment with the same number.
  fingerprint: u32 = 0,        // Its checksums start from this (see blocks.stet).
  word_tree: WordTree? = none,
  key_version: Size = 0,  // That of the build that wrote it (see shows.stet).
}

// The offsets of its first block and of its last.
pub data WordTree { start: Size, root: Size }

// A converted segment needs another name, since it's saved while its original is still listed.
pub fn file_name(number: Int, is_converted: Bool) -> Text {
  "{number.zero_pad(6)}.{if is_converted { "converted" } else { "segment" }}"
}

// Returns none if no segment's file has this name.
pub fn number_in(name: Str) -> Int? {
  number = try name.cut('.').0.to_int()
  if name == file_name(number, false) or name == file_name(number, true) { number } else { none }
}

pub fn Summary.file_name(self) -> Text { file_name(@number, @is_converted) }

pub fn Summary.ranks(self) -> Size { @shows + @withdrawals }

// Saves the changes as a segment's file, atomically and durably.
pub fn save(folder: io.Folder, name: Str, number: Size, take changes: Settled) -> Summary {
  claim if succeeds { blocks.save returned _ }

  fingerprint = changes.fingerprint()
  var unwritten: Settled? = changes, summary: Summary? = none
  blocks.save(folder, name, number, fingerprint, (edit stream) => {
    summary = write(edit stream, number, unwritten.take() else panic("a file is filled once"))
  })

  Summary { ..(summary else panic("the file was filled")), fingerprint }
}

fn write(edit stream: Stream, number: Size, take settled: Settled) -> Summary {
  var changes = settled, name_tree = names.Builder(), word_tree = names.Builder()
  offsets = write_records(edit stream, edit changes, edit name_tree, edit word_tree)
  shows_end = stream.size()
  for first in 0..offsets.size - 1 by offsets_per_page {
    page = offsets[first..].first_items(offsets_per_page + 1)
    _ = stream.add_with((edit out) => out.put_le64s(page, offset => u64(offset)))
  }

  ids_root = ids.write(edit stream, changes.size(), index => changes.id(index))
  (shows, withdrawals) = (changes.shows, changes.withdrawals)

  // The trees can use this memory.
  _ = take changes
  names_root = name_tree.write(edit stream)
  words_start = stream.size()
  words_root = word_tree.write(edit stream)
  Summary {
    number,
    size: stream.size(),
    shows,
    withdrawals,
    shows_end,
    names_root,
    ids_root,
    word_tree: WordTree { start: words_start, root: words_root },
    key_version,
  }
}

// Adds each name to the trees on the way, and returns the offsets of the blocks and then their end.
fn write_records(
  edit stream: Stream,
  edit changes: Settled,
  edit name_tree: names.Builder,
  edit word_tree: names.Builder,
) -> List<Size> {
  var offsets = List<Size>()
  for first in 0..changes.size() by records_per_block {
    offsets.push(stream.add_with((edit out) => {
      for rank in first..min(first + records_per_block, changes.size()) {
        out.extend(changes.visit(rank, (buffer, key, score) => {
          mark = Mark { score, rank: u32(rank) }
          name_tree.add(buffer[key.start..], key.size, mark)
          text = buffer[key.start..][..key.size].utf8() else panic("keys are whole characters")
          words.add_name(edit word_tree, text.lower_ascii(), mark)
        }))
      }
    }))
  }

  offsets.push(stream.size())
  offsets
}

pub type Tree = of_names | of_words

fn Summary.root(self, tree: Tree) -> Node {
  (offset, end) = match tree {
    :of_names => (@names_root, @word_tree?.start else @size)
    :of_words => (@word_tree?.root else panic("only the current format is searched"), @size)
  }

  Node { offset, size: max(end - offset, 0) }
}

// An open segment, which reads only the blocks that it's asked about. `root` is that of the tree
// that it was opened to search.
pub type Segment { pub readonly summary: Summary, file: Reader, root: Node }

pub fn Segment.open(folder: io.Folder, summary: Summary, tree: Tree = :of_names) -> Segment {
  segment = Segment.open_any_size(folder, summary, tree)
  segment.check_size()
  segment
}

// A file that's been cut short or added to may still have the ids that a batch needs.
pub fn Segment.open_any_size(
  folder: io.Folder,
  summary: Summary,
  tree: Tree = :of_names,
) -> Segment {
  file = Reader.open(folder, summary.file_name(), summary.number, summary.fingerprint)
  segment = Segment { summary, file, root: summary.root(tree) }
  if formats.needs_right_size(summary) { segment.check_size() }
  segment
}

pub fn Segment.check_size(self) {
  if @file.size != @summary.size { fail @file.damaged() }
}

pub fn Segment.damaged(self) -> blocks.Fault { @file.damaged() }

// For proofs, what a segment's file holds: its blocks, the names in the tree that's searched, and
// its shows by rank.
pub spec data Stored { contents: Contents, names: List<Item>, shows: List<Ranked> }

pub spec fn Stored.has_mark(self, mark: Mark) -> Bool {
  @shows.get(mark.rank) is some(ranked) and ranked.show.score == mark.score
}

pub spec fn Stored.is_ranked(self) -> Bool {
  every later in 0..@shows.size {
    every rank in 0..later { @shows[rank].outranks(@shows[later]) }
  }
}

pub spec fn Segment.is_sealed_as(self, stored: Stored) -> Bool {
  stored.shows.size == @summary.shows
    and stored.is_ranked()
    and names.is_tree_of(stored.contents, @root.offset, stored.names)
    and every name in stored.names { stored.has_mark(name.lead.mark) }
}

// Whether the marked show has a name that starts with `key`.
pub spec fn Stored.matches(self, key: [u8], mark: Mark) -> Bool {
  @has_mark(mark)
    and (key.is_empty()
      or any name in @names { name.lead.mark == mark and name.key.starts_with(key) })
}

// Whether the marked show is at or below the lead.
pub spec fn Stored.covers(self, key: [u8], lead: Lead, mark: Mark) -> Bool {
  if key.is_empty() and lead.node is not none {
    @has_mark(mark) and mark.rank > lead.mark.rank
  } else {
    names.covers(@contents, lead, mark)
  }
}

// Whether it covers only shows that match, none of which is better than its mark.
pub spec fn Stored.is_lead(self, key: [u8], lead: Lead) -> Bool {
  @has_mark(lead.mark)
    and (key.is_empty() or names.is_sound_lead(@contents, lead))
    and every mark: Mark {
      if @covers(key, lead, mark) { @matches(key, mark) and lead.mark.rank <= mark.rank }
    }
}

// With no branch, that's the whole segment.
pub spec fn Stored.is_below(self, key: [u8], branch: Lead?, mark: Mark) -> Bool {
  if branch is some(lead) { @covers(key, lead, mark) } else { @matches(key, mark) }
}

pub spec fn Stored.are_leads(self, key: [u8], branch: Lead?, lowest: Int, leads: [Lead]) -> Bool {
  (every lead in leads {
    @is_lead(key, lead) and every mark: Mark {
      if @covers(key, lead, mark) { @is_below(key, branch, mark) }
    }
  })
    and every mark: Mark {
      if @is_below(key, branch, mark) and mark.score >= lowest {
        any lead in leads { @covers(key, lead, mark) }
      }
    }
}

// Whether what was read to find these leads is what's stored: blocks of the tree, or else scores.
pub spec fn Segment.was_read_as(
  self,
  stored: Stored,
  window: Window,
  key: [u8],
  leads: [Lead],
) -> Bool {
  if key.is_empty() {
    every lead in leads { stored.has_mark(lead.mark) }
  } else {
    window.agrees(@file, stored.contents)
  }
}

// Sets `leads` to those for the names that start with `key`, or else for all that are below a
// branch, as `names.find` does. An empty key matches every show, so its leads go through the
// records, which are already in order.
pub fn Segment.find_leads(
  self,
  edit window: Window,
  key: [u8],
  branch: Lead?,
  lowest: Int,
  edit leads: List<Lead>,
) {
  claim every stored: Stored {
    if succeeds
        and @is_sealed_as(stored)
        and (branch is not some(lead) or (lead.node is not none and stored.is_lead(key, lead)))
        and @was_read_as(stored, window, key, leads) {
      stored.are_leads(key, branch, lowest, leads)
    }
  }

  if key.is_empty() {
    first = if branch is some(previous) { Size(previous.mark.rank) + 1 } else { 0 }
    block = branch?.node else Node { offset: 0, size: usual_block_size }
    @list_shows(edit window, block, first, edit leads)
    prove every stored: Stored {
      if stored.shows.size == @summary.shows
          and (branch is not some(lead) or lead.node is not none)
          and every each in leads { stored.has_mark(each.mark) } {
        stored.are_leads([], branch, lowest, leads)
      }
    } by {
      block_has_leads(stored, branch, first, lowest, leads)
    }

    return
  }

  rest = if branch is none { key } else { [] }
  names.find(@file, edit window, branch?.node else @root, rest, lowest, edit leads)
  if leads.any(lead => lead.mark.rank >= @summary.shows) { fail @file.damaged() }
  prove every stored: Stored {
    if @is_sealed_as(stored)
        and (branch is not some(lead) or (lead.node is not none and stored.is_lead(key, lead)))
        and window.agrees(@file, stored.contents) {
      stored.are_leads(key, branch, lowest, leads)
    }
  } by {
    tree_has_leads(stored, @root.offset, key, branch, lowest, leads)
  }
}

// Sets `leads` to the shows in one block of records. Then comes a branch to the next block, which
// is marked with the last of them, since nothing there is better.
fn Segment.list_shows(self, edit window: Window, node: Node, first: Size, edit leads: List<Lead>) {
  claim if succeeds { is_block_of(@summary.shows, first, leads) }

  leads.clear()
  if first >= @summary.shows { return }

  block = window.block(@file, node.offset, node.size)
  next = Node { offset: node.offset + blocks.header_size + block.size, size: usual_block_size }
  var at = 0
  for rank in first..min(first + records_per_block, @summary.shows) {
    invariant leads.size == rank - first

    score = records.skip(block, edit at) else fail @file.damaged()
    leads.push(Lead { mark: Mark { score, rank: u32(rank) } })
  }

  if leads.size == records_per_block {
    leads.push(Lead { mark: leads[leads.size - 1].mark, node: next })
  }
}

pub fn Segment.show_at(self, edit pages: Window, edit window: Window, rank: u32) -> Show {
  index = Int(rank) / records_per_block
  page = pages.block(@file, @summary.shows_end + index / offsets_per_page * page_size, page_size)
  (start, end) = block_bounds(page, index % offsets_per_page) else fail @file.damaged()
  block = window.block(@file, start, max(end - start, 0))

  var at = 0
  for _ in 0..Int(rank) % records_per_block {
    _ = records.skip(block, edit at) else fail @file.damaged()
  }

  records.read_show(block, edit at) else fail @file.damaged()
}

fn block_bounds(page: [u8], index: Int) -> (Size, Size)? {
  (try Size.of(try page.le64(8 * index)), try Size.of(try page.le64(8 * index + 8)))
}

pub fn Segment.ids(self) -> ids.Index { ids.Index.open(@file, @summary.ids_root) }

// Calls `found(index, rank)` for each of the sorted ids that the segment mentions.
pub fn Segment.find_ids(self, edit index: ids.Index, sorted: [[u8]], found: fn(Size, Size)) {
  index.find(@file, sorted, (at, rank) => {
    if rank >= @summary.ranks() { fail @file.damaged() }
    found(at, rank)
  })
}

// The ids of the withdrawals that haven't been replaced, and for proofs those of all the records.
pub data Copied { withdrawn: List<List<u8>>, ids: ProofOnly<List<Id>> }

// Adds to `changes` the shows that haven't been replaced, with their keys made afresh.
pub fn Segment.copy_shows(self, replaced: Ranks, edit changes: Changes) -> Copied {
  claim if succeeds {
    result.ids.size == @summary.shows + @summary.withdrawals
      and @has_copied(replaced, result, changes, old changes)
  }

  @check_size()
  var window = Window(), offset: Size = 0, first: Size = 0
  var copied = Copied { withdrawn: [], ids: proof_only([]) }
  while first < @summary.ranks() {
    block = window.block(@file, offset, min(@summary.shows_end, 256 * 1024))
    offset += blocks.header_size + block.size

    end = min(first + records_per_block, @summary.ranks())
    var at = 0
    for rank in first..end {
      @copy_record(
        block,
        edit at,
        rank,
        replaced,
        edit copied,
        edit changes,
        proof_only(old changes),
      )
    }

    first = end
  }

  copied
}

inline fn Segment.copy_record(
  self,
  block: [u8],
  edit at: Int,
  rank: Size,
  replaced: Ranks,
  edit copied: Copied,
  edit changes: Changes,
  before: ProofOnly<Changes>,
) {
  proved require copied.ids.size == rank and @has_copied(replaced, copied, changes, before)
  claim if succeeds {
    copied.ids.size == rank + 1 and @has_copied(replaced, copied, changes, before)
  }

  var id_at = at
  id = packed.read_run(block, edit id_at) else fail @file.damaged()
  copied.ids = proof_only(copied.ids + [Id { bytes: id }])
  is_current = not replaced.has(rank)
  if is_current and rank < @summary.shows {
    if not changes.add_record(block, edit at) { fail @file.damaged() }
    return
  }

  if is_current { copied.withdrawn.push(id) }
  _ = records.skip(block, edit at) else fail @file.damaged()
}

pub spec fn Segment.has_copied(
  self,
  replaced: Ranks,
  copied: Copied,
  changes: Changes,
  before: Changes,
) -> Bool {
  every id: Id {
    is_show = any rank, each in copied.ids {
      each == id and rank < @summary.shows and not replaced.is_set(rank)
    }

    is_withdrawn = any rank, each in copied.ids {
      each == id and rank >= @summary.shows and not replaced.is_set(rank)
    }

    changes.mention(id) == (if is_show { Mention.listed } else { before.mention(id) })
      and copied.withdrawn.has(id.bytes) == is_withdrawn
  }
}
