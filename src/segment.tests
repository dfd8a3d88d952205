import system { FakeDisk }
import ./helpers { here, packed_changes, put }
import ./shows { Change }

with Fs, Disk, FileInfo, FileControl = FakeDisk.new()

fn sealed(changes: [Change]) -> Segment {
  Segment.open(here(), save(here(), file_name(1, false), 1, packed_changes(changes).settle()))
}

fn Segment.show(self, rank: Int) -> Show {
  var pages = Window(), window = Window()
  @show_at(edit pages, edit window, u32(rank))
}

fn Segment.copied(self) -> Changes {
  var changes = Changes()
  copied = @copy_shows(Ranks.none_of(@summary.ranks()), edit changes)
  for id in copied.withdrawn { changes.add_withdrawal(id) }
  changes
}

test "a segment holds each id's last change, with the best show first" {
  segment = sealed([
    put("a", "Alf", 9),
    :withdraw("b"),
    put("c", "Cheers", 3),
    put("a", "ALF", 1, ["Älien Life Form"]),
    put("b", "Bones", 2),
    :withdraw("c"),
  ])

  expect segment.copied() == packed_changes([
    put("b", "Bones", 2),
    put("a", "ALF", 1, ["Älien Life Form"]),
    :withdraw("c"),
  ])
  expect segment.summary.shows == 2 and segment.summary.withdrawals == 1
}

test "a name leads to its show" {
  segment = sealed([put("a", "Alf", 1, ["Ölf"]), put("b", "Bones", 2)])
  var window = Window(), found = List<Lead>()
  segment.find_leads(edit window, "ol", none, 0, edit found)
  expect found == [Lead { mark: Mark { score: 1, rank: 1 } }] and segment.show(1).title == "Alf"
}

test "a word of any name leads to its show, but only in the tree of words" {
  summary = sealed([put("a", "Alf", 1, ["Älien LIFE-Form"]), put("b", "Real Life", 2)]).summary
  var window = Window(), found = List<Lead>()
  Segment.open(here(), summary, :of_words).find_leads(edit window, "life", none, 0, edit found)
  expect found.map(lead => lead.mark) == [Mark { score: 2, rank: 0 }, Mark { score: 1, rank: 1 }]

  Segment.open(here(), summary, :of_names).find_leads(edit window, "life", none, 0, edit found)
  expect found.is_empty()
}

test "reading a tree's root takes in nothing else" {
  summary = sealed(List.filled_by(500, n => put("{n}", "Show {n}", n))).summary
  segment = Segment.open(here(), summary, each(Tree.all))
  var window = Window()
  expect segment.root.size
    == blocks.header_size + window.block(segment.file, segment.root.offset, 0).size
}

test "a name's mark has its show's exact score" {
  score = each(Int.min_value(), -1, 1 << 41, Int.max_value())
  var window = Window(), found = List<Lead>()
  sealed([put("a", "Alf", score)]).find_leads(edit window, each("", "a"), none, score, edit found)
  expect found == [Lead { mark: Mark { score, rank: 0 } }]
}

test "every show is found by its rank and by its id, across blocks and pages" {
  changes = List.filled_by(2100, n => put(n.zero_pad(4), "Show {n}", -n, ["x".repeat(1 + n % 200)]))
  segment = sealed(changes)
  for rank, change in changes { expect Change.put(segment.show(rank)) == change }

  var index = segment.ids(), found = 0
  segment.find_ids(edit index, changes.map(change => change.id().bytes), (at, rank) => {
    found += Int(at == rank)
  })

  expect found == changes.size
}

test "copying a record makes its keys again" {
  var outdated = List<u8>(), changes = Changes(), at = 0
  records.put_head(edit outdated, "e", 1, 1, 1)
  records.put_name(edit outdated, "Élite")
  expect changes.add_record(outdated.replace("elite", "other"), edit at)
  expect changes == packed_changes([put("e", "Élite", 1)])
}

test "a segment can be empty" {
  segment = sealed([])
  var index = segment.ids()
  segment.find_ids(edit index, ["a"], (_, _) => panic("nothing is there"))
  expect segment.copied() == Changes()
}

test "a file of the wrong size isn't opened" {
  summary = sealed([put("a", "Alf", 1)]).summary
  Fs.files["000001.segment"].pop()
  expect Segment.open(here(), summary) fails :damaged("000001.segment")
}
