import system { FakeDisk }
import ../helpers { here, packed_changes, put }
import ./sealing { sealed }

with Fs, Disk, FileInfo, FileControl = FakeDisk.new()

test "a segment holds each id's last change, with the best show first" {
  segment = sealed(1, [
    put("a", "Alf", 9),
    :withdraw("b"),
    put("c", "Cheers", 3),
    put("a", "ALF", 1, ["Alien Life Form"]),
    put("b", "Bones", 2),
    :withdraw("c"),
  ])

  expect segment.packed_changes() == packed_changes([
    put("b", "Bones", 2),
    put("a", "ALF", 1, ["Alien Life Form"]),
    :withdraw("c"),
  ])
  expect segment.summary.shows == 2 and segment.summary.withdrawals == 1
}

test "an entry leads to its show" {
  segment = sealed(1, [put("a", "Alf", 1, ["Ölf"]), put("b", "Bones", 2)])
  found = segment.links_at(segment.summary.names_root)
    .map(link => "{link.label.utf8_lossy()} {link.score} {segment.show_at(link.place).id}")
  expect found == ["alf 1 a", "bones 2 b", "olf 1 a"]
}

test "ids are found at every depth, even those that are prefixes of others" {
  var changes = List<Change>()
  for n in 0..3000 {
    if n % 3 == 1 { changes.push(put("id{n}", "Show", n)) }
    if n % 3 == 2 { changes.push(:withdraw("id{n}")) }
  }

  var segment = sealed(1, changes)
  for n in 0..3000 { expect segment.mention("id{n}") == Mention.all[n % 3] }
  for id in ["", "a", "i", "id", "id1!", "id10000", "ie", "z"] {
    expect segment.mention(id) == :absent
  }
}

test "ids are found below the deepest split" {
  var segment = sealed(1, List.filled_by(200, n => put("a".repeat(2 * n + 1), "Show", n)))
  for size in 0..400 {
    expect segment.mention("a".repeat(size)) == if size % 2 == 1 { :listed } else { :absent }
  }
}

test "a segment can be empty" {
  var segment = sealed(1, [])
  expect segment.packed_changes() == Changes() and segment.mention("a") == :absent
}

test "a file of the wrong size isn't opened" {
  summary = sealed(1, [put("a", "Alf", 1)]).summary
  Fs.files["000001.segment"].pop()
  expect Segment.open(here(), summary) fails :damaged("000001.segment")
}
