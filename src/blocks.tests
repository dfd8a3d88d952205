import system { FakeDisk }

with Fs, Disk, FileInfo, FileControl = FakeDisk.new()

fn file_of(texts: [Text]) -> List<u8> {
  var writer = Writer(7)
  for text in texts { _ = writer.add(text) }
  writer.finish()
}

fn read_texts(contents: [u8], count: Int, file_number: Size = 7) -> List<Text> {
  Fs.files["blocks"] = copy contents
  reader = Reader.open("blocks", file_number)
  var texts = List<Text>(), offset: Size = 0
  for _ in 0..count { texts.push(reader.read_next<Text>(edit offset)) }
  texts
}

test "blocks read back as they were written" (texts: List<Text>) {
  expect read_texts(file_of(texts), texts.size) == texts
}

test "any flipped bit is noticed" {
  intact = file_of(["one", "two"])
  for at in 0..intact.size {
    for bit in 0..8 {
      var flipped = copy intact
      flipped[at] ^= u8(1 << bit)
      expect read_texts(flipped, 2) fails Damaged { file: "blocks" }
    }
  }
}

test "a file that's cut short is noticed" {
  intact = file_of(["one", "two"])
  for size in 0..intact.size { expect read_texts(intact[..size], 2) fails Damaged { .. } }
}

test "an intact block in the wrong file or place is noticed" {
  intact = file_of(["one", "two"])
  half = intact.size / 2
  expect read_texts(intact, 2, file_number: 8) fails Damaged { .. }
  expect read_texts(concat([intact[half..], intact[..half]]), 1) fails Damaged { .. }
}
