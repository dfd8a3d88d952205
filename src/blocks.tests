import system { FakeDisk }
import ./helpers { here }

with Fs, Disk, FileInfo, FileControl = FakeDisk.new()

fn file_of(texts: [Text]) -> List<u8> {
  var writer = Writer(7)
  for text in texts { _ = writer.add(text) }
  writer.finish()
}

fn read_texts(contents: [u8], count: Int, file_number: Size = 7) -> List<Text> {
  Fs.files["blocks"] = copy contents
  reader = Reader.open(here(), "blocks", file_number)
  var texts = List<Text>(), window = Window(), offset: Size = 0
  for _ in 0..count { texts.push(reader.read_next<Text>(edit window, edit offset)) }
  texts
}

test "blocks read back as they were written" (texts: List<Text>) {
  expect read_texts(file_of(texts), texts.size) == texts
}

// Returns a copy for each bit, in which that bit is flipped.
fn each_bit_flipped(intact: [u8]) -> List<List<u8>> {
  List.filled_by(8 * intact.size, bit => {
    var flipped = copy intact
    flipped[bit / 8] ^= u8(1 << (bit % 8))
    flipped
  })
}

test "any flipped bit is noticed" {
  for flipped in each_bit_flipped(file_of(["one", "two"])) {
    expect read_texts(flipped, 2) fails :damaged("blocks")
  }
}

test "a file that's cut short is noticed" {
  intact = file_of(["one", "two"])
  for size in 0..intact.size { expect read_texts(intact[..size], 2) fails :damaged(_) }
}

test "an intact block in the wrong file or place is noticed" {
  intact = file_of(["one", "two"])
  half = intact.size / 2
  expect read_texts(intact, 2, file_number: 8) fails :damaged(_)
  expect read_texts(concat([intact[half..], intact[..half]]), 1) fails :damaged(_)
}

test "a first block that's in memory is checked for the same damage" {
  intact = file_of(["one"])
  expect decode_first<Text>(7, intact) == "one" and decode_first<Text>(8, intact) is none
  for size in 0..intact.size { expect decode_first<Text>(7, intact[..size]) is none }
  for flipped in each_bit_flipped(intact) { expect decode_first<Text>(7, flipped) is none }
}

fn saved(file_number: Size, contents: [List<u8>]) -> Reader {
  save(here(), "{file_number}", file_number, 0, (edit stream) => {
    for block in contents { _ = stream.add_with((edit out) => out.extend(block)) }
  })

  Reader.open(here(), "{file_number}", file_number)
}

fn read_through(file: Reader, ahead: Size, count: Int) -> List<List<u8>> {
  var window = Window(), contents = List<List<u8>>(), offset: Size = 0
  for _ in 0..count {
    block = window.block(file, offset, ahead)
    offset += header_size + block.size
    contents.push(block)
  }

  contents
}

test "streamed blocks read back through a window of any size" (contents: List<List<u8>>, size: u8) {
  expect read_through(saved(1, contents), size, contents.size) == contents
}

test "a stream can be longer than its buffer" {
  contents = List.filled_by(7, n => List.filled(stream_buffer_size / 3, u8(n)))
  expect read_through(saved(1, contents), 100, 7) == contents
}

test "two files can share a window" {
  (first, second) = (saved(1, [[1]]), saved(2, [[2]]))
  var window = Window()
  expect window.block(first, 0, 100) == [1]
  expect window.block(second, 0, 100) == [2]
}

test "a window notices any flipped bit, a short file, and a block out of place" {
  size = each(0, 20, 100)
  intact = file_of(["one", "two"])
  var damaged = List.filled_by(intact.size, end => copy intact[..end])
  damaged.push(concat([intact[intact.size / 2..], intact[..intact.size / 2]]))
  damaged.append(each_bit_flipped(intact))
  for contents in damaged {
    Fs.files["blocks"] = copy contents
    expect read_through(Reader.open(here(), "blocks", 7), size, 2) fails :damaged("blocks")
  }
}
