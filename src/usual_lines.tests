import random
import ./batch_lines
import ./helpers { batch_of }

// Returns whether the line was read, which has to be as the JSON decoder would have read it.
fn is_read(line: [u8]) -> Bool {
  var reader = Reader(), lines = Batch()
  progress = reader.add_lines(concat([line, "\n"]), edit lines)

  // The line that was read is shorter if a line ending was put in it.
  was_read = progress.lines > 0
  expect progress.bytes == if was_read { line.find_or_end('\n') + 1 } else { 0 }
  expect lines == batch_of(if was_read { [decoded(line.cut('\n').0)] } else { [] })
  was_read
}

const usual: List<Text> = [
  `{"id":"a","title":"Alf","score":-30}`,
  `{"id":"é","withdraw":true}`,
  `{"id":"a","score":40}`,
  `{"score": -7, "id": "\u00e9"}`,
  `{"id": "h", "title": "\u00c9lite \"2\"", "alternates": ["Élite", " a\/b"], "score": 0}`,
  `{"alternates":[],"id":"😀","score":999999999999999999,"title":"\u0041\\"}`,
]

test "the usual lines are read" {
  for line in usual { expect is_read(line) }
}

test "lines are read up to one that's unusual or has no ending" {
  read = usual.join(each("\n", "\r\n")) + "\n"
  var reader = Reader(), lines = Batch()
  expect reader.add_lines(read + each("", "\n", usual[0][..]), edit lines)
    == Progress { lines: usual.size, bytes: read.size }
  expect lines == batch_of(usual.map(line => decoded(line)))
}

test "odd lines and bad ones are left to the decoder" {
  for line in [
    `{"id":"a","title":"Alf","score":9223372036854775807}`,
    `{"id":"a","title":"\ud83d\ude00","score":1}`,
    `{"id":"a","title":"\u00a0 \ufeff","score":1}`,
    `{"id":"a","title":"A\u0085","score":1}`,
    `{"id":"a","title":"A\u0000","score":1}`,
    `{"id":"a","id":"b","withdraw":true}`,
    `{"id":"a","title":"A","score":1,"withdraw":true}`,
    `{"id":"a","title":"A","alternates":["B"],"alternates":["C"],"score":1}`,
    `{"id":"a","title":"A","alternates":["B",],"score":1}`,
    `{"id":"a","score":1,"alternates":[]}`,
    `{"id":"a","score":1,"withdraw":true}`,
    `{"id":"a"}`,
  ] {
    expect not is_read(line)
  }
}

test "no change to one byte makes a line read differently than by the decoder" {
  set_time_limit(120s)
  line = usual[each(0..usual.size)].bytes
  for at in 0..line.size {
    _ = is_read(line[..at])
    _ = is_read(concat([line[..at], line[at + 1..]]))
    for byte in 0..256 {
      _ = is_read(concat([line[..at], [u8(byte)], line[at + 1..]]))
      _ = is_read(concat([line[..at], [u8(byte)], line[at..]]))
    }
  }
}

test "nor does splicing lines" (seed: u64) {
  var rng = random.new(seed)
  for _ in 0..50 {
    (first, second) = (usual[rng.below(usual.size)].bytes, usual[rng.below(usual.size)].bytes)
    _ = is_read(concat([first[..rng.below(first.size)], second[rng.below(second.size)..]]))
  }
}

fn decoded(line: [u8]) -> shows.Line {
  batch_lines.parse_line(line) else panic("the end line isn't a usual one")
}
