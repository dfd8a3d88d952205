// What's packed reads back, whatever follows it.
part of packed

proof fn encoding_size(number: u64) {
  claim encoding(Int(number)).size == ((number | 1).bit_width() + 6) / 7
  decreases number

  if number >= 128 { encoding_size(number / 128) }
}

pub proof fn number_reads_back(number: u64, rest: [u8]) {
  spec bytes = encoding(Int(number)) + rest
  claim number_end(bytes) == encoding(Int(number)).size and leb128.first(bytes) == number
}

pub proof fn run_reads_back(run: [u8]) {
  require run.size <= u64.max_value()

  spec bytes = encoding(run.size) + run
  claim run_end(bytes) == bytes.size and first_run(bytes) == run
}

proof fn same_end(a: [u8], b: [u8], from: Int) {
  require 0 < leb128.end(a, from) <= b.size
  require a[..leb128.end(a, from)] == b[..leb128.end(a, from)]
  claim leb128.end(b, from) == leb128.end(a, from) and leb128.end(a, from) > from
  decreases 10 - from

  if a[from] >= 128 { same_end(a, b, from + 1) }
}

proof fn same_value(a: [u8], b: [u8], size: Int) {
  require 0 <= size <= a.size, size <= b.size, every at in 0..size { a[at] == b[at] }
  claim leb128.value(a, size) == leb128.value(b, size)
  decreases size

  if size > 0 { same_value(a, b, size - 1) }
}

// A number is read from its own bytes alone.
pub proof fn same_number(a: [u8], b: [u8]) {
  require 0 < number_end(a) <= b.size, a[..number_end(a)] == b[..number_end(a)]
  claim number_end(b) == number_end(a) and leb128.first(b) == leb128.first(a)

  same_end(a, b, 0)
  same_value(a, b, number_end(a))
}

// So is a run.
pub proof fn same_run(a: [u8], b: [u8]) {
  require 0 < run_end(a) <= b.size, a[..run_end(a)] == b[..run_end(a)]
  claim run_end(b) == run_end(a) and first_run(b) == first_run(a)

  same_number(a, b)
}
