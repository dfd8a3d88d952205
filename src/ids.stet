// A segment's index from each id to its rank, for looking up many ids at once.
//
// The ids are sorted, in blocks that can be searched without being decoded. A block has a width and
// then rows, each of which is an id, padded to that width with zeros, and a rank (4 bytes). A last
// block, the directory, has each block's last id and offset.
import ./blocks { Reader, Stream, Window }
import ./changes { RankedId }
import ./packed

// A block's rows fit in this many bytes, unless it has only one.
const rows_size = 4000
const rank_size = 4
const block_size = blocks.header_size + 2 + rows_size

// Writes the ids that `id_at` returns, which have to be in order. Returns the directory's offset.
pub inline fn write(edit stream: Stream, count: Size, id_at: fn(Size) -> RankedId) -> Size {
  var directory = List<u8>(), rows = List<RankedId>(), width: Size = 0
  for index in 0..count {
    row = id_at(index)
    if (rows.size + 1) * (max(width, row.id.size) + rank_size) > rows_size {
      write_block(edit stream, rows, width, edit directory)
      rows.clear()
      width = 0
    }

    rows.push(row)
    width = max(width, row.id.size)
  }

  write_block(edit stream, rows, width, edit directory)
  stream.add_with((edit out) => out.extend(directory))
}

fn write_block(edit stream: Stream, rows: [RankedId], width: Size, edit directory: List<u8>) {
  last = rows.last() else return
  offset = stream.add_with((edit out) => {
    packed.put_size(edit out, width)
    var at = out.size
    out.grow_by(rows.size * (width + rank_size), 0)
    for row in rows {
      out[at..at + row.id.size].copy_from(row.id)
      out.store_le32(at + width, row.rank)
      at += width + rank_size
    }
  })

  packed.put_run(edit directory, last.id)
  packed.put_size(edit directory, offset)
}

data Block { last_id: List<u8>, offset: Size }

pub type Index { directory: List<Block>, window: Window }

pub fn Index.open(file: Reader, offset: Size) -> Index {
  var window = Window(), directory = List<Block>(), at = 0
  contents = window.block(file, offset, 0)
  while at < contents.size {
    last_id = packed.read_run(contents, edit at) else fail file.damaged()
    block = packed.read_size(contents, edit at) else fail file.damaged()
    directory.push(Block { last_id, offset: block })
  }

  Index { directory, window: Window() }
}

// Calls `found(index, rank)` for each of the sorted `ids` that's in the segment. The ids and the
// rows leap over each other, so it's quick whichever there are more of.
pub inline fn Index.find<E>(edit self, file: Reader, ids: [[u8]], found: fn(Size, u32) fails E) {
  var index: Size = 0, block: Size = 0
  while index < ids.size {
    block = leap(block, @directory.size, at => @directory[at].last_id < ids[index])
    if block == @directory.size { return }

    contents = @window.block(file, @directory[block].offset, block_size)
    rows = Rows.of(contents) else fail file.damaged()
    var row: Size = 0
    while index < ids.size {
      id = ids[index]
      row = leap(row, rows.count, at => rows.padded_id(at) < id)
      if row == rows.count { break }

      listed = rows.id(row)
      if listed == id {
        found(index, rows.rank(row))
        (index, row) = (index + 1, row + 1)
      } else {
        index = leap(index + 1, ids.size, at => ids[at] < listed)
      }
    }

    block += 1
  }
}

// Returns the first number in `start..end` that isn't `is_before`, or else `end`. It takes longer
// steps as it goes, so a near one is found in a few.
inline fn leap(start: Size, end: Size, is_before: fn(Size) -> Bool) -> Size {
  var low = start, high = start, step = 1
  while high < end and is_before(high) { (low, high, step) = (high + 1, high + step, 4 * step) }

  high = min(high, end)
  while low < high {
    middle = low + (high - low) / 2
    if is_before(middle) { low = middle + 1 } else { high = middle }
  }

  low
}

data Rows { bytes: [u8], width: Size, count: Size }

fn Rows.of(block: [u8]) -> Rows? {
  var at = 0
  width = try packed.read_size(block, edit at)
  bytes = block[at..]
  if width == 0 or bytes.size % (width + rank_size) != 0 { return none }
  Rows { bytes, width, count: bytes.size / (width + rank_size) }
}

// No id has a zero byte, so this is before just the ids that the row's own id is before.
inline fn Rows.padded_id(self, row: Size) -> [u8] { @bytes[row * (@width + rank_size)..][..@width] }

inline fn Rows.id(self, row: Size) -> [u8] {
  padded = @padded_id(row)
  if padded[@width - 1] != 0 { padded } else { padded[..padded.find_or_end(0)] }
}

inline fn Rows.rank(self, row: Size) -> u32 {
  @bytes.load_le32(row * (@width + rank_size) + @width)
}
