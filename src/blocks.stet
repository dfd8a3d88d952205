// Checksummed blocks, which let a search read a small part of a file and still trust it.
//
// A block is the size of its contents (8 bytes, little-endian), a CRC-32C (4 bytes), and then the
// contents. The checksum also covers the file's number and the block's offset, so a block that has
// ended up in the wrong file or place counts as damaged.
import bytes { Anywhere, Bytes }
import crc
import io

const header_size = 12

// A file doesn't hold what was written to it.
pub data Damaged { file: Text }

fn checksum(file_number: Size, offset: Size, contents: [u8]) -> u32 {
  of_file = crc.crc32c(0, u64(file_number).le_bytes())
  of_place = crc.crc32c(of_file, u64(offset).le_bytes())
  crc.crc32c(of_place, contents)
}

// Lays out a file's blocks in memory.
pub type Writer { file_number: Size, pub readonly written: List<u8> = [] }

pub fn Writer.new(file_number: Size) -> Writer { Writer { file_number } }

// Appends a value as a block, and returns the block's offset.
pub fn Writer.add<T: Bytes<Anywhere>>(edit self, value: T) -> Size {
  offset = @written.size
  @written.grow_by(header_size, 0)
  bytes.encode_to(value, edit @written)

  start = offset + header_size
  @written.store_le64(offset, u64(@written.size - start))
  @written.store_le32(offset + 8, checksum(@file_number, offset, @written[start..]))
  offset
}

pub fn Writer.finish(take self) -> List<u8> { @written }

// Returns the value in a file's first block, or none if that's damaged.
pub fn decode_first<T: Bytes<Anywhere> + Owned>(file_number: Size, file: [u8]) -> T? {
  size = try Size.of(try file.le64(0))
  contents = try file.slice(header_size, header_size + size)
  if checksum(file_number, 0, contents) != file.load_le32(8) { return none }
  bytes.try_decode<T>(contents)
}

pub type Reader { file: io.File, file_number: Size, pub readonly size: Size }

pub fn Reader.open(path: Path, file_number: Size) -> Reader {
  file = io.open(path)
  size = file.size()
  Reader { file, file_number, size }
}

// Reads the value in the block that starts at `offset`, and moves `offset` past that block.
pub fn Reader.read_next<T: Bytes<Anywhere> + Owned>(self, edit offset: Size) -> T {
  header = @file.read_exact(offset, header_size) else fail @damaged()
  start = offset + header_size

  // The size isn't checked until the contents have been read, so it can't be trusted yet.
  size = Size.of(header.load_le64(0)) else fail @damaged()
  if size > @size - start { fail @damaged() }

  contents = @file.read_exact(start, size) else fail @damaged()
  if checksum(@file_number, offset, contents) != header.load_le32(8) { fail @damaged() }

  offset = start + size
  bytes.try_decode<T>(contents) else fail @damaged()
}

// Reads the value in the block that starts at `offset`.
pub fn Reader.read_at<T: Bytes<Anywhere> + Owned>(self, offset: Size) -> T {
  var next = offset
  @read_next<T>(edit next)
}

pub fn Reader.damaged(self) -> Damaged { Damaged { file: @file.name } }
