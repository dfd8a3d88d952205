// Checksummed blocks, which let a search read a small part of a file and still trust it.
//
// A block is the size of its contents (8 bytes, little-endian), a CRC-32C (4 bytes), and then the
// contents. The checksum also covers the file's number and the block's offset, so a block that has
// ended up in the wrong file or place counts as damaged. It starts from the file's fingerprint,
// which tells apart files with the same number, and is 0 for one that has none.
//
// However a block is read, it's checked by `block_size` and then by `is_intact`.
import bytes { Anywhere, Bytes }
import crc
import file_changes
import io
import system { Disk, FileId }

pub const header_size = 12

// Why a file can't be used. Opening or reading a file of blocks fails only with this.
pub type Fault =
  | damaged(file: Text)  // It doesn't hold what was written to it.
  | unreadable(io.Error)

pub fn Fault.message(self) -> Text {
  match self {
    :damaged(file) => "{file} is damaged"
    :unreadable(e) => e.unquoted()
  }
}

fn checksum(file_number: Size, fingerprint: u32, offset: Size, contents: [u8]) -> u32 {
  var place = [u8(0); 16]
  place.store_le64(0, u64(file_number))
  place.store_le64(8, u64(offset))
  crc.crc32c(crc.crc32c(fingerprint, place), contents)
}

// Returns the size, with its header, of the block that these bytes start with. It's none unless the
// block fits in `room`, the rest of its file, since no checksum has vouched for that size yet.
inline fn block_size(start: [u8], room: Int) -> Size? {
  size = try Size.of(try start.le64(0))
  if size > room - header_size { none } else { header_size + size }
}

// Whether a whole block is the one that was written at this place in this file.
inline fn is_intact(file_number: Size, fingerprint: u32, offset: Size, block: [u8]) -> Bool {
  checksum(file_number, fingerprint, offset, block[header_size..]) == block.load_le32(8)
}

// For proofs, a file is the contents of its blocks, by their offsets.
pub type Contents = SpecMap<Int, List<u8>>

// Whether two files have the same blocks before this offset.
pub spec fn agree_before(a: Contents, b: Contents, end: Int) -> Bool {
  every offset in 0..end { a.get(offset) == b.get(offset) }
}

// Lays out a file's blocks in memory, after the `sent` bytes that have gone to the file already.
pub type Writer {
  file_number: Size,
  pub fingerprint: u32 = 0,
  sent: Size = 0,
  pub readonly written: List<u8> = [],
  added: ProofOnly<Contents> = proof_only(SpecMap()),
}

pub fn Writer.new(file_number: Size) -> Writer { Writer { file_number } }

// The next block's offset.
pub fn Writer.size(self) -> Size { @sent + @written.size }

// Appends a value as a block, and returns the block's offset.
pub fn Writer.add<T: Bytes<Anywhere>>(edit self, value: T) -> Size {
  @add_with((edit out) => bytes.encode_to(value, edit out))
}

// Appends a block of the bytes that `fill` appends, and returns the block's offset.
pub inline fn Writer.add_with(edit self, fill: fn(edit List<u8>)) -> Size {
  at = @written.size
  @written.extend([u8(0); header_size])
  fill(edit @written)

  contents = at + header_size
  @written.store_le64(at, u64(@written.size - contents))
  @written.store_le32(
    at + 8,
    checksum(@file_number, @fingerprint, @sent + at, @written[contents..]),
  )
  @added = proof_only(@added.with_entry(@sent + at, @written[contents..]))
  @sent + at
}

pub fn Writer.finish(take self) -> List<u8> { @written }

// Writes a file's blocks as they're made, so that a large one is never all in memory.
pub unique type Stream { blocks: Writer, file: FileId, name: Text }

const stream_buffer_size = 256 * 1024

// Saves the blocks that `fill` adds, atomically and durably.
pub fn save<E>(
  folder: io.Folder,
  name: Str,
  file_number: Size,
  fingerprint: u32,
  fill: fn(edit Stream) fails E | io.Error,
) {
  claim if succeeds { file_changes.PendingFile.commit returned _ }

  options = file_changes.SaveOptions { mode: 0o666 }
  file_changes.with_uncommitted_file_in(folder, name, options, pending => {
    var stream = Stream {
      blocks: Writer { file_number, fingerprint },
      file: pending.file,
      name: folder.name_of(name),
    }

    fill(edit stream)
    stream.send()
    pending.commit()
  })
}

pub fn Stream.size(self) -> Size { @blocks.size() }

pub spec fn Stream.end(self) -> Int { @blocks.sent + @blocks.written.size }

pub spec fn Stream.contents(self) -> Contents { @blocks.added }

// Whether blocks have only been added since then.
pub spec fn Stream.follows(self, earlier: Stream) -> Bool {
  @end() >= earlier.end() and agree_before(earlier.contents(), @contents(), earlier.end())
}

pub inline fn Stream.add_with(edit self, fill: fn(edit List<u8>)) -> Size {
  if @blocks.written.size >= stream_buffer_size { @send() }
  @blocks.add_with(fill)
}

fn Stream.send(edit self) {
  claim if succeeds {
    @end() == (old self).end() and identical(@contents(), (old self).contents())
  }

  if Disk.write_at(@file, @blocks.sent, @blocks.written) is :failed(reason) {
    fail io.Error { path: @name, reason }
  }

  @blocks.sent += @blocks.written.size
  @blocks.written.clear()
}

// Returns the value in a file's first block, or none if that's damaged.
pub fn decode_first<T: Bytes<Anywhere> + Owned>(file_number: Size, file: [u8]) -> T? {
  block = file[..try block_size(file, file.size)]
  if not is_intact(file_number, 0, 0, block) { return none }
  bytes.try_decode<T>(block[header_size..])
}

pub type Reader {
  file: io.File,
  pub readonly file_number: Size,
  pub fingerprint: u32,
  pub readonly size: Size,
}

pub fn Reader.open(
  folder: io.Folder,
  name: Str,
  file_number: Size,
  fingerprint: u32 = 0,
) -> Reader {
  file = folder.open(name) catch e { fail Fault.unreadable(e) }
  size = file.size() catch e { fail Fault.unreadable(e) }
  Reader { file, file_number, fingerprint, size }
}

pub fn Reader.damaged(self) -> Fault { :damaged(@file.name) }

// Reads the value in the block that starts at `offset`, and moves `offset` past that block.
pub fn Reader.read_next<T: Bytes<Anywhere> + Owned>(
  self,
  edit window: Window,
  edit offset: Size,
) -> T {
  contents = window.block(self, offset, 0)
  offset += header_size + contents.size
  bytes.try_decode<T>(contents) else fail @damaged()
}

// The part of a file that was read last. A block that's inside it takes no call to read, and any
// other usually takes one. Files can share a window, as long as their numbers differ.
pub type Window {
  buffer: List<u8> = [],
  file_number: Size = 0,
  start: Size = 0,
  filled: Size = 0,
  seen: ProofOnly<List<Seen>> = proof_only([]),
}

spec data Seen { file_number: Int, offset: Int, block: List<u8> }

// Whether each block that the window has returned from this file is one of these.
pub spec fn Window.agrees(self, file: Reader, contents: Contents) -> Bool {
  every each in @seen {
    each.file_number != file.file_number or contents.get(each.offset) == each.block
  }
}

// It has room for most blocks from the start, since touching new memory is a search's main cost.
pub fn Window.new() -> Window { Window { buffer: List.filled(3200, 0) } }

pub fn Window.clear(edit self) { @filled = 0 }

// Returns the contents of the block that starts at `offset`. If the window has to move, it takes in
// `ahead` bytes, which is best as the size of the block and of any that will be wanted after it.
pub fn Window.block(edit self, file: Reader, offset: Size, ahead: Size) -> edit [u8] fails Fault {
  (start, end) = @load(file, offset, ahead)
  @buffer[start..end]
}

// Returns where in the buffer the block's contents start and end.
inline fn Window.load(edit self, file: Reader, offset: Size, ahead: Size) -> (Int, Int) {
  claim if succeeds { 0 <= result.0 <= result.1 <= @buffer.size }
  claim every contents: Contents {
    if succeeds {
      @agrees(file, contents)
        == ((old self).agrees(file, contents)
          and contents.get(offset) == @buffer[result.0..result.1])
    }
  }

  @cover(file, offset, header_size, ahead)
  size = block_size(@buffer[offset - @start..], file.size - offset) else fail file.damaged()

  @cover(file, offset, size, ahead)
  at = offset - @start
  if not is_intact(file.file_number, file.fingerprint, offset, @buffer[at..at + size]) {
    fail file.damaged()
  }

  (start, end) = (at + header_size, at + size)
  spec seen = Seen { file_number: file.file_number, offset, block: @buffer[start..end] }
  @seen = proof_only(@seen + [seen])
  (start, end)
}

inline fn Window.cover(edit self, file: Reader, offset: Size, size: Size, ahead: Size) {
  if @file_number != file.file_number or offset < @start or offset + size > @start + @filled {
    @move_to(file, offset, size, ahead)
  }
}

fn Window.move_to(edit self, file: Reader, offset: Size, size: Size, ahead: Size) {
  if size > file.size - offset { fail file.damaged() }

  wanted = min(max(size, ahead), file.size - offset)
  @buffer.grow_to(wanted, 0)
  (@file_number, @start, @filled) = (file.file_number, offset, 0)
  @filled = file.file.read_at(offset, edit @buffer[..wanted]) catch e { fail Fault.unreadable(e) }
  if @filled < size { fail file.damaged() }
}
