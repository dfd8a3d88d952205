// Which of a segment's changes a newer batch has replaced, as a bit for each rank.
//
// A batch works that out once, as it's added, so a search can discard a stale show without reading
// it. The bits are saved after the manifest's own block, in pages, unless they're all the same.
import ./blocks { Reader, Window, Writer }

const page_size = 512
const ranks_per_page = 8 * page_size

// Says where one segment's bits are saved, and what they come to.
pub data Saved { start: Size, ranks: Size, count: Size }

fn Saved.pages(self) -> Size {
  if @count == 0 or @count == @ranks { 0 } else { @ranks.ceil_div(ranks_per_page) }
}

fn Saved.page_offset(self, page: Size) -> Size { @start + page * (blocks.header_size + page_size) }

// Where the next segment's bits start.
pub fn Saved.end(self) -> Size { @page_offset(@pages()) }

type Page = [u8; page_size]

// `ahead` is how many pages will be read in a row.
fn Saved.read_page(
  self,
  file: Reader,
  edit window: Window,
  page: Size,
  ahead: Size,
  edit into: [u8],
) {
  contents = window.block(file, @page_offset(page), ahead * (blocks.header_size + page_size))
  if contents.size != page_size { fail file.damaged() }
  into.copy_from(contents)
}

inline fn has_bit(bits: [u8], index: Size) -> Bool { (bits[index / 8] >> (index % 8)) & 1 == 1 }

// A search's view of the bits, which reads only the pages that it's asked about.
pub type Lookup { saved: Saved, page: Size? = none, bits: Page = [0; page_size] }

pub fn Lookup.new(saved: Saved) -> Lookup { Lookup { saved } }

pub inline fn Lookup.has(edit self, file: Reader, edit window: Window, rank: u32) -> Bool {
  if @saved.pages() == 0 { return @saved.count > 0 }

  page = Size(rank) / ranks_per_page
  if @page != page {
    @saved.read_page(file, edit window, page, 1, edit @bits)
    @page = page
  }

  has_bit(@bits, Size(rank) % ranks_per_page)
}

// All of one segment's bits, for a writer to change.
pub type Ranks { bits: List<u8>, pub readonly size: Size, pub readonly count: Size }

pub spec fn Ranks.is_set(self, rank: Int) -> Bool {
  rank >= 0 and @bits.get(rank / 8) is some(byte) and (byte >> (rank % 8)) & 1 == 1
}

pub spec fn Ranks.is_counted(self) -> Bool {
  @count == range_list(0, @size).count(rank => @is_set(rank))
}

pub fn Ranks.none_of(size: Size) -> Ranks {
  claim result.size == size and result.is_counted() and every rank: Int { not result.is_set(rank) }

  Ranks { bits: List.filled(size.ceil_div(ranks_per_page) * page_size, 0), size, count: 0 }
}

pub fn Ranks.read(file: Reader, edit window: Window, saved: Saved) -> Ranks {
  var ranks = Ranks { ..Ranks.none_of(saved.ranks), count: saved.count }
  if ranks.is_full() { ranks.bits.fill(0xff) }
  for page in 0..saved.pages() {
    saved.read_page(file, edit window, page, 64, edit ranks.bits.chunk(page, page_size))
  }

  ranks
}

pub fn Ranks.is_full(self) -> Bool {
  claim if @is_counted() {
    result == every rank in 0..@size { @is_set(rank) }
  }

  @count == @size
}

pub inline fn Ranks.has(self, rank: Size) -> Bool {
  claim result == @is_set(rank)

  has_bit(@bits, rank)
}

pub inline fn Ranks.add(edit self, rank: Size) {
  claim @size == old @size
  claim every other: Int {
    @is_set(other) == (other == rank or (old self).is_set(other))
  }

  claim if rank < @size and (old self).is_counted() { @is_counted() }

  spec before = self
  @count += Int(not @has(rank))
  @bits[rank / 8] |= u8(1 << (rank % 8))
  proof if rank < @size {
    count_differs_at(
      range_list(0, @size),
      rank,
      other => @is_set(other),
      other => before.is_set(other),
    )
  }
}

pub fn Ranks.write(self, edit writer: Writer) {
  for page in 0..Saved { start: writer.size(), ranks: @size, count: @count }.pages() {
    _ = writer.add_with((edit out) => out.extend(@bits.chunk(page, page_size)))
  }
}
