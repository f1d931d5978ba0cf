// The file of pages. A page that the saved store uses is never written over.
import crc
import io
import ./space { Allocator, PageNumber, Space }

// The store's files don't hold what was written to them.
pub data Damage { problem: Text }

// Where some bytes are kept. Whoever points to them holds their checksum, so a page that is intact
// but stale, or in the wrong place, is caught too.
pub data Extent { pages: List<PageNumber>, size: Size, checksum: u32 }

pub type PageSize = Int where 64 <= it <= 65_536

pub type Pager { file: io.File, pub readonly page_size: PageSize, allocator: Allocator }

pub fn Pager.new(take file: io.File, page_size: PageSize, take saved: Space) -> Pager {
  Pager { file, page_size, allocator: Allocator(saved) }
}

pub fn Pager.check_size(self) {
  if @file.size() < Int(@allocator.saved.page_count) * @page_size {
    fail Damage { problem: "the file of pages is cut short" }
  }
}

pub fn Pager.read(self, extent: Extent) -> List<u8> {
  var contents = List<u8>()
  for page in extent.pages {
    bytes = @file.read_exact(Int(page) * @page_size, @page_size)
      else fail Damage { problem: "page {page} is missing" }
    contents.append(bytes)
  }

  contents.truncate(extent.size)
  if crc.crc32c(0, contents) != extent.checksum {
    fail Damage { problem: "the checksum of pages {extent.pages} is wrong" }
  }

  contents
}

pub fn Pager.write(edit self, contents: [u8]) -> Extent {
  var pages = List<PageNumber>()
  for piece in contents.chunks(@page_size) { pages.push(@write_page(piece)) }
  Extent { pages, size: contents.size, checksum: crc.crc32c(0, contents) }
}

fn Pager.write_page(edit self, piece: [u8]) -> PageNumber {
  require piece.size <= @page_size

  // Each write covers exactly one page, and the saved store doesn't use that page.
  claim before io.File.write_at(_, at, bytes) {
    bytes.size == old @page_size
      and at % old @page_size == 0
      and not (old @allocator.saved).is_in_use(at / old @page_size)
  }

  var padded = copy piece
  padded.grow_to(@page_size, 0)
  page = @allocator.allocate()
  @file.write_at(Int(page) * @page_size, padded)
  page
}

pub fn Pager.release(edit self, extent: Extent) { @allocator.release(extent.pages) }

pub fn Pager.space(self) -> Space { @allocator.space() }

pub fn Pager.sync(self) { @file.sync() }
