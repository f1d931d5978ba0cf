// Which pages are in use, and which ones a change may write.

pub type PageNumber = u32

// The pages of a saved store: those below `page_count` are in use, unless they're in `free`.
pub data Space { page_count: u32 = 0, free: List<PageNumber> = [] }
  where every i in 1..free.size { free[i - 1] < free[i] }, every page in free { page < page_count }

pub spec fn Space.is_in_use(self, page: Int) -> Bool {
  page < @page_count and every free_page in @free { free_page != page }
}

// Hands out pages during one change. A page that the change releases isn't handed out until the
// next one, because the saved store still needs it if this change is cut short.
pub type Allocator {
  pub readonly saved: Space,
  reused_count: Size = 0,
  page_count: u32,
  released: List<PageNumber> = [],
}
  claim @page_count >= @saved.page_count and @reused_count <= @saved.free.size

spec fn Allocator.has_handed_out(self, page: Int) -> Bool {
  @saved.page_count <= page < @page_count or any i in 0..@reused_count { @saved.free[i] == page }
}

pub fn Allocator.new(take saved: Space) -> Allocator {
  claim result.saved == old saved and result.released.is_empty()
  claim every page: PageNumber { not result.has_handed_out(page) }

  Allocator { page_count: saved.page_count, saved }
}

pub fn Allocator.allocate(edit self) -> PageNumber {
  claim @saved == old @saved and not @saved.is_in_use(result)

  // A change never gets the same page twice.
  claim not (old self).has_handed_out(result) and @released == old @released
  claim every page: PageNumber {
    @has_handed_out(page) == ((old self).has_handed_out(page) or page == result)
  }

  if @reused_count < @saved.free.size {
    @reused_count += 1
    return @saved.free[@reused_count - 1]
  }

  @page_count += 1
  @page_count - 1
}

pub fn Allocator.release(edit self, pages: [PageNumber]) {
  claim identical(self, Allocator { ..old self, released: @released })
  claim @released == old @released + pages

  @released.extend(pages)
}

// The space to save with the change.
pub fn Allocator.space(self) -> Space {
  // A page stays in use until it's released, and none is lost.
  claim every page: PageNumber {
    result.is_in_use(page)
      == ((@saved.is_in_use(page) or @has_handed_out(page)) and not @released.has(page))
  }

  var free = copy @released
  free.extend(@saved.free[@reused_count..])
  free.sort()
  Space { page_count: @page_count, free }
}
