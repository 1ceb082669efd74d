// Finds the pages of a file that's read a window at a time.
import ./layout { Layout, Page, form_feed }
import ./printout { Printout }

// A printed page is about 10 KB. Anything over this is quarantined without being held in memory.
pub const max_page_bytes = 1 << 20

// `is_inside_page` is true partway through an oversized page, whose rest mustn't be read as a page.
pub data Cursor { at: Size = 0, is_inside_page: Bool = false }

// Moves past the page that `rest` starts with, or returns none if that needs more bytes. It never
// needs more than `max_bytes + 1`. `is_final` says that nothing follows `rest`.
pub fn Cursor.next(
  edit self,
  layout: Layout,
  rest: [u8],
  is_final: Bool,
  max_bytes: Size = max_page_bytes,
) -> Page? {
  claim if result is none { self == old self } else { old @at < @at <= old @at + rest.size }
  claim (result is not none) == can_move(rest, is_final, max_bytes)
  claim every file: Printout {
    if file.layout == layout
        and file.max_page_bytes == max_bytes
        and (old self).is_in(file)
        and file.has_window(old @at, rest, is_final) {
      if result is some(page) { (old self).passes(file, page, self) }
    }
  }

  end = rest.find(form_feed)
  if rest.is_empty() or (end is none and not is_final and rest.size <= max_bytes) { return none }

  size = if end is some(last) { last + 1 } else { rest.size }
  is_oversized = @is_inside_page or size > max_bytes
  @at += size
  @is_inside_page = end is none and not is_final
  if is_oversized { Page.doubtful(:oversized) } else { layout.read_page(rest[..size]) }
}

// These bytes have a page's end, or enough to show that the page is oversized.
pub spec fn can_move(rest: [u8], is_final: Bool, max_bytes: Int) -> Bool {
  rest.has(form_feed) or rest.size > max_bytes or (is_final and rest.size > 0)
}

// The cursor is between two pages, or so far into one that it has to be oversized.
pub spec fn Cursor.is_in(self, file: Printout) -> Bool {
  @at <= file.bytes.size
    and @is_inside_page == not file.is_page_break(@at)
    and if @is_inside_page { @at - file.page_start(@at) > file.max_page_bytes }
}

// Moving to `after` passes this page of the file, or some more of it.
pub spec fn Cursor.passes(self, file: Printout, page: Page, after: Cursor) -> Bool {
  @at < after.at
    and after.is_in(file)
    and page == file.page_before(after.at)
    and file.page_start(after.at) == if @is_inside_page { file.page_start(@at) } else { @at }
}
