// Finds the pages of a file that's read a window at a time.
import ./layout { Layout, Page, form_feed }

// A printed page is about 10 KB. Anything over this is quarantined without being held in memory.
pub const max_page_bytes = 1 << 20

// `is_inside_page` is true partway through an oversized page, whose rest mustn't be read as a page.
pub data Cursor { at: Size = 0, is_inside_page: Bool = false }

// Moves past the page that `rest` starts with, or returns none if that needs more bytes. It never
// needs more than `max_bytes + 1`. `is_final` says that nothing follows `rest`.
pub fn Cursor.next(
  edit self,
  layout: Layout,
  rest: [u8],
  is_final: Bool,
  max_bytes: Size = max_page_bytes,
) -> Page? {
  claim if result is none { self == old self } else { old @at < @at <= old @at + rest.size }
  claim if rest.size > max_bytes or (is_final and rest.size > 0) { result is not none }

  end = rest.find(form_feed)
  if rest.is_empty() or (end is none and not is_final and rest.size <= max_bytes) { return none }

  size = if end is some(last) { last + 1 } else { rest.size }
  is_oversized = @is_inside_page or size > max_bytes
  @at += size
  @is_inside_page = end is none and not is_final
  if is_oversized { Page.doubtful(:oversized) } else { layout.read_page(rest[..size]) }
}
