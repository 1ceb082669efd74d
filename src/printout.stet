// What a whole file holds, for claims to compare the scanner with. It knows nothing of windows.
import ./doubt { Doubt }
import ./layout { Counter, Layout, Page, form_feed }

pub spec data Printout { bytes: List<u8>, layout: Layout, month: Text, max_page_bytes: u32 }

// `window` is the part of the file that starts at `at`, and `is_final` says whether it's the last.
pub spec fn Printout.has_window(self, at: Int, window: [u8], is_final: Bool) -> Bool {
  0 <= at <= @bytes.size - window.size
    and @bytes[at..at + window.size] == window
    and is_final == (at + window.size == @bytes.size)
}

pub spec fn Printout.is_page_break(self, at: Int) -> Bool {
  at == 0 or at == @bytes.size or (0 < at < @bytes.size and @bytes[at - 1] == form_feed)
}

// Where the page starts that has the byte just before `end`.
pub spec fn Printout.page_start(self, end: Int) -> Int {
  decreases end
  claim 0 <= result and (end <= 0 or result < end)

  if end <= 1 { return 0 }
  if @is_page_break(end - 1) { end - 1 } else { @page_start(end - 1) }
}

pub spec fn Printout.page_before(self, end: Int) -> Page {
  start = @page_start(end)
  if not (0 < end <= @bytes.size) { return :separator }
  if end - start > @max_page_bytes { return :doubtful(:oversized) }
  @layout.read_page(@bytes[start..end])
}

// The pages from `start` to `end`, other than separators.
pub spec fn Printout.pages(self, start: Int, end: Int) -> [Page] {
  decreases end

  if end <= start or end <= 0 { return [] }
  earlier = @pages(start, @page_start(end))
  if @page_before(end) is :separator { earlier } else { earlier + [@page_before(end)] }
}

// Whether the last page before `end`, other than separators, names this account.
pub spec fn Printout.follows_page_of(self, end: Int, account: Str) -> Bool {
  @pages(0, end).last() is some(:headed(header)) and header.account == account
}

// The first page from `start` on, other than separators.
pub spec fn Printout.next_page(self, start: Int) -> Page? { @pages(start, @bytes.size).first() }

// Whether that page is another account's, and isn't its page 1.
pub spec fn Printout.resumes_another(self, start: Int, account: Str) -> Bool {
  @next_page(start) is some(:headed(header))
    and header.account != account
    and header.counter.number != 1
}

pub spec fn all_name(pages: [Page], account: Str) -> Bool {
  pages.size > 0 and every page in pages { page is :headed(header) and header.account == account }
}

pub spec fn counters_of(pages: [Page]) -> [Counter] {
  last = pages.last() else return []
  earlier = counters_of(pages[..pages.size - 1])
  if last is :headed(header) { earlier + [header.counter] } else { earlier }
}

// A page that names another month counts for more than one whose period can't be read.
pub spec fn doubt_about_periods(pages: [Page], month: Str) -> Doubt? {
  if any page in pages {
    page is :headed(header) and header.period is :printed(named) and named != month
  } {
    return :wrong_period
  }

  if any page in pages { page is :headed(header) and header.period is :unreadable } {
    return :no_period
  }

  none
}
