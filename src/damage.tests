// Prints a small month in several styles, damages it, and looks at what each agent would be sent.
// The printer knows whose each line is, so these tests don't share `Layout.read_page`'s mistakes.
import ./layout { Layout, form_feed }
import ./place { Phrase, Place }
import ./scanner { Content, Scanner }

type Style =
  | labels
  | label_in_footer
  | columns
  | column_then_label
  | label_then_column
  | column_above_label
  | bare_columns
  | under_a_title

fn Style.layout(self) -> Layout {
  agent = Place { line: 1, label: "AGENT" }
  page = Place { line: 1, label: "PAGE" }
  left = Place { line: 1, column: 3, width: 6 }
  right = Place { line: 1, column: 20, width: 5 }
  (account, counter) = match self {
    :labels => (Place { ..agent, line: 2 }, page)
    :label_in_footer => (agent, page)
    :columns => (left, right)
    :column_then_label => (left, page)
    :label_then_column => (agent, right)
    :column_above_label => (left, Place { ..page, line: 2 })
    :bare_columns => (Place { ..left, line: 2 }, right)
    :under_a_title => (Place { ..left, line: 2 }, Place { ..page, line: 3 })
  }

  layout = Layout { account, counter, total_label: "/", banner_texts: ["JOB"] }
  if self is :bare_columns {
    Layout { ..layout, total_label: none, end_text: "CLOSING" }
  } else {
    layout
  }
}

// 999 is a till's number, which mustn't be taken for the account's.
fn Style.header(self, account: Str, number: Int, total: Int) -> Text {
  column = "  {account.pad_end(6)} 999"
  match self {
    :labels => "PAGE {number}/{total}\nAGENT {account}\n"
    :label_in_footer => "AGENT {account} PAGE {number}/{total}\n"
    :columns => "{column.pad_end(19)}{number}/{total}\n"
    :column_then_label => "{column} PAGE {number}/{total}\n"
    :label_then_column => "AGENT {account.pad_end(13)}{number}/{total}\n"
    :column_above_label => "{column}\nPAGE {number}/{total}\n"
    :bare_columns => "{"STATEMENT".pad_end(19)}{number}\n{column}\n"
    :under_a_title => "STATEMENT\n{column}\nPAGE {number}/{total}\n"
  }
}

// `mark` is in the body of each of this agent's pages, and nowhere else. It's two different bytes,
// so that no filler can be taken for it.
data Agent { account: Text, pages: Int, mark: Text }

const agents: List<Agent> = [
  Agent { account: "222", pages: 2, mark: "@!" },
  Agent { account: "333333", pages: 1, mark: "$%" },
  Agent { account: "4444", pages: 2, mark: "&*" },
]

data Span { start: Int, end: Int }

fn Span.overlaps(self, other: Span) -> Bool { @start < other.end and other.start < @end }

// `early_pages` are those that another page of their statement follows.
data Month {
  style: Style,
  text: Text = "",
  headers: List<Span> = [],
  early_pages: List<Span> = [],
  statements: List<Span> = [],
}

table Ending     | text: Str {
  line_feed      | "\n\u{c}"
  crlf           | "\r\n\u{c}"
  form_feed_only | "\u{c}"
}

// The spaces fill out the header's last field.
table LineBreak   | text: Str {
  line_feed       | "\n"
  carriage_return | "  \r"
  spaces          | "  "
}

// Without line feeds a page is all on line 1, so its header has to be, and can't be repeated.
fn every_month() -> List<Month> {
  one_line_styles: List<Style> = [:columns, :column_then_label, :label_then_column]
  var months = List<Month>()
  for line_break in LineBreak.all {
    for style in Style.all {
      if line_break is not :line_feed and not one_line_styles.has(style) { continue }
      for ending in Ending.all {
        for has_banners in [false, true] {
          months.push(print_month(style, line_break, ending, has_banners))
        }
      }
    }
  }

  months
}

fn print_month(style: Style, line_break: LineBreak, ending: Ending, has_banners: Bool) -> Month {
  var month = Month { style }
  for Agent { account, pages, mark } in agents {
    if has_banners and not month.text.is_empty() {
      month.text.add("JOB{line_break.text}NEXT{ending.text}")
    }

    start = month.text.size
    for number in 1..=pages {
      header = style.header(account, number, pages).replace("\n", line_break.text)
      top = month.text.size
      month.headers.push(Span { start: top, end: top + header.size })
      month.text.add("{header}{mark}{line_break.text}")
      month.text.add("{if number == pages { "CLOSING" } else { "MORE" }} {mark}50")
      if style is :label_in_footer { month.text.add("\nEND OF AGENT {account} ") }
      month.text.add(ending.text)
      if number < pages {
        month.early_pages.push(Span { start: top, end: month.text.size })
      }
    }

    month.statements.push(Span { start, end: month.text.size })
  }

  month
}

// `doubted` has the accounts that quarantined stretches name.
data Found {
  statements: List<(Text, List<u8>)> = [],
  separators: List<u8> = [],
  doubted: List<Text> = [],
}

fn index(layout: Layout, file: [u8]) -> Found {
  var scanner = Scanner {}, found = Found {}
  for stretch in scanner.scan(layout, "2026-12", file, is_final: true) {
    text = file[stretch.start..stretch.end]
    match stretch.content {
      :statement(account) => found.statements.push((account, copy text))
      :separator => found.separators.extend(text)
      :quarantined(_, named) => if named is some(account) { found.doubted.push(account) }
    }
  }

  found
}

test "every style's statements are found in a sound file" {
  month = each(every_month())
  expect index(month.style.layout(), month.text).statements == List.filled_by(agents.size, at => {
    Span { start, end } = month.statements[at]
    (agents[at].account, copy month.text.bytes[start..end])
  })
}

const zeroed_sector: List<u8> = List.filled(512, u8(0))

// What overwrites the span with `fill`, or with no fill drops it.
fn filling(span: Span, fill: u8?) -> List<u8> {
  if fill is some(byte) { List.filled(span.end - span.start, byte) } else { [] }
}

// Replaces the span with `filler`.
fn expect_none_astray(month: Month, span: Span, filler: [u8]) {
  file = month.text.bytes
  Found { statements, separators, doubted } =
    index(month.style.layout(), concat([file[..span.start], filler, file[span.end..]]))

  spoils_header = month.headers.any(header => header.overlaps(span))
  looks_like_one_page =
    spoils_header and file[span.start..span.end].has(form_feed) and filler != zeroed_sector

  // With no later page to give it away, README.md lists this as a limit.
  ends_early = month.early_pages.any(page => page.start <= span.end < page.end)
  if looks_like_one_page and not ends_early { return }

  for (account, text) in statements {
    // A spoiled header may really name an account that's nobody's here.
    if spoils_header and not agents.any(agent => agent.account == account) { continue }
    others = agents.filter(agent => agent.account != account and text.contains(agent.mark))
    expect others.is_empty()
  }

  // Nobody looks in a separator, so a line that ended up in one would be lost without warning.
  // What looks like one page may be a banner, and then the warning is the statement's other pages.
  for agent in agents {
    if separators.contains(agent.mark) { expect looks_like_one_page and doubted.has(agent.account) }
  }

  // Damage reaches no further than the next statement, or from a first header to the one before, so
  // quarantining everything won't do.
  for at, agent in agents {
    near = Span { start: month.statements[max(at - 1, 0)].start, end: month.statements[at].end }
    next_header = month.headers.first_where(header => header.start >= near.end)
    if not near.overlaps(span) and next_header?.overlaps(span) != true {
      expect statements.any(((account, _)) => account == agent.account)
    }
  }
}

test "no line goes to another agent or a separator, wherever a few bytes are lost or overwritten" {
  month = each(every_month())
  fills: List<u8?> = [none, 0, '7', '\n']
  for fill in fills {
    for size in 1..=3 {
      for start in 0..=month.text.size - size {
        span = Span { start, end: start + size }
        expect_none_astray(month, span, filling(span, fill))
      }
    }
  }
}

test "no line goes to another agent or a separator, however much of a page's end is lost" (
  fill: u8?,
) {
  month = each(every_month())
  for at in 1..month.headers.size {
    end = month.headers[at].start
    for start in month.headers[at - 1].end..end {
      span = Span { start, end }
      expect_none_astray(month, span, filling(span, fill))
    }
  }
}

test "no line goes to another agent or a separator, whatever is lost up to an early page" {
  month = each(every_month())
  for page in month.early_pages {
    for end in page.start..page.end {
      for start in 0..end { expect_none_astray(month, Span { start, end }, []) }
    }
  }
}

// These pages are far smaller than real ones, so a sector stands in for a span of any size.
test "no line goes to another agent or a separator, whatever a zeroed sector covers" (size: u8) {
  month = each(every_month())
  for start in 0..month.text.size {
    span = Span { start, end: min(start + 1 + size, month.text.size) }
    expect_none_astray(month, span, zeroed_sector)
  }
}

// The start of a header may be lost, since zeros before a page's first character are padding.
test "a statement that's served has all of its lines, whatever a zeroed sector covers" {
  month = each(every_month())
  file = month.text.bytes
  for start in 0..file.size {
    for end in start + 1..=file.size {
      damaged = concat([file[..start], zeroed_sector, file[end..]])
      for (account, text) in index(month.style.layout(), damaged).statements {
        at = agents.find_where(agent => agent.account == account) else continue
        printed = file[month.statements[at].start..month.statements[at].end - 1]
        for page in printed.split(form_feed) {
          body = page.find_bytes(agents[at].mark) else panic("each page has its agent's mark")
          expect text.contains(page[body..])
        }
      }
    }
  }
}

// A page is given away by its first line if it's a banner, and by its end text if it's a last page.
test "a statement that loses its form feed is held back, however the next header reads" {
  month = each(every_month().filter(month => month.text.ends_with("\n\u{c}")))
  lost_feed = each("", " ", "\n", "\u{0}")
  layout = Layout { ..month.style.layout(), end_text: "CLOSING" }
  file = month.text.bytes
  for at in 1..agents.size {
    (own, next) = (month.statements[at - 1], month.statements[at])
    for garbled in next.start..next.end {
      damaged =
        concat([file[..own.end - 1], lost_feed, file[own.end..garbled], "#", file[garbled + 1..]])
      served = index(layout, damaged).statements.map(statement => statement.0)
      expect not served.has(agents[at - 1].account)
    }
  }
}

fn divide(layout: Layout, file: [u8]) -> List<(List<u8>, Content)> {
  var scanner = Scanner {}
  scanner.scan(layout, "2026-12", file, is_final: true)
    .map(it => (copy file[it.start..it.end], it.content))
}

// Returns the month with each byte in turn dropped or overwritten, and once as it is.
fn Month.damaged_copies(self) -> List<List<u8>> {
  file = @text.bytes
  var copies: List<List<u8>> = [copy file]
  for at in 0..file.size {
    for filler in ["", " ", "#", "# "] { copies.push(concat([file[..at], filler, file[at + 1..]])) }
  }

  copies
}

// Swaps each symbol for one character that isn't ASCII, or for a byte that isn't valid UTF-8.
fn widen(text: [u8]) -> List<u8> {
  text.flat_map(byte => match byte {
    '#' => copy "’".bytes
    '/' => copy "÷".bytes
    '@' => copy "ũ".bytes
    '!' => copy "💰".bytes
    '$' => [0xff]
    '%' => [0x80]
    '&' => [0xe2]
    '*' => [0x80]
    else => [byte]
  })
}

test "counted in characters, a file is divided the same however many bytes each one takes" {
  month = each(every_month())
  layout = month.style.layout()
  total_label = layout.total_label.map(_ => Phrase("÷"))
  wide_layout = Layout { ..layout, total_label, columns: :characters }
  for file in month.damaged_copies() {
    expected = divide(layout, file).map(((text, content)) => (widen(text), content))
    expect divide(wide_layout, widen(file)) == expected
  }
}

test "an ASCII file is divided the same, whether columns count bytes or characters" {
  month = each(every_month())
  layout = month.style.layout()
  for file in month.damaged_copies() {
    expect divide(Layout { ..layout, columns: :characters }, file) == divide(layout, file)
  }
}
