// A lost form feed runs two pages together, which could put one agent's under another's header, or
// under a banner. This looks for the second page, by a header that's out of place.
import ./layout { Header, Layout }
import ./names { AccountNumber }
import ./place { Place }
import ./words { digits, parse_account, parse_counter, splits_word }

// `header` is the one at the top of these lines, which a banner lacks.
pub fn any_in(layout: Layout, lines: [[u8]], header: Header?, has_end_text: Bool) -> Bool {
  own = header?.account
  for skipped in 1..lines.size {
    below = lines[skipped..]
    if not may_show(layout, layout.counter, below, it => parse_counter(it, layout.total_label)) {
      continue  // Most lines stop here.
    }

    // Any label will do, so that a garbled header still gives its page away.
    lower = layout.read_header(below, has_end_text, :any_label)
    if (lower is not none and lower != header) or starts_partway(layout, below, own) { return true }
  }

  // If no line feed came before the form feed, the other page starts on the first line.
  if header is none { return starts_partway(layout, lines, none) }
  after_unlabeled_header(layout, lines[0]) is some(rest) and starts_partway(layout, [rest], own)
}

// Whether another account's page 1 could start partway along the first of these lines. That's where
// it ends up if the form feed before it was overwritten, or didn't follow a line feed. Its columns
// are then out of place, and its labels may share the line with a footer's. Other page numbers
// aren't looked for, since too many sound lines would match a layout that has no labels.
fn starts_partway(layout: Layout, lines: [[u8]], own: Str?) -> Bool {
  Layout { account, counter, total_label, columns, .. } = layout
  if not may_show(layout, counter, lines, it => parse_page_one(it, total_label)) { return false }
  if not may_show(layout, account, lines, it => parse_other_account(it, own)) { return false }

  line = lines[0]
  if slides(counter) and not may_count_one(line, total_label) { return false }

  // Both places move along a column at a time, so that a long line's columns are counted just once.
  var counter_at = counter.start(columns, line), account_at = account.start(columns, line)
  for _ in 0..=line.size {
    if may_show_at(layout, counter, line, counter_at, it => parse_page_one(it, total_label))
        and may_show_at(layout, account, line, account_at, it => parse_other_account(it, own)) {
      return true
    }

    counter_at = columns.skip(line, counter_at, 1)
    account_at = columns.skip(line, account_at, 1)
  }

  false
}

// Whether finding the place's value depends on knowing just where its page starts.
fn slides(place: Place) -> Bool { place.line == 1 and place.label is none }

// Tests a place that doesn't slide. One that does is left to `may_show_at`.
fn may_show<T: Copy + Owned>(
  layout: Layout,
  place: Place,
  lines: [[u8]],
  parse: fn([u8]) -> (T, Int)?,
) -> Bool {
  slides(place) or place.earliest_value(layout.columns, lines, :any_label, parse) is not none
}

// Tests a place that has slid to the offset `at`. One that doesn't slide is left to `may_show`.
fn may_show_at<T: Copy + Owned>(
  layout: Layout,
  place: Place,
  line: [u8],
  at: Size,
  parse: fn([u8]) -> (T, Int)?,
) -> Bool {
  not slides(place) or place.unlabeled_value_at(layout.columns, line, at, parse) is not none
}

// Returns what follows the header, if that's all on line 1 and has no labels. Where there's a
// label, a second header on the line makes a second value, which `Place.sole_value` refuses.
fn after_unlabeled_header(layout: Layout, line: [u8]) -> [u8]? {
  Layout { account, counter, columns, .. } = layout
  if not (slides(account) and slides(counter)) { return none }
  end = max(account.column + (try account.width), counter.column + (try counter.width)) - 1
  line[line[..columns.skip(line, 0, end)].trim_end().size..]
}

// A quick test that spares most lines from being read at every shift.
fn may_count_one(line: [u8], total_label: Str?) -> Bool {
  var end = 0
  while line[end..].find('1') is some(distance) {
    end = line.skip(end + distance, digits)
    last_digit = line[end - 1..]
    if last_digit[0] == '1'
        and parse_counter(last_digit, total_label) is some((_, size))
        and not splits_word(last_digit, size) {
      return true
    }
  }

  false
}

fn parse_other_account(text: [u8], own: Str?) -> (AccountNumber, Int)? {
  parsed = try parse_account(text)
  if parsed.0 == own { none } else { parsed }
}

fn parse_page_one(text: [u8], total_label: Str?) -> ((Int, Int?), Int)? {
  parsed = try parse_counter(text, total_label)
  if parsed.0.0 == 1 { parsed } else { none }
}
