// Staff's description of a printed page, and how a page is read with it.
import json { Json }
import ./columns { Columns }
import ./doubt { Doubt }
import ./hidden_pages
import ./names { AccountNumber }
import ./period { Period, PeriodFormat }
import ./place { After, Phrase, Place, follows_first }
import ./words { after_padding, padding, parse_account, parse_counter }

pub const form_feed: u8 = 0x0c

const byte_order_mark: [u8; 3] = [0xef, 0xbb, 0xbf]

// The least that a disk loses at once, and far longer than a padded line.
const zeroed_sector: [u8; 512] = [0; 512]

pub type Phrases = List<Phrase> where it.size <= 20

// - `total_label`: what stands between a page's number and the total, as "OF" in "PAGE 2 OF 5".
// - `end_text`: what one line of a statement's last page starts with.
// - `banner_texts`: what one line of a banner page starts with.
// - `columns`: what each place's `column` and `width` count.
// - `period`: where each page prints a date in the month that it's for.
pub data Layout {
  account: Place,
  counter: Place,
  total_label: Phrase? = none,
  end_text: Phrase? = none,
  banner_texts: Phrases = [],
  columns: Columns = :bytes,
  period: Place? = none,
  period_format: PeriodFormat? = none,
}
  where total_label is not none or end_text is not none, "needs a total_label or an end_text",
    (period is none) == (period_format is none), "needs both period and period_format, or neither"

pub Layout is Json

pub data Counter { number: Int, total: Int?, is_last: Bool }
pub data Header { account: AccountNumber, counter: Counter, period: Period = :unchecked }
pub type Page = headed(Header) | separator | doubtful(Doubt)

// `text` is one page, with the form feed that ends it. Only a file's last page can lack that.
pub fn Layout.read_page(self, text: [u8]) -> Page {
  // The account is really printed on its line, and isn't just a part of the number that's there.
  claim if result is :headed(header) { @account.has_word(printed_lines(text), header.account) }

  // If it has a label, it's what comes next after the first one, and not a number further along.
  claim if result is :headed(header) and @account.label is some(label) {
    line = printed_lines(text)[@account.line - 1]
    follows_first(line[@account.start(@columns, line)..], label, header.account)
  }

  claim if result is :headed(header) { (header.period is :unchecked) == (@period is none) }

  // Unless it's blank, it's zeroed just when a sector of zeros comes after something printed.
  claim (result is :doubtful(:zeroed)) == (is_zeroed(text) and not printed_lines(text).is_empty())

  lines = printed_lines(text)
  if lines.is_empty() { return :separator }
  if has_hole(text) { return :doubtful(:zeroed) }

  end_texts = if @end_text is some(phrase) { count_lines_starting(lines, phrase) } else { 0 }
  has_end_text = end_texts > 0
  has_banner_text = lines.any(line => @starts_banner(after_padding(line)))

  // The account has to follow the first label, since a later one may be a head agent's.
  header = @read_header(lines, has_end_text, :first_label) else {
    is_banner = has_banner_text and not hidden_pages.any_in(self, lines, none, has_end_text)
    return if is_banner { :separator } else { :doubtful(:no_header) }
  }

  // A banner or a second end text shows a lost form feed, even if no header can be read after it.
  if has_banner_text or end_texts > 1 or hidden_pages.any_in(self, lines, header, has_end_text) {
    return :doubtful(:two_headers)
  }

  is_whole = text.last() == form_feed or (has_end_text and text.ends_with("\n"))
  if not is_whole { return :doubtful(:cut_off) }

  // The period is read last, since it mustn't affect where a stretch starts or ends.
  :headed(Header { ..header, period: @read_period(lines) })
}

// Reads the header at the top of these lines. `after` says which label its account may follow.
pub fn Layout.read_header(self, lines: [[u8]], has_end_text: Bool, after: After) -> Header? {
  claim if result is some(header) { @account.has_word(lines, header.account) }

  (number, total) = try @counter.sole_value(@columns, lines, :any_label, field => {
    parse_counter(field, @total_label)
  })

  account = try @account.sole_value(@columns, lines, after, parse_account)
  is_last = (total is none or total == number) and (@end_text is none or has_end_text)
  Header { account, counter: Counter { number, total, is_last } }
}

fn Layout.read_period(self, lines: [[u8]]) -> Period {
  (some(place), some(format)) = (@period, @period_format) else return :unchecked
  month = place.earliest_value(@columns, lines, :first_label, field => format.parse(field))
  :printed(month else return :unreadable)
}

spec fn is_zeroed(text: [u8]) -> Bool {
  any printed in 0..text.size, start in printed..text.size {
    not padding.has(text[printed]) and appears_at(text, [0; 512], start)
  }
}

// Returns the page's lines, from the first that isn't blank.
fn printed_lines(text: [u8]) -> List<[u8]> {
  var lines = List<[u8]>()
  for line in (text.strip_prefix(byte_order_mark) else text).split('\n') {
    if not lines.is_empty() or not after_padding(line).is_empty() { lines.push(line) }
  }

  lines
}

// Zeros may have replaced some of the page's lines, or its form feed and another agent's header.
// Before anything is printed, they're taken for padding.
fn has_hole(text: [u8]) -> Bool { after_padding(text).contains(zeroed_sector) }

fn count_lines_starting(lines: [[u8]], phrase: Str) -> Int {
  lines.count(line => after_padding(line).starts_with(phrase))
}

fn Layout.starts_banner(self, text: [u8]) -> Bool {
  // Every line of a file is tested, and its first byte nearly always settles it.
  first = text.first() else return false
  @banner_texts.any(phrase => phrase[0] == first and text.starts_with(phrase))
}
