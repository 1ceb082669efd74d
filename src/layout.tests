import ./place { Position }
import ./printer { banner, page, usual_layout }

fn headed(account: AccountNumber, number: Int, total: Int?, is_last: Bool) -> Page {
  :headed(Header { account, counter: Counter { number, total, is_last } })
}

fn read_usual(text: Str) -> Page { usual_layout().read_page(text) }

test read_usual {
  page("100", 9, 12)                           => headed("100", 9, 12, false)
  page("KE-0042", 12, 12)                      => headed("KE-0042", 12, 12, true)
  "\r\n\r\nPAGE 001 OF 001\r\nAGENT NO:100\r\n\u{c}" => headed("100", 1, 1, true)
  "FRONT PAGE SHOP  PAGE 1 OF 1\nAGENT NO: 100\u{c}" => headed("100", 1, 1, true)
  page("100", 1, 1, "FLOAT TO\nAGENT NO: 200") => headed("100", 1, 1, true)
  page("100", 1, 1, "SEE *** JOB")             => headed("100", 1, 1, true)
  page("100", 1, 1, "PAGE 1 OF 1\nAGENT NO: 100") => headed("100", 1, 1, true)
  "\u{feff}\u{c}"                              => :separator
  " \r\n\u{1a}"                                => :separator
  banner                                       => :separator
  page("", 1, 1)                               => :doubtful(:no_header)
  page("  TILL 200", 1, 1)                     => :doubtful(:no_header)
  page("1".repeat(33), 1, 1)                   => :doubtful(:no_header)
  page("10#0", 1, 1)                           => :doubtful(:no_header)
  page("  HEAD AGENT NO: 100", 1, 1)           => :doubtful(:no_header)
  page("100 AGENT NO: 200", 1, 1)              => :doubtful(:no_header)
  "PAGE 1 OF 1O\nAGENT NO: 100\n\u{c}"         => :doubtful(:no_header)
  "PAGE 1 OF 99999999999999999999\nAGENT NO: 100\n\u{c}" => :doubtful(:no_header)
  page("100", 1, 1, "  *** JOB")               => :doubtful(:two_headers)
  "*** JOB" + page("100", 1, 1)                => :doubtful(:two_headers)
  "PAGE 1 OF 1\nAGENT NO: 100\nDEPOS"          => :doubtful(:cut_off)
}

test "a lost form feed hides no page under another agent's header, or under a banner" {
  lost = each("\u{c}", "\n\u{c}")
  expect read_usual(page("100", 1, 1).trim_suffix(lost) + page("200", 1, 1))
    == :doubtful(:two_headers)
  expect read_usual(banner.trim_suffix("\u{c}") + page("200", 1, 1)) == :doubtful(:no_header)
}

test "a hidden page is noticed even if only its head agent's account can be read" {
  outlet = page("###  HEAD AGENT NO: 200", each(1, 2), 2)
  expect read_usual(page("100", 1, 1).trim_suffix("\u{c}") + outlet) == :doubtful(:two_headers)
  expect read_usual(banner.trim_suffix("\u{c}") + outlet) == :doubtful(:no_header)

  first = page("###  HEAD AGENT NO: 200", 1, 2)
  expect read_usual(page("100", 1, 1).trim_suffix("\n\u{c}") + first) == :doubtful(:two_headers)
}

test "the account's label is looked for from its column on" {
  layout = Layout { ..usual_layout(), account: Place { line: 2, column: 2, label: "AGENT NO:" } }
  expect layout.read_page(page("###  AGENT NO: 100", 1, 1)) == headed("100", 1, 1, true)
}

test "a sector of zeros is padding before a page's first printed character, and damage after it" {
  zeros = "\u{0}".repeat(512)
  expect read_usual(zeros + page("100", 1, 1)) == headed("100", 1, 1, true)
  expect read_usual(each("", "\u{feff}") + zeros + "\n\u{c}") == :separator
  expect read_usual(zeros + page("100", 1, 1, "DEPOSIT{zeros}")) == :doubtful(:zeroed)
  expect read_usual(banner.replace("\n", zeros)) == :doubtful(:zeroed)
  expect read_usual("\u{feff}" + zeros + page("100", 1, 1)) == :doubtful(:zeroed)
  expect read_usual(page("100", 1, 1, "DEPOSIT{zeros[1..]}500")) == headed("100", 1, 1, true)
  expect read_usual(page("100", 1, 1, "DEPOSIT{zeros}500")) == :doubtful(:zeroed)
}

fn read_columns(line: Str) -> Page {
  account = Place { line: 1, column: 3, width: 6 }
  counter = Place { line: 1, column: 14, width: 7 }
  Layout { account, counter, total_label: "/" }.read_page("{line}\n\u{c}")
}

test read_columns {
  "  123456 999 2/3"                               => headed("123456", 2, 3, false)
  "    3456 999  3 / 3"                            => headed("3456", 3, 3, true)
  " 123456  999 2/3"                               => :doubtful(:no_header)
  "   123456    2/3"                               => :doubtful(:no_header)
  "  12 456 999 2/3"                               => :doubtful(:no_header)
  "         999 2/3"                               => :doubtful(:no_header)
  "  123456 999 01/12/2026"                        => :doubtful(:no_header)
  "  123456"                                       => :doubtful(:no_header)
  "  1      999     1/1"                           => headed("1", 1, 1, true)
  "  123456 999 1/1     TILL 654321 FROM THE 1/12" => headed("123456", 1, 1, true)
}

fn read_columns_above(lower: Str) -> Page { read_columns("  123456 999 1/1\n{lower}") }

test read_columns_above {
  "TOTAL 500  654321 999 1/2"    => :doubtful(:two_headers)
  "TOTAL 11  654321 999 001/002" => :doubtful(:two_headers)
  "\u{0}    4321 999  1 / 3"     => :doubtful(:two_headers)
  "\u{feff}  654321 999 1/1"     => :doubtful(:two_headers)
  "YOUR COPY  123456 999 1/1"    => headed("123456", 1, 1, true)
  "FLOAT TO  654321 999 11/12"   => headed("123456", 1, 1, true)
  "FLOAT TO  654321 999 1/12/26" => headed("123456", 1, 1, true)
  "FLOAT TO  654321 ON THE 1/12" => headed("123456", 1, 1, true)
}

test "another account's page 1 is noticed on the header's own line" {
  after_one_line = "  123456 999 1/1     NO ACTIVITY  654321 999 1/1\nDEPOSIT 500"
  without_line_feeds = "  123456 999 1/1    \rDEPOSIT 500\r\u{0}  654321 999 1/1    \rDEPOSIT 70"
  expect read_columns(each(after_one_line, without_line_feeds)) == :doubtful(:two_headers)
}

test "a banner that has run into a page without labels isn't a separator" {
  layout = Layout {
    account: Place { line: 1, width: 3 },
    counter: Place { line: 1, column: 5, width: 3 },
    total_label: "/",
    banner_texts: ["*** JOB"],
  }

  expect layout.read_page("*** JOB 4411\n\u{c}") == :separator
  expect layout.read_page("*** JOB 4411{each("\n\u{0}", "")}200 1/1\nDEPOSIT 500\n\u{c}")
    == :doubtful(:no_header)
}

fn read_with_end_text(total_label: Phrase?, counter: Str, rest: Str) -> Page {
  described = Layout { ..usual_layout(), total_label, end_text: "CLOSING" }
  described.read_page("PAGE {counter}\nAGENT NO: 100\n{rest}")
}

test read_with_end_text {
  none, "2", "SHOP CLOSING SALE\n\u{c}"      => headed("100", 2, none, false)
  none, "2", "  CLOSING\n\u{c}"              => headed("100", 2, none, true)
  none, "2", "CLOSING BALANCE 5,000\n"       => headed("100", 2, none, true)
  none, "2", "CLOSING BALANCE 5"             => :doubtful(:cut_off)
  none, "2", "DEPOSIT\n"                     => :doubtful(:cut_off)
  "OF", "2 OF 2", "DEPOSIT\n\u{c}"           => headed("100", 2, 2, false)
  "OF", "2 OF 2", "CLOSING\n\u{c}"           => headed("100", 2, 2, true)
  "OF", "1 OF 2", "CLOSING\n\u{c}"           => headed("100", 1, 2, false)
  "OF", "1 OF 2", "CLOSING\n CLOSING\n\u{c}" => :doubtful(:two_headers)
  none, "2", "CLOSING CLOSING\n\u{c}"        => headed("100", 2, none, true)
}

fn read_in_characters(line: Str) -> Page {
  account = Place { line: 1, column: 7, label: "Nº", width: 4 }
  counter = Place { line: 1, column: 14, width: 5 }
  Layout { account, counter, total_label: "à", columns: :characters }.read_page("{line}\n\u{c}")
}

test read_in_characters {
  "Ngũgĩ Nº 100 1 à 2 ’" => headed("100", 1, 2, false)
  "ũũũNº1Nº 100 1 à 2"   => headed("100", 1, 2, false)
  "Ngũgĩ Nº 1 ũ 1 à 2"   => :doubtful(:no_header)
  "Ngũgĩ Nº  10 1 à 22"  => :doubtful(:no_header)
  "Ngũgĩ Nº 100 1à2 ’"   => :doubtful(:no_header)
  "Ngũgĩ Nº 100 1à2  ’"  => headed("100", 1, 2, false)
}

test "a printed header reads back" (account: u32, number: u16, total: u16) {
  expect read_usual(page("{account}", number, total))
    == headed("{account}", number, Int(total), number == total)
}

test "a page that's cut anywhere has no header" {
  whole = page("100", 1, 1)
  expect read_usual(whole.first_bytes(each(0..whole.size))) is not :headed(_)
}

type Near = Int where 1 <= it <= 12

test "an account that's read from any bytes is a whole word of them" (
  noise: List<u8>,
  column: Near,
  width: Near,
) {
  account = Place { line: 2, column, width }
  text = concat(["PAGE 1 OF 1\n123 4567", noise, " 89\u{c}"])
  if (Layout { ..usual_layout(), account }).read_page(text) is :headed(header) {
    expect text.split_where(byte => byte <= ' ').any(word => word == header.account.bytes)
  }
}

fn period_at(place: Place, columns: Columns, line: Str) -> Period {
  layout = Layout { ..usual_layout(), columns, period: place, period_format: :month_year }
  :headed(header) = layout.read_page(page("100", 1, 1, line)) else panic("the header is sound")
  header.period
}

fn labeled_period(column: Position, width: Position?, line: Str) -> Period {
  period_at(Place { line: 3, column, label: "PERIOD:", width }, :bytes, line)
}

test labeled_period {
  1, none, "PERIOD:12/2026\r"                     => :printed("2026-12")
  1, none, "PERIOD: 12/2026 LAST PERIOD: 11/2026" => :printed("2026-12")
  2, none, "PERIOD: 12/2026 LAST PERIOD: 11/2026" => :printed("2026-11")
  1, none, "PERIOD: ### LAST PERIOD: 11/2026"     => :unreadable
  1, none, "PERIOD: 12/20261"                     => :unreadable
  1, none, "PERIOD:\n12/2026"                     => :unreadable
  1, none, "12/2026"                              => :unreadable
  99, none, "PERIOD: 12/2026"                     => :unreadable
  1, 9, "PERIOD: 12/2026 KES"                     => :printed("2026-12")
  1, 10, "PERIOD: 12/2026 KES"                    => :unreadable
  1, 7, "PERIOD: 12/2026 KES"                     => :unreadable
}

fn unlabeled_period(columns: Columns, line: Str) -> Period {
  period_at(Place { line: 3, column: 7, width: 7 }, columns, line)
}

test unlabeled_period {
  :bytes, "Kamau 12/2026"      => :printed("2026-12")
  :bytes, "Kamau112/2026"      => :unreadable
  :bytes, "Ngũgĩ 12/2026"      => :unreadable
  :characters, "Ngũgĩ 12/2026" => :printed("2026-12")
}

test "a tear-off slip needn't repeat its page's period" {
  slip = "PAGE 1 OF 1\nAGENT NO: 100\n{each("", "PERIOD: 12/2026", "PERIOD: 01/2027")}"
  expect labeled_period(1, none, "PERIOD: 12/2026\n{slip}") == :printed("2026-12")
}
