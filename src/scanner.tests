import ./place { Place }
import ./printer { banner, blank, garbled, page, statement, usual_layout }

const page_bytes = 100

// Returns each stretch's text and content.
fn divide(
  file: Str,
  window_bytes: Size = 10_000,
  stretches: Size = 100,
  layout: Layout = usual_layout(),
) -> List<(Text, Content)> {
  var scanner = Scanner {}, found = List<Stretch>()
  while scanner.settled < file.size {
    window = file.bytes[scanner.cursor.at..].first_items(window_bytes)
    is_final = scanner.cursor.at + window.size == file.size
    found.append(scanner.scan(layout, "2026-12", window, is_final, Limits {
      page_bytes,
      stretches,
    }))
  }

  found.map(it => (copy file[it.start..it.end], it.content))
}

fn expect_division(parts: List<(Text, Content)>) {
  expect divide(parts.map(part => part.0).join("")) == parts
}

test "statements are told from the banners and blank pages between them" {
  expect_division([
    (banner + blank, :separator),
    (statement("100", 3), :statement("100")),
    (page("200", 1, 2) + blank + page("200", 2, 2), :statement("200")),
    ("\r\n", :separator),
  ])
}

test "damage is quarantined, and the statements around it are kept" {
  expect_division([
    (statement("100", 1), :statement("100")),
    (page("200", 1, 4), :quarantined(:unfinished, "200")),
    (garbled + garbled, :quarantined(:no_header, none)),
    (page("200", 4, 4), :quarantined(:out_of_sequence, "200")),
    (statement("300", 2), :statement("300")),
    (statement("400", 1) + page("400", 2, 2), :quarantined(:out_of_sequence, "400")),
    (page("500", 1, 1).trim_suffix("0\n\u{c}"), :quarantined(:cut_off, none)),
  ])
}

test "a statement is held back by another's later page, but not by a doubtful one" {
  expect_division([
    (statement("100", 2), :quarantined(:lost_boundary, "100")),
    (blank + banner, :separator),
    (page("200", each(0, 2, 3), 3), :quarantined(:out_of_sequence, "200")),
    (statement("300", 1), :statement("300")),
    (garbled, :quarantined(:no_header, none)),
    (page("400", 2, 2), :quarantined(:out_of_sequence, "400")),
    (statement("500", 1), :statement("500")),
    (page("600", 2, 2).trim_suffix("\u{c}"), :quarantined(:cut_off, none)),
  ])
}

test "another account's page never completes a statement" {
  expect_division([
    (page("100", 1, 2), :quarantined(:unfinished, "100")),
    (page("200", 2, 2), :quarantined(:out_of_sequence, "200")),
  ])
}

test "a page may be as large as the limit, and the tail of a larger one isn't a page" {
  room = page_bytes - page("100", 1, 1, "").size
  expect divide(page("100", 1, 1, "x".repeat(room)))[0].1 == :statement("100")
  expect divide(page("100", 1, 1, "x".repeat(room + 1)))[0].1 == :quarantined(:oversized, none)

  file = "x".repeat(page_bytes + 1) + page("100", 1, 1)
  expect divide(file, page_bytes + 1) == [(file, :quarantined(:oversized, none))]
}

type Small = Int where 1 <= it <= 3
type Piece = whole(Small, Small) | stray(Small, Small, Small) | blank_page | banner_page | noise(u8)

fn print(pieces: [Piece]) -> Text {
  texts = pieces.map(piece => match piece {
    :whole(account, total) => statement("{account}", total)
    :stray(account, number, total) => page("{account}", number, total)
    :blank_page => "{blank}"
    :banner_page => "{banner}"
    :noise(size) => "x".repeat(size) + garbled
  })

  texts.join("")
}

test "the stretches add up to the file, wherever the windows end" (
  pieces: List<Piece>,
  lost: u8,
  extra: u8,
  batch: Small,
) {
  whole = print(pieces)
  file = whole.first_bytes(max(whole.size - lost, 0))
  parts = divide(file, page_bytes + 1 + extra, batch)
  expect parts.map(part => part.0).join("") == file
  expect parts == divide(file)
}

test "a stretch is a statement just when it was printed whole, and no later page comes next" (
  pieces: List<Piece>,
) {
  parts = divide(print(pieces))
  for at, (text, content) in parts {
    next = parts[at + 1..].first_where(part => part.1 is not :separator)
    is_run_on = next is some((after, _))
      and ["2", "3"].any(number => after.starts_with("STATEMENT OF ACCOUNT  PAGE {number}"))
    printed = text.split('\u{c}').filter(it => not it.is_blank() and not it.starts_with("***"))
    expect (content is :separator) == printed.is_empty()
    for account in ["1", "2", "3"] {
      is_whole = printed.join("\u{c}") + "\u{c}" == statement(account, printed.size)
      expect (content is :statement(named) and named == account) == (is_whole and not is_run_on)
      expect (content is :quarantined(:lost_boundary, some(named)) and named == account)
        == (is_whole and is_run_on)
    }
  }
}

table Dating | line: Str {
  december   | "FOR 12/2026"
  november   | "FOR 11/2026"
  smudged    | "FOR 1#/2026"
}

test "a period moves no stretch, and holds back just the statements that don't print their month" (
  pieces: List<Piece>,
  datings: [Dating; 7],
  extra: u8,
  batch: Small,
) {
  var file = ""
  for at, part in print(pieces).split_text("DEPOSIT 500").list() {
    if at > 0 { file.add(datings[at % 7].line) }
    file.add(part)
  }

  expected = divide(file).map(
    ((text, content)) => (
      copy text,
      match content {
        :statement(account) if text.contains(Dating.november.line) =>
          Content.quarantined(:wrong_period, account)
        :statement(account) if text.contains(Dating.smudged.line) =>
          Content.quarantined(:no_period, account)
        else => copy content
      },
    )
  )

  period = Place { line: 3, label: "FOR" }
  layout = Layout { ..usual_layout(), period, period_format: :month_year }
  expect divide(file, page_bytes + 1 + extra, batch, layout) == expected
}
