// The words on a printed line, and the accounts and counters that they spell. Each `parse_`
// function returns the value that its text starts with, and how many bytes that takes.
import ./names { AccountNumber }

// What spoolers pad with: NUL, tab, line feed, form feed, carriage return, Ctrl-Z and space.
pub const padding = ascii_set_where(c => c is 0x00 | 0x09 | 0x0a | 0x0c | 0x0d | 0x1a | 0x20)
pub const digits = ascii_set("0123456789")

pub fn after_padding(text: [u8]) -> [u8] { text[text.skip(0, padding)..] }

// Part of one account's number may well be the whole of another's.
pub fn splits_word(line: [u8], at: Int) -> Bool {
  0 < at < line.size and not padding.has(line[at - 1]) and not padding.has(line[at])
}

pub fn parse_account(text: [u8]) -> (AccountNumber, Int)? {
  claim if result is some((account, size)) {
    0 < size <= text.size
      and text[..size] == account
      and not padding.has(text[0])
      and not padding.has(text[size - 1])
  }

  longest = text.first_items(names.max_account_bytes)  // A longer word is refused as a split one.
  size = longest.find_in(padding) else longest.size
  (try AccountNumber.of(try text[..size].utf8()), size)
}

pub fn parse_counter(text: [u8], total_label: Str?) -> ((Int, Int?), Int)? {
  (number, number_size) = try parse_number(text)
  label = total_label else return ((number, none), number_size)
  rest = after_padding(try after_padding(text[number_size..]).strip_prefix(label))
  (total, total_size) = try parse_number(rest)
  ((number, total), text.size - rest.size + total_size)
}

fn parse_number(text: [u8]) -> (Int, Int)? {
  size = text.skip(0, digits)
  (try text[..size].to_int(), size)
}
