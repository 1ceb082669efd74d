// What a layout's columns and widths count.
import json { Json }

// A character is a code point in UTF-8, or a byte that isn't valid there.
pub type Columns = bytes | characters

pub Columns is Json

// The most that one column can take.
pub table Columns.max_bytes(self) -> Size {
  :bytes      => 1
  :characters => 4
}

// Returns the offset that's `count` columns on from the offset `from`, or else the text's end.
pub fn Columns.skip(self, text: [u8], from: Size, count: Size) -> Size {
  require from <= text.size
  claim min(from + count, text.size) <= result <= text.size

  plain = text[from..].first_items(count)
  if self is :bytes or plain.is_ascii() { return from + plain.size }

  var at = from
  for _ in 0..plain.size {
    if at == text.size { break }
    at += if text.decode_char(at) is some((_, size)) { size } else { 1 }
  }

  at
}
