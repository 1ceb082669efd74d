fn bytes_in_characters(text: [u8], count: Size) -> Size { Columns.characters.skip(text, 0, count) }

test bytes_in_characters {
  "Ngũgĩ 100", 5                   => 7
  "Ng’ang’a", 3                    => 5
  "💰 100", 1                      => 4
  "u\u{303}g", 2                   => 3  // A combining accent has a column of its own.
  "ũg", 9                          => 3
  [0xe2, 0x80, 'a', 'b'], 2        => 2  // Each byte of a character that's cut short counts.
  [0xed, 0xa0, 0x80, 'a'], 1       => 1  // A surrogate isn't a character.
  [0xc0, 0xaf, 0xc5, 0xa9, 'a'], 3 => 4  // Nor is an overlong encoding.
}

test "a text's columns are its characters" (before: Text, skipped: Text, after: Text) {
  line = before + skipped + after
  expect Columns.characters.skip(line, before.size, skipped.char_count())
    == before.size + skipped.size
}
