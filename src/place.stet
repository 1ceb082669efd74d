// Where a value is printed on a page, and how it's read from there.
import ./columns { Columns }
import ./words { after_padding, padding, splits_word }

pub type Position = Int where 1 <= it <= 10_000

pub type Phrase = Text
  where 1 <= it.size <= 200 and it == it.trim(),
    "must be 1 to 200 bytes, with no space at either end"

// Line 1 is the page's first line that isn't blank. The value follows `label`, which is looked for
// from `column` on. With no label, it starts at `column`. It fills a field of `width` columns, or
// with no width, it ends at a space.
pub data Place {
  line: Position,
  column: Position = 1,
  label: Phrase? = none,
  width: Position? = none,
} where label is not none or width is not none, "needs a label or a width"

// Whether finding the value depends on knowing just where its page starts.
pub fn Place.slides(self) -> Bool { @line == 1 and @label is none }

// The offset of this place's column, or the line's end if it's too short.
pub fn Place.start(self, columns: Columns, line: [u8]) -> Size {
  columns.skip(line, 0, @column - 1)
}

// Returns none unless there's exactly one value here. `parse` returns the value that its text
// starts with, and how many bytes that takes.
pub fn Place.read<T: Copy + Owned>(
  self,
  columns: Columns,
  lines: [[u8]],
  parse: fn([u8]) -> (T, Int)?,
) -> T? {
  line = try lines.get(@line - 1)
  (value, at) = try @first_value(columns, line, parse)
  if @label is some(label) and @value_after(columns, label, line, at, parse) is not none {
    return none
  }

  value
}

// Unlike `read`, this heeds only the label's first appearance, whatever follows the others.
pub fn Place.read_first<T: Copy + Owned>(
  self,
  columns: Columns,
  lines: [[u8]],
  parse: fn([u8]) -> (T, Int)?,
) -> T? {
  line = try lines.get(@line - 1)
  at = @start(columns, line)
  label = @label else return @value_at(columns, line, at, parse)
  searched = line[at..]
  @read_field(columns, searched[(try searched.find_bytes(label)) + label.size..], parse)
}

// Returns the value, and where its field starts.
pub fn Place.first_value<T: Copy + Owned>(
  self,
  columns: Columns,
  line: [u8],
  parse: fn([u8]) -> (T, Int)?,
) -> (T, Int)? {
  at = @start(columns, line)
  if @label is some(label) { return @value_after(columns, label, line, at, parse) }
  (try @value_at(columns, line, at, parse), at)
}

// Reads a place that has no label. Whatever comes before its column 1 is another page's.
pub fn Place.value_at<T: Copy + Owned>(
  self,
  columns: Columns,
  line: [u8],
  at: Size,
  parse: fn([u8]) -> (T, Int)?,
) -> T? {
  if @column > 1 and splits_word(line, at) { none } else { @read_field(columns, line[at..], parse) }
}

fn Place.value_after<T: Copy + Owned>(
  self,
  columns: Columns,
  label: Str,
  line: [u8],
  from: Int,
  parse: fn([u8]) -> (T, Int)?,
) -> (T, Int)? {
  claim if result is some((value, at)) {
    from <= at <= line.size
      and line[..at].ends_with(label)
      and identical(@read_field(columns, line[at..], parse), some(value))
  }

  var at = from
  while line[at..].find_bytes(label) is some(distance) {
    at += distance + label.size
    if @read_field(columns, line[at..], parse) is some(value) { return (value, at) }
  }

  none
}

fn Place.read_field<T: Copy + Owned>(
  self,
  columns: Columns,
  text: [u8],
  parse: fn([u8]) -> (T, Int)?,
) -> T? {
  width = @width else text.size
  start = text.first_items(width).skip(0, padding)  // Padding takes one byte for each column.
  (value, size) = try parse(text.first_items(width * columns.max_bytes())[start..])
  if splits_word(text, start + size) { return none }
  if @width is none { return value }

  // The field has to end in the padding after the value, so there's no need to count past that. A
  // line's trailing spaces are often dropped.
  padded = text.skip(start + size, padding)
  end = columns.skip(text.first_items(padded + 1), start, width - start)
  if start + size <= end <= padded { value } else { none }
}

pub spec fn Place.has_word(self, lines: [[u8]], word: [u8]) -> Bool {
  lines.get(@line - 1) is some(line)
    and any at in @column - 1..line.size { @has_word_at(line, word, at) }
}

// The word ends at padding or the line's end, and starts the line, or follows padding or the label.
spec fn Place.has_word_at(self, line: [u8], word: [u8], at: Int) -> Bool {
  end = at + word.size
  0 <= at < end <= line.size
    and line[at..end] == word
    and (end == line.size or padding.has(line[end]))
    and (at == 0
      or padding.has(line[at - 1])
      or (@label is some(label) and line[..at].ends_with(label)))
}

pub spec fn follows_first(text: [u8], label: Str, word: [u8]) -> Bool {
  text.find_bytes(label) is some(at) and after_padding(text[at + label.size..]).starts_with(word)
}
