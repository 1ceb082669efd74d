// Where a value is printed on a page, and how it's read from there. The caller's `parse` returns
// the value that its text starts with, and how many bytes that takes.
import ./columns { Columns }
import ./words { after_padding, padding, splits_word }

pub type Position = Int where 1 <= it <= 10_000

pub type Phrase = Text
  where 1 <= it.size <= 200 and it == it.trim(),
    "must be 1 to 200 bytes, with no space at either end"

// Line 1 is the page's first line that isn't blank. The value follows `label`, which is looked for
// from `column` on. With no label, it starts at `column`. It fills a field of `width` columns, or
// with no width, it ends at a space.
pub data Place {
  line: Position,
  column: Position = 1,
  label: Phrase? = none,
  width: Position? = none,
} where label is not none or width is not none, "needs a label or a width"

// The offset of this place's column, or the line's end if it's too short.
pub fn Place.start(self, columns: Columns, line: [u8]) -> Size {
  columns.skip(line, 0, @column - 1)
}

// Which of the label's appearances on the line a value may follow. With `any_label`, one that has
// no value is passed over. It makes no difference to a place that has no label.
pub type After = first_label | any_label

// Returns the value that's here, whatever comes later on its line.
pub fn Place.earliest_value<T: Copy + Owned>(
  self,
  columns: Columns,
  lines: [[u8]],
  after: After,
  parse: fn([u8]) -> (T, Int)?,
) -> T? {
  (value, _) = try @locate(columns, try lines.get(@line - 1), after, parse)
  value
}

// Returns the value that's here, unless a later label on its line has one too.
pub fn Place.sole_value<T: Copy + Owned>(
  self,
  columns: Columns,
  lines: [[u8]],
  after: After,
  parse: fn([u8]) -> (T, Int)?,
) -> T? {
  line = try lines.get(@line - 1)
  (value, at) = try @locate(columns, line, after, parse)
  label = @label else return value
  if @locate_labeled(columns, label, line, at, :any_label, parse) is none { value } else { none }
}

// Reads a place that has no label, as if its column were at the offset `at`. Whatever comes before
// its column 1 is another page's.
pub fn Place.unlabeled_value_at<T: Copy + Owned>(
  self,
  columns: Columns,
  line: [u8],
  at: Size,
  parse: fn([u8]) -> (T, Int)?,
) -> T? {
  if @column > 1 and splits_word(line, at) { return none }
  @parse_field(columns, line[at..], parse)
}

// Returns the line's earliest value, and where its field starts.
fn Place.locate<T: Copy + Owned>(
  self,
  columns: Columns,
  line: [u8],
  after: After,
  parse: fn([u8]) -> (T, Int)?,
) -> (T, Int)? {
  at = @start(columns, line)
  if @label is some(label) {
    return @locate_labeled(columns, label, line, at, after, parse)
  }

  (try @unlabeled_value_at(columns, line, at, parse), at)
}

// The same for a label that's looked for from the offset `from` on.
fn Place.locate_labeled<T: Copy + Owned>(
  self,
  columns: Columns,
  label: Str,
  line: [u8],
  from: Int,
  after: After,
  parse: fn([u8]) -> (T, Int)?,
) -> (T, Int)? {
  claim if result is some((value, at)) {
    from <= at <= line.size
      and line[..at].ends_with(label)
      and identical(@parse_field(columns, line[at..], parse), some(value))
  }

  claim if result is some((_, at)) and after is :first_label {
    line[from..].find_bytes(label) == at - from - label.size
  }

  var at = from
  while line[at..].find_bytes(label) is some(distance) {
    invariant if after is :first_label { at == from }

    at += distance + label.size
    if @parse_field(columns, line[at..], parse) is some(value) { return (value, at) }
    if after is :first_label { return none }
  }

  none
}

// Returns the value that's all there is in the field at the start of `text`.
fn Place.parse_field<T: Copy + Owned>(
  self,
  columns: Columns,
  text: [u8],
  parse: fn([u8]) -> (T, Int)?,
) -> T? {
  width = @width else text.size
  start = text.first_items(width).skip(0, padding)  // Padding takes one byte for each column.
  (value, size) = try parse(text.first_items(width * columns.max_bytes())[start..])
  if splits_word(text, start + size) { return none }
  if @width is none { return value }

  // The field has to end in the padding after the value, so there's no need to count past that. A
  // line's trailing spaces are often dropped.
  padded = text.skip(start + size, padding)
  end = columns.skip(text.first_items(padded + 1), start, width - start)
  if start + size <= end <= padded { value } else { none }
}

pub spec fn Place.has_word(self, lines: [[u8]], word: [u8]) -> Bool {
  lines.get(@line - 1) is some(line)
    and any at in @column - 1..line.size { @has_word_at(line, word, at) }
}

// The word ends at padding or the line's end, and starts the line, or follows padding or the label.
spec fn Place.has_word_at(self, line: [u8], word: [u8], at: Int) -> Bool {
  end = at + word.size
  0 <= at < end <= line.size
    and line[at..end] == word
    and (end == line.size or padding.has(line[end]))
    and (at == 0
      or padding.has(line[at - 1])
      or (@label is some(label) and line[..at].ends_with(label)))
}

pub spec fn follows_first(text: [u8], label: Str, word: [u8]) -> Bool {
  text.find_bytes(label) is some(at) and after_padding(text[at + label.size..]).starts_with(word)
}
