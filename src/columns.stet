// What a layout's columns and widths count.
import json { Json }

// A character is a code point in UTF-8, or a byte that isn't valid there.
pub type Columns = bytes | characters

pub Columns is Json
