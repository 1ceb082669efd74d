// The month that a page says it's for.
import json { Json }
import time
import ./doubt { Doubt }
import ./names { Month }

// It's `unchecked` if the layout gives no place for it.
pub type Period = unchecked | unreadable | printed(Month)

// Returns none if a page with this period may be in a statement for `month`.
pub fn Period.doubt(self, month: Str) -> Doubt? {
  match self {
    :unchecked => none
    :unreadable => :no_period
    :printed(named) => if named == month { none } else { :wrong_period }
  }
}

pub table PeriodFormat | size: Size {
  year_month           | 7
  month_year           | 7
  day_month_year       | 10
  day_name_year        | 11
}

pub PeriodFormat is Json {
  year_month as "YYYY-MM"
  month_year as "MM/YYYY"
  day_month_year as "DD/MM/YYYY"
  day_name_year as "DD-MON-YYYY"
}

const month_names: List<Text> = [
  "JAN", "FEB", "MAR", "APR", "MAY", "JUN", "JUL", "AUG", "SEP", "OCT", "NOV", "DEC",
]

// Returns the month of the date that `text` starts with, and how many bytes that date takes.
pub fn PeriodFormat.parse(self, text: [u8]) -> (Month, Int)? {
  date = try @parse_date(try text.slice(0, @size))
  if date.year == 0 { return none }  // The calendar has no such year, though `time.Date` does.
  (Month("{date.year_month()}"), @size)
}

// A format that has no day gives the month's first.
fn PeriodFormat.parse_date(self, word: [u8]) -> time.Date? {
  require word.size == @size

  (year, month, day) = match self {
    :year_month if word[4] == '-' => (number(word[..4]), number(word[5..]), some(1))
    :month_year if word[2] == '/' => (number(word[3..]), number(word[..2]), some(1))
    :day_month_year if word[2] == '/' and word[5] == '/' =>
      (number(word[6..]), number(word[3..5]), number(word[..2]))
    :day_name_year if word[2] == '-' and word[6] == '-' =>
      (number(word[7..]), month_named(word[3..6]), number(word[..2]))
    else => return none
  }

  time.Date.of(try year, try month, try day)
}

fn number(digits: [u8]) -> Int? { Int(try digits.to_u64()) }

fn month_named(name: [u8]) -> Int? {
  1 + (try month_names.find_where(it => name.equals_no_case_ascii(it)))
}
