fn month_in(format: PeriodFormat, text: Str) -> Month? { (try format.parse(text)).0 }

test month_in {
  :year_month, "2026-12"         => "2026-12"
  :year_month, "2026-13"         => none
  :year_month, "2026-00"         => none
  :year_month, "2026-1"          => none
  :year_month, "2026/12"         => none
  :year_month, "+026-12"         => none
  :month_year, "12/2026"         => "2026-12"
  :month_year, "12/9999"         => "9999-12"
  :month_year, "12/0000"         => none
  :month_year, "12/26"           => none
  :month_year, "1/2026 "         => none
  :day_month_year, "12/01/2026"  => "2026-01"
  :day_month_year, "29/02/2024"  => "2024-02"
  :day_month_year, "29/02/2000"  => "2000-02"
  :day_month_year, "29/02/2026"  => none
  :day_month_year, "29/02/2100"  => none
  :day_month_year, "1/12/2026 "  => none
  :day_month_year, "+1/12/2026"  => none
  :day_name_year, "31-DEC-2026"  => "2026-12"
  :day_name_year, "01-Dec-2026"  => "2026-12"
  :day_name_year, "01-012-2026"  => none
  :day_name_year, "01-JUNE-2026" => none
}

test "each day of a year is read as its month, and no other day is read" {
  month = each(1..=12)
  name = "janfebmaraprmayjunjulaugsepoctnovdec"[month * 3 - 3..month * 3]
  days = [31, 28, 31, 30, 31, 30, 31, 31, 30, 31, 30, 31][month - 1]
  for day in 0..=99 {
    expected = if 1 <= day <= days { Month.of("2026-{month.zero_pad(2)}") } else { none }
    expect month_in(:day_month_year, "{day.zero_pad(2)}/{month.zero_pad(2)}/2026") == expected
    expect month_in(:day_name_year, "{day.zero_pad(2)}-{name}-2026") == expected
  }
}

test "a date isn't read in another format, or if any byte of it is garbled or lost" {
  dates = ["2026-12", "12/2026", "31/12/2026", "31-DEC-2026"]
  format = each(PeriodFormat.all)
  date = dates[Int(format)]
  expect dates.filter(it => format.parse(it) is not none) == [date]
  for at in 0..date.size {
    for filler in ["#", " ", ""] {
      expect format.parse(date[..at] + filler + date[at + 1..]) is none
    }
  }
}
