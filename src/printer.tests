// Stands in for the accounting system.
import json
import ./layout { Layout }

// The layout in README.md's example.
pub const plain_layout = `{"account":{"line":2,"label":"AGENT NO:"},`
  + `"counter":{"line":1,"label":"PAGE"},"total_label":"OF"}`

// Adds more JSON fields to a layout.
pub fn extended(layout: Str, fields: Str) -> Text { layout.trim_suffix("}") + "," + fields + "}" }

pub const layout_json = extended(plain_layout, `"banner_texts":["*** JOB"]`)

pub fn usual_layout() -> Layout {
  json.try_decode<Layout>(layout_json) else panic("the usual layout is valid")
}

pub fn dated_layout(format: Str = "DD/MM/YYYY") -> Text {
  period = `"period":{"line":3,"label":"PERIOD:"},"period_format":` + json.quote(format)
  extended(layout_json, period)
}

pub const banner = "*** JOB 4411 ***\n\u{c}"
pub const blank = "\n\u{c}"
pub const garbled = "#@!~ 77\n\u{c}"

pub fn plain_page(account: Str, number: Int, total: Int, body: Str = "DEPOSIT 500") -> Text {
  "PAGE {number} OF {total}\nAGENT NO: {account}\n{body}\n\u{c}"
}

// Its title keeps the counter's label from being at the start of the line.
pub fn page(account: Str, number: Int, total: Int, body: Str = "DEPOSIT 500") -> Text {
  "STATEMENT OF ACCOUNT  " + plain_page(account, number, total, body)
}

pub fn statement(account: Str, total: Size, body: Str = "DEPOSIT 500") -> Text {
  List.filled_by(total, index => page(account, index + 1, total, body)).join("")
}

// A statement of one page, whose amount shows which run it came from.
pub fn deposit(account: Str, amount: Int) -> Text { plain_page(account, 1, 1, "DEPOSIT {amount}") }

pub const december = "31/12/2026"
pub const november = "30/11/2026"

pub fn dated_page(account: Str, number: Int, total: Int, period: Str) -> Text {
  plain_page(account, number, total, "PERIOD: {period}")
}
