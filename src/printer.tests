// Stands in for the accounting system.
import json
import ./layout { Layout }

pub const layout_json = `{"account":{"line":2,"label":"AGENT NO:"},"counter":{"line":1,"label":"PAGE"},"total_label":"OF","banner_texts":["*** JOB"]}`

pub fn usual_layout() -> Layout {
  json.try_decode<Layout>(layout_json) else panic("the usual layout is valid")
}

pub fn dated_layout(format: Str = "DD/MM/YYYY") -> Text {
  period = `"period":{"line":3,"label":"PERIOD:"},"period_format":` + json.quote(format)
  layout_json.replace(`"OF"`, `"OF",` + period)
}

pub const banner = "*** JOB 4411 ***\n\u{c}"
pub const blank = "\n\u{c}"
pub const garbled = "#@!~ 77\n\u{c}"

pub fn page(account: Str, number: Int, total: Int, body: Str = "DEPOSIT 500") -> Text {
  "STATEMENT OF ACCOUNT  PAGE {number} OF {total}\nAGENT NO: {account}\n{body}\n\u{c}"
}

pub fn statement(account: Str, total: Size, body: Str = "DEPOSIT 500") -> Text {
  List.filled_by(total, index => page(account, index + 1, total, body)).join("")
}

pub const december = "31/12/2026"
pub const november = "30/11/2026"

pub fn dated_page(account: Str, number: Int, total: Int, period: Str) -> Text {
  "PAGE {number} OF {total}\nAGENT NO: {account}\nPERIOD: {period}\n\u{c}"
}
