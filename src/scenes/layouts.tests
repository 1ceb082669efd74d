// Describing a run, and how its columns are counted.
import server/scenarios { becomes_true, checkpoint, kill, start }
import ../printer { extended, layout_json, plain_layout, statement }
import ./steps { as_admin, download, index, publish, publish_file, stretches_of, upload }

with scenarios

test "a layout has to say where an account is, and how a statement ends" {
  as_admin(ops => {
    id = upload(ops, statement("100", 1))
    for left_out in [`,"label":"AGENT NO:"`, `"total_label":"OF",`, "PAGE"] {
      expect ops.put("/runs/{id}/layout", layout_json.replace(left_out, "")).status() == 400
    }
  })
}

test "a wrong layout is corrected without another upload, and its rows are swept away" {
  as_admin(ops => {
    id = upload(ops, statement("100", 1) + statement("200", 1))
    index(ops, id, layout_json.replace(`2,"label":"AGENT NO:"`, `3,"label":"DEPOSIT"`))
    expect ops.get("/runs/{id}").int_at("summary.statements.count") == 0
    since = checkpoint()
    index(ops, id)
    expect ops.get("/runs/{id}").int_at("summary.statements.count") == 2
    expect becomes_true(1m, () => since.was_logged("swept scan"))
  })
}

test "if form feeds only start pages, the last page needs an end text and a whole last line" {
  as_admin(ops => {
    text = "PAGE 1 OF 1\r\nAGENT NO: 100\r\nCLOSING 5\r\n"
    file = "\u{c}" + text
    id = upload(ops, file)
    index(ops, id, plain_layout)
    expect stretches_of(ops, id) == ["0..1 separator", "1..40 cut_off"]

    layout = extended(plain_layout, `"end_text":"CLOSING"`)
    index(ops, id, layout)
    expect stretches_of(ops, id) == ["0..1 separator", "1..40 statement 100"]
    publish(ops, id)
    expect download(ops, "100") == text + "\u{c}"

    with_ctrl_z = publish_file(ops, file + "\u{1a}", layout: layout)
    expect stretches_of(ops, with_ctrl_z) == ["0..1 separator", "1..41 cut_off"]
  })
}

const padded_by_characters: List<Text> = [
  "PAGE 1 OF 1\nNgũgĩ     100\n\u{c}",
  "PAGE 1 OF 1\nOtieno    200\n\u{c}",
  "PAGE 1 OF 1\nNg’ang’a  300\n\u{c}",
]

// `columns` is that field's JSON, if it's given.
fn layout_counting(columns: Str?) -> Text {
  field = if columns is some(value) { `,"columns":` + value } else { "" }
  layout_json.replace(`"label":"AGENT NO:"}`, `"column":11,"width":3}` + field)
}

test "a name with an accent doesn't move the account, if columns count characters" {
  as_admin(ops => {
    id = publish_file(ops, padded_by_characters.join(""), layout: layout_counting(`"characters"`))
    expect stretches_of(ops, id)
      == ["0..29 statement 100", "29..56 statement 200", "56..87 statement 300"]

    for _ in 0..2 {
      expect ops.get("/runs/{id}").text_at("layout.columns") == "characters"
      for at, account in ["100", "200", "300"] {
        expect download(ops, account) == padded_by_characters[at]
      }

      kill()
      start([])
    }
  })
}

test "columns count bytes unless a layout says characters, and it can say nothing else" {
  as_admin(ops => {
    id = upload(ops, padded_by_characters.join(""))
    in_bytes: List<Text> = ["0..29 no_header", "29..56 statement 200", "56..87 no_header"]
    for layout in [layout_counting(none), layout_counting(`"bytes"`)] {
      index(ops, id, layout)
      expect stretches_of(ops, id) == in_bytes
      expect ops.get("/runs/{id}").text_at("layout.columns") == "bytes"
    }

    shown = ops.get("/runs/{id}").body
    for other in [`"letters"`, `"Characters"`, `""`, "null", "1", `{"characters":[]}`] {
      expect ops.put("/runs/{id}/layout", layout_counting(other)).status() == 400
    }

    expect ops.get("/runs/{id}").body == shown and stretches_of(ops, id) == in_bytes
  })
}
