import ./pages { Cursor }
import ./printer

test "a run isn't indexed until its last byte is" {
  settled: Size = each(0..=4)
  scanner = Scanner { settled, group_end: settled, cursor: Cursor { at: settled } }
  run = Run {
    month: "2026-12",
    number: 1,
    file: StoredFile { name: "r", size: 4, sha256: "" },
    uploaded_by: "ann",
    uploaded_at: Moment.epoch(),
    scan: Scan { id: "s", layout: printer.usual_layout(), scanner },
  }

  if settled == 4 {
    run.require_indexed()
  } else {
    expect run.require_indexed() fails error.Error { status: 409, .. }
  }
}
