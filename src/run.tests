import ./pages { Cursor }
import ./printer
import ./samples { uploaded_run }

test "a run isn't indexed until its last byte is" {
  settled: Size = each(0..=4)
  scanner = Scanner { settled, group_end: settled, cursor: Cursor { at: settled } }
  run = Run { ..uploaded_run(4), scan: Scan { id: "s", layout: printer.usual_layout(), scanner } }

  if settled == 4 {
    run.require_indexed()
  } else {
    expect run.require_indexed() fails error.Error { status: 409, .. }
  }
}
