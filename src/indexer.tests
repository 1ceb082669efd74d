test "sweeping removes all of a dropped scan's rows, and no other scan's" {
  var state = State {}, tx = saved_state.fake_tx("", Moment.epoch())
  rows = rows_per_sweep + 1
  for scan_id in ["s1", "s10"] {
    for at in 0..rows {
      state.stretches.insert((scan_id, at), Stretch { start: at, end: at + 1, content: :separator })
      state.first_stretches.insert((scan_id, "{at}"), at)
    }
  }

  state.dropped_scans.insert("s1", tx.now)
  while state.dropped_scans.has("s1") { sweep(edit state, edit tx, "s1") }

  expect state.stretches.size() == rows and state.stretches.count_under("s10") == rows
  expect state.first_stretches.size() == rows and state.first_stretches.count_under("s10") == rows
}
