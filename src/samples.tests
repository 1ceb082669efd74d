// Makes runs directly, for the tests that don't start a server.
import ./layout { Layout }
import ./run { Run, Scan, StoredFile }
import ./scanner { Stretch }
import ./state { State }

// December's first run, just after its upload.
pub fn uploaded_run(size: Size, id: Str = "r") -> Run {
  file = StoredFile { name: id, size, sha256: "0".repeat(64) }
  Run { month: "2026-12", number: 1, file, uploaded_by: "ann", uploaded_at: Moment.epoch() }
}

// Stores a run of December that has these stretches. Each has to name a different account.
pub fn put_run(
  edit state: State,
  number: Size,
  layout: Layout,
  stretches: [Stretch],
  is_published: Bool,
) {
  // Each scan's id starts with the one before, and their rows still mustn't be mixed up.
  var scan = Scan { id: "s".repeat(number + 1), layout }
  for stretch in stretches {
    account = stretch.content.account() else panic("each stretch names an account")
    state.stretches.insert((scan.id, stretch.start), stretch)
    state.first_stretches.insert((scan.id, account), stretch.start)
    scan.summary.add(stretch)
  }

  uploaded = uploaded_run(stretches.last()?.end else 0, "{number}")
  state.runs.insert(uploaded.id(), Run { ..uploaded, number, scan, is_published })
}
