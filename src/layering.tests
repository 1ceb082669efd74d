import tasks
import ./layout { Layout, Phrase }
import ./printer { usual_layout }
import ./run { Scan, StoredFile }

type PhraseSize = Int where 1 <= it <= 200
type PhraseSizes = List<PhraseSize> where it.size <= 20

// A month with one published run, which has a statement for each account below `accounts`.
fn month_of(accounts: Size, layout: Layout) -> State {
  var state = State {}
  run = Run {
    month: "2026-12",
    number: 1,
    file: StoredFile { name: "r", size: accounts, sha256: "0".repeat(64) },
    uploaded_by: "ann",
    uploaded_at: Moment.epoch(),
    scan: Scan { id: "s", layout },
    is_published: true,
  }

  state.runs.put("r", run)
  for at in 0..accounts {
    state.stretches.put(("s", at), Stretch { start: at, end: at + 1, content: :statement("{at}") })
    state.first_stretches.put(("s", "{at}"), at)
  }

  state
}

// A joined download holds one for each outlet, until its client has read them all.
test "a statement takes little memory, however large its run's layout is" (sizes: PhraseSizes) {
  accounts = 1_000
  banner_texts = sizes.map(size => Phrase("*".repeat(size)))
  state = month_of(accounts, Layout { ..usual_layout(), banner_texts })
  held = tasks.isolated(limits: tasks.Limits { memory: 400 * accounts }, () => {
    layers = Layers.of(state, "2026-12")
    List.filled_by(accounts, at => layers.current(state, "{at}")).count(it => it is not none)
  })

  expect held == accounts
}
