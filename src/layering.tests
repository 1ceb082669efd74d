import tasks
import ./layout { Layout }
import ./place { Phrase }
import ./printer { usual_layout }
import ./samples

type PhraseSize = Int where 1 <= it <= 200
type PhraseSizes = List<PhraseSize> where it.size <= 20

// A joined download holds one for each outlet, until its client has read them all.
test "a statement takes little memory, however large its run's layout is" (sizes: PhraseSizes) {
  accounts = 1_000
  banner_texts = sizes.map(size => Phrase("*".repeat(size)))
  layout = Layout { ..usual_layout(), banner_texts }
  stretches =
    List.filled_by(accounts, at => Stretch { start: at, end: at + 1, content: :statement("{at}") })
  var state = State {}
  samples.put_run(edit state, 1, layout, stretches, is_published: true)

  held = tasks.isolated(limits: tasks.Limits { memory: 400 * accounts }, () => {
    layers = Layers.of(state, "2026-12")
    List.filled_by(accounts, at => layers.current(state, "{at}")).count(it => it is not none)
  })

  expect held == accounts
}
