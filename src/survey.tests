import ./printer { usual_layout }
import ./samples
import ./scanner { Content, Stretch }

const accounts = 3 * first_batch

type Spacing = Int where 1 <= it <= 40
type Account = Int where 0 <= it < accounts

// It names every `spacing`th account, and has a statement for every `whole`th of those.
data Rerun { spacing: Spacing, whole: Spacing, is_published: Bool }
type Reruns = List<Rerun> where it.size <= 5

fn Rerun.has_statement(self, account: Int) -> Bool { account % (@spacing * @whole) == 0 }

fn Rerun.stretches(self) -> List<Stretch> {
  var stretches = List<Stretch>()
  for at in 0..accounts by @spacing {
    content: Content = if @has_statement(at) {
      :statement("{at}")
    } else {
      :quarantined(:unfinished, "{at}")
    }

    stretches.push(Stretch { start: at, end: at + 1, content })
  }

  stretches
}

fn expect_right_answers(reruns: [Rerun], asked: [Int], upcoming: fn(Int, Size) -> [Int]) {
  var state = State {}
  for number, rerun in reruns {
    samples.put_run(edit state, number, usual_layout(), rerun.stretches(), rerun.is_published)
  }

  var survey = Survey.of(Layers.of(state, "2026-12"), :staff_check)
  for at, account in asked {
    answer = survey.choose(state, "{account}", size => Set.of(upcoming(at, size).map(it => "{it}")))
    latest = reruns.find_last_where(it => it.is_published and it.has_statement(account))
    expect answer.map(it => (it.run.number, Int(it.stretch.start)))
      == latest.map(it => (Int(it), account))
  }
}

test "a survey finds each account's latest statement, wherever its batches end" (reruns: Reruns) {
  asked = List.filled_by(accounts, at => Int(at))
  expect_right_answers(reruns, asked, (at, size) => asked[at..].first_items(size))
}

test "a survey may be asked in any order, whatever it was told to expect" (
  reruns: Reruns,
  asked: List<Account>,
  told: List<Account>,
) {
  upcoming = told.map(it => Int(it))
  expect_right_answers(reruns, asked.map(it => Int(it)), (_, _) => upcoming)
}
