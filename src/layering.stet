// Decides which run an account's statement comes from. Nothing is overwritten by a rerun: the
// answer is worked out from the month's published runs each time that it's needed.
import ./run { Run }
import ./scanner { Stretch }
import ./state { State }

pub data Statement { run: Run, stretch: Stretch }

// The latest comes first, which saves `current` from looking in runs that have been replaced.
pub fn runs_of(state: State, month: Str) -> List<Run> {
  state.runs.all_by(it => it.order).under(month).reversed().values()
}

// Returns the account's statement from the latest of `runs` that offers a complete one.
pub fn current(state: State, runs: [Run], account: Str) -> Statement? {
  claim if result is some(found) {
    found.run.is_published and found.stretch.content is :statement(named) and named == account
  }

  claim if result is some(found) {
    any run in runs {
      identical(run, found.run) and offered(state, run, account) == found.stretch
    }
  }

  // So a complete statement gives way to nothing but a later complete one, for the same account.
  claim every run in runs {
    if offered(state, run, account) is not none {
      result is some(found) and found.run.number >= run.number
    }
  }

  var latest: Statement? = none
  for run in runs {
    if latest is some(found) and found.run.number >= run.number { continue }
    if statement_in(state, run, account) is some(later) { latest = later }
  }

  latest
}

fn statement_in(state: State, run: Run, account: Str) -> Statement? {
  claim result?.stretch == offered(state, run, account)

  if not run.is_published { return none }
  scan = try run.scan
  start = try state.first_stretches.get((scan.id, account))
  stretch = state.stretches.get((scan.id, start)) else panic("a live scan keeps its stretches")
  :statement(named) = stretch.content else return none
  if named != account { panic("a stretch is filed under the account that it names") }
  Statement { run, stretch }
}

// The stretch that a published run has indexed as a complete statement under this account.
spec fn offered(state: State, run: Run, account: Str) -> Stretch? {
  scan = try run.scan
  stretch = try state.stretches.row((scan.id, try state.first_stretches.row((scan.id, account))))
  if run.is_published and stretch.content is :statement(_) { stretch } else { none }
}
