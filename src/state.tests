// These tests break each rule in `State.rules` on purpose. The routes never do, so nothing else
// would notice if a rule were weakened or removed.

import server/attachments

const agent_role = 0

fn is_allowed(before: State, role: Int, make_edit: fn(edit State)) -> Bool {
  var after = copy before, tx = saved_state.fake_tx("ann", Moment.epoch(), role: role)
  make_edit(edit after)
  saved_state.run_rules(before, after, edit tx)
  tx.broken_rule is none
}

test "only staff change who may see an account" {
  account = Account { holder: "ann", head: none }
  expect is_allowed(State {}, access.staff_role, state => state.accounts.put("100", account))
  expect not is_allowed(State {}, agent_role, state => state.accounts.put("100", account))
}

fn run_of(contents: Str) -> Run {
  file = attachments.fake_file(contents)
  Run { month: "2026-12", number: 1, file, uploaded_by: "ann", uploaded_at: Moment.epoch() }
}

test "only staff upload a run" {
  expect is_allowed(State {}, access.staff_role, state => state.runs.put("r", run_of("abcd")))
  expect not is_allowed(State {}, agent_role, state => state.runs.put("r", run_of("abcd")))
}

test "a run keeps its file, its month and its number" {
  run = run_of("abcd")
  var before = State {}
  before.runs.put("r", run)
  changed = each(run_of("abce"), Run { ..run, month: "2026-11" }, Run { ..run, number: 2 })
  expect not is_allowed(before, access.staff_role, state => state.runs.put("r", changed))
}
