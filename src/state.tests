// These tests break each rule in `State.rules` on purpose. The routes never do, so nothing else
// would notice if a rule were weakened or removed.

const agent_role = 0

fn is_allowed(before: State, role: Int, make_edit: fn(edit State)) -> Bool {
  var after = copy before, tx = saved_state.fake_tx("ann", Moment.epoch(), role: role)
  make_edit(edit after)
  saved_state.run_rules(before, after, edit tx)
  tx.broken_rule is none
}

test "only staff change who may see an account" {
  account = Account { holder: "ann", head: none }
  expect is_allowed(State {}, access.staff_role, state => state.accounts.put("100", account))
  expect not is_allowed(State {}, agent_role, state => state.accounts.put("100", account))
}
