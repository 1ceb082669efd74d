// No route can make a loop of heads, so these tests store one as an earlier release could.

fn directory_of(listed: [(Str, AccountNumber?)]) -> State {
  var state = State {}
  for (account, head) in listed { state.accounts.put(account, Account { holder: none, head }) }
  state
}

// Returns the code of the refusal, if there is one.
fn give_head(edit state: State, account: Str, head: AccountNumber?) -> Text? {
  put_account(edit state, account, Account { holder: "ann", head }) catch e {
    return e.client_code()
  }

  none
}

test "a stored loop may be given an outlet, and stays until one of its heads is changed" {
  var state = directory_of([("300", "301"), ("301", "300"), ("303", none)])
  expect give_head(edit state, "302", "300") is none
  expect give_head(edit state, "303", "302") is none
  expect give_head(edit state, "300", "301") == "head_loop"
  expect state.accounts.get("300") == Account { holder: none, head: "301" }
  expect give_head(edit state, "300", none) is none
  expect give_head(edit state, "300", "301") == "head_loop"
}

test "a loop is refused however long it would be" {
  var state = directory_of([("0", none)])
  for at in 1..=100_000 {
    state.accounts.put("{at}", Account { holder: none, head: AccountNumber("{at - 1}") })
  }

  expect give_head(edit state, "0", "100000") == "head_loop"
  expect give_head(edit state, "100001", "100000") is none
}
