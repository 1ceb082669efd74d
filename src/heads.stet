// The rule that keeps an outlet from getting above its head, whose statements it would then see.
import server/store
import ./state { Account, AccountIndexes }

type Accounts = store.Table<Text, Account, store.InMemory, AccountIndexes>

// Going from `lower` to its head this many times leads to `upper`.
spec fn reaches(accounts: Accounts, lower: Str, upper: Str, steps: Int) -> Bool {
  decreases steps

  if steps <= 0 { return lower == upper }
  accounts.row(lower)?.head is some(head) and reaches(accounts, head, upper, steps - 1)
}

// An earlier release may have stored a loop, so it's only new ones that are ruled out.
pub spec fn makes_no_loop(before: Accounts, after: Accounts) -> Bool {
  every account: Text, steps: Int {
    if reaches(after, account, account, steps) { reaches(before, account, account, steps) }
  }
}
