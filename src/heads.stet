// The rule that keeps an outlet from getting above its head, whose statements it would then see.
import server/store
import ./state { Account, AccountIndexes }

type Accounts = store.Table<Text, Account, store.InMemory, AccountIndexes>

// Whether `lower` is `upper` itself, or is below it at any depth.
pub fn is_within(accounts: Accounts, lower: Str, upper: Str) -> Bool {
  claim result == leads_to(accounts, lower, upper)

  // The way up may go round a loop that an earlier release stored.
  var passed = Set<Text>(), at: Text = copy lower
  while at != upper {
    invariant if leads_to(accounts, at, upper) { leads_to(accounts, lower, upper) }
    invariant every account in passed {
      account != upper
        and accounts.row(account)?.head is some(head)
        and (passed.has(head) or head == at)
    }

    proof leads_through_head(accounts, at, upper)
    passed.add(at)
    match accounts.get(at)?.head {
      some(head) if not passed.has(head) => at = head
      else => {
        prove every steps: Steps { not reaches(accounts, lower, upper, steps.count) } by {
          stays_among(accounts, passed, lower, upper, steps.count)
        }

        return false
      }
    }
  }

  true
}

spec data Steps { count: Int }

pub spec fn leads_to(accounts: Accounts, lower: Str, upper: Str) -> Bool {
  any steps: Steps { reaches(accounts, lower, upper, steps.count) }
}

// Going from `lower` to its head this many times leads to `upper`.
spec fn reaches(accounts: Accounts, lower: Str, upper: Str, steps: Int) -> Bool {
  decreases steps

  if steps <= 0 { return lower == upper }
  accounts.row(lower)?.head is some(head) and reaches(accounts, head, upper, steps - 1)
}

// An earlier release may have stored a loop, so it's only new ones that are ruled out.
pub spec fn makes_no_loop(before: Accounts, after: Accounts) -> Bool {
  every account: Text, steps: Int {
    if reaches(after, account, account, steps) { reaches(before, account, account, steps) }
  }
}

proof fn found_way(accounts: Accounts, lower: Str, upper: Str, steps: Steps) {
  claim if reaches(accounts, lower, upper, steps.count) { leads_to(accounts, lower, upper) }
}

proof fn leads_through_head(accounts: Accounts, lower: Str, upper: Str) {
  claim if lower == upper { leads_to(accounts, lower, upper) }
  claim if accounts.row(lower)?.head is some(head) and leads_to(accounts, head, upper) {
    leads_to(accounts, lower, upper)
  }

  found_way(accounts, lower, upper, Steps { count: 0 })
  head = accounts.row(lower)?.head else return
  prove every steps: Steps {
    if reaches(accounts, head, upper, steps.count) { leads_to(accounts, lower, upper) }
  } by {
    found_way(accounts, lower, upper, Steps { count: max(steps.count, 0) + 1 })
  }
}

proof fn stays_among(accounts: Accounts, some_of: Set<Text>, lower: Text, upper: Str, steps: Int) {
  require some_of.has(lower), not some_of.has(upper)
  require every account in some_of {
    if accounts.row(account)?.head is some(head) { some_of.has(head) }
  }

  decreases steps
  claim not reaches(accounts, lower, upper, steps)

  if steps > 0 and accounts.row(lower)?.head is some(head) {
    stays_among(accounts, some_of, head, upper, steps - 1)
  }
}

// Only this account has changed, and its new head wasn't within it.
spec fn is_put_outside(before: Accounts, after: Accounts, account: Text) -> Bool {
  after.differs_only_at(before, account)
    and if after.row(account)?.head is some(head) { not leads_to(before, head, account) }
}

pub proof fn outside_head_makes_no_loop(before: Accounts, after: Accounts, changed: Text) {
  require is_put_outside(before, after, changed)
  claim makes_no_loop(before, after)

  prove every account: Text, steps: Int {
    if reaches(after, account, account, steps) { reaches(before, account, account, steps) }
  } by {
    new_way_leads_out(before, after, changed, account, account, steps)
  }
}

// A way up that's new starts within the changed account and ends outside it, so it isn't a loop.
proof fn new_way_leads_out(
  before: Accounts,
  after: Accounts,
  changed: Text,
  lower: Text,
  upper: Text,
  steps: Int,
) {
  require is_put_outside(before, after, changed), reaches(after, lower, upper, steps)
  decreases steps
  claim if leads_to(before, upper, changed) { leads_to(before, lower, changed) }
  claim reaches(before, lower, upper, steps)
    or (leads_to(before, lower, changed) and not leads_to(before, upper, changed))

  if steps > 0 and after.row(lower)?.head is some(head) {
    new_way_leads_out(before, after, changed, head, upper, steps - 1)
    leads_through_head(before, lower, changed)
  }
}
