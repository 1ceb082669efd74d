// Tells which accounts a scan names, reading the disk once for many that are asked about in order.
import ./state { State }

const batch_size = 100

pub type Roster { scan_id: Text, batch: Batch? = none }

// All of the scan's accounts from `first` through `last`, or with no `last`, from `first` on.
data Batch { first: Text, last: Text?, accounts: Set<Text> }

pub fn Roster.of(scan_id: Str) -> Roster { Roster { scan_id } }

pub fn Roster.has(edit self, state: State, account: Str) -> Bool {
  if @batch is some(batch) and batch.first <= account <= (batch.last else account) {
    return batch.accounts.has(account)
  }

  rows = state.first_stretches.all().under(@scan_id).from((@scan_id, account))
  accounts = rows.limit(batch_size).keys().map(key => key.1)
  @batch = Batch { first: account, last: accounts.get(batch_size - 1), accounts: Set.of(accounts) }
  accounts.first() == account
}
