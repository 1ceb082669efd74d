// Tells which accounts a scan names, reading the disk once for many that are asked about in order.
import ./state { State }

const batch_size = 100

pub type Roster { pub readonly scan_id: Text, batch: Batch? = none }

pub fn Roster.of(scan_id: Str) -> Roster {
  claim every state: State { result.is_true_to(state) }

  Roster { scan_id }
}

pub fn Roster.has(edit self, state: State, account: Str) -> Bool {
  claim @scan_id == old @scan_id
  claim every other: State {
    if state.has_index_of(other) and (old self).is_true_to(other) {
      @is_true_to(other) and result == is_named(other, @scan_id, account)
    }
  }

  if @batch is some(batch) and batch.covers(account) { return batch.accounts.has(account) }

  fresh = Batch.starting_at(state, @scan_id, account)
  is_there = fresh.accounts.has(account)
  @batch = fresh
  is_there
}

pub spec fn Roster.is_true_to(self, state: State) -> Bool {
  if @batch is some(batch) { batch.is_true_to(state, @scan_id) }
}

pub spec fn is_named(state: State, scan_id: Str, account: Str) -> Bool {
  state.first_stretches.row((scan_id, account)) is not none
}

// All of a scan's accounts from `first` through `last`, or with no `last`, from `first` on.
data Batch { first: Text, last: Text?, accounts: Set<Text> }

fn Batch.covers(self, account: Str) -> Bool {
  @first <= account and not (@last is some(last) and last < account)
}

fn Batch.starting_at(state: State, scan_id: Str, first: Str) -> Batch {
  claim result.covers(first) and result.is_true_to(state, scan_id)

  var accounts = Set<Text>()
  for row in state.first_stretches.all().under(scan_id).from((scan_id, first)) {
    invariant every other: Text {
      if first <= other {
        accounts.has(other)
          == (is_named(state, scan_id, other) and _rest.rows_left().get((scan_id, other)) is none)
      }
    }

    account = row.key().1
    accounts.add(account)
    if accounts.size == batch_size { return Batch { first, last: account, accounts } }
  }

  Batch { first, last: none, accounts }
}

spec fn Batch.is_true_to(self, state: State, scan_id: Str) -> Bool {
  every account: Text {
    if @covers(account) { @accounts.has(account) == is_named(state, scan_id, account) }
  }
}
