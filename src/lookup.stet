// Finds accounts' stretches in a scan. A lookup on the disk costs as much as reading many rows in
// order, so for many accounts it's quicker to read all of the scan's.
import ./run { Scan }
import ./scanner { Kind, Stretch }
import ./state { State }

// What it costs to look up an account, and to start reading in order, measured in rows read.
const rows_per_lookup = 16
const rows_per_start = 30

// Returns the first stretch of each of these accounts, if it's of this kind.
pub fn first_stretches(
  state: State,
  scan: Scan,
  accounts: Set<Text>,
  kind: Kind,
) -> Map<Text, Stretch> {
  claim every account: Text {
    result.get(account)
      == if accounts.has(account) { first_stretch(state, scan.id, account, kind) } else { none }
  }

  if are_few(accounts.size, scan) { return look_up(state, scan.id, accounts, kind) }

  by_start = stretches_naming(state, scan.id, accounts, kind)
  if are_few(by_start.size, scan) {
    named =
      Set.of(by_start.filter_map((_, stretch) => stretch.content.account().map(it => Text(it))))
    return look_up(state, scan.id, named, kind)
  }

  // Only the entries say which of an account's stretches is its first.
  var found = Map<Text, Stretch>()
  for row in state.first_stretches.all().under(scan.id) {
    invariant every account: Text {
      found.get(account)
        == if accounts.has(account) and _rest.rows_left().get((scan.id, account)) is none {
          first_stretch(state, scan.id, account, kind)
        } else {
          none
        }
    }

    stretch = by_start.get(row.value()) else continue
    account = row.key().1
    if stretch.content.account() == account { found[account] = stretch }
  }

  found
}

pub spec fn first_stretch(state: State, scan_id: Str, account: Str, kind: Kind) -> Stretch? {
  stretch = try state.stretches.row((scan_id, try state.first_stretches.row((scan_id, account))))
  if stretch.content.kind() == kind and stretch.content.account() == account {
    stretch
  } else {
    none
  }
}

fn are_few(accounts: Size, scan: Scan) -> Bool {
  accounts * rows_per_lookup < rows_per_start + scan.summary.count()
}

fn look_up(state: State, scan_id: Str, accounts: Set<Text>, kind: Kind) -> Map<Text, Stretch> {
  claim every account: Text {
    result.get(account)
      == if accounts.has(account) { first_stretch(state, scan_id, account, kind) } else { none }
  }

  var found = Map<Text, Stretch>()
  for account in accounts {
    start = state.first_stretches.get((scan_id, account)) else continue
    stretch = state.stretches.get((scan_id, start)) else panic("a live scan keeps its stretches")
    if stretch.content.account() != account {
      panic("a stretch is filed under the account that it names")
    }

    if stretch.content.kind() == kind { found[account] = stretch }
  }

  found
}

fn stretches_naming(
  state: State,
  scan_id: Str,
  accounts: Set<Text>,
  kind: Kind,
) -> Map<Int, Stretch> {
  claim every start: Int {
    result.get(start) == wanted_at(state, (scan_id, start), accounts, kind)
  }

  var by_start = Map<Int, Stretch>()
  for row in state.stretches.all().under(scan_id) {
    invariant every start: Int {
      is_read = _rest.rows_left().get((scan_id, start)) is none
      by_start.get(start)
        == if is_read { wanted_at(state, (scan_id, start), accounts, kind) } else { none }
    }

    stretch = row.value()
    if is_wanted(stretch, accounts, kind) { by_start[row.key().1] = stretch }
  }

  by_start
}

spec fn wanted_at(state: State, key: (Str, Int), accounts: Set<Text>, kind: Kind) -> Stretch? {
  stretch = try state.stretches.row(key)
  if is_wanted(stretch, accounts, kind) { stretch } else { none }
}

fn is_wanted(stretch: Stretch, accounts: Set<Text>, kind: Kind) -> Bool {
  stretch.content.kind() == kind
    and stretch.content.account() is some(account)
    and accounts.has(account)
}
