// Finds accounts' stretches in a scan. A lookup on the disk costs as much as reading many rows in
// order, so for many accounts it's quicker to read all of the scan's.
import ./run { Scan }
import ./scanner { Kind, Stretch }
import ./state { State }

// What it costs to look up an account, and to start reading in order, measured in rows read.
const rows_per_lookup = 16
const rows_per_start = 30

// Returns the first stretch of each of these accounts, if it's of this kind.
pub fn first_of_each(
  state: State,
  scan: Scan,
  accounts: Set<Text>,
  kind: Kind,
) -> Map<Text, Stretch> {
  claim every account: Text {
    result.get(account)
      == if accounts.has(account) { first_stretch(state, scan.id, account, kind) } else { none }
  }

  if are_few(accounts.size, scan) { return look_up(state, scan.id, accounts, kind) }

  // Only `State.first_stretches` says which of these is its account's first. There may be too few
  // to be worth reading all of that, as when statements are wanted from a rerun that's held back.
  candidates = stretches_naming(state, scan.id, accounts, kind)
  if are_few(candidates.size, scan) {
    named =
      Set.of(candidates.filter_map((_, stretch) => stretch.content.account().map(it => Text(it))))
    look_up(state, scan.id, named, kind)
  } else {
    firsts_among(state, scan.id, candidates)
  }
}

pub spec fn first_stretch(state: State, scan_id: Str, account: Str, kind: Kind) -> Stretch? {
  stretch = try state.stretches.row((scan_id, try state.first_stretches.row((scan_id, account))))
  if stretch.content.kind() == kind and stretch.content.account() == account {
    stretch
  } else {
    none
  }
}

fn are_few(accounts: Size, scan: Scan) -> Bool {
  accounts * rows_per_lookup < rows_per_start + scan.summary.count()
}

fn look_up(state: State, scan_id: Str, accounts: Set<Text>, kind: Kind) -> Map<Text, Stretch> {
  claim every account: Text {
    result.get(account)
      == if accounts.has(account) { first_stretch(state, scan_id, account, kind) } else { none }
  }

  var found = Map<Text, Stretch>()
  for account in accounts {
    start = state.first_stretches.get((scan_id, account)) else continue
    stretch = state.stretches.get((scan_id, start)) else panic("a live scan keeps its stretches")
    if stretch.content.account() != account {
      panic("a stretch is filed under the account that it names")
    }

    if stretch.content.kind() == kind { found[account] = stretch }
  }

  found
}

// Reads all of the scan's entries, and keeps the candidates that they lead to. While a request
// reads the disk, it needs as much memory again as it holds, so the answer is built afterwards.
fn firsts_among(state: State, scan_id: Str, candidates: Map<Int, Stretch>) -> Map<Text, Stretch> {
  claim every account: Text {
    result.get(account) == first_among(state, scan_id, candidates, account)
  }

  var firsts = List<read Stretch>()
  for row in state.first_stretches.all().under(scan_id) {
    invariant every stretch: Stretch {
      firsts.has(stretch)
        == (stretch.content.account() is some(account)
          and _rest.rows_left().get((scan_id, account)) is none
          and first_among(state, scan_id, candidates, account) == stretch)
    }

    stretch = candidates.get(row.value()) else continue
    if stretch.content.account() == row.key().1 { firsts.push(stretch) }
  }

  var found = Map<Text, Stretch>()
  found.reserve(firsts.size)
  for done, stretch in firsts {
    invariant every account: Text {
      first = first_among(state, scan_id, candidates, account)
      found.get(account) == if first is some(it) and firsts[..done].has(it) { first } else { none }
    }

    account = stretch.content.account() else panic("a first stretch names its account")
    found[account] = stretch
  }

  found
}

spec fn first_among(
  state: State,
  scan_id: Str,
  candidates: Map<Int, Stretch>,
  account: Str,
) -> Stretch? {
  stretch = try candidates.get(try state.first_stretches.row((scan_id, account)))
  if stretch.content.account() == account { stretch } else { none }
}

// Reads all of the scan's stretches, and returns those that are wanted, by their start.
fn stretches_naming(
  state: State,
  scan_id: Str,
  accounts: Set<Text>,
  kind: Kind,
) -> Map<Int, Stretch> {
  claim every start: Int {
    result.get(start) == wanted_at(state, (scan_id, start), accounts, kind)
  }

  var by_start = Map<Int, Stretch>()
  for row in state.stretches.all().under(scan_id) {
    invariant every start: Int {
      is_read = _rest.rows_left().get((scan_id, start)) is none
      by_start.get(start)
        == if is_read { wanted_at(state, (scan_id, start), accounts, kind) } else { none }
    }

    stretch = row.value()
    if is_wanted(stretch, accounts, kind) { by_start[row.key().1] = stretch }
  }

  by_start
}

spec fn wanted_at(state: State, key: (Str, Int), accounts: Set<Text>, kind: Kind) -> Stretch? {
  stretch = try state.stretches.row(key)
  if is_wanted(stretch, accounts, kind) { stretch } else { none }
}

fn is_wanted(stretch: Stretch, accounts: Set<Text>, kind: Kind) -> Bool {
  stretch.content.kind() == kind
    and stretch.content.account() is some(account)
    and accounts.has(account)
}
