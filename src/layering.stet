// Decides which run an account's statement comes from. Nothing is overwritten by a rerun: the
// answer is worked out from the month's published runs each time that it's needed.
import ./doubt { Doubt }
import ./filing
import ./lookup
import ./run { Run }
import ./scanner { Kind, Stretch }
import ./state { Decision, State }

// The run is shared, since a joined download holds one of these for each outlet.
pub data Statement { run: Frozen<Run>, stretch: Stretch }

// A month's runs, latest first, which a joined download fetches once for all of its outlets.
pub type Layers { pub readonly month: Text, runs: List<Frozen<Run>> }
  claim every at in 0..@runs.size, below in at..@runs.size {
    @runs[below].number <= @runs[at].number
  }

pub fn Layers.of(state: State, month: Str) -> Layers {
  claim result.month == month and result.are_those_of(state)

  stored = state.runs.all_by(it => it.order).under(month).reversed().values()
  Layers { month, runs: stored.map(run => Frozen.of(run)) }
}

// The month's runs as they'd be after publishing or withdrawing the one with this id.
pub fn Layers.supposing(state: State, month: Str, decision: Decision, id: Str) -> Layers {
  claim result.month == month
  claim every after: State {
    if state.becomes(after, decision, id) { result.are_those_of(after) }
  }

  stored = state.runs.all_by(it => it.order).under(month).reversed().to_list()
  runs = stored.map(((key, run)) => {
    Frozen.of(if key == id { Run { ..run, is_published: decision.is_published } } else { run })
  })

  Layers { month, runs }
}

// This run alone, as it would be if it were published.
pub fn Layers.only(run: Run) -> Layers {
  claim result.is_only(run)

  Layers { month: run.month, runs: [Frozen.of(Run { ..run, is_published: true })] }
}

pub spec fn Layers.is_only(self, run: Run) -> Bool {
  @runs.size == 1 and @runs[0] == Run { ..run, is_published: true }
}

// These are all of the month's stored runs, and no others.
pub spec fn Layers.are_those_of(self, state: State) -> Bool {
  (every run in @runs { is_stored_for(state, @month, run) }) and every id: Text {
    if state.runs.row(id) is some(run) and run.month == @month { @runs.has(run) }
  }
}

spec fn is_stored_for(state: State, month: Str, run: Run) -> Bool {
  run.month == month and any id: Text { state.runs.row(id) == run }
}

// Returns the account's statement from the month's latest published run that has a complete one.
pub fn Layers.current(self, state: State, account: Str) -> Statement? {
  proved require @are_those_of(state)
  claim is_current(state, @month, account, result)

  answer_for(@choose(state, Set.of([Text(account)])), account)
}

// The same for many accounts. Staff's previews are chosen here as well as downloads, so the two
// can't differ.
pub fn Layers.choose(self, state: State, take accounts: Set<Text>) -> Map<Text, Statement?> {
  claim every account: Text { result.has(account) == accounts.has(account) }
  claim every account, answer in result { @is_latest(state, account, answer) }

  spec asked = accounts
  var wanted = accounts, chosen = Map<Text, Statement?>()
  for done, run in @runs {
    invariant every account: Text {
      asked.has(account) == (wanted.has(account) or chosen.has(account))
    }

    invariant every account in wanted {
      every at in 0..done { offered(state, @runs[at], account) is none }
    }

    invariant every account, answer in chosen { @is_latest(state, account, answer) }

    spec before = wanted
    found = published_in(state, run, wanted, :statement)
    for account, stretch in found {
      invariant every other: Text { asked.has(other) == (wanted.has(other) or chosen.has(other)) }
      invariant every other in wanted {
        before.has(other) and (not found.has(other) or _rest.has(other))
      }

      invariant every other, answer in chosen { @is_latest(state, other, answer) }

      wanted.swap_remove(account)
      chosen[account] = Statement { run, stretch }
    }
  }

  for account in wanted { chosen[account] = none }
  chosen
}

pub fn answer_for(chosen: Map<Text, Statement?>, account: Str) -> Statement? {
  chosen.get(account) else panic("each account that's asked about is answered")
}

// The answer comes from one of these runs, and no later one of them offers a statement.
pub spec fn Layers.is_latest(self, state: State, account: Str, answer: Statement?) -> Bool {
  (if answer is some(found) {
    @runs.has(found.run) and offered(state, found.run, account) == found.stretch
  })
    and every run in @runs {
      if offered(state, run, account) is not none {
        answer is some(found) and found.run.number >= run.number
      }
    }
}

pub data HeldBack { run_id: Text, doubt: Doubt }

// For each account, the latest published run that quarantines it, and its first doubt there.
pub fn Layers.latest_doubts(self, state: State, take accounts: Set<Text>) -> Map<Text, HeldBack> {
  var wanted = accounts, doubts = Map<Text, HeldBack>()
  for run in @runs {
    for account, stretch in published_in(state, run, wanted, :quarantined) {
      if stretch.content.doubt() is some(doubt) {
        wanted.swap_remove(account)
        doubts[account] = HeldBack { run_id: run.id(), doubt }
      }
    }
  }

  doubts
}

fn published_in(state: State, run: Run, accounts: Set<Text>, kind: Kind) -> Map<Text, Stretch> {
  claim every _, stretch in result { stretch.content.kind() == kind }
  claim every account: Text {
    if kind is :statement {
      result.get(account) == if accounts.has(account) { offered(state, run, account) } else { none }
    }
  }

  if run.is_published and run.scan is some(scan) {
    lookup.first_of_each(state, scan, accounts, kind)
  } else {
    Map()
  }
}

// The answer comes from one of the month's runs, and no later one offers a statement.
pub spec fn is_current(state: State, month: Str, account: Str, answer: Statement?) -> Bool {
  (if answer is some(found) {
    is_stored_for(state, month, found.run) and offered(state, found.run, account) == found.stretch
  })
    and every id: Text {
      if state.runs.row(id) is some(run)
          and run.month == month
          and offered(state, run, account) is not none {
        answer is some(found) and found.run.number >= run.number
      }
    }
}

// The stretch that a published run has indexed as a complete statement of this account.
spec fn offered(state: State, run: Run, account: Str) -> Stretch? {
  scan = try run.scan
  stretch = try state.stretches.row((scan.id, try state.first_stretches.row((scan.id, account))))
  if run.is_published and stretch.content is :statement(named) and named == account {
    stretch
  } else {
    none
  }
}

// Rules 4 and 5, in terms of the stretches themselves and not of how they're looked up: a published
// statement gives way to nothing but a later published one, of the same account and month.
pub proof fn only_a_statement_displaces_one(
  state: State,
  id: Text,
  start: Int,
  account: Text,
  answer: Statement?,
) {
  claim if filing.is_sound(state)
      and state.runs.row(id) is some(run)
      and run.is_published
      and run.scan is some(scan)
      and state.dropped_scans.row(scan.id) is none
      and state.stretches.row((scan.id, start))?.content is some(:statement(printed))
      and printed == account
      and is_current(state, run.month, account, answer) {
    answer is some(found)
      and found.run.is_published
      and found.run.month == run.month
      and found.run.number >= run.number
      and found.stretch.content == :statement(printed)
  }
}

// The store's unique index sees to this.
pub spec fn has_own_number(state: State, id: Str, run: Run) -> Bool {
  every key: Text {
    if state.runs.row(key) is some(other)
        and other.month == run.month
        and other.number == run.number {
      key == id
    }
  }
}

// Publishing a run switches an account to it just when it has a statement, and no later run does.
pub proof fn publishing_switches(state: State, run: Run, account: Str, other: Statement?) {
  claim every id: Text, without: State, after: State, served: Statement? {
    if state.runs.row(id) == run
        and has_own_number(state, id, run)
        and state.becomes(without, :withdraw, id)
        and is_current(without, run.month, account, other)
        and state.becomes(after, :publish, id)
        and is_current(after, run.month, account, served) {
      (served is some(found) and found.run.number == run.number)
        == (offered(state, Run { ..run, is_published: true }, account) is not none
          and not (other is some(later) and later.run.number > run.number))
    }
  }
}
