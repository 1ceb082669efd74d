// Decides which run an account's statement comes from. Nothing is overwritten by a rerun: the
// answer is worked out from the month's published runs each time that it's needed.
import ./filing
import ./roster { Roster, is_named }
import ./run { Run }
import ./scanner { Stretch }
import ./state { State }

// The run is shared, since a joined download holds one of these for each outlet.
pub data Statement { run: Frozen<Run>, stretch: Stretch }

// A month's runs, latest first, which a joined download fetches once for all of its outlets.
pub type Layers { pub readonly month: Text, runs: List<Frozen<Run>> }

pub fn Layers.of(state: State, month: Str) -> Layers {
  claim result.month == month and result.are_those_of(state)

  stored = state.runs.all_by(it => it.order).under(month).reversed().values()
  Layers { month, runs: stored.map(run => Frozen.of(run)) }
}

// The month's runs as they'd be after publishing or withdrawing the one with this id.
pub fn Layers.supposing(state: State, month: Str, id: Str, is_published: Bool) -> Layers {
  claim result.month == month
  claim every after: State {
    if state.leads_to(after, id, is_published) { result.are_those_of(after) }
  }

  stored = state.runs.all_by(it => it.order).under(month).reversed().to_list()
  runs = stored.map(((key, run)) => {
    Frozen.of(if key == id { Run { ..run, is_published } } else { run })
  })

  Layers { month, runs }
}

// These are all of the month's stored runs, and no others.
pub spec fn Layers.are_those_of(self, state: State) -> Bool {
  (every run in @runs { is_stored_for(state, @month, run) }) and every id: Text {
    if state.runs.row(id) is some(run) and run.month == @month { @runs.has(run) }
  }
}

// The same, except that only the published runs that name this account have to be there.
pub spec fn Layers.suffice_for(self, state: State, account: Str) -> Bool {
  (every run in @runs { is_stored_for(state, @month, run) }) and every id: Text {
    if state.runs.row(id) is some(run) and run.month == @month and mentions(state, run, account) {
      @runs.has(run)
    }
  }
}

spec fn mentions(state: State, run: Run, account: Str) -> Bool {
  run.is_published and run.scan is some(scan) and is_named(state, scan.id, account)
}

spec fn is_stored_for(state: State, month: Str, run: Run) -> Bool {
  run.month == month and any id: Text { state.runs.row(id) == run }
}

// Returns the account's statement from the month's latest published run that has a complete one.
pub fn Layers.current(self, state: State, account: Str) -> Statement? {
  proved require @are_those_of(state)
  claim is_current(state, @month, account, result)

  @choose(state, account)
}

// Staff's previews are chosen here as well as downloads, so the two can't differ.
pub fn Layers.choose(self, state: State, account: Str) -> Statement? {
  claim every other: State {
    if state.has_index_of(other) and @suffice_for(other, account) {
      is_current(other, @month, account, result)
    }
  }

  var latest: Statement? = none
  for done, run in @runs {
    invariant if latest is some(found) {
      @runs.has(found.run) and offered(state, found.run, account) == found.stretch
    }

    invariant every at in 0..done {
      if offered(state, @runs[at], account) is not none {
        latest is some(found) and found.run.number >= @runs[at].number
      }
    }

    if latest is some(found) and found.run.number >= run.number { continue }
    if statement_in(state, run, account) is some(later) { latest = later }
  }

  latest
}

// Returns the id of the latest published run that names the account, and its first stretch there.
pub fn Layers.latest_mention(self, state: State, account: Str) -> (Text, Stretch)? {
  for run in @runs {
    if run.is_published and first_stretch(state, run, account) is some(stretch) {
      return (run.id(), stretch)
    }
  }

  none
}

// Goes through a month's accounts. Most reruns name few of them, and to look in every run for every
// account would take about a second for each run.
pub type Survey { pub readonly month: Text, published: List<(Frozen<Run>, Roster)> }

pub fn Layers.survey(self) -> Survey {
  claim result.month == @month
  claim every state: State {
    if @are_those_of(state) { result.is_of(state) }
  }

  published = @runs.filter(run => run.is_published).map(run => {
    (copy run, Roster.of(run.scan?.id else panic("a published run has a scan")))
  })

  Survey { month: @month, published }
}

pub spec fn Survey.is_of(self, state: State) -> Bool {
  (every entry in @published {
    is_stored_for(state, @month, entry.0)
      and entry.0.scan?.id == entry.1.scan_id
      and entry.1.is_true_to(state)
  })
    and every id: Text {
      if state.runs.row(id) is some(run) and run.month == @month and run.is_published {
        any entry in @published { entry.0 == run }
      }
    }
}

// Returns the layers that bear on this account: the published runs that name it.
pub fn Survey.layers_for(edit self, state: State, account: Str) -> Layers {
  claim result.month == @month == old @month
  claim every other: State {
    if state.has_index_of(other) and (old self).is_of(other) {
      @is_of(other) and result.suffice_for(other, account)
    }
  }

  var runs = List<Frozen<Run>>()
  for done, edit (run, roster) in @published {
    invariant every other: State {
      if state.has_index_of(other) and (old self).is_of(other) {
        every at in 0..done {
          if mentions(other, @published[at].0, account) { runs.has(@published[at].0) }
        }
      }
    }

    if roster.has(state, account) { runs.push(run) }
  }

  Layers { month: @month, runs }
}

// The answer comes from one of the month's runs, and no later one offers a statement.
pub spec fn is_current(state: State, month: Str, account: Str, answer: Statement?) -> Bool {
  (if answer is some(found) {
    is_stored_for(state, month, found.run) and offered(state, found.run, account) == found.stretch
  })
    and every id: Text {
      if state.runs.row(id) is some(run)
          and run.month == month
          and offered(state, run, account) is not none {
        answer is some(found) and found.run.number >= run.number
      }
    }
}

fn statement_in(state: State, run: Frozen<Run>, account: Str) -> Statement? {
  claim result?.stretch == offered(state, run, account)

  if not run.is_published { return none }
  stretch = try first_stretch(state, run, account)
  if stretch.content is :statement(_) { Statement { run, stretch } } else { none }
}

pub fn first_stretch(state: State, run: Run, account: Str) -> Stretch? {
  scan = try run.scan
  start = try state.first_stretches.get((scan.id, account))
  stretch = state.stretches.get((scan.id, start)) else panic("a live scan keeps its stretches")
  if stretch.content.account() != account {
    panic("a stretch is filed under the account that it names")
  }

  stretch
}

// The stretch that a published run has indexed as a complete statement of this account.
spec fn offered(state: State, run: Run, account: Str) -> Stretch? {
  scan = try run.scan
  stretch = try state.stretches.row((scan.id, try state.first_stretches.row((scan.id, account))))
  if run.is_published and stretch.content is :statement(named) and named == account {
    stretch
  } else {
    none
  }
}

// Rules 4 and 5, in terms of the stretches themselves and not of how they're looked up: a published
// statement gives way to nothing but a later published one, of the same account and month.
pub proof fn only_a_statement_displaces_one(
  state: State,
  id: Text,
  start: Int,
  account: Text,
  answer: Statement?,
) {
  claim if filing.is_sound(state)
      and state.runs.row(id) is some(run)
      and run.is_published
      and run.scan is some(scan)
      and state.dropped_scans.row(scan.id) is none
      and state.stretches.row((scan.id, start))?.content is some(:statement(printed))
      and printed == account
      and is_current(state, run.month, account, answer) {
    answer is some(found)
      and found.run.is_published
      and found.run.month == run.month
      and found.run.number >= run.number
      and found.stretch.content == :statement(printed)
  }
}

// The store's unique index sees to this.
pub spec fn has_own_number(state: State, id: Str, run: Run) -> Bool {
  every key: Text {
    if state.runs.row(key) is some(other)
        and other.month == run.month
        and other.number == run.number {
      key == id
    }
  }
}

// Publishing a run switches an account to it just when it has a statement, and no later run does.
pub proof fn publishing_switches(state: State, run: Run, account: Str, other: Statement?) {
  claim every id: Text, without: State, after: State, served: Statement? {
    if state.runs.row(id) == run
        and has_own_number(state, id, run)
        and state.leads_to(without, id, false)
        and is_current(without, run.month, account, other)
        and state.leads_to(after, id, true)
        and is_current(after, run.month, account, served) {
      (served is some(found) and found.run.number == run.number)
        == (offered(state, Run { ..run, is_published: true }, account) is not none
          and not (other is some(later) and later.run.number > run.number))
    }
  }
}
