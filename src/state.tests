// These tests break each rule in `State.rules` on purpose. The routes never do, so nothing else
// would notice if a rule were weakened or removed.

import json
import ./access
import ./layout { Layout }
import ./pages { Cursor }
import ./printer
import ./run { StoredFile, Summary, Tally }
import ./samples
import ./scanner { Content, Scanner }

const agent_role = 0

fn broken_rule(before: State, role: Int, make_edit: fn(edit State)) -> Text? {
  var after = copy before, tx = saved_state.fake_tx("ann", Moment.epoch(), role: role)
  make_edit(edit after)
  saved_state.run_rules(before, after, edit tx)
  tx.broken_rule.map(name => "{name}")
}

fn is_allowed(before: State, role: Int, make_edit: fn(edit State)) -> Bool {
  broken_rule(before, role, make_edit) is none
}

test "only staff change who may see an account" {
  account = Account { holder: "ann", head: none }
  expect is_allowed(State {}, access.staff_role, state => state.accounts.put("100", account))
  expect not is_allowed(State {}, agent_role, state => state.accounts.put("100", account))
}

const uploaded = samples.uploaded_run(4)
const other_file = StoredFile { ..uploaded.file, sha256: "1".repeat(64) }

test "only staff upload a run" {
  expect is_allowed(State {}, access.staff_role, state => state.runs.put("r", uploaded))
  expect not is_allowed(State {}, agent_role, state => state.runs.put("r", uploaded))
}

test "a run keeps its file, who uploaded it and when, and its number within a month" {
  var before = State {}
  before.runs.put("r", uploaded)
  changed = each(
    Run { ..uploaded, file: other_file },
    Run { ..uploaded, uploaded_by: "bo" },
    Run { ..uploaded, uploaded_at: Moment.epoch() + 1s },
    Run { ..uploaded, number: 2 },
  )
  expect not is_allowed(before, access.staff_role, state => state.runs.put("r", changed))
}

test "a run's file is never listed for removal" {
  var with_file = State {}, with_run = State {}
  with_file.loose_files.put("r", Moment.epoch())
  with_run.runs.put("r", uploaded)
  staff = access.staff_role
  expect not is_allowed(with_file, staff, state => state.runs.put("r", uploaded))
  expect not is_allowed(with_run, staff, state => state.loose_files.put("r", Moment.epoch()))
}

// Saves a run of four bytes, whose scan has settled this many.
fn settle(edit state: State, settled: Size) {
  scanner = Scanner { settled, group_end: settled, cursor: Cursor { at: settled } }
  summary = Summary { separators: Tally { bytes: settled } }
  scan = Scan { id: "s", layout: printer.usual_layout(), scanner, summary }
  state.runs.put("r", Run { ..uploaded, scan })
}

fn put_stretch(edit state: State, start: Size, end: Size, content: Content = :separator) {
  state.stretches.put(("s", start), Stretch { start, end, content })
}

fn scanned_to(settled: Size) -> State {
  var state = State {}
  settle(edit state, settled)
  put_stretch(edit state, 0, settled)
  state
}

test "only staff describe a run" {
  var before = State {}
  before.runs.put("r", uploaded)
  expect is_allowed(before, access.staff_role, state => settle(edit state, 0))
  expect not is_allowed(before, agent_role, state => settle(edit state, 0))
}

fn can_finish_with(spans: [(Size, Size)]) -> Bool {
  is_allowed(scanned_to(2), agent_role, state => {
    settle(edit state, 4)
    for (start, end) in spans { put_stretch(edit state, start, end) }
  })
}

test can_finish_with {
  [(2, 3), (3, 4)] => true
  [(2, 3)]         => false
  [(3, 4)]         => false
  [(2, 4), (3, 4)] => false
  [(1, 2), (2, 4)] => false
  [(0, 1), (2, 4)] => false
}

test "a stretch is stored under its start, and ends inside the file" {
  expect not is_allowed(scanned_to(2), agent_role, state => {
    settle(edit state, 4)
    state.stretches.put(("s", 3), Stretch { start: 2, end: 4, content: :separator })
  })

  expect not is_allowed(scanned_to(2), agent_role, state => {
    settle(edit state, 5)
    put_stretch(edit state, 2, 5)
  })
}

// Account 100's statement takes up what's settled.
fn with_statement(settled: Size) -> State {
  var state = State {}
  settle(edit state, settled)
  put_stretch(edit state, 0, settled, :statement("100"))
  state.first_stretches.put(("s", "100"), 0)
  state
}

fn can_change_statement(settled: Size, content: Content) -> Bool {
  is_allowed(
    with_statement(settled),
    agent_role,
    state => put_stretch(edit state, 0, settled, content),
  )
}

test can_change_statement {
  2, :quarantined(:repeated_account, "100") => true
  4, :quarantined(:repeated_account, "100") => false
  2, :quarantined(:repeated_account, none)  => false
  2, :quarantined(:unfinished, "100")       => false
  2, :separator                             => false
}

test "a stretch that's held back for its period may become a repeat, but never a statement" {
  var before = with_statement(2)
  put_stretch(edit before, 0, 2, :quarantined(each(:wrong_period, :no_period), "100"))
  expect is_allowed(before, agent_role, state => put_stretch(edit state, 0, 2, repeated))
  expect not is_allowed(
    before,
    agent_role,
    state => put_stretch(edit state, 0, 2, :statement("100")),
  )
}

test "a stretch can't be removed or made a statement" {
  expect not is_allowed(scanned_to(2), agent_role, state => state.stretches.remove(("s", 0)))
  expect not is_allowed(scanned_to(2), agent_role, state => {
    put_stretch(edit state, 0, 2, :statement("1"))
    state.first_stretches.put(("s", "1"), 0)
  })
}

const filing_rule = "a statement is filed under its account, and is its only stretch"

// Finishes the scan with these two stretches, the first of which was account 100's statement.
fn can_file(first: Content, second: Content, entries: [(Str, Int)]) -> Bool {
  broken = broken_rule(with_statement(2), agent_role, state => {
    settle(edit state, 4)
    put_stretch(edit state, 0, 2, first)
    put_stretch(edit state, 2, 4, second)
    for (account, start) in entries { state.first_stretches.put(("s", account), start) }
  })

  expect broken is none or broken == filing_rule
  broken is none
}

const repeated = Content.quarantined(:repeated_account, "100")

test can_file {
  :statement("100"), :statement("200"), [("200", 2)]             => true
  :statement("100"), :statement("200"), []                       => false
  :statement("100"), :statement("200"), [("200", 0)]             => false
  :statement("100"), :statement("200"), [("200", 2), ("300", 2)] => false
  :statement("100"), :separator, [("200", 3)]                    => false
  :statement("100"), :quarantined(:unfinished, "200"), []        => false
  repeated, repeated, []                                         => true
  repeated, :statement("100"), []                                => false
  :statement("100"), repeated, []                                => false
  :statement("100"), :statement("100"), [("100", 2)]             => false
}

test "an account's entry is removed only once its scan is dropped" {
  var before = with_statement(4)
  key = ("s", "100")
  expect broken_rule(before, agent_role, state => state.first_stretches.remove(key)) == filing_rule

  before.runs.remove("r")
  expect is_allowed(before, agent_role, state => state.first_stretches.remove(key))
  expect not is_allowed(before, agent_role, state => state.first_stretches.put(("s", "2"), 0))
}

test "a run's scan is never listed for sweeping" {
  var swept = State {}
  swept.dropped_scans.put("s", Moment.epoch())
  expect not is_allowed(swept, access.staff_role, state => settle(edit state, 0))
  expect not is_allowed(
    scanned_to(4),
    agent_role,
    state => state.dropped_scans.put("s", Moment.epoch()),
  )
}

fn can_publish(role: Int, settled: Size) -> Bool {
  is_allowed(scanned_to(settled), role, state => {
    _ = state.runs.update("r", run => { run.is_published = true })
  })
}

test can_publish {
  access.staff_role, 4 => true
  access.staff_role, 2 => false
  agent_role, 4        => false
}

test "a published run isn't deleted or indexed again" {
  is_published = each(true, false)
  var before = scanned_to(4)
  _ = before.runs.update("r", run => { run.is_published = is_published })
  expect is_allowed(before, access.staff_role, state => state.runs.remove("r")) != is_published
  expect is_allowed(before, access.staff_role, state => state.runs.put("r", uploaded))
    != is_published
}

// Moves a run that has settled this many bytes, and makes another edit to it in the same change.
fn can_move(role: Int, settled: Size, also: fn(edit Run)) -> Bool {
  is_allowed(scanned_to(settled), role, state => {
    _ = state.runs.update("r", run => {
      run.month = "2026-11"
      run.number = 3
      also(edit run)
    })
  })
}

test "only staff move a run, even while it's being indexed" {
  settled: Size = each(2, 4)
  expect can_move(access.staff_role, settled, _ => {})
  expect not can_move(agent_role, settled, _ => {})
}

test "a move doesn't publish a run, or change its file or its layout" {
  expect not can_move(access.staff_role, 4, run => { run.is_published = true })
  expect not can_move(access.staff_role, 4, run => { run.file = other_file })
  expect not can_move(access.staff_role, 4, run => { run.scan = none })
}

test "a published run isn't moved, even as it's withdrawn" {
  var before = scanned_to(4)
  _ = before.runs.update("r", run => { run.is_published = true })
  is_published = each(true, false)
  expect not is_allowed(before, access.staff_role, state => {
    _ = state.runs.update("r", run => { run = Run { ..run, month: "2026-11", is_published } })
  })
}

test "a run whose layout gives a period is moved only with a fresh scan" {
  layout = json.decode<Layout>(printer.dated_layout())
  var before = scanned_to(each(2, 4))
  _ = before.runs.update("r", run => { run.scan = run.scan.map(scan => Scan { ..scan, layout }) })
  scans = [before.scan("s"), some(Scan { id: "s", layout }), some(Scan { id: "fresh", layout })]
  allowed = scans.map(scan => is_allowed(before, access.staff_role, state => {
    _ = state.runs.update("r", run => { run = Run { ..run, month: "2026-11", scan } })
  }))

  expect allowed == [false, false, true]
}
