// The stored data, and the rules that every change to it follows.
import server/saved_state { Tx }
import server/store
import ./filing
import ./heads
import ./names { AccountNumber }
import ./run { Run, Scan }
import ./scanner { Stretch }
import ./state_rules

// `holder` is the id of the person whose account this is. An outlet has its head agent's account
// as its `head`.
pub data Account { holder: Text?, head: AccountNumber? }
pub data AccountIndexes { holder: store.Index<Text>, head: store.Index<Text> }

pub AccountIndexes is store.Indexes<Text, Account> {
  fn add_keys(edit self, _number: Text, account: Account) {
    if account.holder is some(holder) { @holder.add(holder) }
    if account.head is some(head) { @head.add(head) }
  }
}

pub data RunIndexes { order: store.Index<(Text, Int)>, scan: store.Index<Text> }

pub RunIndexes is store.Indexes<Text, Run> {
  fn add_keys(edit self, _id: Text, run: Run) {
    @order.add_unique((run.month, run.number))
    if run.scan is some(scan) { @scan.add_unique(scan.id) }
  }
}

pub data StretchIndexes { kind: store.Index<(Text, Text)> }

pub StretchIndexes is store.Indexes<(Text, Int), Stretch> {
  fn add_keys(edit self, key: (Text, Int), stretch: Stretch) {
    @kind.add((key.0, stretch.content.kind().name))
  }
}

pub data DroppedIndexes { due: store.Due }

pub DroppedIndexes is store.Indexes<Text, Moment> {
  fn add_keys(edit self, _scan_id: Text, due: Moment) { @due.add(due) }
}

pub type State {
  pub accounts: store.Table<Text, Account, store.InMemory, AccountIndexes> = store.Table(),
  pub runs: store.Table<Text, Run, store.InMemory, RunIndexes> = store.Table(),

  // The files that no run has, since their upload hasn't finished or their run was deleted.
  pub loose_files: store.Table<Text, Moment> = store.Table(),

  // By scan and start.
  pub stretches: store.Table<(Text, Int), Stretch, store.OnDisk, StretchIndexes> = store.Table(),

  // By scan and account: the start of the first stretch that names it.
  pub first_stretches: store.Table<(Text, Text), Int, store.OnDisk> = store.Table(),

  // The scans that no run has any longer, and whose rows are still to be removed.
  pub dropped_scans: store.Table<Text, Moment, store.InMemory, DroppedIndexes> = store.Table(),
}

pub State is store.Tables

pub const database = saved_state.Database<State>.new()

pub State is saved_state.Stored {
  keeps_members = true
  keeps_jobs = true

  // Name each rule right here, since `stet review` doesn't notice one that's named in a helper.
  fn rules(before: State, after: State, edit tx: Tx) {
    // A new table won't compile until it's listed here, so that its rules aren't forgotten.
    State {
      accounts: _,
      runs: _,
      loose_files: _,
      stretches: _,
      first_stretches: _,
      dropped_scans: _,
    } = after

    // `keeps_rule` refuses a change that breaks the rule, and the `proved require` after it has the
    // prover show that no route or job makes one.
    staff_assign = tx.keeps_rule(
      "only staff change who may see an account",
      state_rules.only_staff_assign(before, after, tx.role),
    )
    proved require staff_assign

    staff_decide = tx.keeps_rule(
      "only staff make decisions about a run",
      state_rules.only_staff_decide(before, after, tx.role),
    )
    proved require staff_decide

    published_is_indexed = tx.keeps_rule(
      "a published run is wholly indexed",
      state_rules.published_runs_are_indexed(before, after),
    )
    proved require published_is_indexed

    published_keeps_scan = tx.keeps_rule(
      "a published run isn't deleted or indexed again",
      state_rules.published_runs_keep_their_scans(before, after),
    )
    proved require published_keeps_scan

    run_keeps_upload = tx.keeps_rule(
      "a run keeps its file, and who uploaded it and when",
      state_rules.runs_keep_their_uploads(before, after),
    )
    proved require run_keeps_upload

    moves_are_sound = tx.keeps_rule(
      "only a sound move changes a run's month or number",
      state_rules.only_moves_renumber(before, after),
    )
    proved require moves_are_sound

    // `guard_rule` refuses a bad change too, but proves nothing. A proof sees one change, made to
    // any rows at all, and these rules rest on what came before it, such as that a new id is
    // unused, or that a job scanned on from where the last one stopped.
    tx.guard_rule(
      "a run's file is never listed for removal",
      state_rules.no_run_has_a_loose_file(before, after),
    )

    tx.guard_rule(
      "a run's scan is never listed for sweeping",
      state_rules.no_run_has_a_dropped_scan(before, after),
    )

    tx.guard_rule(
      "every indexed byte is in exactly one stretch",
      state_rules.stretches_cover_each_byte_once(before, after),
    )

    tx.guard_rule(
      "a stretch only changes while indexing, when its account is repeated",
      state_rules.only_repeats_change_stretches(before, after),
    )

    tx.guard_rule(
      "a statement is filed under its account, and is its only stretch",
      filing.entries_are_right(before, after) and filing.stretches_are_filed(before, after),
    )

    // These two are about every row, so they'd be too slow to run, and are only proved. The tests
    // that break a rule on purpose set `skips_proof`, and package.stet lets nothing else do that.
    if not tx.skips_proof {
      proved require if filing.is_sound(before) { filing.is_sound(after) }
      proved require heads.makes_no_loop(before.accounts, after.accounts)
    }
  }
}

pub fn State.scan(self, id: Str) -> Scan? {
  (_, run) = try @runs.find(it => it.scan, id)
  run.scan
}

pub spec fn State.has_index_of(self, other: State) -> Bool {
  identical(@stretches, other.stretches) and identical(@first_stretches, other.first_stretches)
}

pub table Decision | is_published: Bool {
  publish          | true
  withdraw         | false
}

// Making this decision about the run with this id, and changing no other, leaves `after`.
pub spec fn State.becomes(self, after: State, decision: Decision, id: Str) -> Bool {
  @has_index_of(after) and every key: Text {
    after.runs.row(key) == match @runs.row(key) {
      some(run) if key == id => some(Run { ..run, is_published: decision.is_published })
      else => @runs.row(key)
    }
  }
}
