// The stored data, and the rules that every change to it follows.
import error
import runtime
import system
import server/marks
import server/saved_state { Tx }
import server/slots
import server/store
import ./access
import ./filing
import ./heads
import ./names { AccountNumber }
import ./run { Run, Scan }
import ./scanner { Scanner, Stretch }

// `holder` is the id of the person whose account this is. An outlet has its head agent's account
// as its `head`.
pub data Account { holder: Text?, head: AccountNumber? }
pub data AccountIndexes { holder: store.Index<Text>, head: store.Index<Text> }

pub AccountIndexes is store.Indexes<Text, Account> {
  fn add_keys(edit self, _number: Text, account: Account) {
    if account.holder is some(holder) { @holder.add(holder) }
    if account.head is some(head) { @head.add(head) }
  }
}

pub data RunIndexes { order: store.Index<(Text, Int)>, scan: store.Index<Text> }

pub RunIndexes is store.Indexes<Text, Run> {
  fn add_keys(edit self, _id: Text, run: Run) {
    @order.add_unique((run.month, run.number))
    if run.scan is some(scan) { @scan.add_unique(scan.id) }
  }
}

pub data StretchIndexes { kind: store.Index<(Text, Text)> }

pub StretchIndexes is store.Indexes<(Text, Int), Stretch> {
  fn add_keys(edit self, key: (Text, Int), stretch: Stretch) {
    @kind.add((key.0, stretch.content.kind().name))
  }
}

pub data DroppedIndexes { due: store.Due }

pub DroppedIndexes is store.Indexes<Text, Moment> {
  fn add_keys(edit self, _scan_id: Text, due: Moment) { @due.add(due) }
}

pub type State {
  pub accounts: store.Table<Text, Account, store.InMemory, AccountIndexes> = store.Table(),
  pub runs: store.Table<Text, Run, store.InMemory, RunIndexes> = store.Table(),

  // The files that no run has, since their upload hasn't finished or their run was deleted.
  pub loose_files: store.Table<Text, Moment> = store.Table(),

  // By scan and start.
  pub stretches: store.Table<(Text, Int), Stretch, store.OnDisk, StretchIndexes> = store.Table(),

  // By scan and account: the start of the first stretch that names it.
  pub first_stretches: store.Table<(Text, Text), Int, store.OnDisk> = store.Table(),

  // The scans that no run has any longer, and whose rows are still to be removed.
  pub dropped_scans: store.Table<Text, Moment, store.InMemory, DroppedIndexes> = store.Table(),
}

pub State is store.Tables

pub const database = saved_state.Database<State>.new()

// About the most that a long read holds, which goes by the size of a survey's batch.
const long_read_bytes = 64 << 20

// Long reads wait their turn, if together they could take over a quarter of the server's memory.
//
// The store ends a read that's still going 10 s after a compaction, and one of those tends to
// follow the indexing of a large run. So the read gets a second try, on the newest state.
// `database.read` would end the whole request instead.
pub fn long_read<T: Copy + Owned>(
  read: pure fn(State) -> T fails error.Error allowing marks.Rows,
) -> T {
  at_once = (runtime.read(:memory_limit) else system.no_limit) / 4 / long_read_bytes
  slots.run_when_free("long reads", () => max(at_once, 1), forever, () => {
    store.read_state(database.state(), read) catch error.Error { status: 503, .. } {
      store.read_state(database.state(), read)
    }
  }) else fail error.stopped("the server was too busy with other long reads")
}

pub State is saved_state.Stored {
  keeps_members = true
  keeps_jobs = true

  fn rules(before: State, after: State, edit tx: Tx) {
    // A new table won't compile until it's listed here.
    State { accounts, runs, loose_files, stretches, first_stretches: _, dropped_scans } = after
    by_staff = tx.role >= access.staff_role

    only_staff_assign = accounts.all_changes(before.accounts, (_, _, _) => by_staff)
    kept_directory = tx.keeps_rule("only staff change who may see an account", only_staff_assign)
    proved require kept_directory

    only_staff_decide =
      runs.all_changes(before.runs, (_, was, now) => by_staff or is_progress(was, now))
    kept_decisions = tx.keeps_rule("only staff make decisions about a run", only_staff_decide)
    proved require kept_decisions

    none_early = runs.all_changes(before.runs, (_, _, now) => {
      if now is some(run) { run.is_published == (run.stage() is :published) } else { true }
    })

    kept_stages = tx.keeps_rule("a published run is wholly indexed", none_early)
    proved require kept_stages

    published_stay = runs.all_changes(before.runs, (_, was, now) => {
      was?.is_published != true or was?.scan == now?.scan
    })

    kept_published = tx.keeps_rule("a published run isn't deleted or indexed again", published_stay)
    proved require kept_published

    files_stay = runs.all_changes(before.runs, (_, was, now) => keeps_upload(was, now))
    kept_files = tx.keeps_rule("a run keeps its file, and who uploaded it and when", files_stay)
    proved require kept_files

    places_stay = runs.all_changes(before.runs, (_, was, now) => {
      (some(earlier), some(later)) = (was, now) else return true
      if earlier.month == later.month {
        earlier.number == later.number
      } else {
        is_sound_move(earlier, later)
      }
    })

    kept_places = tx.keeps_rule("only a sound move changes a run's month or number", places_stay)
    proved require kept_places

    none_loose = runs.all_changes(
      before.runs,
      (id, _, now) => now is none or not loose_files.has(id),
    )
      and loose_files.all_changes(
        before.loose_files,
        (id, _, now) => now is none or not runs.has(id),
      )

    tx.guard_rule("a run's file is never listed for removal", none_loose)

    none_swept = runs.all_changes(before.runs, (_, _, now) => {
      if now?.scan is some(scan) { not dropped_scans.has(scan.id) } else { true }
    })
      and dropped_scans.all_changes(
        before.dropped_scans,
        (id, _, now) => now is none or after.scan(id) is none,
      )

    tx.guard_rule("a run's scan is never listed for sweeping", none_swept)

    all_placed =
      runs.all_changes(before.runs, (_, _, now) => places_new_bytes(before, after, now?.scan))
    none_beyond = runs.all_changes(before.runs, (_, _, now) => {
      if now is some(run) and run.scan is some(scan) {
        scan.scanner.settled <= run.size()
      } else {
        true
      }
    })

    none_moved = stretches.all_changes(before.stretches, ((scan_id, start), was, now) => {
      if after.scan(scan_id) is none { return now is none }
      earlier = was else return before.settled(scan_id) <= start < after.settled(scan_id)
      now is some(later) and earlier.start == later.start and earlier.end == later.end
    })

    tx.guard_rule(
      "every indexed byte is in exactly one stretch",
      all_placed and none_beyond and none_moved,
    )

    verdicts_kept = stretches.all_changes(before.stretches, ((scan_id, _), was, now) => {
      (some(earlier), some(later)) = (was, now) else return true
      before.is_indexing(scan_id) and is_repeat_of(earlier, later)
    })

    tx.guard_rule(
      "a stretch only changes while indexing, when its account is repeated",
      verdicts_kept,
    )

    all_filed =
      filing.entries_are_right(before, after) and filing.stretches_are_filed(before, after)
    tx.guard_rule("a statement is filed under its account, and is its only stretch", all_filed)

    if not tx.skips_proof {
      proved require if filing.is_sound(before) { filing.is_sound(after) }
      proved require heads.makes_no_loop(before.accounts, accounts)
    }
  }
}

pub fn State.scan(self, id: Str) -> Scan? {
  (_, run) = try @runs.find(it => it.scan, id)
  run.scan
}

pub spec fn State.has_index_of(self, other: State) -> Bool {
  identical(@stretches, other.stretches) and identical(@first_stretches, other.first_stretches)
}

// Publishing or withdrawing this run, and changing no other, leaves `after`.
pub spec fn State.leads_to(self, after: State, id: Str, is_published: Bool) -> Bool {
  @has_index_of(after) and every key: Text {
    after.runs.row(key) == match @runs.row(key) {
      some(run) if key == id => some(Run { ..run, is_published })
      else => @runs.row(key)
    }
  }
}

fn State.is_indexing(self, scan_id: Str) -> Bool {
  @runs.find(it => it.scan, scan_id) is some((_, run)) and run.stage() is :indexing
}

// A scan that hasn't begun has settled nothing.
fn State.settled(self, scan_id: Str) -> Size {
  if @scan(scan_id) is some(scan) { scan.scanner.settled } else { 0 }
}

// What the indexer may do to a run, since it acts for nobody.
fn is_progress(was: Run?, now: Run?) -> Bool {
  (some(earlier), some(later)) = (was, now) else return false
  earlier.stage() is :indexing
    and not later.is_published
    and earlier.month == later.month
    and earlier.scan?.id == later.scan?.id
    and earlier.scan?.layout == later.scan?.layout
}

fn keeps_upload(was: Run?, now: Run?) -> Bool {
  (some(earlier), some(later)) = (was, now) else return true
  earlier.file == later.file
    and earlier.uploaded_by == later.uploaded_by
    and earlier.uploaded_at == later.uploaded_at
}

// No verdict on a page's period is carried into another month.
fn is_sound_move(earlier: Run, later: Run) -> Bool {
  not earlier.is_published
    and not later.is_published
    and earlier.scan?.layout == later.scan?.layout
    and (later.scan?.layout.period is none or later.scan?.scanner == Scanner {})
}

// The stretches that a change adds to a scan cover just the bytes that it settles, end to end.
fn places_new_bytes(before: State, after: State, changed: Scan?) -> Bool {
  scan = changed else return true
  var at = before.settled(scan.id)
  for row in after.stretches.all().under(scan.id).from((scan.id, at)) {
    stretch = row.value()
    if row.key().1 != at or stretch.start != at or stretch.end <= at { return false }
    at = stretch.end
  }

  at == scan.scanner.settled and at == scan.summary.bytes()
}

fn is_repeat_of(earlier: Stretch, later: Stretch) -> Bool {
  earlier.content.complete_account() is some(account)
    and later.content == :quarantined(:repeated_account, account)
}
