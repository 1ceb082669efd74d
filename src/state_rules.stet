// What each rule in `State.rules` tests. They look only at the rows that a change has touched.
import ./access
import ./run { Run, Scan }
import ./scanner { Scanner, Stretch }
import ./state { State }

pub fn only_staff_assign(before: State, after: State, role: Int) -> Bool {
  after.accounts.all_changes(before.accounts, (_, _, _) => role >= access.staff_role)
}

pub fn only_staff_decide(before: State, after: State, role: Int) -> Bool {
  after.runs.all_changes(before.runs, (_, was, now) => {
    role >= access.staff_role or is_progress(was, now)
  })
}

// What the indexer may do to a run, since it acts for nobody.
fn is_progress(was: Run?, now: Run?) -> Bool {
  (some(earlier), some(later)) = (was, now) else return false
  earlier.stage() is :indexing
    and not later.is_published
    and earlier.month == later.month
    and earlier.scan?.id == later.scan?.id
    and earlier.scan?.layout == later.scan?.layout
}

pub fn published_runs_are_indexed(before: State, after: State) -> Bool {
  after.runs.all_changes(before.runs, (_, _, now) => {
    run = now else return true
    run.is_published == (run.stage() is :published)
  })
}

pub fn published_runs_keep_their_scans(before: State, after: State) -> Bool {
  after.runs.all_changes(before.runs, (_, was, now) => {
    was?.is_published != true or was?.scan == now?.scan
  })
}

pub fn runs_keep_their_uploads(before: State, after: State) -> Bool {
  after.runs.all_changes(before.runs, (_, was, now) => {
    (some(earlier), some(later)) = (was, now) else return true
    earlier.file == later.file
      and earlier.uploaded_by == later.uploaded_by
      and earlier.uploaded_at == later.uploaded_at
  })
}

pub fn only_moves_renumber(before: State, after: State) -> Bool {
  after.runs.all_changes(before.runs, (_, was, now) => {
    (some(earlier), some(later)) = (was, now) else return true
    if earlier.month == later.month {
      earlier.number == later.number
    } else {
      is_sound_move(earlier, later)
    }
  })
}

// No verdict on a page's period is carried into another month.
fn is_sound_move(earlier: Run, later: Run) -> Bool {
  not earlier.is_published
    and not later.is_published
    and earlier.scan?.layout == later.scan?.layout
    and (later.scan?.layout.period is none or later.scan?.scanner == Scanner {})
}

pub fn no_run_has_a_loose_file(before: State, after: State) -> Bool {
  State { runs, loose_files, .. } = after
  runs.all_changes(before.runs, (id, _, now) => now is none or not loose_files.has(id))
    and loose_files.all_changes(before.loose_files, (id, _, now) => now is none or not runs.has(id))
}

pub fn no_run_has_a_dropped_scan(before: State, after: State) -> Bool {
  State { runs, dropped_scans, .. } = after
  runs.all_changes(before.runs, (_, _, now) => {
    scan = now?.scan else return true
    not dropped_scans.has(scan.id)
  })
    and dropped_scans.all_changes(before.dropped_scans, (id, _, now) => {
      now is none or after.scan(id) is none
    })
}

pub fn stretches_cover_each_byte_once(before: State, after: State) -> Bool {
  after.runs.all_changes(before.runs, (_, _, now) => {
    (some(run), some(scan)) = (now, now?.scan) else return true
    scan.scanner.settled <= run.size() and covers_new_bytes(before, after, scan)
  }) and stretches_keep_their_spans(before, after)
}

// The stretches that a change adds to a scan cover just the bytes that it settles, end to end.
fn covers_new_bytes(before: State, after: State, scan: Scan) -> Bool {
  var at = settled_bytes(before, scan.id)
  for row in after.stretches.all().under(scan.id).from((scan.id, at)) {
    stretch = row.value()
    if row.key().1 != at or stretch.start != at or stretch.end <= at { return false }
    at = stretch.end
  }

  at == scan.scanner.settled and at == scan.summary.bytes()
}

// A stretch is added as its bytes are settled, and stays where it is until its scan is dropped.
fn stretches_keep_their_spans(before: State, after: State) -> Bool {
  after.stretches.all_changes(before.stretches, ((scan_id, start), was, now) => {
    if after.scan(scan_id) is none { return now is none }
    earlier =
      was else return settled_bytes(before, scan_id) <= start < settled_bytes(after, scan_id)
    now is some(later) and earlier.start == later.start and earlier.end == later.end
  })
}

// A scan that hasn't begun has settled nothing.
fn settled_bytes(state: State, scan_id: Str) -> Size {
  if state.scan(scan_id) is some(scan) { scan.scanner.settled } else { 0 }
}

pub fn only_repeats_change_stretches(before: State, after: State) -> Bool {
  after.stretches.all_changes(before.stretches, ((scan_id, _), was, now) => {
    (some(earlier), some(later)) = (was, now) else return true
    is_indexing(before, scan_id) and is_repeat_of(earlier, later)
  })
}

fn is_indexing(state: State, scan_id: Str) -> Bool {
  state.runs.find(it => it.scan, scan_id) is some((_, run)) and run.stage() is :indexing
}

fn is_repeat_of(earlier: Stretch, later: Stretch) -> Bool {
  earlier.content.complete_account() is some(account)
    and later.content == :quarantined(:repeated_account, account)
}
