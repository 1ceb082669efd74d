// Indexes a run in the background. Each job scans one window of the file, and saves what it found
// together with the next job, so a crash loses one window's work at most.
import error
import server/http
import server/jobs
import server/saved_state { Tx }
import ./filing
import ./layout { Layout }
import ./pages
import ./run { Run, Scan }
import ./run_files
import ./scanner { Scanner, Stretch }
import ./state { State, database }

const window_bytes = 8 * pages.max_page_bytes
const rows_per_sweep = 2_000

type Windows {}
Windows is jobs.Queue { name = "windows" }

pub fn add_jobs(edit router: http.Router<Text>) {
  router.background(() => Windows {}.run(database, :exact, scan_window, save_window))
  router.background(
    () => jobs.when_due(database, it => it.dropped_scans.times(by => by.due), sweep)
  )
}

// Starts the run's indexing afresh. The caller saves the run.
pub fn start(edit state: State, edit tx: Tx, id: Str, edit run: Run, layout: Layout) {
  drop_scan(edit state, edit tx, id, run)
  run.scan = Scan { id: tx.new_id(), layout }
  Windows {}.add(edit tx, id, id)
}

// Has unfinished indexing tried again now, and soon after if that fails. A job that was stuck on a
// damaged file may be minutes from its next try, or have been given up and thrown away.
pub fn retry(edit tx: Tx, run: Run) {
  if run.stage() is not :indexing { return }
  Windows {}.remove_for(edit tx, run.id())
  Windows {}.add(edit tx, run.id(), run.id())
}

// A job that has been removed saves nothing, even if it's already reading its window.
pub fn drop_scan(edit state: State, edit tx: Tx, id: Str, run: Run) {
  Windows {}.remove_for(edit tx, id)
  if run.scan is some(scan) { state.dropped_scans.insert(scan.id, tx.now) }
}

data Progress { scanner: Scanner, stretches: List<Stretch> }

fn scan_window(job: jobs.Job<Text>) -> Progress {
  // The scanner is given the run's month, its file from the cursor on, and enough of that to move.
  claim before Scanner.scan(from, _, month, given, is_final, limits) {
    limits.stretches > 0
      and (is_final or given.size > limits.page_bytes)
      and any run_files.read(source, first, last) returned bytes {
        bytes == given
          and month == source.month
          and first == from.cursor.at
          and is_final == (last == source.size())
      }
  }

  run = error.found(database.state().runs.get(job.value))
  scan = run.scan else panic("a run that has a job has a scan")
  var scanner = scan.scanner
  start = scanner.cursor.at
  end = min(start + window_bytes, run.size())
  window = run_files.read(run, start, end)
  stretches = scanner.scan(scan.layout, run.month, window, is_final: end == run.size())
  Progress { scanner, stretches }
}

fn save_window(edit state: State, edit tx: Tx, id: Text, progress: Progress) {
  var run = state.runs.get(id) else panic("a run's job is removed with it")
  var scan = run.scan else panic("a run that has a job has a scan")
  if run.is_published or run.stage() is not :indexing {
    panic("a run that has a job is being indexed")
  }

  for stretch in progress.stretches { add_stretch(edit state, edit scan, stretch) }

  scan.scanner = progress.scanner
  run.scan = scan
  if run.stage() is :indexing { Windows {}.add(edit tx, id, id) }
  state.runs.put(id, run)
}

// If an account is printed in two places, there's no telling which is right, so neither is served.
fn add_stretch(edit state: State, edit scan: Scan, stretch: Stretch) {
  claim every id: Text {
    if filing.is_filed(old state, id) { filing.is_filed(state, id) }
  }

  // The stretch is saved as it was found, unless its account has been met before.
  claim if not (stretch.content.account() is some(account)
      and (old state).first_stretches.row((scan.id, account)) is not none) {
    state.stretches.row((scan.id, stretch.start)) == stretch
  }

  // It has no effect on any other account's.
  claim every key: (Text, Int) {
    if filing.is_filed(old state, scan.id)
        and (old state).stretches.row(key) is some(saved)
        and (key.0 != scan.id or saved.content.account() != stretch.content.account()) {
      state.stretches.row(key) == saved
    }
  }

  state.stretches.insert((scan.id, stretch.start), stretch)
  scan.summary.add(stretch)
  account = stretch.content.account() else return
  match state.first_stretches.get((scan.id, account)) {
    none => state.first_stretches.insert((scan.id, account), stretch.start)
    some(first) => for start in [first, stretch.start] {
      quarantine_repeat(edit state, edit scan, start)
    }
  }
}

fn quarantine_repeat(edit state: State, edit scan: Scan, start: Int) {
  stretch = state.stretches.get((scan.id, start)) else panic("a live scan keeps its stretches")
  account = stretch.content.complete_account() else return
  doubted = Stretch { ..stretch, content: :quarantined(:repeated_account, account) }
  scan.summary.remove(stretch)
  scan.summary.add(doubted)
  state.stretches.put((scan.id, start), doubted)
}

// Removes a dropped scan's rows, few enough at a time that other writers don't wait long.
fn sweep(edit state: State, edit tx: Tx, scan_id: Str) {
  if not state.dropped_scans.has(scan_id) { panic("only a dropped scan is swept") }
  removed = state.stretches.remove_range(:under(scan_id), rows_per_sweep).size
    + state.first_stretches.remove_range(:under(scan_id), rows_per_sweep).size

  if removed == 0 {
    state.dropped_scans.remove(scan_id)
    tx.log_after_commit("swept scan {scan_id}")
  } else {
    _ = state.dropped_scans.update(scan_id, due => { due += 1ms })
  }
}
