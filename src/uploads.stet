// The route with which staff upload a file, which makes a new run or mends the month's latest.
import error
import server/http { Request, Staff }
import server/saved_state { Tx }
import server/verbs { Verbs }
import ./access
import ./indexer
import ./names { Month }
import ./operations { latest_run, next_number, view_of }
import ./run { Run, StoredFile }
import ./run_files
import ./state { State, database }

const max_file_bytes = 64 << 30

pub fn add_routes(edit router: http.Router<Text>) {
  router.with(
    http.Options { max_body: max_file_bytes, stream_body: true, time_limit: 12h },
    group => { group.write_stream("POST /months/:month/runs", upload) },
  )
}

// It's `in_doubt` if the store couldn't tell whether it saved the change. A run may then turn out
// to have been added, and needs its file.
type Outcome = added(Run) | repeated(Run) | failed(error.Error) | in_doubt(error.Error)

fn upload(staff: Staff<Text>, edit out: http.Stream, month: Month, request: Request) {
  // The file is listed as loose before it exists, so that no crash can leave one unaccounted for.
  name = database.change(staff, (state, tx) => {
    id = tx.new_id()
    state.loose_files.insert(id, tx.now)
    id
  })

  outcome = {
    file = run_files.receive(name, request, edit out)
    take_in(staff, month, file)
  } catch e {
    :failed(e)
  }

  if outcome is :repeated(_) | :failed(_) { run_files.remove_if_loose(name) }

  match outcome {
    :added(run) => out.send(http.json_of(201, view_of(run.id(), run)))
    :repeated(run) => out.send(http.json_of(200, view_of(run.id(), run)))
    :failed(e) | :in_doubt(e) => fail e
  }
}

// A repeated run's indexing is restarted first, and goes on trying until its file is back. The
// other way round, a crash between the two would leave a sound file whose indexing was still stuck.
fn take_in(staff: Staff<Text>, month: Month, file: StoredFile) -> Outcome {
  outcome = database.change(staff, (state, tx) => {
    access.require_staff(tx)
    error.check(file.size > 0, "the file is empty", code: "empty_file")
    match repeated_run(state, month, file) {
      none => Outcome.added(add_run(edit state, tx, month, file))
      some(run) => {
        indexer.retry(edit tx, run)
        Outcome.repeated(run)
      }
    }
  }) catch e {
    return if e.had_no_effect() { :failed(e) } else { :in_doubt(e) }
  }

  if outcome is :repeated(run) { run_files.restore(run, file) }
  outcome
}

// Returns the month's latest run, if that was uploaded with the same bytes. An idempotency key
// can't be used with a streamed body, so a retry is known by its file's hash.
fn repeated_run(state: State, month: Str, file: StoredFile) -> Run? {
  latest = try latest_run(state, month)
  if latest.file.sha256 == file.sha256 { latest } else { none }
}

fn add_run(edit state: State, tx: Tx, month: Month, file: StoredFile) -> Run {
  number = next_number(state, month)
  run = Run { month, number, file, uploaded_by: tx.user_id, uploaded_at: tx.now }
  state.runs.insert(file.name, run)
  state.loose_files.remove(file.name)
  run
}
