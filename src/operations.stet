// The routes with which operations staff upload and review runs.
import error
import json { Json }
import server/attachments
import server/http { Created, Reply, Request, Staff }
import server/verbs { Verbs }
import ./listing { Listing, Wanted }
import ./names { Month }
import ./run { Run }
import ./run_files
import ./state { database }

const max_file_bytes = 64 << 30

pub fn add_routes(edit router: http.Router<Text>) {
  router.with(
    http.Options { max_body: max_file_bytes, stream_body: true, time_limit: 12h },
    group => { group.write_stream("POST /months/:month/runs", upload) },
  )

  router.read("GET /runs", list)
  router.read("GET /runs/:id", show)
  router.stream("GET /runs/:id/bytes", send_bytes)
}

data RunView is Json {
  id: Text,
  month: Text,
  number: Int,
  bytes: Int,
  sha256: Text,
  uploaded_by: Text,
  uploaded_at: Moment,
}

fn view_of(id: Str, run: Run) -> RunView {
  RunView {
    id,
    month: run.month,
    number: run.number,
    bytes: run.size(),
    sha256: run.file.sha256,
    uploaded_by: run.uploaded_by,
    uploaded_at: run.uploaded_at,
  }
}

fn upload(staff: Staff<Text>, edit out: http.Stream, month: Month, request: Request) {
  attachments.receive(
    request,
    staff,
    database.upload_folder(),
    max_file_bytes,
    edit out,
    database,
    (_, _) => "operations",
    (state, tx, file) => {
      error.check(file.blob.size > 0, "the file is empty", code: "empty_file")
      latest = state.runs.all_by(it => it.order).under(month).reversed().limit(1).values()
      number = (latest.first()?.number else 0) + 1
      run = Run { month, number, file, uploaded_by: tx.user_id, uploaded_at: tx.now }
      id = tx.new_id()
      state.runs.insert(id, run)
      Created(view_of(id, run)).respond()
    },
  )
}

fn list(_: Staff<Text>, request: Request, wanted: Wanted) -> Listing<RunView> {
  database.read(request, state => {
    rows = state.runs.all_by(it => it.order).reversed()
    listing.of(rows.page(wanted.from, wanted.limit, (id, run) => view_of(id, run)))
  })
}

fn show(_: Staff<Text>, request: Request, id: Str) -> RunView {
  database.read(request, state => view_of(id, error.found(state.runs.get(id))))
}

data Span is http.Query { start: Size = 0, end: Size? = none }

fn send_bytes(staff: Staff<Text>, edit out: http.Stream, id: Str, request: Request, span: Span) {
  run = database.read(request, state => error.found(state.runs.get(id)))
  end = span.end else run.size()
  error.check(span.start <= end <= run.size(), "that isn't inside the file", code: "bad_span")
  out.send_with(
    http.user_file_download("text/plain", "run-{run.month}-{run.number}.txt", []),
    to => { run_files.send_raw(staff, run, span.start, end, edit to) },
  )
}
