// The routes with which operations staff describe, review, move and publish runs.
import error
import json { Json }
import server/http { Request, Response, Staff }
import server/saved_state { Tx }
import server/verbs { Verbs }
import ./doubt { Doubt }
import ./indexer
import ./layering { Statement, is_current }
import ./layout { Layout }
import ./listing { Listing, Wanted }
import ./names { AccountNumber, Month }
import ./run { Run, Stage, Summary }
import ./run_files
import ./scanner { Kind, Stretch }
import ./state { State, database }

pub fn add_routes(edit router: http.Router<Text>) {
  router.read("GET /runs", list)
  router.read("GET /runs/:id", show)
  router.stream("GET /runs/:id/bytes", send_bytes)
  router.write("PUT /runs/:id/layout", describe)
  router.write("PUT /runs/:id/month", move)
  router.read("GET /runs/:id/stretches", list_stretches)
  router.write("POST /runs/:id/publish", publish)
  router.write("POST /runs/:id/withdraw", withdraw)
  router.write("DELETE /runs/:id", delete)
}

pub data RunView is Json {
  id: Text,
  month: Text,
  number: Int,
  bytes: Int,
  sha256: Text,
  uploaded_by: Text,
  uploaded_at: Moment,
  stage: Stage,
  layout: Layout?,
  summary: Summary?,
}

pub fn view_of(id: Str, run: Run) -> RunView {
  RunView {
    id,
    month: run.month,
    number: run.number,
    bytes: run.size(),
    sha256: run.file.sha256,
    uploaded_by: run.uploaded_by,
    uploaded_at: run.uploaded_at,
    stage: run.stage(),
    layout: run.scan?.layout,
    summary: run.scan?.summary,
  }
}

pub fn latest_run(state: State, month: Str) -> Run? {
  claim every id: Text {
    if state.runs.row(id) is some(run) and run.month == month {
      result is some(latest) and run.number <= latest.number
    }
  }

  state.runs.all_by(it => it.order).under(month).reversed().limit(1).values().first()
}

pub fn next_number(state: State, month: Str) -> Int {
  (latest_run(state, month)?.number else 0) + 1
}

spec fn is_after_all(state: State, month: Str, number: Int) -> Bool {
  every id: Text {
    if state.runs.row(id) is some(run) and run.month == month { run.number < number }
  }
}

fn list(_: Staff<Text>, request: Request, wanted: Wanted) -> Listing<RunView> {
  database.read(request, state => {
    rows = state.runs.all_by(it => it.order).reversed()
    listing.of(rows.page(wanted.from, wanted.limit, (id, run) => view_of(id, run)))
  })
}

fn show(_: Staff<Text>, request: Request, id: Str) -> RunView {
  database.read(request, state => view_of(id, error.found(state.runs.get(id))))
}

data Span is http.Query { start: Size = 0, end: Size? = none }

fn send_bytes(staff: Staff<Text>, edit out: http.Stream, id: Str, request: Request, span: Span) {
  run = database.read(request, state => error.found(state.runs.get(id)))
  end = span.end else run.size()
  error.check(span.start <= end <= run.size(), "that isn't inside the file", code: "bad_span")
  out.send_with(
    http.user_file_download("text/plain", "run-{run.month}-{run.number}.txt", []),
    to => { run_files.send_raw(staff, run, span.start, end, edit to) },
  )
}

fn describe(staff: Staff<Text>, request: Request, id: Str, layout: Layout) -> Response {
  database.write(request, staff, (state, tx) => {
    var run = unpublished(state, id)
    indexer.start(edit state, edit tx, id, edit run, layout)
    state.runs.put(id, run)
    http.json_of(202, view_of(id, run))
  })
}

data Destination is Json { month: Month }

// For a run that was uploaded under the wrong month.
fn move(staff: Staff<Text>, request: Request, id: Str, to: Destination) -> Response {
  database.write(request, staff, (state, tx) => {
    http.json_of(200, view_of(id, move_run(edit state, edit tx, id, to.month)))
  })
}

fn move_run(edit state: State, edit tx: Tx, id: Str, month: Month) -> Run {
  claim succeeds == ((old state).runs.row(id)?.is_published == false)
  claim if succeeds { state.runs.row(id) == result and result.month == month }

  // A refused or repeated move changes nothing. Any other makes the run its month's latest.
  claim if fails or (old state).runs.row(id)?.month == month {
    identical(state, old state)
  } else {
    is_after_all(old state, month, result.number)
  }

  claim state.runs.differs_only_at((old state).runs, id)

  // Each agent may see the same accounts, and is served the same statements for every month.
  claim identical(state.accounts, (old state).accounts)
  claim every asked: Text, account: Text, answer: Statement? {
    is_current(state, asked, account, answer) == is_current(old state, asked, account, answer)
  }

  var run = unpublished(state, id)
  if run.month == month { return run }

  run.month = month
  run.number = next_number(state, month)

  // Its pages' periods were judged by the old month. Nothing else in a scan depends on that.
  if run.scan is some(scan) and scan.layout.period is not none {
    indexer.start(edit state, edit tx, id, edit run, scan.layout)
  }

  state.runs.put(id, run)
  run
}

data WantedStretches is http.Query {
  kind: Kind? = none,
  from: Text = "",
  limit: listing.Limit = 100,
}

data StretchView is Json {
  start: Int,
  end: Int,
  kind: Kind,
  account: AccountNumber?,
  reason: Doubt?,
}

fn stretch_view(stretch: Stretch) -> StretchView {
  Stretch { start, end, content } = stretch
  StretchView {
    start,
    end,
    kind: content.kind(),
    account: content.account(),
    reason: content.doubt(),
  }
}

fn list_stretches(
  _: Staff<Text>,
  request: Request,
  id: Str,
  wanted: WantedStretches,
) -> Listing<StretchView> {
  WantedStretches { kind, from, limit } = wanted
  database.read(request, state => {
    run = error.found(state.runs.get(id))
    scan = run.scan else fail error.conflict("the run has no layout yet", code: "not_indexed")
    listing.of(match kind {
      none => state.stretches.all().under(scan.id).page(from, limit, (_, it) => stretch_view(it))
      some(only) => state.stretches
        .all_with_key(it => it.kind, (scan.id, only.name))
        .page(from, limit, (_, it) => stretch_view(it))
    })
  })
}

fn publish(staff: Staff<Text>, request: Request, id: Str) -> Response {
  database.write(request, staff, (state, _) => {
    var run = error.found(state.runs.get(id))
    run.require_indexed()
    run.is_published = true
    state.runs.put(id, run)
    http.json_of(200, view_of(id, run))
  })
}

// For a run that was published by mistake. The statements that it replaced are served again.
fn withdraw(staff: Staff<Text>, request: Request, id: Str) -> Response {
  database.write(request, staff, (state, _) => {
    var run = error.found(state.runs.get(id))
    run.is_published = false
    state.runs.put(id, run)
    http.json_of(200, view_of(id, run))
  })
}

fn delete(staff: Staff<Text>, request: Request, id: Str) -> Response {
  response = database.write(request, staff, (state, tx) => {
    run = unpublished(state, id)
    indexer.drop_scan(edit state, edit tx, id, run)
    state.runs.remove(id)
    state.loose_files.insert(id, tx.now)
    tx.allow_when_full()  // This is how staff make room.
    http.empty(204)
  })

  run_files.remove_if_loose(id)
  response
}

fn unpublished(state: State, id: Str) -> Run {
  run = error.found(state.runs.get(id))
  if run.is_published {
    fail error.conflict("withdraw the run first", code: "published")
  }

  run
}
