// The routes with which agents find and download statements.
import error
import json { Json }
import server/http { Request, SignedIn }
import server/verbs { Verbs }
import ./access
import ./layering { Layers, Statement }
import ./listing { Listing, Wanted }
import ./names { AccountNumber, Month }
import ./run_files
import ./state { State, database }

pub fn add_routes(edit router: http.Router<Text>) {
  router.read("GET /accounts/:account/statements", list_months)
  router.read("GET /accounts/:account/outlets/:month", list_outlets)

  // A download sends nothing while it passes over separators, and only sending resets this limit.
  router.with(http.Options { cpu: 60s }, group => {
    group.stream("GET /accounts/:account/statements/:month", download)
    group.stream("GET /accounts/:account/outlets/:month/joined", download_joined)
  })
}

// `uploaded_at` lets an agent tell that a statement has been corrected since they downloaded it.
data StatementView is Json { month: Text, run: Int, uploaded_at: Moment }

fn view_of(statement: Statement) -> StatementView {
  run = statement.run
  StatementView { month: run.month, run: run.number, uploaded_at: run.uploaded_at }
}

data Months is Json { items: List<StatementView> }

fn list_months(caller: SignedIn<Text>, request: Request, account: AccountNumber) -> Months {
  database.read(request, state => {
    permit = access.permit(state, caller, account)
    var items = List<StatementView>()
    newest_first = state.runs.all_by(it => it.order).reversed().values()
    for month in Set.of(newest_first.map(run => run.month)) {
      items.push(view_of(Layers.of(state, month).current(state, permit.account) else continue))
    }

    Months { items }
  })
}

fn download(
  caller: SignedIn<Text>,
  edit out: http.Stream,
  account: AccountNumber,
  month: Month,
  request: Request,
) {
  statement = database.read(request, state => {
    error.found(find(state, caller, Layers.of(state, month), account))
  })

  out.send_with(http.user_file_download("text/plain", "{account}-{month}.txt", []), to => {
    run_files.send_statement(caller, statement, edit to)
  })
}

fn find(state: State, caller: SignedIn<Text>, layers: Layers, account: Str) -> Statement? {
  proved require layers.are_those_of(state)
  claim if succeeds { layering.is_current(state, layers.month, account, result) }

  layers.current(state, access.permit(state, caller, account).account)
}

data OutletView { account: Text, statement: StatementView? }
OutletView is Json { writes_null = true }

fn list_outlets(
  caller: SignedIn<Text>,
  request: Request,
  account: AccountNumber,
  month: Month,
  wanted: Wanted,
) -> Listing<OutletView> {
  database.read(request, state => {
    access.require_holder(state, caller, account)
    layers = Layers.of(state, month)
    outlets = state.accounts.all_with_key(it => it.head, account)
    page = outlets.page(wanted.from, wanted.limit, (outlet, _) => copy outlet)
    var items = List<OutletView>()
    for outlet in page.items {
      items.push(OutletView {
        account: outlet,
        statement: find(state, caller, layers, outlet).map(view_of),
      })
    }

    Listing { items, next: page.next }
  })
}

// The response counts the outlets that it leaves out, so that a head agent can't take it for all.
fn download_joined(
  caller: SignedIn<Text>,
  edit out: http.Stream,
  account: AccountNumber,
  month: Month,
  request: Request,
) {
  (statements, missing) = database.read(request, state => {
    access.require_holder(state, caller, account)
    layers = Layers.of(state, month)
    outlets = state.accounts.all_with_key(it => it.head, account).keys()
    var found = List<Statement>()
    for outlet in outlets {
      found.push(find(state, caller, layers, outlet) else continue)
    }

    left_out = outlets.size - found.size
    (found, left_out)
  })

  if statements.is_empty() { fail error.not_found() }
  response = http.user_file_download("text/plain", "{account}-outlets-{month}.txt", [])
    .header("x-statements", "{statements.size}")
    .header("x-missing-statements", "{missing}")

  out.send_with(response, to => {
    for statement in statements { run_files.send_statement(caller, statement, edit to) }
  })
}
