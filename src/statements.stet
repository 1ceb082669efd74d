// The routes with which agents find and download statements.
import error
import json { Json }
import system
import server/http { Request, SignedIn }
import server/slots
import server/verbs { Verbs }
import ./access { may_see, may_see_outlets, tells_nothing }
import ./layering { Layers, Statement, is_current }
import ./listing { Listing, Wanted }
import ./names { AccountNumber, Month }
import ./run_files
import ./state { State, database }
import ./survey { Survey }

const max_downloads_per_agent = 16

pub fn add_routes(edit router: http.Router<Text>) {
  router.read("GET /accounts/:account/statements", list_months)
  router.read("GET /accounts/:account/outlets/:month", list_outlets)

  // A download sends nothing while it passes over separators, and only sending resets this limit.
  router.with(http.Options { cpu: 60s }, group => {
    group.stream("GET /accounts/:account/statements/:month", download)
    group.stream("GET /accounts/:account/outlets/:month/joined", download_joined)
  })
}

// `uploaded_at` lets an agent tell that a statement has been corrected since they downloaded it.
data StatementView is Json { month: Text, run: Int, uploaded_at: Moment }

fn view_of(statement: Statement) -> StatementView {
  run = statement.run
  StatementView { month: run.month, run: run.number, uploaded_at: run.uploaded_at }
}

data Months is Json { items: List<StatementView> }

fn list_months(caller: SignedIn<Text>, request: Request, account: AccountNumber) -> Months {
  database.read(request, state => months_for(state, caller, account))
}

fn months_for(state: State, caller: SignedIn<Text>, account: Str) -> Months {
  claim succeeds == may_see(state, caller, account)
  claim if fails refusal { tells_nothing(refusal) }

  permit = access.permit(state, caller, account)
  var items = List<StatementView>()
  newest_first = state.runs.all_by(it => it.order).reversed().values()
  for month in Set.of(newest_first.map(run => run.month)) {
    items.push(view_of(Layers.of(state, month).current(state, permit.account) else continue))
  }

  Months { items }
}

fn download(
  caller: SignedIn<Text>,
  edit out: http.Stream,
  account: AccountNumber,
  month: Month,
  request: Request,
) {
  in_slot(caller, () => {
    statement = database.read(request, state => statement_for(state, caller, account, month))
    out.send_with(http.user_file_download("text/plain", "{account}-{month}.txt", []), to => {
      run_files.send_statement(caller, statement, edit to)
    })
  })
}

// Keeps one agent's downloads from using up the memory that everyone's need.
fn in_slot(caller: SignedIn<Text>, send: fn() fails error.Error) {
  max_per_key = if caller.role >= access.staff_role {
    system.no_limit
  } else {
    max_downloads_per_agent
  }

  if slots.try_run(slots.Limit { name: "downloads", max_per_key }, caller.id, send) is none {
    fail error.new(429, "wait for one of your downloads to finish", code: "too_many_downloads")
  }
}

fn statement_for(state: State, caller: SignedIn<Text>, account: Str, month: Str) -> Statement {
  claim if succeeds {
    may_see(state, caller, account) and is_current(state, month, account, result)
  }

  claim if fails and may_see(state, caller, account) { is_current(state, month, account, none) }
  claim if fails refusal { tells_nothing(refusal) }

  permit = access.permit(state, caller, account)
  error.found(Layers.of(state, month).current(state, permit.account))
}

data OutletView { account: Text, statement: StatementView? }
OutletView is Json { writes_null = true }

fn list_outlets(
  caller: SignedIn<Text>,
  request: Request,
  account: AccountNumber,
  month: Month,
  wanted: Wanted,
) -> Listing<OutletView> {
  database.read(request, state => outlets_for(state, caller, account, month, wanted))
}

fn outlets_for(
  state: State,
  caller: SignedIn<Text>,
  account: Str,
  month: Str,
  wanted: Wanted,
) -> Listing<OutletView> {
  claim if not may_see_outlets(state, caller, account) { fails refusal and tells_nothing(refusal) }

  access.require_holder(state, caller, account)
  outlets = state.accounts.all_with_key(it => it.head, account)
  page = outlets.page(wanted.from, wanted.limit, (outlet, _) => copy outlet)
  chosen = Layers.of(state, month).choose(state, Set.of(page.items))
  items = page.items.map(outlet => {
    OutletView { account: outlet, statement: layering.answer_for(chosen, outlet).map(view_of) }
  })

  Listing { items, next: page.next }
}

// The response counts the outlets that it leaves out, so that a head agent can't take it for all.
fn download_joined(
  caller: SignedIn<Text>,
  edit out: http.Stream,
  account: AccountNumber,
  month: Month,
  request: Request,
) {
  in_slot(caller, () => {
    Joined { statements, missing } =
      database.read(request, state => joined_for(state, caller, account, month))
    if statements.is_empty() { fail error.not_found() }
    response = http.user_file_download("text/plain", "{account}-outlets-{month}.txt", [])
      .header("x-statements", "{statements.size}")
      .header("x-missing-statements", "{missing}")

    out.send_with(response, to => {
      for statement in statements { run_files.send_statement(caller, statement, edit to) }
    })
  })
}

data Joined { statements: List<Statement>, missing: Int }

fn joined_for(state: State, caller: SignedIn<Text>, account: Str, month: Str) -> Joined {
  claim succeeds == may_see_outlets(state, caller, account)
  claim if fails refusal { tells_nothing(refusal) }

  // It has nothing but the outlets' current statements, and leaves out none of those.
  claim if succeeds {
    every statement in result.statements {
      statement.stretch.content is :statement(outlet)
        and is_outlet(state, outlet, account)
        and is_current(state, month, outlet, statement)
    }
  }

  claim if succeeds {
    every outlet: Text {
      if is_outlet(state, outlet, account) { is_covered(state, month, outlet, result.statements) }
    }
  }

  access.require_holder(state, caller, account)
  outlets = state.accounts.all_with_key(it => it.head, account).keys()
  var survey = Survey.of(Layers.of(state, month), :joined_download), statements = List<Statement>()
  for done, outlet in outlets {
    invariant every at in 0..done { is_covered(state, month, outlets[at], statements) }
    invariant survey.is_true_to(state)
      and survey.layers.month == month
      and survey.layers.are_those_of(state)

    answer = survey.choose(state, outlet, size => Set.of(outlets[done..].first_items(size)))
    statements.push(answer else continue)
  }

  Joined { missing: outlets.size - statements.size, statements }
}

spec fn is_outlet(state: State, outlet: Str, head: Str) -> Bool {
  state.accounts.row(outlet)?.head is some(listed) and listed == head
}

spec fn is_covered(state: State, month: Str, outlet: Str, statements: [Statement]) -> Bool {
  is_current(state, month, outlet, none) or any statement in statements {
    statement.stretch.content is :statement(named) and named == outlet
  }
}
