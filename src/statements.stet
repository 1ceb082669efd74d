// The routes with which agents find and download statements.
import error
import json { Json }
import server/http { Request, SignedIn }
import server/verbs { Verbs }
import ./access
import ./layering { Statement }
import ./names { AccountNumber, Month }
import ./run_files
import ./state { database }

pub fn add_routes(edit router: http.Router<Text>) {
  router.read("GET /accounts/:account/statements", list_months)
  router.stream("GET /accounts/:account/statements/:month", download)
}

// `run` lets an agent tell that a statement has been corrected since they last downloaded it.
data StatementView is Json { month: Text, run: Int, uploaded_at: Moment }

fn view_of(statement: Statement) -> StatementView {
  run = statement.run
  StatementView { month: run.month, run: run.number, uploaded_at: run.uploaded_at }
}

data Months is Json { items: List<StatementView> }

fn list_months(caller: SignedIn<Text>, request: Request, account: AccountNumber) -> Months {
  database.read(request, state => {
    permit = access.permit(state, caller, account)
    var items = List<StatementView>()
    newest_first = state.runs.all_by(it => it.order).reversed().values()
    for _, runs in newest_first.group_by(run => run.month) {
      if layering.current(state, runs, permit.account) is some(found) { items.push(view_of(found)) }
    }

    Months { items }
  })
}

fn download(
  caller: SignedIn<Text>,
  edit out: http.Stream,
  account: AccountNumber,
  month: Month,
  request: Request,
) {
  statement = database.read(request, state => {
    permit = access.permit(state, caller, account)
    error.found(layering.current(state, layering.runs_of(state, month), permit.account))
  })

  out.send_with(http.user_file_download("text/plain", "{account}-{month}.txt", []), to => {
    run_files.send_statement(caller, statement, edit to)
  })
}
