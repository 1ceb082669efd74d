// The routes that say who holds each account, and which accounts are a head agent's outlets.
import error
import json { Json }
import server/http { Request, Response, Staff }
import server/verbs { Verbs }
import ./names { AccountNumber }
import ./state { Account, database }

pub fn add_routes(edit router: http.Router<Text>) { router.write("PUT /accounts/:account", assign) }

data Assignment is Json { holder: Text?, head: AccountNumber? }

data AccountView { account: Text, holder: Text?, head: AccountNumber? }
AccountView is Json { writes_null = true }

fn assign(
  staff: Staff<Text>,
  request: Request,
  account: AccountNumber,
  given: Assignment,
) -> Response {
  database.write(request, staff, (state, tx) => {
    Assignment { holder, head } = given
    if holder is some(id) {
      error.check(tx.members.get(id) is not none, "nobody has that id", code: "unknown_holder")
    }

    if head is some(number) {
      error.check(number != account, "an account can't be its own outlet", code: "own_head")
      error.check(state.accounts.has(number), "the head isn't listed", code: "unknown_head")
    }

    state.accounts.put(account, Account { holder, head })
    http.json_of(200, AccountView { account, holder, head })
  })
}
