// The routes that say who holds each account, and which accounts are a head agent's outlets.
import error
import json { Json }
import server/http { Request, Response, SignedIn, Staff }
import server/verbs { Verbs }
import ./access
import ./heads
import ./listing { Listing, Wanted }
import ./names { AccountNumber }
import ./state { Account, State, database }

pub fn add_routes(edit router: http.Router<Text>) {
  router.write("PUT /accounts/:account", assign)
  router.read("GET /accounts/:account", show)
  router.read("GET /accounts", list_all)
  router.read("GET /me/accounts", list_own)
}

data Assignment is Json { holder: Text?, head: AccountNumber? }

data AccountView { account: Text, holder: Text?, head: AccountNumber? }
AccountView is Json { writes_null = true }

fn view_of(account: Str, listed: Account) -> AccountView {
  AccountView { account, holder: listed.holder, head: listed.head }
}

fn assign(
  staff: Staff<Text>,
  request: Request,
  account: AccountNumber,
  given: Assignment,
) -> Response {
  database.write(request, staff, (state, tx) => {
    Assignment { holder, head } = given
    if holder is some(id) {
      error.check(tx.members.get(id) is not none, "nobody has that id", code: "unknown_holder")
    }

    put_account(edit state, account, Account { holder, head })
    http.json_of(200, AccountView { account, holder, head })
  })
}

fn put_account(edit state: State, account: Text, listed: Account) {
  claim heads.makes_no_loop((old state).accounts, state.accounts)
  claim if fails { identical(state, old state) }
  claim succeeds
    == if listed.head is some(head) {
      (old state).accounts.has(head) and not heads.leads_to((old state).accounts, head, account)
    } else {
      true
    }

  if listed.head is some(head) {
    error.check(head != account, "an account can't be its own outlet", code: "own_head")
    error.check(state.accounts.has(head), "the head isn't listed", code: "unknown_head")
    is_below = heads.is_within(state.accounts, head, account)
    error.check(not is_below, "the head is below this account", code: "head_loop")
  }

  state.accounts.put(account, listed)
  proof heads.outside_head_makes_no_loop((old state).accounts, state.accounts, account)
}

fn show(caller: SignedIn<Text>, request: Request, account: AccountNumber) -> AccountView {
  database.read(request, state => {
    permit = access.permit(state, caller, account)
    view_of(account, error.found(state.accounts.get(permit.account)))
  })
}

fn list_all(_: Staff<Text>, request: Request, wanted: Wanted) -> Listing<AccountView> {
  database.read(request, state => {
    rows = state.accounts.all()
    listing.of(rows.page(wanted.from, wanted.limit, (account, listed) => view_of(account, listed)))
  })
}

fn list_own(caller: SignedIn<Text>, request: Request, wanted: Wanted) -> Listing<AccountView> {
  database.read(request, state => {
    rows = state.accounts.all_with_key(it => it.holder, caller.id)
    listing.of(rows.page(wanted.from, wanted.limit, (account, listed) => view_of(account, listed)))
  })
}
