// Who may do what.
import error
import server/http { SignedIn, Staff }
import server/saved_state { Tx }
import ./state { State }

// Agents have role 0.
pub const staff_role = 1
pub const admin_role = 2

// Shows that the caller may see this account's pages. Only `permit` makes one.
pub check Permit { pub readonly account: Text }

// An account that the caller may not see gets 404, as if it didn't exist.
pub fn permit(state: State, caller: SignedIn<Text>, account: Str) -> Permit {
  claim succeeds == may_see(state, caller, account)
  claim if succeeds { result.account == account }
  claim if fails refusal { tells_nothing(refusal) }

  if acts_for(state, caller, account) { return Permit { account } }
  head = error.found(state.accounts.get(account)?.head)
  require_holder(state, caller, head)
  Permit { account }
}

// Staff see every account. An agent sees those that they hold, and the outlets of those.
pub spec fn may_see(state: State, caller: SignedIn<Text>, account: Str) -> Bool {
  if caller.role >= 1 { return true }
  listed = state.accounts.row(account) else return false
  listed.holder == some(caller.id)
    or (listed.head is some(head) and state.accounts.row(head)?.holder == some(caller.id))
}

// Every refusal of an agent is this same 404, whatever is stored.
pub spec fn tells_nothing(refusal: error.Error) -> Bool { identical(refusal, error.not_found()) }

pub spec fn may_see_outlets(state: State, caller: SignedIn<Text>, account: Str) -> Bool {
  caller.role >= 1 or state.accounts.row(account)?.holder == some(caller.id)
}

// An account's outlets are shown to its holder and to staff, but not to its own head.
pub fn require_holder(state: State, caller: SignedIn<Text>, account: Str) {
  claim succeeds == may_see_outlets(state, caller, account)
  claim if fails refusal { tells_nothing(refusal) }

  if not acts_for(state, caller, account) { fail error.not_found() }
}

fn acts_for(state: State, caller: SignedIn<Text>, account: Str) -> Bool {
  caller.role >= staff_role or state.accounts.get(account)?.holder == some(caller.id)
}

// For a change whose proof can't tell from its route that staff are making it.
pub fn require_staff(tx: Tx) {
  if tx.role < staff_role { fail error.forbidden("only staff can do that") }
}

pub fn require_admin(staff: Staff<Text>) {
  if staff.role < admin_role { fail error.forbidden("only the admin can do that") }
}
