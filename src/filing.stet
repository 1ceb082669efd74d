// The rule for `State.first_stretches`, through which every statement is looked up, and by which a
// repeated account is noticed.
import ./scanner { Stretch }
import ./state { State }

// An entry leads to a stretch of its account, and stays as it is until its scan is dropped.
pub fn entries_are_right(before: State, after: State) -> Bool {
  after.first_stretches.all_changes(before.first_stretches, ((scan_id, account), was, now) => {
    if after.scan(scan_id) is none { return now is none }
    was is none and now is some(start) and names(after.stretches.get((scan_id, start)), account)
  })
}

// Each of an account's stretches is its first, or else neither it nor the first is a statement.
pub fn stretches_are_filed(before: State, after: State) -> Bool {
  after.stretches.all_changes(before.stretches, ((scan_id, start), _, now) => {
    account = now?.content.account() else return true
    first = after.first_stretches.get((scan_id, account)) else return false
    earliest = after.stretches.get((scan_id, first))
    first == start or (first < start and not is_statement(now) and not is_statement(earliest))
  })
}

fn names(stretch: Stretch?, account: Str) -> Bool {
  stretch is some(found) and found.content.account() is some(named) and named == account
}

fn is_statement(stretch: Stretch?) -> Bool { stretch?.content is some(:statement(_)) }

// What those two rules are for. Only a scan that's being swept away is let off.
pub spec fn is_sound(state: State) -> Bool {
  every scan_id: Text {
    state.dropped_scans.row(scan_id) is not none or is_filed(state, scan_id)
  }
}

// Each account that the scan has met leads to one of its stretches, and if it has another, neither
// is a statement.
pub spec fn is_filed(state: State, scan_id: Text) -> Bool {
  has_right_entries(state, scan_id) and has_filed_stretches(state, scan_id)
}

spec fn has_right_entries(state: State, scan_id: Text) -> Bool {
  every account: Text {
    if state.first_stretches.row((scan_id, account)) is some(first) {
      names(state.stretches.row((scan_id, first)), account)
    }
  }
}

spec fn has_filed_stretches(state: State, scan_id: Text) -> Bool {
  every start: Int {
    if state.stretches.row((scan_id, start)) is some(stretch)
        and stretch.content.account() is some(account) {
      state.first_stretches.row((scan_id, account)) is some(first)
        and (first == start
          or (not is_statement(stretch)
            and not is_statement(state.stretches.row((scan_id, first)))))
    }
  }
}

pub proof fn new_state_is_sound() { claim is_sound(State {}) }
