// The rule for `State.first_stretches`, through which every statement is looked up, and by which a
// repeated account is noticed.
import ./scanner { Stretch }
import ./state { State }

// An entry leads to a stretch of its account, and stays as it is until its scan is dropped.
pub fn entries_are_right(before: State, after: State) -> Bool {
  after.first_stretches.all_changes(before.first_stretches, ((scan_id, account), was, now) => {
    if after.scan(scan_id) is none { return now is none }
    was is none and now is some(start) and names(after.stretches.get((scan_id, start)), account)
  })
}

// Each of an account's stretches is its first, or else neither it nor the first is a statement.
pub fn stretches_are_filed(before: State, after: State) -> Bool {
  after.stretches.all_changes(before.stretches, ((scan_id, start), _, now) => {
    account = now?.content.account() else return true
    first = after.first_stretches.get((scan_id, account)) else return false
    earliest = after.stretches.get((scan_id, first))
    first == start or (first < start and not is_statement(now) and not is_statement(earliest))
  })
}

fn names(stretch: Stretch?, account: Str) -> Bool {
  stretch is some(found) and found.content.account() is some(named) and named == account
}

fn is_statement(stretch: Stretch?) -> Bool { stretch?.content is some(:statement(_)) }
