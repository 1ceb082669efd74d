// The stored data, and the rules that every change to it follows.
import server/saved_state { Tx }
import server/store
import ./access
import ./names { AccountNumber }
import ./run { Run }

// `holder` is the id of the person whose account this is. An outlet has its head agent's account
// as its `head`.
pub data Account { holder: Text?, head: AccountNumber? }
pub data AccountIndexes { holder: store.Index<Text>, head: store.Index<Text> }

pub AccountIndexes is store.Indexes<Text, Account> {
  fn add_keys(edit self, _number: Text, account: Account) {
    if account.holder is some(holder) { @holder.add(holder) }
    if account.head is some(head) { @head.add(head) }
  }
}

pub data RunIndexes { order: store.Index<(Text, Int)> }

pub RunIndexes is store.Indexes<Text, Run> {
  fn add_keys(edit self, _id: Text, run: Run) { @order.add_unique((run.month, run.number)) }
}

pub type State {
  pub accounts: store.Table<Text, Account, store.InMemory, AccountIndexes> = store.Table(),
  pub runs: store.Table<Text, Run, store.InMemory, RunIndexes> = store.Table(),
}

pub State is store.Tables

pub const database = saved_state.Database<State>.new()

pub State is saved_state.Stored {
  keeps_members = true
  keeps_files = true

  fn rules(before: State, after: State, edit tx: Tx) {
    State { accounts, runs } = after  // A new table won't compile until it's listed here.
    by_staff = tx.role >= access.staff_role

    directory_kept = accounts.all_changes(before.accounts, (_, _, _) => by_staff)
    tx.guard_rule("only staff change who may see an account", directory_kept)

    runs_kept = runs.all_changes(before.runs, (_, _, _) => by_staff)
    tx.guard_rule("only staff upload a run", runs_kept)

    files_kept = runs.all_changes(before.runs, (_, earlier, later) => match (earlier, later) {
      (some(was), some(now)) =>
        (was.month, was.number, was.file.sha256) == (now.month, now.number, now.file.sha256)
      else => true
    })

    tx.guard_rule("a run keeps its file, its month and its number", files_kept)
  }
}
