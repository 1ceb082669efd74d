// The stored data, and the rules that every change to it follows.
import server/saved_state { Tx }
import server/store
import ./access
import ./names { AccountNumber }

// `holder` is the id of the person whose account this is. An outlet has its head agent's account
// as its `head`.
pub data Account { holder: Text?, head: AccountNumber? }
pub data AccountIndexes { holder: store.Index<Text>, head: store.Index<Text> }

pub AccountIndexes is store.Indexes<Text, Account> {
  fn add_keys(edit self, _number: Text, account: Account) {
    if account.holder is some(holder) { @holder.add(holder) }
    if account.head is some(head) { @head.add(head) }
  }
}

pub type State {
  pub accounts: store.Table<Text, Account, store.InMemory, AccountIndexes> = store.Table(),
}

pub State is store.Tables

pub const database = saved_state.Database<State>.new()

pub State is saved_state.Stored {
  keeps_members = true

  fn rules(before: State, after: State, edit tx: Tx) {
    State { accounts } = after  // A new table won't compile until it's listed here.
    by_staff = tx.role >= access.staff_role

    directory_kept = accounts.all_changes(before.accounts, (_, _, _) => by_staff)
    tx.guard_rule("only staff change who may see an account", directory_kept)
  }
}
