// The routes that tell staff what publishing a run would change, or withdrawing it would undo.
import error
import json { Json }
import server/http { Staff }
import server/verbs { Verbs }
import ./layering { Layers, Statement, has_own_number, is_current }
import ./listing { Listing }
import ./run { Run }
import ./state { State }
import ./survey { Survey, long_read }

pub fn add_routes(edit router: http.Router<Text>) {
  router.read("GET /runs/:id/changes", list)
  router.read("GET /runs/:id/changes/counts", count)
}

type Effect = added | replaced | superseded | kept | held_back
Effect is Json

// `is_other_later` is none if no other run would serve the account.
table effect_of(has_statement: Bool, is_other_later: Bool?) -> Effect {
  true  | none        => :added
  true  | some(false) => :replaced
  true  | some(true)  => :superseded
  false | some(_)     => :kept
  false | none        => :held_back
}

data Change { account: Text, listed: Bool, other_run: Text?, effect: Effect }
Change is Json { writes_null = true }

// An indexed run, and two surveys that aren't of the month as it is:
// - `alone` has just this run, as if it were published, and says whether it has a statement. That
//   way it's judged by the test that downloads use, and its index is read in batches, which is far
//   quicker than a lookup for each account.
// - `others` has the month without this run.
data Comparison { run: Run, scan_id: Text, alone: Survey, others: Survey }

fn Comparison.of(state: State, id: Str) -> Comparison {
  claim if succeeds {
    every without: State {
      if state.becomes(without, :withdraw, id) { result.is_of(state, id, without) }
    }
  }

  run = error.found(state.runs.get(id))
  run.require_indexed()
  scan_id = run.scan?.id else panic("an indexed run has a scan")
  alone = Survey.of(Layers.only(run), :staff_check)
  others = Survey.of(Layers.supposing(state, run.month, :withdraw, id), :staff_check)
  Comparison { run, scan_id, alone, others }
}

spec fn Comparison.is_of(self, state: State, id: Str, without: State) -> Bool {
  state.runs.row(id) == @run
    and state.becomes(without, :withdraw, id)
    and @others.layers.month == @run.month
    and @others.layers.are_those_of(without)
    and @others.is_true_to(state)
    and @alone.layers.is_only(@run)
    and @alone.is_true_to(state)
}

fn Comparison.change(edit self, state: State, account: Str) -> Change {
  // There's another run just when the account would have a statement without this one.
  claim every id: Text, without: State {
    if (old self).is_of(state, id, without) {
      @is_of(state, id, without)
        and (result.other_run is none) == is_current(without, @run.month, account, none)
    }
  }

  // Once it's published, the run serves exactly its added and replaced accounts.
  claim every id: Text, without: State, after: State, served: Statement? {
    if (old self).is_of(state, id, without)
        and has_own_number(state, id, @run)
        and state.becomes(after, :publish, id)
        and is_current(after, @run.month, account, served) {
      (result.effect is :added | :replaced)
        == (served is some(found) and found.run.number == @run.number)
    }
  }

  own = @alone.choose(state, account, size => named_from(state, @scan_id, account, size))
  other = @others.choose(state, account, size => named_from(state, @scan_id, account, size))
  proof layering.publishing_switches(state, @run, account, other)
  Change {
    account,
    listed: state.accounts.has(account),
    other_run: other.map(it => copy it.run.id()),
    effect: effect_of(own is not none, other.map(it => it.run.number > @run.number)),
  }
}

fn named_from(state: State, scan_id: Str, first: Str, size: Size) -> Set<Text> {
  named = state.first_stretches.all().under(scan_id).from((scan_id, first))
  Set.of(named.limit(size).map(row => copy row.key().1))
}

// A Bool would also take other spellings, such as 0.
type TrueOrFalse = Text where it == "true" or it == "false", "must be true or false"

data WantedChanges {
  effect: Effect? = none,
  listed: TrueOrFalse? = none,
  from: Text = "",
  limit: listing.Limit = 100,
}

WantedChanges is http.Query { null_is_none = false }

fn WantedChanges.matches(self, change: Change) -> Bool {
  (@effect is none or @effect == change.effect)
    and (@listed is none or @listed == "{change.listed}")
}

fn list(_: Staff<Text>, id: Str, wanted: WantedChanges) -> Listing<Change> {
  long_read(state => {
    var comparison = Comparison.of(state, id)
    named = state.first_stretches.all().under(comparison.scan_id)
    listing.of(named.page(wanted.from, wanted.limit, ((_, account), _) => {
      change = comparison.change(state, account)
      if wanted.matches(change) { some(change) } else { none }
    }))
  })
}

data Counts is Json {
  added: Int = 0,
  replaced: Int = 0,
  superseded: Int = 0,
  kept: Int = 0,
  held_back: Int = 0,
}

fn count(_: Staff<Text>, id: Str) -> Counts {
  long_read(state => {
    var comparison = Comparison.of(state, id)
    var counts = Counts {}
    for row in state.first_stretches.all().under(comparison.scan_id) {
      match comparison.change(state, row.key().1).effect {
        :added => counts.added += 1
        :replaced => counts.replaced += 1
        :superseded => counts.superseded += 1
        :kept => counts.kept += 1
        :held_back => counts.held_back += 1
      }
    }

    counts
  })
}
