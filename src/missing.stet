// The route that tells staff which accounts still need a rerun.
import error
import json { Json }
import server/http { Staff }
import server/verbs { Verbs }
import ./layering { HeldBack, Layers, is_current }
import ./listing { Listing }
import ./names { Month }
import ./state { State }
import ./survey { Survey, long_read }

pub fn add_routes(edit router: http.Router<Text>) {
  router.read("GET /months/:month/missing", list)
}

data WantedMissing { with_run: Text? = none, from: Text = "", limit: listing.Limit = 100 }

WantedMissing is http.Query {
  with_run as "with"
  null_is_none = false
}

data Missing { account: Text, run: Text?, reason: Text }
Missing is Json { writes_null = true }

fn list(_: Staff<Text>, month: Month, wanted: WantedMissing) -> Listing<Missing> {
  long_read(state => {
    var survey = survey_with(state, month, wanted.with_run)
    page = state.accounts.all().page(wanted.from, wanted.limit, (account, _) => {
      if is_missing(state, edit survey, account) { some(copy account) } else { none }
    })

    doubts = survey.layers.latest_doubts(state, Set.of(page.items))
    items = page.items.map(account => explain(account, doubts.get(account)))
    Listing { items, next: page.next }
  })
}

fn survey_with(state: State, month: Str, with_run: Str?) -> Survey {
  claim if succeeds {
    result.layers.month == month and result.is_true_to(state) and match with_run {
      none => result.layers.are_those_of(state)
      some(id) => every after: State {
        if state.becomes(after, :publish, id) { result.layers.are_those_of(after) }
      }
    }
  }

  id = with_run else return Survey.of(Layers.of(state, month), :staff_check)
  run = error.found(state.runs.get(id))
  error.check(run.month == month, "the run is another month's", code: "other_month")
  run.require_indexed()
  Survey.of(Layers.supposing(state, month, :publish, id), :staff_check)
}

fn is_missing(state: State, edit survey: Survey, account: Str) -> Bool {
  claim identical(survey.layers, old survey.layers)
  claim if (old survey).is_true_to(state) {
    survey.is_true_to(state) and every after: State {
      if state.has_index_of(after) and survey.layers.are_those_of(after) {
        result == is_current(after, survey.layers.month, account, none)
      }
    }
  }

  answer = survey.choose(state, account, size => {
    Set.of(state.accounts.all().from(account).limit(size).keys())
  })

  answer is none
}

fn explain(account: Str, latest: HeldBack?) -> Missing {
  match latest {
    some(held) => Missing { account, run: held.run_id, reason: held.doubt.name }
    none => Missing { account, run: none, reason: "absent" }
  }
}
