// The route that tells staff which accounts still need a rerun.
import error
import json { Json }
import server/http { Staff }
import server/verbs { Verbs }
import ./layering { Layers, Survey, is_current }
import ./listing { Listing }
import ./names { Month }
import ./state { State, long_read }

pub fn add_routes(edit router: http.Router<Text>) {
  router.read("GET /months/:month/missing", list)
}

data WantedMissing { with_run: Text? = none, from: Text = "", limit: listing.Limit = 100 }

WantedMissing is http.Query {
  with_run as "with"
  null_is_none = false
}

data Missing { account: Text, run: Text?, reason: Text }
Missing is Json { writes_null = true }

fn list(_: Staff<Text>, month: Month, wanted: WantedMissing) -> Listing<Missing> {
  long_read(state => {
    var survey = survey_with(state, month, wanted.with_run)
    listed = state.accounts.all()
    listing.of(listed.page(wanted.from, wanted.limit, (account, _) => {
      explain(state, edit survey, account)
    }))
  })
}

fn survey_with(state: State, month: Str, with_run: Str?) -> Survey {
  claim if succeeds {
    result.month == month and match with_run {
      none => result.is_of(state)
      some(id) => every after: State {
        if state.leads_to(after, id, true) { result.is_of(after) }
      }
    }
  }

  id = with_run else return Layers.of(state, month).survey()
  run = error.found(state.runs.get(id))
  error.check(run.month == month, "the run is another month's", code: "other_month")
  run.require_indexed()
  Layers.supposing(state, month, id, is_published: true).survey()
}

// Returns none if the account has a statement.
fn explain(state: State, edit survey: Survey, account: Str) -> Missing? {
  claim every after: State {
    if state.has_index_of(after) and (old survey).is_of(after) {
      survey.is_of(after) and (result is not none) == is_current(after, survey.month, account, none)
    }
  }

  layers = survey.layers_for(state, account)
  if layers.choose(state, account) is not none { return none }
  (id, stretch) = layers.latest_mention(state, account)
    else return Missing { account, run: none, reason: "absent" }
  :quarantined(doubt, _) = stretch.content else panic("a statement would have been chosen")
  Missing { account, run: id, reason: doubt.name }
}
