// What staff are shown of a run's changes, and of who is missing.
import tasks
import server/scenarios { TestClient, anonymous }
import ../printer {
  banner, dated_layout, dated_page, december, deposit, garbled, november, page, plain_layout,
  plain_page, statement,
}
import ./steps {
  add_agent, as_admin, assign, download, index, items_of, publish, publish_file, stretches_of,
  upload, withdraw,
}

with scenarios

// Returns the ids of a published run, and of a later one that's only indexed.
fn run_and_rerun(ops: TestClient) -> (Text, Text) {
  for account in ["100", "200", "300", "400", "500"] { assign(ops, account) }
  first = [
    dated_page("100", 1, 1, december),
    dated_page("200", 1, 1, december),
    dated_page("300", 1, 2, december),
    dated_page("400", 1, 2, december),
  ]

  second = [
    dated_page("90", 1, 1, december),
    dated_page("100", 1, 2, december),
    dated_page("100", 2, 2, december),
    dated_page("200", 1, 1, november),
    dated_page("300", 1, 1, december),
    dated_page("400", 1, 1, november),
  ]

  run = publish_file(ops, first.join(""), layout: dated_layout())
  rerun = upload(ops, second.join(""))
  index(ops, rerun, dated_layout())
  (run, rerun)
}

test "staff see what a run changes, whether or not it's published" {
  as_admin(ops => {
    (run, rerun) = run_and_rerun(ops)
    path = "/runs/{rerun}/changes"
    for _ in 0..2 {
      expect items_of(ops, path) == [
        "100 true {run} replaced",
        "200 true {run} kept",
        "300 true null added",
        "400 true null held_back",
        "90 false null added",
      ]

      expect ops.get("{path}/counts").body
        == `{"added":2,"replaced":1,"superseded":0,"kept":1,"held_back":1}`
      expect ops.get("{path}?listed=false").body
        == `{"items":[{"account":"90","listed":false,"other_run":null,"effect":"added"}],"next":null}`
      expect items_of(ops, "{path}?effect=added", limit: 1)
        == ["300 true null added", "90 false null added"]
      expect items_of(ops, "{path}?effect=added&listed=true") == ["300 true null added"]
      publish(ops, rerun)
    }

    expect download(ops, "100")
      == dated_page("100", 1, 2, december) + dated_page("100", 2, 2, december)
    expect download(ops, "200") == dated_page("200", 1, 1, december)
    expect items_of(ops, "/runs/{run}/changes") == [
      "100 true {rerun} superseded",
      "200 true null added",
      "300 true {rerun} kept",
      "400 true null held_back",
    ]

    expect ops.get("/runs/{run}/changes/counts").body
      == `{"added":1,"replaced":0,"superseded":1,"kept":1,"held_back":1}`

    assign(ops, "90")
    expect items_of(ops, "{path}?listed=false").is_empty()
  })
}

test "a run's changes are narrowed by an effect, true or false, and by nothing else" {
  as_admin(ops => {
    id = publish_file(ops, statement("100", 1))
    for name in ["effect", "listed", "limit"] {
      for value in ["", "0", "on", "yes", "TRUE", "Added", "null"] {
        expect ops.get("/runs/{id}/changes?{name}={value}").status() == 400
      }
    }

    expect ops.get("/runs/{id}/changes?listed=1").status() == 400
  })
}

test "staff see who is missing, and who would be with another run" {
  as_admin(ops => {
    (run, rerun) = run_and_rerun(ops)
    path = "/months/2026-12/missing"
    expect items_of(ops, path)
      == ["300 {run} unfinished", "400 {run} unfinished", "500 null absent"]
    expect ops.get(path).json_at("items.2") == `{"account":"500","run":null,"reason":"absent"}`

    left: List<Text> = ["400 {rerun} wrong_period", "500 null absent"]
    expect items_of(ops, "{path}?with={rerun}") == left
    expect download(ops, "300") is none
    expect items_of(ops, "/months/2026-11/missing")
      == List.filled_by(5, at => "{at + 1}00 null absent")

    publish(ops, rerun)
    expect items_of(ops, path) == left and items_of(ops, "{path}?with={run}") == left

    withdraw(ops, run)
    expect items_of(ops, path) == ["200 {rerun} wrong_period", left[0], left[1]]
    expect items_of(ops, "{path}?with={run}") == left
  })
}

test "a missing account is given the reason of its first stretch" {
  as_admin(ops => {
    for account in ["100", "200"] { assign(ops, account) }
    file = deposit("100", 500) + plain_page("200", 2, 2) + deposit("100", 500)
    id = publish_file(ops, file, layout: plain_layout)
    expect stretches_of(ops, id)
      == ["0..39 lost_boundary 100", "39..78 out_of_sequence 200", "78..117 repeated_account 100"]
    expect items_of(ops, "/months/2026-12/missing")
      == ["100 {id} lost_boundary", "200 {id} out_of_sequence"]
  })
}

test "only staff check a run, once it's indexed, and against its own month" {
  as_admin(ops => {
    otieno = add_agent(ops, "otieno", "100")
    id = upload(ops, statement("100", 1))
    for path in [
      "/runs/{id}/changes",
      "/runs/{id}/changes/counts",
      "/months/2026-12/missing?with={id}",
    ] {
      expect otieno.get(path).status() == 403 and anonymous().get(path).status() == 401
      expect ops.get(path).status() == 409 and ops.get(path).text_at("error") == "not_indexed"
      expect ops.get(path.replace(id, "unknown")).status() == 404
    }

    expect ops.get("/months/2026-12/missing?with=").status() == 404
    expect ops.get("/months/2026-11/missing?with={id}").status() == 400
    index(ops, id)
    expect ops.get("/months/2026-11/missing?with={id}").status() == 400
  })
}

test "while a run is described again or deleted, staff see all of its changes or none" {
  as_admin(ops => {
    (_, rerun) = run_and_rerun(ops)
    paths = [
      "/runs/{rerun}/changes",
      "/runs/{rerun}/changes/counts",
      "/months/2026-12/missing?with={rerun}",
    ]
    shown = paths.map(path => ops.get(path).body)
    calls = paths.map(path => ops.new_request("GET", path, "")) + [
      ops.new_request("PUT", "/runs/{rerun}/layout", dated_layout()),
      ops.new_request("DELETE", "/runs/{rerun}", ""),
    ]

    replies = simulate(only: [], () => tasks.map_index(calls.size, at => calls[at].send()))
    for at, whole in shown {
      expect replies[at].body == whole or replies[at].status() is 404 | 409
    }
  })
}

type Outcome = absent | statement | unfinished | repeated_account | wrong_period | no_period
data Printed { outcomes: [Outcome; 4], is_published: Bool }
type PrintedRuns = List<Printed> where it.size <= 4

// Each page says which run it's from.
fn print_for(account: Int, outcome: Outcome, run: Int) -> Text {
  period = match outcome {
    :absent => return ""
    :wrong_period | :repeated_account => november
    :no_period => "#"
    :statement | :unfinished => december
  }

  text = dated_page("{account}", 1, if outcome is :unfinished { 2 } else { 1 }, "{period} {run}")
  if outcome is :repeated_account { text + garbled + page("{account}", 1, 2) } else { text }
}

// The model goes by what was printed. Accounts 1 to 4 are listed, and 0 to 3 may be printed.
data Model { runs: List<Printed>, ids: List<Text> }

fn Model.latest(self, account: Int, is_wanted: fn(Outcome) -> Bool) -> Int? {
  @runs.find_last_where(
    run => run.is_published and is_wanted(run.outcomes.get(account) else :absent)
  )
}

fn Model.serving(self, account: Int) -> Int? { @latest(account, it => it is :statement) }

fn Model.missing(self) -> List<Text> {
  [1, 2, 3, 4].filter(account => @serving(account) is none).map(account => {
    at = @latest(account, it => it is not :absent) else return "{account} null absent"
    "{account} {@ids[at]} {@runs[at].outcomes[account].name}"
  })
}

fn Model.after(self, at: Int, is_published: Bool) -> Model {
  var changed = copy self
  changed.runs[at].is_published = is_published
  changed
}

// An effect is told by whose statement is served with the run and without it.
fn Model.changes(self, at: Int) -> List<Text> {
  outcomes = @runs[at].outcomes
  [0, 1, 2, 3].filter(account => outcomes[account] is not :absent).map(account => {
    other = @after(at, false).serving(account)
    effect = match (other, @after(at, true).serving(account) == at) {
      (none, true) => "added"
      (some(_), true) => "replaced"
      (some(_), false) => if outcomes[account] is :statement { "superseded" } else { "kept" }
      (none, false) => "held_back"
    }

    "{account} {account > 0} {other.map(it => copy @ids[it]) else "null"} {effect}"
  })
}

test "what staff are shown is what happens, as each run is published or withdrawn" (
  runs: PrintedRuns,
) {
  as_admin(ops => {
    for account in 1..=4 { assign(ops, "{account}") }
    _ = publish_file(ops, statement("1", 1) + page("2", 1, 2), "2027-01")

    var model = Model { runs, ids: [] }
    for at, run in runs {
      file = List.filled_by(4, account => print_for(account, run.outcomes[account], at)).join("")
      id = upload(ops, banner.replace("4411", "{at}") + file)
      index(ops, id, dated_layout())
      if run.is_published { publish(ops, id) }
      model.ids.push(id)
    }

    for at, run in runs {
      id = model.ids[at]
      changes = model.changes(at)
      expect items_of(ops, "/runs/{id}/changes") == changes
      counts = ops.get("/runs/{id}/changes/counts")
      for effect in ["added", "replaced", "superseded", "kept", "held_back"] {
        expect counts.int_at(effect) == changes.count(it => it.ends_with(effect))
      }

      expect items_of(ops, "/months/2026-12/missing?with={id}") == model.after(at, true).missing()

      if run.is_published { withdraw(ops, id) } else { publish(ops, id) }
      model = model.after(at, not run.is_published)
      expect items_of(ops, "/runs/{id}/changes") == changes
      expect items_of(ops, "/months/2026-12/missing") == model.missing()
      for account in 0..=4 {
        expect download(ops, "{account}")
          == model.serving(account).map(it => print_for(account, :statement, it))
      }
    }
  })
}
