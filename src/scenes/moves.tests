// Moving a run to another month.
import tasks
import server/scenarios {
  Reply, TestClient, anonymous, becomes_true, checkpoint, kill, start, wait,
}
import ../printer {
  banner, dated_layout, dated_page, december, deposit, layout_json, november, plain_layout,
  plain_page,
}
import ./steps {
  add_agent, as_admin, assign, download, index, items_of, move, publish, publish_file, stretches_of,
  try_publish, upload, wait_until_indexed, withdraw,
}

with scenarios

const misfiled = deposit("100", 600) + plain_page("200", 1, 2, "DEPOSIT 600") + deposit("300", 600)

// Returns the ids of four runs. The second is November's file under December, and is only indexed.
fn misfile(ops: TestClient) -> (Text, Text, Text, Text) {
  for account in ["100", "200", "300"] { assign(ops, account) }
  a = publish_file(ops, deposit("100", 500) + deposit("200", 500), "2026-11", plain_layout)
  b = upload(ops, misfiled)
  index(ops, b, plain_layout)
  c = publish_file(ops, deposit("100", 700), "2026-12", plain_layout)
  d = publish_file(ops, deposit("100", 800), "2026-11", plain_layout)
  (a, b, c, d)
}

// Returns the month, number and stage of the run in a reply.
fn standing(run: Reply) -> Text {
  expect run.status() == 200
  "{run.text_at("month")} {run.int_at("number")} {run.text_at("stage")}"
}

test "a moved run is its new month's latest, and nothing else changes" {
  as_admin(ops => {
    (a, b, c, d) = misfile(ops)
    (otieno, kamau) = (add_agent(ops, "otieno", "100"), add_agent(ops, "kamau", "300"))
    var shown = [c, b, d, a].map(id => ops.get("/runs/{id}").body)
    shown[1] = shown[1].replace(`"month":"2026-12","number":1`, `"month":"2026-11","number":3`)

    moved = move(ops, b, "2026-11")
    expect standing(moved) == "2026-11 3 indexed" and moved.body == shown[1]
    expect stretches_of(ops, b)
      == ["0..39 statement 100", "39..78 unfinished 200", "78..117 statement 300"]
    expect ops.get("/runs").json_at("items") == "[{shown.join(",")}]"
    expect download(otieno, "100", "2026-11") == deposit("100", 800)
    expect download(otieno, "100") == deposit("100", 700)
    expect download(kamau, "300", "2026-11") is none and download(kamau, "300") is none
  })
}

test "a moved run is checked against its new month" {
  as_admin(ops => {
    (a, b, _, d) = misfile(ops)
    expect move(ops, b, "2026-11").status() == 200
    expect items_of(ops, "/runs/{b}/changes")
      == ["100 true {d} replaced", "200 true {a} kept", "300 true null added"]
    expect items_of(ops, "/months/2026-11/missing") == ["300 null absent"]
    expect items_of(ops, "/months/2026-11/missing?with={b}").is_empty()
    expect ops.get("/months/2026-12/missing?with={b}").status() == 400
  })
}

test "a run is moved even beside its own copy, and a repeated move changes nothing" {
  as_admin(ops => {
    (_, b, _, _) = misfile(ops)
    moved = move(ops, b, "2026-11")
    repeated = ops.post("/months/2026-11/runs", misfiled, :text)
    expect repeated.status() == 200 and repeated.text_at("id") == b

    e = upload(ops, misfiled)
    expect standing(ops.get("/runs/{e}")) == "2026-12 3 uploaded"
    expect standing(move(ops, e, "2026-11")) == "2026-11 4 uploaded"
    again = move(ops, b, "2026-11")
    expect standing(again) == "2026-11 3 indexed" and again.body == moved.body

    // December is as if its latest run had been deleted.
    expect standing(ops.get("/runs/{upload(ops, misfiled)}")) == "2026-12 3 uploaded"
  })
}

test "a moved run is served for its new month, and moves again only once it's withdrawn" {
  as_admin(ops => {
    (_, b, _, _) = misfile(ops)
    expect move(ops, b, "2026-11").status() == 200
    expect move(ops, upload(ops, misfiled), "2026-11").status() == 200
    published = try_publish(ops, b)
    kill()
    start([])
    expect download(ops, "100", "2026-11") == deposit("100", 600)
    expect download(ops, "200", "2026-11") == deposit("200", 500)
    expect download(ops, "300", "2026-11") == deposit("300", 600)
    expect download(ops, "100") == deposit("100", 700)
    for month in ["2026-12", "2026-11"] {
      refused = move(ops, b, month)
      expect refused.status() == 409 and refused.text_at("error") == "published"
      expect ops.get("/runs/{b}").body == published.body
    }

    expect move(ops, b, "2026-13").status() == 400
    withdraw(ops, b)
    expect standing(move(ops, b, "2026-10")) == "2026-10 1 indexed"
    expect download(ops, "100", "2026-11") == deposit("100", 800)
    expect download(ops, "100", "2026-10") is none
    expect ops.get("/runs/{b}/bytes").body == misfiled
  })
}

test "a move needs staff, a known run and a month, or it changes nothing" {
  as_admin(ops => {
    id = upload(ops, misfiled)
    index(ops, id, plain_layout)
    shown = ops.get("/runs/{id}").body
    sound = `{"month":"2026-11"}`
    refusals = [
      (add_agent(ops, "otieno", "100"), id, sound, 403),
      (anonymous(), id, sound, 401),
      (ops, "unknown", sound, 404),
      (ops, "unknown", `{}`, 400),
      (ops, id, `{}`, 400),
      (ops, id, `{"month":"2026-13"}`, 400),
      (ops, id, `{"month":"11/2026"}`, 400),
      (ops, id, `{"month":null}`, 400),
      (ops, id, `{"month":202611}`, 400),
      (ops, id, "", 400),
    ]

    for (client, run, body, status) in refusals {
      expect client.put("/runs/{run}/month", body).status() == status
      expect ops.get("/runs/{id}").body == shown
    }
  })
}

test "a moved run's periods are judged by its new month, without its being described again" {
  as_admin(ops => {
    pages = [
      dated_page("100", 1, 1, november),
      dated_page("200", 1, 1, december),
      dated_page("300", 1, 2, november),
      dated_page("300", 2, 2, "##/11/2026"),
      dated_page("400", 1, 1, "31/10/2026"),
    ]

    id = upload(ops, pages.join(""))
    index(ops, id, dated_layout())
    shown = ops.get("/runs/{id}")
    expect move(ops, id, "2026-12").body == shown.body

    since = checkpoint()
    moved = move(ops, id, "2026-11")
    expect standing(moved) == "2026-11 1 indexing"
    expect moved.json_at("layout") == shown.json_at("layout")
    wait_until_indexed(ops, id)
    expect stretches_of(ops, id) == [
      "0..46 statement 100",
      "46..92 wrong_period 200",
      "92..184 no_period 300",
      "184..230 wrong_period 400",
    ]

    expect becomes_true(1m, () => since.was_logged("swept scan"))
    expect items_of(ops, "/runs/{id}/changes?effect=added") == ["100 false null added"]
    publish(ops, id)
    expect download(ops, "100", "2026-11") == pages[0]
    expect download(ops, "200", "2026-11") is none and download(ops, "200") is none
  })
}

test "a run that's moved partway through its indexing is still indexed, by its new month" {
  as_admin(ops => {
    accounts = 4_100  // They take three windows.
    id = upload(ops, List.filled_by(accounts, at => dated_page("{at}", 1, 1, november)).join(""))

    // The move arrives while the second window is being read, by the old month.
    layout = each(dated_layout(), "{layout_json}")
    simulate(replay: "slow(Fs.prefetch, 2, 10s)", () => {
      expect ops.put("/runs/{id}/layout", layout).status() == 202
      wait(5s)
      expect ops.get("/runs/{id}").text_at("stage") == "indexing"
      expect not stretches_of(ops, id).is_empty()
      expect standing(move(ops, id, "2026-11")) == "2026-11 1 indexing"
      wait(10s)
    })

    wait_until_indexed(ops, id)
    run = ops.get("/runs/{id}")
    expect standing(run) == "2026-11 1 indexed"
    expect run.int_at("summary.statements.count") == accounts
  })
}

test "whatever fails, a run is moved once and its indexing finishes" {
  as_admin(ops => {
    _ = upload(ops, banner, "2026-11")
    id = upload(ops, dated_page("100", 1, 1, november) + dated_page("200", 1, 1, december))
    index(ops, id, dated_layout())
    first = simulate(() => {
      reply = move(ops, id, "2026-11")
      wait(1s)
      reply
    })

    if first.end is not :status(200) { expect move(ops, id, "2026-11").status() == 200 }
    wait_until_indexed(ops, id)
    expect standing(ops.get("/runs/{id}")) == "2026-11 2 indexed"
    expect stretches_of(ops, id) == ["0..46 statement 100", "46..92 wrong_period 200"]
  })
}

test "while staff move, publish and upload at once, each run gets a number of its own" {
  as_admin(ops => {
    own = dated_page("100", 1, 1, december)
    (id, other) = (upload(ops, own), upload(ops, banner))
    index(ops, id, dated_layout())
    to_november = `{"month":"2026-11"}`
    calls = [
      ops.new_request("POST", "/runs/{id}/publish", ""),
      ops.new_request("PUT", "/runs/{id}/month", to_november),
      ops.new_request("PUT", "/runs/{other}/month", to_november),
      ops.new_request("PUT", "/runs/{other}/month", to_november),
      ops.new_request("POST", "/months/2026-11/runs", `{}`),
    ]

    replies = simulate(only: [], () => tasks.map_index(calls.size, at => calls[at].send()))
    is_moved = replies[1].status() == 200
    if not is_moved {
      expect replies[0].status() == 200 and replies[1].status() == 409
    }

    expect replies[2].body == replies[3].body
    arrivals = [1, 2, 4].filter(at => at != 1 or is_moved)
    expect arrivals.map(at => replies[at].int_at("number")).sorted()
      == List.filled_by(arrivals.size, at => at + 1)

    wait(1m)
    expect download(ops, "100", "2026-11") is none
    expect download(ops, "100") == if is_moved { none } else { some(own) }
  })
}

table Calendar | month: Str | last_day: Str {
  oct          | "2026-10"  | "31/10/2026"
  nov          | "2026-11"  | "30/11/2026"
  dec          | "2026-12"  | "31/12/2026"
}

// A file has a page for account 0 and one for its outlet 1, each with a period of its own.
data Filed { under: Calendar, periods: [Calendar; 2], is_dated: Bool, is_published: Bool }
type RunAt = Int where 0 <= it < 3
type Step = move(RunAt, Calendar) | publish_or_withdraw(RunAt)
type Steps = List<Step> where it.size <= 8

fn Filed.page(self, account: Int, run: Int) -> Text {
  dated_page("{account}", 1, 1, "{@periods[account].last_day} {run}")
}

fn Filed.serves(self, account: Int, when: Calendar) -> Bool {
  @is_published and @under == when and (not @is_dated or @periods[account] == when)
}

// Returns all that account 0's holder can get of any month.
fn seen_by(head: TestClient) -> List<Text> {
  var paths: List<Text> = ["statements"]
  for when in Calendar.all {
    paths += ["statements/{when.month}", "outlets/{when.month}", "outlets/{when.month}/joined"]
  }

  paths.map(path => head.get("/accounts/0/{path}").body)
}

test "no move changes what an agent sees, and a moved run is served as a fresh upload would be" (
  files: [Filed; 3],
  steps: Steps,
) {
  as_admin(ops => {
    wanjiku = add_agent(ops, "wanjiku", "0")
    assign(ops, "1", head: "0")
    var ids = List<Text>(), runs = files, arrivals: List<Int> = [0, 1, 2]
    for at, run in runs {
      id = upload(ops, run.page(0, at) + run.page(1, at), run.under.month)
      index(ops, id, if run.is_dated { dated_layout() } else { layout_json })
      if run.is_published { publish(ops, id) }
      ids.push(id)
    }

    for step in steps {
      match step {
        :move(at, to) => {
          is_moved = not runs[at].is_published and runs[at].under != to
          untouched = ids.filter(id => id != ids[at] or not is_moved)
          (seen, shown) = (seen_by(wanjiku), untouched.map(id => ops.get("/runs/{id}").body))
          expect move(ops, ids[at], to.month).status()
            == if runs[at].is_published { 409 } else { 200 }
          if is_moved {
            wait_until_indexed(ops, ids[at])
            runs[at].under = to
            arrivals = arrivals.filter(it => it != at) + [at]
          }

          expect seen_by(wanjiku) == seen
          expect untouched.map(id => ops.get("/runs/{id}").body) == shown
        }
        :publish_or_withdraw(at) => {
          if runs[at].is_published { withdraw(ops, ids[at]) } else { publish(ops, ids[at]) }
          runs[at].is_published = not runs[at].is_published
        }
      }

      for when in Calendar.all {
        for account in 0..2 {
          latest = arrivals.last_where(at => runs[at].serves(account, when))
          expect download(wanjiku, "{account}", when.month)
            == latest.map(at => runs[at].page(account, at))
        }
      }
    }
  })
}
