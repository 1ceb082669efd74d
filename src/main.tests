// These tests run the real server on a simulated network, disk and clock.
import json
import tasks
import server/access_test { Customer }
import server/request_search
import server/scenarios {
  TestClient, anonymous, becomes_true, checkpoint, count_files_containing, kill, main_host,
  power_loss, start, wait,
}
import server/two_worlds
import ./printer {
  banner, dated_layout, dated_page, december, deposit, garbled, layout_json, november, page,
  plain_layout, plain_page, statement,
}
import ./scenes/steps {
  add_agent, admin, as_admin, assign, download, index, items_of, log_in, move, password_of, publish,
  publish_file, set_stored, stretches_of, try_publish, upload, wait_until_indexed, with_server,
  withdraw,
}

test "a page isn't served if the stored file no longer has the agent's header on it"
    with scenarios {
  as_admin(ops => {
    otieno = add_agent(ops, "otieno", "100")
    id = publish_file(ops, statement("100", 1))
    expect count_files_containing(statement("100", 1)) == 1
    set_stored(id, statement("200", 1))

    reply = otieno.get("/accounts/100/statements/2026-12")
    expect reply.status() == 500 and not reply.contains("AGENT NO")
  })
}

test "a download fails if the stored statement has a page missing, repeated or out of order"
    with scenarios {
  as_admin(ops => {
    wanjiku = add_agent(ops, "wanjiku", "1")
    assign(ops, "100", head: "1")
    assign(ops, "200", head: "1")
    (first, second, third) = (page("100", 1, 3), page("100", 2, 3), page("100", 3, 3))
    whole = first + second + third
    file = banner + whole + statement("200", 1)
    id = publish_file(ops, file)

    zeroed = "\u{0}".repeat(second.size)
    emptied = zeroed.first_bytes(second.size - 1) + "\u{c}"
    damages = [
      first + zeroed + third,
      first + emptied + third,
      first + first + third,
      first + third + second,
      zeroed + second + third,
      first + second + zeroed,
      first + second + page("100", 3, 4),
      first + second + third.replace("\u{c}", "\n"),
      zeroed.repeat(3),
    ]

    for damaged in damages {
      expect damaged.size == whole.size
      set_stored(id, file.replace(whole, damaged))
      expect wanjiku.get("/accounts/100/statements/2026-12").status() == 500
      expect wanjiku.get("/accounts/1/outlets/2026-12/joined").status() == 500
      expect download(wanjiku, "200") == statement("200", 1)
      set_stored(id, file)
      expect download(wanjiku, "100") == whole
    }
  })
}

test "a download that has begun breaks off if its last page has been lost" with scenarios {
  as_admin(ops => {
    (first, last) = (page("100", 1, 2, "DEPOSIT 500\n".repeat(10_000)), page("100", 2, 2))
    set_stored(publish_file(ops, first + last), first + " ".repeat(last.size))
    expect ops.get("/accounts/100/statements/2026-12").end is :truncated
  })
}

// Returns the ids of a published run, and of a later one that's only indexed.
fn run_and_rerun(ops: TestClient) -> (Text, Text) {
  for account in ["100", "200", "300", "400", "500"] { assign(ops, account) }
  first = [
    dated_page("100", 1, 1, december),
    dated_page("200", 1, 1, december),
    dated_page("300", 1, 2, december),
    dated_page("400", 1, 2, december),
  ]

  second = [
    dated_page("90", 1, 1, december),
    dated_page("100", 1, 2, december),
    dated_page("100", 2, 2, december),
    dated_page("200", 1, 1, november),
    dated_page("300", 1, 1, december),
    dated_page("400", 1, 1, november),
  ]

  run = publish_file(ops, first.join(""), layout: dated_layout())
  rerun = upload(ops, second.join(""))
  index(ops, rerun, dated_layout())
  (run, rerun)
}

test "staff see what a run changes, whether or not it's published" with scenarios {
  as_admin(ops => {
    (run, rerun) = run_and_rerun(ops)
    path = "/runs/{rerun}/changes"
    for _ in 0..2 {
      expect items_of(ops, path) == [
        "100 true {run} replaced",
        "200 true {run} kept",
        "300 true null added",
        "400 true null held_back",
        "90 false null added",
      ]

      expect ops.get("{path}/counts").body
        == `{"added":2,"replaced":1,"superseded":0,"kept":1,"held_back":1}`
      expect ops.get("{path}?listed=false").body
        == `{"items":[{"account":"90","listed":false,"other_run":null,"effect":"added"}],"next":null}`
      expect items_of(ops, "{path}?effect=added", limit: 1)
        == ["300 true null added", "90 false null added"]
      expect items_of(ops, "{path}?effect=added&listed=true") == ["300 true null added"]
      publish(ops, rerun)
    }

    expect download(ops, "100")
      == dated_page("100", 1, 2, december) + dated_page("100", 2, 2, december)
    expect download(ops, "200") == dated_page("200", 1, 1, december)
    expect items_of(ops, "/runs/{run}/changes") == [
      "100 true {rerun} superseded",
      "200 true null added",
      "300 true {rerun} kept",
      "400 true null held_back",
    ]

    expect ops.get("/runs/{run}/changes/counts").body
      == `{"added":1,"replaced":0,"superseded":1,"kept":1,"held_back":1}`

    assign(ops, "90")
    expect items_of(ops, "{path}?listed=false").is_empty()
  })
}

test "a run's changes are narrowed by an effect, true or false, and by nothing else"
    with scenarios {
  as_admin(ops => {
    id = publish_file(ops, statement("100", 1))
    for name in ["effect", "listed", "limit"] {
      for value in ["", "0", "on", "yes", "TRUE", "Added", "null"] {
        expect ops.get("/runs/{id}/changes?{name}={value}").status() == 400
      }
    }

    expect ops.get("/runs/{id}/changes?listed=1").status() == 400
  })
}

test "staff see who is missing, and who would be with another run" with scenarios {
  as_admin(ops => {
    (run, rerun) = run_and_rerun(ops)
    path = "/months/2026-12/missing"
    expect items_of(ops, path)
      == ["300 {run} unfinished", "400 {run} unfinished", "500 null absent"]
    expect ops.get(path).json_at("items.2") == `{"account":"500","run":null,"reason":"absent"}`

    left: List<Text> = ["400 {rerun} wrong_period", "500 null absent"]
    expect items_of(ops, "{path}?with={rerun}") == left
    expect download(ops, "300") is none
    expect items_of(ops, "/months/2026-11/missing")
      == List.filled_by(5, at => "{at + 1}00 null absent")

    publish(ops, rerun)
    expect items_of(ops, path) == left and items_of(ops, "{path}?with={run}") == left

    withdraw(ops, run)
    expect items_of(ops, path) == ["200 {rerun} wrong_period", left[0], left[1]]
    expect items_of(ops, "{path}?with={run}") == left
  })
}

test "only staff check a run, once it's indexed, and against its own month" with scenarios {
  as_admin(ops => {
    otieno = add_agent(ops, "otieno", "100")
    id = upload(ops, statement("100", 1))
    for path in [
      "/runs/{id}/changes",
      "/runs/{id}/changes/counts",
      "/months/2026-12/missing?with={id}",
    ] {
      expect otieno.get(path).status() == 403 and anonymous().get(path).status() == 401
      expect ops.get(path).status() == 409 and ops.get(path).text_at("error") == "not_indexed"
      expect ops.get(path.replace(id, "unknown")).status() == 404
    }

    expect ops.get("/months/2026-12/missing?with=").status() == 404
    expect ops.get("/months/2026-11/missing?with={id}").status() == 400
    index(ops, id)
    expect ops.get("/months/2026-11/missing?with={id}").status() == 400
  })
}

const misfiled = deposit("100", 600) + plain_page("200", 1, 2, "DEPOSIT 600") + deposit("300", 600)

// Returns the ids of four runs. The second is November's file under December, and is only indexed.
fn misfile(ops: TestClient) -> (Text, Text, Text, Text) {
  for account in ["100", "200", "300"] { assign(ops, account) }
  a = publish_file(ops, deposit("100", 500) + deposit("200", 500), "2026-11", plain_layout)
  b = upload(ops, misfiled)
  index(ops, b, plain_layout)
  c = publish_file(ops, deposit("100", 700), "2026-12", plain_layout)
  d = publish_file(ops, deposit("100", 800), "2026-11", plain_layout)
  (a, b, c, d)
}

// Returns the month, number and stage of the run in a reply.
fn standing(run: scenarios.Reply) -> Text {
  expect run.status() == 200
  "{run.text_at("month")} {run.int_at("number")} {run.text_at("stage")}"
}

test "a moved run is its new month's latest, and nothing else changes" with scenarios {
  as_admin(ops => {
    (a, b, c, d) = misfile(ops)
    (otieno, kamau) = (add_agent(ops, "otieno", "100"), add_agent(ops, "kamau", "300"))
    var shown = [c, b, d, a].map(id => ops.get("/runs/{id}").body)
    shown[1] = shown[1].replace(`"month":"2026-12","number":1`, `"month":"2026-11","number":3`)

    moved = move(ops, b, "2026-11")
    expect standing(moved) == "2026-11 3 indexed" and moved.body == shown[1]
    expect stretches_of(ops, b)
      == ["0..39 statement 100", "39..78 unfinished 200", "78..117 statement 300"]
    expect ops.get("/runs").json_at("items") == "[{shown.join(",")}]"
    expect download(otieno, "100", "2026-11") == deposit("100", 800)
    expect download(otieno, "100") == deposit("100", 700)
    expect download(kamau, "300", "2026-11") is none and download(kamau, "300") is none
  })
}

test "a moved run is checked against its new month" with scenarios {
  as_admin(ops => {
    (a, b, _, d) = misfile(ops)
    expect move(ops, b, "2026-11").status() == 200
    expect items_of(ops, "/runs/{b}/changes")
      == ["100 true {d} replaced", "200 true {a} kept", "300 true null added"]
    expect items_of(ops, "/months/2026-11/missing") == ["300 null absent"]
    expect items_of(ops, "/months/2026-11/missing?with={b}").is_empty()
    expect ops.get("/months/2026-12/missing?with={b}").status() == 400
  })
}

test "a run is moved even beside its own copy, and a repeated move changes nothing" with scenarios {
  as_admin(ops => {
    (_, b, _, _) = misfile(ops)
    moved = move(ops, b, "2026-11")
    repeated = ops.post("/months/2026-11/runs", misfiled, :text)
    expect repeated.status() == 200 and repeated.text_at("id") == b

    e = upload(ops, misfiled)
    expect standing(ops.get("/runs/{e}")) == "2026-12 3 uploaded"
    expect standing(move(ops, e, "2026-11")) == "2026-11 4 uploaded"
    again = move(ops, b, "2026-11")
    expect standing(again) == "2026-11 3 indexed" and again.body == moved.body

    // December is as if its latest run had been deleted.
    expect standing(ops.get("/runs/{upload(ops, misfiled)}")) == "2026-12 3 uploaded"
  })
}

test "a moved run is served for its new month, and moves again only once it's withdrawn"
    with scenarios {
  as_admin(ops => {
    (_, b, _, _) = misfile(ops)
    expect move(ops, b, "2026-11").status() == 200
    expect move(ops, upload(ops, misfiled), "2026-11").status() == 200
    published = try_publish(ops, b)
    kill()
    start([])
    expect download(ops, "100", "2026-11") == deposit("100", 600)
    expect download(ops, "200", "2026-11") == deposit("200", 500)
    expect download(ops, "300", "2026-11") == deposit("300", 600)
    expect download(ops, "100") == deposit("100", 700)
    for month in ["2026-12", "2026-11"] {
      refused = move(ops, b, month)
      expect refused.status() == 409 and refused.text_at("error") == "published"
      expect ops.get("/runs/{b}").body == published.body
    }

    expect move(ops, b, "2026-13").status() == 400
    withdraw(ops, b)
    expect standing(move(ops, b, "2026-10")) == "2026-10 1 indexed"
    expect download(ops, "100", "2026-11") == deposit("100", 800)
    expect download(ops, "100", "2026-10") is none
    expect ops.get("/runs/{b}/bytes").body == misfiled
  })
}

test "a move needs staff, a known run and a month, or it changes nothing" with scenarios {
  as_admin(ops => {
    id = upload(ops, misfiled)
    index(ops, id, plain_layout)
    shown = ops.get("/runs/{id}").body
    sound = `{"month":"2026-11"}`
    refusals = [
      (add_agent(ops, "otieno", "100"), id, sound, 403),
      (anonymous(), id, sound, 401),
      (ops, "unknown", sound, 404),
      (ops, "unknown", `{}`, 400),
      (ops, id, `{}`, 400),
      (ops, id, `{"month":"2026-13"}`, 400),
      (ops, id, `{"month":"11/2026"}`, 400),
      (ops, id, `{"month":null}`, 400),
      (ops, id, `{"month":202611}`, 400),
      (ops, id, "", 400),
    ]

    for (client, run, body, status) in refusals {
      expect client.put("/runs/{run}/month", body).status() == status
      expect ops.get("/runs/{id}").body == shown
    }
  })
}

test "a moved run's periods are judged by its new month, without its being described again"
    with scenarios {
  as_admin(ops => {
    pages = [
      dated_page("100", 1, 1, november),
      dated_page("200", 1, 1, december),
      dated_page("300", 1, 2, november),
      dated_page("300", 2, 2, "##/11/2026"),
      dated_page("400", 1, 1, "31/10/2026"),
    ]

    id = upload(ops, pages.join(""))
    index(ops, id, dated_layout())
    shown = ops.get("/runs/{id}")
    expect move(ops, id, "2026-12").body == shown.body

    since = checkpoint()
    moved = move(ops, id, "2026-11")
    expect standing(moved) == "2026-11 1 indexing"
    expect moved.json_at("layout") == shown.json_at("layout")
    wait_until_indexed(ops, id)
    expect stretches_of(ops, id) == [
      "0..46 statement 100",
      "46..92 wrong_period 200",
      "92..184 no_period 300",
      "184..230 wrong_period 400",
    ]

    expect becomes_true(1m, () => since.was_logged("swept scan"))
    expect items_of(ops, "/runs/{id}/changes?effect=added") == ["100 false null added"]
    publish(ops, id)
    expect download(ops, "100", "2026-11") == pages[0]
    expect download(ops, "200", "2026-11") is none and download(ops, "200") is none
  })
}

const two_deposits = deposit("100", 500) + deposit("101", 500)

// Returns all that's in the runs' folder, by name.
fn stored_files() -> Map<Text, Text> {
  var found = Map<Text, Text>()
  main_host().edit_disk(disk => {
    for path, contents in disk.files {
      if path.strip_prefix("data/runs/") is some(name) { found[name] = contents.utf8_lossy() }
    }
  })

  found
}

fn upload_again(ops: TestClient, file: Str) -> scenarios.Reply {
  ops.post("/months/2026-12/runs", file, :text)
}

test "uploading the original again mends a file that was cut short, removed or altered"
    with scenarios {
  as_admin(ops => {
    otieno = add_agent(ops, "otieno", "101")
    id = publish_file(ops, two_deposits, layout: plain_layout)
    shown = ops.get("/runs/{id}").body
    damages: List<Text?> = [copy two_deposits[..50], none, two_deposits.replace("500", "900")]
    set_stored(id, each(damages))

    again = upload_again(ops, two_deposits)
    expect again.status() == 200 and again.body == shown
    for _ in 0..2 {
      expect download(otieno, "101") == deposit("101", 500)
      expect stored_files().size == 1 and count_files_containing("DEPOSIT") == 1
      power_loss()
      start([])
    }
  })
}

test "indexing that was stuck on a lost file goes on once it's uploaded again, however much later"
    with scenarios {
  as_admin(ops => {
    id = upload(ops, two_deposits)
    set_stored(id, none)
    expect ops.put("/runs/{id}/layout", plain_layout).status() == 202

    // By these times its job is tried seldom, has been given up, and has been thrown away.
    wait(each(1s, 2h, 100h, 1_000h))
    later = log_in(admin)
    stuck = later.get("/runs/{id}")
    expect stuck.text_at("stage") == "indexing"

    again = upload_again(later, two_deposits)
    expect again.status() == 200 and again.body == stuck.body
    wait(1m)
    run = later.get("/runs/{id}")
    expect run.text_at("stage") == "indexed" and run.int_at("summary.statements.count") == 2
  })
}

test "stuck indexing goes on even if its first new tries come before the file is restored"
    with scenarios {
  as_admin(ops => {
    id = upload(ops, two_deposits)
    set_stored(id, two_deposits.first_bytes(50))
    expect ops.put("/runs/{id}/layout", plain_layout).status() == 202
    wait(2h)
    fault = "slow(Disk.sync_yielding, {each(1..=6)}, 15s)"
    expect simulate(replay: fault, () => upload_again(ops, two_deposits)).status() == 200
    expect becomes_true(1m, () => ops.get("/runs/{id}").text_at("stage") == "indexed")
  })
}

test "an earlier run's bytes make a new run, and its file is restored by hand" with scenarios {
  as_admin(ops => {
    earlier = publish_file(ops, two_deposits, layout: plain_layout)
    _ = publish_file(ops, deposit("100", 600), layout: plain_layout)
    set_stored(earlier, none)
    expect upload(ops, two_deposits) != earlier
    expect ops.get("/accounts/101/statements/2026-12").status() == 500

    set_stored(earlier, two_deposits)
    expect download(ops, "101") == deposit("101", 500)
    expect download(ops, "100") == deposit("100", 600)
  })
}

type Harm = cut_short | lengthened | altered | removed
type Action = upload_same | upload_other | publish | delete
type FileSteps = List<(Harm?, Action)> where it.size <= 8

fn Harm.done_to(self, file: Str) -> Text? {
  match self {
    :cut_short => copy file.first_bytes(50)
    :lengthened => file + garbled
    :altered => file.replace("DEPOSIT", "PAYMENT")
    :removed => none
  }
}

data Kept { id: Text, sent: Text, stored: Text? }

// Each step may harm the month's latest run, and then acts on it.
test "an upload's answer means that its run has those bytes, and no other file is touched" (
  steps: FileSteps,
) with scenarios {
  as_admin(ops => {
    var runs: List<Kept> = [Kept { id: upload(ops, misfiled), sent: misfiled, stored: misfiled }]
    for at, (harm, action) in steps {
      var run = runs.pop() else break
      if harm is some(done) {
        run.stored = done.done_to(run.sent)
        set_stored(run.id, run.stored)
      }

      match action {
        :upload_same => {
          reply = upload_again(ops, run.sent)
          expect reply.status() == 200 and reply.text_at("id") == run.id
          runs.push(Kept { ..run, stored: run.sent })
        }
        :upload_other => {
          sent = two_deposits + deposit("102", at)
          runs += [run, Kept { id: upload(ops, sent), sent, stored: sent }]
        }
        :publish => {
          _ = ops.put("/runs/{run.id}/layout", plain_layout)
          wait(1s)
          _ = try_publish(ops, run.id)
          runs.push(run)
        }
        :delete => if ops.delete("/runs/{run.id}").status() != 204 { runs.push(run) }
      }

      expect stored_files() == Map.of_pairs(runs.filter_map(it => (copy it.id, try it.stored)))
    }
  })
}

test "whatever fails, a damaged file is left as it was or else is wholly mended" with scenarios {
  as_admin(ops => {
    id = publish_file(ops, two_deposits, layout: plain_layout)
    shown = ops.get("/runs/{id}").body
    altered = two_deposits.replace("500", "900")
    set_stored(id, altered)
    reply = simulate(() => upload_again(ops, two_deposits))
    power_loss()
    start([])

    stored = stored_files()
    expect stored.size == 1 and ops.get("/runs").json_at("items") == "[{shown}]"
    if stored.get(id) != two_deposits {
      expect reply.end is not :status(200) and stored.get(id) == altered
    }
  })
}

test "a run that's deleted while it's uploaded again leaves no file behind" with scenarios {
  as_admin(ops => {
    id = upload(ops, `{}`)
    calls = [
      ops.new_request("POST", "/months/2026-12/runs", `{}`),
      ops.new_request("POST", "/months/2026-12/runs", `{}`),
      ops.new_request("DELETE", "/runs/{id}", ""),
    ]

    replies = simulate(only: [], () => tasks.map_index(calls.size, at => calls[at].send()))
    expect replies[2].status() == 204 and replies[..2].all(reply => reply.status() is 200 | 201)
    added = replies.filter(reply => reply.status() == 201)
    expect stored_files() == Map.of(added, reply => (reply.text_at("id"), copy `{}`))
  })
}

test "a file isn't restored after its run's deletion, however long restoring it takes"
    with scenarios {
  as_admin(ops => {
    id = upload(ops, two_deposits)
    fault = "slow(Disk.sync_yielding, {each(1..=6)}, 10s)"
    statuses = simulate(replay: fault, () => tasks.map_index(2, at => {
      if at == 0 { return upload_again(ops, two_deposits).status() }
      wait(5s)
      ops.delete("/runs/{id}").status()
    }))

    expect statuses[1] == 204 and stored_files().size == if statuses[0] == 200 { 0 } else { 1 }
  })
}

const full_layout = `{"account":{"line":2,"column":11,"width":32},`
  + `"counter":{"line":1,"column":20,"label":"PAGE","width":20},`
  + `"total_label":"OF","end_text":"CLOSING","banner_texts":["*** JOB","*** END"],`
  + `"columns":"characters","period":{"line":3,"column":2,"label":"PERIOD:","width":12},`
  + `"period_format":"MM/YYYY"}`

// One customer is a head agent and their outlet.
fn set_up_customer(name: Str) -> Customer {
  ops = log_in(admin)
  (head, outlet) = ("{name}-100", "{name}-101")
  change = json.object().put("old_password", password_of(name)).put("password", password_of(name))
  expect add_agent(ops, name, head).put("/me/password", change.finish()).status() == 200
  people = [log_in(name), add_agent(ops, "{name}-outlet", outlet, head)]
  _ = publish_file(ops, statement(head, 1) + statement(outlet, 2) + garbled)
  rerun = upload(ops, page(outlet, 1, 2), "2027-01")
  expect move(ops, rerun, "2026-12").status() == 200
  for format in ["YYYY-MM", "MM/YYYY", "DD/MM/YYYY", "DD-MON-YYYY"] {
    index(ops, rerun, full_layout.replace("MM/YYYY", format))
  }

  expect ops.get("/months/2026-12/missing?with={rerun}").status() == 200

  spare = log_in(name)
  Customer {
    people,
    staff: [ops],
    staff_only: ["/people/*", "/months/*", "/runs/*", "GET /accounts", "PUT /accounts/:account"],
    leavers: [(spare, spare.new_request("POST", "/logout", ""))],
  }
}

test "each route keeps agents apart" with scenarios {
  set_time_limit(5m)
  access_test.run(with_server, set_up_customer)
}

test "no sequence of requests breaks a rule" (seed: request_search.Seed) with scenarios {
  request_search.run(with_server, seed, set_up_customer)
}

test "nobody else can tell that an agent has a statement" with scenarios {
  two_worlds.run(with_server, worlds => {
    ops = log_in(admin)
    (wanjiku, kamau) = (add_agent(ops, "wanjiku", "100"), add_agent(ops, "kamau", "200"))
    id = upload(ops, statement("100", 1))
    index(ops, id)
    holder = ops.get("/accounts/100").text_at("holder")
    outsiders = [kamau, anonymous()]
    _ = worlds.secretly(owner: wanjiku, outsiders: outsiders, () => try_publish(ops, id))
    for outsider in outsiders {
      _ = outsider.post("/runs/{id}/withdraw", "")
      _ = outsider.delete("/runs/{id}")
      for action in ["disable", "enable"] { _ = outsider.post("/people/{holder}/{action}", "") }
    }

    worlds.also_get(["/accounts/100/statements/2026-12"])
  })
}

type Outcome = absent | statement | unfinished | repeated_account | wrong_period | no_period
data Printed { outcomes: [Outcome; 4], is_published: Bool }
type PrintedRuns = List<Printed> where it.size <= 4

// Each page says which run it's from.
fn print_for(account: Int, outcome: Outcome, run: Int) -> Text {
  period = match outcome {
    :absent => return ""
    :wrong_period | :repeated_account => november
    :no_period => "#"
    :statement | :unfinished => december
  }

  text = dated_page("{account}", 1, if outcome is :unfinished { 2 } else { 1 }, "{period} {run}")
  if outcome is :repeated_account { text + garbled + page("{account}", 1, 2) } else { text }
}

// The model goes by what was printed. Accounts 1 to 4 are listed, and 0 to 3 may be printed.
data Model { runs: List<Printed>, ids: List<Text> }

fn Model.latest(self, account: Int, is_wanted: fn(Outcome) -> Bool) -> Int? {
  @runs.find_last_where(
    run => run.is_published and is_wanted(run.outcomes.get(account) else :absent)
  )
}

fn Model.serving(self, account: Int) -> Int? { @latest(account, it => it is :statement) }

fn Model.missing(self) -> List<Text> {
  [1, 2, 3, 4].filter(account => @serving(account) is none).map(account => {
    at = @latest(account, it => it is not :absent) else return "{account} null absent"
    "{account} {@ids[at]} {@runs[at].outcomes[account].name}"
  })
}

fn Model.after(self, at: Int, is_published: Bool) -> Model {
  var changed = copy self
  changed.runs[at].is_published = is_published
  changed
}

// An effect is told by whose statement is served with the run and without it.
fn Model.changes(self, at: Int) -> List<Text> {
  outcomes = @runs[at].outcomes
  [0, 1, 2, 3].filter(account => outcomes[account] is not :absent).map(account => {
    other = @after(at, false).serving(account)
    effect = match (other, @after(at, true).serving(account) == at) {
      (none, true) => "added"
      (some(_), true) => "replaced"
      (some(_), false) => if outcomes[account] is :statement { "superseded" } else { "kept" }
      (none, false) => "held_back"
    }

    "{account} {account > 0} {other.map(it => copy @ids[it]) else "null"} {effect}"
  })
}

test "what staff are shown is what happens, as each run is published or withdrawn" (
  runs: PrintedRuns,
) with scenarios {
  as_admin(ops => {
    for account in 1..=4 { assign(ops, "{account}") }
    _ = publish_file(ops, statement("1", 1) + page("2", 1, 2), "2027-01")

    var model = Model { runs, ids: [] }
    for at, run in runs {
      file = List.filled_by(4, account => print_for(account, run.outcomes[account], at)).join("")
      id = upload(ops, banner.replace("4411", "{at}") + file)
      index(ops, id, dated_layout())
      if run.is_published { publish(ops, id) }
      model.ids.push(id)
    }

    for at, run in runs {
      id = model.ids[at]
      changes = model.changes(at)
      expect items_of(ops, "/runs/{id}/changes") == changes
      counts = ops.get("/runs/{id}/changes/counts")
      for effect in ["added", "replaced", "superseded", "kept", "held_back"] {
        expect counts.int_at(effect) == changes.count(it => it.ends_with(effect))
      }

      expect items_of(ops, "/months/2026-12/missing?with={id}") == model.after(at, true).missing()

      if run.is_published { withdraw(ops, id) } else { publish(ops, id) }
      model = model.after(at, not run.is_published)
      expect items_of(ops, "/runs/{id}/changes") == changes
      expect items_of(ops, "/months/2026-12/missing") == model.missing()
      for account in 0..=4 {
        expect download(ops, "{account}")
          == model.serving(account).map(it => print_for(account, :statement, it))
      }
    }
  })
}

test "while a run is described again or deleted, staff see all of its changes or none"
    with scenarios {
  as_admin(ops => {
    (_, rerun) = run_and_rerun(ops)
    paths = [
      "/runs/{rerun}/changes",
      "/runs/{rerun}/changes/counts",
      "/months/2026-12/missing?with={rerun}",
    ]
    shown = paths.map(path => ops.get(path).body)
    calls = paths.map(path => ops.new_request("GET", path, "")) + [
      ops.new_request("PUT", "/runs/{rerun}/layout", dated_layout()),
      ops.new_request("DELETE", "/runs/{rerun}", ""),
    ]

    replies = simulate(only: [], () => tasks.map_index(calls.size, at => calls[at].send()))
    for at, whole in shown {
      expect replies[at].body == whole or replies[at].status() is 404 | 409
    }
  })
}

test "a run that's moved partway through its indexing is still indexed, by its new month"
    with scenarios {
  as_admin(ops => {
    accounts = 4_100  // They take three windows.
    id = upload(ops, List.filled_by(accounts, at => dated_page("{at}", 1, 1, november)).join(""))

    // The move arrives while the second window is being read, by the old month.
    layout = each(dated_layout(), "{layout_json}")
    simulate(replay: "slow(Fs.prefetch, 2, 10s)", () => {
      expect ops.put("/runs/{id}/layout", layout).status() == 202
      wait(5s)
      expect ops.get("/runs/{id}").text_at("stage") == "indexing"
      expect not stretches_of(ops, id).is_empty()
      expect standing(move(ops, id, "2026-11")) == "2026-11 1 indexing"
      wait(10s)
    })

    wait_until_indexed(ops, id)
    run = ops.get("/runs/{id}")
    expect standing(run) == "2026-11 1 indexed"
    expect run.int_at("summary.statements.count") == accounts
  })
}

test "whatever fails, a run is moved once and its indexing finishes" with scenarios {
  as_admin(ops => {
    _ = upload(ops, banner, "2026-11")
    id = upload(ops, dated_page("100", 1, 1, november) + dated_page("200", 1, 1, december))
    index(ops, id, dated_layout())
    first = simulate(() => {
      reply = move(ops, id, "2026-11")
      wait(1s)
      reply
    })

    if first.end is not :status(200) { expect move(ops, id, "2026-11").status() == 200 }
    wait_until_indexed(ops, id)
    expect standing(ops.get("/runs/{id}")) == "2026-11 2 indexed"
    expect stretches_of(ops, id) == ["0..46 statement 100", "46..92 wrong_period 200"]
  })
}

test "while staff move, publish and upload at once, each run gets a number of its own"
    with scenarios {
  as_admin(ops => {
    own = dated_page("100", 1, 1, december)
    (id, other) = (upload(ops, own), upload(ops, banner))
    index(ops, id, dated_layout())
    to_november = `{"month":"2026-11"}`
    calls = [
      ops.new_request("POST", "/runs/{id}/publish", ""),
      ops.new_request("PUT", "/runs/{id}/month", to_november),
      ops.new_request("PUT", "/runs/{other}/month", to_november),
      ops.new_request("PUT", "/runs/{other}/month", to_november),
      ops.new_request("POST", "/months/2026-11/runs", `{}`),
    ]

    replies = simulate(only: [], () => tasks.map_index(calls.size, at => calls[at].send()))
    is_moved = replies[1].status() == 200
    if not is_moved {
      expect replies[0].status() == 200 and replies[1].status() == 409
    }

    expect replies[2].body == replies[3].body
    arrivals = [1, 2, 4].filter(at => at != 1 or is_moved)
    expect arrivals.map(at => replies[at].int_at("number")).sorted()
      == List.filled_by(arrivals.size, at => at + 1)

    wait(1m)
    expect download(ops, "100", "2026-11") is none
    expect download(ops, "100") == if is_moved { none } else { some(own) }
  })
}

table Calendar | month: Str | last_day: Str {
  oct          | "2026-10"  | "31/10/2026"
  nov          | "2026-11"  | "30/11/2026"
  dec          | "2026-12"  | "31/12/2026"
}

// A file has a page for account 0 and one for its outlet 1, each with a period of its own.
data Filed { under: Calendar, periods: [Calendar; 2], is_dated: Bool, is_published: Bool }
type RunAt = Int where 0 <= it < 3
type Step = move(RunAt, Calendar) | publish_or_withdraw(RunAt)
type Steps = List<Step> where it.size <= 8

fn Filed.page(self, account: Int, run: Int) -> Text {
  dated_page("{account}", 1, 1, "{@periods[account].last_day} {run}")
}

fn Filed.serves(self, account: Int, when: Calendar) -> Bool {
  @is_published and @under == when and (not @is_dated or @periods[account] == when)
}

// Returns all that account 0's holder can get of any month.
fn seen_by(head: TestClient) -> List<Text> {
  var paths: List<Text> = ["statements"]
  for when in Calendar.all {
    paths += ["statements/{when.month}", "outlets/{when.month}", "outlets/{when.month}/joined"]
  }

  paths.map(path => head.get("/accounts/0/{path}").body)
}

test "no move changes what an agent sees, and a moved run is served as a fresh upload would be" (
  files: [Filed; 3],
  steps: Steps,
) with scenarios {
  as_admin(ops => {
    wanjiku = add_agent(ops, "wanjiku", "0")
    assign(ops, "1", head: "0")
    var ids = List<Text>(), runs = files, arrivals: List<Int> = [0, 1, 2]
    for at, run in runs {
      id = upload(ops, run.page(0, at) + run.page(1, at), run.under.month)
      index(ops, id, if run.is_dated { dated_layout() } else { layout_json })
      if run.is_published { publish(ops, id) }
      ids.push(id)
    }

    for step in steps {
      match step {
        :move(at, to) => {
          is_moved = not runs[at].is_published and runs[at].under != to
          untouched = ids.filter(id => id != ids[at] or not is_moved)
          (seen, shown) = (seen_by(wanjiku), untouched.map(id => ops.get("/runs/{id}").body))
          expect move(ops, ids[at], to.month).status()
            == if runs[at].is_published { 409 } else { 200 }
          if is_moved {
            wait_until_indexed(ops, ids[at])
            runs[at].under = to
            arrivals = arrivals.filter(it => it != at) + [at]
          }

          expect seen_by(wanjiku) == seen
          expect untouched.map(id => ops.get("/runs/{id}").body) == shown
        }
        :publish_or_withdraw(at) => {
          if runs[at].is_published { withdraw(ops, ids[at]) } else { publish(ops, ids[at]) }
          runs[at].is_published = not runs[at].is_published
        }
      }

      for when in Calendar.all {
        for account in 0..2 {
          latest = arrivals.last_where(at => runs[at].serves(account, when))
          expect download(wanjiku, "{account}", when.month)
            == latest.map(at => runs[at].page(account, at))
        }
      }
    }
  })
}
