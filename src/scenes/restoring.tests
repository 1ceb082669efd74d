// Mending a damaged file by uploading the original again.
import tasks
import server/scenarios {
  Reply, TestClient, becomes_true, count_files_containing, main_host, power_loss, start, wait,
}
import ../printer { deposit, garbled, plain_layout }
import ./steps {
  add_agent, admin, as_admin, download, log_in, publish, publish_file, set_stored, try_publish,
  upload,
}

with scenarios

const two_deposits = deposit("100", 500) + deposit("101", 500)

// Returns all that's in the runs' folder, by name.
fn stored_files() -> Map<Text, Text> {
  var found = Map<Text, Text>()
  main_host().edit_disk(disk => {
    for path, contents in disk.files {
      if path.strip_prefix("data/runs/") is some(name) { found[name] = contents.utf8_lossy() }
    }
  })

  found
}

fn upload_again(ops: TestClient, file: Str) -> Reply {
  ops.post("/months/2026-12/runs", file, :text)
}

test "uploading the original again mends a file that was cut short, removed or altered" {
  as_admin(ops => {
    otieno = add_agent(ops, "otieno", "101")
    id = publish_file(ops, two_deposits, layout: plain_layout)
    shown = ops.get("/runs/{id}").body
    damages: List<Text?> = [copy two_deposits[..50], none, two_deposits.replace("500", "900")]
    set_stored(id, each(damages))

    again = upload_again(ops, two_deposits)
    expect again.status() == 200 and again.body == shown
    for _ in 0..2 {
      expect download(otieno, "101") == deposit("101", 500)
      expect stored_files().size == 1 and count_files_containing("DEPOSIT") == 1
      power_loss()
      start([])
    }
  })
}

test "indexing that was stuck on a lost file goes on once it's uploaded again, however much later" {
  as_admin(ops => {
    id = upload(ops, two_deposits)
    set_stored(id, none)
    expect ops.put("/runs/{id}/layout", plain_layout).status() == 202

    // By these times its job is tried seldom, has been given up, and has been thrown away.
    wait(each(1s, 2h, 100h, 1_000h))
    later = log_in(admin)
    stuck = later.get("/runs/{id}")
    expect stuck.text_at("stage") == "indexing"

    again = upload_again(later, two_deposits)
    expect again.status() == 200 and again.body == stuck.body
    wait(1m)
    run = later.get("/runs/{id}")
    expect run.text_at("stage") == "indexed" and run.int_at("summary.statements.count") == 2
  })
}

test "stuck indexing goes on even if its first new tries come before the file is restored" {
  as_admin(ops => {
    id = upload(ops, two_deposits)
    set_stored(id, two_deposits.first_bytes(50))
    expect ops.put("/runs/{id}/layout", plain_layout).status() == 202
    wait(2h)
    fault = "slow(Disk.sync_yielding, {each(1..=6)}, 15s)"
    expect simulate(replay: fault, () => upload_again(ops, two_deposits)).status() == 200
    expect becomes_true(1m, () => ops.get("/runs/{id}").text_at("stage") == "indexed")
  })
}

test "an earlier run's bytes make a new run, and its file is restored by hand" {
  as_admin(ops => {
    earlier = publish_file(ops, two_deposits, layout: plain_layout)
    _ = publish_file(ops, deposit("100", 600), layout: plain_layout)
    set_stored(earlier, none)
    expect upload(ops, two_deposits) != earlier
    expect ops.get("/accounts/101/statements/2026-12").status() == 500

    set_stored(earlier, two_deposits)
    expect download(ops, "101") == deposit("101", 500)
    expect download(ops, "100") == deposit("100", 600)
  })
}

test "whatever fails, a damaged file is left as it was or else is wholly mended" {
  as_admin(ops => {
    id = publish_file(ops, two_deposits, layout: plain_layout)
    shown = ops.get("/runs/{id}").body
    altered = two_deposits.replace("500", "900")
    set_stored(id, altered)
    reply = simulate(() => upload_again(ops, two_deposits))
    power_loss()
    start([])

    stored = stored_files()
    expect stored.size == 1 and ops.get("/runs").json_at("items") == "[{shown}]"
    if stored.get(id) != two_deposits {
      expect reply.end is not :status(200) and stored.get(id) == altered
    }
  })
}

test "a run that's deleted while it's uploaded again leaves no file behind" {
  as_admin(ops => {
    id = upload(ops, `{}`)
    calls = [
      ops.new_request("POST", "/months/2026-12/runs", `{}`),
      ops.new_request("POST", "/months/2026-12/runs", `{}`),
      ops.new_request("DELETE", "/runs/{id}", ""),
    ]

    replies = simulate(only: [], () => tasks.map_index(calls.size, at => calls[at].send()))
    expect replies[2].status() == 204 and replies[..2].all(reply => reply.status() is 200 | 201)
    added = replies.filter(reply => reply.status() == 201)
    expect stored_files() == Map.of(added, reply => (reply.text_at("id"), copy `{}`))
  })
}

test "a file isn't restored after its run's deletion, however long restoring it takes" {
  as_admin(ops => {
    id = upload(ops, two_deposits)
    fault = "slow(Disk.sync_yielding, {each(1..=6)}, 10s)"
    statuses = simulate(replay: fault, () => tasks.map_index(2, at => {
      if at == 0 { return upload_again(ops, two_deposits).status() }
      wait(5s)
      ops.delete("/runs/{id}").status()
    }))

    expect statuses[1] == 204 and stored_files().size == if statuses[0] == 200 { 0 } else { 1 }
  })
}

type Harm = cut_short | lengthened | altered | removed
type Action = upload_same | upload_other | publish | delete
type FileSteps = List<(Harm?, Action)> where it.size <= 8

fn Harm.done_to(self, file: Str) -> Text? {
  match self {
    :cut_short => copy file.first_bytes(50)
    :lengthened => file + garbled
    :altered => file.replace("DEPOSIT", "PAYMENT")
    :removed => none
  }
}

data Kept { id: Text, sent: Text, stored: Text? }

// Each step may harm the month's latest run, and then acts on it.
test "an upload's answer means that its run has those bytes, and no other file is touched" (
  steps: FileSteps,
) {
  as_admin(ops => {
    first = Kept { id: upload(ops, two_deposits), sent: two_deposits, stored: two_deposits }
    var runs: List<Kept> = [first]
    for at, (harm, action) in steps {
      var run = runs.pop() else break
      if harm is some(done) {
        run.stored = done.done_to(run.sent)
        set_stored(run.id, run.stored)
      }

      match action {
        :upload_same => {
          reply = upload_again(ops, run.sent)
          expect reply.status() == 200 and reply.text_at("id") == run.id
          runs.push(Kept { ..run, stored: run.sent })
        }
        :upload_other => {
          sent = two_deposits + deposit("102", at)
          runs += [run, Kept { id: upload(ops, sent), sent, stored: sent }]
        }
        :publish => {
          _ = ops.put("/runs/{run.id}/layout", plain_layout)
          wait(1s)
          _ = try_publish(ops, run.id)
          runs.push(run)
        }
        :delete => if ops.delete("/runs/{run.id}").status() != 204 { runs.push(run) }
      }

      expect stored_files() == Map.of_pairs(runs.filter_map(it => (copy it.id, try it.stored)))
    }
  })
}
