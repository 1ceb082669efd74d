// Taking a file in, and keeping it.
import server/scenarios { count_files_containing, kill, main_host, power_loss, start, wait }
import ../printer { garbled, layout_json, statement }
import ./steps { add_agent, as_admin, download, index, publish, upload, wait_until_indexed }

with scenarios

test "an upload is kept byte for byte, and only staff can read it" {
  as_admin(ops => {
    file = List.filled_by(256, byte => u8(byte))
    id = upload(ops, file)
    power_loss()
    start([])
    expect ops.get("/runs/{id}/bytes").bytes() == file
    expect ops.get("/runs/{id}/bytes?start=65&end=68").body == "ABC"
    expect ops.get("/runs/{id}/bytes?end=257").status() == 400
    expect ops.get("/runs/{id}/bytes?start=2&end=1").status() == 400
    expect add_agent(ops, "otieno", "100").get("/runs/{id}/bytes").status() == 403
  })
}

test "runs are numbered within their month, and an empty or repeated upload adds none" {
  as_admin(ops => {
    ids = [upload(ops, "x"), upload(ops, "x", "2026-11"), upload(ops, "y")]
    expect ids.map(id => ops.get("/runs/{id}").int_at("number")) == [1, 1, 2]
    expect ops.post("/months/2026-12/runs", "y", :text).text_at("id") == ids[2]
    expect ops.post("/months/2026-12/runs", "", :text).contains("empty_file")
    expect ops.post("/months/2026-13/runs", "x", :text).status() == 404
    expect ops.get("/runs").int_at("items.size") == 3
  })
}

test "whatever fails, an upload is saved once and its indexing finishes" {
  as_admin(ops => {
    file = statement("100", 2) + garbled
    sender = ops.with_header("idempotency-key", "december")
    first = simulate(() => {
      reply = sender.post("/months/2026-12/runs", file, :text)
      if reply.end is :status(201) {
        _ = ops.put("/runs/{reply.text_at("id")}/layout", layout_json)
      }

      wait(1s)
      reply
    })

    id = sender.post("/months/2026-12/runs", file, :text).text_at("id")
    if first.end is :status(201) { expect first.text_at("id") == id }
    expect ops.get("/runs").int_at("items.size") == 1

    if ops.get("/runs/{id}").text_at("stage") == "uploaded" { index(ops, id) }
    wait_until_indexed(ops, id)
    expect ops.get("/runs/{id}/stretches").int_at("items.size") == 2
    publish(ops, id)
    expect download(ops, "100") == statement("100", 2)

    // By the next start, no failed or repeated upload has left a copy behind.
    kill()
    start([])
    expect ops.get("/runs/{id}/bytes").body == file
    expect count_files_containing("AGENT NO: 100") == 1
  })
}

test "an upload that couldn't clean up after itself is erased at the next start" {
  as_admin(ops => {
    faults = "cancel(Disk.publish, 1), error(Disk.unlink, 1, failed(other))"
    _ = simulate(replay: faults, () => ops.post("/months/2026-12/runs", statement("100", 1), :text))
    expect count_files_containing("AGENT NO") == 1
    kill()
    start([])
    expect ops.get("/runs").int_at("items.size") == 0
    expect count_files_containing("AGENT NO") == 0
  })
}

test "on a full disk an upload is refused, and staff can still delete a run" {
  as_admin(ops => {
    id = upload(ops, statement("100", 1))
    main_host().edit_disk(disk => { disk.free_bytes = 0 })
    expect ops.post("/months/2026-12/runs", statement("200", 1), :text).status() == 507
    wait(1s)
    expect ops.delete("/runs/{id}").status() == 204
    expect count_files_containing("AGENT NO") == 0
  })
}
