// These tests try every route of the real server, on a simulated network, disk and clock. Those
// about one subject are in scenes/.
import json
import server/access_test { Customer }
import server/request_search
import server/scenarios { anonymous }
import server/two_worlds
import ./printer { garbled, page, statement }
import ./scenes/steps {
  add_agent, admin, index, log_in, move, password_of, publish_file, try_publish, upload,
  with_server,
}

const full_layout = `{"account":{"line":2,"column":11,"width":32},`
  + `"counter":{"line":1,"column":20,"label":"PAGE","width":20},`
  + `"total_label":"OF","end_text":"CLOSING","banner_texts":["*** JOB","*** END"],`
  + `"columns":"characters","period":{"line":3,"column":2,"label":"PERIOD:","width":12},`
  + `"period_format":"MM/YYYY"}`

// One customer is a head agent and their outlet.
fn set_up_customer(name: Str) -> Customer {
  ops = log_in(admin)
  (head, outlet) = ("{name}-100", "{name}-101")
  change = json.object().put("old_password", password_of(name)).put("password", password_of(name))
  expect add_agent(ops, name, head).put("/me/password", change.finish()).status() == 200
  people = [log_in(name), add_agent(ops, "{name}-outlet", outlet, head)]
  _ = publish_file(ops, statement(head, 1) + statement(outlet, 2) + garbled)
  rerun = upload(ops, page(outlet, 1, 2), "2027-01")
  expect move(ops, rerun, "2026-12").status() == 200
  for format in ["YYYY-MM", "MM/YYYY", "DD/MM/YYYY", "DD-MON-YYYY"] {
    index(ops, rerun, full_layout.replace("MM/YYYY", format))
  }

  expect ops.get("/months/2026-12/missing?with={rerun}").status() == 200

  spare = log_in(name)
  Customer {
    people,
    staff: [ops],
    staff_only: ["/people/*", "/months/*", "/runs/*", "GET /accounts", "PUT /accounts/:account"],
    leavers: [(spare, spare.new_request("POST", "/logout", ""))],
  }
}

test "each route keeps agents apart" with scenarios {
  set_time_limit(5m)
  access_test.run(with_server, set_up_customer)
}

test "no sequence of requests breaks a rule" (seed: request_search.Seed) with scenarios {
  request_search.run(with_server, seed, set_up_customer)
}

test "nobody else can tell that an agent has a statement" with scenarios {
  two_worlds.run(with_server, worlds => {
    ops = log_in(admin)
    (wanjiku, kamau) = (add_agent(ops, "wanjiku", "100"), add_agent(ops, "kamau", "200"))
    id = upload(ops, statement("100", 1))
    index(ops, id)
    holder = ops.get("/accounts/100").text_at("holder")
    outsiders = [kamau, anonymous()]
    _ = worlds.secretly(owner: wanjiku, outsiders: outsiders, () => try_publish(ops, id))
    for outsider in outsiders {
      _ = outsider.post("/runs/{id}/withdraw", "")
      _ = outsider.delete("/runs/{id}")
      for action in ["disable", "enable"] { _ = outsider.post("/people/{holder}/{action}", "") }
    }

    worlds.also_get(["/accounts/100/statements/2026-12"])
  })
}
