// The directory of accounts, and whom it lets see what.
import json
import tasks
import server/scenarios { TestClient, anonymous }
import ../printer { deposit, plain_layout, statement }
import ./steps { add_agent, as_admin, assign, download, publish_file }

with scenarios

fn accounts_of(agent: TestClient) -> List<Text> {
  listed = json.parse(agent.get("/me/accounts").body)
  listed.at("items").items().map(it => it.at("account").text())
}

test "staff list an account, and then its outlet" {
  as_admin(ops => {
    expect anonymous().put("/accounts/100", `{}`).status() == 401
    expect ops.put("/accounts/101", `{"head":"100"}`).contains("unknown_head")
    expect ops.put("/accounts/100", `{"holder":"nobody"}`).contains("unknown_holder")
    expect ops.put("/accounts/100", `{}`).status() == 200
    expect ops.put("/accounts/100", `{"head":"100"}`).contains("own_head")
    expect ops.put("/accounts/101", `{"head":"100"}`).text_at("head") == "100"
    expect ops.put("/accounts/no_digits", `{}`).status() == 404
  })
}

test "an agent sees their account and its outlets, but not their head or an outlet's outlets" {
  as_admin(ops => {
    wanjiku = add_agent(ops, "wanjiku", "100")
    otieno = add_agent(ops, "otieno", "101", head: "100")
    assign(ops, "102", head: "101")
    assign(ops, "103", head: "100")
    accounts = ["100", "101", "102", "103"]
    expect accounts.map(it => wanjiku.get("/accounts/{it}").status()) == [200, 200, 404, 200]
    expect accounts.map(it => otieno.get("/accounts/{it}").status()) == [404, 200, 200, 404]

    own = otieno.get("/me/accounts")
    expect own.int_at("items.size") == 1 and own.text_at("items.0.account") == "101"
    expect otieno.get("/accounts").status() == 403
    expect otieno.put("/accounts/100", `{"head":"101"}`).status() == 403

    next = ops.get("/accounts?limit=3").text_at("next")
    expect ops.get("/accounts?from={next}").text_at("items.0.account") == "103"
  })
}

test "every month of an account goes with it to its new holder, or to nobody" {
  as_admin(ops => {
    otieno = add_agent(ops, "otieno", "100")
    assign(ops, "200", ops.get("/accounts/100").text_at("holder"))
    expect accounts_of(otieno) == ["100", "200"]
    months = [("2026-11", deposit("100", 400)), ("2026-12", deposit("100", 500))]
    for (month, file) in months { _ = publish_file(ops, file, month, plain_layout) }

    kamau = add_agent(ops, "kamau", "100")
    expect accounts_of(otieno) == ["200"] and accounts_of(kamau) == ["100"]
    for (month, file) in months {
      expect download(otieno, "100", month) is none and download(kamau, "100", month) == file
    }

    expect ops.put("/accounts/100", `{}`).status() == 200
    for (month, _) in months { expect download(kamau, "100", month) is none }
  })
}

test "an account can't be put under its own outlet, however far down that is" {
  as_admin(ops => {
    wanjiku = add_agent(ops, "wanjiku", "100")
    otieno = add_agent(ops, "otieno", "101", head: "100")
    kamau = add_agent(ops, "kamau", "102", head: "101")
    _ = publish_file(ops, statement("100", 1) + statement("101", 1) + statement("102", 1))
    listed = ops.get("/accounts").body
    for (head, code) in [("101", "head_loop"), ("102", "head_loop"), ("100", "own_head")] {
      refused = ops.put("/accounts/100", json.object().put("head", head).finish())
      expect refused.status() == 400 and refused.text_at("error") == code
      expect ops.get("/accounts").body == listed
      expect download(wanjiku, "100") == statement("100", 1)
      expect download(otieno, "100") is none and download(kamau, "100") is none
    }

    assign(ops, "102", head: "100")
    assign(ops, "101")
    assign(ops, "100", head: "101")
  })
}

test "of two calls at once that would close a loop of heads, one is refused" {
  as_admin(ops => {
    for account in ["200", "201"] { assign(ops, account) }
    calls = [
      ops.new_request("PUT", "/accounts/200", `{"head":"201"}`),
      ops.new_request("PUT", "/accounts/201", `{"head":"200"}`),
    ]

    replies = simulate(only: [], () => tasks.map_index(calls.size, at => calls[at].send()))
    expect replies.map(reply => reply.status()).sorted() == [200, 400]
    expect replies.any(reply => reply.contains("head_loop"))
  })
}
