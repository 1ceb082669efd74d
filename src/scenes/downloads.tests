// What agents and head agents are sent.
import server/scenarios { anonymous }
import ../printer { banner, blank, deposit, layout_json, page, plain_layout, statement }
import ./steps { add_agent, as_admin, assign, download, publish_file, stretches_of }

with scenarios

test "an agent downloads their own pages, and nobody else's" {
  as_admin(ops => {
    otieno = add_agent(ops, "otieno", "100")
    own = page("100", 1, 2) + blank + banner + page("100", 2, 2)
    _ = publish_file(ops, banner + statement("1000", 1) + own + statement("0100", 3))
    expect download(otieno, "100") == statement("100", 2)
    expect download(otieno, "0100") is none and download(otieno, "1000") is none
    expect download(otieno, "100", "2026-11") is none
    expect download(ops, "0100") == statement("0100", 3)
    expect anonymous().get("/accounts/100/statements/2026-12").status() == 401
  })
}

test "accounts that differ only in case are two, and a download is named for its own" {
  as_admin(ops => {
    otieno = add_agent(ops, "otieno", "KE-1")
    id = publish_file(ops, deposit("KE-1", 500) + deposit("ke-1", 900), layout: plain_layout)
    expect stretches_of(ops, id) == ["0..40 statement KE-1", "40..80 statement ke-1"]

    own = otieno.get("/accounts/KE-1/statements/2026-12")
    expect own.status() == 200 and own.body == deposit("KE-1", 500)
    expect own.header("content-disposition").contains(`filename="KE-1-2026-12.txt"`)
    expect download(otieno, "ke-1") is none
  })
}

test "a head agent gets their outlets' statements joined, each from its own latest run" {
  as_admin(ops => {
    wanjiku = add_agent(ops, "wanjiku", "100")
    for outlet in ["101", "102", "103"] { assign(ops, outlet, head: "100") }
    assign(ops, "104", head: "101")
    expect wanjiku.get("/accounts/100/outlets/2026-12/joined").status() == 404

    printed = ["102", "200", "100", "104", "101"].map(account => statement(account, 2))
    _ = publish_file(ops, printed.join("") + page("103", 1, 2))

    // This rerun has another layout, and no form feed at its end.
    corrected = statement("101", 1, "CLOSING BALANCE")
    layout = layout_json.replace(`"total_label":"OF"`, `"end_text":"CLOSING"`)
    _ = publish_file(ops, corrected.trim_suffix("\u{c}"), layout: layout)

    joined = wanjiku.get("/accounts/100/outlets/2026-12/joined")
    expect joined.body == corrected + statement("102", 2)
    expect joined.header("x-statements") == "2" and joined.header("x-missing-statements") == "1"

    outlets = wanjiku.get("/accounts/100/outlets/2026-12")
    expect outlets.int_at("items.0.statement.run") == 2 and outlets.int_at("items.size") == 3
    expect outlets.json_at("items.2") == `{"account":"103","statement":null}`
    expect wanjiku.get("/accounts/101/outlets/2026-12").status() == 404
    expect wanjiku.get("/accounts/101/outlets/2026-12/joined").status() == 404
  })
}

test "outlets are joined and listed in the order of their accounts, compared as text" {
  as_admin(ops => {
    wanjiku = add_agent(ops, "wanjiku", "H1")
    for outlet in ["90", "100", "1000", "A1"] { assign(ops, outlet, head: "H1") }
    file = deposit("A1", 500) + deposit("90", 500) + deposit("100", 500)
    _ = publish_file(ops, file, layout: plain_layout)

    path = "/accounts/H1/outlets/2026-12"
    joined = wanjiku.get("{path}/joined")
    expect joined.header("content-disposition").contains(`filename="H1-outlets-2026-12.txt"`)
    expect joined.body == deposit("100", 500) + deposit("90", 500) + deposit("A1", 500)
    expect joined.header("x-statements") == "3" and joined.header("x-missing-statements") == "1"

    first = wanjiku.get("{path}?limit=3")
    expect List.filled_by(first.int_at("items.size"), at => first.text_at("items.{at}.account"))
      == ["100", "1000", "90"]
    expect first.json_at("items.1.statement") == "null"

    last = wanjiku.get("{path}?limit=3&from={first.text_at("next")}")
    expect last.int_at("items.size") == 1 and last.text_at("items.0.account") == "A1"
    expect last.json_at("next") == "null"
    expect [0, 1_000, 1_001].map(limit => wanjiku.get("{path}?limit={limit}").status())
      == [400, 200, 400]
  })
}

test "a head agent loses an outlet's pages when it moves to another" {
  as_admin(ops => {
    (wanjiku, kamau) = (add_agent(ops, "wanjiku", "100"), add_agent(ops, "kamau", "200"))
    assign(ops, "101", head: "100")
    _ = publish_file(ops, statement("101", 1))
    expect download(wanjiku, "101") is not none and download(kamau, "101") is none

    assign(ops, "101", head: "200")
    expect download(wanjiku, "101") is none
    expect wanjiku.get("/accounts/100/outlets/2026-12/joined").status() == 404
    expect kamau.get("/accounts/200/outlets/2026-12/joined").body == statement("101", 1)
  })
}
