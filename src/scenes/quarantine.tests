// What's held back when a file was damaged before its upload.
import server/scenarios { start }
import ../printer { banner, deposit, extended, garbled, layout_json, page, plain_page, statement }
import ./steps {
  add_agent, as_admin, download, index, publish_file, set_stored, stretches_of, upload,
}

with scenarios

test "staff see what a file was divided into, and why some of it is quarantined" {
  as_admin(ops => {
    (good, twice) = (statement("100", 2), statement("200", 1))
    id = upload(ops, banner + good + twice + garbled + page("300", 1, 2) + twice)
    expect ops.get("/runs/{id}/stretches").status() == 409
    index(ops, id)

    run = ops.get("/runs/{id}")
    expect run.int_at("summary.statements.count") == 1
    expect run.int_at("summary.statements.bytes") == good.size
    expect run.int_at("summary.separators.bytes") == banner.size
    expect run.int_at("summary.quarantined.count") == 4
    expect ops.get("/runs/{id}/stretches").int_at("items.size") == 6

    doubted = ops.get("/runs/{id}/stretches?kind=quarantined")
    reasons =
      List.filled_by(doubted.int_at("items.size"), at => doubted.text_at("items.{at}.reason"))
    expect reasons == ["repeated_account", "no_header", "unfinished", "repeated_account"]
    expect doubted.text_at("items.2.account") == "300"

    (first, end) = (doubted.int_at("items.1.start"), doubted.int_at("items.1.end"))
    expect ops.get("/runs/{id}/bytes?start={first}&end={end}").body == garbled
  })
}

// 100's page has lost its end, and goes on with what's left of 200's first page.
const run_on = plain_page("100", 1, 1, "DEPOSIT 500\nWITHDRAWAL 900")
const second_of_200 = plain_page("200", 2, 2, "DEPOSIT 70")
const all_of_300 = deposit("300", 1)

test "a statement is held back if the next account's first page is missing" {
  as_admin(ops => {
    id = publish_file(ops, run_on + second_of_200 + all_of_300)
    expect download(ops, "100") is none
    expect stretches_of(ops, id)
      == ["0..54 lost_boundary 100", "54..92 out_of_sequence 200", "92..129 statement 300"]

    spaced = publish_file(ops, run_on + "\u{c}" + second_of_200 + all_of_300)
    expect stretches_of(ops, spaced)[..2] == ["0..54 lost_boundary 100", "54..55 separator"]

    before_totals = publish_file(ops, "PAGE 1 OF 1\nAGENT NO: 100\nDEPOSIT 500\n\u{c}TOTALS\n\u{c}")
    expect stretches_of(ops, before_totals) == ["0..39 statement 100", "39..47 no_header"]
  })
}

test "a rerun that has lost a boundary displaces neither of the statements beside it" {
  as_admin(ops => {
    _ = publish_file(ops, statement("100", 1) + statement("200", 2) + statement("300", 1))
    _ = publish_file(ops, run_on + second_of_200 + all_of_300)
    expect download(ops, "100") == statement("100", 1)
    expect download(ops, "200") == statement("200", 2)
    expect download(ops, "300") == all_of_300
  })
}

test "neither a banner nor a garbled page is served with the page that lost its form feed" {
  as_admin(ops => {
    _ = publish_file(ops, statement("100", 1))
    top = "PAGE 1 OF 1\nAGENT NO: 100\n"
    with_banner = publish_file(ops, top + "DEPOSIT 500\n*** JOB 200 WANJIKU BALANCE 900\n\u{c}")
    expect download(ops, "100") == statement("100", 1)
    expect stretches_of(ops, with_banner) == ["0..71 two_headers"]

    layout = extended(layout_json, `"end_text":"CLOSING"`)
    garbled_page = "PA#E 1 OF 1\nAGENT NO: 200\nCLOSING 9\n\u{c}"
    with_page = publish_file(ops, top + "CLOSING 5\n" + garbled_page, layout: layout)
    expect download(ops, "100") == statement("100", 1)
    expect stretches_of(ops, with_page) == ["0..73 two_headers"]
  })
}

test "a page whose account is garbled doesn't go to the head agent that it names" {
  as_admin(ops => {
    own = "PAGE 1 OF 1\nAGENT NO: 100  HEAD AGENT NO: ###\nDEPOSIT 900\n\u{c}"
    expect stretches_of(ops, publish_file(ops, own)) == ["0..59 statement 100"]
    rerun = publish_file(ops, "PAGE 1 OF 1\nAGENT NO: ###  HEAD AGENT NO: 100\nDEPOSIT 900\n\u{c}")
    expect download(ops, "100") == own
    expect stretches_of(ops, rerun) == ["0..59 no_header"]
  })
}

const columns_layout = `{"account":{"line":1,"width":3},`
  + `"counter":{"line":1,"column":5,"width":3},"total_label":"/"}`

test "a page that has run into another agent's isn't served, in an upload or in the stored file" {
  as_admin(ops => {
    otieno = add_agent(ops, "otieno", "100")
    (own, other) = ("100 1/1\nOTIENO\n\u{c}", "200 1/1\nKAMAU\n\u{c}")
    run_together = own.replace("\u{c}", " ") + other
    _ = publish_file(ops, own + other, layout: columns_layout)
    _ = publish_file(ops, run_together, layout: columns_layout)
    expect download(otieno, "100") == own

    long = own.replace("OTIENO", "OTIENO".repeat(4))
    damaged = run_together.replace("KAMAU", "KAMAU   ")
    expect damaged.size == long.size
    set_stored(publish_file(ops, long, "2027-01", columns_layout), damaged)
    reply = otieno.get("/accounts/100/statements/2027-01")
    expect reply.status() == 500 and not reply.contains("KAMAU")
  })
}
