// Checking that each page prints its run's month.
import server/scenarios { kill, start }
import ../printer {
  banner, blank, dated_layout, dated_page, december, layout_json, november, statement,
}
import ./steps {
  add_agent, as_admin, assign, download, index, publish_file, set_stored, stretches_of, upload,
  withdraw,
}

with scenarios

test "a period needs a place and a known format, and a run shows both" {
  as_admin(ops => {
    id = upload(ops, statement("100", 1))
    index(ops, id, dated_layout())
    shown = ops.get("/runs/{id}")
    expect shown.text_at("layout.period.label") == "PERIOD:"
    expect shown.text_at("layout.period_format") == "DD/MM/YYYY"

    refused = [
      dated_layout().replace(`,"period_format":"DD/MM/YYYY"`, ""),
      dated_layout().replace(`"period":{"line":3,"label":"PERIOD:"},`, ""),
      dated_layout().replace(`,"label":"PERIOD:"`, ""),
      dated_layout("MM/DD/YYYY"),
      dated_layout("dd/mm/yyyy"),
      dated_layout("day_month_year"),
    ]

    for layout in refused { expect ops.put("/runs/{id}/layout", layout).status() == 400 }
    expect ops.get("/runs/{id}").body == shown.body
  })
}

test "a period is read in the layout's format, and has to be a real date" {
  as_admin(ops => {
    cases = [
      ("YYYY-MM", "2026-12", "statement"),
      ("MM/YYYY", "12/2026", "statement"),
      ("DD-MON-YYYY", "31-DEC-2026", "statement"),
      ("DD-MON-YYYY", "01-Dec-2026", "statement"),
      ("DD/MM/YYYY", "01/12/2026 TO 31/12/2026", "statement"),
      ("DD/MM/YYYY", "12/01/2026", "wrong_period"),
      ("DD/MM/YYYY", "29/02/2024", "wrong_period"),
      ("DD/MM/YYYY", "1/12/2026", "no_period"),
      ("DD/MM/YYYY", "29/02/2026", "no_period"),
      ("DD/MM/YYYY", "31/12/20261", "no_period"),
      ("DD/MM/YYYY", "### LAST PERIOD: 31/12/2026", "no_period"),
    ]

    for (format, period, verdict) in cases {
      file = dated_page("100", 1, 1, period)
      id = publish_file(ops, file, layout: dated_layout(format))
      expect stretches_of(ops, id) == ["0..{file.size} {verdict} 100"]
    }

    short = publish_file(ops, "PAGE 1 OF 1\nAGENT NO: 100\u{c}", layout: dated_layout())
    expect stretches_of(ops, short) == ["0..26 no_period 100"]
  })
}

test "a statement is held back unless each of its pages prints the run's month" {
  as_admin(ops => {
    pages = [
      dated_page("100", 1, 1, december),
      dated_page("200", 1, 1, november),
      dated_page("300", 1, 2, december),
      dated_page("300", 2, 2, "##/12/2026"),
      dated_page("400", 1, 2, "32/12/2026"),
      dated_page("400", 2, 2, "31/12/2025"),
    ]

    id = publish_file(ops, pages.join(""), layout: dated_layout())
    for _ in 0..2 {
      expect stretches_of(ops, id) == [
        "0..46 statement 100",
        "46..92 wrong_period 200",
        "92..184 no_period 300",
        "184..276 wrong_period 400",
      ]
      expect download(ops, "100") == pages[0]
      for account in ["200", "300", "400"] { expect download(ops, account) is none }
      kill()
      start([])
    }

    withdraw(ops, id)
    index(ops, id)
    expect stretches_of(ops, id) == [
      "0..46 statement 100",
      "46..92 statement 200",
      "92..184 statement 300",
      "184..276 statement 400",
    ]
  })
}

test "every other reason comes before the period" {
  as_admin(ops => {
    pages = [
      dated_page("100", 1, 1, november),
      dated_page("200", 1, 1, december),
      dated_page("300", 2, 2, november),
      dated_page("100", 1, 1, each(december, "##/12/2026")),
    ]

    id = upload(ops, pages.join(""))
    for layout in [dated_layout(), "{layout_json}"] {
      index(ops, id, layout)
      expect stretches_of(ops, id) == [
        "0..46 repeated_account 100",
        "46..92 lost_boundary 200",
        "92..138 out_of_sequence 300",
        "138..184 repeated_account 100",
      ]
      expect ops.get("/runs/{id}").int_at("summary.quarantined.count") == 4
    }
  })
}

test "a download fails if a stored page no longer prints the run's month" {
  as_admin(ops => {
    wanjiku = add_agent(ops, "wanjiku", "1")
    assign(ops, "100", head: "1")
    pages = [dated_page("100", 1, 2, december), dated_page("100", 2, 2, december)]
    file = banner + pages.join(blank + banner)
    id = publish_file(ops, file, layout: dated_layout())
    for sound in pages {
      for period in [november, "##/12/2026"] {
        expect download(wanjiku, "100") == pages.join("")
        set_stored(id, file.replace(sound, sound.replace(december, period)))
        expect wanjiku.get("/accounts/100/statements/2026-12").status() == 500
        expect wanjiku.get("/accounts/1/outlets/2026-12/joined").status() == 500
        set_stored(id, file)
      }
    }
  })
}
