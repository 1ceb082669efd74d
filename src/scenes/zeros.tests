// Zero bytes, which may be a spooler's padding or a lost block of the disk.
import server/scenarios
import ../printer { deposit, extended, plain_layout, statement }
import ./steps {
  add_agent, as_admin, download, index, items_of, publish, publish_file, set_stored, stretches_of,
  upload,
}

with scenarios

fn zeros(count: Size) -> Text { "\u{0}".repeat(count) }

test "zeros are padding before a page or after it, but 512 before its form feed aren't" {
  as_admin(ops => {
    own = deposit("100", 500)
    cases: List<(Text, List<Text>)> = [
      (own.replace("\u{c}", zeros(511) + "\u{c}"), ["0..550 statement 100"]),
      (own.replace("\u{c}", zeros(512) + "\u{c}"), ["0..551 zeroed"]),
      (zeros(4_096) + own, ["0..4135 statement 100"]),
      (own + zeros(4_096), ["0..39 statement 100", "39..4135 separator"]),
    ]

    for (file, stretches) in cases {
      expect stretches_of(ops, publish_file(ops, file, layout: plain_layout)) == stretches
    }
  })
}

test "a zeroed block that takes a form feed and the next header leaks nothing" {
  as_admin(ops => {
    otieno = add_agent(ops, "otieno", "100")
    own = statement("100", 1, "OTIENO\n".repeat(500))
    file = own + statement("200", 2, "KAMAU\n".repeat(500))
    _ = publish_file(ops, file)
    _ = publish_file(ops, file[..2_048] + "\u{0}".repeat(4_096) + file[6_144..])
    served = otieno.get("/accounts/100/statements/2026-12")
    expect not served.contains("KAMAU") and served.body == own
  })
}

test "a rerun whose page has been zeroed up to its trailing blanks displaces nothing" {
  as_admin(ops => {
    first = publish_file(ops, deposit("100", 500))
    rerun = upload(
      ops,
      "PAGE 1 OF 2\nAGENT NO: 100\nDEPOSIT 5{zeros(4_096)}  \n\u{c}"
        + "PAGE 2 OF 2\nAGENT NO: 100\nCLOSING 5\n\u{c}",
    )

    for layout in [plain_layout, extended(plain_layout, `"end_text":"CLOSING"`)] {
      index(ops, rerun, layout)
      expect stretches_of(ops, rerun) == ["0..4135 zeroed", "4135..4172 out_of_sequence 100"]
      expect items_of(ops, "/runs/{rerun}/changes") == ["100 false {first} kept"]
    }

    publish(ops, rerun)
    expect download(ops, "100") == deposit("100", 500)
  })
}

test "a download fails on a zeroed page that was indexed as a statement" {
  as_admin(ops => {
    lines = "DEPOSIT 500\n".repeat(50)
    id = publish_file(ops, statement("100", 1, lines))
    indexed = stretches_of(ops, id)
    set_stored(id, statement("100", 1, zeros(lines.size)))
    expect ops.get("/accounts/100/statements/2026-12").status() == 500
    expect stretches_of(ops, id) == indexed
  })
}
