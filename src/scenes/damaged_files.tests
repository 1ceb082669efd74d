// Downloads from a file that was damaged after its upload.
import server/scenarios { count_files_containing }
import ../printer { banner, deposit, page, plain_layout, statement }
import ./steps {
  add_agent, as_admin, assign, download, items_of, publish_file, set_stored, withdraw,
}

with scenarios

test "a page isn't served if the stored file no longer has the agent's header on it" {
  as_admin(ops => {
    otieno = add_agent(ops, "otieno", "100")
    id = publish_file(ops, statement("100", 1))
    expect count_files_containing(statement("100", 1)) == 1
    set_stored(id, statement("200", 1))

    reply = otieno.get("/accounts/100/statements/2026-12")
    expect reply.status() == 500 and not reply.contains("AGENT NO")
  })
}

test "a download fails if the stored statement has a page missing, repeated or out of order" {
  as_admin(ops => {
    wanjiku = add_agent(ops, "wanjiku", "1")
    assign(ops, "100", head: "1")
    assign(ops, "200", head: "1")
    (first, second, third) = (page("100", 1, 3), page("100", 2, 3), page("100", 3, 3))
    whole = first + second + third
    file = banner + whole + statement("200", 1)
    id = publish_file(ops, file)

    zeroed = "\u{0}".repeat(second.size)
    emptied = zeroed.first_bytes(second.size - 1) + "\u{c}"
    damages = [
      first + zeroed + third,
      first + emptied + third,
      first + first + third,
      first + third + second,
      zeroed + second + third,
      first + second + zeroed,
      first + second + page("100", 3, 4),
      first + second + third.replace("\u{c}", "\n"),
      zeroed.repeat(3),
    ]

    for damaged in damages {
      expect damaged.size == whole.size
      set_stored(id, file.replace(whole, damaged))
      expect wanjiku.get("/accounts/100/statements/2026-12").status() == 500
      expect wanjiku.get("/accounts/1/outlets/2026-12/joined").status() == 500
      expect download(wanjiku, "200") == statement("200", 1)
      set_stored(id, file)
      expect download(wanjiku, "100") == whole
    }
  })
}

test "a download that has begun breaks off if its last page has been lost" {
  as_admin(ops => {
    (first, last) = (page("100", 1, 2, "DEPOSIT 500\n".repeat(10_000)), page("100", 2, 2))
    set_stored(publish_file(ops, first + last), first + " ".repeat(last.size))
    expect ops.get("/accounts/100/statements/2026-12").end is :truncated
  })
}

test "a rerun whose file is lost still counts as a statement, until it's withdrawn" {
  as_admin(ops => {
    assign(ops, "100")
    first = publish_file(ops, deposit("100", 500), layout: plain_layout)
    rerun = publish_file(ops, deposit("100", 600), layout: plain_layout)
    set_stored(rerun, none)
    expect ops.get("/accounts/100/statements/2026-12").status() == 500
    expect items_of(ops, "/months/2026-12/missing").is_empty()
    expect items_of(ops, "/runs/{rerun}/changes") == ["100 true {first} replaced"]

    withdraw(ops, rerun)
    expect download(ops, "100") == deposit("100", 500)
    expect ops.delete("/runs/{rerun}").status() == 204
  })
}
