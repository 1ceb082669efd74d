// Publishing and withdrawing, and which run a statement comes from.
import tasks
import server/scenarios { becomes_true, checkpoint, count_files_containing, wait }
import ../printer { banner, garbled, layout_json, page, statement }
import ./steps {
  add_agent, as_admin, download, index, publish, publish_file, try_publish, upload, withdraw,
}

with scenarios

test "a run is served only once it's published, and its layout is then fixed" {
  as_admin(ops => {
    id = upload(ops, statement("100", 1))
    expect try_publish(ops, id).status() == 409
    index(ops, id)
    expect download(ops, "100") is none
    publish(ops, id)
    expect download(ops, "100") == statement("100", 1)
    expect ops.put("/runs/{id}/layout", layout_json).status() == 409
  })
}

test "a rerun replaces only the accounts that it has, and only in its month" {
  as_admin(ops => {
    _ = publish_file(ops, statement("100", 1, "NOVEMBER"), "2026-11")
    _ = publish_file(ops, statement("100", 3) + statement("200", 2) + page("300", 1, 2))
    _ = publish_file(ops, statement("100", 1, "CORRECTED") + statement("300", 2))
    expect download(ops, "100") == statement("100", 1, "CORRECTED")
    expect download(ops, "200") == statement("200", 2)
    expect download(ops, "300") == statement("300", 2)
    expect download(ops, "100", "2026-11") == statement("100", 1, "NOVEMBER")

    months = ops.get("/accounts/100/statements")
    expect months.text_at("items.0.month") == "2026-12" and months.int_at("items.0.run") == 2
    expect months.text_at("items.1.month") == "2026-11" and months.int_at("items.size") == 2
  })
}

test "an incomplete rerun never displaces a complete statement" {
  as_admin(ops => {
    _ = publish_file(ops, statement("100", 2))
    (first, second) = (page("100", 1, 2, "RERUN"), page("100", 2, 2, "RERUN"))
    reruns = [
      first,
      second,
      second + first,
      first + garbled + second,
      first + second.trim_suffix("N\n\u{c}"),
      first + second.trim_suffix("\u{c}") + statement("200", 1),
      first + second + statement("200", 1) + first,
    ]

    for rerun in reruns {
      _ = publish_file(ops, rerun)
      expect download(ops, "100") == statement("100", 2)
    }
  })
}

test "the later upload wins, whichever is published last" {
  as_admin(ops => {
    original = upload(ops, statement("100", 1))
    _ = publish_file(ops, statement("100", 1, "CORRECTED"))
    index(ops, original)
    publish(ops, original)
    expect download(ops, "100") == statement("100", 1, "CORRECTED")
  })
}

test "withdrawing a rerun brings back what it replaced, and it can then be deleted" {
  as_admin(ops => {
    _ = publish_file(ops, statement("100", 1))
    mistake = publish_file(ops, statement("100", 1, "WRONG MONTH"))
    expect ops.delete("/runs/{mistake}").status() == 409
    withdraw(ops, mistake)
    expect download(ops, "100") == statement("100", 1)

    expect count_files_containing("WRONG MONTH") == 1
    since = checkpoint()
    expect ops.delete("/runs/{mistake}").status() == 204
    expect becomes_true(10m, () => count_files_containing("WRONG MONTH") == 0)
    expect becomes_true(1m, () => since.was_logged("swept scan"))
    expect download(ops, "100") == statement("100", 1)
  })
}

test "while staff publish, describe and delete a rerun at once, an agent gets a whole statement" {
  as_admin(ops => {
    otieno = add_agent(ops, "otieno", "100")
    (original, corrected) = (statement("100", 2), statement("100", 3, "CORRECTED"))
    _ = publish_file(ops, original)
    id = upload(ops, corrected)
    index(ops, id)
    calls = [
      ops.new_request("POST", "/runs/{id}/publish", ""),
      ops.new_request("PUT", "/runs/{id}/layout", layout_json),
      ops.new_request("PUT", "/runs/{id}/layout", layout_json),
      ops.new_request("DELETE", "/runs/{id}", ""),
      otieno.new_request("GET", "/accounts/100/statements/2026-12", ""),
    ]

    since = checkpoint()
    replies = simulate(only: [], () => tasks.map_index(calls.size, at => calls[at].send()))
    is_published = replies[0].status() == 200
    expect replies[3].status() == if is_published { 409 } else { 204 }
    expect replies[4].body == original or (is_published and replies[4].body == corrected)
    expect download(otieno, "100") == if is_published { corrected } else { original }

    // Each new layout drops a scan, and so does the deletion.
    wait(1m)
    dropped = replies.count(reply => reply.status() is 202 | 204)
    expect since.log_lines().count(line => line.contains("swept scan")) == dropped
  })
}

type Printing = absent | whole | short | twice
data Rerun { printings: [Printing; 3], is_withdrawn: Bool }
type Reruns = List<Rerun> where it.size <= 5

test "the server agrees with a plain map of the latest complete statements" (reruns: Reruns) {
  as_admin(ops => {
    var model = Map<Int, Text>()
    for number, rerun in reruns {
      var file = banner.replace("4411", "{number}"), tail = "{garbled}"
      for account, printing in rerun.printings {
        text = statement("{account}", 2, "RUN {number}")
        if printing is :whole | :twice { file.add(text) }
        if printing is :twice { tail.add(text) }
        if printing is :short { file.add(page("{account}", 1, 2)) }
        if printing is :whole and not rerun.is_withdrawn { model[account] = text }
      }

      id = publish_file(ops, file + tail)
      if rerun.is_withdrawn { withdraw(ops, id) }
      for account in 0..3 { expect download(ops, "{account}") == model.get(account) }
    }
  })
}
