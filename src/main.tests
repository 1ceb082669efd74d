// These tests run the real server on a simulated network, disk and clock.
import server/scenarios { anonymous }
import ./scenes { log_in }

fn with_server(scene: fn()) {
  scenarios.run(main, settings: ["ADMIN_NAME=ops", "ADMIN_PASSWORD=ops's long secret"], scene)
}

test "staff list an account, and then its outlet" with scenarios {
  with_server(() => {
    ops = log_in("ops")
    expect anonymous().put("/accounts/100", `{}`).status() == 401
    expect ops.put("/accounts/101", `{"head":"100"}`).contains("unknown_head")
    expect ops.put("/accounts/100", `{"holder":"nobody"}`).contains("unknown_holder")
    expect ops.put("/accounts/100", `{}`).status() == 200
    expect ops.put("/accounts/100", `{"head":"100"}`).contains("own_head")
    expect ops.put("/accounts/101", `{"head":"100"}`).text_at("head") == "100"
    expect ops.put("/accounts/no_digits", `{}`).status() == 404
  })
}
