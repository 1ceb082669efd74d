// Logins, passwords and ranks.
import server/scenarios
import ./steps { add_person, admin, as_admin, log_in, password_of, try_login }

with scenarios

test "only the admin adds staff, and staff can't take over the admin's login" {
  as_admin(ops => {
    expect add_person(ops, "clerk", is_staff: true).int_at("role") == 1
    clerk = log_in("clerk")
    expect add_person(clerk, "friend", is_staff: true).status() == 403
    expect add_person(clerk, "otieno").int_at("role") == 0
    expect add_person(log_in("otieno"), "friend").status() == 403
    expect clerk.get("/people").int_at("items.size") == 3

    id = try_login(admin, password_of(admin)).text_at("id")
    expect clerk.put("/people/{id}/password", `{"password":"a stolen login"}`).status() == 403
  })
}

test "a password is changed or reset, and a disabled agent is shut out" {
  as_admin(ops => {
    id = add_person(ops, "otieno").text_at("id")
    change = `{"old_password":"otieno's long secret","password":"known to me alone"}`
    expect log_in("otieno").put("/me/password", change).status() == 200
    expect try_login("otieno", "known to me alone").status() == 200

    expect ops.put("/people/{id}/password", `{"password":"otieno's long secret"}`).status() == 204
    otieno = log_in("otieno")
    expect ops.post("/people/{id}/disable", "").status() == 204
    expect otieno.get("/me/accounts").status() == 401
    expect ops.post("/people/{id}/enable", "").status() == 204
    expect log_in("otieno").get("/me/accounts").status() == 200
  })
}
