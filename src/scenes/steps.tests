// The steps that the scenario tests share.
import json
import server/scenarios {
  Reply, TestClient, anonymous, as_user, becomes_true, remove_file, write_file,
}
import ../main
import ../printer

pub const admin = "ops"

pub fn password_of(name: Str) -> Text { "{name}'s long secret" }

pub fn with_server(scene: fn()) {
  settings = ["ADMIN_NAME={admin}", "ADMIN_PASSWORD={password_of(admin)}"]
  scenarios.run(main.main, settings: settings, scene)
}

// Starts a fresh server, and gives the scene a client that's logged in as the admin.
pub fn as_admin(scene: fn(TestClient)) { with_server(() => scene(log_in(admin))) }

pub fn try_login(name: Str, password: Str) -> Reply {
  anonymous().post("/login", json.object().put("name", name).put("password", password).finish())
}

pub fn log_in(name: Str) -> TestClient {
  as_user(name).with_login(try_login(name, password_of(name)))
}

pub fn add_person(ops: TestClient, name: Str, is_staff: Bool = false) -> Reply {
  person = json.object().put("name", name).put("password", password_of(name))
  ops.post("/people", person.put("is_staff", is_staff).finish())
}

data Assignment is json.Json { holder: Text?, head: Text? }

pub fn assign(ops: TestClient, account: Str, holder: Text? = none, head: Text? = none) {
  expect ops.put("/accounts/{account}", json.encode(Assignment { holder, head })).status() == 200
}

// Adds an agent who holds `account`, and logs them in.
pub fn add_agent(ops: TestClient, name: Str, account: Str, head: Text? = none) -> TestClient {
  assign(ops, account, add_person(ops, name).text_at("id"), head)
  log_in(name)
}

// Returns the new run's id.
pub fn upload(ops: TestClient, file: [u8], month: Str = "2026-12") -> Text {
  reply = ops.call_with_bytes("POST", "/months/{month}/runs", file)
  expect reply.status() == 201
  reply.text_at("id")
}

pub fn move(client: TestClient, id: Str, month: Str) -> Reply {
  client.put("/runs/{id}/month", json.object().put("month", month).finish())
}

pub fn wait_until_indexed(ops: TestClient, id: Str) {
  expect becomes_true(20m, () => ops.get("/runs/{id}").text_at("stage") == "indexed")
}

pub fn index(ops: TestClient, id: Str, layout: Str = printer.layout_json) {
  expect ops.put("/runs/{id}/layout", layout).status() == 202
  wait_until_indexed(ops, id)
}

pub fn try_publish(ops: TestClient, id: Str) -> Reply { ops.post("/runs/{id}/publish", "") }

pub fn publish(ops: TestClient, id: Str) {
  reply = try_publish(ops, id)
  expect reply.status() == 200 and reply.text_at("stage") == "published"
}

pub fn withdraw(ops: TestClient, id: Str) {
  reply = ops.post("/runs/{id}/withdraw", "")
  expect reply.status() == 200 and reply.text_at("stage") == "indexed"
}

// Uploads, indexes and publishes a file, and returns the run's id.
pub fn publish_file(
  ops: TestClient,
  file: [u8],
  month: Str = "2026-12",
  layout: Str = printer.layout_json,
) -> Text {
  id = upload(ops, file, month)
  index(ops, id, layout)
  publish(ops, id)
  id
}

// Returns none if the client is told that there's no such statement.
pub fn download(client: TestClient, account: Str, month: Str = "2026-12") -> Text? {
  reply = client.get("/accounts/{account}/statements/{month}")
  if reply.status() == 404 { return none }
  expect reply.status() == 200
  reply.body
}

// Returns each of a run's stretches, as its span, its reason or else its kind, and any account.
pub fn stretches_of(ops: TestClient, id: Str) -> List<Text> {
  listed = json.parse(ops.get("/runs/{id}/stretches").body)
  listed.at("items").items().map(it => {
    verdict = it.at("reason").opt_text() else it.at("kind").text()
    account = it.at("account").opt_text() else ""
    copy "{it.at("start").int()}..{it.at("end").int()} {verdict} {account}".trim()
  })
}

// Returns each item of a list as the JSON of its values, having followed it to its last part.
pub fn items_of(ops: TestClient, path: Str, limit: Int = 2) -> List<Text> {
  var items = List<Text>(), from = ""
  loop {
    reply = ops.get("{path}{if path.has('?') { "&" } else { "?" }}limit={limit}&from={from}")
    expect reply.status() == 200
    part = json.parse(reply.body)
    for item in part.at("items").items() {
      items.push(item.entries().map(it => it.value.json().replace(`"`, "")).join(" "))
    }

    from = part.at("next").opt_text() else return items
    expect reply.int_at("items.size") == limit
  }
}

// Replaces a run's file behind the server's back, or with no `contents` removes it.
pub fn set_stored(id: Str, contents: Str?) {
  path = "data/runs/{id}"
  if contents is some(text) { write_file(path, text) } else { remove_file(path) }
}
