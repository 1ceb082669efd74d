// The steps that the scenario tests share.
import json
import server/scenarios { Reply, TestClient, anonymous, as_user, becomes_true }
import ./printer

pub fn try_login(name: Str, password: Str) -> Reply {
  anonymous().post("/login", json.object().put("name", name).put("password", password).finish())
}

pub fn log_in(name: Str) -> TestClient {
  as_user(name).with_login(try_login(name, "{name}'s long secret"))
}

pub fn add_person(ops: TestClient, name: Str, is_staff: Bool = false) -> Reply {
  person = json.object().put("name", name).put("password", "{name}'s long secret")
  ops.post("/people", person.put("is_staff", is_staff).finish())
}

data Assignment is json.Json { holder: Text?, head: Text? }

pub fn assign(ops: TestClient, account: Str, holder: Text? = none, head: Text? = none) {
  expect ops.put("/accounts/{account}", json.encode(Assignment { holder, head })).status() == 200
}

// Adds an agent who holds `account`, and logs them in.
pub fn add_agent(ops: TestClient, name: Str, account: Str, head: Text? = none) -> TestClient {
  assign(ops, account, add_person(ops, name).text_at("id"), head)
  log_in(name)
}

// Returns the new run's id.
pub fn upload(ops: TestClient, file: [u8], month: Str = "2026-12") -> Text {
  reply = ops.call_with_bytes("POST", "/months/{month}/runs", file)
  expect reply.status() == 201
  reply.text_at("id")
}

pub fn move(client: TestClient, id: Str, month: Str) -> Reply {
  client.put("/runs/{id}/month", json.object().put("month", month).finish())
}

pub fn wait_until_indexed(ops: TestClient, id: Str) {
  expect becomes_true(20m, () => ops.get("/runs/{id}").text_at("stage") == "indexed")
}

pub fn index(ops: TestClient, id: Str, layout: Str = printer.layout_json) {
  expect ops.put("/runs/{id}/layout", layout).status() == 202
  wait_until_indexed(ops, id)
}

// Uploads, indexes and publishes a file, and returns the run's id.
pub fn publish(
  ops: TestClient,
  file: [u8],
  month: Str = "2026-12",
  layout: Str = printer.layout_json,
) -> Text {
  id = upload(ops, file, month)
  index(ops, id, layout)
  expect ops.post("/runs/{id}/publish", "").text_at("stage") == "published"
  id
}
