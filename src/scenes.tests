// The steps that the scenario tests share.
import json
import server/scenarios { TestClient, anonymous, as_user }

pub fn log_in(name: Str) -> TestClient {
  login = json.object().put("name", name).put("password", "{name}'s long secret").finish()
  as_user(name).with_login(anonymous().post("/login", login))
}
