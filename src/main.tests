// These tests run the real server beside an empty database, on a simulated network and clock.
import json
import keys { FakeKeys }
import tasks
import server/db { Schema }
import server/scenarios {
  Reply, TestClient, anonymous, as_user, becomes_true, day, kill, start, wait,
}
import server/test_db

with scenarios

const admin_token: Str = "the admin's token for tests"

// The test database accepts any client, so its password is empty.
with Keys, KeyChecks =
  FakeKeys.with_keys([("DATABASE_URL", "".bytes), ("ADMIN_TOKEN", admin_token.bytes)])

fn with_server(scene: fn()) { test_db.run(main, database.Migrations.steps, scene) }

fn with_token(name: Str, token: Str) -> TestClient {
  as_user(name).with_header("authorization", "Bearer {token}")
}

fn admin() -> TestClient { with_token("admin", admin_token) }

fn add_student(name: Str) -> Int {
  body = json.object().text("name", name).text("role", "student").finish()
  admin().post("/accounts", body).int_at("id")
}

fn signed_in(id: Int) -> TestClient {
  with_token("account {id}", admin().post("/accounts/{id}/token", "").text_at("token"))
}

test "only staff hand out tokens, and a new token ends the last one" {
  with_server(() => {
    ann = signed_in(add_student("Ann"))
    expect ann.post("/accounts/2/token", "").status() == 403
    expect admin().post("/accounts/2/token", "").status() == 201
    expect ann.post("/accounts/2/token", "").status() == 401
  })
}

test "only staff list the shows" {
  with_server(() => {
    expect admin().get("/shows").int_at("items.size") == 0
    expect signed_in(add_student("Ann")).get("/shows").status() == 403
    expect anonymous().get("/shows").status() == 401
  })
}
