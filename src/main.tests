// These tests run the real server beside an empty database, on a simulated network and clock.
import json
import keys { FakeKeys }
import server/db { Schema }
import server/scenarios { Reply, TestClient, anonymous, as_user }
import server/test_db

with scenarios

const consultant_token: Str = "the consultant's token for tests"

// The test database accepts any client, so its password is empty.
with Keys, KeyChecks =
  FakeKeys.with_keys([("DATABASE_URL", "".bytes), ("CONSULTANT_TOKEN", consultant_token.bytes)])

fn with_server(scene: fn()) { test_db.run(main, database.Migrations.steps, scene) }

fn with_token(name: Str, token: Str) -> TestClient {
  as_user(name).with_header("authorization", "Bearer {token}")
}

fn consultant() -> TestClient { with_token("consultant", consultant_token) }

fn post_client(caller: TestClient, name: Str) -> Reply {
  caller.post("/clients", json.object().text("name", name).finish())
}

// ## Clients

test "only the consultant adds clients, and each name once" {
  with_server(() => {
    expect post_client(anonymous(), "acme").status() == 401
    expect post_client(with_token("stranger", "a guess"), "acme").status() == 401
    expect post_client(consultant(), "acme").body == `{"id":1,"name":"acme"}`
    expect post_client(consultant(), "acme").text_at("code") == "name_taken"
    expect post_client(consultant(), "").status() == 400
  })
}
