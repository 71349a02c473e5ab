// These tests run the real server beside an empty database, on a simulated network and clock.
import json
import keys { FakeKeys }
import server/db { Schema }
import server/scenarios { Reply, TestClient, anonymous, as_user }
import server/test_db

with scenarios

const consultant_token: Str = "the consultant's token for tests"

// The test database accepts any client, so its password is empty.
with Keys, KeyChecks =
  FakeKeys.with_keys([("DATABASE_URL", "".bytes), ("CONSULTANT_TOKEN", consultant_token.bytes)])

fn with_server(scene: fn()) { test_db.run(main, database.Migrations.steps, scene) }

fn with_token(name: Str, token: Str) -> TestClient {
  as_user(name).with_header("authorization", "Bearer {token}")
}

fn consultant() -> TestClient { with_token("consultant", consultant_token) }

fn post_client(caller: TestClient, name: Str) -> Reply {
  caller.post("/clients", json.object().text("name", name).finish())
}

fn new_token(name: Str, client_id: Int, kind: Str) -> TestClient {
  with_token(name, consultant().post("/clients/{client_id}/tokens/{kind}", "").text_at("token"))
}

data Client { id: Int, reader: TestClient, collector: TestClient }

fn add_client(name: Str) -> Client {
  id = post_client(consultant(), name).int_at("id")
  Client {
    id,
    reader: new_token(name, id, "reader"),
    collector: new_token("{name}-collector", id, "collector"),
  }
}

// ## Clients

test "only the consultant adds clients, and each name once" {
  with_server(() => {
    expect post_client(anonymous(), "acme").status() == 401
    expect post_client(with_token("stranger", "a guess"), "acme").status() == 401
    expect post_client(consultant(), "acme").body == `{"id":1,"name":"acme"}`
    expect post_client(consultant(), "acme").text_at("code") == "name_taken"
    expect post_client(consultant(), "").status() == 400
  })
}

test "the consultant sees every client, a reader their own and a collector none" {
  with_server(() => {
    (acme, _) = (add_client("acme"), add_client("bolt"))
    expect consultant().get("/clients").int_at("items.size") == 2
    expect acme.reader.get("/clients").json_at("items") == `[{"id":1,"name":"acme"}]`
    expect acme.collector.get("/clients").status() == 403
    expect post_client(acme.reader, "crux").status() == 403
  })
}

test "only the consultant hands out tokens, and a new one ends the last of its kind" {
  with_server(() => {
    acme = add_client("acme")
    expect acme.reader.post("/clients/1/tokens/reader", "").status() == 403
    expect acme.collector.post("/clients/1/tokens/reader", "").status() == 403
    expect consultant().post("/clients/2/tokens/reader", "").status() == 404
    expect consultant().post("/clients/1/tokens/consultant", "").status() == 404

    _ = new_token("acme-collector", acme.id, "collector")
    expect acme.collector.get("/clients").status() == 401
    expect acme.reader.get("/clients").status() == 200
  })
}
