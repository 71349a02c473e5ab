// Adding clients, and handing out their tokens.
import keys
import server/scenarios { anonymous }
import ../main { fake_keys, with_server }
import ./calls { add_client, consultant, new_token, post_client, with_token }

with scenarios
with Keys, keys.KeyChecks = fake_keys()

test "only the consultant adds clients, and each name once" {
  with_server(() => {
    expect post_client(anonymous(), "acme").status() == 401
    expect post_client(with_token("stranger", "a guess"), "acme").status() == 401
    expect post_client(consultant(), "acme").body == `{"id":1,"name":"acme"}`
    expect post_client(consultant(), "acme").text_at("code") == "name_taken"
    expect post_client(consultant(), "").status() == 400
  })
}

test "a client's name has up to 100 characters, and its case counts" {
  with_server(() => {
    expect post_client(consultant(), "é".repeat(100)).status() == 201
    expect post_client(consultant(), "é".repeat(101)).status() == 400
    expect add_client("Acme").id != add_client("acme").id
  })
}

test "the consultant sees every client, a reader their own and a collector none" {
  with_server(() => {
    (acme, _) = (add_client("acme"), add_client("bolt"))
    expect consultant().get("/clients").int_at("items.size") == 2
    expect acme.reader.get("/clients").json_at("items") == `[{"id":1,"name":"acme"}]`

    // A page's `next` is only a position, so the consultant's shows a reader nothing more.
    after_acme = "/clients?after={consultant().get("/clients?limit=1").text_at("next")}"
    expect consultant().get(after_acme).text_at("items.0.name") == "bolt"
    expect not acme.reader.get(after_acme).contains("bolt")
    expect acme.collector.get("/clients").status() == 403
    expect post_client(acme.reader, "crux").status() == 403
  })
}

test "only the consultant hands out tokens, and a new one ends the last of its kind" {
  with_server(() => {
    acme = add_client("acme")
    expect acme.reader.post("/clients/1/tokens/reader", "").status() == 403
    expect acme.collector.post("/clients/1/tokens/reader", "").status() == 403
    expect consultant().post("/clients/2/tokens/reader", "").status() == 404
    expect consultant().post("/clients/1/tokens/consultant", "").status() == 404

    _ = new_token("acme-collector", acme.id, "collector")
    expect acme.collector.get("/clients").status() == 401
    expect acme.reader.get("/clients").status() == 200
  })
}
