// How a scene calls the server, reads its replies, and looks behind it at the database.
import json
import sql
import server/db { Db }
import server/scenarios { Reply, TestClient, as_user }
import server/test_db
import ../main { consultant_token }
import ../plain { Taken }
import ../sessions { Session }
import ./samples { at, waiting }

// ## Callers

pub fn with_token(name: Str, token: Str) -> TestClient {
  as_user(name).with_header("authorization", "Bearer {token}")
}

pub fn consultant() -> TestClient { with_token("consultant", consultant_token) }

pub fn post_client(caller: TestClient, name: Str) -> Reply {
  caller.post("/clients", json.object().text("name", name).finish())
}

pub fn new_token(name: Str, client_id: Int, kind: Str) -> TestClient {
  with_token(name, consultant().post("/clients/{client_id}/tokens/{kind}", "").text_at("token"))
}

pub data Client { id: Int, reader: TestClient, collector: TestClient }

// A client that's already there, with new tokens.
pub fn sign_in_as(name: Str, id: Int) -> Client {
  Client {
    id,
    reader: new_token(name, id, "reader"),
    collector: new_token("{name}-collector", id, "collector"),
  }
}

pub fn add_client(name: Str) -> Client {
  sign_in_as(name, post_client(consultant(), name).int_at("id"))
}

// ## Uploads

// The sessions are given as JSON, so that a test can send what no Session could be.
pub fn upload_body(taken_at: Str, listed: Str, interval_ms: Int = 1000) -> Text {
  "\{\"taken_at\":\"{taken_at}\",\"interval_ms\":{interval_ms},\"sessions\":{listed}}"
}

pub fn Client.post(self, body: Str) -> Reply { @collector.post("/snapshots", body) }

pub fn Client.upload_at(self, time: Str, listed: [Session], interval_ms: Int = 1000) -> Reply {
  @post(upload_body(time, json.encode(listed), interval_ms))
}

pub fn Client.upload(self, ms: Int, listed: [Session], interval_ms: Int = 1000) -> Reply {
  @upload_at("{at(ms)}", listed, interval_ms)
}

pub fn Client.send(self, taken: Taken) -> Reply {
  @upload(taken.ms, taken.sessions, taken.interval_ms)
}

// One session waits for a head that runs LOCK t, and that also has these fields.
pub fn Client.upload_head(self, fields: Str) -> Reply {
  head = `{"id":1,"state":"active","statement":"LOCK t",#}`.replace("#", fields)
  @post(upload_body("{at(0)}", "[{head},{json.encode(waiting(2, 1))}]"))
}

// ## Questions

pub fn Client.get(self, path: Str) -> Reply { @reader.get("/clients/{@id}{path}") }

// The path of the entry at that place in the client's ranking.
pub fn Client.culprit_path(self, place: Int = 0) -> Text {
  "/culprits/{@get("/culprits").text_at("culprits.{place}.fingerprint")}"
}

pub fn Client.break_down(self, query: Str, place: Int = 0) -> Reply {
  @get("{@culprit_path(place)}?{query}")
}

// ## Replies

pub fn fields_at(reply: Reply, path: Str, fields: [Str]) -> Text {
  fields.map(field => reply.json_at("{path}.{field}").replace(`"`, "")).join(" ")
}

// Some fields of each item in one of a reply's lists.
pub fn columns(reply: Reply, list: Str, fields: [Str]) -> List<Text> {
  List.filled_by(reply.int_at("{list}.size"), i => fields_at(reply, "{list}.{i}", fields))
}

pub fn ranked(reply: Reply) -> List<Text> {
  columns(reply, "culprits", ["blamed_ms", "kind", "statements"])
}

pub const part_fields: List<Str> = ["name", "blamed_ms", "snapshots", "worst_at"]

pub fn parts(reply: Reply) -> List<Text> { columns(reply, "parts", ["name", "blamed_ms"]) }

pub fn spans(reply: Reply) -> List<Text> {
  columns(reply, "items", ["first_seen_at", "last_seen_at"])
}

pub fn span(first_ms: Int, last_ms: Int) -> Text { "{at(first_ms)} {at(last_ms)}" }

// The field or the parameter that a 400 names.
pub fn refused(reply: Reply) -> Text? {
  if reply.status() == 400 { reply.text_at("field") } else { none }
}

// ## The database

pub fn stored(query: sql.Sql) -> List<Text> {
  test_db.rows(query).map(row => row.map(cell => cell else "null").join(" "))
}

// Writes as a faulty route or an older version might, and returns how many rows that changed.
pub fn write_directly(statement: sql.Sql) -> Int {
  with db.Pool = db.new_pool(), Db = test_db.of_scene() { db.execute(db.unchecked(statement)) }
}
