// Sessions whose waiting nobody minds.
import json
import keys
import server/scenarios { Reply }
import ../main { fake_keys, with_server }
import ../sessions { Session }
import ./calls { Client, add_client, columns, parts, ranked, spans, stored, upload_body }
import ./samples { at, in_background, running, waiting }

with scenarios
with Keys, keys.KeyChecks = fake_keys()

const lock_t = running(1, "LOCK t")
const select_1 = waiting(2, 1, "SELECT 1")
const vacuum = waiting(3, 1, "VACUUM")
const mixed_jam: List<Session> = [lock_t, select_1, in_background(vacuum)]

// Uploads that jam, with this JSON as each session's `background`.
fn upload_marks(client: Client, ms: Int, marks: [Str; 3]) -> Reply {
  var listed = List<Text>()
  for i, session in [lock_t, select_1, vacuum] {
    listed.push(json.encode(session).replace("}", ",\"background\":{marks[i]}}"))
  }

  client.post(upload_body("{at(ms)}", "[{listed.join(",")}]"))
}

test "a snapshot shows the mark on its background sessions, and no such field on the rest" {
  with_server(() => {
    acme = add_client("acme")
    expect upload_marks(acme, 0, ["false", "null", "true"]).status() == 201
    shown = acme.get("/snapshots/{at(0)}")
    expect List.filled_by(shown.int_at("sessions.size"), i => shown.json_at("sessions.{i}")) == [
      `{"id":1,"state":"active","statement":"LOCK t","waits_for":[]}`,
      `{"id":2,"state":"active","statement":"SELECT 1","waits_for":[1]}`,
      `{"id":3,"state":"active","statement":"VACUUM","waits_for":[1],"background":true}`,
    ]
  })
}

test "a snapshot can't be sent again with a kept session marked otherwise" {
  with_server(() => {
    acme = add_client("acme")
    expect acme.upload(0, mixed_jam).status() == 201
    expect upload_marks(acme, 0, ["false", "null", "true"]).status() == 200
    expect acme.upload(0, mixed_jam + [in_background(running(9, "a bystander"))]).status() == 200
    expect acme.upload(0, [lock_t, select_1, vacuum]).status() == 409
    expect upload_marks(acme, 0, ["true", "null", "true"]).status() == 409
  })
}

test "a mark that isn't true, false or null is refused, and the reply says which" {
  with_server(() => {
    acme = add_client("acme")
    for mark in [`"yes"`, `"true"`, `""`, "1", "0", "[]", `{}`] {
      refusal = upload_marks(acme, 1000, ["false", "null", mark])
      expect refusal.status() == 400 and refusal.body.contains("sessions[2].background")
    }

    expect stored("select count(*) from snapshot") == ["0"]
  })
}

test "a background session's waiting isn't counted, and nobody is blamed for it" {
  with_server(() => {
    acme = add_client("acme")
    expect acme.upload(0, mixed_jam).int_at("waiting_sessions") == 1

    ranking = acme.get("/culprits")
    expect ranking.int_at("waited_ms") == 1000 and ranked(ranking) == ["1000 running [lock t]"]
    expect parts(acme.break_down("by=waiter")) == ["select ? 1000"]
    expect columns(acme.get("/snapshots"), "items", ["waiting_sessions", "waited_ms"]) == ["1 1000"]

    shown = acme.get("/snapshots/{at(0)}")
    expect shown.int_at("waited_ms") == 1000
    expect columns(shown, "culprits", ["blamed_ms", "session_ids"]) == ["1000 [1]"]
    expect shown.json_at("sessions") == json.encode(mixed_jam)
  })
}

const background_jam: List<Session> = [lock_t, in_background(vacuum)]

test "a snapshot in which only background sessions wait is kept, with no culprit or incident" {
  with_server(() => {
    acme = add_client("acme")
    receipt = acme.upload(0, background_jam)
    expect receipt.status() == 201 and receipt.int_at("waiting_sessions") == 0
    expect acme.get("/culprits").body
      == `{"waited_ms":0,"culprit_ms":0,"circular_ms":0,"culprits":[],"next":null}`
    expect spans(acme.get("/incidents")) == []

    shown = acme.get("/snapshots/{at(0)}")
    expect shown.int_at("waited_ms") == 0 and shown.json_at("culprits") == "[]"
    expect shown.json_at("sessions") == json.encode(background_jam)
  })
}

test "a background head is blamed as any other is, under the same entry" {
  with_server(() => {
    acme = add_client("acme")
    head = running(1, "VACUUM", application: "cron")
    _ = acme.upload(0, [in_background(head), waiting(2, 1), waiting(3, 2)])
    _ = acme.upload(1000, [head, waiting(2, 1), waiting(3, 2)])

    ranking = acme.get("/culprits")
    expect ranked(ranking) == ["4000 running [vacuum]"]
    expect ranking.int_at("culprits.0.snapshots") == 2
    expect parts(acme.break_down("by=application")) == ["cron 4000"]
  })
}

test "a late snapshot in which only background sessions wait joins no incidents" {
  with_server(() => {
    acme = add_client("acme")
    for ms in [0, 2000] { _ = acme.upload(ms, mixed_jam) }
    expect acme.upload(1000, background_jam).status() == 201
    expect columns(acme.get("/incidents"), "items", [
      "snapshots", "waited_ms", "peak_waiting_sessions",
    ]) == ["1 1000 1", "1 1000 1"]
    expect acme.get("/incidents/{at(1000)}").status() == 404
  })
}

const lock_a = waiting(1, 2, "LOCK a", application: "x")
const lock_b = waiting(2, 1, "LOCK b", application: "y")

test "a background session brings nothing to a circle, or to a session that isn't listed" {
  with_server(() => {
    acme = add_client("acme")
    _ = acme.upload(0, [lock_a, lock_b, Session { ..vacuum, waits_for: [1, 99], background: true }])

    ranking = acme.get("/culprits")
    expect ranked(ranking) == ["2000 circular_wait [lock a,lock b]"]
    expect ranking.int_at("waited_ms") == 2000 and ranking.int_at("circular_ms") == 2000
    expect parts(acme.break_down("by=application")) == ["x 1000", "y 1000"]
  })
}

test "a mark is for its snapshot alone, and still counts when that's worked out again" {
  with_server(() => {
    acme = add_client("acme")
    for ms in [0, 1000] { _ = acme.upload(ms, mixed_jam) }
    _ = acme.upload(600, [lock_t, select_1, vacuum])

    expect ranked(acme.get("/culprits")) == ["2600 running [lock t]"]
    expect columns(acme.break_down("by=waiter"), "parts", ["name", "blamed_ms", "snapshots"])
      == ["select ? 2000 3", "vacuum 600 1"]
    expect columns(acme.get("/incidents"), "items", ["peak_waiting_sessions"]) == ["2"]
  })
}

test "a background waiter brings the time of those behind it, and none of its own" {
  with_server(() => {
    acme = add_client("acme")
    _ = acme.upload(0, background_jam + [waiting(4, 3), waiting(5, 3)])
    expect ranked(acme.get("/culprits")) == ["2000 running [lock t]"]
    expect parts(acme.break_down("by=waiter")) == ["vacuum 2000"]
  })
}

test "a circle has one entry however it's marked, and a member that has no time has no part" {
  with_server(() => {
    acme = add_client("acme")
    _ = acme.upload(0, [in_background(lock_a), lock_b])
    expect columns(acme.get("/snapshots/{at(0)}"), "culprits", ["session_ids"]) == ["[1,2]"]
    expect parts(acme.break_down("by=application")) == ["y 1000"]
    expect parts(acme.break_down("by=waiter")) == ["lock b 1000"]

    _ = acme.upload(500, [in_background(lock_a), in_background(lock_b), vacuum])
    expect parts(acme.break_down("by=application")) == ["y 1000", "x 500"]
    expect parts(acme.break_down("by=waiter")) == ["lock b 1000", "vacuum 500"]

    _ = acme.upload(1500, [lock_a, lock_b])
    expect ranked(acme.get("/culprits")) == ["3500 circular_wait [lock a,lock b]"]
    expect columns(acme.get("/snapshots"), "items", ["has_circular_wait"])
      == ["true", "true", "true"]
  })
}

test "a circle of background sessions that holds no ordinary one up isn't reported" {
  with_server(() => {
    acme = add_client("acme")
    circle: List<Session> = [in_background(lock_a), in_background(lock_b)]
    _ = acme.upload(0, circle)
    _ = acme.upload(1000, circle + [running(8, "a"), waiting(9, 8)])

    expect ranked(acme.get("/culprits")) == ["1000 running [a]"]
    expect acme.get("/snapshots/{at(0)}").json_at("culprits") == "[]"
    fields: List<Str> = ["waited_ms", "has_circular_wait"]
    expect columns(acme.get("/snapshots"), "items", fields) == ["0 false", "1000 false"]
    expect columns(acme.get("/incidents"), "items", fields) == ["1000 false"]
  })
}
