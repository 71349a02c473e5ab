// These tests run the real server beside an empty database, on a simulated network and clock.
import json
import keys { FakeKeys }
import random
import sql
import tasks
import server/access_test { Customer }
import server/db { Schema }
import server/scenarios { Reply, TestClient, anonymous, as_user, checkpoint, kill, start, wait }
import server/test_db
import server/two_worlds
import ./plain { Taken }
import ./scenes/calls {
  Client, add_client, columns, consultant, fields_at, new_token, part_fields, parts, post_client,
  ranked, refused, sign_in_as, span, spans, stored, upload_body, with_token, write_directly,
}
import ./scenes/compare {
  expect_breakdowns, expect_incident_at, expect_period, expect_plain_answers, expect_snapshot_page,
}
import ./scenes/samples { at, in_background, jam, running, waiting }
import ./sessions { Name, Session, State }

with scenarios

pub const consultant_token: Str = "the consultant's token for tests"

// The test database accepts any client, so its password is empty.
pub fn fake_keys() -> FakeKeys {
  FakeKeys.with_keys([("DATABASE_URL", "".bytes), ("CONSULTANT_TOKEN", consultant_token.bytes)])
}

with Keys, KeyChecks = fake_keys()

pub fn with_server(scene: fn()) { test_db.run(main, database.Migrations.steps, scene) }

// The database has had only its first migrations, and then these inserts.
pub fn with_older_database(
  migrations: Size,
  inserts: [sql.Sql],
  autostart: Bool = true,
  scene: fn(),
) {
  steps = database.Migrations.steps[..migrations]
  test_db.run(main, steps, autostart: autostart, inserts: inserts, scene)
}

// ## Incidents

test "consecutive snapshots are one incident, until one is quiet or missed" {
  with_server(() => {
    acme = add_client("acme")
    _ = acme.upload(0, jam("a"))
    _ = acme.upload(1100, jam("b", 4))
    _ = acme.upload(2000, [waiting(1, 2), waiting(2, 1)])
    _ = acme.upload(3000, [running(1, "a")])
    _ = acme.upload(4000, jam("a"))
    _ = acme.upload(6000, jam("a"))

    listed = acme.get("/incidents")
    expect spans(listed) == [span(6000, 6000), span(4000, 4000), span(0, 2000)]
    fields: List<Str> = [
      "snapshots", "duration_ms", "waited_ms", "peak_waiting_sessions", "has_circular_wait",
    ]
    expect columns(listed, "items", fields)
      == ["1 1000 1000 1 false", "1 1000 1000 1 false", "3 3000 7200 4 true"]

    first = acme.get("/incidents?limit=2")
    expect spans(acme.get("/incidents?after={first.text_at("next")}")) == [span(0, 2000)]
  })
}

test "a late snapshot can join two incidents, or split one" {
  with_server(() => {
    acme = add_client("acme")
    for ms in [0, 2000] { _ = acme.upload(ms, jam("a")) }
    _ = acme.upload(1000, jam("a"))
    expect spans(acme.get("/incidents")) == [span(0, 2000)]
    _ = acme.upload(500, [])
    expect spans(acme.get("/incidents")) == [span(1000, 2000), span(0, 0)]
  })
}

test "a period lists the whole of each incident that has a snapshot in it" {
  with_server(() => {
    acme = add_client("acme")
    for ms in [0, 1000, 2000, 5000, 6000] { _ = acme.upload(ms, jam("a")) }
    expect spans(acme.get("/incidents?from={at(2000)}&to={at(5001)}"))
      == [span(5000, 6000), span(0, 2000)]
    expect spans(acme.get("/incidents?from={at(2001)}")) == [span(5000, 6000)]
    expect spans(acme.get("/incidents?to={at(5000)}")) == [span(0, 2000)]
    expect spans(acme.get("/incidents?from={at(1)}&to={at(999)}")) == []
  })
}

test "an incident is found by any time that it covers, and has a ranking of its own" {
  with_server(() => {
    acme = add_client("acme")
    _ = acme.upload(-3000, jam("earlier"))
    _ = acme.upload(0, jam("a"))
    _ = acme.upload(1000, jam("b", 2))
    _ = acme.upload(2000, [])
    _ = acme.upload(3000, jam("later"))

    for ms in [-999, 0, 400, 1000] {
      found = acme.get("/incidents/{at(ms)}")
      expect found.text_at("incident.first_seen_at") == "{at(0)}"
      expect columns(found, "ranking.culprits", ["blamed_ms", "statements"])
        == ["2000 [b]", "1000 [a]"]
    }

    for ms in [-1000, 1001, 2000, 3001] { expect acme.get("/incidents/{at(ms)}").status() == 404 }
    expect acme.get("/incidents/noon").status() == 404
  })
}

test "the first and the last times that can be written have incidents like any other" {
  time =
    each("1970-01-01T00:00:00.000Z", "9999-12-31T23:59:59.999Z", "9999-12-31T23:59:59.999-23:00")
  with_server(() => {
    acme = add_client("acme")
    _ = acme.upload(0, jam("b"))
    expect acme.upload_at(time, jam("a"), interval_ms: 3_600_000).status() == 201
    expect acme.get("/incidents").int_at("items.size") == 2
    expect acme.get("/incidents/{time}").int_at("ranking.culprit_ms") == 3_600_000
  })
}

// ## Snapshots

test "a snapshot shows its heads and circles, and the sessions behind them" {
  with_server(() => {
    acme = add_client("acme")
    listed = [
      running(1, "delete from t where id = 42"),
      waiting(2, 1),
      waiting(3, 4),
      waiting(4, 3),
      waiting(5, 4),
    ]
    _ = acme.upload(0, listed + [running(6, "a bystander")])

    shown = acme.get("/snapshots/{at(0)}")
    expect columns(shown, "culprits", ["blamed_ms", "kind", "session_ids"])
      == ["3000 circular_wait [3,4]", "1000 running [1]"]
    expect shown.int_at("waited_ms") == 4000 and shown.json_at("sessions") == json.encode(listed)
    expect columns(shown, "culprits", ["fingerprint"])
      == columns(acme.get("/culprits"), "culprits", ["fingerprint"])
    expect acme.get("/snapshots/{at(1)}").status() == 404
  })
}

test "snapshots are listed in order of time, with the quiet ones" {
  with_server(() => {
    acme = add_client("acme")
    _ = acme.upload(900, [])
    _ = acme.upload(0, jam("a", 2))
    fields: List<Str> = ["taken_at", "covered_ms", "waited_ms"]
    expect columns(acme.get("/snapshots"), "items", fields)
      == ["{at(0)} 1000 2000", "{at(900)} 900 0"]
    expect columns(acme.get("/snapshots?from={at(1)}"), "items", fields) == ["{at(900)} 900 0"]
  })
}

type Micros = Int where 1 <= it <= 999

test "wherever a time is given, what's finer than a millisecond makes no difference" (
  micros: Micros,
) {
  with_server(() => {
    acme = add_client("acme")
    for ms in [0, 5000] { _ = acme.upload(ms, jam("a")) }
    for list in ["culprits", "incidents", "snapshots"] {
      for place in ["?from=", "?to=", "/"] {
        for ms in [-1000, -1, 0] {
          exact = "/{list}{place}{at(ms)}"
          expect acme.get(exact.replace("Z", "{micros.zero_pad(3)}Z")).body == acme.get(exact).body
        }
      }
    }
  })
}

// ## Query parameters

test "a mistyped question is refused, and doesn't get another question's answer" {
  with_server(() => {
    (acme, bolt) = (add_client("acme"), add_client("bolt"))
    for time in ["2027-01-04T15:00:00Z", "2027-01-05T15:00:00Z"] {
      _ = acme.upload_at(time, jam("LOCK t"))
    }

    expect acme.get("/culprits?from=2027-01-05T00:00:00Z").int_at("waited_ms") == 1000
    expect acme.get("/culprits?after=").int_at("waited_ms") == 2000
    for list in ["culprits", "incidents", "snapshots"] {
      expect refused(acme.get("/{list}?form=2027-01-05T00:00:00Z")) == "form"
      expect refused(acme.get("/{list}?from=")) == "from"
    }

    expect refused(acme.break_down("by=hour&tz=Asia/Tokyo")) == "tz"
    expect refused(acme.break_down("bye=hour")) == "bye"
    expect parts(acme.break_down("by=hour&zone=Asia/Tokyo")) == ["00 2000"]

    incident = "/incidents/2027-01-04T15:00:00Z"
    expect acme.get("{incident}?limit=1").status() == 200
    expect refused(acme.get("{incident}?from=2027-01-04T00:00:00Z")) == "from"

    mistyped = "/clients/{acme.id}/culprits?form=x"
    expect anonymous().get(mistyped).status() == 401
    expect bolt.reader.get(mistyped).status() == 404
  })
}

// A target that works on each GET route but /healthz, and that's ready for one more parameter.
fn Client.targets(self) -> List<Text> {
  _ = @upload(0, jam("a"))
  pages: List<Text> = [
    "/culprits?",
    "{@culprit_path()}?by=hour&",
    "/incidents?",
    "/incidents/{at(0)}?",
    "/snapshots?",
    "/snapshots/{at(0)}?",
  ]
  ["/clients?"] + pages.map(page => "/clients/{@id}{page}")
}

const parameter_names: List<Str> = ["from", "to", "limit", "after", "by", "zone"]

// No parameter can be "!". So whether a route takes this one or not, any other reply has ignored
// it.
test "no route ignores a parameter, whatever its name and however that's written" (drawn: Text) {
  set_time_limit(120s)
  with_server(() => {
    acme = add_client("acme")
    for target in acme.targets() {
      expect acme.reader.get(target).status() == 200
      for name in parameter_names + ["From", "from[]", " to", "", drawn.first_bytes(40)] {
        all_escaped = name.bytes.map(byte => "%{byte.hex(2)}").join("")
        for written in [name.percent_encode(), all_escaped] {
          reply = acme.reader.get("{target}{written}=!")
          expect reply.status() == 400 and reply.text_at("error").starts_with(name)

          // A bad `after` is only named in the message, and an empty name is no field.
          if name is not "after" | "" { expect refused(reply) == name }
        }
      }

      for name in ["from", "to", "form"] {
        for ending in ["", "=", "=&limit=1"] {
          expect acme.reader.get("{target}{name}{ending}").status() == 400
        }

        expect refused(acme.reader.get("{target}{name}=")) == name
      }
    }

    expect anonymous().get("/healthz?form=x").status() == 200
  })
}

test "a caller who's refused for their token gets the same, whatever the query" {
  with_server(() => {
    (acme, bolt) = (add_client("acme"), add_client("bolt"))
    for target in acme.targets() {
      for query in ["form=x", "from="] {
        expect anonymous().get("{target}{query}").status() == 401
        expect acme.collector.get("{target}{query}").status() == 403
        if target != "/clients?" { expect bolt.reader.get("{target}{query}").status() == 404 }
      }
    }
  })
}

// ## Background sessions

const lock_t = running(1, "LOCK t")
const select_1 = waiting(2, 1, "SELECT 1")
const vacuum = waiting(3, 1, "VACUUM")
const mixed_jam: List<Session> = [lock_t, select_1, in_background(vacuum)]

// Uploads that jam, with this JSON as each session's `background`.
fn Client.upload_marks(self, ms: Int, marks: [Str; 3]) -> Reply {
  var listed = List<Text>()
  for i, session in [lock_t, select_1, vacuum] {
    listed.push(json.encode(session).replace("}", ",\"background\":{marks[i]}}"))
  }

  @post(upload_body("{at(ms)}", "[{listed.join(",")}]"))
}

test "a snapshot shows the mark on its background sessions, and no such field on the rest" {
  with_server(() => {
    acme = add_client("acme")
    expect acme.upload_marks(0, ["false", "null", "true"]).status() == 201
    shown = acme.get("/snapshots/{at(0)}")
    expect List.filled_by(shown.int_at("sessions.size"), i => shown.json_at("sessions.{i}")) == [
      `{"id":1,"state":"active","statement":"LOCK t","waits_for":[]}`,
      `{"id":2,"state":"active","statement":"SELECT 1","waits_for":[1]}`,
      `{"id":3,"state":"active","statement":"VACUUM","waits_for":[1],"background":true}`,
    ]
  })
}

test "a snapshot can't be sent again with a kept session marked otherwise" {
  with_server(() => {
    acme = add_client("acme")
    expect acme.upload(0, mixed_jam).status() == 201
    expect acme.upload_marks(0, ["false", "null", "true"]).status() == 200
    expect acme.upload(0, mixed_jam + [in_background(running(9, "a bystander"))]).status() == 200
    expect acme.upload(0, [lock_t, select_1, vacuum]).status() == 409
    expect acme.upload_marks(0, ["true", "null", "true"]).status() == 409
  })
}

test "a mark that isn't true, false or null is refused, and the reply says which" {
  with_server(() => {
    acme = add_client("acme")
    for mark in [`"yes"`, `"true"`, `""`, "1", "0", "[]", `{}`] {
      refusal = acme.upload_marks(1000, ["false", "null", mark])
      expect refusal.status() == 400 and refusal.body.contains("sessions[2].background")
    }

    expect stored("select count(*) from snapshot") == ["0"]
  })
}

test "a background session's waiting isn't counted, and nobody is blamed for it" {
  with_server(() => {
    acme = add_client("acme")
    expect acme.upload(0, mixed_jam).int_at("waiting_sessions") == 1

    ranking = acme.get("/culprits")
    expect ranking.int_at("waited_ms") == 1000 and ranked(ranking) == ["1000 running [lock t]"]
    expect parts(acme.break_down("by=waiter")) == ["select ? 1000"]
    expect columns(acme.get("/snapshots"), "items", ["waiting_sessions", "waited_ms"]) == ["1 1000"]

    shown = acme.get("/snapshots/{at(0)}")
    expect shown.int_at("waited_ms") == 1000
    expect columns(shown, "culprits", ["blamed_ms", "session_ids"]) == ["1000 [1]"]
    expect shown.json_at("sessions") == json.encode(mixed_jam)
  })
}

const background_jam: List<Session> = [lock_t, in_background(vacuum)]

test "a snapshot in which only background sessions wait is kept, with no culprit or incident" {
  with_server(() => {
    acme = add_client("acme")
    receipt = acme.upload(0, background_jam)
    expect receipt.status() == 201 and receipt.int_at("waiting_sessions") == 0
    expect acme.get("/culprits").body
      == `{"waited_ms":0,"culprit_ms":0,"circular_ms":0,"culprits":[],"next":null}`
    expect spans(acme.get("/incidents")) == []

    shown = acme.get("/snapshots/{at(0)}")
    expect shown.int_at("waited_ms") == 0 and shown.json_at("culprits") == "[]"
    expect shown.json_at("sessions") == json.encode(background_jam)
  })
}

test "a background head is blamed as any other is, under the same entry" {
  with_server(() => {
    acme = add_client("acme")
    head = running(1, "VACUUM", application: "cron")
    _ = acme.upload(0, [in_background(head), waiting(2, 1), waiting(3, 2)])
    _ = acme.upload(1000, [head, waiting(2, 1), waiting(3, 2)])

    ranking = acme.get("/culprits")
    expect ranked(ranking) == ["4000 running [vacuum]"]
    expect ranking.int_at("culprits.0.snapshots") == 2
    expect parts(acme.break_down("by=application")) == ["cron 4000"]
  })
}

test "a late snapshot in which only background sessions wait joins no incidents" {
  with_server(() => {
    acme = add_client("acme")
    for ms in [0, 2000] { _ = acme.upload(ms, mixed_jam) }
    expect acme.upload(1000, background_jam).status() == 201
    expect columns(acme.get("/incidents"), "items", [
      "snapshots", "waited_ms", "peak_waiting_sessions",
    ]) == ["1 1000 1", "1 1000 1"]
    expect acme.get("/incidents/{at(1000)}").status() == 404
  })
}

const lock_a = waiting(1, 2, "LOCK a", application: "x")
const lock_b = waiting(2, 1, "LOCK b", application: "y")

test "a background session brings nothing to a circle, or to a session that isn't listed" {
  with_server(() => {
    acme = add_client("acme")
    _ = acme.upload(0, [lock_a, lock_b, Session { ..vacuum, waits_for: [1, 99], background: true }])

    ranking = acme.get("/culprits")
    expect ranked(ranking) == ["2000 circular_wait [lock a,lock b]"]
    expect ranking.int_at("waited_ms") == 2000 and ranking.int_at("circular_ms") == 2000
    expect parts(acme.break_down("by=application")) == ["x 1000", "y 1000"]
  })
}

test "a mark is for its snapshot alone, and still counts when that's worked out again" {
  with_server(() => {
    acme = add_client("acme")
    for ms in [0, 1000] { _ = acme.upload(ms, mixed_jam) }
    _ = acme.upload(600, [lock_t, select_1, vacuum])

    expect ranked(acme.get("/culprits")) == ["2600 running [lock t]"]
    expect columns(acme.break_down("by=waiter"), "parts", ["name", "blamed_ms", "snapshots"])
      == ["select ? 2000 3", "vacuum 600 1"]
    expect columns(acme.get("/incidents"), "items", ["peak_waiting_sessions"]) == ["2"]
  })
}

test "a background waiter brings the time of those behind it, and none of its own" {
  with_server(() => {
    acme = add_client("acme")
    _ = acme.upload(0, background_jam + [waiting(4, 3), waiting(5, 3)])
    expect ranked(acme.get("/culprits")) == ["2000 running [lock t]"]
    expect parts(acme.break_down("by=waiter")) == ["vacuum 2000"]
  })
}

test "a circle has one entry however it's marked, and a member that has no time has no part" {
  with_server(() => {
    acme = add_client("acme")
    _ = acme.upload(0, [in_background(lock_a), lock_b])
    expect columns(acme.get("/snapshots/{at(0)}"), "culprits", ["session_ids"]) == ["[1,2]"]
    expect parts(acme.break_down("by=application")) == ["y 1000"]
    expect parts(acme.break_down("by=waiter")) == ["lock b 1000"]

    _ = acme.upload(500, [in_background(lock_a), in_background(lock_b), vacuum])
    expect parts(acme.break_down("by=application")) == ["y 1000", "x 500"]
    expect parts(acme.break_down("by=waiter")) == ["lock b 1000", "vacuum 500"]

    _ = acme.upload(1500, [lock_a, lock_b])
    expect ranked(acme.get("/culprits")) == ["3500 circular_wait [lock a,lock b]"]
    expect columns(acme.get("/snapshots"), "items", ["has_circular_wait"])
      == ["true", "true", "true"]
  })
}

test "a circle of background sessions that holds no ordinary one up isn't reported" {
  with_server(() => {
    acme = add_client("acme")
    circle: List<Session> = [in_background(lock_a), in_background(lock_b)]
    _ = acme.upload(0, circle)
    _ = acme.upload(1000, circle + [running(8, "a"), waiting(9, 8)])

    expect ranked(acme.get("/culprits")) == ["1000 running [a]"]
    expect acme.get("/snapshots/{at(0)}").json_at("culprits") == "[]"
    fields: List<Str> = ["waited_ms", "has_circular_wait"]
    expect columns(acme.get("/snapshots"), "items", fields) == ["0 false", "1000 false"]
    expect columns(acme.get("/incidents"), "items", fields) == ["1000 false"]
  })
}

// Session 2004 waits for some heads, and last of all for a circle of background sessions.
fn heads_and_background_circle(head_count: Size) -> List<Session> {
  heads = List.filled_by(head_count, i => running(i + 1, "LOCK t"))
  heads + [
    in_background(waiting(2002, 2003)),
    in_background(waiting(2003, 2002)),
    Session { ..running(2004, "SELECT 1"), waits_for: heads.map(head => head.id) + [2002] },
  ]
}

fn Client.circle_flags(self, list: Str) -> List<Text> {
  columns(@get("/{list}"), "items", ["has_circular_wait"])
}

test "a circle whose time a late snapshot takes away no longer sets has_circular_wait" {
  is_late = each(true, false)
  with_server(() => {
    acme = add_client("acme")
    if not is_late { _ = acme.upload(999, []) }
    _ = acme.upload(1000, heads_and_background_circle(1))
    if is_late {
      expect acme.circle_flags("snapshots") == ["true"]
      expect acme.get("/culprits").int_at("circular_ms") == 500
      _ = acme.upload(999, [])
    }

    ranking = acme.get("/culprits")
    expect ranked(ranking) == ["1 running [lock t]"] and ranking.int_at("circular_ms") == 0
    expect acme.circle_flags("snapshots") == ["false", "false"]
    expect acme.circle_flags("incidents") == ["false"]
  })
}

test "a circle that a late snapshot gives some time sets has_circular_wait" {
  is_late = each(true, false)
  with_server(() => {
    acme = add_client("acme")
    if not is_late { _ = acme.upload(0, []) }
    _ = acme.upload(1050, heads_and_background_circle(1000))
    if is_late {
      expect acme.circle_flags("snapshots") == ["false"]
      _ = acme.upload(0, [])
    }

    ranking = acme.get("/culprits")
    expect ranking.int_at("waited_ms") == 1050 and ranking.int_at("circular_ms") == 1
    expect acme.circle_flags("snapshots") == ["false", "true"]
    expect acme.circle_flags("incidents") == ["true"]
  })
}

// ## Drawn histories
// Their snapshots have chains, circles, idle heads and unlisted blockers. They share their
// sessions' ids, so joining links from two of them would change the answers.

test "two clients' drawn histories get the plain version's answers, on every page" (seed: u64) {
  set_time_limit(5m)
  with_server(() => {
    var rng = random.new(seed)
    clients = [add_client("acme"), add_client("bolt")]
    histories = [plain.draw_history(edit rng, 7), plain.draw_history(edit rng, 7)]
    for turn in 0..7 {
      for i, client in clients {
        (new, repeat) = (histories[i][turn], histories[i][rng.below(turn + 1)])
        expect client.send(new).status() == 201
        expect client.send(Taken { ..repeat, sessions: repeat.sessions.reversed() }).status() == 200
      }
    }

    for i, client in clients {
      worked = plain.work_out(histories[i])
      for snapshot in worked { expect_snapshot_page(client, snapshot) }
      expect_period(client, worked, 0, 60_000)
      expect_breakdowns(edit rng, client, worked, 0, 60_000)

      (a, b) = (plain.draw_time(edit rng, worked), plain.draw_time(edit rng, worked))
      expect_period(client, worked, min(a, b), max(a, b))
      expect_breakdowns(edit rng, client, worked, min(a, b), max(a, b))
      for ms in [a, b] { expect_incident_at(client, worked, ms) }
    }
  })
}

// Whole rows, so that a column which is added later is compared too.
fn saved_rows(client: Client) -> List<Text> {
  stored("""
    select client_id, to_jsonb(snapshot) - 'client_id' from snapshot
    union all select client_id, to_jsonb(blame) - 'client_id' from blame
    union all select client_id, to_jsonb(split) - 'client_id' - 'label_ids' from split
    order by 2
    """)
    .filter_map(row => row.strip_prefix("{client.id} ").map(rest => Text(rest)))
}

test "the same is saved in any order, even where a millisecond decides who's named" (seed: u64) {
  set_time_limit(120s)
  with_server(() => {
    var rng = random.new(seed)
    (shuffled, in_order) = (add_client("acme"), add_client("bolt"))
    history = plain.draw_brief_history(edit rng, 8)
    for new in history { _ = shuffled.send(new) }
    for new in history.sorted_by(each => each.ms) { _ = in_order.send(new) }

    worked = plain.work_out(history)
    for snapshot in worked { expect_snapshot_page(shuffled, snapshot) }
    expect_period(shuffled, worked, 0, 60_000)
    expect saved_rows(shuffled) == saved_rows(in_order)
  })
}

// For each snapshot's place in time, the transactions that last wrote it and its blame.
fn writers_by_place() -> Map<Text, Text> {
  rows = stored("""
    select concat_ws(' ', taken_at, covered_ms, part) || '|' || snapshot.xmin::text,
      max(blame.xmin::text)
    from snapshot left join blame using (client_id, taken_at) group by 1
    """)
  Map.of(rows, row => (Text(row.cut('|').0), row))
}

test "an upload leaves alone each snapshot whose place in time it doesn't change" (seed: u64) {
  set_time_limit(120s)
  with_server(() => {
    var rng = random.new(seed)
    acme = add_client("acme")
    for new in plain.draw_history(edit rng, 7) {
      before = writers_by_place()
      expect acme.send(new).status() == 201
      for place, writers in writers_by_place() {
        if before.has(place) { expect writers == before[place] }
      }
    }
  })
}

// ## Races and failures

// Some sessions wait for one, which runs "a" or "b". Ticks are half a second apart. There are few
// choices, so that two uploads are often for the same time.
data Upload { tick: Tick, waiters: Waiters, is_b: Bool, is_slow: Bool }
type Tick = Int where 0 <= it <= 11
type Waiters = Int where 0 <= it <= 2

fn Upload.taken(self) -> Taken {
  Taken {
    ms: @tick * 500,
    interval_ms: if @is_slow { 1000 } else { 400 },
    sessions: jam(if @is_b { "b" } else { "a" }, @waiters),
  }
}

type Step = upload(Upload) | crash
type Steps = List<Step> where it.size <= 12

test "the service agrees with its plain version, whatever is sent and in any order" (steps: Steps) {
  set_time_limit(120s)
  with_server(() => {
    acme = add_client("acme")
    var kept = List<Upload>()
    for step in steps {
      match step {
        :upload(sent) => if kept.first_where(each => each.tick == sent.tick) is some(first) {
          is_same = first.waiters == sent.waiters
            and first.is_slow == sent.is_slow
            and (first.is_b == sent.is_b or sent.waiters == 0)
          expect acme.send(sent.taken()).status() == if is_same { 200 } else { 409 }
        } else {
          expect acme.send(sent.taken()).status() == 201
          kept.push(sent)
        }
        :crash => {
          kill()
          start([])
        }
      }
    }

    expect_plain_answers(acme, kept.map(sent => sent.taken()))
  })
}

// Each of these changes how long the one after it stands for.
const backlog: List<Taken> = [
  Taken { ms: 1000, interval_ms: 1000, sessions: jam("b", 2) },
  Taken { ms: 0, interval_ms: 1000, sessions: jam("a") },
  Taken { ms: 500, interval_ms: 1000, sessions: jam("a") },
]

test "snapshots that are sent at once, each twice, count once and add up all the while" {
  set_time_limit(120s)
  with_server(() => {
    acme = add_client("acme")
    replies = simulate(only: [], () => tasks.map_index(8, i => {
      if i < 6 { acme.send(backlog[i % 3]) } else { acme.get("/culprits") }
    }))

    for i in 0..3 {
      expect [replies[i].status(), replies[i + 3].status()].sorted() == [200, 201]
    }

    for ranking in replies[6..] {
      expect ranking.int_at("culprit_ms") == ranking.int_at("waited_ms")
    }

    expect_plain_answers(acme, backlog)
  })
}

test "a breakdown that's read during uploads has all of its culprit's time, under its names" {
  set_time_limit(120s)
  with_server(() => {
    acme = add_client("acme")
    _ = acme.upload(1000, jam("a"))
    path = "{acme.culprit_path()}?by=waiter"

    // Both uploads are late, and have the same new statement.
    replies = simulate(only: [], () => tasks.map_index(4, i => {
      if i < 2 {
        acme.upload(i * 600, [running(0, "a"), waiting(1, 0, "b")])
      } else {
        acme.get(path)
      }
    }))

    for reply in replies[..2] { expect reply.status() == 201 }
    for reply in replies[2..] {
      times = columns(reply, "parts", ["blamed_ms"]).filter_map(ms => ms.to_int())
      expect times.sum() == reply.int_at("culprit.blamed_ms")
      expect not columns(reply, "parts", ["name"]).has("null")
    }

    expect parts(acme.get(path)) == ["b 1600", "select * from t 400"]
  })
}

test "in any order of events, nothing is saved with a token once it's known to be replaced" {
  set_time_limit(120s)
  with_server(() => {
    acme = add_client("acme")
    (statuses, saved_by_then) = simulate(
      only: [],
      () => tasks.all(
        () => tasks.map(backlog, sent => acme.send(sent).status()),
        () => {
          _ = new_token("acme-collector", acme.id, "collector")
          stored("select count(*) from snapshot")
        },
      ),
    )

    expect statuses.all(status => status is 201 | 401)
    expect saved_by_then == ["{statuses.count(status => status == 201)}"]
    expect stored("select count(*) from snapshot") == saved_by_then
  })
}

test "whatever fails during a late upload, it's saved whole or not at all, and a retry is safe" {
  set_time_limit(120s)
  with_server(() => {
    acme = add_client("acme")
    for sent in backlog[..2] { _ = acme.send(sent) }

    reply = simulate(() => acme.send(backlog[2]))
    wait(1m)  // An upload that lost its connection may still be running.
    is_saved = acme.get("/snapshots").int_at("items.size") == 3
    if reply.end is :status(201) { expect is_saved }
    expect_plain_answers(acme, if is_saved { backlog[..] } else { backlog[..2] })
    expect columns(acme.break_down("by=waiter"), "parts", ["name"]) == ["select * from t"]

    expect acme.send(backlog[2]).status() == if is_saved { 200 } else { 201 }
    expect_plain_answers(acme, backlog)
  })
}

// ## Access

test "two clients' snapshots don't mix, even at the same times and with the same statements" {
  with_server(() => {
    (acme, bolt) = (add_client("acme"), add_client("bolt"))
    others = [
      Taken { ..backlog[0], sessions: jam("b") },
      Taken { ..backlog[2], sessions: jam("a", 0) },
    ]
    for sent in others { _ = bolt.send(sent) }
    for sent in backlog { _ = acme.send(sent) }
    expect_plain_answers(acme, backlog)
    expect_plain_answers(bolt, others)
  })
}

// Bolt's secret snapshot is between two of Acme's, at the time of a third, and has their statement.
test "nothing that a client is sent depends on another's snapshots, even a refusal" {
  set_time_limit(10m)
  two_worlds.run(with_server, worlds => {
    (acme, bolt) = (add_client("acme"), add_client("bolt"))
    _ = acme.upload(0, jam("lock t"))
    _ = worlds.secretly(
      owner: bolt.reader,
      outsiders: [acme.reader, acme.collector, anonymous()],
      () => bolt.upload(500, jam("lock t", 2) + [waiting(7, 7, "lock payroll")]),
    )

    for ms in [1000, 500] {
      _ = acme.get("/snapshots/{at(500)}")
      _ = acme.get("/incidents/{at(500)}")
      _ = acme.upload(ms, jam("lock t"))
    }

    _ = acme.upload(500, jam("lock payroll"))
    breakdown = "culprits/{acme.get("/culprits").text_at("culprits.0.fingerprint")}?by=waiter"
    for client in [acme, bolt] {
      pages: List<Text> = [
        "snapshots/{at(500)}",
        "incidents/{at(500)}",
        "culprits?limit=1",
        breakdown,
      ]
      worlds.also_get(pages.map(page => "/clients/{client.id}/{page}"))
    }
  })
}

fn set_up_customer(name: Str) -> Customer {
  client = add_client(name)

  // A page's `next` is made of a time, so each needs its own, or one's would look like the other's.
  first_ms = Int(name.bytes[0]) * 60_000
  own = Name.of(name)
  for i, state in State.all {
    head = Session {
      ..running(0, "lock table {name}"),
      state,
      user: own,
      application: own,
      host: own,
      background: true,
    }

    _ = client.upload(first_ms + [0, 1000, 5000][i], [head, waiting(1, 0)])
  }

  _ = client.get("/snapshots/{at(first_ms)}")
  _ = client.break_down("by=hour&zone=Europe/Berlin")
  page = "/incidents/{at(first_ms)}?limit=1"
  _ = client.get("{page}&after={client.get(page).text_at("ranking.next")}")

  // A reader's list of clients has one page, so the position in it has to be the consultant's.
  _ = post_client(consultant(), "spare {client.id}")
  _ = client.reader.get("/clients?after={consultant().get("/clients?limit=1").text_at("next")}")
  Customer {
    people: [client.reader, client.collector],
    staff: [consultant()],
    staff_only: ["POST /clients", "/clients/:client_id/tokens/:kind"],
    refused: [(client.reader, "POST /*"), (client.collector, "/clients/*")],
  }
}

// This finds each route by itself, and fails if one client can see or change another's data.
test "each route keeps clients apart" {
  set_time_limit(5m)
  access_test.run(with_server, set_up_customer)
}
