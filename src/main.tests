// These tests run the real server beside an empty database, on a simulated network and clock.
import keys { FakeKeys }
import random
import sql
import tasks
import server/access_test { Customer }
import server/db { Schema }
import server/scenarios { Reply, TestClient, anonymous, as_user, checkpoint, kill, start, wait }
import server/test_db
import server/two_worlds
import ./plain { Taken }
import ./scenes/calls {
  Client, add_client, columns, consultant, fields_at, new_token, part_fields, parts, post_client,
  ranked, refused, sign_in_as, span, spans, stored, upload_body, with_token, write_directly,
}
import ./scenes/compare {
  expect_breakdowns, expect_incident_at, expect_period, expect_plain_answers, expect_snapshot_page,
}
import ./scenes/samples { at, in_background, jam, running, waiting }
import ./sessions { Name, Session, State }

with scenarios

pub const consultant_token: Str = "the consultant's token for tests"

// The test database accepts any client, so its password is empty.
pub fn fake_keys() -> FakeKeys {
  FakeKeys.with_keys([("DATABASE_URL", "".bytes), ("CONSULTANT_TOKEN", consultant_token.bytes)])
}

with Keys, KeyChecks = fake_keys()

pub fn with_server(scene: fn()) { test_db.run(main, database.Migrations.steps, scene) }

// The database has had only its first migrations, and then these inserts.
pub fn with_older_database(
  migrations: Size,
  inserts: [sql.Sql],
  autostart: Bool = true,
  scene: fn(),
) {
  steps = database.Migrations.steps[..migrations]
  test_db.run(main, steps, autostart: autostart, inserts: inserts, scene)
}

// ## Drawn histories
// Their snapshots have chains, circles, idle heads and unlisted blockers. They share their
// sessions' ids, so joining links from two of them would change the answers.

test "two clients' drawn histories get the plain version's answers, on every page" (seed: u64) {
  set_time_limit(5m)
  with_server(() => {
    var rng = random.new(seed)
    clients = [add_client("acme"), add_client("bolt")]
    histories = [plain.draw_history(edit rng, 7), plain.draw_history(edit rng, 7)]
    for turn in 0..7 {
      for i, client in clients {
        (new, repeat) = (histories[i][turn], histories[i][rng.below(turn + 1)])
        expect client.send(new).status() == 201
        expect client.send(Taken { ..repeat, sessions: repeat.sessions.reversed() }).status() == 200
      }
    }

    for i, client in clients {
      worked = plain.work_out(histories[i])
      for snapshot in worked { expect_snapshot_page(client, snapshot) }
      expect_period(client, worked, 0, 60_000)
      expect_breakdowns(edit rng, client, worked, 0, 60_000)

      (a, b) = (plain.draw_time(edit rng, worked), plain.draw_time(edit rng, worked))
      expect_period(client, worked, min(a, b), max(a, b))
      expect_breakdowns(edit rng, client, worked, min(a, b), max(a, b))
      for ms in [a, b] { expect_incident_at(client, worked, ms) }
    }
  })
}

// Whole rows, so that a column which is added later is compared too.
fn saved_rows(client: Client) -> List<Text> {
  stored("""
    select client_id, to_jsonb(snapshot) - 'client_id' from snapshot
    union all select client_id, to_jsonb(blame) - 'client_id' from blame
    union all select client_id, to_jsonb(split) - 'client_id' - 'label_ids' from split
    order by 2
    """)
    .filter_map(row => row.strip_prefix("{client.id} ").map(rest => Text(rest)))
}

test "the same is saved in any order, even where a millisecond decides who's named" (seed: u64) {
  set_time_limit(120s)
  with_server(() => {
    var rng = random.new(seed)
    (shuffled, in_order) = (add_client("acme"), add_client("bolt"))
    history = plain.draw_brief_history(edit rng, 8)
    for new in history { _ = shuffled.send(new) }
    for new in history.sorted_by(each => each.ms) { _ = in_order.send(new) }

    worked = plain.work_out(history)
    for snapshot in worked { expect_snapshot_page(shuffled, snapshot) }
    expect_period(shuffled, worked, 0, 60_000)
    expect saved_rows(shuffled) == saved_rows(in_order)
  })
}

// For each snapshot's place in time, the transactions that last wrote it and its blame.
fn writers_by_place() -> Map<Text, Text> {
  rows = stored("""
    select concat_ws(' ', taken_at, covered_ms, part) || '|' || snapshot.xmin::text,
      max(blame.xmin::text)
    from snapshot left join blame using (client_id, taken_at) group by 1
    """)
  Map.of(rows, row => (Text(row.cut('|').0), row))
}

test "an upload leaves alone each snapshot whose place in time it doesn't change" (seed: u64) {
  set_time_limit(120s)
  with_server(() => {
    var rng = random.new(seed)
    acme = add_client("acme")
    for new in plain.draw_history(edit rng, 7) {
      before = writers_by_place()
      expect acme.send(new).status() == 201
      for place, writers in writers_by_place() {
        if before.has(place) { expect writers == before[place] }
      }
    }
  })
}

// ## Races and failures

// Some sessions wait for one, which runs "a" or "b". Ticks are half a second apart. There are few
// choices, so that two uploads are often for the same time.
data Upload { tick: Tick, waiters: Waiters, is_b: Bool, is_slow: Bool }
type Tick = Int where 0 <= it <= 11
type Waiters = Int where 0 <= it <= 2

fn Upload.taken(self) -> Taken {
  Taken {
    ms: @tick * 500,
    interval_ms: if @is_slow { 1000 } else { 400 },
    sessions: jam(if @is_b { "b" } else { "a" }, @waiters),
  }
}

type Step = upload(Upload) | crash
type Steps = List<Step> where it.size <= 12

test "the service agrees with its plain version, whatever is sent and in any order" (steps: Steps) {
  set_time_limit(120s)
  with_server(() => {
    acme = add_client("acme")
    var kept = List<Upload>()
    for step in steps {
      match step {
        :upload(sent) => if kept.first_where(each => each.tick == sent.tick) is some(first) {
          is_same = first.waiters == sent.waiters
            and first.is_slow == sent.is_slow
            and (first.is_b == sent.is_b or sent.waiters == 0)
          expect acme.send(sent.taken()).status() == if is_same { 200 } else { 409 }
        } else {
          expect acme.send(sent.taken()).status() == 201
          kept.push(sent)
        }
        :crash => {
          kill()
          start([])
        }
      }
    }

    expect_plain_answers(acme, kept.map(sent => sent.taken()))
  })
}

// Each of these changes how long the one after it stands for.
const backlog: List<Taken> = [
  Taken { ms: 1000, interval_ms: 1000, sessions: jam("b", 2) },
  Taken { ms: 0, interval_ms: 1000, sessions: jam("a") },
  Taken { ms: 500, interval_ms: 1000, sessions: jam("a") },
]

test "snapshots that are sent at once, each twice, count once and add up all the while" {
  set_time_limit(120s)
  with_server(() => {
    acme = add_client("acme")
    replies = simulate(only: [], () => tasks.map_index(8, i => {
      if i < 6 { acme.send(backlog[i % 3]) } else { acme.get("/culprits") }
    }))

    for i in 0..3 {
      expect [replies[i].status(), replies[i + 3].status()].sorted() == [200, 201]
    }

    for ranking in replies[6..] {
      expect ranking.int_at("culprit_ms") == ranking.int_at("waited_ms")
    }

    expect_plain_answers(acme, backlog)
  })
}

test "a breakdown that's read during uploads has all of its culprit's time, under its names" {
  set_time_limit(120s)
  with_server(() => {
    acme = add_client("acme")
    _ = acme.upload(1000, jam("a"))
    path = "{acme.culprit_path()}?by=waiter"

    // Both uploads are late, and have the same new statement.
    replies = simulate(only: [], () => tasks.map_index(4, i => {
      if i < 2 {
        acme.upload(i * 600, [running(0, "a"), waiting(1, 0, "b")])
      } else {
        acme.get(path)
      }
    }))

    for reply in replies[..2] { expect reply.status() == 201 }
    for reply in replies[2..] {
      times = columns(reply, "parts", ["blamed_ms"]).filter_map(ms => ms.to_int())
      expect times.sum() == reply.int_at("culprit.blamed_ms")
      expect not columns(reply, "parts", ["name"]).has("null")
    }

    expect parts(acme.get(path)) == ["b 1600", "select * from t 400"]
  })
}

test "in any order of events, nothing is saved with a token once it's known to be replaced" {
  set_time_limit(120s)
  with_server(() => {
    acme = add_client("acme")
    (statuses, saved_by_then) = simulate(
      only: [],
      () => tasks.all(
        () => tasks.map(backlog, sent => acme.send(sent).status()),
        () => {
          _ = new_token("acme-collector", acme.id, "collector")
          stored("select count(*) from snapshot")
        },
      ),
    )

    expect statuses.all(status => status is 201 | 401)
    expect saved_by_then == ["{statuses.count(status => status == 201)}"]
    expect stored("select count(*) from snapshot") == saved_by_then
  })
}

test "whatever fails during a late upload, it's saved whole or not at all, and a retry is safe" {
  set_time_limit(120s)
  with_server(() => {
    acme = add_client("acme")
    for sent in backlog[..2] { _ = acme.send(sent) }

    reply = simulate(() => acme.send(backlog[2]))
    wait(1m)  // An upload that lost its connection may still be running.
    is_saved = acme.get("/snapshots").int_at("items.size") == 3
    if reply.end is :status(201) { expect is_saved }
    expect_plain_answers(acme, if is_saved { backlog[..] } else { backlog[..2] })
    expect columns(acme.break_down("by=waiter"), "parts", ["name"]) == ["select * from t"]

    expect acme.send(backlog[2]).status() == if is_saved { 200 } else { 201 }
    expect_plain_answers(acme, backlog)
  })
}

// ## Access

test "two clients' snapshots don't mix, even at the same times and with the same statements" {
  with_server(() => {
    (acme, bolt) = (add_client("acme"), add_client("bolt"))
    others = [
      Taken { ..backlog[0], sessions: jam("b") },
      Taken { ..backlog[2], sessions: jam("a", 0) },
    ]
    for sent in others { _ = bolt.send(sent) }
    for sent in backlog { _ = acme.send(sent) }
    expect_plain_answers(acme, backlog)
    expect_plain_answers(bolt, others)
  })
}

// Bolt's secret snapshot is between two of Acme's, at the time of a third, and has their statement.
test "nothing that a client is sent depends on another's snapshots, even a refusal" {
  set_time_limit(10m)
  two_worlds.run(with_server, worlds => {
    (acme, bolt) = (add_client("acme"), add_client("bolt"))
    _ = acme.upload(0, jam("lock t"))
    _ = worlds.secretly(
      owner: bolt.reader,
      outsiders: [acme.reader, acme.collector, anonymous()],
      () => bolt.upload(500, jam("lock t", 2) + [waiting(7, 7, "lock payroll")]),
    )

    for ms in [1000, 500] {
      _ = acme.get("/snapshots/{at(500)}")
      _ = acme.get("/incidents/{at(500)}")
      _ = acme.upload(ms, jam("lock t"))
    }

    _ = acme.upload(500, jam("lock payroll"))
    breakdown = "culprits/{acme.get("/culprits").text_at("culprits.0.fingerprint")}?by=waiter"
    for client in [acme, bolt] {
      pages: List<Text> = [
        "snapshots/{at(500)}",
        "incidents/{at(500)}",
        "culprits?limit=1",
        breakdown,
      ]
      worlds.also_get(pages.map(page => "/clients/{client.id}/{page}"))
    }
  })
}

fn set_up_customer(name: Str) -> Customer {
  client = add_client(name)

  // A page's `next` is made of a time, so each needs its own, or one's would look like the other's.
  first_ms = Int(name.bytes[0]) * 60_000
  own = Name.of(name)
  for i, state in State.all {
    head = Session {
      ..running(0, "lock table {name}"),
      state,
      user: own,
      application: own,
      host: own,
      background: true,
    }

    _ = client.upload(first_ms + [0, 1000, 5000][i], [head, waiting(1, 0)])
  }

  _ = client.get("/snapshots/{at(first_ms)}")
  _ = client.break_down("by=hour&zone=Europe/Berlin")
  page = "/incidents/{at(first_ms)}?limit=1"
  _ = client.get("{page}&after={client.get(page).text_at("ranking.next")}")

  // A reader's list of clients has one page, so the position in it has to be the consultant's.
  _ = post_client(consultant(), "spare {client.id}")
  _ = client.reader.get("/clients?after={consultant().get("/clients?limit=1").text_at("next")}")
  Customer {
    people: [client.reader, client.collector],
    staff: [consultant()],
    staff_only: ["POST /clients", "/clients/:client_id/tokens/:kind"],
    refused: [(client.reader, "POST /*"), (client.collector, "/clients/*")],
  }
}

// This finds each route by itself, and fails if one client can see or change another's data.
test "each route keeps clients apart" {
  set_time_limit(5m)
  access_test.run(with_server, set_up_customer)
}
