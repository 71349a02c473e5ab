// These tests run the real server beside an empty database, on a simulated network and clock.
import json
import keys { FakeKeys }
import random
import sql
import tasks
import server/access_test { Customer }
import server/db { Schema }
import server/scenarios { Reply, TestClient, anonymous, as_user, checkpoint, kill, start, wait }
import server/test_db
import server/two_worlds
import ./plain { Taken }
import ./scenes/calls {
  Client, add_client, columns, consultant, fields_at, new_token, part_fields, parts, post_client,
  ranked, refused, sign_in_as, span, spans, stored, upload_body, with_token, write_directly,
}
import ./scenes/compare {
  expect_breakdowns, expect_incident_at, expect_period, expect_plain_answers, expect_snapshot_page,
}
import ./scenes/samples { at, in_background, jam, running, waiting }
import ./sessions { Name, Session, State }

with scenarios

pub const consultant_token: Str = "the consultant's token for tests"

// The test database accepts any client, so its password is empty.
pub fn fake_keys() -> FakeKeys {
  FakeKeys.with_keys([("DATABASE_URL", "".bytes), ("CONSULTANT_TOKEN", consultant_token.bytes)])
}

with Keys, KeyChecks = fake_keys()

pub fn with_server(scene: fn()) { test_db.run(main, database.Migrations.steps, scene) }

// The database has had only its first migrations, and then these inserts.
pub fn with_older_database(
  migrations: Size,
  inserts: [sql.Sql],
  autostart: Bool = true,
  scene: fn(),
) {
  steps = database.Migrations.steps[..migrations]
  test_db.run(main, steps, autostart: autostart, inserts: inserts, scene)
}

// ## Rankings

test "culprits are ranked by what they cost others, and it all adds up" {
  with_server(() => {
    acme = add_client("acme")
    forgotten = Session { ..running(7, "UPDATE stock SET n = 1"), state: :idle_in_transaction }
    _ = acme.upload(0, [
      forgotten,
      waiting(8, 7, "alter table stock"),
      waiting(9, 8),
      running(5, "busy"),
    ])
    _ = acme.upload(1000, jam("update stock set n = 2", 3))
    _ = acme.upload(2000, jam("update stock set n = 3", 2))
    _ = acme.upload(2400, [waiting(1, 2, "lock a"), waiting(2, 1, "lock b"), waiting(3, 99)])

    ranking = acme.get("/culprits")
    expect ranked(ranking) == [
      "5000 running [update stock set n = ?]",
      "2000 idle_in_transaction [update stock set n = ?]",
      "800 circular_wait [lock a,lock b]",
      "400 unlisted []",
    ]
    expect ranking.int_at("waited_ms") == 8200
    expect ranking.int_at("culprit_ms") == 7400 and ranking.int_at("circular_ms") == 800
    expect columns(ranking, "culprits", ["snapshots", "first_seen_at", "last_seen_at"])[0]
      == "2 {at(1000)} {at(2000)}"
  })
}

test "links from different snapshots are never joined" {
  with_server(() => {
    acme = add_client("acme")

    // Taken together these would be a chain from 1 to 3, and then a circle.
    _ = acme.upload(0, [waiting(1, 2, "a"), running(2, "b"), running(3, "c")])
    _ = acme.upload(1000, [running(1, "a"), waiting(2, 3, "b"), running(3, "c")])
    _ = acme.upload(2000, [running(1, "a"), running(2, "b"), waiting(3, 1, "c")])
    expect ranked(acme.get("/culprits")).sorted()
      == ["1000 running [a]", "1000 running [b]", "1000 running [c]"]
  })
}

test "a blocker that's only listed in other snapshots stays unlisted, whichever comes first" {
  order = each([0, 1, 2], [2, 1, 0], [1, 0, 2], [0, 2, 1])
  with_server(() => {
    acme = add_client("acme")
    taken: List<List<Session>> = [
      [waiting(2, 3), running(3, "c")],
      [waiting(1, 2)],
      [running(2, "b"), waiting(3, 2)],
    ]
    for i in order { _ = acme.upload(i * 1000, taken[i]) }
    expect ranked(acme.get("/culprits")).sorted()
      == ["1000 running [b]", "1000 running [c]", "1000 unlisted []"]
  })
}

test "a ranking can be of one period, from its start up to its end" {
  with_server(() => {
    acme = add_client("acme")
    for i, statement in ["a", "b", "c"] { _ = acme.upload(i * 1000, jam(statement, i + 1)) }

    middle = acme.get("/culprits?from={at(1000)}&to={at(2000)}")
    expect ranked(middle) == ["2000 running [b]"] and middle.int_at("waited_ms") == 2000
    expect acme.get("/culprits?from={at(1)}").int_at("waited_ms") == 5000
    expect acme.get("/culprits?to={at(0)}").body
      == `{"waited_ms":0,"culprit_ms":0,"circular_ms":0,"culprits":[],"next":null}`
    expect acme.get("/culprits?from={at(1)}&to={at(0)}").status() == 400
    expect acme.get("/culprits?from=noon").status() == 400
  })
}

test "a period has the snapshot whose time it starts at, as that was uploaded" {
  with_server(() => {
    acme = add_client("acme")
    time = "2027-02-28T15:00:00.123456Z"  // Postgres's now() has microseconds.
    expect acme.upload_at(time, jam("a")).status() == 201
    expect ranked(acme.get("/culprits?from={time}")) == ["1000 running [a]"]
    expect ranked(acme.get("/culprits?to={time}")) == []
  })
}

test "a ranking's pages have each culprit once, even with ties, and the totals of them all" {
  with_server(() => {
    acme = add_client("acme")
    for i, statement in ["a", "b", "c"] { _ = acme.upload(i * 1000, jam(statement)) }

    first = acme.get("/culprits?limit=2")
    second = acme.get("/culprits?limit=2&after={first.text_at("next")}")
    expect ranked(first) + ranked(second) == ranked(acme.get("/culprits"))
    expect second.int_at("culprit_ms") == 3000 and second.json_at("next") == "null"
  })
}

test "each page of a ranking is worked out when it's asked for" {
  with_server(() => {
    acme = add_client("acme")
    for i, statement in ["a", "b", "c"] { _ = acme.upload(i * 1000, jam(statement, 3 - i)) }

    first = acme.get("/culprits?limit=1")
    _ = acme.upload(3000, jam("c", 5))
    second = acme.get("/culprits?after={first.text_at("next")}")
    expect ranked(first) == ["3000 running [a]"] and first.int_at("waited_ms") == 6000
    expect ranked(second) == ["2000 running [b]"] and second.int_at("waited_ms") == 11_000
  })
}

test "a ranking is for its client's readers and the consultant" {
  with_server(() => {
    (acme, bolt) = (add_client("acme"), add_client("bolt"))
    _ = acme.upload(0, jam("a"))
    _ = bolt.upload(0, jam("a", 2))
    expect ranked(acme.get("/culprits")) == ["1000 running [a]"]
    expect ranked(bolt.get("/culprits")) == ["2000 running [a]"]

    path = "/clients/{acme.id}/culprits"
    expect consultant().get(path).body == acme.reader.get(path).body
    expect bolt.reader.get(path).status() == 404
    expect acme.collector.get(path).status() == 403
    expect anonymous().get(path).status() == 401
    expect consultant().get("/clients/9/culprits").status() == 404
  })
}

// ## Statements that are ranked as one

// A new client's ranking, after one session has waited a second for each of these statements.
fn ranking_of(statements: [Text]) -> List<Text> {
  client = add_client(statements[0].first_bytes(40))
  for i, statement in statements { _ = client.upload(i * 1000, jam(statement)) }

  ranking = client.get("/culprits")
  expect ranking.int_at("waited_ms") == statements.size * 1000
  expect ranking.int_at("culprit_ms") == statements.size * 1000
  columns(ranking, "culprits", ["blamed_ms", "statements"])
}

fn followed_by(start: Str, endings: [Str]) -> List<Text> {
  endings.map(ending => "{start}{ending}")
}

test "a statement has one entry, whatever kind of value it's run with" {
  with_server(() => {
    values: List<Str> = ["true", "FALSE", "NULL", "'t'::boolean"]
    expect ranking_of(values.map(value => "UPDATE job SET done = {value} WHERE id = 1"))
      == ["4000 [update job set done = ? where id = ?]"]
    expect ranking_of([
      "INSERT INTO line VALUES (1, NULL, true)",
      "INSERT INTO line VALUES (2, '2027-01-04'::date, false), (3, NULL, true)",
    ]) == ["2000 [insert into line values (?)]"]
    expect ranking_of(followed_by("DELETE FROM t WHERE n BETWEEN ", ["-2 AND .5", "1 AND +2"]))
      == ["2000 [delete from t where n between ? and ?]"]
  })
}

test "what only looks like a value keeps statements apart" {
  with_server(() => {
    found = ranking_of(
      followed_by("DELETE FROM t WHERE a ", ["IS NULL", "IS NOT NULL", "IS TRUE", "IS FALSE"])
        + followed_by("UPDATE t SET n = ", ["n - 1", "n + 1", `"null"`, "true_total", "1"])
    )
    expect found.size == 9 and found.all(entry => entry.starts_with("1000 "))
  })
}

test "a statement has one entry, however many values or rows it lists" {
  with_server(() => {
    expect ranking_of(followed_by("INSERT INTO log VALUES ", [
      "(1, now())",
      "(2, now()), (3, now()), (4, now())",
      "(1, random())",
    ]))
      == [
        "2000 [insert into log values (?, now ())]",
        "1000 [insert into log values (?, random ())]",
      ]
    expect ranking_of(followed_by("DELETE FROM t WHERE id IN (", [
      "$1::uuid)",
      "$1::uuid, $2::uuid, $3::uuid)",
    ])) == ["2000 [delete from t where id in (?)]"]
  })
}

test "a statement has one entry, wherever in a list it was cut short" {
  with_server(() => {
    lists: List<Str> = ["$1::uuid)", "$1::uuid, $2::uuid, $3::uuid)", "1, 2", "1, 2,"]
    expect ranking_of(followed_by("DELETE FROM t WHERE id IN (", lists))
      == ["4000 [delete from t where id in (?)]"]

    endings: List<Str> = ["", ",", ", (2, fal", ", (2, true), ("]
    expect ranking_of(followed_by("INSERT INTO t VALUES (1, true)", endings))
      == ["4000 [insert into t values (?)]"]
  })
}

test "a list that was cut just as a comment began is closed too" {
  with_server(() => {
    endings: List<Str> = [", /* b */ (2)", ", /", ", -", " /", " -"]
    expect ranking_of(followed_by("INSERT INTO t VALUES (1)", endings))
      == ["5000 [insert into t values (?)]"]
  })
}

test "a large batch that Postgres cuts in different places is ranked above a small update" {
  with_server(() => {
    rows = ", (-7, NULL, '2027-01-04'::date, DEFAULT, now())".repeat(30)
    batches = List.filled_by(10, i => {
      Text(
        "INSERT INTO line VALUES ({"1111".repeat(i + 1)}, DEFAULT, now()){rows}".first_bytes(1023)
      )
    })

    expect ranking_of(["UPDATE job SET n = 1", "UPDATE job SET n = 2"] + batches)
      == ["10000 [insert into line values (?, now ())]", "2000 [update job set n = ?]"]
  })
}

test "a comment hides none of its statement, and none of it shows" {
  with_server(() => {
    for comment in ["/* was /* 5 */ but it's 6 now */", "-- nightly\r"] {
      expect ranking_of(followed_by("{comment} UPDATE ", [
        "job SET n = 1", "job SET n = 2", "stock SET n = 1",
      ])) == ["2000 [update job set n = ?]", "1000 [update stock set n = ?]"]
    }
  })
}

test "a ranking shows operators whole" {
  with_server(() => {
    expect ranking_of([`UPDATE t SET a = b->>'k' WHERE c @> '{}'`])
      == ["1000 [update t set a = b ->> ? where c @> ?]"]
  })
}

test "a forgotten commit has one entry, whatever names were made up for its savepoints" {
  with_server(() => {
    acme = add_client("acme")
    names: List<Str> = [`"s14_x2"`, `"s977_x31"`, "active_record_1", "before_payment"]
    for i, statement in followed_by("RELEASE SAVEPOINT ", names) {
      forgotten = Session { ..running(0, statement), state: :idle_in_transaction }
      _ = acme.upload(i * 1000, [forgotten, waiting(1, 0)])
    }

    expect ranked(acme.get("/culprits")) == [
      "3000 idle_in_transaction [release savepoint ?]",
      "1000 idle_in_transaction [release savepoint before_payment]",
    ]
    expect acme.get("/snapshots/{at(0)}").text_at("sessions.0.statement")
      == `RELEASE SAVEPOINT "s14_x2"`
  })
}

test "commands that were sent together each lose their made-up name" {
  with_server(() => {
    expect ranking_of([
      "ROLLBACK TO sp1; RELEASE sp1",
      `/* retry */ rollback to "SP 22"; release "SP 22";`,
    ]) == ["2000 [rollback to ?; release ?]"]
  })
}

// Each of the forms, with each of the fillings in place of its #.
fn filled(forms: [Str], fillings: [Str]) -> List<Text> {
  forms.flat_map(form => fillings.map(filling => form.replace("#", filling)))
}

test "a cursor's commands have one entry each, whatever name was made up for it" {
  with_server(() => {
    commands: List<Str> = [
      "DECLARE # NO SCROLL CURSOR FOR SELECT a FROM t1",
      "FETCH FORWARD 2000 FROM #",
      "DELETE FROM t1 WHERE CURRENT OF #",
      "CLOSE #",
    ]
    expect ranking_of(filled(commands, ["c_1", `"_curs_140_sync_2"`])).sorted() == [
      "2000 [close ?]",
      "2000 [declare ? no scroll cursor for select a from t1]",
      "2000 [delete from t1 where current of ?]",
      "2000 [fetch forward ? from ?]",
    ]
  })
}

test "a prepared statement's made-up name only stays after EXECUTE" {
  with_server(() => {
    commands: List<Str> = [
      "PREPARE # AS DELETE FROM t WHERE id = $1",
      "DEALLOCATE #",
      "EXECUTE #(5)",
    ]
    expect ranking_of(filled(commands, ["stmt_01", "stmt_02"])).sorted() == [
      "1000 [execute stmt_01 (?)]",
      "1000 [execute stmt_02 (?)]",
      "2000 [deallocate ?]",
      "2000 [prepare ? as delete from t where id = ?]",
    ]
  })
}

test "a bulk update has one entry, however many alike branches its CASE has" {
  with_server(() => {
    searched = filled(
      ["UPDATE stock SET n = CASE # ELSE NULL END WHERE id IN (1, 2, 3)"],
      ["WHEN id = 1 THEN 5", "WHEN id = 1 THEN -5 WHEN id = 2 THEN NULL WHEN id = 3 THEN 7"],
    )
    simple = filled(
      ["UPDATE stock SET n = CASE id # END"],
      ["WHEN 1 THEN 5", "WHEN 1 THEN 5 WHEN 2 THEN 7"],
    )
    expect ranking_of(searched + simple).sorted() == [
      "2000 [update stock set n = case id when ? then ? end]",
      "2000 [update stock set n = case when id = ? then ? else ? end where id in (?)]",
    ]
  })
}

test "branches with another column or operator keep statements apart" {
  with_server(() => {
    branches: List<Str> = ["", "WHEN b = 2 THEN 2", "WHEN a > 2 THEN 2", "WHEN a = 2 THEN 2 + m"]
    found = ranking_of(filled(["UPDATE t SET n = CASE WHEN a = 1 THEN 1 # END"], branches))
    expect found.size == 4 and found.all(entry => entry.starts_with("1000 "))
  })
}

test "a bulk insert has one entry, whichever of its items are DEFAULT" {
  with_server(() => {
    expect ranking_of(followed_by("INSERT INTO line (a, b) VALUES ", [
      "(1, 2)",
      "(DEFAULT, 2), (3, default), (DEFAULT, DEFAULT)",
      "(1, DEFAULT), (2, 3), (4, DEF",
    ])) == ["3000 [insert into line (a, b) values (?)]"]
  })
}

test "a DEFAULT outside a row stays, and so does a name beside a column called close" {
  with_server(() => {
    expect ranking_of([
      "UPDATE t SET a = DEFAULT",
      "UPDATE t SET a = 1",
      "INSERT INTO t DEFAULT VALUES",
      "INSERT INTO t VALUES (DEFAULT)",
      "SELECT close p1 FROM release r1",
      "SELECT close p2 FROM release r1",
      "SELECT close p1 FROM release r2",
    ]).sorted()
      == [
        "1000 [insert into t default values]",
        "1000 [insert into t values (?)]",
        "1000 [select close p1 from release r1]",
        "1000 [select close p1 from release r2]",
        "1000 [select close p2 from release r1]",
        "1000 [update t set a = ?]",
        "1000 [update t set a = default]",
      ]
  })
}

const autovacuum_jobs: List<Text> = [
  "autovacuum: VACUUM public.2024_orders (to prevent wraparound)",
  "autovacuum: VACUUM public.2025_orders (to prevent wraparound)",
  "autovacuum: VACUUM ANALYZE public.Orders",
  "autovacuum: VACUUM ANALYZE public.orders",
  "autovacuum: ANALYZE public.o'brien",
]

test "autovacuum's work on each table has an entry, which is shown as it was sent" {
  with_server(() => {
    expect ranking_of(autovacuum_jobs).sorted()
      == autovacuum_jobs.map(job => "1000 [{job}]").sorted()
  })
}

test "autovacuum is shown as it was sent as a waiter and in a circle too, up to 2,000 bytes" {
  with_server(() => {
    acme = add_client("acme")
    long = "autovacuum: VACUUM public.{"T".repeat(2000)}"
    _ = acme.upload(0, [
      waiting(1, 2, autovacuum_jobs[0]),
      waiting(2, 1, autovacuum_jobs[1]),
      waiting(3, 1, long),
    ])

    expect ranked(acme.get("/culprits"))
      == ["3000 circular_wait [{autovacuum_jobs[..2].join(",")}]"]
    expect columns(acme.break_down("by=waiter"), "parts", ["name"])
      == [autovacuum_jobs[0], autovacuum_jobs[1], "{long.first_bytes(2000)}…"]
  })
}

test "a VACUUM that someone ran, and autovacuum's other work, are ranked like any statement" {
  with_server(() => {
    expect ranking_of([
      "VACUUM Orders",
      "vacuum orders",
      "autovacuum: BRIN summarize public.idx 128",
      "autovacuum: BRIN summarize public.idx 256",
    ]).sorted() == ["2000 [autovacuum : brin summarize public.idx ?]", "2000 [vacuum orders]"]
  })
}

// ## Breakdowns

test "a head's blame goes under its own names, and never its waiters'" {
  with_server(() => {
    acme = add_client("acme")
    head = Session { ..running(1, "SELECT 1"), state: :idle_in_transaction, user: "app" }
    billing = Session { ..head, application: "billing" }
    waiters = List.filled_by(3, i => waiting(i + 2, 1, application: "shop"))
    _ = acme.upload(0, [billing] + waiters[..1])
    _ = acme.upload(1000, [billing] + waiters)
    _ = acme.upload(2000, [head] + waiters[..2])

    ranking = acme.get("/culprits")
    expect ranked(ranking) == ["6000 idle_in_transaction [select ?]"]
    whole = acme.break_down("by=application")
    expect whole.json_at("culprit") == ranking.json_at("culprits.0")
    expect columns(whole, "parts", part_fields)
      == ["billing 4000 2 {at(1000)}", "null 2000 1 {at(2000)}"]
    expect whole.json_at("parts.1.name") == "null" and whole.json_at("next") == "null"
    expect parts(acme.break_down("by=user")) == ["app 6000"]
    expect parts(acme.break_down("by=host")) == ["null 6000"]

    last = acme.break_down("by=application&from={at(2000)}")
    expect last.int_at("culprit.blamed_ms") == 2000 and parts(last) == ["null 2000"]
    expect acme.break_down("by=application&to={at(0)}").status() == 404

    expect acme.break_down("by=application&zone=Asia/Kolkata").body == whole.body
    expect acme.break_down("by=application&zone=Mars/Base").status() == 400
  })
}

const three_heads: List<Session> = [
  running(1, "LOCK a", application: "x"),
  running(2, "LOCK a", application: "Y"),
  running(3, "LOCK b"),
  Session { ..running(4, "TRUNCATE a, b"), waits_for: [1, 2, 3] },
  waiting(5, 4),
]

const circle_and_head: List<Session> = [
  waiting(1, 2, "LOCK a", application: "x"),
  Session { ..running(2, "LOCK b"), waits_for: [1, 9], application: "y" },
  Session { ..running(3, "SELECT 1"), waits_for: [1, 9], application: "z" },
  running(9, "VACUUM"),
]

const two_unlisted: List<Session> = [
  Session { ..running(1, "DELETE FROM t"), waits_for: [98, 99], application: "x" },
]

test "heads that are one entry each have their own share, and every page has the whole culprit" {
  with_server(() => {
    acme = add_client("acme")
    _ = acme.upload(0, three_heads)
    expect parts(acme.break_down("by=application")) == ["Y 667", "x 667"]

    first = acme.break_down("by=application&limit=1")
    second = acme.break_down("by=application&limit=1&after={first.text_at("next")}")
    expect parts(first) == ["Y 667"] and parts(second) == ["x 667"]
    expect second.json_at("next") == "null"
    for page in [first, second] { expect page.int_at("culprit.blamed_ms") == 1334 }
  })
}

test "a circle's member has its own waiting and what was passed to it from outside" {
  with_server(() => {
    acme = add_client("acme")
    _ = acme.upload(0, circle_and_head)
    expect ranked(acme.get("/culprits"))
      == ["2500 circular_wait [lock a,lock b]", "500 running [vacuum]"]
    expect parts(acme.break_down("by=application")) == ["x 1500", "y 1000"]
  })
}

test "unlisted sessions have no names" {
  with_server(() => {
    acme = add_client("acme")
    _ = acme.upload(0, two_unlisted)
    expect parts(acme.break_down("by=application")) == ["null 1000"]
  })
}

test "a waiter brings the time of those behind it, who aren't named" {
  with_server(() => {
    acme = add_client("acme")
    _ = acme.upload(0, [
      running(1, "LOCK t"),
      waiting(2, 1, "ALTER TABLE t ADD c int"),
      waiting(3, 2, "SELECT * FROM t"),
      waiting(4, 2, "SELECT * FROM t"),
      waiting(5, 1, "UPDATE t SET n = 1"),
      waiting(6, 1, "update t set n=2"),
    ])
    expect columns(acme.break_down("by=waiter"), "parts", part_fields)
      == ["alter table t add c int 3000 1 {at(0)}", "update t set n = ? 2000 1 {at(0)}"]
  })
}

test "a waiter brings each entry the shares that it passed to that entry's sessions" {
  with_server(() => {
    (acme, bolt) = (add_client("acme"), add_client("bolt"))
    _ = acme.upload(0, three_heads)
    expect columns(acme.break_down("by=waiter"), "parts", part_fields)
      == ["truncate a, b 1334 1 {at(0)}"]
    expect parts(acme.break_down("by=waiter", place: 1)) == ["truncate a, b 666"]

    _ = bolt.upload(0, two_unlisted)
    expect parts(bolt.break_down("by=waiter")) == ["delete from t 1000"]
  })
}

test "a circle's members bring their own waiting to it, and nothing to anyone else" {
  with_server(() => {
    acme = add_client("acme")
    _ = acme.upload(0, circle_and_head)
    expect parts(acme.break_down("by=waiter")) == ["lock a 1000", "lock b 1000", "select ? 500"]
    expect parts(acme.break_down("by=waiter", place: 1)) == ["select ? 500"]
  })
}

test "a waiter whose share comes to nothing is left out" {
  with_server(() => {
    acme = add_client("acme")
    both = Session { ..running(3, "c"), waits_for: [1, 2] }
    _ = acme.upload(
      0,
      [running(1, "a"), running(2, "b"), both, waiting(4, 2, "d"), waiting(5, 4)],
      interval_ms: 1,
    )
    expect parts(acme.break_down("by=waiter")) == ["d 2"]
  })
}

test "waiters that are shown alike stay apart across pages, and an empty statement is a name" {
  letter = each("é", "\u{1}\u{1}")
  with_server(() => {
    acme = add_client("acme")
    long = "\"a{letter.repeat(999)}"
    waiters = [waiting(1, 0, "{long}a\""), waiting(2, 0, "{long}b\""), waiting(3, 0, "")]
    _ = acme.upload(0, [running(0, "lock t")] + waiters)

    first = acme.break_down("by=waiter&limit=2")
    second = acme.break_down("by=waiter&after={first.text_at("next")}")
    expect first.json_at("parts.0.name") == `""` and first.text_at("parts.1.name") == "{long}…"
    expect parts(second) == parts(first)[1..]
  })
}

test "a late snapshot takes its time from the names in the one after it" {
  with_server(() => {
    acme = add_client("acme")
    heads: List<(Int, Name)> = [(0, "x"), (1000, "y"), (600, "z")]
    for (ms, name) in heads {
      _ = acme.upload(ms, [running(1, "LOCK t", application: name), waiting(2, 1)])
    }

    expect acme.upload_head(`"application":"x","host":"","user":null`).status() == 200
    expect acme.upload_head(`"application":"X"`).status() == 409
    expect parts(acme.break_down("by=application")) == ["x 1000", "z 600", "y 400"]
  })
}

test "names are kept whole, and ties go by their bytes with the unknown last, on pages of any size" {
  limit = each(1, 4, 100)
  with_server(() => {
    acme = add_client("acme")
    longest = Name.of("h".repeat(255))
    hosts: List<Name?> = [" ", `"\`, "NULL", "Z", "a", "a ", longest, "null", `{a,b}`, "é", none]
    for i, host in hosts {
      _ = acme.upload(-i * 1000, [Session { ..running(1, "a"), host }, waiting(2, 1)])
    }

    var shown = List<Text>(), after = ""
    while after != "null" {
      page = acme.break_down("by=host&limit={limit}&after={after}")
      shown += List.filled_by(page.int_at("parts.size"), i => page.json_at("parts.{i}.name"))
      after = page.json_at("next").replace(`"`, "")
    }

    expect shown == hosts.map(host => json.encode(host))
  })
}

test "a breakdown's pages are the same, byte for byte, in whatever order its names were first seen" {
  with_server(() => {
    (acme, bolt) = (add_client("acme"), add_client("bolt"))
    names: List<Name> = ["x", "y", "z"]
    taken = names.map(name => [running(0, "a", application: name), waiting(1, 0, name)])
    for i in 0..3 {
      _ = acme.upload(i * 1000, taken[i])
      _ = bolt.upload((2 - i) * 1000, taken[2 - i])
    }

    for query in ["by=application&limit=1", "by=waiter&limit=1"] {
      expect acme.break_down(query).body == bolt.break_down(query).body
    }
  })
}

test "a breakdown is for its client's readers and the consultant" {
  with_server(() => {
    (acme, bolt) = (add_client("acme"), add_client("bolt"))
    _ = acme.upload_head(`"host":"web1"`)
    page = "{acme.culprit_path()}?by=host"
    path = "/clients/{acme.id}{page}"
    expect parts(consultant().get(path)) == ["web1 1000"]
    expect bolt.reader.get(path).status() == 404 and bolt.get(page).status() == 404
    expect acme.collector.get(path).status() == 403
    expect anonymous().get(path).status() == 401
  })
}

test "a culprit's time goes to the hours of the client's day, and summer time counts" {
  with_server(() => {
    acme = add_client("acme")
    for time in ["2027-03-27T13:30:00Z", "2027-03-28T12:30:00Z"] {
      _ = acme.upload_at(time, jam("LOCK t"))
    }

    expect parts(acme.break_down("by=hour")) == ["12 1000", "13 1000"]
    expect parts(acme.break_down("by=hour&zone=Asia/Kolkata")) == ["18 1000", "19 1000"]
    for zone in ["Europe/Berlin", "CET"] {
      expect acme.break_down("by=hour&zone={zone}").json_at("parts")
        == `[{"name":"14","blamed_ms":2000,"snapshots":2,"worst_at":"2027-03-27T13:30:00.000Z"}]`
    }
  })
}

test "an hour ends to the millisecond, also as the clocks change and at either end of time" {
  with_server(() => {
    acme = add_client("acme")
    for time in [
      "1970-01-01T00:00:00Z",
      "2027-03-14T06:59:59.999Z",
      "2027-03-14T07:00:00Z",
      "2027-11-07T05:30:00Z",
      "2027-11-07T06:30:00Z",
      "9999-07-01T04:00:00Z",
      "9999-12-31T23:59:59.999-23:00",
    ] {
      _ = acme.upload_at(time, jam("LOCK t"))
    }

    expect parts(acme.break_down("by=hour&zone=America/New_York"))
      == ["01 3000", "00 1000", "17 1000", "19 1000", "03 1"]
    expect parts(acme.break_down("by=hour&zone=America/New_York&to=2027-04-01T00:00:00Z"))
      == ["01 1000", "19 1000", "03 1"]
  })
}

test "a breakdown needs a known by and zone, and a culprit that has blame in the period" {
  with_server(() => {
    acme = add_client("acme")
    _ = acme.upload(0, jam("LOCK t"))
    for query in ["", "by=", "by=colour", "by=hour&limit=0", "by=hour&after=x"] {
      expect acme.break_down(query).status() == 400
    }

    for zone in ["Mars/Base", "europe/berlin", "UTC%2B3", "", "%00"] {
      expect acme.break_down("by=hour&zone={zone}").status() == 400
    }

    expect acme.break_down("by=hour&from={at(1)}&to={at(0)}").status() == 400
    expect acme.break_down("by=hour&from={at(1)}").status() == 404
    expect acme.get("/culprits/nobody?by=hour").status() == 404

    // As on every route, a NUL in the path is refused before it gets to the database.
    expect acme.get("/culprits/no%00body?by=hour").text_at("code") == "odd_path"
  })
}

// ## Incidents

test "consecutive snapshots are one incident, until one is quiet or missed" {
  with_server(() => {
    acme = add_client("acme")
    _ = acme.upload(0, jam("a"))
    _ = acme.upload(1100, jam("b", 4))
    _ = acme.upload(2000, [waiting(1, 2), waiting(2, 1)])
    _ = acme.upload(3000, [running(1, "a")])
    _ = acme.upload(4000, jam("a"))
    _ = acme.upload(6000, jam("a"))

    listed = acme.get("/incidents")
    expect spans(listed) == [span(6000, 6000), span(4000, 4000), span(0, 2000)]
    fields: List<Str> = [
      "snapshots", "duration_ms", "waited_ms", "peak_waiting_sessions", "has_circular_wait",
    ]
    expect columns(listed, "items", fields)
      == ["1 1000 1000 1 false", "1 1000 1000 1 false", "3 3000 7200 4 true"]

    first = acme.get("/incidents?limit=2")
    expect spans(acme.get("/incidents?after={first.text_at("next")}")) == [span(0, 2000)]
  })
}

test "a late snapshot can join two incidents, or split one" {
  with_server(() => {
    acme = add_client("acme")
    for ms in [0, 2000] { _ = acme.upload(ms, jam("a")) }
    _ = acme.upload(1000, jam("a"))
    expect spans(acme.get("/incidents")) == [span(0, 2000)]
    _ = acme.upload(500, [])
    expect spans(acme.get("/incidents")) == [span(1000, 2000), span(0, 0)]
  })
}

test "a period lists the whole of each incident that has a snapshot in it" {
  with_server(() => {
    acme = add_client("acme")
    for ms in [0, 1000, 2000, 5000, 6000] { _ = acme.upload(ms, jam("a")) }
    expect spans(acme.get("/incidents?from={at(2000)}&to={at(5001)}"))
      == [span(5000, 6000), span(0, 2000)]
    expect spans(acme.get("/incidents?from={at(2001)}")) == [span(5000, 6000)]
    expect spans(acme.get("/incidents?to={at(5000)}")) == [span(0, 2000)]
    expect spans(acme.get("/incidents?from={at(1)}&to={at(999)}")) == []
  })
}

test "an incident is found by any time that it covers, and has a ranking of its own" {
  with_server(() => {
    acme = add_client("acme")
    _ = acme.upload(-3000, jam("earlier"))
    _ = acme.upload(0, jam("a"))
    _ = acme.upload(1000, jam("b", 2))
    _ = acme.upload(2000, [])
    _ = acme.upload(3000, jam("later"))

    for ms in [-999, 0, 400, 1000] {
      found = acme.get("/incidents/{at(ms)}")
      expect found.text_at("incident.first_seen_at") == "{at(0)}"
      expect columns(found, "ranking.culprits", ["blamed_ms", "statements"])
        == ["2000 [b]", "1000 [a]"]
    }

    for ms in [-1000, 1001, 2000, 3001] { expect acme.get("/incidents/{at(ms)}").status() == 404 }
    expect acme.get("/incidents/noon").status() == 404
  })
}

test "the first and the last times that can be written have incidents like any other" {
  time =
    each("1970-01-01T00:00:00.000Z", "9999-12-31T23:59:59.999Z", "9999-12-31T23:59:59.999-23:00")
  with_server(() => {
    acme = add_client("acme")
    _ = acme.upload(0, jam("b"))
    expect acme.upload_at(time, jam("a"), interval_ms: 3_600_000).status() == 201
    expect acme.get("/incidents").int_at("items.size") == 2
    expect acme.get("/incidents/{time}").int_at("ranking.culprit_ms") == 3_600_000
  })
}

// ## Snapshots

test "a snapshot shows its heads and circles, and the sessions behind them" {
  with_server(() => {
    acme = add_client("acme")
    listed = [
      running(1, "delete from t where id = 42"),
      waiting(2, 1),
      waiting(3, 4),
      waiting(4, 3),
      waiting(5, 4),
    ]
    _ = acme.upload(0, listed + [running(6, "a bystander")])

    shown = acme.get("/snapshots/{at(0)}")
    expect columns(shown, "culprits", ["blamed_ms", "kind", "session_ids"])
      == ["3000 circular_wait [3,4]", "1000 running [1]"]
    expect shown.int_at("waited_ms") == 4000 and shown.json_at("sessions") == json.encode(listed)
    expect columns(shown, "culprits", ["fingerprint"])
      == columns(acme.get("/culprits"), "culprits", ["fingerprint"])
    expect acme.get("/snapshots/{at(1)}").status() == 404
  })
}

test "snapshots are listed in order of time, with the quiet ones" {
  with_server(() => {
    acme = add_client("acme")
    _ = acme.upload(900, [])
    _ = acme.upload(0, jam("a", 2))
    fields: List<Str> = ["taken_at", "covered_ms", "waited_ms"]
    expect columns(acme.get("/snapshots"), "items", fields)
      == ["{at(0)} 1000 2000", "{at(900)} 900 0"]
    expect columns(acme.get("/snapshots?from={at(1)}"), "items", fields) == ["{at(900)} 900 0"]
  })
}

type Micros = Int where 1 <= it <= 999

test "wherever a time is given, what's finer than a millisecond makes no difference" (
  micros: Micros,
) {
  with_server(() => {
    acme = add_client("acme")
    for ms in [0, 5000] { _ = acme.upload(ms, jam("a")) }
    for list in ["culprits", "incidents", "snapshots"] {
      for place in ["?from=", "?to=", "/"] {
        for ms in [-1000, -1, 0] {
          exact = "/{list}{place}{at(ms)}"
          expect acme.get(exact.replace("Z", "{micros.zero_pad(3)}Z")).body == acme.get(exact).body
        }
      }
    }
  })
}

// ## Query parameters

test "a mistyped question is refused, and doesn't get another question's answer" {
  with_server(() => {
    (acme, bolt) = (add_client("acme"), add_client("bolt"))
    for time in ["2027-01-04T15:00:00Z", "2027-01-05T15:00:00Z"] {
      _ = acme.upload_at(time, jam("LOCK t"))
    }

    expect acme.get("/culprits?from=2027-01-05T00:00:00Z").int_at("waited_ms") == 1000
    expect acme.get("/culprits?after=").int_at("waited_ms") == 2000
    for list in ["culprits", "incidents", "snapshots"] {
      expect refused(acme.get("/{list}?form=2027-01-05T00:00:00Z")) == "form"
      expect refused(acme.get("/{list}?from=")) == "from"
    }

    expect refused(acme.break_down("by=hour&tz=Asia/Tokyo")) == "tz"
    expect refused(acme.break_down("bye=hour")) == "bye"
    expect parts(acme.break_down("by=hour&zone=Asia/Tokyo")) == ["00 2000"]

    incident = "/incidents/2027-01-04T15:00:00Z"
    expect acme.get("{incident}?limit=1").status() == 200
    expect refused(acme.get("{incident}?from=2027-01-04T00:00:00Z")) == "from"

    mistyped = "/clients/{acme.id}/culprits?form=x"
    expect anonymous().get(mistyped).status() == 401
    expect bolt.reader.get(mistyped).status() == 404
  })
}

// A target that works on each GET route but /healthz, and that's ready for one more parameter.
fn Client.targets(self) -> List<Text> {
  _ = @upload(0, jam("a"))
  pages: List<Text> = [
    "/culprits?",
    "{@culprit_path()}?by=hour&",
    "/incidents?",
    "/incidents/{at(0)}?",
    "/snapshots?",
    "/snapshots/{at(0)}?",
  ]
  ["/clients?"] + pages.map(page => "/clients/{@id}{page}")
}

const parameter_names: List<Str> = ["from", "to", "limit", "after", "by", "zone"]

// No parameter can be "!". So whether a route takes this one or not, any other reply has ignored
// it.
test "no route ignores a parameter, whatever its name and however that's written" (drawn: Text) {
  set_time_limit(120s)
  with_server(() => {
    acme = add_client("acme")
    for target in acme.targets() {
      expect acme.reader.get(target).status() == 200
      for name in parameter_names + ["From", "from[]", " to", "", drawn.first_bytes(40)] {
        all_escaped = name.bytes.map(byte => "%{byte.hex(2)}").join("")
        for written in [name.percent_encode(), all_escaped] {
          reply = acme.reader.get("{target}{written}=!")
          expect reply.status() == 400 and reply.text_at("error").starts_with(name)

          // A bad `after` is only named in the message, and an empty name is no field.
          if name is not "after" | "" { expect refused(reply) == name }
        }
      }

      for name in ["from", "to", "form"] {
        for ending in ["", "=", "=&limit=1"] {
          expect acme.reader.get("{target}{name}{ending}").status() == 400
        }

        expect refused(acme.reader.get("{target}{name}=")) == name
      }
    }

    expect anonymous().get("/healthz?form=x").status() == 200
  })
}

test "a caller who's refused for their token gets the same, whatever the query" {
  with_server(() => {
    (acme, bolt) = (add_client("acme"), add_client("bolt"))
    for target in acme.targets() {
      for query in ["form=x", "from="] {
        expect anonymous().get("{target}{query}").status() == 401
        expect acme.collector.get("{target}{query}").status() == 403
        if target != "/clients?" { expect bolt.reader.get("{target}{query}").status() == 404 }
      }
    }
  })
}

// ## Background sessions

const lock_t = running(1, "LOCK t")
const select_1 = waiting(2, 1, "SELECT 1")
const vacuum = waiting(3, 1, "VACUUM")
const mixed_jam: List<Session> = [lock_t, select_1, in_background(vacuum)]

// Uploads that jam, with this JSON as each session's `background`.
fn Client.upload_marks(self, ms: Int, marks: [Str; 3]) -> Reply {
  var listed = List<Text>()
  for i, session in [lock_t, select_1, vacuum] {
    listed.push(json.encode(session).replace("}", ",\"background\":{marks[i]}}"))
  }

  @post(upload_body("{at(ms)}", "[{listed.join(",")}]"))
}

test "a snapshot shows the mark on its background sessions, and no such field on the rest" {
  with_server(() => {
    acme = add_client("acme")
    expect acme.upload_marks(0, ["false", "null", "true"]).status() == 201
    shown = acme.get("/snapshots/{at(0)}")
    expect List.filled_by(shown.int_at("sessions.size"), i => shown.json_at("sessions.{i}")) == [
      `{"id":1,"state":"active","statement":"LOCK t","waits_for":[]}`,
      `{"id":2,"state":"active","statement":"SELECT 1","waits_for":[1]}`,
      `{"id":3,"state":"active","statement":"VACUUM","waits_for":[1],"background":true}`,
    ]
  })
}

test "a snapshot can't be sent again with a kept session marked otherwise" {
  with_server(() => {
    acme = add_client("acme")
    expect acme.upload(0, mixed_jam).status() == 201
    expect acme.upload_marks(0, ["false", "null", "true"]).status() == 200
    expect acme.upload(0, mixed_jam + [in_background(running(9, "a bystander"))]).status() == 200
    expect acme.upload(0, [lock_t, select_1, vacuum]).status() == 409
    expect acme.upload_marks(0, ["true", "null", "true"]).status() == 409
  })
}

test "a mark that isn't true, false or null is refused, and the reply says which" {
  with_server(() => {
    acme = add_client("acme")
    for mark in [`"yes"`, `"true"`, `""`, "1", "0", "[]", `{}`] {
      refusal = acme.upload_marks(1000, ["false", "null", mark])
      expect refusal.status() == 400 and refusal.body.contains("sessions[2].background")
    }

    expect stored("select count(*) from snapshot") == ["0"]
  })
}

test "a background session's waiting isn't counted, and nobody is blamed for it" {
  with_server(() => {
    acme = add_client("acme")
    expect acme.upload(0, mixed_jam).int_at("waiting_sessions") == 1

    ranking = acme.get("/culprits")
    expect ranking.int_at("waited_ms") == 1000 and ranked(ranking) == ["1000 running [lock t]"]
    expect parts(acme.break_down("by=waiter")) == ["select ? 1000"]
    expect columns(acme.get("/snapshots"), "items", ["waiting_sessions", "waited_ms"]) == ["1 1000"]

    shown = acme.get("/snapshots/{at(0)}")
    expect shown.int_at("waited_ms") == 1000
    expect columns(shown, "culprits", ["blamed_ms", "session_ids"]) == ["1000 [1]"]
    expect shown.json_at("sessions") == json.encode(mixed_jam)
  })
}

const background_jam: List<Session> = [lock_t, in_background(vacuum)]

test "a snapshot in which only background sessions wait is kept, with no culprit or incident" {
  with_server(() => {
    acme = add_client("acme")
    receipt = acme.upload(0, background_jam)
    expect receipt.status() == 201 and receipt.int_at("waiting_sessions") == 0
    expect acme.get("/culprits").body
      == `{"waited_ms":0,"culprit_ms":0,"circular_ms":0,"culprits":[],"next":null}`
    expect spans(acme.get("/incidents")) == []

    shown = acme.get("/snapshots/{at(0)}")
    expect shown.int_at("waited_ms") == 0 and shown.json_at("culprits") == "[]"
    expect shown.json_at("sessions") == json.encode(background_jam)
  })
}

test "a background head is blamed as any other is, under the same entry" {
  with_server(() => {
    acme = add_client("acme")
    head = running(1, "VACUUM", application: "cron")
    _ = acme.upload(0, [in_background(head), waiting(2, 1), waiting(3, 2)])
    _ = acme.upload(1000, [head, waiting(2, 1), waiting(3, 2)])

    ranking = acme.get("/culprits")
    expect ranked(ranking) == ["4000 running [vacuum]"]
    expect ranking.int_at("culprits.0.snapshots") == 2
    expect parts(acme.break_down("by=application")) == ["cron 4000"]
  })
}

test "a late snapshot in which only background sessions wait joins no incidents" {
  with_server(() => {
    acme = add_client("acme")
    for ms in [0, 2000] { _ = acme.upload(ms, mixed_jam) }
    expect acme.upload(1000, background_jam).status() == 201
    expect columns(acme.get("/incidents"), "items", [
      "snapshots", "waited_ms", "peak_waiting_sessions",
    ]) == ["1 1000 1", "1 1000 1"]
    expect acme.get("/incidents/{at(1000)}").status() == 404
  })
}

const lock_a = waiting(1, 2, "LOCK a", application: "x")
const lock_b = waiting(2, 1, "LOCK b", application: "y")

test "a background session brings nothing to a circle, or to a session that isn't listed" {
  with_server(() => {
    acme = add_client("acme")
    _ = acme.upload(0, [lock_a, lock_b, Session { ..vacuum, waits_for: [1, 99], background: true }])

    ranking = acme.get("/culprits")
    expect ranked(ranking) == ["2000 circular_wait [lock a,lock b]"]
    expect ranking.int_at("waited_ms") == 2000 and ranking.int_at("circular_ms") == 2000
    expect parts(acme.break_down("by=application")) == ["x 1000", "y 1000"]
  })
}

test "a mark is for its snapshot alone, and still counts when that's worked out again" {
  with_server(() => {
    acme = add_client("acme")
    for ms in [0, 1000] { _ = acme.upload(ms, mixed_jam) }
    _ = acme.upload(600, [lock_t, select_1, vacuum])

    expect ranked(acme.get("/culprits")) == ["2600 running [lock t]"]
    expect columns(acme.break_down("by=waiter"), "parts", ["name", "blamed_ms", "snapshots"])
      == ["select ? 2000 3", "vacuum 600 1"]
    expect columns(acme.get("/incidents"), "items", ["peak_waiting_sessions"]) == ["2"]
  })
}

test "a background waiter brings the time of those behind it, and none of its own" {
  with_server(() => {
    acme = add_client("acme")
    _ = acme.upload(0, background_jam + [waiting(4, 3), waiting(5, 3)])
    expect ranked(acme.get("/culprits")) == ["2000 running [lock t]"]
    expect parts(acme.break_down("by=waiter")) == ["vacuum 2000"]
  })
}

test "a circle has one entry however it's marked, and a member that has no time has no part" {
  with_server(() => {
    acme = add_client("acme")
    _ = acme.upload(0, [in_background(lock_a), lock_b])
    expect columns(acme.get("/snapshots/{at(0)}"), "culprits", ["session_ids"]) == ["[1,2]"]
    expect parts(acme.break_down("by=application")) == ["y 1000"]
    expect parts(acme.break_down("by=waiter")) == ["lock b 1000"]

    _ = acme.upload(500, [in_background(lock_a), in_background(lock_b), vacuum])
    expect parts(acme.break_down("by=application")) == ["y 1000", "x 500"]
    expect parts(acme.break_down("by=waiter")) == ["lock b 1000", "vacuum 500"]

    _ = acme.upload(1500, [lock_a, lock_b])
    expect ranked(acme.get("/culprits")) == ["3500 circular_wait [lock a,lock b]"]
    expect columns(acme.get("/snapshots"), "items", ["has_circular_wait"])
      == ["true", "true", "true"]
  })
}

test "a circle of background sessions that holds no ordinary one up isn't reported" {
  with_server(() => {
    acme = add_client("acme")
    circle: List<Session> = [in_background(lock_a), in_background(lock_b)]
    _ = acme.upload(0, circle)
    _ = acme.upload(1000, circle + [running(8, "a"), waiting(9, 8)])

    expect ranked(acme.get("/culprits")) == ["1000 running [a]"]
    expect acme.get("/snapshots/{at(0)}").json_at("culprits") == "[]"
    fields: List<Str> = ["waited_ms", "has_circular_wait"]
    expect columns(acme.get("/snapshots"), "items", fields) == ["0 false", "1000 false"]
    expect columns(acme.get("/incidents"), "items", fields) == ["1000 false"]
  })
}

// Session 2004 waits for some heads, and last of all for a circle of background sessions.
fn heads_and_background_circle(head_count: Size) -> List<Session> {
  heads = List.filled_by(head_count, i => running(i + 1, "LOCK t"))
  heads + [
    in_background(waiting(2002, 2003)),
    in_background(waiting(2003, 2002)),
    Session { ..running(2004, "SELECT 1"), waits_for: heads.map(head => head.id) + [2002] },
  ]
}

fn Client.circle_flags(self, list: Str) -> List<Text> {
  columns(@get("/{list}"), "items", ["has_circular_wait"])
}

test "a circle whose time a late snapshot takes away no longer sets has_circular_wait" {
  is_late = each(true, false)
  with_server(() => {
    acme = add_client("acme")
    if not is_late { _ = acme.upload(999, []) }
    _ = acme.upload(1000, heads_and_background_circle(1))
    if is_late {
      expect acme.circle_flags("snapshots") == ["true"]
      expect acme.get("/culprits").int_at("circular_ms") == 500
      _ = acme.upload(999, [])
    }

    ranking = acme.get("/culprits")
    expect ranked(ranking) == ["1 running [lock t]"] and ranking.int_at("circular_ms") == 0
    expect acme.circle_flags("snapshots") == ["false", "false"]
    expect acme.circle_flags("incidents") == ["false"]
  })
}

test "a circle that a late snapshot gives some time sets has_circular_wait" {
  is_late = each(true, false)
  with_server(() => {
    acme = add_client("acme")
    if not is_late { _ = acme.upload(0, []) }
    _ = acme.upload(1050, heads_and_background_circle(1000))
    if is_late {
      expect acme.circle_flags("snapshots") == ["false"]
      _ = acme.upload(0, [])
    }

    ranking = acme.get("/culprits")
    expect ranking.int_at("waited_ms") == 1050 and ranking.int_at("circular_ms") == 1
    expect acme.circle_flags("snapshots") == ["false", "true"]
    expect acme.circle_flags("incidents") == ["true"]
  })
}

// ## Drawn histories
// Their snapshots have chains, circles, idle heads and unlisted blockers. They share their
// sessions' ids, so joining links from two of them would change the answers.

test "two clients' drawn histories get the plain version's answers, on every page" (seed: u64) {
  set_time_limit(5m)
  with_server(() => {
    var rng = random.new(seed)
    clients = [add_client("acme"), add_client("bolt")]
    histories = [plain.draw_history(edit rng, 7), plain.draw_history(edit rng, 7)]
    for turn in 0..7 {
      for i, client in clients {
        (new, repeat) = (histories[i][turn], histories[i][rng.below(turn + 1)])
        expect client.send(new).status() == 201
        expect client.send(Taken { ..repeat, sessions: repeat.sessions.reversed() }).status() == 200
      }
    }

    for i, client in clients {
      worked = plain.work_out(histories[i])
      for snapshot in worked { expect_snapshot_page(client, snapshot) }
      expect_period(client, worked, 0, 60_000)
      expect_breakdowns(edit rng, client, worked, 0, 60_000)

      (a, b) = (plain.draw_time(edit rng, worked), plain.draw_time(edit rng, worked))
      expect_period(client, worked, min(a, b), max(a, b))
      expect_breakdowns(edit rng, client, worked, min(a, b), max(a, b))
      for ms in [a, b] { expect_incident_at(client, worked, ms) }
    }
  })
}

// Whole rows, so that a column which is added later is compared too.
fn saved_rows(client: Client) -> List<Text> {
  stored("""
    select client_id, to_jsonb(snapshot) - 'client_id' from snapshot
    union all select client_id, to_jsonb(blame) - 'client_id' from blame
    union all select client_id, to_jsonb(split) - 'client_id' - 'label_ids' from split
    order by 2
    """)
    .filter_map(row => row.strip_prefix("{client.id} ").map(rest => Text(rest)))
}

test "the same is saved in any order, even where a millisecond decides who's named" (seed: u64) {
  set_time_limit(120s)
  with_server(() => {
    var rng = random.new(seed)
    (shuffled, in_order) = (add_client("acme"), add_client("bolt"))
    history = plain.draw_brief_history(edit rng, 8)
    for new in history { _ = shuffled.send(new) }
    for new in history.sorted_by(each => each.ms) { _ = in_order.send(new) }

    worked = plain.work_out(history)
    for snapshot in worked { expect_snapshot_page(shuffled, snapshot) }
    expect_period(shuffled, worked, 0, 60_000)
    expect saved_rows(shuffled) == saved_rows(in_order)
  })
}

// For each snapshot's place in time, the transactions that last wrote it and its blame.
fn writers_by_place() -> Map<Text, Text> {
  rows = stored("""
    select concat_ws(' ', taken_at, covered_ms, part) || '|' || snapshot.xmin::text,
      max(blame.xmin::text)
    from snapshot left join blame using (client_id, taken_at) group by 1
    """)
  Map.of(rows, row => (Text(row.cut('|').0), row))
}

test "an upload leaves alone each snapshot whose place in time it doesn't change" (seed: u64) {
  set_time_limit(120s)
  with_server(() => {
    var rng = random.new(seed)
    acme = add_client("acme")
    for new in plain.draw_history(edit rng, 7) {
      before = writers_by_place()
      expect acme.send(new).status() == 201
      for place, writers in writers_by_place() {
        if before.has(place) { expect writers == before[place] }
      }
    }
  })
}

// ## Races and failures

// Some sessions wait for one, which runs "a" or "b". Ticks are half a second apart. There are few
// choices, so that two uploads are often for the same time.
data Upload { tick: Tick, waiters: Waiters, is_b: Bool, is_slow: Bool }
type Tick = Int where 0 <= it <= 11
type Waiters = Int where 0 <= it <= 2

fn Upload.taken(self) -> Taken {
  Taken {
    ms: @tick * 500,
    interval_ms: if @is_slow { 1000 } else { 400 },
    sessions: jam(if @is_b { "b" } else { "a" }, @waiters),
  }
}

type Step = upload(Upload) | crash
type Steps = List<Step> where it.size <= 12

test "the service agrees with its plain version, whatever is sent and in any order" (steps: Steps) {
  set_time_limit(120s)
  with_server(() => {
    acme = add_client("acme")
    var kept = List<Upload>()
    for step in steps {
      match step {
        :upload(sent) => if kept.first_where(each => each.tick == sent.tick) is some(first) {
          is_same = first.waiters == sent.waiters
            and first.is_slow == sent.is_slow
            and (first.is_b == sent.is_b or sent.waiters == 0)
          expect acme.send(sent.taken()).status() == if is_same { 200 } else { 409 }
        } else {
          expect acme.send(sent.taken()).status() == 201
          kept.push(sent)
        }
        :crash => {
          kill()
          start([])
        }
      }
    }

    expect_plain_answers(acme, kept.map(sent => sent.taken()))
  })
}

// Each of these changes how long the one after it stands for.
const backlog: List<Taken> = [
  Taken { ms: 1000, interval_ms: 1000, sessions: jam("b", 2) },
  Taken { ms: 0, interval_ms: 1000, sessions: jam("a") },
  Taken { ms: 500, interval_ms: 1000, sessions: jam("a") },
]

test "snapshots that are sent at once, each twice, count once and add up all the while" {
  set_time_limit(120s)
  with_server(() => {
    acme = add_client("acme")
    replies = simulate(only: [], () => tasks.map_index(8, i => {
      if i < 6 { acme.send(backlog[i % 3]) } else { acme.get("/culprits") }
    }))

    for i in 0..3 {
      expect [replies[i].status(), replies[i + 3].status()].sorted() == [200, 201]
    }

    for ranking in replies[6..] {
      expect ranking.int_at("culprit_ms") == ranking.int_at("waited_ms")
    }

    expect_plain_answers(acme, backlog)
  })
}

test "a breakdown that's read during uploads has all of its culprit's time, under its names" {
  set_time_limit(120s)
  with_server(() => {
    acme = add_client("acme")
    _ = acme.upload(1000, jam("a"))
    path = "{acme.culprit_path()}?by=waiter"

    // Both uploads are late, and have the same new statement.
    replies = simulate(only: [], () => tasks.map_index(4, i => {
      if i < 2 {
        acme.upload(i * 600, [running(0, "a"), waiting(1, 0, "b")])
      } else {
        acme.get(path)
      }
    }))

    for reply in replies[..2] { expect reply.status() == 201 }
    for reply in replies[2..] {
      times = columns(reply, "parts", ["blamed_ms"]).filter_map(ms => ms.to_int())
      expect times.sum() == reply.int_at("culprit.blamed_ms")
      expect not columns(reply, "parts", ["name"]).has("null")
    }

    expect parts(acme.get(path)) == ["b 1600", "select * from t 400"]
  })
}

test "in any order of events, nothing is saved with a token once it's known to be replaced" {
  set_time_limit(120s)
  with_server(() => {
    acme = add_client("acme")
    (statuses, saved_by_then) = simulate(
      only: [],
      () => tasks.all(
        () => tasks.map(backlog, sent => acme.send(sent).status()),
        () => {
          _ = new_token("acme-collector", acme.id, "collector")
          stored("select count(*) from snapshot")
        },
      ),
    )

    expect statuses.all(status => status is 201 | 401)
    expect saved_by_then == ["{statuses.count(status => status == 201)}"]
    expect stored("select count(*) from snapshot") == saved_by_then
  })
}

test "whatever fails during a late upload, it's saved whole or not at all, and a retry is safe" {
  set_time_limit(120s)
  with_server(() => {
    acme = add_client("acme")
    for sent in backlog[..2] { _ = acme.send(sent) }

    reply = simulate(() => acme.send(backlog[2]))
    wait(1m)  // An upload that lost its connection may still be running.
    is_saved = acme.get("/snapshots").int_at("items.size") == 3
    if reply.end is :status(201) { expect is_saved }
    expect_plain_answers(acme, if is_saved { backlog[..] } else { backlog[..2] })
    expect columns(acme.break_down("by=waiter"), "parts", ["name"]) == ["select * from t"]

    expect acme.send(backlog[2]).status() == if is_saved { 200 } else { 201 }
    expect_plain_answers(acme, backlog)
  })
}

// ## Access

test "two clients' snapshots don't mix, even at the same times and with the same statements" {
  with_server(() => {
    (acme, bolt) = (add_client("acme"), add_client("bolt"))
    others = [
      Taken { ..backlog[0], sessions: jam("b") },
      Taken { ..backlog[2], sessions: jam("a", 0) },
    ]
    for sent in others { _ = bolt.send(sent) }
    for sent in backlog { _ = acme.send(sent) }
    expect_plain_answers(acme, backlog)
    expect_plain_answers(bolt, others)
  })
}

// Bolt's secret snapshot is between two of Acme's, at the time of a third, and has their statement.
test "nothing that a client is sent depends on another's snapshots, even a refusal" {
  set_time_limit(10m)
  two_worlds.run(with_server, worlds => {
    (acme, bolt) = (add_client("acme"), add_client("bolt"))
    _ = acme.upload(0, jam("lock t"))
    _ = worlds.secretly(
      owner: bolt.reader,
      outsiders: [acme.reader, acme.collector, anonymous()],
      () => bolt.upload(500, jam("lock t", 2) + [waiting(7, 7, "lock payroll")]),
    )

    for ms in [1000, 500] {
      _ = acme.get("/snapshots/{at(500)}")
      _ = acme.get("/incidents/{at(500)}")
      _ = acme.upload(ms, jam("lock t"))
    }

    _ = acme.upload(500, jam("lock payroll"))
    breakdown = "culprits/{acme.get("/culprits").text_at("culprits.0.fingerprint")}?by=waiter"
    for client in [acme, bolt] {
      pages: List<Text> = [
        "snapshots/{at(500)}",
        "incidents/{at(500)}",
        "culprits?limit=1",
        breakdown,
      ]
      worlds.also_get(pages.map(page => "/clients/{client.id}/{page}"))
    }
  })
}

fn set_up_customer(name: Str) -> Customer {
  client = add_client(name)

  // A page's `next` is made of a time, so each needs its own, or one's would look like the other's.
  first_ms = Int(name.bytes[0]) * 60_000
  own = Name.of(name)
  for i, state in State.all {
    head = Session {
      ..running(0, "lock table {name}"),
      state,
      user: own,
      application: own,
      host: own,
      background: true,
    }

    _ = client.upload(first_ms + [0, 1000, 5000][i], [head, waiting(1, 0)])
  }

  _ = client.get("/snapshots/{at(first_ms)}")
  _ = client.break_down("by=hour&zone=Europe/Berlin")
  page = "/incidents/{at(first_ms)}?limit=1"
  _ = client.get("{page}&after={client.get(page).text_at("ranking.next")}")

  // A reader's list of clients has one page, so the position in it has to be the consultant's.
  _ = post_client(consultant(), "spare {client.id}")
  _ = client.reader.get("/clients?after={consultant().get("/clients?limit=1").text_at("next")}")
  Customer {
    people: [client.reader, client.collector],
    staff: [consultant()],
    staff_only: ["POST /clients", "/clients/:client_id/tokens/:kind"],
    refused: [(client.reader, "POST /*"), (client.collector, "/clients/*")],
  }
}

// This finds each route by itself, and fails if one client can see or change another's data.
test "each route keeps clients apart" {
  set_time_limit(5m)
  access_test.run(with_server, set_up_customer)
}
