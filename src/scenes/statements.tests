// Which statements a ranking shows as one. ../statements.tests tries far more of their shapes.
import keys
import server/scenarios
import ../main { fake_keys, with_server }
import ../sessions { Session }
import ./calls { add_client, columns, ranked }
import ./samples { at, jam, running, waiting }

with scenarios
with Keys, keys.KeyChecks = fake_keys()

// A new client's ranking, after one session has waited a second for each of these statements.
fn ranking_of(statements: [Text]) -> List<Text> {
  client = add_client(statements[0].first_bytes(40))
  for i, statement in statements { _ = client.upload(i * 1000, jam(statement)) }

  ranking = client.get("/culprits")
  expect ranking.int_at("waited_ms") == statements.size * 1000
  expect ranking.int_at("culprit_ms") == statements.size * 1000
  columns(ranking, "culprits", ["blamed_ms", "statements"])
}

fn followed_by(start: Str, endings: [Str]) -> List<Text> {
  endings.map(ending => "{start}{ending}")
}

test "a statement has one entry, whatever kind of value it's run with" {
  with_server(() => {
    values: List<Str> = ["true", "FALSE", "NULL", "'t'::boolean"]
    expect ranking_of(values.map(value => "UPDATE job SET done = {value} WHERE id = 1"))
      == ["4000 [update job set done = ? where id = ?]"]
    expect ranking_of([
      "INSERT INTO line VALUES (1, NULL, true)",
      "INSERT INTO line VALUES (2, '2027-01-04'::date, false), (3, NULL, true)",
    ]) == ["2000 [insert into line values (?)]"]
    expect ranking_of(followed_by("DELETE FROM t WHERE n BETWEEN ", ["-2 AND .5", "1 AND +2"]))
      == ["2000 [delete from t where n between ? and ?]"]
  })
}

test "what only looks like a value keeps statements apart" {
  with_server(() => {
    found = ranking_of(
      followed_by("DELETE FROM t WHERE a ", ["IS NULL", "IS NOT NULL", "IS TRUE", "IS FALSE"])
        + followed_by("UPDATE t SET n = ", ["n - 1", "n + 1", `"null"`, "true_total", "1"])
    )
    expect found.size == 9 and found.all(entry => entry.starts_with("1000 "))
  })
}

test "a statement has one entry, however many values or rows it lists" {
  with_server(() => {
    expect ranking_of(followed_by("INSERT INTO log VALUES ", [
      "(1, now())",
      "(2, now()), (3, now()), (4, now())",
      "(1, random())",
    ]))
      == [
        "2000 [insert into log values (?, now ())]",
        "1000 [insert into log values (?, random ())]",
      ]
    expect ranking_of(followed_by("DELETE FROM t WHERE id IN (", [
      "$1::uuid)",
      "$1::uuid, $2::uuid, $3::uuid)",
    ])) == ["2000 [delete from t where id in (?)]"]
  })
}

test "a statement has one entry, wherever in a list it was cut short" {
  with_server(() => {
    lists: List<Str> = ["$1::uuid)", "$1::uuid, $2::uuid, $3::uuid)", "1, 2", "1, 2,"]
    expect ranking_of(followed_by("DELETE FROM t WHERE id IN (", lists))
      == ["4000 [delete from t where id in (?)]"]

    endings: List<Str> = ["", ",", ", (2, fal", ", (2, true), ("]
    expect ranking_of(followed_by("INSERT INTO t VALUES (1, true)", endings))
      == ["4000 [insert into t values (?)]"]
  })
}

test "a list that was cut just as a comment began is closed too" {
  with_server(() => {
    endings: List<Str> = [", /* b */ (2)", ", /", ", -", " /", " -"]
    expect ranking_of(followed_by("INSERT INTO t VALUES (1)", endings))
      == ["5000 [insert into t values (?)]"]
  })
}

test "a large batch that Postgres cuts in different places is ranked above a small update" {
  with_server(() => {
    rows = ", (-7, NULL, '2027-01-04'::date, DEFAULT, now())".repeat(30)
    batches = List.filled_by(10, i => {
      Text(
        "INSERT INTO line VALUES ({"1111".repeat(i + 1)}, DEFAULT, now()){rows}".first_bytes(1023)
      )
    })

    expect ranking_of(["UPDATE job SET n = 1", "UPDATE job SET n = 2"] + batches)
      == ["10000 [insert into line values (?, now ())]", "2000 [update job set n = ?]"]
  })
}

test "a comment hides none of its statement, and none of it shows" {
  with_server(() => {
    for comment in ["/* was /* 5 */ but it's 6 now */", "-- nightly\r"] {
      expect ranking_of(followed_by("{comment} UPDATE ", [
        "job SET n = 1", "job SET n = 2", "stock SET n = 1",
      ])) == ["2000 [update job set n = ?]", "1000 [update stock set n = ?]"]
    }
  })
}

test "a ranking shows operators whole" {
  with_server(() => {
    expect ranking_of([`UPDATE t SET a = b->>'k' WHERE c @> '{}'`])
      == ["1000 [update t set a = b ->> ? where c @> ?]"]
  })
}

test "a forgotten commit has one entry, whatever names were made up for its savepoints" {
  with_server(() => {
    acme = add_client("acme")
    names: List<Str> = [`"s14_x2"`, `"s977_x31"`, "active_record_1", "before_payment"]
    for i, statement in followed_by("RELEASE SAVEPOINT ", names) {
      forgotten = Session { ..running(0, statement), state: :idle_in_transaction }
      _ = acme.upload(i * 1000, [forgotten, waiting(1, 0)])
    }

    expect ranked(acme.get("/culprits")) == [
      "3000 idle_in_transaction [release savepoint ?]",
      "1000 idle_in_transaction [release savepoint before_payment]",
    ]
    expect acme.get("/snapshots/{at(0)}").text_at("sessions.0.statement")
      == `RELEASE SAVEPOINT "s14_x2"`
  })
}

test "commands that were sent together each lose their made-up name" {
  with_server(() => {
    expect ranking_of([
      "ROLLBACK TO sp1; RELEASE sp1",
      `/* retry */ rollback to "SP 22"; release "SP 22";`,
    ]) == ["2000 [rollback to ?; release ?]"]
  })
}

// Each of the forms, with each of the fillings in place of its #.
fn filled(forms: [Str], fillings: [Str]) -> List<Text> {
  forms.flat_map(form => fillings.map(filling => form.replace("#", filling)))
}

test "a cursor's commands have one entry each, whatever name was made up for it" {
  with_server(() => {
    commands: List<Str> = [
      "DECLARE # NO SCROLL CURSOR FOR SELECT a FROM t1",
      "FETCH FORWARD 2000 FROM #",
      "DELETE FROM t1 WHERE CURRENT OF #",
      "CLOSE #",
    ]
    expect ranking_of(filled(commands, ["c_1", `"_curs_140_sync_2"`])).sorted() == [
      "2000 [close ?]",
      "2000 [declare ? no scroll cursor for select a from t1]",
      "2000 [delete from t1 where current of ?]",
      "2000 [fetch forward ? from ?]",
    ]
  })
}

test "a prepared statement's made-up name only stays after EXECUTE" {
  with_server(() => {
    commands: List<Str> = [
      "PREPARE # AS DELETE FROM t WHERE id = $1",
      "DEALLOCATE #",
      "EXECUTE #(5)",
    ]
    expect ranking_of(filled(commands, ["stmt_01", "stmt_02"])).sorted() == [
      "1000 [execute stmt_01 (?)]",
      "1000 [execute stmt_02 (?)]",
      "2000 [deallocate ?]",
      "2000 [prepare ? as delete from t where id = ?]",
    ]
  })
}

test "a bulk update has one entry, however many alike branches its CASE has" {
  with_server(() => {
    searched = filled(
      ["UPDATE stock SET n = CASE # ELSE NULL END WHERE id IN (1, 2, 3)"],
      ["WHEN id = 1 THEN 5", "WHEN id = 1 THEN -5 WHEN id = 2 THEN NULL WHEN id = 3 THEN 7"],
    )
    simple = filled(
      ["UPDATE stock SET n = CASE id # END"],
      ["WHEN 1 THEN 5", "WHEN 1 THEN 5 WHEN 2 THEN 7"],
    )
    expect ranking_of(searched + simple).sorted() == [
      "2000 [update stock set n = case id when ? then ? end]",
      "2000 [update stock set n = case when id = ? then ? else ? end where id in (?)]",
    ]
  })
}

test "branches with another column or operator keep statements apart" {
  with_server(() => {
    branches: List<Str> = ["", "WHEN b = 2 THEN 2", "WHEN a > 2 THEN 2", "WHEN a = 2 THEN 2 + m"]
    found = ranking_of(filled(["UPDATE t SET n = CASE WHEN a = 1 THEN 1 # END"], branches))
    expect found.size == 4 and found.all(entry => entry.starts_with("1000 "))
  })
}

test "a bulk insert has one entry, whichever of its items are DEFAULT" {
  with_server(() => {
    expect ranking_of(followed_by("INSERT INTO line (a, b) VALUES ", [
      "(1, 2)",
      "(DEFAULT, 2), (3, default), (DEFAULT, DEFAULT)",
      "(1, DEFAULT), (2, 3), (4, DEF",
    ])) == ["3000 [insert into line (a, b) values (?)]"]
  })
}

test "a DEFAULT outside a row stays, and so does a name beside a column called close" {
  with_server(() => {
    expect ranking_of([
      "UPDATE t SET a = DEFAULT",
      "UPDATE t SET a = 1",
      "INSERT INTO t DEFAULT VALUES",
      "INSERT INTO t VALUES (DEFAULT)",
      "SELECT close p1 FROM release r1",
      "SELECT close p2 FROM release r1",
      "SELECT close p1 FROM release r2",
    ]).sorted()
      == [
        "1000 [insert into t default values]",
        "1000 [insert into t values (?)]",
        "1000 [select close p1 from release r1]",
        "1000 [select close p1 from release r2]",
        "1000 [select close p2 from release r1]",
        "1000 [update t set a = ?]",
        "1000 [update t set a = default]",
      ]
  })
}

test "what's between dollar quotes is taken for code" {
  with_server(() => {
    expect ranking_of(
      filled(["UPDATE t SET a = $$#$$"], ["red", "blue"])
        + filled(["DO $$ BEGIN EXECUTE 'LOCK #'; END $$"], ["a", "b"])
    ).sorted()
      == [
        "1000 [update t set a = $$blue$$]",
        "1000 [update t set a = $$red$$]",
        "2000 [do $$ begin execute ?; end $$]",
      ]
  })
}

const autovacuum_jobs: List<Text> = [
  "autovacuum: VACUUM public.2024_orders (to prevent wraparound)",
  "autovacuum: VACUUM public.2025_orders (to prevent wraparound)",
  "autovacuum: VACUUM ANALYZE public.Orders",
  "autovacuum: VACUUM ANALYZE public.orders",
  "autovacuum: ANALYZE public.o'brien",
]

test "autovacuum's work on each table has an entry, which is shown as it was sent" {
  with_server(() => {
    expect ranking_of(autovacuum_jobs).sorted()
      == autovacuum_jobs.map(job => "1000 [{job}]").sorted()
  })
}

test "autovacuum is shown as it was sent as a waiter and in a circle too, up to 2,000 bytes" {
  with_server(() => {
    acme = add_client("acme")
    long = "autovacuum: VACUUM public.{"T".repeat(2000)}"
    _ = acme.upload(0, [
      waiting(1, 2, autovacuum_jobs[0]),
      waiting(2, 1, autovacuum_jobs[1]),
      waiting(3, 1, long),
    ])

    expect ranked(acme.get("/culprits"))
      == ["3000 circular_wait [{autovacuum_jobs[..2].join(",")}]"]
    expect columns(acme.break_down("by=waiter"), "parts", ["name"])
      == [autovacuum_jobs[0], autovacuum_jobs[1], "{long.first_bytes(2000)}…"]
  })
}

test "a VACUUM that someone ran, and autovacuum's other work, are ranked like any statement" {
  with_server(() => {
    expect ranking_of([
      "VACUUM Orders",
      "vacuum orders",
      "autovacuum: BRIN summarize public.idx 128",
      "autovacuum: BRIN summarize public.idx 256",
    ]).sorted() == ["2000 [autovacuum : brin summarize public.idx ?]", "2000 [vacuum orders]"]
  })
}
