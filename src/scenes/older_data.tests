// Data that earlier versions saved.
import keys
import sql
import server/scenarios { anonymous, checkpoint, start, wait }
import ../main { fake_keys, with_older_database, with_server }
import ./calls { add_client, columns, part_fields, parts, ranked, sign_in_as, write_directly }
import ./samples { at, jam, running, waiting }

with scenarios
with Keys, keys.KeyChecks = fake_keys()

test "the server only starts on older snapshots if none of them overlap" {
  has_overlap = each(false, true)
  var inserts: List<sql.Sql> = [
    "insert into client (name) values ('acme'), ('bolt')",
    """
      insert into snapshot (client_id, taken_at, covered_ms, interval_ms, sessions, waiting_sessions,
        has_circular_wait, part)
      select id, to_timestamp(second), 1000, 1000, '[]', 0, false, 'quiet'
      from client, generate_series(1, 3) second
      """,
  ]
  if has_overlap {
    inserts.push("update snapshot set covered_ms = 1001 where client_id = 2")
  }

  with_older_database(migrations: 7, inserts, autostart: false, () => {
    since = checkpoint()
    start([])
    wait(1m)  // It migrates before it listens.
    if has_overlap {
      expect since.exit_codes() == [2] and since.was_logged("check_saved_time_counts_once")
    } else {
      expect anonymous().get("/healthz").status() == 200
    }
  })
}

test "fingerprints never change, since saved entries are found by them" {
  with_server(() => {
    acme = add_client("acme")
    _ = acme.upload(0, [running(1, "LOCK t"), waiting(2, 1)])
    _ = acme.upload(1000, [waiting(1, 2, "LOCK b"), waiting(2, 1, "LOCK a"), waiting(3, 9)])
    expect columns(acme.get("/culprits"), "culprits", ["kind", "blamed_ms", "fingerprint"]) == [
      "circular_wait 2000 854e2835f64daefda9610e3932d7ec1d403b98b9994d6b50f4e32f831ddefc55",
      "running 1000 c6af01082e92db23a568ede7b3e6efe5f4b8c944c8c1c9bf5654512c17f5c509",
      "unlisted 1000 0152855ac44ea16c7ed449f96904eef7d8fbdd0e494af9207268abba219f6df7",
    ]
  })
}

test "a breakdown's next is written as it always was, so paging goes on across an upgrade" {
  with_server(() => {
    acme = add_client("acme")
    _ = acme.upload(0, [running(1, "LOCK t"), waiting(2, 1, "a"), waiting(3, 1, "b")])
    expect acme.break_down("by=waiter&limit=1").text_at("next")
      == "g3x4h6u87GPB2PNFLTEwMDDB2PNBYcHY81hAY2E5NzgxMTJjYTFiYmRjYWZhYzIzMWIzOWEyM2RjNGRhNzg2ZWZmODE0N2M0ZTcyYjk4MDc3ODVhZmVlNDhiYhtIGf3rAA"
  })
}

test "blame that was saved under an earlier shape keeps its entry, and still adds up" {
  with_server(() => {
    acme = add_client("acme")
    for ms in [0, 2000] { _ = acme.upload(ms, jam("update t set a = true")) }
    _ = write_directly(
      "insert into cause values (1, 'old', 'running', array['update t set a = true'])"
    )
    _ = write_directly("update blame set fingerprint = 'old'")

    expect acme.upload(0, jam("update t set a = true")).status() == 200

    // The snapshot after this late one is worked out again.
    expect acme.upload(1500, jam("update t set a = null")).status() == 201
    ranking = acme.get("/culprits")
    expect ranked(ranking)
      == ["2000 running [update t set a = ?]", "1000 running [update t set a = true]"]
    expect ranking.int_at("waited_ms") == 3000 and ranking.int_at("culprit_ms") == 3000
  })
}

test "blame that was saved before there were names keeps its entry, and has none" {
  inserts: List<sql.Sql> = [
    "insert into client (name) values ('acme')",
    "insert into cause values (1, 'old', 'running', array['update t set a = true'])",
    """
      with taken as (
        insert into snapshot (client_id, taken_at, covered_ms, interval_ms, sessions,
          waiting_sessions, has_circular_wait, part)
        values (1, '2027-02-28T15:00:00Z', 1000, 1000,
          '[\{"id":0,"state":"active","statement":"update t set a = true","waits_for":[]},
            \{"id":1,"state":"active","statement":"select * from t","waits_for":[0]}]',
          1, false, 'opens')
        returning taken_at)
      insert into blame select 1, taken_at, 'old', 1000 from taken
      """,
  ]
  with_older_database(migrations: 10, inserts, () => {
    acme = sign_in_as("acme", 1)
    expect acme.upload(0, jam("update t set a = true")).status() == 200
    for by in ["user", "application", "host", "waiter"] {
      expect columns(acme.get("/culprits/old?by={by}"), "parts", part_fields)
        == ["null 1000 1 {at(0)}"]
    }

    expect parts(acme.get("/culprits/old?by=hour")) == ["15 1000"]

    // A late snapshot has it worked out again, and then its waiters are known.
    _ = acme.upload(-400, [])
    expect parts(acme.break_down("by=waiter")) == ["select * from t 400"]
  })
}
