// The list of snapshots, and each one's page.
import json
import keys
import server/scenarios
import ../main { fake_keys, with_server }
import ../sessions { Session }
import ./calls { Client, add_client, columns, ranked }
import ./samples { at, in_background, jam, running, waiting }

with scenarios
with Keys, keys.KeyChecks = fake_keys()

test "a snapshot shows its heads and circles, and the sessions behind them" {
  with_server(() => {
    acme = add_client("acme")
    listed = [
      running(1, "delete from t where id = 42"),
      waiting(2, 1),
      waiting(3, 4),
      waiting(4, 3),
      waiting(5, 4),
    ]
    _ = acme.upload(0, listed + [running(6, "a bystander")])

    shown = acme.get("/snapshots/{at(0)}")
    expect columns(shown, "culprits", ["blamed_ms", "kind", "session_ids"])
      == ["3000 circular_wait [3,4]", "1000 running [1]"]
    expect shown.int_at("waited_ms") == 4000 and shown.json_at("sessions") == json.encode(listed)
    expect columns(shown, "culprits", ["fingerprint"])
      == columns(acme.get("/culprits"), "culprits", ["fingerprint"])
    expect acme.get("/snapshots/{at(1)}").status() == 404
  })
}

test "snapshots are listed in order of time, with the quiet ones" {
  with_server(() => {
    acme = add_client("acme")
    _ = acme.upload(900, [])
    _ = acme.upload(0, jam("a", 2))
    fields: List<Str> = ["taken_at", "covered_ms", "waited_ms"]
    expect columns(acme.get("/snapshots"), "items", fields)
      == ["{at(0)} 1000 2000", "{at(900)} 900 0"]
    expect columns(acme.get("/snapshots?from={at(1)}"), "items", fields) == ["{at(900)} 900 0"]
  })
}

// ## has_circular_wait

// Session 2004 waits for some heads, and last of all for a circle of background sessions.
fn heads_and_background_circle(head_count: Size) -> List<Session> {
  heads = List.filled_by(head_count, i => running(i + 1, "LOCK t"))
  heads + [
    in_background(waiting(2002, 2003)),
    in_background(waiting(2003, 2002)),
    Session { ..running(2004, "SELECT 1"), waits_for: heads.map(head => head.id) + [2002] },
  ]
}

fn circle_flags(client: Client, list: Str) -> List<Text> {
  columns(client.get("/{list}"), "items", ["has_circular_wait"])
}

test "a circle whose time a late snapshot takes away no longer sets has_circular_wait" {
  is_late = each(true, false)
  with_server(() => {
    acme = add_client("acme")
    if not is_late { _ = acme.upload(999, []) }
    _ = acme.upload(1000, heads_and_background_circle(1))
    if is_late {
      expect circle_flags(acme, "snapshots") == ["true"]
      expect acme.get("/culprits").int_at("circular_ms") == 500
      _ = acme.upload(999, [])
    }

    ranking = acme.get("/culprits")
    expect ranked(ranking) == ["1 running [lock t]"] and ranking.int_at("circular_ms") == 0
    expect circle_flags(acme, "snapshots") == ["false", "false"]
    expect circle_flags(acme, "incidents") == ["false"]
  })
}

test "a circle that a late snapshot gives some time sets has_circular_wait" {
  is_late = each(true, false)
  with_server(() => {
    acme = add_client("acme")
    if not is_late { _ = acme.upload(0, []) }
    _ = acme.upload(1050, heads_and_background_circle(1000))
    if is_late {
      expect circle_flags(acme, "snapshots") == ["false"]
      _ = acme.upload(0, [])
    }

    ranking = acme.get("/culprits")
    expect ranking.int_at("waited_ms") == 1050 and ranking.int_at("circular_ms") == 1
    expect circle_flags(acme, "snapshots") == ["false", "true"]
    expect circle_flags(acme, "incidents") == ["true"]
  })
}
