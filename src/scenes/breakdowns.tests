// One culprit's time, by name, by waiter and by hour.
import json
import keys
import server/scenarios { anonymous }
import ../main { fake_keys, with_server }
import ../sessions { Name, Session }
import ./calls { add_client, columns, consultant, part_fields, parts, ranked }
import ./samples { at, jam, running, waiting }

with scenarios
with Keys, keys.KeyChecks = fake_keys()

test "a head's blame goes under its own names, and never its waiters'" {
  with_server(() => {
    acme = add_client("acme")
    head = Session { ..running(1, "SELECT 1"), state: :idle_in_transaction, user: "app" }
    billing = Session { ..head, application: "billing" }
    waiters = List.filled_by(3, i => waiting(i + 2, 1, application: "shop"))
    _ = acme.upload(0, [billing] + waiters[..1])
    _ = acme.upload(1000, [billing] + waiters)
    _ = acme.upload(2000, [head] + waiters[..2])

    ranking = acme.get("/culprits")
    expect ranked(ranking) == ["6000 idle_in_transaction [select ?]"]
    whole = acme.break_down("by=application")
    expect whole.json_at("culprit") == ranking.json_at("culprits.0")
    expect columns(whole, "parts", part_fields)
      == ["billing 4000 2 {at(1000)}", "null 2000 1 {at(2000)}"]
    expect whole.json_at("parts.1.name") == "null" and whole.json_at("next") == "null"
    expect parts(acme.break_down("by=user")) == ["app 6000"]
    expect parts(acme.break_down("by=host")) == ["null 6000"]

    last = acme.break_down("by=application&from={at(2000)}")
    expect last.int_at("culprit.blamed_ms") == 2000 and parts(last) == ["null 2000"]
    expect acme.break_down("by=application&to={at(0)}").status() == 404

    expect acme.break_down("by=application&zone=Asia/Kolkata").body == whole.body
    expect acme.break_down("by=application&zone=Mars/Base").status() == 400
  })
}

const three_heads: List<Session> = [
  running(1, "LOCK a", application: "x"),
  running(2, "LOCK a", application: "Y"),
  running(3, "LOCK b"),
  Session { ..running(4, "TRUNCATE a, b"), waits_for: [1, 2, 3] },
  waiting(5, 4),
]

const circle_and_head: List<Session> = [
  waiting(1, 2, "LOCK a", application: "x"),
  Session { ..running(2, "LOCK b"), waits_for: [1, 9], application: "y" },
  Session { ..running(3, "SELECT 1"), waits_for: [1, 9], application: "z" },
  running(9, "VACUUM"),
]

const two_unlisted: List<Session> = [
  Session { ..running(1, "DELETE FROM t"), waits_for: [98, 99], application: "x" },
]

test "heads that are one entry each have their own share, and every page has the whole culprit" {
  with_server(() => {
    acme = add_client("acme")
    _ = acme.upload(0, three_heads)
    expect parts(acme.break_down("by=application")) == ["Y 667", "x 667"]

    first = acme.break_down("by=application&limit=1")
    second = acme.break_down("by=application&limit=1&after={first.text_at("next")}")
    expect parts(first) == ["Y 667"] and parts(second) == ["x 667"]
    expect second.json_at("next") == "null"
    for page in [first, second] { expect page.int_at("culprit.blamed_ms") == 1334 }
  })
}

test "a circle's member has its own waiting and what was passed to it from outside" {
  with_server(() => {
    acme = add_client("acme")
    _ = acme.upload(0, circle_and_head)
    expect ranked(acme.get("/culprits"))
      == ["2500 circular_wait [lock a,lock b]", "500 running [vacuum]"]
    expect parts(acme.break_down("by=application")) == ["x 1500", "y 1000"]
  })
}

test "unlisted sessions have no names" {
  with_server(() => {
    acme = add_client("acme")
    _ = acme.upload(0, two_unlisted)
    expect parts(acme.break_down("by=application")) == ["null 1000"]
  })
}

test "a waiter brings the time of those behind it, who aren't named" {
  with_server(() => {
    acme = add_client("acme")
    _ = acme.upload(0, [
      running(1, "LOCK t"),
      waiting(2, 1, "ALTER TABLE t ADD c int"),
      waiting(3, 2, "SELECT * FROM t"),
      waiting(4, 2, "SELECT * FROM t"),
      waiting(5, 1, "UPDATE t SET n = 1"),
      waiting(6, 1, "update t set n=2"),
    ])
    expect columns(acme.break_down("by=waiter"), "parts", part_fields)
      == ["alter table t add c int 3000 1 {at(0)}", "update t set n = ? 2000 1 {at(0)}"]
  })
}

test "a waiter brings each entry the shares that it passed to that entry's sessions" {
  with_server(() => {
    (acme, bolt) = (add_client("acme"), add_client("bolt"))
    _ = acme.upload(0, three_heads)
    expect columns(acme.break_down("by=waiter"), "parts", part_fields)
      == ["truncate a, b 1334 1 {at(0)}"]
    expect parts(acme.break_down("by=waiter", place: 1)) == ["truncate a, b 666"]

    _ = bolt.upload(0, two_unlisted)
    expect parts(bolt.break_down("by=waiter")) == ["delete from t 1000"]
  })
}

test "a circle's members bring their own waiting to it, and nothing to anyone else" {
  with_server(() => {
    acme = add_client("acme")
    _ = acme.upload(0, circle_and_head)
    expect parts(acme.break_down("by=waiter")) == ["lock a 1000", "lock b 1000", "select ? 500"]
    expect parts(acme.break_down("by=waiter", place: 1)) == ["select ? 500"]
  })
}

test "a waiter whose share comes to nothing is left out" {
  with_server(() => {
    acme = add_client("acme")
    both = Session { ..running(3, "c"), waits_for: [1, 2] }
    _ = acme.upload(
      0,
      [running(1, "a"), running(2, "b"), both, waiting(4, 2, "d"), waiting(5, 4)],
      interval_ms: 1,
    )
    expect parts(acme.break_down("by=waiter")) == ["d 2"]
  })
}

test "waiters that are shown alike stay apart across pages, and an empty statement is a name" {
  letter = each("é", "\u{1}\u{1}")
  with_server(() => {
    acme = add_client("acme")
    long = "\"a{letter.repeat(999)}"
    waiters = [waiting(1, 0, "{long}a\""), waiting(2, 0, "{long}b\""), waiting(3, 0, "")]
    _ = acme.upload(0, [running(0, "lock t")] + waiters)

    first = acme.break_down("by=waiter&limit=2")
    second = acme.break_down("by=waiter&after={first.text_at("next")}")
    expect first.json_at("parts.0.name") == `""` and first.text_at("parts.1.name") == "{long}…"
    expect parts(second) == parts(first)[1..]
  })
}

test "a late snapshot takes its time from the names in the one after it" {
  with_server(() => {
    acme = add_client("acme")
    heads: List<(Int, Name)> = [(0, "x"), (1000, "y"), (600, "z")]
    for (ms, name) in heads {
      _ = acme.upload(ms, [running(1, "LOCK t", application: name), waiting(2, 1)])
    }

    expect acme.upload_head(`"application":"x","host":"","user":null`).status() == 200
    expect acme.upload_head(`"application":"X"`).status() == 409
    expect parts(acme.break_down("by=application")) == ["x 1000", "z 600", "y 400"]
  })
}

test "names are kept whole, and ties go by their bytes with the unknown last, on pages of any size" {
  limit = each(1, 4, 100)
  with_server(() => {
    acme = add_client("acme")
    longest = Name.of("h".repeat(255))
    hosts: List<Name?> = [" ", `"\`, "NULL", "Z", "a", "a ", longest, "null", `{a,b}`, "é", none]
    for i, host in hosts {
      _ = acme.upload(-i * 1000, [Session { ..running(1, "a"), host }, waiting(2, 1)])
    }

    var shown = List<Text>(), after = ""
    while after != "null" {
      page = acme.break_down("by=host&limit={limit}&after={after}")
      shown += List.filled_by(page.int_at("parts.size"), i => page.json_at("parts.{i}.name"))
      after = page.json_at("next").replace(`"`, "")
    }

    expect shown == hosts.map(host => json.encode(host))
  })
}

test "a breakdown's pages are the same, byte for byte, in whatever order its names were first seen" {
  with_server(() => {
    (acme, bolt) = (add_client("acme"), add_client("bolt"))
    names: List<Name> = ["x", "y", "z"]
    taken = names.map(name => [running(0, "a", application: name), waiting(1, 0, name)])
    for i in 0..3 {
      _ = acme.upload(i * 1000, taken[i])
      _ = bolt.upload((2 - i) * 1000, taken[2 - i])
    }

    for query in ["by=application&limit=1", "by=waiter&limit=1"] {
      expect acme.break_down(query).body == bolt.break_down(query).body
    }
  })
}

test "a breakdown is for its client's readers and the consultant" {
  with_server(() => {
    (acme, bolt) = (add_client("acme"), add_client("bolt"))
    _ = acme.upload_head(`"host":"web1"`)
    page = "{acme.culprit_path()}?by=host"
    path = "/clients/{acme.id}{page}"
    expect parts(consultant().get(path)) == ["web1 1000"]
    expect bolt.reader.get(path).status() == 404 and bolt.get(page).status() == 404
    expect acme.collector.get(path).status() == 403
    expect anonymous().get(path).status() == 401
  })
}

test "a culprit's time goes to the hours of the client's day, and summer time counts" {
  with_server(() => {
    acme = add_client("acme")
    for time in ["2027-03-27T13:30:00Z", "2027-03-28T12:30:00Z"] {
      _ = acme.upload_at(time, jam("LOCK t"))
    }

    expect parts(acme.break_down("by=hour")) == ["12 1000", "13 1000"]
    expect parts(acme.break_down("by=hour&zone=Asia/Kolkata")) == ["18 1000", "19 1000"]
    for zone in ["Europe/Berlin", "CET"] {
      expect acme.break_down("by=hour&zone={zone}").json_at("parts")
        == `[{"name":"14","blamed_ms":2000,"snapshots":2,"worst_at":"2027-03-27T13:30:00.000Z"}]`
    }
  })
}

test "an hour ends to the millisecond, also as the clocks change and at either end of time" {
  with_server(() => {
    acme = add_client("acme")
    for time in [
      "1970-01-01T00:00:00Z",
      "2027-03-14T06:59:59.999Z",
      "2027-03-14T07:00:00Z",
      "2027-11-07T05:30:00Z",
      "2027-11-07T06:30:00Z",
      "9999-07-01T04:00:00Z",
      "9999-12-31T23:59:59.999-23:00",
    ] {
      _ = acme.upload_at(time, jam("LOCK t"))
    }

    expect parts(acme.break_down("by=hour&zone=America/New_York"))
      == ["01 3000", "00 1000", "17 1000", "19 1000", "03 1"]
    expect parts(acme.break_down("by=hour&zone=America/New_York&to=2027-04-01T00:00:00Z"))
      == ["01 1000", "19 1000", "03 1"]
  })
}

test "a breakdown needs a known by and zone, and a culprit that has blame in the period" {
  with_server(() => {
    acme = add_client("acme")
    _ = acme.upload(0, jam("LOCK t"))
    for query in ["", "by=", "by=colour", "by=hour&limit=0", "by=hour&after=x"] {
      expect acme.break_down(query).status() == 400
    }

    for zone in ["Mars/Base", "europe/berlin", "UTC%2B3", "", "%00"] {
      expect acme.break_down("by=hour&zone={zone}").status() == 400
    }

    expect acme.break_down("by=hour&from={at(1)}&to={at(0)}").status() == 400
    expect acme.break_down("by=hour&from={at(1)}").status() == 404
    expect acme.get("/culprits/nobody?by=hour").status() == 404

    // As on every route, a NUL in the path is refused before it gets to the database.
    expect acme.get("/culprits/no%00body?by=hour").text_at("code") == "odd_path"
  })
}
