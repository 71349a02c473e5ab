// Joining snapshots into incidents, and finding those.
import keys
import server/scenarios
import ../main { fake_keys, with_server }
import ./calls { add_client, columns, span, spans }
import ./samples { at, jam, running, waiting }

with scenarios
with Keys, keys.KeyChecks = fake_keys()

test "consecutive snapshots are one incident, until one is quiet or missed" {
  with_server(() => {
    acme = add_client("acme")
    _ = acme.upload(0, jam("a"))
    _ = acme.upload(1100, jam("b", 4))
    _ = acme.upload(2000, [waiting(1, 2), waiting(2, 1)])
    _ = acme.upload(3000, [running(1, "a")])
    _ = acme.upload(4000, jam("a"))
    _ = acme.upload(6000, jam("a"))

    listed = acme.get("/incidents")
    expect spans(listed) == [span(6000, 6000), span(4000, 4000), span(0, 2000)]
    fields: List<Str> = [
      "snapshots", "duration_ms", "waited_ms", "peak_waiting_sessions", "has_circular_wait",
    ]
    expect columns(listed, "items", fields)
      == ["1 1000 1000 1 false", "1 1000 1000 1 false", "3 3000 7200 4 true"]

    first = acme.get("/incidents?limit=2")
    expect spans(acme.get("/incidents?after={first.text_at("next")}")) == [span(0, 2000)]
  })
}

test "a late snapshot can join two incidents, or split one" {
  with_server(() => {
    acme = add_client("acme")
    for ms in [0, 2000] { _ = acme.upload(ms, jam("a")) }
    _ = acme.upload(1000, jam("a"))
    expect spans(acme.get("/incidents")) == [span(0, 2000)]
    _ = acme.upload(500, [])
    expect spans(acme.get("/incidents")) == [span(1000, 2000), span(0, 0)]
  })
}

test "a period lists the whole of each incident that has a snapshot in it" {
  with_server(() => {
    acme = add_client("acme")
    for ms in [0, 1000, 2000, 5000, 6000] { _ = acme.upload(ms, jam("a")) }
    expect spans(acme.get("/incidents?from={at(2000)}&to={at(5001)}"))
      == [span(5000, 6000), span(0, 2000)]
    expect spans(acme.get("/incidents?from={at(2001)}")) == [span(5000, 6000)]
    expect spans(acme.get("/incidents?to={at(5000)}")) == [span(0, 2000)]
    expect spans(acme.get("/incidents?from={at(1)}&to={at(999)}")) == []
  })
}

test "an incident is found by any time that it covers, and has a ranking of its own" {
  with_server(() => {
    acme = add_client("acme")
    _ = acme.upload(-3000, jam("earlier"))
    _ = acme.upload(0, jam("a"))
    _ = acme.upload(1000, jam("b", 2))
    _ = acme.upload(2000, [])
    _ = acme.upload(3000, jam("later"))

    for ms in [-999, 0, 400, 1000] {
      found = acme.get("/incidents/{at(ms)}")
      expect found.text_at("incident.first_seen_at") == "{at(0)}"
      expect columns(found, "ranking.culprits", ["blamed_ms", "statements"])
        == ["2000 [b]", "1000 [a]"]
    }

    for ms in [-1000, 1001, 2000, 3001] { expect acme.get("/incidents/{at(ms)}").status() == 404 }
    expect acme.get("/incidents/noon").status() == 404
  })
}

test "the first and the last times that can be written have incidents like any other" {
  time =
    each("1970-01-01T00:00:00.000Z", "9999-12-31T23:59:59.999Z", "9999-12-31T23:59:59.999-23:00")
  with_server(() => {
    acme = add_client("acme")
    _ = acme.upload(0, jam("b"))
    expect acme.upload_at(time, jam("a"), interval_ms: 3_600_000).status() == 201
    expect acme.get("/incidents").int_at("items.size") == 2
    expect acme.get("/incidents/{time}").int_at("ranking.culprit_ms") == 3_600_000
  })
}
