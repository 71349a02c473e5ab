// A ranking's totals, periods and pages.
import keys
import server/scenarios { anonymous }
import ../main { fake_keys, with_server }
import ../sessions { Session }
import ./calls { add_client, columns, consultant, ranked }
import ./samples { at, jam, running, waiting }

with scenarios
with Keys, keys.KeyChecks = fake_keys()

test "culprits are ranked by what they cost others, and it all adds up" {
  with_server(() => {
    acme = add_client("acme")
    forgotten = Session { ..running(7, "UPDATE stock SET n = 1"), state: :idle_in_transaction }
    _ = acme.upload(0, [
      forgotten,
      waiting(8, 7, "alter table stock"),
      waiting(9, 8),
      running(5, "busy"),
    ])
    _ = acme.upload(1000, jam("update stock set n = 2", 3))
    _ = acme.upload(2000, jam("update stock set n = 3", 2))
    _ = acme.upload(2400, [waiting(1, 2, "lock a"), waiting(2, 1, "lock b"), waiting(3, 99)])

    ranking = acme.get("/culprits")
    expect ranked(ranking) == [
      "5000 running [update stock set n = ?]",
      "2000 idle_in_transaction [update stock set n = ?]",
      "800 circular_wait [lock a,lock b]",
      "400 unlisted []",
    ]
    expect ranking.int_at("waited_ms") == 8200
    expect ranking.int_at("culprit_ms") == 7400 and ranking.int_at("circular_ms") == 800
    expect columns(ranking, "culprits", ["snapshots", "first_seen_at", "last_seen_at"])[0]
      == "2 {at(1000)} {at(2000)}"
  })
}

test "links from different snapshots are never joined" {
  with_server(() => {
    acme = add_client("acme")

    // Taken together these would be a chain from 1 to 3, and then a circle.
    _ = acme.upload(0, [waiting(1, 2, "a"), running(2, "b"), running(3, "c")])
    _ = acme.upload(1000, [running(1, "a"), waiting(2, 3, "b"), running(3, "c")])
    _ = acme.upload(2000, [running(1, "a"), running(2, "b"), waiting(3, 1, "c")])
    expect ranked(acme.get("/culprits")).sorted()
      == ["1000 running [a]", "1000 running [b]", "1000 running [c]"]
  })
}

test "a blocker that's only listed in other snapshots stays unlisted, whichever comes first" {
  order = each([0, 1, 2], [2, 1, 0], [1, 0, 2], [0, 2, 1])
  with_server(() => {
    acme = add_client("acme")
    taken: List<List<Session>> = [
      [waiting(2, 3), running(3, "c")],
      [waiting(1, 2)],
      [running(2, "b"), waiting(3, 2)],
    ]
    for i in order { _ = acme.upload(i * 1000, taken[i]) }
    expect ranked(acme.get("/culprits")).sorted()
      == ["1000 running [b]", "1000 running [c]", "1000 unlisted []"]
  })
}

test "a ranking can be of one period, from its start up to its end" {
  with_server(() => {
    acme = add_client("acme")
    for i, statement in ["a", "b", "c"] { _ = acme.upload(i * 1000, jam(statement, i + 1)) }

    middle = acme.get("/culprits?from={at(1000)}&to={at(2000)}")
    expect ranked(middle) == ["2000 running [b]"] and middle.int_at("waited_ms") == 2000
    expect acme.get("/culprits?from={at(1)}").int_at("waited_ms") == 5000
    expect acme.get("/culprits?to={at(0)}").body
      == `{"waited_ms":0,"culprit_ms":0,"circular_ms":0,"culprits":[],"next":null}`
    expect acme.get("/culprits?from={at(1)}&to={at(0)}").status() == 400
    expect acme.get("/culprits?from=noon").status() == 400
  })
}

test "a period has the snapshot whose time it starts at, as that was uploaded" {
  with_server(() => {
    acme = add_client("acme")
    time = "2027-02-28T15:00:00.123456Z"  // Postgres's now() has microseconds.
    expect acme.upload_at(time, jam("a")).status() == 201
    expect ranked(acme.get("/culprits?from={time}")) == ["1000 running [a]"]
    expect ranked(acme.get("/culprits?to={time}")) == []
  })
}

test "a ranking's pages have each culprit once, even with ties, and the totals of them all" {
  with_server(() => {
    acme = add_client("acme")
    for i, statement in ["a", "b", "c"] { _ = acme.upload(i * 1000, jam(statement)) }

    first = acme.get("/culprits?limit=2")
    second = acme.get("/culprits?limit=2&after={first.text_at("next")}")
    expect ranked(first) + ranked(second) == ranked(acme.get("/culprits"))
    expect second.int_at("culprit_ms") == 3000 and second.json_at("next") == "null"
  })
}

test "each page of a ranking is worked out when it's asked for" {
  with_server(() => {
    acme = add_client("acme")
    for i, statement in ["a", "b", "c"] { _ = acme.upload(i * 1000, jam(statement, 3 - i)) }

    first = acme.get("/culprits?limit=1")
    _ = acme.upload(3000, jam("c", 5))
    second = acme.get("/culprits?after={first.text_at("next")}")
    expect ranked(first) == ["3000 running [a]"] and first.int_at("waited_ms") == 6000
    expect ranked(second) == ["2000 running [b]"] and second.int_at("waited_ms") == 11_000
  })
}

test "a ranking is for its client's readers and the consultant" {
  with_server(() => {
    (acme, bolt) = (add_client("acme"), add_client("bolt"))
    _ = acme.upload(0, jam("a"))
    _ = bolt.upload(0, jam("a", 2))
    expect ranked(acme.get("/culprits")) == ["1000 running [a]"]
    expect ranked(bolt.get("/culprits")) == ["2000 running [a]"]

    path = "/clients/{acme.id}/culprits"
    expect consultant().get(path).body == acme.reader.get(path).body
    expect bolt.reader.get(path).status() == 404
    expect acme.collector.get(path).status() == 403
    expect anonymous().get(path).status() == 401
    expect consultant().get("/clients/9/culprits").status() == 404
  })
}
