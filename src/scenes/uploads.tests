// Which uploads are saved, and which are repeats or refused.
import json
import keys
import tasks
import server/scenarios { anonymous, wait }
import ../main { fake_keys, with_server }
import ../sessions { Name, Session }
import ./calls { Client, add_client, consultant, ranked, refused, stored, upload_body }
import ./samples { at, jam, running, waiting }

with scenarios
with Keys, keys.KeyChecks = fake_keys()

test "a snapshot is saved once, however often it's sent" {
  with_server(() => {
    acme = add_client("acme")
    first = acme.upload(0, jam("vacuum full t", 2))
    expect first.status() == 201
    expect first.body == `{"taken_at":"2027-02-28T15:00:00.000Z","waiting_sessions":2}`

    again = acme.upload(0, jam("vacuum full t", 2).reversed())
    expect again.status() == 200 and again.body == first.body
    expect acme.upload(0, jam("vacuum full t", 3)).text_at("code") == "time_taken"
    expect acme.upload(0, jam("vacuum full t", 2), interval_ms: 999).status() == 409
    expect stored("select ms from blame") == ["2000"]
  })
}

test "a late snapshot takes its time from the one after it" {
  with_server(() => {
    acme = add_client("acme")
    for ms in [0, 1200, 500] {
      expect acme.upload(ms, jam("vacuum full t", 2)).status() == 201
    }

    expect stored("select ms from blame order by taken_at") == ["2000", "1000", "1400"]
  })
}

test "only a collector uploads" {
  with_server(() => {
    acme = add_client("acme")
    expect Client { ..acme, collector: acme.reader }.upload(0, []).status() == 403
    expect Client { ..acme, collector: consultant() }.upload(0, []).status() == 403
    expect Client { ..acme, collector: anonymous() }.upload(0, []).status() == 401
  })
}

test "an upload is refused if its token is replaced before its turn comes" {
  with_server(() => {
    acme = add_client("acme")
    slow = Client { ..acme, collector: acme.collector.with_slow_body(1s) }
    statuses = tasks.map_index(2, i => {
      if i == 0 { return slow.upload(0, jam("a")).status() }
      wait(500ms)
      consultant().post("/clients/{acme.id}/tokens/collector", "").status()
    })

    expect statuses == [401, 201]
    expect stored("select count(*) from snapshot") == ["0"]
  })
}

test "a snapshot that makes no sense is refused" {
  with_server(() => {
    acme = add_client("acme")
    expect acme.upload(0, [running(1, "a"), waiting(1, 2)]).text_at("code") == "listed_twice"
    expect acme.upload(0, jam("select \u{0}")).status() == 400
    expect acme.upload(0, [running(1, "a"), waiting(2, 1, "select '\u{0}'")]).status() == 400
    for interval_ms in [0, 3_600_001] { expect acme.upload(0, [], interval_ms).status() == 400 }
    for body in [
      `{"taken_at":"2027-02-28T15:00:00Z","interval_ms":1000}`,
      `{"taken_at":"2027-02-28T15:00:00","interval_ms":1000,"sessions":[]}`,
      `{"taken_at":"1969-12-31T23:59:59Z","interval_ms":1000,"sessions":[]}`,
      `{"taken_at":"2027-02-28T15:00:00Z","interval_ms":1,"sessions":[{"id":1,"state":"asleep"}]}`,
      `{"taken_at":"2027-02-28T15:00:00Z","interval_ms":1,"sessions":[{"id":1,"state":"idle","wait_for":[2]}]}`,
    ] {
      expect acme.post(body).status() == 400
    }

    expect stored("select count(*) from snapshot") == ["0"]
  })
}

test "a bystander's statement may have a NUL, but its names can't, and it all has to be UTF-8" {
  with_server(() => {
    acme = add_client("acme")
    listed: List<Session> = [running(1, "LOCK t"), waiting(2, 1)]
    expect acme.upload(0, listed + [running(3, "a\u{0}")]).status() == 201

    named = json.encode(listed + [Session { ..running(3, "a"), user: "#" }])
    expect refused(acme.post(upload_body("{at(1000)}", named.replace("#", `\u0000`))))
      == "sessions[2].user"

    body = upload_body("{at(2000)}", json.encode(listed + [running(3, "#")]))
    latin_1 = body.bytes.map(byte => if byte == '#' { u8(0xE9) } else { byte })
    expect acme.collector.call_with_bytes("POST", "/snapshots", latin_1).status() == 400
    expect ranked(acme.get("/culprits")) == ["1000 running [lock t]"]

    // It was refused for that byte alone.
    expect acme.collector.call_with_bytes("POST", "/snapshots", body.bytes).status() == 201
  })
}

test "a snapshot's time is kept to the millisecond, in UTC" {
  with_server(() => {
    acme = add_client("acme")
    expect acme.upload_at("2027-02-28T16:00:00.000999+01:00", []).status() == 201
    expect acme.upload(0, []).status() == 200
  })
}

// ## Names

test "a snapshot shows the names that are known, and can't be sent again with others" {
  with_server(() => {
    acme = add_client("acme")
    expect acme.upload_head(`"application":"x","user":""`).status() == 201
    expect acme.upload_head(`"application":"x"`).status() == 200
    expect acme.upload_head(`"application":"x","host":"","user":null`).status() == 200
    for fields in [
      `"application":"X"`,
      `"application":null`,
      `"application":"x","user":"app"`,
      `"application":"x","host":"web1"`,
    ] {
      expect acme.upload_head(fields).status() == 409
    }

    expect acme.get("/snapshots/{at(0)}").json_at("sessions.0")
      == `{"id":1,"state":"active","statement":"LOCK t","waits_for":[],"application":"x"}`
  })
}

test "a name that's too long or has a NUL is refused, and the reply says which" {
  field = each("user", "application", "host")
  with_server(() => {
    acme = add_client("acme")
    for name in ["é".repeat(128), "a\u{0}b"] {
      refusal = acme.upload_head("{json.quote(field)}:{json.quote(name)}")
      expect refusal.status() == 400 and refusal.body.contains("sessions[0].{field}")
    }

    expect stored("select count(*) from snapshot") == ["0"]

    longest = "a{"é".repeat(127)}"
    expect acme.upload_head("{json.quote(field)}:{json.quote(longest)}").status() == 201
    expect acme.get("/snapshots/{at(0)}").text_at("sessions.0.{field}") == longest
  })
}

test "names change no ranking, and a bystander's change nothing at all" {
  with_server(() => {
    (acme, bolt) = (add_client("acme"), add_client("bolt"))
    for ms in [0, 1000] {
      name: Name = "n{ms}"
      named = jam("a").map(each => Session { ..each, user: name, application: name, host: name })
      _ = acme.upload(ms, named)
      _ = bolt.upload(ms, jam("a"))
      expect acme.upload(ms, named + [Session { ..running(9, "b"), user: name }]).status() == 200
    }

    expect acme.get("/culprits").body == bolt.get("/culprits").body
  })
}
