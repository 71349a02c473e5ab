// What every route that reads does with its query.
import json
import keys
import server/scenarios { anonymous }
import ../main { fake_keys, with_server }
import ./calls { Client, add_client, parts, refused, upload_body }
import ./samples { at, jam }

with scenarios
with Keys, keys.KeyChecks = fake_keys()

test "a mistyped question is refused, and doesn't get another question's answer" {
  with_server(() => {
    (acme, bolt) = (add_client("acme"), add_client("bolt"))
    for time in ["2027-01-04T15:00:00Z", "2027-01-05T15:00:00Z"] {
      _ = acme.upload_at(time, jam("LOCK t"))
    }

    expect acme.get("/culprits?from=2027-01-05T00:00:00Z").int_at("waited_ms") == 1000
    expect acme.get("/culprits?after=").int_at("waited_ms") == 2000
    for list in ["culprits", "incidents", "snapshots"] {
      expect refused(acme.get("/{list}?form=2027-01-05T00:00:00Z")) == "form"
      expect refused(acme.get("/{list}?from=")) == "from"
    }

    expect refused(acme.break_down("by=hour&tz=Asia/Tokyo")) == "tz"
    expect refused(acme.break_down("bye=hour")) == "bye"
    expect parts(acme.break_down("by=hour&zone=Asia/Tokyo")) == ["00 2000"]

    incident = "/incidents/2027-01-04T15:00:00Z"
    expect acme.get("{incident}?limit=1").status() == 200
    expect refused(acme.get("{incident}?from=2027-01-04T00:00:00Z")) == "from"

    mistyped = "/clients/{acme.id}/culprits?form=x"
    expect anonymous().get(mistyped).status() == 401
    expect bolt.reader.get(mistyped).status() == 404
  })
}

test "the first parameter that's unknown or repeated is named, and a POST ignores its query" {
  with_server(() => {
    acme = add_client("acme")
    body = upload_body("{at(0)}", json.encode(jam("LOCK t")))
    expect acme.collector.post("/snapshots?form=x", body).status() == 201
    expect refused(acme.get("/culprits?b=1&a=2")) == "b"
    expect refused(acme.get("/culprits?from={at(0)}&from={at(0)}")) == "from"
    expect acme.get("/snapshots/{at(5)}").status() == 404
    expect refused(acme.get("/snapshots/{at(5)}?x=")) == "x"
  })
}

// A target that works on each GET route but /healthz, and that's ready for one more parameter.
fn targets(client: Client) -> List<Text> {
  _ = client.upload(0, jam("a"))
  pages: List<Text> = [
    "/culprits?",
    "{client.culprit_path()}?by=hour&",
    "/incidents?",
    "/incidents/{at(0)}?",
    "/snapshots?",
    "/snapshots/{at(0)}?",
  ]
  ["/clients?"] + pages.map(page => "/clients/{client.id}{page}")
}

const parameter_names: List<Str> = ["from", "to", "limit", "after", "by", "zone"]

// No parameter can be "!". So whether a route takes this one or not, any other reply has ignored
// it.
test "no route ignores a parameter, whatever its name and however that's written" (drawn: Text) {
  set_time_limit(120s)
  with_server(() => {
    acme = add_client("acme")
    for target in targets(acme) {
      expect acme.reader.get(target).status() == 200
      for name in parameter_names + ["From", "from[]", " to", "", drawn.first_bytes(40)] {
        all_escaped = name.bytes.map(byte => "%{byte.hex(2)}").join("")
        for written in [name.percent_encode(), all_escaped] {
          reply = acme.reader.get("{target}{written}=!")
          expect reply.status() == 400 and reply.text_at("error").starts_with(name)

          // A bad `after` is only named in the message, and an empty name is no field.
          if name is not "after" | "" { expect refused(reply) == name }
        }
      }

      for name in ["from", "to", "form"] {
        for ending in ["", "=", "=&limit=1"] {
          expect acme.reader.get("{target}{name}{ending}").status() == 400
        }

        expect refused(acme.reader.get("{target}{name}=")) == name
      }
    }

    expect anonymous().get("/healthz?form=x").status() == 200
  })
}

test "a caller who's refused for their token gets the same, whatever the query" {
  with_server(() => {
    (acme, bolt) = (add_client("acme"), add_client("bolt"))
    for target in targets(acme) {
      for query in ["form=x", "from="] {
        expect anonymous().get("{target}{query}").status() == 401
        expect acme.collector.get("{target}{query}").status() == 403
        if target != "/clients?" { expect bolt.reader.get("{target}{query}").status() == 404 }
      }
    }
  })
}

test "a page has up to 100 entries or incidents, or 1,000 snapshots" {
  set_time_limit(120s)
  with_server(() => {
    acme = add_client("acme")
    for i in 0..120 { _ = acme.upload(i * 2000, jam("LOCK t{i}")) }

    for (path, list) in [("/culprits", "culprits"), ("/incidents", "items")] {
      page = acme.get(path)
      expect page.int_at("{list}.size") == 100 and page.body.contains(`"next":"`)
      expect refused(acme.get("{path}?limit=101")) == "limit"
    }

    all = acme.get("/snapshots")
    expect all.int_at("items.size") == 120 and not all.body.contains(`"next"`)
    expect acme.get("/snapshots?limit=101").int_at("items.size") == 101
    expect acme.get("/snapshots?limit=1000").status() == 200
    expect acme.get("/snapshots?limit=1001").status() == 400
  })
}

type Micros = Int where 1 <= it <= 999

test "wherever a time is given, what's finer than a millisecond makes no difference" (
  micros: Micros,
) {
  with_server(() => {
    acme = add_client("acme")
    for ms in [0, 5000] { _ = acme.upload(ms, jam("a")) }
    for list in ["culprits", "incidents", "snapshots"] {
      for place in ["?from=", "?to=", "/"] {
        for ms in [-1000, -1, 0] {
          exact = "/{list}{place}{at(ms)}"
          expect acme.get(exact.replace("Z", "{micros.zero_pad(3)}Z")).body == acme.get(exact).body
        }
      }
    }
  })
}
