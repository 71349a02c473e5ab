// No client can see or change another's data.
import keys
import server/access_test { Customer }
import server/scenarios { anonymous }
import server/two_worlds
import ../main { fake_keys, with_server }
import ../plain { Taken }
import ../sessions { Name, Session, State }
import ./calls { add_client, consultant, post_client }
import ./compare { expect_plain_answers }
import ./samples { at, backlog, jam, running, waiting }

with scenarios
with Keys, keys.KeyChecks = fake_keys()

test "two clients' snapshots don't mix, even at the same times and with the same statements" {
  with_server(() => {
    (acme, bolt) = (add_client("acme"), add_client("bolt"))
    others = [
      Taken { ..backlog[0], sessions: jam("b") },
      Taken { ..backlog[2], sessions: jam("a", 0) },
    ]
    for sent in others { _ = bolt.send(sent) }
    for sent in backlog { _ = acme.send(sent) }
    expect_plain_answers(acme, backlog)
    expect_plain_answers(bolt, others)
  })
}

// Bolt's secret snapshot is between two of Acme's, at the time of a third, and has their statement.
test "nothing that a client is sent depends on another's snapshots, even a refusal" {
  set_time_limit(10m)
  two_worlds.run(with_server, worlds => {
    (acme, bolt) = (add_client("acme"), add_client("bolt"))
    _ = acme.upload(0, jam("lock t"))
    _ = worlds.secretly(
      owner: bolt.reader,
      outsiders: [acme.reader, acme.collector, anonymous()],
      () => bolt.upload(500, jam("lock t", 2) + [waiting(7, 7, "lock payroll")]),
    )

    for ms in [1000, 500] {
      _ = acme.get("/snapshots/{at(500)}")
      _ = acme.get("/incidents/{at(500)}")
      _ = acme.upload(ms, jam("lock t"))
    }

    _ = acme.upload(500, jam("lock payroll"))
    breakdown = "culprits/{acme.get("/culprits").text_at("culprits.0.fingerprint")}?by=waiter"
    for client in [acme, bolt] {
      pages: List<Text> = [
        "snapshots/{at(500)}",
        "incidents/{at(500)}",
        "culprits?limit=1",
        breakdown,
      ]
      worlds.also_get(pages.map(page => "/clients/{client.id}/{page}"))
    }
  })
}

fn set_up_customer(name: Str) -> Customer {
  client = add_client(name)

  // A page's `next` is made of a time, so each needs its own, or one's would look like the other's.
  first_ms = Int(name.bytes[0]) * 60_000
  own = Name.of(name)
  for i, state in State.all {
    head = Session {
      ..running(0, "lock table {name}"),
      state,
      user: own,
      application: own,
      host: own,
      background: true,
    }

    _ = client.upload(first_ms + [0, 1000, 5000][i], [head, waiting(1, 0)])
  }

  _ = client.get("/snapshots/{at(first_ms)}")
  _ = client.break_down("by=hour&zone=Europe/Berlin")
  page = "/incidents/{at(first_ms)}?limit=1"
  _ = client.get("{page}&after={client.get(page).text_at("ranking.next")}")

  // A reader's list of clients has one page, so the position in it has to be the consultant's.
  _ = post_client(consultant(), "spare {client.id}")
  _ = client.reader.get("/clients?after={consultant().get("/clients?limit=1").text_at("next")}")
  Customer {
    people: [client.reader, client.collector],
    staff: [consultant()],
    staff_only: ["POST /clients", "/clients/:client_id/tokens/:kind"],
    refused: [(client.reader, "POST /*"), (client.collector, "/clients/*")],
  }
}

// This finds each route by itself, and fails if one client can see or change another's data.
test "each route keeps clients apart" {
  set_time_limit(5m)
  access_test.run(with_server, set_up_customer)
}
