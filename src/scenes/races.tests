// Uploads and questions at the same time, and with crashes and lost connections.
import keys
import tasks
import server/scenarios { kill, start, wait }
import ../main { fake_keys, with_server }
import ../plain { Taken }
import ./calls { add_client, columns, new_token, parts, stored }
import ./compare { expect_plain_answers }
import ./samples { backlog, jam, running, waiting }

with scenarios
with Keys, keys.KeyChecks = fake_keys()

// Some sessions wait for one, which runs "a" or "b". Ticks are half a second apart. There are few
// choices, so that two uploads are often for the same time.
data Upload { tick: Tick, waiters: Waiters, is_b: Bool, is_slow: Bool }
type Tick = Int where 0 <= it <= 11
type Waiters = Int where 0 <= it <= 2

fn Upload.taken(self) -> Taken {
  Taken {
    ms: @tick * 500,
    interval_ms: if @is_slow { 1000 } else { 400 },
    sessions: jam(if @is_b { "b" } else { "a" }, @waiters),
  }
}

type Step = upload(Upload) | crash
type Steps = List<Step> where it.size <= 12

test "the service agrees with its plain version, whatever is sent and in any order" (steps: Steps) {
  set_time_limit(120s)
  with_server(() => {
    acme = add_client("acme")
    var kept = List<Upload>()
    for step in steps {
      match step {
        :upload(sent) => if kept.first_where(each => each.tick == sent.tick) is some(first) {
          is_same = first.waiters == sent.waiters
            and first.is_slow == sent.is_slow
            and (first.is_b == sent.is_b or sent.waiters == 0)
          expect acme.send(sent.taken()).status() == if is_same { 200 } else { 409 }
        } else {
          expect acme.send(sent.taken()).status() == 201
          kept.push(sent)
        }
        :crash => {
          kill()
          start([])
        }
      }
    }

    expect_plain_answers(acme, kept.map(sent => sent.taken()))
  })
}

test "snapshots that are sent at once, each twice, count once and add up all the while" {
  set_time_limit(120s)
  with_server(() => {
    acme = add_client("acme")
    replies = simulate(only: [], () => tasks.map_index(8, i => {
      if i < 6 { acme.send(backlog[i % 3]) } else { acme.get("/culprits") }
    }))

    for i in 0..3 {
      expect [replies[i].status(), replies[i + 3].status()].sorted() == [200, 201]
    }

    for ranking in replies[6..] {
      expect ranking.int_at("culprit_ms") == ranking.int_at("waited_ms")
    }

    expect_plain_answers(acme, backlog)
  })
}

test "a breakdown that's read during uploads has all of its culprit's time, under its names" {
  set_time_limit(120s)
  with_server(() => {
    acme = add_client("acme")
    _ = acme.upload(1000, jam("a"))
    path = "{acme.culprit_path()}?by=waiter"

    // Both uploads are late, and have the same new statement.
    replies = simulate(only: [], () => tasks.map_index(4, i => {
      if i < 2 {
        acme.upload(i * 600, [running(0, "a"), waiting(1, 0, "b")])
      } else {
        acme.get(path)
      }
    }))

    for reply in replies[..2] { expect reply.status() == 201 }
    for reply in replies[2..] {
      times = columns(reply, "parts", ["blamed_ms"]).filter_map(ms => ms.to_int())
      expect times.sum() == reply.int_at("culprit.blamed_ms")
      expect not columns(reply, "parts", ["name"]).has("null")
    }

    expect parts(acme.get(path)) == ["b 1600", "select * from t 400"]
  })
}

test "in any order of events, nothing is saved with a token once it's known to be replaced" {
  set_time_limit(120s)
  with_server(() => {
    acme = add_client("acme")
    (statuses, saved_by_then) = simulate(
      only: [],
      () => tasks.all(
        () => tasks.map(backlog, sent => acme.send(sent).status()),
        () => {
          _ = new_token("acme-collector", acme.id, "collector")
          stored("select count(*) from snapshot")
        },
      ),
    )

    expect statuses.all(status => status is 201 | 401)
    expect saved_by_then == ["{statuses.count(status => status == 201)}"]
    expect stored("select count(*) from snapshot") == saved_by_then
  })
}

test "whatever fails during a late upload, it's saved whole or not at all, and a retry is safe" {
  set_time_limit(120s)
  with_server(() => {
    acme = add_client("acme")
    for sent in backlog[..2] { _ = acme.send(sent) }

    reply = simulate(() => acme.send(backlog[2]))
    wait(1m)  // An upload that lost its connection may still be running.
    is_saved = acme.get("/snapshots").int_at("items.size") == 3
    if reply.end is :status(201) { expect is_saved }
    expect_plain_answers(acme, if is_saved { backlog[..] } else { backlog[..2] })
    expect columns(acme.break_down("by=waiter"), "parts", ["name"]) == ["select * from t"]

    expect acme.send(backlog[2]).status() == if is_saved { 200 } else { 201 }
    expect_plain_answers(acme, backlog)
  })
}
