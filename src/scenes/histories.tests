// Drawn histories, whose snapshots have chains, circles, idle heads and unlisted blockers. They
// share their sessions' ids, so joining links from two of them would change the answers.
import keys
import random
import server/scenarios
import ../main { fake_keys, with_server }
import ../plain { Taken }
import ./calls { Client, add_client, stored }
import ./compare { expect_breakdowns, expect_incident_at, expect_period, expect_snapshot_page }

with scenarios
with Keys, keys.KeyChecks = fake_keys()

test "two clients' drawn histories get the plain version's answers, on every page" (seed: u64) {
  set_time_limit(5m)
  with_server(() => {
    var rng = random.new(seed)
    clients = [add_client("acme"), add_client("bolt")]
    histories = [plain.draw_history(edit rng, 7), plain.draw_history(edit rng, 7)]
    for turn in 0..7 {
      for i, client in clients {
        (new, repeat) = (histories[i][turn], histories[i][rng.below(turn + 1)])
        expect client.send(new).status() == 201
        expect client.send(Taken { ..repeat, sessions: repeat.sessions.reversed() }).status() == 200
      }
    }

    for i, client in clients {
      worked = plain.work_out(histories[i])
      for snapshot in worked { expect_snapshot_page(client, snapshot) }
      expect_period(client, worked, 0, 60_000)
      expect_breakdowns(edit rng, client, worked, 0, 60_000)

      (a, b) = (plain.draw_time(edit rng, worked), plain.draw_time(edit rng, worked))
      expect_period(client, worked, min(a, b), max(a, b))
      expect_breakdowns(edit rng, client, worked, min(a, b), max(a, b))
      for ms in [a, b] { expect_incident_at(client, worked, ms) }
    }
  })
}

// Whole rows, so that a column which is added later is compared too.
fn saved_rows(client: Client) -> List<Text> {
  stored("""
    select client_id, to_jsonb(snapshot) - 'client_id' from snapshot
    union all select client_id, to_jsonb(blame) - 'client_id' from blame
    union all select client_id, to_jsonb(split) - 'client_id' - 'label_ids' from split
    order by 2
    """)
    .filter_map(row => row.strip_prefix("{client.id} ").map(rest => Text(rest)))
}

test "the same is saved in any order, even where a millisecond decides who's named" (seed: u64) {
  set_time_limit(120s)
  with_server(() => {
    var rng = random.new(seed)
    (shuffled, in_order) = (add_client("acme"), add_client("bolt"))
    history = plain.draw_brief_history(edit rng, 8)
    for new in history { _ = shuffled.send(new) }
    for new in history.sorted_by(each => each.ms) { _ = in_order.send(new) }

    worked = plain.work_out(history)
    for snapshot in worked { expect_snapshot_page(shuffled, snapshot) }
    expect_period(shuffled, worked, 0, 60_000)
    expect saved_rows(shuffled) == saved_rows(in_order)
  })
}

// For each snapshot's place in time, the transactions that last wrote it and its blame.
fn writers_by_place() -> Map<Text, Text> {
  rows = stored("""
    select concat_ws(' ', taken_at, covered_ms, part) || '|' || snapshot.xmin::text,
      max(blame.xmin::text)
    from snapshot left join blame using (client_id, taken_at) group by 1
    """)
  Map.of(rows, row => (Text(row.cut('|').0), row))
}

test "an upload leaves alone each snapshot whose place in time it doesn't change" (seed: u64) {
  set_time_limit(120s)
  with_server(() => {
    var rng = random.new(seed)
    acme = add_client("acme")
    for new in plain.draw_history(edit rng, 7) {
      before = writers_by_place()
      expect acme.send(new).status() == 201
      for place, writers in writers_by_place() {
        if before.has(place) { expect writers == before[place] }
      }
    }
  })
}
