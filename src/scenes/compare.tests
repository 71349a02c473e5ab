// Compares the server's answers with those of the plain version, which is ../plain.tests.
import json
import random
import server/scenarios { Reply }
import ../plain { Taken, Worked }
import ./calls { Client, columns, fields_at, part_fields, span }
import ./samples { at }

// Some fields of each item in a list, which is read a few items at a time.
fn read_all(client: Client, path: Str, list: Str, fields: [Str], limit: Int = 4) -> List<Text> {
  var page = client.get("{path}&limit={limit}")
  var rows = columns(page, list, fields)
  while page.body.contains(`"next":"`) {
    page = client.get("{path}&limit={limit}&after={page.text_at("next")}")
    rows.append(columns(page, list, fields))
  }

  rows
}

const entry_fields: List<Str> = [
  "blamed_ms", "kind", "statements", "snapshots", "first_seen_at", "last_seen_at",
]

fn expect_entries(shown: [Text], worked: [Worked]) {
  expected = plain.ranking(worked).map((cause, entry) => {
    seen = entry.seen_ms
    "{entry.ms} {cause} {seen.size} {span(seen[0], seen[seen.size - 1])}"
  })

  expect shown.sorted() == expected.sorted()
  expect shown.filter_map(row => row.cut(' ').0.to_int()).reversed().is_sorted()
}

fn expect_totals(totals: Reply, worked: [Worked]) {
  waited_ms = worked.sum(each => each.waited_ms())
  circular_ms = worked.sum(each => each.circular_ms())
  expect totals.int_at("waited_ms") == waited_ms and totals.int_at("circular_ms") == circular_ms
  expect totals.int_at("culprit_ms") == waited_ms - circular_ms
}

const incident_fields: List<Str> = [
  "first_seen_at", "last_seen_at", "snapshots", "duration_ms", "waited_ms", "peak_waiting_sessions",
  "has_circular_wait",
]

fn incident_row(run: [Worked]) -> Text {
  [
    span(run[0].ms, run[run.size - 1].ms),
    "{run.size} {run.sum(each => each.covered_ms)} {run.sum(each => each.waited_ms())}",
    "{run.map(each => each.waiting).max() else 0} {run.any(each => each.circular_ms() > 0)}",
  ].join(" ")
}

// The whole of each incident that has one of the snapshots `within`, with the latest first.
fn incident_rows(worked: [Worked], within: [Worked]) -> List<Text> {
  openings = Set.of(within.filter_map(each => each.opened_ms)).keys().reversed()
  openings.map(ms => incident_row(worked.filter(each => each.opened_ms == ms)))
}

const snapshot_fields: List<Str> = ["taken_at", "covered_ms", "waited_ms", "has_circular_wait"]

fn snapshot_row(snapshot: Worked) -> Text {
  "{at(snapshot.ms)} {snapshot.covered_ms} {snapshot.waited_ms()} {snapshot.circular_ms() > 0}"
}

// The period's ranking, its snapshots and its incidents.
pub fn expect_period(client: Client, worked: [Worked], from_ms: Int, to_ms: Int) {
  period = "from={at(from_ms)}&to={at(to_ms)}"
  within = worked.filter(each => from_ms <= each.ms < to_ms)
  expect_entries(read_all(client, "/culprits?{period}", "culprits", entry_fields), within)
  expect_totals(client.get("/culprits?{period}&limit=1"), within)
  expect read_all(client, "/snapshots?{period}", "items", snapshot_fields)
    == within.map(each => snapshot_row(each))
  expect read_all(client, "/incidents?{period}", "items", incident_fields)
    == incident_rows(worked, within)
}

// The ranking and the incidents of a client that has saved just these few snapshots. It takes only
// two requests, since the longer a simulation's run is, the fewer faults and orders it tries.
pub fn expect_plain_answers(client: Client, saved: [Taken]) {
  worked = plain.work_out(saved)
  ranking = client.get("/culprits")
  expect_entries(columns(ranking, "culprits", entry_fields), worked)
  expect_totals(ranking, worked)
  expect columns(client.get("/incidents"), "items", incident_fields)
    == incident_rows(worked, worked)
}

pub fn expect_incident_at(client: Client, worked: [Worked], ms: Int) {
  found = client.get("/incidents/{at(ms)}")
  covering = worked.first_where(each => each.ms - each.covered_ms < ms <= each.ms)
  if covering?.opened_ms is some(opened_ms) {
    run = worked.filter(each => each.opened_ms == opened_ms)
    expect fields_at(found, "incident", incident_fields) == incident_row(run)
    expect_entries(columns(found, "ranking.culprits", entry_fields), run)
  } else {
    expect found.status() == 404
  }
}

pub fn expect_snapshot_page(client: Client, snapshot: Worked) {
  shown = client.get("/snapshots/{at(snapshot.ms)}")
  expected = snapshot.blames.map(blame => {
    "{blame.ms} {blame.kind()} {json.encode(blame.members.map(member => member.id))}"
  })

  expect columns(shown, "culprits", ["blamed_ms", "kind", "session_ids"]).sorted()
    == expected.sorted()
}

// Each breakdown of one of the entries in the period's ranking.
pub fn expect_breakdowns(
  edit rng: random.Rng,
  client: Client,
  worked: [Worked],
  from_ms: Int,
  to_ms: Int,
) {
  period = "from={at(from_ms)}&to={at(to_ms)}"
  within = worked.filter(each => from_ms <= each.ms < to_ms)
  ranking = client.get("/culprits?{period}")
  count = ranking.int_at("culprits.size")
  if count == 0 { return }

  // The first entries are likelier, since they have the most parts.
  entry = "culprits.{min(rng.below(count), rng.below(count))}"
  cause = fields_at(ranking, entry, ["kind", "statements"])
  path = "/culprits/{ranking.text_at("{entry}.fingerprint")}?{period}"
  expect client.get("{path}&by=user").json_at("culprit") == ranking.json_at(entry)
  for by in ["user", "application", "host", "waiter", "hour"] {
    expected = plain.breakdown(within, cause, by)
    expect expected.sum(part => part.ms) == ranking.int_at("{entry}.blamed_ms")
    expect read_all(client, "{path}&by={by}", "parts", part_fields, limit: 2) == expected.map(
      part => "{part.name else "null"} {part.ms} {part.snapshots} {at(part.worst_ms)}"
    )
  }
}
