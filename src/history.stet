// A client's saved snapshots. They may be added in any order, and each is saved along with its
// place in time and its blame, which both depend on the snapshot before it.
import json
import sql { Row }
import server/db { Tx }
import server/http
import ./access { Collector }
import ./causes { Total }
import ./chains
import ./sessions { SessionList, Waits }
import ./splits
import ./timeline { IntervalMs, Place, Sample }

// For each route that follows a snapshot's waits, so that any which was saved can also be shown.
// One can have over four million waits, each with its own share of the time.
pub const room_to_follow = http.Options { cpu: 10s, memory: 1 << 30 }

// What a snapshot says by itself.
pub data Snapshot { taken_at: Moment, interval_ms: IntervalMs, waits: Waits }

fn Snapshot.sample(self) -> Sample {
  Sample {
    taken_at: @taken_at,
    interval_ms: @interval_ms,
    has_ordinary_waiter: @waits.ordinary_waiter_count() > 0,
  }
}

pub data SnapshotRow {
  taken_at: Moment,
  interval_ms: IntervalMs,
  sessions: json.AsText<SessionList>,
  waiting_sessions: Int,
  has_circular_wait: Bool,
  place: Place,
}

pub SnapshotRow is Row { keyed_by = ["taken_at"] }

pub fn SnapshotRow.snapshot(self) -> Snapshot {
  waits = Waits.of(@sessions.value) catch _ { panic("a saved snapshot lists a session twice") }
  Snapshot { taken_at: @taken_at, interval_ms: @interval_ms, waits }
}

// ## Adding a snapshot

pub type Outcome = added | repeated | time_taken

pub fn add(edit tx: Tx, collector: Collector, snapshot: Snapshot) -> Outcome {
  next = first_from(edit tx, collector, snapshot.taken_at)
  if next is some(found) and found.sample.taken_at == snapshot.taken_at {
    is_same = load(edit tx, collector, found).snapshot() == snapshot
    return if is_same { :repeated } else { :time_taken }
  }

  previous = last_before(edit tx, collector, snapshot.taken_at)
  save(edit tx, collector, snapshot, timeline.place(previous, snapshot.sample()), replaced: none)

  // If this one is late, the one after it was placed without it. That one may be large, with a
  // whole backlog to come before it, so it's only worked out again if its place has changed.
  if next is some(follower) {
    place = timeline.place(snapshot.sample(), follower.sample)
    if place != follower.place {
      row = load(edit tx, collector, follower)
      save(edit tx, collector, row.snapshot(), place, replaced: row)
    }
  }

  :added
}

// A saved snapshot without its sessions, which may be megabytes.
pub data Neighbor is Row { sample: Sample, place: Place }

fn first_from(edit tx: Tx, collector: Collector, time: Moment) -> Neighbor? {
  tx.one<Neighbor>("""
    select taken_at, interval_ms, waiting_sessions > 0 as has_ordinary_waiter, covered_ms, part
    from {collector.snapshots()} where taken_at >= {time} order by taken_at limit 1
    """)
}

fn last_before(edit tx: Tx, collector: Collector, time: Moment) -> Sample? {
  tx.one<Sample>("""
    select taken_at, interval_ms, waiting_sessions > 0 as has_ordinary_waiter
    from {collector.snapshots()} where taken_at < {time} order by taken_at desc limit 1
    """)
}

fn load(edit tx: Tx, collector: Collector, neighbor: Neighbor) -> SnapshotRow {
  tx.one<SnapshotRow>(
    "select * from {collector.snapshots()} where taken_at = {neighbor.sample.taken_at}"
  ) else panic("a snapshot was deleted during its client's turn")
}

// Works a snapshot out at this place, and saves all that comes of it. `replaced` is its row if it
// was saved at another place before.
fn save(
  edit tx: Tx,
  collector: Collector,
  snapshot: Snapshot,
  place: Place,
  replaced: SnapshotRow?,
) {
  claim before chains.follow(waits, covered_ms) {
    waits == snapshot.waits and covered_ms == place.covered_ms
  }

  totals = causes.totals(chains.follow(snapshot.waits, place.covered_ms))
  row = SnapshotRow {
    taken_at: snapshot.taken_at,
    interval_ms: snapshot.interval_ms,
    sessions: json.AsText(snapshot.waits.sessions),
    waiting_sessions: snapshot.waits.ordinary_waiter_count(),
    has_circular_wait: totals.any(total => total.cause.kind == :circular_wait),
    place,
  }

  if replaced is some(old_row) {
    tx.save(collector.snapshots(), old_row, row)  // This writes each column that differs.
    tx.execute("delete from {collector.blames()} where taken_at = {snapshot.taken_at}")
    tx.execute("delete from {collector.splits()} where taken_at = {snapshot.taken_at}")
  } else {
    tx.insert(collector.snapshots(), row)
  }

  save_blame(edit tx, collector, snapshot.taken_at, totals)
  splits.save(edit tx, collector, snapshot.taken_at, snapshot.waits.sessions, totals)
}

data BlameRow is Row { taken_at: Moment, fingerprint: Text, ms: Int }

fn save_blame(edit tx: Tx, collector: Collector, taken_at: Moment, totals: [Total]) {
  _ = tx.insert_all(
    collector.causes(),
    totals.map(total => total.cause),
    on_conflict: "(fingerprint) do nothing",
  )
  _ = tx.insert_all(
    collector.blames(),
    totals.map(total => BlameRow {
      taken_at,
      fingerprint: total.cause.fingerprint,
      ms: total.time.ms,
    }),
  )
}
