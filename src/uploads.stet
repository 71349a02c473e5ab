// A collector uploads snapshots, in any order, and the blame for each is saved along with it.
import error
import json { Json }
import sql { Row }
import server/db { Tx }
import server/http
import server/verbs { Verbs }
import ./access { Bearer, Collector }
import ./causes
import ./chains
import ./sessions { ListedTwice, SessionList, Waits }
import ./snapshots { Snapshot, SnapshotRow }
import ./splits
import ./timeline { IntervalMs, Place, Sample }

pub fn add_routes(edit router: http.Router<Bearer>) {
  // The worst freezes make the largest snapshots, and those are the ones that matter most.
  // One can have over four million waits, each with its own share of the time.
  router.with(http.Options { max_body: 16 << 20, cpu: 10s, memory: 1 << 30 }, group => {
    group.change("POST /snapshots", upload)
  })
}

type TakenAt = Moment where it >= Moment.epoch(), "can't be before 1970"

data NewSnapshot is Json { taken_at: TakenAt, interval_ms: IntervalMs, sessions: SessionList }
data Receipt is Json { taken_at: Moment, waiting_sessions: Int }

// A saved snapshot without its sessions, which may be megabytes.
data Neighbor is Row { sample: Sample, place: Place }

data BlameRow is Row { taken_at: Moment, fingerprint: Text, ms: Int }

fn upload(collector: Collector, edit tx: Tx, new: NewSnapshot) -> http.Response {
  // A valid snapshot is saved, unless its time is taken, its token was replaced or a statement
  // fails.
  claim if fails {
    sessions.lists_one_twice(new.sessions)
      or was_found(new.taken_at)
      or Collector.hold_token failed _
      or has_statement_failed()
  }

  claim if succeeds {
    was_found(new.taken_at) or any save(_, _, saved, _) returned _ { is_as_uploaded(saved, new) }
  }

  // Blame is worked out from the upload's sessions alone, or from those of one saved snapshot.
  claim before save(_, _, saved, _) {
    is_as_uploaded(saved, new) or any db.Tx.one<SnapshotRow>(_, _) returned found {
      found is some(row) and is_as_stored(saved, row)
    }
  }

  collector.hold_token(edit tx)
  waits = Waits.of(new.sessions) catch ListedTwice(twice) {
    fail error.bad_request("Session {twice.id} is listed twice.", code: "listed_twice")
  }

  taken_at = new.taken_at.round_down(1ms)
  snapshot = Snapshot { taken_at, interval_ms: new.interval_ms, waits }
  receipt = json.encode(Receipt { taken_at, waiting_sessions: snapshot.waits.waiting_count() })

  next = tx.one<Neighbor>("""
    select taken_at, interval_ms, waiting_sessions > 0 as has_waiting, covered_ms, part
    from {collector.snapshots()} where taken_at >= {taken_at} order by taken_at limit 1
    """)
  if next is some(found) and found.sample.taken_at == taken_at {
    if load(edit tx, collector, found) == snapshot { return http.json(200, receipt) }
    fail error.conflict("A different snapshot was taken at that time.", code: "time_taken")
  }

  previous = tx.one<Sample>("""
    select taken_at, interval_ms, waiting_sessions > 0 as has_waiting from {collector.snapshots()}
    where taken_at < {taken_at} order by taken_at desc limit 1
    """)
  save(edit tx, collector, snapshot, timeline.place(previous, snapshot.sample()))

  // If this one is late, the one after it was placed without it. That one may be large, with a
  // whole backlog to come before it, so it's only worked out again if its place has changed.
  if next is some(follower) {
    place = timeline.place(snapshot.sample(), follower.sample)
    if place != follower.place {
      moved = load(edit tx, collector, follower)
      tx.execute("delete from {collector.blames()} where taken_at = {moved.taken_at}")
      tx.execute("delete from {collector.splits()} where taken_at = {moved.taken_at}")
      save(edit tx, collector, moved, place)
    }
  }

  http.json(201, receipt)
}

spec fn was_found(taken_at: Moment) -> Bool {
  any db.Tx.one<Neighbor>(_, _) returned found {
    found is some(row) and row.sample.taken_at == taken_at.round_down(1ms)
  }
}

spec fn has_statement_failed() -> Bool {
  db.Tx.one failed _
    or db.Tx.all failed _
    or db.Tx.execute_all failed _
    or db.Tx.insert_all failed _
}

spec fn is_as_uploaded(snapshot: Snapshot, new: NewSnapshot) -> Bool {
  snapshot.taken_at == new.taken_at.round_down(1ms)
    and snapshot.interval_ms == new.interval_ms
    and snapshot.waits.is_from(new.sessions)
}

spec fn is_as_stored(snapshot: Snapshot, row: SnapshotRow) -> Bool {
  snapshot.taken_at == row.taken_at
    and snapshot.interval_ms == row.interval_ms
    and snapshot.waits.is_from(row.sessions.value)
}

fn load(edit tx: Tx, collector: Collector, neighbor: Neighbor) -> Snapshot {
  row = tx.one<SnapshotRow>(
    "select * from {collector.snapshots()} where taken_at = {neighbor.sample.taken_at}"
  ) else panic("a snapshot was deleted during its client's turn")
  row.snapshot()
}

fn save(edit tx: Tx, collector: Collector, snapshot: Snapshot, place: Place) {
  claim before chains.follow(waits, covered_ms) {
    waits == snapshot.waits and covered_ms == place.covered_ms
  }

  totals = causes.totals(chains.follow(snapshot.waits, place.covered_ms))
  row = SnapshotRow {
    taken_at: snapshot.taken_at,
    interval_ms: snapshot.interval_ms,
    sessions: json.AsText(snapshot.waits.sessions),
    waiting_sessions: snapshot.waits.waiting_count(),
    has_circular_wait: totals.any(total => total.cause.kind == :circular_wait),
    covered_ms: place.covered_ms,
    part: place.part,
  }

  blames = totals.map(total => BlameRow {
    taken_at: snapshot.taken_at,
    fingerprint: total.cause.fingerprint,
    ms: total.ms,
  })

  _ = tx.insert_all(collector.snapshots(), [row], on_conflict: """
    (taken_at) do update set has_circular_wait = excluded.has_circular_wait,
      covered_ms = excluded.covered_ms, part = excluded.part
    """)
  _ = tx.insert_all(
    collector.causes(),
    totals.map(total => total.cause),
    on_conflict: "(fingerprint) do nothing",
  )
  _ = tx.insert_all(collector.blames(), blames)
  splits.save(edit tx, collector, snapshot, totals)
}
