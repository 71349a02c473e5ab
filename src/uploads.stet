// The route by which a collector uploads snapshots.
import error
import json { Json }
import server/db { Tx }
import server/http
import server/verbs { Verbs }
import ./access { Bearer, Collector }
import ./history { Neighbor, Snapshot, SnapshotRow }
import ./sessions { ListedTwice, SessionList, Waits }
import ./timeline { IntervalMs }

pub fn add_routes(edit router: http.Router<Bearer>) {
  // The worst freezes make the largest snapshots, and those are the ones that matter most.
  router.with(http.Options { ..history.room_to_follow, max_body: 16 << 20 }, group => {
    group.change("POST /snapshots", upload)
  })
}

type TakenAt = Moment where it >= Moment.epoch(), "can't be before 1970"

data NewSnapshot is Json { taken_at: TakenAt, interval_ms: IntervalMs, sessions: SessionList }
data Receipt is Json { taken_at: Moment, waiting_sessions: Int }

fn upload(collector: Collector, edit tx: Tx, new: NewSnapshot) -> http.Response {
  // A valid snapshot is saved, unless its time is taken, its token was replaced or a statement
  // fails.
  claim if fails {
    sessions.lists_one_twice(new.sessions)
      or was_found(new.taken_at)
      or Collector.hold_token failed _
      or has_statement_failed()
  }

  claim if succeeds {
    was_found(new.taken_at)
      or any history.save(_, _, saved, _, _) returned _ { is_as_uploaded(saved, new) }
  }

  // Blame is worked out from the upload's sessions alone, or from those of one saved snapshot.
  claim before history.save(_, _, saved, _, _) {
    is_as_uploaded(saved, new) or any db.Tx.one<SnapshotRow>(_, _) returned found {
      found is some(row) and is_as_stored(saved, row)
    }
  }

  collector.hold_token(edit tx)
  waits = Waits.of(new.sessions) catch ListedTwice(twice) {
    fail error.bad_request("Session {twice.id} is listed twice.", code: "listed_twice")
  }

  taken_at = new.taken_at.round_down(1ms)
  snapshot = Snapshot { taken_at, interval_ms: new.interval_ms, waits }
  receipt =
    json.encode(Receipt { taken_at, waiting_sessions: snapshot.waits.ordinary_waiter_count() })
  match history.add(edit tx, collector, snapshot) {
    :added => http.json(201, receipt)
    :repeated => http.json(200, receipt)
    :time_taken =>
      fail error.conflict("A different snapshot was taken at that time.", code: "time_taken")
  }
}

spec fn was_found(taken_at: Moment) -> Bool {
  any db.Tx.one<Neighbor>(_, _) returned found {
    found is some(row) and row.sample.taken_at == taken_at.round_down(1ms)
  }
}

spec fn has_statement_failed() -> Bool {
  db.Tx.one failed _
    or db.Tx.all failed _
    or db.Tx.execute_all failed _
    or db.Tx.insert_all failed _
}

spec fn is_as_uploaded(snapshot: Snapshot, new: NewSnapshot) -> Bool {
  snapshot.taken_at == new.taken_at.round_down(1ms)
    and snapshot.interval_ms == new.interval_ms
    and snapshot.waits.is_from(new.sessions)
}

spec fn is_as_stored(snapshot: Snapshot, row: SnapshotRow) -> Bool {
  snapshot.taken_at == row.taken_at
    and snapshot.interval_ms == row.interval_ms
    and snapshot.waits.is_from(row.sessions.value)
}
