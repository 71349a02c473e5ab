// The routes that list a client's snapshots, and show who was waiting for whom in each.
import error
import json { Json }
import sql { Row }
import server/db { Page, Tx }
import server/http
import server/verbs { Verbs }
import ./access { Bearer, Viewer }
import ./causes { Kind }
import ./chains { Blame }
import ./history { SnapshotRow }
import ./parameters { SnapshotPaging }
import ./periods { Period }
import ./sessions { Session }

pub fn add_routes(edit router: http.Router<Bearer>) {
  router.query("GET /clients/:client_id/snapshots", list_snapshots)
  router.with(history.room_to_follow, group => {
    group.query("GET /clients/:client_id/snapshots/:taken_at", show_snapshot)
  })
}

data Summary is Json, Row {
  taken_at: Moment,
  covered_ms: Int,
  waiting_sessions: Int,
  waited_ms: Int,
  has_circular_wait: Bool,
}

fn list_snapshots(
  viewer: Viewer,
  edit tx: Tx,
  request: http.Request,
  period: Period,
  paging: SnapshotPaging,
) -> Page<Summary> {
  parameters.allow_only(request, parameters.of_page_and_period)
  tx.page<Summary>(period.narrow(viewer.snapshots()), "taken_at", paging.page())
}

data Detail is Json {
  taken_at: Moment,
  covered_ms: Int,
  waited_ms: Int,
  culprits: List<ShownBlame>,
  sessions: List<Session>,
}

// A head, a circle or the unlisted sessions. Its fingerprint is its entry's in a ranking, unless
// the snapshot was saved when its statements had other shapes.
data ShownBlame is Json { kind: Kind, session_ids: List<Int>, blamed_ms: Int, fingerprint: Text }

fn ShownBlame.of(blame: Blame) -> ShownBlame {
  cause = causes.of(blame.end)
  ShownBlame {
    kind: cause.kind,
    session_ids: causes.members(blame.end).map(member => member.id),
    blamed_ms: blame.time.ms,
    fingerprint: cause.fingerprint,
  }
}

fn show_snapshot(viewer: Viewer, edit tx: Tx, request: http.Request, taken_at: Moment) -> Detail {
  parameters.allow_only(request, [])
  row = error.found(
    tx.one<SnapshotRow>(
      "select * from {viewer.snapshots()} where taken_at = {taken_at.round_down(1ms)}"
    )
  )
  waits = row.snapshot().waits
  blames = chains.follow(waits, row.place.covered_ms).sorted_by(blame => -blame.time.ms)
  Detail {
    taken_at: row.taken_at,
    covered_ms: row.place.covered_ms,
    waited_ms: row.waiting_sessions * row.place.covered_ms,
    culprits: blames.map(blame => ShownBlame.of(blame)),
    sessions: waits.sessions,
  }
}
