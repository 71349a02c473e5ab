// An incident is a run of consecutive snapshots that all show an ordinary session waiting. Each
// snapshot records its role in one, in the column `part`. The rest is worked out when it's asked
// for, so a late snapshot can join two incidents or split one.
import error
import json { Json }
import sql { Row }
import server/db { Page, Tx }
import server/http
import server/row
import server/verbs { Verbs }
import ./access { Bearer, Snapshots, Viewer }
import ./parameters { Paging }
import ./periods { Period }
import ./rankings { Ranking }
import ./timeline { IncidentRole }

pub fn add_routes(edit router: http.Router<Bearer>) {
  router.query("GET /clients/:client_id/incidents", list_incidents)
  router.query("GET /clients/:client_id/incidents/:at", show_incident)
}

data Incident is Json, Row {
  first_seen_at: Moment,
  last_seen_at: Moment,
  snapshots: Int,
  duration_ms: Int,
  waited_ms: Int,
  peak_waiting_sessions: Int,
  has_circular_wait: Bool,
}

// The incidents that these snapshots open. The roles are written out so that their indexes fit.
fn opened_by(viewer: Viewer, openings: sql.Rows<Snapshots>) -> sql.Rows<Incident> {
  """
    select opening.taken_at as first_seen_at, run.*
    from {openings} opening, lateral (
      select max(taken_at) as last_seen_at, count(*) as snapshots,
        sum(covered_ms)::bigint as duration_ms, sum(waited_ms)::bigint as waited_ms,
        max(waiting_sessions) as peak_waiting_sessions,
        bool_or(has_circular_wait) as has_circular_wait
      from {viewer.snapshots()}
      where taken_at >= opening.taken_at and taken_at < (
        select coalesce(min(later.taken_at), 'infinity') from {viewer.snapshots()} later
        where later.taken_at > opening.taken_at and later.part <> 'continues')
      having count(*) > 0
    ) run
    where opening.part = 'opens'
    """
}

data Placed { taken_at: Moment, covered_ms: Int, role: IncidentRole }
Placed is Row { role as "part" }

fn first_snapshot(edit tx: Tx, viewer: Viewer, period: Period) -> Placed? {
  tx.one<Placed>("""
    select taken_at, covered_ms, part from {period.narrow(viewer.snapshots())}
    order by taken_at limit 1
    """)
}

// When the incident that this snapshot is part of was first seen.
fn opening_time(edit tx: Tx, viewer: Viewer, snapshot: Placed) -> Moment {
  require snapshot.role != :quiet

  row.required(tx.one<Moment>("""
    select taken_at from {viewer.snapshots()} where part = 'opens' and taken_at <= {snapshot.taken_at}
    order by taken_at desc limit 1
    """))
}

// Those that have a snapshot in the period, with the latest first.
fn list_incidents(
  viewer: Viewer,
  edit tx: Tx,
  request: http.Request,
  period: Period,
  paging: Paging,
) -> Page<Incident> {
  parameters.allow_only(request, parameters.of_page_and_period)
  var opened_in = period
  if first_snapshot(edit tx, viewer, period) is some(first) and first.role == :continues {
    opened_in.from = opening_time(edit tx, viewer, first)
  }

  incidents = opened_by(viewer, opened_in.narrow(viewer.snapshots()))
  tx.page<Incident>(incidents, "first_seen_at desc", paging.page())
}

data Report is Json { incident: Incident, ranking: Ranking }

// The incident that was going on at a given time.
fn show_incident(
  viewer: Viewer,
  edit tx: Tx,
  request: http.Request,
  at: Moment,
  paging: Paging,
) -> Report {
  parameters.allow_only(request, parameters.of_page)
  wanted = at.round_down(1ms)
  snapshot = error.found(first_snapshot(edit tx, viewer, Period { from: wanted }))
  if snapshot.role == :quiet
      or wanted <= snapshot.taken_at - Duration.from_ms(snapshot.covered_ms) {
    fail error.not_found()
  }

  from = opening_time(edit tx, viewer, snapshot)
  opening = viewer.snapshots().where("taken_at = {from}")
  incident = row.required(tx.one<Incident>("select * from {opened_by(viewer, opening)}"))
  period = Period { from, to: incident.last_seen_at + 1ms }
  Report { incident, ranking: rankings.rank(edit tx, viewer, period, paging.page()) }
}
