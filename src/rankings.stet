// A client's culprits, with the one that cost the most waiting first.
import json { Json }
import sql { Row }
import server/db { PageRequest, Tx }
import server/http
import server/row
import server/verbs { Verbs }
import ./access { Bearer, Viewer }
import ./causes { Kind }
import ./parameters { Paging }
import ./periods { Period }

pub fn add_routes(edit router: http.Router<Bearer>) {
  router.query("GET /clients/:client_id/culprits", show_ranking)
}

fn show_ranking(
  viewer: Viewer,
  edit tx: Tx,
  request: http.Request,
  period: Period,
  paging: Paging,
) -> Ranking {
  parameters.allow_only(request, parameters.of_page_and_period)
  rank(edit tx, viewer, period, paging.page())
}

// The totals are of the whole period, whichever page this is.
pub data Ranking {
  waited_ms: Int,
  culprit_ms: Int,
  circular_ms: Int,
  culprits: List<Culprit>,
  next: Text?,
}

pub Ranking is Json { writes_null = true }

pub data Culprit is Json, Row {
  kind: Kind,
  statements: List<Text>,
  blamed_ms: Int,
  snapshots: Int,
  first_seen_at: Moment,
  last_seen_at: Moment,
  fingerprint: Text,
}

pub fn entries(viewer: Viewer, period: Period) -> sql.Rows<Culprit> {
  // The `limit 1` makes Postgres look each cause up by its key. With a plain join, it compares
  // every total with every cause if the client is newer than its statistics.
  """
    select kind, statements, blamed_ms, snapshots, first_seen_at, last_seen_at, fingerprint
    from (
      select fingerprint, sum(ms)::bigint as blamed_ms, count(*) as snapshots,
        min(taken_at) as first_seen_at, max(taken_at) as last_seen_at
      from {period.narrow(viewer.blames())} group by fingerprint
    ) total, lateral (
      select kind, statements from {viewer.causes()} where fingerprint = total.fingerprint limit 1
    ) found
    """
}

data Blamed is Row { culprit_ms: Int, circular_ms: Int }

pub fn rank(edit tx: Tx, viewer: Viewer, period: Period, wanted: PageRequest) -> Ranking {
  culprits = entries(viewer, period)
  page = tx.page<Culprit>(culprits, "blamed_ms desc, fingerprint desc", wanted)

  blamed = row.required(tx.one<Blamed>("""
    select coalesce(sum(blamed_ms) filter (where kind <> {Kind.circular_wait}), 0)::bigint as culprit_ms,
      coalesce(sum(blamed_ms) filter (where kind = {Kind.circular_wait}), 0)::bigint as circular_ms
    from {culprits}
    """))

  // This comes from the snapshots and not from the blame, so that a reader can compare the two.
  waited_ms = row.required(
    tx.one<Int>(
      "select coalesce(sum(waited_ms), 0)::bigint from {period.narrow(viewer.snapshots())}"
    )
  )

  Ranking {
    waited_ms,
    culprit_ms: blamed.culprit_ms,
    circular_ms: blamed.circular_ms,
    culprits: page.items,
    next: page.next,
  }
}
