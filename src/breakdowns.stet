// One culprit's time in parts, with the costliest first.
import error
import json { Json }
import sql { Row }
import tzdata
import zone { Zone }
import server/db { Tx }
import server/http
import server/verbs { Verbs }
import ./access { Bearer, Viewer }
import ./parameters { Paging }
import ./periods { Period }
import ./rankings { Culprit }
import ./splits { Aspect }

pub fn add_routes(edit router: http.Router<Bearer>) {
  router.query("GET /clients/:client_id/culprits/:fingerprint", show_breakdown)
}

type By = user | application | host | waiter | hour

data Asked is http.Query { by: By, zone: Text = "UTC" }

// The culprit is as the period's ranking shows it, whichever page this is.
data Breakdown { culprit: Culprit, parts: List<Part>, next: Text? }
Breakdown is Json { writes_null = true }

data Part { name: Text?, blamed_ms: Int, snapshots: Int, worst_at: Moment }
Part is Json { writes_null = true }

// A page sorts all of its columns in one direction, so the time is negated. The fingerprint orders
// long statements that are shown alike.
data PartRow { minus_ms: Int, name: Text?, fingerprint: Text?, snapshots: Int, worst_ms: Int }

// A page's `next` is only good for an order that's written the same, so that column keeps its name.
PartRow is Row { minus_ms as "rank" }

fn show_breakdown(
  viewer: Viewer,
  edit tx: Tx,
  request: http.Request,
  fingerprint: Str,
  question: http.Later<Asked>,
  period: Period,
  paging: Paging,
) -> Breakdown {
  // If `by` was mistyped, the reply names what was sent, and not just what's missing.
  parameters.allow_only(request, parameters.of_page_and_period + ["by", "zone"])
  asked = question.read()
  local = error.check_field("zone", tzdata.load(asked.zone), "isn't the IANA name of a time zone")
  culprit = error.found(
    tx.one<Culprit>(
      "select * from {rankings.entries(viewer, period)} where fingerprint = {fingerprint}"
    )
  )

  blames = blames_of(viewer, period, fingerprint)
  rows = match asked.by {
    :user => named_parts(viewer, blames, :user)
    :application => named_parts(viewer, blames, :application)
    :host => named_parts(viewer, blames, :host)
    :waiter => named_parts(viewer, blames, :waiter)
    :hour => hourly_parts(blames, culprit, local)
  }

  // With many snapshots, Postgres would spend longer compiling this than it saves.
  _ = tx.one<Text>("select set_config('jit', 'off', true)")
  page = tx.page<PartRow>(rows, "rank, name, fingerprint", paging.page())
  parts = page.items.map(row => Part {
    name: row.name,
    blamed_ms: -row.minus_ms,
    snapshots: row.snapshots,
    worst_at: Moment.from_ms(row.worst_ms),
  })

  Breakdown { culprit, parts, next: page.next }
}

// All the time that one snapshot gives to the culprit.
data SnapshotBlame is Row { taken_at: Moment, taken_ms: Int, fingerprint: Text, ms: Int }

// The `offset 0` makes Postgres work `taken_ms` out once for each snapshot, and not for each piece.
fn blames_of(viewer: Viewer, period: Period, fingerprint: Str) -> sql.Rows<SnapshotBlame> {
  """
    select taken_at, (extract(epoch from taken_at) * 1000)::bigint as taken_ms, fingerprint, ms
    from {period.narrow(viewer.blames())} where fingerprint = {fingerprint} offset 0
    """
}

// All the time that one snapshot gives to one part.
data Piece is Row { key: Int?, ms: Int, taken_ms: Int }
data PieceSum is Row { key: Int?, minus_ms: Int, snapshots: Int, worst_ms: Int }

// Arrays compare item by item, so the largest has the most time, and then the earliest snapshot.
fn summed(pieces: sql.Rows<Piece>) -> sql.Rows<PieceSum> {
  """
    select key, -sum(ms)::bigint as minus_ms, count(*) as snapshots,
      -(max(array[ms, -taken_ms]))[2] as worst_ms
    from {pieces} group by key
    """
}

// This starts from the blame, as a ranking does, and only takes a split that's of just that much
// time, so the parts always add up. Blame that has no split, as in older snapshots, has no name.
// Each `limit 1` makes Postgres look a row up by its key.
fn named_parts(
  viewer: Viewer,
  blames: sql.Rows<SnapshotBlame>,
  aspect: Aspect,
) -> sql.Rows<PartRow> {
  pieces: sql.Rows<Piece> = """
    select unnest(found.label_ids) as key, unnest(coalesce(found.label_ms, array[whole.ms])) as ms,
      whole.taken_ms
    from {blames} whole left join lateral (
      select label_ids, label_ms from {viewer.splits()}
      where taken_at = whole.taken_at and fingerprint = whole.fingerprint and aspect = {aspect}
        and ms = whole.ms
      limit 1
    ) found on true
    """

  // Looking many names up is several times as fast in order of their ids.
  """
    select minus_ms as rank, name, fingerprint, snapshots, worst_ms
    from (select * from {summed(pieces)} order by key) total left join lateral (
      select name, fingerprint from {viewer.labels()} where id = total.key limit 1
    ) found on true
    """
}

// Postgres is given the zone's offsets and not its name, since it takes a name such as CET for an
// abbreviation, which has no summer time.
fn hourly_parts(
  blames: sql.Rows<SnapshotBlame>,
  culprit: Culprit,
  local: Zone,
) -> sql.Rows<PartRow> {
  var starts: List<Moment> = [culprit.first_seen_at]
  while local.next_change(starts[starts.size - 1]) is some(change)
      and change <= culprit.last_seen_at {
    starts.push(change)
  }

  offsets = starts.map(start => Int(local.offset_at(start).seconds))
  pieces: sql.Rows<Piece> = """
    select extract(hour from taken_at at time zone 'UTC' + interval '1 second'
        * ({offsets}::bigint[])[width_bucket(taken_at, {starts}::timestamptz[])])::bigint as key,
      ms, taken_ms
    from {blames}
    """
  """
    select minus_ms as rank, to_char(key, 'FM00') as name, '' as fingerprint, snapshots, worst_ms
    from {summed(pieces)}
    """
}
