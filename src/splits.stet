// How a snapshot's blame for each cause splits among names. An upload saves that beside the blame,
// so a breakdown only has to add it up.
//
// A snapshot can have millions of shares, and a name can be long. So each name is saved once, as a
// label, and a split is one row, with arrays of the labels' ids and their times.
import codec
import sha256
import sql { Row }
import server/db { Tx }
import ./access { Collector }
import ./causes { Total }
import ./sessions { Session }
import ./statements
import ./tallies { Share, Tally, time_in }

pub type Aspect = user | application | host | waiter
pub Aspect is Row

fn Aspect.shares(self, time: Tally) -> [Share] {
  match self {
    :user | :application | :host => time.holders
    :waiter => time.waiters
  }
}

// A long statement is shortened, as in a ranking, but its fingerprint is made from all of it.
data Label is Row { fingerprint: Text, name: Text }

// It's none if the name is unknown.
fn Label.of(session: Session, aspect: Aspect) -> Label? {
  name: Text = match aspect {
    :user => try session.user
    :application => try session.application
    :host => try session.host
    :waiter => statements.shape(session.statement)
  }

  Label { fingerprint: codec.hex(sha256.sha256(name)), name: causes.shortened(name) }
}

// For each node that has a share, its label. The unlisted sessions have none.
fn labels_by_node(listed: [Session], totals: [Total], aspect: Aspect) -> List<Label?> {
  var has_share = List.filled(listed.size + 1, false)
  for total in totals {
    for share in aspect.shares(total.time) { has_share[share.node] = true }
  }

  List.filled_by(has_share.size, node => {
    if has_share[node] and node < listed.size { Label.of(listed[node], aspect) } else { none }
  })
}

// The time of each label, given each node's.
fn add_up(shares: [Share], id_of: [Int?]) -> Map<Int?, Int> {
  claim result.values().sum() == time_in(shares)
  claim every id: Int? {
    (result.get(id) else 0)
      == shares.sum(share => if id_of.get(share.node) == some(id) { share.ms } else { 0 })
  }

  var parts = Map<Int?, Int>()
  for share in shares { parts.get_or_insert(id_of[share.node], 0) += share.ms }

  parts
}

data SplitRow is Row {
  taken_at: Moment,
  fingerprint: Text,
  aspect: Aspect,
  ms: Int,
  label_ids: List<Int?>,
  label_ms: List<Int>,
}

// A split with no known name isn't saved, since that's what blame with no split is taken for.
pub fn save(
  edit tx: Tx,
  collector: Collector,
  taken_at: Moment,
  listed: [Session],
  totals: [Total],
) {
  labels = Aspect.all.map(aspect => labels_by_node(listed, totals, aspect))
  ids = save_labels(
    edit tx,
    collector,
    labels.flat_map(by_node => by_node.filter_map(label => label)),
  )

  var rows = List<SplitRow>()
  for at, aspect in Aspect.all {
    id_of = labels[at].map(label => label.map(known => ids[known.fingerprint]))
    for total in totals {
      parts = add_up(aspect.shares(total.time), id_of)
      if parts.all((id, _) => id is none) { continue }
      rows.push(SplitRow {
        taken_at,
        fingerprint: total.cause.fingerprint,
        aspect,
        ms: total.time.ms,
        label_ids: parts.keys(),
        label_ms: parts.values(),
      })
    }
  }

  _ = tx.insert_all(collector.splits(), rows)
}

data LabelId is Row { fingerprint: Text, id: Int }

// Adds those that are new, and returns the ids of them all, by fingerprint. Nobody else can add one
// meanwhile, since a client's uploads take turns.
fn save_labels(edit tx: Tx, collector: Collector, labels: [Label]) -> Map<Text, Int> {
  var names = Map.of(labels, label => (label.fingerprint, label.name))
  if names.is_empty() { return Map() }

  // The `limit 1` makes Postgres look each one up by its key, as in a ranking.
  var saved = tx.all<LabelId>("""
    select found.* from unnest({names.keys()}::text[]) wanted (fingerprint), lateral (
      select fingerprint, id from {collector.labels()} where fingerprint = wanted.fingerprint limit 1
    ) found
    """)
  for label in saved { _ = names.swap_remove(label.fingerprint) }
  if not names.is_empty() {
    saved += tx.execute_all<LabelId>("""
      insert into {collector.labels()} (fingerprint, name)
      select fingerprint, name from unnest({names.keys()}::text[], {names.values()}::text[]) new (fingerprint, name)
      returning fingerprint, id
      """)
  }

  Map.of(saved, label => (label.fingerprint, label.id))
}
