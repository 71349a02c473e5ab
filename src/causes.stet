// What blame is added up by, from one snapshot to the next. Sessions come and go, so it's what they
// were doing that counts, and not their ids.
import codec
import json { Json }
import sha256
import sql { Row }
import ./chains { Blame, End }
import ./sessions { Session }
import ./statements
import ./tallies { Tally }

pub type Kind = running | idle_in_transaction | idle | circular_wait | unlisted
pub Kind is Json
pub Kind is Row

// A head has the shape of its statement, a circle has its members' different shapes, and unlisted
// sessions have none. Long ones are shortened, but the fingerprint is made from all of them in
// full.
pub data Cause { fingerprint: Text, kind: Kind, statements: List<Text> }
pub Cause is Row

const max_shown_statements = 16
const max_shown_bytes = 2000

pub fn of(end: End) -> Cause {
  shapes = Set.of(members(end).map(member => statements.shape(member.statement))).keys().sorted()
  kind = kind_of(end)
  Cause {
    fingerprint: codec.hex(sha256.sha256(json.encode([Text(kind.name)] + shapes))),
    kind,
    statements: shapes.first_items(max_shown_statements).map(shape => shortened(shape)),
  }
}

pub fn members(end: End) -> List<Session> {
  match end {
    :head(head) => [head]
    :circle(circle) => circle
    :unlisted => []
  }
}

fn kind_of(end: End) -> Kind {
  match end {
    :head(head) => match head.state {
      :active => :running
      :idle_in_transaction => :idle_in_transaction
      :idle => :idle
    }
    :circle(_) => :circular_wait
    :unlisted => :unlisted
  }
}

pub fn shortened(shape: Str) -> Text {
  if shape.size <= max_shown_bytes { shape } else { "{shape.first_bytes(max_shown_bytes)}…" }
}

pub data Total { cause: Cause, time: Tally = Tally.empty() }

// A proof can only use this in a sum if it's optional.
fn fingerprint_of(end: End) -> Text? { of(end).fingerprint }

spec fn time_of(fingerprint: Str, blames: [Blame]) -> Int {
  blames.sum(blame => if fingerprint_of(blame.end) == fingerprint { blame.time.ms } else { 0 })
}

spec fn Total.has_own_holders(self, blames: [Blame]) -> Bool {
  every holder in @time.holders {
    any blame in blames {
      fingerprint_of(blame.end) == @cause.fingerprint and blame.time.holders.has(holder)
    }
  }
}

// One total for each cause.
pub fn totals(blames: [Blame]) -> List<Total> {
  claim result.sum(total => total.time.ms) == blames.sum(blame => blame.time.ms)
  claim every total in result { total.time.ms == time_of(total.cause.fingerprint, blames) }
  claim every j in 0..result.size {
    every i in 0..j { result[i].cause.fingerprint != result[j].cause.fingerprint }
  }

  claim every total in result { total.has_own_holders(blames) }

  var by_fingerprint = Map<Text, Total>()
  for at, blame in blames {
    invariant by_fingerprint.values().sum(total => total.time.ms)
      == blames[..at].sum(each => each.time.ms)
    invariant every fingerprint, total in by_fingerprint { total.cause.fingerprint == fingerprint }
    invariant every fingerprint: Text {
      (by_fingerprint.get(fingerprint)?.time.ms else 0) == time_of(fingerprint, blames[..at])
    }

    invariant every _, total in by_fingerprint { total.has_own_holders(blames) }

    cause = of(blame.end)
    edit total = by_fingerprint.get_or_insert(cause.fingerprint, Total { cause })
    total.time.add(blame.time)
  }

  by_fingerprint.values()
}
