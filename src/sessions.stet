// The database sessions that one snapshot shows.
import json { Json }

pub const max_sessions = 20_000

pub type State = active | idle | idle_in_transaction

// `statement` is the one that's running, or the last that an idle session ran.
pub data Session { id: Int, state: State, statement: Text = "", waits_for: List<Int> = [] }
pub Session is Json

pub fn Session.is_waiting(self) -> Bool {
  claim result == (@waits_for.size > 0)

  not @waits_for.is_empty()
}

pub type SessionList = List<Session> where it.size <= max_sessions

pub data ListedTwice { id: Int }

// The sessions of one snapshot that wait or are waited for. They and their waits are in order of
// id, so the order in which the collector listed them makes no difference to anything.
pub type Waits { pub readonly sessions: SessionList }
  claim is_in_order(@sessions)

spec fn is_in_order(listed: [Session]) -> Bool {
  every j in 0..listed.size {
    every i in 0..j { listed[i].id < listed[j].id }
  }
}

spec fn keeps_waiting(session: Session, kept: [Session]) -> Bool {
  session.waits_for.size == 0
    or any same in kept { same.id == session.id and same.waits_for.size > 0 }
}

spec fn has_only_listed_waits(session: Session, listed: [Session]) -> Bool {
  any same in listed {
    same.id == session.id and every id in session.waits_for { same.waits_for.has(id) }
  }
}

pub fn Waits.of(listed: SessionList) -> Waits {
  claim if succeeds {
    result.waiting_count() == listed.count(session => session.is_waiting())
  }

  // No waiting session is lost, and no wait is made up.
  claim if succeeds {
    every session in listed { keeps_waiting(session, result.sessions) }
  }

  claim if succeeds {
    every session in result.sessions { has_only_listed_waits(session, listed) }
  }

  var waited_for = Set<Int>()
  for session in listed { waited_for.extend(session.waits_for) }

  sorted = listed.sorted_by(session => session.id)
  var kept = List<Session>()
  for at, session in sorted {
    invariant kept.size <= at and is_in_order(kept)
    invariant every earlier in kept { earlier.id <= sorted[at - 1].id }
    invariant kept.count(each => each.is_waiting()) == sorted[..at].count(each => each.is_waiting())
    invariant every earlier in sorted[..at] { keeps_waiting(earlier, kept) }
    invariant every earlier in kept { has_only_listed_waits(earlier, listed) }

    if at > 0 and sorted[at - 1].id == session.id { fail ListedTwice { id: session.id } }
    if session.is_waiting() or waited_for.has(session.id) { kept.push(tidied(session)) }
  }

  Waits { sessions: kept }
}

// Postgres may name a blocker more than once.
fn tidied(session: Session) -> Session {
  claim result.id == session.id and result.is_waiting() == session.is_waiting()
  claim every id in result.waits_for { session.waits_for.has(id) }

  var waits_for = session.waits_for.sorted()
  waits_for.dedup()
  Session { ..session, waits_for }
}

pub fn Waits.waiting_count(self) -> Int { @sessions.count(session => session.is_waiting()) }
