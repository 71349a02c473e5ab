// The database sessions that one snapshot shows.
import json { Json }

pub const max_sessions = 20_000

pub type State = active | idle | idle_in_transaction

pub type Name = Text
  where it.size <= 255 and not it.has(0), "must be at most 255 bytes, with no NUL"

// `statement` is the one that's running, or the last that an idle session ran.
pub data Session {
  id: Int,
  state: State,
  statement: Text = "",
  waits_for: List<Int> = [],
  user: Name? = none,
  application: Name? = none,
  host: Name? = none,
  background: Bool? = none,
}

pub Session is Json

pub fn Session.is_waiting(self) -> Bool {
  claim result == (@waits_for.size > 0)

  not @waits_for.is_empty()
}

pub fn Session.is_background(self) -> Bool { @background == true }

// Nobody minds that a background session waits, though its waits are still links in a chain.
pub fn Session.is_ordinary_waiter(self) -> Bool {
  claim result == (@waits_for.size > 0 and @background != true)

  @is_waiting() and not @is_background()
}

pub type SessionList = List<Session> where it.size <= max_sessions

pub data ListedTwice { id: Int }

// The sessions of one snapshot that wait or are waited for. They and their waits are in order of
// id, so the order in which the collector listed them makes no difference to anything.
pub type Waits { pub readonly sessions: SessionList }
  claim is_in_order(@sessions)
  claim every session in @sessions { is_rising(session.waits_for) }

spec fn is_rising(ids: [Int]) -> Bool {
  every j in 0..ids.size {
    every i in 0..j { ids[i] < ids[j] }
  }
}

pub spec fn is_in_order(listed: [Session]) -> Bool {
  every j in 0..listed.size {
    every i in 0..j { listed[i].id < listed[j].id }
  }
}

pub spec fn is_waited_for(id: Int, listed: [Session]) -> Bool {
  any session in listed { session.waits_for.has(id) }
}

pub spec fn is_involved(session: Session, listed: [Session]) -> Bool {
  session.waits_for.size > 0 or is_waited_for(session.id, listed)
}

pub spec fn lists_one_twice(listed: [Session]) -> Bool {
  any j in 0..listed.size {
    any i in 0..j { listed[i].id == listed[j].id }
  }
}

// They differ at most in the order of their waits, in how often each is named, in whether an
// unknown name is empty or left out, and in whether `background` is false or left out.
pub spec fn says_the_same(a: Session, b: Session) -> Bool {
  a.id == b.id
    and a.state == b.state
    and a.statement == b.statement
    and is_same_name(a.user, b.user)
    and is_same_name(a.application, b.application)
    and is_same_name(a.host, b.host)
    and (a.background else false) == (b.background else false)
    and (a.waits_for.size > 0) == (b.waits_for.size > 0)
    and (every id in a.waits_for { b.waits_for.has(id) })
    and (every id in b.waits_for { a.waits_for.has(id) })
}

spec fn is_same_name(a: Name?, b: Name?) -> Bool { (a else "") == (b else "") }

pub spec fn is_among(session: Session, others: [Session]) -> Bool {
  any other in others { says_the_same(session, other) }
}

// It has each listed session that waits or is waited for, with its state, its statement, its names,
// its mark and its waits. It has nothing else.
pub spec fn Waits.is_from(self, listed: [Session]) -> Bool {
  (every session in listed {
    if is_involved(session, listed) { is_among(session, @sessions) }
  }) and every session in @sessions { is_among(session, listed) and is_involved(session, listed) }
}

pub fn Waits.of(listed: SessionList) -> Waits {
  claim never panics
  claim terminates
  claim fails == lists_one_twice(listed)
  claim if succeeds { result.is_from(listed) }
  claim if succeeds {
    result.ordinary_waiter_count() == listed.count(session => session.is_ordinary_waiter())
  }

  waited_for = blocker_ids(listed)
  sorted = listed.sorted_by(session => session.id)
  var kept = List<Session>()
  for at, session in sorted {
    invariant kept.size <= at and is_in_order(kept) and is_in_order(sorted[..at])
    invariant every earlier in kept { earlier.id <= sorted[at - 1].id }
    invariant every earlier in kept { is_rising(earlier.waits_for) }
    invariant kept.count(each => each.is_ordinary_waiter())
      == sorted[..at].count(each => each.is_ordinary_waiter())
    invariant every earlier in sorted[..at] {
      if is_involved(earlier, listed) { is_among(earlier, kept) }
    }

    invariant every earlier in kept { is_among(earlier, listed) and is_involved(earlier, listed) }

    if at > 0 and sorted[at - 1].id == session.id { fail ListedTwice { id: session.id } }
    if session.is_waiting() or waited_for.has(session.id) { kept.push(tidied(session)) }
  }

  Waits { sessions: kept }
}

fn blocker_ids(listed: SessionList) -> Set<Int> {
  claim every id: Int { result.has(id) == is_waited_for(id, listed) }

  var ids = Set<Int>()
  for session in listed { ids.extend(session.waits_for) }

  ids
}

// Postgres may name a blocker more than once, and gives an empty name for an unknown application.
// An ordinary session is saved and shown with no `background` field.
fn tidied(session: Session) -> Session {
  claim says_the_same(result, session) and is_rising(result.waits_for)

  var waits_for = session.waits_for.sorted()
  waits_for.dedup()
  Session {
    ..session,
    waits_for,
    user: known(session.user),
    application: known(session.application),
    host: known(session.host),
    background: if session.is_background() { true } else { none },
  }
}

fn known(name: Name?) -> Name? {
  if name == "" { none } else { name }
}

pub fn Waits.ordinary_waiter_count(self) -> Int {
  @sessions.count(session => session.is_ordinary_waiter())
}
