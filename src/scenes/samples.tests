// Sessions and times to build snapshots from.
import ../plain { Taken }
import ../sessions { Name, Session }

// The time that's `ms` after three in the afternoon.
pub fn at(ms: Int) -> Moment { Moment.from_seconds(1_803_826_800) + Duration.from_ms(ms) }

pub fn running(id: Int, statement: Str, application: Name? = none) -> Session {
  Session { id, state: :active, statement, application }
}

pub fn waiting(
  id: Int,
  blocker: Int,
  statement: Str = "select * from t",
  application: Name? = none,
) -> Session {
  Session { ..running(id, statement, application), waits_for: [blocker] }
}

pub fn in_background(session: Session) -> Session { Session { ..session, background: true } }

// One session that runs `statement`, and some that wait for it.
pub fn jam(statement: Str, waiters: Size = 1) -> List<Session> {
  [running(0, statement)] + List.filled_by(waiters, i => waiting(i + 1, 0))
}

// Each of these changes how long the one after it stands for.
pub const backlog: List<Taken> = [
  Taken { ms: 1000, interval_ms: 1000, sessions: jam("b", 2) },
  Taken { ms: 0, interval_ms: 1000, sessions: jam("a") },
  Taken { ms: 500, interval_ms: 1000, sessions: jam("a") },
]
