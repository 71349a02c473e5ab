// A slow, plain way to work out the service's answers, and snapshots to try it on. It's written
// from NOTES.md, and calls none of the service's code.
import random
import ./sessions { Name, Session, State }

// ## One snapshot

// A head is one session that isn't waiting. The unlisted sessions have no members.
pub data Blame { members: List<Session>, ms: Int }

fn blockers(session: Session) -> List<Int> { Set.of(session.waits_for).keys().sorted() }

fn is_counted(session: Session) -> Bool {
  session.waits_for.size > 0 and not (session.background else false)
}

// All the ids that a session waits for, directly or not.
fn ahead_of(session: Session, listed: [Session]) -> Set<Int> {
  var found = Set.of(session.waits_for), size = 0
  while found.size > size {
    size = found.size
    for other in listed {
      if found.has(other.id) { found.extend(other.waits_for) }
    }
  }

  found
}

// The time that comes to each id: its own, and its share of what comes to each of its waiters.
fn time_through(listed: [Session], ahead: Map<Int, Set<Int>>, covered_ms: Int) -> Map<Int, Int> {
  var through = Map<Int, Int>()
  loop {
    var next = Map<Int, Int>()
    for session in listed {
      ids = blockers(session)
      next.get_or_insert(session.id, 0) += if is_counted(session) { covered_ms } else { 0 }
      if ahead[session.id].has(session.id) { continue }

      ms = through.get(session.id) else 0
      for rank, id in ids { next.get_or_insert(id, 0) += (ms - rank).ceil_div(ids.size) }
    }

    if next == through { return through }
    through = next
  }
}

pub fn blames(listed: [Session], covered_ms: Int) -> List<Blame> {
  ahead = Map.of(listed, session => (session.id, ahead_of(session, listed)))
  var by_members = Map<List<Int>, Blame>()
  for id, ms in time_through(listed, ahead, covered_ms) {
    own = ahead.get(id) else Set<Int>()
    if ms == 0 or (own.size > 0 and not own.has(id)) { continue }

    members = listed
      .filter(other => other.id == id or (own.has(other.id) and ahead[other.id].has(id)))
      .sorted_by(member => member.id)
    by_members.get_or_insert(members.map(member => member.id), Blame { members, ms: 0 }).ms += ms
  }

  by_members.values()
}

pub fn Blame.kind(self) -> Str {
  first = @members.first() else return "unlisted"
  if not first.waits_for.is_empty() { return "circular_wait" }
  if first.state == :active { "running" } else { first.state.name }
}

// A link that carried some time, and the id that it led to.
pub data Passed { waiter: Session, to: Int, ms: Int }

// What came to this head, circle or set of unlisted sessions. A circle's member keeps its own time.
pub fn Blame.arrivals(self, listed: [Session], covered_ms: Int) -> List<Passed> {
  ahead = Map.of(listed, session => (session.id, ahead_of(session, listed)))
  through = time_through(listed, ahead, covered_ms)
  var passed = List<Passed>()
  for waiter in listed {
    if ahead[waiter.id].has(waiter.id) {
      if is_counted(waiter) {
        passed.push(Passed { waiter, to: waiter.id, ms: covered_ms })
      }

      continue
    }

    ids = blockers(waiter)
    for rank, to in ids {
      passed.push(Passed { waiter, to, ms: (through[waiter.id] - rank).ceil_div(ids.size) })
    }
  }

  passed.filter(
    each => each.ms > 0
      and if @members.is_empty() {
        not ahead.has(each.to)
      } else {
        @members.any(member => member.id == each.to)
      }
  )
}

// By kind and statements. A drawn statement is its own shape.
fn Blame.cause(self) -> Text {
  "{@kind()} [{Set.of(@members.map(member => member.statement)).keys().sorted().join(",")}]"
}

// ## A client's snapshots

pub data Taken { ms: Int, interval_ms: Int, sessions: List<Session> }

// If it shows waiting, `opened_ms` is the time of its incident's first snapshot.
pub data Worked {
  ms: Int,
  sessions: List<Session>,
  covered_ms: Int,
  waiting: Int,
  blames: List<Blame>,
  opened_ms: Int?,
}

pub fn work_out(sent: [Taken]) -> List<Worked> {
  var worked = List<Worked>()
  for taken in sent.sorted_by(each => each.ms) {
    var covered_ms = taken.interval_ms, opened_ms = taken.ms
    if worked.last() is some(last) and 2 * (taken.ms - last.ms) <= 3 * taken.interval_ms {
      covered_ms = taken.ms - last.ms
      opened_ms = last.opened_ms else taken.ms
    }

    waiting = taken.sessions.count(session => is_counted(session))
    worked.push(Worked {
      ms: taken.ms,
      sessions: taken.sessions,
      covered_ms,
      waiting,
      blames: blames(taken.sessions, covered_ms),
      opened_ms: if waiting > 0 { opened_ms } else { none },
    })
  }

  worked
}

pub fn Worked.waited_ms(self) -> Int { @waiting * @covered_ms }

pub fn Worked.circular_ms(self) -> Int {
  @blames.filter(blame => blame.kind() == "circular_wait").sum(blame => blame.ms)
}

pub data Entry { ms: Int = 0, seen_ms: List<Int> = [] }

pub fn ranking(worked: [Worked]) -> Map<Text, Entry> {
  var entries = Map<Text, Entry>()
  for snapshot in worked {
    for blame in snapshot.blames {
      edit entry = entries.get_or_insert(blame.cause(), Entry {})
      entry.ms += blame.ms
      entry.seen_ms.push_unique(snapshot.ms)
    }
  }

  entries
}

fn name_by(by: Str, passed: Passed, listed: [Session]) -> Text? {
  if by == "waiter" { return passed.waiter.statement }
  if by == "hour" { return "15" }  // A drawn history only lasts a few seconds.
  holder = try listed.first_where(session => session.id == passed.to)
  name = match by {
    "user" => holder.user
    "application" => holder.application
    else => holder.host
  }

  if name is some(known) and known != "" { known } else { none }
}

pub data Part { name: Text?, ms: Int = 0, snapshots: Int = 0, most_ms: Int = 0, worst_ms: Int = 0 }

pub fn breakdown(worked: [Worked], cause: Str, by: Str) -> List<Part> {
  var parts = Map<Text?, Part>()
  for snapshot in worked {
    var given = Map<Text?, Int>()
    for blame in snapshot.blames.filter(each => each.cause() == cause) {
      for passed in blame.arrivals(snapshot.sessions, snapshot.covered_ms) {
        given.get_or_insert(name_by(by, passed, snapshot.sessions), 0) += passed.ms
      }
    }

    for name, ms in given {
      edit part = parts.get_or_insert(name, Part { name })
      part.ms += ms
      part.snapshots += 1
      if ms > part.most_ms {
        part.most_ms = ms
        part.worst_ms = snapshot.ms
      }
    }
  }

  parts.values().sorted_by(part => (-part.ms, part.name is none, part.name else ""))
}

// ## Drawing snapshots

// They're in any order. Some are quiet, and each may be early, on time, late or after a missed one.
pub fn draw_history(edit rng: random.Rng, count: Size) -> List<Taken> {
  var history = List<Taken>(), ms = 0
  for _ in 0..count {
    interval_ms = [1000, 1000, 333][rng.below(3)]
    var sessions = if rng.below(6) == 0 { [] } else { draw_sessions(edit rng, 12) }
    for edit session in sessions {
      session.user = draw_name(edit rng)
      session.application = draw_name(edit rng)
      session.host = draw_name(edit rng)
    }

    if rng.below(2) == 0 { sessions = draw_marks(edit rng, sessions) }

    latest_ms = interval_ms * 3 / 2
    ms += [1, interval_ms, interval_ms, latest_ms, latest_ms + 1][rng.below(5)]
    history.push(Taken { ms, interval_ms, sessions })
  }

  rng.shuffle(edit history)
  history
}

// Each stands for a few milliseconds, and has one ordinary session, which waits for several of the
// others. So whether a head or a circle gets any time often depends on the snapshot before.
pub fn draw_brief_history(edit rng: random.Rng, count: Size) -> List<Taken> {
  var history = List<Taken>(), ms = 0
  for _ in 0..count {
    var sessions = draw_sessions(edit rng, 6).map(each => Session { ..each, background: true })
    sessions.push(Session {
      id: 50,
      state: :active,
      statement: "a",
      waits_for: [50],
      background: true,
    })

    waits_for = sessions.map(each => each.id).filter(_ => rng.below(3) > 0)
    sessions.push(Session { id: 51, state: :active, statement: "b", waits_for })

    ms += 1 + rng.below(6)
    history.push(Taken { ms, interval_ms: 1 + rng.below(6), sessions })
  }

  rng.shuffle(edit history)
  history
}

// The same sessions, with a few, most or all of them in the background.
pub fn draw_marks(edit rng: random.Rng, listed: [Session]) -> List<Session> {
  percent = [20, 50, 80, 100][rng.below(4)]
  listed.map(session => Session { ..session, background: rng.below(100) < percent })
}

// One of these is also a drawn statement.
fn draw_name(edit rng: random.Rng) -> Name? {
  names: List<Name?> = [none, "", "a", "A", "x"]
  names[rng.below(5)]
}

// Either end of the time that one of the snapshots stands for, or a millisecond to one side.
pub fn draw_time(edit rng: random.Rng, worked: [Worked]) -> Int {
  near = worked[rng.below(worked.size)]
  near.ms - rng.below(2) * near.covered_ms + rng.below(3) - 1
}

// Up to `most` sessions, in any order, whose ids come up again in other draws. Most waits are for a
// session just ahead in a queue, which makes long chains that fork and join. The others make
// circles. Some blockers aren't listed, and some are named twice.
pub fn draw_sessions(edit rng: random.Rng, most: Size) -> List<Session> {
  var queue = List.filled_by(1 + rng.below(most), i => 3 * i - 4)
  rng.shuffle(edit queue)
  stray_percent = [0, 10, 40][rng.below(3)]

  var listed = List<Session>()
  for at, id in queue {
    var waits_for = List<Int>()
    for _ in 0..[0, 1, 1, 1, 2, 3][rng.below(6)] {
      if rng.below(100) < stray_percent {
        waits_for.push(queue[rng.below(min(at + 6, queue.size))])
      } else if at > 0 {
        waits_for.push(queue[at - 1 - rng.below(min(at, 4))])
      }
    }

    (state, statement) = (State.all[rng.below(3)], ["a", "b", "c"][rng.below(3)])
    if rng.below(8) > 0 { listed.push(Session { id, state, statement, waits_for }) }
  }

  rng.shuffle(edit listed)
  listed
}
