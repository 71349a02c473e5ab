// A slow, plain way to work out the service's answers, and snapshots to try it on. It's written
// from NOTES.md, and calls none of the service's code.
import random
import ./sessions { Session, State }

// ## One snapshot

// A head is one session that isn't waiting. The unlisted sessions have no members.
pub data Share { members: List<Session>, ms: Int }

fn blockers(session: Session) -> List<Int> { Set.of(session.waits_for).keys().sorted() }

// All the ids that a session waits for, directly or not.
fn ahead_of(session: Session, listed: [Session]) -> Set<Int> {
  var found = Set.of(session.waits_for), size = 0
  while found.size > size {
    size = found.size
    for other in listed {
      if found.has(other.id) { found.extend(other.waits_for) }
    }
  }

  found
}

// The time that comes to each id: its own, and its share of what comes to each of its waiters.
fn time_through(listed: [Session], ahead: Map<Int, Set<Int>>, covered_ms: Int) -> Map<Int, Int> {
  var through = Map<Int, Int>()
  loop {
    var next = Map<Int, Int>()
    for session in listed {
      ids = blockers(session)
      if not ids.is_empty() { next.get_or_insert(session.id, 0) += covered_ms }
      if ahead[session.id].has(session.id) { continue }

      ms = through.get(session.id) else 0
      for rank, id in ids { next.get_or_insert(id, 0) += (ms - rank).ceil_div(ids.size) }
    }

    if next == through { return through }
    through = next
  }
}

pub fn shares(listed: [Session], covered_ms: Int) -> List<Share> {
  ahead = Map.of(listed, session => (session.id, ahead_of(session, listed)))
  var by_members = Map<List<Int>, Share>()
  for id, ms in time_through(listed, ahead, covered_ms) {
    own = ahead.get(id) else Set<Int>()
    if ms == 0 or (own.size > 0 and not own.has(id)) { continue }

    members = listed
      .filter(other => other.id == id or (own.has(other.id) and ahead[other.id].has(id)))
      .sorted_by(member => member.id)
    by_members.get_or_insert(members.map(member => member.id), Share { members, ms: 0 }).ms += ms
  }

  by_members.values()
}

pub fn Share.kind(self) -> Str {
  first = @members.first() else return "unlisted"
  if not first.waits_for.is_empty() { return "circular_wait" }
  if first.state == :active { "running" } else { first.state.name }
}

// ## A client's snapshots

pub data Taken { ms: Int, interval_ms: Int, sessions: List<Session> }

// If it shows waiting, `opened_ms` is the time of its incident's first snapshot.
pub data Worked { ms: Int, covered_ms: Int, waiting: Int, shares: List<Share>, opened_ms: Int? }

pub fn work_out(sent: [Taken]) -> List<Worked> {
  var worked = List<Worked>()
  for taken in sent.sorted_by(each => each.ms) {
    var covered_ms = taken.interval_ms, opened_ms = taken.ms
    if worked.last() is some(last) and 2 * (taken.ms - last.ms) <= 3 * taken.interval_ms {
      covered_ms = taken.ms - last.ms
      opened_ms = last.opened_ms else taken.ms
    }

    waiting = taken.sessions.count(session => session.waits_for.size > 0)
    worked.push(Worked {
      ms: taken.ms,
      covered_ms,
      waiting,
      shares: shares(taken.sessions, covered_ms),
      opened_ms: if waiting > 0 { opened_ms } else { none },
    })
  }

  worked
}

pub fn Worked.waited_ms(self) -> Int { @waiting * @covered_ms }

pub fn Worked.circular_ms(self) -> Int {
  @shares.filter(share => share.kind() == "circular_wait").sum(share => share.ms)
}

pub data Entry { ms: Int = 0, seen_ms: List<Int> = [] }

// By kind and statements. A drawn statement is its own shape.
pub fn ranking(worked: [Worked]) -> Map<Text, Entry> {
  var entries = Map<Text, Entry>()
  for snapshot in worked {
    for share in snapshot.shares {
      statements = Set.of(share.members.map(member => member.statement)).keys().sorted()
      edit entry = entries.get_or_insert("{share.kind()} [{statements.join(",")}]", Entry {})
      entry.ms += share.ms
      entry.seen_ms.push_unique(snapshot.ms)
    }
  }

  entries
}

// ## Drawing snapshots

// They're in any order. Some are quiet, and each may be early, on time, late or after a missed one.
pub fn draw_history(edit rng: random.Rng, count: Size) -> List<Taken> {
  var history = List<Taken>(), ms = 0
  for _ in 0..count {
    interval_ms = [1000, 1000, 333][rng.below(3)]
    sessions = if rng.below(6) == 0 { [] } else { draw_sessions(edit rng, 12) }
    latest_ms = interval_ms * 3 / 2
    ms += [1, interval_ms, interval_ms, latest_ms, latest_ms + 1][rng.below(5)]
    history.push(Taken { ms, interval_ms, sessions })
  }

  rng.shuffle(edit history)
  history
}

// Either end of the time that one of the snapshots stands for, or a millisecond to one side.
pub fn draw_time(edit rng: random.Rng, worked: [Worked]) -> Int {
  near = worked[rng.below(worked.size)]
  near.ms - rng.below(2) * near.covered_ms + rng.below(3) - 1
}

// Up to `most` sessions, in any order, whose ids come up again in other draws. Most waits are for a
// session just ahead in a queue, which makes long chains that fork and join. The others make
// circles. Some blockers aren't listed, and some are named twice.
pub fn draw_sessions(edit rng: random.Rng, most: Size) -> List<Session> {
  var queue = List.filled_by(1 + rng.below(most), i => 3 * i - 4)
  rng.shuffle(edit queue)
  stray_percent = [0, 10, 40][rng.below(3)]

  var listed = List<Session>()
  for at, id in queue {
    var waits_for = List<Int>()
    for _ in 0..[0, 1, 1, 1, 2, 3][rng.below(6)] {
      if rng.below(100) < stray_percent {
        waits_for.push(queue[rng.below(min(at + 6, queue.size))])
      } else if at > 0 {
        waits_for.push(queue[at - 1 - rng.below(min(at, 4))])
      }
    }

    (state, statement) = (State.all[rng.below(3)], ["a", "b", "c"][rng.below(3)])
    if rng.below(8) > 0 { listed.push(Session { id, state, statement, waits_for }) }
  }

  rng.shuffle(edit listed)
  listed
}
