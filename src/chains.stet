// Follows the waits of one snapshot to where they end, and shares out the waiting among those ends.
//
// Each waiting session passes its own time, and all that was passed to it, in equal shares to the
// sessions that it waits for. Time stops at a head, at a circle, or at a session that isn't listed.
// A background session has no time of its own, and is otherwise like any other.
part proofs/chains

import ./groups { Groups, Steps, is_graph, reaches, reaches_within }
import ./sessions { Session, SessionList, Waits, is_among, is_in_order, is_involved, is_waited_for }
import ./tallies { Share, Tally, time_in }

// The time that one snapshot stands for. A day is far more than any does.
pub type CoveredMs = Int where 1 <= it <= 86_400_000

pub type End =
  // A session that waits for nobody.
  | head(Session)
  // Sessions that each wait, directly or not, for all of the others. They're in order of id.
  | circle(List<Session>)
  // The sessions that are waited for and that the snapshot doesn't list. They may be waiting too.
  | unlisted

pub data Blame { end: End, time: Tally }

pub fn follow(waits: Waits, covered_ms: CoveredMs) -> List<Blame> {
  claim never panics
  claim terminates
  claim result.sum(blame => blame.time.ms) == waits.ordinary_waiter_count() * covered_ms
  claim every blame in result { blame.time.ms > 0 }
  claim every blame in result {
    if blame.end is :head(head) { is_fair_head(head, waits.sessions) }
  }

  // Each circle that's reported is real and whole, and none that has an ordinary member is missed.
  claim every blame in result {
    if blame.end is :circle(members) { is_whole_circle(members, waits.sessions) }
  }

  claim every session in waits.sessions {
    if session.background != true and is_behind(session, session.id, waits.sessions) {
      is_in_a_circle(session, result)
    }
  }

  // Nobody is blamed for more time than the ordinary sessions behind them have waited.
  claim every blame in result {
    blame.time.ms <= held_up_count(blame.end, waits.sessions) * covered_ms
  }

  // Only a head or a circle's member holds any of the time.
  claim every blame in result { is_held_by_its_end(blame, waits.sessions) }

  listed = waits.sessions
  blockers = blockers_of(listed)
  grouped = groups.of(blockers)
  circle_of = circles_of(blockers, grouped)
  proof circles_are_found(listed, blockers, grouped, circle_of)

  var held = own_time(listed, covered_ms)
  spec own = held
  var brought = own_shares(held)
  settle(edit held, edit brought, blockers, grouped, circle_of)

  blames = gather(listed, held, brought, circle_of)
  prove every blame in blames {
    every node in 0..held.size {
      if is_blame_at(node, blame, listed, held, circle_of) {
        blame.time.ms <= held_up_count(blame.end, listed) * covered_ms
      }
    }
  } by {
    blame_is_within_time_behind(node, blame, listed, blockers, held, circle_of)
    own_time_behind(node, blame.end, listed, blockers, own, covered_ms)
  }

  blames
}

// A head is a session of this snapshot that isn't waiting, and that another is waiting for.
pub spec fn is_fair_head(head: Session, listed: [Session]) -> Bool {
  listed.has(head) and ends_a_chain(head.id, listed)
}

pub spec fn ends_a_chain(id: Int, listed: [Session]) -> Bool {
  is_waited_for(id, listed) and every session in listed {
    if session.id == id { session.waits_for.size == 0 }
  }
}

// So a head is also fair by the snapshot as it was uploaded, with that state, statement and names.
pub proof fn heads_are_as_uploaded(uploaded: SessionList, covered_ms: CoveredMs) {
  claim if Waits.of(uploaded) returns waits {
    every blame in follow(waits, covered_ms) {
      if blame.end is :head(head) { is_among(head, uploaded) and ends_a_chain(head.id, uploaded) }
    }
  }
}

// Each member waits for itself and all the others, and no other session does so with any of them.
pub spec fn is_whole_circle(members: [Session], listed: [Session]) -> Bool {
  members.size > 0 and is_in_order(members) and every member in members {
    listed.has(member) and every other in listed {
      members.has(other)
        == (is_behind(member, other.id, listed) and is_behind(other, member.id, listed))
    }
  }
}

pub spec fn is_in_a_circle(session: Session, blames: [Blame]) -> Bool {
  any blame in blames { blame.end is :circle(members) and members.has(session) }
}

pub spec fn is_held_by_its_end(blame: Blame, listed: [Session]) -> Bool {
  every holder in blame.time.holders {
    holder.ms > 0 and match blame.end {
      :head(head) => listed.get(holder.node) == head
      :circle(members) => listed.get(holder.node) is some(member) and members.has(member)
      :unlisted => holder.node == listed.size
    }
  }
}

pub spec fn held_up_count(end: End, listed: [Session]) -> Int {
  listed.count(session => session.background != true and is_held_up_by(end, session, listed))
}

pub spec fn is_held_up_by(end: End, session: Session, listed: [Session]) -> Bool {
  match end {
    :head(head) => is_behind(session, head.id, listed)
    :circle(members) => any member in members { is_behind(session, member.id, listed) }
    :unlisted => any last in listed {
      (last == session or is_behind(session, last.id, listed)) and waits_for_unlisted(last, listed)
    }
  }
}

pub spec fn waits_for_unlisted(waiter: Session, listed: [Session]) -> Bool {
  any id in waiter.waits_for {
    every session in listed { session.id != id }
  }
}

// Whether a session waits for that id, directly or not, by the links of these sessions alone.
pub spec fn is_behind(waiter: Session, id: Int, listed: [Session]) -> Bool {
  opaque

  any steps: Steps { is_behind_within(waiter, id, listed, steps.count) }
}

pub spec fn is_behind_within(waiter: Session, id: Int, listed: [Session], steps: Int) -> Bool {
  decreases max(steps, 0)

  if waiter.waits_for.has(id) { return true }
  steps > 0 and any next in listed {
    waiter.waits_for.has(next.id) and is_behind_within(next, id, listed, steps - 1)
  }
}

// For each node, the nodes that it waits for.
fn blockers_of(listed: [Session]) -> List<List<Int>> {
  proved require is_in_order(listed)
  claim are_links_of(listed, result)

  var blockers = listed.map(session => session.waits_for.map(id => node_of(id, listed)))
  blockers.push([])
  blockers
}

fn node_of(id: Int, listed: [Session]) -> Int {
  proved require is_in_order(listed)
  claim 0 <= result <= listed.size
  claim every node, session in listed { (result == node) == (session.id == id) }

  at = listed.partition_point(session => session.id < id)
  if at < listed.size and listed[at].id == id { at } else { listed.size }
}

// For each node that's in a circle, the number of its group.
fn circles_of(blockers: [List<Int>], grouped: Groups) -> List<Int?> {
  proved require grouped.fit(blockers)
  claim numbers_circles(result, blockers, grouped)

  List.filled_by(blockers.size, node => {
    number = grouped.number_of[node]
    if blockers[node].any(blocker => grouped.number_of[blocker] == number) { number } else { none }
  })
}

// The time that each node holds before any is passed on.
fn own_time(listed: [Session], covered_ms: CoveredMs) -> List<Int> {
  claim result.sum() == listed.count(session => session.is_ordinary_waiter()) * covered_ms
  claim every ms in result { ms >= 0 }
  claim is_own_time(result, listed, covered_ms)

  var held = listed.map(session => if session.is_ordinary_waiter() { Int(covered_ms) } else { 0 })
  held.push(0)
  held
}

fn own_shares(held: [Int]) -> List<List<Share>> {
  proved require every ms in held { ms >= 0 }
  claim never panics
  claim accounts_for(result, held)

  var brought = List<List<Share>>()
  for node, ms in held {
    brought.push(if ms > 0 { [Share { node, ms }] } else { [] })
  }

  brought
}

// Passes time on until it's all where it stops. `brought` says who brought each node what it holds.
fn settle(
  edit held: [Int],
  edit brought: [List<Share>],
  blockers: [List<Int>],
  grouped: Groups,
  circle_of: [Int?],
) {
  proved require numbers_circles(circle_of, blockers, grouped), held.size == blockers.size
  proved require held.sum() <= Int.max_value(), every ms in held { ms >= 0 }
  proved require accounts_for(brought, held)
  claim never panics
  claim accounts_for(brought, held)
  claim held.sum() == (old held).sum() and every ms in held { ms >= 0 }
  claim every node in 0..held.size {
    if passes_on(node, blockers, circle_of) {
      held[node] == 0
    } else {
      held[node] >= (old held)[node]
    }
  }

  claim every node in 0..held.size {
    if held[node] > (old held)[node] {
      any targets in blockers { targets.has(node) }
    }
  }

  // Time only moves along waits, so what's at a node or behind it never grows.
  claim every goal in 0..held.size {
    time_behind(goal, held, blockers) <= time_behind(goal, old held, blockers)
  }

  // In this order, a session comes after all that wait for it, unless they're in a circle.
  for at, node in reverse grouped.order {
    invariant every i in at..grouped.order.size {
      if passes_on(grouped.order[i], blockers, circle_of) { held[grouped.order[i]] == 0 }
    }

    if not blockers[node].is_empty() and circle_of[node] is none {
      // Its blockers are in earlier groups, so none of them has had its turn.
      prove every blocker in blockers[node] { grouped.number_of[blocker] < grouped.number_of[node] }
      spec before = held
      pass_on(edit held, edit brought, node, blockers[node])
      prove every goal in 0..held.size {
        time_behind(goal, held, blockers) <= time_behind(goal, before, blockers)
      } by {
        passing_adds_no_time_behind(goal, node, before, held, blockers)
      }
    }
  }
}

// Moves all that a node holds to its blockers. The first of them get the odd milliseconds.
fn pass_on(edit held: [Int], edit brought: [List<Share>], node: Size, blockers: [Int]) {
  proved require not blockers.is_empty(), every ms in held { ms >= 0 }
  proved require node < held.size, every blocker in blockers { 0 <= blocker < held.size }
  proved require not blockers.has(node), held.sum() <= Int.max_value()
  proved require accounts_for(brought, held)
  claim never panics
  claim accounts_for(brought, held)
  claim held.sum() == (old held).sum() and held[node] == 0
  claim every ms in held { ms >= 0 }
  claim every i in 0..held.size {
    if held[i] > (old held)[i] { blockers.has(i) }
  }

  total = replace(edit held[node], 0)
  brought[node] = []
  (share, odd) = (total / blockers.size, total % blockers.size)
  for at, blocker in blockers {
    invariant held.sum() == (old held).sum() - total + at * share + min(at, odd)
    invariant held[node] == 0 and every ms in held { ms >= 0 }

    ms = if at < odd { share + 1 } else { share }
    held[blocker] += ms
    if ms > 0 { brought[blocker].push(Share { node, ms }) }
  }
}

// Says where the time is, once it has all been passed on.
fn gather(
  listed: [Session],
  held: [Int],
  brought: [List<Share>],
  circle_of: [Int?],
) -> List<Blame> {
  proved require is_settled(listed, held, brought, circle_of)
  claim never panics
  claim result.sum(blame => blame.time.ms) == held.sum()
  claim every blame in result { is_gathered(blame, listed, held, circle_of) }
  claim every node, session in listed {
    if circle_of[node] is not none and held[node] > 0 { is_in_a_circle(session, result) }
  }

  outside_circles(listed, held, brought, circle_of) + in_circles(listed, held, brought, circle_of)
}

// The blame of each head, and of the unlisted sessions.
fn outside_circles(
  listed: [Session],
  held: [Int],
  brought: [List<Share>],
  circle_of: [Int?],
) -> List<Blame> {
  proved require is_settled(listed, held, brought, circle_of)
  claim never panics
  claim result.sum(blame => blame.time.ms)
    == held.sum() - time_in_circles(held.size, held, circle_of)
  claim every blame in result { is_gathered(blame, listed, held, circle_of) }

  var blames = List<Blame>()
  for node, ms in held {
    invariant blames.sum(blame => blame.time.ms)
      == held[..node].sum() - time_in_circles(node, held, circle_of)

    if ms == 0 or circle_of[node] is not none { continue }
    end: End = if node < listed.size { :head(listed[node]) } else { :unlisted }
    blames.push(Blame { end, time: Tally.of(Share { node, ms }, brought[node]) })
  }

  blames
}

// The blame of each circle that holds any time. One of background sessions may hold none.
fn in_circles(
  listed: [Session],
  held: [Int],
  brought: [List<Share>],
  circle_of: [Int?],
) -> List<Blame> {
  proved require is_settled(listed, held, brought, circle_of)
  claim never panics
  claim result.sum(blame => blame.time.ms) == time_in_circles(held.size, held, circle_of)
  claim every blame in result { is_gathered(blame, listed, held, circle_of) }
  claim every node, session in listed {
    if circle_of[node] is not none and held[node] > 0 { is_in_a_circle(session, result) }
  }

  circles = members_by_circle(held, circle_of)
  var blames = List<Blame>()
  for at, members in circles {
    invariant blames.sum(blame => blame.time.ms) == circles[..at].sum(each => time_in(each))
    invariant every blame in blames { is_gathered(blame, listed, held, circle_of) }
    invariant every earlier in circles[..at] {
      every member in earlier {
        if member.ms > 0 { is_in_a_circle(listed[member.node], blames) }
      }
    }

    if members.any(member => member.ms > 0) {
      proof circle_is_within_all_time(members, held, circle_of)
      blame = circle_blame(members, listed, brought)
      proof circle_is_gathered(blame, members, listed, held, circle_of)
      blames.push(blame)
    }
  }

  blames
}

// Each circle's members, with the time that each holds. The circles are in order of lowest id.
fn members_by_circle(held: [Int], circle_of: [Int?]) -> List<List<Share>> {
  proved require circle_of.size == held.size
  claim never panics
  claim result.sum(members => time_in(members)) == time_in_circles(held.size, held, circle_of)
  claim every members in result { is_circle(members, held, circle_of) }
  claim every node, ms in held {
    if circle_of[node] is not none {
      any members in result { members.has(Share { node, ms }) }
    }
  }

  var circles = Map<Int, List<Share>>()
  for node, ms in held {
    invariant circles.values().sum(members => time_in(members))
      == time_in_circles(node, held, circle_of)
    invariant every number, members in circles {
      are_members_before(node, members, number, held, circle_of)
    }

    invariant every i in 0..node {
      if circle_of[i] is some(number) { circles.has(number) }
    }

    invariant every number: Int {
      time_in(circles.get(number) else []) == circle_time_before(node, number, held, circle_of)
    }

    if circle_of[node] is some(number) {
      circles.get_or_insert(number, []).push(Share { node, ms })
    }
  }

  circles.values()
}

fn circle_blame(members: [Share], listed: [Session], brought: [List<Share>]) -> Blame {
  proved require every member in members {
    0 <= member.node < min(listed.size, brought.size)
      and member.ms >= 0
      and time_in(brought[member.node]) == member.ms
  }

  proved require time_in(members) <= Int.max_value()
  claim never panics
  claim result.end is :circle(sessions) and are_sessions_of(members, sessions, listed)
  claim result.time.ms == time_in(members)
  claim every holder in result.time.holders { holder.ms > 0 and members.has(holder) }

  var time = Tally.empty()
  for at, member in members {
    invariant time.ms == time_in(members[..at])
    invariant every holder in time.holders { holder.ms > 0 and members.has(holder) }

    if member.ms > 0 { time.add(Tally.of(member, brought[member.node])) }
  }

  Blame { end: :circle(members.map(member => listed[member.node])), time }
}
