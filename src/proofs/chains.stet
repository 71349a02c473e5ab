// What the steps of following a snapshot's waits tell each other, and the lemmas that tie its nodes
// to its sessions.
part of chains

spec fn are_links_of(listed: [Session], links: [List<Int>]) -> Bool {
  links.size == listed.size + 1
    and is_graph(links)
    and links[listed.size].size == 0
    and (every node, session in listed { links[node].size == session.waits_for.size })
    and (every node, session in listed {
      links[node].has(listed.size) == waits_for_unlisted(session, listed)
    })
    and every a in 0..listed.size {
      every b in 0..listed.size { links[a].has(b) == listed[a].waits_for.has(listed[b].id) }
    }
}

spec fn numbers_circles(circle_of: [Int?], links: [List<Int>], grouped: Groups) -> Bool {
  grouped.fit(links) and circle_of.size == links.size and every node, circle in circle_of {
    number = grouped.number_of[node]
    if any next in links[node] { grouped.number_of[next] == number } {
      circle == number
    } else {
      circle is none
    }
  }
}

spec fn passes_on(node: Int, links: [List<Int>], circle_of: [Int?]) -> Bool {
  require 0 <= node < links.size, circle_of.size == links.size

  links[node].size > 0 and circle_of[node] is none
}

// Two sessions have the same number exactly when each is behind the other.
spec fn are_circles_of(listed: [Session], circle_of: [Int?]) -> Bool {
  circle_of.size == listed.size + 1
    and circle_of[listed.size] is none
    and every a in 0..listed.size {
      every b in 0..listed.size {
        (circle_of[a] is not none and circle_of[a] == circle_of[b])
          == (is_behind(listed[a], listed[b].id, listed)
            and is_behind(listed[b], listed[a].id, listed))
      }
    }
}

// ## Gathering the time

spec fn is_final_holder(head: Session, listed: [Session], held: [Int]) -> Bool {
  head.waits_for.size == 0
    and any i in 0..min(listed.size, held.size) { listed[i] == head and held[i] > 0 }
}

// All of the time has been passed on, and none is left partway along a chain.
spec fn is_settled(
  listed: [Session],
  held: [Int],
  brought: [List<Share>],
  circle_of: [Int?],
) -> Bool {
  held.size == listed.size + 1
    and (every ms in held { ms >= 0 })
    and held.sum() <= Int.max_value()
    and accounts_for(brought, held)
    and is_in_order(listed)
    and are_circles_of(listed, circle_of)
    and every node, session in listed {
      if circle_of[node] is none {
        held[node] == 0 or session.waits_for.size == 0
      } else {
        session.waits_for.size > 0
      }
    }
}

// The blame names a real head, a whole circle or the unlisted sessions, and has just what they
// hold.
spec fn is_gathered(blame: Blame, listed: [Session], held: [Int], circle_of: [Int?]) -> Bool {
  blame.time.ms > 0
    and is_held_by_its_end(blame, listed)
    and (any node in 0..held.size { is_blame_at(node, blame, listed, held, circle_of) })
    and match blame.end {
      :head(head) => is_final_holder(head, listed, held)
      :circle(members) => is_whole_circle(members, listed)
      :unlisted => true
    }
}

// The time that's held in circles by the nodes before `end`.
spec fn time_in_circles(end: Int, held: [Int], circle_of: [Int?]) -> Int {
  require end <= held.size, end <= circle_of.size

  range_list(0, end).sum(i => if circle_of[i] is none { 0 } else { held[i] })
}

// Whether these are the nodes before `end` that are in the circle with that number, in order.
spec fn are_members_before(
  end: Int,
  members: [Share],
  number: Int,
  held: [Int],
  circle_of: [Int?],
) -> Bool {
  end <= held.size
    and end <= circle_of.size
    and members.size > 0
    and (every j in 0..members.size {
      every i in 0..j { members[i].node < members[j].node }
    })
    and (every member in members {
      0 <= member.node < end
        and member.ms == held[member.node]
        and circle_of[member.node] is some(own)
        and own == number
    })
    and every i in 0..end {
      if circle_of[i] is some(own) and own == number {
        any member in members { member.node == i }
      }
    }
}

spec fn is_circle(members: [Share], held: [Int], circle_of: [Int?]) -> Bool {
  members.first() is some(first)
    and circle_of.get(first.node) is some(some(number))
    and are_members_before(held.size, members, number, held, circle_of)
    and time_in(members) == circle_time_before(held.size, number, held, circle_of)
}

spec fn are_sessions_of(members: [Share], sessions: [Session], listed: [Session]) -> Bool {
  sessions.size == members.size
    and every i, member in members { listed.get(member.node) == sessions[i] }
}

proof fn circle_is_within_all_time(members: [Share], held: [Int], circle_of: [Int?]) {
  require is_circle(members, held, circle_of), every ms in held { ms >= 0 }
  claim time_in(members) <= held.sum()
}

proof fn circle_is_gathered(
  blame: Blame,
  members: [Share],
  listed: [Session],
  held: [Int],
  circle_of: [Int?],
) {
  require held.size == listed.size + 1, is_in_order(listed), are_circles_of(listed, circle_of)
  require is_circle(members, held, circle_of), blame.time.ms == time_in(members), blame.time.ms > 0
  require blame.end is :circle(sessions) and are_sessions_of(members, sessions, listed)
  require every holder in blame.time.holders { holder.ms > 0 and members.has(holder) }
  claim is_gathered(blame, listed, held, circle_of)

  prove is_blame_at(members[0].node, blame, listed, held, circle_of)
}

// ## Being behind a session is reaching its node

proof fn behind_is_reaching(listed: [Session], links: [List<Int>], a: Int, b: Int) {
  require are_links_of(listed, links), 0 <= a < listed.size, 0 <= b < listed.size
  claim is_behind(listed[a], listed[b].id, listed)
    == any next in links[a] { reaches(links, next, b) }
  claim (a == b or is_behind(listed[a], listed[b].id, listed)) == reaches(links, a, b)

  groups.reaches_by_first_link(links, a, b)
  prove every steps: Steps {
    if is_behind_within(listed[a], listed[b].id, listed, steps.count) {
      any next in links[a] { reaches(links, next, b) }
    }
  } by {
    behind_reaches(listed, links, a, b, steps.count)
  }

  prove every next in links[a] {
    every steps: Steps {
      if reaches_within(links, next, b, steps.count) { is_behind(listed[a], listed[b].id, listed) }
    }
  } by {
    reaching_is_behind(listed, links, a, next, b, steps.count)
  }
}

proof fn behind_reaches(listed: [Session], links: [List<Int>], a: Int, b: Int, steps: Int) {
  require are_links_of(listed, links), 0 <= a < listed.size, 0 <= b < listed.size
  require is_behind_within(listed[a], listed[b].id, listed, steps)
  claim any next in links[a] { reaches(links, next, b) }
  decreases max(steps, 0)

  if listed[a].waits_for.has(listed[b].id) {
    // The link leads straight to b.
    groups.reaches_itself(links, b)
  } else if listed.find_where(
    next => listed[a].waits_for.has(next.id)
      and is_behind_within(next, listed[b].id, listed, steps - 1)
  ) is some(next) {
    behind_reaches(listed, links, next, b, steps - 1)
    groups.reaches_by_first_link(links, next, b)
  }
}

proof fn reaching_is_behind(
  listed: [Session],
  links: [List<Int>],
  a: Int,
  next: Int,
  b: Int,
  steps: Int,
) {
  require are_links_of(listed, links), 0 <= a < listed.size, 0 <= b < listed.size
  require links[a].has(next), reaches_within(links, next, b, steps)
  claim is_behind_within(listed[a], listed[b].id, listed, steps)
  decreases max(steps, 0)

  if next != b
      and links[next].first_where(after => reaches_within(links, after, b, steps - 1))
        is some(after) {
    reaching_is_behind(listed, links, next, after, b, steps - 1)
  }
}

// ## Circles

proof fn circles_are_found(
  listed: [Session],
  links: [List<Int>],
  grouped: Groups,
  circle_of: [Int?],
) {
  require are_links_of(listed, links), numbers_circles(circle_of, links, grouped)
  claim are_circles_of(listed, circle_of)

  prove every a in 0..listed.size {
    every b in 0..listed.size {
      (circle_of[a] is not none and circle_of[a] == circle_of[b])
        == (is_behind(listed[a], listed[b].id, listed)
          and is_behind(listed[b], listed[a].id, listed))
    }
  } by {
    behind_is_reaching(listed, links, a, b)
    behind_is_reaching(listed, links, b, a)
    groups.reaches_no_later_group(links, grouped)
  }
}

// ## Where a share comes from

spec fn is_own_time(held: [Int], listed: [Session], covered_ms: Int) -> Bool {
  held.size == listed.size + 1 and held[listed.size] == 0 and every node, session in listed {
    held[node]
      == if session.waits_for.size > 0 and session.background != true { covered_ms } else { 0 }
  }
}

// Someone brought each node all of the time that it holds.
spec fn accounts_for(brought: [List<Share>], held: [Int]) -> Bool {
  brought.size == held.size and every node in 0..held.size { time_in(brought[node]) == held[node] }
}

// The time that's held by a node and by all that reach it.
spec fn time_behind(goal: Int, held: [Int], links: [List<Int>]) -> Int {
  range_list(0, held.size).sum(node => if reaches(links, node, goal) { held[node] } else { 0 })
}

spec fn circle_time_before(end: Int, number: Int, held: [Int], circle_of: [Int?]) -> Int {
  require end <= held.size, end <= circle_of.size

  range_list(0, end).sum(i => if circle_of[i] is some(own) and own == number { held[i] } else { 0 })
}

// Whether the blame names this node, and has the time that's held by it or by its circle.
spec fn is_blame_at(
  node: Int,
  blame: Blame,
  listed: [Session],
  held: [Int],
  circle_of: [Int?],
) -> Bool {
  held.size == listed.size + 1
    and circle_of.size == held.size
    and names(blame.end, node, listed)
    and if blame.end is :circle(_) {
      circle_of[node] is some(number)
        and blame.time.ms == circle_time_before(held.size, number, held, circle_of)
    } else {
      blame.time.ms == held[node]
    }
}

spec fn names(end: End, node: Int, listed: [Session]) -> Bool {
  match end {
    :head(head) => listed.get(node) == head and head.waits_for.size == 0
    :circle(members) => listed.get(node) is some(member)
      and members.has(member)
      and is_behind(member, member.id, listed)
    :unlisted => node == listed.size
  }
}

proof fn passing_adds_no_time_behind(
  goal: Int,
  node: Int,
  before: [Int],
  after: [Int],
  links: [List<Int>],
) {
  require 0 <= node < links.size, before.size == links.size, after.size == links.size
  require after.sum() == before.sum()
  require every i in 0..links.size { i == node or after[i] >= before[i] }
  require every i in 0..links.size { links[node].has(i) or after[i] <= before[i] }
  claim time_behind(goal, after, links) <= time_behind(goal, before, links)

  groups.reaches_by_first_link(links, node, goal)
  nodes = range_list(0, links.size)
  if reaches(links, node, goal) {
    // The total is the same, and the other nodes have lost none of it.
    others_before = nodes.sum(i => if reaches(links, i, goal) { 0 } else { before[i] })
    others_after = nodes.sum(i => if reaches(links, i, goal) { 0 } else { after[i] })
    prove others_before <= others_after
    prove time_behind(goal, before, links) + others_before == before.sum()
    prove time_behind(goal, after, links) + others_after == after.sum()
  }
}

proof fn blame_is_within_time_behind(
  node: Int,
  blame: Blame,
  listed: [Session],
  links: [List<Int>],
  held: [Int],
  circle_of: [Int?],
) {
  require are_links_of(listed, links), are_circles_of(listed, circle_of)
  require is_blame_at(node, blame, listed, held, circle_of), every ms in held { ms >= 0 }
  claim blame.time.ms <= time_behind(node, held, links)

  groups.reaches_itself(links, node)
  if blame.end is :circle(_) {
    prove every i in 0..listed.size {
      if circle_of[i] == circle_of[node] { reaches(links, i, node) }
    } by {
      behind_is_reaching(listed, links, i, node)
    }
  }
}

proof fn own_time_behind(
  node: Int,
  end: End,
  listed: [Session],
  links: [List<Int>],
  own: [Int],
  covered_ms: Int,
) {
  require are_links_of(listed, links), names(end, node, listed)
  require is_own_time(own, listed, covered_ms), covered_ms > 0
  claim time_behind(node, own, links) <= held_up_count(end, listed) * covered_ms

  prove every i in 0..listed.size {
    if own[i] > 0 and reaches(links, i, node) { is_held_up_by(end, listed[i], listed) }
  } by {
    reaching_is_being_held_up(node, end, listed, links, i)
  }

  prove time_behind(node, own, links)
    <= listed.sum(session => if session.background != true and is_held_up_by(end, session, listed) {
      covered_ms
    } else {
      0
    })
}

proof fn reaching_is_being_held_up(
  node: Int,
  end: End,
  listed: [Session],
  links: [List<Int>],
  waiter: Int,
) {
  require are_links_of(listed, links), names(end, node, listed)
  require 0 <= waiter < listed.size, listed[waiter].waits_for.size > 0, reaches(links, waiter, node)
  claim is_held_up_by(end, listed[waiter], listed)

  if node < listed.size {
    behind_is_reaching(listed, links, waiter, node)
  } else {
    prove every steps: Steps {
      if reaches_within(links, waiter, node, steps.count) {
        any last in 0..links.size { reaches(links, waiter, last) and links[last].has(node) }
      }
    } by {
      groups.steps_have_a_last_link(links, waiter, node, steps.count)
    }

    prove every last in 0..listed.size {
      if reaches(links, waiter, last) {
        last == waiter or is_behind(listed[waiter], listed[last].id, listed)
      }
    } by {
      behind_is_reaching(listed, links, waiter, last)
    }
  }
}
