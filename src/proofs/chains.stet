// What the steps of following a snapshot's waits tell each other, and the lemmas that tie its nodes
// to its sessions.
part of chains

spec fn are_links_of(listed: [Session], links: [List<Int>]) -> Bool {
  links.size == listed.size + 1
    and is_graph(links)
    and links[listed.size].size == 0
    and (every node, session in listed { links[node].size == session.waits_for.size })
    and (every node, session in listed {
      links[node].has(listed.size) == waits_for_unlisted(session, listed)
    })
    and every a in 0..listed.size {
      every b in 0..listed.size { links[a].has(b) == listed[a].waits_for.has(listed[b].id) }
    }
}

spec fn numbers_circles(circle_of: [Int?], links: [List<Int>], grouped: Groups) -> Bool {
  grouped.fit(links) and circle_of.size == links.size and every node, circle in circle_of {
    number = grouped.number_of[node]
    if any next in links[node] { grouped.number_of[next] == number } {
      circle == number
    } else {
      circle is none
    }
  }
}

spec fn passes_on(node: Int, links: [List<Int>], circle_of: [Int?]) -> Bool {
  require 0 <= node < links.size, circle_of.size == links.size

  links[node].size > 0 and circle_of[node] is none
}

// Two sessions have the same number exactly when each is behind the other.
spec fn are_circles_of(listed: [Session], circle_of: [Int?]) -> Bool {
  circle_of.size == listed.size + 1
    and circle_of[listed.size] is none
    and every a in 0..listed.size {
      every b in 0..listed.size {
        (circle_of[a] is not none and circle_of[a] == circle_of[b])
          == (is_behind(listed[a], listed[b].id, listed)
            and is_behind(listed[b], listed[a].id, listed))
      }
    }
}

// Whether these are the sessions before `end` that are in the circle with that number.
spec fn are_members_before(
  end: Int,
  members: [Session],
  number: Int,
  listed: [Session],
  circle_of: [Int?],
) -> Bool {
  end <= listed.size
    and end <= circle_of.size
    and members.size > 0
    and is_in_order(members)
    and (every member in members {
      any i in 0..end {
        listed[i] == member and circle_of[i] is some(own) and own == number
      }
    })
    and every i in 0..end {
      if circle_of[i] is some(own) and own == number { members.has(listed[i]) }
    }
}

spec fn is_final_holder(head: Session, listed: [Session], held: [Int]) -> Bool {
  head.waits_for.size == 0
    and any i in 0..min(listed.size, held.size) { listed[i] == head and held[i] > 0 }
}

// ## Being behind a session is reaching its node

proof fn behind_is_reaching(listed: [Session], links: [List<Int>], a: Int, b: Int) {
  require are_links_of(listed, links), 0 <= a < listed.size, 0 <= b < listed.size
  claim is_behind(listed[a], listed[b].id, listed)
    == any next in links[a] { reaches(links, next, b) }
  claim (a == b or is_behind(listed[a], listed[b].id, listed)) == reaches(links, a, b)

  groups.reaches_by_first_link(links, a, b)
  prove every steps: Steps {
    if is_behind_within(listed[a], listed[b].id, listed, steps.count) {
      any next in links[a] { reaches(links, next, b) }
    }
  } by {
    behind_reaches(listed, links, a, b, steps.count)
  }

  prove every next in links[a] {
    every steps: Steps {
      if reaches_within(links, next, b, steps.count) { is_behind(listed[a], listed[b].id, listed) }
    }
  } by {
    reaching_is_behind(listed, links, a, next, b, steps.count)
  }
}

proof fn behind_reaches(listed: [Session], links: [List<Int>], a: Int, b: Int, steps: Int) {
  require are_links_of(listed, links), 0 <= a < listed.size, 0 <= b < listed.size
  require is_behind_within(listed[a], listed[b].id, listed, steps)
  claim any next in links[a] { reaches(links, next, b) }
  decreases max(steps, 0)

  if listed[a].waits_for.has(listed[b].id) {
    // The link leads straight to b.
    groups.reaches_itself(links, b)
  } else if listed.find_where(
    next => listed[a].waits_for.has(next.id)
      and is_behind_within(next, listed[b].id, listed, steps - 1)
  ) is some(next) {
    behind_reaches(listed, links, next, b, steps - 1)
    groups.reaches_by_first_link(links, next, b)
  }
}

proof fn reaching_is_behind(
  listed: [Session],
  links: [List<Int>],
  a: Int,
  next: Int,
  b: Int,
  steps: Int,
) {
  require are_links_of(listed, links), 0 <= a < listed.size, 0 <= b < listed.size
  require links[a].has(next), reaches_within(links, next, b, steps)
  claim is_behind_within(listed[a], listed[b].id, listed, steps)
  decreases max(steps, 0)

  if next != b
      and links[next].first_where(after => reaches_within(links, after, b, steps - 1))
        is some(after) {
    reaching_is_behind(listed, links, next, after, b, steps - 1)
  }
}

// ## Circles

proof fn circles_are_found(
  listed: [Session],
  links: [List<Int>],
  grouped: Groups,
  circle_of: [Int?],
) {
  require are_links_of(listed, links), numbers_circles(circle_of, links, grouped)
  claim are_circles_of(listed, circle_of)

  prove every a in 0..listed.size {
    every b in 0..listed.size {
      (circle_of[a] is not none and circle_of[a] == circle_of[b])
        == (is_behind(listed[a], listed[b].id, listed)
          and is_behind(listed[b], listed[a].id, listed))
    }
  } by {
    behind_is_reaching(listed, links, a, b)
    behind_is_reaching(listed, links, b, a)
    groups.reaches_no_later_group(links, grouped)
  }
}

// ## Where a share comes from

spec fn is_own_time(held: [Int], listed: [Session], covered_ms: Int) -> Bool {
  held.size == listed.size + 1 and held[listed.size] == 0 and every node, session in listed {
    held[node]
      == if session.waits_for.size > 0 and session.background != true { covered_ms } else { 0 }
  }
}

// Someone brought each node all of the time that it holds.
spec fn accounts_for(brought: [List<Share>], held: [Int]) -> Bool {
  brought.size == held.size and every node in 0..held.size { time_in(brought[node]) == held[node] }
}

// The time that's held by a node and by all that reach it.
spec fn time_behind(goal: Int, held: [Int], links: [List<Int>]) -> Int {
  range_list(0, held.size).sum(node => if reaches(links, node, goal) { held[node] } else { 0 })
}

spec fn circle_time_before(end: Int, number: Int, held: [Int], circle_of: [Int?]) -> Int {
  require end <= held.size, end <= circle_of.size

  range_list(0, end).sum(i => if circle_of[i] is some(own) and own == number { held[i] } else { 0 })
}

// Whether the blame names this node, and has the time that's held by it or by its circle.
spec fn is_blame_at(
  node: Int,
  blame: Blame,
  listed: [Session],
  held: [Int],
  circle_of: [Int?],
) -> Bool {
  held.size == listed.size + 1
    and circle_of.size == held.size
    and names(blame.end, node, listed)
    and if blame.end is :circle(_) {
      circle_of[node] is some(number)
        and blame.ms == circle_time_before(held.size, number, held, circle_of)
    } else {
      blame.ms == held[node]
    }
}

spec fn names(end: End, node: Int, listed: [Session]) -> Bool {
  match end {
    :head(head) => listed.get(node) == head and head.waits_for.size == 0
    :circle(members) => listed.get(node) is some(member)
      and members.has(member)
      and is_behind(member, member.id, listed)
    :unlisted => node == listed.size
  }
}

proof fn passing_adds_no_time_behind(
  goal: Int,
  node: Int,
  before: [Int],
  after: [Int],
  links: [List<Int>],
) {
  require 0 <= node < links.size, before.size == links.size, after.size == links.size
  require after.sum() == before.sum()
  require every i in 0..links.size { i == node or after[i] >= before[i] }
  require every i in 0..links.size { links[node].has(i) or after[i] <= before[i] }
  claim time_behind(goal, after, links) <= time_behind(goal, before, links)

  groups.reaches_by_first_link(links, node, goal)
  nodes = range_list(0, links.size)
  if reaches(links, node, goal) {
    // The total is the same, and the other nodes have lost none of it.
    others_before = nodes.sum(i => if reaches(links, i, goal) { 0 } else { before[i] })
    others_after = nodes.sum(i => if reaches(links, i, goal) { 0 } else { after[i] })
    prove others_before <= others_after
    prove time_behind(goal, before, links) + others_before == before.sum()
    prove time_behind(goal, after, links) + others_after == after.sum()
  }
}

proof fn blame_is_within_time_behind(
  node: Int,
  blame: Blame,
  listed: [Session],
  links: [List<Int>],
  held: [Int],
  circle_of: [Int?],
) {
  require are_links_of(listed, links), are_circles_of(listed, circle_of)
  require is_blame_at(node, blame, listed, held, circle_of), every ms in held { ms >= 0 }
  claim blame.ms <= time_behind(node, held, links)

  groups.reaches_itself(links, node)
  if blame.end is :circle(_) {
    prove every i in 0..listed.size {
      if circle_of[i] == circle_of[node] { reaches(links, i, node) }
    } by {
      behind_is_reaching(listed, links, i, node)
    }
  }
}

proof fn own_time_behind(
  node: Int,
  end: End,
  listed: [Session],
  links: [List<Int>],
  own: [Int],
  covered_ms: Int,
) {
  require are_links_of(listed, links), names(end, node, listed)
  require is_own_time(own, listed, covered_ms), covered_ms > 0
  claim time_behind(node, own, links) <= held_up_count(end, listed) * covered_ms

  prove every i in 0..listed.size {
    if own[i] > 0 and reaches(links, i, node) { is_held_up_by(end, listed[i], listed) }
  } by {
    reaching_is_being_held_up(node, end, listed, links, i)
  }

  prove time_behind(node, own, links)
    <= listed.sum(session => if session.background != true and is_held_up_by(end, session, listed) {
      covered_ms
    } else {
      0
    })
}

proof fn reaching_is_being_held_up(
  node: Int,
  end: End,
  listed: [Session],
  links: [List<Int>],
  waiter: Int,
) {
  require are_links_of(listed, links), names(end, node, listed)
  require 0 <= waiter < listed.size, listed[waiter].waits_for.size > 0, reaches(links, waiter, node)
  claim is_held_up_by(end, listed[waiter], listed)

  if node < listed.size {
    behind_is_reaching(listed, links, waiter, node)
  } else {
    prove every steps: Steps {
      if reaches_within(links, waiter, node, steps.count) {
        any last in 0..links.size { reaches(links, waiter, last) and links[last].has(node) }
      }
    } by {
      groups.steps_have_a_last_link(links, waiter, node, steps.count)
    }

    prove every last in 0..listed.size {
      if reaches(links, waiter, last) {
        last == waiter or is_behind(listed[waiter], listed[last].id, listed)
      }
    } by {
      behind_is_reaching(listed, links, waiter, last)
    }
  }
}
