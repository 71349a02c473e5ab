// What the steps of following a snapshot's waits tell each other, and the lemmas that tie its nodes
// to its sessions.
part of chains

spec fn are_links_of(listed: [Session], links: [List<Int>]) -> Bool {
  links.size == listed.size + 1
    and is_graph(links)
    and links[listed.size].size == 0
    and (every node, session in listed { links[node].size == session.waits_for.size })
    and every a in 0..listed.size {
      every b in 0..listed.size { links[a].has(b) == listed[a].waits_for.has(listed[b].id) }
    }
}

spec fn numbers_circles(circle_of: [Int?], links: [List<Int>], grouped: Groups) -> Bool {
  grouped.fit(links) and circle_of.size == links.size and every node, circle in circle_of {
    number = grouped.number_of[node]
    if any next in links[node] { grouped.number_of[next] == number } {
      circle == number
    } else {
      circle is none
    }
  }
}

spec fn passes_on(node: Int, links: [List<Int>], circle_of: [Int?]) -> Bool {
  require 0 <= node < links.size, circle_of.size == links.size

  links[node].size > 0 and circle_of[node] is none
}

// Two sessions have the same number exactly when each is behind the other.
spec fn are_circles_of(listed: [Session], circle_of: [Int?]) -> Bool {
  circle_of.size == listed.size + 1 and every a in 0..listed.size {
    every b in 0..listed.size {
      (circle_of[a] is not none and circle_of[a] == circle_of[b])
        == (is_behind(listed[a], listed[b].id, listed)
          and is_behind(listed[b], listed[a].id, listed))
    }
  }
}

// Whether these are the sessions before `end` that are in the circle with that number.
spec fn are_members_before(
  end: Int,
  members: [Session],
  number: Int,
  listed: [Session],
  circle_of: [Int?],
) -> Bool {
  end <= listed.size
    and end <= circle_of.size
    and members.size > 0
    and is_in_order(members)
    and (every member in members {
      any i in 0..end {
        listed[i] == member and circle_of[i] is some(own) and own == number
      }
    })
    and every i in 0..end {
      if circle_of[i] is some(own) and own == number { members.has(listed[i]) }
    }
}

spec fn is_final_holder(head: Session, listed: [Session], held: [Int]) -> Bool {
  head.waits_for.size == 0
    and any i in 0..min(listed.size, held.size) { listed[i] == head and held[i] > 0 }
}

// ## Being behind a session is reaching its node

proof fn behind_is_reaching(listed: [Session], links: [List<Int>], a: Int, b: Int) {
  require are_links_of(listed, links), 0 <= a < listed.size, 0 <= b < listed.size
  claim is_behind(listed[a], listed[b].id, listed)
    == any next in links[a] { reaches(links, next, b) }
  claim (a == b or is_behind(listed[a], listed[b].id, listed)) == reaches(links, a, b)

  groups.reaches_by_first_link(links, a, b)
  prove every steps: Steps {
    if is_behind_within(listed[a], listed[b].id, listed, steps.count) {
      any next in links[a] { reaches(links, next, b) }
    }
  } by {
    behind_reaches(listed, links, a, b, steps.count)
  }

  prove every next in links[a] {
    every steps: Steps {
      if reaches_within(links, next, b, steps.count) { is_behind(listed[a], listed[b].id, listed) }
    }
  } by {
    reaching_is_behind(listed, links, a, next, b, steps.count)
  }
}

proof fn behind_reaches(listed: [Session], links: [List<Int>], a: Int, b: Int, steps: Int) {
  require are_links_of(listed, links), 0 <= a < listed.size, 0 <= b < listed.size
  require is_behind_within(listed[a], listed[b].id, listed, steps)
  claim any next in links[a] { reaches(links, next, b) }
  decreases max(steps, 0)

  if listed[a].waits_for.has(listed[b].id) {
    groups.reaches_itself(links, b)
  } else if listed.find_where(
    next => listed[a].waits_for.has(next.id)
      and is_behind_within(next, listed[b].id, listed, steps - 1)
  ) is some(next) {
    behind_reaches(listed, links, next, b, steps - 1)
    groups.reaches_by_first_link(links, next, b)
  }
}

proof fn reaching_is_behind(
  listed: [Session],
  links: [List<Int>],
  a: Int,
  next: Int,
  b: Int,
  steps: Int,
) {
  require are_links_of(listed, links), 0 <= a < listed.size, 0 <= b < listed.size
  require links[a].has(next), reaches_within(links, next, b, steps)
  claim is_behind_within(listed[a], listed[b].id, listed, steps)
  decreases max(steps, 0)

  if next != b
      and links[next].first_where(after => reaches_within(links, after, b, steps - 1))
        is some(after) {
    reaching_is_behind(listed, links, next, after, b, steps - 1)
  }
}

// ## Circles

proof fn circles_are_found(
  listed: [Session],
  links: [List<Int>],
  grouped: Groups,
  circle_of: [Int?],
) {
  require are_links_of(listed, links), numbers_circles(circle_of, links, grouped)
  claim are_circles_of(listed, circle_of)

  prove every a in 0..listed.size {
    every b in 0..listed.size {
      (circle_of[a] is not none and circle_of[a] == circle_of[b])
        == (is_behind(listed[a], listed[b].id, listed)
          and is_behind(listed[b], listed[a].id, listed))
    }
  } by {
    behind_is_reaching(listed, links, a, b)
    behind_is_reaching(listed, links, b, a)
    groups.reaches_no_later_group(links, grouped)
  }
}
