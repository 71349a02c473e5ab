// What stays true of the search for groups, and the lemmas that show it.
part of groups

spec fn is_rising(items: [Int]) -> Bool {
  every j in 0..items.size {
    every i in 0..j { items[i] < items[j] }
  }
}

// Whether the place `to` is in an earlier group than the place `from`.
spec fn goes_back(starts: [Int], from: Int, to: Int) -> Bool {
  any start in starts { to < start <= from }
}

spec fn Search.current(self) -> Int {
  require @path.size > 0

  @open[@path[@path.size - 1]]
}

// Each node is entered once and left once, and each link is followed once.
spec fn Search.work_left(self) -> Int {
  claim result >= 0

  2 * @marks.count(mark => mark == :unseen)
    + @path.size
    + range_list(0, @links.size).sum(node => @links[node].size - @followed[node])
}

spec fn is_progress(before: Search, after: Search) -> Bool {
  after.links == before.links
    and after.work_left() < before.work_left()
    and every node in 0..before.links.size {
      if before.marks[node] != :unseen { after.marks[node] != :unseen }
    }
}

// ## Reaching

pub proof fn reaches_itself(links: [List<Int>], node: Int) { claim reaches(links, node, node) }

pub proof fn reaches_target(links: [List<Int>], node: Int, target: Int) {
  require 0 <= node < links.size and links[node].has(target)
  claim reaches(links, node, target)

  reaches_by(links, node, target, Steps { count: 1 })
}

pub proof fn reaches_through(links: [List<Int>], from: Int, middle: Int, to: Int) {
  claim if reaches(links, from, middle) and reaches(links, middle, to) { reaches(links, from, to) }

  prove every first: Steps {
    every second: Steps {
      if reaches_within(links, from, middle, first.count)
          and reaches_within(links, middle, to, second.count) {
        reaches(links, from, to)
      }
    }
  } by {
    steps_add_up(links, from, middle, to, first.count, second.count)
  }
}

pub proof fn reaches_by_first_link(links: [List<Int>], from: Int, to: Int) {
  require 0 <= from < links.size
  claim reaches(links, from, to)
    == (from == to or any next in links[from] { reaches(links, next, to) })

  prove every next in links[from] {
    if reaches(links, next, to) { reaches(links, from, to) }
  } by {
    reaches_target(links, from, next)
    reaches_through(links, from, next, to)
  }
}

pub proof fn steps_have_a_last_link(links: [List<Int>], from: Int, to: Int, steps: Int) {
  require reaches_within(links, from, to, steps), from != to
  claim any last in 0..links.size { reaches(links, from, last) and links[last].has(to) }
  decreases max(steps, 0)

  if links[from].first_where(next => reaches_within(links, next, to, steps - 1)) is some(next)
      and next != to {
    steps_have_a_last_link(links, next, to, steps - 1)
    prove every last in 0..links.size {
      if reaches(links, next, last) { reaches(links, from, last) }
    } by {
      reaches_by_first_link(links, from, last)
    }
  }
}

pub proof fn reaches_no_later_group(links: [List<Int>], grouped: Groups) {
  require grouped.fit(links)
  claim every from in 0..links.size {
    every to in 0..links.size {
      if reaches(links, from, to) { grouped.number_of[to] <= grouped.number_of[from] }
    }
  } by {
    prove every steps: Steps {
      if reaches_within(links, from, to, steps.count) {
        grouped.number_of[to] <= grouped.number_of[from]
      }
    } by {
      steps_lead_to_no_later_group(links, grouped, from, to, steps.count)
    }
  }
}

proof fn steps_lead_to_no_later_group(
  links: [List<Int>],
  grouped: Groups,
  from: Int,
  to: Int,
  steps: Int,
) {
  require grouped.fit(links), 0 <= from < links.size, 0 <= to < links.size
  require reaches_within(links, from, to, steps)
  claim grouped.number_of[to] <= grouped.number_of[from]
  decreases max(steps, 0)

  if from != to
      and links[from].first_where(next => reaches_within(links, next, to, steps - 1))
        is some(next) {
    steps_lead_to_no_later_group(links, grouped, next, to, steps - 1)
  }
}

proof fn reaches_by(links: [List<Int>], from: Int, to: Int, steps: Steps) {
  require reaches_within(links, from, to, steps.count)
  claim reaches(links, from, to)
}

proof fn steps_add_up(
  links: [List<Int>],
  from: Int,
  middle: Int,
  to: Int,
  first: Int,
  second: Int,
) {
  require reaches_within(links, from, middle, first), reaches_within(links, middle, to, second)
  claim reaches_within(links, from, to, max(first, 0) + max(second, 0))
  decreases max(first, 0)

  if from == middle {
    more_steps_reach(links, from, to, second, max(first, 0) + max(second, 0))
  } else if links[from].first_where(next => reaches_within(links, next, middle, first - 1))
      is some(next) {
    steps_add_up(links, next, middle, to, first - 1, second)
  }
}

proof fn more_steps_reach(links: [List<Int>], from: Int, to: Int, steps: Int, more: Int) {
  require reaches_within(links, from, to, steps), steps <= more
  claim reaches_within(links, from, to, more)
  decreases max(steps, 0)

  if from != to
      and links[from].first_where(next => reaches_within(links, next, to, steps - 1))
        is some(next) {
    more_steps_reach(links, next, to, steps - 1, more - 1)
  }
}

// ## The search

// Every open node reaches the current one, which is in the last group.
proof fn all_reach_target(search: Search, target: Int) {
  require search.path.size > 0 and search.links[search.current()].has(target)
  claim every node in search.open { reaches(search.links, node, target) }

  reaches_target(search.links, search.current(), target)
  prove every place in 0..search.open.size {
    reaches(search.links, search.open[place], target)
  } by {
    reaches_through(search.links, search.open[place], search.current(), target)
  }
}

proof fn merged_groups_reach(search: Search, place: Int) {
  require 0 <= place < search.open.size
  require every node in search.open { reaches(search.links, node, search.open[place]) }
  claim every from in 0..search.open.size {
    every to in place..search.open.size {
      reaches(search.links, search.open[from], search.open[to])
    }
  } by {
    reaches_through(search.links, search.open[from], search.open[place], search.open[to])
  }
}
