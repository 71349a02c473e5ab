// Sorts a graph's nodes into groups that can each reach one another, which are its strongly
// connected components. The graph library finds them too, but isn't proved to.
//
// This is Gabow's path-based search. It takes linear time, and doesn't recurse.
part proofs/groups

// For each node, the nodes that it links to.
pub spec fn is_graph(links: [List<Int>]) -> Bool {
  every targets in links {
    every target in targets { 0 <= target < links.size }
  }
}

pub spec data Steps { count: Int }

// Whether some links lead from one node to the other, or they're the same node.
pub spec fn reaches(links: [List<Int>], from: Int, to: Int) -> Bool {
  opaque

  any steps: Steps { reaches_within(links, from, to, steps.count) }
}

pub spec fn reaches_within(links: [List<Int>], from: Int, to: Int, steps: Int) -> Bool {
  decreases max(steps, 0)

  if from == to { return true }
  steps > 0
    and 0 <= from < links.size
    and any next in links[from] { reaches_within(links, next, to, steps - 1) }
}

// Each node's group, and all the nodes in order of their groups.
pub data Groups { number_of: List<Int>, order: List<Int> }

pub spec fn Groups.fit(self, links: [List<Int>]) -> Bool {
  @number_of.size == links.size
    and is_graph(links)
    and (every node in @order { 0 <= node < links.size })
    and (every node in 0..links.size { @order.has(node) })
    and (every j in 0..@order.size {
      every i in 0..j { @number_of[@order[i]] <= @number_of[@order[j]] }
    })
    // No link leads to a later group, so nodes that reach each other can't be in two.
    and (every node in 0..links.size {
      every target in links[node] { @number_of[target] <= @number_of[node] }
    })
    and (every a in 0..links.size {
      every b in 0..links.size {
        if @number_of[a] == @number_of[b] { reaches(links, a, b) }
      }
    })
}

pub fn of(links: [List<Int>]) -> Groups {
  proved require is_graph(links)
  claim result.fit(links)
  claim never panics
  claim terminates

  var search = Search {
    links,
    marks: List.filled(links.size, Mark.unseen),
    followed: List.filled(links.size, 0),
    place_of: List.filled(links.size, 0),
    number_of: List.filled(links.size, 0),
  }

  for root in 0..links.size {
    invariant search.links == links and search.path.is_empty()
    invariant every node in 0..root { search.marks[node] != :unseen }

    if search.marks[root] == :unseen { search.enter(root) }
    while not search.path.is_empty() {
      decreases search.work_left()

      search.step()
    }
  }

  Groups { number_of: search.number_of, order: search.order }
}

// A node is open from when the search meets it until its group is known to be whole.
type Mark = unseen | open | closed

type Search {
  links: [List<Int>],
  marks: List<Mark>,
  followed: List<Int>,     // How many of each node's links have been dealt with.
  open: List<Int> = [],    // The open nodes, in the order in which they were met.
  place_of: List<Int>,     // Each open node's place in that list.
  path: List<Int> = [],    // The places of the nodes that the search has yet to leave.
  starts: List<Int> = [],  // The places where the groups start, as far as is known yet.
  order: List<Int> = [],   // The closed nodes.
  number_of: List<Int>,    // For each closed node, where its group starts in that list.
}
  claim is_graph(@links)
  claim @marks.size == @links.size and @followed.size == @links.size
  claim @place_of.size == @links.size and @number_of.size == @links.size
  claim every node in 0..@links.size { 0 <= @followed[node] <= @links[node].size }
  claim every node in 0..@links.size {
    match @marks[node] {
      :unseen => @followed[node] == 0
      :open => 0 <= @place_of[node] < @open.size and @open[@place_of[node]] == node
      :closed => @order.has(node) and @number_of[node] < @order.size
    }
  }
  claim every place, node in @open {
    0 <= node < @links.size and @marks[node] == :open and @place_of[node] == place
  }
  // The path has the first node of each open group, and each node that has links left to follow.
  claim is_rising(@path) and every place in @path { 0 <= place < @open.size }
  claim is_rising(@starts) and every start in @starts { @path.has(start) }
  claim @open.size == 0 or (@starts.size > 0 and @starts[0] == 0)
  claim every place, node in @open { @path.has(place) or @followed[node] == @links[node].size }
  // An open node reaches its own group and the later ones.
  claim every from in 0..@open.size {
    every to in 0..@open.size {
      goes_back(@starts, from, to) or reaches(@links, @open[from], @open[to])
    }
  }
  // No link that has been followed leads to an earlier open group.
  claim every place, node in @open {
    every i in 0..@followed[node] {
      target = @links[node][i]
      @marks[target] == :closed
        or (@marks[target] == :open and not goes_back(@starts, place, @place_of[target]))
    }
  }
  // The closed nodes are already as Groups.fit says.
  claim every node in @order { 0 <= node < @links.size and @marks[node] == :closed }
  claim every j in 0..@order.size {
    every i in 0..j { @number_of[@order[i]] <= @number_of[@order[j]] }
  }
  claim every node in 0..@links.size {
    if @marks[node] == :closed {
      every target in @links[node] {
        @marks[target] == :closed and @number_of[target] <= @number_of[node]
      }
    }
  }
  claim every a in 0..@links.size {
    every b in 0..@links.size {
      if @marks[a] == :closed and @marks[b] == :closed and @number_of[a] == @number_of[b] {
        reaches(@links, a, b)
      }
    }
  }

fn Search.step(edit self) {
  proved require @path.size > 0
  claim is_progress(old self, self)

  place = @path[@path.size - 1]
  node = @open[place]
  if @links[node].get(@followed[node]) is some(target) {
    if @marks[target] == :unseen {
      proof all_reach_target(self, target)
      return @enter(target)
    }

    if @marks[target] == :open {
      proof all_reach_target(self, target)
      @merge_down_to(@place_of[target])
    }

    @followed[node] += 1
  } else if @starts[@starts.size - 1] == place {
    @close_group()
  } else {
    _ = @path.pop()
  }
}

fn Search.enter(edit self, node: Int) {
  proved require 0 <= node < @links.size and @marks[node] == :unseen
  proved require every earlier in @open { reaches(@links, earlier, node) }
  claim is_progress(old self, self) and @marks[node] == :open

  @marks[node] = :open
  @place_of[node] = @open.size
  @path.push(@open.size)
  @starts.push(@open.size)
  @open.push(node)
}

// A link back to an open node makes one group of its group and all the later ones.
fn Search.merge_down_to(edit self, place: Int) {
  proved require 0 <= place < @open.size
  proved require every node in @open { reaches(@links, node, @open[place]) }
  claim identical(self, Search { ..old self, starts: @starts })
  claim every start in @starts { start <= place }

  proof merged_groups_reach(self, place)
  drop_above(edit @starts, place)
}

fn drop_above(edit rising: List<Int>, limit: Int) {
  proved require is_rising(rising)
  claim rising.is_prefix_of(old rising)
  claim every item in rising { item <= limit }
  claim every item in old rising { item > limit or rising.has(item) }

  while rising.last() is some(last) and last > limit { _ = rising.pop() }
}

// The last group is whole once the search leaves its first node.
fn Search.close_group(edit self) {
  proved require @path.size > 0 and @starts.last() == @path.last()
  proved require @followed[@current()] == @links[@current()].size
  claim is_progress(old self, self)

  (start, number) = (@starts[@starts.size - 1], @order.size)
  for place in start..@open.size {
    invariant @order == old @order + @open[start..place]
    invariant every node in 0..@links.size {
      if (old @marks)[node] == :open and start <= @place_of[node] < place {
        @marks[node] == :closed and @number_of[node] == number
      } else {
        @marks[node] == (old @marks)[node] and @number_of[node] == (old @number_of)[node]
      }
    }

    node = @open[place]
    @marks[node] = :closed
    @number_of[node] = number
    @order.push(node)
  }

  @open.truncate(start)
  _ = @starts.pop()
  _ = @path.pop()
}
