// Time that's split in two ways, each of which has all of it.

// Some time, and whose it is. A session's node is its position in its snapshot, and one more node,
// the last, stands for all of the sessions that aren't listed.
pub data Share { node: Int, ms: Int }

pub spec fn time_in(shares: [Share]) -> Int { shares.sum(share => share.ms) }

// `holders` splits the time by where it stopped: at a head, or at each member of a circle.
// `waiters` splits it by who brought it there: the sessions that wait directly, and the members.
pub type Tally {
  pub readonly ms: Int = 0,
  pub readonly holders: List<Share> = [],
  pub readonly waiters: List<Share> = [],
}
  claim time_in(@holders) == @ms and time_in(@waiters) == @ms

pub fn Tally.empty() -> Tally { Tally {} }

// All the time that stopped at one node.
pub fn Tally.of(holder: Share, waiters: [Share]) -> Tally {
  proved require time_in(waiters) == holder.ms

  Tally { ms: holder.ms, holders: [holder], waiters }
}

pub fn Tally.add(edit self, other: Tally) {
  @ms += other.ms
  @holders.extend(other.holders)
  @waiters.extend(other.waiters)
}
