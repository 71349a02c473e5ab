import random
import ./causes
import ./plain

fn label(end: End) -> Text {
  match end {
    :head(head) => "head {head.id}"
    :circle(members) => "circle {members.map(member => member.id)}"
    :unlisted => "unlisted"
  }
}

// Each link is a session's id and the ids that it waits for.
fn blamed(
  links: [(Int, List<Int>)],
  covered_ms: CoveredMs = 1000,
  background: [Int] = [],
) -> List<Text> {
  listed = links.map(((id, waits_for)) => Session {
    id,
    state: :active,
    waits_for,
    background: background.has(id),
  })

  follow(Waits.of(listed), covered_ms).map(blame => "{label(blame.end)}: {blame.time.ms}")
}

test "nobody is blamed when nobody waits" {
  expect blamed([]) == []
  expect blamed([(1, []), (2, [])]) == []
}

test "the head of a chain gets all of its time" {
  expect blamed([(1, [2]), (2, [3]), (3, []), (4, [2]), (5, [])]) == ["head 3: 3000"]
}

test "a session that reaches its head in two ways is counted once" {
  expect blamed([(1, []), (2, [1]), (3, [1, 2]), (4, [1, 2, 3])]) == ["head 1: 3000"]
}

test "several blockers share the time, and the lowest ids get the odd milliseconds" {
  holders: List<(Int, List<Int>)> = [(1, []), (2, []), (3, [])]
  expect blamed(holders + [(4, [3, 2, 1]), (5, [4])])
    == ["head 1: 667", "head 2: 667", "head 3: 666"]
  expect blamed(holders + [(4, [3, 2, 1])], 1) == ["head 1: 1"]
}

test "a circle gets its own time and that of the sessions behind it" {
  expect blamed([(1, [2]), (2, [3]), (3, [1]), (4, [3])]) == ["circle [1, 2, 3]: 4000"]
  expect blamed([(1, [1]), (2, [1])]) == ["circle [1]: 2000"]
}

test "time stops at a circle, even one that also waits for others" {
  expect blamed([(1, [2]), (2, [1, 3]), (3, [])]) == ["circle [1, 2]: 2000"]
  expect blamed([(1, [2]), (2, [1, 3]), (3, [4]), (4, [3])])
    == ["circle [1, 2]: 2000", "circle [3, 4]: 2000"]
}

test "a blocker that isn't listed keeps its share, and makes no head of its waiter" {
  expect blamed([(1, [2]), (2, [9])]) == ["unlisted: 2000"]
  expect blamed([(1, [2, 8, 9]), (2, [])], 900) == ["head 2: 300", "unlisted: 600"]
}

test "a background session partway along a chain passes time on, and is no head" {
  expect blamed([(1, []), (2, [1]), (3, [2])], background: [2]) == ["head 1: 1000"]
  expect blamed([(2, [9]), (3, [2])], background: [2]) == ["unlisted: 1000"]
}

test "nobody is blamed for holding up background sessions alone" {
  expect blamed([(1, []), (2, [1, 9]), (3, []), (4, [3])], background: [2]) == ["head 3: 1000"]
  expect blamed([(1, [2]), (2, [1]), (3, [1]), (4, [4])], background: [1, 2, 3, 4]) == []
}

test "a circle keeps its background members, and time still stops at it" {
  expect blamed([(1, [2]), (2, [1])], background: [each(1, 2)]) == ["circle [1, 2]: 1000"]
  expect blamed([(1, [2]), (2, [1, 4]), (3, [2]), (4, [])], background: [1, 2])
    == ["circle [1, 2]: 1000"]
}

test "the longest chain and the longest circle" {
  size = sessions.max_sessions
  chain: List<(Int, List<Int>)> =
    List.filled_by(size, id => (id, if id == 0 { [] } else { [id - 1] }))
  expect blamed(chain) == ["head 0: {(size - 1) * 1000}"]

  ring: List<(Int, List<Int>)> = List.filled_by(size, id => (id, [(id + 1) % size]))
  expect blamed(ring) == ["circle {List.filled_by(size, id => id)}: {size * 1000}"]
}

test "the deepest searches, which close every group or merge them all" {
  size = sessions.max_sessions
  expect blamed(List.filled_by(size, id => (id, [id + 1]))) == ["unlisted: {size * 1000}"]
  expect blamed(List.filled_by(size, id => (id, [id - 1, id + 1])))
    == ["circle {List.filled_by(size, id => id)}: {size * 1000}"]
}

// ## A plain version for four sessions
// It has sessions 0 to 3, and 4 is never listed. Time moves in rounds, in no clever order.

fn leads_to(waits_for: [List<Int>], from: Int, to: Int, steps: Int = 4) -> Bool {
  if from == 4 or steps == 0 { return false }
  waits_for[from].any(next => next == to or leads_to(waits_for, next, to, steps - 1))
}

// Every share of this is whole, however it's split on the way.
const divisible_ms = 12 * 12 * 12 * 12

fn plainly_blamed(waits_for: [List<Int>]) -> List<Text> {
  var held = waits_for.map(ids => if ids.is_empty() { 0 } else { divisible_ms }) + [0]
  for _ in 0..4 {
    for id in 0..4 {
      if waits_for[id].is_empty() or leads_to(waits_for, id, id) { continue }
      for blocker in waits_for[id] { held[blocker] += held[id] / waits_for[id].size }
      held[id] = 0
    }
  }

  var totals = Map<Text, Int>()
  for id, ms in held {
    if ms == 0 { continue }
    circle = [0, 1, 2, 3].filter(
      other => leads_to(waits_for, id, other) and leads_to(waits_for, other, id)
    )
    name = if id == 4 {
      "unlisted"
    } else if circle.is_empty() {
      "head {id}"
    } else {
      "circle {circle}"
    }

    totals.get_or_insert(name, 0) += ms
  }

  totals.map((name, ms) => "{name}: {ms}")
}

// Each session has a bit for each of the five that it may wait for.
fn agrees(masks: [Int]) -> Bool {
  waits_for = masks.map(mask => [0, 1, 2, 3, 4].filter(id => ((mask >> id) & 1) == 1))
  links = List.filled_by(4, id => (id, waits_for[id]))
  blamed(links, divisible_ms).sorted() == plainly_blamed(waits_for).sorted()
}

type Mask = Int where 0 <= it < 32

test "any four sessions are blamed as the plain version blames them" (masks: [Mask; 4]) {
  expect agrees(masks.map(mask => Int(mask)))
}

test "so is every way in which four sessions can wait for each other" {
  others = List.filled_by(
    4,
    id => List.filled_by(16, mask => mask).filter(mask => ((mask >> id) & 1) == 0),
  )
  for a in others[0] {
    for b in others[1] {
      for c in others[2] {
        for d in others[3] { expect agrees([a, b, c, d]) }
      }
    }
  }
}

// ## Larger snapshots

fn ids_and_ms(members: [Session], ms: Int) -> (List<Int>, Int) {
  (members.map(member => member.id), ms)
}

test "up to sixty sessions are blamed as the plain version does, to the millisecond" (
  seed: u64,
  covered_ms: CoveredMs,
) {
  var rng = random.new(seed)
  ordinary = plain.draw_sessions(edit rng, 60)
  for listed in [ordinary, plain.draw_marks(edit rng, ordinary)] {
    found = follow(Waits.of(listed), covered_ms)
    expect found.map(blame => ids_and_ms(causes.members(blame.end), blame.time.ms)).sorted()
      == plain.blames(listed, covered_ms).map(blame => ids_and_ms(blame.members, blame.ms)).sorted()
  }
}

fn added_up(pairs: [(Int?, Int)]) -> Map<Int?, Int> {
  var by_id = Map<Int?, Int>()
  for (id, ms) in pairs { by_id.get_or_insert(id, 0) += ms }
  by_id
}

fn expect_plain_shares(listed: SessionList, covered_ms: CoveredMs) {
  waits = Waits.of(listed)
  for blame in follow(waits, covered_ms) {
    end = plain.Blame { members: causes.members(blame.end), ms: blame.time.ms }
    arrivals = end.arrivals(listed, covered_ms)
    expect added_up(blame.time.waiters.map(share => (waits.sessions.get(share.node)?.id, share.ms)))
      == added_up(arrivals.map(each => (some(each.waiter.id), each.ms)))
    expect added_up(blame.time.holders.map(share => (waits.sessions.get(share.node)?.id, share.ms)))
      == added_up(arrivals.map(each => (listed.first_where(to => to.id == each.to)?.id, each.ms)))
  }
}

test "each holder and each waiter has the share that the plain version gives it" (
  seed: u64,
  covered_ms: CoveredMs,
) {
  var rng = random.new(seed)
  listed = plain.draw_sessions(edit rng, 30)
  expect_plain_shares(listed, covered_ms)
  expect_plain_shares(plain.draw_marks(edit rng, listed), covered_ms)
}

test "the drawn snapshots have heads, several circles, large ones and odd shares" {
  var rng = random.new(1)
  drawn = List.filled_by(50, _ => follow(Waits.of(plain.draw_sessions(edit rng, 60)), 1000))
  expect drawn.any(blames => blames.count(blame => blame.end is :circle(_)) >= 3)

  blames = drawn.flat_map(each => each)
  expect blames.any(blame => blame.end is :circle(members) and members.size >= 8)
  expect blames.any(
    blame => blame.end is :head(_) and blame.time.ms > 10_000 and blame.time.ms % 2 == 1
  )
  expect blames.any(blame => blame.end is :unlisted)
}
