fn session(id: Int, waits_for: [Int]) -> Session { Session { id, state: :active, waits_for } }

test "sessions are put in order, and those that have no part in a wait are left out" {
  waits = Waits.of([session(9, [7, 2, 7]), session(5, []), session(2, [])])
  expect waits.sessions == [session(2, []), session(9, [2, 7])]
  expect waits.ordinary_waiter_count() == 1
}

test "a snapshot may be empty" { expect Waits.of([]).ordinary_waiter_count() == 0 }

test "a session can't be listed twice, even if it has no part in a wait" {
  expect Waits.of([session(4, []), session(1, []), session(4, [])]) fails ListedTwice { id: 4 }
}

test "a session keeps its state and its statement" {
  head = Session { id: 2, state: each(State.all), statement: "UPDATE t SET n = 1 -- Why" }
  waiter = Session { id: 3, state: :idle, statement: "lock t", waits_for: [2] }
  expect Waits.of([waiter, head]).sessions == [head, waiter]
}

test "a session keeps its names exactly, and an empty one is unknown" {
  named = Session { ..session(1, [2]), user: "App ", application: " ", host: "é" }
  blank = Session { ..session(2, []), user: "", application: "", host: "" }
  expect Waits.of([named, blank]).sessions == [named, session(2, [])]
}

test "background sessions are kept as any others are, and only they keep a mark" {
  waiter = Session { ..session(1, [2]), background: true }
  head = Session { ..session(2, []), background: false }
  bystander = Session { ..session(3, []), background: true }
  expect Waits.of([waiter, head, bystander]).sessions == [waiter, session(2, [])]
}
