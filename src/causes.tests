import ./tallies { Share }

fn running(id: Int, statement: Str) -> Session { Session { id, state: :active, statement } }

fn blamed(end: End, ms: Int) -> Blame {
  Blame { end, time: Tally.of(Share { node: 0, ms }, [Share { node: 1, ms }]) }
}

test "heads that ran one statement with different values have one total" {
  found = totals([
    blamed(:head(running(1, "delete from t where id = 1")), 10),
    blamed(:head(running(2, "vacuum full t")), 5),
    blamed(:head(running(3, "DELETE FROM t WHERE id = 2")), 1),
  ])
  expect found.map(total => "{total.cause.statements.join("|")}: {total.time.ms}")
    == ["delete from t where id = ?: 11", "vacuum full t: 5"]
}

test "a statement that's running is another cause than one that was left in an open transaction" {
  session = running(1, "update t set n = 1")
  ends: List<End> = [
    :head(session),
    :head(Session { ..session, state: :idle_in_transaction }),
    :head(Session { ..session, state: :idle }),
    :circle([session]),
    :unlisted,
  ]
  expect totals(ends.map(end => blamed(end, 1))).map(total => total.cause.kind) == Kind.all
}

test "a circle is known by its statements, in any order and number" {
  (a, b) = (running(1, "lock a"), running(2, "lock b"))
  expect of(:circle([b, a, b])) == of(:circle([a, b]))
  expect of(:circle([b, a, b])).statements == ["lock a", "lock b"]
}

test "long statements look alike when they're shortened, but stay apart" {
  long = "é".repeat(1000)
  (a, b) = (of(:head(running(1, "{long}a"))), of(:head(running(1, "{long}b"))))
  expect a.statements == ["{long}…"] and b.statements == a.statements
  expect a.fingerprint != b.fingerprint
  expect of(:circle(List.filled_by(20, id => running(id, "lock t{id}")))).statements.size == 16
}
