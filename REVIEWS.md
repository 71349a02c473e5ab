# Reviews

## 2027-01-08, a second look (at 6a529c4)

I found no new bug in the server. Both of these are in README.md's collector, which I ran as it's written,
once a second, on Postgres 15. The watched table was `stock (id int primary key, n int)`, with one row.
The two bugs of the review below are still open, since no code has changed.

### Bugs
**1. The collector misses a freeze once that has used up the database's connections.** `max_connections`
is 100, the default. The collector's user can see all of the statements, and isn't a superuser. A session
runs `BEGIN; UPDATE stock SET n = 0`, and stays idle for 30 s. Each second for six seconds, 20 new sessions
try `UPDATE stock SET n = n + 1 WHERE id = 1`. Of those, 96 get in and wait.

- Right: an incident of 30 s, with a peak of 96 and about 2,700,000 ms. Requests that pile up behind a lock
  are the freeze that SPEC.md is about, and README.md asks nothing more of the collector's user.
- Seen: an incident of 4 s, with a peak of 80 and 198,800 ms. The other 26 runs printed "remaining
  connection slots are reserved", and uploaded an empty body. So over nine tenths of the waiting is lost
  for good, and the incident looks like a short one that ended.

**2. A busy row is reported as a circular wait.** Put `UPDATE stock SET n = n + 1 WHERE id = 1;` in a file,
and collect while `pgbench -n -c 80 -j 2 -T 122 -f FILE` runs.

- Right: `circular_ms` is 0, `has_circular_wait` is false, and no culprit is `idle`. Each transaction locks
  just that row, so they can't deadlock, and none holds a lock once it's over. Postgres counted no
  deadlock, and no transaction failed.
- Seen: 17 of the 120 snapshots had circles. The ranking's second entry was a `circular_wait` of 210,800 ms,
  out of 3,369,713, and the incident had `has_circular_wait`. The third was `idle`, with 23,663 ms.

All five runs had circles, with 20 to 80 sessions, and with or without `BEGIN` and `COMMIT`. The circles
are in what the collector uploads, and some have a member that's `idle_in_transaction` and yet waiting.
The consultant would go looking for a deadlock that isn't there.

### For the owner to decide
- **A queue of about 2,000 for one row is too large to upload,** though README.md allows 20,000 sessions.
  Postgres has each waiter wait for those ahead of it, so 60 real ones had 1,771 waits. I built longer
  queues of that form, with ids of seven digits. One of 2,000 was saved, and one of 2,050 got 413.
- **A slow upload splits a freeze and shrinks it.** I sent a queue of 1,500 in a loop that slept for a
  second after each upload. A freeze of 24 s became 12 incidents of 1 s. That's NOTES.md's rule for a
  missed snapshot, but it takes the most from the worst freezes, and README.md doesn't warn of such a loop.
- **A parallel query waits once for each worker.** One real query with two workers called a function that
  read a locked table. In 3 s it cost the culprit 8,976 ms, since the collector lists all three as waiting.
- **A mistyped query parameter is ignored.** `&tz=Asia/Tokyo` gives hours in UTC, and `?form=…` or an empty
  `?from=` gives all of history. The reply doesn't say which zone or period it used. In an upload, an
  unknown field gets 400.
- **More of README.md's limits on statements can mislead.** Sixty runs of `INSERT … SELECT * FROM
  unnest(ARRAY[…], ARRAY[…])`, cut at 1,023 bytes, made five entries. `DO $$ BEGIN EXECUTE 'LOCK a'; END $$`
  is one entry with the same for `b`, and names neither table.

### Tried, with nothing else found
- Upgrading a database that the first version (194cf5b) had filled, while that still took uploads. Then two
  copies of today's shared a shuffled backlog with repeats, while their connections were cut 19 times. The
  ranking, incidents and snapshots matched those of 600 uploads in order, and the breakdowns added up.
- One client's backlog, up to 600 uploads at once, beside another's collector. That lost nothing, and
  waited 3 s at most.
- 1,300,000 snapshots with 130,000 incidents, and then a day of a client that's newer than Postgres's
  statistics, both copied in by SQL. No page that I asked for took a second, and late uploads took 11 ms.
- `by=hour` in 598 zones, against Python on 400 times. Thirteen differed. This machine's zone rules are
  older than the program's, and the one that I looked into, Havana, only differs from November 2026.
- Paging through waiters with 2,000-byte names, 16 kinds of batch cut at 1,023 bytes, 31 pairs of
  statements, and odd JSON, paths and cursors.

## 2027-01-08, after background sessions (at 0381a8d)

### Bugs
Times are UTC on 2027-01-04, the interval is 1,000 ms, and sessions are `active`.

**1. `has_circular_wait` depends on the order of the uploads.** Upload these two snapshots, in this order:

    {"taken_at": "2027-01-04T15:00:01Z", "interval_ms": 1000, "sessions": [
      {"id": 1, "state": "active", "statement": "LOCK t"},
      {"id": 2, "state": "active", "statement": "VACUUM a", "waits_for": [3], "background": true},
      {"id": 3, "state": "active", "statement": "VACUUM b", "waits_for": [2], "background": true},
      {"id": 4, "state": "active", "statement": "SELECT 1", "waits_for": [1, 2]}]}
    {"taken_at": "2027-01-04T15:00:00.999Z", "interval_ms": 1000, "sessions": []}

- Right: the 15:00:01 snapshot now stands for 1 ms, which goes to session 1. README.md says that a
  circle of background sessions that gets no time doesn't set `has_circular_wait`, so it's false. It is
  false if the two are uploaded the other way round, and rule 5 says that the order makes no difference.
- Seen: it's true, in both `/snapshots` and `/incidents`. Yet the ranking has `circular_ms` 0, and the
  snapshot's page has no circle.

It can also hide a circle. At 15:00:01.050, sessions 1 to 1,000 wait for nobody, 2002 and 2003 are
background and wait for each other, and 2004 waits for 1 to 1,000 and for 2002. Upload that, and then an
empty snapshot for 15:00:00. The ranking and the snapshot's page have a `circular_wait` of 1 ms, so it
should be true, as it is in the other order. Both lists say false. The milliseconds were right in both cases.

**2. Autovacuum's work on different tables can be one entry.** Postgres doesn't quote the table in an
autovacuum worker's statement. Upload two snapshots, at 15:00:00 and 15:00:01, in which session 2 waits for
session 1, whose statements are:

    autovacuum: VACUUM public.2024_orders (to prevent wraparound)
    autovacuum: VACUUM public.2025_orders (to prevent wraparound)

- Right: two entries of 1,000 ms, each of which names its table. They differ in a table (rule 8), and
  `VACUUM public."2024_orders"` and `VACUUM public."2025_orders"` do get two.
- Seen: one entry of 2,000 ms, `autovacuum : vacuum public ? orders (to prevent wraparound)`, which names
  neither. The tables `Orders` and `orders` are one entry too.

I wrote those statements by the format in Postgres 15's own messages, and didn't watch a real worker.

### For the owner to decide
README.md or NOTES.md allows each of these, and each could still mislead or hurt someone.
- **A circle hides a head.** An idle transaction holds up one of two background sessions that wait for
  each other, and 30 ordinary sessions wait behind that one. The circle gets all 30,000 ms, and the idle
  transaction isn't in the ranking.
- **Dollar-quoted values break rules 7 and 8.** `SET a = $$red$$` and `SET a = $$blue$$` are two entries,
  which show the values. An apostrophe hides all that follows it, so `UPDATE t SET a = $$it's$$ WHERE id = 1`
  and the same with `WHERE owner = 1` are one entry, `update t set a = $$it ?`.
- **A bulk update that's cut in its `CASE` is scattered.** Fifty runs of one, cut at 1,023 bytes, made 12
  entries. The largest had 15,000 of their 50,000 ms, so a smaller culprit could outrank it.
- **Odd milliseconds always go to the lowest ids.** At an interval of 100 ms, one session waited for 100
  readers of `a` and 100 of `b`, which had the higher ids. `a` got all of the time in every snapshot, and `b`
  was never named. At 1,000 ms that takes over 1,000 blockers, or a chain that forks several times.
- **Secrets in statements are kept for good.** `ALTER USER bob PASSWORD 'hunter2'` shows whole on its
  snapshot's page, to the client's reader and the consultant, and nothing can delete it.

One more isn't mentioned anywhere. A byte that isn't UTF-8 gets the whole snapshot refused with 400, even in
a session that wouldn't be kept. README.md's collector may send one from a database in another encoding,
which I didn't set up.

### Tried, with nothing else found
- 150 drawn histories of 20 snapshots, with circles, unlisted blockers and background sessions. Each was
  uploaded twice, shuffled, six at a time. Rankings, incidents, the list of snapshots and breakdowns by
  waiter, user and hour matched a model of my own, on pages of two.
- Killing the server 11 times during a shuffled backlog of 300 snapshots, and sending again just what got
  no reply. No time was lost or counted twice.
- Every route that shows a client, with a stranger's, a collector's, a wrong and no token.
- README.md's collector on a real chain of locks, with a blocked `pg_dump`.
- Uploads near 16 MiB in several shapes, of which the slowest took 4 s, and a ranking's page of 15 MB.
- A month of snapshots, one a second, copied in by SQL. The ranking took up to 1.4 s, the incidents 0.2 s,
  and a breakdown of a million snapshots 4.4 s.
- About 110 pairs of statements that should or shouldn't be one entry, and odd times, zones, ids, marks,
  names and pages.
