# Who Blocked the Database

An HTTP service on Postgres that follows chains of waiting database sessions to their head, and
ranks the statements that cost everyone else the most time.

A consultant adds clients. Each client's collector uploads regular snapshots of its database's
sessions. The service blames the waiting in each on the heads of chains and on circular waits, joins
consecutive snapshots into incidents, and shows each client its own ranking. Each culprit can be broken
down by who it was, what it stopped, and when.

## Running it
Build it with `stet build`, and give it a Postgres database (14 or later) in `DATABASE_URL`. It makes
its own tables, and listens on `HOST` and `PORT`, which are 127.0.0.1 and 8080 unless they're set.

    export CONSULTANT_TOKEN=$(openssl rand -hex 16)
    tmp/main &

Add a client and get its two tokens. Each is shown once, and asking again replaces it.

    api() { curl -s "127.0.0.1:8080$2" -H "Authorization: Bearer $1" "${@:3}"; }
    api $CONSULTANT_TOKEN /clients --json '{"name": "Acme"}'
    COLLECTOR=$(api $CONSULTANT_TOKEN /clients/1/tokens/collector -X POST | cut -d'"' -f4)
    READER=$(api $CONSULTANT_TOKEN /clients/1/tokens/reader -X POST | cut -d'"' -f4)

Upload a snapshot in which 9 waits for 8, which waits for 7, and ask who is to blame:

    api $COLLECTOR /snapshots --json '{
      "taken_at": "2027-01-04T15:00:00Z", "interval_ms": 1000, "sessions": [
        {"id": 7, "state": "idle_in_transaction", "statement": "UPDATE stock SET n = 5"},
        {"id": 8, "state": "active", "statement": "ALTER TABLE stock ADD note text", "waits_for": [7]},
        {"id": 9, "state": "active", "statement": "SELECT * FROM stock", "waits_for": [8]}]}'
    api $READER /clients/1/culprits

```json
{"waited_ms": 2000, "culprit_ms": 2000, "circular_ms": 0, "next": null, "culprits": [
  {"kind": "idle_in_transaction", "statements": ["update stock set n = ?"], "blamed_ms": 2000,
   "snapshots": 1, "first_seen_at": "2027-01-04T15:00:00.000Z",
   "last_seen_at": "2027-01-04T15:00:00.000Z", "fingerprint": "…"}]}
```

## The collector
To watch a real Postgres database (14 or later), whose address is in `WATCHED_URL`, start this once and
leave it running. It needs Python 3.8 or later, and psql.

    COLLECTOR=$COLLECTOR ./collector.py "$WATCHED_URL" http://127.0.0.1:8080

Its user needn't be a superuser, but has to see everyone's statements, as after
`GRANT pg_read_all_stats TO watcher`. Connect it to Postgres itself, and not through a pooler.

It keeps one connection open, named `who-blocked-collector`, and takes a snapshot on it each second, so it
goes on while the database lets nobody new in. If that's lost, it tries each second to connect again. It
uploads nothing for a time that it couldn't see. Uploads never hold up a snapshot, and one that gets no
answer, or a 408, 429, 502, 503 or 504, is sent again until it's saved. It prints whatever goes wrong.

What it can still miss:
- Whatever happens while it has no connection. If it's started, or loses its connection, while the database
  is full, it sees nothing until one is free. A connection that goes silent takes 10 s to give up on.
- Whatever happens while its own query is held up, as by a lock on `pg_authid`. It tries again after 8 s.
  Thousands of sessions in one queue may slow it down too. Any gap of over 1.5 s splits an incident.
- Requests that the database turned away, waits that begin and end between two snapshots, and waits for
  anything but a lock in `pg_locks`.
- Snapshots that hadn't been uploaded when it was stopped. It keeps up to 256 MiB of those in memory, and
  then drops the oldest.
- A snapshot that gets any other refusal, as when it's too large or the token has been replaced.

A snapshot's waits are all of one moment, so a circle's members really were waiting for each other.
Postgres can't show everything for that moment, so the rest is read a few milliseconds later:
- **States and statements.** A session whose state has changed by then is sent as `active`, with the
  statement that it has by then. So `idle` and `idle_in_transaction` are always true of that moment. But
  where transactions only last milliseconds, a pause in one can count as `running`, and the blame can go
  to a later statement of the same session, such as `COMMIT` or the next `BEGIN`. A session that has
  ended by then isn't listed.
- **Who is ahead in a queue.** That's only sent for two sessions that are both still in the same waits
  afterward. If that leaves a waiter with no blocker, it's sent as waiting for the holders that its queue
  waits for. Any that are waiting too are left out, and if that's all of them its time is `unlisted`. If
  Postgres reorders a queue just then, as it may to undo a real circle, the new order is sent.

## Routes
| Route | Who | What |
|-|-|-|
| `POST /clients` | consultant | Adds a client |
| `POST /clients/:id/tokens/:kind` | consultant | Replaces its `collector` or `reader` token |
| `POST /snapshots` | collector | Saves a snapshot, of up to 20,000 sessions and 16 MiB |
| `GET /clients` | consultant, reader | Every client, or the reader's own |
| `GET /clients/:id/culprits` | consultant, reader | The ranking, with the costliest first |
| `GET /clients/:id/culprits/:fingerprint?by=…` | consultant, reader | One culprit's time, in parts |
| `GET /clients/:id/incidents` | consultant, reader | The incidents, with the latest first |
| `GET /clients/:id/incidents/:time` | consultant, reader | The incident that was going on then, and its own ranking |
| `GET /clients/:id/snapshots` | consultant, reader | The snapshots, with the earliest first |
| `GET /clients/:id/snapshots/:time` | consultant, reader | One snapshot's heads, circles and waits |
| `GET /healthz` | anyone | Whether the server is up |

A client's three lists take a period, as `?from=2027-01-04T12:00:00Z&to=2027-01-04T18:00:00Z`, which
leaves out its end. Every list and ranking takes a `limit`, and an `after` that's the last page's
`next`. A ranking's totals are of all its pages, and `waited_ms` is `culprit_ms` plus `circular_ms`.

On every `GET` route but `/healthz`, a query parameter that the route doesn't take gets 400, with its name
in `field`. So does an empty `from` or `to`. An empty `after` is the first page. A 401, 403 or 404 for the
token comes before either.

Each page of a ranking is worked out when it's asked for. So if snapshots arrive while you read, the
pages' totals may differ, a culprit that climbs past the place you've reached is on none of them, and
one that a late snapshot lowers may be on two. For pages that agree, ask for a period that has ended
and whose snapshots have all arrived.

A session's `state` is `active`, `idle` or `idle_in_transaction`. It may have a `user`, an `application`
and a `host`, each of up to 255 bytes and with no NUL. Missing, null and empty all mean unknown. Names
are compared exactly, and never change a ranking.

A culprit's `kind` is one of:

| Kind | The chain ended at | Its `statements` |
|-|-|-|
| `running` | A session that was running a statement | That statement |
| `idle_in_transaction` | An idle session that had left a transaction open | The last that it ran |
| `idle` | An idle session that held a lock outside a transaction | The last that it ran |
| `circular_wait` | Sessions that were waiting for each other | Theirs |
| `unlisted` | A session that the snapshot doesn't list | None |

## Background sessions
Give a session `"background": true` if nobody minds that it waits. The collector above marks autovacuum
workers and `pg_dump`. Missing, null and false all mean an ordinary session, and any other value gets
400. The mark is for that snapshot alone, whose page shows it on just the sessions that have it.

A background session adds nothing to `waiting_sessions`, `peak_waiting_sessions` or `waited_ms`, and
nobody is blamed for its time. A snapshot in which only background sessions wait is part of no incident.

The mark is no excuse for holding ordinary sessions up:

| A background session that's | Then |
|-|-|
| A head | It's blamed for their time, under the same entry as an ordinary one |
| Partway along a chain | It passes their time on to those it waits for, so it can be a part in `by=waiter` |
| In a circle | It's still a member, and the circle has the same entry |

A circle of background sessions that gets no ordinary session's time isn't a culprit, and doesn't set
`has_circular_wait`. Snapshots that were saved before there was a mark have no background sessions.

## Breaking a culprit down
Take an entry's `fingerprint` from the ranking. A breakdown takes a period, `limit` and `after` as a
ranking does, and its pages too are each worked out when they're asked for.

    api $READER "/clients/1/culprits/$FINGERPRINT?by=waiter"

```json
{"culprit": {"kind": "idle_in_transaction", "blamed_ms": 2000, …}, "next": null, "parts": [
  {"name": "alter table stock add note text", "blamed_ms": 2000, "snapshots": 1,
   "worst_at": "2027-01-04T15:00:00.000Z"}]}
```

`culprit` is the entry as the period's ranking shows it, and the parts of all the pages add up to its
`blamed_ms`. A part's `name` is null if it's unknown. `snapshots` is how many gave it any time, and
`worst_at` is the one that gave it the most, or the earliest of several. The costliest part comes
first, and ties go by the name's bytes, with null last.

| `by` | The time goes to |
|-|-|
| `user`, `application`, `host` | The head's own name. In a circle, each member's name takes its own waiting and what was passed to it from outside. Unlisted sessions have no names |
| `waiter` | The statement of each session that waits directly for the culprit, which brings the time of those behind it too. A circle's members bring their own waiting. Statements count as one, and are shown, as in a ranking |
| `hour` | The hour of the day in which the snapshot was taken, from `"00"` to `"23"`. That's in UTC, unless you give an IANA name as in `&zone=Europe/Berlin`. Summer time counts |

A missing or unknown `by` gets 400, and so does an unknown `zone`. A fingerprint that has no blame in
the period gets 404.

The limits:
- Snapshots that were saved before there were breakdowns still count, but their users, applications
  and hosts are unknown. So are their waiters, until a late snapshot has one worked out again.
- A breakdown over 50,000 snapshots of 30 waiting sessions takes about a second, with up to 150,000
  different parts. If all 1,500,000 waiters' statements are different, `by=waiter` takes 6 s.
- The zones' rules are built into the program. If a country changes its own, it has to be built again
  with a Stet that knows them.

## Which statements are ranked as one
Statements are one entry if they differ only in values, how many values or rows they list, comments,
spacing or case. A ranking shows each value, and each list of values, as a `?`. In a `VALUES` list, an
`IN` list or an `ARRAY`, neighbors that differ only in values count as one, even if they hold a call.
So do neighboring `WHEN … THEN …` branches of one `CASE`, of either form.

A value is a string, a number with its sign, a parameter such as `$1`, or `true`, `false` or `null`,
along with any `::` casts. After `IS`, `IS NOT` or `NOT` those three words are part of the statement,
and after a dot or `AS` they're names. `DEFAULT` is a value just where it's a whole item of a row after
`VALUES`.

The name of a savepoint, a cursor or a prepared statement is a value if it has a digit in it, quoted
or not, since drivers make such names up. That goes for the name in `SAVEPOINT`, `RELEASE`,
`ROLLBACK TO`, `DECLARE … CURSOR`, `FETCH`, `MOVE`, `CLOSE`, `WHERE CURRENT OF`, `PREPARE` and
`DEALLOCATE`, also where several commands were sent together. Every other name stays.

A statement that begins with exactly `autovacuum: VACUUM ` or `autovacuum: ANALYZE ` isn't SQL, and none
of this applies to it. It's ranked and shown just as it was sent, up to the usual 2,000 bytes, also as a
waiter or a circle's member. So a table's `(to prevent wraparound)` runs have an entry of their own.

Postgres shows only a statement's first 1,023 bytes, unless `track_activity_query_size` is raised. A
statement that ends partway through a `VALUES` list, or an `IN` list of values or rows, after at least
one whole row or value, is ranked as if that list had been closed after its last whole one.

The limits:
- What was cut off can't be known. So statements that differ only after that last whole row or value
  are one entry, and a batch that was cut isn't ranked with a short one that still shows its
  `ON CONFLICT` or `RETURNING`.
- A statement that's cut anywhere else is ranked as far as it goes, so it may have an entry for each
  place of the cut. That includes a cut in the first row, in an `ARRAY`, in a `CASE`, or in an `IN`
  list that has a column, a call or a subquery for an item.
- Nothing else is a value. So `now()`, `DATE '…'`, `CAST(1 AS int)`, `(1)::int`, `ARRAY[1]` and the
  `DEFAULT` in `SET a = DEFAULT` each make another statement than a plain value would.
- Only neighbors count as one. So if a batch's rows or branches switch between `now()` and a value,
  each pattern of switches has an entry. So has each length of a chain of `OR`s, or of commands that
  were sent together.
- Repeats count as one even if they were written by hand. So a `CASE` with two price bands is ranked
  with one that has three, and `VALUES (DEFAULT, 1)` with `VALUES (1, DEFAULT)`.
- A `+` or `-` after a word that could be a column is taken for adding or subtracting. So
  `MINVALUE -1` and `MINVALUE 1` are two entries.
- A sign goes with any value, so `SET n = -$1` and `SET n = $1` are one entry.
- Only a digit from 0 to 9 marks a name as made up. So handwritten savepoints `step1` and `step2` are
  one entry, and each made-up name that happens to have no digit has its own.
- The name after `EXECUTE` always stays, since nothing else tells what ran. So a statement that was
  prepared under many names has an entry for each one's `EXECUTE`.
- A command is looked for at the start of a statement and after each `;`. So in PL/pgSQL the name in
  `THEN CLOSE c1` stays, and the type in `DECLARE a int; close float8;` is taken for a cursor's name.
- A string that's continued in new quotes on the next line is taken for two strings.
- Whatever is written as a value is one, even the table in `'stock'::regclass` or the column in
  `ORDER BY 2`.
- Outside an `IN` list or an `ARRAY`, values on both sides of a comma are always taken for a list. So
  `a + 1, 2 * b` is ranked and shown as `a + ? * b`.
- Operators are read as Postgres reads them, so `a%-1` has the operator `%-`. But a `?` is a value
  wherever one is due, as in `a=?`.
- Lists and `CASE`s are followed up to 10,000 deep, which is deeper than Postgres can parse.
- What's between dollar quotes is taken for code.

## What's proved and what's tested
The numbers are those of the rules in NOTES.md.

### Proved
These proofs are about what's worked out from a snapshot. Saving the results, reading them back and
showing them are only tested. So is `has_circular_wait` (11), and so are the totals over several snapshots.

**Keeping a snapshot.** Exactly the sessions that wait or are waited for are kept, each with the state,
the statement, the names, the background mark and the waits that were uploaded.

**Blaming its waiting,** for any snapshot:
- The blame adds up exactly to the waiting, which is the time that the snapshot stands for, once for each
  ordinary session that waits (1, 10). Grouping it into a ranking's entries loses none, and gives each
  entry just its own.
- A head is a session as it was uploaded, with that state, statement and names. It waits for nobody,
  and another session in that upload is waiting for it (2, 4).
- Each member of a reported circle waits, directly or not, for itself and for all the others. No
  member is left out, even a background one, and no circle that has an ordinary member is missed.
  Finding a circle of background sessions that holds ordinary ones up is only tested.
- No culprit is blamed for more time than the ordinary sessions behind it waited, counting a circle's own
  ordinary members (4, 10). So nobody is blamed for holding up background sessions alone. The exact
  shares are only tested.
- An upload works blame out from its own sessions alone, or from those of one saved snapshot (3).

**Breaking its blame down,** for any snapshot:
- A culprit's parts add up exactly to its blame, by user, application, host or waiter (9).
- By user, application or host, the time only goes to that culprit's own heads or circles' members, and
  the unlisted sessions' time goes to no listed one (4).
- The rest is only tested: how much each of those sessions gets, that it's under the right name, who the
  waiters are, and that a background session's part has only what was passed to it (10).

**Placing it in time,** given the snapshot before it and whether each shows an ordinary session waiting:
- It never stands for time from before that one (5), nor for as much as two of the collector's intervals.
- It continues an incident exactly when both show such waiting and it came within one and a half intervals.
- The rest is only tested: finding the snapshot before it, leaving out of incidents one in which only
  background sessions wait, and correcting the one after a late snapshot.

**Accepting it,** once its body has been read and its turn has come:
- An upload is only refused if it lists a session twice, its time is taken, its token fails a second
  check, or a SQL statement fails. When its time is taken, the choice between 200 and 409 is only tested.
- It reads or writes no snapshot until it has its client's lock and its token has passed that check.
- If it succeeds and its time was free, the snapshot was handed on to be saved, as it was uploaded.
- Keeping, following and placing it never crash. That the rest doesn't is only tested, which is chiefly
  reading statements, saving breakdowns and reading a saved snapshot back.

**Keeping clients apart (6),** on every route:
- Once it has signed in, a client's request is only given that client's rows.
- Only a collector uploads, and only a reader or the consultant looks at a client.
- Nothing writes but an upload, adding a client and replacing a token.
- The rest is only tested: that a token finds the right client and role, and that a SQL statement keeps to
  the rows that it was given.

**Mistyped questions (12).** No route that only reads, apart from `/healthz`, gives an answer until it has
checked the query against a list of parameters. That the check works, and that each list has just those that
its route takes, is only tested.

### Checked by the database at every commit
- Each snapshot's saved blame adds up to its waiting (1).
- Each saved split's parts add up to the time that it's a split of (9).
- No two of a client's snapshots stand for the same millisecond (5). Those that were saved before
  this check existed are checked once, when it's added.

### Only tested
- The exact share that each head or circle gets. That's compared with plain versions, on all the ways
  in which four sessions can wait for each other, and to the millisecond on drawn snapshots of up to 60.
- All that's done in SQL, and all that a page shows (1 to 5). Rankings, incidents, periods and
  snapshots' pages are compared with a plain version, on drawn histories of two clients. Those have
  chains, circles, idle heads, unlisted blockers, reused ids, and snapshots with and without background
  sessions (10). They're uploaded out of order and with repeats. Simpler histories are tried under
  simultaneous uploads, crashes and lost connections. Others, of snapshots that stand for a few
  milliseconds, have their saved rows compared with those of the same uploads in order (5, 11).
- Breakdowns (4 to 6, 9). Their parts, order, pages and periods are compared with the plain version on
  those drawn histories, and one is read during uploads. Time zones and older data are tried on examples.
- That no route shows or changes another client's data, and that no reply or refusal to one client
  depends on another's snapshots (6). How long a reply takes isn't compared.
- That nothing is saved with a token once it has been replaced, even by an upload that was under way.
- Which statements are ranked as one, and which never are (7, 8). That's tried on drawn statements,
  lists, branches, names, operators, comments and autovacuum's tables, each with the shape that it should
  have, and on lists cut at every byte. A culprit's kind and fingerprint are tried on examples.
- That any statement has a shape, on drawn text and on every short run of some awkward pieces.
- The largest snapshots, the longest statements, a backlog behind a large snapshot, breakdowns of 50,000
  snapshots, and requests that are held up for 10 s, on the built server. The scripts in test/ need
  Python 3.11, psql, pgbench and pg_dump.
- The collector (13, 14), as it's shown above, on a real Postgres and without a superuser. It's tried on a
  freeze that uses up the connections, with either side failing, on real deadlocks, and on five busy loads
  that have no circle. In drawn queues that stand still, its waits are compared with `pg_blocking_pids`.
  Marking autovacuum, prepared transactions and other users' sessions aren't tried.
- That a request stays within its time and memory. An upload or a snapshot's page may use up to 1 GiB,
  and the largest take about 450 MB.
