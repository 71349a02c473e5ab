# Who Blocked the Database

This service tells a tuning consultant why a client's database freezes. It follows chains of waiting
sessions to their head, and ranks the statements that cost everyone else the most time.

A small collector runs beside the client's Postgres database, and uploads a *snapshot* of its sessions
each second. The service blames the waiting in each snapshot on a *head*, which is a session that holds
others up and waits for nobody, or on a *circle* of sessions that wait for each other. Those are the
*culprits*. It joins consecutive snapshots that show waiting into *incidents*, and shows each client its
own ranking. Each culprit can be broken down by who it was, what it stopped, and when.

## Trying it
You need Stet, Postgres 14 or later, openssl, and curl 7.82 or later. Paste all of this into bash, in
this folder. It starts the server on a throwaway database, adds a client and gets its two tokens. Then it
uploads a snapshot in which 9 waits for 8, which waits for 7, and asks who is to blame and what they stopped.

```sh
stet build
export CONSULTANT_TOKEN=$(openssl rand -hex 16)
DATABASE_URL= DATA=$(mktemp -d) kit/bin/with-database tmp/main > tmp/server.log 2>&1 &
SERVER=$!
curl -s -o /dev/null --retry 60 --retry-delay 1 --retry-connrefused 127.0.0.1:8080/healthz

api() { curl -s -w '\n' "127.0.0.1:8080$2" -H "Authorization: Bearer $1" "${@:3}"; }
field() { grep -o "\"$1\":\"[^\"]*" | cut -d'"' -f4; }

api $CONSULTANT_TOKEN /clients --json '{"name": "Acme"}'
COLLECTOR=$(api $CONSULTANT_TOKEN /clients/1/tokens/collector -X POST | field token)
READER=$(api $CONSULTANT_TOKEN /clients/1/tokens/reader -X POST | field token)

api $COLLECTOR /snapshots --json '{
  "taken_at": "2027-01-04T15:00:00Z", "interval_ms": 1000, "sessions": [
    {"id": 7, "state": "idle_in_transaction", "statement": "UPDATE stock SET n = 5"},
    {"id": 8, "state": "active", "statement": "ALTER TABLE stock ADD note text", "waits_for": [7]},
    {"id": 9, "state": "active", "statement": "SELECT * FROM stock", "waits_for": [8]}]}'

api $READER /clients/1/culprits
FINGERPRINT=$(api $READER /clients/1/culprits | field fingerprint)
api $READER "/clients/1/culprits/$FINGERPRINT?by=waiter"
```

It prints four answers, each on one line. The ranking blames session 7's forgotten transaction for two
seconds of waiting, and the breakdown shows that it was the `ALTER TABLE` that it stopped.

```json
{"id": 1, "name": "Acme"}

{"taken_at": "2027-01-04T15:00:00.000Z", "waiting_sessions": 2}

{"waited_ms": 2000, "culprit_ms": 2000, "circular_ms": 0, "culprits": [
  {"kind": "idle_in_transaction", "statements": ["update stock set n = ?"], "blamed_ms": 2000, "snapshots": 1,
   "first_seen_at": "2027-01-04T15:00:00.000Z", "last_seen_at": "2027-01-04T15:00:00.000Z",
   "fingerprint": "94868a8ed50d62854ae8432da8296743f370d077d0b9c73a814b2a96329b2b0e"}], "next": null}

{"culprit": {"kind": "idle_in_transaction", "statements": ["update stock set n = ?"], "blamed_ms": 2000,
   "snapshots": 1, "first_seen_at": "2027-01-04T15:00:00.000Z", "last_seen_at": "2027-01-04T15:00:00.000Z",
   "fingerprint": "94868a8ed50d62854ae8432da8296743f370d077d0b9c73a814b2a96329b2b0e"},
 "parts": [{"name": "alter table stock add note text", "blamed_ms": 2000, "snapshots": 1,
   "worst_at": "2027-01-04T15:00:00.000Z"}], "next": null}
```

When you've finished, stop the server with `kill $SERVER`.

## Running it for a client
Run `tmp/main` with these settings. It makes its own tables.

| Setting | Rule |
|-|-|
| `DATABASE_URL` | This is the address of the Postgres database, 14 or later, that the service keeps its data in. |
| `CONSULTANT_TOKEN` | Whoever sends this can add clients and read all of their data. If it isn't set, or has under 16 bytes, the server says so and exits with 2. |
| `HOST`, `PORT` | The server listens there. They're 127.0.0.1 and 8080 unless they're set. |
| `HOSTS` | This lists the names that the server is called by, with commas between them and no ports. A request for any other name gets 421, unless that's an IP address or has no dot. `*.example.com` stands for any one label there. If it's `*` or isn't set, any name is accepted. |

Add a client and get its tokens as above. Each is shown once, and asking again replaces it. The
collector's token can only upload, and the reader's can only read.

Then put the address of the client's Postgres database (14 or later) in `WATCHED_URL`, start the collector
once, and leave it running. It needs Python 3.8 or later, and psql.

    COLLECTOR=$COLLECTOR ./collector.py "$WATCHED_URL" http://127.0.0.1:8080

Its user needn't be a superuser, but has to see everyone's statements, as after
`GRANT pg_read_all_stats TO watcher`. Connect it to Postgres itself, and not through a pooler.

## What's proved and what's tested
For any one snapshot, it's proved that the blame adds up exactly to the waiting, that a waiting session is
never named as a head, and that no other snapshot's links are used. Saving that blame, adding it up over
many snapshots and showing it are only tested, though the database also checks some sums. Which statements
count as one is only tested, and so is the collector.

`stet prove` checks the proofs, and `stet test --scripts` runs the tests. Its scripts need what the example
does, and Python 3.11, psql, pgbench and pg_dump.

Below, the numbers are those of the rules in NOTES.md. A session is *ordinary* unless it's marked as a
[background session](#background-sessions), whose waiting nobody minds.

### Proved
**A snapshot keeps the right sessions.** Exactly those that wait or are waited for are kept, each with the
state, the statement, the names, the background mark and the waits that were uploaded.

**Its waiting is blamed fairly.**
- The blame adds up exactly to the waiting, which is the time that the snapshot stands for, once for each
  ordinary session that waits (1, 10). Grouping it into a ranking's entries loses none, and gives each
  entry just its own.
- A head is a session as it was uploaded, with that state, statement and names. It waits for nobody,
  and another session in that upload is waiting for it (2, 4).
- Each member of a reported circle waits, directly or not, for itself and for all the others. No
  member is left out, even a background one, and no circle that has an ordinary member is missed.
  Finding a circle of background sessions that holds ordinary ones up is only tested.
- No culprit is blamed for more time than the ordinary sessions behind it waited, counting a circle's own
  ordinary members (4, 10). So nobody is blamed for holding up background sessions alone. The exact
  shares are only tested.
- An upload works blame out from its own sessions alone, or from those of one saved snapshot (3).

**Its blame is broken down with nothing lost.**
- A culprit's parts add up exactly to its blame, by user, application, host or waiter (9).
- By user, application or host, the time only goes to that culprit's own heads or circles' members, and
  the unlisted sessions' time goes to no listed one (4).
- The rest is only tested: how much each of those sessions gets, that it's under the right name, who the
  waiters are, and that a background session's part has only what was passed to it (10).

**It's placed in time correctly,** given the snapshot before it and whether each shows an ordinary
session waiting.
- It never stands for time from before that one (5), nor for as much as two of the collector's intervals.
- It continues an incident exactly when both show such waiting and it came within one and a half intervals.
- The rest is only tested: finding the snapshot before it, leaving out of incidents one in which only
  background sessions wait, and correcting the one after a late snapshot.

**A good upload is accepted,** once its body has been read and its turn has come.
- An upload is only refused if it lists a session twice, its time is taken, its token fails a second
  check, or a SQL statement fails. When its time is taken, the choice between 200 and 409 is only tested.
- It reads or writes no snapshot until it has its client's lock and its token has passed that check.
- If it succeeds and its time was free, the snapshot was handed on to be saved, as it was uploaded.
- Keeping, following and placing it never crash. That the rest doesn't is only tested, which is chiefly
  reading statements, saving breakdowns and reading a saved snapshot back.

**Every route keeps clients apart (6).**
- Once it has signed in, a client's request is only given that client's rows.
- Only a collector uploads, and only a reader or the consultant looks at a client.
- Nothing writes but an upload, adding a client and replacing a token.
- The rest is only tested: that a token finds the right client and role, and that a SQL statement keeps to
  the rows that it was given.

**A question is checked for mistyped parameters (12).** No route that only reads, apart from `/healthz`, gives
an answer until it has checked the query against a list of parameters. That the check works, and that each
list has just those that its route takes, is only tested.

### Checked by the database at every commit
- Each snapshot's saved blame adds up to its waiting (1).
- The parts that are saved for a breakdown add up to the time that they're parts of (9).
- No two of a client's snapshots stand for the same millisecond (5). Those that were saved before
  this check existed are checked once, when it's added.

### Only tested
- The exact share that each head or circle gets is compared with slow, plain versions. That's done on all the
  ways in which four sessions can wait for each other, and to the millisecond on random snapshots of up to 60.
- Rankings, incidents, periods and snapshots' pages are compared with a plain version, on random histories of
  two clients (1 to 5, 11). Those have chains, circles, idle heads, unlisted blockers, reused ids, and
  snapshots with and without background sessions (10). They're uploaded out of order and with repeats.
- Simpler histories are tried under simultaneous uploads, crashes and lost connections. Others, of snapshots
  that stand for a few milliseconds, have their saved rows compared with those of the same uploads in order (5).
- Breakdowns' parts, order, pages and periods are compared with the plain version on those random histories,
  and one is read during uploads (4 to 6, 9). Time zones and older data are tried on examples.
- Every route is tried for showing or changing another client's data, and for a reply or refusal that
  depends on another's snapshots (6). How long a reply takes isn't compared.
- Tests check that nothing is saved with a token once it has been replaced, even by an upload that was under way.
- Which statements are ranked as one, and which never are, is tried on random statements, lists, branches,
  names, operators, comments and autovacuum's tables, and on lists cut at every byte (7, 8). A culprit's kind
  and fingerprint are tried on examples.
- Random text, and every short run of some awkward pieces, is tried for crashing the reading of statements.
- The built server is tried on the example above, the largest snapshots, the longest statements, a backlog behind
  a large snapshot, breakdowns of 50,000 snapshots, and requests that are held up for 10 s. Each request has to
  stay within its time and memory. An upload or a snapshot's page may use up to 1 GiB, and the largest take
  about 450 MB.
- The collector is run as it's shown above, on a real Postgres and without a superuser (13, 14). It's tried on a
  freeze that uses up the connections, with either side failing, on real deadlocks, and on five busy loads
  that have no circle. In random queues that stand still, its waits are compared with `pg_blocking_pids`.
  Marking autovacuum, prepared transactions and other users' sessions aren't tried.

## Routes
| Route | Who | What |
|-|-|-|
| `POST /clients` | consultant | Adds a client |
| `POST /clients/:id/tokens/:kind` | consultant | Replaces its `collector` or `reader` token |
| `POST /snapshots` | collector | Saves a snapshot, of up to 20,000 sessions and 16 MiB |
| `GET /clients` | consultant, reader | Every client, or the reader's own |
| `GET /clients/:id/culprits` | consultant, reader | The ranking, with the costliest first |
| `GET /clients/:id/culprits/:fingerprint?by=…` | consultant, reader | One culprit's time, in parts |
| `GET /clients/:id/incidents` | consultant, reader | The incidents, with the latest first |
| `GET /clients/:id/incidents/:time` | consultant, reader | The incident that was going on then, and its own ranking |
| `GET /clients/:id/snapshots` | consultant, reader | The snapshots, with the earliest first |
| `GET /clients/:id/snapshots/:time` | consultant, reader | One snapshot's heads, circles and waits |
| `GET /healthz` | anyone | Whether the server is up |

A client's three lists take a period, as `?from=2027-01-04T12:00:00Z&to=2027-01-04T18:00:00Z`, which
leaves out its end. Every list and ranking takes a `limit`, and an `after` that's the last page's
`next`. A page has up to 1,000 snapshots, or 100 of anything else. That's also the default `limit`, and
a larger one gets 400. A ranking's totals are of all its pages, and `waited_ms` is `culprit_ms` plus
`circular_ms`.

On every `GET` route but `/healthz`, a query parameter that the route doesn't take gets 400, with its name
in `field`. So does an empty `from` or `to`. An empty `after` is the first page. A 401, 403 or 404 for the
token comes before either.

Each page of a ranking is worked out when it's asked for. So if snapshots arrive while you read, the
pages' totals may differ, a culprit that climbs past the place you've reached is on none of them, and
one that a late snapshot lowers may be on two. For pages that agree, ask for a period that has ended
and whose snapshots have all arrived.

A session's `state` is `active`, `idle` or `idle_in_transaction`. It may have a `user`, an `application`
and a `host`, each of up to 255 bytes and with no NUL. Missing, null and empty all mean unknown. Names
are compared exactly, and never change a ranking.

A culprit's `kind` is one of:

| Kind | The chain ended at | Its `statements` |
|-|-|-|
| `running` | A session that was running a statement | That statement |
| `idle_in_transaction` | An idle session that had left a transaction open | The last that it ran |
| `idle` | An idle session that held a lock outside a transaction | The last that it ran |
| `circular_wait` | Sessions that were waiting for each other | Theirs |
| `unlisted` | A session that the snapshot doesn't list | None |

## Limits to know about
- A parallel query counts as waiting once for each worker.
- A queue of about 2,000 sessions for one row makes a snapshot of over 16 MiB, which gets 413. That's because
  each of them waits for all that are ahead of it.
- A byte that isn't UTF-8 gets a whole upload refused with 400.
- A freeze in which every other snapshot is missed becomes many incidents, with half its time.
- Statements are kept as they were sent. So any secrets in them are kept for good, and are shown on a
  snapshot's page.

The sections below give the limits of the collector, of breakdowns, and of ranking statements as one.

## The collector
The collector keeps one connection open, named `who-blocked-collector`, and takes a snapshot on it each
second, so it goes on while the database lets nobody new in. If that's lost, it tries each second to connect
again. It uploads nothing for a time that it couldn't see. Uploads never hold up a snapshot, and one that gets
no answer, or a 408, 429, 502, 503 or 504, is sent again until it's saved. It prints whatever goes wrong.

It can still miss these:
- Whatever happens while it has no connection. If it's started, or loses its connection, while the database
  is full, it sees nothing until one is free. A connection that goes silent takes 10 s to give up on.
- Whatever happens while its own query is held up, as by a lock on `pg_authid`. It tries again after 8 s.
  Thousands of sessions in one queue may slow it down too. Any gap of over 1.5 s splits an incident.
- Requests that the database turned away, waits that begin and end between two snapshots, and waits for
  anything but a lock in `pg_locks`.
- Snapshots that hadn't been uploaded when it was stopped. It keeps up to 256 MiB of those in memory, and
  then drops the oldest.
- A snapshot that gets any other refusal, as when it's too large or the token has been replaced.

A snapshot's waits are all of one moment, so a circle's members really were waiting for each other.
Postgres can't show everything for that moment, so the rest is read a few milliseconds later:
- **States and statements.** A session whose state has changed by then is sent as `active`, with the
  statement that it has by then. So `idle` and `idle_in_transaction` are always true of that moment. But
  where transactions only last milliseconds, a pause in one can count as `running`, and the blame can go
  to a later statement of the same session, such as `COMMIT` or the next `BEGIN`. A session that has
  ended by then isn't listed.
- **Who is ahead in a queue.** That's only sent for two sessions that are both still in the same waits
  afterward. If that leaves a waiter with no blocker, it's sent as waiting for the holders that its queue
  waits for. Any that are waiting too are left out, and if that's all of them its time is `unlisted`. If
  Postgres reorders a queue just then, as it may to undo a real circle, the new order is sent.

## Background sessions
Give a session `"background": true` if nobody minds that it waits. The collector marks autovacuum
workers and `pg_dump`. Missing, null and false all mean an ordinary session, and any other value gets
400. The mark is for that snapshot alone, whose page shows it on just the sessions that have it.

A background session adds nothing to `waiting_sessions`, `peak_waiting_sessions` or `waited_ms`, and
nobody is blamed for its time. A snapshot in which only background sessions wait is part of no incident.

The mark is no excuse for holding ordinary sessions up:

| A background session that's | Then |
|-|-|
| A head | It's blamed for their time, under the same entry as an ordinary one |
| Partway along a chain | It passes their time on to those it waits for, so it can be a part in `by=waiter` |
| In a circle | It's still a member, and the circle has the same entry |

A circle of background sessions that gets no ordinary session's time isn't a culprit, and doesn't set
`has_circular_wait`. Snapshots that were saved before there was a mark have no background sessions.

## Breaking a culprit down
Take an entry's `fingerprint` from the ranking. A breakdown takes a period, `limit` and `after` as a
ranking does, and its pages too are each worked out when they're asked for. The example above ends with one.

`culprit` is the entry as the period's ranking shows it, and the parts of all the pages add up to its
`blamed_ms`. A part's `name` is null if it's unknown. `snapshots` is how many gave it any time, and
`worst_at` is the one that gave it the most, or the earliest of several. The costliest part comes
first, and ties go by the name's bytes, with null last.

| `by` | The time goes to |
|-|-|
| `user`, `application`, `host` | The head's own name. In a circle, each member's name takes its own waiting and what was passed to it from outside. Unlisted sessions have no names |
| `waiter` | The statement of each session that waits directly for the culprit, which brings the time of those behind it too. A circle's members bring their own waiting. Statements count as one, and are shown, as in a ranking |
| `hour` | The hour of the day in which the snapshot was taken, from `"00"` to `"23"`. That's in UTC, unless you give an IANA name as in `&zone=Europe/Berlin`. Summer time counts |

A missing or unknown `by` gets 400, and so does an unknown `zone`. A fingerprint that has no blame in
the period gets 404.

The limits:
- Snapshots that were saved before there were breakdowns still count, but their users, applications
  and hosts are unknown. So are their waiters, until a late snapshot has one worked out again.
- A breakdown over 50,000 snapshots of 30 waiting sessions takes about a second, with up to 150,000
  different parts. If all 1,500,000 waiters' statements are different, `by=waiter` takes 6 s.
- The zones' rules are built into the program. If a country changes its own, it has to be built again
  with a Stet that knows them.

## Which statements are ranked as one
Statements are one entry if they differ only in values, how many values or rows they list, comments,
spacing or case. A ranking shows each value, and each list of values, as a `?`. In a `VALUES` list, an
`IN` list or an `ARRAY`, neighbors that differ only in values count as one, even if they hold a call.
So do neighboring `WHEN … THEN …` branches of one `CASE`, of either form.

A value is a string, a number with its sign, a parameter such as `$1`, or `true`, `false` or `null`,
along with any `::` casts. After `IS`, `IS NOT` or `NOT` those three words are part of the statement,
and after a dot or `AS` they're names. `DEFAULT` is a value just where it's a whole item of a row after
`VALUES`.

The name of a savepoint, a cursor or a prepared statement is a value if it has a digit in it, quoted
or not, since drivers make such names up. That goes for the name in `SAVEPOINT`, `RELEASE`,
`ROLLBACK TO`, `DECLARE … CURSOR`, `FETCH`, `MOVE`, `CLOSE`, `WHERE CURRENT OF`, `PREPARE` and
`DEALLOCATE`, also where several commands were sent together. Every other name stays.

A statement that begins with exactly `autovacuum: VACUUM ` or `autovacuum: ANALYZE ` isn't SQL, and none
of this applies to it. It's ranked and shown just as it was sent, up to the usual 2,000 bytes, also as a
waiter or a circle's member. So a table's `(to prevent wraparound)` runs have an entry of their own.

Postgres shows only a statement's first 1,023 bytes, unless `track_activity_query_size` is raised. A
statement that ends partway through a `VALUES` list, or an `IN` list of values or rows, after at least
one whole row or value, is ranked as if that list had been closed after its last whole one.

The limits:
- What was cut off can't be known. So statements that differ only after that last whole row or value
  are one entry, and a batch that was cut isn't ranked with a short one that still shows its
  `ON CONFLICT` or `RETURNING`.
- A statement that's cut anywhere else is ranked as far as it goes, so it may have an entry for each
  place of the cut. That includes a cut in the first row, in an `ARRAY`, in a `CASE`, or in an `IN`
  list that has a column, a call or a subquery for an item.
- Nothing else is a value. So `now()`, `DATE '…'`, `CAST(1 AS int)`, `(1)::int`, `ARRAY[1]` and the
  `DEFAULT` in `SET a = DEFAULT` each make another statement than a plain value would.
- Only neighbors count as one. So if a batch's rows or branches switch between `now()` and a value,
  each pattern of switches has an entry. So has each length of a chain of `OR`s, or of commands that
  were sent together.
- Repeats count as one even if they were written by hand. So a `CASE` with two price bands is ranked
  with one that has three, and `VALUES (DEFAULT, 1)` with `VALUES (1, DEFAULT)`.
- A `+` or `-` after a word that could be a column is taken for adding or subtracting. So
  `MINVALUE -1` and `MINVALUE 1` are two entries.
- A sign goes with any value, so `SET n = -$1` and `SET n = $1` are one entry.
- Only a digit from 0 to 9 marks a name as made up. So handwritten savepoints `step1` and `step2` are
  one entry, and each made-up name that happens to have no digit has its own.
- The name after `EXECUTE` always stays, since nothing else tells what ran. So a statement that was
  prepared under many names has an entry for each one's `EXECUTE`.
- A command is looked for at the start of a statement and after each `;`. So in PL/pgSQL the name in
  `THEN CLOSE c1` stays, and the type in `DECLARE a int; close float8;` is taken for a cursor's name.
- A string that's continued in new quotes on the next line is taken for two strings.
- Whatever is written as a value is one, even the table in `'stock'::regclass` or the column in
  `ORDER BY 2`.
- Outside an `IN` list or an `ARRAY`, values on both sides of a comma are always taken for a list. So
  `a + 1, 2 * b` is ranked and shown as `a + ? * b`.
- Operators are read as Postgres reads them, so `a%-1` has the operator `%-`. But a `?` is a value
  wherever one is due, as in `a=?`.
- Lists and `CASE`s are followed up to 10,000 deep, which is deeper than Postgres can parse.
- What's between dollar quotes is taken for code. So `$$red$$` and `$$blue$$` make two entries, and an
  apostrophe in such a value hides what follows it. `DO` blocks that `EXECUTE` different strings are one entry.
