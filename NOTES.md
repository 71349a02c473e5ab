# Notes

## Open questions
None.

## Rules that must always hold
1. The milliseconds blamed on culprits and circular waits add up exactly to the waiting observed.
2. A session that is itself waiting is never named as the head of a chain, even a background one.
3. Links from different snapshots are never joined into one chain.
4. A session is never blamed if nobody was waiting for it. A user, application or host is only blamed
   for a session of its own that was a head, or in a circle, in that very snapshot.
5. No millisecond is counted twice, and the answers, breakdowns included, are the same however late,
   often or out of order the snapshots are uploaded.
6. A client never sees or changes another client's data, and none of its answers depends on that data.
7. Runs of one statement that differ only in their values, or in how many values, rows or alike
   neighboring branches they list, are one entry in a ranking. README.md gives the limits.
8. Statements that differ in a table, a column, a function or an operator, before any cut, are never
   one entry. A sign is part of its value, and not an operator. README.md gives the limits.
9. In every breakdown, the parts of all its pages add up exactly to the culprit's `blamed_ms` in the
   same period's ranking.
10. No millisecond of a background session's own waiting is counted or blamed on anyone.
11. A snapshot has `has_circular_wait` exactly when its page has a circle among its culprits, and an
    incident exactly when one of its snapshots has it. One that an older version saved wrongly stays so,
    until a late snapshot has it worked out again.
12. A mistyped query parameter is never silently ignored, on any `GET` route but `/healthz`.
13. A running collector keeps recording through a freeze, and uploads nothing for a time that it
    couldn't see.
14. The collector reports no circle whose members weren't all waiting for each other at one moment.

## Other rules

### Time
- A snapshot follows the one before it if it's at most one and a half of its own intervals later, and
  then stands for the time since that one. Otherwise one was missed, and it stands for one interval.
  Each ordinary session that it shows waiting is taken to have waited for all of that time.
- An incident is a run of snapshots that follow each other and all show an ordinary session waiting,
  whoever is to blame. Its duration includes the time that its first snapshot stands for, so it begins a
  little before `first_seen_at`.
- A late snapshot can join two incidents or split one, and changes the blame for the next snapshot.
- A period has the snapshots that were taken in it, each with all of its time. It lists the whole of
  each incident that has one of them. Its ends are rounded down to the millisecond, as their times are.

### Blame
- A waiting session passes its own time, and that of the sessions behind it, in equal shares to those
  that it waits for. Odd milliseconds go to the lowest ids, and a head or a circle whose share comes to
  nothing isn't named.
- Whether a session is waiting goes by its `waits_for` alone, whatever its state. One that waits for
  itself is a circle of one, and circles that share a session are one circle.
- A circle that also waits for a session outside it takes the blame alone, since it would be just as
  stuck without that session.
- A blocker that isn't listed is never named as a head, since it may be waiting too. Its time counts
  in `culprit_ms`.

### Rankings and breakdowns
- Strings and comments are read as Postgres reads them, so a backslash only escapes in `E'…'`, and
  `/* */` comments nest.
- A snapshot keeps the ranking entries that it was saved under, even if the rules for ranking
  statements as one have changed since, until a late snapshot changes the time that it stands for
  or whether it opens an incident. Its own page always has the fingerprints of today's rules, which
  may then not be the ranking's.
- A circle is ranked by the set of its members' statements, of which a ranking shows up to 16.
- Up to 2,000 bytes of a statement are shown. Waiters whose statements only differ after that are two
  parts with the same name. If they also tie, their order is arbitrary, but always the same.
- A waiter is known by its statement alone, whatever its state. One with no statement is named `""`,
  as in a ranking, and not null.
- A zone's name is compared exactly, case and all, and a bad or empty one gets 400 whatever `by` is. An
  hour that comes twice, as the clocks go back, is one part.

### Uploads
- A snapshot is known by its time, to the millisecond. Sending it again gets 200, and sending one with
  other waits, names or background marks, or another interval, for that time gets 409. So names and
  marks can't be added to a snapshot that was saved without them.
- A snapshot is refused with 400 if it lists a session twice, is from before 1970, has an interval
  outside 1 ms to an hour, or has a NUL in a statement that would be kept. A bad name or `background`
  is refused even on a session that wouldn't be kept.
- A client's uploads take turns. One that isn't done within 30 s gets 503, and is safe to send again.
- Nothing deletes a snapshot or a client, and there's no quota, since only collectors that the
  consultant has let in can upload.
- The server won't start on an older database in which two of a client's snapshots stand for the same
  time. It logs that the migration `check_saved_time_counts_once` was rejected.

### Clients and requests
- A client has one database. The consultant adds a client for each, since two databases' snapshots
  under one client would be taken for one database's.
- A client's name has 1 to 100 characters, and is unique, case and all.
- Asking about another client gets 404, and using the wrong kind of token gets 403.
- Once the consultant has a collector's new token, the old one saves nothing more, and its uploads
  that were still waiting get 401. A reader's request that had already begun is still answered.
- A parameter that a route doesn't take gets its 400 even if it's empty, and even if the snapshot, incident
  or culprit isn't there. Only the first is named. A `POST` ignores its query.
- On the last page, a ranking's or a breakdown's `next` is null, and a list has no `next`.
