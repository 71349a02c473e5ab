# Notes

## Open questions
None.

## Rules that must always hold
1. The milliseconds blamed on culprits and circular waits add up exactly to the waiting observed.
2. A session that is itself waiting is never named as the head of a chain, even a background one.
3. Links from different snapshots are never joined into one chain.
4. A session is never blamed if nobody was waiting for it.
5. No millisecond is counted twice, and the answers are the same however late, often or out of order
   the snapshots are uploaded.
6. A client never sees or changes another client's data.
7. Runs of one statement that differ only in their values, or in how many values, rows or alike
   neighboring branches they list, are one entry in a ranking. README.md gives the limits.
8. Statements that differ in a table, a column, a function or an operator, before any cut, are never
   one entry. A sign is part of its value, and not an operator.
9. In every breakdown, the parts of all its pages add up exactly to the culprit's `blamed_ms` in the
   same period's ranking.
10. A user, application or host is only blamed for a session of its own that was a head, or in a
    circle, in that very snapshot.
11. A breakdown is the same however late, often or out of order the snapshots were uploaded, and never
    depends on another client's.
12. No millisecond of a background session's own waiting is counted or blamed on anyone.
13. Uploads with no background session get the same answers as they did before there was such a mark.
14. A running collector keeps recording through a freeze, and uploads nothing for a time that it
    couldn't see.
15. The collector reports no circle whose members weren't all waiting for each other at one moment.
16. A mistyped query parameter is never silently ignored, on any `GET` route but `/healthz`.
17. A snapshot has `has_circular_wait` exactly when its page has a circle among its culprits, and an
    incident exactly when one of its snapshots has it. One that an older version saved wrongly stays so,
    until a late snapshot has it worked out again.

## Other rules
- Each ordinary session that a snapshot shows waiting is taken to have waited since the snapshot
  before. If one was missed, it's taken to have waited for one interval of the collector's.
- When a session waits for several, they get equal shares of the blame.
- A circle that also waits for a session outside it takes the blame alone, since it would be just as
  stuck without that session.
- A client has one database. The consultant adds a client for each, since two databases' snapshots
  under one client would be taken for one database's.
- Data is kept for good. Nothing deletes a snapshot or a client, and there's no quota, since only
  collectors that the consultant has let in can upload.
- A snapshot follows the one before it if it's at most one and a half of its own intervals later.
  Otherwise one was missed.
- An incident is a run of snapshots that follow each other and all show an ordinary session waiting,
  whoever is to blame. A late snapshot can join two incidents or split one, and changes the blame for
  the next snapshot.
- An incident's duration includes the time that its first snapshot stands for, so it begins a little
  before `first_seen_at`.
- A period has the snapshots that were taken in it, each with all of its time. It lists the whole of
  each incident that has one of them. Its ends are rounded down to the millisecond, as their times are.
- A waiting session passes on the time of those behind it along with its own. Odd milliseconds go to
  the blockers with the lowest ids, and a head whose share comes to nothing isn't named.
- Whether a session is waiting goes by its `waits_for` alone, whatever its state. One that waits for
  itself is a circle of one, and circles that share a session are one circle.
- A background session's waits are links like any others. Partway along a chain it passes on the time
  of the ordinary sessions behind it, and by waiter that time goes under its statement if it waits
  directly for the culprit.
- A background session in a circle is one of its members, in the ranking's entry and on the snapshot's
  page. Its names only get what was passed to it from outside. A circle that gets no time isn't named.
- A blocker that isn't listed is never named as a head, since it may be waiting too. Its time counts
  in `culprit_ms`, as `unlisted`.
- Strings and comments are read as Postgres reads them, so a backslash only escapes in `E'…'`, and
  `/* */` comments nest.
- A snapshot keeps the ranking entries that it was saved under, even if the rules for ranking
  statements as one have changed since, until a late snapshot changes the time that it stands for
  or whether it opens an incident. Its own page always has the fingerprints of today's rules, which
  may then not be the ranking's.
- A circle is ranked by the set of its members' statements. A ranking shows up to 16 of them, and up
  to 2,000 bytes of each statement.
- Waiters whose statements only differ after the 2,000 bytes that are shown are two parts with the
  same name. If they also tie, their order is arbitrary, but always the same.
- A waiter is known by its statement alone, whatever its state. One with no statement is named `""`,
  as in a ranking, and not null.
- A zone's name is compared exactly, case and all. One that's unknown or empty gets 400 whatever `by`
  is. An hour that comes twice, as the clocks go back, is one part.
- Only sessions that wait or are waited for are kept. Their statements are kept as they were sent,
  values and all, and a snapshot shows them so.
- A snapshot is known by its time, to the millisecond. Sending it again gets 200, and sending one with
  other waits, names or background marks, or another interval, for that time gets 409. So names and
  marks can't be added to a snapshot that was saved without them.
- A snapshot is refused with 400 if it lists a session twice, is from before 1970, has an interval
  outside 1 ms to an hour, or has a NUL in a statement that would be kept. A name that's over 255
  bytes or has a NUL is refused even on a session that wouldn't be kept, and so is a bad `background`.
- A client's uploads take turns. One that isn't done within 30 s gets 503, and is safe to send again.
- Once the consultant has a collector's new token, the old one saves nothing more, and its uploads
  that were still waiting get 401. A reader's request that had already begun is still answered.
- A parameter that a route doesn't take gets its 400 even if it's empty, and even if the snapshot, incident
  or culprit isn't there. Only the first is named. A `POST` ignores its query.
- On the last page, a ranking's or a breakdown's `next` is null, and a list has no `next`.
- The server won't start on an older database in which two of a client's snapshots stand for the same
  time. It logs that the migration `check_saved_time_counts_once` was rejected.
- Clients' names are unique. Asking about another client gets 404, and using the wrong kind of token
  gets 403.
