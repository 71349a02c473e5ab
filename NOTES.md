# Notes

## Open questions
The spec is silent on these. Each has the answer that the program gives today.

- **How long did a session wait, if all we have is snapshots?** Each session that a snapshot shows
  waiting is taken to have waited since the snapshot before. If one was missed, it's taken to have
  waited for one interval of the collector's.
- **Who is to blame when a session waits for several?** They get equal shares.
- **Who is to blame when a circle also waits for a session outside it?** The circle alone, since it
  would be just as stuck without that session.
- **Can a client have several databases?** No. The consultant adds a client for each, since two
  databases' snapshots under one client would be taken for one database's.
- **How long is data kept?** For good. Nothing deletes a snapshot or a client, and there's no quota,
  since only collectors that the consultant has let in can upload.

## Rules that must always hold
1. The milliseconds blamed on culprits and circular waits add up exactly to the waiting observed.
2. A session that is itself waiting is never named as the head of a chain.
3. Links from different snapshots are never joined into one chain.
4. A session is never blamed if nobody was waiting for it.
5. No millisecond is counted twice, and the answers are the same however late, often or out of order
   the snapshots are uploaded.
6. A client never sees or changes another client's data.
