#!/usr/bin/env python3
"""Runs the built server on the longest statements that it takes."""
from large_uploads import check_adds_up
from service import MAX_BODY, running_server, session

# Each is repeated to fill an upload, and would show memory or time that grows too fast.
PIECES = {
    "brackets": "(",
    "nested lists": "in(",
    "rows": "(-1::int,now()),",
    "signs": "+-",
    "names": ";declare c1 no scroll",
    "branches": "case when a=1 then 2 when a=3 then 4 else ",
    "defaults": "(default,1,a),(1,default,b),",
}

with running_server():
    for name, piece in PIECES.items():
        statement = "values " + piece * ((MAX_BODY - 400) // len(piece))
        check_adds_up(name, [session(0, [], statement), session(1, [0])])
    check_adds_up("autovacuum", [session(0, [], "autovacuum: VACUUM " + "T" * (MAX_BODY - 400)), session(1, [0])])
