# Who Blocked the Database

An HTTP service on Postgres that follows chains of waiting database sessions to their head, and
ranks the statements that cost everyone else the most time.
