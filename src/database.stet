// The tables. Every statement in the program is checked against them.
import server/db
import server/db_rules

pub type Migrations {}

// At startup the server runs any of these that it hasn't run before. To change a table, add a step
// at the end, and never edit one that has run.
pub Migrations is db.Schema {
  steps = [
    // Another app has another id, so neither starts on the other's database.
    db.app_id("3d394db82492e809"),
    db.step(
      "create_client",
      "create table client (id bigserial primary key, name text not null unique)",
    ),
    db.step(
      "create_token",
      """
        create table token (
          client_id bigint not null references client,
          kind text not null,
          hash bytea not null unique,
          primary key (client_id, kind))
        """,
    ),
    // The columns from has_circular_wait on are worked out again if the snapshot before changes.
    db.step(
      "create_snapshot",
      """
        create table snapshot (
          client_id bigint not null references client,
          taken_at timestamptz not null,
          interval_ms bigint not null,
          sessions text not null,
          waiting_sessions bigint not null,
          has_circular_wait boolean not null,
          covered_ms bigint not null check (covered_ms > 0),
          waited_ms bigint not null generated always as (waiting_sessions * covered_ms) stored,
          part text not null check ((part = 'quiet') = (waiting_sessions = 0)),
          primary key (client_id, taken_at))
        """,
    ),
    db.step(
      "create_blame",
      """
        create table cause (
          client_id bigint not null references client,
          fingerprint text not null,
          kind text not null,
          statements text[] not null,
          primary key (client_id, fingerprint));
        create table blame (
          client_id bigint not null,
          taken_at timestamptz not null,
          fingerprint text not null,
          ms bigint not null check (ms > 0),
          primary key (client_id, taken_at, fingerprint),
          foreign key (client_id, taken_at) references snapshot,
          foreign key (client_id, fingerprint) references cause)
        """,
    ),
    db_rules.always(
      "blame_adds_up",
      "snapshot",
      """
        waited_ms = (
          select coalesce(sum(ms), 0) from blame
          where client_id = snapshot.client_id and taken_at = snapshot.taken_at)
        """,
    ),
    db.step(
      "index_incidents",
      """
        create index snapshot_opens on snapshot (client_id, taken_at) where part = 'opens';
        create index snapshot_breaks on snapshot (client_id, taken_at) where part <> 'continues'
        """,
    ),
    db_rules.on_insert("new_time_counts_once", "snapshot", fits_between_neighbors).ignorable(),
    db_rules.on_update("changed_time_counts_once", "snapshot", fits_between_neighbors).ignorable(),
    // Those rules only see later writes, so this reads what was saved before them.
    db.step(
      "check_saved_time_counts_once",
      """
        do $$ begin
          if exists (
            select from (
              select covered_ms,
                taken_at - lag(taken_at) over (partition by client_id order by taken_at) as gap
              from snapshot) placed
            where covered_ms * interval '1 millisecond' > gap)
          then raise exception 'two saved snapshots stand for the same time'; end if;
        end $$
        """,
    ).ignorable(),
    // A label's keys have the client last. Otherwise Postgres may search the wrong one for all of a
    // client's labels, if the client is newer than its statistics. A split's arrays aren't
    // compressed, or checked by db_rules, since either takes seconds for the largest snapshots.
    db.step(
      "create_split",
      """
        create table label (
          client_id bigint not null references client,
          id bigserial,
          fingerprint text collate "C" not null,
          name text collate "C" not null,
          primary key (id, client_id),
          unique (fingerprint, client_id));
        create function array_sum(items bigint[]) returns numeric language sql immutable
          as 'select coalesce(sum(item), 0) from (select unnest(items) as item) each';
        create table split (
          client_id bigint not null,
          taken_at timestamptz not null,
          fingerprint text not null,
          aspect text not null,
          ms bigint not null,
          label_ids bigint[] not null,
          label_ms bigint[] not null check (0 < all(label_ms)),
          check (cardinality(label_ids) = cardinality(label_ms)),
          constraint split_adds_up check (array_sum(label_ms) = ms),
          primary key (client_id, taken_at, fingerprint, aspect),
          foreign key (client_id, taken_at) references snapshot);
        alter table split alter label_ids set storage external, alter label_ms set storage external
        """,
    ),
  ]
}

// The time that a snapshot stands for overlaps neither neighbor's. An exclusion constraint could
// say so too, but uploads would have to stop while its index was built.
const fits_between_neighbors: Literal = """
  coalesce(new.taken_at - new.covered_ms * interval '1 millisecond' >= (
    select earlier.taken_at from snapshot earlier
    where earlier.client_id = new.client_id and earlier.taken_at < new.taken_at
    order by earlier.taken_at desc limit 1), true)
  and coalesce(new.taken_at <= (
    select later.taken_at - later.covered_ms * interval '1 millisecond' from snapshot later
    where later.client_id = new.client_id and later.taken_at > new.taken_at
    order by later.taken_at limit 1), true)
  """
