// The tables. Every statement in the program is checked against them.
import server/db

pub type Migrations {}

// At startup the server runs any of these that it hasn't run before. To change a table, add a step
// at the end, and never edit one that has run.
pub Migrations is db.Schema {
  steps = [
    // Another app has another id, so neither starts on the other's database.
    db.app_id("3d394db82492e809"),
    db.step(
      "create_client",
      "create table client (id bigserial primary key, name text not null unique)",
    ),
    db.step(
      "create_token",
      """
        create table token (
          client_id bigint not null references client,
          kind text not null,
          hash bytea not null unique,
          primary key (client_id, kind))
        """,
    ),
  ]
}
