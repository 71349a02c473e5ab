// What the database itself refuses, whichever route might try it.
import error
import keys
import server/scenarios
import ../main { fake_keys, with_server }
import ./calls { Client, add_client, parts, write_directly }
import ./samples { at, jam }

with scenarios
with Keys, keys.KeyChecks = fake_keys()

test "the database refuses blame that doesn't add up" {
  with_server(() => {
    _ = add_client("acme").upload(0, jam("vacuum full t"))
    expect write_directly("update blame set ms = ms + 1") fails error.Error { .. }
    expect write_directly("delete from blame") fails error.Error { .. }
    expect write_directly("update blame set ms = ms + 0") == 1
  })
}

// Saves a quiet snapshot, as a faulty route might.
fn insert_quiet(client: Client, ms: Int, covered_ms: Int) -> Int {
  write_directly("""
    insert into snapshot (client_id, taken_at, covered_ms, interval_ms, sessions, waiting_sessions,
      has_circular_wait, part)
    values ({client.id}, {at(ms)}, {covered_ms}, 1000, '[]', 0, false, 'quiet')
    """)
}

fn move_snapshot(ms: Int, to_ms: Int, covered_ms: Int) -> Int {
  write_directly(
    "update snapshot set taken_at = {at(to_ms)}, covered_ms = {covered_ms} where taken_at = {at(ms)}"
  )
}

test "the database refuses to let two of a client's snapshots stand for the same millisecond" {
  with_server(() => {
    (acme, bolt) = (add_client("acme"), add_client("bolt"))
    for ms in [0, 3000] { _ = acme.upload(ms, []) }
    expect insert_quiet(acme, 2000, covered_ms: 2001) fails error.Error { .. }
    expect insert_quiet(acme, 2001, covered_ms: 1) fails error.Error { .. }
    expect insert_quiet(bolt, 2001, covered_ms: 1) == 1
    expect insert_quiet(acme, 2000, covered_ms: 2000) == 1

    expect move_snapshot(3000, to_ms: 3000, covered_ms: 1001) fails error.Error { .. }
    expect move_snapshot(0, to_ms: 1, covered_ms: 1000) fails error.Error { .. }
    expect move_snapshot(3000, to_ms: 2999, covered_ms: 999) == 1
  })
}

// Saves a split of each blame by host, as a faulty route might.
fn insert_split(ms: Int, label_ms: [Int]) -> Int {
  write_directly("""
    insert into split
    select client_id, taken_at, fingerprint, 'host', {ms}, array[1, null], {label_ms}::bigint[] from blame
    """)
}

test "a split that doesn't add up is refused, and one of another time than its blame isn't used" {
  with_server(() => {
    acme = add_client("acme")
    _ = acme.upload_head(`"user":"app"`)
    expect insert_split(1000, [500, 501]) fails error.Error { .. }
    expect insert_split(1000, [1000, 0]) fails error.Error { .. }
    expect insert_split(1000, [1000]) fails error.Error { .. }
    expect insert_split(1001, [500, 501]) == 1
    expect write_directly("update split set ms = 1000") fails error.Error { .. }

    expect parts(acme.break_down("by=host")) == ["null 1000"]
  })
}
