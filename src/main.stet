// Who Blocked the Database: a service that follows chains of waiting database sessions to their
// head, and ranks the statements that cost everyone else the most time. Any number of copies can
// share its database. NOTES.md lists the rules that must always hold.

import cores
import keys
import settings
import system
import server/auth
import server/config
import server/db { Db }
import server/http
import server/tables
import ./access { Bearer, Role }
import ./breakdowns
import ./clients
import ./database
import ./incidents
import ./parameters
import ./rankings
import ./snapshots
import ./uploads

// A request only gets the rows of its own caller, or of a client that the consultant has named.
claim before tables.OfMember.readable(client, _) inside http.run_route, access.visible_clients {
  is_granted(client)
}

claim before tables.OfMember.writable(client, _) inside http.run_route { is_granted(client) }

claim never uses tables.OfMember.whole except [
  access.sign_in,
  access.all_clients,
  tables.OfMember.readable,
  tables.OfMember.writable,
]

spec fn is_granted(client: auth.Owner) -> Bool {
  (any http.SignedIn<Bearer>.owner(_) returned own { own.id == client.id })
    or any http.owner_for<Bearer>(_, _) returned named { named.id == client.id }
}

// A snapshot is placed among its neighbors, so a change takes its client's turn before it sees any.
claim before access.Collector.snapshots(collector) inside db.change {
  any db.Tx.lock<auth.MemberMarker>(_, locked) returned _ { locked.id == collector.client.id }
}

// A token may be replaced while a change waits for that turn, so it's checked again after the wait.
claim before access.Collector.snapshots(collector) inside db.change {
  any access.Collector.hold_token(holder, _) returned _ { holder.client.id == collector.client.id }
}

claim never uses Db.write except [uploads.upload, clients.add_client, clients.replace_token]

// A route that only reads never answers without having looked for parameters that it doesn't take.
claim before http.route_answers(_, _, answer) inside http.run_route {
  answer is :refused(_) or db.change called or parameters.allow_only returned _
}

fn add_routes(edit router: http.Router<Bearer>) {
  // A client is known by its name and a snapshot by its time, so a retry can't add a second one.
  router.ignore_idempotency_keys()
  clients.add_routes(edit router)
  uploads.add_routes(edit router)
  rankings.add_routes(edit router)
  breakdowns.add_routes(edit router)
  incidents.add_routes(edit router)
  snapshots.add_routes(edit router)
  router.health("/healthz", () => true)
}

// HOSTS lists the names that the server answers to, and DATABASE_URL names the database.
fn main() {
  system.private_file_modes()  // so that this machine's other users can't read what it saves
  host = settings.host("HOST") else "127.0.0.1"
  port = settings.port("PORT") else 8080
  consultant_token =
    Keys.get("CONSULTANT_TOKEN") else fail config.invalid("CONSULTANT_TOKEN", "it isn't set")
  if not keys.has_min_size(consultant_token, 16) {
    fail config.invalid("CONSULTANT_TOKEN", "it's under 16 bytes, so it could be guessed")
  }

  http_config = http.Config { max_body: 65_536, staff_role: Int(Role.consultant) }

  // Check the settings first, since a migration can't be undone.
  http_config.validate(host)

  // A client's uploads take turns by a lock, which access.Collector takes. So a backlog that's sent
  // all at once waits in line, where serializable transactions would keep undoing each other.
  var opened = db.open_from_settings(db.all_read_committed())

  // A transaction is idle while its snapshot is worked out, or another's on the same core. That can
  // take seconds, so it gets as long as a request does.
  opened.idle_transaction_timeout = 30s
  opened.migrate<database.Migrations>()

  // Up to four cores serve requests. They share what's created above, and the database's
  // connections. Each has its own copy of anything that's created inside this call
  // (`stet doc SERVICE.cores`).
  cores.each(config.core_count(port), _ => {
    with Db = opened {
      http.serve(
        host,
        port,
        http_config,
        request => access.sign_in(request, consultant_token),
        http.json_errors,
        add_routes,
      )
    }
  })
}
