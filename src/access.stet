// Who is calling, and which rows they may reach. A statement takes each table from one of these
// functions, and the library adds the owner's condition, so a handler can't forget it.

import error
import json { Json }
import keys
import sql { Row }
import server/auth
import server/db { Tx }
import server/http { MaybeStaff, SignedIn, Staff }
import server/tables
import server/verbs

// ## Callers

// In order of rank, since the library knows a role by its number.
pub type Role = collector | reader | consultant

// A client has two tokens. The collector's lives beside its database, so that one can only upload.
pub table TokenKind | role: Role {
  collector         | :collector
  reader            | :reader
}

claim every kind: TokenKind { Int(kind.role) < Int(Role.consultant) }

pub TokenKind is Json
pub TokenKind is Row

data TokenOwner is Row { client_id: Int, kind: TokenKind }

// Whoever sent a token. Only a client's has a hash.
pub type Bearer { account: Text, token_hash: [u8; 32]? }

// The consultant's token is a setting. A client's are stored, as hashes, and sign in as its id.
pub fn sign_in(request: http.SignInRequest, consultant_token: keys.Key) -> auth.SignIn<Bearer> {
  proof = auth.verify_key("CONSULTANT_TOKEN", request.bearer(), consultant_token) catch e {
    return auth.key_unavailable(e)
  }

  if proof is not none {
    return auth.by_proof_lookup_with_id(
      proof,
      proved => :found(Bearer { account: proved.id, token_hash: none }, Int(Role.consultant)),
      bearer => bearer.account,
    )
  }

  auth.by_hash_with_id(
    request.bearer(),
    hash => {
      owner = Tokens.whole().find_by_token<TokenOwner>("hash", hash) else return :unknown
      :found(Bearer { account: "{owner.client_id}", token_hash: hash }, Int(owner.kind.role))
    },
    bearer => bearer.account,
  )
}

// A client's collector, whose turn it is to write.
pub check Collector { pub readonly client: auth.Owner, bearer: Bearer }

pub Collector is verbs.Caller<Bearer> {
  checks = ["collector"]

  // A snapshot is placed among its neighbors, so one client's uploads have to take turns.
  fn admit(take by: SignedIn<Bearer>, _given: (), edit tx: Tx) -> Collector {
    claim if succeeds {
      by.role == Int(Role.collector) and result.client.id == by.owner().id
    }

    if by.role != Int(Role.collector) { fail error.forbidden() }
    client = by.owner()
    tx.lock(client)
    Collector { client, bearer: by.id }
  }
}

// Fails if its token was replaced while it waited for its turn. Otherwise the token can't be
// replaced until the commit. `admit` can't lock a row, since it's also run in a read-only snapshot.
pub fn Collector.hold_token(self, edit tx: Tx) {
  claim if succeeds {
    any Tx.one<Int>(_, _) returned held { held is not none }
  }

  held = tx.one<Int>(
    "select client_id from {Tokens.writable(@client)} where hash = {@bearer.token_hash} for share"
  )
  if held is none { fail error.new(401, code: "token_replaced") }
}

// Someone who may look at the client in the path: the consultant, or that client's reader.
pub check Viewer { client: auth.Owner }

data InClient { client_id: Int }

pub Viewer is verbs.Caller<Bearer> {
  checks = ["consultant", "reader"]
  may_write = false

  // Another client gets 404, as if this one didn't exist.
  fn admit(take by: MaybeStaff<Bearer>, given: InClient, edit tx: Tx) -> Viewer {
    claim if succeeds and by.staff is none {
      by.caller.role == Int(Role.reader) and result.client.id == by.caller.owner().id
    }

    id = error.found(
      tx.one<Int>("select id from {visible_clients(by)} where id = {given.client_id}")
    )
    if by.staff is some(consultant) { return Viewer { client: http.owner_for(consultant, "{id}") } }
    Viewer { client: by.caller.owner() }
  }
}

// ## Tables

pub type Clients {}

Clients is tables.OfMember {
  name = "client"
  member_column = "id"
}

pub type Tokens {}

Tokens is tables.OfMember {
  name = "token"
  member_column = "client_id"
}

pub type Snapshots {}

Snapshots is tables.OfMember {
  name = "snapshot"
  member_column = "client_id"
}

pub type Causes {}

Causes is tables.OfMember {
  name = "cause"
  member_column = "client_id"
}

pub type Blames {}

Blames is tables.OfMember {
  name = "blame"
  member_column = "client_id"
}

pub type Labels {}

Labels is tables.OfMember {
  name = "label"
  member_column = "client_id"
}

pub type Splits {}

Splits is tables.OfMember {
  name = "split"
  member_column = "client_id"
}

pub fn all_clients(consultant: Staff<Bearer>) -> sql.Writable<Clients, sql.Everyone> {
  Clients.whole().for_staff(consultant)
}

// The consultant sees every client, and a reader only their own.
pub fn visible_clients(user: MaybeStaff<Bearer>) -> sql.Rows<Clients> {
  if user.staff is some(consultant) { return all_clients(consultant).read_only() }
  if user.caller.role != Int(Role.reader) { fail error.forbidden() }
  Clients.readable(user.caller.owner())
}

pub fn tokens_of(consultant: Staff<Bearer>, client_id: Int) -> sql.Writable<Tokens> {
  Tokens.writable(http.owner_for(consultant, "{client_id}"))
}

pub fn Collector.snapshots(self) -> sql.Writable<Snapshots> { Snapshots.writable(@client) }
pub fn Collector.causes(self) -> sql.Writable<Causes> { Causes.writable(@client) }
pub fn Collector.blames(self) -> sql.Writable<Blames> { Blames.writable(@client) }
pub fn Collector.labels(self) -> sql.Writable<Labels> { Labels.writable(@client) }
pub fn Collector.splits(self) -> sql.Writable<Splits> { Splits.writable(@client) }

pub fn Viewer.snapshots(self) -> sql.Rows<Snapshots> { Snapshots.readable(@client) }
pub fn Viewer.causes(self) -> sql.Rows<Causes> { Causes.readable(@client) }
pub fn Viewer.blames(self) -> sql.Rows<Blames> { Blames.readable(@client) }
pub fn Viewer.labels(self) -> sql.Rows<Labels> { Labels.readable(@client) }
pub fn Viewer.splits(self) -> sql.Rows<Splits> { Splits.readable(@client) }
