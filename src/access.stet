// Who is calling, and which rows they may reach. A statement takes each table from one of these
// functions, and the library adds the owner's condition, so a handler can't forget it.

import keys
import sql
import server/auth
import server/http { Staff }
import server/tables

// ## Callers

// In order of rank, since the library knows a role by its number.
pub type Role = client | consultant

// The consultant's token is a setting.
pub fn sign_in(request: http.SignInRequest, consultant_token: keys.Key) -> auth.SignIn<Text> {
  proof = auth.verify_key("CONSULTANT_TOKEN", request.bearer(), consultant_token) catch e {
    return auth.key_unavailable(e)
  }

  auth.by_proof(proof, Int(Role.consultant))
}

// ## Tables

pub type Clients {}

Clients is tables.OfMember {
  name = "client"
  member_column = "id"
}

pub fn all_clients(consultant: Staff<Text>) -> sql.Writable<Clients, sql.Everyone> {
  Clients.whole().for_staff(consultant)
}
