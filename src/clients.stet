// The consultant adds clients, and hands out their tokens.
import error
import json { Json }
import sql { Row }
import server/auth
import server/db { Page, Tx }
import server/http { Created, MaybeStaff, Staff }
import server/verbs { Verbs }
import ./access { Bearer, TokenKind }
import ./parameters { Paging }

pub fn add_routes(edit router: http.Router<Bearer>) {
  router.change("POST /clients", add_client)
  router.read("GET /clients", list_clients)
  router.change("POST /clients/:client_id/tokens/:kind", replace_token)
}

type Name = Text where 1 <= it.char_count() <= 100

data NewClient is Json { name: Name }
data Client is Json, Row { id: Int, name: Text }

fn add_client(consultant: Staff<Bearer>, edit tx: Tx, new: NewClient) -> Created<Client> {
  added = tx.execute_one<Client>("""
    insert into {access.all_clients(consultant)} (name) values ({new.name})
    on conflict (name) do nothing returning *
    """)
  Created(added else fail error.conflict("Another client has that name.", code: "name_taken"))
}

fn list_clients(user: MaybeStaff<Bearer>, request: http.Request, paging: Paging) -> Page<Client> {
  visible = access.visible_clients(user)
  parameters.allow_only(request, parameters.of_page)
  db.page<Client>(visible, "id", paging.page())
}

// The client's last token of this kind stops working.
fn replace_token(
  consultant: Staff<Bearer>,
  edit tx: Tx,
  client_id: Int,
  kind: TokenKind,
) -> http.Response {
  client = error.found(tx.find<Client>(access.all_clients(consultant), client_id))
  token = auth.new_token()
  tx.execute("""
    insert into {access.tokens_of(consultant, client.id)} (kind, hash) values ({kind}, {token.hash})
    on conflict (client_id, kind) do update set hash = excluded.hash
    """)
  http.json_with_token(201, "token", token)
}
