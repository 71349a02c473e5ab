// The consultant adds clients.
import error
import json { Json }
import sql { Row }
import server/db { Tx }
import server/http { Created, Staff }
import server/verbs { Verbs }
import ./access

pub fn add_routes(edit router: http.Router<Text>) { router.change("POST /clients", add_client) }

type Name = Text where 1 <= it.char_count() <= 100

data NewClient is Json { name: Name }
data Client is Json, Row { id: Int, name: Text }

fn add_client(consultant: Staff<Text>, edit tx: Tx, new: NewClient) -> Created<Client> {
  added = tx.execute_one<Client>("""
    insert into {access.all_clients(consultant)} (name) values ({new.name})
    on conflict (name) do nothing returning *
    """)
  Created(added else fail error.conflict("Another client has that name.", code: "name_taken"))
}
