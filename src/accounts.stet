// The admin adds and lists accounts, and hands out and ends their tokens.
import error
import json { Json }
import sql { Row }
import server/auth
import server/db { Page, Tx }
import server/http { Created }
import server/owned
import server/row
import server/verbs { Verbs }
import ./access { Admin, Credential, Role }

pub fn add_routes(edit router: http.Router<Credential>) {
  router.read("GET /accounts", list)
  router.change("POST /accounts", add_account)
  router.change("POST /accounts/:id/token", replace_token)
  router.change("DELETE /accounts/:id/token", end_token)
}

data Summary is Json, Row { id: Int, name: Text, role: Role, has_token: Bool }

// The admin's token is a setting, so it isn't in the table.
fn list(admin: Admin, paging: owned.Wanted<100>) -> Page<Summary> {
  rows: sql.Rows<Summary> = """
    select id, name, role, token_hash is not null or id = {access.admin_id} as has_token
    from {access.accounts_for_admin(admin)}
    """
  db.page<Summary>(rows, "id", paging.page())
}

type Name = Text where 1 <= it.char_count() <= 100

data NewAccount is Json { name: Name, role: Role }
data Added is Json, Row { id: Int }

// A name can only be used once, so a repeated request gets 409 and adds nobody.
fn add_account(admin: Admin, edit tx: Tx, new: NewAccount) -> Created<Added> {
  Created(row.required(tx.execute_one<Added>("""
    insert into {access.accounts_for_admin(admin)} (name, role) values ({new.name}, {new.role})
    returning *
    """)))
}

// The account's last token stops working.
fn replace_token(admin: Admin, edit tx: Tx, id: Int) -> http.Response {
  token = auth.new_token()
  set_token_hash(edit tx, admin, id, token.hash)
  http.json_with_token(201, "token", token)
}

// The account stays, since its sequences and the record of its launches refer to it.
fn end_token(admin: Admin, edit tx: Tx, id: Int) { set_token_hash(edit tx, admin, id, none) }

// `must_change` fails with 404 if no row matches.
fn set_token_hash(edit tx: Tx, admin: Admin, id: Int, hash: [u8; 32]?) {
  if id == access.admin_id {
    fail error.conflict("To replace the admin's token, change ADMIN_TOKEN.", code: "is_admin")
  }

  tx.must_change(
    "update {access.accounts_for_admin(admin)} set token_hash = {hash} where id = {id}"
  )
}
