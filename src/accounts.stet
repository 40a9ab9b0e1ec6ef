// The registrar adds and lists accounts, and hands out their tokens. A department has one account,
// which bears its name.
import error
import json { Json }
import sql { Row }
import server/auth
import server/db { Page, Tx }
import server/http { Created }
import server/row
import server/verbs { Verbs }
import ./access { Registrar, Role }
import ./fields { RowId, Name, Paging }

pub fn add_routes(edit router: http.Router<Text>) {
  router.change("POST /accounts", add_account)
  router.query("GET /accounts", list_accounts)

  // A token is never stored, so a retry can't be sent the same one. It gets a new one.
  router.change("POST /accounts/:id/token", replace_token, key: :ignored)
}

data NewAccount is Json { name: Name, role: Role }

fn add_account(registrar: Registrar, edit tx: Tx, new: NewAccount) -> Created<RowId> {
  Created(row.required(tx.execute_one<RowId>("""
    insert into {registrar.accounts()} (name, role) values ({new.name}, {new.role}) returning id
    """)))
}

data Account is Json, Row { id: Int, name: Text, role: Role }
data ByRole is http.Query { role: Role? = none }

fn list_accounts(
  registrar: Registrar,
  edit tx: Tx,
  filter: ByRole,
  paging: Paging,
) -> Page<Account> {
  var rows = registrar.accounts().read_only()
  if filter.role is some(role) { rows = rows.where("role = {role}") }
  tx.page<Account>(rows, "id", paging.page())
}

// The account's last token stops working.
fn replace_token(registrar: Registrar, edit tx: Tx, id: Int) -> http.Response {
  if id == access.admin_id {
    fail error.conflict(
      "That account's token only changes with the setting ADMIN_TOKEN.",
      code: "token_is_a_setting",
    )
  }

  token = auth.new_token()
  tx.must_change("update {registrar.accounts()} set token_hash = {token.hash} where id = {id}")
  http.json_with_token(201, "token", token)
}
