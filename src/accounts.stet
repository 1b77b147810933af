// Planners add accounts, and hand out their tokens.
import error
import json { Json }
import sql { Row }
import server/auth
import server/db { Page, Tx }
import server/http { Created }
import server/owned
import server/row
import server/verbs { Verbs }
import ./access { Bearer, Planner, Role }
import ./centers
import ./names { Code, Name }

pub fn add_routes(edit router: http.Router<Bearer>) {
  router.read("GET /accounts", list_accounts)
  router.change("POST /accounts", add_account)
  router.change("DELETE /accounts/:id", delete_account)

  // A token is never stored, so a retry can't be sent the same one. It gets a new one.
  router.change("POST /accounts/:id/token", replace_token, key: :ignored)
}

data Account is Json, Row {
  id: Int,
  name: Text,
  role: Role,
  center: Text?,
  // It's none if the account has no token.
  token_issued_by: Text?,
}

fn list_accounts(planner: Planner, paging: owned.Wanted<100>) -> Page<Account> {
  accounts: sql.Rows<Account> = """
    select id, name, role, center,
      case when token_hash = issued_hash then issuer when token_hash is not null then 'unknown' end
        as token_issued_by
    from {access.accounts(planner)}
    """
  db.page<Account>(accounts, "id", paging.page())
}

data NewAccount is Json { name: Name, role: Role, center: Code? = none }
data Added is Json, Row { id: Int }

fn add_account(planner: Planner, edit tx: Tx, new: NewAccount) -> Created<Added> {
  match new.role {
    :manager => {
      center = error.check_field("center", new.center, "is needed for a manager")
      centers.roster(edit tx).check("center", center)
    }
    :planner => error.check(new.center is none, "a planner has no center")
  }

  Created(row.required(tx.execute_one<Added>("""
    insert into {access.accounts(planner)} (name, role, center)
    values ({new.name}, {new.role}, {new.center}) returning *
    """)))
}

fn delete_account(planner: Planner, edit tx: Tx, id: Int) {
  tx.must_change("delete from {access.accounts(planner)} where id = {id}")
}

// The account's last token stops working.
fn replace_token(planner: Planner, edit tx: Tx, id: Int) -> http.Response {
  token = auth.new_token()
  tx.must_change("""
    update {access.accounts(planner)}
    set token_hash = {token.hash}, issuer = {planner.account()}, issued_hash = {token.hash}
    where id = {id}
    """)
  http.json_with_token(201, "token", token)
}
