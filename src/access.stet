// Who is calling, and which rows they may reach. A statement takes each of its tables from here.

import json { Json }
import keys
import sql { Row }
import server/auth
import server/http { Staff }
import server/tables

// ## Callers

// In order of rank, since the library knows a role by its number.
pub type Role = manager | planner
pub Role is Json
pub Role is Row

pub type Planner = Staff<Text>

data TokenOwner is Row { id: Int, role: Role }

// The admin is a planner whose token is a setting. Every other token is stored, as its hash.
pub fn sign_in(request: http.SignInRequest, admin_token: keys.Key) -> auth.SignIn<Text> {
  proof = auth.verify_key("ADMIN_TOKEN", request.bearer(), admin_token) catch e {
    return auth.key_unavailable(e)
  }

  if proof is not none {
    return auth.by_proof_lookup(proof, _ => :found("admin", Int(Role.planner)))
  }

  auth.by_hash(request.bearer(), hash => {
    owner = Accounts.whole().find_by_token<TokenOwner>("token_hash", hash) else return :unknown
    :found("{owner.id}", Int(owner.role))
  })
}

// ## Tables

pub type Accounts {}

Accounts is tables.OfMember {
  name = "account"
  member_column = "id"
}

pub fn accounts(planner: Planner) -> sql.Writable<Accounts, sql.Everyone> {
  Accounts.whole().for_staff(planner)
}

pub type Centers {}
Centers is tables.Shared { name = "center" }

pub fn centers() -> sql.Rows<Centers> { Centers.rows().read_only() }

pub fn editable_centers(_: Planner) -> sql.Writable<Centers, sql.Everyone> { Centers.rows() }
