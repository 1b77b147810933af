// Who is calling, and which rows they may reach. A statement takes each of its tables from here.

import json { Json }
import keys
import sql { Row }
import server/auth
import server/http { Staff }
import server/tables

// ## Callers

// In order of rank, since the library knows a role by its number.
pub type Role = manager | planner
pub Role is Json
pub Role is Row

pub type Planner = Staff<Text>

// The admin is a planner whose token is a setting.
pub fn sign_in(request: http.SignInRequest, admin_token: keys.Key) -> auth.SignIn<Text> {
  proof = auth.verify_key("ADMIN_TOKEN", request.bearer(), admin_token) catch e {
    return auth.key_unavailable(e)
  }

  auth.by_proof_lookup(proof, _ => :found("admin", Int(Role.planner)))
}

// ## Tables

pub type Centers {}
Centers is tables.Shared { name = "center" }

pub fn editable_centers(_: Planner) -> sql.Writable<Centers, sql.Everyone> { Centers.rows() }
