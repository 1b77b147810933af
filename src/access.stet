// Who is calling, and which rows they may reach. A statement takes each of its tables from here.

import error
import json { Json }
import keys
import sql { Row }
import server/auth
import server/db { Tx }
import server/http { MaybeStaff, SignedIn, Staff }
import server/tables
import server/verbs
import ./names { Code }

// ## Callers

// In order of rank, since the library knows a role by its number.
pub type Role = manager | planner
pub Role is Json
pub Role is Row

// Whose token a request came with. The admin's isn't stored, so it has no hash.
pub type Bearer { account: Text, token_hash: [u8; 32]? }

data TokenOwner is Row { id: Int, role: Role }

// The admin is a planner whose token is a setting. Every other token is stored, as its hash.
pub fn sign_in(request: http.SignInRequest, admin_token: keys.Key) -> auth.SignIn<Bearer> {
  proof = auth.verify_key("ADMIN_TOKEN", request.bearer(), admin_token) catch e {
    return auth.key_unavailable(e)
  }

  if proof is not none {
    admin = Bearer { account: "admin", token_hash: none }
    return auth.by_proof_lookup_with_id(
      proof,
      _ => :found(admin, Int(Role.planner)),
      bearer => bearer.account,
    )
  }

  auth.by_hash_with_id(
    request.bearer(),
    hash => {
      owner = Accounts.whole().find_by_token<TokenOwner>("token_hash", hash) else return :unknown
      :found(Bearer { account: "{owner.id}", token_hash: hash }, Int(owner.role))
    },
    bearer => bearer.account,
  )
}

// A request signs in before its body arrives, and its token may be ended in between. So each kind
// of caller looks again as it's admitted, which for a change is in the same transaction.
fn check_token(edit tx: Tx, caller: SignedIn<Bearer>) {
  hash = caller.id.token_hash else return
  own = Accounts.readable(caller.owner())
  if tx.one<Int>("select id from {own} where token_hash = {hash}") is none {
    fail error.new(401, "that token has ended", code: "token_ended")
  }
}

// Any manager or planner.
pub check Member {}

pub Member is verbs.Caller<Bearer> {
  checks = ["token is current"]

  fn admit(take by: SignedIn<Bearer>, _: (), edit tx: Tx) -> Member {
    check_token(edit tx, by)
    Member {}
  }
}

pub check Planner { staff: Staff<Bearer> }

pub Planner is verbs.Caller<Bearer> {
  checks = ["token is current"]

  fn admit(take by: Staff<Bearer>, _: (), edit tx: Tx) -> Planner {
    check_token(edit tx, http.caller_of_staff(by))
    Planner { staff: by }
  }
}

// The id of their account, or "admin".
pub fn Planner.account(self) -> Text { http.caller_of_staff(@staff).id.account }

// Someone who may change the plan of the center in the path: one of its managers, or a planner.
pub check PlanEditor { pub center: Code }

pub data InCenter { code: Code }

pub PlanEditor is verbs.Caller<Bearer> {
  checks = ["token is current", "manages the center"]

  fn admit(take by: MaybeStaff<Bearer>, given: InCenter, edit tx: Tx) -> PlanEditor {
    claim if succeeds { result.center == given.code }
    claim if succeeds and (old by).staff is none {
      any managed_center(_, who) returned found {
        who.id == (old by).caller.id and found == given.code
      }
    }

    check_token(edit tx, by.caller)
    _ = error.found(tx.one<Code>("select code from {centers()} where code = {given.code}"))
    if by.staff is none and managed_center(edit tx, by.caller) != given.code {
      fail error.forbidden("you don't manage that center")
    }

    PlanEditor { center: given.code }
  }
}

fn managed_center(edit tx: Tx, caller: SignedIn<Bearer>) -> Code? {
  tx.one<Code>("select center from {Accounts.readable(caller.owner())} where center is not null")
}

// ## Tables

pub type Accounts {}

Accounts is tables.OfMember {
  name = "account"
  member_column = "id"
}

pub fn accounts(planner: Planner) -> sql.Writable<Accounts, sql.Everyone> {
  Accounts.whole().for_staff(planner.staff)
}

pub type Centers {}
Centers is tables.Shared { name = "center" }

pub fn centers() -> sql.Rows<Centers> { Centers.rows().read_only() }

pub fn editable_centers(_: Planner) -> sql.Writable<Centers, sql.Everyone> { Centers.rows() }

pub fn PlanEditor.own_center(self) -> sql.Writable<Centers, sql.Everyone> {
  Centers.rows().restrict_to("code = {@center}")
}

pub type Backups {}
Backups is tables.Shared { name = "backup" }

pub fn backups() -> sql.Rows<Backups> { Backups.rows().read_only() }

pub fn PlanEditor.backups(self) -> sql.Writable<Backups, sql.Everyone> {
  Backups.rows().restrict_to("center = {@center}")
}

pub type Coverage {}
Coverage is tables.Shared { name = "coverage" }

pub fn coverage() -> sql.Rows<Coverage> { Coverage.rows().read_only() }

pub fn PlanEditor.coverage(self) -> sql.Writable<Coverage, sql.Everyone> {
  Coverage.rows().restrict_to("center = {@center}")
}

pub type Storms {}
Storms is tables.Shared { name = "storm" }

pub fn storms(_: Planner) -> sql.Writable<Storms, sql.Everyone> { Storms.rows() }

// What each storm does to each center that it names.
pub type Impacts {}
Impacts is tables.Shared { name = "impact" }

pub fn impacts(_: Planner) -> sql.Writable<Impacts, sql.Everyone> { Impacts.rows() }
