// Who is calling. A handler's first parameter is one of the callers here, or a Staff for an admin.

import error
import json { Json }
import keys
import sql { Row }
import server/auth
import server/http { SignedIn, Staff }
import server/tables
import server/verbs

// In order of rank, since the library knows a role by its number.
pub type Role = dispatcher | coordinator | admin
pub Role is Json
pub Role is Row

// The first migration adds this account.
const admin_id: Str = "1"

data TokenOwner is Row { id: Int, role: Role }

// The first admin's token is a setting. Every other is stored, as its hash.
pub fn sign_in(request: http.SignInRequest, admin_token: keys.Key) -> auth.SignIn<Text> {
  proof = auth.verify_key("ADMIN_TOKEN", request.bearer(), admin_token) catch e {
    return auth.key_unavailable(e)
  }

  if proof is not none {
    return auth.by_proof_lookup(proof, _ => :found(copy admin_id, Int(Role.admin)))
  }

  auth.by_hash(request.bearer(), hash => {
    owner = Accounts.whole().find_by_token<TokenOwner>("token_hash", hash) else return :unknown
    :found("{owner.id}", Int(owner.role))
  })
}

// A dispatcher or a coordinator. They all work on every incident. An admin only looks after the
// accounts, and isn't one.
pub check Member { pub id: Int, pub is_coordinator: Bool }

pub Member is verbs.Caller<Text> {
  checks = ["not admin"]
  fn admit(take by: SignedIn<Text>, _given: (), edit _tx: verbs.NoDatabase) -> Member {
    claim if succeeds { result.is_coordinator == (by.role == Int(Role.coordinator)) }

    if by.role == Int(Role.admin) { fail error.forbidden() }
    Member { id: account_id(by), is_coordinator: by.role == Int(Role.coordinator) }
  }
}

pub check Coordinator { pub id: Int }

pub Coordinator is verbs.Caller<Text> {
  checks = ["not admin", "not dispatcher"]
  fn admit(take by: SignedIn<Text>, _given: (), edit _tx: verbs.NoDatabase) -> Coordinator {
    claim succeeds == (by.role == Int(Role.coordinator))
    claim if succeeds { by.id.to_int() == result.id }

    if by.role != Int(Role.coordinator) { fail error.forbidden() }
    Coordinator { id: account_id(by) }
  }
}

fn account_id(caller: SignedIn<Text>) -> Int {
  caller.id.to_int() else panic("sign_in names a caller by their account's number")
}

pub type Accounts {}
Accounts is tables.Shared { name = "account" }

pub fn accounts_for_admin(_: Staff<Text>) -> sql.Writable<Accounts, sql.Everyone> {
  Accounts.rows()
}

// The dispatchers and coordinators.
pub fn members() -> sql.Rows<Accounts> { Accounts.rows().where("role <> {Role.admin}").read_only() }
