// Who is calling, and what they may change. Everyone who's signed in reads the same catalog. A
// statement takes each table from one of these functions, and one that writes needs an Engineer.

import json { Json }
import keys
import sql { Row }
import server/auth
import server/http { SignedIn, Staff }
import server/tables
import server/verbs

// ## Callers

// In order of rank, since the library knows a role by its number.
pub type Role = analyst | engineer | admin
pub Role is Json
pub Role is Row

const engineer_rank = 1
expect engineer_rank == Int(Role.engineer)

// A handler's first parameter is one of these. Each lets in the roles above it too.
pub type Analyst = SignedIn<Text>
pub type Engineer = verbs.HasRole<Text, engineer_rank>
pub type Admin = Staff<Text>

pub fn account_id(engineer: Engineer) -> Int {
  engineer.caller.id.to_int() else panic("sign_in gives an account's id")
}

// The first migration adds this account, which is an admin.
const admin_id: Str = "1"

data TokenOwner is Row { id: Int, role: Role }

// The admin's token is a setting. Every other is stored, as its hash.
pub fn sign_in(request: http.SignInRequest, admin_token: keys.Key) -> auth.SignIn<Text> {
  proof = auth.verify_key("ADMIN_TOKEN", request.bearer(), admin_token) catch e {
    return auth.key_unavailable(e)
  }

  if proof is not none {
    return auth.by_proof_lookup(proof, _ => :found(copy admin_id, Int(Role.admin)))
  }

  auth.by_hash(request.bearer(), hash => {
    owner = Accounts.whole().find_by_token<TokenOwner>("token_hash", hash) else return :unknown
    :found("{owner.id}", Int(owner.role))
  })
}

// ## Tables

pub type Accounts {}

Accounts is tables.OfMember {
  name = "account"
  member_column = "id"
}

pub fn accounts(admin: Admin) -> sql.Writable<Accounts, sql.Everyone> {
  Accounts.whole().for_staff(admin)
}

pub type Tables {}
Tables is tables.Shared { name = "warehouse_table" }

pub fn readable_tables(_: Analyst) -> sql.Rows<Tables> { Tables.rows().read_only() }
pub fn writable_tables(_: Engineer) -> sql.Writable<Tables, sql.Everyone> { Tables.rows() }

pub type Relationships {}
Relationships is tables.Shared { name = "relationship" }

pub fn readable_relationships(_: Analyst) -> sql.Rows<Relationships> {
  Relationships.rows().read_only()
}

pub fn writable_relationships(_: Engineer) -> sql.Writable<Relationships, sql.Everyone> {
  Relationships.rows()
}

pub type Choices {}
Choices is tables.Shared { name = "choice" }

pub fn readable_choices(_: Analyst) -> sql.Rows<Choices> { Choices.rows().read_only() }
pub fn writable_choices(_: Engineer) -> sql.Writable<Choices, sql.Everyone> { Choices.rows() }
