// Who is calling, and what they may change. Everyone who's signed in reads the same catalog. A
// statement takes each table from one of these functions, and one that writes needs an Engineer.

import error
import json { Json }
import keys
import sql { Row }
import server/auth
import server/db { Tx }
import server/http { SignedIn, Staff }
import server/tables
import server/verbs

// ## Callers

// In order of rank, since the library knows a role by its number.
pub type Role = analyst | engineer | admin
pub Role is Json
pub Role is Row

// Whose token a request came with. The admin's has no hash, since it isn't stored.
pub data Identity { account_id: Int, token_hash: [u8; 32]? }

// A handler's first parameter is one of these. Each lets in the roles above it too.
pub type Analyst = SignedIn<Identity>
pub check Engineer { pub caller: Analyst }
pub check Admin { staff: Staff<Identity> }

pub Engineer is verbs.Caller<Identity> {
  checks = ["engineer", "token"]
  role = Int(Role.engineer)
  fn admit(take by: Analyst, _given: (), edit tx: Tx) -> Engineer {
    check_token(edit tx, by)
    Engineer { caller: by }
  }
}

pub Admin is verbs.Caller<Identity> {
  checks = ["token"]
  fn admit(take by: Staff<Identity>, _given: (), edit tx: Tx) -> Admin {
    check_token(edit tx, http.caller_of_staff(by))
    Admin { staff: by }
  }
}

// A token may be ended between a request's headers and its body, so a write looks it up again in
// its own transaction.
fn check_token(edit tx: Tx, caller: SignedIn<Identity>) {
  hash = caller.id.token_hash else return
  own = Accounts.readable(caller.owner())
  if tx.one<Int>("select id from {own} where token_hash = {hash}") is none {
    fail error.new(401, "this token has been replaced", code: "token_ended")
  }
}

pub fn account_id(engineer: Engineer) -> Int { engineer.caller.id.account_id }

// The first migration adds this account, which is an admin.
pub const admin_id = 1

data TokenOwner is Row { id: Int, role: Role }

// The admin's token is a setting. Every other is stored, as its hash.
pub fn sign_in(request: http.SignInRequest, admin_token: keys.Key) -> auth.SignIn<Identity> {
  proof = auth.verify_key("ADMIN_TOKEN", request.bearer(), admin_token) catch e {
    return auth.key_unavailable(e)
  }

  if proof is not none {
    admin = Identity { account_id: admin_id, token_hash: none }
    return auth.by_proof_lookup_with_id(proof, _ => :found(admin, Int(Role.admin)), id_of)
  }

  auth.by_hash_with_id(request.bearer(), hash => {
    owner = Accounts.whole().find_by_token<TokenOwner>("token_hash", hash) else return :unknown
    :found(Identity { account_id: owner.id, token_hash: hash }, Int(owner.role))
  }, id_of)
}

fn id_of(identity: Identity) -> Text { "{identity.account_id}" }

// ## Tables

pub type Accounts {}

Accounts is tables.OfMember {
  name = "account"
  member_column = "id"
}

pub fn accounts(admin: Admin) -> sql.Writable<Accounts, sql.Everyone> {
  Accounts.whole().for_staff(admin.staff)
}

pub type Tables {}
Tables is tables.Shared { name = "warehouse_table" }

pub fn readable_tables(_: Analyst) -> sql.Rows<Tables> { Tables.rows().read_only() }
pub fn writable_tables(_: Engineer) -> sql.Writable<Tables, sql.Everyone> { Tables.rows() }

pub type Relationships {}
Relationships is tables.Shared { name = "relationship" }

pub fn readable_relationships(_: Analyst) -> sql.Rows<Relationships> {
  Relationships.rows().read_only()
}

pub fn writable_relationships(_: Engineer) -> sql.Writable<Relationships, sql.Everyone> {
  Relationships.rows()
}

pub type Choices {}
Choices is tables.Shared { name = "choice" }

pub fn readable_choices(_: Analyst) -> sql.Rows<Choices> { Choices.rows().read_only() }
pub fn writable_choices(_: Engineer) -> sql.Writable<Choices, sql.Everyone> { Choices.rows() }

pub type Subjects {}
Subjects is tables.Shared { name = "subject" }

pub fn readable_subjects(_: Analyst) -> sql.Rows<Subjects> { Subjects.rows().read_only() }
pub fn writable_subjects(_: Engineer) -> sql.Writable<Subjects, sql.Everyone> { Subjects.rows() }

pub type SubjectSteps {}
SubjectSteps is tables.Shared { name = "subject_step" }

pub fn readable_subject_steps(_: Analyst) -> sql.Rows<SubjectSteps> {
  SubjectSteps.rows().read_only()
}

pub fn writable_subject_steps(_: Engineer) -> sql.Writable<SubjectSteps, sql.Everyone> {
  SubjectSteps.rows()
}
