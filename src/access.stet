// Who is calling, and which rows they may reach. A statement takes each table from one of these
// functions, and the library adds the owner's condition, so a handler can't forget it.

import error
import json { Json }
import keys
import sql { Row }
import server/auth
import server/db { Tx }
import server/http { SignedIn, Staff }
import server/tables
import server/verbs
import ./steps { Steps }

// ## Callers
// A handler takes a Marketer, a Reviewer or an Admin. A reviewer is what the library calls Staff.

// In order of rank, since the library knows a role by its number.
pub type Role = marketer | reviewer
pub Role is Json
pub Role is Row

// The first migration adds this account, which is a reviewer.
pub const admin_id = 1

// How a request signed in. There's no hash for the admin's token, which is a setting.
pub type Credential { account: Int, token_hash: [u8; 32]? }

data TokenOwner is Row { id: Int, role: Role }

pub fn sign_in(request: http.SignInRequest, admin_token: keys.Key) -> auth.SignIn<Credential> {
  proof = auth.verify_key("ADMIN_TOKEN", request.bearer(), admin_token) catch e {
    return auth.key_unavailable(e)
  }

  if proof is not none {
    return auth.by_proof_lookup_with_id(
      proof,
      _ => :found(Credential { account: admin_id, token_hash: none }, Int(Role.reviewer)),
      credential => "{credential.account}",
    )
  }

  auth.by_hash_with_id(request.bearer(), find_by_token, credential => "{credential.account}")
}

fn find_by_token(take hash: [u8; 32]) -> auth.LookupResult<Credential> {
  owner = Accounts.whole().find_by_token<TokenOwner>("token_hash", hash) else return :unknown
  :found(Credential { account: owner.id, token_hash: hash }, Int(owner.role))
}

// Anyone who has a token may write sequences, so this can be a reviewer too.
pub check Marketer { pub id: Int, by: SignedIn<Credential> }

pub Marketer is verbs.Caller<Credential> {
  checks = ["current token"]
  fn admit(take by: SignedIn<Credential>, _given: (), edit tx: Tx) -> Marketer {
    by.id.confirm(edit tx)
    Marketer { id: by.id.account, by }
  }
}

pub check Reviewer { pub id: Int, by: Staff<Credential> }

pub Reviewer is verbs.Caller<Credential> {
  checks = ["current token"]
  fn admit(take by: Staff<Credential>, _given: (), edit tx: Tx) -> Reviewer {
    by.id.confirm(edit tx)
    Reviewer { id: by.id.account, by }
  }
}

// Whoever signed in with ADMIN_TOKEN.
pub check Admin { by: Staff<Credential> }

pub Admin is verbs.Caller<Credential> {
  checks = ["current token", "admin"]
  fn admit(take by: Staff<Credential>, _given: (), edit tx: Tx) -> Admin {
    by.id.confirm(edit tx)  // A token that has ended gets 401 here, as on every other route.
    if not by.id.is_admin() { fail error.forbidden() }
    Admin { by }
  }
}

fn Credential.is_admin(self) -> Bool { @account == admin_id and @token_hash is none }

// A token can end after `sign_in`, so each handler's own transaction looks for it again.
fn Credential.confirm(self, edit tx: Tx) {
  hash = @token_hash else return
  owner = Accounts.whole().any_owner_read<TokenOwner>("id = {@account} and token_hash = {hash}")
  if tx.one<TokenOwner>("select * from {owner}") is none { fail error.new(401) }
}

// ## Tables

pub type Accounts {}

Accounts is tables.OfMember {
  name = "account"
  member_column = "id"
}

pub type Sequences {}
pub data Stored is Row { name: Text, owner_id: Int, version: Int, draft: json.AsText<Steps> }

Sequences is tables.OfMember {
  name = "sequence"
  member_column = "owner_id"
}

pub type Launches {}

pub data Launched is Row {
  name: Text,
  version: Int,
  steps: json.AsText<Steps>,
  reviewer_id: Int,
  launched_at: Moment,
}

Launches is tables.Shared { name = "launch" }

// It has the same columns as Launches.
pub type Stopped {}

Stopped is tables.Shared { name = "stopped" }

pub type Spells {}

Spells is tables.Shared { name = "spell" }

pub type Policies {}
pub data Policy is Json, Row { weekly_cap: Int }

Policies is tables.Unowned {
  name = "policy"
  Public = Policy
}

// Whoever can write an account can sign in as anyone, so this is the only way to write one.
pub fn accounts_for_admin(admin: Admin) -> sql.Writable<Accounts, sql.Everyone> {
  Accounts.whole().for_staff(admin.by)
}

pub fn own_sequences(marketer: Marketer) -> sql.Writable<Sequences> {
  Sequences.writable(marketer.by.owner())
}

// Everyone may read every sequence, since the point is to see the whole journey.
pub fn all_sequences() -> sql.Rows<Stored> { Sequences.whole().any_owner_read<Stored>("true") }

pub fn launches() -> sql.Rows<Launches> { Launches.rows().read_only() }

pub fn launches_for_reviewer(reviewer: Reviewer) -> sql.Writable<Launches, sql.Everyone> {
  Launches.whole().for_staff(reviewer.by)
}

pub fn stopped() -> sql.Rows<Stopped> { Stopped.rows().read_only() }

pub fn stopped_for_reviewer(reviewer: Reviewer) -> sql.Writable<Stopped, sql.Everyone> {
  Stopped.whole().for_staff(reviewer.by)
}

pub fn spells() -> sql.Rows<Spells> { Spells.rows().read_only() }

pub fn spells_for_reviewer(reviewer: Reviewer) -> sql.Writable<Spells, sql.Everyone> {
  Spells.whole().for_staff(reviewer.by)
}

pub fn policy() -> sql.Rows<Policy> { Policies.readable() }

pub fn policy_for_reviewer(reviewer: Reviewer) -> sql.Writable<Policies, sql.Everyone> {
  Policies.whole().for_staff(reviewer.by)
}
