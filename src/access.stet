// Who is calling, and which rows they may reach. A statement takes each table from one of these
// functions, and the library adds the owner's condition, so a handler can't forget it.

import json { Json }
import keys
import sql { Row }
import server/auth
import server/http { SignedIn, Staff }
import server/tables
import ./steps { Steps }

// ## Callers
// Any SignedIn caller may write sequences. A reviewer is what the library calls Staff.

// In order of rank, since the library knows a role by its number.
pub type Role = marketer | reviewer
pub Role is Json
pub Role is Row

// The first migration adds this account, which is a reviewer.
const admin_id: Str = "1"

data TokenOwner is Row { id: Int, role: Role }

// The admin's token is a setting. Every other is stored, as its hash.
pub fn sign_in(request: http.SignInRequest, admin_token: keys.Key) -> auth.SignIn<Text> {
  proof = auth.verify_key("ADMIN_TOKEN", request.bearer(), admin_token) catch e {
    return auth.key_unavailable(e)
  }

  if proof is not none {
    return auth.by_proof_lookup(proof, _ => :found(copy admin_id, Int(Role.reviewer)))
  }

  auth.by_hash(request.bearer(), hash => {
    owner = Accounts.whole().find_by_token<TokenOwner>("token_hash", hash) else return :unknown
    :found("{owner.id}", Int(owner.role))
  })
}

// ## Tables

pub type Accounts {}

Accounts is tables.OfMember {
  name = "account"
  member_column = "id"
}

pub type Sequences {}
pub data Stored is Row { name: Text, owner_id: Int, version: Int, draft: json.AsText<Steps> }

Sequences is tables.OfMember {
  name = "sequence"
  member_column = "owner_id"
}

pub type Launches {}

pub data Launched is Row {
  name: Text,
  version: Int,
  steps: json.AsText<Steps>,
  reviewer_id: Int,
  launched_at: Moment,
}

Launches is tables.Shared { name = "launch" }

pub type Policies {}
pub data Policy is Json, Row { weekly_cap: Int }

Policies is tables.Unowned {
  name = "policy"
  Public = Policy
}

pub fn accounts_for_reviewer(reviewer: Staff<Text>) -> sql.Writable<Accounts, sql.Everyone> {
  Accounts.whole().for_staff(reviewer)
}

pub fn own_sequences(marketer: SignedIn<Text>) -> sql.Writable<Sequences> {
  Sequences.writable(marketer.owner())
}

// Everyone may read every sequence, since the point is to see the whole journey.
pub fn all_sequences() -> sql.Rows<Stored> { Sequences.whole().any_owner_read<Stored>("true") }

pub fn launches() -> sql.Rows<Launches> { Launches.rows().read_only() }

pub fn launches_for_reviewer(reviewer: Staff<Text>) -> sql.Writable<Launches, sql.Everyone> {
  Launches.whole().for_staff(reviewer)
}

pub fn policy() -> sql.Rows<Policy> { Policies.readable() }

pub fn policy_for_reviewer(reviewer: Staff<Text>) -> sql.Writable<Policies, sql.Everyone> {
  Policies.whole().for_staff(reviewer)
}
