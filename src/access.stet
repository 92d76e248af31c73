// Who is calling, and which rows they may reach. A statement takes each table from one of these
// functions, and each asks for a caller whose role allows it.

import error
import json { Json }
import keys
import sql { Row }
import server/auth
import server/db { Tx }
import server/http { SignedIn, Staff }
import server/tables
import server/verbs

// In order of rank, since the library knows a role by its number. Each may do all that those
// before it may.
pub type Role = analyst | curator | admin
pub Role is Json
pub Role is Row

// The first migration adds this account, which is an admin's.
pub const first_admin_id = 1

// The token that a request came with. The first admin's is a setting, and every other is stored, as
// its hash.
pub type Token = first_admin | stored(account_id: Int, hash: [u8; 32])

fn Token.account_id(self) -> Text {
  if self is :stored(id, _) { "{id}" } else { "{first_admin_id}" }
}

data TokenOwner is Row { id: Int, role: Role }

pub fn sign_in(request: http.SignInRequest, admin_token: keys.Key) -> auth.SignIn<Token> {
  proof = auth.verify_key("ADMIN_TOKEN", request.bearer(), admin_token) catch e {
    return auth.key_unavailable(e)
  }

  if proof is not none {
    return auth.by_proof_lookup_with_id(
      proof,
      _ => :found(Token.first_admin, Int(Role.admin)),
      Token.account_id,
    )
  }

  auth.by_hash_with_id(request.bearer(), find_owner, Token.account_id)
}

fn find_owner(hash: [u8; 32]) -> auth.LookupResult<Token> {
  owner = Accounts.whole().find_by_token<TokenOwner>("token_hash", hash) else return :unknown
  :found(:stored(owner.id, hash), Int(owner.role))
}

// Fails with 401 if the token has ended since sign-in, which may have been seconds ago. A write
// locks the account's row, so its token can't end until it's been saved. The lock isn't shared, or
// a stream of overlapping writes could keep an admin from ever ending the token.
fn hold(edit tx: Tx, token: Token, is_write: Bool) {
  :stored(id, hash) = token else return
  account = Accounts.rows().where("id = {id} and token_hash = {hash}")
  found = if is_write and can_lock(edit tx) {
    tx.one<Int>("select id from {account} for update")
  } else {
    tx.one<Int>("select id from {account}")
  }

  if found is none { fail error.new(401) }
}

// Ahead of a large body, the library also admits a write's caller in a transaction that only reads.
fn can_lock(edit tx: Tx) -> Bool {
  tx.one<Text>("select current_setting('transaction_read_only')") == "off"
}

// Each of these is a caller whose token is good in the request's own transaction.
pub check Member {}
pub check Curator { pub member: Member }
pub check Admin {}

data Given { request: http.Request }

pub Member is verbs.Caller<Token> {
  checks = ["token"]

  fn admit(take by: SignedIn<Token>, given: Given, edit tx: Tx) -> Member {
    hold(edit tx, by.id, given.request.may_write())
    Member {}
  }
}

pub Curator is verbs.Caller<Token> {
  checks = ["token"]
  role = Int(Role.curator)

  fn admit(take by: SignedIn<Token>, given: Given, edit tx: Tx) -> Curator {
    hold(edit tx, by.id, given.request.may_write())
    Curator { member: Member {} }
  }
}

pub Admin is verbs.Caller<Token> {
  checks = ["token"]

  fn admit(take by: Staff<Token>, given: Given, edit tx: Tx) -> Admin {
    hold(edit tx, by.id, given.request.may_write())
    Admin {}
  }
}

// For a route that begins a transaction of its own. They reach no rows until they've entered it.
pub check WaitingCurator { token: Token }

pub WaitingCurator is verbs.Caller<Token> {
  checks = []
  role = Int(Role.curator)

  fn admit(take by: SignedIn<Token>, _given: (), edit _tx: verbs.NoDatabase) -> WaitingCurator {
    WaitingCurator { token: by.id }
  }
}

pub fn WaitingCurator.enter_transaction(self, edit tx: Tx) -> Curator {
  hold(edit tx, @token, is_write: true)
  Curator { member: Member {} }
}

pub type Accounts {}
Accounts is tables.Shared { name = "account" }

pub fn accounts(_: Admin) -> sql.Writable<Accounts, sql.Everyone> { Accounts.rows() }

pub type DecayTables {}
DecayTables is tables.Shared { name = "decay_table" }

pub fn decay_tables(_: Member) -> sql.Rows<DecayTables> { DecayTables.rows().read_only() }

pub fn editable_decay_tables(_: Curator) -> sql.Writable<DecayTables, sql.Everyone> {
  DecayTables.rows()
}

// A particle's charge is fixed, so a decay that balanced when it was accepted still does.
pub type Particles {}

Particles is tables.Shared {
  name = "particle"
  fixed = ["table_id", "charge_thirds"]
}

pub fn particles(_: Member, table_id: Int) -> sql.Rows<Particles> {
  Particles.rows().where("table_id = {table_id}").read_only()
}

pub fn editable_particles(_: Curator, table_id: Int) -> sql.Writable<Particles, sql.Everyone> {
  Particles.rows().where("table_id = {table_id}")
}

// Only a decay's probability can change. A product is one copy of one particle.
pub type Decays {}

Decays is tables.Shared {
  name = "decay"
  fixed = ["table_id", "parent_id"]
}

pub type Products {}

Products is tables.Shared {
  name = "product"
  fixed = ["table_id", "decay_id", "particle_id"]
}

pub fn decays(_: Member, table_id: Int) -> sql.Rows<Decays> {
  Decays.rows().where("table_id = {table_id}").read_only()
}

pub fn editable_decays(_: Curator, table_id: Int) -> sql.Writable<Decays, sql.Everyone> {
  Decays.rows().where("table_id = {table_id}")
}

pub fn products(_: Member, table_id: Int) -> sql.Rows<Products> {
  Products.rows().where("table_id = {table_id}").read_only()
}

pub fn editable_products(_: Curator, table_id: Int) -> sql.Writable<Products, sql.Everyone> {
  Products.rows().where("table_id = {table_id}")
}

pub type Detectors {}

Detectors is tables.Shared {
  name = "detector"
  fixed = ["table_id"]
}

// An efficiency is one detector's, for one particle.
pub type Efficiencies {}

Efficiencies is tables.Shared {
  name = "efficiency"
  fixed = ["table_id", "detector_id", "particle_id"]
}

pub fn detectors(_: Member, table_id: Int) -> sql.Rows<Detectors> {
  Detectors.rows().where("table_id = {table_id}").read_only()
}

pub fn editable_detectors(_: Curator, table_id: Int) -> sql.Writable<Detectors, sql.Everyone> {
  Detectors.rows().where("table_id = {table_id}")
}

pub fn efficiencies(_: Member, table_id: Int) -> sql.Rows<Efficiencies> {
  Efficiencies.rows().where("table_id = {table_id}").read_only()
}

pub fn editable_efficiencies(
  _: Curator,
  table_id: Int,
) -> sql.Writable<Efficiencies, sql.Everyone> {
  Efficiencies.rows().where("table_id = {table_id}")
}
