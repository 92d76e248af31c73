// Who is calling, and which rows they may reach. A statement takes each table from one of these
// functions, and each asks for a caller whose role allows it.

import json { Json }
import keys
import sql { Row }
import server/auth
import server/http { SignedIn, Staff }
import server/tables
import server/verbs

// In order of rank, since the library knows a role by its number. Each may do all that those
// before it may.
pub type Role = analyst | curator | admin
pub Role is Json
pub Role is Row

pub type Member = SignedIn<Text>
pub type Curator = verbs.HasRole<Text, 1>
pub type Admin = Staff<Text>

// The first migration adds this account, which is an admin's.
pub const first_admin_id = 1

data TokenOwner is Row { id: Int, role: Role }

// The first admin's token is a setting. Every other is stored, as its hash.
pub fn sign_in(request: http.SignInRequest, admin_token: keys.Key) -> auth.SignIn<Text> {
  proof = auth.verify_key("ADMIN_TOKEN", request.bearer(), admin_token) catch e {
    return auth.key_unavailable(e)
  }

  if proof is not none {
    return auth.by_proof_lookup(proof, _ => :found("{first_admin_id}", Int(Role.admin)))
  }

  auth.by_hash(request.bearer(), hash => {
    owner = Accounts.whole().find_by_token<TokenOwner>("token_hash", hash) else return :unknown
    :found("{owner.id}", Int(owner.role))
  })
}

pub type Accounts {}
Accounts is tables.Shared { name = "account" }

pub fn accounts(_: Admin) -> sql.Writable<Accounts, sql.Everyone> { Accounts.rows() }

pub type DecayTables {}
DecayTables is tables.Shared { name = "decay_table" }

pub fn decay_tables(_: Member) -> sql.Rows<DecayTables> { DecayTables.rows().read_only() }

pub fn editable_decay_tables(_: Curator) -> sql.Writable<DecayTables, sql.Everyone> {
  DecayTables.rows()
}

// A particle's charge is fixed, so a decay that balanced when it was accepted still does.
pub type Particles {}

Particles is tables.Shared {
  name = "particle"
  fixed = ["table_id", "charge_thirds"]
}

pub fn particles(_: Member, table_id: Int) -> sql.Rows<Particles> {
  Particles.rows().where("table_id = {table_id}").read_only()
}

pub fn editable_particles(_: Curator, table_id: Int) -> sql.Writable<Particles, sql.Everyone> {
  Particles.rows().where("table_id = {table_id}")
}

// Only a decay's probability can change. A product is one copy of one particle.
pub type Decays {}

Decays is tables.Shared {
  name = "decay"
  fixed = ["table_id", "parent_id"]
}

pub type Products {}

Products is tables.Shared {
  name = "product"
  fixed = ["table_id", "decay_id", "particle_id"]
}

pub fn decays(_: Member, table_id: Int) -> sql.Rows<Decays> {
  Decays.rows().where("table_id = {table_id}").read_only()
}

pub fn editable_decays(_: Curator, table_id: Int) -> sql.Writable<Decays, sql.Everyone> {
  Decays.rows().where("table_id = {table_id}")
}

pub fn products(_: Member, table_id: Int) -> sql.Rows<Products> {
  Products.rows().where("table_id = {table_id}").read_only()
}

pub fn editable_products(_: Curator, table_id: Int) -> sql.Writable<Products, sql.Everyone> {
  Products.rows().where("table_id = {table_id}")
}
