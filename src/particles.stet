// The particles of a table.
must only panic explicitly

import error
import json { Json }
import sql { Row }
import server/db { Page, Tx }
import server/http { Created }
import server/row
import server/verbs { Verbs }
import ./access { Curator, Member, Token }
import ./api { Added, Paging }
import ./charge { Charge, Thirds }
import ./decay_tables

pub fn add_routes(edit router: http.Router<Token>) {
  router.query("GET /tables/:table_id/particles", list_particles)
  router.change("POST /tables/:table_id/particles", add_particle)
  router.change("PATCH /tables/:table_id/particles/:id", change_particle)
  router.change("DELETE /tables/:table_id/particles/:id", remove_particle)
}

const max_per_table = 2_000

// A route is written with spaces, brackets and arrows between its names, so a name has none.
pub type Name = Text where is_name(it), "must be 1 to 40 bytes, with no space, bracket or arrow"

fn is_name(text: Str) -> Bool {
  1 <= text.size <= 40
    and not text.contains("->")
    and not text.char_list().any(c => c.is_space() or c.is_unsafe_to_print() or c is '[' | ']')
}

// An unstable particle may have no decays yet. They're then missing from the table.
pub data Particle { id: Int, name: Text, charge_thirds: Thirds, is_stable: Bool }
pub Particle is Row

data NewParticle is Json { name: Name, charge: Charge, stable: Bool }
data ParticleView is Json { id: Int, name: Text, charge: Charge, stable: Bool }

// The charge isn't here, since the decays that were accepted depend on it.
data Changes { name: Name?, stable: Bool? }
Changes is Json { null_is_none = false }

fn list_particles(
  member: Member,
  edit tx: Tx,
  request: http.Request,
  table_id: Int,
  paging: Paging,
) -> Page<ParticleView> {
  wanted = paging.page(request)
  decay_tables.check_exists(edit tx, member, table_id)
  page = tx.page<Particle>(access.particles(member, table_id), "id", wanted)
  items = page.items.map(particle => ParticleView {
    id: particle.id,
    name: particle.name,
    charge: Charge { thirds: particle.charge_thirds },
    stable: particle.is_stable,
  })

  Page { items, next: page.next }
}

fn add_particle(curator: Curator, edit tx: Tx, table_id: Int, new: NewParticle) -> Created<Added> {
  decay_tables.check_exists(edit tx, curator.member, table_id)
  rows = access.editable_particles(curator, table_id)
  api.check_quota(row.required(tx.one<Int>("select count(*) from {rows}")), max_per_table)
  check_name_is_free(edit tx, curator.member, table_id, new.name)
  Created(row.required(tx.execute_one<Added>("""
    insert into {rows} (table_id, name, charge_thirds, is_stable)
    values ({table_id}, {new.name}, {new.charge.thirds}, {new.stable}) returning id
    """)))
}

fn change_particle(curator: Curator, edit tx: Tx, table_id: Int, id: Int, changes: Changes) {
  rows = access.editable_particles(curator, table_id)
  saved = error.found(tx.find<Particle>(rows, id))
  if changes.name is some(name) and name != saved.name {
    check_name_is_free(edit tx, curator.member, table_id, name)
  }

  is_stable = changes.stable else saved.is_stable
  if is_stable and is_parent(edit tx, curator.member, table_id, id) {
    fail error.conflict("A particle that has decays can't be stable.", code: "has_decays")
  }

  tx.save(rows, saved, Particle { ..saved, name: changes.name else saved.name, is_stable })
}

fn remove_particle(curator: Curator, edit tx: Tx, table_id: Int, id: Int) {
  member = curator.member
  if is_parent(edit tx, member, table_id, id) or is_product(edit tx, member, table_id, id) {
    fail error.conflict("Remove the decays that name this particle first.", code: "in_use")
  }

  if is_in_detector(edit tx, member, table_id, id) {
    fail error.conflict(
      "Remove this particle from the detectors that list it first.",
      code: "in_use",
    )
  }

  tx.must_change("delete from {access.editable_particles(curator, table_id)} where id = {id}")
}

fn is_parent(edit tx: Tx, member: Member, table_id: Int, id: Int) -> Bool {
  rows = access.decays(member, table_id)
  tx.one<Int>("select id from {rows} where parent_id = {id} limit 1") is not none
}

fn is_product(edit tx: Tx, member: Member, table_id: Int, id: Int) -> Bool {
  rows = access.products(member, table_id)
  tx.one<Int>("select decay_id from {rows} where particle_id = {id} limit 1") is not none
}

fn is_in_detector(edit tx: Tx, member: Member, table_id: Int, id: Int) -> Bool {
  rows = access.efficiencies(member, table_id)
  tx.one<Int>("select detector_id from {rows} where particle_id = {id} limit 1") is not none
}

fn check_name_is_free(edit tx: Tx, member: Member, table_id: Int, name: Str) {
  rows = access.particles(member, table_id)
  if tx.one<Int>("select id from {rows} where name = {name}") is not none { fail api.name_taken() }
}

// Particles that have been loaded from one table. Look a row's particles up here, and don't join
// them in SQL. Postgres takes a table that it hasn't analyzed to have one, so it would go through
// all of them again for each row, and on a large server it may never analyze that table.
pub type Roster { pub readonly by_id: Map<Int, Particle> }

pub fn Roster.new(take particles: List<Particle>) -> Roster {
  var by_id = Map<Int, Particle>()
  by_id.reserve(particles.size)
  for particle in take particles { by_id.put(particle.id, particle) }
  Roster { by_id }
}

pub fn load_all(edit tx: Tx, member: Member, table_id: Int) -> Roster {
  Roster(tx.all<Particle>("select * from {access.particles(member, table_id)}"))
}

// Loads just those that have one of these names.
pub fn load_named(edit tx: Tx, member: Member, table_id: Int, names: [Text]) -> Roster {
  rows = access.particles(member, table_id)
  Roster(tx.all<Particle>("select * from {rows} where name = any({names})"))
}

pub fn Roster.get(self, id: Int) -> read Particle {
  @by_id.get(id) else panic("foreign keys keep the particles that a row refers to in its table")
}

// Returns the particle that a request's `field` names, or fails with 422.
pub fn Roster.find(self, name: Str, field: Str) -> Particle {
  for _, particle in @by_id {
    if particle.name == name { return particle }
  }

  fail unknown(field)
}

pub fn Roster.find_all(self, names: [Text], field: Str) -> List<Particle> {
  var found = List<Particle>()
  for index, name in names { found.push(@find(name, "{field}[{index}]")) }
  found
}

fn unknown(field: Str) -> error.Error {
  error.with_field(
    error.new(422, "isn't a particle of this table", code: "unknown_particle"),
    field,
  )
}
