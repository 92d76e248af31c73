// The decays of a table.
import error
import json { Json }
import sql { Row }
import server/db { Page, Tx }
import server/http { Created }
import server/row
import server/verbs { Verbs }
import ./access { Curator, Member, Token }
import ./api { Added, Paging }
import ./decay { Accepted, Fraction, Listed, Refusal }
import ./decay_tables
import ./particles { Name, Particle }

pub fn add_routes(edit router: http.Router<Token>) {
  router.query("GET /tables/:table_id/decays", list_decays)
  router.change("POST /tables/:table_id/decays", add_decay)
  router.change("PATCH /tables/:table_id/decays/:id", change_decay)
  router.change("DELETE /tables/:table_id/decays/:id", remove_decay)
}

const max_per_table = 20_000
const max_per_particle = 2_000
const max_products = 32

type Products = List<Name> where it.size <= max_products

data NewDecay is Json { parent: Name, products: Products, probability: Fraction }
data DecayView is Json, Row { id: Int, parent: Text, products: List<Text>, probability: Fraction }
data Revision is Json { probability: Fraction }
data Filter is http.Query { parent_id: Int? = none }

fn list_decays(
  member: Member,
  edit tx: Tx,
  table_id: Int,
  filter: Filter,
  paging: Paging,
) -> Page<DecayView> {
  decay_tables.check_exists(edit tx, member, table_id)
  var decays = access.decays(member, table_id)
  if filter.parent_id is some(parent_id) { decays = decays.where("parent_id = {parent_id}") }
  known = access.particles(member, table_id)
  views: sql.Rows<DecayView> = """
    select decay.id, parent.name as parent, decay.probability, array(
      select particle.name from {access.products(member, table_id)}
      join {known} on particle.id = product.particle_id
      where product.decay_id = decay.id order by product.position) as products
    from {decays} join {known} parent on parent.id = decay.parent_id
    """
  tx.page<DecayView>(views, "id", paging.page())
}

fn add_decay(curator: Curator, edit tx: Tx, table_id: Int, new: NewDecay) -> Created<Added> {
  member = curator.member
  decay_tables.check_exists(edit tx, member, table_id)
  known = particles.named(edit tx, member, table_id, new.products + [new.parent])
  parent = particles.find(known, new.parent, "parent")
  products = particles.find_all(known, new.products, "products")
  others = decays_of(edit tx, member, table_id, parent.id)
  accepted = decay.accept(parent, products, new.probability, others) catch refusal {
    fail explain(refusal)
  }

  count = tx.one<Int>("select count(*) from {access.decays(member, table_id)}")
  api.check_quota(row.required(count), max_per_table)
  api.check_quota(others.size, max_per_particle)
  Created(insert(edit tx, curator, table_id, accepted))
}

fn insert(edit tx: Tx, curator: Curator, table_id: Int, accepted: Accepted) -> Added {
  added = row.required(tx.execute_one<Added>("""
    insert into {access.editable_decays(curator, table_id)} (table_id, parent_id, probability)
    values ({table_id}, {accepted.parent.id}, {accepted.probability}) returning id
    """))

  ids = accepted.products.map(product => product.id)
  tx.execute("""
    insert into {access.editable_products(curator, table_id)}
      (table_id, decay_id, position, particle_id)
    select {table_id}, {added.id}, given.position, given.id
    from unnest({ids}::bigint[]) with ordinality as given (id, position)
    """)
  added
}

fn change_decay(curator: Curator, edit tx: Tx, table_id: Int, id: Int, revision: Revision) {
  member = curator.member
  saved = error.found(tx.find<Listed>(listed(member, table_id), id))
  others = decays_of(edit tx, member, table_id, saved.parent_id).filter(other => other.id != id)
  if not decay.has_room(others, revision.probability) { fail explain(:over_certainty) }
  tx.must_change("""
    update {access.editable_decays(curator, table_id)}
    set probability = {revision.probability} where id = {id}
    """)
}

fn remove_decay(curator: Curator, edit tx: Tx, table_id: Int, id: Int) {
  tx.must_change("delete from {access.editable_decays(curator, table_id)} where id = {id}")
}

fn decays_of(edit tx: Tx, member: Member, table_id: Int, parent_id: Int) -> List<Listed> {
  tx.all<Listed>("select * from {listed(member, table_id).where("parent_id = {parent_id}")}")
}

pub fn listed(member: Member, table_id: Int) -> sql.Rows<Listed> {
  """
    select decay.id, decay.parent_id, decay.probability, array(
      select product.particle_id from {access.products(member, table_id)}
      where product.decay_id = decay.id) as products
    from {access.decays(member, table_id)}
    """
}

fn explain(refusal: Refusal) -> error.Error {
  code: error.Sentence = "{refusal}"
  match refusal {
    :too_few_products => error.new(422, "A decay has at least two products.", code)
    :charge_not_conserved =>
      error.new(422, "The products' charges don't add up to the parent's.", code)
    :stable_parent => error.conflict("The parent is stable.", code)
    :duplicate_decay => error.conflict("The parent already has a decay into those products.", code)
    :over_certainty => error.conflict("The parent's decays would add up to more than 1.", code)
  }
}
