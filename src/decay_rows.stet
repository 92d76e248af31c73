// Loads and saves a table's decays.
import sql
import server/db { Page, Tx }
import server/row
import ./access { Curator, Member }
import ./api { Added }
import ./decay { Accepted, Fraction, SavedDecay }

const max_per_table = 20_000
const max_per_particle = 2_000

pub fn all(edit tx: Tx, member: Member, table_id: Int) -> List<SavedDecay> {
  rows = rows_in_bulk(edit tx, member, table_id)
  tx.all<SavedDecay>("select * from {rows}")
}

// Without a `parent_id`, the page is of every particle's decays.
pub fn page(
  edit tx: Tx,
  member: Member,
  table_id: Int,
  parent_id: Int?,
  wanted: db.PageRequest,
) -> Page<SavedDecay> {
  var rows = rows_in_bulk(edit tx, member, table_id)
  if parent_id is some(id) { rows = rows.where("parent_id = {id}") }
  tx.page<SavedDecay>(rows, "id", wanted)
}

// The oldest is first.
pub fn of_parent(edit tx: Tx, member: Member, table_id: Int, parent_id: Int) -> List<SavedDecay> {
  rows = rows_of(member, table_id).where("parent_id = {parent_id}")
  tx.all<SavedDecay>("select * from {rows} order by id")
}

pub fn find(edit tx: Tx, member: Member, table_id: Int, id: Int) -> SavedDecay? {
  tx.find<SavedDecay>(rows_of(member, table_id), id)
}

fn rows_of(member: Member, table_id: Int) -> sql.Rows<SavedDecay> {
  """
    select decay.id, decay.parent_id, decay.probability, array(
      select product.particle_id from {access.products(member, table_id)}
      where product.decay_id = decay.id order by product.position) as products
    from {access.decays(member, table_id)}
    """
}

// The same rows, with Postgres kept to its indexes until the transaction ends. If it last analyzed
// a server with only a decay or two, it expects each decay to have most of all the products, and
// would scan them for every one.
fn rows_in_bulk(edit tx: Tx, member: Member, table_id: Int) -> sql.Rows<SavedDecay> {
  _ = tx.one<Text>("select set_config('enable_seqscan', 'off', true)")
  rows_of(member, table_id)
}

// `others` are the decays that the new ones' parent has already.
pub fn check_quotas(edit tx: Tx, member: Member, table_id: Int, others: [SavedDecay], adding: Int) {
  count = tx.one<Int>("select count(*) from {access.decays(member, table_id)}")
  api.check_quota(row.required(count), max_per_table, adding)
  api.check_quota(others.size, max_per_particle, adding)
}

pub fn insert(edit tx: Tx, curator: Curator, table_id: Int, accepted: Accepted) -> Added {
  added = row.required(tx.execute_one<Added>("""
    insert into {access.editable_decays(curator, table_id)} (table_id, parent_id, probability)
    values ({table_id}, {accepted.parent.id}, {accepted.probability}) returning id
    """))

  ids = accepted.products.map(product => product.id)
  tx.execute("""
    insert into {access.editable_products(curator, table_id)}
      (table_id, decay_id, position, particle_id)
    select {table_id}, {added.id}, given.position, given.id
    from unnest({ids}::bigint[]) with ordinality as given (id, position)
    """)
  added
}

pub fn revise(edit tx: Tx, curator: Curator, table_id: Int, id: Int, probability: Fraction) {
  tx.must_change("""
    update {access.editable_decays(curator, table_id)}
    set probability = {probability} where id = {id}
    """)
}

pub fn remove(edit tx: Tx, curator: Curator, table_id: Int, id: Int) {
  tx.must_change("delete from {access.editable_decays(curator, table_id)} where id = {id}")
}
