// The detectors of a table.
import error
import json { Json }
import sql { Row }
import server/db { Page, Tx }
import server/http { Created }
import server/row
import server/verbs { Verbs }
import ./access { Curator, Member, Token }
import ./api { Added, Label, Paging }
import ./decay_tables
import ./detector { Efficiency }
import ./particles { Name }

pub fn add_routes(edit router: http.Router<Token>) {
  router.query("GET /tables/:table_id/detectors", list_detectors)
  router.change("DELETE /tables/:table_id/detectors/:id", remove_detector)

  // This has room for every particle of a table, even with each byte of its name escaped.
  router.with(http.Options { max_body: 1 << 20 }, group => {
    group.change("POST /tables/:table_id/detectors", add_detector)
    group.change("PATCH /tables/:table_id/detectors/:id", change_detector)
  })
}

const max_per_table = 100

// Each key is a particle's name.
type Efficiencies = Map<Name, Efficiency>

data NewDetector is Json { name: Label, efficiencies: Efficiencies }
data DetectorView is Json { id: Int, name: Text, efficiencies: Map<Text, Efficiency> }

data Changes { name: Label?, efficiencies: Efficiencies? }
Changes is Json { null_is_none = false }

data SavedDetector is Row { id: Int, name: Text }
pub data SavedEfficiency { particle_id: Int, efficiency: Efficiency }
pub SavedEfficiency is Row

fn list_detectors(
  member: Member,
  edit tx: Tx,
  request: http.Request,
  table_id: Int,
  paging: Paging,
) -> Page<DetectorView> {
  wanted = paging.page(request)
  decay_tables.check_exists(edit tx, member, table_id)
  page = tx.page<SavedDetector>(access.detectors(member, table_id), "id", wanted)
  known = particles.load_all(edit tx, member, table_id)
  items = page.items.map(saved => {
    rows = efficiencies_of(edit tx, member, table_id, saved.id)
    by_name = Map.of(rows, each => (copy known.get(each.particle_id).name, each.efficiency))
    DetectorView { id: saved.id, name: saved.name, efficiencies: by_name }
  })

  Page { items, next: page.next }
}

// Returns the efficiencies of the detector that a search names, or fails with 422.
pub fn find(edit tx: Tx, member: Member, table_id: Int, name: Str) -> List<SavedEfficiency> {
  id = id_of(edit tx, member, table_id, name) else fail error.with_field(
    error.new(422, "isn't a detector of this table", code: "unknown_detector"),
    "detector",
  )

  efficiencies_of(edit tx, member, table_id, id)
}

fn efficiencies_of(edit tx: Tx, member: Member, table_id: Int, id: Int) -> List<SavedEfficiency> {
  tx.all<SavedEfficiency>("""
    select particle_id, chance as efficiency from {access.efficiencies(member, table_id)}
    where detector_id = {id} order by particle_id
    """)
}

fn add_detector(curator: Curator, edit tx: Tx, table_id: Int, new: NewDetector) -> Created<Added> {
  decay_tables.check_exists(edit tx, curator.member, table_id)
  rows = access.editable_detectors(curator, table_id)
  api.check_quota(row.required(tx.one<Int>("select count(*) from {rows}")), max_per_table)
  if id_of(edit tx, curator.member, table_id, new.name) is not none { fail api.name_taken() }
  added = row.required(tx.execute_one<Added>("""
    insert into {rows} (table_id, name) values ({table_id}, {new.name}) returning id
    """))

  add_efficiencies(edit tx, curator, table_id, added.id, new.efficiencies)
  Created(added)
}

fn change_detector(curator: Curator, edit tx: Tx, table_id: Int, id: Int, changes: Changes) {
  rows = access.editable_detectors(curator, table_id)

  // The detector is locked before its particles, as it is when its table is removed.
  saved = error.found(tx.find_for_update<SavedDetector>(rows, id))
  if changes.name is some(name) and name != saved.name {
    if id_of(edit tx, curator.member, table_id, name) is not none { fail api.name_taken() }
    tx.must_change("update {rows} set name = {name} where id = {id}")
  }

  if changes.efficiencies is some(efficiencies) {
    tx.execute(
      "delete from {access.editable_efficiencies(curator, table_id)} where detector_id = {id}"
    )
    add_efficiencies(edit tx, curator, table_id, id, efficiencies)
  }
}

fn remove_detector(curator: Curator, edit tx: Tx, table_id: Int, id: Int) {
  tx.must_change("delete from {access.editable_detectors(curator, table_id)} where id = {id}")
}

fn add_efficiencies(edit tx: Tx, curator: Curator, table_id: Int, id: Int, given: Efficiencies) {
  names = given.map((name, _) => Text(name))
  known = particles.load_named(edit tx, curator.member, table_id, names)
  ids = names.map(name => known.find(name, "efficiencies.{name}").id)
  tx.execute("""
    insert into {access.editable_efficiencies(curator, table_id)}
      (table_id, detector_id, particle_id, chance)
    select {table_id}, {id}, given.id, given.chance
    from unnest({ids}::bigint[], {given.values()}::numeric[]) as given (id, chance)
    """)
}

fn id_of(edit tx: Tx, member: Member, table_id: Int, name: Str) -> Int? {
  tx.one<Int>("select id from {access.detectors(member, table_id)} where name = {name}")
}
