// The route that searches a table.
import error
import server/db
import server/http
import server/verbs { Verbs }
import ./access { Member, Token }
import ./catalog { Catalog }
import ./count
import ./decay { SavedDecay }
import ./decay_rows
import ./decay_tables
import ./detector { Detector }
import ./detectors { SavedEfficiency }
import ./particles { Roster }
import ./search
import ./search_reply
import ./search_request { NewSearch }

// This saves nothing. It's a POST because a + in a query string, as in pi+, would be read as a
// space.
pub fn add_routes(edit router: http.Router<Token>) {
  // The widest search that search.Limits allows takes a few seconds, and a few hundred megabytes.
  // A signed-in read may go past the CPU limit without `slow`. With it, a search that ends just as
  // it reaches that limit often gets 500.
  router.with(http.Options { memory: 512 << 20 }, group => {
    group.read("POST /tables/:table_id/search", search_table)
  })
}

// All that a search reads. It has `efficiencies` if it names a detector.
data Table { particles: Roster, decays: List<SavedDecay>, efficiencies: List<SavedEfficiency>? }

fn search_table(
  member: Member,
  request: http.Request,
  table_id: Int,
  new: NewSearch,
) -> http.Response {
  table = load(member, table_id, new.detector)
  http.json(200, request.compute(() => reply_to(new, table)))
}

// One snapshot, so that a curator's change is seen whole or not at all. It ends before the search
// begins, which then holds no connection.
fn load(member: Member, table_id: Int, detector_name: Text?) -> Table {
  db.snapshot(tx => {
    decay_tables.check_exists(edit tx, member, table_id)
    Table {
      decays: decay_rows.all(edit tx, member, table_id),
      particles: particles.load_all(edit tx, member, table_id),
      efficiencies: detector_name.map(name => detectors.find(edit tx, member, table_id, name)),
    }
  })
}

fn reply_to(new: NewSearch, table: Table) -> Text {
  catalog = table.catalog()
  detector = table.efficiencies.map(rows => detector_of(rows, catalog))
  question = new.question(table.particles, catalog, detector)
  answer = search.run(catalog, question) catch _ {
    fail error.new(422, "There are too many routes. Raise the cutoff.", code: "too_wide")
  }

  observation = detector.map(named => named.observe(question, answer))
  search_reply.encode(answer, observation, catalog.names, count.of(new.count))
}

// Fails with 409 if the table has a decay in it twice. The API refuses to add one, but Postgres
// doesn't.
fn Table.catalog(self) -> Catalog {
  catalog = Catalog(@particles.by_id.values(), @decays)
  if catalog.find_repeat() is some(parent) {
    parent_id = @particles.find(catalog.names[parent], "parent").id
    fail error.conflict(
      "Two of the decays with parent_id={parent_id} have the same products. Remove one.",
      code: "duplicate_decay",
    )
  }

  catalog
}

fn detector_of(rows: [SavedEfficiency], catalog: Catalog) -> Detector {
  Detector {
    efficiencies: Map.of(rows, each => (catalog.position(each.particle_id), each.efficiency)),
  }
}
