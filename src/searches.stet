// The route that searches a table.
import error
import json { Json }
import server/db
import server/http
import server/verbs { Verbs }
import ./access { Member, Token }
import ./catalog { Catalog }
import ./count { WrittenCount }
import ./decay_rows
import ./decay_tables { TableName }
import ./detector { Detector }
import ./detectors
import ./particles { Name, Roster }
import ./search { Cutoff, Question }
import ./search_reply

// This saves nothing. It's a POST because a + in a query string, as in pi+, would be read as a
// space.
pub fn add_routes(edit router: http.Router<Token>) {
  // The widest search that search.Limits allows takes a few seconds, and a few hundred megabytes.
  // A signed-in read may go past the CPU limit without `slow`. With it, a search that ends just as
  // it reaches that limit often gets 500.
  router.with(http.Options { memory: 512 << 20 }, group => {
    group.read("POST /tables/:table_id/search", search_table)
  })
}

type Wanted = List<Name> where 1 <= it.size <= search.max_wanted

// `count` is how many starting particles there are.
pub data NewSearch {
  start: Name,
  final: Wanted,
  cutoff: Cutoff,
  count: WrittenCount = json.Number.from_int(1),
  undecayed: List<Name> = [],
  detector: TableName? = none,
}

pub NewSearch is Json

fn search_table(
  member: Member,
  request: http.Request,
  table_id: Int,
  new: NewSearch,
) -> http.Response {
  // One snapshot, so that a curator's change is seen whole or not at all. It ends before the search
  // begins, which then holds no connection.
  (decays, known, efficiencies) = db.snapshot(tx => {
    decay_tables.check_exists(edit tx, member, table_id)
    (
      decay_rows.all(edit tx, member, table_id),
      particles.load_all(edit tx, member, table_id),
      new.detector.map(name => detectors.find(edit tx, member, table_id, name)),
    )
  })

  body = request.compute(() => {
    catalog = Catalog(known.by_id.values(), decays)
    if catalog.find_repeat() is some(parent) {
      fail repeated_decay(known.find(catalog.names[parent], "parent").id)
    }

    plain = question_of(new, known, catalog)
    detector = efficiencies.map(rows => detector_of(rows, catalog))
    question = if detector is some(named) { named.applied_to(plain) } else { plain }
    if question.wanted.find_where(particle => question.invisible.has(particle)) is some(index) {
      fail invisible_particle("final[{index}]")
    }

    answer = search.run(catalog, question) catch _ {
      fail error.new(422, "There are too many routes. Raise the cutoff.", code: "too_wide")
    }

    observation = detector.map(named => named.observe(question, answer))
    search_reply.encode(answer, observation, catalog.names, count.of(new.count))
  })

  http.json(200, body)
}

fn invisible_particle(field: Str) -> error.Error {
  error.with_field(
    error.new(422, "is invisible to this detector", code: "invisible_particle"),
    field,
  )
}

// The API refuses to add a decay twice, but Postgres doesn't.
fn repeated_decay(parent_id: Int) -> error.Error {
  error.conflict(
    "Two of the decays with parent_id={parent_id} have the same products. Remove one.",
    code: "duplicate_decay",
  )
}

fn question_of(new: NewSearch, known: Roster, catalog: Catalog) -> Question {
  Question {
    start: catalog.position(known.find(new.start, "start").id),
    wanted: known.find_all(new.final, "final").map(each => catalog.position(each.id)),
    undecayed: known.find_all(new.undecayed, "undecayed").map(each => catalog.position(each.id)),
    cutoff: new.cutoff,
  }
}

fn detector_of(rows: [detectors.SavedEfficiency], catalog: Catalog) -> Detector {
  Detector {
    efficiencies: Map.of(rows, each => (catalog.position(each.particle_id), each.efficiency)),
  }
}
