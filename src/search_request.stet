// A search's body, and the question that it asks of a table.
import error
import json { Json }
import ./api { Label }
import ./catalog { Catalog }
import ./count { WrittenCount }
import ./detector { Detector }
import ./particles { Name, Roster }
import ./search { Cutoff, Question }

type FinalNames = List<Name> where 1 <= it.size <= search.max_final

// `count` is how many starting particles there are.
pub data NewSearch {
  start: Name,
  final: FinalNames,
  cutoff: Cutoff,
  count: WrittenCount = json.Number.from_int(1),
  undecayed: List<Name> = [],
  detector: Label? = none,
}

pub NewSearch is Json

// Fails with 422 at the first name that isn't `known`, or else at a final particle that's
// invisible.
pub fn NewSearch.question(self, known: Roster, catalog: Catalog, detector: Detector?) -> Question {
  plain = Question {
    start: catalog.position(known.find(@start, "start").id),
    final: known.find_all(@final, "final").map(each => catalog.position(each.id)),
    undecayed: known.find_all(@undecayed, "undecayed").map(each => catalog.position(each.id)),
    cutoff: @cutoff,
  }

  question = if detector is some(named) { named.applied_to(plain) } else { plain }
  if question.final.find_where(particle => question.invisible.has(particle)) is some(index) {
    fail invisible_particle("final[{index}]")
  }

  question
}

fn invisible_particle(field: Str) -> error.Error {
  error.with_field(
    error.new(422, "is invisible to this detector", code: "invisible_particle"),
    field,
  )
}
