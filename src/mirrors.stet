// The route that copies a particle's decays onto its antiparticle.
import error
import json { Json }
import server/db { Tx }
import server/http
import server/row_ids
import server/verbs { Verbs }
import ./access { Curator, Token }
import ./decay_rows
import ./decay_tables
import ./decays
import ./mirror { Mismatch }
import ./particles { Name, Roster }

pub fn add_routes(edit router: http.Router<Token>) {
  // The largest takes seconds, and is tried several times if others are writing.
  router.with(http.Options { time_limit: 3m }, group => {
    group.change("POST /tables/:table_id/mirror", mirror_decays)
  })
}

type Pair = List<Name> where it.size == 2, "must have two names"
type Pairs = List<Pair> where has_no_name_twice(it), "can't have a name twice"

fn has_no_name_twice(pairs: [Pair]) -> Bool {
  names = pairs.flat_map(pair => copy pair)
  Set.of(names).size == names.size
}

data NewMirrors is Json { parent: Name, pairs: Pairs }
data Mirrored is Json { added: Int, changed: Int, onto: Text }

// `onto` is always a name that the request had, so a retry can't learn of a removed particle by it.
Mirrored is row_ids.Searchable { skip onto }

fn mirror_decays(curator: Curator, edit tx: Tx, table_id: Int, new: NewMirrors) -> Mirrored {
  member = curator.member
  decay_tables.check_exists(edit tx, member, table_id)
  known = particles.load_all(edit tx, member, table_id)
  parent = known.find(new.parent, "parent")
  pairs = ids_of(new.pairs, known)
  originals = decay_rows.of_parent(edit tx, member, table_id, parent.id)
  pairing = mirror.accept_pairs(pairs, parent.id, originals, known) catch mismatch {
    fail explain_mismatch(mismatch)
  }

  antiparticle = known.get(pairing.antiparticle(parent.id))
  existing = decay_rows.of_parent(edit tx, member, table_id, antiparticle.id)
  plan = pairing.plan(parent.id, originals, existing, proof_only(known))
  added = plan.accept(antiparticle, known) catch refusal { fail decays.explain(refusal) }
  decay_rows.check_quotas(edit tx, member, table_id, existing, adding: added.size)

  // Adding locks particles and revising locks decays, which is the order that removing a table has.
  changed = plan.changed(existing)
  for accepted in added { _ = decay_rows.insert(edit tx, curator, table_id, accepted) }
  for each in changed {
    decay_rows.revise(edit tx, curator, table_id, each.id, each.probability)
  }

  Mirrored { added: added.size, changed: changed.size, onto: antiparticle.name }
}

fn ids_of(pairs: Pairs, known: Roster) -> List<(Int, Int)> {
  var ids = List<(Int, Int)>()
  for index, pair in pairs {
    found = known.find_all(pair, "pairs[{index}]")
    ids.push((found[0].id, found[1].id))
  }

  ids
}

fn explain_mismatch(mismatch: Mismatch) -> error.Error {
  match mismatch {
    :charges_not_opposite(at) => error.with_field(
      error.new(422, "has charges that don't add up to 0", code: "charges_not_opposite"),
      "pairs[{at}]",
    )
    :unpaired_particle(particle) => error.with_sentence(
      error.with_field(error.new(422, code: "unpaired_particle"), "pairs"),
      `{name} is charged, and is in no pair`,
      [("name", particle.name)],
    )
  }
}
