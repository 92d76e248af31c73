// The decays of a table.
import error
import json { Json }
import server/db { Page, Tx }
import server/http { Created }
import server/verbs { Verbs }
import ./access { Curator, Member, Token }
import ./api { Added, Paging }
import ./decay { Fraction, Refusal }
import ./decay_rows
import ./decay_tables
import ./particles { Name }

pub fn add_routes(edit router: http.Router<Token>) {
  router.query("GET /tables/:table_id/decays", list_decays)
  router.change("POST /tables/:table_id/decays", add_decay)
  router.change("PATCH /tables/:table_id/decays/:id", change_decay)
  router.change("DELETE /tables/:table_id/decays/:id", remove_decay)
}

const max_products = 32

type Products = List<Name> where it.size <= max_products

data NewDecay is Json { parent: Name, products: Products, probability: Fraction }
data DecayView is Json { id: Int, parent: Text, products: List<Text>, probability: Fraction }
data Revision is Json { probability: Fraction }

// An empty `parent_id` is refused, since taking it for none would list every decay.
data Filter { parent_id: Int? = none }
Filter is http.Query { null_is_none = false }

fn list_decays(
  member: Member,
  edit tx: Tx,
  request: http.Request,
  table_id: Int,
  filter: Filter,
  paging: Paging,
) -> Page<DecayView> {
  wanted = paging.page(request, filters: ["parent_id"])
  decay_tables.check_exists(edit tx, member, table_id)
  page = decay_rows.page(edit tx, member, table_id, filter.parent_id, wanted)
  known = particles.load_all(edit tx, member, table_id)
  items = page.items.map(saved => DecayView {
    id: saved.id,
    parent: known.get(saved.parent_id).name,
    products: saved.products.map(id => known.get(id).name),
    probability: saved.probability,
  })

  Page { items, next: page.next }
}

fn add_decay(curator: Curator, edit tx: Tx, table_id: Int, new: NewDecay) -> Created<Added> {
  member = curator.member
  decay_tables.check_exists(edit tx, member, table_id)
  known = particles.load_named(edit tx, member, table_id, new.products + [new.parent])
  parent = known.find(new.parent, "parent")
  products = known.find_all(new.products, "products")
  others = decay_rows.of_parent(edit tx, member, table_id, parent.id)
  accepted = decay.accept(parent, products, new.probability, others) catch refusal {
    fail explain(refusal)
  }

  decay_rows.check_quotas(edit tx, member, table_id, others, adding: 1)
  Created(decay_rows.insert(edit tx, curator, table_id, accepted))
}

fn change_decay(curator: Curator, edit tx: Tx, table_id: Int, id: Int, revision: Revision) {
  member = curator.member
  saved = error.found(decay_rows.find(edit tx, member, table_id, id))
  others =
    decay_rows.of_parent(edit tx, member, table_id, saved.parent_id).filter(other => other.id != id)
  if not decay.has_room(others, revision.probability) { fail explain(:over_certainty) }
  decay_rows.revise(edit tx, curator, table_id, id, revision.probability)
}

fn remove_decay(curator: Curator, edit tx: Tx, table_id: Int, id: Int) {
  decay_rows.remove(edit tx, curator, table_id, id)
}

pub fn explain(refusal: Refusal) -> error.Error {
  code: error.Sentence = "{refusal}"
  match refusal {
    :too_few_products => error.new(422, "A decay has at least two products.", code)
    :charge_not_conserved =>
      error.new(422, "The products' charges don't add up to the parent's.", code)
    :stable_parent => error.conflict("The parent is stable.", code)
    :duplicate_decay => error.conflict("The parent already has a decay into those products.", code)
    :over_certainty => error.conflict("The parent's decays would add up to more than 1.", code)
  }
}
