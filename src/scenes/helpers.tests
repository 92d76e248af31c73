// What the scenes in this folder share. Several particles are written as one text, with spaces
// between their names.
import json
import sql
import server/db
import server/scenarios { Reply, TestClient, as_user }
import server/test_db
import ../access { Role }
import ../main { admin_token }

// ## Callers

pub fn with_token(name: Str, token: Str) -> TestClient {
  as_user(name).with_header("authorization", "Bearer {token}")
}

pub fn admin() -> TestClient { with_token("admin", admin_token) }

pub fn add_member(name: Str, role: Role) -> TestClient {
  body = json.object().put("name", name).put("role", role).finish()
  id = admin().post("/accounts", body).int_at("id")
  with_token(name, admin().post("/accounts/{id}/token", "").text_at("token"))
}

// ## Filling a table

pub type Stability = stable | unstable

// What a new table is given, in this order. samples.tests has those that several scenes use.
pub data Contents {
  particles: List<(Text, Text, Stability)> = [],  // names, and the charge that each of them has
  decays: List<(Text, Text, Text)> = [],          // a parent, its products and the probability
  detectors: List<(Text, Text)> = [],             // a name, and the efficiencies as JSON
}

// Returns the table's path.
pub fn add_table(name: Str, contents: Contents = Contents {}) -> Text {
  added = admin().post("/tables", json.object().put("name", name).finish())
  table = "/tables/{added.int_at("id")}"
  for (names, charge, stability) in contents.particles {
    for particle in names.words() { _ = add_particle(table, particle, charge, stability) }
  }

  for (parent, products, probability) in contents.decays {
    _ = add_decay(table, parent, products, probability)
  }

  for (detector, efficiencies) in contents.detectors {
    _ = add_detector(table, detector, efficiencies)
  }

  table
}

pub fn post_particle(
  table: Str,
  name: Str,
  charge: Str,
  stability: Stability = :unstable,
) -> Reply {
  body = json.object().put("name", name).put("charge", charge)
  admin().post("{table}/particles", body.put("stable", stability is :stable).finish())
}

// Returns the particle's path.
pub fn add_particle(table: Str, name: Str, charge: Str, stability: Stability = :unstable) -> Text {
  "{table}/particles/{post_particle(table, name, charge, stability).int_at("id")}"
}

fn names_json(names: Str) -> Text { json.encode(names.words().list()) }

pub fn post_decay(table: Str, parent: Str, products: Str, probability: Str) -> Reply {
  body = json.object().put("parent", parent).raw("products", names_json(products))
  admin().post("{table}/decays", body.raw("probability", probability).finish())
}

// Returns the decay's path.
pub fn add_decay(table: Str, parent: Str, products: Str, probability: Str) -> Text {
  "{table}/decays/{post_decay(table, parent, products, probability).int_at("id")}"
}

pub fn post_detector(table: Str, name: Str, efficiencies: Str) -> Reply {
  body = json.object().put("name", name).raw("efficiencies", efficiencies).finish()
  admin().post("{table}/detectors", body)
}

// Returns the detector's path.
pub fn add_detector(table: Str, name: Str, efficiencies: Str) -> Text {
  "{table}/detectors/{post_detector(table, name, efficiencies).int_at("id")}"
}

// Writes to the scene's database, as someone might with psql.
pub fn import_rows(statements: [Sql]) {
  with db.Pool = db.new_pool(), db.Db = test_db.of_scene() {
    db.transaction(tx => {
      for statement in statements { tx.execute(db.unchecked(statement)) }
    })
  }
}

// ## Finding things by name

pub const no_such_table: Str = "/tables/999"

// Returns the id of the first item in a list that's the one described.
fn listed_id(list: Str, is_it: fn(json.Node) -> Bool) -> Int {
  page = json.parse(admin().get(list).body)
  for item in page.at("items").items() {
    if is_it(item) { return item.at("id").int() }
  }

  panic("it isn't on the first page of {list}")
}

fn named_id(list: Str, name: Str) -> Int { listed_id(list, item => item.at("name").text() == name) }

pub fn account_path(name: Str) -> Text { "/accounts/{named_id("/accounts", name)}" }

pub fn particle_id(table: Str, name: Str) -> Int { named_id("{table}/particles", name) }

pub fn particle_path(table: Str, name: Str) -> Text {
  "{table}/particles/{particle_id(table, name)}"
}

// The path that lists one particle's decays.
pub fn decays_path(table: Str, parent: Str) -> Text {
  "{table}/decays?parent_id={particle_id(table, parent)}"
}

// `products` are in the order that the decay was given.
pub fn decay_path(table: Str, parent: Str, products: Str) -> Text {
  id = listed_id(decays_path(table, parent), item => products_of(item) == products)
  "{table}/decays/{id}"
}

pub fn products_of(decay: json.Node) -> Text { decay.at("products").decode<List<Text>>().join(" ") }

// ## Searches and mirrors

// `cutoff` and `count` are sent as they're written here.
pub data Search {
  start: Text,
  final: Text,
  cutoff: Text = "0",
  count: Text? = none,
  undecayed: Text? = none,
  detector: Text? = none,
}

pub fn search_body(search: Search) -> Text {
  var body = json.object().put("start", search.start).raw("final", names_json(search.final))
  body = body.raw("cutoff", search.cutoff)
  if search.count is some(count) { body = body.raw("count", count) }
  if search.undecayed is some(names) { body = body.raw("undecayed", names_json(names)) }
  if search.detector is some(name) { body = body.put("detector", name) }
  body.finish()
}

pub fn post_search(table: Str, search: Search, caller: TestClient = admin()) -> Reply {
  caller.post("{table}/search", search_body(search))
}

pub fn mirror_body(parent: Str, pairs: Str) -> Text {
  json.object().put("parent", parent).raw("pairs", pairs).finish()
}

// ## Reading replies

// One field of each item of a list, as JSON, with spaces between them.
pub fn column(reply: Reply, list: Str, field: Str) -> Text {
  List.filled_by(reply.int_at("{list}.size"), at => reply.json_at("{list}.{at}.{field}")).join(" ")
}

// The reply's `field` is only looked at if one is given.
pub fn is_refused(reply: Reply, status: Int, code: Str, field: Str? = none) -> Bool {
  reply.status() == status
    and reply.text_at("code") == code
    and (field is none or reply.text_at("field") == field)
}

pub fn is_bad_field(reply: Reply, field: Str) -> Bool {
  reply.status() == 400 and reply.text_at("field") == field
}
