// What the scenes in this folder share.
import json
import sql
import server/db
import server/scenarios { Reply, TestClient, as_user }
import server/test_db
import ../access { Role }
import ../main { admin_token }

pub fn with_token(name: Str, token: Str) -> TestClient {
  as_user(name).with_header("authorization", "Bearer {token}")
}

pub fn admin() -> TestClient { with_token("admin", admin_token) }

pub fn add_member(name: Str, role: Role) -> TestClient {
  body = json.object().put("name", name).put("role", role).finish()
  id = admin().post("/accounts", body).int_at("id")
  with_token(name, admin().post("/accounts/{id}/token", "").text_at("token"))
}

// Writes to the scene's database, as someone might with psql.
pub fn import_rows(statements: [Sql]) {
  with db.Pool = db.new_pool(), db.Db = test_db.of_scene() {
    db.transaction(tx => {
      for statement in statements { tx.execute(db.unchecked(statement)) }
    })
  }
}

// Returns the table's path.
pub fn add_table(name: Str) -> Text {
  "/tables/{admin().post("/tables", json.object().put("name", name).finish()).int_at("id")}"
}

pub fn post_particle(table: Str, name: Str, charge: Str, stable: Bool = false) -> Reply {
  body = json.object().put("name", name).put("charge", charge).put("stable", stable).finish()
  admin().post("{table}/particles", body)
}

// Returns the particle's path.
pub fn add_particle(table: Str, name: Str, charge: Str, stable: Bool = false) -> Text {
  "{table}/particles/{post_particle(table, name, charge, stable).int_at("id")}"
}

pub fn names_json(names: Str) -> Text { json.encode(names.words().list()) }

// `products` has spaces between its names.
pub fn post_decay(table: Str, parent: Str, products: Str, probability: Str) -> Reply {
  body = json.object().put("parent", parent).raw("products", names_json(products))
  admin().post("{table}/decays", body.raw("probability", probability).finish())
}

// Returns the decay's path.
pub fn add_decay(table: Str, parent: Str, products: Str, probability: Str) -> Text {
  "{table}/decays/{post_decay(table, parent, products, probability).int_at("id")}"
}

// Adds a table that has particles and no decays. Their ids count from 1, if it's the first.
pub fn add_charm_table(name: Str = "charm") -> Text {
  table = add_table(name)
  _ = add_particle(table, "D*+", "1")
  _ = add_particle(table, "D0", "0")
  _ = add_particle(table, "pi0", "0")
  for (particle, charge) in [("K-", "-1"), ("pi+", "1"), ("pi-", "-1"), ("gamma", "0")] {
    _ = add_particle(table, particle, charge, stable: true)
  }

  table
}

pub fn post_detector(table: Str, name: Str, efficiencies: Str) -> Reply {
  body = json.object().put("name", name).raw("efficiencies", efficiencies).finish()
  admin().post("{table}/detectors", body)
}

// Returns the detector's path.
pub fn add_detector(table: Str, name: Str, efficiencies: Str) -> Text {
  "{table}/detectors/{post_detector(table, name, efficiencies).int_at("id")}"
}

pub const charm_decays: List<(Text, Text, Text)> = [
  ("D*+", "D0 pi+", "0.677"),
  ("D0", "K- pi+", "0.04"),
  ("D0", "K- pi+ gamma", "0.0004"),
  ("D0", "K- pi+ pi0", "0.144"),
  ("D0", "pi+ pi-", "0.0015"),
  ("pi0", "gamma gamma", "0.988"),
]

pub fn add_charm_decays(table: Str, decays: [(Text, Text, Text)] = charm_decays) {
  for (parent, products, probability) in decays {
    _ = add_decay(table, parent, products, probability)
  }
}

pub const golden_mode: Str =
  `{"start":"D*+","final":["K-","pi+","pi+"],"undecayed":["pi0"],"cutoff":1e-4,"count":1000000}`

// One field of each item of a list, as JSON, with spaces between them.
pub fn column(reply: Reply, list: Str, field: Str) -> Text {
  List.filled_by(reply.int_at("{list}.size"), at => reply.json_at("{list}.{at}.{field}")).join(" ")
}

pub const all_pairs: Str =
  `[["D*+","D*-"],["anti-D0","D0"],["K+","K-"],["pi+","pi-"],["e+","e-"],["nu","anti-nu"]]`

pub fn mirror_body(parent: Str, pairs: Str = all_pairs) -> Text {
  json.object().put("parent", parent).raw("pairs", pairs).finish()
}

pub fn post_mirror(table: Str, parent: Str, pairs: Str = all_pairs) -> Reply {
  admin().post("{table}/mirror", mirror_body(parent, pairs))
}

// If it's the first table, its particles' ids count from 1, and so do its decays'.
pub fn add_table_to_mirror() -> Text {
  table = add_table("to mirror")
  for (names, charge, stable) in [
    ("D*+", "1", false),
    ("D*-", "-1", false),
    ("D0 anti-D0 K0L", "0", false),
    ("K+ pi+ e+", "1", true),
    ("K- pi- e-", "-1", true),
    ("pi0 nu anti-nu", "0", true),
  ] {
    for name in names.words() { _ = add_particle(table, name, charge, stable) }
  }

  add_charm_decays(table, [
    ("D*+", "D0 pi+", "0.677"),
    ("D0", "K- pi+", "0.04"),
    ("D0", "K- pi+ pi0", "0.144"),
    ("D0", "K- e+ nu", "0.035"),
    ("K0L", "pi- e+ nu", "0.2"),
  ])
  table
}

pub fn is_refused(reply: Reply, status: Int, code: Str) -> Bool {
  reply.status() == status and reply.text_at("code") == code
}

// Both D0 and anti-D0 have a measured decay into K- pi+. The particles' ids count from 1.
pub fn add_measured_table() -> Text {
  table = add_table("measured")
  for (names, charge, stable) in [
    ("D*+", "1", false),
    ("D*-", "-1", false),
    ("D0 anti-D0", "0", false),
    ("K+ pi+ e+", "1", true),
    ("K- pi- e-", "-1", true),
    ("gamma", "0", true),
  ] {
    for name in names.words() { _ = add_particle(table, name, charge, stable) }
  }

  add_charm_decays(table, [
    ("D*+", "D0 pi+", "0.677"),
    ("D0", "K- pi+", "0.0395"),
    ("anti-D0", "K- pi+", "0.00015"),
  ])
  table
}

pub fn is_bad_field(reply: Reply, field: Str) -> Bool {
  reply.status() == 400 and reply.text_at("field") == field
}
