// These tests run the real server beside an empty database, on a simulated network and clock.
import json
import keys { FakeKeys }
import sql
import tasks
import server/access_test { Customer }
import server/db { Schema }
import server/scenarios { Reply, TestClient, anonymous, as_user, kill, start, wait }
import server/test_db

with scenarios

const admin_token: Str = "the admin's token for tests"

// The test database accepts any client, so its password is empty.
with Keys, KeyChecks =
  FakeKeys.with_keys([("DATABASE_URL", "".bytes), ("ADMIN_TOKEN", admin_token.bytes)])

fn with_server(scene: fn()) { test_db.run(main, database.Migrations.steps, scene) }

fn with_token(name: Str, token: Str) -> TestClient {
  as_user(name).with_header("authorization", "Bearer {token}")
}

fn admin() -> TestClient { with_token("admin", admin_token) }

fn add_member(name: Str, role: Role) -> TestClient {
  body = json.object().put("name", name).put("role", role).finish()
  id = admin().post("/accounts", body).int_at("id")
  with_token(name, admin().post("/accounts/{id}/token", "").text_at("token"))
}

// Writes to the scene's database, as someone might with psql.
fn import_rows(statements: [Sql]) {
  with db.Pool = db.new_pool(), db.Db = test_db.of_scene() {
    db.transaction(tx => {
      for statement in statements { tx.execute(db.unchecked(statement)) }
    })
  }
}

// ## Accounts

test "the admin adds accounts, and a stranger can't" {
  with_server(() => {
    body = `{"name":"ann","role":"curator"}`
    expect admin().post("/accounts", body).status() == 201
    expect admin().post("/accounts", `{"name":"bo","role":"king"}`).status() == 400
    expect anonymous().post("/accounts", body).status() == 401
    expect with_token("eve", "a guess").post("/accounts", body).status() == 401
  })
}

test "only admins manage accounts" {
  with_server(() => {
    member = add_member("ann", each(Role.analyst, Role.curator))
    expect member.get("/accounts").status() == 403
    expect member.post("/accounts", `{"name":"bo","role":"admin"}`).status() == 403
    expect member.post("/accounts/2/token", "").status() == 403
    expect member.delete("/accounts/2").status() == 403
    expect admin().get("/accounts").text_at("items.1.name") == "ann"
  })
}

test "a token ends when it's replaced, or its account is removed" {
  with_server(() => {
    (ann, bo) = (add_member("ann", :admin), add_member("bo", :admin))
    expect ann.get("/accounts").status() == 200 and bo.get("/accounts").status() == 200
    expect admin().post("/accounts/2/token", "").status() == 201
    expect admin().delete("/accounts/3").status() == 204
    expect ann.get("/accounts").status() == 401 and bo.get("/accounts").status() == 401
    expect admin().delete("/accounts/3").status() == 404
  })
}

test "a stolen token that's replaced can't get another by a request that it began earlier" {
  with_server(() => {
    thief = add_member("ann", :admin).with_slow_body(1s)
    statuses = tasks.map_index(2, i => {
      if i == 0 {
        return thief.post("/accounts/2/token", "{" ".repeat(20)}\{}").status()
      }

      wait(300ms)
      admin().post("/accounts/2/token", "").status()
    })

    expect statuses == [401, 201]
  })
}

test "of two admins who remove each other at once, one is left" {
  with_server(() => {
    admins = [add_member("ann", :admin), add_member("bo", :admin)]
    statuses = tasks.map_index(2, i => admins[i].delete("/accounts/{3 - i}").status())
    expect statuses.has(204) and statuses.has(401)
    expect admin().get("/accounts").int_at("items.size") == 2
  })
}

test "the first admin can't be removed, or given a second token" {
  with_server(() => {
    expect admin().delete("/accounts/1").text_at("code") == "first_admin"
    expect admin().post("/accounts/1/token", "").text_at("code") == "first_admin"
  })
}

// ## Tables

// Returns the table's path.
fn add_table(name: Str) -> Text {
  "/tables/{admin().post("/tables", json.object().put("name", name).finish()).int_at("id")}"
}

test "curators add and remove tables, and analysts only list them" {
  with_server(() => {
    (curator, analyst) = (add_member("cy", :curator), add_member("ann", :analyst))
    expect analyst.post("/tables", `{"name":"charm"}`).status() == 403
    id = curator.post("/tables", `{"name":"charm"}`).int_at("id")
    expect curator.post("/tables", `{"name":"charm"}`).text_at("code") == "name_taken"
    expect analyst.get("/tables").text_at("items.0.name") == "charm"
    expect anonymous().get("/tables").status() == 401

    expect analyst.delete("/tables/{id}").status() == 403
    expect curator.delete("/tables/{id}").status() == 204
    expect analyst.get("/tables").int_at("items.size") == 0
  })
}

test "a body that's too large gets 413, whoever sends it" {
  with_server(() => {
    for caller in [admin(), add_member("cy", :curator)] {
      expect caller.post("/tables", `{"name":"beauty"}`.pad_start(65_537)).status() == 413
    }
  })
}

test "there's room for 1,000 tables" {
  nearly_full: Sql = "insert into decay_table (name) select n::text from generate_series(1, 999) n"
  test_db.run(main, database.Migrations.steps, inserts: [nearly_full], () => {
    _ = add_table("the last")
    expect admin().post("/tables", `{"name":"one more"}`).text_at("code") == "quota"
  })
}

// ## Particles

fn post_particle(table: Str, name: Str, charge: Str, stable: Bool = false) -> Reply {
  body = json.object().put("name", name).put("charge", charge).put("stable", stable).finish()
  admin().post("{table}/particles", body)
}

// Returns the particle's path.
fn add_particle(table: Str, name: Str, charge: Str, stable: Bool = false) -> Text {
  "{table}/particles/{post_particle(table, name, charge, stable).int_at("id")}"
}

test "a particle is added, renamed and removed, and keeps its charge" {
  with_server(() => {
    table = add_table("quarks")
    up = add_particle(table, "u", "2/3")
    expect admin().post("{table}/particles", `{"name":"π⁻","charge":-1,"stable":true}`).status()
      == 201
    expect admin().patch(up, `{"name":"π⁻"}`).text_at("code") == "name_taken"
    expect admin().patch(up, `{"charge":1}`).status() == 400
    expect admin().patch(up, `{"name":"up"}`).status() == 204
    expect admin().patch(up, `{"stable":true}`).status() == 204
    expect admin().get("{table}/particles").json_at("items.0")
      == `{"id":1,"name":"up","charge":"2/3","stable":true}`

    expect admin().delete(up).status() == 204
    expect admin().get("{table}/particles").text_at("items.0.charge") == "-1"
  })
}

test "a name or a charge that could mislead is refused" {
  with_server(() => {
    table = add_table("charm")
    for name in ["", "pi +", "pi\u{a0}+", "[X]", "a->b", "a\n", "x".repeat(41)] {
      expect post_particle(table, name, "0").status() == 400
    }

    expect post_particle(table, "d", "-0.33").status() == 400
    expect post_particle(table, "K*(892)0", "0").status() == 201
    expect post_particle(table, "K*(892)0", "1").text_at("code") == "name_taken"
  })
}

test "a particle that was imported with a name that the API would refuse can be renamed" {
  with_server(() => {
    table = add_table("charm")
    pion = add_particle(table, "pion", "1")
    import_rows(["update particle set name = 'pi +'"])
    expect admin().patch(pion, `{"name":"pi  +"}`).status() == 400
    expect admin().patch(pion, `{"name":null}`).status() == 400
    expect admin().patch(pion, `{"name":"pi+"}`).status() == 204
    expect admin().get("{table}/particles").text_at("items.0.name") == "pi+"
  })
}

test "each table has its own particles" {
  with_server(() => {
    (first, second) = (add_table("first"), add_table("second"))
    id = post_particle(first, "X", "0").int_at("id")
    expect admin().get("{second}/particles").int_at("items.size") == 0
    expect admin().patch("{second}/particles/{id}", `{"name":"Y"}`).status() == 404
    expect admin().delete("{second}/particles/{id}").status() == 404
    expect post_particle(second, "X", "1").status() == 201

    expect admin().delete(first).status() == 204
    expect admin().get("{first}/particles").status() == 404
    expect post_particle(first, "X", "0").status() == 404
  })
}

// ## Decays

fn names_json(names: Str) -> Text { json.encode(names.words().list()) }

// `products` has spaces between its names.
fn post_decay(table: Str, parent: Str, products: Str, probability: Str) -> Reply {
  body = json.object().put("parent", parent).raw("products", names_json(products))
  admin().post("{table}/decays", body.raw("probability", probability).finish())
}

// Returns the decay's path.
fn add_decay(table: Str, parent: Str, products: Str, probability: Str) -> Text {
  "{table}/decays/{post_decay(table, parent, products, probability).int_at("id")}"
}

// Adds a table that has particles and no decays. Their ids count from 1, if it's the first.
fn add_charm_table(name: Str = "charm") -> Text {
  table = add_table(name)
  _ = add_particle(table, "D*+", "1")
  _ = add_particle(table, "D0", "0")
  _ = add_particle(table, "pi0", "0")
  for (particle, charge) in [("K-", "-1"), ("pi+", "1"), ("pi-", "-1"), ("gamma", "0")] {
    _ = add_particle(table, particle, charge, stable: true)
  }

  table
}

test "decays are listed as they were given" {
  with_server(() => {
    table = add_charm_table()
    _ = add_decay(table, "D0", "pi+ K- pi+ pi-", "8.22e-2")
    _ = add_decay(table, "pi0", "gamma gamma", "1")
    expect admin().get("{table}/decays").json_at("items.0")
      == `{"id":1,"parent":"D0","products":["pi+","K-","pi+","pi-"],"probability":0.082200000000000000}`
    of_pi0 = admin().get("{table}/decays?parent_id=3")
    expect of_pi0.int_at("items.size") == 1 and of_pi0.text_at("items.0.parent") == "pi0"
    expect admin().get("{add_table("empty")}/decays").int_at("items.size") == 0

    expect admin().delete(table).status() == 204
    expect admin().get("{table}/decays").status() == 404
  })
}

test "a decay that breaks a rule is refused, with the reason" {
  with_server(() => {
    table = add_charm_table()
    _ = add_particle(add_table("other"), "X", "0")
    _ = add_decay(table, "D0", "K- pi+", "0.6")
    for (parent, products, probability, status, code) in [
      ("D0", "K- pi+ pi+", "0.1", 422, "charge_not_conserved"),
      ("D0", "pi0", "0.1", 422, "too_few_products"),
      ("D0", "pi0 X", "0.1", 422, "unknown_particle"),
      ("gamma", "pi+ pi-", "0.1", 409, "stable_parent"),
      ("D0", "pi+ K-", "0.1", 409, "duplicate_decay"),
      ("D0", "pi+ pi-", "0.400000000000000001", 409, "over_certainty"),
    ] {
      reply = post_decay(table, parent, products, probability)
      expect reply.status() == status and reply.text_at("code") == code
    }

    expect post_decay(table, "D0", "pi0 X", "0.1").text_at("field") == "products[1]"
    for probability in ["0", "-0.1", "1.1", "1e-19", "0.1000000000000000001", "1e400"] {
      expect post_decay(table, "D0", "pi+ pi-", probability).status() == 400
    }

    expect admin().get("{table}/decays").int_at("items.size") == 1
  })
}

test "of two decays that can't both be added, only one is, even if they're sent at once" {
  (second, probability) = each(("pi+ pi-", "0.6"), ("pi+ K-", "0.1"))
  with_server(() => {
    (table, products) = (add_charm_table(), ["K- pi+", second])
    statuses = tasks.map_index(2, i => post_decay(table, "D0", products[i], probability).status())
    expect statuses.has(201) and statuses.has(409)
    expect admin().get("{table}/decays").int_at("items.size") == 1
  })
}

test "a decay's probability is revised within what the others leave" {
  with_server(() => {
    table = add_charm_table()
    first = add_decay(table, "D0", "K- pi+", "0.6")
    second = add_decay(table, "D0", "pi+ pi-", "0.3")
    expect admin().patch(second, `{"probability":0.41}`).text_at("code") == "over_certainty"
    expect admin().patch(second, `{"probability":0.4}`).status() == 204
    expect admin().get("{table}/decays").json_at("items.1.probability") == "0.400000000000000000"

    elsewhere = "{add_table("other")}/decays/1"
    expect admin().patch(elsewhere, `{"probability":0.1}`).status() == 404
    expect admin().delete(elsewhere).status() == 404

    expect admin().delete(first).status() == 204
    expect admin().patch(second, `{"probability":1}`).status() == 204
  })
}

test "two revisions at once can't both take what's left" {
  with_server(() => {
    table = add_charm_table()
    paths = [add_decay(table, "D0", "K- pi+", "0.3"), add_decay(table, "D0", "pi+ pi-", "0.3")]
    statuses = tasks.map_index(2, i => admin().patch(paths[i], `{"probability":0.7}`).status())
    expect statuses.has(204) and statuses.has(409)
  })
}

test "a particle stays, and stays unstable, while a decay needs it" {
  with_server(() => {
    table = add_charm_table()
    (pi0, gamma) = ("{table}/particles/3", "{table}/particles/7")
    to_photons = add_decay(table, "pi0", "gamma gamma", "1")
    expect admin().patch(pi0, `{"stable":true}`).text_at("code") == "has_decays"
    expect admin().delete(pi0).text_at("code") == "in_use"
    expect admin().delete(gamma).text_at("code") == "in_use"

    expect admin().delete(to_photons).status() == 204
    expect admin().patch(pi0, `{"stable":true}`).status() == 204
    expect admin().delete(gamma).status() == 204
  })
}

test "a decay isn't added while its parent is made stable, or a product is removed" {
  removes = each(false, true)
  with_server(() => {
    table = add_charm_table()
    statuses = simulate(only: [], () => tasks.map_index(2, i => {
      if i == 0 { return post_decay(table, "pi0", "gamma gamma", "1").status() }
      if removes { return admin().delete("{table}/particles/7").status() }
      admin().patch("{table}/particles/3", `{"stable":true}`).status()
    }))

    expect statuses == [201, 409] or statuses == [if removes { 422 } else { 409 }, 204]
    expect admin().get("{table}/decays").int_at("items.size") == Int(statuses[0] == 201)
  })
}

test "a table is removed whole, whatever is written to it at the same time" {
  set_time_limit(120s)
  (method, path, body, status) = each(
    ("POST", "/particles", `{"name":"K+","charge":1,"stable":true}`, 201),
    ("PATCH", "/particles/1", `{"name":"D*"}`, 204),
    ("DELETE", "/particles/1", "", 204),
    ("POST", "/decays", `{"parent":"pi0","products":["gamma","gamma"],"probability":1}`, 201),
    ("PATCH", "/decays/1", `{"probability":0.5}`, 204),
    ("DELETE", "/decays/1", "", 204),
    ("POST", "/mirror", `{"parent":"D0","pairs":[["D0","pi0"],["K-","pi+"]]}`, 200),
    ("POST", "/detectors", `{"name":"spare","efficiencies":{"gamma":0.7}}`, 201),
    ("PATCH", "/detectors/1", `{"efficiencies":{"gamma":0.7}}`, 204),
    ("DELETE", "/detectors/1", "", 204),
  )

  with_server(() => {
    table = add_charm_table()
    _ = add_decay(table, "D0", "K- pi+", "0.04")
    _ = add_detector(table, "main", `{"K-":0.8}`)
    statuses = simulate(only: [], () => tasks.map_index(2, i => {
      if i == 0 {
        admin().delete(table).status()
      } else {
        admin().call(method, table + path, body).status()
      }
    }))

    expect statuses == [204, status] or statuses == [204, 404]
    expect test_db.rows("select id from particle union all select id from decay").is_empty()
    expect test_db.rows("select id from detector").is_empty()
  })
}

test "the database itself refuses a write that breaks a table's rules" {
  writes: List<(Sql, Str)> = [
    ("update particle set charge_thirds = 2 where name = 'pi+'", "decay_conserves_charge"),
    ("update particle set charge_thirds = 1 where name = 'D0'", "decay_conserves_charge"),
    ("update product set particle_id = 5 where particle_id = 4", "decay_conserves_charge"),
    ("delete from product where particle_id = 7 and position = 1", "decay_has_two_products"),
    ("update decay set probability = 0.6", "decays_within_certainty"),
    ("update particle set is_stable = true", "decays_within_certainty"),
  ]

  with_server(() => {
    table = add_charm_table()
    _ = add_decay(table, "D0", "K- pi+", "0.5")
    _ = add_decay(table, "D0", "gamma gamma", "0.5")
    with db.Pool = db.new_pool(), db.Db = test_db.of_scene() {
      for (write, rule) in writes {
        db.transaction(tx => tx.execute(db.unchecked(write))) catch e {
          expect "{e}".contains(rule)
          continue
        }

        panic("a write got past {rule}")
      }
    }
  })
}

// ## Detectors

fn post_detector(table: Str, name: Str, efficiencies: Str) -> Reply {
  body = json.object().put("name", name).raw("efficiencies", efficiencies).finish()
  admin().post("{table}/detectors", body)
}

// Returns the detector's path.
fn add_detector(table: Str, name: Str, efficiencies: Str) -> Text {
  "{table}/detectors/{post_detector(table, name, efficiencies).int_at("id")}"
}

test "curators add detectors, and analysts list them in pages" {
  with_server(() => {
    (path, body) = ("{add_charm_table()}/detectors", `{"name":"ideal","efficiencies":{}}`)
    (curator, analyst) = (add_member("cy", :curator), add_member("ann", :analyst))
    _ = add_detector("/tables/1", "main", `{"K-":0.999999999999999999,"pi+":1,"gamma":0}`)
    expect analyst.post(path, body).status() == 403
    expect curator.post(path, body).status() == 201

    first = analyst.get("{path}?limit=1")
    expect first.json_at("items")
      == `[{"id":1,"name":"main","efficiencies":{"K-":0.999999999999999999,"pi+":1.000000000000000000,"gamma":0.000000000000000000}}]`
    expect analyst.get("{path}?after={first.text_at("next")}").json_at("items")
      == `[{"id":2,"name":"ideal","efficiencies":{}}]`
    expect analyst.get("{add_table("other")}/detectors").int_at("items.size") == 0
    expect analyst.get("/tables/9/detectors").status() == 404
  })
}

test "a detector that breaks a rule is refused, and nothing of it is saved" {
  with_server(() => {
    (table, other) = (add_charm_table(), add_table("other"))
    _ = add_particle(other, "X", "0")
    _ = add_detector(table, "main", `{}`)
    taken = post_detector(table, "main", `{"K-":0.5}`)
    expect taken.status() == 409 and taken.text_at("code") == "name_taken"
    unknown = post_detector(table, "spare", `{"K-":0.5,"X":0.5}`)
    expect unknown.status() == 422 and unknown.text_at("code") == "unknown_particle"
    expect unknown.text_at("field") == "efficiencies.X"
    for efficiency in ["1.1", "-0.1", "1e-19", "null", `0.5,"K-":0.6`, `0.5,"pi +":1`] {
      expect post_detector(table, "spare", "\{\"K-\":{efficiency}}").status() == 400
    }

    for name in ["", "x".repeat(101), "a\u{0}"] {
      expect post_detector(table, name, `{}`).status() == 400
    }

    expect admin().post("{table}/detectors", `{"name":"spare"}`).status() == 400
    expect post_detector("/tables/9", "spare", `{}`).status() == 404

    expect test_db.rows("select id from detector union all select 0 from efficiency").size == 1
    expect post_detector(other, "main", `{"X":0.5}`).status() == 201
  })
}

test "of two detectors with one name, or with room for one, only one is added" {
  (count, second, code) = each((1, "main", "name_taken"), (99, "spare", "quota"))
  with_server(() => {
    (table, names) = (add_charm_table(), ["main", second])
    for number in 0..count { _ = add_detector(table, "{number}", `{}`) }
    replies = tasks.map_index(2, i => post_detector(table, names[i], `{"K-":0.5}`))
    expect replies.count(reply => reply.status() == 201) == 1
    expect replies.any(reply => reply.status() == 409 and reply.text_at("code") == code)
    expect admin().get("{table}/detectors?limit=500").int_at("items.size") == count + 1
  })
}

test "a listed particle keeps its efficiency when it's renamed, and goes only with its table" {
  with_server(() => {
    table = add_charm_table()
    _ = add_detector(table, "main", `{"gamma":0.7}`)
    expect admin().patch("{table}/particles/7", `{"name":"photon"}`).status() == 204
    expect admin().get("{table}/detectors").json_at("items.0.efficiencies")
      == `{"photon":0.700000000000000000}`
    refused = admin().delete("{table}/particles/7")
    expect refused.status() == 409 and refused.text_at("code") == "in_use"

    expect admin().delete(table).status() == 204
    expect test_db.rows("select id from detector union all select 0 from efficiency").is_empty()
  })
}

test "curators change and remove detectors, and a refused change saves nothing" {
  with_server(() => {
    table = add_charm_table()
    (curator, analyst) = (add_member("cy", :curator), add_member("ann", :analyst))
    path = add_detector(table, "main", `{"K-":0.8,"pi+":0.9}`)
    _ = add_detector(table, "spare", `{"K-":0.5}`)
    before = analyst.get("{table}/detectors")
    expect analyst.patch(path, `{"name":"new"}`).status() == 403
    expect analyst.delete(path).status() == 403
    for (body, status) in [
      (`{"name":"new","efficiencies":{"K-":1.1}}`, 400),
      (`{"name":"new","efficiencies":{"K-":0.1,"X":0.5}}`, 422),
      (`{"name":"spare","efficiencies":{}}`, 409),
      (`{"name":null}`, 400),
      (`{"efficiencies":null}`, 400),
      (`{"name":"main"}`, 204),
      (`{}`, 204),
    ] {
      expect curator.patch(path, body).status() == status
    }

    elsewhere = "{add_table("other")}/detectors/1"
    expect curator.patch(elsewhere, `{"efficiencies":{}}`).status() == 404
    expect curator.delete(elsewhere).status() == 404
    expect analyst.get("{table}/detectors").body == before.body

    expect curator.patch(path, `{"efficiencies":{"pi+":0.5,"pi-":0}}`).status() == 204
    expect curator.patch(path, `{"name":"new"}`).status() == 204
    expect analyst.get("{table}/detectors").json_at("items.0")
      == `{"id":1,"name":"new","efficiencies":{"pi+":0.500000000000000000,"pi-":0.000000000000000000}}`

    expect curator.delete(path).status() == 204
    expect curator.delete(path).status() == 404
    expect analyst.get("{table}/detectors").json_at("items") == "[{before.json_at("items.1")}]"
  })
}

test "a particle can be removed once no detector lists it" {
  with_server(() => {
    table = add_charm_table()
    first = add_detector(table, "main", `{"gamma":0.7}`)
    second = add_detector(table, "spare", `{"gamma":1}`)
    expect admin().delete(first).status() == 204
    expect admin().delete("{table}/particles/7").text_at("code") == "in_use"
    expect admin().patch(second, `{"efficiencies":{}}`).status() == 204
    expect admin().delete("{table}/particles/7").status() == 204
  })
}

test "two replacements of a detector's efficiencies at once aren't mixed" {
  earlier = each(`{}`, `{"gamma":0.7}`)
  with_server(() => {
    table = add_charm_table()
    path = add_detector(table, "main", earlier)
    bodies = [`{"efficiencies":{"K-":0}}`, `{"efficiencies":{"pi+":0}}`]
    statuses =
      simulate(only: [], () => tasks.map_index(2, i => admin().patch(path, bodies[i]).status()))
    expect statuses == [204, 204]
    expect test_db.rows("select particle_id from efficiency").size == 1
  })
}

test "a detector's body may be larger than any other" {
  with_server(() => {
    (table, curator) = (add_charm_table(), add_member("cy", :curator))
    body = `{"name":"main","efficiencies":{}}`
    expect curator.post("{table}/detectors", body.pad_start(1 << 20)).status() == 201
    expect curator.post("{table}/detectors", body.pad_start((1 << 20) + 1)).status() == 413
  })
}

test "a detector isn't added while a particle that it lists is removed" {
  with_server(() => {
    table = add_charm_table()
    statuses = simulate(only: [], () => tasks.map_index(2, i => {
      if i == 0 {
        return post_detector(table, "main", `{"gamma":0.7}`).status()
      }

      admin().delete("{table}/particles/7").status()
    }))

    expect statuses == [201, 409] or statuses == [422, 204]
    expect admin().get("{table}/detectors").int_at("items.size") == Int(statuses[0] == 201)
  })
}

// ## Searches

const charm_decays: List<(Text, Text, Text)> = [
  ("D*+", "D0 pi+", "0.677"),
  ("D0", "K- pi+", "0.04"),
  ("D0", "K- pi+ gamma", "0.0004"),
  ("D0", "K- pi+ pi0", "0.144"),
  ("D0", "pi+ pi-", "0.0015"),
  ("pi0", "gamma gamma", "0.988"),
]

fn add_charm_decays(table: Str, decays: [(Text, Text, Text)] = charm_decays) {
  for (parent, products, probability) in decays {
    _ = add_decay(table, parent, products, probability)
  }
}

const golden_mode: Str =
  `{"start":"D*+","final":["K-","pi+","pi+"],"undecayed":["pi0"],"cutoff":1e-4,"count":1000000}`

test "a search returns matches, lookalikes and the remainder, with expected counts" {
  with_server(() => {
    table = add_charm_table()
    add_charm_decays(table)
    reply = add_member("ann", :analyst).post("{table}/search", golden_mode)
    expect reply.json_at("matches")
      == `[{"route":"D*+ -> [D0 -> K- pi+] pi+","probability":0.02708,"expected":27080}]`
    expect reply.json_at("lookalikes.0")
      == `{"route":"D*+ -> [D0 -> K- pi+ pi0] pi+","undetected":"pi0","probability":0.097488,"expected":97488}`
    expect reply.text_at("lookalikes.1.undetected") == "gamma"
    expect reply.json_at("remainder.missing_from")
      == `[{"particle":"D0","probability":0.5511457,"expected":551145.7},{"particle":"D*+","probability":0.323,"expected":323000}]`

    stricter = admin().post("{table}/search", golden_mode.replace("1e-4", "1e-3"))
    expect stricter.int_at("lookalikes.size") == 1
    for (path, expected) in [
      ("remainder.below_cutoff", "270.8"),
      ("remainder.missing", "874145.7"),
      ("totals.matches", "27080"),
      ("totals.lookalikes", "97488"),
      ("totals.other", "1015.5"),
      ("totals.remainder", "874416.5"),
    ] {
      expect stricter.json_at("{path}.expected") == expected
    }
  })
}

test "an answer doesn't depend on the order of the table or the question, and outlasts a restart" {
  with_server(() => {
    (first, second) = (add_charm_table("first"), add_charm_table("second"))
    add_charm_decays(first)
    add_charm_decays(second, charm_decays.reversed())
    before = admin().post("{first}/search", golden_mode)
    kill()
    start([])
    after = admin().post("{second}/search", golden_mode.replace(`"K-","pi+"`, `"pi+","K-"`))
    expect after.status() == 200 and after.body == before.body
  })
}

test "a search combines identical particles, and follows a curator's changes" {
  with_server(() => {
    table = add_charm_table()
    _ = add_decay(table, "D0", "pi0 pi0", "0.5")
    photons = add_decay(table, "pi0", "gamma gamma", "0.6")
    pions = add_decay(table, "pi0", "pi- pi+", "0.1")
    body = `{"start":"D0","final":["gamma","pi+","gamma","pi-"],"cutoff":0.06}`

    // Each of the two orderings has 0.03, which is under the cutoff.
    reply = admin().post("{table}/search", body)
    expect reply.json_at("matches")
      == `[{"route":"D0 -> [pi0 -> gamma gamma] [pi0 -> pi+ pi-]","probability":0.06,"expected":0.06}]`
    expect reply.json_at("totals.other.probability") == "0.185"
    expect reply.json_at("remainder.missing_from")
      == `[{"particle":"D0","probability":0.5,"expected":0.5},{"particle":"pi0","probability":0.255,"expected":0.255}]`

    expect admin().patch(photons, `{"probability":0.5}`).status() == 204
    revised = admin().post("{table}/search", body)
    expect revised.int_at("matches.size") == 0
    expect revised.json_at("remainder.below_cutoff.probability") == "0.05"

    expect admin().delete(pions).status() == 204
    expect admin().post("{table}/search", body).json_at("remainder.missing.probability") == "0.875"
  })
}

test "a table that was imported with a decay in it twice isn't searched until one is removed" {
  with_server(() => {
    table = add_charm_table()
    _ = add_decay(table, "D0", "K- pi+", "0.6")
    import_rows([
      "insert into decay (table_id, parent_id, probability) values (1, 2, 0.1)",
      "insert into product values (1, 2, 1, 5), (1, 2, 2, 4)",
    ])

    body = `{"start":"D0","final":["K-","pi+"],"cutoff":0.5}`
    refused = admin().post("{table}/search", body)
    expect refused.status() == 409 and refused.text_at("code") == "duplicate_decay"
    expect refused.text_at("error").contains("parent_id=2")

    expect admin().delete("{table}/decays/2").status() == 204
    expect admin().post("{table}/search", body).json_at("matches.0.probability") == "0.6"
  })
}

test "a search that makes no sense is refused" {
  with_server(() => {
    table = add_charm_table()
    for (from, to, status, field) in [
      ("D*+", "B0", 422, "start"),
      ("K-", "K+", 422, "final[0]"),
      ("pi0", "eta", 422, "undecayed[0]"),
      (`"K-","pi+","pi+"`, "", 400, "final"),
      (`"K-",`, `"K-",`.repeat(31)[..], 400, "final"),
      ("1e-4", "-1e-4", 400, "cutoff"),
      ("1e-4", "1.1", 400, "cutoff"),
      ("1000000", "0", 400, "count"),
    ] {
      reply = admin().post("{table}/search", golden_mode.replace(from, to))
      expect reply.status() == status and reply.text_at("field") == field
    }

    expect admin().post("/tables/9/search", golden_mode).status() == 404
    expect anonymous().post("{table}/search", golden_mode).status() == 401
  })
}

fn search_counting(table: Str, count: Str) -> Reply {
  body = json.object().put("start", "D0").raw("final", names_json("K- pi+")).put("cutoff", 0)
  admin().post("{table}/search", body.raw("count", count).finish())
}

test "a count is any whole number from 1 to the largest, however it's written" {
  with_server(() => {
    table = add_measured_table()
    for (count, plain, expected) in [
      ("4.71e8", "471000000", "18604500"),
      ("1e6", "1000000", "39500"),
      ("1E+6", "1000000", "39500"),
      ("1000000.0", "1000000", "39500"),
      ("10e-1", "1", "0.0395"),
      ("9.223372036854775807e18", "9223372036854775807", "364323195455763644.3765"),
      ("1{"0".repeat(60_000)}e-60000", "1", "0.0395"),
    ] {
      reply = search_counting(table, count)
      expect reply.status() == 200 and column(reply, "matches", "expected") == expected
      expect reply.body == search_counting(table, plain).body
    }

    for count in [
      "1.5",
      "1e-1",
      "1.0000000000000000001e18",
      "0e5",
      "-1e3",
      "9.223372036854775808e18",
      "1e999999999",
      `"5"`,
      "null",
      "1e18446744073709551616",
      "1e-18446744073709551616",
    ] {
      expect is_bad_field(search_counting(table, count), "count")
    }
  })
}

// ## Searches with a detector

// Adds a table with the detector "main". Its particles' ids count from 1, if it's the first.
fn add_beauty_table() -> Text {
  table = add_table("beauty")
  for (particle, charge) in [
    ("nu", "0"),
    ("gamma", "0"),
    ("K-", "-1"),
    ("pi-", "-1"),
    ("mu-", "-1"),
    ("pi+", "1"),
  ] {
    _ = add_particle(table, particle, charge, stable: true)
  }

  for (particle, charge) in [("B-", "-1"), ("tau-", "-1"), ("D0", "0"), ("pi0", "0")] {
    _ = add_particle(table, particle, charge)
  }

  for (parent, products, probability) in [
    ("B-", "D0 mu- nu", "0.2"),
    ("B-", "D0 pi-", "0.1"),
    ("B-", "D0 tau- nu", "0.1"),
    ("tau-", "mu- nu nu", "0.2"),
    ("tau-", "pi- nu", "0.8"),
    ("D0", "K- pi+", "0.25"),
    ("D0", "K- pi+ pi0", "0.75"),
    ("pi0", "gamma gamma", "1"),
  ] {
    _ = add_decay(table, parent, products, probability)
  }

  _ = add_detector(table, "main", `{"nu":0,"K-":0.8,"pi+":0.9,"mu-":0.5,"pi0":0.6,"gamma":0.7}`)
  table
}

fn search_with(
  table: Str,
  from: Str,
  final: Str,
  cutoff: Str = "0",
  detector: Str = "main",
) -> Reply {
  body = json.object().put("start", from).raw("final", names_json(final)).raw("cutoff", cutoff)
  admin().post("{table}/search", body.put("count", 1000).put("detector", detector).finish())
}

// One field of each item of a list, as JSON, with spaces between them.
fn column(reply: Reply, list: Str, field: Str) -> Text {
  List.filled_by(reply.int_at("{list}.size"), at => reply.json_at("{list}.{at}.{field}")).join(" ")
}

test "a detector overlooks neutrinos, loses a pi0, and says how much is seen" {
  with_server(() => {
    table = add_beauty_table()
    reply = search_with(table, "B-", "K- pi+ mu-")
    routes = [
      `{"route":"B- -> [D0 -> K- pi+] mu- nu","invisible":["nu"],"probability":0.05,"expected":50,"seen":{"probability":0.018,"expected":18}}`,
      `{"route":"B- -> [D0 -> K- pi+] nu [tau- -> mu- nu nu]","invisible":["nu","nu","nu"],"probability":0.005,"expected":5,"seen":{"probability":0.0018,"expected":1.8}}`,
      `{"route":"B- -> [D0 -> K- pi+ pi0] mu- nu","undetected":"pi0","invisible":["nu"],"probability":0.15,"expected":150,"seen":{"probability":0.0216,"expected":21.6}}`,
      `{"route":"B- -> [D0 -> K- pi+ pi0] nu [tau- -> mu- nu nu]","undetected":"pi0","invisible":["nu","nu","nu"],"probability":0.015,"expected":15,"seen":{"probability":0.00216,"expected":2.16}}`,
    ]
    expect reply.json_at("matches") == "[{routes[0]},{routes[1]}]"
    expect reply.json_at("lookalikes") == "[{routes[2]},{routes[3]}]"
    for (path, json_text) in [
      (
        "totals.matches",
        `{"probability":0.055,"expected":55,"seen":{"probability":0.0198,"expected":19.8}}`,
      ),
      (
        "totals.lookalikes",
        `{"probability":0.165,"expected":165,"seen":{"probability":0.02376,"expected":23.76}}`,
      ),
      ("totals.other", `{"probability":0.18,"expected":180}`),
      ("totals.remainder", `{"probability":0.6,"expected":600}`),
      ("remainder.missing_from", `[{"particle":"B-","probability":0.6,"expected":600}]`),
    ] {
      expect reply.json_at(path) == json_text
    }

    // The cutoff is about what happens, and not about what's seen.
    stricter = search_with(table, "B-", "K- pi+ mu-", "0.05")
    expect stricter.json_at("matches") == "[{routes[0]}]"
    expect stricter.json_at("lookalikes") == "[{routes[2]}]"

    expect admin().patch("{table}/particles/1", `{"name":"neutrino"}`).status() == 204
    expect search_with(table, "B-", "K- pi+ mu-").body == reply.body.replace("nu", "neutrino")
  })
}

test "a search that names no detector isn't changed by one" {
  with_server(() => {
    body = `{"start":"B-","final":["K-","pi+","mu-"],"cutoff":0}`
    reply = admin().post("{add_beauty_table()}/search", body)
    expect reply.json_at("matches") == "[]"
    expect reply.json_at("lookalikes")
      == `[{"route":"B- -> [D0 -> K- pi+] mu- nu","undetected":"nu","probability":0.05,"expected":0.05}]`
    expect not reply.body.contains("seen") and not reply.body.contains("invisible")
  })
}

test "a lookalike that's never seen is still listed, after those that are" {
  with_server(() => {
    reply = search_with(add_beauty_table(), "B-", "K- pi+")
    expect column(reply, "lookalikes", "undetected") == `"mu-" "mu-" "pi-" "pi-"`
    expect column(reply, "lookalikes", "probability") == "0.05 0.005 0.025 0.02"
    expect column(reply, "lookalikes", "seen.probability") == "0.018 0.0018 0 0"
    expect reply.json_at("lookalikes.2.invisible") == "[]" and reply.json_at("matches") == "[]"
    expect reply.json_at("totals.matches.seen") == `{"probability":0,"expected":0}`
  })
}

test "the starting particle decays even if it's listed, and either of two photons may be lost" {
  with_server(() => {
    table = add_beauty_table()
    (both, one) = (search_with(table, "pi0", "gamma gamma"), search_with(table, "pi0", "gamma"))
    expect column(both, "matches", "probability") == "1"
    expect column(both, "matches", "seen.probability") == "0.49"
    expect column(one, "lookalikes", "probability") == "1"
    expect column(one, "lookalikes", "seen.probability") == "0.42"
    expect column(search_with(table, "pi0", "pi0"), "matches", "seen.probability") == "0.6"

    _ = add_detector(table, "blind", `{"pi0":0}`)
    blind = search_with(table, "pi0", "gamma gamma", detector: "blind")
    expect column(blind, "matches", "seen.probability") == "1"
    expect search_with(table, "pi0", "pi0", detector: "blind").text_at("code")
      == "invisible_particle"
  })
}

test "a search can't ask for an invisible particle, or name another table's detector" {
  with_server(() => {
    table = add_beauty_table()
    _ = add_detector(add_table("other"), "spare", `{}`)
    for (reply, code, field) in [
      (search_with(table, "B-", "K- pi+ mu- nu"), "invisible_particle", "final[3]"),
      (search_with(table, "B-", "K- pi+ mu-", detector: "spare"), "unknown_detector", "detector"),
    ] {
      expect reply.status() == 422
        and reply.text_at("code") == code
        and reply.text_at("field") == field
    }
  })
}

test "routes with any number of invisible ends are found, and endless ones need a cutoff" {
  with_server(() => {
    table = add_table("hidden")
    for name in ["x", "nu", "H", "Z", "A"] {
      _ = add_particle(table, name, "0", stable: name[0] >= 'a')
    }

    for (parent, products, probability) in [
      ("H", "x Z Z", "1"),
      ("Z", "nu nu", "0.3"),
      ("Z", "nu nu nu", "0.2"),
      ("A", "A nu", "0.5"),
      ("A", "x x", "0.5"),
    ] {
      _ = add_decay(table, parent, products, probability)
    }

    _ = add_detector(table, "main", `{"nu":0}`)
    all = search_with(table, "H", "x")
    expect column(all, "matches", "probability") == "0.12 0.09 0.04"
    expect all.json_at("totals.remainder.probability") == "0.75"

    likeliest = search_with(table, "H", "x", "0.1")
    expect column(likeliest, "matches", "route") == `"H -> [Z -> nu nu] [Z -> nu nu nu] x"`
    expect column(likeliest, "matches", "probability") == "0.12"
    expect likeliest.int_at("matches.0.invisible.size") == 5
    expect likeliest.json_at("totals.remainder.probability") == "0.88"
    expect likeliest.json_at("totals.other.probability") == "0"

    endless = search_with(table, "A", "x x", "0.1")
    expect column(endless, "matches", "probability") == "0.5 0.25 0.125"
    expect endless.json_at("remainder.below_cutoff.probability") == "0.125"
    refused = search_with(table, "A", "x x")
    expect refused.status() == 422 and refused.text_at("code") == "too_wide"
  })
}

test "invisible ends are named in byte order, and an unstable one is left whole" {
  with_server(() => {
    table = add_beauty_table()
    _ = add_detector(table, "muons", `{"nu":0,"pi0":0,"pi+":0,"K-":0}`)
    reply = search_with(table, "B-", "mu-", detector: "muons")
    expect reply.json_at("matches.0.invisible") == `["K-","nu","pi+","pi0"]`
  })
}

test "a search sees its table and its detector as of one moment" {
  with_server(() => {
    table = add_beauty_table()
    totals = simulate(only: [], () => tasks.map_index(2, i => {
      if i == 0 {
        return search_with(table, "B-", "K- pi+ mu-").json_at("totals")
      }

      expect admin().patch("{table}/particles/1", `{"name":"neutrino"}`).status() == 204
      search_with(table, "B-", "K- pi+ mu-").json_at("totals")
    }))

    expect totals[0] == totals[1]
  })
}

// ## Mirrors

const all_pairs: Str =
  `[["D*+","D*-"],["anti-D0","D0"],["K+","K-"],["pi+","pi-"],["e+","e-"],["nu","anti-nu"]]`

fn mirror_body(parent: Str, pairs: Str = all_pairs) -> Text {
  json.object().put("parent", parent).raw("pairs", pairs).finish()
}

fn post_mirror(table: Str, parent: Str, pairs: Str = all_pairs) -> Reply {
  admin().post("{table}/mirror", mirror_body(parent, pairs))
}

// If it's the first table, its particles' ids count from 1, and so do its decays'.
fn add_table_to_mirror() -> Text {
  table = add_table("to mirror")
  for (names, charge, stable) in [
    ("D*+", "1", false),
    ("D*-", "-1", false),
    ("D0 anti-D0 K0L", "0", false),
    ("K+ pi+ e+", "1", true),
    ("K- pi- e-", "-1", true),
    ("pi0 nu anti-nu", "0", true),
  ] {
    for name in names.words() { _ = add_particle(table, name, charge, stable) }
  }

  add_charm_decays(table, [
    ("D*+", "D0 pi+", "0.677"),
    ("D0", "K- pi+", "0.04"),
    ("D0", "K- pi+ pi0", "0.144"),
    ("D0", "K- e+ nu", "0.035"),
    ("K0L", "pi- e+ nu", "0.2"),
  ])
  table
}

// A line for each of a particle's decays, with its id, its products and its probability.
fn decay_lines(table: Str, parent: Str) -> List<Text> {
  listed = json.parse(admin().get("{table}/decays").body)
  var lines = List<Text>()
  for item in listed.at("items").items() {
    if item.at("parent").text() != parent { continue }
    products = item.at("products").decode<List<Text>>().join(" ")
    probability = item.at("probability").json().without_trailing_zeros()
    lines.push("{item.at("id").int()}: {products} {probability}")
  }

  lines
}

fn is_refused(reply: Reply, status: Int, code: Str) -> Bool {
  reply.status() == status and reply.text_at("code") == code
}

test "a particle's decays are mirrored, searched, revised and mirrored again" {
  with_server(() => {
    table = add_table_to_mirror()
    first = add_member("cy", :curator).post("{table}/mirror", mirror_body("D0"))
    expect first.status() == 200 and first.body == `{"added":3,"changed":0,"onto":"anti-D0"}`
    expect decay_lines(table, "anti-D0")
      == ["6: K+ pi- 0.04", "7: K+ pi- pi0 0.144", "8: K+ e- anti-nu 0.035"]
    expect decay_lines(table, "D*-").is_empty()
    expect post_mirror(table, "D0").body == `{"added":0,"changed":0,"onto":"anti-D0"}`

    expect post_mirror(table, "D*+").body == `{"added":1,"changed":0,"onto":"D*-"}`
    found = admin().post("{table}/search", `{"start":"D*-","final":["K+","pi-","pi-"],"cutoff":0}`)
    expect column(found, "matches", "route") == `"D*- -> [anti-D0 -> K+ pi-] pi-"`
    expect column(found, "matches", "probability") == "0.02708"
    expect column(found, "lookalikes", "undetected") == `"pi0"`
    expect column(found, "lookalikes", "probability") == "0.097488"
    expect found.json_at("totals.other.probability") == "0.023695"
    expect found.json_at("totals.remainder.probability") == "0.851737"

    expect admin().patch("{table}/decays/2", `{"probability":0.0395}`).status() == 204
    _ = add_decay(table, "anti-D0", "K- pi+", "0.00015")
    expect post_mirror(table, "D0").body == `{"added":0,"changed":1,"onto":"anti-D0"}`
    expect decay_lines(table, "anti-D0")
      == ["6: K+ pi- 0.0395", "7: K+ pi- pi0 0.144", "8: K+ e- anti-nu 0.035", "10: K- pi+ 0.00015"]
    expect decay_lines(table, "D0")
      == ["2: K- pi+ 0.0395", "3: K- pi+ pi0 0.144", "4: K- e+ nu 0.035"]

    expect post_mirror(table, "K0L").body == `{"added":1,"changed":0,"onto":"K0L"}`
    expect decay_lines(table, "K0L") == ["5: pi- e+ nu 0.2", "11: pi+ e- anti-nu 0.2"]
    expect admin().patch("{table}/decays/11", `{"probability":0.21}`).status() == 204
    expect post_mirror(table, "K0L").body == `{"added":0,"changed":0,"onto":"K0L"}`
    expect decay_lines(table, "K0L") == ["5: pi- e+ nu 0.2", "11: pi+ e- anti-nu 0.21"]

    expect post_mirror(table, "pi+").body == `{"added":0,"changed":0,"onto":"pi-"}`
  })
}

test "a request to mirror that makes no sense is refused, and changes nothing" {
  with_server(() => {
    table = add_table_to_mirror()
    _ = add_particle(add_table("other"), "mu+", "1")
    before = admin().get("{table}/decays")
    expect add_member("ann", :analyst).post("{table}/mirror", mirror_body("D0")).status() == 403
    for pairs in [
      `[["K+"]]`,
      `[[]]`,
      `[["K+","K-","pi0"]]`,
      `[["pi0","pi0"]]`,
      `[["K+","K-"],["K-","K+"]]`,
      `[["K+","K-"],["mu+","K-"]]`,
      `[["K+","K -"]]`,
      "null",
    ] {
      expect post_mirror(table, "D0", pairs).status() == 400
    }

    for (reply, field) in [
      (post_mirror(table, "D0", `[["K+","K-"],["mu+","e-"]]`), "pairs[1][0]"),
      (post_mirror(table, "pi+", `[["e-","mu+"]]`), "pairs[0][1]"),
      (post_mirror(table, "B0"), "parent"),
    ] {
      expect is_refused(reply, 422, "unknown_particle") and reply.text_at("field") == field
    }

    expect admin().post("{table}/mirror", `{"parent":"D0"}`).status() == 400
    expect post_mirror("/tables/9", "D0").status() == 404
    expect post_mirror(table, "anti-D0", "[]").body == `{"added":0,"changed":0,"onto":"anti-D0"}`
    expect admin().get("{table}/decays").body == before.body
  })
}

// Both D0 and anti-D0 have a measured decay into K- pi+. The particles' ids count from 1.
fn add_measured_table() -> Text {
  table = add_table("measured")
  for (names, charge, stable) in [
    ("D*+", "1", false),
    ("D*-", "-1", false),
    ("D0 anti-D0", "0", false),
    ("K+ pi+ e+", "1", true),
    ("K- pi- e-", "-1", true),
    ("gamma", "0", true),
  ] {
    for name in names.words() { _ = add_particle(table, name, charge, stable) }
  }

  add_charm_decays(table, [
    ("D*+", "D0 pi+", "0.677"),
    ("D0", "K- pi+", "0.0395"),
    ("anti-D0", "K- pi+", "0.00015"),
  ])
  table
}

test "a mirror is refused if a charged particle is in no pair, and no value is lost" {
  with_server(() => {
    table = add_measured_table()
    before = admin().get("{table}/decays")
    for (parent, pairs, unpaired) in [
      ("D0", `[["D0","anti-D0"]]`, "K-"),
      ("D0", `[["D0","anti-D0"],["K-","K+"]]`, "pi+"),
      ("D*+", `[["D0","anti-D0"],["pi+","pi-"]]`, "D*+"),
      ("e+", "[]", "e+"),
    ] {
      reply = post_mirror(table, parent, pairs)
      expect admin().get("{table}/decays").body == before.body
      expect is_refused(reply, 422, "unpaired_particle") and reply.text_at("field") == "pairs"
      expect reply.text_at("error").words().has(unpaired)
    }
  })
}

test "a pair whose charges aren't opposite is refused, even if no decay uses it" {
  with_server(() => {
    table = add_measured_table()
    before = admin().get("{table}/decays")
    for (pairs, code, field) in [
      (`[["D0","anti-D0"],["K-","pi-"]]`, "charges_not_opposite", "pairs[1]"),
      (
        `[["D0","anti-D0"],["K-","K+"],["pi+","pi-"],["e+","gamma"]]`,
        "charges_not_opposite",
        "pairs[3]",
      ),
      (`[["K-","pi-"],["e+","gamma"]]`, "charges_not_opposite", "pairs[0]"),
      (`[["K-","pi-"],["mu+","e-"]]`, "unknown_particle", "pairs[1][0]"),
    ] {
      reply = post_mirror(table, "D0", pairs)
      expect is_refused(reply, 422, code) and reply.text_at("field") == field
      expect admin().get("{table}/decays").body == before.body
    }
  })
}

test "a mirror says which particle it went onto, even if it's retried or has nothing to do" {
  with_server(() => {
    table = add_measured_table()
    (path, keyed) = ("{table}/mirror", admin().with_header("idempotency-key", "k"))
    body = mirror_body("D0", `[["D0","anti-D0"],["K-","K+"],["pi+","pi-"]]`)
    expect keyed.post(path, body).body == `{"added":1,"changed":0,"onto":"anti-D0"}`
    expect decay_lines(table, "anti-D0") == ["3: K- pi+ 0.00015", "4: K+ pi- 0.0395"]
    expect keyed.post(path, body).body == `{"added":1,"changed":0,"onto":"anti-D0"}`
    expect admin().post(path, body).body == `{"added":0,"changed":0,"onto":"anti-D0"}`
  })
}

test "a mirror whose parent is in no pair says that it went onto the parent" {
  with_server(() => {
    table = add_measured_table()
    expect post_mirror(table, "D0", `[["K-","K+"],["pi+","pi-"]]`).body
      == `{"added":1,"changed":0,"onto":"D0"}`
    expect decay_lines(table, "D0") == ["2: K- pi+ 0.0395", "4: K+ pi- 0.0395"]
    expect decay_lines(table, "anti-D0") == ["3: K- pi+ 0.00015"]
  })
}

test "whichever pairs are forgotten or wrong, only the particle that the reply names is changed" {
  parent = each("D*+", "D*-", "D0", "anti-D0")
  (charged_pairs, neutral_pair) = (
    each(`["D*+","D*-"],["K-","K+"],["pi+","pi-"]`, `["e-","D*+"],["D*-","K+"],["K-","pi+"]`),
    each("", `,["D0","anti-D0"]`, `,["anti-D0","D0"]`, `,["D0","gamma"]`),
  )

  with_server(() => {
    (table, parents) = (add_measured_table(), ["D*+", "D*-", "D0", "anti-D0"])
    before = parents.map(name => decay_lines(table, name))
    reply = post_mirror(table, parent, "[{charged_pairs}{neutral_pair}]")
    is_saved = reply.status() == 200 and reply.int_at("added") + reply.int_at("changed") > 0
    if reply.status() != 200 { expect is_refused(reply, 409, "stable_parent") }
    for at, name in parents {
      is_changed = decay_lines(table, name) != before[at]
      expect is_changed == (is_saved and reply.text_at("onto") == name)
    }
  })
}

test "no mirror is saved if one of them would break a rule" {
  with_server(() => {
    table = add_table_to_mirror()
    anti_d0 = "{table}/particles/4"
    expect admin().patch(anti_d0, `{"stable":true}`).status() == 204
    expect is_refused(post_mirror(table, "D0"), 409, "stable_parent")
    expect admin().patch(anti_d0, `{"stable":false}`).status() == 204

    _ = add_decay(table, "anti-D0", "pi- K+", "0.01")
    _ = add_decay(table, "anti-D0", "pi0 pi0", "0.781000000000000001")
    before = admin().get("{table}/decays")
    without_electrons = all_pairs.replace(`["e+","e-"],`, "")
    expect is_refused(post_mirror(table, "D0", without_electrons), 422, "unpaired_particle")
    expect is_refused(post_mirror(table, "D0"), 409, "over_certainty")
    expect admin().get("{table}/decays").body == before.body

    expect admin().patch("{table}/decays/7", `{"probability":0.781}`).status() == 204
    expect post_mirror(table, "D0").body == `{"added":2,"changed":1,"onto":"anti-D0"}`
  })
}

test "mirrors may take the probability that another gives up in the same request" {
  with_server(() => {
    table = add_table_to_mirror()
    _ = add_decay(table, "anti-D0", "K+ pi-", "0.01")
    _ = add_decay(table, "anti-D0", "pi0 pi- K+", "0.99")
    expect post_mirror(table, "D0").body == `{"added":1,"changed":2,"onto":"anti-D0"}`
    expect decay_lines(table, "anti-D0")
      == ["6: K+ pi- 0.04", "7: pi0 pi- K+ 0.144", "8: K+ e- anti-nu 0.035"]
  })
}

test "mirrors fill a table's last three places, and none is saved if only two are left" {
  set_time_limit(120s)
  with_server(() => {
    table = add_table_to_mirror()

    // Ten more particles get 19,993 decays, each into a different pair of 100 others.
    import_rows([
      "insert into particle select n, 1, 'x' || n, 0, false from generate_series(100, 199) n",
      "insert into decay select 100 + n, 1, 100 + n / 2000, 0.0001 from generate_series(0, 19992) n",
      "insert into product select 1, id, 1, 100 + id % 50 from decay where id >= 100",
      "insert into product select 1, id, 2, 150 + id / 50 % 40 from decay where id >= 100",
      "analyze particle, decay, product",
    ])

    expect is_refused(post_mirror(table, "D0"), 409, "quota")
    expect admin().get("{table}/decays?parent_id=4").int_at("items.size") == 0
    expect admin().delete("{table}/decays/100").status() == 204
    expect post_mirror(table, "D0").body == `{"added":3,"changed":0,"onto":"anti-D0"}`

    // A full table still has room for a revision.
    expect admin().patch("{table}/decays/2", `{"probability":0.0395}`).status() == 204
    expect post_mirror(table, "D0").body == `{"added":0,"changed":1,"onto":"anti-D0"}`
  })
}

test "mirrors count toward their parent's 2,000 decays" {
  with_server(() => {
    table = add_table_to_mirror()
    import_rows([
      "insert into particle select n, 1, 'x' || n, 0, true from generate_series(100, 199) n",
      "insert into decay select 100 + n, 1, 4, 0.0001 from generate_series(0, 1997) n",
      "insert into product select 1, id, 1, 100 + id % 50 from decay where id >= 100",
      "insert into product select 1, id, 2, 150 + id / 50 % 40 from decay where id >= 100",
      "analyze particle, decay, product",
    ])

    expect is_refused(post_mirror(table, "D0"), 409, "quota")
    expect admin().delete("{table}/decays/100").status() == 204
    expect post_mirror(table, "D0").body == `{"added":3,"changed":0,"onto":"anti-D0"}`
    expect post_mirror(table, "D0").body == `{"added":0,"changed":0,"onto":"anti-D0"}`
  })
}

test "a search sees all of a request's mirrors or none" {
  with_server(() => {
    table = add_table_to_mirror()
    _ = add_decay(table, "anti-D0", "K+ pi-", "0.01")
    body = `{"start":"anti-D0","final":["K+","pi-"],"cutoff":0}`
    before = admin().post("{table}/search", body).body
    replies = simulate(only: [], () => tasks.map_index(3, i => {
      if i == 0 { post_mirror(table, "D0").body } else { admin().post("{table}/search", body).body }
    }))

    after = admin().post("{table}/search", body).body
    expect replies[0] == `{"added":2,"changed":1,"onto":"anti-D0"}` and after != before
    expect replies[1..].all(seen => seen == before or seen == after)
  })
}

test "a mirror isn't added twice, whatever else adds it at the same time" {
  is_by_hand = each(false, true)
  with_server(() => {
    table = add_table_to_mirror()
    replies = simulate(only: [], () => tasks.map_index(2, i => {
      if i == 1 and is_by_hand { return post_decay(table, "anti-D0", "pi- K+", "0.5") }
      post_mirror(table, "D0")
    }))

    if not is_by_hand {
      expect replies.map(reply => reply.int_at("added")).sorted() == [0, 3]
    } else if replies[1].status() == 201 {
      expect replies[0].body == `{"added":2,"changed":1,"onto":"anti-D0"}`
    } else {
      expect replies[0].int_at("added") == 3 and is_refused(replies[1], 409, "duplicate_decay")
    }

    expect column(admin().get("{table}/decays?parent_id=4"), "items", "probability")
      == "0.040000000000000000 0.144000000000000000 0.035000000000000000"
  })
}

test "two particles that are mirrored onto each other at once end up alike" {
  with_server(() => {
    table = add_table_to_mirror()
    _ = add_decay(table, "anti-D0", "K+ pi-", "0.01")
    parents = ["D0", "anti-D0"]
    changed = simulate(only: [], () => {
      tasks.map_index(2, i => post_mirror(table, parents[i]).int_at("changed"))
    })

    expect changed.sorted() == [0, 1]
    expect column(admin().get("{table}/decays?parent_id=3"), "items", "probability")
      == column(admin().get("{table}/decays?parent_id=4"), "items", "probability")
  })
}

test "a request saves all of its mirrors or none, whatever fails" {
  with_server(() => {
    table = add_table_to_mirror()
    _ = add_decay(table, "anti-D0", "K+ pi-", "0.01")
    reply = simulate(() => post_mirror(table, "D0"))
    rows = test_db.rows("select probability::float8 from decay where parent_id = 4 order by id")
    saved = rows.filter_map(columns => copy columns[0])
    expect saved == ["0.04", "0.144", "0.035"]
      or (saved == ["0.01"] and reply.end is not :status(200))
  })
}

// ## Lists

fn is_bad_field(reply: Reply, field: Str) -> Bool {
  reply.status() == 400 and reply.text_at("field") == field
}

test "a mistyped or empty filter is refused, once the caller has been let in" {
  with_server(() => {
    table = add_measured_table()
    for (target, field) in [
      ("{table}/decays?parent=D0", "parent"),
      ("{table}/decays?parent_id=", "parent_id"),
      ("{table}/decays?parent_id", "parent_id"),
      ("{table}/particles?parent_id=1", "parent_id"),
      ("{table}/detectors?name=x", "name"),
      ("/accounts?name=x", "name"),
      ("/tables?name=x", "name"),
    ] {
      expect is_bad_field(admin().get(target), field)
      expect anonymous().get(target).status() == 401
    }

    expect add_member("cy", :curator).get("/accounts?name=x").status() == 403
    expect column(admin().get("{table}/decays?parent_id=3"), "items", "id") == "2"
    expect column(admin().get("{table}/decays?after=&limit=2"), "items", "id") == "1 2"
  })
}

// Each is a name as it's sent, and as it's meant.
const parameter_names: List<(Text, Text)> = [
  ("parent_id", "parent_id"),
  ("parent%5Fid", "parent_id"),
  ("Parent_id", "Parent_id"),
  ("parent_id+", "parent_id "),
  ("parent_id%5B%5D", "parent_id[]"),
  ("parent_id%3D3", "parent_id=3"),
  ("?parent_id", "?parent_id"),
  ("id", "id"),
  ("limits", "limits"),
  ("%CF%80", "π"),
]

test "a list either applies a parameter or refuses it, however it's written" {
  list =
    each("/accounts", "/tables", "/tables/1/particles", "/tables/1/decays", "/tables/1/detectors")
  with_server(() => {
    _ = add_measured_table()
    expect admin().get("{list}?&after=&&").body == admin().get(list).body
    for (sent, meant) in parameter_names {
      for value in [
        "",
        "=",
        "=3",
        "=%33",
        "=D0",
        "=null",
        "=+",
        "=3,4",
        "=3&{sent}=",
        "=&{sent}=3",
      ] {
        for query in [sent + value, "after=&{sent}{value}&limit=2"] {
          reply = admin().get("{list}?{query}")
          if list.ends_with("decays") and meant == "parent_id" and value is "=3" | "=%33" {
            expect column(reply, "items", "parent") == `"D0"`
          } else {
            expect is_bad_field(reply, meant)
          }
        }
      }
    }

    expect admin().get("{list}?=3").status() == 400
  })
}

// ## Every route

test "a retry doesn't add a decay twice, even if a reply is lost" {
  with_server(() => {
    path = "{add_charm_table()}/decays"
    curator = add_member("cy", :curator).with_header("idempotency-key", "k")
    body = `{"parent":"D0","products":["K-","pi+"],"probability":0.04}`
    _ = simulate(only: [:lost_reply], () => curator.post(path, body))
    expect curator.post(path, body).status() == 201
    expect admin().get(path).int_at("items.size") == 1
  })
}

test "a retry of a new detector gets its id, even if a reply is lost" {
  with_server(() => {
    path = "{add_charm_table()}/detectors"
    curator = add_member("cy", :curator).with_header("idempotency-key", "k")
    body = `{"name":"main","efficiencies":{"K-":0.8}}`
    _ = simulate(only: [:lost_reply], () => curator.post(path, body))
    expect curator.post(path, body).int_at("id") == admin().get(path).int_at("items.0.id")
    expect admin().get(path).int_at("items.size") == 1
  })
}

test "a retry of a mirror gets the first counts, and doesn't undo a later revision" {
  with_server(() => {
    table = add_table_to_mirror()
    curator = add_member("cy", :curator).with_header("idempotency-key", "k")
    (path, body) = ("{table}/mirror", mirror_body("D0"))
    _ = simulate(only: [:lost_reply], () => curator.post(path, body))
    expect curator.post(path, body).body == `{"added":3,"changed":0,"onto":"anti-D0"}`

    id = admin().get("{table}/decays?parent_id=4").int_at("items.0.id")
    expect admin().patch("{table}/decays/{id}", `{"probability":0.05}`).status() == 204
    expect curator.post(path, body).body == `{"added":3,"changed":0,"onto":"anti-D0"}`
    expect decay_lines(table, "anti-D0")[0] == "{id}: K+ pi- 0.05"
  })
}

// Each request that has a body or changes something.
const requests: List<(Text, Text, Text)> = [
  ("POST", "/accounts", `{"name":"bo","role":"admin"}`),
  ("POST", "/accounts/2/token", "\{}"),
  ("DELETE", "/accounts/2", "\{}"),
  ("POST", "/tables", `{"name":"beauty"}`),
  ("POST", "/tables/1/particles", `{"name":"K+","charge":1,"stable":true}`),
  ("PATCH", "/tables/1/particles/1", `{"name":"D*"}`),
  ("DELETE", "/tables/1/particles/1", "\{}"),
  ("POST", "/tables/1/decays", `{"parent":"D0","products":["pi+","pi-"],"probability":0.1}`),
  ("PATCH", "/tables/1/decays/1", `{"probability":0.5}`),
  ("POST", "/tables/1/mirror", `{"parent":"D0","pairs":[["D0","pi0"],["K-","K+"],["pi+","pi-"]]}`),
  ("POST", "/tables/1/detectors", `{"name":"spare","efficiencies":{"K-":0.8}}`),
  ("PATCH", "/tables/1/detectors/1", `{"efficiencies":{"K-":0.5}}`),
  ("DELETE", "/tables/1/detectors/1", "\{}"),
  ("POST", "/tables/1/search", `{"start":"D0","final":["K-","pi+"],"cutoff":0}`),
  ("DELETE", "/tables/1/decays/1", "\{}"),
  ("DELETE", "/tables/1", "\{}"),
]

test "a request that's under way is refused if its token ends, and otherwise goes through" {
  ending = each("none", "replaced", "removed")
  with_server(() => {
    _ = add_decay(add_charm_table(), "D0", "K- pi+", "0.04")
    _ = add_detector("/tables/1", "main", `{}`)
    _ = add_member("cy", :curator)
    for index, (method, path, body) in requests {
      id = admin().post("/accounts", `{"name":"ann","role":"admin"}`).int_at("id")
      ann = with_token("ann {index}", admin().post("/accounts/{id}/token", "").text_at("token"))
      statuses = tasks.map_index(2, i => {
        if i == 0 {
          return ann.with_slow_body(1s).call(method, path, body.pad_start(20)).status()
        }

        wait(300ms)
        match ending {
          "replaced" => admin().post("/accounts/{id}/token", "").status()
          "removed" => admin().delete("/accounts/{id}").status()
          else => 200
        }
      })

      expect statuses[1] < 300
        and if ending == "none" { statuses[0] < 300 } else { statuses[0] == 401 }
    }
  })
}

fn set_up_team(name: Str) -> Customer {
  (curator, analyst) = (add_member("{name}-cy", :curator), add_member("{name}-ann", :analyst))
  table = add_charm_table(name)
  _ = curator.post("{table}/particles", `{"name":"eta","charge":0,"stable":false}`)
  _ = curator.post("{table}/decays", `{"parent":"D0","products":["K-","pi+"],"probability":0.04}`)
  _ = add_decay(table, "pi0", "gamma gamma", "0.988")
  _ = curator.post(
    "{table}/mirror",
    mirror_body("D0", `[["D0","eta"],["pi0","gamma"],["K-","pi+"]]`),
  )
  _ = analyst.get("{table}/decays?after={analyst.get("{table}/decays?limit=1").text_at("next")}")
  _ = curator.post("{table}/detectors", `{"name":"main","efficiencies":{"K-":0.8,"pi0":0}}`)
  _ = curator.patch(add_detector(table, "spare", `{}`), `{"efficiencies":{"gamma":0,"pi+":0.9}}`)
  _ = analyst.get(
    "{table}/detectors?after={analyst.get("{table}/detectors?limit=1").text_at("next")}"
  )
  _ = analyst.post("{table}/search", golden_mode)
  _ = analyst.post("{table}/search", golden_mode.replace(`"count"`, `"detector":"main","count"`))
  Customer {
    people: [curator, analyst],
    staff: [admin()],
    staff_only: ["/accounts/*"],
    never_changes: [
      ([analyst], "select * from decay_table"),
      ([analyst], "select * from particle"),
      ([analyst], "select * from decay"),
      ([analyst], "select * from product"),
      ([analyst], "select * from detector"),
      ([analyst], "select * from efficiency"),
      ([curator, analyst], "select id, name, role, token_hash::text from account"),
    ],
  }
}

// This finds each route by itself, including any that's added later. Members share all the tables.
test "no route lets a stranger in, or a member go beyond their role" {
  set_time_limit(5m)
  access_test.run(with_server, set_up_team, [:shared("/tables/*")], read_rows: test_db.rows)
}
