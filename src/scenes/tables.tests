// Adding, listing and removing tables.
import keys
import sql
import tasks
import server/scenarios { anonymous, start }
import server/test_db
import ../main { test_keys, with_server }
import ./helpers {
  add_decay, add_detector, add_member, add_table, admin, is_refused, particle_path,
}
import ./samples { charm_particles, neutral_pions }

with scenarios, Keys, keys.KeyChecks = test_keys()

test "curators add and remove tables, and analysts only list them" {
  with_server(() => {
    (curator, analyst) = (add_member("cy", :curator), add_member("ann", :analyst))
    expect analyst.post("/tables", `{"name":"charm"}`).status() == 403
    id = curator.post("/tables", `{"name":"charm"}`).int_at("id")
    expect is_refused(curator.post("/tables", `{"name":"charm"}`), 409, "name_taken")
    expect analyst.get("/tables").text_at("items.0.name") == "charm"
    expect anonymous().get("/tables").status() == 401

    expect analyst.delete("/tables/{id}").status() == 403
    expect curator.delete("/tables/{id}").status() == 204
    expect analyst.get("/tables").int_at("items.size") == 0
  })
}

test "a body that's too large gets 413, whoever sends it" {
  with_server(() => {
    for caller in [admin(), add_member("cy", :curator)] {
      expect caller.post("/tables", `{"name":"beauty"}`.pad_start(65_537)).status() == 413
    }
  })
}

test "there's room for 1,000 tables" {
  nearly_full: Sql = "insert into decay_table (name) select n::text from generate_series(1, 999) n"
  with_server(inserts: [nearly_full], () => {
    _ = add_table("the last")
    expect is_refused(admin().post("/tables", `{"name":"one more"}`), 409, "quota")
  })
}

test "removing a table ignores an idempotency key" {
  with_server(() => {
    table = add_table("neutral pions", neutral_pions)
    keyed = admin().with_header("idempotency-key", "k")
    expect keyed.delete(table).status() == 204
    expect keyed.delete(table).status() == 404
  })
}

test "a table is removed whole, whatever is written to it at the same time" {
  set_time_limit(120s)
  with_server(() => {
    table = add_table("charm", charm_particles)
    unused = particle_path(table, "D*+")
    decay = add_decay(table, "D0", "K- pi+", "0.04")
    detector = add_detector(table, "main", `{"K-":0.8}`)
    writes: List<(Str, Text, Str, Int)> = [
      ("POST", "{table}/particles", `{"name":"K+","charge":1,"stable":true}`, 201),
      ("PATCH", unused, `{"name":"D*"}`, 204),
      ("DELETE", unused, "", 204),
      (
        "POST",
        "{table}/decays",
        `{"parent":"pi0","products":["gamma","gamma"],"probability":1}`,
        201,
      ),
      ("PATCH", decay, `{"probability":0.5}`, 204),
      ("DELETE", decay, "", 204),
      ("POST", "{table}/mirror", `{"parent":"D0","pairs":[["D0","pi0"],["K-","pi+"]]}`, 200),
      ("POST", "{table}/detectors", `{"name":"spare","efficiencies":{"gamma":0.7}}`, 201),
      ("PATCH", detector, `{"efficiencies":{"gamma":0.7}}`, 204),
      ("DELETE", detector, "", 204),
    ]

    (method, path, body, status) = writes[each(0..writes.size)]
    statuses = simulate(only: [], () => tasks.map_index(2, i => {
      if i == 0 {
        admin().delete(table).status()
      } else {
        admin().call(method, path, body).status()
      }
    }))

    expect statuses == [204, status] or statuses == [204, 404]
    expect test_db.rows("select id from particle union all select id from decay").is_empty()
    expect test_db.rows("select id from detector").is_empty()
  })
}
