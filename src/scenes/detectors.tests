// A table's detectors.
import keys
import tasks
import server/scenarios { start }
import server/test_db
import ../main { test_keys, with_server }
import ./helpers {
  add_detector, add_member, add_particle, add_table, admin, is_refused, no_such_table,
  particle_path, post_detector,
}
import ./samples { charm_particles }

with scenarios, Keys, keys.KeyChecks = test_keys()

test "curators add detectors, and analysts list them in pages" {
  with_server(() => {
    table = add_table("charm", charm_particles)
    (path, body) = ("{table}/detectors", `{"name":"ideal","efficiencies":{}}`)
    (curator, analyst) = (add_member("cy", :curator), add_member("ann", :analyst))
    _ = add_detector(table, "main", `{"K-":0.999999999999999999,"pi+":1,"gamma":0}`)
    expect analyst.post(path, body).status() == 403
    expect curator.post(path, body).status() == 201

    first = analyst.get("{path}?limit=1")
    expect first.json_at("items")
      == `[{"id":1,"name":"main","efficiencies":{"K-":0.999999999999999999,"pi+":1.000000000000000000,"gamma":0.000000000000000000}}]`
    expect analyst.get("{path}?after={first.text_at("next")}").json_at("items")
      == `[{"id":2,"name":"ideal","efficiencies":{}}]`
    expect analyst.get("{add_table("other")}/detectors").int_at("items.size") == 0
    expect analyst.get("{no_such_table}/detectors").status() == 404
  })
}

test "a detector that breaks a rule is refused, and nothing of it is saved" {
  with_server(() => {
    (table, other) = (add_table("charm", charm_particles), add_table("other"))
    _ = add_particle(other, "X", "0")
    _ = add_detector(table, "main", `{}`)
    taken = post_detector(table, "main", `{"K-":0.5}`)
    expect is_refused(taken, 409, "name_taken")
    unknown = post_detector(table, "spare", `{"K-":0.5,"X":0.5}`)
    expect is_refused(unknown, 422, "unknown_particle", "efficiencies.X")
    for efficiency in ["1.1", "-0.1", "1e-19", "null", `0.5,"K-":0.6`, `0.5,"pi +":1`] {
      expect post_detector(table, "spare", "\{\"K-\":{efficiency}}").status() == 400
    }

    for name in ["", "x".repeat(101), "a\u{0}"] {
      expect post_detector(table, name, `{}`).status() == 400
    }

    expect admin().post("{table}/detectors", `{"name":"spare"}`).status() == 400
    expect post_detector(no_such_table, "spare", `{}`).status() == 404

    expect test_db.rows("select id from detector union all select 0 from efficiency").size == 1
    expect post_detector(other, "main", `{"X":0.5}`).status() == 201
  })
}

test "of two detectors with one name, or with room for one, only one is added" {
  (count, second, code) = each((1, "main", "name_taken"), (99, "spare", "quota"))
  with_server(() => {
    (table, names) = (add_table("charm", charm_particles), ["main", second])
    for number in 0..count { _ = add_detector(table, "{number}", `{}`) }
    replies = tasks.map_index(2, i => post_detector(table, names[i], `{"K-":0.5}`))
    expect replies.count(reply => reply.status() == 201) == 1
    expect replies.any(reply => is_refused(reply, 409, code))
    expect admin().get("{table}/detectors?limit=500").int_at("items.size") == count + 1
  })
}

test "a listed particle keeps its efficiency when it's renamed, and goes only with its table" {
  with_server(() => {
    table = add_table("charm", charm_particles)
    gamma = particle_path(table, "gamma")
    _ = add_detector(table, "main", `{"gamma":0.7}`)
    expect admin().patch(gamma, `{"name":"photon"}`).status() == 204
    expect admin().get("{table}/detectors").json_at("items.0.efficiencies")
      == `{"photon":0.700000000000000000}`
    refused = admin().delete(gamma)
    expect is_refused(refused, 409, "in_use")

    expect admin().delete(table).status() == 204
    expect test_db.rows("select id from detector union all select 0 from efficiency").is_empty()
  })
}

test "curators change and remove detectors, and a refused change saves nothing" {
  with_server(() => {
    table = add_table("charm", charm_particles)
    (curator, analyst) = (add_member("cy", :curator), add_member("ann", :analyst))
    path = add_detector(table, "main", `{"K-":0.8,"pi+":0.9}`)
    _ = add_detector(table, "spare", `{"K-":0.5}`)
    before = analyst.get("{table}/detectors")
    expect analyst.patch(path, `{"name":"new"}`).status() == 403
    expect analyst.delete(path).status() == 403
    for (body, status) in [
      (`{"name":"new","efficiencies":{"K-":1.1}}`, 400),
      (`{"name":"new","efficiencies":{"K-":0.1,"X":0.5}}`, 422),
      (`{"name":"spare","efficiencies":{}}`, 409),
      (`{"name":null}`, 400),
      (`{"efficiencies":null}`, 400),
      (`{"name":"main"}`, 204),
      (`{}`, 204),
    ] {
      expect curator.patch(path, body).status() == status
    }

    elsewhere = path.replace(table, add_table("other"))
    expect curator.patch(elsewhere, `{"efficiencies":{}}`).status() == 404
    expect curator.delete(elsewhere).status() == 404
    expect analyst.get("{table}/detectors").body == before.body

    expect curator.patch(path, `{"efficiencies":{"pi+":0.5,"pi-":0}}`).status() == 204
    expect curator.patch(path, `{"name":"new"}`).status() == 204
    expect analyst.get("{table}/detectors").json_at("items.0")
      == `{"id":1,"name":"new","efficiencies":{"pi+":0.500000000000000000,"pi-":0.000000000000000000}}`

    expect curator.delete(path).status() == 204
    expect curator.delete(path).status() == 404
    expect analyst.get("{table}/detectors").json_at("items") == "[{before.json_at("items.1")}]"
  })
}

test "a particle can be removed once no detector lists it" {
  with_server(() => {
    table = add_table("charm", charm_particles)
    gamma = particle_path(table, "gamma")
    first = add_detector(table, "main", `{"gamma":0.7}`)
    second = add_detector(table, "spare", `{"gamma":1}`)
    expect admin().delete(first).status() == 204
    expect is_refused(admin().delete(gamma), 409, "in_use")
    expect admin().patch(second, `{"efficiencies":{}}`).status() == 204
    expect admin().delete(gamma).status() == 204
  })
}

test "two replacements of a detector's efficiencies at once aren't mixed" {
  earlier = each(`{}`, `{"gamma":0.7}`)
  with_server(() => {
    table = add_table("charm", charm_particles)
    path = add_detector(table, "main", earlier)
    bodies = [`{"efficiencies":{"K-":0}}`, `{"efficiencies":{"pi+":0}}`]
    statuses =
      simulate(only: [], () => tasks.map_index(2, i => admin().patch(path, bodies[i]).status()))
    expect statuses == [204, 204]
    expect test_db.rows("select particle_id from efficiency").size == 1
  })
}

test "a detector's body may be larger than any other" {
  with_server(() => {
    (table, curator) = (add_table("charm", charm_particles), add_member("cy", :curator))
    body = `{"name":"main","efficiencies":{}}`
    expect curator.post("{table}/detectors", body.pad_start(1 << 20)).status() == 201
    expect curator.post("{table}/detectors", body.pad_start((1 << 20) + 1)).status() == 413
  })
}

test "a detector isn't added while a particle that it lists is removed" {
  with_server(() => {
    table = add_table("charm", charm_particles)
    gamma = particle_path(table, "gamma")
    statuses = simulate(only: [], () => tasks.map_index(2, i => {
      if i == 0 {
        return post_detector(table, "main", `{"gamma":0.7}`).status()
      }

      admin().delete(gamma).status()
    }))

    expect statuses == [201, 409] or statuses == [422, 204]
    expect admin().get("{table}/detectors").int_at("items.size") == Int(statuses[0] == 201)
  })
}

test "a retry of a new detector gets its id, even if a reply is lost" {
  with_server(() => {
    path = "{add_table("charm", charm_particles)}/detectors"
    curator = add_member("cy", :curator).with_header("idempotency-key", "k")
    body = `{"name":"main","efficiencies":{"K-":0.8}}`
    _ = simulate(only: [:lost_reply], () => curator.post(path, body))
    expect curator.post(path, body).int_at("id") == admin().get(path).int_at("items.0.id")
    expect admin().get(path).int_at("items.size") == 1
  })
}
