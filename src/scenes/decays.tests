// A table's decays.
import keys
import sql
import tasks
import server/db
import server/scenarios
import server/test_db
import ../main { test_keys, with_server }
import ./helpers {
  add_decay, add_member, add_particle, add_table, admin, column, decays_path, is_bad_field,
  is_refused, particle_path, post_decay,
}
import ./samples { charm_particles, neutral_pions }

with scenarios, Keys, keys.KeyChecks = test_keys()

test "decays are listed as they were given" {
  with_server(() => {
    table = add_table("charm", charm_particles)
    _ = add_decay(table, "D0", "pi+ K- pi+ pi-", "8.22e-2")
    _ = add_decay(table, "pi0", "gamma gamma", "1")
    expect admin().get("{table}/decays").json_at("items.0")
      == `{"id":1,"parent":"D0","products":["pi+","K-","pi+","pi-"],"probability":0.082200000000000000}`
    of_pi0 = admin().get(decays_path(table, "pi0"))
    expect of_pi0.int_at("items.size") == 1 and of_pi0.text_at("items.0.parent") == "pi0"
    expect admin().get("{add_table("empty")}/decays").int_at("items.size") == 0

    expect admin().delete(table).status() == 204
    expect admin().get("{table}/decays").status() == 404
  })
}

test "a parent's decays are listed in pages, with the names that their particles have now" {
  with_server(() => {
    table = add_table("neutral pions", neutral_pions)
    expect admin().patch(particle_path(table, "pi0"), `{"name":"π⁰"}`).status() == 204
    path = "{decays_path(table, "D0")}&limit=2"
    first = admin().get(path)
    expect column(first, "items", "products") == `["pi+","K-"] ["K-","pi+","π⁰"]`
    last = admin().get("{path}&after={first.text_at("next")}")
    expect column(last, "items", "products") == `["π⁰","π⁰"]` and not last.contains(`"next"`)
  })
}

test "a decay that breaks a rule is refused, with the reason" {
  with_server(() => {
    table = add_table("charm", charm_particles)
    _ = add_particle(add_table("other"), "X", "0")
    _ = add_decay(table, "D0", "K- pi+", "0.6")
    for (parent, products, probability, status, code) in [
      ("D0", "K- pi+ pi+", "0.1", 422, "charge_not_conserved"),
      ("D0", "pi0", "0.1", 422, "too_few_products"),
      ("D0", "pi0 X", "0.1", 422, "unknown_particle"),
      ("gamma", "pi+ pi-", "0.1", 409, "stable_parent"),
      ("D0", "pi+ K-", "0.1", 409, "duplicate_decay"),
      ("D0", "pi+ pi-", "0.400000000000000001", 409, "over_certainty"),
    ] {
      expect is_refused(post_decay(table, parent, products, probability), status, code)
    }

    expect is_refused(
      post_decay(table, "D0", "pi0 X", "0.1"),
      422,
      "unknown_particle",
      "products[1]",
    )
    for probability in ["0", "-0.1", "1.1", "1e-19", "0.1000000000000000001", "1e400"] {
      expect post_decay(table, "D0", "pi+ pi-", probability).status() == 400
    }

    expect admin().get("{table}/decays").int_at("items.size") == 1
  })
}

test "a decay that breaks several rules is told of the first, and may have 32 products" {
  with_server(() => {
    table = add_table("neutral pions", neutral_pions)
    expect is_refused(post_decay(table, "X", "X", "1"), 422, "unknown_particle", "parent")
    expect is_refused(post_decay(table, "gamma", "pi+", "1"), 422, "too_few_products")
    expect is_refused(post_decay(table, "gamma", "pi+ pi+", "1"), 422, "charge_not_conserved")
    expect is_refused(post_decay(table, "D0", "K- pi+", "1"), 409, "duplicate_decay")
    expect is_bad_field(post_decay(table, "D0", "gamma ".repeat(33), "1"), "products")
    expect post_decay(table, "anti-D0", "gamma ".repeat(32), "1").status() == 201
  })
}

test "of two decays that can't both be added, only one is, even if they're sent at once" {
  (second, probability) = each(("pi+ pi-", "0.6"), ("pi+ K-", "0.1"))
  with_server(() => {
    (table, products) = (add_table("charm", charm_particles), ["K- pi+", second])
    statuses = tasks.map_index(2, i => post_decay(table, "D0", products[i], probability).status())
    expect statuses.has(201) and statuses.has(409)
    expect admin().get("{table}/decays").int_at("items.size") == 1
  })
}

test "a decay's probability is revised within what the others leave" {
  with_server(() => {
    table = add_table("charm", charm_particles)
    first = add_decay(table, "D0", "K- pi+", "0.6")
    second = add_decay(table, "D0", "pi+ pi-", "0.3")
    expect is_refused(admin().patch(second, `{"probability":0.41}`), 409, "over_certainty")
    expect admin().patch(second, `{"probability":0.4}`).status() == 204
    expect admin().get("{table}/decays").json_at("items.1.probability") == "0.400000000000000000"

    elsewhere = first.replace(table, add_table("other"))
    expect admin().patch(elsewhere, `{"probability":0.1}`).status() == 404
    expect admin().delete(elsewhere).status() == 404

    expect admin().delete(first).status() == 204
    expect admin().patch(second, `{"probability":1}`).status() == 204
  })
}

test "two revisions at once can't both take what's left" {
  with_server(() => {
    table = add_table("charm", charm_particles)
    paths = [add_decay(table, "D0", "K- pi+", "0.3"), add_decay(table, "D0", "pi+ pi-", "0.3")]
    statuses = tasks.map_index(2, i => admin().patch(paths[i], `{"probability":0.7}`).status())
    expect statuses.has(204) and statuses.has(409)
  })
}

test "a particle stays, and stays unstable, while a decay needs it" {
  with_server(() => {
    table = add_table("charm", charm_particles)
    (pi0, gamma) = (particle_path(table, "pi0"), particle_path(table, "gamma"))
    to_photons = add_decay(table, "pi0", "gamma gamma", "1")
    expect is_refused(admin().patch(pi0, `{"stable":true}`), 409, "has_decays")
    expect is_refused(admin().delete(pi0), 409, "in_use")
    expect is_refused(admin().delete(gamma), 409, "in_use")

    expect admin().delete(to_photons).status() == 204
    expect admin().patch(pi0, `{"stable":true}`).status() == 204
    expect admin().delete(gamma).status() == 204
  })
}

test "a decay isn't added while its parent is made stable, or a product is removed" {
  removes = each(false, true)
  with_server(() => {
    table = add_table("charm", charm_particles)
    (pi0, gamma) = (particle_path(table, "pi0"), particle_path(table, "gamma"))
    statuses = simulate(only: [], () => tasks.map_index(2, i => {
      if i == 0 { return post_decay(table, "pi0", "gamma gamma", "1").status() }
      if removes { return admin().delete(gamma).status() }
      admin().patch(pi0, `{"stable":true}`).status()
    }))

    expect statuses == [201, 409] or statuses == [if removes { 422 } else { 409 }, 204]
    expect admin().get("{table}/decays").int_at("items.size") == Int(statuses[0] == 201)
  })
}

test "the database itself refuses a write that breaks a table's rules" {
  writes: List<(Sql, Str)> = [
    ("update particle set charge_thirds = 2 where name = 'pi+'", "decay_conserves_charge"),
    ("update particle set charge_thirds = 1 where name = 'D0'", "decay_conserves_charge"),
    (
      """
        update product set particle_id = (select id from particle where name = 'pi+')
        where particle_id = (select id from particle where name = 'K-')
        """,
      "decay_conserves_charge",
    ),
    (
      """
        delete from product
        where particle_id = (select id from particle where name = 'gamma') and position = 1
        """,
      "decay_has_two_products",
    ),
    ("update decay set probability = 0.6", "decays_within_certainty"),
    ("update particle set is_stable = true", "decays_within_certainty"),
  ]

  with_server(() => {
    table = add_table("charm", charm_particles)
    _ = add_decay(table, "D0", "K- pi+", "0.5")
    _ = add_decay(table, "D0", "gamma gamma", "0.5")
    with db.Pool = db.new_pool(), db.Db = test_db.of_scene() {
      for (write, rule) in writes {
        db.transaction(tx => tx.execute(db.unchecked(write))) catch e {
          expect "{e}".contains(rule)
          continue
        }

        panic("a write got past {rule}")
      }
    }
  })
}

test "a retry doesn't add a decay twice, even if a reply is lost" {
  with_server(() => {
    path = "{add_table("charm", charm_particles)}/decays"
    curator = add_member("cy", :curator).with_header("idempotency-key", "k")
    body = `{"parent":"D0","products":["K-","pi+"],"probability":0.04}`
    _ = simulate(only: [:lost_reply], () => curator.post(path, body))
    expect curator.post(path, body).status() == 201
    expect admin().get(path).int_at("items.size") == 1
  })
}
