// A table's particles.
import keys
import server/scenarios
import ../main { test_keys, with_server }
import ./helpers { add_particle, add_table, admin, import_rows, is_refused, post_particle }

with scenarios, Keys, keys.KeyChecks = test_keys()

test "a particle is added, renamed and removed, and keeps its charge" {
  with_server(() => {
    table = add_table("quarks")
    up = add_particle(table, "u", "2/3")
    expect admin().post("{table}/particles", `{"name":"π⁻","charge":-1,"stable":true}`).status()
      == 201
    expect is_refused(admin().patch(up, `{"name":"π⁻"}`), 409, "name_taken")
    expect admin().patch(up, `{"charge":1}`).status() == 400
    expect admin().patch(up, `{"name":"up"}`).status() == 204
    expect admin().patch(up, `{"stable":true}`).status() == 204
    expect admin().get("{table}/particles").json_at("items.0")
      == `{"id":1,"name":"up","charge":"2/3","stable":true}`

    expect admin().delete(up).status() == 204
    expect admin().get("{table}/particles").text_at("items.0.charge") == "-1"
  })
}

test "a name or a charge that could mislead is refused" {
  with_server(() => {
    table = add_table("charm")
    for name in ["", "pi +", "pi\u{a0}+", "[X]", "a->b", "a\n", "x".repeat(41)] {
      expect post_particle(table, name, "0").status() == 400
    }

    expect post_particle(table, "d", "-0.33").status() == 400
    expect post_particle(table, "K*(892)0", "0").status() == 201
    expect is_refused(post_particle(table, "K*(892)0", "1"), 409, "name_taken")
  })
}

test "a particle that was imported with a name that the API would refuse can be renamed" {
  with_server(() => {
    table = add_table("charm")
    pion = add_particle(table, "pion", "1")
    import_rows(["update particle set name = 'pi +'"])
    expect admin().patch(pion, `{"name":"pi  +"}`).status() == 400
    expect admin().patch(pion, `{"name":null}`).status() == 400
    expect admin().patch(pion, `{"name":"pi+"}`).status() == 204
    expect admin().get("{table}/particles").text_at("items.0.name") == "pi+"
  })
}

test "each table has its own particles" {
  with_server(() => {
    (first, second) = (add_table("first"), add_table("second"))
    id = post_particle(first, "X", "0").int_at("id")
    expect admin().get("{second}/particles").int_at("items.size") == 0
    expect admin().patch("{second}/particles/{id}", `{"name":"Y"}`).status() == 404
    expect admin().delete("{second}/particles/{id}").status() == 404
    expect post_particle(second, "X", "1").status() == 201

    expect admin().delete(first).status() == 204
    expect admin().get("{first}/particles").status() == 404
    expect post_particle(first, "X", "0").status() == 404
  })
}
