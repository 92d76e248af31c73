// Mirroring a particle's decays onto its antiparticle.
import json
import keys
import sql
import tasks
import server/scenarios { Reply }
import server/test_db
import ../main { test_keys, with_server }
import ./helpers {
  Search, add_decay, add_member, add_particle, add_table, admin, column, decay_path, decays_path,
  import_rows, is_refused, mirror_body, no_such_table, particle_path, post_decay, post_search,
  products_of,
}
import ./samples { measured, neutral_pions, unmirrored }

with scenarios, Keys, keys.KeyChecks = test_keys()

// Those of the `unmirrored` table.
const all_pairs: Str =
  `[["D*+","D*-"],["anti-D0","D0"],["K+","K-"],["pi+","pi-"],["e+","e-"],["nu","anti-nu"]]`

fn post_mirror(table: Str, parent: Str, pairs: Str = all_pairs) -> Reply {
  admin().post("{table}/mirror", mirror_body(parent, pairs))
}

// A line for each of a particle's decays, with its id, its products and its probability.
fn decay_lines(table: Str, parent: Str) -> List<Text> {
  listed = json.parse(admin().get("{table}/decays").body)
  var lines = List<Text>()
  for item in listed.at("items").items() {
    if item.at("parent").text() != parent { continue }
    probability = item.at("probability").json().without_trailing_zeros()
    lines.push("{item.at("id").int()}: {products_of(item)} {probability}")
  }

  lines
}

test "a particle's decays are mirrored, searched, revised and mirrored again" {
  with_server(() => {
    table = add_table("unmirrored", unmirrored)
    first = add_member("cy", :curator).post("{table}/mirror", mirror_body("D0", all_pairs))
    expect first.status() == 200 and first.body == `{"added":3,"changed":0,"onto":"anti-D0"}`
    expect decay_lines(table, "anti-D0")
      == ["6: K+ pi- 0.04", "7: K+ pi- pi0 0.144", "8: K+ e- anti-nu 0.035"]
    expect decay_lines(table, "D*-").is_empty()
    expect post_mirror(table, "D0").body == `{"added":0,"changed":0,"onto":"anti-D0"}`

    expect post_mirror(table, "D*+").body == `{"added":1,"changed":0,"onto":"D*-"}`
    found = post_search(table, Search { start: "D*-", final: "K+ pi- pi-" })
    expect column(found, "matches", "route") == `"D*- -> [anti-D0 -> K+ pi-] pi-"`
    expect column(found, "matches", "probability") == "0.02708"
    expect column(found, "lookalikes", "undetected") == `"pi0"`
    expect column(found, "lookalikes", "probability") == "0.097488"
    expect found.json_at("totals.other.probability") == "0.023695"
    expect found.json_at("totals.remainder.probability") == "0.851737"

    expect admin().patch(decay_path(table, "D0", "K- pi+"), `{"probability":0.0395}`).status()
      == 204
    _ = add_decay(table, "anti-D0", "K- pi+", "0.00015")
    expect post_mirror(table, "D0").body == `{"added":0,"changed":1,"onto":"anti-D0"}`
    expect decay_lines(table, "anti-D0")
      == ["6: K+ pi- 0.0395", "7: K+ pi- pi0 0.144", "8: K+ e- anti-nu 0.035", "10: K- pi+ 0.00015"]
    expect decay_lines(table, "D0")
      == ["2: K- pi+ 0.0395", "3: K- pi+ pi0 0.144", "4: K- e+ nu 0.035"]

    expect post_mirror(table, "K0L").body == `{"added":1,"changed":0,"onto":"K0L"}`
    expect decay_lines(table, "K0L") == ["5: pi- e+ nu 0.2", "11: pi+ e- anti-nu 0.2"]
    expect admin()
        .patch(decay_path(table, "K0L", "pi+ e- anti-nu"), `{"probability":0.21}`)
        .status()
      == 204
    expect post_mirror(table, "K0L").body == `{"added":0,"changed":0,"onto":"K0L"}`
    expect decay_lines(table, "K0L") == ["5: pi- e+ nu 0.2", "11: pi+ e- anti-nu 0.21"]

    expect post_mirror(table, "pi+").body == `{"added":0,"changed":0,"onto":"pi-"}`
  })
}

test "a request to mirror that makes no sense is refused, and changes nothing" {
  with_server(() => {
    table = add_table("unmirrored", unmirrored)
    _ = add_particle(add_table("other"), "mu+", "1")
    before = admin().get("{table}/decays")
    expect add_member("ann", :analyst).post("{table}/mirror", mirror_body("D0", all_pairs)).status()
      == 403
    for pairs in [
      `[["K+"]]`,
      `[[]]`,
      `[["K+","K-","pi0"]]`,
      `[["pi0","pi0"]]`,
      `[["K+","K-"],["K-","K+"]]`,
      `[["K+","K-"],["mu+","K-"]]`,
      `[["K+","K -"]]`,
      "null",
    ] {
      expect post_mirror(table, "D0", pairs).status() == 400
    }

    for (reply, field) in [
      (post_mirror(table, "D0", `[["K+","K-"],["mu+","e-"]]`), "pairs[1][0]"),
      (post_mirror(table, "pi+", `[["e-","mu+"]]`), "pairs[0][1]"),
      (post_mirror(table, "B0"), "parent"),
    ] {
      expect is_refused(reply, 422, "unknown_particle", field)
    }

    expect admin().post("{table}/mirror", `{"parent":"D0"}`).status() == 400
    expect post_mirror(no_such_table, "D0").status() == 404
    expect post_mirror(table, "anti-D0", "[]").body == `{"added":0,"changed":0,"onto":"anti-D0"}`
    expect admin().get("{table}/decays").body == before.body
  })
}

test "a mirror is refused if a charged particle is in no pair, and no value is lost" {
  with_server(() => {
    table = add_table("measured", measured)
    before = admin().get("{table}/decays")
    for (parent, pairs, unpaired) in [
      ("D0", `[["D0","anti-D0"]]`, "K-"),
      ("D0", `[["D0","anti-D0"],["K-","K+"]]`, "pi+"),
      ("D*+", `[["D0","anti-D0"],["pi+","pi-"]]`, "D*+"),
      ("e+", "[]", "e+"),
    ] {
      reply = post_mirror(table, parent, pairs)
      expect admin().get("{table}/decays").body == before.body
      expect is_refused(reply, 422, "unpaired_particle", "pairs")
      expect reply.text_at("error").words().has(unpaired)
    }
  })
}

test "the unpaired particle that's named is the first in the oldest decay" {
  with_server(() => {
    table = add_table("neutral pions", neutral_pions)
    expect admin().patch(particle_path(table, "pi0"), `{"name":"π⁰"}`).status() == 204
    reply = post_mirror(table, "D0", `[["D0","anti-D0"]]`)
    expect is_refused(reply, 422, "unpaired_particle") and reply.text_at("error").words().has("pi+")
  })
}

test "a pair whose charges aren't opposite is refused, even if no decay uses it" {
  with_server(() => {
    table = add_table("measured", measured)
    before = admin().get("{table}/decays")
    for (pairs, code, field) in [
      (`[["D0","anti-D0"],["K-","pi-"]]`, "charges_not_opposite", "pairs[1]"),
      (
        `[["D0","anti-D0"],["K-","K+"],["pi+","pi-"],["e+","gamma"]]`,
        "charges_not_opposite",
        "pairs[3]",
      ),
      (`[["K-","pi-"],["e+","gamma"]]`, "charges_not_opposite", "pairs[0]"),
      (`[["K-","pi-"],["mu+","e-"]]`, "unknown_particle", "pairs[1][0]"),
    ] {
      reply = post_mirror(table, "D0", pairs)
      expect is_refused(reply, 422, code, field)
      expect admin().get("{table}/decays").body == before.body
    }
  })
}

test "a mirror says which particle it went onto, even if it's retried or has nothing to do" {
  with_server(() => {
    table = add_table("measured", measured)
    (path, keyed) = ("{table}/mirror", admin().with_header("idempotency-key", "k"))
    body = mirror_body("D0", `[["D0","anti-D0"],["K-","K+"],["pi+","pi-"]]`)
    expect keyed.post(path, body).body == `{"added":1,"changed":0,"onto":"anti-D0"}`
    expect decay_lines(table, "anti-D0") == ["3: K- pi+ 0.00015", "4: K+ pi- 0.0395"]
    expect keyed.post(path, body).body == `{"added":1,"changed":0,"onto":"anti-D0"}`
    expect admin().post(path, body).body == `{"added":0,"changed":0,"onto":"anti-D0"}`
  })
}

test "a mirror whose parent is in no pair says that it went onto the parent" {
  with_server(() => {
    table = add_table("measured", measured)
    expect post_mirror(table, "D0", `[["K-","K+"],["pi+","pi-"]]`).body
      == `{"added":1,"changed":0,"onto":"D0"}`
    expect decay_lines(table, "D0") == ["2: K- pi+ 0.0395", "4: K+ pi- 0.0395"]
    expect decay_lines(table, "anti-D0") == ["3: K- pi+ 0.00015"]
  })
}

test "whichever pairs are forgotten or wrong, only the particle that the reply names is changed" {
  parent = each("D*+", "D*-", "D0", "anti-D0")
  (charged_pairs, neutral_pair) = (
    each(`["D*+","D*-"],["K-","K+"],["pi+","pi-"]`, `["e-","D*+"],["D*-","K+"],["K-","pi+"]`),
    each("", `,["D0","anti-D0"]`, `,["anti-D0","D0"]`, `,["D0","gamma"]`),
  )

  with_server(() => {
    (table, parents) = (add_table("measured", measured), ["D*+", "D*-", "D0", "anti-D0"])
    before = parents.map(name => decay_lines(table, name))
    reply = post_mirror(table, parent, "[{charged_pairs}{neutral_pair}]")
    is_saved = reply.status() == 200 and reply.int_at("added") + reply.int_at("changed") > 0
    if reply.status() != 200 { expect is_refused(reply, 409, "stable_parent") }
    for at, name in parents {
      is_changed = decay_lines(table, name) != before[at]
      expect is_changed == (is_saved and reply.text_at("onto") == name)
    }
  })
}

test "no mirror is saved if one of them would break a rule" {
  with_server(() => {
    table = add_table("unmirrored", unmirrored)
    anti_d0 = particle_path(table, "anti-D0")
    expect admin().patch(anti_d0, `{"stable":true}`).status() == 204
    expect is_refused(post_mirror(table, "D0"), 409, "stable_parent")
    expect admin().patch(anti_d0, `{"stable":false}`).status() == 204

    _ = add_decay(table, "anti-D0", "pi- K+", "0.01")
    too_likely = add_decay(table, "anti-D0", "pi0 pi0", "0.781000000000000001")
    before = admin().get("{table}/decays")
    without_electrons = all_pairs.replace(`["e+","e-"],`, "")
    expect is_refused(post_mirror(table, "D0", without_electrons), 422, "unpaired_particle")
    expect is_refused(post_mirror(table, "D0"), 409, "over_certainty")
    expect admin().get("{table}/decays").body == before.body

    expect admin().patch(too_likely, `{"probability":0.781}`).status() == 204
    expect post_mirror(table, "D0").body == `{"added":2,"changed":1,"onto":"anti-D0"}`
  })
}

test "mirrors may take the probability that another gives up in the same request" {
  with_server(() => {
    table = add_table("unmirrored", unmirrored)
    _ = add_decay(table, "anti-D0", "K+ pi-", "0.01")
    _ = add_decay(table, "anti-D0", "pi0 pi- K+", "0.99")
    expect post_mirror(table, "D0").body == `{"added":1,"changed":2,"onto":"anti-D0"}`
    expect decay_lines(table, "anti-D0")
      == ["6: K+ pi- 0.04", "7: pi0 pi- K+ 0.144", "8: K+ e- anti-nu 0.035"]
  })
}

// Imports 100 more particles into the scene's only table, and then the decays that `insert` adds.
// The ids of both count from 100. The decays go through each pair of one of 50 products and one of
// 40 others, so no 2,000 in a row have a repeat. Returns the path of the first.
fn import_decays(table: Str, insert: Sql) -> Text {
  import_rows([
    "insert into particle select n, 1, 'x' || n, 0, false from generate_series(100, 199) n",
    insert,
    "insert into product select 1, id, 1, 100 + id % 50 from decay where id >= 100",
    "insert into product select 1, id, 2, 150 + id / 50 % 40 from decay where id >= 100",
    "analyze particle, decay, product",
  ])

  "{table}/decays/100"
}

test "mirrors fill a table's last three places, and none is saved if only two are left" {
  set_time_limit(120s)
  with_server(() => {
    table = add_table("unmirrored", unmirrored)

    // The table has five decays, and ten more particles get 19,993.
    one_of_them = import_decays(table, """
      insert into decay select 100 + n, 1, 100 + n / 2000, 0.0001 from generate_series(0, 19992) n
      """)

    expect is_refused(post_mirror(table, "D0"), 409, "quota")
    expect admin().get(decays_path(table, "anti-D0")).int_at("items.size") == 0
    expect admin().delete(one_of_them).status() == 204
    expect post_mirror(table, "D0").body == `{"added":3,"changed":0,"onto":"anti-D0"}`

    // A full table still has room for a revision.
    expect admin().patch(decay_path(table, "D0", "K- pi+"), `{"probability":0.0395}`).status()
      == 204
    expect post_mirror(table, "D0").body == `{"added":0,"changed":1,"onto":"anti-D0"}`
  })
}

test "mirrors count toward their parent's 2,000 decays" {
  with_server(() => {
    table = add_table("unmirrored", unmirrored)
    one_of_them = import_decays(table, """
      insert into decay select 100 + n, table_id, particle.id, 0.0001
      from generate_series(0, 1997) n, particle where name = 'anti-D0'
      """)

    expect is_refused(post_mirror(table, "D0"), 409, "quota")
    expect admin().delete(one_of_them).status() == 204
    expect post_mirror(table, "D0").body == `{"added":3,"changed":0,"onto":"anti-D0"}`
    expect post_mirror(table, "D0").body == `{"added":0,"changed":0,"onto":"anti-D0"}`
  })
}

test "a search sees all of a request's mirrors or none" {
  with_server(() => {
    table = add_table("unmirrored", unmirrored)
    _ = add_decay(table, "anti-D0", "K+ pi-", "0.01")
    search = Search { start: "anti-D0", final: "K+ pi-" }
    before = post_search(table, search).body
    replies = simulate(only: [], () => tasks.map_index(3, i => {
      if i == 0 { post_mirror(table, "D0").body } else { post_search(table, search).body }
    }))

    after = post_search(table, search).body
    expect replies[0] == `{"added":2,"changed":1,"onto":"anti-D0"}` and after != before
    expect replies[1..].all(seen => seen == before or seen == after)
  })
}

test "a mirror isn't added twice, whatever else adds it at the same time" {
  is_by_hand = each(false, true)
  with_server(() => {
    table = add_table("unmirrored", unmirrored)
    replies = simulate(only: [], () => tasks.map_index(2, i => {
      if i == 1 and is_by_hand { return post_decay(table, "anti-D0", "pi- K+", "0.5") }
      post_mirror(table, "D0")
    }))

    if not is_by_hand {
      expect replies.map(reply => reply.int_at("added")).sorted() == [0, 3]
    } else if replies[1].status() == 201 {
      expect replies[0].body == `{"added":2,"changed":1,"onto":"anti-D0"}`
    } else {
      expect replies[0].int_at("added") == 3 and is_refused(replies[1], 409, "duplicate_decay")
    }

    expect column(admin().get(decays_path(table, "anti-D0")), "items", "probability")
      == "0.040000000000000000 0.144000000000000000 0.035000000000000000"
  })
}

test "two particles that are mirrored onto each other at once end up alike" {
  with_server(() => {
    table = add_table("unmirrored", unmirrored)
    _ = add_decay(table, "anti-D0", "K+ pi-", "0.01")
    parents = ["D0", "anti-D0"]
    changed = simulate(only: [], () => {
      tasks.map_index(2, i => post_mirror(table, parents[i]).int_at("changed"))
    })

    expect changed.sorted() == [0, 1]
    expect column(admin().get(decays_path(table, "D0")), "items", "probability")
      == column(admin().get(decays_path(table, "anti-D0")), "items", "probability")
  })
}

test "a request saves all of its mirrors or none, whatever fails" {
  with_server(() => {
    table = add_table("unmirrored", unmirrored)
    _ = add_decay(table, "anti-D0", "K+ pi-", "0.01")
    reply = simulate(() => post_mirror(table, "D0"))
    rows = test_db.rows("""
      select probability::float8 from decay
      where parent_id = (select id from particle where name = 'anti-D0') order by id
      """)
    saved = rows.filter_map(columns => copy columns[0])
    expect saved == ["0.04", "0.144", "0.035"]
      or (saved == ["0.01"] and reply.end is not :status(200))
  })
}

test "a retry of a mirror gets the first counts, and doesn't undo a later revision" {
  with_server(() => {
    table = add_table("unmirrored", unmirrored)
    curator = add_member("cy", :curator).with_header("idempotency-key", "k")
    (path, body) = ("{table}/mirror", mirror_body("D0", all_pairs))
    _ = simulate(only: [:lost_reply], () => curator.post(path, body))
    expect curator.post(path, body).body == `{"added":3,"changed":0,"onto":"anti-D0"}`

    id = admin().get(decays_path(table, "anti-D0")).int_at("items.0.id")
    expect admin().patch("{table}/decays/{id}", `{"probability":0.05}`).status() == 204
    expect curator.post(path, body).body == `{"added":3,"changed":0,"onto":"anti-D0"}`
    expect decay_lines(table, "anti-D0")[0] == "{id}: K+ pi- 0.05"
  })
}
