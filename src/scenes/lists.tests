// The parameters of the lists.
import keys
import server/scenarios { anonymous }
import ../main { test_keys, with_server }
import ./helpers {
  Search, add_member, add_table, admin, column, decays_path, is_bad_field, no_such_table,
  particle_id, post_search, search_body,
}
import ./samples { measured, neutral_pions }

with scenarios, Keys, keys.KeyChecks = test_keys()

test "a mistyped or empty filter is refused, once the caller has been let in" {
  with_server(() => {
    table = add_table("measured", measured)
    for (target, field) in [
      ("{table}/decays?parent=D0", "parent"),
      ("{table}/decays?parent_id=", "parent_id"),
      ("{table}/decays?parent_id", "parent_id"),
      ("{table}/particles?parent_id=1", "parent_id"),
      ("{table}/detectors?name=x", "name"),
      ("/accounts?name=x", "name"),
      ("/tables?name=x", "name"),
    ] {
      expect is_bad_field(admin().get(target), field)
      expect anonymous().get(target).status() == 401
    }

    expect add_member("cy", :curator).get("/accounts?name=x").status() == 403
    expect column(admin().get(decays_path(table, "D0")), "items", "parent") == `"D0"`
    expect column(admin().get("{table}/decays?after=&limit=2"), "items", "parent") == `"D*+" "D0"`
  })
}

test "a list's bad parameter is refused before its table is looked for" {
  with_server(() => {
    for list in ["particles", "decays", "detectors"] {
      expect is_bad_field(admin().get("{no_such_table}/{list}?name=x"), "name")
      expect admin().get("{no_such_table}/{list}").status() == 404
    }
  })
}

test "a page has 1 to 500 items, and a search ignores a query string" {
  with_server(() => {
    table = add_table("neutral pions", neutral_pions)
    for (limit, status) in [(500, 200), (0, 400), (501, 400)] {
      expect admin().get("{table}/decays?limit={limit}").status() == status
    }

    search = Search { start: "D0", final: "K- pi+" }
    for target in [table[..], no_such_table] {
      expect admin().post("{target}/search?name=x", search_body(search)).body
        == post_search(target, search).body
    }
  })
}

// Each is a name as it's sent, and as it's meant.
const parameter_names: List<(Text, Text)> = [
  ("parent_id", "parent_id"),
  ("parent%5Fid", "parent_id"),
  ("Parent_id", "Parent_id"),
  ("parent_id+", "parent_id "),
  ("parent_id%5B%5D", "parent_id[]"),
  ("parent_id%3D3", "parent_id=3"),
  ("?parent_id", "?parent_id"),
  ("id", "id"),
  ("limits", "limits"),
  ("%CF%80", "π"),
]

test "a list either applies a parameter or refuses it, however it's written" {
  with_server(() => {
    table = add_table("measured", measured)
    list = each("/accounts", "/tables", "{table}/particles", "{table}/decays", "{table}/detectors")
    expect particle_id(table, "D0") == 3  // as the values below take it to be
    expect admin().get("{list}?&after=&&").body == admin().get(list).body
    for (sent, meant) in parameter_names {
      for value in [
        "",
        "=",
        "=3",
        "=%33",
        "=D0",
        "=null",
        "=+",
        "=3,4",
        "=3&{sent}=",
        "=&{sent}=3",
      ] {
        for query in [sent + value, "after=&{sent}{value}&limit=2"] {
          reply = admin().get("{list}?{query}")
          if list.ends_with("decays") and meant == "parent_id" and value is "=3" | "=%33" {
            expect column(reply, "items", "parent") == `"D0"`
          } else {
            expect is_bad_field(reply, meant)
          }
        }
      }
    }

    expect admin().get("{list}?=3").status() == 400
  })
}
