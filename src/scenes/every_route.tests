// What holds for every route: the length of names, tokens that end, and roles.
import json
import keys
import tasks
import server/access_test { Customer }
import server/scenarios { start, wait }
import server/test_db
import ../main { test_keys, with_server }
import ./helpers {
  Search, account_path, add_decay, add_detector, add_member, add_table, admin, mirror_body,
  particle_path, post_detector, post_particle, post_search, search_body, with_token,
}
import ./samples { charm_particles, golden_mode, neutral_pions }

with scenarios, Keys, keys.KeyChecks = test_keys()

test "a name has up to 100 characters, or 40 bytes if it's a particle's" {
  with_server(() => {
    table = add_table("neutral pions", neutral_pions)
    for (length, added, searched) in [(100, 201, 200), (101, 400, 400)] {
      name = "π".repeat(length)
      account = json.object().put("name", name).put("role", "analyst").finish()
      expect admin().post("/accounts", account).status() == added
      expect admin().post("/tables", json.object().put("name", name).finish()).status() == added
      expect post_detector(table, name, `{}`).status() == added
      search = Search { start: "D0", final: "K- pi+", detector: name }
      expect post_search(table, search).status() == searched
    }

    expect post_particle(table, "π".repeat(20), "0").status() == 201
    expect post_particle(table, "π".repeat(21), "0").status() == 400
  })
}

// Returns each request that has a body or changes something, once it has added what they need.
fn set_up_requests() -> List<(Text, Text, Text)> {
  table = add_table("charm", charm_particles)
  unused = particle_path(table, "D*+")
  decay = add_decay(table, "D0", "K- pi+", "0.04")
  detector = add_detector(table, "main", `{}`)
  _ = add_member("cy", :curator)
  account = account_path("cy")
  [
    ("POST", "/accounts", `{"name":"bo","role":"admin"}`),
    ("POST", "{account}/token", `{}`),
    ("DELETE", account, `{}`),
    ("POST", "/tables", `{"name":"beauty"}`),
    ("POST", "{table}/particles", `{"name":"K+","charge":1,"stable":true}`),
    ("PATCH", unused, `{"name":"D*"}`),
    ("DELETE", unused, `{}`),
    ("POST", "{table}/decays", `{"parent":"D0","products":["pi+","pi-"],"probability":0.1}`),
    ("PATCH", decay, `{"probability":0.5}`),
    ("POST", "{table}/mirror", mirror_body("D0", `[["D0","pi0"],["K-","K+"],["pi+","pi-"]]`)),
    ("POST", "{table}/detectors", `{"name":"spare","efficiencies":{"K-":0.8}}`),
    ("PATCH", detector, `{"efficiencies":{"K-":0.5}}`),
    ("DELETE", detector, `{}`),
    ("POST", "{table}/search", search_body(Search { start: "D0", final: "K- pi+" })),
    ("DELETE", decay, `{}`),
    ("DELETE", table, `{}`),
  ]
}

test "a request that's under way is refused if its token ends, and otherwise goes through" {
  ending = each("none", "replaced", "removed")
  with_server(() => {
    for index, (method, path, body) in set_up_requests() {
      id = admin().post("/accounts", `{"name":"ann","role":"admin"}`).int_at("id")
      ann = with_token("ann {index}", admin().post("/accounts/{id}/token", "").text_at("token"))
      statuses = tasks.map_index(2, i => {
        if i == 0 {
          return ann.with_slow_body(1s).call(method, path, body.pad_start(20)).status()
        }

        wait(300ms)
        match ending {
          "replaced" => admin().post("/accounts/{id}/token", "").status()
          "removed" => admin().delete("/accounts/{id}").status()
          else => 200
        }
      })

      expect statuses[1] < 300
        and if ending == "none" { statuses[0] < 300 } else { statuses[0] == 401 }
    }
  })
}

fn set_up_team(name: Str) -> Customer {
  (curator, analyst) = (add_member("{name}-cy", :curator), add_member("{name}-ann", :analyst))
  table = add_table(name, charm_particles)
  _ = curator.post("{table}/particles", `{"name":"eta","charge":0,"stable":false}`)
  _ = curator.post("{table}/decays", `{"parent":"D0","products":["K-","pi+"],"probability":0.04}`)
  _ = add_decay(table, "pi0", "gamma gamma", "0.988")
  _ = curator.post(
    "{table}/mirror",
    mirror_body("D0", `[["D0","eta"],["pi0","gamma"],["K-","pi+"]]`),
  )
  _ = analyst.get("{table}/decays?after={analyst.get("{table}/decays?limit=1").text_at("next")}")
  _ = curator.post("{table}/detectors", `{"name":"main","efficiencies":{"K-":0.8,"pi0":0}}`)
  _ = curator.patch(add_detector(table, "spare", `{}`), `{"efficiencies":{"gamma":0,"pi+":0.9}}`)
  _ = analyst.get(
    "{table}/detectors?after={analyst.get("{table}/detectors?limit=1").text_at("next")}"
  )
  _ = post_search(table, golden_mode, analyst)
  _ = post_search(table, Search { ..golden_mode, detector: "main" }, analyst)
  Customer {
    people: [curator, analyst],
    staff: [admin()],
    staff_only: ["/accounts/*"],
    never_changes: [
      ([analyst], "select * from decay_table"),
      ([analyst], "select * from particle"),
      ([analyst], "select * from decay"),
      ([analyst], "select * from product"),
      ([analyst], "select * from detector"),
      ([analyst], "select * from efficiency"),
      ([curator, analyst], "select id, name, role, token_hash::text from account"),
    ],
  }
}

// This finds each route by itself, including any that's added later. Members share all the tables.
test "no route lets a stranger in, or a member go beyond their role" {
  set_time_limit(5m)
  access_test.run(
    scene => with_server(scene),
    set_up_team,
    [:shared("/tables/*")],
    read_rows: test_db.rows,
  )
}
