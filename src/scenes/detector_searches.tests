// Searches that name a detector.
import keys
import tasks
import server/scenarios
import ../main { test_keys, with_server }
import ./helpers {
  Contents, Search, add_detector, add_table, admin, column, is_bad_field, is_refused, particle_path,
  post_search,
}
import ./samples { beauty, neutral_pions, semileptonic }

with scenarios, Keys, keys.KeyChecks = test_keys()

test "a detector overlooks neutrinos, loses a pi0, and says how much is seen" {
  with_server(() => {
    table = add_table("beauty", beauty)
    reply = post_search(table, semileptonic)
    routes = [
      `{"route":"B- -> [D0 -> K- pi+] mu- nu","invisible":["nu"],"probability":0.05,"expected":50,"seen":{"probability":0.018,"expected":18}}`,
      `{"route":"B- -> [D0 -> K- pi+] nu [tau- -> mu- nu nu]","invisible":["nu","nu","nu"],"probability":0.005,"expected":5,"seen":{"probability":0.0018,"expected":1.8}}`,
      `{"route":"B- -> [D0 -> K- pi+ pi0] mu- nu","undetected":"pi0","invisible":["nu"],"probability":0.15,"expected":150,"seen":{"probability":0.0216,"expected":21.6}}`,
      `{"route":"B- -> [D0 -> K- pi+ pi0] nu [tau- -> mu- nu nu]","undetected":"pi0","invisible":["nu","nu","nu"],"probability":0.015,"expected":15,"seen":{"probability":0.00216,"expected":2.16}}`,
    ]
    expect reply.json_at("matches") == "[{routes[0]},{routes[1]}]"
    expect reply.json_at("lookalikes") == "[{routes[2]},{routes[3]}]"
    for (path, json_text) in [
      (
        "totals.matches",
        `{"probability":0.055,"expected":55,"seen":{"probability":0.0198,"expected":19.8}}`,
      ),
      (
        "totals.lookalikes",
        `{"probability":0.165,"expected":165,"seen":{"probability":0.02376,"expected":23.76}}`,
      ),
      ("totals.other", `{"probability":0.18,"expected":180}`),
      ("totals.remainder", `{"probability":0.6,"expected":600}`),
      ("remainder.missing_from", `[{"particle":"B-","probability":0.6,"expected":600}]`),
    ] {
      expect reply.json_at(path) == json_text
    }

    // The cutoff is about what happens, and not about what's seen.
    stricter = post_search(table, Search { ..semileptonic, cutoff: "0.05" })
    expect stricter.json_at("matches") == "[{routes[0]}]"
    expect stricter.json_at("lookalikes") == "[{routes[2]}]"

    expect admin().patch(particle_path(table, "nu"), `{"name":"neutrino"}`).status() == 204
    expect post_search(table, semileptonic).body == reply.body.replace("nu", "neutrino")
  })
}

test "a search that names no detector isn't changed by one" {
  with_server(() => {
    reply = post_search(add_table("beauty", beauty), Search { start: "B-", final: "K- pi+ mu-" })
    expect reply.json_at("matches") == "[]"
    expect reply.json_at("lookalikes")
      == `[{"route":"B- -> [D0 -> K- pi+] mu- nu","undetected":"nu","probability":0.05,"expected":0.05}]`
    expect not reply.body.contains("seen") and not reply.body.contains("invisible")
  })
}

test "a lookalike that's never seen is still listed, after those that are" {
  with_server(() => {
    reply = post_search(add_table("beauty", beauty), Search { ..semileptonic, final: "K- pi+" })
    expect column(reply, "lookalikes", "undetected") == `"mu-" "mu-" "pi-" "pi-"`
    expect column(reply, "lookalikes", "probability") == "0.05 0.005 0.025 0.02"
    expect column(reply, "lookalikes", "seen.probability") == "0.018 0.0018 0 0"
    expect reply.json_at("lookalikes.2.invisible") == "[]" and reply.json_at("matches") == "[]"
    expect reply.json_at("totals.matches.seen") == `{"probability":0,"expected":0}`
  })
}

test "the starting particle decays even if it's listed, and either of two photons may be lost" {
  with_server(() => {
    table = add_table("beauty", beauty)
    photons = Search { start: "pi0", final: "gamma gamma", detector: "main" }
    both = post_search(table, photons)
    expect column(both, "matches", "probability") == "1"
    expect column(both, "matches", "seen.probability") == "0.49"
    one = post_search(table, Search { ..photons, final: "gamma" })
    expect column(one, "lookalikes", "probability") == "1"
    expect column(one, "lookalikes", "seen.probability") == "0.42"
    whole = post_search(table, Search { ..photons, final: "pi0" })
    expect column(whole, "matches", "seen.probability") == "0.6"

    _ = add_detector(table, "blind", `{"pi0":0}`)
    blind = post_search(table, Search { ..photons, detector: "blind" })
    expect column(blind, "matches", "seen.probability") == "1"
    refused = post_search(table, Search { ..photons, final: "pi0", detector: "blind" })
    expect is_refused(refused, 422, "invisible_particle")
  })
}

test "a search can't ask for an invisible particle, or name another table's detector" {
  with_server(() => {
    table = add_table("beauty", beauty)
    _ = add_detector(add_table("other"), "spare", `{}`)
    for (search, code, field) in [
      (Search { ..semileptonic, final: "K- pi+ mu- nu" }, "invisible_particle", "final[3]"),
      (Search { ..semileptonic, detector: "spare" }, "unknown_detector", "detector"),
    ] {
      expect is_refused(post_search(table, search), 422, code, field)
    }
  })
}

test "routes with any number of invisible ends are found, and endless ones need a cutoff" {
  with_server(() => {
    table = add_table("hidden", Contents {
      particles: [("x nu", "0", :stable), ("H Z A", "0", :unstable)],
      decays: [
        ("H", "x Z Z", "1"),
        ("Z", "nu nu", "0.3"),
        ("Z", "nu nu nu", "0.2"),
        ("A", "A nu", "0.5"),
        ("A", "x x", "0.5"),
      ],
      detectors: [("main", `{"nu":0}`)],
    })

    from_h = Search { start: "H", final: "x", detector: "main" }
    all = post_search(table, from_h)
    expect column(all, "matches", "probability") == "0.12 0.09 0.04"
    expect all.json_at("totals.remainder.probability") == "0.75"

    likeliest = post_search(table, Search { ..from_h, cutoff: "0.1" })
    expect column(likeliest, "matches", "route") == `"H -> [Z -> nu nu] [Z -> nu nu nu] x"`
    expect column(likeliest, "matches", "probability") == "0.12"
    expect likeliest.int_at("matches.0.invisible.size") == 5
    expect likeliest.json_at("totals.remainder.probability") == "0.88"
    expect likeliest.json_at("totals.other.probability") == "0"

    from_a = Search { start: "A", final: "x x", detector: "main" }
    endless = post_search(table, Search { ..from_a, cutoff: "0.1" })
    expect column(endless, "matches", "probability") == "0.5 0.25 0.125"
    expect endless.json_at("remainder.below_cutoff.probability") == "0.125"
    expect is_refused(post_search(table, from_a), 422, "too_wide")
  })
}

test "invisible ends are named in byte order, and an unstable one is left whole" {
  with_server(() => {
    table = add_table("beauty", beauty)
    _ = add_detector(table, "muons", `{"nu":0,"pi0":0,"pi+":0,"K-":0}`)
    reply = post_search(table, Search { ..semileptonic, final: "mu-", detector: "muons" })
    expect reply.json_at("matches.0.invisible") == `["K-","nu","pi+","pi0"]`
  })
}

test "a search sees its table and its detector as of one moment" {
  with_server(() => {
    table = add_table("beauty", beauty)
    nu = particle_path(table, "nu")
    totals = simulate(only: [], () => tasks.map_index(2, i => {
      if i == 0 { return post_search(table, semileptonic).json_at("totals") }

      expect admin().patch(nu, `{"name":"neutrino"}`).status() == 204
      post_search(table, semileptonic).json_at("totals")
    }))

    expect totals[0] == totals[1]
  })
}

test "losing two photons isn't counted, and a null detector is none" {
  with_server(() => {
    table = add_table("neutral pions", neutral_pions)
    plain = Search { start: "D0", final: "K- pi+" }
    reply = post_search(table, Search { ..plain, detector: "main" })
    expect column(reply, "matches", "probability") == "0.04"
    expect column(reply, "matches", "seen.probability") == "0.04"
    expect reply.json_at("lookalikes") == "[]"
    expect reply.json_at("totals.other.probability") == "0.244"
    expect reply.json_at("totals.remainder.probability") == "0.716"

    with_null = `{"start":"D0","final":["K-","pi+"],"cutoff":0,"detector":null}`
    expect admin().post("{table}/search", with_null).body == post_search(table, plain).body
  })
}

test "each of four photons has to be detected" {
  with_server(() => {
    table = add_table("neutral pions", neutral_pions)
    reply = post_search(table, Search { start: "D0", final: "gamma ".repeat(4), detector: "main" })
    expect column(reply, "matches", "route") == `"D0 -> [pi0 -> gamma gamma] [pi0 -> gamma gamma]"`
    expect column(reply, "matches", "probability") == "0.1"
    expect column(reply, "matches", "seen.probability") == "0.00625"
    expect reply.json_at("totals.other.probability") == "0.184"
  })
}

test "a search with several faults is told of them in a fixed order" {
  with_server(() => {
    table = add_table("neutral pions", neutral_pions)
    var search = Search { start: "X", final: "nu X", undecayed: "X", detector: "X" }
    expect is_refused(post_search(table, search), 422, "unknown_detector")
    search.detector = "main"
    expect is_refused(post_search(table, search), 422, "unknown_particle", "start")
    search.start = "D0"
    expect is_refused(post_search(table, search), 422, "unknown_particle", "final[1]")
    search.final = "nu"
    expect is_refused(post_search(table, search), 422, "unknown_particle", "undecayed[0]")
    search.undecayed = ""
    expect is_refused(post_search(table, search), 422, "invisible_particle", "final[0]")
    search.detector = ""
    expect is_bad_field(post_search(table, search), "detector")
  })
}
