// Searches that name no detector.
import keys
import server/scenarios { anonymous, kill, start }
import ../main { test_keys, with_server }
import ./helpers {
  Contents, Search, add_decay, add_member, add_table, admin, column, decay_path, import_rows,
  is_bad_field, is_refused, no_such_table, particle_id, post_search,
}
import ./samples { charm, charm_particles, golden_mode, measured, neutral_pions }

with scenarios, Keys, keys.KeyChecks = test_keys()

test "a search returns matches, lookalikes and the remainder, with expected counts" {
  with_server(() => {
    table = add_table("charm", charm)
    reply = post_search(table, golden_mode, add_member("ann", :analyst))
    expect reply.json_at("matches")
      == `[{"route":"D*+ -> [D0 -> K- pi+] pi+","probability":0.02708,"expected":27080}]`
    expect reply.json_at("lookalikes.0")
      == `{"route":"D*+ -> [D0 -> K- pi+ pi0] pi+","undetected":"pi0","probability":0.097488,"expected":97488}`
    expect reply.text_at("lookalikes.1.undetected") == "gamma"
    expect reply.json_at("remainder.missing_from")
      == `[{"particle":"D0","probability":0.5511457,"expected":551145.7},{"particle":"D*+","probability":0.323,"expected":323000}]`

    stricter = post_search(table, Search { ..golden_mode, cutoff: "1e-3" })
    expect stricter.int_at("lookalikes.size") == 1
    for (path, expected) in [
      ("remainder.below_cutoff", "270.8"),
      ("remainder.missing", "874145.7"),
      ("totals.matches", "27080"),
      ("totals.lookalikes", "97488"),
      ("totals.other", "1015.5"),
      ("totals.remainder", "874416.5"),
    ] {
      expect stricter.json_at("{path}.expected") == expected
    }
  })
}

test "an answer doesn't depend on the order of the table or the question, and outlasts a restart" {
  with_server(() => {
    first = add_table("first", charm)
    second = add_table("second", Contents { ..charm, decays: charm.decays.reversed() })
    before = post_search(first, golden_mode)
    kill()
    start([])
    after = post_search(second, Search { ..golden_mode, final: "pi+ K- pi+" })
    expect after.status() == 200 and after.body == before.body
  })
}

test "a search combines identical particles, and follows a curator's changes" {
  with_server(() => {
    table = add_table("charm", charm_particles)
    _ = add_decay(table, "D0", "pi0 pi0", "0.5")
    photons = add_decay(table, "pi0", "gamma gamma", "0.6")
    pions = add_decay(table, "pi0", "pi- pi+", "0.1")
    search = Search { start: "D0", final: "gamma pi+ gamma pi-", cutoff: "0.06" }

    // Each of the two orderings has 0.03, which is under the cutoff.
    reply = post_search(table, search)
    expect reply.json_at("matches")
      == `[{"route":"D0 -> [pi0 -> gamma gamma] [pi0 -> pi+ pi-]","probability":0.06,"expected":0.06}]`
    expect reply.json_at("totals.other.probability") == "0.185"
    expect reply.json_at("remainder.missing_from")
      == `[{"particle":"D0","probability":0.5,"expected":0.5},{"particle":"pi0","probability":0.255,"expected":0.255}]`

    expect admin().patch(photons, `{"probability":0.5}`).status() == 204
    revised = post_search(table, search)
    expect revised.int_at("matches.size") == 0
    expect revised.json_at("remainder.below_cutoff.probability") == "0.05"

    expect admin().delete(pions).status() == 204
    expect post_search(table, search).json_at("remainder.missing.probability") == "0.875"
  })
}

test "every copy of a final particle is left whole, so a route on which one decays is other" {
  with_server(() => {
    table = add_table("neutral pions", neutral_pions)
    reply = post_search(table, Search { start: "D0", final: "pi0 gamma gamma" })
    expect reply.json_at("matches") == "[]" and reply.json_at("lookalikes") == "[]"
    expect reply.json_at("totals.other.probability") == "0.284"
    expect reply.json_at("totals.remainder.probability") == "0.716"
  })
}

test "a table that was imported with a decay in it twice isn't searched until one is removed" {
  with_server(() => {
    table = add_table("charm", charm_particles)
    _ = add_decay(table, "D0", "K- pi+", "0.6")

    // The copy has its two products the other way round.
    import_rows([
      "insert into decay (table_id, parent_id, probability) select table_id, parent_id, 0.1 from decay",
      "insert into product select table_id, decay_id + 1, 3 - position, particle_id from product",
    ])

    search = Search { start: "D0", final: "K- pi+", cutoff: "0.5" }
    refused = post_search(table, search)
    expect is_refused(refused, 409, "duplicate_decay")
    expect refused.text_at("error").contains("parent_id={particle_id(table, "D0")}")

    expect admin().delete(decay_path(table, "D0", "pi+ K-")).status() == 204
    expect post_search(table, search).json_at("matches.0.probability") == "0.6"
  })
}

test "a search that makes no sense is refused" {
  with_server(() => {
    table = add_table("charm", charm_particles)
    for (search, field) in [
      (Search { ..golden_mode, start: "B0" }, "start"),
      (Search { ..golden_mode, final: "K+ pi+ pi+" }, "final[0]"),
      (Search { ..golden_mode, undecayed: "eta" }, "undecayed[0]"),
    ] {
      expect is_refused(post_search(table, search), 422, "unknown_particle", field)
    }

    for (search, field) in [
      (Search { ..golden_mode, final: "" }, "final"),
      (Search { ..golden_mode, final: "K- ".repeat(31) + "pi+ pi+" }, "final"),
      (Search { ..golden_mode, cutoff: "-1e-4" }, "cutoff"),
      (Search { ..golden_mode, cutoff: "1.1" }, "cutoff"),
      (Search { ..golden_mode, count: "0" }, "count"),
    ] {
      expect is_bad_field(post_search(table, search), field)
    }

    expect post_search(no_such_table, golden_mode).status() == 404
    expect post_search(table, golden_mode, anonymous()).status() == 401
  })
}

test "a count is any whole number from 1 to the largest, however it's written" {
  with_server(() => {
    table = add_table("measured", measured)
    search = Search { start: "D0", final: "K- pi+" }
    for (count, plain, expected) in [
      ("4.71e8", "471000000", "18604500"),
      ("1e6", "1000000", "39500"),
      ("1E+6", "1000000", "39500"),
      ("1000000.0", "1000000", "39500"),
      ("10e-1", "1", "0.0395"),
      ("9.223372036854775807e18", "9223372036854775807", "364323195455763644.3765"),
      ("1{"0".repeat(60_000)}e-60000", "1", "0.0395"),
    ] {
      reply = post_search(table, Search { ..search, count })
      expect reply.status() == 200 and column(reply, "matches", "expected") == expected
      expect reply.body == post_search(table, Search { ..search, count: plain }).body
    }

    for count in [
      "1.5",
      "1e-1",
      "1.0000000000000000001e18",
      "0e5",
      "-1e3",
      "9.223372036854775808e18",
      "1e999999999",
      `"5"`,
      "null",
      "1e18446744073709551616",
      "1e-18446744073709551616",
    ] {
      expect is_bad_field(post_search(table, Search { ..search, count }), "count")
    }
  })
}
