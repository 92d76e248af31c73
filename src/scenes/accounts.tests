// Accounts and their tokens.
import keys
import tasks
import server/scenarios { anonymous, wait }
import ../access { Role }
import ../main { test_keys, with_server }
import ./helpers { account_path, add_member, admin, is_refused, with_token }

with scenarios, Keys, keys.KeyChecks = test_keys()

test "the admin adds accounts, and a stranger can't" {
  with_server(() => {
    body = `{"name":"ann","role":"curator"}`
    expect admin().post("/accounts", body).status() == 201
    expect admin().post("/accounts", `{"name":"bo","role":"king"}`).status() == 400
    expect anonymous().post("/accounts", body).status() == 401
    expect with_token("eve", "a guess").post("/accounts", body).status() == 401
  })
}

test "only admins manage accounts" {
  with_server(() => {
    member = add_member("ann", each(Role.analyst, Role.curator))
    own = account_path("ann")
    expect member.get("/accounts").status() == 403
    expect member.post("/accounts", `{"name":"bo","role":"admin"}`).status() == 403
    expect member.post("{own}/token", "").status() == 403
    expect member.delete(own).status() == 403
    expect admin().get("/accounts").text_at("items.1.name") == "ann"
  })
}

test "a token ends when it's replaced, or its account is removed" {
  with_server(() => {
    (ann, bo) = (add_member("ann", :admin), add_member("bo", :admin))
    (replaced, removed) = (account_path("ann"), account_path("bo"))
    expect ann.get("/accounts").status() == 200 and bo.get("/accounts").status() == 200
    expect admin().post("{replaced}/token", "").status() == 201
    expect admin().delete(removed).status() == 204
    expect ann.get("/accounts").status() == 401 and bo.get("/accounts").status() == 401
    expect admin().delete(removed).status() == 404
  })
}

test "a stolen token that's replaced can't get another by a request that it began earlier" {
  with_server(() => {
    thief = add_member("ann", :admin).with_slow_body(1s)
    new_token = "{account_path("ann")}/token"
    statuses = tasks.map_index(2, i => {
      if i == 0 { return thief.post(new_token, "{" ".repeat(20)}\{}").status() }

      wait(300ms)
      admin().post(new_token, "").status()
    })

    expect statuses == [401, 201]
  })
}

test "of two admins who remove each other at once, one is left" {
  with_server(() => {
    admins = [add_member("ann", :admin), add_member("bo", :admin)]
    others = [account_path("bo"), account_path("ann")]
    statuses = tasks.map_index(2, i => admins[i].delete(others[i]).status())
    expect statuses.has(204) and statuses.has(401)
    expect admin().get("/accounts").int_at("items.size") == 2
  })
}

test "the first admin can't be removed, or given a second token" {
  with_server(() => {
    expect is_refused(admin().delete("/accounts/1"), 409, "first_admin")
    expect is_refused(admin().post("/accounts/1/token", ""), 409, "first_admin")
  })
}
