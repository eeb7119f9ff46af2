import keys
import tasks
import server/scenarios { Reply, TestClient, fill_in_path, served_routes, wait }
import server/test_db
import ./older_builds { with_upgrade_from }
import ./scenes { hire, owner, with_server, with_token }

with scenarios, Keys, keys.KeyChecks = scenes.test_keys()

test "only an owner manages the accounts" {
  with_server(() => {
    cook = hire("cook")
    expect cook.post("/accounts", `{"name":"Me","role":"owner"}`).status() == 403
    expect cook.post("/accounts/1/token", "").status() == 403
    expect hire("owner").get("/accounts").json_at("items.1")
      == `{"id":2,"name":"A cook","role":"cook"}`
  })
}

test "a token stops working when it's replaced or withdrawn" {
  with_server(() => {
    (first, second) = (hire("owner"), hire("owner"))
    expect first.get("/accounts").status() == 200 and second.get("/accounts").status() == 200
    expect owner().post("/accounts/2/token", "").status() == 201
    expect owner().delete("/accounts/3/token").status() == 204
    expect first.get("/accounts").status() == 401 and second.get("/accounts").status() == 401
    expect owner().delete("/accounts/9/token").status() == 404
  })
}

test "the owner isn't told that OWNER_TOKEN was replaced or withdrawn" {
  with_server(() => {
    reply = owner().call(each("POST", "DELETE"), "/accounts/1/token", "")
    expect reply.status() == 409 and reply.text_at("code") == "token_is_a_setting"
    expect owner().get("/accounts").status() == 200
  })
}

// Two steps are enough to give an account a second token, and then try to take both away.
test "a reply that a token was replaced or withdrawn is true, whichever account it's for" {
  with_server(() => {
    manager = hire("owner")
    var holders = [(1, owner()), (3, hire("owner")), (4, hire("cook"))].map(
      ((account, client)) => (account, client, true)
    )
    id = each(1, 3, 4)
    for method in [each("POST", "DELETE"), each("POST", "DELETE")] {
      reply = manager.call(method, "/accounts/{id}/token", "")
      expect reply.status() < 300 or id == 1
      if reply.status() < 300 {
        holders =
          holders.map(((account, client, works)) => (account, client, works and account != id))
      }

      if reply.status() == 201 {
        holders.push((id, with_token("new", reply.text_at("token")), true))
      }

      for (account, client, works) in holders {
        expect (account, client.get("/dishes").status()) == (account, if works { 200 } else { 401 })
      }
    }
  })
}

test "a token that an older build stored for account 1 still works, and can be withdrawn" {
  stored: Sql = "update account set token_hash = sha256('from an older build')"
  with_upgrade_from(:stored_first_owners_token, stored, () => {
    holder = with_token("holder", "from an older build")
    expect holder.get("/accounts").json_at("items.1")
      == `{"id":2,"name":"Owner (second token)","role":"owner"}`
    expect owner().delete("/accounts/2/token").status() == 204
    expect holder.get("/accounts").status() == 401
  })
}

// Sends the request, and has the owner call `method` on account `id`'s token while its body
// arrives.
fn call_as_token_ends(client: TestClient, route: (Str, Str), id: Int, method: Str) -> Reply {
  (reply, ended) = tasks.all(
    () => client.with_slow_body(1s).call(route.0, route.1, `{"sent":"slowly"}`),
    () => {
      wait(500ms)
      owner().call(method, "/accounts/{id}/token", "")
    },
  )
  expect ended.status() is 201 | 204
  reply
}

test "a manager who's being dismissed can't get a new token" {
  with_server(() => {
    manager = hire("owner")
    expect call_as_token_ends(manager, ("POST", "/accounts/2/token"), 2, "DELETE").status() == 401
    expect test_db.rows("select id from account where token_hash is not null").is_empty()
  })
}

// A caller is checked before the body is parsed, so any route that lets them in gives something
// else.
test "no route serves a request whose token was replaced or withdrawn while it arrived" {
  with_server(() => {
    ending = each("POST", "DELETE")
    id = owner().post("/accounts", `{"name":"Manager","role":"owner"}`).int_at("id")
    for (method, pattern) in served_routes() {
      if pattern == "/healthz" { continue }
      manager = with_token("manager", owner().post("/accounts/{id}/token", "").text_at("token"))
      path = fill_in_path(pattern.replace(":since", "2027-01-01"), ["99"])[0]
      reply = call_as_token_ends(manager, (method, path), id, ending)
      expect (method, path, reply.status()) == (method, path, 401)
    }
  })
}
