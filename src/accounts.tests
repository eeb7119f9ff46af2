import keys
import server/scenarios
import ./scenes { hire, owner, with_server }

with scenarios, Keys, keys.KeyChecks = scenes.test_keys()

test "only an owner manages the accounts" {
  with_server(() => {
    cook = hire("cook")
    expect cook.post("/accounts", `{"name":"Me","role":"owner"}`).status() == 403
    expect cook.post("/accounts/1/token", "").status() == 403
    expect hire("owner").get("/accounts").json_at("items.1")
      == `{"id":2,"name":"A cook","role":"cook"}`
  })
}

test "a token stops working when it's replaced or withdrawn" {
  with_server(() => {
    (first, second) = (hire("owner"), hire("owner"))
    expect first.get("/accounts").status() == 200 and second.get("/accounts").status() == 200
    expect owner().post("/accounts/2/token", "").status() == 201
    expect owner().delete("/accounts/3/token").status() == 204
    expect first.get("/accounts").status() == 401 and second.get("/accounts").status() == 401
    expect owner().delete("/accounts/9/token").status() == 404
  })
}

test "the owner isn't told that OWNER_TOKEN was replaced or withdrawn" {
  with_server(() => {
    reply = owner().call(each("POST", "DELETE"), "/accounts/1/token", "")
    expect reply.status() == 409 and reply.text_at("code") == "token_is_a_setting"
    expect owner().get("/accounts").status() == 200
  })
}
