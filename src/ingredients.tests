import json
import keys
import server/scenarios
import ./scenes { hire, new_ingredient, owner, with_server }

with scenarios, Keys, keys.KeyChecks = scenes.test_keys()

test "the buyer and the cook keep the list of ingredients" {
  with_server(() => {
    (buyer, cook, cashier) = (hire("buyer"), hire("cook"), hire("cashier"))
    flank = `{"name":"Vacio","unit":"kg","is_cut":false}`
    expect cashier.post("/ingredients", flank).status() == 403
    expect buyer.post("/ingredients", flank).status() == 201
    expect cook.post("/ingredients", flank).status() == 409
    expect cook.put("/ingredients/1", `{"name":"Vacío","is_cut":true}`).status() == 200
    expect cook.put("/ingredients/9", `{"name":"Lomo","is_cut":true}`).status() == 404
    expect cashier.get("/ingredients").json_at("items")
      == `[{"id":1,"name":"Vacío","unit":"kg","is_cut":true}]`
  })
}

test "an ingredient has to say whether it's a cut" {
  with_server(() => {
    expect hire("buyer").post("/ingredients", `{"name":"Lomo","unit":"kg"}`).status() == 400
  })
}

test "only an owner unmarks a cut, and a correction that's refused changes nothing" {
  with_server(() => {
    role = each("owner", "buyer", "cook", "cashier")
    (was_cut, is_cut, name) = (each(false, true), each(false, true), each("Lomo", "Ojo"))
    id = new_ingredient("Lomo", was_cut)
    is_allowed = match role {
      "owner" => true
      "cashier" => false
      else => is_cut >= was_cut
    }

    body = json.object().put("name", name).put("is_cut", is_cut).finish()
    expect hire(role).put("/ingredients/{id}", body).status() == if is_allowed { 200 } else { 403 }
    listed = owner().get("/ingredients")
    expect "{listed.text_at("items.0.name")} {listed.json_at("items.0.is_cut")}"
      == if is_allowed { "{name} {is_cut}" } else { "Lomo {was_cut}" }
  })
}
