import keys
import server/scenarios
import ./scenes { hire, with_server }

with scenarios, Keys, keys.KeyChecks = scenes.test_keys()

test "the buyer and the cook keep the list of ingredients" {
  with_server(() => {
    (buyer, cook, cashier) = (hire("buyer"), hire("cook"), hire("cashier"))
    flank = `{"name":"Vacio","unit":"kg","is_cut":false}`
    expect cashier.post("/ingredients", flank).status() == 403
    expect buyer.post("/ingredients", flank).status() == 201
    expect cook.post("/ingredients", flank).status() == 409
    expect cook.put("/ingredients/1", `{"name":"Vacío","is_cut":true}`).status() == 200
    expect cook.put("/ingredients/9", `{"name":"Lomo","is_cut":true}`).status() == 404
    expect cashier.get("/ingredients").json_at("items")
      == `[{"id":1,"name":"Vacío","unit":"kg","is_cut":true}]`
  })
}

test "an ingredient has to say whether it's a cut" {
  with_server(() => {
    expect hire("buyer").post("/ingredients", `{"name":"Lomo","unit":"kg"}`).status() == 400
  })
}
