import json
import keys
import server/scenarios
import ./scenes {
  december, hire, new_ingredient, owner, reported, with_server, with_vacio_and_asado,
}
import ./till { platter_line, sell }

with scenarios, Keys, keys.KeyChecks = scenes.test_keys()

test "the buyer and the cook keep the list of ingredients" {
  with_server(() => {
    (buyer, cook, cashier) = (hire("buyer"), hire("cook"), hire("cashier"))
    flank = `{"name":"Vacio","unit":"kg","is_cut":false}`
    expect cashier.post("/ingredients", flank).status() == 403
    expect buyer.post("/ingredients", flank).status() == 201
    expect cook.post("/ingredients", flank).status() == 409
    expect cook.put("/ingredients/1", `{"name":"Vacío","is_cut":true}`).status() == 200
    expect cook.put("/ingredients/9", `{"name":"Lomo","is_cut":true}`).status() == 404
    expect cashier.get("/ingredients").json_at("items")
      == `[{"id":1,"name":"Vacío","unit":"kg","is_cut":true}]`
  })
}

test "an ingredient has to say whether it's a cut" {
  with_server(() => {
    expect hire("buyer").post("/ingredients", `{"name":"Lomo","unit":"kg"}`).status() == 400
  })
}

test "only an owner unmarks a cut, and a correction that's refused changes nothing" {
  with_server(() => {
    role = each("owner", "buyer", "cook", "cashier")
    (was_cut, is_cut, name) = (each(false, true), each(false, true), each("Lomo", "Ojo"))
    id = new_ingredient("Lomo", was_cut)
    is_allowed = match role {
      "owner" => true
      "cashier" => false
      else => is_cut >= was_cut
    }

    body = json.object().put("name", name).put("is_cut", is_cut).finish()
    expect hire(role).put("/ingredients/{id}", body).status() == if is_allowed { 200 } else { 403 }
    listed = owner().get("/ingredients")
    expect "{listed.text_at("items.0.name")} {listed.json_at("items.0.is_cut")}"
      == if is_allowed { "{name} {is_cut}" } else { "Lomo {was_cut}" }
  })
}

test "the buyer and the cook can't give a dish a class by unmarking its cut" {
  with_vacio_and_asado(() => {
    expect owner().put("/ingredients/1", `{"name":"Vacío","is_cut":true}`).status() == 200
    sell(december(5), [platter_line(1, 1, 40_000)])
    (buyer, cook, unmarked) = (hire("buyer"), hire("cook"), `{"name":"Flank","is_cut":false}`)
    for who in [buyer, cook] {
      expect who.put("/ingredients/1", unmarked).status() == 403
      expect who.get("/ingredients").text_at("items.0.name") == "Vacío"
      expect reported("unclassified") == "uncosted null"
    }

    expect buyer.put("/ingredients/1", `{"name":"Flank","is_cut":true}`).status() == 200
    expect owner().put("/ingredients/1", unmarked).status() == 200
    expect reported("class") == "plowhorse star"
  })
}
