import keys
import server/scenarios
import ./scenes { hire, new_dish, new_section, with_server }

with scenarios, Keys, keys.KeyChecks = scenes.test_keys()

test "the cook begins, ends and deletes an absence" {
  with_server(() => {
    (cook, dish) = (hire("cook"), new_dish(new_section("Parrilla"), "Mollejas", 100))
    expect cook.post("/absences", `{"dish_id":1,"first_night":"2027-02-01","last_night":null}`).body
      == `{"id":1,"dish_id":1,"first_night":"2027-02-01","last_night":null,"shift":null}`

    ended = `{"dish_id":1,"first_night":"2027-02-01","last_night":"2027-02-01","shift":"dinner"}`
    expect cook.put("/absences/1", ended).status() == 200
    expect cook.get("/absences?dish_id={dish}").json_at("items.0")
      == ended.replace("\{", `{"id":1,`)
    expect cook.get("/absences?dish_id=9").int_at("items.size") == 0
    expect cook.delete("/absences/1").status() == 204
    expect cook.put("/absences/1", ended).status() == 404
  })
}

test "an absence has to say when it ends, and can't end before it begins" {
  with_server(() => {
    (cook, _) = (hire("cook"), new_dish(new_section("Parrilla"), "Mollejas", 100))
    for (body, field) in [
      (`{"dish_id":1,"first_night":"2027-02-02"}`, "last_night"),
      (`{"dish_id":1,"first_night":"2027-02-02","last_night":"2027-02-01"}`, "last_night"),
      (`{"dish_id":9,"first_night":"2027-02-02","last_night":null}`, "dish_id"),
    ] {
      expect cook.post("/absences", body).text_at("field") == field
    }
  })
}
