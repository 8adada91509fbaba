import keys
import server/scenarios
import ./scene { farmer, hire, with_server }

with scenarios
with keys.Keys, keys.KeyChecks = scene.fake_keys()

test "a month's need replaces the one that was entered before" {
  with_server(() => {
    (hand, id) = (hire("ann", "hand"), scene.add_herd("Cows"))
    expect scene.set_need(id, "2027-04", "nursing", 40, 60).status() == 204
    expect scene.set_need(id, "2027-03", "maintenance", 40, 50).status() == 204
    expect scene.set_need(id, "2027-03", "near_calving", 38, 58).status() == 204

    needs = hand.get("/herds/{id}/needs")
    expect needs.int_at("items.size") == 2 and needs.text_at("items.0.month") == "2027-03"
    expect needs.text_at("items.0.ration.stage") == "near_calving"
    expect hand.put("/herds/{id}/needs/2027-05", needs.json_at("items.0.ration")).status() == 403
  })
}

test "a need that can't be right is refused" {
  with_server(() => {
    id = scene.add_herd("Cows")
    expect scene.set_need(id, "2027-13", "nursing", 40, 60).status() == 404
    expect scene.set_need(id, "2027-04", "nursing", -1, 60).status() == 400
    expect scene.set_need(id, "2027-04", "hungry", 40, 60).status() == 400
  })
}

test "a herd that has left has no needs, and frees its name and its place in the quota" {
  with_server(() => {
    for number in 1..=max_herds { _ = scene.add_herd("Herd {number}") }
    expect farmer().post("/herds", `{"name":"One more"}`).text_at("code") == "too_many_herds"

    expect farmer().delete("/herds/1").status() == 204
    expect scene.set_need(1, "2027-04", "nursing", 40, 60).status() == 404
    expect farmer().post("/herds", `{"name":"Herd 2"}`).text_at("code") == "name_taken"
    expect farmer().post("/herds", `{"name":"Herd 1"}`).status() == 201
  })
}
