import keys
import server/scenarios
import ./scene { hire, with_server }

with scenarios
with keys.Keys, keys.KeyChecks = scene.fake_keys()

test "a hand adds a place, and the adviser may only look" {
  with_server(() => {
    (hand, adviser) = (hire("ann", "hand"), hire("bo", "adviser"))
    shed = `{"name":"Shed","cover":"shed"}`
    expect adviser.post("/places", shed).status() == 403
    expect hand.post("/places", shed).status() == 201
    expect hand.post("/places", shed).status() == 409
    expect hand.post("/places", `{"name":"Cave","cover":"cave"}`).status() == 400
    expect hand.post("/places", `{"name":" ","cover":"open"}`).status() == 400
    expect adviser.get("/places").json_at("items") == `[{"id":1,"name":"Shed","cover":"shed"}]`
  })
}
