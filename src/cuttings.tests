import json
import keys
import server/scenarios { Reply, wait }
import ./scene { farmer, hire, with_server }

with scenarios
with keys.Keys, keys.KeyChecks = scene.fake_keys()

fn post_cutting(baled_on: Str) -> Reply {
  body = json.object().put("name", baled_on).put("baled_on", baled_on).put("bale_lb", 900).finish()
  farmer().post("/cuttings", body)
}

test "a hand corrects a cutting's weight" {
  with_server(() => {
    (hand, id) = (hire("ann", "hand"), scene.add_cutting("First", "2026-06-01"))
    expect hand.put("/cuttings/{id}/weight", `{"bale_lb":1150}`).status() == 200
    expect hand.put("/cuttings/{id}/weight", `{"bale_lb":0}`).status() == 400
    expect hand.put("/cuttings/9/weight", `{"bale_lb":1150}`).status() == 404
    expect hand.get("/cuttings").json_at("items")
      == `[{"id":1,"name":"First","baled_on":"2026-06-01","bale_lb":1150}]`
  })
}

test "hay can't be baled on a day that hasn't come to Iowa" {
  with_server(() => {
    expect post_cutting("0000-06-01").status() == 400
    wait(20h)  // It's 05:00 on March 2 in UTC, and 23:00 on March 1 on the farm.
    expect post_cutting("2027-03-02").status() == 400
    wait(1h)
    expect post_cutting("2027-03-02").status() == 201
  })
}
