import keys
import server/scenarios
import ./scene { add_cutting, add_place, farmer, hire, with_server }

with scenarios
with keys.Keys, keys.KeyChecks = scene.fake_keys()

test "a hand stacks bales, on a day between their baling and today" {
  with_server(() => {
    (hand, adviser) = (hire("ann", "hand"), hire("bo", "adviser"))
    _ = (add_cutting("First", "2026-06-01"), add_place("Fence", "open"))
    body = `{"cutting_id":1,"place_id":1,"cover":"tarp","bales":30,"day":"2026-06-03"}`
    expect adviser.post("/stacks", body).status() == 403
    expect hand.post("/stacks", body.replace("2026-06", "2026-05")).status() == 409
    expect hand.post("/stacks", body.replace("2026-06", "2027-03")).status() == 400
    expect hand.post("/stacks", body.replace("30", "0")).status() == 400
    expect hand.post("/stacks", body.replace("30", "1.5")).status() == 400
    expect hand.post("/stacks", body).status() == 201

    expect adviser.get("/stacks").text_at("stacks.0.cover") == "tarp"
    expect adviser.get("/entries").json_at("items")
      == `[{"id":1,"kind":"stacked","day":"2026-06-03","bales":30,"to_stack":1,"recorded_by":2}]`
  })
}
