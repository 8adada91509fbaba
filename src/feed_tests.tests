import keys
import server/scenarios
import ./scene { add_cutting, add_feed_test, hire, with_server }

with scenarios
with keys.Keys, keys.KeyChecks = scene.fake_keys()

const report: Str =
  `{"sampled_on":"2026-10-01","dry_matter_percent":86.5,"tdn_percent":58.2,"protein_percent":11}`

test "the adviser enters a feed test, and a hand may only look" {
  with_server(() => {
    (hand, adviser) = (hire("ann", "hand"), hire("bo", "adviser"))
    path = "/cuttings/{add_cutting("First", "2026-06-01")}/tests"
    expect hand.post(path, report).status() == 403
    expect adviser.post(path, report).status() == 201
    expect hand.get(path).json_at("items.0.tdn_percent") == "58.2"
    expect adviser.post("/cuttings/9/tests", report).status() == 404
  })
}

test "a feed test that can't be right is refused" {
  with_server(() => {
    id = add_cutting("First", "2026-06-01")
    expect add_feed_test(id, "2026-05-31", 60, 12).status() == 409
    expect add_feed_test(id, "2027-03-02", 60, 12).status() == 400
    expect add_feed_test(id, "2026-10-01", 101, 12).status() == 400
    expect scene.farmer().post("/cuttings/{id}/tests", report.replace("86.5", "0.9")).status()
      == 400
  })
}
