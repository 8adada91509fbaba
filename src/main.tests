import keys
import server/access_test { Customer }
import server/scenarios { kill, start }
import ./scene { farmer, hire, with_server }

with scenarios
with keys.Keys, keys.KeyChecks = scene.fake_keys()

// Sends each route that's hard to guess at one request that works.
fn set_up_people(name: Str) -> Customer {
  (hand, adviser) = (hire("{name} hand", "hand"), hire("{name} adviser", "adviser"))
  (place, cutting) = (scene.add_place(name, "shed"), scene.add_cutting(name, "2026-06-01"))
  (herd, stack) = (scene.add_herd(name), scene.add_stack(cutting, place, 1, 500, "2026-06-01"))
  _ = scene.add_feed_test(cutting, "2026-07-01", 60, 12)
  _ = scene.set_need(herd, "2027-03", "near_calving", 30, min_tdn: 58)
  _ = hand.post("/stacks/{stack}/move", "\{\"place_id\":{place},\"bales\":1}")
  _ = hand.post("/stacks/{stack}/feed", "\{\"herd_id\":{herd},\"bales\":1}")
  _ = hand.get("/plan?grass_on=2027-03-02")
  _ = hand.get("/moves?grass_on=2027-03-02&to_place_id={place}")

  Customer {
    people: [hand, adviser],
    staff: [farmer()],
    staff_only: ["/accounts/*", "/stacks/:id/sell"],
    refused: [
      (hand, "POST PUT PATCH DELETE /herds/* /cuttings/:id/tests"),
      (adviser, "POST PUT PATCH DELETE /* except /herds/* /cuttings/:id/tests"),
    ],
  }
}

// This finds each route by itself, including any that are added later.
test "each route keeps to its roles, and lets no stranger in" {
  set_time_limit(5m)
  access_test.run(with_server, set_up_people, [:shared("/*")])
}

test "the records, and so the plan, outlast a crash" {
  with_server(() => {
    hand = set_up_people("ann").people[0]
    before = hand.get("/plan?grass_on=2027-03-02")
    kill()
    start([])
    expect before.int_at("bales_for_sale") > 0
    expect hand.get("/plan?grass_on=2027-03-02").body == before.body
  })
}
