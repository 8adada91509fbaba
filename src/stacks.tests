import keys
import server/scenarios
import ./scene { add_cutting, add_feed_test, add_place, add_stack, farmer, with_server }

with scenarios
with keys.Keys, keys.KeyChecks = scene.fake_keys()

test "a stack's estimate allows for its days in the field, and then under its cover" {
  with_server(() => {
    cutting = add_cutting("Third", "2026-11-11")
    _ = add_stack(cutting, add_place("Shed", "shed"), 1, 10, "2026-11-21")
    expect farmer().get("/stacks").json_at("stacks.0.left") == "null"

    // That's 10 days at 0.1% and 100 at 0.015%, which leaves 780 of each bale's 800 lb.
    _ = add_feed_test(cutting, "2026-12-01", 60, 10)
    now = farmer().get("/stacks")
    expect now.json_at("stacks.0.spoiled_percent") == "2.500"
    expect now.json_at("stacks.0.left") == `{"dry_matter_lb":7800,"tdn_lb":4680,"protein_lb":780}`
    expect farmer().get("/stacks?day=2027-04-10").json_at("stacks.0.spoiled_percent") == "3.100"
    expect farmer().get("/stacks?day=2027-02-28").status() == 400
  })
}

test "the latest sample counts, and of two on one day, the later entry" {
  with_server(() => {
    cutting = add_cutting("First", "2026-06-01")
    _ = add_stack(cutting, add_place("Shed", "shed"), 1, 10, "2026-06-01")
    for (day, tdn) in [("2026-12-01", 65), ("2026-12-01", 56), ("2026-07-01", 60)] {
      _ = add_feed_test(cutting, day, tdn, 10)
    }

    expect farmer().get("/stacks").json_at("stacks.0.quality.tdn_percent") == "56.0"
  })
}

test "a row is blocked by hay in any row in front of it, but not by another place's" {
  with_server(() => {
    cutting = add_cutting("First", "2026-06-01")
    (fence, lane) = (add_place("Fence", "open"), add_place("Lane", "open"))
    for (place, row) in [(fence, 1), (fence, 1), (fence, 3), (lane, 2)] {
      _ = add_stack(cutting, place, row, 10, "2026-06-01")
    }

    listed = farmer().get("/stacks")
    for at, expected in ["false", "false", "true", "false"] {
      expect listed.json_at("stacks.{at}.is_blocked") == expected
    }
  })
}
