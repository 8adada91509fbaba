// Plans that follow recorded feedings. Today is 2027-01-09, and each plan covers ten days.
import json
import keys
import server/scenarios { Reply }
import ./scene { farmer, with_server }

with scenarios
with keys.Keys, keys.KeyChecks = scene.fake_keys()

// Stack 1 is 30 bales in the shed, and each has 994.15 lb today.
fn with_farm(steps: fn()) {
  with_server(() => {
    scenarios.move_clock(-24h * 51)
    _ = scene.add_place("Shed", "shed")
    _ = add_hay("Main", 30, tdn: 58)
    steps()
  })
}

fn add_hay(name: Str, bales: Int, tdn: Int) -> Int {
  cutting = scene.add_cutting(name, "2026-12-01")
  _ = farmer().put("/cuttings/{cutting}/weight", `{"bale_lb":1250}`)
  _ = scene.add_feed_test(cutting, "2026-12-01", tdn, 10)
  scene.add_stack(cutting, 1, 1, bales, "2026-12-01")
}

// It's herd 1, on maintenance in December and January.
fn add_herd(head: Int, lb_per_head: Int, january_tdn: Int = 50) {
  herd = scene.add_herd("Herd")
  _ = scene.set_need(herd, "2026-12", "maintenance", head, 50, lb_per_head)
  _ = scene.set_need(herd, "2027-01", "maintenance", head, january_tdn, lb_per_head)
}

// Returns the entry's id.
fn feed(stack: Int, bales: Int, day: Str, herd_id: Int = 1) -> Int {
  body = json.object().put("herd_id", herd_id).put("bales", bales).put("day", day).finish()
  farmer().post("/stacks/{stack}/feed", body).int_at("id")
}

fn plan() -> Reply { farmer().get("/plan?grass_on=2027-01-19&days_late=0") }

// Each has a day of January and a number of bales.
fn feedings() -> List<(Int, Int)> {
  planned = plan()
  List.filled_by(planned.int_at("feedings.size"), at => {
    day = planned.text_at("feedings.{at}.day").trim_prefix("2027-01-").to_int()
      else panic("it's in January")
    (day, planned.int_at("feedings.{at}.bales"))
  })
}

fn bales_on(day: Int) -> Int { feedings().filter(each => each.0 == day).sum(each => each.1) }
fn bales_in_all() -> Int { feedings().sum(each => each.1) }

fn to_sell_and_buy() -> (Int, Int) {
  (plan().int_at("bales_for_sale"), plan().int_at("bales_to_buy"))
}

test "once the spare hay is sold and today's is fed, there's none to feed today and none to buy" {
  with_farm(() => {
    add_herd(100, 25)
    expect (bales_on(9), bales_in_all(), to_sell_and_buy()) == (3, 26, (4, 0))

    _ = farmer().post("/stacks/1/sell", `{"bales":4}`)
    _ = feed(1, 3, "2027-01-09")
    expect (bales_on(9), bales_on(10), bales_in_all(), to_sell_and_buy()) == (0, 3, 23, (0, 0))
  })
}

test "part of today's hay counts until its entry is undone" {
  with_farm(() => {
    add_herd(100, 25)
    entry = feed(1, 1, "2027-01-09")
    expect (bales_on(9), bales_in_all(), to_sell_and_buy()) == (2, 25, (4, 0))

    _ = farmer().post("/entries/{entry}/undo", "")
    expect (bales_on(9), bales_in_all(), to_sell_and_buy()) == (3, 26, (4, 0))
  })
}

test "only one recorded bale is carried overnight" {
  with_farm(() => {
    add_herd(100, 25)
    _ = feed(1, 8, "2027-01-08")
    expect (bales_on(9), bales_in_all(), to_sell_and_buy()) == (2, 22, (0, 3))
  })
}

test "bulls finish their bale before they get another, even if its stack is now empty" {
  with_farm(() => {
    add_herd(2, 38)
    _ = feed(add_hay("Second", 1, tdn: 58), 1, "2027-01-05")
    expect feedings() == [(18, 1)]
  })
}

test "a bale that was too poor for the herd counts for nothing" {
  with_farm(() => {
    add_herd(2, 38)
    _ = feed(add_hay("Stalks", 1, tdn: 45), 1, "2027-01-09")
    expect feedings() == [(9, 1)]
  })
}

test "what's left of a recorded bale is lost when the herd comes to need better" {
  with_farm(() => {
    add_herd(2, 38, january_tdn: 55)
    _ = feed(add_hay("Grass", 1, tdn: 52), 1, "2026-12-31")
    expect feedings() == [(9, 1)]
  })
}

test "a feeding counts for 30 days, and no longer" {
  (day, left_to_feed, for_sale) = each(("2026-12-10", 0, 29), ("2026-12-09", 1, 28))
  with_farm(() => {
    add_herd(1, 10)
    _ = feed(1, 1, day)
    expect (bales_on(9), bales_in_all()) == (left_to_feed, left_to_feed)
    expect to_sell_and_buy() == (for_sale, 0)
  })
}
