import keys
import server/scenarios { Reply }
import ./scene { add_herd, add_place, farmer, set_need, with_server }

with scenarios
with keys.Keys, keys.KeyChecks = scene.fake_keys()

// The bales are fresh, with 800 lb of dry matter each.
fn add_hay(name: Str, place_id: Int, row: Int, bales: Int, tdn: Int) {
  cutting = scene.add_cutting(name, "2027-03-01")
  _ = scene.add_feed_test(cutting, "2027-03-01", tdn, 12)
  _ = scene.add_stack(cutting, place_id, row, bales, "2027-03-01")
}

// The cows eat 750 lb a day, and are near calving in April. Stack 1 is poor, and stack 2 is good.
fn set_up_farm() {
  add_hay("Grass", add_place("Fence", "open"), 1, 40, tdn: 52)
  add_hay("Alfalfa", add_place("Shed", "shed"), 1, 20, tdn: 61)
  cows = add_herd("Cows")
  _ = set_need(cows, "2027-03", "maintenance", 30, min_tdn: 50)
  _ = set_need(cows, "2027-04", "near_calving", 30, min_tdn: 58)
}

fn plan(days_late: Int) -> Reply {
  farmer().get("/plan?grass_on=2027-04-11&days_late={days_late}")
}

test "with grass on time there's hay to sell, after the calving hay is reserved" {
  with_server(() => {
    set_up_farm()

    // March takes 23,250 lb at about 788 a bale, and April 7,500 lb at about 795.
    on_time = plan(days_late: 0)
    expect on_time.text_at("last_day") == "2027-04-10" and on_time.int_at("bales_to_buy") == 0
    expect on_time.int_at("bales_reserved_for_calving") == 10
    expect on_time.int_at("stacks.0.for_other_herds") == 30
    expect on_time.int_at("bales_for_sale") == 20 and on_time.int_at("stacks.1.for_sale") == 10
    expect on_time.json_at("feedings.0")
      == `{"day":"2027-03-01","herd_id":1,"herd":"Cows","stack_id":1,"place":"Fence","row":1,"bales":1}`

    for id in [1, 2] { _ = farmer().post("/stacks/{id}/sell", `{"bales":10}`) }
    after_sale = plan(days_late: 0)
    expect after_sale.int_at("bales_for_sale") == 0 and after_sale.int_at("bales_to_buy") == 0
  })
}

test "with late grass nothing is for sale, and good hay has to be bought" {
  with_server(() => {
    set_up_farm()

    // April takes 22,500 lb, and the 20 good bales have about 15,900.
    late = plan(days_late: 20)
    expect late.int_at("bales_for_sale") == 0 and late.int_at("bales_to_buy") == 7
    expect late.text_at("to_buy.0.needed_by") == "2027-04-22"
    expect late.json_at("to_buy.0.at_least") == `{"tdn_percent":58.0,"protein_percent":7.0}`
    expect farmer()
        .get("/plan?grass_on=2027-05-01&days_late=0&bought_dry_matter_lb=500")
        .int_at("bales_to_buy")
      == 14
  })
}

test "nothing is for sale until every herd's needs are in" {
  with_server(() => {
    set_up_farm()
    heifers = add_herd("Heifers")
    _ = set_need(heifers, "2027-03", "growing", 0, min_tdn: 55)
    expect plan(0).int_at("bales_for_sale") == 0
    expect plan(0).json_at("missing_needs") == `[{"herd_id":2,"month":"2027-04"}]`

    _ = farmer().delete("/herds/{heifers}")
    expect plan(0).int_at("bales_for_sale") == 20
  })
}

test "hay behind a row that no herd can eat is left alone until that row is moved" {
  with_server(() => {
    set_up_farm()
    _ = farmer().post("/stacks/2/move", `{"place_id":2,"row":2,"bales":20}`)
    add_hay("Stalks", 2, row: 1, bales: 3, tdn: 45)
    blocked = plan(0)
    expect blocked.int_at("bales_to_buy") == 8 and blocked.int_at("bales_to_buy_if_unblocked") == 0
    expect blocked.json_at("stacks.2.stays_blocked") == "true"
      and blocked.int_at("stacks.2.unused") == 20

    _ = farmer().post("/stacks/4/move", `{"place_id":1,"row":2,"bales":3}`)
    expect plan(0).int_at("bales_to_buy") == 0 and plan(0).int_at("bales_for_sale") == 23
  })
}

test "a plan covers a day to a year, and allows three weeks for late grass unless told otherwise" {
  with_server(() => {
    expect farmer().get("/plan?grass_on=2027-02-20").text_at("last_day") == "2027-03-12"
    expect farmer().get("/plan?grass_on=2028-03-01&days_late=0").status() == 200
    for query in [
      "", "grass_on=2027-03-01&days_late=0", "grass_on=2028-03-01", "grass_on=9999-12-31",
    ] {
      expect farmer().get("/plan?{query}").status() == 400
    }
  })
}

// A bale was made with 38.925 lb of dry matter, and 200 days in the shed have left it 37.757 lb.
test "small square bales are counted for all that they have" {
  with_server(() => {
    _ = farmer().post("/cuttings", `{"name":"Squares","baled_on":"2026-08-13","bale_lb":45}`)
    _ = farmer().post(
      "/cuttings/1/tests",
      `{"sampled_on":"2026-08-13","dry_matter_percent":86.5,"tdn_percent":60,"protein_percent":12}`,
    )
    _ = scene.add_stack(1, add_place("Loft", "shed"), 1, 2_100, "2026-08-13")

    // The cows eat 77,500 lb in March, which is 2,058 bales.
    _ = set_need(add_herd("Cows"), "2027-03", "near_calving", 100, min_tdn: 58)
    march = farmer().get("/plan?grass_on=2027-04-01&days_late=0")
    expect (march.int_at("bales_to_buy"), march.int_at("bales_for_sale")) == (0, 42)
    expect farmer().get("/stacks").int_at("stacks.0.left.dry_matter_lb") == 79_290
  })
}
