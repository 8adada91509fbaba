// Today is 2027-01-09. All the hay was baled and stacked on 2026-12-01, in bales of 1,250 lb.
import json
import keys
import random
import server/scenarios { Reply }
import ./scene { add_place, farmer, hire, with_server }

with scenarios
with keys.Keys, keys.KeyChecks = scene.fake_keys()

// The ids of the cuttings, and of the place that's empty.
const good = 1
const poor = 2
const untested = 3
const side_lot = 1

fn with_cuttings(steps: fn()) {
  with_server(() => {
    scenarios.move_clock(-24h * 51)
    _ = add_place("Side lot", "open")
    for name in ["Good", "Poor", "Untested"] {
      cutting = scene.add_cutting(name, "2026-12-01")
      _ = farmer().put("/cuttings/{cutting}/weight", `{"bale_lb":1250}`)
    }

    _ = scene.add_feed_test(good, "2026-12-01", 60, 12)
    _ = scene.add_feed_test(poor, "2026-12-01", 50, 7)
    steps()
  })
}

fn set_need(herd: Int, month: Str, stage: Str, head: Int, lb: Str, hay: Int) {
  (tdn, protein) = if hay == good { (58, 11) } else { (50, 7) }
  body = """
    \{"stage":"{stage}","head":{head},"daily_lb_per_head":{lb},
    "min_tdn_percent":{tdn},"min_protein_percent":{protein}}
    """
  expect farmer().put("/herds/{herd}/needs/{month}", body).status() == 204
}

fn with_heifers(steps: fn()) {
  with_cuttings(() => {
    set_need(scene.add_herd("Heifers"), "2027-01", "growing", 100, "25", good)
    steps()
  })
}

fn add_stack(place: Int, row: Int, bales: Int, cutting: Int) -> Int {
  scene.add_stack(cutting, place, row, bales, "2026-12-01")
}

// Each row is a number of bales and their cutting. Returns the place's id.
fn add_rows(name: Str, rows: [(Int, Int)], cover: Str = "open") -> Int {
  place = add_place(name, cover)
  for at, (bales, cutting) in rows { _ = add_stack(place, at + 1, bales, cutting) }
  place
}

const ten_days: Str = "grass_on=2027-01-19&days_late=0"

fn ask(more: Str = "", to: Int = side_lot, question: Str = ten_days) -> Reply {
  farmer().get("/moves?{question}&to_place_id={to}&{more}")
}

// Each move's stack id and bales.
fn moved(list: Reply) -> List<(Int, Int)> {
  lines = List.filled_by(list.int_at("moves.size"), at => {
    (list.int_at("moves.{at}.stack_id"), list.int_at("moves.{at}.bales"))
  })

  expect list.int_at("bales_to_move") == lines.sum(line => line.1)
  lines
}

// The bales to buy before and after, and those for sale.
fn figures(list: Reply) -> (Int, Int, Int) {
  (list.int_at("bales_to_buy_before"), list.int_at("bales_to_buy"), list.int_at("bales_for_sale"))
}

// Records the moves, and checks that the plan is then as promised.
fn follow(list: Reply, to: Int = side_lot, question: Str = ten_days) {
  expect farmer().get("/plan?{question}").int_at("bales_to_buy")
    == list.int_at("bales_to_buy_before")
  for (id, bales) in moved(list) {
    expect farmer().post("/stacks/{id}/move", "\{\"place_id\":{to},\"bales\":{bales}}").status()
      == 201
  }

  planned = farmer().get("/plan?{question}")
  for name in [
    "bales_to_buy", "to_buy", "bales_for_sale", "bales_reserved_for_calving", "missing_needs",
  ] {
    expect planned.json_at(name) == list.json_at(name)
  }
}

test "ten poor bales are moved off the good hay, and asking records nothing" {
  with_heifers(() => {
    _ = add_rows("North", [(10, poor), (30, good)])
    before = (farmer().get("/stacks").body, farmer().get("/entries").body)
    list = ask()
    expect list.body
      == `{"moves":[{"stack_id":1,"cutting":"Poor","place":"North","row":1,"bales":10}],`
        + `"bales_to_move":10,"bales_to_buy_before":25,"bales_to_buy":0,"to_buy":[],`
        + `"bales_for_sale":13,"bales_reserved_for_calving":0,"missing_needs":[]}`
    expect (farmer().get("/stacks").body, farmer().get("/entries").body) == before

    expect ask("max_bales=10").body == list.body
    for no_room in [ask("max_bales=9"), ask("max_bales=0")] {
      expect moved(no_room) == [] and figures(no_room) == (25, 25, 0)
    }

    follow(list)
    expect moved(ask()) == [] and figures(ask()) == (0, 0, 13)
  })
}

test "nothing is moved if that would cost as much as buying" {
  with_heifers(() => {
    _ = add_rows("North", [(250, poor), (30, good)])
    expect moved(ask()) == [] and figures(ask()) == (25, 25, 0)

    list = ask("moves_per_bale=11")
    expect moved(list) == [(1, 250)] and figures(list) == (25, 0, 253)
    follow(list)
  })
}

test "the place that takes less work is cleared, by row and then by stack id" {
  with_heifers(() => {
    _ = add_rows("North", [(40, poor), (30, good)])
    south = add_place("South", "open")
    for (row, bales, cutting) in [(2, 5, poor), (1, 3, untested), (1, 4, poor), (3, 30, good)] {
      _ = add_stack(south, row, bales, cutting)
    }

    list = ask()
    expect moved(list) == [(4, 3), (5, 4), (3, 5)] and figures(list) == (25, 0, 82)
    follow(list)
  })
}

test "a list digs only as deep as pays" {
  with_heifers(() => {
    _ = add_rows("North", [(5, poor), (20, good), (100, poor), (30, good)])
    (shallow, deep) = (ask(), ask("moves_per_bale=30"))
    expect moved(shallow) == [(1, 5)] and figures(shallow) == (25, 6, 0)
    expect moved(deep) == [(1, 5), (2, 20), (3, 100)] and figures(deep) == (25, 0, 128)
    follow(each(shallow, deep))
  })
}

test "the calving hay is only moved to where it won't weather away" {
  with_cuttings(() => {
    _ = add_rows("Shed", [(29, good), (40, poor)], cover: "shed")
    (cows, steers) = (scene.add_herd("Cows"), scene.add_herd("Steers"))
    set_need(cows, "2027-01", "near_calving", 0, "25.4", good)
    set_need(cows, "2027-02", "near_calving", 40, "25.4", good)
    set_need(steers, "2027-01", "growing", 50, "25", poor)
    set_need(steers, "2027-02", "growing", 0, "25", poor)

    question = "grass_on=2027-03-01&days_late=0"
    in_the_open = ask(question: question)
    expect moved(in_the_open) == [] and figures(in_the_open) == (29, 29, 0)
    expect in_the_open.int_at("to_buy.size") == 1
      and in_the_open.text_at("to_buy.0.herd") == "Steers"

    to = add_place("Empty shed", "shed")
    list = ask(to: to, question: question)
    expect moved(list) == [(1, 29)] and figures(list) == (29, 0, 11)
    expect list.int_at("bales_reserved_for_calving") == 29
    follow(list, to, question)
  })
}

test "a list allows for what's in the feeders" {
  with_heifers(() => {
    _ = add_rows("North", [(10, poor), (24, good)])
    _ = add_rows("South", [(3, good)])
    _ = farmer().post("/stacks/3/feed", `{"herd_id":1,"bales":3}`)
    list = ask()
    expect moved(list) == [(1, 10)] and figures(list) == (23, 0, 10)
    follow(list)
  })
}

test "a list takes a plan's defaults, and tells of the months that are missing" {
  with_heifers(() => {
    _ = add_rows("North", [(10, poor), (30, good)])
    question = "grass_on=2027-01-19&bought_dry_matter_lb=500"
    list = ask(question: question)
    expect moved(list) == [(1, 10)] and figures(list) == (115, 58, 0)
    expect list.json_at("missing_needs") == `[{"herd_id":1,"month":"2027-02"}]`
    follow(list, question: question)
  })
}

test "bales can go to a place that has hay in row 1, or that once had some behind it" {
  with_heifers(() => {
    _ = add_rows("North", [(10, poor), (30, good)])
    to = add_rows("South", [(2, good), (1, poor)])
    expect ask(to: to).status() == 409

    _ = farmer().post("/stacks/4/discard", `{"bales":1}`)
    expect moved(ask(to: to)) == [(1, 10)]
    follow(ask(to: to), to)
  })
}

test "a bad question is refused, and anyone who's signed in may ask a good one" {
  with_heifers(() => {
    north = add_rows("North", [(10, poor), (30, good)])
    expect ask(to: north).status() == 409 and ask(to: 99).status() == 404
    expect farmer().get("/moves?{ten_days}").status() == 400
    for bad in ["moves_per_bale=0", "moves_per_bale=1001", "max_bales=-1", "max_bales="] {
      expect ask(bad).status() == 400
    }

    for question in ["", "grass_on=2027-01-09&days_late=0", "grass_on=2028-01-09"] {
      expect ask(question: question).status() == 400
    }

    expect ask("moves_per_bale=1").status() == 200 and ask("moves_per_bale=1000").status() == 200
    path = "/moves?{ten_days}&to_place_id={side_lot}"
    expect scenarios.anonymous().get(path).status() == 401
    for role in ["hand", "adviser"] { expect moved(hire(role, role).get(path)) == [(1, 10)] }
  })
}

test "of twenty places, the one that has good hay is cleared" {
  with_heifers(() => {
    for n in 1..=20 {
      _ = add_rows("Place {n}", [(10, poor), (30, if n == 14 { good } else { poor })])
    }

    list = ask()
    expect moved(list) == [(27, 10)] and list.text_at("moves.0.place") == "Place 14"
    expect figures(list) == (25, 0, 773)
    follow(list)
  })
}

// ## Random records

// The stacks are entered in no order, and some have been fed from or have a cover of their own.
// Place 2 only has hay in row 1.
fn add_random_farm(edit rng: random.Rng) {
  covers = ["shed", "tarp", "open"]
  for n in 2..=5 { _ = add_place("Place {n}", covers[rng.below(3)]) }
  for n in 1..=3 {
    herd = scene.add_herd("Herd {n}")
    for month in ["2027-01", "2027-02"] {
      stage = ["maintenance", "growing", "nursing", "near_calving"][rng.below(4)]
      set_need(herd, month, stage, rng.below(60), "25", [good, poor][rng.below(2)])
    }
  }

  for id in 1..=6 + rng.below(12) {
    (place, cutting) = (2 + rng.below(4), [good, good, poor, poor, untested][rng.below(5)])
    body = json.object()
      .put("cutting_id", cutting)
      .put("place_id", place)
      .put("row", if place == 2 { 1 } else { 1 + rng.below(4) })
      .put("cover", covers[rng.below(3)])
      .put("bales", 1 + rng.below(20))
      .put("day", "2026-12-{10 + rng.below(20)}")
      .finish()
    expect farmer().post("/stacks", body).status() == 201
    if rng.below(4) == 0 {
      _ = farmer().post("/stacks/{id}/feed", `{"herd_id":1,"bales":1}`)
    }
  }
}

// Returns whether there was anything to move.
fn follow_on_random_farm(seed: u64) -> Bool {
  var rng = random.new(seed), has_moves = false
  with_cuttings(() => {
    add_random_farm(edit rng)
    (to, question) = (1 + rng.below(2), "grass_on=2027-02-10&days_late={rng.below(10)}")
    list = ask("moves_per_bale={[2, 10, 1_000][rng.below(3)]}", to, question)
    follow(list, to, question)
    has_moves = not moved(list).is_empty()
    expect has_moves == (list.int_at("bales_to_buy") < list.int_at("bales_to_buy_before"))
  })

  has_moves
}

test "the plan after a list is the one that was promised" (seed: u64) {
  set_time_limit(120s)
  _ = follow_on_random_farm(seed)
}

test "so it is on the first farms that have something to move" {
  set_time_limit(120s)
  expect follow_on_random_farm(each(1, 2, 3, 4, 7, 11, 13, 14))
}

// Returns whether the list moved any of the doubted hay.
fn follow_without_a_cutting(seed: u64) -> Bool {
  var rng = random.new(seed), moves_it = false
  with_cuttings(() => {
    add_random_farm(edit rng)
    (cutting, name) = [(good, "Good"), (poor, "Poor")][rng.below(2)]
    question = "grass_on=2027-02-10&days_late=0&without_cutting_id={cutting}"
    list = ask("moves_per_bale=1000", question: question)
    follow(list, question: question)
    moves_it = list.contains("\"cutting\":\"{name}\"")
  })

  moves_it
}

test "so it is without a cutting that's doubted" (seed: u64) {
  set_time_limit(120s)
  _ = follow_without_a_cutting(seed)
}

test "so it is on the first farms that have to move the doubted hay" {
  set_time_limit(120s)
  expect follow_without_a_cutting(each(1, 2, 3, 6, 9, 10))
}
