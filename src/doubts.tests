// Plans and lists of moves without a cutting that's doubted. Today is 2027-01-09. All the hay was
// baled and stacked on 2026-12-01, in bales of 1,250 lb.
import keys
import server/scenarios { Reply }
import ./scene { add_place, farmer, hire, with_server }

with scenarios
with keys.Keys, keys.KeyChecks = scene.fake_keys()

// The ids of the cuttings, and of the places.
const sudangrass = 1
const alfalfa = 2
const poor = 3
const untested = 4
const north = 1
const south = 2
const side_lot = 3

fn with_heifers(steps: fn()) {
  with_server(() => {
    scenarios.move_clock(-24h * 51)
    for name in ["North", "South", "Side lot"] { _ = add_place(name, "open") }
    for name in ["Sudangrass", "Alfalfa", "Poor", "Untested"] {
      cutting = scene.add_cutting(name, "2026-12-01")
      _ = farmer().put("/cuttings/{cutting}/weight", `{"bale_lb":1250}`)
    }

    for cutting in [sudangrass, alfalfa] { _ = scene.add_feed_test(cutting, "2026-12-01", 60, 12) }
    _ = scene.add_feed_test(poor, "2026-12-01", 50, 7)
    _ = scene.add_herd("Heifers")
    set_stage("growing")
    steps()
  })
}

fn set_stage(stage: Str) {
  body = """
    \{"stage":"{stage}","head":100,"daily_lb_per_head":25,
    "min_tdn_percent":58,"min_protein_percent":11}
    """
  expect farmer().put("/herds/1/needs/2027-01", body).status() == 204
}

fn add_stack(place: Int, bales: Int, cutting: Int, row: Int = 1) {
  _ = scene.add_stack(cutting, place, row, bales, "2026-12-01")
}

fn move(stack: Int, bales: Int, to: Int) {
  expect farmer().post("/stacks/{stack}/move", "\{\"place_id\":{to},\"bales\":{bales}}").status()
    == 201
}

const plan: Str = "/plan?grass_on=2027-01-19&days_late=0"
const moves: Str = "/moves?grass_on=2027-01-19&days_late=0&to_place_id=3"

fn plain(path: Str) -> Reply { farmer().get(path) }

fn without(path: Str, cutting: Int = sudangrass) -> Reply {
  farmer().get("{path}&without_cutting_id={cutting}")
}

fn buy_and_sell(reply: Reply) -> (Int, Int) {
  (reply.int_at("bales_to_buy"), reply.int_at("bales_for_sale"))
}

// One number from each line of a list.
fn column(reply: Reply, list: Str, name: Str) -> List<Int> {
  List.filled_by(reply.int_at("{list}.size"), at => reply.int_at("{list}.{at}.{name}"))
}

test "the doubted hay is listed, but neither fed nor sold, and asking records nothing" {
  with_heifers(() => {
    add_stack(north, 30, sudangrass)
    add_stack(south, 40, alfalfa)
    before = ["/stacks", "/entries", plan].map(path => plain(path).body)
    expect buy_and_sell(plain(plan)) == (0, 43)

    planned = without(plan)
    expect buy_and_sell(planned) == (0, 13)
    expect column(planned, "stacks", "for_other_herds") == [0, 27]
    expect column(planned, "feedings", "stack_id").all(id => id == 2)
    expect planned.json_at("stacks.0")
      == `{"id":1,"cutting":"Sudangrass","place":"North","row":1,"is_tested":true,`
        + `"stays_blocked":false,"bales":30,"for_calving":0,"for_other_herds":0,"for_sale":0,`
        + `"unused":30}`
    expect buy_and_sell(without(moves)) == (0, 13)
    expect ["/stacks", "/entries", plan].map(path => plain(path).body) == before
  })
}

test "hay is bought while the doubted hay stands there, even for cows near calving" {
  with_heifers(() => {
    add_stack(north, 30, sudangrass)
    add_stack(south, 10, alfalfa)
    expect buy_and_sell(plain(plan)) == (0, 13) and buy_and_sell(without(plan)) == (16, 0)
    expect without(plan).text_at("to_buy.0.needed_by") == "2027-01-12"

    set_stage("near_calving")
    planned = without(plan)
    expect buy_and_sell(planned) == (16, 0) and planned.int_at("bales_reserved_for_calving") == 10
    expect column(planned, "stacks", "for_calving") == [0, 10]
  })
}

test "every stack of the cutting is doubted, even one that was made by a move" {
  with_heifers(() => {
    add_stack(north, 30, sudangrass)
    add_stack(south, 40, alfalfa)
    add_stack(south, 20, sudangrass, row: 2)
    move(1, 5, to: add_place("Shed", "shed"))
    expect buy_and_sell(plain(plan)) == (0, 63)
    expect column(without(plan), "stacks", "for_sale") == [0, 13, 0, 0]
    expect column(without(plan), "stacks", "unused") == [25, 0, 20, 5]
  })
}

test "what was fed from it still counts in the feeders" {
  with_heifers(() => {
    add_stack(north, 30, sudangrass)
    add_stack(south, 30, alfalfa)
    _ = farmer().post("/stacks/1/feed", `{"herd_id":1,"bales":3}`)
    planned = without(plan)
    expect planned.text_at("feedings.0.day") == "2027-01-10" and buy_and_sell(planned) == (0, 6)
    expect column(planned, "stacks", "for_other_herds") == [0, 24]
    expect column(planned, "stacks", "unused") == [27, 0]
    expect buy_and_sell(without(moves)) == (0, 6)
  })
}

test "other hay is moved to make up for it" {
  with_heifers(() => {
    add_stack(north, 30, sudangrass)
    add_stack(south, 10, poor)
    add_stack(south, 30, alfalfa, row: 2)
    expect plain(moves).int_at("moves.size") == 0
    expect buy_and_sell(without(plan)) == (25, 0)
    expect without(plan).int_at("bales_to_buy_if_unblocked") == 0

    list = without(moves)
    expect column(list, "moves", "stack_id") == [2] and list.int_at("bales_to_move") == 10
    expect list.int_at("bales_to_buy_before") == 25 and buy_and_sell(list) == (0, 13)
    move(2, 10, to: side_lot)
    expect buy_and_sell(without(plan)) == (0, 13)
  })
}

test "a bad cutting is refused, and anyone who's signed in may name a good one" {
  with_heifers(() => {
    add_stack(north, 30, sudangrass)
    add_stack(south, 40, alfalfa)
    people = [hire("hand", "hand"), hire("adviser", "adviser")]
    for path in [plan, moves] {
      for unknown in [99, 0, -1, Int.max_value()] { expect without(path, unknown).status() == 404 }
      for bad in ["", "two", "1.5", "1,2", "1&without_cutting_id=2"] {
        expect plain("{path}&without_cutting_id={bad}").status() == 400
      }

      expect without(path, poor).body == plain(path).body
      doubting = "{path}&without_cutting_id={sudangrass}"
      expect scenarios.anonymous().get(doubting).status() == 401
      for person in people { expect buy_and_sell(person.get(doubting)) == (0, 13) }
    }
  })
}

test "a cutting with no bales left changes nothing" {
  with_heifers(() => {
    add_stack(north, 3, sudangrass)
    add_stack(north, 30, alfalfa, row: 2)
    _ = farmer().post("/stacks/1/feed", `{"herd_id":1,"bales":3}`)
    for path in [plan, moves] { expect without(path).body == plain(path).body }
  })
}

test "a doubted cutting that has no test is listed as untested" {
  with_heifers(() => {
    add_stack(north, 30, untested)
    expect without(plan, untested).json_at("stacks.0.is_tested") == "false"
  })
}

// ## Doubted hay that's in the way (rules 2 and 14)

test "no hand is sent behind the doubted hay until it has been moved" {
  with_heifers(() => {
    add_stack(north, 10, sudangrass)
    add_stack(north, 40, alfalfa, row: 2)
    planned = without(plan)
    expect planned.int_at("feedings.size") == 0 and buy_and_sell(planned) == (25, 0)
    expect planned.json_at("stacks.1.stays_blocked") == "true"
    expect planned.int_at("bales_to_buy_if_unblocked") == 0

    expect without("{moves}&max_bales=9").int_at("moves.size") == 0
    list = without(moves)
    expect column(list, "moves", "stack_id") == [1] and buy_and_sell(list) == (0, 13)
    move(1, 10, to: side_lot)
    expect buy_and_sell(without(plan)) == (0, 13)
    expect column(without(plan), "stacks", "unused") == [0, 10]
  })
}

test "the hay behind it isn't for sale, but the hay beside it is" {
  with_heifers(() => {
    add_stack(north, 10, sudangrass)
    add_stack(north, 40, alfalfa)
    add_stack(north, 20, alfalfa, row: 2)
    expect column(without(plan), "stacks", "for_sale") == [0, 13, 0]
  })
}

test "bales aren't set down in front of it" {
  with_heifers(() => {
    add_stack(side_lot, 10, sudangrass, row: 2)
    expect without(moves).status() == 409
  })
}
