// Plans that are made after the hands have recorded feedings.
import json
import keys
import random
import time { Date }
import server/scenarios { Reply }
import ./scene { farmer, with_server }

with scenarios
with keys.Keys, keys.KeyChecks = scene.fake_keys()

// ## Ten days from 2027-01-09, worked out by hand

// Stack 1 is 30 bales in the shed, and each has 994.15 lb today.
fn with_farm(steps: fn()) {
  with_server(() => {
    scenarios.move_clock(-24h * 51)
    _ = scene.add_place("Shed", "shed")
    _ = add_hay("Main", 30, tdn: 58)
    steps()
  })
}

fn add_hay(name: Str, bales: Int, tdn: Int) -> Int {
  cutting = scene.add_cutting(name, "2026-12-01")
  _ = farmer().put("/cuttings/{cutting}/weight", `{"bale_lb":1250}`)
  _ = scene.add_feed_test(cutting, "2026-12-01", tdn, 10)
  scene.add_stack(cutting, 1, 1, bales, "2026-12-01")
}

// It's herd 1, on maintenance in December and January.
fn add_herd(head: Int, lb_per_head: Int, january_tdn: Int = 50) {
  herd = scene.add_herd("Herd")
  _ = scene.set_need(herd, "2026-12", "maintenance", head, 50, lb_per_head)
  _ = scene.set_need(herd, "2027-01", "maintenance", head, january_tdn, lb_per_head)
}

// Returns the entry's id.
fn feed(stack: Int, bales: Int, day: Str, herd_id: Int = 1) -> Int {
  body = json.object().put("herd_id", herd_id).put("bales", bales).put("day", day).finish()
  farmer().post("/stacks/{stack}/feed", body).int_at("id")
}

fn plan() -> Reply { farmer().get("/plan?grass_on=2027-01-19&days_late=0") }

// Each has a day of January and a number of bales.
fn feedings() -> List<(Int, Int)> {
  planned = plan()
  List.filled_by(planned.int_at("feedings.size"), at => {
    day = planned.text_at("feedings.{at}.day").trim_prefix("2027-01-").to_int()
      else panic("it's in January")
    (day, planned.int_at("feedings.{at}.bales"))
  })
}

fn bales_on(day: Int) -> Int { feedings().filter(each => each.0 == day).sum(each => each.1) }
fn bales_in_all() -> Int { feedings().sum(each => each.1) }

fn to_sell_and_buy() -> (Int, Int) {
  (plan().int_at("bales_for_sale"), plan().int_at("bales_to_buy"))
}

test "once the spare hay is sold and today's is fed, there's none to feed today and none to buy" {
  with_farm(() => {
    add_herd(100, 25)
    expect (bales_on(9), bales_in_all(), to_sell_and_buy()) == (3, 26, (4, 0))

    _ = farmer().post("/stacks/1/sell", `{"bales":4}`)
    _ = feed(1, 3, "2027-01-09")
    expect (bales_on(9), bales_on(10), bales_in_all(), to_sell_and_buy()) == (0, 3, 23, (0, 0))
  })
}

test "part of today's hay counts until its entry is undone" {
  with_farm(() => {
    add_herd(100, 25)
    entry = feed(1, 1, "2027-01-09")
    expect (bales_on(9), bales_in_all(), to_sell_and_buy()) == (2, 25, (4, 0))

    _ = farmer().post("/entries/{entry}/undo", "")
    expect (bales_on(9), bales_in_all(), to_sell_and_buy()) == (3, 26, (4, 0))
  })
}

test "only one recorded bale is carried overnight" {
  with_farm(() => {
    add_herd(100, 25)
    _ = feed(1, 8, "2027-01-08")
    expect (bales_on(9), bales_in_all(), to_sell_and_buy()) == (2, 22, (0, 3))
  })
}

test "bulls finish their bale before they get another, even if its stack is now empty" {
  with_farm(() => {
    add_herd(2, 38)
    _ = feed(add_hay("Second", 1, tdn: 58), 1, "2027-01-05")
    expect feedings() == [(18, 1)]
  })
}

test "a bale that was too poor for the herd counts for nothing" {
  with_farm(() => {
    add_herd(2, 38)
    _ = feed(add_hay("Stalks", 1, tdn: 45), 1, "2027-01-09")
    expect feedings() == [(9, 1)]
  })
}

test "what's left of a recorded bale is lost when the herd comes to need better" {
  with_farm(() => {
    add_herd(2, 38, january_tdn: 55)
    _ = feed(add_hay("Grass", 1, tdn: 52), 1, "2026-12-31")
    expect feedings() == [(9, 1)]
  })
}

test "a feeding counts for 30 days, and no longer" {
  (day, left_to_feed, for_sale) = each(("2026-12-10", 0, 29), ("2026-12-09", 1, 28))
  with_farm(() => {
    add_herd(1, 10)
    _ = feed(1, 1, day)
    expect (bales_on(9), bales_in_all()) == (left_to_feed, left_to_feed)
    expect to_sell_and_buy() == (for_sale, 0)
  })
}

// ## Records that are drawn at random, and followed on paper

// The 30 days before it take in two other months.
const today = Date.of(2027, 3, 1) else panic("that's a date")

fn days_on(days: Int) -> Date {
  today.plus_days(days) else panic("it's within weeks of today")
}

// A stack that was made 60 days ago, and its cutting as that's known now. It's 80% dry matter.
data Hay { stack: Int, bale_lb: Int, daily_loss: Int, tdn: Int? }

// In thousandths of a pound, as are the other weights here. Day 0 is today.
fn Hay.bale_on(self, day: Int) -> Int {
  @bale_lb * 800 * (100_000 - @daily_loss * (day + 60)) / 100_000
}

data Meal { day: Int, bales: Int, hay: Hay }
data Month { daily: Int, min_tdn: Int }

// `months` has those in which it needs hay, and `meals` is in the order of entry.
data Herd { id: Int, months: Map<Int, Month>, meals: List<Meal> }

fn random_hay(edit rng: random.Rng, name: Str) -> Hay {
  (cover, daily_loss) = [("shed", 15), ("tarp", 40), ("open", 100)][rng.below(3)]
  (baled_on, bale_lb) = ("{days_on(-60)}", [45, 700, 1_500][rng.below(3)])
  cutting = scene.add_cutting(name, baled_on)
  stack = scene.add_stack(cutting, scene.add_place(name, cover), 1, 1_000, baled_on)
  _ = farmer().put("/cuttings/{cutting}/weight", json.object().put("bale_lb", bale_lb).finish())
  if rng.below(6) == 0 { return Hay { stack, bale_lb, daily_loss, tdn: none } }

  // The later sample counts, even for bales that were fed before it.
  tdn = 50 + 4 * rng.below(3)
  _ = scene.add_feed_test(cutting, "{today}", tdn, 10)
  _ = scene.add_feed_test(cutting, baled_on, 45, 10)
  Hay { stack, bale_lb, daily_loss, tdn }
}

fn random_herd(edit rng: random.Rng, name: Str, in_store: [Hay]) -> Herd {
  var herd = Herd { id: scene.add_herd(name), months: Map(), meals: [] }
  size = [1, 1, 4, 60][rng.below(4)]
  for month in 1..=3 {
    if rng.below(8) == 0 { continue }
    (head, lb, min_tdn) = (size * min(rng.below(8), 1), 5 + rng.below(30), 50 + 4 * rng.below(2))
    _ = scene.set_need(herd.id, "2027-0{month}", "maintenance", head, min_tdn, lb)
    if head > 0 {
      herd.months[month] = Month { daily: head * lb * 1_000, min_tdn }
    }
  }

  for _ in 0..rng.below(6) {
    day = [0, -rng.below(3), -rng.below(35), -29 - rng.below(3)][rng.below(4)]
    meal = Meal { day, bales: 1 + rng.below(3), hay: in_store[rng.below(in_store.size)] }
    entry = feed(meal.hay.stack, meal.bales, "{days_on(day)}", herd.id)
    if rng.below(6) == 0 {
      _ = farmer().post("/entries/{entry}/undo", "")
    } else {
      herd.meals.push(meal)
    }
  }

  herd
}

// What the herd would go without on each of the next 20 days, if it were given no more.
fn Herd.lacking(self) -> List<Int> {
  var lacking = List.filled(20, 0), in_feeder = 0, last: Meal? = none
  for day in -30..20 {
    month = @months.get(days_on(day).month) else {
      in_feeder = 0
      continue
    }

    if (last?.hay.tdn else 0) < month.min_tdn { in_feeder = 0 }
    for meal in @meals.filter(each => each.day == day and (each.hay.tdn else 0) >= month.min_tdn) {
      in_feeder += meal.bales * meal.hay.bale_on(day)
      last = meal
    }

    if day >= 0 { lacking[day] = max(month.daily - in_feeder, 0) }
    in_feeder =
      (in_feeder - month.daily).clamp(0, last.map(meal => meal.hay.bale_on(meal.day)) else 0)
  }

  lacking
}

// A herd's lines in one of a plan's lists, each as a date and a number of bales.
fn lines_for(planned: Reply, list: Str, date: Str, herd: Herd) -> List<(Text, Int)> {
  json.parse(planned.body)
    .at(list)
    .items()
    .list()
    .filter(line => line.at("herd_id").int() == herd.id)
    .map(line => (Text(line.at(date).text()), line.at("bales").int()))
}

test "a plan starts from just what the records leave in each feeder" (seed: u64) {
  set_time_limit(120s)
  with_server(() => {
    var rng = random.new(seed)
    in_store = List.filled_by(4, n => random_hay(edit rng, "Hay {n}"))
    herds = List.filled_by(10, n => random_herd(edit rng, "Herd {n}", in_store))
    for hay in in_store {
      left = 1_000
        - herds.sum(herd => herd.meals.filter(meal => meal.hay == hay).sum(meal => meal.bales))
      _ = farmer().post("/stacks/{hay.stack}/discard", json.object().put("bales", left).finish())
    }

    // With no hay, what's to buy shows each feeder to within 10 lb.
    question = "/plan?grass_on={days_on(20)}&days_late=0&bought_dry_matter_lb=10"
    bare = farmer().get(question)
    expect not bare.contains(`"month":"2027-01"`) and not bare.contains(`"month":"2027-02"`)

    // With plenty, no bale goes out until the feeder can't last the day.
    cutting = scene.add_cutting("Plenty", "{today}")
    _ = scene.add_feed_test(cutting, "{today}", 60, 10)
    _ = scene.add_stack(cutting, 1, 1, 1_000, "{today}")
    stocked = farmer().get(question)

    for herd in herds {
      lacking = herd.lacking()
      (to_buy, fed) =
        (lines_for(bare, "to_buy", "needed_by", herd), lines_for(stocked, "feedings", "day", herd))
      day = lacking.find_where(pounds => pounds > 0) else {
        expect to_buy.is_empty() and fed.is_empty()
        continue
      }

      expect to_buy == [("{days_on(day)}", lacking.sum().ceil_div(10_000))]
      expect fed[0].0 == "{days_on(day)}"
      if day == 0 { expect fed[0].1 == lacking[0].ceil_div(800_000) }
    }
  })
}
