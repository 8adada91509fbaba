// Whole plans for farms that were worked out by hand. Today is 2027-01-09, and a sound bale has
// 1,000 lb of dry matter.
import time { Date }
import server/row_ids { Id }
import ./hay { Bales, Spot, Stack }
import ./herds { DailyPounds, Head, Herd, MonthlyNeed, Ration }
import ./nutrition { Analysis, Quality, Stage }
import ./report { Plan }
import ./season { Season }
import ./stacks { Named }
import ./weathering { Cover, Exposure }

const today = Date.of(2027, 1, 9) else panic("that's a date")
const good = Quality { tdn_percent: 60, protein_percent: 15 }
const poor = Quality { tdn_percent: 52, protein_percent: 8 }
const high = Quality { tdn_percent: 58, protein_percent: 11 }
const low = Quality { tdn_percent: 50, protein_percent: 7 }

fn stack(
  place_id: Int,
  bales: Bales,
  quality: Quality?,
  row: Int = 1,
  cover: Cover = :shed,
) -> Stack {
  Stack {
    id: place_id * 10 + row,
    spot: Spot { place_id, row },
    bales,
    bale_lb: 1_250,
    exposure: Exposure { cover, since: today.day_number(), spoiled_before: 0 },
    analysis: quality.map(found => Analysis { dry_matter_percent: 80, quality: found }),
  }
}

fn ration(head: Head, stage: Stage, least: Quality, daily_lb_per_head: DailyPounds = 30) -> Ration {
  (min_tdn_percent, min_protein_percent) = (least.tdn_percent, least.protein_percent)
  Ration { stage, head, daily_lb_per_head, min_tdn_percent, min_protein_percent }
}

// Each herd has a ration for each month, and its id is its position in `rations`.
fn plan(in_store: [Stack], rations: [List<Ration>], last: Date) -> Plan {
  var entered = List<MonthlyNeed>()
  for herd_id, monthly in rations {
    for at, month in today.year_month().through(last.year_month()).list() {
      entered.push(MonthlyNeed { herd_id, month, ration: monthly[at] })
    }
  }

  ids = List.filled_by(rations.size, id => Int(id))
  named = in_store.map(each => Named { stack: each, cutting: "", place: "" })
  on_farm = ids.map(id => Herd { id: Id(id), name: "" })
  report.plan(named, Map(), on_farm, Season(today, last, ids, entered), 1_000)
}

fn plan_january(in_store: [Stack], rations: [Ration]) -> Plan {
  last = Date.of(2027, 1, 28) else panic("that's a date")
  plan(in_store, rations.map(each => List.filled(1, each)), last)
}

fn plan_cows_and_heifers(in_shed: Bales) -> Plan {
  calving = ration(100, :near_calving, high)
  cows: List<Ration> = [
    ration(100, :maintenance, low),
    calving,
    calving,
    ration(100, :nursing, high),
  ]
  heifers = List.filled(4, ration(30, :growing, high, 20))
  last = Date.of(2027, 4, 30) else panic("that's a date")
  plan([stack(1, 270, good, cover: :open), stack(2, in_shed, good)], [cows, heifers], last)
}

fn Plan.unused(self) -> List<Int> { @stacks.map(line => line.unused) }
fn Plan.bought(self) -> List<(Int, Int)> { @to_buy.map(each => (each.herd_id, each.bales)) }

fn Plan.fed_to(self, herd_id: Int) -> Int {
  @feedings.filter(each => each.herd_id == herd_id).sum(each => each.bales)
}

test "a farm that's a little short feeds all its hay before it buys" {
  planned = plan_cows_and_heifers(in_shed: 130)
  expect planned.unused() == [0, 0] and planned.bales_for_sale == 0
  expect planned.bales_to_buy <= 22

  // Only in January do the cows have a low need.
  expect planned.to_buy.all(each => each.herd_id == 1 or each.at_least == low)
}

test "with 30 more bales, that farm has hay to sell" {
  planned = plan_cows_and_heifers(in_shed: 160)
  expect planned.bales_to_buy == 0 and planned.bales_for_sale == 14
}

test "the herd on maintenance gets all that the nursing and growing herds leave" {
  rations = [ration(30, :nursing, high), ration(60, :maintenance, low), ration(30, :growing, high)]
  planned = plan_january([stack(1, 40, good), stack(2, 10, good)], rations)
  expect planned.unused() == [0, 0] and planned.bought() == [(1, 25)]
}

test "nursing cows don't go short beside hay that the cows near calving won't eat" {
  rations = [
    ration(30, :near_calving, low),
    ration(10, :nursing, low),
    ration(60, :maintenance, low),
  ]
  planned = plan_january([stack(1, 20, poor), stack(2, 10, poor)], rations)
  expect planned.bales_reserved_for_calving == 19
  expect planned.fed_to(1) == 7 and planned.fed_to(2) == 4
  expect planned.bought() == [(2, 33)]
}

test "hay that's untested or blocked stays unused" {
  in_store = [stack(1, 5, none), stack(1, 40, good, row: 2), stack(2, 10, good)]
  planned = plan_january(in_store, [ration(30, :near_calving, high)])
  expect planned.bales_to_buy == 9 and planned.bales_to_buy_if_unblocked == 0
  expect planned.unused() == [5, 40, 0]
}

test "hay that's too poor stays unused" {
  planned =
    plan_january([stack(1, 40, poor), stack(2, 10, good)], [ration(30, :near_calving, high)])
  expect planned.bales_to_buy == 9 and planned.bales_for_sale == 0
  expect planned.unused() == [40, 0]
}

test "the bales to buy if unblocked leave no hay idle either" {
  in_store = [stack(1, 1, none), stack(1, 40, good, row: 2), stack(2, 10, good)]
  rations = [ration(30, :nursing, high), ration(60, :maintenance, low), ration(30, :growing, high)]
  expect plan_january(in_store, rations).bales_to_buy_if_unblocked == 25
}

// The heifers can only eat the alfalfa, and the steers only the oat hay. The cows can eat either.
test "heifers near calving don't lose their hay to cows that could have had other hay" {
  alfalfa = Quality { tdn_percent: 58, protein_percent: 18 }
  oat_hay = Quality { tdn_percent: 63, protein_percent: 10 }
  cows = ration(30, :near_calving, Quality { tdn_percent: 55, protein_percent: 9 })
  heifers = ration(30, :near_calving, Quality { tdn_percent: 57, protein_percent: 11 })
  steers = ration(10, :growing, Quality { tdn_percent: 62, protein_percent: 9 })
  planned = plan_january([stack(1, 20, alfalfa), stack(2, 40, oat_hay)], [cows, heifers, steers])
  expect planned.bought() == [] and planned.unused() == [0, 0]
  expect planned.bales_for_sale >= 14
}

// Whatever alfalfa is taken back from the dry cows for the heifer, the calving cows eat first. So
// rationing that takes back only what she lacks has to run the year again for each small bale.
test "one hungry heifer doesn't keep a farm of small bales waiting for its plan" {
  alfalfa = Quality { tdn_percent: 58, protein_percent: 18 }
  oat_hay = Quality { tdn_percent: 63, protein_percent: 10 }
  either = Quality { tdn_percent: 55, protein_percent: 9 }
  cows = List.filled(3, ration(100, :maintenance, either))
    + List.filled(9, ration(100, :near_calving, either))
  heifer = List.filled(11, ration(0, :growing, high)) + [ration(1, :near_calving, high)]
  steers = List.filled(12, ration(1, :growing, Quality { tdn_percent: 62, protein_percent: 9 }))

  in_store = [Stack { ..stack(1, 100_000, alfalfa), bale_lb: 45 }, stack(2, 12_000, oat_hay)]
  last = Date.of(2027, 12, 1) else panic("that's a date")
  planned = plan(in_store, [heifer] + List.filled(12, cows) + List.filled(30, steers), last)
  expect planned.bales_to_buy == 0
}

// There's no hay. Two bulls need 1,380 lb in what's left of January, and as much by March 23.
fn purchases_for_bulls(february: Ration) -> List<(Int, Quality, Text)> {
  bulls = ration(2, :maintenance, low)
  last = Date.of(2027, 3, 23) else panic("that's a date")
  planned = plan([], [[bulls, february, bulls]], last)
  expect planned.bales_to_buy == planned.to_buy.sum(each => each.bales)
  planned.to_buy.map(each => (each.bales, each.at_least, "{each.needed_by}"))
}

test "bales to buy are rounded up for each spell, since an opened bale is lost in between" {
  expect purchases_for_bulls(ration(0, :maintenance, low)) == [(4, low, "2027-01-09")]

  better = Quality { tdn_percent: 56, protein_percent: 9 }
  expect purchases_for_bulls(ration(2, :maintenance, better))
    == [(4, low, "2027-01-09"), (2, better, "2027-02-01")]
}

test "a spell goes on through a change of stage or of head" {
  expect purchases_for_bulls(ration(2, :growing, low)) == [(5, low, "2027-01-09")]
  expect purchases_for_bulls(ration(1, :maintenance, low)) == [(4, low, "2027-01-09")]
}
