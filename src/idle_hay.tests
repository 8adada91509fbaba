import ./farms { Farm, random_farm, recorded_farm }
import ./planner

// Takes the last resort whether the farm needs it or not, and returns whether that fed any idle
// hay.
fn Farm.takes_last_resort(self) -> Bool {
  (start, needs) = (Yard(@stacks, @in_feeders), @season.needs)
  rationed = planner.ration_in_best_order(start, needs)
  before = rationed.schedule
  after =
    top_up(start, needs, rationed, excuses: before.shortages) else panic("the last resort gave up")
  kept = Set.of(after.yard.draws)
  expect before.yard.draws.all(draw => kept.has(draw))

  // So a bale can only be early because the herd had an extra one, on a day when it was short.
  had = Set.of(before.yard.draws)
  for extra in after.yard.draws.filter(draw => not had.has(draw)) {
    expect before.shortages.any(
      was => was.need == extra.need and was.first <= extra.day <= was.last
    )
  }

  after.shortages != before.shortages
}

test "the last resort always works, keeps every feeding, and only adds to a herd that was short" {
  set_time_limit(120s)
  var small = 0, recorded = 0
  for seed in 0..20_000 {
    if random_farm(u64(seed)).takes_last_resort() { small += 1 }
  }

  for seed in 0..1_000 {
    if recorded_farm(u64(seed)).takes_last_resort() { recorded += 1 }
  }

  expect small > 200 and recorded > 100
}
