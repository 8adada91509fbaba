import ./farms { random_farm }
import ./planner

test "the last resort always works, and keeps every feeding" {
  set_time_limit(120s)
  var topped_up = 0
  for seed in 0..20_000 {
    farm = random_farm(u64(seed))
    start = Yard(farm.stacks)
    rationed = planner.ration_in_best_order(start, farm.needs)
    found = top_up(start, farm.needs, rationed, :regardless) else panic("seed {seed} gave up")
    expect rationed.schedule.yard.draws.all(draw => found.yard.draws.has(draw))
    if found.shortages != rationed.schedule.shortages { topped_up += 1 }
  }

  expect topped_up > 200
}
