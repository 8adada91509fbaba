import random
import ./farms { Farm, random_farm }
import ./hay { Feeder, Spot }
import ./nutrition { Stage }
import ./samples { fair, good, need, poor, stack }
import ./weathering { Exposure }
import ./weights { Balance, Pounds }

fn Schedule.stacks_fed_to(self, herd_id: Int) -> List<Int> {
  draws = @yard.draws.filter(draw => draw.need.herd_id == herd_id)
  var ids = draws.map(draw => @yard.stacks[draw.stack].id)
  ids.dedup()
  ids
}

const dry_cows = need(1, 0, 9, :maintenance, poor)
const calving = need(2, 10, 19, :near_calving, good)

test "the best hay waits for the cows near calving, even if it's out in the weather" {
  fed = best_schedule([stack(1, 1, 30, good, :open), stack(2, 1, 30, poor)], Map(), [
    dry_cows,
    calving,
  ])
  expect fed.stacks_fed_to(1) == [21] and fed.stacks_fed_to(2) == [11]
}

test "of hay that would do as well, what's spoiling fastest goes first" {
  stacks = [stack(1, 1, 30, poor), stack(2, 1, 3, fair, :tarp), stack(3, 1, 3, fair, :open)]
  expect best_schedule(stacks, Map(), [dry_cows]).stacks_fed_to(1) == [31, 21, 11]
}

test "dry cows eat their way to the good hay before calving" {
  stacks = [stack(1, 1, 30, poor, :open), stack(2, 1, 8, poor), stack(2, 2, 12, good)]
  fed = best_schedule(stacks, Map(), [dry_cows, calving])
  expect fed.shortages.is_empty()
  expect fed.stacks_fed_to(1) == [21, 11] and fed.stacks_fed_to(2) == [22]
}

test "a farm with no hay, or no needs, still has a schedule" {
  expect best_schedule([], Map(), [dry_cows]).shortages[0].pounds == 9_900
  expect best_schedule([stack(1, 1, 30, poor)], Map(), []).yard.draws.is_empty()
}

// ## Against the most that could be done

// With rows, weather and part-eaten bales out of the way, only the hay's quality decides who eats.
// Every bale has 1,000 lb, and its weathering doesn't begin until the plan is over.
fn without_waste(farm: Farm) -> (List<Stack>, List<Need>) {
  exposure = Exposure { cover: :shed, since: 1_000, spoiled_before: 0 }
  stacks = farm.stacks.map(each => {
    Stack { ..each, spot: Spot { ..each.spot, row: 1 }, bale_lb: 1_250, exposure }
  })

  needs = farm.needs.map(each => {
    Need { ..each, daily_lb: Pounds(each.daily_lb.to_int(:up).round_up(1_000)) }
  })

  (stacks, needs)
}

// Takes every set of stacks, and the needs that can eat from no others. The most that those come
// to beyond the set's hay is just what the best of all plans would lack (Hall's theorem).
fn least_lacking(stacks: [Stack], needs: [Need]) -> Balance {
  var most = Balance(0)
  for set in 0..1 << stacks.size {
    inside = stacks.filter(each => (set >> each.id) % 2 == 1)
    outside = stacks.filter(each => (set >> each.id) % 2 == 0)
    confined = needs.filter(each => not outside.any(other => other.is_as_good_as(each.least)))
    eaten = confined.sum(each => each.daily_lb * (each.last - each.first + 1))
    most = max(most, eaten - Balance(1_000 * inside.sum(each => Int(each.bales))))
  }

  most
}

// The herds near calving lack no more than they must, and nor do they and the next stage together.
// Each herd that eats today may have had up to `most_days_fed` days' hay already.
fn expect_no_needless_hunger(seed: u64, most_days_fed: Size = 0) {
  (stacks, whole_needs) = without_waste(random_farm(seed))
  var rng = random.new(~seed), in_feeders = InFeeders(), needs = copy whole_needs
  for edit need in needs {
    if need.first > 0 { continue }
    need.first = rng.below(most_days_fed + 1)
    in_feeders[need.herd_id] = Feeder {
      day: 0,
      quality: need.least,
      pounds: need.daily_lb * need.first,
    }
  }

  shortages = best_schedule(stacks, in_feeders, whole_needs).shortages
  for stage in Stage.all {
    lacking = shortages.filter(each => not each.need.stage.is_below(stage)).sum(each => each.pounds)
    expect lacking == least_lacking(stacks, needs.filter(each => not each.stage.is_below(stage)))
  }
}

test "no herd goes short for want of giving each quality of hay to the right herds" (seed: u64) {
  expect_no_needless_hunger(seed)
}

test "nor does any on the first few thousand farms" {
  set_time_limit(120s)
  for seed in 0..3_000 { expect_no_needless_hunger(u64(seed)) }
}

test "nor does any because hay was shared out to a herd that has it in its feeder already" {
  set_time_limit(120s)
  for seed in 0..3_000 { expect_no_needless_hunger(u64(seed), most_days_fed: 5) }
}
