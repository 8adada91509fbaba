import ./farms { random_farm, recorded_farm }
import ./idle_hay
import ./samples { fair, good, need, poor, stack }
import ./weathering { Exposure }

fn in_order(stacks: [Stack], needs: [Need]) -> Schedule {
  preferred = List.filled_by(stacks.size, at => Size(at))
  ration(Yard(stacks, Map()), needs, preferred, Reserves(stacks.size)).schedule
}

fn Schedule.bales_for(self, herd_id: Int) -> Int {
  @yard.draws.filter(draw => draw.need.herd_id == herd_id).sum(draw => Int(draw.bales))
}

fn Schedule.short_herds(self) -> List<Int> { @shortages.map(each => each.need.herd_id) }

const dry_cows = need(1, 0, 9, :maintenance, poor)
const heifers = need(2, 10, 19, :growing, fair)
const calving = need(3, 20, 29, :near_calving, good)

test "dry cows go short now, rather than cows near calving later" {
  fed = in_order([stack(1, 1, 15, good)], [dry_cows, calving])
  expect fed.short_herds() == [1] and fed.bales_for(1) == 5 and fed.bales_for(3) == 10
}

test "a shortage is passed down to the least needy" {
  fed = in_order([stack(1, 1, 12, good), stack(2, 1, 12, fair)], [dry_cows, heifers, calving])
  expect fed.short_herds() == [1]
  expect (fed.bales_for(1), fed.bales_for(2), fed.bales_for(3)) == (4, 10, 10)
}

test "a herd that's kept off the good hay finds other hay" {
  fed = in_order([stack(1, 1, 10, good), stack(2, 1, 10, poor)], [dry_cows, calving])
  expect fed.shortages.is_empty()
}

test "a reserve doesn't block a line of rows that has enough for everyone" {
  rows = [stack(1, 1, 5, good), stack(1, 2, 5, good), stack(1, 3, 10, good)]
  expect in_order(rows, [dry_cows, calving]).shortages.is_empty()
}

test "good hay that's out of reach is no reason to give away what's in reach" {
  stacks = [stack(1, 1, 10, good), stack(2, 1, 1, none), stack(2, 2, 50, good)]
  fed = in_order(stacks, [dry_cows, calving])
  expect fed.short_herds() == [1] and fed.bales_for(3) == 10
}

test "hay that's too poor for cows near calving isn't held for them" {
  fed = in_order([stack(1, 1, 10, poor)], [dry_cows, calving])
  expect fed.short_herds() == [3] and fed.bales_for(1) == 10
}

test "hay is held for cows near calving even if it won't last as long as their shortage" {
  // A bale has 250 lb left on day 0, and none from day 250.
  exposure = Exposure { cover: :open, since: 0, spoiled_before: 75_000 }
  old_hay = Stack { ..stack(1, 1, 15, good), exposure }
  fed = in_order([old_hay], [dry_cows, Need { ..calving, last: 259 }])
  expect fed.bales_for(1) == 0 and fed.bales_for(3) == 15
}

// Few farms get as far as this round, so these go straight to it. `feed_out` checks its own rules.
test "hay can always be rationed by holding everything, and the idle hay then given out" (
  seed: u64,
) {
  farm = if each(true, false) { random_farm(seed) } else { recorded_farm(seed) }
  (start, needs) = (Yard(farm.stacks, Map()), farm.season.needs)
  preferred = List.filled_by(farm.stacks.size, at => Size(at))
  rationed = hold_everything(start, needs, preferred, Reserves(farm.stacks.size))
  expect idle_hay.feed_out(start, needs, rationed) succeeds
}

test "when everything was held, dry cows still get what the cows near calving won't eat" {
  (start, needs) = (Yard([stack(1, 1, 15, good)], Map()), [dry_cows, calving])
  rationed = hold_everything(start, needs, [0], Reserves(1))
  fed = idle_hay.feed_out(start, needs, rationed)
  expect (rationed.schedule.bales_for(1), fed.bales_for(1), fed.bales_for(3)) == (0, 5, 10)
}
