import ./samples { fair, good, need, poor, stack }

fn Schedule.stacks_fed_to(self, herd_id: Int) -> List<Int> {
  draws = @yard.draws.filter(draw => draw.need.herd_id == herd_id)
  var ids = draws.map(draw => @yard.stacks[draw.stack].id)
  ids.dedup()
  ids
}

const dry_cows = need(1, 0, 9, :maintenance, poor)
const calving = need(2, 10, 19, :near_calving, good)

test "the best hay waits for the cows near calving, even if it's out in the weather" {
  fed = best_schedule([stack(1, 1, 30, good, :open), stack(2, 1, 30, poor)], [dry_cows, calving])
  expect fed.stacks_fed_to(1) == [21] and fed.stacks_fed_to(2) == [11]
}

test "of hay that would do as well, what's spoiling fastest goes first" {
  stacks = [stack(1, 1, 30, poor), stack(2, 1, 3, fair, :tarp), stack(3, 1, 3, fair, :open)]
  expect best_schedule(stacks, [dry_cows]).stacks_fed_to(1) == [31, 21, 11]
}

test "dry cows eat their way to the good hay before calving" {
  stacks = [stack(1, 1, 30, poor, :open), stack(2, 1, 8, poor), stack(2, 2, 12, good)]
  fed = best_schedule(stacks, [dry_cows, calving])
  expect fed.shortages.is_empty()
  expect fed.stacks_fed_to(1) == [21, 11] and fed.stacks_fed_to(2) == [22]
}

test "a farm with no hay, or no needs, still has a schedule" {
  expect best_schedule([], [dry_cows]).shortages[0].pounds == 9_900
  expect best_schedule([stack(1, 1, 30, poor)], []).yard.draws.is_empty()
}
