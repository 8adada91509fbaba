import time { Date }
import ./samples { good, need, poor, stack }

const dry_cows = need(1, 0, 9, :maintenance, poor)
const calving = need(2, 10, 19, :near_calving, good)

fn offered(stacks: [Stack], needs: [Need]) -> List<Bales> {
  (first, last) = (Date.from_day_number(0), Date.from_day_number(19))
  for_sale(planner.best_schedule(stacks, Map(), needs), Season { first, last, needs, gaps: [] })
}

test "only what the herds leave is for sale" {
  expect offered([stack(1, 1, 25, poor), stack(2, 1, 12, good)], [dry_cows, calving]) == [15, 2]
}

test "nothing is for sale while the cows near calving are short" {
  expect offered([stack(1, 1, 25, poor), stack(2, 1, 9, good)], [dry_cows, calving]) == [0, 0]
}

test "untested hay isn't for sale, and nor is what's behind it" {
  stacks = [stack(1, 1, 5, poor), stack(1, 2, 5, none), stack(1, 3, 5, poor)]
  expect offered(stacks, []) == [5, 0, 0]
}

test "a back row can be sold once the herds have finished the front one" {
  yard =
    planner.best_schedule([stack(1, 1, 6, poor), stack(1, 2, 20, poor)], Map(), [dry_cows]).yard
  expect free_from(yard, 0, today: 0) == 0 and free_from(yard, 1, today: 0) == 5
}

test "a herd's shortages in one spell are added up before they're rounded to bales" {
  needs = [dry_cows, Need { ..dry_cows, first: 10, last: 19 }, calving]
  bought = purchases(planner.best_schedule([], Map(), needs).shortages, needs)
  expect bought.map(each => (each.herd_id, Int(each.needed_by), each.bales(800)))
    == [(1, 0, 25), (2, 10, 13)]
}
