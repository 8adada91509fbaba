import ./hay { Stack }
import ./samples { for_heifers, good, poor, stack }

// Each row is its place and its number.
fn guess(stacks: [Stack], max_bales: trials.Room? = none) -> List<(Int, Int)> {
  problem = Problem { ..for_heifers(stacks), max_bales }
  rows_to_open(problem, problem.try_list([])).map(row => (row.place_id, row.row))
}

test "the row that frees the most for each move comes first, until nothing is lacking" {
  stacks = [
    stack(1, 1, 4, poor),
    stack(1, 2, 6, good),
    stack(2, 1, 1, none),
    stack(2, 2, 6, good),
    stack(3, 1, 9, poor),
    stack(3, 2, 6, good),
  ]
  expect guess(stacks) == [(2, 2), (1, 2)]
  expect guess(stacks, max_bales: 4) == [(2, 2)]
}

test "a row that the herds would eat through is left where it is" {
  expect guess([stack(1, 1, 15, poor), stack(1, 2, 1, good), stack(1, 3, 9, good)]) == [(1, 2)]
}

test "a place can be dug into twice" {
  stacks = [stack(1, 1, 1, poor), stack(1, 2, 5, good), stack(1, 3, 9, none), stack(1, 4, 9, good)]
  expect guess(stacks) == [(1, 2), (1, 4)]
}

test "no row is opened if its hay is too poor, isn't needed or costs more to reach than to buy" {
  expect guess([stack(1, 1, 1, none), stack(1, 2, 30, poor)]) == []
  expect guess([stack(1, 1, 1, poor), stack(1, 2, 30, good), stack(2, 1, 10, good)]) == []
  expect guess([stack(1, 1, 99, poor), stack(1, 2, 30, good)]) == []
}
