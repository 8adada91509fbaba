import ./samples { good, poor, stack }
import ./weathering { Exposure }

const shed = Destination { place_id: 2, cover: :shed }

fn ids(stacks: [Stack]) -> List<Int> { stacks.map(each => each.id) }

fn every_list_of_ids(stacks: [Stack], max_bales: Int = 99) -> List<List<Int>> {
  lists = every_list(stacks, max_bales, max_lists: 6) else panic("there aren't that many")
  lists.map(fronts => ids(to_move(stacks, fronts)))
}

test "a list clears front rows in any number of places, but never a place's last" {
  stacks = [
    stack(1, 1, 1, poor),
    stack(1, 3, 2, none),
    stack(1, 7, 9, good),
    stack(2, 1, 9, good),
    stack(3, 2, 4, poor),
    stack(3, 4, 9, good),
  ]
  expect every_list_of_ids(stacks) == [[], [11], [11, 13], [32], [11, 32], [11, 13, 32]]
  expect every_list_of_ids(stacks, max_bales: 4) == [[], [11], [11, 13], [32]]
  expect every_list(stacks, max_bales: 99, max_lists: 5) is none
}

test "a row is cleared whole, in the order of its stacks' ids" {
  stacks = [
    Stack { ..stack(1, 2, 5, poor), id: 1 },
    Stack { ..stack(1, 1, 4, poor), id: 3 },
    Stack { ..stack(1, 1, 3, none), id: 2 },
    Stack { ..stack(1, 3, 9, good), id: 4 },
    Stack { ..stack(1, 3, 9, good), id: 5 },
  ]
  expect every_list_of_ids(stacks) == [[], [2, 3], [2, 3, 1]]
}

test "a farm with nothing blocked has only the empty list" {
  expect every_list_of_ids([]) == [[]]
  expect every_list_of_ids([stack(1, 2, 5, poor), stack(2, 1, 5, poor)]) == [[]]
}

test "a doubted stack is only in play if there's trusted hay somewhere behind it" {
  var stacks = List.filled_by(5, at => stack(1, at + 1, 5, good)) + [stack(2, 1, 5, good)]
  for at in [0, 1, 3, 4, 5] { stacks[at].is_doubted = true }
  expect ids(in_play(stacks)) == [11, 12, 13]
}

test "moved bales are new stacks, which keep what they've lost and have their new place's cover" {
  stacks = [
    stack(1, 1, 5, poor, :open),
    stack(1, 2, 9, good),
    stack(2, 1, 9, good, :tarp),
    stack(3, 1, 9, good),
  ]
  moved = after(stacks, [stacks[1].spot], shed, today: 10)
  expect ids(moved) == [12, 21, 32, 31]
  expect moved[2] == Stack {
    ..stack(2, 1, 5, poor),
    id: 32,
    exposure: Exposure { cover: :shed, since: 10, spoiled_before: 1_000 },
  }
}

test "a stack that was made just after midnight can still be moved" {
  moved = shed.receive(stack(1, 1, 5, poor, :open), today: -1)
  expect moved.exposure == Exposure { cover: :shed, since: 0, spoiled_before: 0 }
}

test "bales can't be set down in front of other hay" {
  expect not shed.would_block([stack(1, 2, 5, poor), stack(2, 1, 5, poor)])
  expect shed.would_block([stack(2, 2, 5, poor)])
}
