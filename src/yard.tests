import ./samples { good, poor, stack }

const cows = samples.need(1, 0, 30, :maintenance, poor)

test "a row opens once every stack in front of it is empty" {
  var yard = Yard([stack(1, 1, 2, poor), stack(1, 1, 1, good), stack(1, 3, 5, poor)], Map())
  for at in [0, 1, 0] {
    expect yard.is_blocked(2) and not yard.can_feed(2, cows, 0)
    yard.draw(Draw { day: 0, need: cows, stack: at, bales: 1 })
  }

  expect yard.can_feed(2, cows, 0) and not yard.can_feed(0, cows, 0)
}

test "hay that's untested, too poor or wholly spoiled can't be fed" {
  yard = Yard([stack(1, 1, 5, none), stack(2, 1, 5, 49.9), stack(3, 1, 5, good, :open)], Map())
  expect not yard.can_feed(0, cows, 0) and not yard.can_feed(1, cows, 0)
  expect yard.can_feed(2, cows, 999) and not yard.can_feed(2, cows, 1_000)
}
