import ./hay { Stack }
import ./samples { good, need, poor, stack }

fn in_order(
  stacks: [Stack],
  needs: [Need],
  draws: [Draw] = [],
  excuses: [Shortage] = [],
) -> Schedule {
  preferred = List.filled_by(stacks.size, at => Size(at))
  promised = Promises(stacks.size, draws, excuses)
  schedule(Yard(stacks, Map()), needs, preferred, Reserves(stacks.size), promised)
}

fn Schedule.days_and_stacks(self) -> List<(Int, Int)> {
  @yard.draws.map(draw => (Int(draw.day), Int(draw.stack)))
}

test "a small herd takes days to finish a bale, even across a change of month" {
  january = Need { ..need(1, 0, 4, :maintenance, poor), daily_lb: 300 }
  fed = in_order([stack(1, 1, 9, poor)], [january, Need { ..january, first: 5, last: 9 }])
  expect fed.days_and_stacks() == [(0, 0), (3, 0), (6, 0), (9, 0)]
}

test "what's left of a poor bale doesn't count once the herd needs good hay" {
  dry = Need { ..need(1, 0, 0, :maintenance, poor), daily_lb: 300 }
  calving = Need { ..need(1, 1, 1, :near_calving, good), daily_lb: 300 }
  fed = in_order([stack(1, 1, 9, poor), stack(2, 1, 9, good)], [dry, calving])
  expect fed.days_and_stacks() == [(0, 0), (1, 1)]
}

test "a preferred row waits until the one in front is gone" {
  stacks = [stack(1, 2, 2, poor), stack(1, 1, 2, poor), stack(2, 1, 9, poor)]
  fed = in_order(stacks, [need(1, 0, 4, :maintenance, poor)])
  expect fed.days_and_stacks() == [(0, 1), (1, 1), (2, 0), (3, 0), (4, 2)]
}

test "weathered bales go less far" {
  cows = Need { ..need(1, 200, 200, :maintenance, poor), daily_lb: 4_000 }
  expect in_order([stack(1, 1, 9, poor, :open)], [cows]).yard.draws[0].bales == 5
}

test "when the hay runs out, the rest of the need is a shortage" {
  cows = need(1, 0, 4, :maintenance, poor)
  fed = in_order([stack(1, 1, 2, poor)], [cows])
  expect fed.shortages == [Shortage { need: cows, first: 2, last: 4, pounds: 2_950.15 }]
}

fn short_on(need: Need, day: DayNumber) -> Shortage {
  Shortage { need, first: day, last: day, pounds: 1 }
}

test "a promised bale waits for its herd, and the rest are free" {
  (early, late) = (need(1, 0, 2, :nursing, poor), need(2, 3, 3, :maintenance, poor))
  draws = [Draw { day: 3, need: late, stack: 0, bales: 1 }]
  fed = in_order([stack(1, 1, 3, poor)], [early, late], draws, each([], [short_on(late, 2)]))
  expect fed.days_and_stacks() == [(0, 0), (1, 0), (3, 0)]
}

test "a herd that has enough only gets its promised bale if it had been short before" {
  calves = Need { ..need(1, 0, 3, :growing, poor), daily_lb: 300 }
  stacks = [stack(1, 1, 2, poor)]
  draws = [Draw { day: 1, need: calves, stack: 0, bales: 1 }]
  expect in_order(stacks, [calves], draws).days_and_stacks() == [(0, 0), (3, 0)]
  no_excuse = each(short_on(calves, 1), short_on(Need { ..calves, herd_id: 2 }, 0))
  expect in_order(stacks, [calves], draws, [no_excuse]).days_and_stacks() == [(0, 0), (3, 0)]
  expect in_order(stacks, [calves], draws, [short_on(calves, 0)]).days_and_stacks()
    == [(0, 0), (1, 0)]
}
