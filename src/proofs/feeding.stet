// The proof that a schedule's shortages are just what its draws leave lacking, and that it's
// sparing. Partway through `day`, the needs in `done` have had their turn.
part of feeding

// The last day for which a herd has been fed.
spec fn fed_through(day: Int, done: [Need], herd_id: Int) -> Int {
  if done.any(need => need.is_for(herd_id, day)) { day } else { day - 1 }
}

spec fn has_nothing_after(leftovers: InFeeders, herd_id: Int, day: Int) -> Bool {
  if leftovers.get(herd_id) is some(leftover) { leftover.day <= day + 1 } else { true }
}

spec fn is_up_to_date(
  fed: Feeders,
  leftovers: InFeeders,
  shortages: [Shortage],
  day: Int,
  done: [Need],
) -> Bool {
  opaque

  fed.at_start.all((_, feeder) => feeder.day <= day)
    and has_draws(fed, day, done)
    and has_leftovers(fed, leftovers, day, done)
    and has_pounds(fed, shortages, day, done)
    and has_days(fed, shortages, day, done)
}

spec fn has_draws(fed: Feeders, day: Int, done: [Need]) -> Bool {
  are_for_needs(fed)
    and every draw in fed.draws { draw.day <= fed_through(day, done, draw.need.herd_id) }
}

spec fn has_leftovers(fed: Feeders, leftovers: InFeeders, day: Int, done: [Need]) -> Bool {
  every herd_id: Int {
    through = fed_through(day, done, herd_id)
    has_nothing_after(leftovers, herd_id, through)
      and noted(leftovers, herd_id, through) == fed.at_dusk(herd_id, through)
  }
}

spec fn has_pounds(fed: Feeders, shortages: [Shortage], day: Int, done: [Need]) -> Bool {
  every shortage in shortages {
    adds_up(fed, shortage) and shortage.last <= fed_through(day, done, shortage.need.herd_id)
  }
}

spec fn has_days(fed: Feeders, shortages: [Shortage], day: Int, done: [Need]) -> Bool {
  every need in fed.needs {
    every other: DayNumber {
      shortages.count(shortage => shortage.takes_in(need, other))
        == Int(other <= fed_through(day, done, need.herd_id) and goes_short(fed, need, other))
    }
  }
}

// What one call of `feed_herd` does.
spec fn is_meal(
  stacks: [Stack],
  before: InFeeders,
  after: InFeeders,
  need: Need,
  day: Int,
  given: [Draw],
  lacking: Balance,
) -> Bool {
  kept = noted(before, need.herd_id, day - 1)
  given.all(draw => draw.need == need and draw.day == day)
    and lacking == max(need.daily_lb - usable(kept, need) - pounds_in(stacks, given), 0)
    and (every other: Int {
      other == need.herd_id or after.get(other) == before.get(other)
    })
    and if has_nothing_after(before, need.herd_id, day - 1) {
      has_nothing_after(after, need.herd_id, day)
        and noted(after, need.herd_id, day) == after_meal(stacks, kept, need, given)
    }
}

spec fn is_sparing_meal(
  stacks: [Stack],
  before: InFeeders,
  excuses: [Shortage],
  need: Need,
  day: Int,
  given: [Draw],
) -> Bool {
  carried = usable(noted(before, need.herd_id, day - 1), need)
  are_all_needed(
    stacks,
    given,
    need.daily_lb - if is_excused(excuses, need, day) { 0 } else { carried },
  )
}

// What one call of `add_shortage` does.
spec fn is_added(
  before: [Shortage],
  after: [Shortage],
  need: Need,
  day: DayNumber,
  pounds: Pounds,
) -> Bool {
  after == before + [Shortage { need, first: day, last: day, pounds }] or any at, was in before {
    was.need == need
      and was.last + 1 == day
      and after.size == before.size
      and after == before.with_item_at(at, after[at])
      and after[at].need == need
      and after[at].first == was.first
      and after[at].last == day
      and after[at].pounds == was.pounds + pounds
  }
}

proof fn starts_up_to_date(fed: Feeders, leftovers: InFeeders, shortages: [Shortage], day: Int) {
  require fed.draws.is_empty() and shortages.is_empty()
  require identical(leftovers, fed.at_start) and leftovers.all((_, feeder) => feeder.day <= day)
  require fed.needs.all(need => need.first >= day)
  claim is_up_to_date(fed, leftovers, shortages, day, [])
}

proof fn skips(
  fed: Feeders,
  leftovers: InFeeders,
  shortages: [Shortage],
  day: Int,
  order: [Need],
  at: Int,
) {
  require 0 <= at < order.size and not order[at].first <= day <= order[at].last
  require is_up_to_date(fed, leftovers, shortages, day, order[..at])
  claim is_up_to_date(fed, leftovers, shortages, day, order[..at + 1])
}

proof fn ends_day(
  fed: Feeders,
  leftovers: InFeeders,
  shortages: [Shortage],
  day: Int,
  order: [Need],
) {
  require is_permutation(order, fed.needs)
  require is_up_to_date(fed, leftovers, shortages, day, order)
  claim is_up_to_date(fed, leftovers, shortages, day + 1, [])
}

proof fn ends_complete(fed: Feeders, leftovers: InFeeders, shortages: [Shortage], day: Int) {
  require fed.needs.all(need => need.last < day)
  require is_up_to_date(fed, leftovers, shortages, day, [])
  claim is_complete(fed, shortages)
}

// `after` has more draws than `before`, and they're all for this need and day.
spec fn adds_draws(before: Feeders, after: Feeders, need: Need, day: Int) -> Bool {
  after.stacks == before.stacks
    and identical(after.at_start, before.at_start)
    and after.needs == before.needs
    and before.draws.is_prefix_of(after.draws)
    and after.draws[before.draws.size..].all(draw => draw.need == need and draw.day == day)
}

// A meal changes nothing for another herd, or for an earlier day.
proof fn leaves_alone(
  before: Feeders,
  after: Feeders,
  need: Need,
  day: Int,
  herd_id: Int,
  other: Int,
) {
  require adds_draws(before, after, need, day)
  require herd_id != need.herd_id or other < day
  decreases other - feeders.before_any_day
  claim after.given(herd_id, other) == before.given(herd_id, other)
  claim after.at_dusk(herd_id, other) == before.at_dusk(herd_id, other)

  if other > feeders.before_any_day { leaves_alone(before, after, need, day, herd_id, other - 1) }
}

proof fn lacks_the_same(
  before: Feeders,
  after: Feeders,
  need: Need,
  day: Int,
  any_need: Need,
  other: Int,
) {
  require adds_draws(before, after, need, day)
  require any_need.herd_id != need.herd_id or other < day
  claim after.lacking(any_need, other) == before.lacking(any_need, other)

  leaves_alone(before, after, need, day, any_need.herd_id, other)
  leaves_alone(before, after, need, day, any_need.herd_id, other - 1)
}

proof fn is_the_only_need(needs: [Need], order: [Need], at: Int, day: DayNumber) {
  require never_overlap(needs) and is_permutation(order, needs)
  require 0 <= at < order.size and order[at].first <= day <= order[at].last
  claim is_turn_of(needs, order[at], day, order[..at], order[..at + 1])

  spec herd_id = order[at].herd_id
  prove order.count(need => need.is_for(herd_id, day)) <= 1
}

spec fn is_turn_of(needs: [Need], need: Need, day: Int, earlier: [Need], done: [Need]) -> Bool {
  needs.has(need)
    and need.first <= day <= need.last
    and needs.all(other => other == need or not other.is_for(need.herd_id, day))
    and fed_through(day, earlier, need.herd_id) == day - 1
    and fed_through(day, done, need.herd_id) == day
    and every herd_id: Int {
      herd_id == need.herd_id
        or fed_through(day, done, herd_id) == fed_through(day, earlier, herd_id)
    }
}

proof fn takes_turn(
  before: Feeders,
  after: Feeders,
  kept: InFeeders,
  leftovers: InFeeders,
  listed: [Shortage],
  shortages: [Shortage],
  day: DayNumber,
  order: [Need],
  at: Int,
  lacking: Pounds,
) {
  require never_overlap(before.needs) and is_permutation(order, before.needs)
  require 0 <= at < order.size and order[at].first <= day <= order[at].last
  require adds_draws(before, after, order[at], day)
  require is_meal(
    before.stacks,
    kept,
    leftovers,
    order[at],
    day,
    after.draws[before.draws.size..],
    lacking,
  )
  require if lacking > 0 {
    is_added(listed, shortages, order[at], day, lacking)
  } else {
    shortages == listed
  }

  require is_up_to_date(before, kept, listed, day, order[..at])
  claim is_up_to_date(after, leftovers, shortages, day, order[..at + 1])

  spec (need, earlier, done) = (order[at], order[..at], order[..at + 1])
  is_the_only_need(before.needs, order, at, day)
  keeps_draws(before, after, need, day, earlier, done)
  keeps_leftovers(before, after, kept, leftovers, need, day, earlier, done, lacking)
  keeps_pounds(before, after, listed, shortages, need, day, earlier, done, lacking)
  keeps_days(before, after, listed, shortages, need, day, earlier, done, lacking)
}

proof fn keeps_draws(
  before: Feeders,
  after: Feeders,
  need: Need,
  day: Int,
  earlier: [Need],
  done: [Need],
) {
  require adds_draws(before, after, need, day)
    and is_turn_of(before.needs, need, day, earlier, done)
  require has_draws(before, day, earlier)
  claim has_draws(after, day, done)
  claim after.given(need.herd_id, day) == after.draws[before.draws.size..]

  prove after.draws == before.draws + after.draws[before.draws.size..]
}

proof fn keeps_leftovers(
  before: Feeders,
  after: Feeders,
  kept: InFeeders,
  leftovers: InFeeders,
  need: Need,
  day: Int,
  earlier: [Need],
  done: [Need],
  lacking: Balance,
) {
  require adds_draws(before, after, need, day)
    and is_turn_of(before.needs, need, day, earlier, done)
  require is_meal(
    before.stacks,
    kept,
    leftovers,
    need,
    day,
    after.given(need.herd_id, day),
    lacking,
  )
  require has_leftovers(before, kept, day, earlier)
  claim has_leftovers(after, leftovers, day, done)
  claim after.lacking(need, day) == lacking

  leaves_alone(before, after, need, day, need.herd_id, day - 1)
  prove after.needs.first_where(each => each.is_for(need.herd_id, day)) == some(need)
  prove every herd_id: Int {
    if herd_id != need.herd_id {
      after.at_dusk(herd_id, fed_through(day, done, herd_id))
        == before.at_dusk(herd_id, fed_through(day, done, herd_id))
    }
  } by {
    leaves_alone(before, after, need, day, herd_id, fed_through(day, done, herd_id))
  }
}

proof fn still_adds_up(before: Feeders, after: Feeders, need: Need, day: Int, shortage: Shortage) {
  require adds_draws(before, after, need, day) and adds_up(before, shortage)
  require shortage.need.herd_id != need.herd_id or shortage.last < day
  claim adds_up(after, shortage)

  prove every other in range_list(shortage.first, shortage.last + 1) {
    after.lacking(shortage.need, other) == before.lacking(shortage.need, other)
  } by {
    lacks_the_same(before, after, need, day, shortage.need, other)
  }
}

proof fn keeps_pounds(
  before: Feeders,
  after: Feeders,
  listed: [Shortage],
  shortages: [Shortage],
  need: Need,
  day: DayNumber,
  earlier: [Need],
  done: [Need],
  lacking: Pounds,
) {
  require adds_draws(before, after, need, day)
    and is_turn_of(before.needs, need, day, earlier, done)
  require if lacking > 0 {
    is_added(listed, shortages, need, day, lacking)
  } else {
    shortages == listed
  }

  require has_pounds(before, listed, day, earlier) and after.lacking(need, day) == lacking
  claim has_pounds(after, shortages, day, done)

  prove every shortage in listed { adds_up(after, shortage) } by {
    still_adds_up(before, after, need, day, shortage)
  }
}

proof fn keeps_days(
  before: Feeders,
  after: Feeders,
  listed: [Shortage],
  shortages: [Shortage],
  need: Need,
  day: DayNumber,
  earlier: [Need],
  done: [Need],
  lacking: Pounds,
) {
  require adds_draws(before, after, need, day)
    and is_turn_of(before.needs, need, day, earlier, done)
  require if lacking > 0 {
    is_added(listed, shortages, need, day, lacking)
  } else {
    shortages == listed
  }

  require has_days(before, listed, day, earlier) and after.lacking(need, day) == lacking
  require listed.all(shortage => shortage.first <= shortage.last)
  claim has_days(after, shortages, day, done)

  prove every any_need in after.needs {
    every other: DayNumber {
      shortages.count(shortage => shortage.takes_in(any_need, other)) == Int(
        other <= fed_through(day, done, any_need.herd_id) and goes_short(after, any_need, other)
      )
    }
  } by {
    if any_need.herd_id != need.herd_id or other < day {
      lacks_the_same(before, after, need, day, any_need, other)
    }
  }
}

proof fn stays_sparing(
  before: Feeders,
  after: Feeders,
  kept: InFeeders,
  listed: [Shortage],
  excuses: [Shortage],
  day: DayNumber,
  order: [Need],
  at: Int,
) {
  require never_overlap(before.needs) and is_permutation(order, before.needs)
  require 0 <= at < order.size and order[at].first <= day <= order[at].last
  require adds_draws(before, after, order[at], day)
  require is_sparing_meal(
    before.stacks,
    kept,
    excuses,
    order[at],
    day,
    after.draws[before.draws.size..],
  )
  require is_up_to_date(before, kept, listed, day, order[..at]) and is_sparing(before, excuses)
  claim is_sparing(after, excuses)

  spec need = order[at]
  is_the_only_need(before.needs, order, at, day)
  keeps_draws(before, after, need, day, order[..at], order[..at + 1])
  prove noted(kept, need.herd_id, day - 1) == before.at_dusk(need.herd_id, day - 1)
  prove every any_need in after.needs {
    every other: DayNumber {
      if any_need.first <= other <= any_need.last {
        counted = if is_excused(excuses, any_need, other) {
          0
        } else {
          after.carried(any_need, other)
        }

        are_all_needed(
          after.stacks,
          after.given(any_need.herd_id, other),
          any_need.daily_lb - counted,
        )
      }
    }
  } by {
    if any_need.herd_id != need.herd_id or other < day {
      leaves_alone(before, after, need, day, any_need.herd_id, other)
      leaves_alone(before, after, need, day, any_need.herd_id, other - 1)
    } else if other == day {
      leaves_alone(before, after, need, day, need.herd_id, day - 1)
    }
  }
}
