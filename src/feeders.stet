// What each herd has to eat on each day, if the hands follow a list of draws. It's only for claims,
// and shares no bookkeeping with the code that makes the draws.
import ./hay { InFeeders, Need, Stack }
import ./nutrition { Quality }
import ./weights { Balance }
import ./yard { Draw }

pub spec data Feeders {
  stacks: List<Stack>,
  at_start: InFeeders,
  needs: List<Need>,
  draws: List<Draw>,
}

// No DayNumber is this early, so a recursion over the days ends here.
pub const before_any_day = -1_000_000

// What a herd hasn't finished.
pub spec data Remains { quality: Quality, pounds: Balance }

// The pounds of sound dry matter that a herd goes without on one day of a need.
pub spec fn Feeders.lacking(self, need: Need, day: Int) -> Balance {
  max(need.daily_lb - @carried(need, day) - pounds_in(@stacks, @given(need.herd_id, day)), 0)
}

pub spec fn Feeders.carried(self, need: Need, day: Int) -> Balance {
  usable(@at_dusk(need.herd_id, day - 1), need)
}

pub spec fn Feeders.given(self, herd_id: Int, day: Int) -> [Draw] {
  @draws.filter(draw => draw.need.herd_id == herd_id and draw.day == day)
}

// Nothing is kept over a day on which the herd needs no hay. What it starts with is taken to have
// been there since the night before.
pub spec fn Feeders.at_dusk(self, herd_id: Int, day: Int) -> Remains? {
  decreases day - before_any_day
  claim if result is some(remains) { remains.pounds > 0 }

  need =
    @needs.first_where(each => each.is_for(herd_id, day)) else return noted(@at_start, herd_id, day)
  after_meal(@stacks, @at_dusk(herd_id, day - 1), need, @given(herd_id, day))
}

// What `in_feeders` says that a herd had at the end of a day.
pub spec fn noted(in_feeders: InFeeders, herd_id: Int, day: Int) -> Remains? {
  feeder = in_feeders.get(herd_id) else return none
  if feeder.day != day + 1 or feeder.pounds == 0 { return none }
  Remains { quality: feeder.quality, pounds: feeder.pounds }
}

// Once a herd has been given new hay, no more is counted on than the last draw had.
pub spec fn after_meal(stacks: [Stack], kept: Remains?, need: Need, given: [Draw]) -> Remains? {
  spare = usable(kept, need) + pounds_in(stacks, given) - need.daily_lb
  latest = if given.last() is some(draw) {
    stacks.get(draw.stack)?.analysis
      .map(found => Remains { quality: found.quality, pounds: weight(stacks, draw) })
  } else {
    kept
  }

  newest = latest else return none
  pounds = min(spare, newest.pounds)
  if pounds > 0 { Remains { quality: newest.quality, pounds } } else { none }
}

// A herd finishes yesterday's hay, unless it has come to need better.
pub spec fn usable(kept: Remains?, need: Need) -> Balance {
  remains = kept else return 0
  if remains.quality.meets(need.least) { remains.pounds } else { 0 }
}

// Whether a herd that's `given` these draws would have less than `wanted` without their last bale.
pub spec fn are_all_needed(stacks: [Stack], given: [Draw], wanted: Balance) -> Bool {
  newest = given.last() else return true
  newest.bales > 0
    and pounds_in(stacks, given) - weight(stacks, Draw { ..newest, bales: 1 }) < wanted
}

pub spec fn pounds_in(stacks: [Stack], draws: [Draw]) -> Balance {
  draws.sum(draw => weight(stacks, draw))
}

pub spec fn weight(stacks: [Stack], draw: Draw) -> Balance {
  if draw.stack < stacks.size {
    draw.bales * stacks[draw.stack].pounds_per_bale(draw.day)
  } else {
    0
  }
}

// The pounds that a herd's needs call for through `day`, less those that it lacks.
spec fn Feeders.eaten_through(self, herd_id: Int, day: Int) -> Balance {
  decreases day - before_any_day

  if day <= before_any_day { return 0 }
  need = @needs.first_where(each => each.is_for(herd_id, day))
  today = if need is some(found) { found.daily_lb - @lacking(found, day) } else { 0 }
  @eaten_through(herd_id, day - 1) + today
}

spec fn Feeders.given_through(self, herd_id: Int, day: Int) -> Balance {
  at_start = if @at_start.get(herd_id) is some(feeder) and feeder.day <= day + 1 {
    feeder.pounds
  } else {
    0
  }

  at_start + @draws.sum(draw => if draw.need.herd_id == herd_id and draw.day <= day {
    weight(@stacks, draw)
  } else {
    0
  })
}

// A check on the rules above: however hay is carried over, a herd is never taken to have eaten more
// than it started with and has been given.
pub proof fn no_hay_comes_from_nowhere(fed: Feeders, herd_id: Int, day: Int) {
  decreases day - before_any_day
  claim fed.eaten_through(herd_id, day) + (fed.at_dusk(herd_id, day)?.pounds else 0)
    <= fed.given_through(herd_id, day)

  if day > before_any_day { no_hay_comes_from_nowhere(fed, herd_id, day - 1) }
}
