// Chooses the order in which the stacks are fed. The choice is by rules of thumb, and only affects
// how far the hay goes: a Yard, rationing and idle_hay keep their rules in any order.
import time { DayNumber }
import ./feeding { Schedule, feeders_of, goes_short }
import ./hay { InFeeders, Need, Stack, never_overlap }
import ./idle_hay
import ./nutrition { Quality }
import ./promises { Promises }
import ./rationing { Rationed }
import ./reserves { Reserves }
import ./shares { Lot, Shares }
import ./trading
import ./weights { Pounds }
import ./yard { Yard, bales_taken }

// The same rules as `is_fair` and `leaves_none`, for a herd that's hungry on a day, whatever the
// list of shortages says. No less needy herd has had hay that would suit it, and all such hay that
// it could reach is eaten.
spec fn has_no_hay_for(yard: Yard, need: Need, day: DayNumber) -> Bool {
  every at, stack in yard.stacks {
    if stack.suits(need, day) {
      yard.draws.all(
        draw => draw.stack != at or draw.day > day or Int(draw.need.stage) >= Int(need.stage)
      ) and if idle_hay.is_clear_by(yard, stack, day) { bales_taken(yard.draws, at) == stack.bales }
    }
  }
}

pub fn best_schedule(stacks: [Stack], in_feeders: InFeeders, needs: [Need]) -> Schedule {
  proved require never_overlap(needs)
  claim rationing.is_fair(result) and result.is_for(Yard(stacks, in_feeders), needs)
  claim idle_hay.leaves_none(result)
  claim result.excuses.is_empty()
    or result.excuses == ration_in_best_order(Yard(stacks, in_feeders), needs).schedule.shortages
  claim result.excuses.all(each => needs.has(each.need) and each.first >= each.need.first)

  // Neither idle hay nor shares leave the neediest stage that they affect lacking more.
  claim result.pounds_short()
    <= ration_in_best_order(Yard(stacks, in_feeders), needs).schedule.pounds_short()
  claim every need in needs {
    every day: DayNumber {
      if goes_short(feeders_of(result.yard, needs), need, day) {
        has_no_hay_for(result.yard, need, day)
      }
    }
  } by {
    feeding.hunger_is_listed(result, need, day)
  }

  start = Yard(stacks, in_feeders)
  rationed = ration_in_best_order(start, needs)
  proof feeding.shortages_begin_with_needs(rationed.schedule)
  plain = idle_hay.feed_out(start, needs, rationed)
  if plain.shortages.is_empty() { return plain }

  held = Reserves(stacks.size, share_by_quality(plain, rationed.preferred))
  by_shares = rationing.ration(start, needs, rationed.preferred, held)
  shared = idle_hay.feed_out_as_needed(start, needs, by_shares) else return plain
  if is_worth_more(shared, plain) { shared } else { plain }
}

// Shares take no account of rows, so they can cost the other herds far more than a needier one
// gains. More may only be lacking in all if the herds near calving lack that much less.
fn is_worth_more(shared: Schedule, plain: Schedule) -> Bool {
  (after, before) = (shared.pounds_short(), plain.pounds_short())
  after < before and after.sum() - before.sum() <= before[0] - after[0]
}

// Shares out the hay that a schedule could reach, as it weighed when it was fed or at the end.
fn share_by_quality(schedule: Schedule, preferred: [Size]) -> Shares {
  proved require never_overlap(schedule.needs)

  yard = schedule.yard
  last = schedule.needs.map(need => need.last).max() else return Shares()
  var pounds: List<Pounds> =
    List.filled_by(yard.stacks.size, at => yard.stacks[at].pounds_per_bale(last) * yard.left[at])
  for draw in yard.draws {
    pounds[draw.stack] += yard.stacks[draw.stack].pounds_per_bale(draw.day) * draw.bales
  }

  var lots = Map<Quality, Pounds>()
  for at in preferred {
    quality = yard.stacks[at].analysis?.quality else continue
    if yard.is_blocked(at) or yard.stacks[at].is_doubted { continue }
    lots.get_or_insert(quality, 0) += pounds[at]
  }

  trusted = yard.stacks.filter(stack => not stack.is_doubted)
  heaviest_bale = trusted.map(stack => Pounds(stack.bale_lb)).max() else 0
  no_stacks = Yard([], yard.in_feeders)
  trading.share_out(
    lots.map((quality, lb) => Lot { quality, pounds: lb }),
    feeding.schedule(no_stacks, schedule.needs, [], Reserves(0), Promises(0)).shortages,
    heaviest_bale,
  )
}

pub fn ration_in_best_order(start: Yard, needs: [Need]) -> Rationed {
  require start.draws.is_empty()
  proved require never_overlap(needs)
  claim rationing.is_fair(result.schedule) and result.schedule.is_for(start, needs)
  claim result.schedule.excuses.is_empty()

  stacks = start.stacks
  use_counts: List<Size> = stacks.map(stack => needs.count(need => stack.is_as_good_as(need.least)))
  thrifty = thrifty_order(stacks, use_counts)
  plain = rationing.ration(start, needs, thrifty, Reserves(stacks.size))
  if plain.schedule.shortages.is_empty() { return plain }

  digging = digging_order(stacks, use_counts, thrifty)
  if digging == thrifty { return plain }
  dug = rationing.ration(start, needs, digging, Reserves(stacks.size))
  if dug.schedule.pounds_short() < plain.schedule.pounds_short() { dug } else { plain }
}

// `use_counts` has how many of the needs each stack is good enough for. The hay with the fewest
// goes first, which saves the best. Then comes what's spoiling fastest, and then the poorest.
fn thrifty_order(stacks: [Stack], use_counts: [Size]) -> List<Size> {
  List.filled_by(stacks.size, at => Size(at)).sorted_by(at => {
    stack = stacks[at]
    tdn = stack.analysis?.quality.tdn_percent else 0  // An untested stack is never fed.
    (use_counts[at], -Int(stack.exposure.cover.daily_loss), tdn.units, stack.id)
  })
}

// Puts first the stacks that have to be eaten before better hay can be reached, beginning with
// those in front of the hay that takes the fewest bales to reach.
fn digging_order(stacks: [Stack], use_counts: [Size], thrifty: [Size]) -> List<Size> {
  var cost = List.filled(stacks.size, Int.max_value())
  for at, buried in stacks {
    in_front = thrifty.filter(front => stacks[front].spot.is_in_front_of(buried.spot))

    // No herd will clear away a stack that has no use, and any can eat through hay that's as good.
    least_use = in_front.map(front => use_counts[front]).min() else continue
    if least_use == 0 or least_use >= use_counts[at] { continue }

    bales = in_front.sum(front => Int(stacks[front].bales))
    for front in in_front { cost[front] = min(cost[front], bales) }
  }

  thrifty.sorted_by(at => cost[at])
}
