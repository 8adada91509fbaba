// A plan as people read it, with names and dates.
import json { Json }
import time { Date, DayNumber }
import ./feeding { Schedule, Shortage, feeders_of, goes_short }
import ./hay { Spot, Stack }
import ./herds { Herd }
import ./market { BoughtPounds }
import ./nutrition { Quality }
import ./planner
import ./season { Gap, Season }
import ./stacks { Named }
import ./weights { Balance }
import ./yard { Draw, Yard, bales_taken }

pub data Plan is Json {
  first_day: Date,
  last_day: Date,
  bales_for_sale: Int,
  bales_to_buy: Int,
  bales_to_buy_if_unblocked: Int?,  // Only given if moving rows out of the way would save some.
  bales_reserved_for_calving: Int,
  missing_needs: List<Gap>,
  to_buy: List<ToBuy>,
  stacks: List<StackPlan>,
  feedings: List<Feeding>,
}

pub data ToBuy { herd_id: Int, herd: Text, bales: Int, at_least: Quality, needed_by: Date }

// The four counts after `bales` add up to it.
pub data StackPlan {
  id: Int,
  cutting: Text,
  place: Text,
  row: Int,
  is_tested: Bool,
  stays_blocked: Bool,
  bales: Int,
  for_calving: Int,
  for_other_herds: Int,
  for_sale: Int,
  unused: Int,
  sell_from: Date?,
}

pub data Feeding {
  day: Date,
  herd_id: Int,
  herd: Text,
  stack_id: Int,
  place: Text,
  row: Int,
  bales: Int,
}

// Whether a plan says what a schedule does, so that the schedule's claims are true of the reply.
spec fn Plan.reports(self, schedule: Schedule, season: Season, bought_lb: Int) -> Bool {
  are_the_draws(@feedings, schedule.yard)
    and are_the_stacks(@stacks, schedule.yard, season.first.day_number())
    and are_the_shortages(@to_buy, schedule.shortages, bought_lb)
    and @bales_reserved_for_calving == @stacks.sum(line => line.for_calving)
    and @bales_for_sale == @stacks.sum(line => line.for_sale)
    and @bales_to_buy == @to_buy.sum(line => line.bales)
    and (@first_day, @last_day) == (season.first, season.last)
    and @missing_needs == season.gaps
}

spec fn are_the_draws(feedings: [Feeding], yard: Yard) -> Bool {
  feedings.size == yard.draws.size and every at, draw in yard.draws {
    feeding = feedings[at]
    draw.stack < yard.stacks.size
      and feeding.day.day_number() == draw.day
      and feeding.herd_id == draw.need.herd_id
      and feeding.stack_id == yard.stacks[draw.stack].id
      and feeding.row == yard.stacks[draw.stack].spot.row
      and feeding.bales == draw.bales
  }
}

spec fn are_the_stacks(lines: [StackPlan], yard: Yard, today: Int) -> Bool {
  lines.size == yard.stacks.size and every at, stack in yard.stacks {
    line = lines[at]
    (line.id, line.row, line.bales) == (stack.id, stack.spot.row, stack.bales)
      and line.for_calving == calving_bales(yard.draws, at)
      and line.for_calving + line.for_other_herds == bales_taken(yard.draws, at)
      and line.for_calving + line.for_other_herds + line.for_sale + line.unused == stack.bales
      and line.for_sale >= 0
      and line.unused >= 0
      and if line.sell_from is some(day) {
        line.for_sale > 0 and market.is_freed_on(yard, at, day.day_number(), today)
      } else {
        line.for_sale == 0
      }
      and every front, other in yard.stacks {
        if line.for_sale > 0 and other.spot.is_in_front_of(stack.spot) { lines[front].unused == 0 }
      }
  }
}

spec fn calving_bales(draws: [Draw], stack: Int) -> Int {
  draws.sum(draw => if draw.stack == stack and draw.need.stage is :near_calving {
    draw.bales
  } else {
    0
  })
}

// Each shortage is bought for in time, and with less than a bale to spare for its herd and quality.
spec fn are_the_shortages(to_buy: [ToBuy], shortages: [Shortage], bought_lb: Int) -> Bool {
  shortages.all(shortage => {
    to_buy.any(
      line => shortage.is_of(line.herd_id, line.at_least)
        and line.needed_by.day_number() <= shortage.first
    )
  })
    and every at, line in to_buy {
      pounds = market.pounds_to_buy(shortages, line.herd_id, line.at_least)
      pounds <= Balance(line.bales * bought_lb) < pounds + Balance(bought_lb)
        and to_buy[..at].all(
          other => (other.herd_id, other.at_least) != (line.herd_id, line.at_least)
        )
    }
}

pub fn plan(in_store: [Named], on_farm: [Herd], season: Season, bought_lb: BoughtPounds) -> Plan {
  spec planned = planner.best_schedule(in_store.map(each => each.stack), season.needs)
  claim result.reports(planned, season, bought_lb)
  claim every at, bales in market.for_sale(planned, season) { result.stacks[at].for_sale == bales }

  // If anything is for sale, the feedings leave no herd hungry on any day, and no month is left
  // out.
  claim if result.stacks.any(line => line.for_sale > 0) {
    season.gaps.is_empty() and every need in season.needs {
      every day: DayNumber {
        not goes_short(feeders_of(planned.yard, season.needs), need, day)
      }
    }
  }

  schedule = planner.best_schedule(in_store.map(each => each.stack), season.needs)
  stack_plans = plan_stacks(in_store, schedule, season)
  to_buy = list_to_buy(on_farm, schedule.shortages, bought_lb)
  prove every need in season.needs {
    every day: DayNumber {
      if schedule.shortages.is_empty() {
        not goes_short(feeders_of(schedule.yard, season.needs), need, day)
      }
    }
  }

  bales_to_buy = to_buy.sum(each => each.bales)
  Plan {
    first_day: season.first,
    last_day: season.last,
    bales_for_sale: stack_plans.sum(each => each.for_sale),
    bales_to_buy,
    bales_to_buy_if_unblocked: fewer_if_unblocked(
      schedule.yard.stacks, season, bought_lb, bales_to_buy,
    ),
    bales_reserved_for_calving: stack_plans.sum(each => each.for_calving),
    missing_needs: season.gaps,
    to_buy,
    stacks: stack_plans,
    feedings: list_feedings(in_store, on_farm, schedule.yard),
  }
}

fn list_to_buy(on_farm: [Herd], shortages: [Shortage], bought_lb: BoughtPounds) -> List<ToBuy> {
  claim are_the_shortages(result, shortages, bought_lb)

  market.purchases(shortages).map(purchase => ToBuy {
    herd_id: purchase.herd_id,
    herd: herd_name(on_farm, purchase.herd_id),
    bales: purchase.bales(bought_lb),
    at_least: purchase.least,
    needed_by: Date.from_day_number(purchase.needed_by),
  })
}

fn list_feedings(in_store: [Named], on_farm: [Herd], yard: Yard) -> List<Feeding> {
  proved require yard.stacks == in_store.map(each => each.stack)
  claim are_the_draws(result, yard)

  yard.draws.map(draw => Feeding {
    day: Date.from_day_number(draw.day),
    herd_id: draw.need.herd_id,
    herd: herd_name(on_farm, draw.need.herd_id),
    stack_id: in_store[draw.stack].stack.id,
    place: in_store[draw.stack].place,
    row: in_store[draw.stack].stack.spot.row,
    bales: draw.bales,
  })
}

fn herd_name(on_farm: [Herd], id: Int) -> Text {
  herd =
    on_farm.first_where(each => each.id.value == id) else panic("a season has only these herds")
  herd.name
}

fn plan_stacks(in_store: [Named], schedule: Schedule, season: Season) -> List<StackPlan> {
  proved require schedule.yard.stacks == in_store.map(each => each.stack)
  claim are_the_stacks(result, schedule.yard, season.first.day_number())
  claim every at, bales in market.for_sale(schedule, season) { result[at].for_sale == bales }
  claim if result.any(line => line.for_sale > 0) {
    schedule.shortages.is_empty() and season.gaps.is_empty()
  }

  (yard, today) = (schedule.yard, season.first.day_number())
  for_sale = market.for_sale(schedule, season)
  var for_calving: List<Int> = List.filled(in_store.size, 0)
  for done, draw in yard.draws {
    invariant every at in 0..in_store.size {
      for_calving[at] == calving_bales(yard.draws[..done], at)
    }

    if draw.need.stage is :near_calving { for_calving[draw.stack] += draw.bales }
  }

  List.filled_by(in_store.size, at => {
    stack = in_store[at].stack
    StackPlan {
      id: stack.id,
      cutting: in_store[at].cutting,
      place: in_store[at].place,
      row: stack.spot.row,
      is_tested: stack.analysis is not none,
      stays_blocked: yard.is_blocked(at),
      bales: stack.bales,
      for_calving: for_calving[at],
      for_other_herds: stack.bales - yard.left[at] - for_calving[at],
      for_sale: for_sale[at],
      unused: yard.left[at] - for_sale[at],
      sell_from: if for_sale[at] > 0 {
        Date.from_day_number(market.free_from(yard, at, today))
      } else {
        none
      },
    }
  })
}

// The bales to buy if every stack could be reached, provided that's under `as_stacked`.
fn fewer_if_unblocked(
  stored: [Stack],
  season: Season,
  bought_lb: BoughtPounds,
  as_stacked: Int,
) -> Int? {
  claim if result is some(bales) { 0 <= bales < as_stacked }

  if as_stacked == 0 or not stored.any(stack => stack.is_blocked_among(stored)) { return none }

  in_reach = stored.map(stack => Stack { ..stack, spot: Spot { ..stack.spot, row: 1 } })
  shortages = planner.best_schedule(in_reach, season.needs).shortages
  bales = market.purchases(shortages).sum(purchase => purchase.bales(bought_lb))
  if bales < as_stacked { bales } else { none }
}
