// A plan as people read it, with names and dates.
import json { Json }
import time { Date }
import ./feeding { Schedule }
import ./hay { Spot, Stack }
import ./herds { Herd }
import ./market { BoughtPounds }
import ./nutrition { Quality }
import ./planner
import ./season { Gap, Season }
import ./stacks { Named }

pub data Plan is Json {
  first_day: Date,
  last_day: Date,
  bales_for_sale: Int,
  bales_to_buy: Int,
  bales_to_buy_if_unblocked: Int?,  // Only given if moving rows out of the way would save some.
  bales_reserved_for_calving: Int,
  missing_needs: List<Gap>,
  to_buy: List<ToBuy>,
  stacks: List<StackPlan>,
  feedings: List<Feeding>,
}

pub data ToBuy { herd_id: Int, herd: Text, bales: Int, at_least: Quality, needed_by: Date }

// The four counts after `bales` add up to it.
pub data StackPlan {
  id: Int,
  cutting: Text,
  place: Text,
  row: Int,
  is_tested: Bool,
  stays_blocked: Bool,
  bales: Int,
  for_calving: Int,
  for_other_herds: Int,
  for_sale: Int,
  unused: Int,
  sell_from: Date?,
}

pub data Feeding {
  day: Date,
  herd_id: Int,
  herd: Text,
  stack_id: Int,
  place: Text,
  row: Int,
  bales: Int,
}

pub fn plan(in_store: [Named], on_farm: [Herd], season: Season, bought_lb: BoughtPounds) -> Plan {
  schedule = planner.best_schedule(in_store.map(each => each.stack), season.needs)
  stack_plans = plan_stacks(in_store, schedule, season)
  to_buy = market.purchases(schedule.shortages).map(purchase => ToBuy {
    herd_id: purchase.herd_id,
    herd: herd_name(on_farm, purchase.herd_id),
    bales: purchase.bales(bought_lb),
    at_least: purchase.least,
    needed_by: Date.from_day_number(purchase.needed_by),
  })

  feedings = schedule.yard.draws.map(draw => Feeding {
    day: Date.from_day_number(draw.day),
    herd_id: draw.need.herd_id,
    herd: herd_name(on_farm, draw.need.herd_id),
    stack_id: in_store[draw.stack].stack.id,
    place: in_store[draw.stack].place,
    row: in_store[draw.stack].stack.spot.row,
    bales: draw.bales,
  })

  bales_to_buy = to_buy.sum(each => each.bales)
  Plan {
    first_day: season.first,
    last_day: season.last,
    bales_for_sale: stack_plans.sum(each => each.for_sale),
    bales_to_buy,
    bales_to_buy_if_unblocked: fewer_if_unblocked(
      schedule.yard.stacks, season, bought_lb, bales_to_buy,
    ),
    bales_reserved_for_calving: stack_plans.sum(each => each.for_calving),
    missing_needs: season.gaps,
    to_buy,
    stacks: stack_plans,
    feedings,
  }
}

fn herd_name(on_farm: [Herd], id: Int) -> Text {
  herd =
    on_farm.first_where(each => each.id.value == id) else panic("a season has only these herds")
  herd.name
}

fn plan_stacks(in_store: [Named], schedule: Schedule, season: Season) -> List<StackPlan> {
  (yard, today) = (schedule.yard, season.first.day_number())
  for_sale = market.for_sale(schedule, season)
  var for_calving: List<Int> = List.filled(in_store.size, 0)
  for draw in yard.draws {
    if draw.need.stage is :near_calving { for_calving[draw.stack] += draw.bales }
  }

  List.filled_by(in_store.size, at => {
    stack = in_store[at].stack
    StackPlan {
      id: stack.id,
      cutting: in_store[at].cutting,
      place: in_store[at].place,
      row: stack.spot.row,
      is_tested: stack.analysis is not none,
      stays_blocked: yard.is_blocked(at),
      bales: stack.bales,
      for_calving: for_calving[at],
      for_other_herds: stack.bales - yard.left[at] - for_calving[at],
      for_sale: for_sale[at],
      unused: yard.left[at] - for_sale[at],
      sell_from: if for_sale[at] > 0 {
        Date.from_day_number(market.free_from(yard, at, today))
      } else {
        none
      },
    }
  })
}

// The bales to buy if every stack could be reached, provided that's under `as_stacked`.
fn fewer_if_unblocked(
  stored: [Stack],
  season: Season,
  bought_lb: BoughtPounds,
  as_stacked: Int,
) -> Int? {
  if as_stacked == 0 or not stored.any(stack => stack.is_blocked_among(stored)) { return none }

  in_reach = stored.map(stack => Stack { ..stack, spot: Spot { ..stack.spot, row: 1 } })
  shortages = planner.best_schedule(in_reach, season.needs).shortages
  bales = market.purchases(shortages).sum(purchase => purchase.bales(bought_lb))
  if bales < as_stacked { bales } else { none }
}
