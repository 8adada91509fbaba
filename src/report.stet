// A plan as people read it, with names and dates.
import json { Json }
import time { Date, DayNumber }
import ./feeding { Schedule, Shortage, feeders_of, goes_short }
import ./hay { Bales, InFeeders, Spot, Stack }
import ./herds { Herd }
import ./market { BoughtPounds, Purchase }
import ./nutrition { Quality }
import ./planner
import ./season { Gap, Season }
import ./stacks { Named }
import ./yard { Draw, Yard, bales_taken }

pub data Plan is Json {
  first_day: Date,
  last_day: Date,
  bales_for_sale: Int,
  bales_to_buy: Int,
  bales_to_buy_if_unblocked: Int?,  // Only given if moving rows out of the way would save some.
  bales_reserved_for_calving: Int,
  missing_needs: List<Gap>,
  to_buy: List<ToBuy>,
  stacks: List<StackPlan>,
  feedings: List<Feeding>,
}

// The figures of a plan that a list of moves promises.
pub data Totals is Json {
  bales_to_buy: Int,
  to_buy: List<ToBuy>,
  bales_for_sale: Int,
  bales_reserved_for_calving: Int,
  missing_needs: List<Gap>,
}

pub data ToBuy { herd_id: Int, herd: Text, bales: Int, at_least: Quality, needed_by: Date }

// The four counts after `bales` add up to it.
pub data StackPlan {
  id: Int,
  cutting: Text,
  place: Text,
  row: Int,
  is_tested: Bool,
  stays_blocked: Bool,
  bales: Int,
  for_calving: Int,
  for_other_herds: Int,
  for_sale: Int,
  unused: Int,
  sell_from: Date?,
}

pub data Feeding {
  day: Date,
  herd_id: Int,
  herd: Text,
  stack_id: Int,
  place: Text,
  row: Int,
  bales: Int,
}

// Whether a plan says what a schedule does, so that the schedule's claims are true of the reply.
spec fn Plan.reports(
  self,
  schedule: Schedule,
  bought: [Purchase],
  season: Season,
  bought_lb: BoughtPounds,
) -> Bool {
  are_the_draws(@feedings, schedule.yard)
    and are_the_stacks(@stacks, schedule.yard, season.first.day_number())
    and market.are_for(bought, schedule.shortages, season.needs)
    and are_the_purchases(@to_buy, bought, bought_lb)
    and @bales_reserved_for_calving == @stacks.sum(line => line.for_calving)
    and @bales_for_sale == @stacks.sum(line => line.for_sale)
    and @bales_to_buy == @to_buy.sum(line => line.bales)
    and (@first_day, @last_day) == (season.first, season.last)
    and @missing_needs == season.gaps
}

pub spec fn Plan.has_totals(self, promised: Totals) -> Bool {
  @bales_to_buy == promised.bales_to_buy
    and @to_buy == promised.to_buy
    and @bales_for_sale == promised.bales_for_sale
    and @bales_reserved_for_calving == promised.bales_reserved_for_calving
    and @missing_needs == promised.missing_needs
}

spec fn are_the_draws(feedings: [Feeding], yard: Yard) -> Bool {
  feedings.size == yard.draws.size and every at, draw in yard.draws {
    feeding = feedings[at]
    draw.stack < yard.stacks.size
      and feeding.day.day_number() == draw.day
      and feeding.herd_id == draw.need.herd_id
      and feeding.stack_id == yard.stacks[draw.stack].id
      and feeding.row == yard.stacks[draw.stack].spot.row
      and feeding.bales == draw.bales
  }
}

spec fn are_the_stacks(lines: [StackPlan], yard: Yard, today: Int) -> Bool {
  lines.size == yard.stacks.size and every at, stack in yard.stacks {
    line = lines[at]
    (line.id, line.row, line.bales) == (stack.id, stack.spot.row, stack.bales)
      and line.for_calving == calving_bales(yard.draws, at)
      and line.for_calving + line.for_other_herds == bales_taken(yard.draws, at)
      and line.for_calving + line.for_other_herds + line.for_sale + line.unused == stack.bales
      and line.for_sale >= 0
      and line.unused >= 0
      and line.is_tested == (stack.analysis is not none)
      and if line.sell_from is some(day) {
        line.for_sale > 0 and market.is_freed_on(yard, at, day.day_number(), today)
      } else {
        line.for_sale == 0
      }
      and every front, other in yard.stacks {
        if line.for_sale > 0 and other.spot.is_in_front_of(stack.spot) { lines[front].unused == 0 }
      }
  }
}

spec fn leave_doubted_unused(lines: [StackPlan], in_store: [Named]) -> Bool {
  lines.size == in_store.size and every at, each in in_store {
    line = lines[at]
    if each.stack.is_doubted {
      (line.for_calving, line.for_other_herds, line.for_sale) == (0, 0, 0)
        and line.unused == each.stack.bales
    }
  }
}

spec fn calving_bales(draws: [Draw], stack: Int) -> Int {
  draws.sum(draw => if draw.stack == stack and draw.need.stage is :near_calving {
    draw.bales
  } else {
    0
  })
}

// Each purchase is in the one line for its herd and quality, and in time. Each is rounded up by
// itself, so it has less than a bale to spare.
spec fn are_the_purchases(to_buy: [ToBuy], bought: [Purchase], bought_lb: BoughtPounds) -> Bool {
  bought.all(purchase => {
    to_buy.any(line => line.is_for(purchase) and line.needed_by.day_number() <= purchase.needed_by)
  })
    and every at, line in to_buy {
      line.bales == bought.sum(each => if line.is_for(each) { each.bales(bought_lb) } else { 0 })
        and to_buy[..at].all(
          other => (other.herd_id, other.at_least) != (line.herd_id, line.at_least)
        )
    }
}

spec fn ToBuy.is_for(self, purchase: Purchase) -> Bool {
  @herd_id == purchase.herd_id and @at_least == purchase.least
}

pub fn plan(
  in_store: [Named],
  in_feeders: InFeeders,
  on_farm: [Herd],
  season: Season,
  bought_lb: BoughtPounds,
) -> Plan {
  spec planned = planner.best_schedule(in_store.map(each => each.stack), in_feeders, season.needs)
  claim result.reports(
    planned,
    market.purchases(planned.shortages, season.needs),
    season,
    bought_lb,
  )
  claim every at, bales in market.for_sale(planned, season) { result.stacks[at].for_sale == bales }
  claim result.to_buy
    == list_to_buy(on_farm, market.purchases(planned.shortages, season.needs), bought_lb)
  claim result.bales_for_sale == bales_in(market.for_sale(planned, season))
  claim result.bales_reserved_for_calving == fed_for_calving(planned.yard).sum()
  claim identical(planned.yard.in_feeders, in_feeders)
  claim feeding.is_sparing_at_first(
    feeders_of(planned.yard, season.needs),
    season.first.day_number(),
  ) by {
    feeding.spares_the_first_day(planned, season.first.day_number())
  }

  // No doubted bale is fed, reserved or offered for sale.
  claim leave_doubted_unused(result.stacks, in_store)
  claim result.feedings.all(feeding => {
    in_store.any(each => each.stack.id == feeding.stack_id and not each.stack.is_doubted)
  })

  // If anything is for sale, the feedings leave no herd hungry on any day, and no month is left
  // out.
  claim if result.stacks.any(line => line.for_sale > 0) {
    season.gaps.is_empty() and every need in season.needs {
      every day: DayNumber {
        not goes_short(feeders_of(planned.yard, season.needs), need, day)
      }
    }
  }

  schedule = planner.best_schedule(in_store.map(each => each.stack), in_feeders, season.needs)
  stack_plans = plan_stacks(in_store, schedule, season)
  to_buy = list_to_buy(on_farm, market.purchases(schedule.shortages, season.needs), bought_lb)
  prove every need in season.needs {
    every day: DayNumber {
      if schedule.shortages.is_empty() {
        not goes_short(feeders_of(schedule.yard, season.needs), need, day)
      }
    }
  }

  bales_to_buy = to_buy.sum(each => each.bales)
  Plan {
    first_day: season.first,
    last_day: season.last,
    bales_for_sale: stack_plans.sum(each => each.for_sale),
    bales_to_buy,
    bales_to_buy_if_unblocked: fewer_if_unblocked(schedule.yard, season, bought_lb, bales_to_buy),
    bales_reserved_for_calving: stack_plans.sum(each => each.for_calving),
    missing_needs: season.gaps,
    to_buy,
    stacks: stack_plans,
    feedings: list_feedings(in_store, on_farm, schedule.yard),
  }
}

// It's for a caller that already has the schedule, which can take seconds to make.
pub fn totals(
  schedule: Schedule,
  on_farm: [Herd],
  season: Season,
  bought_lb: BoughtPounds,
) -> Totals {
  to_buy = list_to_buy(on_farm, market.purchases(schedule.shortages, season.needs), bought_lb)
  Totals {
    bales_to_buy: to_buy.sum(each => each.bales),
    to_buy,
    bales_for_sale: bales_in(market.for_sale(schedule, season)),
    bales_reserved_for_calving: fed_for_calving(schedule.yard).sum(),
    missing_needs: season.gaps,
  }
}

fn bales_in(sale: [Bales]) -> Int {
  claim result == sale.sum()

  sale.sum(bales => Int(bales))
}

fn list_to_buy(on_farm: [Herd], bought: [Purchase], bought_lb: BoughtPounds) -> List<ToBuy> {
  claim are_the_purchases(result, bought, bought_lb)

  var lines = List<ToBuy>()
  for done, purchase in bought {
    invariant are_the_purchases(lines, bought[..done], bought_lb)

    (bales, needed_by) = (purchase.bales(bought_lb), Date.from_day_number(purchase.needed_by))
    match lines.find_where(
      line => line.herd_id == purchase.herd_id and line.at_least == purchase.least
    ) {
      some(at) => {
        lines[at].bales += bales
        if purchase.needed_by < lines[at].needed_by.day_number() { lines[at].needed_by = needed_by }
      }
      none => lines.push(ToBuy {
        herd_id: purchase.herd_id,
        herd: herd_name(on_farm, purchase.herd_id),
        bales,
        at_least: purchase.least,
        needed_by,
      })
    }
  }

  lines
}

fn list_feedings(in_store: [Named], on_farm: [Herd], yard: Yard) -> List<Feeding> {
  proved require yard.stacks == in_store.map(each => each.stack)
  claim are_the_draws(result, yard)

  yard.draws.map(draw => Feeding {
    day: Date.from_day_number(draw.day),
    herd_id: draw.need.herd_id,
    herd: herd_name(on_farm, draw.need.herd_id),
    stack_id: in_store[draw.stack].stack.id,
    place: in_store[draw.stack].place,
    row: in_store[draw.stack].stack.spot.row,
    bales: draw.bales,
  })
}

fn herd_name(on_farm: [Herd], id: Int) -> Text {
  herd =
    on_farm.first_where(each => each.id.value == id) else panic("a season has only these herds")
  herd.name
}

fn plan_stacks(in_store: [Named], schedule: Schedule, season: Season) -> List<StackPlan> {
  proved require schedule.yard.stacks == in_store.map(each => each.stack)
  claim are_the_stacks(result, schedule.yard, season.first.day_number())
  claim leave_doubted_unused(result, in_store)
  claim every at, bales in market.for_sale(schedule, season) { result[at].for_sale == bales }
  claim if result.any(line => line.for_sale > 0) {
    schedule.shortages.is_empty() and season.gaps.is_empty()
  }

  (yard, today) = (schedule.yard, season.first.day_number())
  for_sale = market.for_sale(schedule, season)
  for_calving = fed_for_calving(yard)
  List.filled_by(in_store.size, at => {
    stack = in_store[at].stack
    StackPlan {
      id: stack.id,
      cutting: in_store[at].cutting,
      place: in_store[at].place,
      row: stack.spot.row,
      is_tested: stack.analysis is not none,
      stays_blocked: yard.is_blocked(at),
      bales: stack.bales,
      for_calving: for_calving[at],
      for_other_herds: stack.bales - yard.left[at] - for_calving[at],
      for_sale: for_sale[at],
      unused: yard.left[at] - for_sale[at],
      sell_from: if for_sale[at] > 0 {
        Date.from_day_number(market.free_from(yard, at, today))
      } else {
        none
      },
    }
  })
}

fn fed_for_calving(yard: Yard) -> List<Int> {
  claim result.size == yard.stacks.size
  claim every at, bales in result { bales == calving_bales(yard.draws, at) }

  var for_calving: List<Int> = List.filled(yard.stacks.size, 0)
  for draw in yard.draws {
    if draw.need.stage is :near_calving { for_calving[draw.stack] += draw.bales }
  }

  for_calving
}

// The bales to buy if every stack could be reached, provided that's under `as_stacked`.
fn fewer_if_unblocked(
  yard: Yard,
  season: Season,
  bought_lb: BoughtPounds,
  as_stacked: Int,
) -> Int? {
  claim if result is some(bales) { 0 <= bales < as_stacked }

  stored = yard.stacks
  if as_stacked == 0 or not stored.any(stack => stack.is_blocked_among(stored)) { return none }

  in_reach = stored.map(stack => Stack { ..stack, spot: Spot { ..stack.spot, row: 1 } })
  schedule = planner.best_schedule(in_reach, yard.in_feeders, season.needs)
  bales = market.bales_to_buy(schedule, bought_lb)
  if bales < as_stacked { bales } else { none }
}
