// What a schedule leaves to sell, and what it leaves to buy.
import time { DayNumber }
import ./feeding { Schedule, Shortage }
import ./hay { Bales, Need, Stack }
import ./nutrition { Quality }
import ./planner
import ./season { Season }
import ./spells
import ./weights { Balance, Pounds, bales_for }
import ./yard { Draw, Yard, bales_taken }

// No bale is both fed and sold, and whatever stands in front of one that's sold is fed or sold too.
// None that's doubted is sold.
pub spec fn can_be_sold(yard: Yard, sale: [Bales]) -> Bool {
  sale.size == yard.stacks.size and every at, stack in yard.stacks {
    sale[at] + bales_taken(yard.draws, at) <= stack.bales
      and (not stack.is_doubted or sale[at] == 0)
      and every front, other in yard.stacks {
        if sale[at] > 0 and other.spot.is_in_front_of(stack.spot) {
          sale[front] + bales_taken(yard.draws, front) == other.bales
        }
      }
  }
}

// Returns how many bales of each stack can be sold.
//
// A sale opens rows, so the next plan may choose differently, and once in a while it chooses worse.
// So the plan is tried without the bales, and some are kept if it would then ask for hay.
pub fn for_sale(schedule: Schedule, season: Season) -> List<Bales> {
  claim can_be_sold(schedule.yard, result)

  // Nothing is sold while a herd goes short, or has a month left out, which may be when it calves.
  claim if not schedule.shortages.is_empty() or not season.gaps.is_empty() {
    every bales in result { bales == 0 }
  }

  // The farm that the sale leaves has nothing to buy.
  claim result.all(bales => bales == 0) or can_do_without(schedule.yard, result, season)

  // All the spare hay is offered, if the farm can do without it.
  claim if schedule.shortages.is_empty() and season.gaps.is_empty() {
    spare = surplus(schedule.yard, season.first.day_number())
    result == spare or not can_do_without(schedule.yard, spare, season)
  }

  yard = schedule.yard
  if not schedule.shortages.is_empty() or not season.gaps.is_empty() {
    return List.filled(yard.stacks.size, Bales(0))
  }

  var sale = surplus(yard, season.first.day_number()), step: Bales = 1
  while sale.any(bales => bales > 0) {
    next = planner.best_schedule(after_sale(yard.stacks, sale), yard.in_feeders, season.needs)
    shortage = next.shortages.first() else break
    keep_back(edit sale, yard, shortage.need, step)
    step = min(step * 2, hay.max_bales)
  }

  sale
}

// It's only for claims.
fn can_do_without(yard: Yard, sale: [Bales], season: Season) -> Bool {
  planner.best_schedule(after_sale(yard.stacks, sale), yard.in_feeders, season.needs).shortages
    .is_empty()
}

fn after_sale(stacks: [Stack], sale: [Bales]) -> List<Stack> {
  claim every rest in result {
    any at, stack in stacks {
      at < sale.size
        and rest.bales == stack.bales - sale[at]
        and rest == Stack { ..stack, bales: rest.bales }
    }
  }

  claim every at, stack in stacks {
    sale[at] == stack.bales or result.has(Stack { ..stack, bales: stack.bales - sale[at] })
  }

  List
    .filled_by(stacks.size, at => Stack { ..stacks[at], bales: stacks[at].bales - sale[at] })
    .filter(stack => stack.bales > 0)
}

// Takes up to `bales` off the sale, from as far back as it can in hay that's good enough.
fn keep_back(edit sale: List<Bales>, yard: Yard, need: Need, bales: Bales) {
  proved require can_be_sold(yard, sale)
  claim can_be_sold(yard, sale)

  offered = List.filled_by(sale.size, at => Size(at)).filter(at => sale[at] > 0)
  kept = offered.max_by(at => (yard.stacks[at].is_as_good_as(need.least), yard.stacks[at].spot.row))
    else return

  sale = List.filled_by(sale.size, at => {
    if at == kept { return Bales(max(sale[at] - bales, 0)) }
    if yard.stacks[kept].spot.is_in_front_of(yard.stacks[at].spot) { Bales(0) } else { sale[at] }
  })
}

fn surplus(yard: Yard, today: DayNumber) -> List<Bales> {
  claim can_be_sold(yard, result)
  claim if yard.stacks.all(stack => stack.pounds_per_bale(today) > 0) { result == yard.left }

  List.filled_by(yard.stacks.size, at => if can_go(yard, at, today) {
    yard.left[at]
  } else {
    Bales(0)
  })
}

// Hay that's untested, doubted or wholly spoiled stays where it is, as does all that's behind it.
fn can_go(yard: Yard, stack: Size, today: DayNumber) -> Bool {
  require stack < yard.stacks.size

  every at, other in yard.stacks {
    has_to_go = at == stack or other.spot.is_in_front_of(yard.stacks[stack].spot)
    not has_to_go or yard.left[at] == 0 or other.pounds_per_bale(today) > 0
  }
}

// Whether `day` has the last feeding from a row in front of a stack, or is today if there's none.
pub spec fn is_freed_on(yard: Yard, stack: Int, day: Int, today: Int) -> Bool {
  if yard.draws.any(draw => is_from_the_front(yard, draw, stack)) {
    yard.draws.all(draw => not is_from_the_front(yard, draw, stack) or draw.day <= day)
      and yard.draws.any(draw => is_from_the_front(yard, draw, stack) and draw.day == day)
  } else {
    day == today
  }
}

spec fn is_from_the_front(yard: Yard, draw: Draw, stack: Int) -> Bool {
  0 <= stack < yard.stacks.size
    and draw.stack < yard.stacks.size
    and yard.stacks[draw.stack].spot.is_in_front_of(yard.stacks[stack].spot)
}

pub fn free_from(yard: Yard, stack: Size, today: DayNumber) -> DayNumber {
  require stack < yard.stacks.size
  claim is_freed_on(yard, stack, result, today)

  spot = yard.stacks[stack].spot
  last = yard.draws.last_where(draw => yard.stacks[draw.stack].spot.is_in_front_of(spot))
  last?.day else today
}

pub type BoughtPounds = Int where 10 <= it <= 5_000

// What a herd lacks in one spell, which begins on `spell_from`.
pub data Purchase {
  herd_id: Int,
  least: Quality,
  spell_from: DayNumber,
  needed_by: DayNumber,
  pounds: Pounds,
}

spec fn Purchase.is_for(self, shortage: Shortage, needs: [Need]) -> Bool {
  shortage.is_of(@herd_id, @least)
    and @spell_from == spells.start_of(needs, shortage.need, shortage.need.first)
}

// Each shortage is bought for in time, and each purchase is all that its herd lacks in its spell.
pub spec fn are_for(bought: [Purchase], shortages: [Shortage], needs: [Need]) -> Bool {
  shortages.all(shortage => {
    bought.any(each => each.is_for(shortage, needs) and each.needed_by <= shortage.first)
  })
    and every at, each in bought {
      each.pounds == shortages.sum(shortage => if each.is_for(shortage, needs) {
        shortage.pounds
      } else {
        0
      }) and bought[..at].all(other => not other.is_in(each.herd_id, each.least, each.spell_from))
    }
}

fn Purchase.is_in(self, herd_id: Int, least: Quality, spell_from: DayNumber) -> Bool {
  @herd_id == herd_id and @least == least and @spell_from == spell_from
}

// Returns one for each spell that has a shortage, with the most urgent first, as `shortages` has
// them.
pub fn purchases(shortages: [Shortage], needs: [Need]) -> List<Purchase> {
  claim result.sum(each => each.pounds) == shortages.sum(each => each.pounds)
  claim are_for(result, shortages, needs)

  var found = List<Purchase>()
  for done, shortage in shortages {
    invariant are_for(found, shortages[..done], needs)

    (herd_id, least) = (shortage.need.herd_id, shortage.need.least)
    spell_from = spells.first_day(needs, shortage.need)
    match found.find_where(each => each.is_in(herd_id, least, spell_from)) {
      some(at) => {
        found[at].pounds += shortage.pounds
        found[at].needed_by = min(found[at].needed_by, shortage.first)
      }
      none => found.push(Purchase {
        herd_id,
        least,
        spell_from,
        needed_by: shortage.first,
        pounds: shortage.pounds,
      })
    }
  }

  found
}

pub fn Purchase.bales(self, pounds_per_bale: BoughtPounds) -> Int {
  claim @pounds <= Balance(result * pounds_per_bale) < @pounds + Balance(pounds_per_bale)

  bales_for(@pounds, Pounds(pounds_per_bale))
}

pub fn bales_to_buy(schedule: Schedule, bought_lb: BoughtPounds) -> Int {
  purchases(schedule.shortages, schedule.needs).sum(purchase => purchase.bales(bought_lb))
}
