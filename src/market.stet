// What a schedule leaves to sell, and what it leaves to buy.
import time { DayNumber }
import ./feeding { Schedule, Shortage }
import ./hay { Bales }
import ./nutrition { Quality }
import ./yard { Yard, bales_taken }

// Returns how many bales of each stack can be sold. `are_needs_known` is false if a herd has a
// month with no need entered, since that may be the month in which it calves.
pub fn for_sale(schedule: Schedule, are_needs_known: Bool, today: DayNumber) -> List<Bales> {
  claim result.size == schedule.yard.stacks.size

  // Nothing is sold while a herd goes short, or might.
  claim if not schedule.shortages.is_empty() or not are_needs_known {
    every bales in result { bales == 0 }
  }

  // No bale is both fed and sold.
  claim every at, stack in schedule.yard.stacks {
    result[at] + bales_taken(schedule.yard.draws, at) <= stack.bales
  }

  // Whatever stands in front of a bale that's for sale is fed or sold too.
  claim every at, stack in schedule.yard.stacks {
    every front, other in schedule.yard.stacks {
      if result[at] > 0 and other.spot.is_in_front_of(stack.spot) {
        result[front] + bales_taken(schedule.yard.draws, front) == other.bales
      }
    }
  }

  // If everyone is fed, and all of the hay is tested and sound, then all that's left is for sale.
  claim if schedule.shortages.is_empty()
      and are_needs_known
      and schedule.yard.stacks.all(stack => stack.pounds_per_bale(today) > 0) {
    result == schedule.yard.left
  }

  yard = schedule.yard
  has_surplus = schedule.shortages.is_empty() and are_needs_known
  List.filled_by(yard.stacks.size, at => {
    if has_surplus and can_go(yard, at, today) { yard.left[at] } else { Bales(0) }
  })
}

// Hay that's untested or wholly spoiled stays where it is, and so does all that's behind it.
fn can_go(yard: Yard, stack: Size, today: DayNumber) -> Bool {
  require stack < yard.stacks.size

  every at, other in yard.stacks {
    has_to_go = at == stack or other.spot.is_in_front_of(yard.stacks[stack].spot)
    not has_to_go or yard.left[at] == 0 or other.pounds_per_bale(today) > 0
  }
}

// The day on which the herds finish with the rows in front of a stack.
pub fn free_from(yard: Yard, stack: Size, today: DayNumber) -> DayNumber {
  require stack < yard.stacks.size

  spot = yard.stacks[stack].spot
  last = yard.draws.last_where(draw => yard.stacks[draw.stack].spot.is_in_front_of(spot))
  last?.day else today
}

pub type BoughtPounds = Int where 10 <= it <= 5_000

pub data Purchase { herd_id: Int, least: Quality, needed_by: DayNumber, pounds: Size }

// Returns one for each herd and quality, with the most urgent first, as `shortages` has them.
pub fn purchases(shortages: [Shortage]) -> List<Purchase> {
  claim result.sum(each => each.pounds) == shortages.sum(each => each.pounds)

  var found = List<Purchase>()
  for done, shortage in shortages {
    invariant found.sum(each => each.pounds) == shortages[..done].sum(each => each.pounds)

    (herd_id, least) = (shortage.need.herd_id, shortage.need.least)
    match found.find_where(each => each.herd_id == herd_id and each.least == least) {
      some(at) => found[at].pounds += shortage.pounds
      none =>
        found.push(Purchase { herd_id, least, needed_by: shortage.first, pounds: shortage.pounds })
    }
  }

  found
}

pub fn Purchase.bales(self, pounds_per_bale: BoughtPounds) -> Int {
  claim @pounds <= result * pounds_per_bale < @pounds + pounds_per_bale

  @pounds.ceil_div(pounds_per_bale)
}
