// Hay that's held for needier animals, as limits on what the others may take from each stack, and
// as shares of each quality.
import time { DayNumber }
import ./hay { Bales, Need }
import ./nutrition { Stage }
import ./shares { Shares }

// Herds at a stage below `held_for` may take only `bales` between them, up to the end of `through`.
pub data Limit { held_for: Stage, through: DayNumber, bales: Int }

pub fn Limit.applies_to(self, need: Need, day: DayNumber) -> Bool {
  need.stage.is_below(@held_for) and day <= @through
}

fn Limit.is_as_tight_as(self, other: Limit) -> Bool {
  not @held_for.is_below(other.held_for) and @through >= other.through and @bales <= other.bales
}

pub type Reserves { limits: List<List<Limit>>, pub shares: Shares }

pub fn Reserves.new(stack_count: Size, take shares: Shares = Shares()) -> Reserves {
  Reserves { limits: List.filled(stack_count, List<Limit>()), shares }
}

pub fn Reserves.add(edit self, stack: Size, limit: Limit) {
  edit limits = @limits[stack]
  if limits.any(each => each.is_as_tight_as(limit)) { return }
  limits.retain(each => not limit.is_as_tight_as(each))
  limits.push(limit)
}

pub spec fn Reserves.allows_any(self, stack: Size, need: Need, day: DayNumber) -> Bool {
  stack < @limits.size and every limit in @limits[stack] {
    if limit.applies_to(need, day) { limit.bales > 0 }
  }
}

// How many of the `wanted` bales a herd may take.
pub fn Reserves.allowed(self, stack: Size, need: Need, day: DayNumber, wanted: Bales) -> Bales {
  claim result <= wanted
  claim if wanted > 0 { (result > 0) == @allows_any(stack, need, day) }

  var bales = wanted
  for limit in @limits[stack] {
    if limit.applies_to(need, day) { bales = min(bales, limit.bales) }
  }

  bales
}

pub fn Reserves.use_up(edit self, stack: Size, need: Need, day: DayNumber, bales: Bales) {
  for edit limit in @limits[stack] {
    if limit.applies_to(need, day) { limit.bales -= bales }
  }
}

// Raises each limit that applies to a need on `day`.
pub fn Reserves.release(edit self, stack: Size, need: Need, day: DayNumber, bales: Bales) {
  for edit limit in @limits[stack] {
    if limit.applies_to(need, day) { limit.bales += bales }
  }
}
