// Hay is idle if a herd goes short beside it, and nobody ever eats it. Rationing can reserve more
// than the needier herds go on to eat, so this gives the rest to the herds that are short.
import time { DayNumber }
import ./feeding { Schedule, Shortage }
import ./hay { Need, Stack, never_overlap }
import ./promises { Promises }
import ./rationing { Rationed, is_fair }
import ./reserves { Limit, Reserves }
import ./yard { Yard, bales_taken }

// A herd goes short on a day only if every stack that suits it, and that nothing blocks that
// morning, is fed out by the end.
pub spec fn leaves_none(schedule: Schedule) -> Bool {
  every shortage in schedule.shortages {
    every at, stack in schedule.yard.stacks {
      every day: DayNumber {
        if shortage.first <= day <= shortage.last
            and stack.suits(shortage.need, day)
            and is_clear_by(schedule.yard, stack, day) {
          bales_taken(schedule.yard.draws, at) == stack.bales
        }
      }
    }
  }
}

// Whether all that stood in front of a stack was fed before `day`.
pub spec fn is_clear_by(yard: Yard, stack: Stack, day: Int) -> Bool {
  every front, other in yard.stacks {
    if other.spot.is_in_front_of(stack.spot) {
      bales_taken(yard.draws, front) == other.bales and is_fed_before(yard, front, day)
    }
  }
}

spec fn is_fed_before(yard: Yard, stack: Int, day: Int) -> Bool {
  every draw in yard.draws {
    if draw.stack == stack and draw.bales > 0 { draw.day < day }
  }
}

spec fn is_settled(schedule: Schedule, start: Yard, needs: [Need]) -> Bool {
  is_fair(schedule) and leaves_none(schedule) and schedule.is_for(start, needs)
}

// A schedule with no idle hay is returned as it is.
//
// The last resort may give a herd a bale before it has finished the one before. It always works,
// since no feeding is moved or dropped, and each pass feeds the neediest herd that's beside idle
// hay.
pub fn feed_out(start: Yard, needs: [Need], rationed: Rationed) -> Schedule {
  require start.draws.is_empty()
  proved require never_overlap(needs)
  proved require is_fair(rationed.schedule) and rationed.schedule.is_for(start, needs)
  proved require rationed.schedule.excuses.is_empty()
  claim is_settled(result, start, needs)

  // A bale is only put out early in the last resort, and for a herd that rationing had left short.
  claim result.excuses.is_empty()
    or (feed_out_as_needed(start, needs, rationed) is none
      and result.excuses == rationed.schedule.shortages)
  claim result.pounds_short() <= rationed.schedule.pounds_short()

  feed_out_as_needed(start, needs, rationed)
    else top_up(start, needs, rationed, excuses: rationed.schedule.shortages)
    else panic("no herd is worse off when every promise is kept")
}

// Most farms take one try, and those that fill every quota have taken about 25.
const max_tries = 40

// A herd that's topped up opens its later bales later, which can leave a row blocked when another
// herd needs it. Then the idle bales are taken off the reserves, and the hay is rationed again.
// That can go round in circles, and returns none if it does.
pub fn feed_out_as_needed(start: Yard, needs: [Need], first: Rationed) -> Schedule? {
  require start.draws.is_empty()
  proved require never_overlap(needs)
  proved require is_fair(first.schedule) and first.schedule.is_for(start, needs)
  proved require first.schedule.excuses.is_empty()
  claim if result is some(found) { is_settled(found, start, needs) and found.excuses.is_empty() }
  claim if result is some(found) { found.pounds_short() <= first.schedule.pounds_short() }

  var rationed = first
  for _ in 0..max_tries {
    // Rationing again can change which rows are opened, and needier herds mustn't pay for that.
    if top_up(start, needs, rationed, excuses: []) is some(found)
        and found.pounds_short() <= first.schedule.pounds_short() {
      return found
    }

    rationed = rationing.ration(start, needs, rationed.preferred, release_idle(rationed))
  }

  none
}

fn release_idle(rationed: Rationed) -> Reserves {
  var held = copy rationed.held
  for at, idle in find_idle(rationed.schedule) {
    shortage = idle else continue
    (stack, bales) = (rationed.schedule.yard.stacks[at], rationed.schedule.yard.left[at])
    held.release(at, shortage.need, shortage.last, bales)
    held.shares.add_room(stack, shortage.need, stack.pounds_per_bale(shortage.first) * bales)
  }

  held
}

// Repeats a schedule's feedings, and makes up its shortages from the bales that it left. Each pass
// may open rows or end holds for the next. Returns none if a pass leaves any herd worse off.
fn top_up(start: Yard, needs: [Need], rationed: Rationed, excuses: [Shortage]) -> Schedule? {
  require start.draws.is_empty()
  proved require never_overlap(needs)
  proved require is_fair(rationed.schedule) and rationed.schedule.is_for(start, needs)
  proved require rationed.schedule.excuses.is_empty()
  claim if result is some(found) { is_settled(found, start, needs) }
  claim if result is some(found) { found.excuses.is_empty() or found.excuses == excuses }
  claim if result is some(found) { found.pounds_short() <= rationed.schedule.pounds_short() }

  var schedule = rationed.schedule
  while find_idle(schedule).any(idle => idle is not none) {
    held = hold_for_neediest(start.stacks, schedule.shortages)
    promised = Promises(start.stacks.size, schedule.yard.draws, excuses)
    next = feeding.schedule(start, needs, rationed.preferred, held, promised)
    if not is_better(next, schedule) or rationing.is_anyone_deprived(next) { return none }
    schedule = next
  }

  schedule
}

// No herd may take what would help a needier one with its shortage.
fn hold_for_neediest(stacks: [Stack], shortages: [Shortage]) -> Reserves {
  var held = Reserves(stacks.size)
  for shortage in shortages {
    for at, stack in stacks {
      if not rationing.would_help(stack, shortage) { continue }
      held.add(at, Limit { held_for: shortage.need.stage, through: shortage.last, bales: 0 })
    }
  }

  held
}

// Less is lacking, and no herd goes short on a day when it didn't before.
fn is_better(after: Schedule, before: Schedule) -> Bool {
  after.pounds_short() < before.pounds_short() and after.shortages.all(now => {
    before.shortages.any(
      was => was.need == now.need and was.first <= now.first and now.last <= was.last
    )
  })
}

// For each stack that's idle, the neediest of the shortages that it would help with.
fn find_idle(schedule: Schedule) -> List<Shortage?> {
  claim result.any(idle => idle is not none) or leaves_none(schedule)

  yard = schedule.yard
  clear_days = first_clear_days(yard)
  List.filled_by(yard.stacks.size, at => {
    if yard.left[at] == 0 or yard.is_blocked(at) { return none }
    neediest_helped(schedule.shortages, yard.stacks[at], from: clear_days[at])
  })
}

fn neediest_helped(shortages: [Shortage], stack: Stack, from: Int) -> Shortage? {
  claim result is not none or every shortage in shortages {
    every day: DayNumber {
      if from <= day and shortage.first <= day <= shortage.last {
        not stack.suits(shortage.need, day)
      }
    }
  }

  shortages
    .filter(each => from <= each.last and stack.suits(each.need, max(each.first, from)))
    .max_by(each => (Int(each.need.stage), each.last))
}

// For each stack, the day after the last feeding from a row in front of it.
fn first_clear_days(yard: Yard) -> List<Int> {
  claim result.size == yard.stacks.size
  claim every at, stack in yard.stacks {
    every day: DayNumber {
      if is_clear_by(yard, stack, day) { result[at] <= day }
    }
  }

  var fed_before = List.filled(yard.stacks.size, Int.min_value())
  for draw in yard.draws {
    invariant every at in 0..yard.stacks.size {
      every day: DayNumber {
        if is_fed_before(yard, at, day) { fed_before[at] <= day }
      }
    }

    if draw.bales > 0 { fed_before[draw.stack] = draw.day + 1 }
  }

  yard.stacks.map(stack => latest_in_front(yard.stacks, fed_before, stack))
}

fn latest_in_front(stacks: [Stack], days: [Int], stack: Stack) -> Int {
  require days.size == stacks.size
  claim result == Int.min_value() or any front, other in stacks {
    other.spot.is_in_front_of(stack.spot) and result == days[front]
  }

  var day = Int.min_value()
  for front, other in stacks {
    if other.spot.is_in_front_of(stack.spot) { day = max(day, days[front]) }
  }

  day
}
