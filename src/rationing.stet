// Saves hay for the animals that will need it most. Whenever a schedule leaves a herd short after a
// less needy one has had hay that would suit it, that hay is reserved and the days are run again.
import time { DayNumber }
import ./feeding { Schedule, Shortage }
import ./hay { Need, Stack, never_overlap }
import ./promises { Promises }
import ./reserves { Limit, Reserves }
import ./weights { Balance, bales_for }
import ./yard { Draw, Yard }

// No herd goes short on a day after a herd at a lower stage has had a bale that would suit it then.
pub spec fn is_fair(schedule: Schedule) -> Bool {
  every shortage in schedule.shortages {
    every draw in schedule.yard.draws {
      every day: DayNumber {
        if shortage.first <= day <= shortage.last
            and draw.day <= day
            and Int(draw.need.stage) < Int(shortage.need.stage) {
          not schedule.yard.stacks[draw.stack].suits(shortage.need, day)
        }
      }
    }
  }
}

// A schedule, with the order and the reserves that led to it.
pub data Rationed { schedule: Schedule, preferred: List<Size>, held: Reserves }

// Each round runs all the days again, so this is what limits how long rationing takes.
const max_rounds = 140

// These first rounds take back only what a herd lacks, which is enough on most farms.
const exact_rounds = 100

// Another herd may eat what's taken back before the hungry one can. So each later round takes back
// twice as much extra, and the last holds everything. idle_hay gives out what wasn't needed.
pub fn ration(start: Yard, needs: [Need], preferred: [Size], take held: Reserves) -> Rationed {
  require start.draws.is_empty()
  proved require never_overlap(needs)
  claim is_fair(result.schedule) and result.schedule.is_for(start.stacks, needs)
  claim result.schedule.excuses.is_empty()
  claim feeding.schedule.calls.size <= max_rounds

  for round in 1..max_rounds {
    schedule = feeding.schedule(start, needs, preferred, held, Promises(start.stacks.size))
    if not is_anyone_deprived(schedule) {
      return Rationed { schedule, preferred: copy preferred, held }
    }

    extra = if round <= exact_rounds { 0 } else { 1 << (round - exact_rounds) }
    reserve_more(edit held, schedule, extra)
  }

  hold_everything(start, needs, preferred, held)
}

// No herd may have any hay that a needier one could eat, until that one's need is over.
fn hold_everything(start: Yard, needs: [Need], preferred: [Size], take held: Reserves) -> Rationed {
  require start.draws.is_empty()
  proved require never_overlap(needs)
  claim is_fair(result.schedule) and result.schedule.is_for(start.stacks, needs)
  claim result.schedule.excuses.is_empty()

  for need in needs {
    for at, stack in start.stacks {
      if not stack.is_as_good_as(need.least) { continue }
      held.add(at, Limit { held_for: need.stage, through: need.last, bales: 0 })
    }
  }

  schedule = feeding.schedule(start, needs, preferred, held, Promises(start.stacks.size))
  if is_anyone_deprived(schedule) { panic("no herd has had hay that a needier one could eat") }
  Rationed { schedule, preferred: copy preferred, held }
}

pub fn is_anyone_deprived(schedule: Schedule) -> Bool {
  claim result or is_fair(schedule)

  schedule.shortages.any(shortage => {
    schedule.yard.draws.any(draw => deprives(schedule.yard, draw, shortage))
  })
}

fn deprives(yard: Yard, draw: Draw, shortage: Shortage) -> Bool {
  draw.need.stage.is_below(shortage.need.stage)
    and draw.day <= shortage.last
    and would_help(yard.stacks[draw.stack], shortage)
}

// Hay never improves, so if it suits on any day of a shortage, it suits on the first.
pub fn would_help(stack: Stack, shortage: Shortage) -> Bool {
  stack.suits(shortage.need, shortage.first)
}

fn reserve_more(edit held: Reserves, schedule: Schedule, extra: Size) {
  yard = schedule.yard
  var draws = yard.draws
  for shortage in schedule.shortages.sorted_by(each => -Int(each.need.stage)) {
    if shortage.need.stage is :maintenance { break }  // No herd is less needy.

    helps = yard.stacks.map(stack => would_help(stack, shortage))
    in_time = draws.partition_point(draw => draw.day <= shortage.last)
    take_back(edit draws[..in_time], yard, shortage, helps, extra)

    // Every stack that would help is limited, and not only those that gave bales back. Otherwise
    // the other herds would move on to the next of them, and it would take a round for each.
    for stack, left in left_to_others(draws[..in_time], yard, shortage) {
      if not helps[stack] { continue }
      bales = left else continue
      held.add(stack, Limit { held_for: shortage.need.stage, through: shortage.last, bales })
    }
  }
}

// Takes the latest bales first, since they're the least likely to have opened a row for anyone.
fn take_back(edit draws: [Draw], yard: Yard, shortage: Shortage, helps: [Bool], extra: Size) {
  var lacking: Balance = shortage.pounds, more = extra
  for at in reverse 0..draws.size {
    if lacking <= 0 and more == 0 { return }
    if not (helps[draws[at].stack] and draws[at].need.stage.is_below(shortage.need.stage)) {
      continue
    }

    per_bale = yard.stacks[draws[at].stack].pounds_per_bale(shortage.last)
    wanted = if per_bale == 0 { draws[at].bales } else { bales_for(max(lacking, 0), per_bale) }
    bales = min(wanted + more, draws[at].bales)
    draws[at].bales -= bales
    lacking -= bales * per_bale
    more -= max(bales - wanted, 0)
  }
}

// For each stack that's drawn from, the bales that less needy herds still get.
fn left_to_others(draws: [Draw], yard: Yard, shortage: Shortage) -> List<Int?> {
  var bales: List<Int?> = List.filled(yard.stacks.size, none)
  for draw in draws {
    is_less_needy = draw.need.stage.is_below(shortage.need.stage)
    bales[draw.stack] = (bales[draw.stack] else 0) + if is_less_needy { draw.bales } else { 0 }
  }

  bales
}
