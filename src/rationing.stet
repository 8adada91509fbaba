// Saves hay for the animals that will need it most. Whenever a schedule leaves a herd short after a
// less needy one has had hay that would suit it, that hay is reserved and the days are run again.
import time { DayNumber }
import ./feeding { Schedule, Shortage }
import ./hay { Need, Stack, never_overlap }
import ./nutrition { Stage }
import ./promises { Promises }
import ./reserves { Limit, Reserves }
import ./weights { Balance, bales_for }
import ./yard { Draw, Yard }

// No herd goes short on a day after a herd at a lower stage has had a bale that would suit it then.
pub spec fn is_fair(schedule: Schedule) -> Bool {
  every shortage in schedule.shortages {
    every draw in schedule.yard.draws {
      every day: DayNumber {
        if shortage.first <= day <= shortage.last
            and draw.day <= day
            and Int(draw.need.stage) < Int(shortage.need.stage) {
          not schedule.yard.stacks[draw.stack].suits(shortage.need, day)
        }
      }
    }
  }
}

// A schedule, with the order and the reserves that led to it.
pub data Rationed { schedule: Schedule, preferred: List<Size>, held: Reserves }

// Each round runs all the days again, so this is what limits how long rationing takes.
const max_rounds = 140

// These first rounds take back only what a herd lacks, which is enough on most farms.
const exact_rounds = 100

// Another herd may eat what's taken back before the hungry one can. So each later round takes back
// twice as much extra, and the last holds everything. idle_hay gives out what wasn't needed.
pub fn ration(start: Yard, needs: [Need], preferred: [Size], take held: Reserves) -> Rationed {
  require start.draws.is_empty()
  proved require never_overlap(needs)
  claim is_fair(result.schedule) and result.schedule.is_for(start, needs)
  claim result.schedule.excuses.is_empty()
  claim feeding.schedule.calls.size <= max_rounds

  for round in 1..max_rounds {
    schedule = feeding.schedule(start, needs, preferred, held, Promises(start.stacks.size))
    if not is_anyone_deprived(schedule) {
      return Rationed { schedule, preferred: copy preferred, held }
    }

    extra = if round <= exact_rounds { 0 } else { 1 << (round - exact_rounds) }
    reserve_more(edit held, schedule, extra)
  }

  hold_everything(start, needs, preferred, held)
}

// No herd may have any hay that a needier one could eat, until that one's need is over.
fn hold_everything(start: Yard, needs: [Need], preferred: [Size], take held: Reserves) -> Rationed {
  require start.draws.is_empty()
  proved require never_overlap(needs)
  claim is_fair(result.schedule) and result.schedule.is_for(start, needs)
  claim result.schedule.excuses.is_empty()

  for need in needs {
    for at, stack in start.stacks {
      if not stack.is_as_good_as(need.least) { continue }
      held.add(at, Limit { held_for: need.stage, through: need.last, bales: 0 })
    }
  }

  schedule = feeding.schedule(start, needs, preferred, held, Promises(start.stacks.size))
  if is_anyone_deprived(schedule) { panic("no herd has had hay that a needier one could eat") }
  Rationed { schedule, preferred: copy preferred, held }
}

pub fn is_anyone_deprived(schedule: Schedule) -> Bool {
  claim result or is_fair(schedule)

  schedule.shortages.any(shortage => {
    schedule.yard.draws.any(draw => deprives(schedule.yard, draw, shortage))
  })
}

fn deprives(yard: Yard, draw: Draw, shortage: Shortage) -> Bool {
  draw.need.stage.is_below(shortage.need.stage)
    and draw.day <= shortage.last
    and would_help(yard.stacks[draw.stack], shortage)
}

// Hay never improves, so if it suits on any day of a shortage, it suits on the first.
pub fn would_help(stack: Stack, shortage: Shortage) -> Bool {
  stack.suits(shortage.need, shortage.first)
}

fn reserve_more(edit held: Reserves, schedule: Schedule, extra: Size) {
  yard = schedule.yard
  var first_fed = List.filled(yard.stacks.size, Int.max_value())
  for draw in reverse yard.draws { first_fed[draw.stack] = draw.day }

  // The draws of less needy herds. No herd is less needy than those on maintenance.
  var to_others = yard.draws
  for stage in Stage.all[1..].reversed() {
    to_others.retain(draw => draw.need.stage.is_below(stage) and draw.bales > 0)
    for shortage in schedule.shortages {
      if shortage.need.stage != stage { continue }
      helps = List.filled_by(yard.stacks.size, at => {
        first_fed[at] <= shortage.last and would_help(yard.stacks[at], shortage)
      })

      in_time = to_others.partition_point(draw => draw.day <= shortage.last)
      take_back(edit to_others[..in_time], yard, shortage, helps, extra)

      // Every stack that has been opened and would help is limited, and not only those that gave
      // bales back. Otherwise the other herds would move on to the next, at a round for each.
      for stack, bales in bales_by_stack(to_others[..in_time], yard) {
        if helps[stack] {
          held.add(stack, Limit { held_for: stage, through: shortage.last, bales })
        }
      }
    }
  }
}

// Takes the latest bales first, since they're the least likely to have opened a row for anyone.
fn take_back(edit draws: [Draw], yard: Yard, shortage: Shortage, helps: [Bool], extra: Size) {
  var lacking: Balance = shortage.pounds, more = extra
  for at in reverse 0..draws.size {
    if lacking <= 0 and more == 0 { return }
    if not helps[draws[at].stack] { continue }

    per_bale = yard.stacks[draws[at].stack].pounds_per_bale(shortage.last)
    wanted = if per_bale == 0 { draws[at].bales } else { bales_for(max(lacking, 0), per_bale) }
    bales = min(wanted + more, draws[at].bales)
    draws[at].bales -= bales
    lacking -= bales * per_bale
    more -= max(bales - wanted, 0)
  }
}

fn bales_by_stack(draws: [Draw], yard: Yard) -> List<Int> {
  var bales: List<Int> = List.filled(yard.stacks.size, 0)
  for draw in draws { bales[draw.stack] += draw.bales }
  bales
}
