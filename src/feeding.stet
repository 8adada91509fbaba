// Goes through the days, and gives each herd whole bales until its day's need is met.
import time { DayNumber }
import ./hay { Bales, Need }
import ./reserves { Reserves }
import ./yard { Draw, Yard }

// The dry matter that a need lacks in all, over a run of days on each of which it lacks some.
pub data Shortage { need: Need, first: DayNumber, last: DayNumber, pounds: Size }

pub data Schedule { yard: Yard, shortages: List<Shortage> }

// What a herd had left of its last bale at the end of `day`.
data Leftover { stack: Size, pounds: Size, day: DayNumber }

// `preferred` lists the stacks in the order in which to try them. On each day the herds that need
// good feed most choose first.
pub fn schedule(
  take start: Yard,
  needs: [Need],
  preferred: [Size],
  take held: Reserves,
) -> Schedule {
  require start.draws.is_empty()
  claim result.yard.stacks == (old start).stacks

  var yard = start, leftovers = Map<Int, Leftover>(), shortages = List<Shortage>()
  first = needs.map(need => need.first).min() else return Schedule { yard, shortages }
  last = needs.map(need => need.last).max() else panic("there's a need")
  neediest_first = needs.sorted_by(need => -Int(need.stage))

  for day in first..last + 1 {
    invariant if yard.draws.last() is some(draw) { draw.day <= day }

    for need in neediest_first {
      if not need.first <= day <= need.last { continue }
      lacking = feed_herd(edit yard, edit leftovers, edit held, need, day, preferred)
      if lacking > 0 { add_shortage(edit shortages, need, day, lacking) }
    }
  }

  Schedule { yard, shortages }
}

// Returns the pounds that it couldn't find.
fn feed_herd(
  edit yard: Yard,
  edit leftovers: Map<Int, Leftover>,
  edit held: Reserves,
  need: Need,
  day: DayNumber,
  preferred: [Size],
) -> Size {
  proved require if yard.draws.last() is some(draw) { draw.day <= day }
  claim if yard.draws.last() is some(draw) { draw.day <= day }
  claim yard.stacks == (old yard).stacks

  var lacking: Int = need.daily_lb
  if leftovers.get(need.herd_id) is some(leftover) and leftover.is_usable(yard, need, day) {
    lacking -= leftover.pounds
    if lacking <= 0 {
      leftovers[need.herd_id] = Leftover { ..leftover, pounds: -lacking, day }
      return 0
    }
  }

  // A draw can open a row that's earlier in `preferred`, so each search starts from the top.
  while lacking > 0 {
    stack = preferred.first_where(each => {
      yard.can_feed(each, need, day) and held.allowed(each, need, day, wanted: 1) == 1
    }) else return lacking

    per_bale = yard.stacks[stack].pounds_per_bale(day)
    bales = held.allowed(stack, need, day, min(lacking.ceil_div(per_bale), yard.left[stack]))
    held.use_up(stack, need, day, bales)
    yard.draw(Draw { day, need, stack, bales })

    lacking -= bales * per_bale
    if lacking <= 0 {
      leftovers[need.herd_id] = Leftover { stack, pounds: -lacking, day }
    }
  }

  0
}

// A herd finishes its bale the next day, unless it has come to need better hay.
fn Leftover.is_usable(self, yard: Yard, need: Need, day: DayNumber) -> Bool {
  @day + 1 == day and yard.stacks[@stack].is_as_good_as(need.least)
}

fn add_shortage(edit shortages: List<Shortage>, need: Need, day: DayNumber, pounds: Size) {
  match shortages.find_last_where(each => each.last + 1 == day and each.need == need) {
    some(at) => {
      shortages[at].last = day
      shortages[at].pounds += pounds
    }
    none => shortages.push(Shortage { need, first: day, last: day, pounds })
  }
}
