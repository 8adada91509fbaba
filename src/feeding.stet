// Goes through the days, and gives each herd whole bales until its day's need is met.
import time { DayNumber }
import ./hay { Bales, Need }
import ./nutrition { Stage }
import ./promises { Promises }
import ./reserves { Reserves }
import ./yard { Draw, Yard }

// The dry matter that a need lacks in all, over a run of days on each of which it lacks some.
pub data Shortage { need: Need, first: DayNumber, last: DayNumber, pounds: Size }

pub data Schedule { yard: Yard, shortages: List<Shortage> }

// For each stage from the neediest down, so that a comparison puts the neediest first.
pub fn Schedule.pounds_short(self) -> List<Int> {
  Stage.all.reversed().map(stage => {
    @shortages.filter(each => each.need.stage == stage).sum(each => Int(each.pounds))
  })
}

// The stacks that still have hay, and those of them that aren't blocked, in order of preference.
// They only change when a stack is emptied, and are searched many times a day.
data Choices { remaining: List<Size>, in_reach: List<Size> }

fn Choices.new(yard: Yard, preferred: [Size]) -> Choices {
  remaining = preferred.filter(stack => yard.left[stack] > 0)
  in_reach = remaining.filter(stack => not yard.is_blocked(stack))
  Choices { remaining, in_reach }
}

// What a herd had left of its last bale at the end of `day`.
data Leftover { stack: Size, pounds: Size, day: DayNumber }

// `preferred` lists the stacks in the order in which to try them. On each day the herds that need
// good feed most choose first, and each is given what it was promised before it chooses.
pub fn schedule(
  take start: Yard,
  needs: [Need],
  preferred: [Size],
  take held: Reserves,
  take promised: Promises,
) -> Schedule {
  require start.draws.is_empty()
  claim result.yard.stacks == (old start).stacks

  var yard = start, leftovers = Map<Int, Leftover>(), shortages = List<Shortage>()
  first = needs.map(need => need.first).min() else return Schedule { yard, shortages }
  last = needs.map(need => need.last).max() else panic("there's a need")
  var choices = Choices(yard, preferred)
  neediest_first = needs.sorted_by(need => -Int(need.stage))

  for day in first..last + 1 {
    invariant if yard.draws.last() is some(draw) { draw.day <= day }

    for need in neediest_first {
      if not need.first <= day <= need.last { continue }
      lacking =
        feed_herd(edit yard, edit leftovers, edit held, edit promised, edit choices, need, day)
      if lacking > 0 { add_shortage(edit shortages, need, day, lacking) }
    }
  }

  Schedule { yard, shortages }
}

// Returns the pounds that it couldn't find.
fn feed_herd(
  edit yard: Yard,
  edit leftovers: Map<Int, Leftover>,
  edit held: Reserves,
  edit promised: Promises,
  edit choices: Choices,
  need: Need,
  day: DayNumber,
) -> Size {
  proved require if yard.draws.last() is some(draw) { draw.day <= day }
  claim if yard.draws.last() is some(draw) { draw.day <= day }
  claim yard.stacks == (old yard).stacks

  var lacking: Int = need.daily_lb
  if leftovers.get(need.herd_id) is some(leftover) and leftover.is_usable(yard, need, day) {
    lacking -= leftover.pounds
    if lacking <= 0 {
      leftovers[need.herd_id] = Leftover { ..leftover, pounds: -lacking, day }
    }
  }

  loop {
    draw = promised_draw(yard, edit promised, need, day, lacking)
      else free_draw(yard, edit held, promised, need, day, lacking, choices.in_reach)
      else return max(lacking, 0)
    yard.draw(draw)
    if yard.left[draw.stack] == 0 { choices = Choices(yard, choices.remaining) }

    pounds = draw.bales * yard.stacks[draw.stack].pounds_per_bale(day)
    lacking -= pounds
    if lacking <= 0 {
      // If the herd already had enough, the older hay may be poorer, and isn't counted on again.
      leftovers[need.herd_id] = Leftover { stack: draw.stack, pounds: min(-lacking, pounds), day }
    }
  }
}

// A promise lapses if its row is now blocked, and its bales are then free for any herd.
fn promised_draw(
  yard: Yard,
  edit promised: Promises,
  need: Need,
  day: DayNumber,
  lacking: Int,
) -> Draw? {
  claim if result is some(draw) { draw.day == day and yard.can_draw(draw) }

  while promised.take_due(need, day) is some(draw) {
    if not yard.can_feed(draw.stack, need, day) { continue }
    if draw.bales > yard.left[draw.stack] { panic("promised bales aren't given to others") }
    if promised.terms is :regardless { return draw }
    if lacking <= 0 { continue }

    per_bale = yard.stacks[draw.stack].pounds_per_bale(day)
    return Draw { ..draw, bales: min(lacking.ceil_div(per_bale), draw.bales) }
  }

  none
}

// A draw can open a row that's earlier in `preferred`, so each search starts from the top.
fn free_draw(
  yard: Yard,
  edit held: Reserves,
  promised: Promises,
  need: Need,
  day: DayNumber,
  lacking: Int,
  preferred: [Size],
) -> Draw? {
  claim if result is some(draw) { draw.day == day and yard.can_draw(draw) }

  if lacking <= 0 { return none }
  stack = try preferred.first_where(each => {
    yard.can_feed(each, need, day)
      and yard.left[each] > promised.bales[each]
      and held.allowed(each, need, day, wanted: 1) == 1
  })

  per_bale = yard.stacks[stack].pounds_per_bale(day)
  free = yard.left[stack] - promised.bales[stack]
  bales = held.allowed(stack, need, day, min(lacking.ceil_div(per_bale), free))
  held.use_up(stack, need, day, bales)
  Draw { day, need, stack, bales }
}

// A herd finishes its bale the next day, unless it has come to need better hay.
fn Leftover.is_usable(self, yard: Yard, need: Need, day: DayNumber) -> Bool {
  @day + 1 == day and yard.stacks[@stack].is_as_good_as(need.least)
}

fn add_shortage(edit shortages: List<Shortage>, need: Need, day: DayNumber, pounds: Size) {
  match shortages.find_last_where(each => each.last + 1 == day and each.need == need) {
    some(at) => {
      shortages[at].last = day
      shortages[at].pounds += pounds
    }
    none => shortages.push(Shortage { need, first: day, last: day, pounds })
  }
}
