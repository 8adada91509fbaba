// Goes through the days, and gives each herd whole bales until its day's need is met.
part proofs/feeding

import time { DayNumber }
import ./feeders { Feeders, Remains, after_meal, are_all_needed, noted, pounds_in, usable, weight }
import ./hay { Bales, Feeder, InFeeders, Need, Stack, never_overlap }
import ./nutrition { Quality, Stage }
import ./promises { Promises }
import ./reserves { Reserves }
import ./weights { Balance, Pounds, bales_for }
import ./yard { Draw, Yard }

// The dry matter that a need lacks in all, over a run of days on each of which it lacks some.
pub data Shortage { need: Need, first: DayNumber, last: DayNumber, pounds: Pounds }

pub spec fn Shortage.takes_in(self, need: Need, day: Int) -> Bool {
  @need == need and @first <= day <= @last
}

pub spec fn Shortage.is_of(self, herd_id: Int, least: Quality) -> Bool {
  @need.herd_id == herd_id and @need.least == least
}

pub type Schedule {
  pub readonly yard: Yard,
  pub readonly needs: List<Need>,
  pub readonly shortages: List<Shortage>,
  pub readonly excuses: List<Shortage>,  // An earlier schedule's, if this one is the last resort.
}
  claim is_complete(feeders_of(@yard, @needs), @shortages)
  claim is_sparing(feeders_of(@yard, @needs), @excuses)

pub spec fn Schedule.is_for(self, start: Yard, needs: [Need]) -> Bool {
  @yard.began_as(start) and @needs == needs
}

pub spec fn feeders_of(yard: Yard, needs: [Need]) -> Feeders {
  Feeders { stacks: yard.stacks, at_start: yard.in_feeders, needs, draws: yard.draws }
}

// Each day on which a herd lacks hay is in just one shortage, no other day is in any, and each
// shortage has the pounds that its days lack. Each draw is for one of the needs, on one of its
// days.
pub spec fn is_complete(fed: Feeders, shortages: [Shortage]) -> Bool {
  opaque

  are_for_needs(fed)
    and shortages.all(shortage => adds_up(fed, shortage))
    and every need in fed.needs {
      every day: DayNumber {
        shortages.count(shortage => shortage.takes_in(need, day)) == Int(goes_short(fed, need, day))
      }
    }
}

pub spec fn goes_short(fed: Feeders, need: Need, day: Int) -> Bool {
  need.first <= day <= need.last and fed.lacking(need, day) > 0
}

pub proof fn hunger_is_listed(schedule: Schedule, need: Need, day: DayNumber) {
  require schedule.needs.has(need)
  claim goes_short(feeders_of(schedule.yard, schedule.needs), need, day)
    == schedule.shortages.any(shortage => shortage.takes_in(need, day))
}

spec fn adds_up(fed: Feeders, shortage: Shortage) -> Bool {
  fed.needs.has(shortage.need)
    and shortage.first <= shortage.last
    and shortage.pounds
      == range_list(shortage.first, shortage.last + 1).sum(day => fed.lacking(shortage.need, day))
}

spec fn are_for_needs(fed: Feeders) -> Bool {
  every draw in fed.draws {
    fed.needs.has(draw.need) and draw.need.first <= draw.day <= draw.need.last
  }
}

// No bale is put out before it's needed. A herd that has an excuse may have one early, but never
// more in a day than it would need with an empty feeder.
pub spec fn is_sparing(fed: Feeders, excuses: [Shortage]) -> Bool {
  opaque

  every need in fed.needs {
    every day: DayNumber {
      if need.first <= day <= need.last {
        counted = if is_excused(excuses, need, day) { 0 } else { fed.carried(need, day) }
        are_all_needed(fed.stacks, fed.given(need.herd_id, day), need.daily_lb - counted)
      }
    }
  }
}

spec fn is_excused(excuses: [Shortage], need: Need, day: Int) -> Bool {
  any shortage in excuses {
    shortage.need.herd_id == need.herd_id and shortage.first < day
  }
}

// On `today`, no herd is given a bale that it doesn't need after what it starts with. Not even the
// last resort may do that.
pub spec fn is_sparing_at_first(fed: Feeders, today: Int) -> Bool {
  every need in fed.needs {
    if need.first == today <= need.last {
      in_feeder = usable(noted(fed.at_start, need.herd_id, today - 1), need)
      are_all_needed(fed.stacks, fed.given(need.herd_id, today), need.daily_lb - in_feeder)
    }
  }
}

pub proof fn spares_the_first_day(schedule: Schedule, today: DayNumber) {
  require schedule.needs.all(need => need.first >= today)
  require schedule.excuses.all(shortage => shortage.first >= today)
  claim is_sparing_at_first(feeders_of(schedule.yard, schedule.needs), today)

  spec fed = feeders_of(schedule.yard, schedule.needs)
  prove every need in fed.needs { not is_excused(schedule.excuses, need, today) }
  prove every need in fed.needs {
    fed.at_dusk(need.herd_id, today - 1) == noted(fed.at_start, need.herd_id, today - 1)
  }
}

pub proof fn shortages_begin_with_needs(schedule: Schedule) {
  claim schedule.shortages.all(
    each => schedule.needs.has(each.need) and each.first >= each.need.first
  )
}

// For each stage from the neediest down, so that a comparison puts the neediest first.
pub fn Schedule.pounds_short(self) -> List<Balance> {
  Stage.all.reversed().map(stage => {
    @shortages.filter(each => each.need.stage == stage).sum(each => Balance(each.pounds))
  })
}

// The stacks that still have hay, and those of them that aren't blocked, in order of preference.
// They only change when a stack is emptied, and are searched many times a day.
data Choices { remaining: List<Size>, in_reach: List<Size> }

fn Choices.new(yard: Yard, preferred: [Size]) -> Choices {
  remaining = preferred.filter(stack => yard.left[stack] > 0)
  in_reach = remaining.filter(stack => not yard.is_blocked(stack))
  Choices { remaining, in_reach }
}

// `preferred` lists the stacks in the order in which to try them. On each day the herds that need
// good feed most choose first, and each is given what it was promised before it chooses.
pub fn schedule(
  take start: Yard,
  needs: [Need],
  preferred: [Size],
  take held: Reserves,
  take promised: Promises,
) -> Schedule {
  require start.draws.is_empty()
  proved require never_overlap(needs)
  claim result.is_for(old start, needs) and result.excuses == (old promised).excuses

  var yard = start, shortages = List<Shortage>()
  first = needs.map(need => need.first).min()
    else return Schedule { yard, needs: [], shortages, excuses: promised.excuses }
  last = needs.map(need => need.last).max() else panic("there's a need")
  if yard.in_feeders.any((_, feeder) => feeder.day > first) {
    panic("no need is from before the feeders")
  }

  var leftovers = copy yard.in_feeders, choices = Choices(yard, preferred)
  neediest_first = needs.sorted_by(need => -Int(need.stage))

  proof starts_up_to_date(feeders_of(yard, needs), leftovers, shortages, first)
  for day in first..last + 1 {
    invariant if yard.draws.last() is some(draw) { draw.day <= day }

    // The leftovers and the shortages are right for every earlier day.
    invariant is_up_to_date(feeders_of(yard, needs), leftovers, shortages, day, [])

    // No bale has gone out before it was needed.
    invariant is_sparing(feeders_of(yard, needs), promised.excuses)

    for at, need in neediest_first {
      // They're right for today too, for the herds that have had their turn.
      invariant is_up_to_date(
        feeders_of(yard, needs),
        leftovers,
        shortages,
        day,
        neediest_first[..at],
      )

      spec before = feeders_of(yard, needs)
      spec (kept, listed) = (leftovers, shortages)
      if not need.first <= day <= need.last {
        proof skips(before, leftovers, shortages, day, neediest_first, at)
        continue
      }

      lacking =
        feed_herd(edit yard, edit leftovers, edit held, edit promised, edit choices, need, day)
      proof stays_sparing(
        before,
        feeders_of(yard, needs),
        kept,
        listed,
        promised.excuses,
        day,
        neediest_first,
        at,
      )
      if lacking > 0 { add_shortage(edit shortages, need, day, lacking) }
      proof takes_turn(
        before,
        feeders_of(yard, needs),
        kept,
        leftovers,
        listed,
        shortages,
        day,
        neediest_first,
        at,
        lacking,
      )
    }

    proof ends_day(feeders_of(yard, needs), leftovers, shortages, day, neediest_first)
  }

  proof ends_complete(feeders_of(yard, needs), leftovers, shortages, max(first, last + 1))
  Schedule { yard, needs: copy needs, shortages, excuses: promised.excuses }
}

// Returns the pounds that it couldn't find.
fn feed_herd(
  edit yard: Yard,
  edit leftovers: InFeeders,
  edit held: Reserves,
  edit promised: Promises,
  edit choices: Choices,
  need: Need,
  day: DayNumber,
) -> Pounds {
  proved require if yard.draws.last() is some(draw) { draw.day <= day }
  claim if yard.draws.last() is some(draw) { draw.day <= day }
  claim yard.began_as(old yard) and (old yard).draws.is_prefix_of(yard.draws)
  claim is_meal(
    yard.stacks,
    old leftovers,
    leftovers,
    need,
    day,
    yard.draws[(old yard).draws.size..],
    result,
  )
  claim promised.excuses == (old promised).excuses
  claim is_sparing_meal(
    yard.stacks,
    old leftovers,
    promised.excuses,
    need,
    day,
    yard.draws[(old yard).draws.size..],
  )

  var newest: Feeder? = none, lacking: Balance = need.daily_lb
  if leftovers.get(need.herd_id) is some(leftover) and is_usable(leftover, need, day) {
    lacking -= leftover.pounds
    newest = leftover
  }

  // What's in the feeder, if that's no reason to hold back a promised bale.
  has_excuse = promised.excuses.any(was => was.need.herd_id == need.herd_id and was.first < day)
  ignored = if has_excuse { need.daily_lb - lacking } else { 0 }

  spec (earlier, carried_over, unmet) = (yard.draws, newest, lacking)
  spec var given: [Draw] = []
  loop {
    invariant yard.began_as(old yard) and yard.draws == earlier + given
    invariant given.all(draw => draw.need == need and draw.day == day)
    invariant lacking == unmet - pounds_in(yard.stacks, given)
    invariant are_all_needed(yard.stacks, given, unmet + ignored)
    invariant if given.last() is some(draw) {
      newest is some(bales)
        and draw.stack < yard.stacks.size
        and yard.stacks[draw.stack].analysis?.quality == bales.quality
        and bales.pounds == weight(yard.stacks, draw)
    } else {
      newest == carried_over
    }

    draw = promised_draw(yard, edit promised, need, day, lacking + ignored)
      else free_draw(yard, edit held, promised, need, day, lacking, choices.in_reach)
      else break
    yard.draw(draw)
    spec given = given + [draw]
    if yard.left[draw.stack] == 0 { choices = Choices(yard, choices.remaining) }

    pounds = draw.bales * yard.stacks[draw.stack].pounds_per_bale(day)
    lacking -= pounds
    quality = yard.stacks[draw.stack].analysis?.quality else panic("only tested hay is fed")
    newest = Feeder { day, quality, pounds }
  }

  // If the herd already had enough, the older hay may be poorer, and isn't counted on again.
  if lacking < 0 and newest is some(bales) {
    leftovers[need.herd_id] = Feeder {
      day: day + 1,
      quality: bales.quality,
      pounds: min(-lacking, bales.pounds),
    }
  }

  prove yard.draws[earlier.size..] == given
  max(lacking, 0)
}

// A promise lapses if its row is now blocked, and its bales are then free for any herd.
fn promised_draw(
  yard: Yard,
  edit promised: Promises,
  need: Need,
  day: DayNumber,
  lacking: Balance,
) -> Draw? {
  claim if result is some(draw) {
    draw.day == day and draw.need == need and yard.can_draw(draw)
  }

  claim if result is some(draw) { are_all_needed(yard.stacks, [draw], lacking) }
  claim promised.excuses == (old promised).excuses

  while promised.take_due(need, day) is some(draw) {
    if not yard.can_feed(draw.stack, need, day) { continue }
    if not 1 <= draw.bales <= yard.left[draw.stack] {
      panic("promised bales aren't given to others")
    }

    if lacking <= 0 { continue }

    per_bale = yard.stacks[draw.stack].pounds_per_bale(day)
    return Draw { ..draw, bales: min(bales_for(lacking, per_bale), draw.bales) }
  }

  none
}

// A draw can open a row that's earlier in `preferred`, so each search starts from the top.
fn free_draw(
  yard: Yard,
  edit held: Reserves,
  promised: Promises,
  need: Need,
  day: DayNumber,
  lacking: Balance,
  preferred: [Size],
) -> Draw? {
  claim if result is some(draw) {
    draw.day == day and draw.need == need and yard.can_draw(draw)
  }

  claim if result is some(draw) { are_all_needed(yard.stacks, [draw], lacking) }

  if lacking <= 0 { return none }
  lots = held.shares.left_for(need)
  own = if lots.is_empty() {
    none
  } else {
    preferred.first_where(each => {
      lots.any(lot => lot.takes_in(yard.stacks[each]))
        and is_free(yard, held, promised, each, need, day)
    })
  }

  stack =
    try (own else preferred.first_where(each => is_free(yard, held, promised, each, need, day)))
  per_bale = yard.stacks[stack].pounds_per_bale(day)
  wanted = bales_for(held.shares.allowed(yard.stacks[stack], need, lacking), per_bale)
  bales = held.allowed(stack, need, day, min(wanted, yard.left[stack] - promised.bales[stack]))
  held.use_up(stack, need, day, bales)
  held.shares.use_up(yard.stacks[stack], need, per_bale * bales)
  Draw { day, need, stack, bales }
}

// Whether a herd can be fed from a stack, and it has a bale that isn't meant for another.
fn is_free(
  yard: Yard,
  held: Reserves,
  promised: Promises,
  stack: Size,
  need: Need,
  day: DayNumber,
) -> Bool {
  yard.can_feed(stack, need, day)
    and yard.left[stack] > promised.bales[stack]
    and held.allowed(stack, need, day, wanted: 1) == 1
    and held.shares.has_room(yard.stacks[stack], need)
}

// A herd finishes its bale the next day, unless it has come to need better hay.
fn is_usable(leftover: Feeder, need: Need, day: DayNumber) -> Bool {
  leftover.day == day and leftover.quality.meets(need.least)
}

fn add_shortage(edit shortages: List<Shortage>, need: Need, day: DayNumber, pounds: Pounds) {
  claim is_added(old shortages, shortages, need, day, pounds)

  match shortages.find_last_where(each => each.last + 1 == day and each.need == need) {
    some(at) => {
      shortages[at].last = day
      shortages[at].pounds += pounds
    }
    none => shortages.push(Shortage { need, first: day, last: day, pounds })
  }
}
