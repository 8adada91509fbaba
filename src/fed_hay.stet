// Works out what's in each herd's feeder today, from the feedings that the hands have recorded.
import time { Date, DayNumber }
import ./hay { Bales, Feeder, InFeeders, Need, Stack }
import ./herds { MonthlyNeed }
import ./nutrition { Quality }
import ./season { Season }
import ./weights { Balance, Pounds }

// A feeder is taken to be empty before this day.
pub fn first_day(today: Date) -> Date { today.plus_days(-30) else panic("it isn't the year 0") }

// Bales that were recorded as fed. `from` has its cutting's present test and weight.
pub data Fed { herd_id: Int, day: DayNumber, bales: Bales, from: Stack }

// There's a day since which the herd has been fed all that's in `feeder`, on top of all that it has
// needed to eat.
spec fn was_really_fed(feeder: Feeder, herd_id: Int, past: Season, fed: [Fed]) -> Bool {
  any since in past.first.day_number()..feeder.day + 1 {
    feeder.pounds
      <= left_over(past.needs, fed, herd_id, since, feeder.day) + fed_on(fed, herd_id, feeder.day)
  }
}

// What a herd was fed from `since` until the morning of `until`, less what it needed on those days.
spec fn left_over(needs: [Need], fed: [Fed], herd_id: Int, since: Int, until: Int) -> Balance {
  range_list(since, until).sum(day => fed_on(fed, herd_id, day) - needed_on(needs, herd_id, day))
}

spec fn fed_on(fed: [Fed], herd_id: Int, day: Int) -> Balance {
  fed.sum(each => if each.herd_id == herd_id and each.day == day {
    each.bales * each.from.pounds_per_bale(each.day)
  } else {
    0
  })
}

spec fn needed_on(needs: [Need], herd_id: Int, day: Int) -> Balance {
  needs.first_where(each => each.is_for(herd_id, day))?.daily_lb else 0
}

// The feedings of each day are in the order of their entry.
pub fn in_feeders(today: Date, herd_ids: [Int], entered: [MonthlyNeed], fed: [Fed]) -> InFeeders {
  claim every herd_id, feeder in result {
    feeder.day == today.day_number()
      and was_really_fed(feeder, herd_id, Season(first_day(today), today, herd_ids, entered), fed)
  }

  past = Season(first_day(today), today, herd_ids, entered)
  var found = InFeeders()
  for herd_id in herd_ids {
    if feeder_of(herd_id, past, fed) is some(feeder) { found[herd_id] = feeder }
  }

  found
}

// The last bale that counted, as it was on the day it was fed.
data Bale { quality: Quality, pounds: Pounds }

fn feeder_of(herd_id: Int, past: Season, fed: [Fed]) -> Feeder? {
  claim if result is some(feeder) {
    feeder.day == past.last.day_number() and was_really_fed(feeder, herd_id, past, fed)
  }

  today = past.last.day_number()
  own = fed.filter(each => each.herd_id == herd_id)
  var last: Bale? = none, pounds: Balance = 0
  spec var since: Int = past.first.day_number()  // The last morning on which the feeder was empty.
  for day in past.first.day_number()..today + 1 {
    invariant past.first.day_number() <= since <= day
    invariant pounds == 0
      or (last is not none and pounds <= left_over(past.needs, fed, herd_id, since, day))

    if pounds == 0 {
      spec since = day
    }

    need = past.needs.first_where(
      each => each.herd_id == herd_id and each.first <= day <= each.last
    ) else {
      pounds = 0
      continue
    }

    if last is some(bale) and not bale.quality.meets(need.least) { pounds = 0 }
    spec carried = pounds
    for done, each in own {
      invariant pounds <= carried + fed_on(own[..done], herd_id, day)
      invariant pounds == 0 or last is not none

      if each.day != day or not each.from.suits(need, day) { continue }
      quality = each.from.analysis?.quality else panic("only tested hay suits a herd")
      bale = Bale { quality, pounds: each.from.pounds_per_bale(day) }
      pounds += bale.pounds * each.bales
      last = bale
    }

    prove pounds <= left_over(past.needs, fed, herd_id, since, day) + fed_on(fed, herd_id, day)

    // Only the day's need counts, and the one bale that can be carried overnight.
    bale = last else continue
    pounds = min(pounds, need.daily_lb + bale.pounds)
    if day == today { return Feeder { day, quality: bale.quality, pounds } }
    pounds = max(pounds - need.daily_lb, 0)
  }

  none
}
