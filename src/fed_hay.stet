// Works out what's in each herd's feeder today, from the feedings that the hands have recorded.
import time { Date, DayNumber }
import ./hay { Bales, Feeder, InFeeders, Need, Stack }
import ./herds { MonthlyNeed }
import ./nutrition { Quality }
import ./season { Season }
import ./weights { Balance, Pounds }

// A feeder is taken to be empty before this day.
pub fn first_day(today: Date) -> Date { today.plus_days(-30) else panic("it isn't the year 0") }

// Bales that were recorded as fed. `from` has its cutting's present test and weight.
pub data Fed { herd_id: Int, day: DayNumber, bales: Bales, from: Stack }

// The feedings of each day are in the order of their entry.
pub fn in_feeders(today: Date, herd_ids: [Int], entered: [MonthlyNeed], fed: [Fed]) -> InFeeders {
  past = Season(first_day(today), today, herd_ids, entered)
  var found = InFeeders()
  for herd_id in herd_ids {
    if feeder_of(herd_id, past, fed) is some(feeder) { found[herd_id] = feeder }
  }

  found
}

// The last bale that counted, as it was on the day it was fed.
data Bale { quality: Quality, pounds: Pounds }

fn feeder_of(herd_id: Int, past: Season, fed: [Fed]) -> Feeder? {
  today = past.last.day_number()
  own = fed.filter(each => each.herd_id == herd_id)
  var last: Bale? = none, pounds: Balance = 0
  for day in past.first.day_number()..today + 1 {
    need = past.needs.first_where(
      each => each.herd_id == herd_id and each.first <= day <= each.last
    ) else {
      pounds = 0
      continue
    }

    if last is some(bale) and not bale.quality.meets(need.least) { pounds = 0 }
    for each in own {
      if each.day != day or not each.from.suits(need, day) { continue }
      quality = each.from.analysis?.quality else panic("only tested hay suits a herd")
      bale = Bale { quality, pounds: each.from.pounds_per_bale(day) }
      pounds += bale.pounds * each.bales
      last = bale
    }

    // Only the day's need counts, and the one bale that can be carried overnight.
    bale = last else continue
    pounds = min(pounds, need.daily_lb + bale.pounds)
    if day == today { return Feeder { day, quality: bale.quality, pounds } }
    pounds = max(pounds - need.daily_lb, 0)
  }

  none
}
