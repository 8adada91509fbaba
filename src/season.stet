// Turns the herds' monthly needs into needs for the days that a plan covers.
import json { Json }
import time { Date, YearMonth }
import ./hay { Need }
import ./herds { MonthlyNeed }
import ./nutrition { Quality }
import ./weights { Pounds }

pub data Gap is Json { herd_id: Int, month: YearMonth }

// `gaps` are the months for which a herd has nothing entered.
pub data Season { first: Date, last: Date, needs: List<Need>, gaps: List<Gap> }
  where hay.are_apart(@needs) and @needs.all(need => need.first >= @first.day_number())

// A herd's month is listed as missing, or was entered with no head, or has a need that's as
// entered.
spec fn is_allowed_for(
  first: Date,
  last: Date,
  needs: [Need],
  gaps: [Gap],
  herd_id: Int,
  month: YearMonth,
  entered: [MonthlyNeed],
) -> Bool {
  gaps.has(Gap { herd_id, month }) or any record in entered {
    record.herd_id == herd_id
      and record.month == month
      and (record.ration.head == 0 or needs.any(need => is_as_entered(need, record, first, last)))
  }
}

spec fn is_as_entered(need: Need, record: MonthlyNeed, first: Date, last: Date) -> Bool {
  ration = record.ration
  need.herd_id == record.herd_id
    and need.first == max(first.day_number(), record.month.first_day().day_number())
    and need.last == min(last.day_number(), record.month.last_day().day_number())
    and need.stage == ration.stage
    and need.daily_lb.units == ration.head * ration.daily_lb_per_head.units * 100
    and need.least.tdn_percent == ration.min_tdn_percent
    and need.least.protein_percent == ration.min_protein_percent
}

pub fn Season.new(first: Date, last: Date, herd_ids: [Int], entered: [MonthlyNeed]) -> Season {
  require first <= last
  claim (result.first, result.last) == (first, last)
  claim every gap in result.gaps {
    not entered.any(each => each.herd_id == gap.herd_id and each.month == gap.month)
  }

  claim every month in first.year_month().through(last.year_month()) {
    every herd_id in herd_ids {
      is_allowed_for(first, last, result.needs, result.gaps, herd_id, month, entered)
    }
  }

  rations = Map.of(entered, each => ((each.herd_id, each.month), each.ration))
  prove every each in entered { rations.has((each.herd_id, each.month)) }
  var needs = List<Need>(), gaps = List<Gap>()
  months = first.year_month().through(last.year_month())
  for months_done, month in months {
    invariant every gap in gaps { not rations.has((gap.herd_id, gap.month)) }
    invariant every earlier in months[..months_done] {
      every herd_id in herd_ids {
        is_allowed_for(first, last, needs, gaps, herd_id, earlier, entered)
      }
    }

    for herds_done, herd_id in herd_ids {
      invariant every earlier in months[..months_done] {
        every other in herd_ids {
          is_allowed_for(first, last, needs, gaps, other, earlier, entered)
        }
      }

      invariant every other in herd_ids[..herds_done] {
        is_allowed_for(first, last, needs, gaps, other, month, entered)
      }

      ration = rations.get((herd_id, month)) else {
        gaps.push(Gap { herd_id, month })
        continue
      }

      if ration.head == 0 { continue }
      needs.push(Need {
        herd_id,
        first: max(first.day_number(), month.first_day().day_number()),
        last: min(last.day_number(), month.last_day().day_number()),
        stage: ration.stage,
        daily_lb: Pounds.units(ration.head * ration.daily_lb_per_head.units * 100),
        least: Quality {
          tdn_percent: ration.min_tdn_percent,
          protein_percent: ration.min_protein_percent,
        },
      })
    }
  }

  Season { first, last, needs, gaps }
}
