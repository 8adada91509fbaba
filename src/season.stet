// Turns the herds' monthly needs into needs for the days that a plan covers.
import json { Json }
import time { Date, YearMonth }
import ./hay { Need }
import ./herds { MonthlyNeed }
import ./nutrition { Quality }

pub data Gap is Json { herd_id: Int, month: YearMonth }

// `gaps` are the months for which a herd has nothing entered.
pub data Season { first: Date, last: Date, needs: List<Need>, gaps: List<Gap> }
  where hay.are_apart(@needs)

pub fn Season.new(first: Date, last: Date, herd_ids: [Int], entered: [MonthlyNeed]) -> Season {
  require first <= last

  rations = Map.of(entered, each => ((each.herd_id, each.month), each.ration))
  var needs = List<Need>(), gaps = List<Gap>()
  for month in first.year_month().through(last.year_month()) {
    for herd_id in herd_ids {
      ration = rations.get((herd_id, month)) else {
        gaps.push(Gap { herd_id, month })
        continue
      }

      if ration.head == 0 { continue }
      needs.push(Need {
        herd_id,
        first: max(first.day_number(), month.first_day().day_number()),
        last: min(last.day_number(), month.last_day().day_number()),
        stage: ration.stage,
        daily_lb: (ration.head * ration.daily_lb_per_head.units).ceil_div(10),
        least: Quality {
          tdn_percent: ration.min_tdn_percent,
          protein_percent: ration.min_protein_percent,
        },
      })
    }
  }

  Season { first, last, needs, gaps }
}
