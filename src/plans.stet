// The feeding plan. It's worked out afresh from the records for each request, and isn't stored.
import error
import time { Date }
import server/db
import server/http
import server/verbs { Verbs }
import ./access { Reader }
import ./calendar
import ./entries
import ./fed_hay
import ./herds { Herd, MonthlyNeed }
import ./market { BoughtPounds }
import ./report { Plan }
import ./season { Season }
import ./stacks

pub fn add_routes(edit router: http.Router<Text>) { router.read("GET /plan", show_plan) }

// A year of days, which takes in any winter.
const max_days = 366

type DaysLate = Int where 0 <= it <= max_days

data Question is http.Query {
  grass_on: Date,
  days_late: DaysLate = 21,
  bought_dry_matter_lb: BoughtPounds = 1_000,
}

fn show_plan(reader: Reader, request: http.Request, asked: Question) -> Plan {
  today = calendar.today()
  days = time.days_between(today, asked.grass_on) + asked.days_late
  error.check(1 <= days <= max_days, "the late grass has to come 1 to {max_days} days from today")
  last = today.plus_days(days - 1) else panic("it isn't the year 9999")

  fed_from = fed_hay.first_day(today)
  (in_store, on_farm, entered, fed) = db.snapshot(tx => {
    on_farm = tx.all<Herd>("select id, name from {access.herds(reader)} order by id")
    entered = tx.all<MonthlyNeed>("""
      select * from {access.needs(reader)}
      where herd_id = any({on_farm.map(herd => herd.id.value)})
        and month between {fed_from.year_month()} and {last.year_month()}
      """)
    fed = entries.load_feedings(edit tx, reader, fed_from, today)
    (stacks.load(edit tx, reader), on_farm, entered, fed)
  })

  herd_ids = on_farm.map(herd => herd.id.value)
  season = Season(today, last, herd_ids, entered)
  request.compute(() => {
    in_feeders = fed_hay.in_feeders(today, herd_ids, entered, fed)
    report.plan(in_store, in_feeders, on_farm, season, asked.bought_dry_matter_lb)
  })
}
