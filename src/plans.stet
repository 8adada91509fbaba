// The feeding plan. It's worked out afresh from the records for each request, and isn't stored.
import error
import time { Date }
import server/db { Tx }
import server/http
import server/verbs { Verbs }
import ./access { Reader }
import ./calendar
import ./cuttings { Cutting }
import ./entries
import ./fed_hay { Fed }
import ./hay { InFeeders }
import ./herds { Herd, MonthlyNeed }
import ./market { BoughtPounds }
import ./report { Plan }
import ./season { Season }
import ./stacks { Named }

pub fn add_routes(edit router: http.Router<Text>) { router.read("GET /plan", show_plan) }

// A year of days, which takes in any winter.
const max_days = 366

type DaysLate = Int where 0 <= it <= max_days

pub data Question {
  grass_on: Date,
  days_late: DaysLate = 21,
  bought_dry_matter_lb: BoughtPounds = 1_000,
  without_cutting_id: Int? = none,
}

// An empty `without_cutting_id` is refused, so that a slip can't put doubted hay back in the plan.
pub Question is http.Query { null_is_none = false }

pub fn Question.last_day(self, today: Date) -> Date {
  days = time.days_between(today, @grass_on) + @days_late
  error.check(1 <= days <= max_days, "the late grass has to come 1 to {max_days} days from today")
  today.plus_days(days - 1) else panic("it isn't the year 9999")
}

// All that a plan from `today` through `last` is made from.
pub data Records {
  today: Date,
  last: Date,
  in_store: List<Named>,
  on_farm: List<Herd>,
  entered: List<MonthlyNeed>,
  fed: List<Fed>,
}

pub fn load(
  edit tx: Tx,
  reader: Reader,
  today: Date,
  last: Date,
  without_cutting_id: Int?,
) -> Records {
  if without_cutting_id is some(id) {
    _ = error.found(tx.find<Cutting>(access.cuttings(reader), id))
  }

  fed_from = fed_hay.first_day(today)
  on_farm = tx.all<Herd>("select id, name from {access.herds(reader)} order by id")
  entered = tx.all<MonthlyNeed>("""
    select * from {access.needs(reader)}
    where herd_id = any({on_farm.map(herd => herd.id.value)})
      and month between {fed_from.year_month()} and {last.year_month()}
    """)
  fed = entries.load_feedings(edit tx, reader, fed_from, today)
  in_store = stacks.load(edit tx, reader, doubted_cutting_id: without_cutting_id)
  Records { today, last, in_store, on_farm, entered, fed }
}

fn Records.herd_ids(self) -> List<Int> { @on_farm.map(herd => herd.id.value) }

pub fn Records.season(self) -> Season { Season(@today, @last, @herd_ids(), @entered) }

pub fn Records.in_feeders(self) -> InFeeders {
  fed_hay.in_feeders(@today, @herd_ids(), @entered, @fed)
}

fn show_plan(reader: Reader, request: http.Request, asked: Question) -> Plan {
  today = calendar.today()
  last = asked.last_day(today)
  records = db.snapshot(tx => load(edit tx, reader, today, last, asked.without_cutting_id))
  request.compute(() => {
    (in_feeders, season) = (records.in_feeders(), records.season())
    report.plan(records.in_store, in_feeders, records.on_farm, season, asked.bought_dry_matter_lb)
  })
}
