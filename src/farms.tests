// Farms that are drawn at random. A stack's id and a herd's id are their positions.
import random
import time { Date, DayNumber, YearMonth }
import ./hay { Feeder, InFeeders, Need, Spot, Stack }
import ./herds { DailyPounds, MonthlyNeed, Ration }
import ./market { BoughtPounds }
import ./nutrition { Analysis, Percent, Quality, Stage }
import ./season { Gap, Season }
import ./weathering { Cover, Exposure }
import ./weights { Pounds }

// The planner is given `season`. An audit goes by `needs` and `gaps`, which are made without it.
pub data Farm {
  stacks: List<Stack>,
  herd_count: Size,
  needs: List<Need>,
  gaps: List<Gap>,
  season: Season,
  bought_lb: BoughtPounds,
  in_feeders: InFeeders = Map(),
}

// Most herds start with up to a day's hay and a large bale, which may be too poor for a later need.
pub fn Farm.with_feeders(self, seed: u64) -> Farm {
  var rng = random.new(~seed), farm = self
  day = @season.first.day_number()
  for need in @needs {
    if need.first != day or rng.below(4) == 0 { continue }
    quality = [need.least, Quality { tdn_percent: 65, protein_percent: 15 }][rng.below(2)]
    pounds = Pounds.units(rng.below(need.daily_lb.units + 1_500_000))
    farm.in_feeders[need.herd_id] = Feeder { day, quality, pounds }
  }

  farm
}

// About a quarter of the stacks are doubted.
pub fn Farm.with_doubts(self, seed: u64) -> Farm {
  var rng = random.new(seed +% 2), farm = self
  for edit stack in farm.stacks { stack.is_doubted = rng.below(4) == 0 }
  farm
}

// The same, but only of stacks that would be in nobody's way.
pub fn Farm.with_doubts_at_the_back(self, seed: u64) -> Farm {
  var farm = @with_doubts(seed)
  trusted = farm.stacks.filter(stack => not stack.is_doubted).map(stack => stack.spot)
  for edit stack in farm.stacks {
    if trusted.any(back => back.place_id == stack.spot.place_id and back.row > stack.spot.row) {
      stack.is_doubted = false
    }
  }

  farm
}

// ## Small farms, of which a test can try thousands

const period_days = 6
const periods = 3

const qualities = [
  Quality { tdn_percent: 50, protein_percent: 7 },
  Quality { tdn_percent: 55, protein_percent: 12 },
  Quality { tdn_percent: 58, protein_percent: 9 },
  Quality { tdn_percent: 60, protein_percent: 12 },
]

// Day 0 is the plan's first.
pub fn random_farm(seed: u64) -> Farm {
  var rng = random.new(seed)
  stacks = List.filled_by(rng.below(10), id => random_stack(edit rng, id))
  herd_count = rng.below(4)
  var needs = List<Need>()
  for period in 0..periods {
    for herd_id in 0..herd_count {
      if rng.below(6) == 0 { continue }
      needs.push(Need {
        herd_id,
        first: period * period_days,
        last: (period + 1) * period_days - 1,
        stage: Stage.all[rng.below(4)],
        daily_lb: Pounds(100 + rng.below(1_500)),
        least: qualities[rng.below(4)],
      })
    }
  }

  (first, last) = (Date.from_day_number(0), Date.from_day_number(periods * period_days - 1))
  season = Season { first, last, needs, gaps: [] }
  Farm { stacks, herd_count, needs, gaps: [], season, bought_lb: 100 }
}

// A few are untested, and a few spoil altogether while the plan runs.
fn random_stack(edit rng: random.Rng, id: Int) -> Stack {
  analysis = Analysis { dry_matter_percent: 80, quality: qualities[rng.below(4)] }
  spoiled_before = if rng.below(15) == 0 { 99_000 } else { rng.below(30_000) }
  Stack {
    id,
    spot: Spot { place_id: rng.below(3), row: 1 + rng.below(3) },
    bales: 1 + rng.below(25),
    bale_lb: u16(500 + 5 * rng.below(200)),
    exposure: Exposure { cover: Cover.all[rng.below(3)], since: 0, spoiled_before },
    analysis: if rng.below(15) == 0 { none } else { analysis },
  }
}

// ## Farms with monthly records

// It has up to 60 stacks and 8 herds, and a plan of up to a year that begins in 2027 or 2028. Its
// hay weighs from half to three times what its herds need.
pub fn recorded_farm(seed: u64) -> Farm {
  var rng = random.new(seed)
  first: DayNumber = 20_819 + rng.below(731)
  last: DayNumber = first + rng.below([40, 200, 366][rng.below(3)])
  herd_count = 1 + rng.below(8)
  records = random_records(edit rng, herd_count, first, last)

  pounds = records.needs.sum(need => need.daily_lb.units * (need.last - need.first + 1)) / 1_000
  (stack_count, place_count) = (1 + rng.below(60), 1 + rng.below(20))
  lb_per_stack = pounds * (50 + rng.below(250)) / 100 / stack_count
  stacks = List.filled_by(stack_count, id => {
    spot = Spot { place_id: rng.below(place_count), row: 1 + rng.below(5) }
    weathered_stack(edit rng, id, spot, lb_per_stack, first)
  })

  herd_ids = List.filled_by(herd_count, id => Int(id))
  Farm {
    stacks,
    herd_count,
    needs: records.needs,
    gaps: records.gaps,
    season: Season(
      Date.from_day_number(first),
      Date.from_day_number(last),
      herd_ids,
      records.entered,
    ),
    bought_lb: [10, 45, 1_000, 5_000][rng.below(4)],
  }
}

// What the adviser entered, and what it means for the days of a plan.
data Records { entered: List<MonthlyNeed> = [], needs: List<Need> = [], gaps: List<Gap> = [] }

// They're in no order, and take in months outside the plan, and a herd that has left.
fn random_records(edit rng: random.Rng, herd_count: Size, first: Int, last: Int) -> Records {
  var records = Records {}
  has_gaps = rng.below(5) == 0
  for days in range_of_days(first - 40, last + 40).chunks_by(day => month_of(day)) {
    (month, planned) = (month_of(days[0]), days.filter(day => first <= day <= last))
    for herd_id in 0..herd_count + 1 {
      is_planned = herd_id < herd_count and not planned.is_empty()
      if has_gaps and rng.below(8) == 0 {
        if is_planned { records.gaps.push(Gap { herd_id, month }) }
        continue
      }

      (head, tenths_of_lb) = (rng.below(8) * (1 + rng.below(15)), 50 + rng.below(300))
      (stage, least) = (Stage.all[rng.below(4)], random_quality(edit rng, 480, 60))
      ration = Ration {
        stage,
        head,
        daily_lb_per_head: DailyPounds.units(tenths_of_lb),
        min_tdn_percent: least.tdn_percent,
        min_protein_percent: least.protein_percent,
      }

      records.entered.push(MonthlyNeed { herd_id, month, ration })
      if not is_planned or head == 0 { continue }
      records.needs.push(Need {
        herd_id,
        first: planned[0],
        last: planned[planned.size - 1],
        stage,
        daily_lb: Pounds.units(head * tenths_of_lb * 100),
        least,
      })
    }
  }

  rng.shuffle(edit records.entered)
  records
}

fn range_of_days(first: Int, last: Int) -> List<DayNumber> {
  List.filled_by(last - first + 1, at => DayNumber(first + at))
}

fn month_of(day: DayNumber) -> YearMonth { Date.from_day_number(day).year_month() }

// The arguments are the lowest that it may have, in tenths of a percent. The steps are coarse, so
// that hay is often just as good as a herd needs.
fn random_quality(edit rng: random.Rng, tdn: Int, protein: Int) -> Quality {
  Quality {
    tdn_percent: Percent.units(tdn + 25 * rng.below(6)),
    protein_percent: Percent.units(protein + 15 * rng.below(5)),
  }
}

// Small square bales or large round ones, from baleage to dry hay, stacked up to 400 days ago.
fn weathered_stack(edit rng: random.Rng, id: Int, spot: Spot, pounds: Int, today: Int) -> Stack {
  bale_lb = if rng.below(5) == 0 { 40 + rng.below(40) } else { 600 + rng.below(1_400) }
  dry_matter_percent = Percent.units(450 + rng.below(500))
  analysis = Analysis { dry_matter_percent, quality: random_quality(edit rng, 530, 90) }
  spoiled_before = if rng.below(15) == 0 { rng.below(100_001) } else { rng.below(5_000) }
  since = today - rng.below(400)
  Stack {
    id,
    spot,
    bales: min(1 + rng.below(2 * pounds / bale_lb + 1), hay.max_bales),
    bale_lb: u16(bale_lb),
    exposure: Exposure { cover: Cover.all[rng.below(3)], since, spoiled_before },
    analysis: if rng.below(30) == 0 { none } else { analysis },
  }
}
