import ./herds { Ration }
import ./samples

fn date(text: Str) -> Date { Date.parse(text) else panic("that's a date") }

fn entered(herd_id: Int, day: Str, head: u8) -> MonthlyNeed {
  ration = Ration {
    stage: :growing,
    head,
    daily_lb_per_head: 20.5,
    min_tdn_percent: 55,
    min_protein_percent: 9,
  }

  MonthlyNeed { herd_id, month: date(day).year_month(), ration }
}

test "the first and last months count in part, and a day's pounds are exact" {
  months = ["2028-03-01", "2027-11-01", "2027-12-01", "2028-01-01", "2028-02-01"]
  season =
    Season(date("2027-12-30"), date("2028-03-05"), [1], months.map(day => entered(1, day, 3)))
  expect season.needs.map(need => need.last - need.first + 1) == [2, 31, 29, 5]
  expect season.needs.all(need => need.daily_lb == 61.5) and season.gaps.is_empty()
}

test "a month with no head needs nothing, but one that's left out is a gap" {
  season = Season(date("2027-03-01"), date("2027-03-01"), [1, 2], [entered(1, "2027-03-01", 0)])
  expect season.needs.is_empty() and season.gaps.map(gap => gap.herd_id) == [2]
}

test "a herd can't have two needs on one day" {
  cows = samples.need(1, 0, 9, :growing, samples.poor)
  expect hay.are_apart([cows, Need { ..cows, first: 10, last: 19 }, Need { ..cows, herd_id: 2 }])
  expect not hay.are_apart([cows, each(cows, Need { ..cows, first: 9, last: 19 })])
}
