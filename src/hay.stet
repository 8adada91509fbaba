// What a plan is made from: the stacks, the herds' needs, and what's in their feeders.
import time { DayNumber }
import ./nutrition { Analysis, Quality, Stage }
import ./weathering { Exposure, whole_bale }
import ./weights { Pounds }

pub const max_bales = 100_000
pub type Bales = Int where 0 <= it <= max_bales

// A place's rows are numbered from the end that the tractor comes to.
pub data Spot { place_id: Int, row: Int }

// Bales of one cutting that stand in one row, and have been through the same weather.
pub data Stack {
  id: Int,
  spot: Spot,
  bales: Bales,
  bale_lb: u16,
  exposure: Exposure,
  analysis: Analysis?,       // It's none until the cutting has had a feed test.
  is_doubted: Bool = false,  // It suits no herd, but still blocks the rows behind it.
}

// What one herd has to eat on each day from `first` through `last`.
pub data Need {
  herd_id: Int,
  first: DayNumber,
  last: DayNumber,
  stage: Stage,
  daily_lb: Pounds,
  least: Quality,
}

// What a herd has to eat on `day`, before a plan gives it any more.
pub data Feeder { day: Int, quality: Quality, pounds: Pounds }

// They're known by their herds' ids. A herd that has none has nothing to eat.
pub type InFeeders = Map<Int, Feeder>

pub spec fn Need.is_for(self, herd_id: Int, day: Int) -> Bool {
  @herd_id == herd_id and @first <= day <= @last
}

// No herd has two needs on one day.
pub spec fn never_overlap(needs: [Need]) -> Bool {
  every herd_id: Int {
    every day: Int { needs.count(need => need.is_for(herd_id, day)) <= 1 }
  }
}

pub fn are_apart(needs: [Need]) -> Bool {
  claim if result { never_overlap(needs) }

  for at, need in needs {
    if needs[..at].any(other => other.overlaps(need)) { return false }
  }

  true
}

fn Need.overlaps(self, other: Need) -> Bool {
  @herd_id == other.herd_id and @first <= other.last and other.first <= @last
}

pub fn Spot.is_in_front_of(self, other: Spot) -> Bool {
  claim result == (@place_id == other.place_id and other.row > @row)

  @place_id == other.place_id and @row < other.row
}

pub fn Stack.is_blocked_among(self, stacks: [Stack]) -> Bool {
  stacks.any(other => other.bales > 0 and other.spot.is_in_front_of(@spot))
}

// The sound dry matter in one bale. A plan counts on nothing from hay that's untested or doubted.
pub fn Stack.pounds_per_bale(self, day: DayNumber) -> Pounds {
  claim if not @is_doubted and @analysis is some(found) {
    // It's short by under a thousandth of a pound, since a farm may have many small bales. `exact`
    // is in parts of 1,000 for the dry matter and of a whole bale for the weather.
    exact = @bale_lb * found.dry_matter_percent.units * (whole_bale - @exposure.spoiled_on(day))
    result.units * whole_bale <= exact < (result.units + 1) * whole_bale
  } else {
    result == 0
  }

  if @is_doubted { return 0 }
  analysis = @analysis else return 0
  weathering.sound_part(analysis.dry_matter(@bale_lb), @exposure.spoiled_on(day))
}

pub fn Stack.is_as_good_as(self, least: Quality) -> Bool {
  claim result
    == (not @is_doubted
      and @analysis is some(found)
      and found.quality.tdn_percent >= least.tdn_percent
      and found.quality.protein_percent >= least.protein_percent)

  not @is_doubted and @analysis is some(analysis) and analysis.quality.meets(least)
}

pub fn Stack.suits(self, need: Need, day: DayNumber) -> Bool {
  claim result
    == (@analysis is some(found) and found.quality.meets(need.least) and @pounds_per_bale(day) > 0)

  @is_as_good_as(need.least) and @pounds_per_bale(day) > 0
}
