// How much of a bale the weather has spoiled. Each day takes a fixed share of what was baled, at a
// rate that depends on the bale's cover.
import json { Json }
import sql { Row }
import time { DayNumber }
import ./weights { Pounds }

// A share of a bale is counted in these parts, so 100 of them are 0.1%.
pub const whole_bale = 100_000
pub type Share = Int where 0 <= it <= whole_bale

pub type SharePercent = Decimal(3)
pub fn as_percent(share: Share) -> SharePercent { SharePercent.units(share) }

pub table Cover | daily_loss: Share {
  shed          | 15
  tarp          | 40
  open          | 100
}

pub Cover is Json
pub Cover is Row

// How a bale has been kept since it was last moved, and what it had lost by then.
pub data Exposure { cover: Cover, since: DayNumber, spoiled_before: Share }

// A bale lies in the open until it's stacked.
pub fn in_field(baled_on: DayNumber) -> Exposure {
  Exposure { cover: :open, since: baled_on, spoiled_before: 0 }
}

pub fn Exposure.spoiled_on(self, day: DayNumber) -> Share {
  claim result >= @spoiled_before

  // Every 30 days take 0.45% in the shed, 1.2% under a tarp and 3% in the open.
  claim if day >= @since {
    lost_in_30_days = match @cover {
      :shed => 450
      :tarp => 1_200
      :open => 3_000
    }

    30 * result == min(30 * @spoiled_before + lost_in_30_days * (day - @since), 30 * whole_bale)
  }

  days_here = max(day - @since, 0)
  min(@spoiled_before + @cover.daily_loss * days_here, whole_bale)
}

pub fn Exposure.moved(self, cover: Cover, day: DayNumber) -> Exposure {
  require day >= @since
  claim result.cover == cover and result.spoiled_on(day) == @spoiled_on(day)

  Exposure { cover, since: day, spoiled_before: @spoiled_on(day) }
}

// Rounds down, so that a plan never counts on more than there is.
pub fn sound_part(pounds: Pounds, spoiled: Share) -> Pounds {
  claim result <= pounds

  Pounds.units(pounds.units * (whole_bale - spoiled) / whole_bale)
}

pub proof fn hay_never_improves(
  exposure: Exposure,
  earlier: DayNumber,
  later: DayNumber,
  lb: Pounds,
) {
  require earlier <= later
  claim exposure.spoiled_on(earlier) <= exposure.spoiled_on(later)
  claim sound_part(lb, exposure.spoiled_on(earlier)) >= sound_part(lb, exposure.spoiled_on(later))
}

pub proof fn a_move_restores_nothing(exposure: Exposure, cover: Cover, day: DayNumber) {
  require day >= exposure.since
  claim every later: DayNumber {
    exposure.moved(cover, day).spoiled_on(later) >= exposure.spoiled_on(day)
  }
}

// A bale that's moved under better cover has lost less on each later day than it would have where
// it was, until there's nothing left of it.
pub proof fn cover_slows_losses(
  exposure: Exposure,
  cover: Cover,
  day: DayNumber,
  later: DayNumber,
) {
  require exposure.since <= day < later
  require (exposure.cover, cover) is (:open, :tarp) | (:open, :shed) | (:tarp, :shed)
  claim exposure.moved(cover, day).spoiled_on(later) < exposure.spoiled_on(later)
    or exposure.spoiled_on(later) == whole_bale
}
