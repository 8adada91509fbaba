// A stack is bales of one cutting that stand in one row, and have been through the same weather.
import ./nutrition { Analysis }
import ./weathering { Exposure }

pub type Bales = Int where 0 <= it <= 100_000

// A place's rows are numbered from the end that the tractor comes to.
pub data Spot { place_id: Int, row: Int }

pub data Stack {
  id: Int,
  spot: Spot,
  bales: Bales,
  bale_lb: u16,
  exposure: Exposure,
  analysis: Analysis?,  // It's none until the cutting has had a feed test.
}

pub fn Spot.is_in_front_of(self, other: Spot) -> Bool {
  claim result == (@place_id == other.place_id and other.row > @row)

  @place_id == other.place_id and @row < other.row
}

pub fn Stack.is_blocked_among(self, stacks: [Stack]) -> Bool {
  stacks.any(other => other.bales > 0 and other.spot.is_in_front_of(@spot))
}
