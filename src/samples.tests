// Stacks and needs for the tests of planning. Day 0 is the plan's first.
import time { DayNumber }
import ./hay { Bales, Need, Spot, Stack }
import ./nutrition { Analysis, Percent, Quality, Stage }
import ./weathering { Cover, Exposure }

pub const poor: Percent = 50
pub const fair: Percent = 55
pub const good: Percent = 60

// A bale has 1,000 lb of dry matter on day 0. With no `tdn`, the stack is untested.
pub fn stack(place_id: Int, row: Int, bales: Bales, tdn: Percent?, cover: Cover = :shed) -> Stack {
  Stack {
    id: place_id * 10 + row,
    spot: Spot { place_id, row },
    bales,
    bale_lb: 1_250,
    exposure: Exposure { cover, since: 0, spoiled_before: 0 },
    analysis: tdn.map(found => Analysis { dry_matter_percent: 80, quality: quality(found) }),
  }
}

// It comes to a bale a day, with a little to spare for weathering.
pub fn need(herd_id: Int, first: DayNumber, last: DayNumber, stage: Stage, tdn: Percent) -> Need {
  Need { herd_id, first, last, stage, daily_lb: 990, least: quality(tdn) }
}

fn quality(tdn_percent: Percent) -> Quality { Quality { tdn_percent, protein_percent: 10 } }
