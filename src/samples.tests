// Stacks and needs for the tests of planning. Day 0 is the plan's first.
import time { Date, DayNumber }
import ./clearing { Destination }
import ./hay { Bales, Need, Spot, Stack }
import ./nutrition { Analysis, Percent, Quality, Stage }
import ./season { Season }
import ./trials { Problem }
import ./weathering { Cover, Exposure }

pub const poor: Percent = 50
pub const fair: Percent = 55
pub const good: Percent = 60

// A bale has 1,000 lb of dry matter on day 0. With no `tdn`, the stack is untested.
pub fn stack(place_id: Int, row: Int, bales: Bales, tdn: Percent?, cover: Cover = :shed) -> Stack {
  Stack {
    id: place_id * 10 + row,
    spot: Spot { place_id, row },
    bales,
    bale_lb: 1_250,
    exposure: Exposure { cover, since: 0, spoiled_before: 0 },
    analysis: tdn.map(found => Analysis { dry_matter_percent: 80, quality: quality(found) }),
  }
}

// It comes to a bale a day, with a little to spare for weathering.
pub fn need(herd_id: Int, first: DayNumber, last: DayNumber, stage: Stage, tdn: Percent) -> Need {
  Need { herd_id, first, last, stage, daily_lb: 990, least: quality(tdn) }
}

fn quality(tdn_percent: Percent) -> Quality { Quality { tdn_percent, protein_percent: 10 } }

// The heifers need ten good bales, and each that's bought costs as much as moving ten to place 9.
pub fn for_heifers(stacks: [Stack]) -> Problem {
  (first, last) = (Date.from_day_number(0), Date.from_day_number(9))
  Problem {
    stacks: copy stacks,
    in_feeders: Map(),
    season: Season { first, last, needs: [need(1, 0, 9, :growing, good)], gaps: [] },
    bought_lb: 1_000,
    to: Destination { place_id: 9, cover: :shed },
    moves_per_bale: 10,
    max_bales: none,
  }
}
