// Small farms that are drawn at random. Day 0 is the plan's first.
import random
import ./hay { Need, Spot, Stack }
import ./nutrition { Analysis, Quality, Stage }
import ./weathering { Cover, Exposure }

pub const period_days = 6
pub const periods = 3

pub const qualities = [
  Quality { tdn_percent: 50, protein_percent: 7 },
  Quality { tdn_percent: 55, protein_percent: 12 },
  Quality { tdn_percent: 58, protein_percent: 9 },
  Quality { tdn_percent: 60, protein_percent: 12 },
]

pub data Farm { stacks: List<Stack>, needs: List<Need>, herd_count: Size }

pub fn random_farm(seed: u64) -> Farm {
  var rng = random.new(seed)
  stacks = List.filled_by(rng.below(10), id => random_stack(edit rng, id))
  herd_count = rng.below(4)
  var needs = List<Need>()
  for period in 0..periods {
    for herd_id in 0..herd_count {
      if rng.below(6) == 0 { continue }
      needs.push(Need {
        herd_id,
        first: period * period_days,
        last: (period + 1) * period_days - 1,
        stage: Stage.all[rng.below(4)],
        daily_lb: 100 + rng.below(1_500),
        least: qualities[rng.below(4)],
      })
    }
  }

  Farm { stacks, needs, herd_count }
}

// A few are untested, and a few spoil altogether while the plan runs.
fn random_stack(edit rng: random.Rng, id: Int) -> Stack {
  analysis = Analysis { dry_matter_percent: 80, quality: qualities[rng.below(4)] }
  spoiled_before = if rng.below(15) == 0 { 99_000 } else { rng.below(30_000) }
  Stack {
    id,
    spot: Spot { place_id: rng.below(3), row: 1 + rng.below(3) },
    bales: 1 + rng.below(25),
    bale_lb: u16(500 + 5 * rng.below(200)),
    exposure: Exposure { cover: Cover.all[rng.below(3)], since: 0, spoiled_before },
    analysis: if rng.below(15) == 0 { none } else { analysis },
  }
}
