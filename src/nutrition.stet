// What a bale is worth as feed, and who needs it most.
import json { Json }
import sql { Row }
import ./weathering { Share, whole_bale }
import ./weights { Pounds }

pub type Percent = Decimal(1) where 0 <= it <= 100

// Energy, as total digestible nutrients (TDN), and crude protein. Both are shares of dry matter.
pub data Quality is Json, Row { tdn_percent: Percent, protein_percent: Percent }

// What a feed test found.
pub data Analysis is Row { dry_matter_percent: Percent, quality: Quality }

// In whole pounds, rounded down.
pub data Nourishment is Json { dry_matter_lb: Int, tdn_lb: Int, protein_lb: Int }

// From the animals that can best stand poor feed, to those that need good feed most.
pub type Stage = maintenance | growing | nursing | near_calving
pub Stage is Json
pub Stage is Row

pub fn Stage.is_below(self, other: Stage) -> Bool { Int(self) < Int(other) }

pub fn Quality.meets(self, least: Quality) -> Bool {
  claim result
    == (not (@tdn_percent < least.tdn_percent or @protein_percent < least.protein_percent))

  @tdn_percent >= least.tdn_percent and @protein_percent >= least.protein_percent
}

fn part_of(pounds: Size, percent: Percent) -> Size { pounds * percent.units / 1_000 }

// The dry matter of one bale, before any of it has spoiled.
pub fn Analysis.dry_matter(self, bale_lb: u16) -> Pounds {
  Pounds.units(Int(bale_lb) * @dry_matter_percent.units)
}

pub fn Analysis.nourishment(self, bales: Size, bale_lb: u16, spoiled: Share) -> Nourishment {
  // However many bales there are, under a pound is lost to rounding.
  claim result.dry_matter_lb
    == bales * bale_lb * @dry_matter_percent.units * (whole_bale - spoiled) / (1_000 * whole_bale)

  dry_matter_lb = weathering.sound_part(@dry_matter(bale_lb) * bales, spoiled).units / 1_000
  Nourishment {
    dry_matter_lb,
    tdn_lb: part_of(dry_matter_lb, @quality.tdn_percent),
    protein_lb: part_of(dry_matter_lb, @quality.protein_percent),
  }
}
