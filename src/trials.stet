// Tries lists of moves by planning the farm as each would leave it, and keeps the best so far.
import ./clearing { Destination, Fronts }
import ./feeding { Schedule }
import ./hay { InFeeders, Spot, Stack }
import ./market { BoughtPounds }
import ./planner
import ./season { Season }
import ./weights { Balance }

// How many bales' moving costs as much as buying one.
pub type MovesPerBale = Int where 1 <= it <= 1_000
pub type Room = Int where 0 <= it

// The farm as it stands, and the farmer's terms.
pub data Problem {
  stacks: List<Stack>,
  in_feeders: InFeeders,
  season: Season,
  bought_lb: BoughtPounds,
  to: Destination,
  moves_per_bale: MovesPerBale,
  max_bales: Room?,
}

pub fn Problem.stacks_after(self, fronts: [Spot]) -> List<Stack> {
  clearing.after(@stacks, fronts, @to, @season.first.day_number())
}

pub fn Problem.has_room_for(self, bales: Int) -> Bool { bales <= (@max_bales else return true) }

// A list, and what would come of it.
pub data Trial {
  fronts: Fronts,
  stack_ids: List<Int>,
  bales_to_move: Int,
  schedule: Schedule,
  bales_to_buy: Int,
  calving_lack: Balance,
  cost: Int,
}

pub fn Problem.try_list(self, fronts: [Spot]) -> Trial {
  schedule = planner.best_schedule(@stacks_after(fronts), @in_feeders, @season.needs)
  bales_to_move = clearing.bales_to_move(@stacks, fronts)
  bales_to_buy = market.bales_to_buy(schedule, @bought_lb)
  Trial {
    fronts: copy fronts,
    stack_ids: clearing.to_move(@stacks, fronts).map(stack => stack.id),
    bales_to_move,
    bales_to_buy,
    calving_lack: schedule.pounds_short()[0],
    cost: bales_to_move + @moves_per_bale * bales_to_buy,
    schedule,
  }
}

fn Trial.beats(self, other: Trial) -> Bool {
  if @cost != other.cost { return @cost < other.cost }
  if @bales_to_move != other.bales_to_move { return @bales_to_move < other.bales_to_move }
  @stack_ids < other.stack_ids
}

pub type Trials {
  pub readonly problem: Problem,
  pub readonly unmoved: Trial,
  pub readonly best: Trial,
}

pub fn Trials.new(problem: Problem) -> Trials {
  unmoved = problem.try_list([])
  Trials { problem, unmoved, best: unmoved }
}

// A list costs at least the bales that it moves, so many can be ruled out without a plan.
pub fn Trials.most_bales(self) -> Int { min(@best.cost, @problem.max_bales else @best.cost) }

pub fn Trials.could_win(self, bales_to_move: Int) -> Bool { bales_to_move <= @most_bales() }

pub fn Trials.consider(edit self, fronts: [Spot]) {
  if fronts.is_empty() or not @could_win(clearing.bales_to_move(@problem.stacks, fronts)) { return }
  trial = @problem.try_list(fronts)
  if trial.calving_lack <= @unmoved.calving_lack and trial.beats(@best) { @best = trial }
}
