// Tries lists of moves by planning the farm as each would leave it, and keeps the best so far.
import ./clearing { Destination, Fronts }
import ./feeding { Schedule }
import ./hay { InFeeders, Spot, Stack }
import ./market { BoughtPounds }
import ./planner
import ./season { Season }
import ./weights { Balance }

// How many bales' moving costs as much as buying one.
pub type MovesPerBale = Int where 1 <= it <= 1_000
pub type Room = Int where 0 <= it

// The farm as it stands, and the farmer's terms.
pub data Problem {
  stacks: List<Stack>,
  in_feeders: InFeeders,
  season: Season,
  bought_lb: BoughtPounds,
  to: Destination,
  moves_per_bale: MovesPerBale,
  max_bales: Room?,
} where not @to.would_block(@stacks)

pub fn Problem.in_play(self) -> Problem { Problem { ..self, stacks: clearing.in_play(@stacks) } }

pub fn Problem.stacks_after(self, fronts: [Spot]) -> List<Stack> {
  clearing.after(@stacks, fronts, @to, @season.first.day_number())
}

pub fn Problem.has_room_for(self, bales: Int) -> Bool { bales <= (@max_bales else return true) }

// A list, and what would come of it.
pub data Trial {
  fronts: Fronts,
  stack_ids: List<Int>,
  bales_to_move: Int,
  schedule: Schedule,
  bales_to_buy: Int,
  calving_lack: Balance,
  cost: Int,
}

// The pounds that the herds near calving lack, in all.
pub spec fn lacked_for_calving(schedule: Schedule) -> Balance {
  schedule.shortages.filter(each => each.need.stage is :near_calving).sum(each => each.pounds)
}

pub fn Problem.try_list(self, fronts: [Spot]) -> Trial {
  claim result.fronts == fronts
  claim identical(
    result.schedule,
    planner.best_schedule(@stacks_after(fronts), @in_feeders, @season.needs),
  )
  claim result.stack_ids == clearing.to_move(@stacks, fronts).map(stack => stack.id)
  claim result.bales_to_move == clearing.bales_to_move(@stacks, fronts)
  claim result.bales_to_buy == market.bales_to_buy(result.schedule, @bought_lb)
  claim result.bales_to_move >= 0
  claim if fronts.is_empty() { result.bales_to_move == 0 and result.stack_ids.is_empty() }
  claim result.calving_lack == lacked_for_calving(result.schedule)
  claim result.cost == result.bales_to_move + @moves_per_bale * result.bales_to_buy

  schedule = planner.best_schedule(@stacks_after(fronts), @in_feeders, @season.needs)
  bales_to_move = clearing.bales_to_move(@stacks, fronts)
  bales_to_buy = market.bales_to_buy(schedule, @bought_lb)
  Trial {
    fronts: copy fronts,
    stack_ids: clearing.to_move(@stacks, fronts).map(stack => stack.id),
    bales_to_move,
    bales_to_buy,
    calving_lack: schedule.pounds_short()[0],
    cost: bales_to_move + @moves_per_bale * bales_to_buy,
    schedule,
  }
}

fn Trial.beats(self, other: Trial) -> Bool {
  // A list that only costs as much as moving nothing doesn't beat that.
  claim if result { @cost <= other.cost }
  claim if result and other.bales_to_move == 0 and other.stack_ids.is_empty() {
    @cost < other.cost or @bales_to_move < 0
  }

  if @cost != other.cost { return @cost < other.cost }
  if @bales_to_move != other.bales_to_move { return @bales_to_move < other.bales_to_move }
  @stack_ids < other.stack_ids
}

pub type Trials {
  pub readonly problem: Problem,
  pub readonly unmoved: Trial,
  pub readonly best: Trial,
}
  claim identical(@unmoved, @problem.try_list([]))
  claim @unmoved.bales_to_move == 0 and @unmoved.stack_ids.is_empty()
  claim @unmoved.cost == @problem.moves_per_bale * @unmoved.bales_to_buy
  claim identical(@best, @problem.try_list(@best.fronts))
  claim @best.stack_ids == clearing.to_move(@problem.stacks, @best.fronts).map(stack => stack.id)
  claim @best.bales_to_move == clearing.bales_to_move(@problem.stacks, @best.fronts)
  claim identical(
    @best.schedule,
    planner.best_schedule(
      @problem.stacks_after(@best.fronts),
      @problem.in_feeders,
      @problem.season.needs,
    ),
  )

  // The best list is allowed, and is empty or costs less than moving nothing.
  claim if @problem.max_bales is some(room) { @best.bales_to_move <= room }
  claim @best.calving_lack <= @unmoved.calving_lack
  claim identical(@best, @unmoved) or @best.cost < @unmoved.cost

  // Following it never has the farmer buy more.
  claim @best.bales_to_buy <= @unmoved.bales_to_buy

pub fn Trials.new(problem: Problem) -> Trials {
  claim identical(result.problem, problem)

  unmoved = problem.try_list([])
  Trials { problem, unmoved, best: unmoved }
}

// A list costs at least the bales that it moves, so many can be ruled out without a plan.
pub fn Trials.most_bales(self) -> Int { min(@best.cost, @problem.max_bales else @best.cost) }

pub fn Trials.could_win(self, bales_to_move: Int) -> Bool { bales_to_move <= @most_bales() }

pub fn Trials.consider(edit self, fronts: [Spot]) {
  claim identical(@problem, old @problem)

  if fronts.is_empty() or not @could_win(clearing.bales_to_move(@problem.stacks, fronts)) { return }
  trial = @problem.try_list(fronts)
  if trial.calving_lack <= @unmoved.calving_lack and trial.beats(@best) { @best = trial }
}
