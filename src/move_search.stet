// Chooses which lists of moves to try. A small farm has them all tried. On a larger one, the best
// list so far is changed a little at a time, until nothing helps or too many plans have been made.
import ./clearing { Fronts, with_front, without_place }
import ./hay { Spot }
import ./prospects
import ./trials { Problem, Trials }

const max_exact_stacks = 12

// That many stacks have the most lists if there are three rows in each of four places.
const max_exact_lists = 81

pub fn search(whole: Problem) -> Trials {
  claim identical(result.problem, whole.in_play())

  // No hand is sent behind a stack that was left out.
  claim clearing.can_be_followed(
    clearing.to_move(result.problem.stacks, result.best.fronts),
    whole.stacks,
  )

  problem = whole.in_play()
  var trials = Trials(problem)
  if problem.stacks.size > max_exact_stacks { return improve(trials, plans_allowed(problem)) }

  lists = clearing.every_list(problem.stacks, trials.most_bales(), max_exact_lists)
    else panic("so few stacks have no more lists")
  for fronts in lists { trials.consider(fronts) }
  trials
}

// A plan's time is roughly in proportion to its `work`, and this much takes a few seconds.
const max_work = 50_000_000

// It goes by the farm's size and not by the clock, so that a hand gets the list that the farmer
// got. Even a farm that fills every quota is allowed a guess, and two tries at a better one.
fn plans_allowed(problem: Problem) -> Size {
  (stacks, needs) = (problem.stacks, problem.season.needs)
  herd_days = needs.sum(need => need.last - need.first + 1)
  work = (herd_days + stacks.size / 4) * (stacks.size + needs.size)
  (max_work / work).clamp(3, 1_000)
}

data Search {
  trials: Trials,
  plans_left: Size,
  tried: Set<Fronts> = Set(),
  in_front: Map<Spot, Int>,  // The bales in front of each blocked row.
}

pub fn improve(take trials: Trials, plans: Size) -> Trials {
  claim identical(result.problem, (old trials).problem)

  stacks = trials.problem.stacks
  in_front =
    Map.of(clearing.blocked_rows(stacks), row => (row, clearing.bales_to_move(stacks, [row])))
  var state = Search { trials, plans_left: plans, in_front }
  loop {
    has_improved = state.follow_guess() or state.change_each_place() or state.change_two_places()
    if not has_improved { break }
  }

  // Few lists may be left that could cost less, and then the best can be found for certain.
  rest = clearing.every_list(stacks, state.trials.most_bales(), plans + 1) else []
  for fronts in rest { _ = state.consider(fronts) }
  state.trials
}

fn Search.best(self) -> read Fronts { @trials.best.fronts }

fn Search.bales_to_move(self, fronts: [Spot]) -> Int {
  fronts.sum(row => @in_front.get(row) else panic("only a blocked row is brought to the front"))
}

// Returns whether the list is a new best.
fn Search.consider(edit self, fronts: Fronts) -> Bool {
  if @plans_left == 0 or not @trials.could_win(@bales_to_move(fronts)) { return false }
  if fronts.is_empty() or not @tried.add(fronts) { return false }

  @plans_left -= 1
  @trials.consider(fronts)
  @trials.best.fronts == fronts
}

// The guess has its best rows first, so if it's no good, its first half may be.
fn Search.follow_guess(edit self) -> Bool {
  if @plans_left == 0 { return false }
  var rows = prospects.rows_to_open(@trials.problem, @trials.best)
  while not rows.is_empty() {
    var fronts: Fronts = copy @best()
    for row in rows { fronts = with_front(fronts, row) }
    if @consider(fronts) { return true }
    rows.truncate(rows.size / 2)
  }

  false
}

// Tries leaving each place alone, and then each other depth in any place, with the least work
// first.
fn Search.change_each_place(edit self) -> Bool {
  before = copy @best()
  for row in before { _ = @consider(without_place(@best(), row.place_id)) }
  for row in @in_front.keys().sorted_by(each => @bales_to_move(with_front(@best(), each))) {
    _ = @consider(with_front(@best(), row))
  }

  @best() != before
}

// Two changes may help where neither does alone, as when one place is cleared instead of another.
fn Search.change_two_places(edit self) -> Bool {
  for first in @one_change_from(@best()) {
    if @plans_left == 0 { break }
    for second in @one_change_from(first) {
      if @consider(second) { return true }
    }
  }

  false
}

fn Search.one_change_from(self, fronts: [Spot]) -> List<Fronts> {
  fewer = fronts.map(row => without_place(fronts, row.place_id))
  others = @in_front.keys().filter(row => not fronts.has(row)).map(row => with_front(fronts, row))
  (fewer + others)
    .filter(each => @trials.could_win(@bales_to_move(each)))
    .sorted_by(each => @bales_to_move(each))
}
