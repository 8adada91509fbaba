// Chooses which lists of moves to try.
import ./clearing
import ./trials { Problem, Trials }

// This many stacks have at most 81 lists, when there are three rows in each of four places.
const max_exact_stacks = 12

pub fn search(problem: Problem) -> Trials {
  var trials = Trials(problem)
  if problem.stacks.size <= max_exact_stacks {
    for fronts in clearing.every_list(problem.stacks) { trials.consider(fronts) }
  }

  trials
}
