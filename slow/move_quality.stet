// Measures how near GET /moves comes to the best list, on generated farms that have hay to buy.
//
//     stet run --release slow/move_quality.stet -- 13 60 1000
//
// Those are the fewest stacks, the most, and the number of farms. That takes about 10 minutes.
import cores
import random
import time { Date }
import /src/clearing { Destination, Fronts }
import /src/hay { Need, Spot, Stack }
import /src/move_search
import /src/nutrition { Analysis, Percent, Quality, Stage }
import /src/season { Season }
import /src/trials { Problem, Trial }
import /src/weathering { Cover, Exposure }
import /src/weights { Pounds }

fn random_quality(edit rng: random.Rng, tdn: Int, protein: Int) -> Quality {
  grade = rng.below(4)
  Quality {
    tdn_percent: Percent.units(tdn + 25 * (grade + rng.below(2))),
    protein_percent: Percent.units(protein + 12 * (grade + rng.below(2))),
  }
}

// It has up to 6 herds, 7 months and 8 cuttings, and from 0.8 to 1.8 times the hay that it needs.
fn random_problem(seed: Int, fewest: Int, most: Int) -> Problem {
  var rng = random.new(u64(seed))
  (herds, months) = (1 + rng.below(6), 1 + rng.below(7))
  var needs = List<Need>()
  for herd_id in 0..herds {
    daily_lb = Pounds(25 * (10 + rng.below(90)))
    for month in 0..months {
      (stage, least) = (Stage.all[rng.below(4)], random_quality(edit rng, 480, 60))
      needs.push(Need { herd_id, first: 30 * month, last: 30 * month + 29, stage, daily_lb, least })
    }
  }

  cuttings = List.filled_by(3 + rng.below(6), _ => random_quality(edit rng, 510, 75))
  count = fewest + rng.below(most - fewest + 1)
  places = 2 + rng.below(count / 2 - 1)
  covers = List.filled_by(places, _ => Cover.all[rng.below(3)])
  bales = needs.sum(need => 30 * need.daily_lb.units) / 1_000_000 * (80 + rng.below(101)) / 100
  stacks = List.filled_by(count, id => {
    spot = Spot { place_id: rng.below(places), row: 1 + rng.below(2 * count / places) }
    analysis = Analysis { dry_matter_percent: 85, quality: cuttings[rng.below(cuttings.size)] }
    Stack {
      id,
      spot,
      bales: 1 + rng.below(2 * bales / count + 1),
      bale_lb: 1_250,
      exposure: Exposure { cover: covers[spot.place_id], since: -100, spoiled_before: 0 },
      analysis: if rng.below(10) == 0 { none } else { analysis },
    }
  })

  (first, last) = (Date.from_day_number(0), Date.from_day_number(30 * months - 1))
  Problem {
    stacks: stacks.sorted_by(stack => (stack.spot.place_id, stack.spot.row, stack.id)),
    in_feeders: Map(),
    season: Season { first, last, needs, gaps: [] },
    bought_lb: 1_000,
    to: Destination { place_id: places, cover: Cover.all[rng.below(3)] },
    moves_per_bale: [3, 10, 10, 10, 30, 100][rng.below(6)],
    max_bales: if rng.below(4) == 0 { rng.below(bales / 4 + 1) } else { none },
  }
}

// The most lists that are tried for one farm, to find its least cost.
const max_lists = 20_000

fn is_worth_trying(problem: Problem, fronts: [Spot], least: Int) -> Bool {
  bales = clearing.bales_to_move(problem.stacks, fronts)
  bales < least and problem.has_room_for(bales)
}

fn cost_if_allowed(problem: Problem, fronts: [Spot], unmoved: Trial) -> Int? {
  trial = problem.try_list(fronts)
  if trial.calving_lack <= unmoved.calving_lack { trial.cost } else { none }
}

// Tries every list that could cost as little as `known`, unless there are too many.
fn least_of_all(problem: Problem, unmoved: Trial, known: Int) -> Int? {
  lists =
    try clearing.every_list(problem.stacks, min(known, problem.max_bales else known), max_lists)
  lists.filter_map(fronts => cost_if_allowed(problem, fronts, unmoved)).min()
}

// Simulated annealing, which starts four times from the empty list.
fn least_by_annealing(problem: Problem, unmoved: Trial) -> Int {
  rows = clearing.blocked_rows(problem.stacks)
  var rng = random.new(1), least = unmoved.cost, costs = Map<Fronts, Int?>()
  for _ in 0..4 {
    var fronts = Fronts(), cost = unmoved.cost
    for steps_left in reverse 0..max_lists / 4 {
      var next = fronts
      for _ in 0..=rng.below(3) {
        row = rows[rng.below(rows.size)]
        next.retain(front => front.place_id != row.place_id)
        if rng.below(3) > 0 { next.push(row) }
      }

      next.sort_by(front => front.place_id)
      if not is_worth_trying(problem, next, least) { continue }
      found =
        costs.get_or_insert_by(next, () => cost_if_allowed(problem, next, unmoved)) else continue
      warmth = 0.03 * F64(least) * F64(steps_left) / F64(max_lists / 4)
      if F64(found - cost) > -warmth * rng.float().ln() { continue }
      (fronts, cost, least) = (next, found, min(least, found))
    }
  }

  least
}

data Measured { unmoved: Int, found: Int, least: Int, is_certain: Bool }

fn measure(problem: Problem) -> Measured {
  searched = move_search.search(problem)
  (unmoved, found) = (searched.unmoved, searched.best.cost)
  certain = least_of_all(problem, unmoved, found)
  least = certain else min(least_by_annealing(problem, unmoved), found)
  Measured { unmoved: unmoved.cost, found, least, is_certain: certain is not none }
}

fn summarize(title: Str, farms: [Measured]) {
  excess = farms.map(farm => 100.0 * F64(farm.found - farm.least) / F64(farm.least))
  worst = excess.max() else return
  saved = farms.sum(farm => farm.unmoved - farm.found)
  possible = farms.sum(farm => farm.unmoved - farm.least)
  Console.print("""
    {title}: {farms.size} farms, of which {farms.count(farm => farm.least < farm.unmoved)} gain by moving
      {excess.count(percent => percent == 0.0)} got the least cost, and {excess.count(percent => percent > 5.0)} were over 5% above it
      {(excess.sum() / F64(farms.size)).to_fixed(2)}% above on average, and {worst.to_fixed(1)}% at worst
      {(100.0 * F64(saved) / F64(possible)).to_fixed(2)}% of the possible saving
    """)
}

fn main() -> u8 {
  [fewest, most, count] = Env.args().filter_map(arg => arg.to_int()) else {
    Log.line("give the fewest stacks, the most, and the number of farms")
    return 2
  }

  var problems = List<Problem>(), seed = 0
  while problems.size < count {
    problem = random_problem(seed, fewest, most)
    if problem.try_list([]).bales_to_buy > 0 { problems.push(problem) }
    seed += 1
  }

  farms = cores.map(problems, problem => measure(problem))
  summarize("Against every list", farms.filter(farm => farm.is_certain))
  summarize("Against annealing", farms.filter(farm => not farm.is_certain))
  0
}
