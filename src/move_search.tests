// Checks the search against a slow model, which tries every set of stacks by the rules in NOTES.md.
import random
import server/row_ids { Id }
import ./clearing { Destination }
import ./farms { Farm, random_farm, recorded_farm }
import ./hay { Bales, Spot, Stack }
import ./herds { Herd }
import ./market
import ./report { Plan, Totals }
import ./stacks { Named }
import ./planner
import ./samples { for_heifers, good, poor, stack }
import ./weathering { Cover, Exposure }

// The bales go to an empty place, or to one of the farm's own that has hay only in row 1.
fn random_problem(farm: Farm, seed: u64) -> Problem {
  var rng = random.new(seed +% 1)
  stacks = farm.stacks.sorted_by(each => (each.spot.place_id, each.spot.row, each.id))
  wanted = rng.below(4)
  is_free = stacks.all(each => each.spot.place_id != wanted or each.spot.row == 1)
  room = rng.below(stacks.sum(each => Int(each.bales)) / 2 + 1)
  Problem {
    stacks,
    in_feeders: farm.with_feeders(seed).in_feeders,
    season: farm.season,
    bought_lb: [farm.bought_lb, 1_000][rng.below(2)],
    to: Destination { place_id: if is_free { wanted } else { 99 }, cover: Cover.all[rng.below(3)] },
    moves_per_bale: [1, 3, 10, 10, 1_000][rng.below(5)],
    max_bales: if rng.below(3) == 0 { room } else { none },
  }
}

fn stands_before(front: Stack, back: Stack) -> Bool {
  front.spot.place_id == back.spot.place_id and front.spot.row < back.spot.row
}

fn is_a_list(stacks: [Stack], ids: [Int]) -> Bool {
  (moved, staying) =
    (stacks.filter(each => ids.has(each.id)), stacks.filter(each => not ids.has(each.id)))
  moved.all(each => {
    staying.any(other => not other.is_doubted and stands_before(each, other))
      and staying.all(other => other.spot != each.spot and not stands_before(other, each))
  })
}

// Moves the stacks one at a time, as the hands would. The database's next id may be any higher one.
fn follow(problem: Problem, ids: [Int]) -> List<Stack> {
  today = problem.season.first.day_number()
  var stacks = problem.stacks
  for done, id in ids {
    source = stacks.remove(stacks.find_where(each => each.id == id) else panic("it's there"))
    expect stacks.all(other => not stands_before(other, source))
    was = source.exposure
    lost = was.spoiled_before + [15, 40, 100][Int(was.cover)] * (today - was.since)
    made = Stack {
      ..source,
      id: 5_000 + done,
      spot: Spot { place_id: problem.to.place_id, row: 1 },
      exposure: Exposure {
        cover: problem.to.cover,
        since: today,
        spoiled_before: min(lost, 100_000),
      },
    }

    expect stacks.all(other => not stands_before(made, other))
    stacks.push(made)
  }

  stacks.sorted_by(each => (each.spot.place_id, each.spot.row, each.id))
}

data Outcome { ids: List<Int>, moved: Int, bought: Int, cost: Int, calving_lack: Int }

fn outcome_of(problem: Problem, ids: [Int]) -> Outcome {
  needs = problem.season.needs
  shortages = planner.best_schedule(follow(problem, ids), problem.in_feeders, needs).shortages
  moved = problem.stacks.filter(each => ids.has(each.id)).sum(each => Int(each.bales))
  bought = market.purchases(shortages, needs).sum(each => each.bales(problem.bought_lb))
  calving = shortages.filter(each => each.need.stage is :near_calving)
  Outcome {
    ids: copy ids,
    moved,
    bought,
    cost: moved + problem.moves_per_bale * bought,
    calving_lack: calving.sum(each => each.pounds.units),
  }
}

fn Outcome.is_allowed(self, problem: Problem, unmoved: Outcome) -> Bool {
  @moved <= (problem.max_bales else @moved) and @calving_lack <= unmoved.calving_lack
}

// The best comes first, whether or not it's allowed.
fn every_outcome(problem: Problem) -> List<Outcome> {
  var sets: List<List<Int>> = [[]]
  for each in problem.stacks { sets += sets.map(ids => ids + [each.id]) }
  sets
    .filter(ids => is_a_list(problem.stacks, ids))
    .map(ids => outcome_of(problem, ids))
    .sorted_by(each => (each.cost, each.moved, each.ids))
}

fn best_by_model(problem: Problem) -> Outcome {
  unmoved = outcome_of(problem, [])
  every_outcome(problem).first_where(each => each.is_allowed(problem, unmoved))
    else panic("the empty list is allowed")
}

fn audited_search(problem: Problem) -> Outcome { audit(problem, search(problem)) }

// Checks what holds on a farm of any size.
fn audit(problem: Problem, found: Trials) -> Outcome {
  (unmoved, moved) = (outcome_of(problem, []), outcome_of(problem, found.best.stack_ids))
  expect is_a_list(problem.stacks, moved.ids) and moved.is_allowed(problem, unmoved)
  expect moved.ids == problem.stacks.map(each => each.id).filter(id => moved.ids.has(id))
  expect moved.ids.is_empty() or (moved.cost < unmoved.cost and moved.bought < unmoved.bought)
  expect (found.unmoved.bales_to_buy, found.best.bales_to_buy, found.best.bales_to_move)
    == (unmoved.bought, moved.bought, moved.moved)

  (season, bought_lb) = (problem.season, problem.bought_lb)
  on_farm = season.needs.map(each => Herd { id: Id(each.herd_id), name: "Herd {each.herd_id}" })
  named = follow(problem, moved.ids).map(each => Named { stack: each, cutting: "", place: "" })
  Plan { bales_to_buy, to_buy, bales_for_sale, bales_reserved_for_calving, missing_needs, .. } =
    report.plan(named, problem.in_feeders, on_farm, season, bought_lb)
  expect report.totals(found.best.schedule, on_farm, season, bought_lb)
    == Totals { bales_to_buy, to_buy, bales_for_sale, bales_reserved_for_calving, missing_needs }
  moved
}

// Twelve of a farm's stacks, crowded into a few places.
fn crowded_farm(seed: u64) -> Farm {
  var farm = recorded_farm(seed)
  farm.stacks.truncate(12)
  for edit each in farm.stacks { each.spot.place_id %= 4 }
  farm
}

test "a farm of up to 12 stacks gets the best list" (seed: u64) {
  set_time_limit(120s)
  farm = if each(true, false) { random_farm(seed) } else { crowded_farm(seed) }
  problem = random_problem(farm, seed)
  expect audited_search(problem) == best_by_model(problem)
}

test "the first farms get the best list, and many move hay" {
  set_time_limit(120s)
  var movers = 0
  for seed in 0..1_500 {
    farm = if seed % 15 == 0 { crowded_farm(u64(seed)) } else { random_farm(u64(seed)) }
    problem = random_problem(farm, u64(seed))
    found = audited_search(problem)
    expect found == best_by_model(problem)
    if not found.ids.is_empty() { movers += 1 }
  }

  expect movers > 200
}

// These are the only such farms among the first 8,000.
test "the cheapest list is passed over if the cows near calving would lack more" {
  seed = u64(each(1_315, 1_433, 2_382, 3_781))
  problem = Problem { ..random_problem(random_farm(seed), seed), max_bales: none }
  found = audited_search(problem)
  expect found == best_by_model(problem) and found != every_outcome(problem)[0]
}

fn chosen_for_heifers(stacks: [Stack]) -> List<Int> { audited_search(for_heifers(stacks)).ids }

test "of two lists that cost the same, the one that moves fewer bales is chosen" {
  stacks = [
    stack(1, 1, 15, poor),
    stack(1, 2, 10, good),
    stack(2, 1, 5, poor),
    stack(2, 2, 9, good),
  ]
  expect chosen_for_heifers(stacks) == [21]
}

test "of two lists that move as many bales too, the one with the lower stack id is chosen" {
  id = each(1, 99)
  first = Stack { ..stack(1, 1, 5, poor), id }
  stacks = [first, stack(1, 2, 10, good), stack(2, 1, 5, poor), stack(2, 2, 10, good)]
  expect chosen_for_heifers(stacks) == [min(id, 21)]
}

// ## Larger farms

test "a larger farm gets an allowed list that's empty or saves something" (seed: u64) {
  set_time_limit(120s)
  problem = random_problem(recorded_farm(seed), seed)
  _ = audit(problem, improve(Trials(problem), plans: 20))
}

test "on the first larger farms, a few plans often find a saving" {
  set_time_limit(120s)
  var movers = 0
  for seed in 0..100 {
    problem = random_problem(recorded_farm(u64(seed)), u64(seed))
    if not audit(problem, improve(Trials(problem), plans: 3)).ids.is_empty() { movers += 1 }
  }

  expect movers > 25
}

test "the search for larger farms finds the best list, if it may try them all" (seed: u64) {
  set_time_limit(120s)
  farm = if each(true, false) { random_farm(seed) } else { crowded_farm(seed) }
  problem = random_problem(farm, seed)
  expect audit(problem, improve(Trials(problem), plans: 80)) == best_by_model(problem)
}

test "one plan is enough to find the only good hay among 1,000 stacks" {
  stacks = List.filled_by(
    1_000,
    at => stack(10 + at / 2, 1 + at % 2, 10, if at == 777 { good } else { poor }),
  )
  expect improve(Trials(for_heifers(stacks)), plans: 1).best.stack_ids == [stacks[776].id]
  expect chosen_for_heifers(stacks) == [stacks[776].id]
}

// Each pair is a place's poor bales in row 1, and its good ones in row 2.
fn two_deep(places: [(Bales, Bales)]) -> List<Stack> {
  List.filled_by(2 * places.size, at => {
    (in_front, behind) = places[at / 2]
    if at % 2 == 0 {
      stack(10 + at / 2, 1, in_front, poor)
    } else {
      stack(10 + at / 2, 2, behind, good)
    }
  })
}

// The guess takes the first place, which frees the most for each bale, and then needs the second.
test "two places are given up for one that takes less work than both" {
  stacks = two_deep([(3, 6), (3, 4), (5, 10)]) + List.filled_by(7, at => stack(20 + at, 1, 5, poor))
  expect chosen_for_heifers(stacks) == [121]
}

// The guess takes the first place, which frees the most for each bale, but leaves a bale to buy.
test "one place is cleared instead of another, where there are too many lists to try them all" {
  untested = List.filled_by(60, at => stack(20 + at / 2, 1 + at % 2, 1, none))
  expect chosen_for_heifers(two_deep([(12, 9), (14, 10)]) + untested) == [111]
}

// ## Doubted hay

test "a farm with doubted hay gets the best list, and many move that hay out of the way" {
  set_time_limit(120s)
  var movers = 0
  for seed in 0..600 {
    farm = if seed % 15 == 0 { crowded_farm(u64(seed)) } else { random_farm(u64(seed)) }
    problem = random_problem(farm.with_doubts(u64(seed)), u64(seed))
    found = audited_search(problem)
    expect found == best_by_model(problem)
    if problem.stacks.any(each => each.is_doubted and found.ids.has(each.id)) { movers += 1 }
  }

  expect movers > 50
}

test "a larger farm with doubted hay gets an allowed list too" (seed: u64) {
  set_time_limit(120s)
  problem = random_problem(recorded_farm(seed).with_doubts(seed), seed)
  _ = audit(problem, improve(Trials(problem.in_play()), plans: 20))
}

test "doubted hay that's in nobody's way gets the list that discarding it would" (seed: u64) {
  set_time_limit(120s)
  farm = if each(true, false) { random_farm(seed) } else { crowded_farm(seed) }
  problem = random_problem(farm.with_doubts_at_the_back(seed), seed)
  discarded = Problem { ..problem, stacks: problem.stacks.filter(each => not each.is_doubted) }
  expect audited_search(problem) == audited_search(discarded)
}

test "and it doesn't count toward the 12 stacks" {
  doubted = List.filled_by(988, at => Stack { ..stack(20 + at, 1, 5, good), is_doubted: true })
  problem = for_heifers(two_deep(List.filled(6, (3, 2))) + doubted)
  found = search(problem)
  expect found.problem.stacks.size == 12
  expect audit(problem, found).ids == [101, 111, 121, 131, 141]
}
