// Follows a plan on paper, as a hand would, with arithmetic of its own, and checks what comes of
// it.
import server/row_ids { Id }
import ./farms { Farm, random_farm, recorded_farm }
import ./hay { Need }
import ./idle_hay
import ./nutrition { Stage }

fn Farm.plan(self) -> Plan {
  named = @stacks.map(stack => Named { stack, cutting: "", place: "" })
  on_farm = List.filled_by(@herd_count, id => Herd { id: Id(id), name: "" })
  plan(named, @in_feeders, on_farm, @season, @bought_lb)
}

// The audit weighs in thousandths of a pound.
fn sound_pounds(stack: Stack, day: Int) -> Int {
  rate = match stack.exposure.cover {
    :shed => 15
    :tarp => 40
    :open => 100
  }

  if stack.is_doubted { return 0 }
  found = stack.analysis else return 0
  sound = 100_000 - stack.exposure.spoiled_before - rate * (day - stack.exposure.since)
  max(Int(stack.bale_lb) * found.dry_matter_percent.units * sound / 100_000, 0)
}

fn is_good_enough(stack: Stack, need: Need) -> Bool {
  not stack.is_doubted and will_do(stack.analysis?.quality, need)
}

fn will_do(quality: Quality?, need: Need) -> Bool {
  found = quality else return false
  found.tdn_percent >= need.least.tdn_percent
    and found.protein_percent >= need.least.protein_percent
}

fn stands_before(front: Stack, back: Stack) -> Bool {
  front.spot.place_id == back.spot.place_id and front.spot.row < back.spot.row
}

fn Farm.is_in_reach(self, stack: Stack, left: [Int]) -> Bool {
  @stacks.all(other => left[other.id] == 0 or not stands_before(other, stack))
}

// What the feedings do to one stack. A day that never comes is none.
data Fate {
  left: Int,
  for_calving: Int = 0,
  first_fed_to: Map<Stage, Int> = Map(),
  last_fed: Int? = none,
  in_reach_from: Int? = none,  // The first morning with nothing in front of it.
}

fn Farm.audit_feedings(self, planned: Plan) -> List<Fate> {
  var fates = @stacks.map(stack => Fate { left: stack.bales })
  var left = @stacks.map(stack => Int(stack.bales))
  @note_reach(edit fates, left, @season.first.day_number())
  expect planned.feedings.map(each => each.day).is_sorted()
  for feeding in planned.feedings {
    (id, day) = (feeding.stack_id, feeding.day.day_number())
    expect fates[id].in_reach_from is not none
    expect 1 <= feeding.bales <= left[id]
    eater = @need_on(feeding.herd_id, day) else panic("only needs are fed")
    expect is_good_enough(@stacks[id], eater) and sound_pounds(@stacks[id], day) > 0

    left[id] -= feeding.bales
    fates[id].left = left[id]
    fates[id].last_fed = day
    if eater.stage is :near_calving { fates[id].for_calving += feeding.bales }
    _ = fates[id].first_fed_to.get_or_insert(eater.stage, day)
    if left[id] == 0 { @note_reach(edit fates, left, day + 1) }
  }

  fates
}

fn Farm.note_reach(self, edit fates: [Fate], left: [Int], morning: Int) {
  for stack in @stacks {
    if fates[stack.id].in_reach_from is none and @is_in_reach(stack, left) {
      fates[stack.id].in_reach_from = morning
    }
  }
}

// The bought bales that a herd has to open, and the day of the first.
data Lack { bales: Int, from: Date }

// Bales that are put out when the herd already has enough. Day 0 is the plan's first.
data Early { herd_id: Int, day: Int, bales: Int }

// What a herd lacks of each quality, and what it's given early.
data Winter { lacking: Map<Quality, Lack> = Map(), early: List<Early> = [] }

fn Farm.audit_herd(self, planned: Plan, fates: [Fate], herd_id: Int) -> Winter {
  at_start = @in_feeders.get(herd_id)
  var winter = Winter {}, in_feeder = at_start?.pounds.units else 0, last_fed = at_start?.quality
  var heaviest = 0, may_have_had_idle_hay = false, left_of_bought = 0
  by_day = planned.feedings.filter(each => each.herd_id == herd_id).group_by(each => each.day)
  for days_in, date in @season.first.through(@season.last) {
    (day, given) = (date.day_number(), by_day.get(date) else [])
    need = @need_on(herd_id, day) else {
      in_feeder = 0
      continue
    }

    // A bought bale is only counted on while the herd goes on needing that very quality.
    if @need_on(herd_id, day - 1)?.least != need.least { left_of_bought = 0 }
    if not will_do(last_fed, need) { in_feeder = 0 }
    var put_out = 0, early = 0
    for feeding in given {
      pounds = sound_pounds(@stacks[feeding.stack_id], day)
      for _ in 0..feeding.bales {
        // No herd is given more in a day than it would need with an empty feeder.
        expect put_out < need.daily_lb.units
        if in_feeder >= need.daily_lb.units { early += 1 }
        put_out += pounds
        in_feeder += pounds
      }

      heaviest = max(heaviest, pounds)
      last_fed = @stacks[feeding.stack_id].analysis?.quality
    }

    if early > 0 {
      // Idle hay puts a herd less than a bale ahead, and the day's last bale adds less than
      // another.
      expect may_have_had_idle_hay and in_feeder - need.daily_lb.units < 2 * heaviest
      winter.early.push(Early { herd_id, day: days_in, bales: early })
    }

    if not may_have_had_idle_hay {
      may_have_had_idle_hay = given.any(each => @may_be_idle(@stacks[each.stack_id], need, day))
    }

    if in_feeder < need.daily_lb.units {
      edit lack = winter.lacking.get_or_insert(need.least, Lack { bales: 0, from: date })
      left_of_bought -= need.daily_lb.units - in_feeder
      while left_of_bought < 0 {
        lack.bales += 1
        left_of_bought += 1_000 * @bought_lb
      }

      @audit_hunger(fates, need, day)
    }

    in_feeder = max(in_feeder - need.daily_lb.units, 0)
    if given.last() is some(newest) {
      in_feeder = min(in_feeder, newest.bales * sound_pounds(@stacks[newest.stack_id], day))
    }
  }

  winter
}

// A herd is only kept from hay that suits it if that's held for a needier herd, or is in a back
// row.
fn Farm.may_be_idle(self, stack: Stack, need: Need, day: Int) -> Bool {
  @stacks.any(other => stands_before(other, stack)) or @needs.any(other => {
    Int(other.stage) > Int(need.stage) and other.last >= day and is_good_enough(stack, other)
  })
}

// This is the planner's own word, so it never excuses a farm from the limits in `audit_herd`.
fn Farm.needs_last_resort(self) -> Bool {
  (start, needs) = (Yard(@stacks, @in_feeders), @season.needs)
  idle_hay.feed_out_as_needed(start, needs, planner.ration_in_best_order(start, needs)) is none
}

fn Farm.need_on(self, herd_id: Int, day: Int) -> Need? {
  @needs.first_where(need => need.herd_id == herd_id and need.first <= day <= need.last)
}

// A hungry herd hasn't lost its hay to a less needy one, and all that's in its reach is eaten in
// the end. Cows near calving have none in reach.
fn Farm.audit_hunger(self, fates: [Fate], need: Need, day: Int) {
  for stack in @stacks {
    if not is_good_enough(stack, need) or sound_pounds(stack, day) == 0 { continue }
    fate = fates[stack.id]
    expect fate.first_fed_to.all((stage, fed_on) => fed_on > day or Int(stage) >= Int(need.stage))

    if not (fate.in_reach_from is some(morning) and morning <= day) { continue }
    expect fate.left == 0
    if need.stage is :near_calving { expect fate.last_fed is some(emptied) and emptied <= day }
  }
}

fn Farm.after_sale(self, sold: [Int]) -> Farm {
  var rest = self
  for id, bales in sold { rest.stacks[id].bales -= bales }
  rest.stacks.retain(stack => stack.bales > 0)
  for at in 0..rest.stacks.size { rest.stacks[at].id = at }
  rest
}

fn Farm.unblocked(self) -> Farm {
  Farm {
    ..self,
    stacks: @stacks.map(stack => Stack { ..stack, spot: Spot { ..stack.spot, row: 1 } }),
  }
}

// `early` also has those of the plan behind `bales_to_buy_if_unblocked`.
data Audited { planned: Plan, early: List<Early> }

fn Farm.audit(self) -> Audited {
  planned = @plan()
  fates = @audit_feedings(planned)
  winters = List.filled_by(@herd_count, herd_id => @audit_herd(planned, fates, herd_id))
  var early = winters.flat_map(winter => winter.early)
  expect early.is_empty() or @needs_last_resort()
  @audit_purchases(planned, winters)
  @audit_counts(planned, fates)
  @audit_sale(planned, fates)
  if planned.bales_to_buy > 0 and self != @unblocked() {
    unblocked = @unblocked().audit()
    early += unblocked.early
    fewer = unblocked.planned.bales_to_buy
    expect planned.bales_to_buy_if_unblocked
      == if fewer < planned.bales_to_buy { some(fewer) } else { none }
  } else {
    expect planned.bales_to_buy_if_unblocked is none
  }

  Audited { planned, early }
}

fn Farm.audit_purchases(self, planned: Plan, winters: [Winter]) {
  var bales_lacking = 0
  for herd_id, winter in winters {
    for least, lack in winter.lacking {
      bought = planned.to_buy.filter(each => each.herd_id == herd_id and each.at_least == least)
      expect bought.map(each => (each.bales, each.needed_by)) == [(lack.bales, lack.from)]
      bales_lacking += lack.bales
    }
  }

  expect planned.bales_to_buy == bales_lacking
  expect planned.to_buy.sum(each => each.bales) == bales_lacking
  expect planned.to_buy.map(each => each.needed_by).is_sorted()
  expect planned.missing_needs == @gaps
}

fn Farm.audit_counts(self, planned: Plan, fates: [Fate]) {
  expect planned.stacks.map(line => (line.id, line.row, line.bales))
    == @stacks.map(stack => (stack.id, stack.spot.row, Int(stack.bales)))
  for line in planned.stacks {
    fate = fates[line.id]
    expect line.for_sale + line.unused == fate.left and line.for_sale >= 0 and line.unused >= 0
    expect line.for_calving == fate.for_calving
    expect line.for_calving + line.for_other_herds + fate.left == line.bales
    expect line.stays_blocked == (fate.in_reach_from is none)
    expect line.is_tested == (@stacks[line.id].analysis is not none)
    if @stacks[line.id].is_doubted { expect line.unused == line.bales }
  }

  expect planned.bales_reserved_for_calving == fates.sum(fate => fate.for_calving)
  expect planned.bales_for_sale == planned.stacks.sum(line => line.for_sale)
}

fn Farm.audit_sale(self, planned: Plan, fates: [Fate]) {
  today = @season.first.day_number()
  unsold = planned.stacks.map(line => line.unused)
  for line in planned.stacks {
    stack = @stacks[line.id]
    expect (line.sell_from is none) == (line.for_sale == 0)
    sell_from = line.sell_from else continue
    expect @is_in_reach(stack, unsold) and sound_pounds(stack, today) > 0
    in_front = @stacks.filter(other => stands_before(other, stack))
    expect sell_from.day_number()
      == (in_front.filter_map(other => fates[other.id].last_fed).max() else today)
  }

  if planned.bales_to_buy > 0 or not @gaps.is_empty() {
    expect planned.bales_for_sale == 0
    return
  }

  expect @after_sale(planned.stacks.map(line => line.for_sale)).plan().bales_to_buy == 0

  // Sound hay that isn't fed is all offered, unless the farm would then be told to buy.
  worthless =
    @stacks.map(stack => if sound_pounds(stack, today) > 0 { 0 } else { fates[stack.id].left })
  spare = @stacks.map(stack => {
    if @is_in_reach(stack, worthless) { fates[stack.id].left - worthless[stack.id] } else { 0 }
  })

  expect planned.bales_for_sale == spare.sum() or @after_sale(spare).plan().bales_to_buy > 0
}

test "a plan can be followed, and buys just what the herds then lack" (seed: u64) {
  _ = random_farm(seed).audit()
}

test "the first few thousand farms pass the audit, and many have hay to sell or to buy" {
  set_time_limit(120s)
  var sellers = 0, buyers = 0
  for seed in 0..3_000 {
    farm = random_farm(u64(seed))
    expect not farm.needs_last_resort()
    Audited { planned, early } = farm.audit()
    expect early.is_empty()
    if planned.bales_for_sale > 0 and not planned.feedings.is_empty() { sellers += 1 }
    if planned.bales_to_buy > 0 { buyers += 1 }
  }

  expect sellers > 300 and buyers > 300
}

test "so can a plan that's made from monthly records" (seed: u64) {
  set_time_limit(120s)
  _ = recorded_farm(seed).audit()
}

test "farms with monthly records pass the audit, and many sell, buy or have a month missing" {
  set_time_limit(120s)
  var sellers = 0, buyers = 0, unfinished = 0
  for seed in 0..500 {
    Audited { planned, early } = recorded_farm(u64(seed)).audit()
    expect early.is_empty()
    if planned.bales_for_sale > 0 and not planned.feedings.is_empty() { sellers += 1 }
    if planned.bales_to_buy > 0 { buyers += 1 }
    if planned.bales_to_buy == 0 and not planned.missing_needs.is_empty() { unfinished += 1 }
  }

  expect sellers > 100 and buyers > 100 and unfinished > 10
}

test "so can a plan that starts with hay in the feeders" (seed: u64) {
  set_time_limit(120s)
  farm = if each(true, false) { random_farm(seed) } else { recorded_farm(seed) }
  _ = farm.with_feeders(seed).audit()
}

test "the first farms pass the audit with hay in their feeders, and many then feed less" {
  set_time_limit(120s)
  var feed_less = 0
  for seed in 0..2_000 {
    farm = random_farm(u64(seed))
    Audited { planned, early } = farm.with_feeders(u64(seed)).audit()
    expect early.is_empty()
    if planned.feedings.sum(each => each.bales) < farm.plan().feedings.sum(each => each.bales) {
      feed_less += 1
    }
  }

  expect feed_less > 300
}

// If these farms sold all that they don't feed, their next plans would ask for hay.
test "a sale is trimmed where the next plan would otherwise go short" {
  planned = random_farm(each(5_851, 8_476, 18_844)).audit().planned
  expect planned.bales_for_sale > 0 and planned.stacks.any(line => line.unused > 0)
}

// On these farms, topping up one herd would leave a row blocked when another needs it.
test "hay is rationed again rather than put out early" {
  farm = random_farm(each(3_133, 3_348, 10_220))
  expect not farm.needs_last_resort() and farm.audit().early.is_empty()
}

// Returns the herd and the day of each bale that's put out early.
fn Farm.early_bales(self) -> List<(Int, Int)> {
  expect @needs_last_resort()
  @audit().early.flat_map(each => List.filled(each.bales, (each.herd_id, each.day)))
}

test "idle hay is fed even where that has to put these bales out early" {
  expect random_farm(55_284).early_bales() == [(0, 14)]
  expect random_farm(195_627).early_bales() == [(1, 6), (1, 6), (1, 7), (1, 11)]
  expect random_farm(278_256).early_bales() == [(0, 12), (0, 14)]
  expect recorded_farm(12_408).early_bales() == [(5, 8), (5, 11)]

  // This farm opens no row, and has the same two again in its plan with nothing blocked.
  expect random_farm(1_026_134).early_bales() == [(0, 6), (0, 7), (0, 6), (0, 7)]
}

// ## Doubted hay

test "a plan that does without doubted hay can be followed, wherever that hay stands" (seed: u64) {
  set_time_limit(120s)
  farm = if each(true, false) { random_farm(seed) } else { recorded_farm(seed) }
  _ = farm.with_feeders(seed).with_doubts(seed).audit()
}

test "the first farms pass the audit with doubted hay, and many have it in the way" {
  set_time_limit(120s)
  var in_the_way = 0
  for seed in 0..1_000 {
    farm = random_farm(u64(seed)).with_doubts(u64(seed))
    if farm.audit().planned.bales_to_buy > farm.after_discards().plan().bales_to_buy {
      in_the_way += 1
    }
  }

  expect in_the_way > 100
}

fn Farm.after_discards(self) -> Farm {
  Farm { ..self, stacks: @stacks.filter(stack => not stack.is_doubted) }
}

fn Farm.is_planned_as_if_discarded(self) -> Bool {
  var planned = @plan()
  planned.stacks.retain(line => not @stacks[line.id].is_doubted)
  planned == @after_discards().plan()
}

test "doubted hay that's in nobody's way might as well have been discarded" (seed: u64) {
  set_time_limit(120s)
  farm = if each(true, false) { random_farm(seed) } else { recorded_farm(seed) }
  expect farm.with_feeders(seed).with_doubts_at_the_back(seed).is_planned_as_if_discarded()
}

// About one in a hundred of these would differ if doubted hay had any part in the shares.
test "so it might on the first few thousand farms" {
  set_time_limit(120s)
  for seed in 0..3_000 {
    farm = if seed % 15 == 0 { recorded_farm(u64(seed)) } else { random_farm(u64(seed)) }
    expect farm.with_doubts_at_the_back(u64(seed)).is_planned_as_if_discarded()
  }
}
