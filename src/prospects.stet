// Guesses which rows are worth opening, from the hay that a plan leaves and what its herds lack. It
// takes no account of days or stages, so only another plan can say what a guess really saves.
import time { DayNumber }
import ./feeding { Shortage }
import ./hay { Spot }
import ./nutrition { Quality }
import ./shares { Lot }
import ./trials { Problem, Trial }
import ./weights { Balance, Pounds }
import ./yard { Yard }

// Returns rows to bring to the front after the moves of `so_far`, beginning with the one that frees
// the most hay for each bale that's moved. It stops once buying the hay would cost less.
pub fn rows_to_open(problem: Problem, so_far: Trial) -> List<Spot> {
  shortages = so_far.schedule.shortages
  last_short = shortages.map(each => each.last).max() else return []
  var lines = lines_in(so_far.schedule.yard, last_short), lacking = lacking_by_quality(shortages)
  var opened = List<Spot>(), bales = so_far.bales_to_move
  loop {
    steps = List.filled_by(lines.size, at => lines[at].steps(at, lacking)).join([])
    step = steps
        .filter(each => each.pays(problem) and problem.has_room_for(bales + each.bales))
        .max_by(each => each.pounds.units / each.bales)
      else return opened

    opened.push(lines[step.line].advance(step, edit lacking))
    bales += step.bales
  }
}

// The most demanding come first, since they have the first pick of any hay that's freed.
fn lacking_by_quality(shortages: [Shortage]) -> List<Lot> {
  var lacking = Map<Quality, Pounds>()
  for shortage in shortages {
    lacking.get_or_insert(shortage.need.least, 0) += shortage.pounds
  }

  lacking
    .map((quality, pounds) => Lot { quality, pounds })
    .sorted_by(lot => -(lot.quality.tdn_percent.units + lot.quality.protein_percent.units))
}

// `bales` are what it has today. `unfed` is the hay that the plan leaves in it.
data Row { spot: Spot, bales: Int, unfed: List<Lot> = [], has_worthless_hay: Bool = false }

// The rows of one place that haven't been moved. The hay in the first `counted` is spoken for.
data Line { rows: List<Row>, counted: Size = 0 }

// Moving a line's first `moved` rows frees `pounds` that the herds lack, in its first `counted`.
data Step { line: Size, moved: Size, counted: Size, bales: Int, pounds: Balance }

fn Step.pays(self, problem: Problem) -> Bool {
  @pounds * problem.moves_per_bale > Balance(@bales * problem.bought_lb)
}

// The yard's stacks are in the order of their places and rows.
fn lines_in(yard: Yard, day: DayNumber) -> List<Line> {
  var rows = List<Row>()
  for at, stack in yard.stacks {
    if rows.last()?.spot != stack.spot { rows.push(Row { spot: stack.spot, bales: 0 }) }
    edit row = rows[rows.size - 1]
    row.bales += stack.bales
    if yard.left[at] == 0 { continue }

    pounds = stack.pounds_per_bale(day) * yard.left[at]
    if pounds > 0 and stack.analysis is some(found) {
      row.unfed.push(Lot { quality: found.quality, pounds })
    } else {
      row.has_worthless_hay = true
    }
  }

  rows.chunks_by(row => row.spot.place_id).map(place => Line { rows: copy place })
}

// A row needn't be moved if the herds would eat all of it, and so open the next one themselves.
fn Line.steps(self, line: Size, lacking: [Lot]) -> List<Step> {
  var steps = List<Step>(), still_lacking = copy lacking, is_open = false
  var step = Step { line, moved: 0, counted: 0, bales: 0, pounds: 0 }
  for at in @counted..@rows.size {
    eaten = @rows[at].feed(edit still_lacking)
    if not is_open or (step.moved == 0 and eaten > 0) {
      step.bales += @rows[step.moved..at].sum(row => row.bales)
      step.moved = at
    }

    step.counted = at + 1
    step.pounds += eaten
    if step.moved > 0 { steps.push(step) }
    is_open = not @rows[at].has_worthless_hay and eaten == @rows[at].unfed.sum(lot => lot.pounds)
  }

  steps
}

// Returns the row that's now in front.
fn Line.advance(edit self, step: Step, edit lacking: [Lot]) -> Spot {
  for row in @rows[@counted..step.counted] { _ = row.feed(edit lacking) }
  @rows.remove_range(0, step.moved)
  @counted = step.counted - step.moved
  @rows[0].spot
}

// Takes the row's unfed hay off what the herds lack, and returns how much of it they'd eat.
fn Row.feed(self, edit lacking: [Lot]) -> Balance {
  var eaten: Balance = 0
  for lot in @unfed {
    var left = lot.pounds
    for edit lack in lacking {
      if not lot.quality.meets(lack.quality) { continue }
      pounds = min(left, lack.pounds)
      lack.pounds -= pounds
      left -= pounds
    }

    eaten += lot.pounds - left
  }

  eaten
}
