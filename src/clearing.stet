// The lists of moves that a farm could make, and the stacks that each would leave. A list is known
// by its `fronts`, which are the rows that it brings to the front, in the order of their places.
import time { DayNumber }
import ./hay { Spot, Stack }
import ./weathering { Cover }

pub type Fronts = List<Spot>

// Bales are set down in row 1 of a place, under its cover.
pub data Destination { place_id: Int, cover: Cover }

pub fn Destination.spot(self) -> Spot { Spot { place_id: @place_id, row: 1 } }

pub fn Destination.would_block(self, stacks: [Stack]) -> Bool {
  stacks.any(stack => @spot().is_in_front_of(stack.spot))
}

// The order in which the records are read, and in which a list is carried out.
fn order_of(stack: Stack) -> (Int, Int, Int) { (stack.spot.place_id, stack.spot.row, stack.id) }

// Leaves out the doubted stacks that have no trusted hay behind them, as if they were discarded.
pub fn in_play(stacks: [Stack]) -> List<Stack> {
  claim every stack in result { stacks.has(stack) }

  // Only doubted hay is left out, and never any that's in front of what's kept.
  claim every stack in stacks {
    result.has(stack)
      or (stack.is_doubted and result.all(kept => not stack.spot.is_in_front_of(kept.spot)))
  }

  stacks.filter(stack => {
    not stack.is_doubted
      or stacks.any(other => not other.is_doubted and stack.spot.is_in_front_of(other.spot))
  })
}

// The rows that a list could bring to the front, from the front of each place to its back.
pub fn blocked_rows(stacks: [Stack]) -> List<Spot> {
  blocked = stacks.filter(stack => stack.is_blocked_among(stacks))
  var rows = blocked.sorted_by(stack => order_of(stack)).map(stack => stack.spot)
  rows.dedup()
  rows
}

// Returns the lists that move up to `max_bales`, with the least work first, or none if there are
// over `max_lists`.
pub fn every_list(stacks: [Stack], max_bales: Int, max_lists: Int) -> List<Fronts>? {
  var lists: List<(Fronts, Int)> = [([], 0)]
  for row in blocked_rows(stacks) {
    in_front = bales_to_move(stacks, [row])
    lists += lists.filter_map(((fronts, bales)) => {
      if bales + in_front > max_bales { return none }
      if fronts.any(front => front.place_id == row.place_id) { return none }
      (fronts + [row], bales + in_front)
    })

    if lists.size > max_lists { return none }
  }

  lists.sorted_by(list => list.1).map(list => list.0)
}

fn is_moved(stack: Stack, fronts: [Spot]) -> Bool {
  fronts.any(front => stack.spot.is_in_front_of(front))
}

// Each move is of a whole stack, and all that stood in front of it has been moved before.
pub spec fn can_be_followed(moved: [Stack], stacks: [Stack]) -> Bool {
  every at, stack in moved {
    stacks.has(stack) and every other in stacks {
      if other.spot.is_in_front_of(stack.spot) { moved[..at].has(other) }
    }
  }
}

pub fn to_move(stacks: [Stack], fronts: [Spot]) -> List<Stack> {
  claim can_be_followed(result, stacks)
  claim result.sum(stack => stack.bales) == bales_to_move(stacks, fronts)
  claim if fronts.is_empty() { result.is_empty() }

  stacks.filter(stack => is_moved(stack, fronts)).sorted_by(stack => order_of(stack))
}

pub fn bales_to_move(stacks: [Stack], fronts: [Spot]) -> Int {
  stacks.sum(stack => if is_moved(stack, fronts) { Int(stack.bales) } else { 0 })
}

// The stacks as they'd be read once the moves were recorded. A plan breaks ties by ids and by
// positions, so each move has to make a stack with a higher id than any before it.
pub fn after(stacks: [Stack], fronts: [Spot], to: Destination, today: DayNumber) -> List<Stack> {
  // The bales that are set down block no hay.
  claim if not to.would_block(stacks) {
    every stack in result { stack.spot.place_id != to.place_id or stack.spot.row <= 1 }
  }

  last_id = stacks.map(stack => stack.id).max() else return []
  moved = to_move(stacks, fronts)
  set_down = List.filled_by(moved.size, at => {
    Stack { ..to.receive(moved[at], today), id: last_id + 1 + at }
  })

  (stacks.filter(stack => not is_moved(stack, fronts)) + set_down).sorted_by(
    stack => order_of(stack)
  )
}

pub fn Destination.receive(self, stack: Stack, today: DayNumber) -> Stack {
  claim result.exposure.cover == @cover
  claim result.exposure.spoiled_on(today) == stack.exposure.spoiled_on(today)

  // A stack can be from tomorrow, if midnight passed while the records were read.
  day = max(today, stack.exposure.since)
  Stack { ..stack, spot: @spot(), exposure: stack.exposure.moved(@cover, day) }
}

// The list that leaves a place alone, and is otherwise the same.
pub fn without_place(fronts: [Spot], place_id: Int) -> Fronts {
  fronts.filter(front => front.place_id != place_id)
}

// The list that brings `row` to the front of its place, and is otherwise the same.
pub fn with_front(fronts: [Spot], row: Spot) -> Fronts {
  (without_place(fronts, row.place_id) + [row]).sorted_by(front => front.place_id)
}
