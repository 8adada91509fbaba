// The feedings of an earlier schedule. A new one repeats them, and is only free to give out the
// bales that they leave.
import time { DayNumber }
import ./hay { Need }
import ./yard { Draw }

// Whether a herd is given a promised bale even on a day when it has enough without it.
pub type Terms = if_needed | regardless

pub type Promises {
  pub readonly terms: Terms,
  pub readonly bales: List<Size>,  // What's still promised from each stack.
  draws: Deque<Draw>,
}

pub fn Promises.new(stack_count: Size, draws: [Draw] = [], terms: Terms = :if_needed) -> Promises {
  var bales: List<Size> = List.filled(stack_count, 0)
  for draw in draws { bales[draw.stack] += draw.bales }
  Promises { terms, bales, draws: Deque.of(copy draws) }
}

// Every schedule takes the days and the needs in the same order, so only the first can be due.
pub fn Promises.take_due(edit self, need: Need, day: DayNumber) -> Draw? {
  claim if result is some(draw) { draw.day == day and draw.need == need }

  draw = copy try @draws.first()
  if draw.day != day or draw.need != need { return none }
  @draws.pop_front()
  @bales[draw.stack] -= draw.bales
  draw
}
