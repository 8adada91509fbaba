// The feedings of an earlier schedule. A new one repeats them, and is only free to give out the
// bales that they leave.
import time { DayNumber }
import ./feeding { Shortage }
import ./hay { Need }
import ./yard { Draw }

pub type Promises {
  // After one of these, its herd is given its promised bales even if it has hay in its feeder.
  pub readonly excuses: List<Shortage>,
  pub readonly bales: List<Size>,  // What's still promised from each stack.
  draws: Deque<Draw>,
}

pub fn Promises.new(stack_count: Size, draws: [Draw] = [], excuses: [Shortage] = []) -> Promises {
  claim result.excuses == excuses

  var bales: List<Size> = List.filled(stack_count, 0)
  for draw in draws { bales[draw.stack] += draw.bales }
  Promises { excuses: copy excuses, bales, draws: Deque.of(copy draws) }
}

// Every schedule takes the days and the needs in the same order, so only the first can be due.
pub fn Promises.take_due(edit self, need: Need, day: DayNumber) -> Draw? {
  claim if result is some(draw) { draw.day == day and draw.need == need }
  claim @excuses == old @excuses

  draw = copy try @draws.first()
  if draw.day != day or draw.need != need { return none }
  @draws.pop_front()
  @bales[draw.stack] -= draw.bales
  draw
}
