// Hay is idle if a herd goes short beside it, and nobody ever eats it.
import time { DayNumber }
import ./feeding { Schedule }
import ./hay { Stack }
import ./yard { Yard, bales_taken }

// A herd goes short on a day only if every stack that suits it, and that nothing blocks that
// morning, is fed out by the end.
pub spec fn leaves_none(schedule: Schedule) -> Bool {
  every shortage in schedule.shortages {
    every at, stack in schedule.yard.stacks {
      every day: DayNumber {
        if shortage.first <= day <= shortage.last
            and stack.suits(shortage.need, day)
            and is_clear_by(schedule.yard, stack, day) {
          bales_taken(schedule.yard.draws, at) == stack.bales
        }
      }
    }
  }
}

// Whether all that stood in front of a stack was fed before `day`.
spec fn is_clear_by(yard: Yard, stack: Stack, day: Int) -> Bool {
  every front, other in yard.stacks {
    if other.spot.is_in_front_of(stack.spot) {
      bales_taken(yard.draws, front) == other.bales and every draw in yard.draws {
        if draw.stack == front and draw.bales > 0 { draw.day < day }
      }
    }
  }
}
