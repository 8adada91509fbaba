// The stacks as a plan draws them down. A plan can only take bales through a Yard, so its claims
// hold whichever way the plan chooses them. A stack is known here by its position in `stacks`.
import time { DayNumber }
import ./hay { Bales, InFeeders, Need, Spot, Stack }

pub data Draw { day: DayNumber, need: Need, stack: Size, bales: Bales }

pub spec fn bales_taken(draws: [Draw], stack: Int) -> Int {
  draws.sum(draw => if draw.stack == stack { draw.bales } else { 0 })
}

// Whether a hand who has made the `earlier` draws, and no others, can make this one.
pub spec fn is_possible(stacks: [Stack], earlier: [Draw], draw: Draw) -> Bool {
  draw.stack < stacks.size
    and draw.bales > 0
    and bales_taken(earlier, draw.stack) + draw.bales <= stacks[draw.stack].bales
    and every front in 0..stacks.size {
      if stacks[front].spot.is_in_front_of(stacks[draw.stack].spot) {
        bales_taken(earlier, front) == stacks[front].bales
      }
    }
}

spec fn stacks_in_the_way(stacks: [Stack], left: [Bales], stack: Stack) -> Int {
  range_list(0, stacks.size).count(front => is_in_the_way(stacks, left, front, stack))
}

spec fn is_in_the_way(stacks: [Stack], left: [Bales], front: Int, stack: Stack) -> Bool {
  0 <= front < stacks.size
    and front < left.size
    and left[front] > 0
    and stacks[front].spot.is_in_front_of(stack.spot)
}

pub type Yard {
  pub readonly stacks: List<Stack>,
  pub readonly in_feeders: InFeeders,  // As they are before the first draw.
  pub readonly left: List<Bales>,
  pub readonly draws: List<Draw>,
  in_the_way: List<Int>,  // Kept for each stack, since a plan asks about each many times a day.
}
  claim @left.size == @stacks.size and @in_the_way.size == @stacks.size
  claim every at, stack in @stacks { @left[at] == stack.bales - bales_taken(@draws, at) }
  claim every at, stack in @stacks { @in_the_way[at] == stacks_in_the_way(@stacks, @left, stack) }

  // No draw is from a blocked row, or of bales that aren't there.
  claim every at, draw in @draws { is_possible(@stacks, @draws[..at], draw) }

  // The draws are in the order of their days, so what's in front is gone in time.
  claim every at in 1..@draws.size { @draws[at - 1].day <= @draws[at].day }

  // No herd is given hay that's untested, wholly spoiled, or poorer than it needs.
  claim every draw in @draws {
    draw.stack < @stacks.size and @stacks[draw.stack].suits(draw.need, draw.day)
  }

pub fn Yard.new(stacks: [Stack], in_feeders: InFeeders) -> Yard {
  claim result.stacks == stacks
    and identical(result.in_feeders, in_feeders)
    and result.draws.is_empty()

  left: List<Bales> = stacks.map(stack => stack.bales)
  in_the_way = stacks.map(stack => count_in_the_way(stacks, left, stack))
  Yard { stacks: copy stacks, in_feeders, left, draws: [], in_the_way }
}

pub spec fn Yard.began_as(self, start: Yard) -> Bool {
  @stacks == start.stacks and identical(@in_feeders, start.in_feeders)
}

fn count_in_the_way(stacks: [Stack], left: [Bales], stack: Stack) -> Int {
  require left.size == stacks.size
  claim result == stacks_in_the_way(stacks, left, stack)

  var count = 0
  for front in 0..stacks.size {
    if left[front] > 0 and stacks[front].spot.is_in_front_of(stack.spot) { count += 1 }
  }

  count
}

pub fn Yard.is_blocked(self, stack: Size) -> Bool {
  require stack < @stacks.size
  claim result
    == any front in 0..@stacks.size { is_in_the_way(@stacks, @left, front, @stacks[stack]) }

  @in_the_way[stack] > 0
}

pub fn Yard.can_feed(self, stack: Size, need: Need, day: DayNumber) -> Bool {
  require stack < @stacks.size

  @left[stack] > 0 and not @is_blocked(stack) and @stacks[stack].suits(need, day)
}

pub spec fn Yard.can_draw(self, draw: Draw) -> Bool {
  draw.stack < @stacks.size
    and @can_feed(draw.stack, draw.need, draw.day)
    and 1 <= draw.bales <= @left[draw.stack]
}

pub fn Yard.draw(edit self, draw: Draw) {
  proved require @can_draw(draw)
  proved require if @draws.last() is some(last) { last.day <= draw.day }
  claim @draws == old @draws + [draw] and @began_as(old self)

  spec before = @left
  @left[draw.stack] -= draw.bales
  @draws.push(draw)
  if @left[draw.stack] == 0 {
    count_one_less(edit @in_the_way, @stacks, @stacks[draw.stack].spot)
  }

  prove every at, stack in @stacks {
    @in_the_way[at] == stacks_in_the_way(@stacks, @left, stack)
  } by {
    count_differs_at(
      range_list(0, @stacks.size),
      draw.stack,
      front => is_in_the_way(@stacks, before, front, stack),
      front => is_in_the_way(@stacks, @left, front, stack),
    )
  }
}

fn count_one_less(edit in_the_way: List<Int>, stacks: [Stack], emptied: Spot) {
  require in_the_way.size == stacks.size
  claim in_the_way.size == stacks.size
  claim every at, stack in stacks {
    in_the_way[at] == (old in_the_way)[at] - Int(emptied.is_in_front_of(stack.spot))
  }

  for at, stack in stacks {
    if emptied.is_in_front_of(stack.spot) { in_the_way[at] -= 1 }
  }
}
