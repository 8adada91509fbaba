// Shares out the hay by its quality alone. One hay can be richer in energy and another in protein,
// and then no one order of the stacks keeps a herd that could eat either off the one that another
// herd depends on. So a need that lacks hay has others trade theirs, for as long as that frees any.
import ./feeding { Shortage }
import ./hay { Need }
import ./shares { Lot, Shares }
import ./weights { Pounds }

// `taken` has, for each lot, the pounds of it that each need has. Both are known by position.
data Trading {
  needs: List<Need>,
  spare: List<Lot>,
  taken: List<Map<Size, Pounds>>,
  is_dead_end: List<Bool>,  // A lot that leads to no spare hay never will, since none comes back.
}

// A need takes from one lot, and gives up as much of another to the next need in a chain.
data Trade { need: Size, takes: Size, gives_up: Size? }

// The neediest go first, and each gets all that it can without leaving an earlier one with less.
// Then each gets a `margin` more if there's any, since its last bale is seldom eaten to the end.
// `wanted` has what each need would lack if it were given nothing.
pub fn share_out(lots: [Lot], wanted: [Shortage], margin: Pounds) -> Shares {
  neediest_first = wanted.sorted_by(each => -Int(each.need.stage))
  var trading = Trading {
    needs: neediest_first.map(each => each.need),
    spare: copy lots,
    taken: List.filled(lots.size, Map<Size, Pounds>()),
    is_dead_end: List.filled(lots.size, false),
  }

  for at, each in neediest_first { trading.give(at, each.pounds) }
  for at in 0..wanted.size { trading.give(at, margin) }

  var shares = Shares()
  for lot, takers in trading.taken {
    shares.divide(lots[lot], takers.map((at, pounds) => (trading.needs[at], pounds)))
  }

  shares
}

fn Trading.give(edit self, need: Size, wanted: Pounds) {
  var lacking = wanted
  while lacking > 0 and @shortest_chain(need) is some(chain) { lacking -= @trade(chain, lacking) }
}

// It begins with a trade that takes spare hay, and ends with one that gives `needy` more.
fn Trading.shortest_chain(edit self, needy: Size) -> List<Trade>? {
  var takers: List<Trade?> = List.filled(@spare.size, none)
  var is_queued = List.filled(@needs.size, false), queue = Deque<(Size, Size?)>()
  is_queued[needy] = true
  queue.push_back((needy, none))
  while queue.pop_front() is some((need, gives_up)) {
    for lot, spare in @spare {
      if @is_dead_end[lot] or takers[lot] is not none { continue }
      if not spare.quality.meets(@needs[need].least) { continue }
      takers[lot] = Trade { need, takes: lot, gives_up }
      if spare.pounds > 0 { return chain_from(lot, takers) }

      for holder, _ in @taken[lot] {
        if not replace(edit is_queued[holder], true) { queue.push_back((holder, lot)) }
      }
    }
  }

  for lot, taker in takers {
    if taker is not none { @is_dead_end[lot] = true }
  }

  none
}

fn chain_from(first: Size, takers: [Trade?]) -> List<Trade> {
  var chain = List<Trade>(), next: Size? = first
  while next is some(lot) {
    trade = takers[lot] else panic("a lot is only given up to a need that wants it")
    chain.push(trade)
    next = trade.gives_up
  }

  chain
}

// Moves as much of `wanted` as it can along the chain, and returns how much that was.
fn Trading.trade(edit self, chain: [Trade], wanted: Pounds) -> Pounds {
  var pounds = min(wanted, @spare[chain[0].takes].pounds)
  for trade in chain {
    if trade.gives_up is some(lot) { pounds = min(pounds, @pounds_taken(lot, trade.need)) }
  }

  @spare[chain[0].takes].pounds -= pounds
  for trade in chain {
    @taken[trade.takes].get_or_insert(trade.need, 0) += pounds
    lot = trade.gives_up else continue
    kept = @pounds_taken(lot, trade.need) - pounds
    if kept > 0 { @taken[lot][trade.need] = kept } else { _ = @taken[lot].swap_remove(trade.need) }
  }

  pounds
}

fn Trading.pounds_taken(self, lot: Size, need: Size) -> Pounds {
  @taken[lot].get(need) else panic("a need only gives up what it has")
}
