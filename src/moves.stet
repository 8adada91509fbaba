// Which bales to move, so that fewer have to be bought. Like a plan, it isn't stored.
import error
import format { Flat }
import json { Json }
import server/db
import server/http
import server/verbs { Verbs }
import ./access { Reader }
import ./calendar
import ./clearing { Destination }
import ./herds { Herd }
import ./move_search
import ./places { Place }
import ./plans { Question }
import ./report { Totals }
import ./stacks { Named }
import ./trials { MovesPerBale, Problem, Room, Trials }

// Twelve stacks can take 81 plans, which for 50 herds and a year may be more than the usual 30 s.
pub fn add_routes(edit router: http.Router<Text>) {
  router.with(http.Options { time_limit: 5m }, group => group.read("GET /moves", show_moves))
}

data Terms { to_place_id: Int, moves_per_bale: MovesPerBale = 10, max_bales: Room? = none }

// An empty `max_bales` is refused, and isn't taken to mean that there's no limit.
Terms is http.Query { null_is_none = false }

data Move { stack_id: Int, cutting: Text, place: Text, row: Int, bales: Int }

data MoveList is Json {
  moves: List<Move>,
  bales_to_move: Int,
  bales_to_buy_before: Int,
  afterward: Flat<Totals>,
}

fn show_moves(reader: Reader, request: http.Request, asked: Question, terms: Terms) -> MoveList {
  today = calendar.today()
  last = asked.last_day(today)
  (place, records) = db.snapshot(tx => {
    place = error.found(tx.find<Place>(access.places(reader), terms.to_place_id))
    (place, plans.load(edit tx, reader, today, last, asked.without_cutting_id))
  })

  stacks = records.in_store.map(each => each.stack)
  to = Destination { place_id: terms.to_place_id, cover: place.cover }
  if to.would_block(stacks) {
    fail error.conflict("that place has hay behind row 1", code: "would_block_hay")
  }

  request.compute(() => {
    problem = Problem {
      stacks,
      in_feeders: records.in_feeders(),
      season: records.season(),
      bought_lb: asked.bought_dry_matter_lb,
      to,
      moves_per_bale: terms.moves_per_bale,
      max_bales: terms.max_bales,
    }

    list_moves(move_search.search(problem), records.in_store, records.on_farm)
  })
}

fn list_moves(found: Trials, in_store: [Named], on_farm: [Herd]) -> MoveList {
  spec asked = found.problem
  spec fronts = found.best.fronts
  claim result.moves.map(move => move.stack_id)
    == clearing.to_move(asked.stacks, fronts).map(stack => stack.id)
  claim result.bales_to_move == clearing.bales_to_move(asked.stacks, fronts)
  claim result.bales_to_buy_before == found.unmoved.bales_to_buy

  // The figures are those of a plan for the stacks that the moves leave, whatever their names.
  claim every named: List<Named> {
    if named.map(each => each.stack) == asked.stacks_after(fronts)
        and report.plan(
          named, asked.in_feeders, on_farm, asked.season, asked.bought_lb,
        ) returns next {
      next.has_totals(result.afterward.value)
    }
  }

  (problem, best) = (found.problem, found.best)
  MoveList {
    moves: best.stack_ids.map(id => move_of(in_store, id)),
    bales_to_move: best.bales_to_move,
    bales_to_buy_before: found.unmoved.bales_to_buy,
    afterward: Flat(report.totals(best.schedule, on_farm, problem.season, problem.bought_lb)),
  }
}

fn move_of(in_store: [Named], id: Int) -> Move {
  claim result.stack_id == id

  Named { stack, cutting, place } =
    in_store.first_where(each => each.stack.id == id) else panic("only these stacks are moved")
  Move { stack_id: id, cutting, place, row: stack.spot.row, bales: stack.bales }
}
