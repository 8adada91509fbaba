// The stacks that have hay in them, and the nourishment that's left in each.
import error
import json { Json }
import sql { Row }
import time { Date }
import server/db { Tx }
import server/http
import server/verbs { Verbs }
import ./access { Reader, Stacks }
import ./calendar
import ./hay { Bales, Spot, Stack }
import ./nutrition { Analysis, Nourishment, Quality }
import ./weathering { Cover, Exposure, Share }

pub fn add_routes(edit router: http.Router<Text>) { router.query("GET /stacks", list_stacks) }

// The columns of a stack's own row, apart from its id.
pub data Stored is Row {
  cutting_id: Int,
  place_id: Int,
  row_number: Int,
  cover: Cover,
  since: Date,
  spoiled_before: Share,
  bales: Bales,
}

pub fn Stored.exposure(self) -> Exposure {
  claim (result.cover, result.spoiled_before) == (@cover, @spoiled_before)
  claim result.since == @since.day_number()

  Exposure { cover: @cover, since: @since.day_number(), spoiled_before: @spoiled_before }
}

// A stack, with the names that people know it by.
pub data Named { stack: Stack, cutting: Text, place: Text }

data Joined is Row { id: Int, stored: Stored, cutting: Text, place: Text, bale_lb: u16 }
data Tested is Row { cutting_id: Int, analysis: Analysis }

// Of two tests with the same day's sample, the later entry counts.
fn latest_analyses(edit tx: Tx, reader: Reader, stacks: sql.Rows<Stacks>) -> Map<Int, Analysis> {
  latest = tx.all<Tested>("""
    select distinct on (cutting_id) * from {access.feed_tests(reader)}
    where cutting_id in (select stack.cutting_id from {stacks})
    order by cutting_id, sampled_on desc, id desc
    """)
  Map.of(latest, each => (each.cutting_id, each.analysis))
}

pub fn load(edit tx: Tx, reader: Reader, doubted_cutting_id: Int? = none) -> List<Named> {
  load_from(edit tx, reader, access.stacks(reader).where("bales > 0"), doubted_cutting_id)
}

// It takes in those that are now empty.
pub fn load_by_id(edit tx: Tx, reader: Reader, ids: [Int]) -> Map<Int, Stack> {
  found = load_from(edit tx, reader, access.stacks(reader).where("id = any({ids})"))
  Map.of(found, each => (each.stack.id, each.stack))
}

fn load_from(
  edit tx: Tx,
  reader: Reader,
  stacks: sql.Rows<Stacks>,
  doubted_cutting_id: Int? = none,
) -> List<Named> {
  analyses = latest_analyses(edit tx, reader, stacks)
  found = tx.all<Joined>("""
    select stack.*, cutting.name as cutting, place.name as place, cutting.bale_lb
    from {stacks}
    join {access.cuttings(reader)} on cutting.id = stack.cutting_id
    join {access.places(reader)} on place.id = stack.place_id
    order by stack.place_id, stack.row_number, stack.id
    """)

  found.map(each => {
    stack = Stack {
      id: each.id,
      spot: Spot { place_id: each.stored.place_id, row: each.stored.row_number },
      bales: each.stored.bales,
      bale_lb: each.bale_lb,
      exposure: each.stored.exposure(),
      analysis: analyses.get(each.stored.cutting_id),
      is_doubted: each.stored.cutting_id == doubted_cutting_id,
    }

    Named { stack, cutting: each.cutting, place: each.place }
  })
}

data When is http.Query { day: Date? = none }

data Estimate {
  id: Int,
  cutting: Text,
  place: Text,
  row: Int,
  cover: Cover,
  bales: Int,
  is_blocked: Bool,
  spoiled_percent: weathering.SharePercent,
  quality: Quality?,
  left: Nourishment?,
}

Estimate is Json { writes_null = true }
data Estimates is Json { day: Date, stacks: List<Estimate> }

// A later day shows what today's stacks would have left by then, if nobody touched them.
fn list_stacks(reader: Reader, edit tx: Tx, when: When) -> Estimates {
  today = calendar.today()
  day = when.day else today
  if day < today {
    fail error.with_field(error.bad_request("that day has passed"), "day")
  }

  found = load(edit tx, reader)
  stacks = found.map(each => each.stack)
  Estimates { day, stacks: found.map(each => each.estimate(day, among: stacks)) }
}

fn Named.estimate(self, day: Date, among: [Stack]) -> Estimate {
  stack = @stack
  spoiled = stack.exposure.spoiled_on(day.day_number())
  Estimate {
    id: stack.id,
    cutting: @cutting,
    place: @place,
    row: stack.spot.row,
    cover: stack.exposure.cover,
    bales: stack.bales,
    is_blocked: stack.is_blocked_among(among),
    spoiled_percent: weathering.as_percent(spoiled),
    quality: stack.analysis?.quality,
    left: stack.analysis.map(found => found.nourishment(stack.bales, stack.bale_lb, spoiled)),
  }
}
