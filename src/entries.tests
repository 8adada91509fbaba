import keys
import tasks
import server/scenarios
import server/test_db
import ./scene { add_cutting, add_place, farmer, hire, with_server }

with scenarios
with keys.Keys, keys.KeyChecks = scene.fake_keys()

test "a hand stacks bales, on a day between their baling and today" {
  with_server(() => {
    (hand, adviser) = (hire("ann", "hand"), hire("bo", "adviser"))
    _ = (add_cutting("First", "2026-06-01"), add_place("Fence", "open"))
    body = `{"cutting_id":1,"place_id":1,"cover":"tarp","bales":30,"day":"2026-06-03"}`
    expect adviser.post("/stacks", body).status() == 403
    expect hand.post("/stacks", body.replace("2026-06", "2026-05")).status() == 409
    expect hand.post("/stacks", body.replace("2026-06", "2027-03")).status() == 400
    expect hand.post("/stacks", body.replace("30", "0")).status() == 400
    expect hand.post("/stacks", body.replace("30", "1.5")).status() == 400
    expect hand.post("/stacks", body).status() == 201

    expect adviser.get("/stacks").text_at("stacks.0.cover") == "tarp"
    expect adviser.get("/entries").json_at("items")
      == `[{"id":1,"kind":"stacked","day":"2026-06-03","bales":30,"to_stack":1,"recorded_by":2}]`
  })
}

// Stack 1 is 30 bales in the open, place 2 is the shed, and herd 1 is the cows.
fn set_up_farm() {
  (fence, _) = (add_place("Fence", "open"), add_place("Shed", "shed"))
  _ = scene.add_stack(add_cutting("Third", "2026-11-21"), fence, 1, 30, "2026-11-21")
  _ = scene.add_herd("Cows")
}

fn bales_in_first_stack() -> Int { farmer().get("/stacks").int_at("stacks.0.bales") }

test "bales that are moved to the shed keep their loss, and then lose less than the rest" {
  with_server(() => {
    set_up_farm()
    expect farmer().post("/stacks/1/move", `{"place_id":2,"bales":10}`).int_at("to_stack") == 2

    (now, later) = (farmer().get("/stacks"), farmer().get("/stacks?day=2027-03-31"))
    expect now.int_at("stacks.0.bales") == 20 and now.int_at("stacks.1.bales") == 10
    expect now.json_at("stacks.0.spoiled_percent") == "10.000"
    expect now.json_at("stacks.1.spoiled_percent") == "10.000"
    expect later.json_at("stacks.0.spoiled_percent") == "13.000"
    expect later.json_at("stacks.1.spoiled_percent") == "10.450"
  })
}

test "a move that's recorded late counts from its own day, but not from before the stack" {
  with_server(() => {
    set_up_farm()
    body = `{"place_id":1,"cover":"tarp","bales":30,"day":"2027-02-19"}`
    expect farmer().post("/stacks/1/move", body.replace("02-19", "03-02")).status() == 400
    expect farmer().post("/stacks/1/move", body).status() == 201
    expect farmer().get("/stacks").json_at("stacks.0.spoiled_percent") == "9.400"
    expect farmer().post("/stacks/2/move", body.replace("02-19", "02-18")).status() == 409
  })
}

test "bales leave a stack when they're fed, discarded or sold, and only the farmer sells" {
  with_server(() => {
    set_up_farm()
    hand = hire("ann", "hand")
    expect hand.post("/stacks/1/feed", `{"herd_id":1,"bales":4}`).status() == 201
    expect hand.post("/stacks/1/feed", `{"herd_id":9,"bales":4}`).status() == 404
    expect hand.post("/stacks/1/discard", `{"bales":1}`).status() == 201
    expect hand.post("/stacks/1/sell", `{"bales":5}`).status() == 403
    expect farmer().post("/stacks/1/sell", `{"bales":26}`).text_at("code") == "too_few_bales"
    expect farmer().post("/stacks/1/sell", `{"bales":5}`).status() == 201
    expect bales_in_first_stack() == 20
  })
}

test "hands who record at once never take more than the stack has" {
  with_server(() => {
    set_up_farm()
    hands = ["ann", "bo", "cy"].map(name => hire(name, "hand"))
    statuses = tasks.map_index(3, i => {
      if i == 0 {
        return hands[i].post("/stacks/1/move", `{"place_id":2,"bales":12}`).status()
      }

      hands[i].post("/stacks/1/feed", `{"herd_id":1,"bales":12}`).status()
    })

    expect statuses.sorted() == [201, 201, 409] and bales_in_first_stack() == 6
  })
}

test "a feeding that's sent again after a lost reply counts once" {
  with_server(() => {
    set_up_farm()
    hand = farmer().with_header("idempotency-key", "monday")
    body = `{"herd_id":1,"bales":4}`
    _ = simulate(only: [:lost_reply], () => hand.post("/stacks/1/feed", body))
    expect hand.post("/stacks/1/feed", body).status() == 201
    expect bales_in_first_stack() == 26
  })
}

test "the database refuses a count with no entry, and a loss that's undone" {
  with_server(() => {
    set_up_farm()
    with db.Pool = db.new_pool(), db.Db = test_db.of_scene() {
      expect db.transaction(tx => tx.execute("update stack set bales = 31")) fails _
      expect db.transaction(tx => tx.execute("update stack set cover = 'shed'")) fails _
      db.transaction(tx => tx.execute("update stack set bales = 30, cover = 'open'"))
    }
  })
}

// Records by plain SQL that a bale of stack 1 was stacked in the shed, or moved there, on
// 2027-03-01.
fn enter_by_sql(kind: Kind, spoiled_before: Int) {
  source = if kind is :moved { some(1) } else { none }
  db.transaction(tx => {
    tx.execute("update stack set bales = bales - 1 where id = {source}")
    made = row.required(tx.execute_one<Int>("""
      insert into stack (cutting_id, place_id, row_number, cover, since, spoiled_before, bales)
      values (1, 2, 1, 'shed', '2027-03-01', {spoiled_before}, 1) returning id
      """))
    tx.execute("""
      insert into entry (kind, day, bales, from_stack, to_stack, recorded_by)
      values ({kind}, '2027-03-01', 1, {source}, {made}, 1)
      """)
  })
}

test "the database refuses a new stack that doesn't start with what its hay had lost" {
  with_server(() => {
    set_up_farm()
    with db.Pool = db.new_pool(), db.Db = test_db.of_scene() {
      for kind in [Kind.stacked, :moved] {
        for wrong in [0, 9_999, 10_001] { expect enter_by_sql(kind, wrong) fails _ }
        expect enter_by_sql(kind, 10_000) succeeds
      }
    }
  })
}

test "hay that's wholly spoiled can still be stacked and moved, however old it is" {
  with_server(() => {
    (cutting, place) = (add_cutting("Old", "0001-01-01"), add_place("Fence", "open"))
    for day in ["0001-01-01", "2027-03-01"] {
      id = scene.add_stack(cutting, place, 1, 1, day)
      expect farmer().post("/stacks/{id}/move", `{"place_id":1,"cover":"shed","bales":1}`).status()
        == 201
    }

    listed = farmer().get("/stacks")
    for at in 0..2 {
      expect listed.json_at("stacks.{at}.spoiled_percent") == "100.000"
    }
  })
}

test "entries are undone latest first, and each only once" {
  with_server(() => {
    set_up_farm()
    (hand, before) = (hire("ann", "hand"), farmer().get("/stacks").body)
    moved = hand.post("/stacks/1/move", `{"place_id":2,"bales":30}`).int_at("id")
    fed = hand.post("/stacks/2/feed", `{"herd_id":1,"bales":4}`).int_at("id")
    expect hand.post("/entries/{moved}/undo", "").text_at("code") == "stack_used"

    for id in [fed, fed, moved, fed, moved] {
      expect hand.post("/entries/{id}/undo", "").int_at("undone_by") == 2
    }

    expect farmer().get("/stacks").body == before
    expect hand.post("/entries/1/undo", "").status() == 200
    expect farmer().get("/stacks").int_at("stacks.size") == 0
  })
}

test "only the farmer undoes a sale" {
  with_server(() => {
    set_up_farm()
    id = farmer().post("/stacks/1/sell", `{"bales":5}`).int_at("id")
    expect hire("ann", "hand").post("/entries/{id}/undo", "").status() == 403
    expect farmer().post("/entries/{id}/undo", "").status() == 200 and bales_in_first_stack() == 30
  })
}

test "hands who undo and record at once leave the counts as one order of them would" {
  with_server(() => {
    set_up_farm()
    hands = ["ann", "bo", "cy"].map(name => hire(name, "hand"))
    moved = hands[0].post("/stacks/1/move", `{"place_id":2,"bales":12}`).int_at("id")
    statuses = simulate(only: [], () => tasks.map_index(3, i => {
      if i == 0 {
        return hands[i].post("/stacks/2/feed", `{"herd_id":1,"bales":5}`).status()
      }

      hands[i].post("/entries/{moved}/undo", "").status()
    }))

    listed = farmer().get("/stacks")
    counts = List.filled_by(listed.int_at("stacks.size"), at => listed.int_at("stacks.{at}.bales"))
    if statuses[0] == 201 {
      expect statuses == [201, 409, 409] and counts == [18, 7]
    } else {
      expect statuses == [409, 200, 200] and counts == [30]
    }
  })
}

// ## The records against a plain list

// A stack or an entry is named by how far back it is in its list.
type Recent = Int where 0 <= it <= 2
type Few = Int where 1 <= it <= 20
type DaysAgo = Int where 0 <= it <= 40

type Action =
  | stack(cover: Cover, bales: Few, ago: DaysAgo)
  | move(from: Recent, cover: Cover, bales: Few, ago: DaysAgo)
  | remove(from: Recent, how: Leaving, bales: Few)
  | undo(entry: Recent)
  | let_pass(days: Few)

type Leaving = feed | sell | discard
type Actions = List<Action> where it.size <= 16

// `covers` has the cover that its hay was under on each day since the baling, which is day 0. The
// last of them goes on from then.
data PaperStack { id: Int, bales: Int, covers: List<Cover> }

// `from` and `to` are positions in the list of stacks.
data PaperEntry { id: Int, bales: Int, from: Int?, to: Int?, is_undone: Bool = false }
data Paper { stacks: List<PaperStack>, entries: List<PaperEntry>, today: Int }

fn PaperStack.covers_until(self, day: Int) -> List<Cover> {
  List.filled_by(day, each => @covers[min(each, @covers.size - 1)])
}

fn PaperStack.percent_lost(self, day: Int) -> Text {
  thousandths = @covers_until(day).sum(cover => match cover {
    :shed => 15
    :tarp => 40
    :open => 100
  })

  "{thousandths / 1_000}.{(thousandths % 1_000).zero_pad(3)}"
}

fn new_stack_body(cover: Cover, bales: Int, day: Int) -> Text {
  date = Date.parse("2026-11-21")?.plus_days(day) else panic("that's a date")
  "\"place_id\":1,\"cover\":\"{cover.name}\",\"bales\":{bales},\"day\":\"{date}\""
}

// Sends an entry, and notes it if it should be accepted. `covers` is for the stack that it makes.
fn Paper.enter(edit self, path: Str, fields: Str, bales: Int, from: Int?, covers: List<Cover>?) {
  reply = farmer().post(path, "\{{fields}}")
  if from is some(at) {
    source = @stacks[at]
    is_too_soon = covers is some(made) and made.size < source.covers.size
    if bales > source.bales or is_too_soon {
      expect reply.status() == 409
      return
    }

    @stacks[at].bales -= bales
  }

  to = if covers is none { none } else { some(Int(@stacks.size)) }
  if covers is some(made) {
    @stacks.push(PaperStack { id: reply.int_at("to_stack"), bales, covers: made })
  }

  @entries.push(PaperEntry { id: reply.int_at("id"), bales, from, to })
}

fn Paper.undo(edit self, at: Int) {
  entry = @entries[at]
  status = farmer().post("/entries/{entry.id}/undo", "").status()
  is_built_on =
    entry.to is not none and @entries.any(each => each.from == entry.to and not each.is_undone)
  expect status == if is_built_on { 409 } else { 200 }
  if is_built_on or entry.is_undone { return }

  if entry.from is some(from) { @stacks[from].bales += entry.bales }
  if entry.to is some(to) { @stacks[to].bales -= entry.bales }
  @entries[at].is_undone = true
}

fn Paper.act(edit self, action: Action) {
  match action {
    :stack(cover, bales, ago) => {
      fields = "\"cutting_id\":1,{new_stack_body(cover, bales, @today - ago)}"
      @enter("/stacks", fields, bales, none, List.filled(@today - ago, Cover.open) + [cover])
    }
    :move(from, cover, bales, ago) => {
      (at, day) = (max(@stacks.size - 1 - from, 0), @today - ago)
      covers = @stacks[at].covers_until(day) + [cover]
      @enter("/stacks/{@stacks[at].id}/move", new_stack_body(cover, bales, day), bales, at, covers)
    }
    :remove(from, how, bales) => {
      at = max(@stacks.size - 1 - from, 0)
      fields = "\"bales\":{bales}" + if how is :feed { `,"herd_id":1` } else { "" }
      @enter("/stacks/{@stacks[at].id}/{how.name}", fields, bales, at, none)
    }
    :undo(entry) => @undo(max(@entries.size - 1 - entry, 0))
    :let_pass(days) => {
      scenarios.move_clock(24h * days)
      @today += days
    }
  }
}

fn follow_on_paper(actions: [Action]) {
  with_server(() => {
    set_up_farm()
    var paper = Paper {
      stacks: [PaperStack { id: 1, bales: 30, covers: [:open] }],
      entries: [PaperEntry { id: 1, bales: 30, from: none, to: 0 }],
      today: 100,
    }

    for action in actions {
      paper.act(action)
      (listed, in_store) = (farmer().get("/stacks"), paper.stacks.filter(each => each.bales > 0))
      expect listed.int_at("stacks.size") == in_store.size
      for at, stack in in_store {
        expect listed.int_at("stacks.{at}.id") == stack.id
        expect listed.int_at("stacks.{at}.bales") == stack.bales
        expect listed.json_at("stacks.{at}.spoiled_percent") == stack.percent_lost(paper.today)
      }
    }
  })
}

test "each stack's count and loss agree with a plain list of where its hay has been" (
  actions: Actions,
) {
  set_time_limit(120s)
  follow_on_paper(actions)
}

test "hay that's moved from one cover to the next keeps what it lost under each" {
  follow_on_paper([
    :move(0, :tarp, 20, 30),
    :move(0, :shed, 15, 10),
    :let_pass(3),
    :move(0, :open, 10, 1),
    :move(0, :shed, 5, 0),
    :let_pass(2),
  ])
}
