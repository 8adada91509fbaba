// What the hands record. Each entry changes its stacks' counts in the same transaction, and the
// database refuses a commit in which the two disagree.
import error
import json { Json }
import sql { Row }
import time { Date }
import server/db { Page, Tx }
import server/http { Created }
import server/row
import server/verbs { Verbs }
import ./access { Farmer, Hand, Reader }
import ./calendar
import ./cuttings { Cutting }
import ./fed_hay { Fed }
import ./fields { Day, Paging }
import ./hay { Bales }
import ./herds { Herd }
import ./places { Place }
import ./stacks { Stored }
import ./weathering { Cover, Exposure }

pub fn add_routes(edit router: http.Router<Text>) {
  router.read("GET /entries", list_entries)
  router.change("POST /stacks", stack_bales)
  router.change("POST /stacks/:id/move", move_bales)
  router.change("POST /stacks/:id/feed", feed_bales)
  router.change("POST /stacks/:id/sell", sell_bales)
  router.change("POST /stacks/:id/discard", discard_bales)
  router.change("POST /entries/:id/undo", undo_entry)
}

// A plan's work grows with the number of stacks that have hay in them.
const max_stacks = 1_000

type Kind = stacked | moved | fed | sold | discarded
Kind is Json
Kind is Row

data Entry is Json, Row {
  id: Int,
  kind: Kind,
  day: Date,
  bales: Int,
  from_stack: Int?,
  to_stack: Int?,
  herd_id: Int?,
  recorded_by: Int,
  undone_by: Int?,
}

fn list_entries(reader: Reader, paging: Paging) -> Page<Entry> {
  db.page<Entry>(access.entries(reader), "id desc", paging.page())
}

data FedFromStack is Row { herd_id: Int, day: Date, stack_id: Int, bales: Bales }

// Hands may record each bale by itself, so what a herd had from one stack on one day is added up,
// and takes the place of the last of its entries.
pub fn load_feedings(edit tx: Tx, reader: Reader, first: Date, last: Date) -> List<Fed> {
  found = tx.all<FedFromStack>("""
    select herd_id, day, from_stack as stack_id, sum(bales) as bales from {access.entries(reader)}
    where kind = 'fed' and undone_by is null and day between {first} and {last}
    group by herd_id, day, from_stack
    order by max(id)
    """)
  sources = stacks.load_by_id(edit tx, reader, Set.of(found.map(each => each.stack_id)).keys())
  found.map(each => Fed {
    herd_id: each.herd_id,
    day: each.day.day_number(),
    bales: each.bales,
    from: sources.get(each.stack_id) else panic("a stack's row is never deleted"),
  })
}

type SomeBales = Int where 1 <= it <= hay.max_bales
type RowNumber = Int where 1 <= it <= 1_000

// `cover` is for a stack whose cover isn't its place's, as when one row of several has a tarp.
data Stacking is Json {
  cutting_id: Int,
  place_id: Int,
  row: RowNumber = 1,
  cover: Cover? = none,
  bales: SomeBales,
  day: Day,
}

fn stack_bales(hand: Hand, edit tx: Tx, new: Stacking) -> Created<Entry> {
  // The stack starts with what its hay lost in the open since it was baled.
  claim before add_stack(_, _, _, _, stored, _) {
    stored.since == new.day.day_number()
      and last find_cutting(_, _, new.cutting_id) returned cutting
      and stored.spoiled_before
        == weathering.in_field(cutting.baled_on.day_number()).spoiled_on(stored.since)
  }

  cutting = find_cutting(edit tx, hand, new.cutting_id)
  place = error.found(tx.find<Place>(access.places(hand.reader), new.place_id))
  calendar.refuse_future("day", new.day)
  if new.day < cutting.baled_on { fail error.conflict("the hay wasn't baled by that day") }

  cover = new.cover else place.cover
  exposure = weathering.in_field(cutting.baled_on.day_number()).moved(cover, new.day.day_number())
  spot = hay.Spot { place_id: new.place_id, row: new.row }
  to_stack = add_stack(edit tx, hand, new.cutting_id, spot, exposure, new.bales)
  record(edit tx, hand, :stacked, new.day, new.bales, to_stack: to_stack)
}

fn find_cutting(edit tx: Tx, hand: Hand, id: Int) -> Cutting {
  error.found(tx.find<Cutting>(access.cuttings(hand.reader), id))
}

// In these a `day` that's left out is today.
data Moving is Json {
  place_id: Int,
  row: RowNumber = 1,
  cover: Cover? = none,
  bales: SomeBales,
  day: Day? = none,
}

data Feeding is Json { herd_id: Int, bales: SomeBales, day: Day? = none }
data Removal is Json { bales: SomeBales, day: Day? = none }

// The bales become a stack of their own, since their neighbors have been through other weather.
fn move_bales(hand: Hand, edit tx: Tx, id: Int, new: Moving) -> Created<Entry> {
  // The new stack is the bales that were taken, and starts with all that they had lost by that day.
  claim before add_stack(_, _, cutting_id, _, stored, bales) {
    last take_bales(_, _, id, bales, day) returned source
      and cutting_id == source.cutting_id
      and stored.since == day.day_number()
      and stored.spoiled_before == source.exposure().spoiled_on(stored.since)
  }

  place = error.found(tx.find<Place>(access.places(hand.reader), new.place_id))
  day = new.day else calendar.today()
  source = take_bales(edit tx, hand, id, new.bales, day)

  exposure = source.exposure().moved(new.cover else place.cover, day.day_number())
  spot = hay.Spot { place_id: new.place_id, row: new.row }
  to_stack = add_stack(edit tx, hand, source.cutting_id, spot, exposure, new.bales)
  record(edit tx, hand, :moved, day, new.bales, from_stack: id, to_stack: to_stack)
}

fn feed_bales(hand: Hand, edit tx: Tx, id: Int, new: Feeding) -> Created<Entry> {
  _ = error.found(tx.find<Herd>(access.herds(hand.reader), new.herd_id))
  day = new.day else calendar.today()
  _ = take_bales(edit tx, hand, id, new.bales, day)
  record(edit tx, hand, :fed, day, new.bales, from_stack: id, herd_id: new.herd_id)
}

fn sell_bales(farmer: Farmer, edit tx: Tx, id: Int, new: Removal) -> Created<Entry> {
  remove_bales(edit tx, access.as_hand(farmer), id, :sold, new)
}

fn discard_bales(hand: Hand, edit tx: Tx, id: Int, new: Removal) -> Created<Entry> {
  remove_bales(edit tx, hand, id, :discarded, new)
}

fn remove_bales(edit tx: Tx, hand: Hand, id: Int, kind: Kind, new: Removal) -> Created<Entry> {
  day = new.day else calendar.today()
  _ = take_bales(edit tx, hand, id, new.bales, day)
  record(edit tx, hand, kind, day, new.bales, from_stack: id)
}

// Corrects a mistake, by putting the counts back as if the entry had never been made. It stays in
// the list, with who undid it.
fn undo_entry(hand: Hand, edit tx: Tx, id: Int) -> Entry {
  (entries, stacks) = (access.entries_for_hand(hand), access.stacks_for_hand(hand))
  entry = error.found(tx.find_for_update<Entry>(entries, id))
  if entry.kind is :sold and not hand.is_farmer() { fail error.forbidden() }
  if entry.undone_by is not none { return entry }

  if entry.to_stack is some(made) {
    if tx.one<Int>("select bales from {stacks} where id = {made}") != entry.bales {
      fail error.conflict("first undo the entries that took from stack {made}", code: "stack_used")
    }

    tx.must_change("update {stacks} set bales = 0 where id = {made}")
  }

  if entry.from_stack is some(source) {
    tx.must_change("update {stacks} set bales = bales + {entry.bales} where id = {source}")
    check_quota(edit tx, hand)
  }

  tx.must_change("update {entries} set undone_by = {hand.account_id} where id = {id}")
  Entry { ..entry, undone_by: hand.account_id }
}

// Returns the stack as it was. No bales join a stack once it's made, so those that are in it now
// have been there on each day since.
fn take_bales(edit tx: Tx, hand: Hand, id: Int, bales: Bales, day: Date) -> Stored {
  stacks = access.stacks_for_hand(hand)
  source = error.found(tx.one<Stored>("select * from {stacks} where id = {id} for update"))
  calendar.refuse_future("day", day)
  if day < source.since { fail error.conflict("the stack wasn't there by that day") }
  if bales > source.bales {
    fail error.conflict("the stack has only {source.bales} left", code: "too_few_bales")
  }

  tx.must_change("update {stacks} set bales = bales - {bales} where id = {id}")
  source
}

fn add_stack(
  edit tx: Tx,
  hand: Hand,
  cutting_id: Int,
  spot: hay.Spot,
  exposure: Exposure,
  bales: Bales,
) -> Int {
  id = row.required(tx.execute_one<Int>("""
    insert into {access.stacks_for_hand(hand)}
      (cutting_id, place_id, row_number, cover, since, spoiled_before, bales)
    values ({cutting_id}, {spot.place_id}, {spot.row}, {exposure.cover},
      {Date.from_day_number(exposure.since)}, {exposure.spoiled_before}, {bales})
    returning id
    """))
  check_quota(edit tx, hand)
  id
}

fn check_quota(edit tx: Tx, hand: Hand) {
  count = tx.one<Int>("select count(*) from {access.stacks(hand.reader)} where bales > 0")
  if row.required(count) > max_stacks {
    fail error.conflict("a farm can have {max_stacks} stacks at once", code: "too_many_stacks")
  }
}

fn record(
  edit tx: Tx,
  hand: Hand,
  kind: Kind,
  day: Date,
  bales: Bales,
  from_stack: Int? = none,
  to_stack: Int? = none,
  herd_id: Int? = none,
) -> Created<Entry> {
  Created(row.required(tx.execute_one<Entry>("""
    insert into {access.entries_for_hand(hand)}
      (kind, day, bales, from_stack, to_stack, herd_id, recorded_by)
    values ({kind}, {day}, {bales}, {from_stack}, {to_stack}, {herd_id}, {hand.account_id})
    returning *
    """)))
}
