// The adviser keeps the list of herds, and says what each needs in each month.
import error
import json { Json }
import sql { Row }
import time { YearMonth }
import server/db { Page, Tx }
import server/http { Created }
import server/row
import server/row_ids { Id }
import server/verbs { Verbs }
import ./access { Adviser, Herds, Reader }
import ./fields { Name, Paging }
import ./nutrition { Percent, Stage }

pub fn add_routes(edit router: http.Router<Text>) {
  router.read("GET /herds", list_herds)
  router.change("POST /herds", add_herd)
  router.change("DELETE /herds/:id", remove_herd)
  router.query("GET /herds/:id/needs", list_needs)
  router.change("PUT /herds/:id/needs/:month", set_need)
}

// A plan's work grows with the number of herds.
const max_herds = 50

pub data Herd is Json, Row { id: Id<Herds>, name: Text }
data NewHerd is Json { name: Name }

fn list_herds(reader: Reader, paging: Paging) -> Page<Herd> {
  db.page<Herd>(access.herds(reader), "id", paging.page())
}

fn add_herd(adviser: Adviser, edit tx: Tx, new: NewHerd) -> Created<Herd> {
  herds = access.herds_for_adviser(adviser)
  if row.required(tx.one<Int>("select count(*) from {herds}")) >= max_herds {
    fail error.conflict("a farm can have {max_herds} herds", code: "too_many_herds")
  }

  added = tx.execute_one<Herd>("""
    insert into {herds} (name) values ({new.name}) on conflict do nothing returning id, name
    """)
  Created(added else fail error.conflict("a herd has that name already", code: "name_taken"))
}

fn remove_herd(adviser: Adviser, edit tx: Tx, id: Int) {
  tx.must_change("update {access.herds_for_adviser(adviser)} set is_gone = true where id = {id}")
}

pub type Head = Int where 0 <= it <= 100_000
pub type DailyPounds = Decimal(1) where 0 < it <= 200

// The pounds are of dry matter, and include what the animals waste. A month in which a herd needs
// no hay has a `head` of 0.
pub data Ration is Json, Row {
  stage: Stage,
  head: Head,
  daily_lb_per_head: DailyPounds,
  min_tdn_percent: Percent,
  min_protein_percent: Percent,
}

pub data MonthlyNeed is Json, Row { herd_id: Int, month: YearMonth, ration: Ration }

fn list_needs(reader: Reader, edit tx: Tx, id: Int, paging: Paging) -> Page<MonthlyNeed> {
  _ = error.found(tx.find<Herd>(access.herds(reader), id))
  tx.page<MonthlyNeed>(access.needs(reader).where("herd_id = {id}"), "month", paging.page())
}

fn set_need(adviser: Adviser, edit tx: Tx, id: Int, month: YearMonth, ration: Ration) {
  _ = error.found(tx.find<Herd>(access.herds(adviser.reader), id))
  needs = access.needs_for_adviser(adviser)
  tx.execute("delete from {needs} where herd_id = {id} and month = {month}")
  tx.insert(needs, MonthlyNeed { herd_id: id, month, ration })
}
