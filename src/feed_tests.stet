// The adviser enters what the laboratory found in a cutting.
import error
import json { Json }
import sql { Row }
import time { Date }
import server/db { Page, Tx }
import server/http { Created }
import server/row
import server/verbs { Verbs }
import ./access { Adviser, Reader }
import ./calendar
import ./cuttings { Cutting }
import ./fields { Day, Paging }
import ./nutrition { Percent }

pub fn add_routes(edit router: http.Router<Text>) {
  router.query("GET /cuttings/:id/tests", list_tests)
  router.change("POST /cuttings/:id/tests", add_test)
}

// No hay is under 10% dry matter or TDN, so this refuses 0.85 where 85 was meant.
type MainPart = Percent where it >= 10, "must be 10 to 100"

data NewTest is Json {
  sampled_on: Day,
  dry_matter_percent: MainPart,
  tdn_percent: MainPart,
  protein_percent: Percent,
}

data FeedTest is Json, Row {
  id: Int,
  sampled_on: Date,
  dry_matter_percent: Percent,
  tdn_percent: Percent,
  protein_percent: Percent,
}

fn list_tests(reader: Reader, edit tx: Tx, id: Int, paging: Paging) -> Page<FeedTest> {
  _ = error.found(tx.find<Cutting>(access.cuttings(reader), id))
  tests = access.feed_tests(reader).where("cutting_id = {id}")
  tx.page<FeedTest>(tests, "sampled_on desc, id desc", paging.page())
}

fn add_test(adviser: Adviser, edit tx: Tx, id: Int, new: NewTest) -> Created<FeedTest> {
  cutting = error.found(tx.find<Cutting>(access.cuttings(adviser.reader), id))
  calendar.refuse_future("sampled_on", new.sampled_on)
  if new.sampled_on < cutting.baled_on { fail error.conflict("the hay wasn't baled by that day") }

  Created(row.required(tx.execute_one<FeedTest>("""
    insert into {access.feed_tests_for_adviser(adviser)}
      (cutting_id, sampled_on, dry_matter_percent, tdn_percent, protein_percent)
    values ({id}, {new.sampled_on}, {new.dry_matter_percent}, {new.tdn_percent}, {new.protein_percent})
    returning *
    """)))
}
