// A cutting is hay that was baled together, so that its bales are alike.
import error
import json { Json }
import sql { Row }
import time { Date }
import server/db { Page, Tx }
import server/http { Created }
import server/row_ids { Id }
import server/verbs { Verbs }
import ./access { Cuttings, Hand, Reader }
import ./calendar
import ./fields { BaleWeight, Day, Name, Paging }

pub fn add_routes(edit router: http.Router<Text>) {
  router.read("GET /cuttings", list_cuttings)
  router.change("POST /cuttings", add_cutting)
  router.change("PUT /cuttings/:id/weight", reweigh)
}

pub data Cutting is Json, Row { id: Id<Cuttings>, name: Text, baled_on: Date, bale_lb: BaleWeight }
data NewCutting is Json { name: Name, baled_on: Day, bale_lb: BaleWeight }
data NewWeight is Json { bale_lb: BaleWeight }

fn list_cuttings(reader: Reader, paging: Paging) -> Page<Cutting> {
  db.page<Cutting>(access.cuttings(reader), "id", paging.page())
}

fn add_cutting(hand: Hand, edit tx: Tx, new: NewCutting) -> Created<Cutting> {
  calendar.refuse_future("baled_on", new.baled_on)
  added = tx.execute_one<Cutting>("""
    insert into {access.cuttings_for_hand(hand)} (name, baled_on, bale_lb)
    values ({new.name}, {new.baled_on}, {new.bale_lb})
    on conflict (name) do nothing returning *
    """)
  Created(added else fail error.conflict("a cutting has that name already", code: "name_taken"))
}

// The first weight is often a guess, which is replaced once a load has been over the scales.
fn reweigh(hand: Hand, edit tx: Tx, id: Int, new: NewWeight) -> Cutting {
  error.found(tx.execute_one<Cutting>("""
    update {access.cuttings_for_hand(hand)} set bale_lb = {new.bale_lb} where id = {id} returning *
    """))
}
