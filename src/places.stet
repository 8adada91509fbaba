// Where hay is kept. A place is one line of rows that's reached from one end, such as a bay of the
// shed or a strip along a fence.
import error
import json { Json }
import sql { Row }
import server/db { Page, Tx }
import server/http { Created }
import server/row_ids { Id }
import server/verbs { Verbs }
import ./access { Hand, Places, Reader }
import ./fields { Name, Paging }
import ./weathering { Cover }

pub fn add_routes(edit router: http.Router<Text>) {
  router.read("GET /places", list_places)
  router.change("POST /places", add_place)
}

pub data Place is Json, Row { id: Id<Places>, name: Text, cover: Cover }
data NewPlace is Json { name: Name, cover: Cover }

fn list_places(reader: Reader, paging: Paging) -> Page<Place> {
  db.page<Place>(access.places(reader), "id", paging.page())
}

fn add_place(hand: Hand, edit tx: Tx, new: NewPlace) -> Created<Place> {
  added = tx.execute_one<Place>("""
    insert into {access.places_for_hand(hand)} (name, cover) values ({new.name}, {new.cover})
    on conflict (name) do nothing returning *
    """)
  Created(added else fail error.conflict("a place has that name already", code: "name_taken"))
}
