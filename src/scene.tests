// Helpers for the tests that run the real server beside an empty database, on a simulated network
// and clock. The clock starts on 2027-03-01.
import json
import keys { FakeKeys }
import sql
import server/db { Schema }
import server/scenarios { Reply, TestClient, as_user }
import server/test_db
import ./database
import ./main as server

const farmer_token: Str = "the farmer's token for tests"

// The test database accepts any client, so its password is empty.
pub fn fake_keys() -> FakeKeys {
  FakeKeys.with_keys([("DATABASE_URL", "".bytes), ("FARMER_TOKEN", farmer_token.bytes)])
}

pub fn with_server(scene: fn()) { test_db.run(server.main, database.Migrations.steps, scene) }

// The database starts with what `inserts` wrote.
pub fn with_old_data(inserts: [Sql], scene: fn()) {
  test_db.run(server.main, database.Migrations.steps, inserts: inserts, scene)
}

pub fn with_token(name: Str, token: Str) -> TestClient {
  as_user(name).with_header("authorization", "Bearer {token}")
}

pub fn farmer() -> TestClient { with_token("farmer", farmer_token) }

pub fn hire(name: Str, role: Str) -> TestClient {
  body = json.object().put("name", name).put("role", role).finish()
  id = farmer().post("/accounts", body).int_at("id")
  with_token(name, farmer().post("/accounts/{id}/token", "").text_at("token"))
}

pub fn add_place(name: Str, cover: Str) -> Int {
  farmer()
    .post("/places", json.object().put("name", name).put("cover", cover).finish())
    .int_at("id")
}

// Its bales weigh 1,000 lb.
pub fn add_cutting(name: Str, baled_on: Str) -> Int {
  body = json.object().put("name", name).put("baled_on", baled_on).put("bale_lb", 1_000).finish()
  farmer().post("/cuttings", body).int_at("id")
}

// It finds 80% dry matter, so a sound bale of `add_cutting`'s has 800 lb.
pub fn add_feed_test(cutting_id: Int, sampled_on: Str, tdn: Int, protein: Int) -> Reply {
  body = json.object()
    .put("sampled_on", sampled_on)
    .put("dry_matter_percent", 80)
    .put("tdn_percent", tdn)
    .put("protein_percent", protein)
    .finish()
  farmer().post("/cuttings/{cutting_id}/tests", body)
}

pub fn add_herd(name: Str) -> Int {
  farmer().post("/herds", json.object().put("name", name).finish()).int_at("id")
}

// The hay has to be 7% protein.
pub fn set_need(
  herd_id: Int,
  month: Str,
  stage: Str,
  head: Int,
  min_tdn: Int,
  lb_per_head: Int = 25,
) -> Reply {
  body = json.object()
    .put("stage", stage)
    .put("head", head)
    .put("daily_lb_per_head", lb_per_head)
    .put("min_tdn_percent", min_tdn)
    .put("min_protein_percent", 7)
    .finish()
  farmer().put("/herds/{herd_id}/needs/{month}", body)
}

// Returns the new stack's id.
pub fn add_stack(cutting_id: Int, place_id: Int, row: Int, bales: Int, day: Str) -> Int {
  body = json.object()
    .put("cutting_id", cutting_id)
    .put("place_id", place_id)
    .put("row", row)
    .put("bales", bales)
    .put("day", day)
    .finish()
  farmer().post("/stacks", body).int_at("to_stack")
}
