import keys
import server/scenarios { anonymous }
import ./scene { farmer, hire, with_server }

with scenarios
with keys.Keys, keys.KeyChecks = scene.fake_keys()

test "only the farmer manages accounts" {
  with_server(() => {
    expect anonymous().get("/accounts").status() == 401
    for person in [hire("ann", "hand"), hire("bo", "adviser")] {
      expect person.post("/accounts", `{"name":"me","role":"farmer"}`).status() == 403
      expect person.post("/accounts/1/token", "").status() == 403
      expect person.delete("/accounts/2/token").status() == 403
    }

    expect farmer().get("/accounts").json_at("items.1") == `{"id":2,"name":"ann","role":"hand"}`
  })
}

test "a token stops working once it's replaced or revoked" {
  with_server(() => {
    (ann, bo) = (hire("ann", "farmer"), hire("bo", "farmer"))
    expect ann.get("/accounts").status() == 200 and bo.get("/accounts").status() == 200
    expect farmer().post("/accounts/2/token", "").status() == 201
    expect farmer().delete("/accounts/3/token").status() == 204
    expect ann.get("/accounts").status() == 401 and bo.get("/accounts").status() == 401
  })
}
