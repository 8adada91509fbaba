import keys
import server/scenarios { anonymous }
import ./scene { farmer, hire, with_server, with_token }

with scenarios
with keys.Keys, keys.KeyChecks = scene.fake_keys()

test "only the farmer manages accounts" {
  with_server(() => {
    expect anonymous().get("/accounts").status() == 401
    for person in [hire("ann", "hand"), hire("bo", "adviser")] {
      expect person.post("/accounts", `{"name":"me","role":"farmer"}`).status() == 403
      expect person.post("/accounts/1/token", "").status() == 403
      expect person.delete("/accounts/2/token").status() == 403
    }

    expect farmer().get("/accounts").json_at("items.1") == `{"id":2,"name":"ann","role":"hand"}`
  })
}

test "a token stops working once it's replaced or revoked" {
  with_server(() => {
    (ann, bo) = (hire("ann", "farmer"), hire("bo", "farmer"))
    expect ann.get("/accounts").status() == 200 and bo.get("/accounts").status() == 200
    expect farmer().post("/accounts/2/token", "").status() == 201
    expect farmer().delete("/accounts/3/token").status() == 204
    expect ann.get("/accounts").status() == 401 and bo.get("/accounts").status() == 401
  })
}

test "the first farmer's token can't be replaced or revoked, and the reply says what to do" {
  with_server(() => {
    for caller in [farmer(), hire("ann", "farmer")] {
      for reply in [caller.delete("/accounts/1/token"), caller.post("/accounts/1/token", "")] {
        expect reply.status() == 409 and reply.contains("change FARMER_TOKEN")
      }
    }

    expect farmer().get("/accounts").status() == 200
  })
}

const old_tokens: Sql = """
  update account set token_hash = sha256('the-first-old-token') where id = 1;
  insert into account (name, role, token_hash) values ('ann', 'farmer', sha256('the-second-old-token'))
  """

test "a token that was once issued for the first farmer doesn't sign in" {
  scene.with_old_data([old_tokens], () => {
    expect with_token("ann", "the-second-old-token").get("/accounts").status() == 200
    expect with_token("thief", "the-first-old-token").get("/accounts").status() == 401
  })
}
