import keys
import server/scenarios { TestClient, anonymous }
import ./scene { farmer, hire, with_server, with_token }

with scenarios
with keys.Keys, keys.KeyChecks = scene.fake_keys()

test "only the farmer manages accounts" {
  with_server(() => {
    expect anonymous().get("/accounts").status() == 401
    for person in [hire("ann", "hand"), hire("bo", "adviser")] {
      expect person.post("/accounts", `{"name":"me","role":"farmer"}`).status() == 403
      expect person.post("/accounts/1/token", "").status() == 403
      expect person.delete("/accounts/2/token").status() == 403
    }

    expect farmer().get("/accounts").json_at("items.1") == `{"id":2,"name":"ann","role":"hand"}`
  })
}

test "a token stops working once it's replaced or revoked" {
  with_server(() => {
    (ann, bo) = (hire("ann", "farmer"), hire("bo", "farmer"))
    expect ann.get("/accounts").status() == 200 and bo.get("/accounts").status() == 200
    expect farmer().post("/accounts/2/token", "").status() == 201
    expect farmer().delete("/accounts/3/token").status() == 204
    expect ann.get("/accounts").status() == 401 and bo.get("/accounts").status() == 401
  })
}

test "the first farmer's token can't be replaced or revoked, and the reply says what to do" {
  with_server(() => {
    for caller in [farmer(), hire("ann", "farmer")] {
      for reply in [caller.delete("/accounts/1/token"), caller.post("/accounts/1/token", "")] {
        expect reply.status() == 409 and reply.contains("change FARMER_TOKEN")
      }
    }

    expect farmer().get("/accounts").status() == 200
  })
}

const old_tokens: Sql = """
  update account set token_hash = sha256('the-first-old-token') where id = 1;
  insert into account (name, role, token_hash) values ('ann', 'farmer', sha256('the-second-old-token'))
  """

test "a token that was once issued for the first farmer doesn't sign in" {
  scene.with_old_data([old_tokens], () => {
    expect with_token("ann", "the-second-old-token").get("/accounts").status() == 200
    expect with_token("thief", "the-first-old-token").get("/accounts").status() == 401
  })
}

// Account 1 is the first farmer's, and 2 and 3 are other farmers'.
type AnyAccount = Int where 1 <= it <= 3
type TokenChange = issue(AnyAccount) | revoke(AnyAccount)

// Whoever holds a token for an account, and whether the replies so far say that it works.
data Holder { account: Int, client: TestClient, should_get_in: Bool = true }

test "a token works until a reply says that it was replaced or revoked, and never after" (
  changes: [TokenChange; 4],
) {
  with_server(() => {
    var holders: List<Holder> = [
      Holder { account: 1, client: farmer() },
      Holder { account: 2, client: hire("ann", "farmer") },
      Holder { account: 3, client: hire("bo", "farmer") },
    ]

    for change in changes {
      (account, reply) = match change {
        :issue(id) => (id, farmer().post("/accounts/{id}/token", ""))
        :revoke(id) => (id, farmer().delete("/accounts/{id}/token"))
      }

      for edit holder in holders {
        if holder.account == account and reply.status() < 300 { holder.should_get_in = false }
      }

      if reply.status() == 201 {
        holders.push(Holder { account, client: with_token("new", reply.text_at("token")) })
      }

      for holder in holders {
        expect holder.client.get("/accounts").status()
          == if holder.should_get_in { 200 } else { 401 }
      }
    }
  })
}
