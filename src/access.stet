// Who is calling, and which tables they may change. A statement takes each table from one of these
// functions, so a handler can't forget a role. Everyone works for the one farm, and may read all of
// its hay records.

import json { Json }
import keys
import sql { Row }
import server/auth
import server/http { Staff }
import server/row_ids { Id }
import server/tables

// ## Callers

// The library knows a role by its position, and the farmer has to be last to count as its staff.
pub type Role = hand | adviser | farmer
pub Role is Json
pub Role is Row

pub type Farmer = Staff<Text>

// The first migration adds this account, which is a farmer's.
const first_farmer_id: Str = "1"

data TokenOwner is Row { id: Int, role: Role }

// The first farmer's token is a setting. Every other is stored, as its hash.
pub fn sign_in(request: http.SignInRequest, farmer_token: keys.Key) -> auth.SignIn<Text> {
  proof = auth.verify_key("FARMER_TOKEN", request.bearer(), farmer_token) catch e {
    return auth.key_unavailable(e)
  }

  if proof is not none {
    return auth.by_proof_lookup(proof, _ => :found(copy first_farmer_id, Int(Role.farmer)))
  }

  auth.by_hash(request.bearer(), hash => {
    owner = Accounts.whole().find_by_token<TokenOwner>("token_hash", hash) else return :unknown
    :found("{owner.id}", Int(owner.role))
  })
}

// ## Tables

pub type Accounts {}

Accounts is tables.OfMember {
  name = "account"
  member_column = "id"
}

pub Accounts is row_ids.Table {
  Key = Int
  fn column() -> row_ids.Column { Accounts.whole().ids_in("id") }
}

pub fn accounts(farmer: Farmer) -> sql.Writable<Accounts, sql.Everyone> {
  Accounts.whole().for_staff(farmer)
}
