// Who is calling, and which tables they may change. A statement takes each table from one of these
// functions, so a handler can't forget a role. Everyone works for the one farm, and may read all of
// its hay records.

import error
import json { Json }
import keys
import sql { Row }
import server/auth
import server/http { SignedIn, Staff }
import server/row_ids { Id }
import server/tables
import server/verbs

// ## Callers

// The library knows a role by its position, and the farmer has to be last to count as its staff.
pub type Role = hand | adviser | farmer
pub Role is Json
pub Role is Row

pub type Reader = SignedIn<Text>
pub type Farmer = Staff<Text>

// A hand, or the farmer doing a hand's work.
pub check Hand { pub readonly reader: Reader, pub readonly account_id: Int }

pub Hand is verbs.Caller<Text> {
  checks = ["hand or farmer"]
  fn admit(take by: SignedIn<Text>, _given: (), edit _tx: verbs.NoDatabase) -> Hand {
    if not may_work_as(by, :hand) { fail error.forbidden() }
    hand_of(by)
  }
}

pub fn Hand.is_farmer(self) -> Bool { may_work_as(@reader, :farmer) }

pub fn as_hand(farmer: Farmer) -> Hand { hand_of(http.caller_of_staff(farmer)) }

fn hand_of(take caller: SignedIn<Text>) -> Hand {
  account_id = caller.id.to_int() else panic("sign_in gives an account's id")
  Hand { reader: caller, account_id }
}

// The adviser, or the farmer doing the adviser's work.
pub check Adviser { pub readonly reader: Reader }

pub Adviser is verbs.Caller<Text> {
  checks = ["adviser or farmer"]
  fn admit(take by: SignedIn<Text>, _given: (), edit _tx: verbs.NoDatabase) -> Adviser {
    if not may_work_as(by, :adviser) { fail error.forbidden() }
    Adviser { reader: by }
  }
}

fn may_work_as(caller: SignedIn<Text>, role: Role) -> Bool {
  caller.role == Int(role) or caller.role == Int(Role.farmer)
}

// The first migration adds this account, which is a farmer's.
pub const first_farmer_id = 1

data TokenOwner is Row { id: Int, role: Role }

// The first farmer's token is a setting. Every other is stored, as its hash.
pub fn sign_in(request: http.SignInRequest, farmer_token: keys.Key) -> auth.SignIn<Text> {
  proof = auth.verify_key("FARMER_TOKEN", request.bearer(), farmer_token) catch e {
    return auth.key_unavailable(e)
  }

  if proof is not none {
    return auth.by_proof_lookup(proof, _ => :found("{first_farmer_id}", Int(Role.farmer)))
  }

  auth.by_hash(request.bearer(), hash => {
    owner = Accounts.whole().find_by_token<TokenOwner>("token_hash", hash) else return :unknown

    // An older database may have a token for this account, which nobody could revoke.
    if owner.id == first_farmer_id { return :unknown }
    :found("{owner.id}", Int(owner.role))
  })
}

// ## Tables

pub type Accounts {}

Accounts is tables.OfMember {
  name = "account"
  member_column = "id"
}

pub Accounts is row_ids.Table {
  Key = Int
  fn column() -> row_ids.Column { Accounts.whole().ids_in("id") }
}

pub fn accounts(farmer: Farmer) -> sql.Writable<Accounts, sql.Everyone> {
  Accounts.whole().for_staff(farmer)
}

pub type Places {}
Places is tables.Shared { name = "place" }

pub Places is row_ids.Table {
  Key = Int
  fn column() -> row_ids.Column { Places.whole().ids_in("id") }
}

pub fn places(_: Reader) -> sql.Rows<Places> { Places.rows().read_only() }
pub fn places_for_hand(_: Hand) -> sql.Writable<Places, sql.Everyone> { Places.rows() }

pub type Cuttings {}
Cuttings is tables.Shared { name = "cutting" }

pub Cuttings is row_ids.Table {
  Key = Int
  fn column() -> row_ids.Column { Cuttings.whole().ids_in("id") }
}

pub fn cuttings(_: Reader) -> sql.Rows<Cuttings> { Cuttings.rows().read_only() }
pub fn cuttings_for_hand(_: Hand) -> sql.Writable<Cuttings, sql.Everyone> { Cuttings.rows() }

pub type FeedTests {}
FeedTests is tables.Shared { name = "feed_test" }

pub fn feed_tests(_: Reader) -> sql.Rows<FeedTests> { FeedTests.rows().read_only() }

pub fn feed_tests_for_adviser(_: Adviser) -> sql.Writable<FeedTests, sql.Everyone> {
  FeedTests.rows()
}

pub type Herds {}
Herds is tables.Shared { name = "herd" }

pub Herds is row_ids.Table {
  Key = Int
  fn column() -> row_ids.Column { Herds.whole().ids_in("id") }
}

// A herd that has left the farm keeps its row, since its feedings are on record.
fn herds_on_farm() -> sql.Writable<Herds, sql.Everyone> { Herds.rows().where("not is_gone") }

pub fn herds(_: Reader) -> sql.Rows<Herds> { herds_on_farm().read_only() }
pub fn herds_for_adviser(_: Adviser) -> sql.Writable<Herds, sql.Everyone> { herds_on_farm() }

pub type Needs {}
Needs is tables.Shared { name = "need" }

pub fn needs(_: Reader) -> sql.Rows<Needs> { Needs.rows().read_only() }
pub fn needs_for_adviser(_: Adviser) -> sql.Writable<Needs, sql.Everyone> { Needs.rows() }

pub type Stacks {}
Stacks is tables.Shared { name = "stack" }

pub fn stacks(_: Reader) -> sql.Rows<Stacks> { Stacks.rows().read_only() }
pub fn stacks_for_hand(_: Hand) -> sql.Writable<Stacks, sql.Everyone> { Stacks.rows() }

pub type Entries {}
Entries is tables.Shared { name = "entry" }

pub fn entries(_: Reader) -> sql.Rows<Entries> { Entries.rows().read_only() }
pub fn entries_for_hand(_: Hand) -> sql.Writable<Entries, sql.Everyone> { Entries.rows() }
