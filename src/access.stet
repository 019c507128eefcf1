// Who is calling, and which tables they may reach. A statement takes each table from one of these
// functions, so a crew's handler can't name a table that's only for the owner.

import error
import json { Json }
import keys
import sql { Row }
import server/auth
import server/db { Tx }
import server/http { SignedIn, Staff }
import server/tables
import server/verbs
import ./holds { Guarded }

// ## Callers
// A handler that takes a Member is for everyone in the business, and one that takes an Owner is for
// the owner.

// In order of rank, since the library knows a role by its number.
pub type Role = crew | owner
pub Role is Json
pub Role is Row

// The first migration adds this account, which is an owner.
pub const first_owner_id = 1

data TokenHolder is Row { id: Int, role: Role }

// The first owner's token is a setting. Every other is stored, as its hash.
pub type Bearer { account_id: Int, token_hash: [u8; 32]? }

pub fn sign_in(request: http.SignInRequest, owner_token: keys.Key) -> auth.SignIn<Bearer> {
  proof = auth.verify_key("OWNER_TOKEN", request.bearer(), owner_token) catch e {
    return auth.key_unavailable(e)
  }

  if proof is not none {
    return auth.by_proof_lookup_with_id<Bearer>(
      proof,
      _ => :found(Bearer { account_id: first_owner_id, token_hash: none }, Int(Role.owner)),
      bearer => "{bearer.account_id}",
    )
  }

  auth.by_hash_with_id(request.bearer(), find_bearer, bearer => "{bearer.account_id}")
}

fn find_bearer(take token_hash: [u8; 32]) -> auth.LookupResult<Bearer> {
  holder =
    Accounts.whole().find_by_token<TokenHolder>("token_hash", token_hash) else return :unknown
  :found(Bearer { account_id: holder.id, token_hash }, Int(holder.role))
}

pub check Member { pub readonly account_id: Int, is_owner: Bool }

pub fn Member.may_lift_holds(self) -> Bool { @is_owner }
pub fn Member.may_erase_any_honey(self) -> Bool { @is_owner }
pub fn Member.may_replace_ends(self) -> Bool { @is_owner }

pub Member is verbs.Caller<Bearer> {
  checks = ["current token"]
  fn admit(take by: SignedIn<Bearer>, _given: (), edit tx: Tx) -> Member {
    check_token_is_current(edit tx, by)
    Member { account_id: by.id.account_id, is_owner: by.role == Int(Role.owner) }
  }
}

pub check Owner { pub readonly account_id: Int, staff: Staff<Bearer> }

pub Owner is verbs.Caller<Bearer> {
  checks = ["current token"]
  fn admit(take by: Staff<Bearer>, _given: (), edit tx: Tx) -> Owner {
    check_token_is_current(edit tx, http.caller_of_staff(by))
    Owner { account_id: by.id.account_id, staff: by }
  }
}

// `sign_in` runs before a request's body has come, and its token may have been replaced since.
fn check_token_is_current(edit tx: Tx, caller: SignedIn<Bearer>) {
  token_hash = caller.id.token_hash else return
  own_account = Accounts.readable(caller.owner())
  _ = tx.one<Int>("select id from {own_account} where token_hash = {token_hash}")
    else fail error.new(401, code: "token_replaced")
}

// A crew may only erase what it recorded. Fails with 404 if there's no such record, and with 403 if
// it isn't the caller's to erase.
pub fn Member.check_may_erase(self, edit tx: Tx, records: any sql.Readable, id: Int) {
  claim if succeeds { who_recorded(id: id) returned _ }
  claim every who_recorded(_, _, _) returned account_id {
    succeeds == (@is_owner or account_id == @account_id)
  }

  recorded_by = who_recorded(edit tx, records, id)
  if not @is_owner and recorded_by != @account_id {
    fail error.forbidden("another account recorded that")
  }
}

data Recorded is Row { id: Int, recorded_by: Int }

fn who_recorded(edit tx: Tx, records: any sql.Readable, id: Int) -> Int {
  error.found(tx.find<Recorded>(records, id)).recorded_by
}

// ## Tables that the whole business shares
// A change to placements, feedings or extracted boxes can lift a hold, so it needs src/holds.stet.

pub type Sites {}
Sites is tables.Shared { name = "site" }
pub fn sites() -> sql.Writable<Sites, sql.Everyone> { Sites.rows() }

pub type Hives {}
Hives is tables.Shared { name = "hive" }
pub fn hives() -> sql.Writable<Hives, sql.Everyone> { Hives.rows() }

pub type Boxes {}
Boxes is tables.Shared { name = "box" }
pub fn boxes() -> sql.Writable<Boxes, sql.Everyone> { Boxes.rows() }

pub type Blooms {}
Blooms is tables.Shared { name = "bloom" }
pub fn blooms() -> sql.Writable<Blooms, sql.Everyone> { Blooms.rows() }

pub type Moves {}
Moves is tables.Shared { name = "move" }
pub fn moves() -> sql.Writable<Moves, sql.Everyone> { Moves.rows() }

pub type Arrivals {}
Arrivals is tables.Shared { name = "arrival" }
pub fn arrivals() -> sql.Writable<Arrivals, sql.Everyone> { Arrivals.rows() }

pub type Swaps {}
Swaps is tables.Shared { name = "swap" }
pub fn swaps() -> sql.Writable<Swaps, sql.Everyone> { Swaps.rows() }

pub type Placements {}
Placements is tables.Shared { name = "placement" }
pub fn placements() -> sql.Rows<Placements> { Placements.rows().read_only() }

pub fn placements_to_change(_: Guarded) -> sql.Writable<Placements, sql.Everyone> {
  Placements.rows()
}

pub type Weighings {}
Weighings is tables.Shared { name = "weighing" }
pub fn weighings() -> sql.Writable<Weighings, sql.Everyone> { Weighings.rows() }

pub type Feedings {}
Feedings is tables.Shared { name = "feeding" }
pub fn feedings() -> sql.Rows<Feedings> { Feedings.rows().read_only() }

pub fn feedings_to_change(_: Guarded) -> sql.Writable<Feedings, sql.Everyone> { Feedings.rows() }

pub type FedHives {}
FedHives is tables.Shared { name = "fed_hive" }
pub fn fed_hives() -> sql.Writable<FedHives, sql.Everyone> { FedHives.rows() }

pub type Extractions {}
Extractions is tables.Shared { name = "extraction" }
pub fn extractions() -> sql.Writable<Extractions, sql.Everyone> { Extractions.rows() }

pub type ExtractedBoxes {}
ExtractedBoxes is tables.Shared { name = "extracted_box" }
pub fn extracted_boxes() -> sql.Rows<ExtractedBoxes> { ExtractedBoxes.rows().read_only() }

pub fn extracted_boxes_to_change(_: Guarded) -> sql.Writable<ExtractedBoxes, sql.Everyone> {
  ExtractedBoxes.rows()
}

pub type Drums {}
Drums is tables.Shared { name = "drum" }
pub fn drums() -> sql.Writable<Drums, sql.Everyone> { Drums.rows() }

pub type Pours {}
Pours is tables.Shared { name = "pour" }
pub fn pours() -> sql.Writable<Pours, sql.Everyone> { Pours.rows() }

pub type HoldTurn {}
HoldTurn is tables.Shared { name = "hold_turn" }
pub fn hold_turn() -> sql.Writable<HoldTurn, sql.Everyone> { HoldTurn.rows() }

pub type LastExtraction {}
LastExtraction is tables.Shared { name = "last_extraction" }
pub fn last_extraction() -> sql.Writable<LastExtraction, sql.Everyone> { LastExtraction.rows() }

// ## Tables for the owner

pub type Accounts {}

Accounts is tables.OfMember {
  name = "account"
  member_column = "id"
}

pub fn accounts(owner: Owner) -> sql.Writable<Accounts, sql.Everyone> {
  Accounts.whole().for_staff(owner.staff)
}

pub type Reviews {}
Reviews is tables.Shared { name = "review" }
pub fn reviews(_: Owner) -> sql.Writable<Reviews, sql.Everyone> { Reviews.rows() }

// A drum's status depends on its review, so crews may read those.
pub fn reviews_to_read() -> sql.Rows<Reviews> { Reviews.rows().read_only() }

pub type Requirements {}
Requirements is tables.Shared { name = "requirement" }

pub fn requirements(_: Owner) -> sql.Writable<Requirements, sql.Everyone> { Requirements.rows() }

pub type Payments {}
Payments is tables.Shared { name = "payment" }
pub fn payments(_: Owner) -> sql.Writable<Payments, sql.Everyone> { Payments.rows() }

pub type Prices {}
Prices is tables.Shared { name = "price" }
pub fn prices(_: Owner) -> sql.Writable<Prices, sql.Everyone> { Prices.rows() }
