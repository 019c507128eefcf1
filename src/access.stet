// Who is calling, and which tables they may reach. A statement takes each table from one of these
// functions, so a crew's handler can't name a table that's only for the owner.

import json { Json }
import keys
import sql { Row }
import server/auth
import server/http { Staff }
import server/tables

// ## Callers
// A handler that takes a SignedIn is for everyone in the business, and one that takes a Staff is
// for the owner.

// In order of rank, since the library knows a role by its number.
pub type Role = crew | owner
pub Role is Json
pub Role is Row

// The first migration adds this account, which is an owner.
pub const first_owner_id = 1

data TokenHolder is Row { id: Int, role: Role }

// The first owner's token is a setting. Every other is stored, as its hash.
pub fn sign_in(request: http.SignInRequest, owner_token: keys.Key) -> auth.SignIn<Text> {
  proof = auth.verify_key("OWNER_TOKEN", request.bearer(), owner_token) catch e {
    return auth.key_unavailable(e)
  }

  if proof is not none {
    return auth.by_proof_lookup(proof, _ => :found("{first_owner_id}", Int(Role.owner)))
  }

  auth.by_hash(request.bearer(), hash => {
    holder = Accounts.whole().find_by_token<TokenHolder>("token_hash", hash) else return :unknown
    :found("{holder.id}", Int(holder.role))
  })
}

pub fn account_id(caller: http.SignedIn<Text>) -> Int {
  caller.id.to_int() else panic("sign_in names each caller by their account's number")
}

// ## Tables that the whole business shares

pub type Sites {}
Sites is tables.Shared { name = "site" }
pub fn sites() -> sql.Writable<Sites, sql.Everyone> { Sites.rows() }

pub type Hives {}
Hives is tables.Shared { name = "hive" }
pub fn hives() -> sql.Writable<Hives, sql.Everyone> { Hives.rows() }

pub type Boxes {}
Boxes is tables.Shared { name = "box" }
pub fn boxes() -> sql.Writable<Boxes, sql.Everyone> { Boxes.rows() }

pub type Blooms {}
Blooms is tables.Shared { name = "bloom" }
pub fn blooms() -> sql.Writable<Blooms, sql.Everyone> { Blooms.rows() }

pub type Moves {}
Moves is tables.Shared { name = "move" }
pub fn moves() -> sql.Writable<Moves, sql.Everyone> { Moves.rows() }

pub type Arrivals {}
Arrivals is tables.Shared { name = "arrival" }
pub fn arrivals() -> sql.Writable<Arrivals, sql.Everyone> { Arrivals.rows() }

pub type Swaps {}
Swaps is tables.Shared { name = "swap" }
pub fn swaps() -> sql.Writable<Swaps, sql.Everyone> { Swaps.rows() }

pub type Placements {}
Placements is tables.Shared { name = "placement" }
pub fn placements() -> sql.Writable<Placements, sql.Everyone> { Placements.rows() }

pub type Weighings {}
Weighings is tables.Shared { name = "weighing" }
pub fn weighings() -> sql.Writable<Weighings, sql.Everyone> { Weighings.rows() }

pub type Feedings {}
Feedings is tables.Shared { name = "feeding" }
pub fn feedings() -> sql.Writable<Feedings, sql.Everyone> { Feedings.rows() }

pub type FedHives {}
FedHives is tables.Shared { name = "fed_hive" }
pub fn fed_hives() -> sql.Writable<FedHives, sql.Everyone> { FedHives.rows() }

pub type Extractions {}
Extractions is tables.Shared { name = "extraction" }
pub fn extractions() -> sql.Writable<Extractions, sql.Everyone> { Extractions.rows() }

pub type ExtractedBoxes {}
ExtractedBoxes is tables.Shared { name = "extracted_box" }
pub fn extracted_boxes() -> sql.Writable<ExtractedBoxes, sql.Everyone> { ExtractedBoxes.rows() }

pub type Drums {}
Drums is tables.Shared { name = "drum" }
pub fn drums() -> sql.Writable<Drums, sql.Everyone> { Drums.rows() }

pub type Pours {}
Pours is tables.Shared { name = "pour" }
pub fn pours() -> sql.Writable<Pours, sql.Everyone> { Pours.rows() }

// ## Tables for the owner

pub type Accounts {}

Accounts is tables.OfMember {
  name = "account"
  member_column = "id"
}

pub fn accounts(owner: Staff<Text>) -> sql.Writable<Accounts, sql.Everyone> {
  Accounts.whole().for_staff(owner)
}

pub type Reviews {}
Reviews is tables.Shared { name = "review" }
pub fn reviews(_: Staff<Text>) -> sql.Writable<Reviews, sql.Everyone> { Reviews.rows() }

// A drum's status depends on its review, so crews may read those.
pub fn reviews_to_read() -> sql.Rows<Reviews> { Reviews.rows().read_only() }

pub type Requirements {}
Requirements is tables.Shared { name = "requirement" }

pub fn requirements(_: Staff<Text>) -> sql.Writable<Requirements, sql.Everyone> {
  Requirements.rows()
}

pub type Payments {}
Payments is tables.Shared { name = "payment" }
pub fn payments(_: Staff<Text>) -> sql.Writable<Payments, sql.Everyone> { Payments.rows() }

pub type Prices {}
Prices is tables.Shared { name = "price" }
pub fn prices(_: Staff<Text>) -> sql.Writable<Prices, sql.Everyone> { Prices.rows() }
