// What each site cost and paid, and what each flower's honey sells for.
import json { Json }
import sql { Row }
import server/db { Page, Tx }
import server/http { Created }
import server/row
import server/verbs { Verbs }
import ./access { Bearer, Owner }
import ./api { Added, Flower, Paging }
import ./sites { SiteFilter }

pub fn add_routes(edit router: http.Router<Bearer>) {
  router.read("GET /payments", list_payments)
  router.change("POST /payments", add_payment)
  router.change("DELETE /payments/:id", erase_payment)
  router.read("GET /prices", list_prices)
  router.change("PUT /prices", replace_prices)
}

// A cost is trucking, wages or rent. Income is anything but honey, such as a pollination fee.
pub type Kind = cost | income
pub Kind is Json
pub Kind is Row

data Payment is Json, Row { id: Int, site_id: Int, at: Moment, kind: Kind, cents: Int, note: Text }

fn list_payments(owner: Owner, filter: SiteFilter, paging: Paging) -> Page<Payment> {
  var payments = access.payments(owner)
  if filter.site_id is some(site_id) { payments = payments.where("site_id = {site_id}") }
  db.page<Payment>(payments, "id", paging.page())
}

type Cents = Int where 1 <= it <= 10_000_000_000
type Memo = Text where it.char_count() <= 2_000
data NewPayment is Json { site_id: Int, at: Moment, kind: Kind, cents: Cents, note: Memo = "" }

fn add_payment(owner: Owner, edit tx: Tx, new: NewPayment) -> Created<Added> {
  api.check_has_happened("at", new.at)
  sites.check_site(edit tx, new.site_id)
  Created(row.required(tx.execute_one<Added>("""
    insert into {access.payments(owner)} (site_id, at, kind, cents, note)
    values ({new.site_id}, {new.at}, {new.kind}, {new.cents}, {new.note}) returning id
    """)))
}

fn erase_payment(owner: Owner, edit tx: Tx, id: Int) {
  tx.must_change("delete from {access.payments(owner)} where id = {id}")
}

pub type CentsPerKg = Int where 0 <= it <= 1_000_000
pub data Price is Json, Row { flower: Text, cents_per_kg: CentsPerKg }
data PriceList is Json { items: List<Price> }

fn list_prices(owner: Owner) -> PriceList {
  PriceList { items: db.all<Price>("select * from {access.prices(owner)} order by flower") }
}

data NewPrice { flower: Flower, cents_per_kg: CentsPerKg }
data NewPriceList is Json { items: List<NewPrice> }

// The table's key refuses a flower that's listed twice, with 409.
fn replace_prices(owner: Owner, edit tx: Tx, new: NewPriceList) {
  prices = new.items.map(price => Price {
    flower: api.flower_key(price.flower),
    cents_per_kg: price.cents_per_kg,
  })

  tx.execute("delete from {access.prices(owner)} where true")
  _ = tx.insert_all(access.prices(owner), prices)
}
