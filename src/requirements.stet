// What buyers ask for, and which drums meet it.
import error
import json { Json }
import sql { Row }
import server/db { Page, Tx }
import server/http { Created }
import server/row
import server/verbs { Verbs }
import ./access { Bearer, Owner }
import ./api { Added, Estimating, Flower, Name, Paging }
import ./floral { Assessment, Percent }
import ./tracing

pub fn add_routes(edit router: http.Router<Bearer>) {
  router.read("GET /requirements", list_requirements)
  router.change("POST /requirements", add_requirement)
  router.change("DELETE /requirements/:id", erase_requirement)
  router.query("GET /requirements/:id/drums", assess_drums)
}

data Requirement is Json, Row { id: Int, buyer: Text, flower: Text, min_percent: Percent }

fn list_requirements(owner: Owner, paging: Paging) -> Page<Requirement> {
  db.page<Requirement>(access.requirements(owner), "id", paging.page())
}

data NewRequirement is Json { buyer: Name, flower: Flower, min_percent: Percent }

fn add_requirement(owner: Owner, edit tx: Tx, new: NewRequirement) -> Created<Added> {
  Created(row.required(tx.execute_one<Added>("""
    insert into {access.requirements(owner)} (buyer, flower, min_percent)
    values ({new.buyer}, {api.flower_key(new.flower)}, {new.min_percent}) returning id
    """)))
}

fn erase_requirement(owner: Owner, edit tx: Tx, id: Int) {
  tx.must_change("delete from {access.requirements(owner)} where id = {id}")
}

fn assess_drums(
  owner: Owner,
  edit tx: Tx,
  id: Int,
  paging: Paging,
  estimating: Estimating,
) -> Page<Assessment> {
  wanted = error.found(tx.find<Requirement>(access.requirements(owner), id))
  page = tracing.page_of_drums(edit tx, paging, estimating.is_on())
  items = page.items.map(each => Assessment {
    ..floral.assess(each, wanted.flower, wanted.min_percent),
    estimate: floral.estimate(each, wanted.flower, wanted.min_percent),
  })

  Page { items, next: page.next }
}
