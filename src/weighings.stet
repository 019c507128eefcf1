// Sample weights of whole boxes.
import error
import json { Json }
import sql { Row }
import server/db { Page, Tx }
import server/http { Created }
import server/row
import server/verbs { Verbs }
import ./access { Bearer, Member }
import ./api { Added, Grams, Paging, Tag }
import ./equipment

pub fn add_routes(edit router: http.Router<Bearer>) {
  router.read("GET /weighings", list_weighings)
  router.change("POST /weighings", add_weighing)
  router.change("DELETE /weighings/:id", erase_weighing)
}

data Weighing is Json, Row { id: Int, at: Moment, box: Text, grams: Int, recorded_by: Int }
data Filter is http.Query { box: Tag? = none }

fn list_weighings(_: Member, filter: Filter, paging: Paging) -> Page<Weighing> {
  var weighings = access.weighings()
  if filter.box is some(box) { weighings = weighings.where("box = {box}") }
  db.page<Weighing>(weighings, "id", paging.page())
}

data NewWeighing is Json { at: Moment, box: Tag, grams: Grams }

fn add_weighing(caller: Member, edit tx: Tx, new: NewWeighing) -> Created<Added> {
  api.check_has_happened("at", new.at)
  empty_grams = tx.one<Int>("select empty_grams from {access.boxes()} where tag = {new.box}")
    else fail equipment.unregistered("box")

  // A dropped digit would count as the loss of all the box's earlier honey.
  if new.grams * 2 < empty_grams {
    fail error.with_field(error.bad_request("is under half the box's empty weight"), "grams")
  }

  // The table's key refuses a second weight for a box at one time, with 409.
  Created(row.required(tx.execute_one<Added>("""
    insert into {access.weighings()} (at, box, grams, recorded_by)
    values ({new.at}, {new.box}, {new.grams}, {caller.account_id}) returning id
    """)))
}

fn erase_weighing(caller: Member, edit tx: Tx, id: Int) {
  claim before Tx.must_change(_, _) { Member.check_may_erase(caller, id: id) returned _ }

  caller.check_may_erase(edit tx, access.weighings(), id)
  tx.must_change("delete from {access.weighings()} where id = {id}")
}
