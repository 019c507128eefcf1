// Hives arriving at a site, where they stand until their next move.
import json { Json }
import sql { Row }
import server/db { Page, Tx }
import server/http { Created }
import server/row
import server/verbs { Verbs }
import ./access { Bearer, Member }
import ./api { Added, Paging, Tag, Tags }
import ./equipment
import ./sites

pub fn add_routes(edit router: http.Router<Bearer>) {
  router.read("GET /moves", list_moves)
  router.change("POST /moves", add_move)
  router.change("DELETE /moves/:id", erase_move)
}

data Move is Json, Row { id: Int, at: Moment, site_id: Int, hives: List<Text>, recorded_by: Int }
data Filter is http.Query { hive: Tag? = none }

fn list_moves(_: Member, filter: Filter, paging: Paging) -> Page<Move> {
  arrivals = access.arrivals()
  var moves = access.moves()
  if filter.hive is some(hive) {
    moves =
      moves.where("id in (select arrival.move_id from {arrivals} where arrival.hive = {hive})")
  }

  rows: sql.Rows<Move> = """
    select move.*,
      array(select hive from {arrivals} where move_id = move.id order by hive) as hives
    from {moves}
    """
  db.page<Move>(rows, "id", paging.page())
}

data NewMove is Json { at: Moment, site_id: Int, hives: Tags }
data Arrival is Row { move_id: Int, hive: Text, at: Moment }

fn add_move(caller: Member, edit tx: Tx, new: NewMove) -> Created<Added> {
  api.check_has_happened("at", new.at)
  sites.check_site(edit tx, new.site_id)
  equipment.check_hives(edit tx, new.hives)

  added = row.required(tx.execute_one<Added>("""
    insert into {access.moves()} (at, site_id, recorded_by)
    values ({new.at}, {new.site_id}, {caller.account_id}) returning id
    """))

  // The table's key refuses a hive that already has a move at that time, with 409.
  _ = tx.insert_all(
    access.arrivals(),
    new.hives.map(hive => Arrival { move_id: added.id, hive, at: new.at }),
  )
  Created(added)
}

fn erase_move(caller: Member, edit tx: Tx, id: Int) {
  claim before Tx.must_change(_, _) { Member.check_may_erase(caller, id: id) returned _ }

  caller.check_may_erase(edit tx, access.moves(), id)
  tx.must_change("delete from {access.moves()} where id = {id}")
}
