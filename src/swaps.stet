// Boxes going on hives and coming off them.
import error
import json { Json }
import sql { Row }
import server/db { Page, Tx }
import server/http { Created }
import server/row
import server/verbs { Verbs }
import ./access { Bearer, Member }
import ./api { Added, Paging, Tag }
import ./equipment
import ./holds
import ./reach { Record }

pub fn add_routes(edit router: http.Router<Bearer>) {
  router.read("GET /swaps", list_swaps)
  router.with(holds.route_options, group => {
    group.change("POST /swaps", add_swap)
    group.change("DELETE /swaps/:id", erase_swap)
  })
}

data SwappedBox { box: Text, hive: Text? }
SwappedBox is Json { writes_null = true }

data Swap is Json, Row {
  id: Int,
  at: Moment,
  boxes: json.AsText<List<SwappedBox>>,
  recorded_by: Int,
}

data Filter is http.Query { box: Tag? = none }

fn list_swaps(_: Member, filter: Filter, paging: Paging) -> Page<Swap> {
  placements = access.placements()
  var swaps = access.swaps()
  if filter.box is some(box) {
    swaps =
      swaps.where("id in (select placement.swap_id from {placements} where placement.box = {box})")
  }

  rows: sql.Rows<Swap> = """
    select swap.*, coalesce((
      select json_agg(json_build_object('box', box, 'hive', hive) order by box)
      from {placements} where swap_id = swap.id), '[]') as boxes
    from {swaps}
    """
  db.page<Swap>(rows, "id", paging.page())
}

// `hive` is null for a box that's taken off. It has to be sent, so that forgetting it can't hide a
// box from a feeding.
data NewPlacement { box: Tag, hive: Tag?? }
type NewPlacements = List<NewPlacement> where 1 <= it.size <= api.max_batch
data NewSwap is Json { at: Moment, boxes: NewPlacements }
data Placement is Row { swap_id: Int, box: Text, hive: Text?, at: Moment }

fn add_swap(caller: Member, edit tx: Tx, new: NewSwap) -> Created<Added> {
  api.check_has_happened("at", new.at)
  boxes = new.boxes.map(each => each.box)
  equipment.check_boxes(edit tx, boxes)
  hives = equipment.registered_hives(edit tx, new.boxes.filter_map(each => try each.hive))

  // This goes before the guard's check, so as not to conflict with swaps that are saved during it.
  added = row.required(tx.execute_one<Added>("""
    insert into {access.swaps()} (at, recorded_by)
    values ({new.at}, {caller.account_id}) returning id
    """))

  var placements = List<Placement>()
  for index, each in new.boxes {
    field = "boxes[{index}].hive"
    hive = error.check_field(field, each.hive, "is needed, and is null for a box that's taken off")
    if hive is some(tag) and not hives.has(tag) { fail equipment.unregistered(field) }
    placements.push(Placement { swap_id: added.id, box: each.box, hive, at: new.at })
  }

  // The table's key refuses a box that already has a swap at that time, with 409.
  _ = holds.guard(edit tx, caller, Record { kind: :swap(boxes), at: new.at }, (same, guarded) => {
    same.insert_all(access.placements_to_change(guarded), placements)
  })

  Created(added)
}

fn erase_swap(caller: Member, edit tx: Tx, id: Int) {
  claim before Tx.must_change(_, _) { Member.check_may_erase(caller, id: id) returned _ }

  caller.check_may_erase(edit tx, access.swaps(), id)
  at = row.required(tx.one<Moment>("select at from {access.swaps()} where id = {id}"))
  boxes = tx.all<Text>("select box from {access.placements()} where swap_id = {id}")
  holds.guard(edit tx, caller, Record { kind: :swap(boxes), at }, (same, _) => {
    same.must_change("delete from {access.swaps()} where id = {id}")
  })
}
