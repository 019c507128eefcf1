// Boxes being emptied into drums.
import error
import json { Json }
import sql { Row }
import server/db { Page, Tx }
import server/http { Created }
import server/row
import server/verbs { Verbs }
import ./access { Bearer, Member }
import ./api { Added, Grams, Paging, Tag, Tags }
import ./credit
import ./equipment
import ./errors
import ./holds { Guarded }
import ./reach { Record }
import ./records
import ./shares { SourceShare }
import ./sites
import ./statuses
import ./syrup { Exposure }
import ./tracing { Label }

pub fn add_routes(edit router: http.Router<Bearer>) {
  router.read("GET /extractions", list_extractions)
  router.query("GET /extractions/:id/boxes", trace_boxes)
  router.with(holds.route_options, group => {
    group.change("POST /extractions", add_extraction)
    group.change("DELETE /extractions/:id", erase_extraction)
  })
}

data ListedPour is Json { drum: Text, grams: Int }

data Extraction is Json, Row {
  id: Int,
  at: Moment,
  boxes: List<Text>,
  drums: json.AsText<List<ListedPour>>,
  recorded_by: Int,
}

fn list_extractions(_: Member, paging: Paging) -> Page<Extraction> {
  rows: sql.Rows<Extraction> = """
    select extraction.*,
      array(
        select box from {access.extracted_boxes()}
        where extraction_id = extraction.id order by box) as boxes,
      coalesce((
        select json_agg(json_build_object('drum', drum.tag, 'grams', pour.grams) order by drum.id)
        from {access.pours()} join {access.drums()} on drum.id = pour.drum_id
        where extraction_id = extraction.id), '[]') as drums
    from {access.extractions()}
    """
  db.page<Extraction>(rows, "id", paging.page())
}

data TracedBox is Json {
  box: Text,
  weighed_grams: Int,
  sources: List<SourceShare>,
  syrup: List<Exposure>,
}

data TracedBoxes is Json { items: List<TracedBox> }

// The evidence behind the shares and the hold of an extraction's drums.
fn trace_boxes(_: Member, edit tx: Tx, id: Int) -> TracedBoxes {
  (extraction, field) = error.found(records.load(edit tx, id))
  site_names = sites.names(edit tx)
  items = extraction.fills.map(fill => {
    honey = credit.weighed_honey(fill, field)
    TracedBox {
      box: fill.box,
      weighed_grams: honey.total,
      sources: shares.listed(honey, site_names),
      syrup: syrup.exposures(fill, field),
    }
  })

  TracedBoxes { items }
}

// A drum that already has honey needs `top_up`, so that a reused tag can't merge two drums.
data NewPour { drum: Tag, grams: Grams, top_up: Bool = false }
type NewPours = List<NewPour> where 1 <= it.size <= 500
data NewExtraction is Json { at: Moment, boxes: Tags, drums: NewPours }
data ExtractedBox is Row { extraction_id: Int, box: Text, at: Moment }
data Pour is Row { extraction_id: Int, drum_id: Int, grams: Int }

fn add_extraction(caller: Member, edit tx: Tx, new: NewExtraction) -> Created<Added> {
  api.check_has_happened("at", new.at)
  equipment.check_boxes(edit tx, new.boxes)
  equipment.check_distinct("drums", new.drums.map(pour => pour.drum))
  record = Record { kind: :extraction(new.boxes), at: new.at }
  Created(holds.guard(edit tx, caller, record, (same, guarded) => {
    save_extraction(caller, edit same, guarded, new)
  }))
}

fn save_extraction(caller: Member, edit tx: Tx, guarded: Guarded, new: NewExtraction) -> Added {
  added = row.required(tx.execute_one<Added>("""
    insert into {access.extractions()} (at, recorded_by)
    values ({new.at}, {caller.account_id}) returning id
    """))

  // The table's key refuses a box that was already extracted at that time, with 409.
  boxes = new.boxes.map(box => ExtractedBox { extraction_id: added.id, box, at: new.at })
  _ = tx.insert_all(access.extracted_boxes_to_change(guarded), boxes)

  for index, pour in new.drums {
    drum_id = drum_for(edit tx, pour, field: "drums[{index}]")
    tx.insert(access.pours(), Pour { extraction_id: added.id, drum_id, grams: pour.grams })
  }

  added
}

fn drum_for(edit tx: Tx, pour: NewPour, field: Str) -> Int {
  if pour.top_up {
    return tx.one<Int>("select id from {access.drums()} where tag = {pour.drum}")
      else fail equipment.unregistered(field)
  }

  taken = error.conflict("already has honey, so it needs top_up", code: "tag_taken")
  tx.execute_one<Int>("""
    insert into {access.drums()} (tag) values ({pour.drum})
    on conflict (tag) do nothing returning id
    """)
    else fail error.with_field(taken, field)
}

// A drum that has no other honey goes with the extraction.
fn erase_extraction(caller: Member, edit tx: Tx, id: Int) {
  claim before Tx.must_change(_, _) { Member.check_may_erase(caller, id: id) returned _ }

  caller.check_may_erase(edit tx, access.extractions(), id)
  at = row.required(tx.one<Moment>("select at from {access.extractions()} where id = {id}"))
  drum_ids = tx.all<Int>("select drum_id from {access.pours()} where extraction_id = {id}")
  holds.guard(edit tx, caller, Record { kind: :erased_extraction, at }, (same, guarded) => {
    check_may_erase_honey(caller, edit same, guarded, drum_ids)
    same.must_change("delete from {access.extractions()} where id = {id}")
    same.execute("""
      delete from {access.drums()} where id = any({drum_ids})
        and not exists (select 1 from {access.pours()} where pour.drum_id = drum.id)
      """)
  })
}

// A crew may only erase honey from clear drums. It could record any other anew under another tag,
// with no syrup and no review. Inside the guard, nothing can hold a drum once it has been judged.
fn check_may_erase_honey(caller: Member, edit tx: Tx, _: Guarded, drum_ids: [Int]) {
  if caller.may_erase_any_honey() { return }
  labels =
    tx.all<Label>("select id, tag from {access.drums()} where id = any({drum_ids}) order by id")
  if statuses.drums_that_are(edit tx, labels, status => status != :clear).first() is some(kept) {
    fail errors.conflict_over_drum(
      kept.tag,
      "needs_owner",
      `drum {tag} is held, released or rejected, so the owner has to erase this`,
    )
  }
}
