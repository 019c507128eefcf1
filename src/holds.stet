// Only an owner's request may make a held drum saleable. Holds aren't stored, so a crew's record is
// tried: the drums that it bears on are judged before and after it's written, in one transaction.
import error
import json { Json }
import sql { Row }
import server/db { Tx }
import server/http
import ./access { Member }
import ./drum { Status }
import ./drums { Label }
import ./feedings
import ./fingerprint
import ./records
import ./tank { Extraction, Hold }

// A record that bears on holds, and the time from which it does.
pub data Record { kind: Kind, at: Moment }

// A swap bears on the same drums whether it's added or erased.
pub type Kind =
  | swap(boxes: List<Text>)
  | extraction(boxes: List<Text>)
  | erased_extraction(drum_ids: List<Int>)
  | feeding
  | feeding_end(feeding_id: Int)
  | erased_feeding(feeding_id: Int)

// For the routes that use this module. A late record may bear on years of drums, or wait for one
// that does, and a reviewed hold needs all of its evidence at once.
pub const route_options = http.Options { time_limit: 10m, memory: 2 << 30 }

// Permission to change the records that holds depend on.
pub check Guarded {}

// Runs `write`, which saves or erases `record`. Fails with 409 if a crew has thereby lifted a hold,
// or would erase honey from a drum that isn't clear.
pub fn guard<R: Owned>(
  edit tx: Tx,
  caller: Member,
  record: Record,
  write: fn(edit Tx, Guarded) -> R fails error.Error,
) -> R {
  is_late =
    tx.one<Int>("select 1 from {access.last_extraction()} where at >= {record.at}") is not none
  if not is_late and record.kind is not :extraction(_) {
    // The day's ordinary work changes no drum, and needs no turn. The lock has it run again if a
    // later extraction has been saved meanwhile.
    written = write(edit tx, Guarded {})
    _ = tx.one<Int>("select 1 from {access.last_extraction()} for share")
    return written
  }

  take_turn(edit tx)
  if caller.may_lift_holds() { return write(edit tx, Guarded {}) }
  if record.kind is :erased_extraction(drum_ids) { check_are_clear(edit tx, drum_ids) }
  in_reach: List<Label> = if is_late { drums_in_reach(edit tx, record) } else { [] }
  held = drums_that_are(edit tx, in_reach, status => status == :held)
  written = write(edit tx, Guarded {})
  if drums_that_are(edit tx, held, status => status.may_be_sold).first() is some(lifted) {
    fail refusal(
      "lifts_hold",
      `that would lift the hold on drum {tag}, so the owner has to record this`,
      lifted,
    )
  }

  written
}

// If a crew could erase any other honey, it could record that anew under another tag, with no syrup
// and no review.
fn check_are_clear(edit tx: Tx, drum_ids: [Int]) {
  labels =
    tx.all<Label>("select id, tag from {access.drums()} where id = any({drum_ids}) order by id")
  if drums_that_are(edit tx, labels, status => status != :clear).first() is some(kept) {
    fail refusal(
      "needs_owner",
      `drum {tag} is held, released or rejected, so the owner has to erase this`,
      kept,
    )
  }
}

// Writes that change holds go one at a time. Being serializable isn't enough, since a record could
// then be judged before a drum was held, and commit after the drum had been shown as held.
fn take_turn(edit tx: Tx) {
  tx.execute("update {access.hold_turn()} set taken = taken + 1")
}

// ## The refusals

// An error's own message is logged, so it can't have a tag in it. `error_reply` puts that in.
fn refusal(code: Literal, sentence: Literal, about: Label) -> error.Error {
  error.with_sentence(error.conflict(code: "{code}"), sentence, [("tag", about.tag)])
}

data Refusal is Json { error: Text, code: Text? }

pub fn error_reply(request: http.Request, failure: error.Error) -> http.Response {
  if failure.sentence() is some((sentence, [("tag", tag)])) {
    refused = Refusal { error: sentence.replace(`{tag}`, tag), code: failure.client_code() }
    return http.json(failure.status, json.encode(refused))
  }

  http.json_errors(request, failure)
}

// ## Which drums a record could make saleable

// This may find too many, but never too few.
fn drums_in_reach(edit tx: Tx, record: Record) -> List<Label> {
  boxes = match record.kind {
    :swap(boxes) | :extraction(boxes) => boxes
    :feeding_end(id) | :erased_feeding(id) => boxes_on_fed_hives(edit tx, id)
    :feeding => return []  // It only adds evidence, with an id that no release has seen.
    :erased_extraction(_) => return []  // Its drums are clear, so it has no syrup to pass on.
  }

  // An extraction changes a later one's evidence only if the box was refilled in between.
  needs_refill = record.kind is :extraction(_)
  tx.all<Label>("""
    select distinct drum.id, drum.tag
    from {access.drums()} join {access.pours()} on pour.drum_id = drum.id
    where pour.extraction_id in (
      select later.extraction_id from {access.extracted_boxes()} later
      where later.box = any({boxes}) and later.at >= {record.at}
        and (not {needs_refill} or exists (
          select 1 from {access.placements()} put_on
          where put_on.box = later.box and put_on.hive is not null
            and put_on.at >= {record.at} and put_on.at < later.at)))
    order by drum.id
    """)
}

fn boxes_on_fed_hives(edit tx: Tx, feeding_id: Int) -> List<Text> {
  tx.all<Text>("""
    select distinct placement.box from {access.feedings()}
    join {access.fed_hives()} on fed_hive.feeding_id = feeding.id
    join {access.placements()} on placement.hive = fed_hive.hive
    where feeding.id = {feeding_id} and feed = {feedings.Feed.syrup}
    """)
}

// ## Their statuses, without tracing their shares

data Poured is Row { extraction_id: Int, at: Moment, drum_ids: List<Int> }

fn drums_that_are(edit tx: Tx, labels: [Label], is_wanted: fn(Status) -> Bool) -> List<Label> {
  status_by_id = statuses(edit tx, labels.map(label => label.id))
  labels.filter(label => is_wanted(status_by_id[label.id]))
}

pub fn statuses(edit tx: Tx, ids: [Int]) -> Map<Int, Status> {
  if ids.is_empty() { return Map() }
  var holds = Map.of(ids, id => (id, List<Hold>()))
  reviews = drums.last_reviews(edit tx, ids)
  extractions = tx.all<Poured>("""
    select extraction.id as extraction_id, extraction.at, array_agg(drum_id) as drum_ids
    from {access.pours()} join {access.extractions()} on extraction.id = pour.extraction_id
    where drum_id = any({ids}) group by extraction.id, extraction.at
    """)
  for Poured { extraction_id, at, drum_ids } in extractions {
    is_reviewed = drum_ids.any(id => {
      reviews.get(id) is some(review)
        and review.fingerprints.any(seen => fingerprint.names(seen, extraction_id))
    })

    hold = find_hold(edit tx, extraction_id, at, is_reviewed) else continue
    for id in drum_ids { holds[id].push(hold) }
  }

  Map.of(ids, id => (id, drum.status_of(holds[id], reviews.get(id))))
}

const boxes_at_a_time = 100

// All of an extraction's evidence may not fit in memory. Unless a review names the extraction, no
// fingerprint of it can match, so a hold on some of its boxes gives the same status as one on all.
fn find_hold(edit tx: Tx, id: Int, at: Moment, is_reviewed: Bool) -> Hold? {
  all_fills = records.load_fills(edit tx, id, at)
  for fills in all_fills.chunks(if is_reviewed { all_fills.size } else { boxes_at_a_time }) {
    field = records.load_syrup(edit tx, fills, until: at)
    if tank.hold_on(Extraction { id, at, fills, draws: [] }, field) is some(hold) { return hold }
  }

  none
}
