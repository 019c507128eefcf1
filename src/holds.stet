// Only an owner's request may make a held drum saleable. Holds aren't stored, so a crew's record is
// tried: the drums that it bears on are judged before and after it's written, in one transaction.
import error
import json { Json }
import sql { Row }
import server/db { Tx }
import server/http
import ./access { Member }
import ./drum { Status }
import ./drums { Label }
import ./feedings
import ./fingerprint
import ./records
import ./tank { Extraction, Hold }

// A record that bears on holds, and the time from which it does.
pub data Record { kind: Kind, at: Moment }

// A swap bears on the same drums whether it's added or erased.
pub type Kind =
  | swap(boxes: List<Text>)
  | extraction(boxes: List<Text>, drums: List<Text>)
  | erased_extraction(boxes: List<Text>, extraction_id: Int)
  | feeding
  | feeding_end(feeding_id: Int)
  | erased_feeding(feeding_id: Int)

// For the routes that use this module. A late record may bear on years of drums, or wait for one
// that does, and a reviewed hold needs all of its evidence at once.
pub const route_options = http.Options { time_limit: 10m, memory: 2 << 30 }

// Permission to change the records that holds depend on.
pub check Guarded {}

// Runs `write`, which saves or erases `record`. Fails with 409 if a crew has thereby lifted a hold.
pub fn guard<R: Owned>(
  edit tx: Tx,
  caller: Member,
  record: Record,
  write: fn(edit Tx, Guarded) -> R fails error.Error,
) -> R {
  is_late =
    tx.one<Int>("select 1 from {access.last_extraction()} where at >= {record.at}") is not none
  if not is_late and record.kind is not :extraction(_, _) {
    // The day's ordinary work changes no drum, and needs no turn. The lock has it run again if a
    // later extraction has been saved meanwhile.
    written = write(edit tx, Guarded {})
    _ = tx.one<Int>("select 1 from {access.last_extraction()} for share")
    return written
  }

  take_turn(edit tx)
  if caller.may_lift_holds() { return write(edit tx, Guarded {}) }
  var in_reach = drums_brought_back(edit tx, record)
  if is_late { in_reach.append(drums_in_reach(edit tx, record)) }
  held = drums_that_are(edit tx, in_reach, status => status == :held)
  written = write(edit tx, Guarded {})
  if drums_that_are(edit tx, held, status => status.may_be_sold).first() is some(lifted) {
    fail refusal(lifted.tag)
  }

  written
}

// Which of these drums may go with the last of their honey. If a crew could erase one that's held
// or rejected, it could then record that drum anew, and leave out the syrup.
pub fn erasable_drums(edit tx: Tx, caller: Member, labels: [Label]) -> List<Label> {
  if caller.may_lift_holds() { return labels }
  drums_that_are(edit tx, labels, status => status.may_be_sold)
}

// Writes that change holds go one at a time. Being serializable isn't enough, since a record could
// then be judged before a drum was held, and commit after the drum had been shown as held.
fn take_turn(edit tx: Tx) {
  tx.execute("update {access.hold_turn()} set taken = taken + 1")
}

// ## The refusal

const refusal_code: Literal = "lifts_hold"

// An error's own message is logged, so it can't have a tag in it. `error_reply` puts that in.
fn refusal(tag: Text) -> error.Error {
  error.with_sentence(
    error.conflict(code: "{refusal_code}"),
    `that would lift the hold on drum {tag}, so the owner has to record this`,
    [("tag", tag)],
  )
}

data Refusal is Json { error: Text, code: Text }

pub fn error_reply(request: http.Request, failure: error.Error) -> http.Response {
  if failure.client_code() == refusal_code and failure.sentence() is some((sentence, [(_, tag)])) {
    message = sentence.replace(`{tag}`, tag)
    return http.json(failure.status, json.encode(Refusal { error: message, code: refusal_code }))
  }

  http.json_errors(request, failure)
}

// ## Which drums a record could make saleable

fn drums_brought_back(edit tx: Tx, record: Record) -> List<Label> {
  :extraction(_, tags) = record.kind else return []
  tx.all<Label>("select id, tag from {access.emptied_drums()} where tag = any({tags}) order by id")
}

// Of the drums that have honey, this may find too many, but never too few.
fn drums_in_reach(edit tx: Tx, record: Record) -> List<Label> {
  boxes = match record.kind {
    :swap(boxes) | :extraction(boxes, _) | :erased_extraction(boxes, _) => boxes
    :feeding_end(id) | :erased_feeding(id) => boxes_on_fed_hives(edit tx, id)
    :feeding => return []  // It only adds evidence, with an id that no release has seen.
  }

  // An extraction changes a later one's evidence only if the box was refilled in between.
  needs_refill = record.kind is :extraction(_, _) | :erased_extraction(_, _)
  erased_id: Int? = if record.kind is :erased_extraction(_, id) { id } else { none }
  tx.all<Label>("""
    select distinct drum.id, drum.tag
    from {access.drums()} join {access.pours()} on pour.drum_id = drum.id
    where pour.extraction_id in (
      select later.extraction_id from {access.extracted_boxes()} later
      where later.box = any({boxes}) and later.at >= {record.at}
        and (not {needs_refill} or later.extraction_id = {erased_id} or exists (
          select 1 from {access.placements()} put_on
          where put_on.box = later.box and put_on.hive is not null
            and put_on.at >= {record.at} and put_on.at < later.at)))
    order by drum.id
    """)
}

fn boxes_on_fed_hives(edit tx: Tx, feeding_id: Int) -> List<Text> {
  tx.all<Text>("""
    select distinct placement.box from {access.feedings()}
    join {access.fed_hives()} on fed_hive.feeding_id = feeding.id
    join {access.placements()} on placement.hive = fed_hive.hive
    where feeding.id = {feeding_id} and feed = {feedings.Feed.syrup}
    """)
}

// ## Their statuses, without tracing their shares

data Poured is Row { extraction_id: Int, at: Moment, drum_ids: List<Int> }

fn drums_that_are(edit tx: Tx, labels: [Label], is_wanted: fn(Status) -> Bool) -> List<Label> {
  if labels.is_empty() { return [] }
  var holds = Map.of(labels, label => (label.id, List<Hold>()))
  reviews = drums.last_reviews(edit tx, holds.keys())
  extractions = tx.all<Poured>("""
    select extraction.id as extraction_id, extraction.at, array_agg(drum_id) as drum_ids
    from {access.pours()} join {access.extractions()} on extraction.id = pour.extraction_id
    where drum_id = any({holds.keys()}) group by extraction.id, extraction.at
    """)
  for Poured { extraction_id, at, drum_ids } in extractions {
    is_reviewed = drum_ids.any(id => {
      reviews.get(id) is some(review)
        and review.fingerprints.any(seen => fingerprint.names(seen, extraction_id))
    })

    hold = find_hold(edit tx, extraction_id, at, is_reviewed) else continue
    for id in drum_ids { holds[id].push(hold) }
  }

  // A drum with no honey was only kept because it couldn't be sold.
  filled = Set.of(extractions.flat_map(poured => poured.drum_ids))
  labels.filter(label => {
    if not filled.has(label.id) { return is_wanted(:held) }
    is_wanted(drum.status_of(holds[label.id], reviews.get(label.id)))
  })
}

const boxes_at_a_time = 100

// All of an extraction's evidence may not fit in memory. Unless a review names the extraction, no
// fingerprint of it can match, so a hold on some of its boxes gives the same status as one on all.
fn find_hold(edit tx: Tx, id: Int, at: Moment, is_reviewed: Bool) -> Hold? {
  all_fills = records.load_fills(edit tx, id, at)
  for fills in all_fills.chunks(if is_reviewed { all_fills.size } else { boxes_at_a_time }) {
    field = records.load_syrup(edit tx, fills, until: at)
    if tank.hold_on(Extraction { id, at, fills, draws: [] }, field) is some(hold) { return hold }
  }

  none
}
