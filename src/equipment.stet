// Hives and boxes are registered before they're used, so that a mistyped tag is refused. If it
// became a new hive, a feeding could miss the boxes that it should hold.
import error
import json { Json }
import sql { Row }
import server/db { Page, Tx }
import server/http
import server/verbs { Verbs }
import ./access { Bearer, Member, Owner }
import ./api { Grams, Paging, Tag, Tags }

pub fn add_routes(edit router: http.Router<Bearer>) {
  router.read("GET /hives", list_hives)
  router.change("POST /hives", add_hives)
  router.read("GET /boxes", list_boxes)
  router.change("POST /boxes", add_boxes)
  router.change("PUT /boxes/:tag", correct_box)
}

data Hive is Json, Row { tag: Text }

fn list_hives(_: Member, paging: Paging) -> Page<Hive> {
  db.page<Hive>(access.hives(), "tag", paging.page())
}

data NewHives is Json { tags: Tags }

fn add_hives(_: Member, edit tx: Tx, new: NewHives) {
  check_unused(new.tags, registered_hives(edit tx, new.tags))
  _ = tx.insert_all(access.hives(), new.tags.map(tag => Hive { tag }))
}

data HoneyBox is Json, Row { tag: Text, empty_grams: Int }

fn list_boxes(_: Member, paging: Paging) -> Page<HoneyBox> {
  db.page<HoneyBox>(access.boxes(), "tag", paging.page())
}

data NewBoxes is Json { tags: Tags, empty_grams: Grams }

fn add_boxes(_: Member, edit tx: Tx, new: NewBoxes) {
  check_unused(new.tags, registered_boxes(edit tx, new.tags))
  _ = tx.insert_all(
    access.boxes(),
    new.tags.map(tag => HoneyBox { tag, empty_grams: new.empty_grams }),
  )
}

data BoxCorrection is Json { empty_grams: Grams }

fn correct_box(_: Owner, edit tx: Tx, tag: Tag, correction: BoxCorrection) {
  tx.must_change(
    "update {access.boxes()} set empty_grams = {correction.empty_grams} where tag = {tag}"
  )
}

// Fails with 400 unless a request's `hives` are all registered and all different.
pub fn check_hives(edit tx: Tx, tags: [Tag]) {
  check_registered("hives", tags, registered_hives(edit tx, tags))
}

// Fails with 400 unless a request's `boxes` are all registered and all different.
pub fn check_boxes(edit tx: Tx, tags: [Tag]) {
  check_registered("boxes", tags, registered_boxes(edit tx, tags))
}

pub fn registered_hives(edit tx: Tx, tags: [Tag]) -> Set<Text> {
  Set.of(tx.all<Text>("select tag from {access.hives()} where tag = any({tags})"))
}

fn registered_boxes(edit tx: Tx, tags: [Tag]) -> Set<Text> {
  Set.of(tx.all<Text>("select tag from {access.boxes()} where tag = any({tags})"))
}

pub fn unregistered(field: Str) -> error.Error {
  error.with_field(error.bad_request("isn't registered", code: "unknown_tag"), field)
}

fn check_registered(field: Str, tags: [Tag], registered: Set<Text>) {
  check_distinct(field, tags)
  if tags.find_where(tag => not registered.has(tag)) is some(at) {
    fail unregistered("{field}[{at}]")
  }
}

fn check_unused(tags: [Tag], registered: Set<Text>) {
  check_distinct("tags", tags)
  if tags.find_where(tag => registered.has(tag)) is some(at) {
    fail error.with_field(error.conflict("is already registered", code: "tag_taken"), "tags[{at}]")
  }
}

pub fn check_distinct(field: Str, tags: [Tag]) {
  var seen = Set<Text>()
  for at, tag in tags {
    if seen.has(tag) {
      fail error.with_field(error.bad_request("is listed twice"), "{field}[{at}]")
    }

    seen.add(tag)
  }
}
