// Sends drawn records and reviews to the server in any order, erases some, and compares its holds,
// statuses, fingerprints and refusals of crews with those of a diary of each box's days.
import json
import keys
import server/scenarios { Reply, TestClient }
import ./scenes {
  Pick, created, extract, holds_on, into, may, owner, picked, post_extraction, post_feeding,
  post_review, post_swap, refused, server_keys, status, with_server,
}

with scenarios
with Keys, keys.KeyChecks = server_keys()

// With so few days, records often fall at the same instant.
type Day = Int where 1 <= it <= 6
type Either = Int where 1 <= it <= 2
data Extracted { day: Day, box: Either, has_both_boxes: Bool, drum: Either }

type Step =
  | swap(day: Day, box: Either, hive: Either?)
  | feed(hive: Either, from: Day, until: Day?)
  | extract(Extracted)
  | release(Either)
  | reject(Either)
  | end_feeding(Pick, day: Day)
  | erase(Erasable, Pick)

type Erasable = swap | feeding | extraction

fn Extracted.boxes(self) -> List<Int> {
  if @has_both_boxes { [1, 2] } else { [@box] }
}

data Swapped { day: Day, box: Either, hive: Either? }
data Fed { hive: Either, from: Day, until: Int? }

// What the owner could see of one held pour: its extraction, and that one's boxes' syrup.
data Seen { extraction_id: Int, syrup: List<Text> }
type Verdict = released(List<Seen>) | rejected

// The records are kept by their ids. If there's a crew, it tries each record or erasure before the
// owner does.
data Diary {
  crew: TestClient? = none,
  swaps: Map<Int, Swapped> = Map(),
  feedings: Map<Int, Fed> = Map(),
  extractions: Map<Int, Extracted> = Map(),
  verdict_by_drum: Map<Int, Verdict> = Map(),
}

// ## Which pours have syrup

fn Diary.swap_on(self, day: Int, box: Int) -> Swapped? {
  @swaps.values().first_where(swap => swap.day == day and swap.box == box)
}

fn Diary.has_syrup(self, box: Int, on_day: Int) -> Bool {
  var hive: Either? = none, has_old_syrup = false, has_new_syrup = false
  for today in 1..=on_day {
    if @is_fed(today, hive) { has_new_syrup = true }
    if @swap_on(today, box) is some(swap) { hive = swap.hive }
    if @is_fed(today, hive) { has_new_syrup = true }
    if today == on_day { break }

    if @extractions.any((_, record) => record.day == today and record.boxes().has(box)) {
      has_old_syrup = has_old_syrup or has_new_syrup
      has_new_syrup = false
    }

    if @is_put_on(today, box) {
      has_old_syrup = false
      if @is_fed(today, hive) { has_new_syrup = true }
    }
  }

  has_old_syrup or has_new_syrup
}

fn Diary.is_fed(self, day: Int, hive: Either?) -> Bool {
  @feedings.any((_, fed) => hive == fed.hive and fed.from <= day <= (fed.until else day))
}

fn Diary.is_put_on(self, day: Int, box: Int) -> Bool {
  @swap_on(day, box) is some(swap) and swap.hive is not none
}

// The ids of the extractions that poured syrup honey into a drum.
fn Diary.fed_pours(self, drum: Int) -> List<Int> {
  @extractions.keys().filter(id => {
    record = @extractions[id]
    record.drum == drum and record.boxes().any(box => @has_syrup(box, record.day))
  })
}

// Whether one of the added record's boxes went on a hive between it and one of the drum's.
fn Diary.is_refilled_between(self, added: Extracted, drum: Int) -> Bool {
  for _, record in @extractions {
    if record.drum != drum { continue }
    for day in added.day..record.day {
      if added.boxes().any(box => record.boxes().has(box) and @is_put_on(day, box)) { return true }
    }
  }

  false
}

// ## Sending the records

const owner_id = 1
const crew_id = 2

// Sends a step to the server, and writes it in the diary unless it has to be refused.
fn Diary.record(edit self, step: Step) {
  match step {
    :swap(day, box, hive) => {
      tag = hive.map(number => "H{number}")
      reply = @send(sender => post_swap(sender, day, "B{box}", tag)).reply
      if @swap_on(day, box) is none {
        @swaps[created(reply)] = Swapped { day, box, hive }
      } else {
        expect reply.status() == 409
      }
    }
    :feed(hive, from, last_day) => {
      until = last_day.map(day => Int(max(from, day)))
      id = created(@send(sender => post_feeding(sender, "H{hive}", from, until)).reply)
      @feedings[id] = Fed { hive, from, until }
      expect_end(id, until, account: until.map(_ => if @crew is none { owner_id } else { crew_id }))
    }
    :end_feeding(pick, day) => @end_feeding(picked(@feedings.keys(), pick) else return, day)
    :extract(added) => {
      is_taken = @extractions.any((_, other) => {
        other.day == added.day and other.boxes().any(box => added.boxes().has(box))
      })

      poured = into("D{added.drum}", 1_000, top_up: @has_drum(added.drum))
      boxes = added.boxes().map(box => "B{box}")
      reply = @send(sender => post_extraction(sender, added.day, boxes, [poured])).reply
      if is_taken { expect reply.status() == 409 } else { @extractions[created(reply)] = added }
    }
    :release(drum) => @review(drum, "release", :released(@evidence_on(drum)))
    :reject(drum) => @review(drum, "reject", :rejected)
    :erase(:swap, pick) => {
      erased = picked(@swaps.keys(), pick) else return
      @send_erasure("swaps", erased)
      @swaps.retain((id, _) => id != erased)
    }
    :erase(:feeding, pick) => {
      erased = picked(@feedings.keys(), pick) else return
      @send_erasure("feedings", erased)
      @feedings.retain((id, _) => id != erased)
    }
    :erase(:extraction, pick) => @erase_extraction(picked(@extractions.keys(), pick) else return)
  }
}

fn Diary.end_feeding(edit self, id: Int, day: Int) {
  Sent { reply, account } = if @crew is some(crew) and @feedings[id].until is not none {
    _ = refused(409, () => scenes.post_feeding_end(crew, id, day))
    Sent { reply: scenes.post_feeding_end(owner(), id, day), account: owner_id }
  } else {
    @send(sender => scenes.post_feeding_end(sender, id, day))
  }

  if day < @feedings[id].from {
    expect reply.status() == 400
    return
  }

  expect reply.status() == 204
  @feedings[id].until = day
  expect_end(id, day, account)
}

data ListedEnd is json.Json { id: Int, ends_at: Text?, ended_by: Int? }

fn expect_end(id: Int, day: Int?, account: Int?) {
  listed = json.decode<List<ListedEnd>>(owner().get("/feedings").json_at("items"))
  expect listed.has(ListedEnd { id, ends_at: day.map(last => may(last)), ended_by: account })
}

fn Diary.erase_extraction(edit self, erased: Int) {
  drum = @extractions[erased].drum
  @send_erasure("extractions", erased, needs_owner: @status(drum) != "clear")
  @extractions.retain((id, _) => id != erased)
  if @has_drum(drum) { return }

  expect owner().get("/drums/D{drum}").status() == 404
  _ = @verdict_by_drum.swap_remove(drum)
}

data ListedRecord is json.Json { id: Int, recorded_by: Int }

fn Diary.send_erasure(self, collection: Str, id: Int, needs_owner: Bool = false) {
  path = "/{collection}/{id}"
  if @crew is some(crew) {
    listed = json.decode<List<ListedRecord>>(crew.get("/{collection}").json_at("items"))
    is_own = listed.has(ListedRecord { id, recorded_by: crew_id })
    if is_own and not needs_owner {
      expect @send(sender => sender.delete(path)).reply.status() == 204
      return
    }

    refusal = refused(if is_own { 409 } else { 403 }, () => crew.delete(path))
    if is_own { expect refusal.text_at("code") == "needs_owner" }
  }

  expect owner().delete(path).status() == 204
}

// A request's last reply, and the account that got it.
data Sent { reply: Reply, account: Int }

// A crew has to be refused just if the same request from the owner makes a held drum saleable. So
// the owner repeats any request that gets `lifts_hold`.
fn Diary.send(self, request: fn(TestClient) -> Reply) -> Sent {
  crew = @crew else return Sent { reply: request(owner()), account: owner_id }
  held = drums_that_are(["held"])
  before = scenes.all_lists()
  reply = request(crew)
  if not reply.contains("lifts_hold") {
    expect now_saleable(held).is_empty()
    return Sent { reply, account: crew_id }
  }

  expect reply.status() == 409 and scenes.all_lists() == before
  repeated = request(owner())
  expect now_saleable(held).any(drum => reply.text_at("error").contains(drum))
  Sent { reply: repeated, account: owner_id }
}

fn now_saleable(drums: [Text]) -> List<Text> {
  drums_that_are(["clear", "released"]).filter(drum => drums.has(drum))
}

data ListedDrum is json.Json { tag: Text, status: Text }

fn drums_that_are(statuses: List<Text>) -> List<Text> {
  listed = json.decode<List<ListedDrum>>(owner().get("/drums").json_at("items"))
  listed.filter(drum => statuses.has(drum.status)).map(drum => drum.tag)
}

// ## Reviews and statuses

fn Diary.review(edit self, drum: Int, decision: Str, take verdict: Verdict) {
  if not @has_drum(drum) { return }
  is_clear = @status(drum) == "clear"
  expect post_review("D{drum}", decision, holds_on("D{drum}")).status()
    == if is_clear { 409 } else { 201 }
  if not is_clear { @verdict_by_drum[drum] = verdict }
}

fn Diary.evidence_on(self, drum: Int) -> List<Seen> {
  @fed_pours(drum).map(extraction_id => {
    boxes = owner().get("/extractions/{extraction_id}/boxes")
    var syrup = List<Text>()
    for box in 0..boxes.int_at("items.size") {
      path = "items.{box}.syrup"
      for at in 0..boxes.int_at("{path}.size") { syrup.push(boxes.json_at("{path}.{at}")) }
    }

    Seen { extraction_id, syrup: syrup.sorted() }
  })
}

// This compares the evidence itself, and knows nothing of fingerprints.
fn Diary.status(self, drum: Int) -> Text {
  verdict = @verdict_by_drum.get(drum)
  if verdict is some(:rejected) { return "rejected" }
  if @fed_pours(drum).is_empty() { return "clear" }
  some(:released(seen)) = verdict else return "held"
  if @evidence_on(drum).all(pour => seen.has(pour)) { "released" } else { "held" }
}

fn Diary.has_drum(self, drum: Int) -> Bool { @extractions.any((_, record) => record.drum == drum) }

// ## Any records, in any order

const opening: List<Step> = [:swap(1, 1, 1), :feed(1, 2, 2), :feed(2, 3, none)]

test "syrup honey is held until it's reviewed, however it's recorded" (drawn: [Step; 28]) {
  set_time_limit(10m)
  with_server(() => {
    _ = scenes.equipped_crew()
    var diary = Diary {}, statuses = Map<Int, Text>()
    for step in opening + copy drawn[..] {
      before = diary
      diary.record(step)
      for drum in 1..=2 {
        if not diary.has_drum(drum) { continue }
        shown = owner().get("/drums/D{drum}")
        now = shown.text_at("status")
        held_pours =
          List.filled_by(shown.int_at("holds.size"), at => shown.int_at("holds.{at}.extraction_id"))
        expect held_pours == diary.fed_pours(drum)
        expect now == diary.status(drum)

        // An extraction lifts no hold, and ends a release only by pouring in more syrup honey.
        if step is :extract(added) and not diary.is_refilled_between(added, drum) {
          has_more_syrup = held_pours != before.fed_pours(drum)
          was = if before.has_drum(drum) { statuses[drum] } else { "clear" }
          expect now == if has_more_syrup and was != "rejected" { "held" } else { was }
        }

        statuses[drum] = now
      }
    }
  })
}

// Drawn records alone would seldom give one drum several holds, so they're added to these.
const two_held_pours: List<Step> = [
  :swap(1, 2, 1),
  :extract(Extracted { day: 3, box: 1, has_both_boxes: true, drum: 1 }),
  :swap(4, 2, 1),
  :extract(Extracted { day: 5, box: 1, has_both_boxes: true, drum: 1 }),
]

test "a fingerprint only ever stands for one extraction with one lot of syrup" (drawn: [Step; 20]) {
  set_time_limit(10m)
  with_server(() => {
    _ = scenes.equipped_crew()
    var diary = Diary {}, meanings = Map<Text, Seen>(), last_looks = Map<Int, List<Text>>()
    for step in opening + two_held_pours + copy drawn[..] {
      diary.record(step)
      for drum in 1..=2 {
        if not diary.has_drum(drum) { continue }
        (fingerprints, evidence) = (holds_on("D{drum}"), diary.evidence_on(drum))
        for at, seen in evidence {
          expect meanings.get_or_insert(fingerprints[at], seen) == seen
        }

        // An owner who looked before this step can't release what they didn't see.
        if last_looks.get(drum) is some(look) and look.map(each => meanings[each]) != evidence {
          expect post_review("D{drum}", "release", look).status() == 409
        }

        last_looks[drum] = fingerprints
      }
    }
  })
}

test "a release stands if a swap only changes the order in which its evidence is listed" {
  with_server(() => {
    _ = scenes.equipped_crew()
    var diary = Diary {}
    steps: List<Step> = [
      :swap(1, 1, 1),
      :feed(1, 5, none),
      :feed(1, 1, 1),
      :extract(Extracted { day: 5, box: 1, has_both_boxes: false, drum: 1 }),
      :release(1),
    ]
    for step in steps { diary.record(step) }
    before = owner().get("/extractions/1/boxes")

    diary.record(:swap(4, 1, 1))
    after = owner().get("/extractions/1/boxes")
    for at in 0..2 {
      expect after.json_at("items.0.syrup.{at}") == before.json_at("items.0.syrup.{1 - at}")
    }

    expect status("D1") == "released"
    expect diary.status(1) == "released"
  })
}

// ## Crews' records, when a drum is one record from being saleable

const two_held_drums: List<Step> = [
  :feed(1, 3, 3),
  :feed(2, 3, none),
  :swap(1, 1, 1),
  :swap(4, 2, 2),
  :extract(Extracted { day: 5, box: 1, has_both_boxes: false, drum: 1 }),
  :extract(Extracted { day: 6, box: 2, has_both_boxes: false, drum: 2 }),
]

const variations: List<List<Step>> = [
  [],

  // An earlier extraction would have taken D1's syrup.
  [:swap(4, 1, 1)],

  // Syrup carries into D1, and D2 is rejected.
  [:extract(Extracted { day: 4, box: 1, has_both_boxes: false, drum: 2 }), :reject(2)],

  // D1 is held for a top-up alone, and D2 is released.
  [
    :release(1),
    :release(2),
    :extract(Extracted { day: 5, box: 2, has_both_boxes: false, drum: 1 }),
  ],

  // Each is held because a swap at the instant of its extraction was erased after its release.
  [:swap(5, 1, 2), :swap(6, 2, 2), :release(1), :release(2), :erase(:swap, 2), :erase(:swap, 2)],
]

// Sends a record, and has the owner erase it again.
fn Diary.try_out(edit self, step: Step) {
  before = self
  @record(step)
  for (collection, ids, kept) in [
    ("swaps", @swaps.keys(), before.swaps.keys()),
    ("feedings", @feedings.keys(), before.feedings.keys()),
    ("extractions", @extractions.keys(), before.extractions.keys()),
  ] {
    for id in ids[kept.size..] { expect owner().delete("/{collection}/{id}").status() == 204 }
  }

  self = before
}

test "of all the records that a crew could send, just those that lift a hold are refused" {
  set_time_limit(10m)
  variation = variations[each(0..variations.size)]
  day: Day = each(1..=6)
  with_server(() => {
    var diary = Diary { crew: scenes.equipped_crew() }
    for step in two_held_drums + variation { diary.record(step) }
    for box in 1..=2 {
      diary.try_out(:swap(day, box, none))
      for other in 1..=2 {
        diary.try_out(:swap(day, box, hive: other))
        diary.try_out(:extract(Extracted { day, box, has_both_boxes: false, drum: other }))
      }
    }

    for hive in 1..=2 { diary.try_out(:feed(hive, day, none)) }
    diary.record(:end_feeding(1, day))
  })
}

test "no run of crews' records lifts a hold" (drawn: [Step; 12]) {
  set_time_limit(10m)
  with_server(() => {
    var diary = Diary { crew: scenes.equipped_crew() }
    for step in two_held_drums + copy drawn[..] { diary.record(step) }
    for drum in 1..=2 {
      if diary.has_drum(drum) { expect status("D{drum}") == diary.status(drum) }
    }
  })
}

test "a crew's erasure is refused just if it lifts a hold, or is from a drum that isn't clear" {
  set_time_limit(10m)
  variation = variations[each(0..variations.size)]
  erasure: Step = :erase(each(Erasable.all), each(0..3))
  with_server(() => {
    var diary = Diary { crew: scenes.equipped_crew() }
    for step in two_held_drums + variation + [erasure] { diary.record(step) }
    for drum in 1..=2 {
      // No box has met syrup by the 2nd.
      if not diary.has_drum(drum) {
        diary.record(:extract(Extracted { day: 2, box: drum, has_both_boxes: false, drum }))
      }

      expect status("D{drum}") == diary.status(drum)
    }
  })
}
