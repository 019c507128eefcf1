// A box's syrup carries from each of its extractions to the next, until it goes back on a hive.
import keys
import server/scenarios { TestClient }
import ./scenes {
  created, holds_on, into, may, owner, post_extraction, post_feeding, post_review, post_swap,
  shares_at, server_keys, with_server,
}

with scenarios
with Keys, keys.KeyChecks = server_keys()

// B1 gains 20 kg of clover on H1, and 12 kg of that goes into D1 on the 21st at 09:00.
fn fill_first_drum(feed: Str? = "syrup", is_taken_off: Bool = true) -> TestClient {
  crew = scenes.equipped_crew()
  _ = created(scenes.post_bloom(crew, 2, "clover", 1, 31))
  _ = created(scenes.post_move(crew, 1, ["H1"], site_id: 2))
  _ = created(post_swap(crew, 1, "B1", "H1"))
  _ = created(scenes.post_weighing(crew, 1, "B1", 5_000))
  if feed is some(kind) { _ = created(post_feeding(crew, "H1", 3, 5, kind)) }
  _ = created(scenes.post_weighing(crew, 20, "B1", 25_000))
  if is_taken_off { _ = created(post_swap(crew, 20, "B1", none)) }
  _ = extract(crew, into("D1", 12_000), day: 21, hour: 9)
  crew
}

fn extract(crew: TestClient, poured: scenes.Poured, day: Int, hour: Int = 0) -> Int {
  created(post_extraction(crew, day, ["B1"], [poured], hour))
}

fn status(drum: Str) -> Text { owner().get("/drums/{drum}").text_at("status") }

test "both records of a fed box's extraction are held, and their shares don't change" {
  is_taken_off = each(true, false)
  with_server(() => {
    crew = fill_first_drum("syrup", is_taken_off)
    second = extract(crew, into("D2", 8_000), day: 21, hour: 10)

    expect status("D1") == "held" and status("D2") == "held"
    boxes = crew.get("/extractions/{second}/boxes")
    expect boxes.int_at("items.0.syrup.size") == 1
    expect boxes.text_at("items.0.syrup.0.hive") == "H1"
    expect boxes.text_at("items.0.syrup.0.from") == may(3)
    expect boxes.text_at("items.0.syrup.0.until") == may(5)
    expect shares_at(crew.get("/drums/D1"), "sources") == "Meadow clover 12000"
    expect shares_at(crew.get("/drums/D2"), "sources") == "unknown 8000"
  })
}

test "a record that's dated earlier doesn't lift a hold" {
  with_server(() => {
    _ = extract(fill_first_drum(), into("D2", 1), day: 21, hour: 8)
    expect status("D1") == "held" and status("D2") == "held"
  })
}

test "a feeding that's recorded late holds the drums of every record" {
  with_server(() => {
    crew = fill_first_drum(feed: none)
    _ = extract(crew, into("D2", 8_000), day: 21, hour: 10)
    _ = extract(crew, into("D3", 500), day: 23)
    for drum in ["D1", "D2", "D3"] { expect status(drum) == "clear" }

    _ = created(post_feeding(crew, "H1", 3, 5))
    for drum in ["D1", "D2", "D3"] { expect status(drum) == "held" }
  })
}

test "each drum needs its own review, whichever record is dated first" {
  // The earlier record gets the weighed honey, so D1 has no clover if it's the later one.
  (hour, verdict) = each((10, "meets"), (8, "short"))
  with_server(() => {
    crew = fill_first_drum()
    _ = created(post_review("D1", "release", holds_on("D1")))
    _ = extract(crew, into("D2", 8_000), 21, hour)
    expect status("D1") == "released" and status("D2") == "held"

    id = created(
      owner().post("/requirements", `{"buyer":"Acme","flower":"clover","min_percent":70}`)
    )
    assessed = owner().get("/requirements/{id}/drums")
    expect assessed.text_at("items.0.verdict") == verdict
    expect assessed.text_at("items.1.verdict") == "held"

    _ = created(post_review("D2", "release", holds_on("D2")))
    expect status("D2") == "released"
    _ = created(post_feeding(crew, "H1", 7, 8))
    expect status("D2") == "held"
  })
}

test "a released drum is held again when it's topped up with carried syrup" {
  with_server(() => {
    crew = fill_first_drum()
    for hour in [10, 8] {
      seen = holds_on("D1")
      _ = created(post_review("D1", "release", seen))
      expect status("D1") == "released"

      _ = extract(crew, into("D1", 4_000, top_up: true), 21, hour)
      expect status("D1") == "held"
      expect post_review("D1", "release", seen).text_at("code") == "holds_changed"
    }
  })
}

test "a release doesn't pass to a top-up when the first pour is erased or cleared" {
  is_erased = each(true, false)
  with_server(() => {
    crew = fill_first_drum()
    first = extract(crew, into("D2", 100), day: 30)
    _ = created(post_review("D2", "release", holds_on("D2")))
    _ = extract(crew, into("D2", 8_000, top_up: true), day: 22)

    if is_erased {
      expect owner().delete("/extractions/{first}").status() == 204
    } else {
      _ = created(post_swap(crew, 23, "B1", "H2"))
    }

    expect status("D2") == "held"
    _ = created(post_review("D2", "release", holds_on("D2")))
    expect status("D2") == "released"
  })
}

test "a box that goes back on a hive is judged afresh, until that swap is erased" {
  with_server(() => {
    crew = fill_first_drum()
    swap_id = created(post_swap(crew, 22, "B1", "H1"))
    _ = extract(crew, into("D2", 8_000), day: 30)
    expect status("D1") == "held" and status("D2") == "clear"

    expect owner().delete("/swaps/{swap_id}").status() == 204
    expect status("D2") == "held"
  })
}

test "a swap at the instant of the earlier extraction is in between, and one at the later isn't" {
  (day, hour, expected) = each((21, 9, "clear"), (30, 6, "held"))
  with_server(() => {
    crew = fill_first_drum()
    _ = extract(crew, into("D2", 8_000), day: 30, hour: 6)
    _ = created(post_swap(crew, day, "B1", "H1", hour))
    expect status("D2") == expected
  })
}

test "a box that's extracted, put back and fed at one instant has syrup in its next fill" {
  with_server(() => {
    crew = fill_first_drum(feed: none)
    _ = extract(crew, into("D2", 1_000), day: 22)
    _ = created(post_swap(crew, 22, "B1", "H2"))
    _ = created(post_feeding(crew, "H2", 22, 22))
    _ = extract(crew, into("D3", 8_000), day: 30)
    expect status("D3") == "held"
  })
}

test "pollen holds neither record" {
  with_server(() => {
    _ = extract(fill_first_drum(feed: "pollen"), into("D2", 8_000), day: 21, hour: 10)
    expect status("D1") == "clear" and status("D2") == "clear"
  })
}

// ## Any records, in any order, against a diary of each box's days

// With so few days, records often fall at the same instant.
type Day = Int where 1 <= it <= 6
type Either = Int where 1 <= it <= 2
data Extracted { day: Day, box: Either, has_both_boxes: Bool, drum: Either }

type Step =
  | swap(day: Day, box: Either, hive: Either?)
  | feed(hive: Either, from: Day, until: Day?)
  | extract(Extracted)
  | release(Either)

fn Extracted.boxes(self) -> List<Int> {
  if @has_both_boxes { [1, 2] } else { [@box] }
}

data Diary {
  hive_by_day_and_box: Map<(Int, Int), Either?> = Map(),
  fed_days_and_hives: Set<(Int, Int)> = Set(),
  extractions: Map<Int, Extracted> = Map(),
}

fn Diary.has_syrup(self, box: Int, on_day: Int) -> Bool {
  var hive: Either? = none, has_old_syrup = false, has_new_syrup = false
  for today in 1..=on_day {
    swapped_to = @hive_by_day_and_box.get((today, box))
    if @is_fed(today, hive) { has_new_syrup = true }
    if swapped_to is some(next) { hive = next }
    if @is_fed(today, hive) { has_new_syrup = true }
    if today == on_day { break }

    if @extractions.any((_, record) => record.day == today and record.boxes().has(box)) {
      has_old_syrup = has_old_syrup or has_new_syrup
      has_new_syrup = false
    }

    if @is_put_on(today, box) {
      has_old_syrup = false
      if @is_fed(today, hive) { has_new_syrup = true }
    }
  }

  has_old_syrup or has_new_syrup
}

fn Diary.is_fed(self, day: Int, hive: Either?) -> Bool {
  hive is some(number) and @fed_days_and_hives.has((day, Int(number)))
}

fn Diary.is_put_on(self, day: Int, box: Int) -> Bool {
  @hive_by_day_and_box.get((day, box)) is some(some(_))
}

// The ids of the extractions that poured syrup honey into a drum.
fn Diary.fed_pours(self, drum: Int) -> List<Int> {
  @extractions.keys().filter(id => {
    record = @extractions[id]
    record.drum == drum and record.boxes().any(box => @has_syrup(box, record.day))
  })
}

// Whether one of the added record's boxes went on a hive between it and one of the drum's.
fn Diary.is_refilled_between(self, added: Extracted, drum: Int) -> Bool {
  for _, record in @extractions {
    if record.drum != drum { continue }
    for day in added.day..record.day {
      if added.boxes().any(box => record.boxes().has(box) and @is_put_on(day, box)) { return true }
    }
  }

  false
}

// Sends a step to the server, and writes it in the diary unless it has to be refused.
fn Diary.record(edit self, step: Step) {
  match step {
    :swap(day, box, hive) => {
      tag = hive.map(number => "H{number}")
      is_taken = @hive_by_day_and_box.has((day, box))
      expect post_swap(owner(), day, "B{box}", tag).status() == if is_taken { 409 } else { 201 }
      if not is_taken { @hive_by_day_and_box[(day, box)] = hive }
    }
    :feed(hive, from, until) => {
      end = until.map(day => Int(max(from, day)))
      _ = created(post_feeding(owner(), "H{hive}", from, end))
      for day in from..=(end else 6) { @fed_days_and_hives.add((day, hive)) }
    }
    :extract(added) => {
      is_taken = @extractions.any((_, other) => {
        other.day == added.day and other.boxes().any(box => added.boxes().has(box))
      })

      poured = into("D{added.drum}", 1_000, top_up: @has_drum(added.drum))
      reply = post_extraction(owner(), added.day, added.boxes().map(box => "B{box}"), [poured])
      if is_taken { expect reply.status() == 409 } else { @extractions[created(reply)] = added }
    }
    :release(drum) => if not @fed_pours(drum).is_empty() {
      _ = created(post_review("D{drum}", "release", holds_on("D{drum}")))
      expect status("D{drum}") == "released"
    }
  }
}

fn Diary.has_drum(self, drum: Int) -> Bool { @extractions.any((_, record) => record.drum == drum) }

test "syrup honey is held until it's reviewed, however it's recorded" (drawn: [Step; 14]) {
  set_time_limit(10m)
  opening: List<Step> = [:swap(1, 1, 1), :feed(1, 2, 2)]
  with_server(() => {
    _ = scenes.equipped_crew()
    var diary = Diary {}, statuses = Map<Int, Text>()
    for step in opening + copy drawn[..] {
      before = diary
      diary.record(step)
      for drum in 1..=2 {
        if not diary.has_drum(drum) { continue }
        shown = owner().get("/drums/D{drum}")
        now = shown.text_at("status")
        held_pours =
          List.filled_by(shown.int_at("holds.size"), at => shown.int_at("holds.{at}.extraction_id"))
        expect held_pours == diary.fed_pours(drum)
        expect (now == "clear") == held_pours.is_empty()

        // An extraction lifts no hold, and ends a release only by pouring in more syrup honey.
        if step is :extract(added) and not diary.is_refilled_between(added, drum) {
          has_more_syrup = held_pours != before.fed_pours(drum)
          expect now == if has_more_syrup { "held" } else { statuses.get(drum) else "clear" }
        }

        statuses[drum] = now
      }
    }
  })
}
