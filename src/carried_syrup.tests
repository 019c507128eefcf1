// A box's syrup carries from each of its extractions to the next, until it goes back on a hive.
import keys
import server/scenarios { TestClient }
import ./scenes {
  created, holds_on, into, may, owner, post_extraction, post_feeding, post_review, post_swap,
  shares_at, server_keys, with_server,
}

with scenarios
with Keys, keys.KeyChecks = server_keys()

// B1 gains 20 kg of clover on H1, and 12 kg of that goes into D1 on the 21st at 09:00.
fn fill_first_drum(feed: Str? = "syrup", is_taken_off: Bool = true) -> TestClient {
  crew = scenes.equipped_crew()
  _ = created(scenes.post_bloom(crew, 2, "clover", 1, 31))
  _ = created(scenes.post_move(crew, 1, ["H1"], site_id: 2))
  _ = created(post_swap(crew, 1, "B1", "H1"))
  _ = created(scenes.post_weighing(crew, 1, "B1", 5_000))
  if feed is some(kind) { _ = created(post_feeding(crew, "H1", 3, 5, kind)) }
  _ = created(scenes.post_weighing(crew, 20, "B1", 25_000))
  if is_taken_off { _ = created(post_swap(crew, 20, "B1", none)) }
  _ = extract(crew, into("D1", 12_000), day: 21, hour: 9)
  crew
}

fn extract(crew: TestClient, poured: scenes.Poured, day: Int, hour: Int = 0) -> Int {
  created(post_extraction(crew, day, ["B1"], [poured], hour))
}

fn status(drum: Str) -> Text { owner().get("/drums/{drum}").text_at("status") }

test "both records of a fed box's extraction are held, and their shares don't change" {
  is_taken_off = each(true, false)
  with_server(() => {
    crew = fill_first_drum("syrup", is_taken_off)
    second = extract(crew, into("D2", 8_000), day: 21, hour: 10)

    expect status("D1") == "held" and status("D2") == "held"
    boxes = crew.get("/extractions/{second}/boxes")
    expect boxes.int_at("items.0.syrup.size") == 1
    expect boxes.text_at("items.0.syrup.0.hive") == "H1"
    expect boxes.text_at("items.0.syrup.0.from") == may(3)
    expect boxes.text_at("items.0.syrup.0.until") == may(5)
    expect shares_at(crew.get("/drums/D1"), "sources") == "Meadow clover 12000"
    expect shares_at(crew.get("/drums/D2"), "sources") == "unknown 8000"
  })
}

test "a record that's dated earlier doesn't lift a hold" {
  with_server(() => {
    _ = extract(fill_first_drum(), into("D2", 1), day: 21, hour: 8)
    expect status("D1") == "held" and status("D2") == "held"
  })
}

test "a feeding that's recorded late holds the drums of every record" {
  with_server(() => {
    crew = fill_first_drum(feed: none)
    _ = extract(crew, into("D2", 8_000), day: 21, hour: 10)
    _ = extract(crew, into("D3", 500), day: 23)
    for drum in ["D1", "D2", "D3"] { expect status(drum) == "clear" }

    _ = created(post_feeding(crew, "H1", 3, 5))
    for drum in ["D1", "D2", "D3"] { expect status(drum) == "held" }
  })
}

test "each drum needs its own review, whichever record is dated first" {
  hour = each(10, 8)
  with_server(() => {
    crew = fill_first_drum()
    _ = created(post_review("D1", "release", holds_on("D1")))
    _ = extract(crew, into("D2", 8_000), 21, hour)
    expect status("D1") == "released" and status("D2") == "held"

    id = created(
      owner().post("/requirements", `{"buyer":"Acme","flower":"clover","min_percent":70}`)
    )
    assessed = owner().get("/requirements/{id}/drums")
    expect assessed.text_at("items.0.verdict") == "meets"
    expect assessed.text_at("items.1.verdict") == "held"

    _ = created(post_review("D2", "release", holds_on("D2")))
    expect status("D2") == "released"
    _ = created(post_feeding(crew, "H1", 7, 8))
    expect status("D2") == "held"
  })
}

test "a released drum is held again when it's topped up with carried syrup" {
  with_server(() => {
    crew = fill_first_drum()
    for hour in [10, 8] {
      seen = holds_on("D1")
      _ = created(post_review("D1", "release", seen))
      expect status("D1") == "released"

      _ = extract(crew, into("D1", 4_000, top_up: true), 21, hour)
      expect status("D1") == "held"
      expect post_review("D1", "release", seen).text_at("code") == "holds_changed"
    }
  })
}

test "a box that goes back on a hive is judged afresh, until that swap is erased" {
  with_server(() => {
    crew = fill_first_drum()
    swap_id = created(post_swap(crew, 22, "B1", "H1"))
    _ = extract(crew, into("D2", 8_000), day: 30)
    expect status("D1") == "held" and status("D2") == "clear"

    expect owner().delete("/swaps/{swap_id}").status() == 204
    expect status("D2") == "held"
  })
}

test "a swap at the instant of the earlier extraction is in between, and one at the later isn't" {
  (day, hour, expected) = each((21, 9, "clear"), (30, 6, "held"))
  with_server(() => {
    crew = fill_first_drum()
    _ = extract(crew, into("D2", 8_000), day: 30, hour: 6)
    _ = created(post_swap(crew, day, "B1", "H1", hour))
    expect status("D2") == expected
  })
}

test "pollen holds neither record" {
  with_server(() => {
    _ = extract(fill_first_drum(feed: "pollen"), into("D2", 8_000), day: 21, hour: 10)
    expect status("D1") == "clear" and status("D2") == "clear"
  })
}
