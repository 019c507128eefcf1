// A box's syrup carries from each of its extractions to the next, until it goes back on a hive.
import keys
import server/scenarios { TestClient }
import ./scenes {
  created, extract, holds_on, into, may, owner, post_extraction, post_feeding, post_review,
  post_swap, refused, review, server_keys, shares_at, status, with_server,
}

with scenarios
with Keys, keys.KeyChecks = server_keys()

// B1 gains 20 kg of clover on H1, and 12 kg of that goes into D1 on the 21st at 09:00.
fn fill_first_drum(feed: Str? = "syrup", is_taken_off: Bool = true) -> TestClient {
  crew = scenes.equipped_crew()
  _ = created(scenes.post_bloom(crew, 2, "clover", 1, 31))
  _ = created(scenes.post_move(crew, 1, ["H1"], site_id: 2))
  _ = created(post_swap(crew, 1, "B1", "H1"))
  _ = created(scenes.post_weighing(crew, 1, "B1", 5_000))
  if feed is some(kind) { _ = created(post_feeding(crew, "H1", 3, 5, kind)) }
  _ = created(scenes.post_weighing(crew, 20, "B1", 25_000))
  if is_taken_off { _ = created(post_swap(crew, 20, "B1", none)) }
  _ = extract(crew, 21, ["B1"], into("D1", 12_000), hour: 9)
  crew
}

test "both records of a fed box's extraction are held, and their shares don't change" {
  is_taken_off = each(true, false)
  with_server(() => {
    crew = fill_first_drum("syrup", is_taken_off)
    second = extract(crew, 21, ["B1"], into("D2", 8_000), hour: 10)

    expect status("D1") == "held" and status("D2") == "held"
    boxes = crew.get("/extractions/{second}/boxes")
    expect boxes.int_at("items.0.syrup.size") == 1
    expect boxes.text_at("items.0.syrup.0.hive") == "H1"
    expect boxes.text_at("items.0.syrup.0.from") == may(3)
    expect boxes.text_at("items.0.syrup.0.until") == may(5)
    expect shares_at(crew.get("/drums/D1"), "sources") == "Meadow clover 12000"
    expect shares_at(crew.get("/drums/D2"), "sources") == "unknown 8000"
  })
}

test "a record that's dated earlier doesn't lift a hold" {
  with_server(() => {
    _ = extract(fill_first_drum(), 21, ["B1"], into("D2", 1), hour: 8)
    expect status("D1") == "held" and status("D2") == "held"
  })
}

test "a feeding that's recorded late holds the drums of every record" {
  with_server(() => {
    crew = fill_first_drum(feed: none)
    _ = extract(crew, 21, ["B1"], into("D2", 8_000), hour: 10)
    _ = extract(crew, 23, ["B1"], into("D3", 500))
    for drum in ["D1", "D2", "D3"] { expect status(drum) == "clear" }

    _ = created(post_feeding(crew, "H1", 3, 5))
    for drum in ["D1", "D2", "D3"] { expect status(drum) == "held" }
  })
}

test "each drum needs its own review, whichever record is dated first" {
  // The earlier record gets the weighed honey, so D1 has no clover if it's the later one.
  (hour, verdict) = each((10, "meets"), (8, "short"))
  with_server(() => {
    crew = fill_first_drum()
    review("D1", "release")
    _ = extract(crew, 21, ["B1"], into("D2", 8_000), hour)
    expect status("D1") == "released" and status("D2") == "held"

    id = created(
      owner().post("/requirements", `{"buyer":"Acme","flower":"clover","min_percent":70}`)
    )
    assessed = owner().get("/requirements/{id}/drums")
    expect assessed.text_at("items.0.verdict") == verdict
    expect assessed.text_at("items.1.verdict") == "held"

    review("D2", "release")
    expect status("D2") == "released"
    _ = created(post_feeding(crew, "H1", 7, 8))
    expect status("D2") == "held"
  })
}

test "a released drum is held again when it's topped up with carried syrup" {
  with_server(() => {
    crew = fill_first_drum()
    for hour in [10, 8] {
      seen = holds_on("D1")
      _ = created(post_review("D1", "release", seen))
      expect status("D1") == "released"

      _ = extract(crew, 21, ["B1"], into("D1", 4_000, top_up: true), hour)
      expect status("D1") == "held"
      expect post_review("D1", "release", seen).text_at("code") == "holds_changed"
    }
  })
}

test "a release doesn't pass to a top-up when the first pour is erased or cleared" {
  is_erased = each(true, false)
  with_server(() => {
    crew = fill_first_drum()
    first = extract(crew, 30, ["B1"], into("D2", 100))
    review("D2", "release")
    _ = extract(crew, 22, ["B1"], into("D2", 8_000, top_up: true))

    if is_erased {
      expect owner().delete("/extractions/{first}").status() == 204
    } else {
      _ = created(post_swap(crew, 23, "B1", "H2"))
    }

    expect status("D2") == "held"
    review("D2", "release")
    expect status("D2") == "released"
  })
}

test "a release is refused if the pour that the owner looked at has been replaced" {
  is_erased = each(true, false)
  with_server(() => {
    crew = fill_first_drum()
    first = extract(crew, 30, ["B1"], into("D2", 100))
    seen = holds_on("D2")

    if is_erased {
      expect owner().delete("/extractions/{first}").status() == 204
    } else {
      _ = created(post_swap(owner(), 23, "B1", "H2"))
    }

    _ = extract(crew, 22, ["B1"], into("D2", 8_000, top_up: not is_erased))
    expect post_review("D2", "release", seen).status() == 409
    expect status("D2") == "held"
  })
}

test "a released pour is held again if it gains syrup that the owner saw in another" {
  with_server(() => {
    crew = fill_first_drum()
    _ = created(post_swap(crew, 1, "B2", "H1"))
    first = created(post_extraction(crew, 22, ["B1", "B2"], [into("D2", 100)]))
    _ = created(post_swap(crew, 23, "B2", "H2"))
    _ = created(post_extraction(crew, 30, ["B1", "B2"], [into("D2", 8_000, top_up: true)]))
    review("D2", "release")

    // B2's syrup was never taken out, then, so it's in the top-up.
    expect owner().delete("/extractions/{first}").status() == 204
    expect status("D2") == "held"
  })
}

test "a box that goes back on a hive is judged afresh, until that swap is erased" {
  with_server(() => {
    crew = fill_first_drum()
    swap_id = created(post_swap(crew, 22, "B1", "H1"))
    _ = extract(crew, 30, ["B1"], into("D2", 8_000))
    expect status("D1") == "held" and status("D2") == "clear"

    expect owner().delete("/swaps/{swap_id}").status() == 204
    expect status("D2") == "held"
  })
}

test "a swap at the instant of the earlier extraction is in between, and one at the later isn't" {
  (day, hour, expected) = each((21, 9, "clear"), (30, 6, "held"))
  with_server(() => {
    crew = fill_first_drum()
    _ = extract(crew, 30, ["B1"], into("D2", 8_000), hour: 6)
    _ = created(post_swap(owner(), day, "B1", "H1", hour))
    expect status("D2") == expected
  })
}

test "a box that's extracted, put back and fed at one instant has syrup in its next fill" {
  with_server(() => {
    crew = fill_first_drum(feed: none)
    _ = extract(crew, 22, ["B1"], into("D2", 1_000))
    _ = created(post_swap(crew, 22, "B1", "H2"))
    _ = created(post_feeding(crew, "H2", 22, 22))
    _ = extract(crew, 30, ["B1"], into("D3", 8_000))
    expect status("D3") == "held"
  })
}

test "pollen holds neither record" {
  with_server(() => {
    _ = extract(fill_first_drum(feed: "pollen"), 21, ["B1"], into("D2", 8_000), hour: 10)
    expect status("D1") == "clear" and status("D2") == "clear"
  })
}
