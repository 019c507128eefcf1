import keys
import server/scenarios
import ./scenes {
  created, into, post_extraction, post_feeding, post_move, post_swap, post_weighing, server_keys,
  shares_at, with_server,
}
import ./seasons { work_season }

with scenarios
with Keys, keys.KeyChecks = server_keys()

test "each box shows where it gained its honey, and when it could have had syrup" {
  with_server(() => {
    crew = work_season()
    _ = created(post_feeding(crew, "H1", 2, 8))
    _ = created(post_feeding(crew, "H2", 2, 8, feed: "pollen"))
    id = created(post_extraction(crew, 21, ["B1", "B2", "B3"], [into("D1", 25_000)]))

    boxes = crew.get("/extractions/{id}/boxes")
    expect shares_at(boxes, "items.0.sources") == "Meadow clover 6000, Orchard apple 4000"
    expect shares_at(boxes, "items.1.sources") == "Meadow clover 10000"
    expect boxes.int_at("items.2.weighed_grams") == 0
    expect boxes.text_at("items.0.syrup.0.from") == scenes.may(7)
    expect boxes.int_at("items.1.syrup.size") == 0
    expect crew.get("/extractions/9/boxes").status() == 404
  })
}

test "a box's second fill takes nothing from its first, and leaves it as it was" {
  with_server(() => {
    crew = work_season()
    _ = created(post_feeding(crew, "H1", 8, 9))
    first = created(post_extraction(crew, 17, ["B1"], [into("D1", 10_000)]))
    _ = created(post_swap(crew, 20, "B1", "H2"))
    _ = created(post_move(crew, 22, ["H2"], site_id: 1))
    _ = created(post_weighing(crew, 28, "B1", 9_000))
    second = created(post_extraction(crew, 28, ["B1"], [into("D2", 4_000)]))

    expect shares_at(crew.get("/extractions/{first}/boxes"), "items.0.sources")
      == "Meadow clover 6000, Orchard apple 4000"
    refilled = crew.get("/extractions/{second}/boxes")
    expect shares_at(refilled, "items.0.sources") == "Orchard 3000, Meadow clover 1000"
    expect refilled.int_at("items.0.syrup.size") == 0
  })
}

test "a box that nobody took off is still exposed after an extraction" {
  with_server(() => {
    crew = work_season()
    _ = created(post_extraction(crew, 17, ["B1"], [into("D1", 10_000)]))
    _ = created(post_feeding(crew, "H1", 2, none))
    id = created(post_extraction(crew, 28, ["B1"], [into("D2", 4_000)]))
    expect crew.get("/extractions/{id}/boxes").int_at("items.0.syrup.size") == 1
  })
}

test "what a refilled box already holds is unknown only if it's weighed as it goes back on" {
  (is_weighed, expected) =
    each((true, "unknown 3000, Meadow clover 1000"), (false, "Meadow clover 4000"))
  with_server(() => {
    crew = work_season()
    _ = created(post_extraction(crew, 17, ["B1"], [into("D1", 7_000)]))
    _ = created(post_swap(crew, 20, "B1", "H2"))
    if is_weighed { _ = created(post_weighing(crew, 20, "B1", 8_000)) }
    _ = created(post_weighing(crew, 28, "B1", 9_000))
    _ = created(post_extraction(crew, 28, ["B1"], [into("D2", 4_000)]))
    expect shares_at(crew.get("/drums/D2"), "sources") == expected
  })
}
