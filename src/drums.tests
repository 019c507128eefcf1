import keys
import server/scenarios { kill, start }
import ./scenes {
  created, into, owner, post_extraction, post_feeding, server_keys, shares_at, with_server,
}
import ./seasons { work_season }

with scenarios
with Keys, keys.KeyChecks = server_keys()

test "drums show each site and bloom, with the rest unknown, and outlast a restart" {
  with_server(() => {
    crew = work_season()
    _ = created(
      post_extraction(crew, 21, ["B1", "B2", "B3"], [into("D1", 20_000), into("D2", 5_000)])
    )
    kill()
    start([])

    first = crew.get("/drums/D1")
    expect first.int_at("grams") == 20_000 and first.text_at("status") == "clear"
    expect shares_at(first, "sources") == "Meadow clover 12800, unknown 4000, Orchard apple 3200"

    next = crew.get("/drums?limit=1").text_at("next")
    expect shares_at(crew.get("/drums?after={next}"), "items.0.sources")
      == "Meadow clover 3200, unknown 1000, Orchard apple 800"
    expect crew.get("/drums/D3").status() == 404
  })
}

test "a drum that's topped up has the shares and the holds of both extractions" {
  with_server(() => {
    crew = work_season()
    _ = created(post_feeding(crew, "H1", 8, 9))
    _ = created(post_extraction(crew, 21, ["B2"], [into("D1", 9_000), into("D2", 1_000)]))
    _ = created(post_extraction(crew, 22, ["B1"], [into("D2", 9_001, top_up: true)]))

    expect shares_at(crew.get("/drums/D2"), "sources") == "Meadow clover 6401, Orchard apple 3600"
    expect crew.get("/drums/D2").text_at("status") == "held"
    expect crew.get("/drums/D1").text_at("status") == "clear"
  })
}

test "a feeding that's recorded after the extraction holds all its drums, until it's erased" {
  with_server(() => {
    crew = work_season()
    _ = created(post_extraction(crew, 21, ["B1", "B3"], [into("D1", 9_000), into("D2", 9_000)]))
    feeding = created(post_feeding(crew, "H2", 8, 9))
    for tag in ["D1", "D2"] { expect crew.get("/drums/{tag}").text_at("status") == "held" }

    expect owner().delete("/feedings/{feeding}").status() == 204
    expect crew.get("/drums/D1").text_at("status") == "clear"
  })
}
