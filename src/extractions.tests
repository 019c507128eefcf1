import keys
import tasks
import server/scenarios
import ./scenes {
  bad_field, created, equipped_crew, into, owner, post_extraction, server_keys, with_server,
}
import ./seasons { two_crews }

with scenarios
with Keys, keys.KeyChecks = server_keys()

test "a drum's tag is only used again to top it up" {
  with_server(() => {
    crew = equipped_crew()
    _ = created(post_extraction(crew, 10, ["B2", "B1"], [into("D1", 900), into("D2", 100)]))
    expect post_extraction(crew, 11, ["B3"], [into("D2", 50)]).text_at("code") == "tag_taken"
    expect bad_field(post_extraction(crew, 11, ["B3"], [into("D3", 50, top_up: true)]))
      == "drums[0]"
    expect bad_field(post_extraction(crew, 11, ["B3"], [into("D3", 50), into("D3", 50)]))
      == "drums[1]"
    _ = created(post_extraction(crew, 11, ["B3"], [into("D2", 50, top_up: true)]))

    listed = crew.get("/extractions")
    expect listed.int_at("items.size") == 2
    expect listed.json_at("items.0.boxes") == `["B1","B2"]`
    expect listed.json_at("items.0.drums")
      == `[{"drum":"D1","grams":900},{"drum":"D2","grams":100}]`
  })
}

test "erasing an extraction frees the drums that it alone filled" {
  with_server(() => {
    crew = equipped_crew()
    id = created(post_extraction(crew, 10, ["B1"], [into("D1", 900), into("D2", 100)]))
    _ = created(post_extraction(crew, 11, ["B2"], [into("D2", 50, top_up: true)]))
    expect owner().delete("/extractions/{id}").status() == 204
    expect post_extraction(crew, 10, ["B1"], [into("D2", 100)]).status() == 409
    expect post_extraction(crew, 10, ["B1"], [into("D1", 900)]).status() == 201
  })
}

test "an extraction that's dated a year early is accepted, and misses its box's later syrup" {
  with_server(() => {
    (north, _) = two_crews()
    _ = created(scenes.post_feeding(north, "H1", 3, 5))
    _ = created(scenes.post_weighing(north, 21, "B", 15_000))
    _ = created(post_extraction(north, 22 - 365, ["B"], [into("D1", 10_000)]))
    expect scenes.status("D1") == "clear"
    expect scenes.measured("D1") == "unknown 10000"

    _ = created(post_extraction(north, 22, ["B"], [into("D2", 10_000)]))
    expect scenes.status("D2") == "held"
    expect scenes.measured("D2") == "Orchard apple 5000, Meadow clover 5000"
  })
}

test "when two crews record the same extraction at once, its honey is counted once" {
  with_server(() => {
    crews = [equipped_crew(), scenes.add_crew("bo")]
    statuses =
      tasks.map_index(2, i => post_extraction(crews[i], 10, ["B1"], [into("D{i}", 900)]).status())
    expect statuses.sorted() == [201, 409]
    expect owner().get("/extractions").int_at("items.size") == 1
  })
}

test "whatever fails, an extraction is saved with all its boxes and drums or not at all" {
  set_time_limit(5m)
  with_server(() => {
    crew = equipped_crew()
    drums: List<scenes.NewPour> = [into("D1", 900), into("D2", 100)]
    reply = simulate(() => post_extraction(crew, 10, ["B1", "B2"], drums))

    saved = crew.get("/extractions")
    if reply.end is :status(201) or saved.int_at("items.size") > 0 {
      expect saved.int_at("items.size") == 1
      expect saved.json_at("items.0.boxes") == `["B1","B2"]`
      expect saved.json_at("items.0.drums")
        == `[{"drum":"D1","grams":900},{"drum":"D2","grams":100}]`
    } else {
      expect crew.get("/drums").int_at("items.size") == 0
    }
  })
}

test "a top-up that races the erasing of its drum is either kept or refused" {
  set_time_limit(5m)
  with_server(() => {
    crew = equipped_crew()
    first = created(post_extraction(crew, 10, ["B1"], [into("D1", 900)]))
    statuses = simulate(only: [], () => tasks.map_index(2, i => {
      if i == 0 {
        owner().delete("/extractions/{first}").status()
      } else {
        post_extraction(crew, 11, ["B2"], [into("D1", 50, top_up: true)]).status()
      }
    }))

    drums = crew.get("/drums")
    weights = List.filled_by(drums.int_at("items.size"), at => drums.int_at("items.{at}.grams"))
    expect statuses[0] == 204 and statuses[1] is 201 | 400
    expect weights == if statuses[1] == 201 { [50] } else { [] }
  })
}
