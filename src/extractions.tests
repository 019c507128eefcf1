import keys
import tasks
import server/scenarios
import ./scenes {
  bad_field, created, equipped_crew, into, owner, post_extraction, server_keys, with_server,
}

with scenarios
with Keys, keys.KeyChecks = server_keys()

test "a drum's tag is only used again to top it up" {
  with_server(() => {
    crew = equipped_crew()
    _ = created(post_extraction(crew, 10, ["B2", "B1"], [into("D1", 900), into("D2", 100)]))
    expect post_extraction(crew, 11, ["B3"], [into("D2", 50)]).text_at("code") == "tag_taken"
    expect bad_field(post_extraction(crew, 11, ["B3"], [into("D3", 50, top_up: true)]))
      == "drums[0]"
    expect bad_field(post_extraction(crew, 11, ["B3"], [into("D3", 50), into("D3", 50)]))
      == "drums[1]"
    _ = created(post_extraction(crew, 11, ["B3"], [into("D2", 50, top_up: true)]))

    listed = crew.get("/extractions")
    expect listed.int_at("items.size") == 2
    expect listed.json_at("items.0.boxes") == `["B1","B2"]`
    expect listed.json_at("items.0.drums")
      == `[{"drum":"D1","grams":900},{"drum":"D2","grams":100}]`
  })
}

test "erasing an extraction frees the drums that it alone filled" {
  with_server(() => {
    crew = equipped_crew()
    id = created(post_extraction(crew, 10, ["B1"], [into("D1", 900), into("D2", 100)]))
    _ = created(post_extraction(crew, 11, ["B2"], [into("D2", 50, top_up: true)]))
    expect owner().delete("/extractions/{id}").status() == 204
    expect post_extraction(crew, 10, ["B1"], [into("D2", 100)]).status() == 409
    expect post_extraction(crew, 10, ["B1"], [into("D1", 900)]).status() == 201
  })
}

test "when two crews record the same extraction at once, its honey is counted once" {
  with_server(() => {
    crews = [equipped_crew(), scenes.add_crew("bo")]
    statuses =
      tasks.map_index(2, i => post_extraction(crews[i], 10, ["B1"], [into("D{i}", 900)]).status())
    expect statuses.sorted() == [201, 409]
    expect owner().get("/extractions").int_at("items.size") == 1
  })
}
