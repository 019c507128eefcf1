import json
import keys
import server/scenarios
import ./scenes {
  bad_field, created, into, owner, post_extraction, post_feeding, work_season, server_keys,
  with_server,
}

with scenarios
with Keys, keys.KeyChecks = server_keys()

test "the owner sees which drums meet a buyer's requirement" {
  with_server(() => {
    crew = work_season()
    _ = created(post_extraction(crew, 21, ["B1"], [into("D1", 10_000)]))
    _ = created(post_extraction(crew, 21, ["B2"], [into("D2", 11_000)]))
    expect bad_field(
      owner().post("/requirements", `{"buyer":"Acme","flower":"clover","min_percent":101}`)
    ) == "min_percent"
    id = created(
      owner().post("/requirements", `{"buyer":"Acme","flower":"Clover","min_percent":70}`)
    )
    expect owner().get("/requirements").text_at("items.0.buyer") == "Acme"

    assessed = owner().get("/requirements/{id}/drums")
    expect assessed.json_at("items.0")
      == `{"drum":"D1","verdict":"short","grams":10000,"flower_grams":6000}`
    expect assessed.json_at("items.1")
      == `{"drum":"D2","verdict":"meets","grams":11000,"flower_grams":10000}`

    _ = created(post_feeding(crew, "H2", 8, 9))
    expect owner().get("/requirements/{id}/drums").text_at("items.1.verdict") == "held"

    expect owner().delete("/requirements/{id}").status() == 204
    expect owner().get("/requirements/{id}/drums").status() == 404
  })
}

test "any kind of space in a flower's name matches any other" {
  space = each("\t ", "\u{a0}", " \u{202f}", "\u{3000}")
  with_server(() => {
    crew = work_season()
    expect owner().delete("/blooms/2").status() == 204
    _ = created(scenes.post_bloom(crew, 2, "white clover", 1, 31))
    _ = created(post_extraction(crew, 21, ["B2"], [into("D1", 10_000)]))

    wanted = json.object().put("buyer", "Acme").put("flower", "White{space}Clover")
    id = created(owner().post("/requirements", wanted.put("min_percent", 70).finish()))
    expect owner().get("/requirements/{id}/drums").text_at("items.0.verdict") == "meets"
  })
}
