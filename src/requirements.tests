import json
import keys
import server/scenarios
import ./database
import ./scenes {
  bad_field, created, into, owner, post_extraction, post_feeding, server_keys, with_server,
  with_upgrade,
}
import ./seasons { fill_clover_drum, work_season }

with scenarios
with Keys, keys.KeyChecks = server_keys()

test "the owner sees which drums meet a buyer's requirement" {
  with_server(() => {
    crew = work_season()
    _ = created(post_extraction(crew, 21, ["B1"], [into("D1", 10_000)]))
    _ = created(post_extraction(crew, 21, ["B2"], [into("D2", 11_000)]))
    expect bad_field(
      owner().post("/requirements", `{"buyer":"Acme","flower":"clover","min_percent":101}`)
    ) == "min_percent"
    id = created(
      owner().post("/requirements", `{"buyer":"Acme","flower":"Clover","min_percent":70}`)
    )
    expect owner().get("/requirements").text_at("items.0.buyer") == "Acme"

    assessed = owner().get("/requirements/{id}/drums")
    expect assessed.json_at("items.0")
      == `{"drum":"D1","verdict":"short","grams":10000,"flower_grams":6000}`
    expect assessed.json_at("items.1")
      == `{"drum":"D2","verdict":"meets","grams":11000,"flower_grams":10000}`

    _ = created(post_feeding(crew, "H2", 8, 9))
    expect owner().get("/requirements/{id}/drums").text_at("items.1.verdict") == "held"

    expect owner().delete("/requirements/{id}").status() == 204
    expect owner().get("/requirements/{id}/drums").status() == 404
  })
}

test "any kind of space in a flower's name matches any other" {
  space = each("\t ", "\u{a0}", " \u{202f}", "\u{3000}")
  with_server(() => {
    crew = work_season()
    expect owner().delete("/blooms/2").status() == 204
    _ = created(scenes.post_bloom(crew, 2, "white clover", 1, 31))
    _ = created(post_extraction(crew, 21, ["B2"], [into("D1", 10_000)]))

    wanted = json.object().put("buyer", "Acme").put("flower", "White{space}Clover")
    id = created(owner().post("/requirements", wanted.put("min_percent", 70).finish()))
    expect owner().get("/requirements/{id}/drums").text_at("items.0.verdict") == "meets"
  })
}

test "case matters in tags and sites' names, and an invisible character in a flower's" {
  with_server(() => {
    north = fill_clover_drum()
    _ = created(post_extraction(north, 22, ["C"], [into("d1", 9_000)]))
    expect scenes.measured("d1") == "unknown 9000"
    _ = created(scenes.post_site(north, "meadow"))

    for (flower, verdict, grams) in [(" CLOVER ", "meets", 7_000), ("clover\u{200b}", "short", 0)] {
      wanted = json.object().put("buyer", "Acme").put("flower", flower).put("min_percent", 70)
      id = created(owner().post("/requirements", wanted.finish()))
      assessed = owner().get("/requirements/{id}/drums")
      expect assessed.text_at("items.0.drum") == "D1"
      expect assessed.text_at("items.0.verdict") == verdict
      expect assessed.int_at("items.0.flower_grams") == grams
    }
  })
}

const old_flowers: Sql = """
  insert into site (name) values ('Meadow');
  insert into bloom (site_id, flower, starts_at, ends_at)
    values (1, 'red\u{a0}clover', '2026-05-01Z', '2026-05-31Z');
  insert into requirement (buyer, flower, min_percent) values ('Acme', 'red \u{2009}clover', 70);
  insert into price values ('red\u{a0}clover', 1), ('sour wood', 2), ('sour\u{a0}wood', 3)
  """

test "flowers that were stored with other spaces are renamed, and no price is lost" {
  with_upgrade(database.plain_spaces_in_flowers, [old_flowers], () => {
    for path in ["/blooms", "/requirements", "/prices"] {
      expect owner().get(path).text_at("items.0.flower") == "red clover"
    }

    prices = owner().get("/prices")
    expect prices.json_at("items.1") == `{"flower":"sour wood","cents_per_kg":2}`
    expect prices.int_at("items.size") == 3
  })
}
