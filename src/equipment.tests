import keys
import server/scenarios
import ./scenes { bad_field, equipped_crew, owner, server_keys, with_server }
import ./seasons { fill_clover_drum }

with scenarios
with Keys, keys.KeyChecks = server_keys()

test "a batch with a bad, repeated or used tag registers nothing" {
  with_server(() => {
    crew = equipped_crew()
    expect bad_field(crew.post("/hives", `{"tags":["H3","H 4"]}`)) == "tags[1]"
    expect bad_field(crew.post("/hives", `{"tags":["H3","H3"]}`)) == "tags[1]"
    expect bad_field(crew.post("/hives", `{"tags":[]}`)) == "tags"
    expect crew.post("/hives", `{"tags":["H3","H1"]}`).text_at("code") == "tag_taken"
    expect crew.post("/boxes", `{"tags":["B1"],"empty_grams":1}`).text_at("code") == "tag_taken"
    expect crew.get("/hives").json_at("items") == `[{"tag":"H1"},{"tag":"H2"}]`
  })
}

test "the owner corrects a box's empty weight" {
  with_server(() => {
    crew = equipped_crew()
    expect owner().put("/boxes/B1", `{"empty_grams":4200}`).status() == 204
    expect owner().put("/boxes/B9", `{"empty_grams":4200}`).status() == 404
    expect crew.get("/boxes?limit=2").json_at("items")
      == `[{"tag":"B1","empty_grams":4200},{"tag":"B2","empty_grams":5000}]`
  })
}

test "a corrected empty weight changes an old drum, and no weighing" {
  with_server(() => {
    north = fill_clover_drum()
    expect scenes.measured("D1") == "Meadow clover 7000, Orchard apple 3000"

    expect owner().put("/boxes/B", `{"empty_grams":11000}`).status() == 204
    expect scenes.measured("D1") == "unknown 6000, Meadow clover 4000"
    listed = north.get("/weighings?box=B")
    expect List.filled_by(listed.int_at("items.size"), at => listed.int_at("items.{at}.grams"))
      == [5_000, 8_000, 15_000]
  })
}
