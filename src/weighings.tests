import keys
import server/scenarios
import ./scenes {
  bad_field, created, equipped_crew, owner, post_weighing, server_keys, with_server,
}

with scenarios
with Keys, keys.KeyChecks = server_keys()

test "a known box has one weight at a time" {
  with_server(() => {
    crew = equipped_crew()
    id = created(post_weighing(crew, 1, "B1", 5_000))
    _ = created(post_weighing(crew, 1, "B2", 7_000))
    expect post_weighing(crew, 1, "B1", 6_000).status() == 409
    expect bad_field(post_weighing(crew, 1, "B9", 5_000)) == "box"
    expect bad_field(post_weighing(crew, 2, "B1", 0)) == "grams"
    expect crew.get("/weighings?box=B2").int_at("items.0.grams") == 7_000

    expect owner().delete("/weighings/{id}").status() == 204
    expect crew.get("/weighings?box=B1").int_at("items.size") == 0
  })
}
