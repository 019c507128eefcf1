import keys
import server/scenarios
import ./scenes {
  bad_field, created, equipped_crew, owner, post_feeding, post_feeding_end, server_keys,
  with_server,
}

with scenarios
with Keys, keys.KeyChecks = server_keys()

test "a feeding is ended once, and not before it starts" {
  with_server(() => {
    crew = equipped_crew()
    expect bad_field(post_feeding(crew, "H1", 5, 4)) == "ends_at"
    expect bad_field(post_feeding(crew, "H9", 5, 6)) == "hives[0]"

    id = created(post_feeding(crew, "H1", 5, none))
    expect bad_field(post_feeding_end(crew, id, 4)) == "ends_at"
    expect post_feeding_end(crew, id, 9).status() == 204
    expect post_feeding_end(crew, id, 6).text_at("code") == "already_ended"
    expect crew.get("/feedings?hive=H1").text_at("items.0.ends_at") == scenes.may(9)
    expect crew.get("/feedings?hive=H2").int_at("items.size") == 0

    expect owner().delete("/feedings/{id}").status() == 204
    expect post_feeding_end(crew, id, 9).status() == 404
  })
}

test "a retry doesn't record a feeding twice, even if a reply is lost" {
  with_server(() => {
    crew = equipped_crew().with_header("idempotency-key", "k")
    _ = simulate(only: [:lost_reply], () => post_feeding(crew, "H1", 5, 6))
    expect post_feeding(crew, "H1", 5, 6).status() == 201
    expect crew.get("/feedings").int_at("items.size") == 1
  })
}
