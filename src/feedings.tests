import keys
import sql
import server/scenarios
import ./database
import ./scenes {
  bad_field, created, equipped_crew, owner, post_feeding, post_feeding_end, server_keys,
  with_server, with_upgrade,
}
import ./seasons { two_crews }

with scenarios
with Keys, keys.KeyChecks = server_keys()

test "a crew ends a feeding once, and not before it starts" {
  with_server(() => {
    crew = equipped_crew()
    expect bad_field(post_feeding(crew, "H1", 5, 4)) == "ends_at"
    expect bad_field(post_feeding(crew, "H9", 5, 6)) == "hives[0]"

    id = created(post_feeding(crew, "H1", 5, none))
    expect bad_field(post_feeding_end(crew, id, 4)) == "ends_at"
    expect post_feeding_end(crew, id, 9).status() == 204
    expect post_feeding_end(crew, id, 6).text_at("code") == "already_ended"
    expect crew.get("/feedings?hive=H1").text_at("items.0.ends_at") == scenes.may(9)
    expect crew.get("/feedings?hive=H2").int_at("items.size") == 0

    expect owner().delete("/feedings/{id}").status() == 204
    expect post_feeding_end(crew, id, 9).status() == 404
  })
}

test "a retry doesn't record a feeding twice, even if a reply is lost" {
  with_server(() => {
    crew = equipped_crew().with_header("idempotency-key", "k")
    _ = simulate(only: [:lost_reply], () => post_feeding(crew, "H1", 5, 6))
    expect post_feeding(crew, "H1", 5, 6).status() == 201
    expect crew.get("/feedings").int_at("items.size") == 1
  })
}

test "a feeding shows who ended it, and an owner may end it again" {
  with_server(() => {
    (north, south) = two_crews()
    april_25 = -5
    id = created(post_feeding(owner(), "H1", april_25, none))
    expect not north.get("/feedings").contains("ended_by")

    expect post_feeding_end(north, id, april_25 + 1).status() == 204
    expect north.get("/feedings").int_at("items.0.recorded_by") == 1
    expect north.get("/feedings").int_at("items.0.ended_by") == 2
    for crew in [north, south] { expect post_feeding_end(crew, id, 5).status() == 409 }
    _ = created(scenes.post_extraction(north, 22, ["B"], [scenes.into("D1", 10_000)]))
    expect north.get("/drums/D1").text_at("status") == "clear"

    expect post_feeding_end(owner(), id, 5).status() == 204
    expect north.get("/feedings").int_at("items.0.ended_by") == 1
    expect north.get("/drums/D1").text_at("status") == "held"

    _ = created(post_feeding(south, "H1", 3, 5, "pollen"))
    expect north.get("/feedings").int_at("items.1.ended_by") == 3
  })
}

const old_feeding: Sql = """
  insert into feeding (feed, starts_at, ends_at, recorded_by)
  values ('syrup', '2026-05-03Z', '2026-05-05Z', 1)
  """

test "a feeding that was ended before the upgrade names nobody, until it's ended again" {
  with_upgrade(database.add_feeding_ended_by, [old_feeding], () => {
    expect not owner().get("/feedings").contains("ended_by")
    expect post_feeding_end(scenes.add_crew("ann"), 1, 4).text_at("code") == "already_ended"
    expect post_feeding_end(scenes.add_account("cy", "owner"), 1, 5).status() == 204
    expect owner().get("/feedings").int_at("items.0.ended_by") == 3
  })
}
