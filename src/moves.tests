import keys
import tasks
import server/scenarios
import ./scenes { bad_field, created, equipped_crew, owner, post_move, server_keys, with_server }

with scenarios
with Keys, keys.KeyChecks = server_keys()

test "a move is listed until the owner erases it" {
  with_server(() => {
    crew = equipped_crew()
    id = created(post_move(crew, 1, ["H2", "H1"], site_id: 1))
    _ = created(post_move(crew, 9, ["H1"], site_id: 2))
    expect crew.get("/moves?hive=H2").json_at("items")
      == `[{"id":1,"at":"2026-05-01T00:00:00.000Z","site_id":1,"hives":["H1","H2"],"recorded_by":2}]`

    expect owner().delete("/moves/{id}").status() == 204
    expect crew.get("/moves").int_at("items.size") == 1
  })
}

test "a move needs a known site, known hives and a time that has passed" {
  with_server(() => {
    crew = equipped_crew()
    expect bad_field(post_move(crew, 1, ["H1"], site_id: 9)) == "site_id"
    expect bad_field(post_move(crew, 1, ["H1", "h2"], site_id: 1)) == "hives[1]"
    expect bad_field(
      crew.post("/moves", `{"at":"2027-03-02T00:00:00Z","site_id":1,"hives":["H1"]}`)
    ) == "at"
  })
}

test "two crews can't put a hive in two places at once" {
  with_server(() => {
    crews = [equipped_crew(), scenes.add_crew("bo")]
    statuses = tasks.map_index(2, i => post_move(crews[i], 1, ["H1"], site_id: i + 1).status())
    expect statuses.sorted() == [201, 409]
    expect owner().get("/moves").int_at("items.size") == 1
  })
}
