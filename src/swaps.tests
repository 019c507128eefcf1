import keys
import server/scenarios
import ./scenes { bad_field, created, equipped_crew, owner, post_swap, server_keys, with_server }

with scenarios
with Keys, keys.KeyChecks = server_keys()

test "a box goes on a hive and comes off, and is in one place at a time" {
  with_server(() => {
    crew = equipped_crew()
    id = created(post_swap(crew, 1, "B1", "H1"))
    _ = created(post_swap(crew, 1, "B2", "H1"))
    _ = created(post_swap(crew, 9, "B1", none))
    expect post_swap(crew, 1, "B1", "H2").status() == 409

    listed = crew.get("/swaps?box=B1")
    expect listed.json_at("items.0.boxes") == `[{"box":"B1","hive":"H1"}]`
    expect listed.json_at("items.1.boxes") == `[{"box":"B1","hive":null}]`

    expect owner().delete("/swaps/{id}").status() == 204
    expect post_swap(crew, 1, "B1", "H2").status() == 201
  })
}

test "a swap names a known box, and a known hive or null" {
  with_server(() => {
    crew = equipped_crew()
    expect bad_field(post_swap(crew, 1, "B9", "H1")) == "boxes[0]"
    expect bad_field(post_swap(crew, 1, "B1", "H9")) == "boxes[0].hive"
    expect bad_field(crew.post("/swaps", `{"at":"2026-05-01T00:00:00Z","boxes":[{"box":"B1"}]}`))
      == "boxes[0].hive"
  })
}
