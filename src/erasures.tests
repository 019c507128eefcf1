// A crew may erase its own records. src/lifted_holds.tests tries those that bear on a hold, and
// src/erased_drums.tests the extractions whose drums aren't clear.
import keys
import tasks
import server/scenarios { TestClient }
import ./scenes {
  created, estimated, extract, into, owner, post_extraction, post_swap, post_weighing, refused,
  server_keys, with_server,
}
import ./seasons { sampled_season, two_crews }

with scenarios
with Keys, keys.KeyChecks = server_keys()

const usual: Str = "Meadow clover 8000, Orchard apple 2000"

// Sample box S speaks for box B, which alone fills D1. Returns the crew that recorded it all.
fn fill_estimated_drum(grams_on_11th: Int = 7_000) -> TestClient {
  north = sampled_season(grams_on_11th: grams_on_11th)
  _ = extract(north, 22, ["B"], into("D1", 10_000))
  north
}

test "a crew erases a mistyped weight, and records the right one for the same instant" {
  with_server(() => {
    north = fill_estimated_drum(grams_on_11th: 70_000)
    expect estimated("D1") == "Orchard apple 10000"
    expect north.delete("/weighings/2").status() == 204
    expect estimated("D1") == "Orchard apple 5000, Meadow clover 5000"
    _ = refused(404, () => north.delete("/weighings/2"))

    _ = created(post_weighing(north, 11, "S", 7_000))
    expect estimated("D1") == usual
  })
}

test "a crew erases a move of all its hives" {
  with_server(() => {
    north = fill_estimated_drum()
    expect north.delete("/moves/2").status() == 204
    expect estimated("D1") == "Orchard apple 10000"

    _ = created(scenes.post_move(north, 11, ["H1", "H2"], site_id: 2))
    expect estimated("D1") == usual
  })
}

test "a crew erases a swap that never happened" {
  with_server(() => {
    north = fill_estimated_drum()
    id = created(post_swap(north, 16, "B", none))
    expect estimated("D1") == "Meadow clover 4000, unknown 4000, Orchard apple 2000"
    expect north.delete("/swaps/{id}").status() == 204
    expect estimated("D1") == usual
  })
}

test "a crew erases a feeding, and can't erase it again" {
  with_server(() => {
    north = fill_estimated_drum()
    id = created(scenes.post_feeding(north, "H1", 3, 5, "pollen"))
    expect north.delete("/feedings/{id}").status() == 204
    expect north.get("/feedings").int_at("items.size") == 0
    _ = refused(404, () => north.delete("/feedings/{id}"))
  })
}

test "a feeding belongs to the crew that recorded it, and not to the one that ended it" {
  with_server(() => {
    (north, south) = (fill_estimated_drum(), scenes.add_crew("south"))
    id = created(scenes.post_feeding(north, "H1", 3, none))
    expect scenes.post_feeding_end(south, id, 5).status() == 204
    _ = refused(403, () => south.delete("/feedings/{id}"))
    expect north.delete("/feedings/{id}").status() == 204
  })
}

test "a crew erases an extraction, and records it anew for the same instant" {
  with_server(() => {
    north = fill_estimated_drum()
    expect north.delete("/extractions/1").status() == 204
    expect north.get("/drums/D1").status() == 404

    _ = created(post_extraction(north, 22, ["B"], [into("D1", 6_000), into("D2", 4_000)]))
    expect estimated("D1") == "Meadow clover 4800, Orchard apple 1200"
    expect estimated("D2") == "Meadow clover 3200, Orchard apple 800"
  })
}

test "an erased record that's sent again under its old key gets 201, and isn't saved" {
  with_server(() => {
    (north, _) = two_crews()
    with_old_key = north.with_header("idempotency-key", "k1")
    id = created(post_weighing(with_old_key, 11, "C", 8_000))
    expect north.delete("/weighings/{id}").status() == 204
    expect created(post_weighing(with_old_key, 11, "C", 8_000)) == id
    expect north.get("/weighings?box=C").int_at("items.size") == 0

    _ = created(post_weighing(north.with_header("idempotency-key", "k2"), 11, "C", 8_000))
    expect north.get("/weighings?box=C").int_at("items.size") == 1
  })
}

test "only an owner may erase another account's record" {
  collection = each("moves", "swaps", "weighings", "feedings", "extractions")
  with_server(() => {
    _ = created(scenes.post_feeding(fill_estimated_drum(), "H1", 3, 5, "pollen"))
    south = scenes.add_crew("south")
    _ = refused(403, () => south.delete("/{collection}/1"))
    _ = refused(404, () => south.delete("/{collection}/99"))
    expect estimated("D1") == usual

    expect scenes.add_account("cy", "owner").delete("/{collection}/1").status() == 204
    for client in [south, owner()] { _ = refused(404, () => client.delete("/{collection}/1")) }
  })
}

test "a crew can't erase the owner's record, but the owner can erase a crew's" {
  with_server(() => {
    north = fill_estimated_drum()
    id = created(post_weighing(owner(), 25, "S", 15_000))
    _ = refused(403, () => north.delete("/weighings/{id}"))
    expect estimated("D1") == usual
    expect owner().delete("/weighings/1").status() == 204
  })
}

test "a record is still a crew's own once its token has been replaced" {
  with_server(() => {
    north = fill_estimated_drum()
    renewed = scenes.with_token("north", owner().post("/accounts/2/token", "").text_at("token"))
    _ = refused(401, () => north.delete("/weighings/3"))
    expect renewed.delete("/weighings/3").status() == 204
  })
}

test "a crew can't erase a bloom, a requirement or a payment, or learn whether there is one" {
  with_server(() => {
    north = fill_estimated_drum()
    _ = created(scenes.post_payment(1, site_id: 1, kind: "cost", cents: 5_000))
    _ = created(
      owner().post("/requirements", `{"buyer":"Acme","flower":"clover","min_percent":70}`)
    )
    for collection in ["blooms", "requirements", "payments"] {
      for id in [1, 99] { _ = refused(403, () => north.delete("/{collection}/{id}")) }
    }
  })
}

test "when a crew, another crew and the owner erase one record at once, it's erased once" {
  set_time_limit(5m)
  path = each("/weighings/2", "/extractions/1")
  with_server(() => {
    clients = [fill_estimated_drum(), scenes.add_crew("south"), owner()]
    statuses = simulate(only: [], () => tasks.map_index(3, i => clients[i].delete(path).status()))
    expect (statuses[0], statuses[2]) is (204, 404) | (404, 204)

    // The other crew gets 404 if the record has already gone.
    expect statuses[1] is 403 | 404
  })
}
