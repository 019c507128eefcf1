import json
import server/access_test { Customer }
import server/request_search
import server/scenarios { anonymous }
import server/test_db
import server/two_worlds
import ./scenes { add_crew, created, into, owner, server_keys, with_server }

with scenarios
with Keys, KeyChecks = server_keys()

test "only the owner hands out tokens, and a new token ends the last one" {
  with_server(() => {
    ann = add_crew("ann")
    expect ann.get("/sites").status() == 200 and anonymous().get("/sites").status() == 401
    expect owner().get("/accounts").json_at("items.1") == `{"id":2,"name":"ann","role":"crew"}`
    expect ann.post("/accounts/2/token", "").status() == 403
    expect owner().post("/accounts/2/token", "").status() == 201
    expect ann.get("/sites").status() == 401
  })
}

// Leaves a row in every table. The names keep two calls from clashing.
fn set_up_business(name: Str) -> Customer {
  crew = add_crew(name)
  site_id = created(scenes.post_site(crew, name))
  tags = json.object().put("tags", [name])
  expect crew.post("/hives", tags.finish()).status() == 204
  boxes = json.object().put("tags", ["{name}", "{name}-2"]).put("empty_grams", 5_000)
  expect crew.post("/boxes", boxes.finish()).status() == 204

  _ = created(scenes.post_bloom(crew, site_id, "clover", 1, 31))
  _ = created(scenes.post_move(crew, 1, [name], site_id))
  _ = created(scenes.post_swap(crew, 1, name, name))
  _ = created(scenes.post_weighing(crew, 1, name, 5_000))
  _ = created(scenes.post_weighing(crew, 9, name, 9_000))
  ended = created(scenes.post_feeding(crew, name, 2, none))
  expect scenes.post_feeding_end(crew, ended, 3).status() == 204
  _ = created(scenes.post_feeding(crew, name, 5, none))
  _ = created(scenes.post_extraction(crew, 9, [name], [into(name, 4_000)]))
  _ = created(scenes.post_extraction(crew, 11, [name, "{name}-2"], [into("{name}-2", 1)]))

  // Without the owner's top-up, the crew could erase this drum, and its release with it.
  _ = created(scenes.post_extraction(owner(), 10, [name], [into(name, 1, top_up: true)]))
  _ = created(scenes.post_review(name, "release", scenes.holds_on(name)))
  _ = created(scenes.post_review("{name}-2", "reject", scenes.holds_on("{name}-2")))

  _ = created(scenes.post_payment(1, site_id, "cost", 987_654_321))
  wanted =
    json.object().put("buyer", "buyer of {name}").put("flower", "clover").put("min_percent", 70)
  _ = created(owner().post("/requirements", wanted.finish()))
  expect owner().put("/prices", `{"items":[{"flower":"clover","cents_per_kg":600}]}`).status()
    == 204

  Customer {
    people: [owner(), crew],
    never_changes: [
      ([crew], "select id, role, token_hash::text from account"),
      ([crew], "select review::text from review"),
      ([crew], "select * from extraction where recorded_by = 1"),
      ([crew], "select * from requirement"),
      ([crew], "select * from payment"),
      ([crew], "select * from price"),
    ],
    never_sees: [([crew], "select cents from payment"), ([crew], "select buyer from requirement")],
    refused: [
      (crew, "PUT /*"),
      (
        crew,
        "DELETE /* except /moves/:id /swaps/:id /weighings/:id /feedings/:id /extractions/:id",
      ),
      (crew, "POST /drums/:tag/reviews"),
      (crew, "/accounts/*"),
      (crew, "/requirements/*"),
      (crew, "/payments/*"),
      (crew, "/prices"),
      (crew, "/returns"),
    ],
  }
}

test "crews can't review a drum, erase what's for the owner to erase or see money" {
  set_time_limit(10m)
  access_test.run(with_server, set_up_business, [:shared("/*")], read_rows: test_db.rows)
}

test "a crew can't tell what the owner has recorded about money or buyers" {
  set_time_limit(10m)
  two_worlds.run(with_server, worlds => {
    crew = scenes.equipped_crew()
    _ = created(scenes.post_extraction(crew, 1, ["B1"], [into("D1", 5_000)]))
    _ = worlds.secretly(owner(), outsiders: [crew], () => {
      _ = created(
        owner().post("/requirements", `{"buyer":"Acme","flower":"clover","min_percent":70}`)
      )
      expect owner().put("/prices", `{"items":[{"flower":"clover","cents_per_kg":600}]}`).status()
        == 204
      scenes.post_payment(1, site_id: 1, kind: "cost", cents: 5_000)
    })

    // two_worlds can't make up these writes by itself.
    _ = created(scenes.post_swap(crew, 2, "B1", "H1"))
    expect crew.post("/drums/D1/reviews", `{"decision":"release","fingerprints":[],"note":"n"}`)
        .status()
      == 403
    worlds.also_get(["/returns?bulk_cents_per_kg=400"])
  })
}

test "no request gets a 500" (seed: request_search.Seed) {
  set_time_limit(10m)
  request_search.run(with_server, seed, set_up_business)
}

test "times from the first and the last year that can be written are traced" {
  with_server(() => {
    crew = scenes.equipped_crew()
    for (path, body) in [
      ("/blooms", `{"site_id":1,"flower":"fern","starts_at":"FIRST","ends_at":"LAST"}`),
      ("/moves", `{"at":"FIRST","site_id":1,"hives":["H1"]}`),
      ("/swaps", `{"at":"FIRST","boxes":[{"box":"B1","hive":"H1"}]}`),
      ("/feedings", `{"feed":"syrup","starts_at":"FIRST","ends_at":"LAST","hives":["H1"]}`),
      ("/extractions", `{"at":"FIRST","boxes":["B1"],"drums":[{"drum":"D1","grams":1}]}`),
    ] {
      dated = body.replace("FIRST", "0000-01-01T00:00:00Z").replace("LAST", "9999-12-31T23:59:59Z")
      _ = created(crew.post(path, dated))
      expect crew.get(path).status() == 200
    }

    _ = created(scenes.post_weighing(crew, 1, "B1", 10_000_000))
    _ = created(scenes.post_extraction(crew, 1, ["B1"], [into("D2", 10_000_000)]))
    expect scenes.shares_at(crew.get("/drums/D2"), "sources")
      == "Orchard fern 9995000, unknown 5000"
  })
}
