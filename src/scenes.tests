// What the tests of the routes share. They run the real server beside an empty database, on a
// simulated network and a clock that starts on 2027-03-01.
import json
import keys { FakeKeys }
import sql
import time
import server/db { Schema }
import server/scenarios { Reply, TestClient, as_user }
import server/test_db
import ./database
import ./main

const owner_token: Str = "the owner's token for tests"

// The test database accepts any client, so its password is empty.
pub fn server_keys() -> FakeKeys {
  FakeKeys.with_keys([("DATABASE_URL", "".bytes), ("OWNER_TOKEN", owner_token.bytes)])
}

pub fn with_server(scene: fn()) { test_db.run(main.main, database.Migrations.steps, scene) }

// Starts the server on a database that has these rows, and was left just before that migration.
pub fn with_upgrade(first_step: db.Step, old_rows: [Sql], scene: fn()) {
  steps = database.Migrations.steps
  first = steps.find_where(step => step.statement() == first_step.statement())
    else panic("that isn't one of the migrations")
  test_db.run(main.main, steps[..first], inserts: old_rows, scene)
}

pub fn with_token(name: Str, token: Str) -> TestClient {
  as_user(name).with_header("authorization", "Bearer {token}")
}

pub fn owner() -> TestClient { with_token("owner", owner_token) }

pub fn add_crew(name: Str) -> TestClient { add_account(name, "crew") }

pub fn add_account(name: Str, role: Str) -> TestClient {
  id = created(
    owner().post("/accounts", json.object().put("name", name).put("role", role).finish())
  )
  with_token(name, owner().post("/accounts/{id}/token", "").text_at("token"))
}

// Expects that a record was added, and returns its id.
pub fn created(reply: Reply) -> Int {
  expect reply.status() == 201
  reply.int_at("id")
}

pub fn post_site(client: TestClient, name: Str) -> Reply {
  client.post("/sites", json.object().put("name", name).finish())
}

// Adds the sites Orchard and Meadow, the hives H1 and H2, and the boxes B1 to B3, which weigh 5 kg
// when they're empty. Returns a member of the crew.
pub fn equipped_crew() -> TestClient {
  crew = add_crew("ann")
  for name in ["Orchard", "Meadow"] { _ = created(post_site(crew, name)) }
  expect crew.post("/hives", `{"tags":["H1","H2"]}`).status() == 204
  expect crew.post("/boxes", `{"tags":["B1","B2","B3"],"empty_grams":5000}`).status() == 204
  crew
}

// Expects a 400, and returns the field that it blames.
pub fn bad_field(reply: Reply) -> Text {
  expect reply.status() == 400
  reply.text_at("field")
}

// A time in May 2026. The days run on, so day 0 is April 30 and day 32 is June 1.
pub fn may(day: Int, hour: Int = 0, minute: Int = 0) -> Text {
  first = time.parse("2026-05-01T00:00:00Z") else panic("that's a time")
  time.format(first + 24h * (day - 1) + 1h * hour + 1m * minute)
}

pub fn post_bloom(client: TestClient, site_id: Int, flower: Str, from: Int, until: Int) -> Reply {
  body = json.object().put("site_id", site_id).put("flower", flower)
  client.post("/blooms", body.put("starts_at", may(from)).put("ends_at", may(until)).finish())
}

pub fn post_move(client: TestClient, day: Int, hives: List<Text>, site_id: Int) -> Reply {
  client.post(
    "/moves",
    json.object().put("at", may(day)).put("hives", hives).put("site_id", site_id).finish(),
  )
}

// Puts a box on a hive, or takes it off if that's none.
pub fn post_swap(
  client: TestClient,
  day: Int,
  box: Str,
  hive: Str?,
  hour: Int = 0,
  minute: Int = 0,
) -> Reply {
  on_hive = if hive is some(tag) { json.quote(tag) } else { "null" }
  at = may(day, hour, minute)
  client.post(
    "/swaps",
    `{"at":"` + at + `","boxes":[{"box":"` + box + `","hive":` + on_hive + `}]}`,
  )
}

pub fn post_weighing(
  client: TestClient,
  day: Int,
  box: Str,
  grams: Int,
  hour: Int = 0,
  minute: Int = 0,
) -> Reply {
  client.post(
    "/weighings",
    json.object().put("at", may(day, hour, minute)).put("box", box).put("grams", grams).finish(),
  )
}

pub fn record_weights(client: TestClient, box: Str, grams_by_day: [(Int, Int)]) {
  for (day, grams) in grams_by_day { _ = created(post_weighing(client, day, box, grams)) }
}

pub fn post_feeding(
  client: TestClient,
  hive: Text,
  from: Int,
  until: Int?,
  feed: Str = "syrup",
) -> Reply {
  var body = json.object().put("hives", [hive]).put("feed", feed).put("starts_at", may(from))
  if until is some(day) { body = body.put("ends_at", may(day)) }
  client.post("/feedings", body.finish())
}

pub fn post_feeding_end(client: TestClient, id: Int, day: Int) -> Reply {
  client.post("/feedings/{id}/end", json.object().put("ends_at", may(day)).finish())
}

pub data NewPour is json.Json { drum: Text, grams: Int, top_up: Bool }

pub fn into(drum: Str, grams: Int, top_up: Bool = false) -> NewPour {
  NewPour { drum, grams, top_up }
}

pub fn post_extraction(
  client: TestClient,
  day: Int,
  boxes: List<Text>,
  drums: List<NewPour>,
  hour: Int = 0,
) -> Reply {
  client.post(
    "/extractions",
    json.object().put("at", may(day, hour)).put("boxes", boxes).put("drums", drums).finish(),
  )
}

// Records an extraction into one drum, and returns its id.
pub fn extract(
  client: TestClient,
  day: Int,
  boxes: List<Text>,
  pour: NewPour,
  hour: Int = 0,
) -> Int {
  created(post_extraction(client, day, boxes, [pour], hour))
}

data ShownShare is json.Json { source: Text, site: Text?, flower: Text?, grams: Int }

// A reply's list of shares, as in "Meadow clover 600, unknown 400".
pub fn shares_at(reply: Reply, path: Str) -> Text {
  json.decode<List<ShownShare>>(reply.json_at(path))
    .map(share => {
      flower = if share.flower is some(name) { " {name}" } else { "" }
      "{share.site else share.source}{flower} {share.grams}"
    })
    .join(", ")
}

pub fn status(drum: Str) -> Text { owner().get("/drums/{drum}").text_at("status") }

// A drum's measured shares, which have to be the same with estimates as without.
pub fn measured(drum: Str) -> Text {
  shares = shares_at(owner().get("/drums/{drum}"), "sources")
  expect shares_at(owner().get("/drums/{drum}?estimate=true"), "sources") == shares
  shares
}

pub fn estimated(drum: Str) -> Text {
  shares_at(owner().get("/drums/{drum}?estimate=true"), "estimate.sources")
}

// The fingerprints of a drum's holds, as the owner sees them now.
pub fn holds_on(drum: Str) -> List<Text> {
  reply = owner().get("/drums/{drum}")
  List.filled_by(reply.int_at("holds.size"), at => reply.text_at("holds.{at}.fingerprint"))
}

pub fn post_review(drum: Str, decision: Str, fingerprints: List<Text>) -> Reply {
  body = json.object().put("decision", decision).put("fingerprints", fingerprints)
  owner().post("/drums/{drum}/reviews", body.put("note", "See the lab's report.").finish())
}

// Releases or rejects a drum with the holds that it has now.
pub fn review(drum: Str, decision: Str) { _ = created(post_review(drum, decision, holds_on(drum))) }

pub fn post_payment(day: Int, site_id: Int, kind: Str, cents: Int) -> Reply {
  body = json.object().put("at", may(day)).put("site_id", site_id)
  owner().post("/payments", body.put("kind", kind).put("cents", cents).finish())
}

// The drums, and every kind of record that can be erased.
pub fn all_lists() -> List<Text> {
  [
    "/drums", "/blooms", "/moves", "/swaps", "/weighings", "/feedings", "/extractions",
    "/requirements", "/payments",
  ].map(path => owner().get(path).json_at("items"))
}

// Expects that a request gets this status and changes nothing, and returns its reply.
pub fn refused(with_status: Int, send: fn() -> Reply) -> Reply {
  before = all_lists()
  reply = send()
  expect reply.status() == with_status
  expect all_lists() == before
  reply
}

// For drawn steps: one of the records so far, counting round again if there are fewer.
pub type Pick = Int where 0 <= it < 6

pub fn picked(ids: [Int], pick: Pick) -> Int? {
  if ids.is_empty() { none } else { ids[pick % ids.size] }
}

// Erases a record from the server, and from a model that keeps that collection by its ids.
pub fn erase<T: Owned>(edit records: Map<Int, T>, collection: Str, pick: Pick) {
  erased = picked(records.keys(), pick) else return
  expect owner().delete("/{collection}/{erased}").status() == 204
  records.retain((id, _) => id != erased)
}
