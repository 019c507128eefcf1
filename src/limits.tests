// The limits that NOTES.md puts on a record, from both sides.
import json
import keys
import server/scenarios
import ./scenes { bad_field, created, equipped_crew, into, owner, server_keys, with_server }

with scenarios
with Keys, keys.KeyChecks = server_keys()

test "a record may be dated up to five minutes ahead" {
  with_server(() => {
    _ = equipped_crew()
    for (path, field, body) in [
      ("/moves", "at", `{"at":"TIME","site_id":1,"hives":["H1"]}`),
      ("/swaps", "at", `{"at":"TIME","boxes":[{"box":"B1","hive":"H1"}]}`),
      ("/weighings", "at", `{"at":"TIME","box":"B1","grams":5000}`),
      ("/feedings", "starts_at", `{"feed":"syrup","starts_at":"TIME","hives":["H1"]}`),
      ("/extractions", "at", `{"at":"TIME","boxes":["B1"],"drums":[{"drum":"D1","grams":1}]}`),
      ("/payments", "at", `{"at":"TIME","site_id":1,"kind":"cost","cents":1}`),
    ] {
      expect bad_field(owner().post(path, body.replace("TIME", "{Clock.now() + 5m + 1s}"))) == field
      _ = created(owner().post(path, body.replace("TIME", "{Clock.now() + 5m}")))
    }
  })
}

test "the largest weight, payment and price are taken, and one more is refused" {
  with_server(() => {
    crew = equipped_crew()
    expect bad_field(scenes.post_weighing(crew, 1, "B1", 10_000_001)) == "grams"
    _ = created(scenes.post_weighing(crew, 1, "B1", 10_000_000))
    expect bad_field(scenes.post_payment(1, 1, "cost", 10_000_000_001)) == "cents"
    _ = created(scenes.post_payment(1, 1, "cost", 10_000_000_000))

    prices = `{"items":[{"flower":"clover","cents_per_kg":PRICE}]}`
    expect bad_field(owner().put("/prices", prices.replace("PRICE", "1000001")))
      == "items[0].cents_per_kg"
    expect owner().put("/prices", prices.replace("PRICE", "1000000")).status() == 204
  })
}

// test/large_season.py sends records that are just within these limits.
test "a record with too many hives or drums is refused" {
  with_server(() => {
    crew = equipped_crew()
    hives = json.object().put("tags", List.filled_by(2_001, number => "N{number}"))
    expect bad_field(crew.post("/hives", hives.finish())) == "tags"

    drums = List.filled_by(501, number => into("D{number}", 1))
    expect bad_field(scenes.post_extraction(crew, 1, ["B1"], drums)) == "drums"
  })
}
