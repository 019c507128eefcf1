import keys
import server/scenarios
import ./scenes { bad_field, created, equipped_crew, owner, post_payment, server_keys, with_server }

with scenarios
with Keys, keys.KeyChecks = server_keys()

test "a site's payments are listed until they're erased" {
  with_server(() => {
    _ = equipped_crew()
    id = created(post_payment(1, site_id: 1, kind: "cost", cents: 900))
    _ = created(post_payment(1, site_id: 2, kind: "income", cents: 500))
    expect bad_field(post_payment(1, site_id: 9, kind: "cost", cents: 900)) == "site_id"
    expect bad_field(post_payment(1, site_id: 1, kind: "cost", cents: -900)) == "cents"
    expect owner().get("/payments?site_id=2").text_at("items.0.kind") == "income"

    expect owner().delete("/payments/{id}").status() == 204
    expect owner().get("/payments?site_id=1").int_at("items.size") == 0
  })
}

test "a price list replaces the last one, unless it names a flower twice" {
  with_server(() => {
    expect owner().put("/prices", `{"items":[{"flower":"apple","cents_per_kg":900}]}`).status()
      == 204
    expect owner().put("/prices", `{"items":[{"flower":"Clover","cents_per_kg":600}]}`).status()
      == 204

    twice = `{"items":[{"flower":"lime","cents_per_kg":1},{"flower":"Lime","cents_per_kg":2}]}`
    expect owner().put("/prices", twice).status() == 409
    expect owner().get("/prices").json_at("items") == `[{"flower":"clover","cents_per_kg":600}]`
  })
}
