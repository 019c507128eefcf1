// What the routes say with ?estimate=true.
import json
import keys
import server/scenarios { TestClient }
import ./scenes {
  bad_field, created, estimated, extract, into, measured, owner, post_extraction, post_feeding,
  record_weights, review, server_keys, shares_at, with_server,
}
import ./seasons { sampled_season }

with scenarios
with Keys, keys.KeyChecks = server_keys()

test "expected honey replaces unknown honey, as far as there is any" {
  (grams, sources, estimate) = each(
    (
      20_000,
      "unknown 10000, Meadow clover 8000, Orchard apple 2000",
      "Meadow clover 16000, Orchard apple 4000",
    ),
    (
      23_000,
      "unknown 13000, Meadow clover 8000, Orchard apple 2000",
      "Meadow clover 16000, Orchard apple 4000, unknown 3000",
    ),
    (
      15_000,
      "Meadow clover 8000, unknown 5000, Orchard apple 2000",
      "Meadow clover 12000, Orchard apple 3000",
    ),
    (9_000, "Meadow clover 7200, Orchard apple 1800", "Meadow clover 7200, Orchard apple 1800"),
  )
  with_server(() => {
    _ = sampled_season()
    _ = extract(owner(), 22, ["S", "B"], into("D1", grams))
    expect measured("D1") == sources and estimated("D1") == estimate
  })
}

test "a box is only expected to gain while it's on a hive, and outside its own measured spans" {
  (b_goes_on, weighings, estimate): (Int, List<(Int, Int)>, Str) = each(
    (16, [], "unknown 8000, Meadow clover 4000"),
    (1, [(1, 5_000), (11, 8_000)], "Meadow clover 8000, Orchard apple 3000, unknown 1000"),
    (1, [(21, 17_000)], "Meadow clover 8000, Orchard apple 2000, unknown 2000"),
  )
  with_server(() => {
    _ = sampled_season(b_goes_on)
    record_weights(owner(), "B", weighings)
    _ = extract(owner(), 22, ["B"], into("D1", 12_000))
    expect estimated("D1") == estimate
  })
}

test "each extraction in a drum has its own estimate, which a crew may read" {
  with_server(() => {
    crew = sampled_season()
    _ = extract(owner(), 22, ["B"], into("D1", 5_000))
    _ = created(post_extraction(crew, 23, ["B"], [into("D1", 3_000, top_up: true)]))
    for (path, field) in [("/drums/D1", "estimate"), ("/drums", "items.0.estimate")] {
      expect shares_at(crew.get("{path}?estimate=true"), "{field}.sources")
        == "Meadow clover 4000, unknown 3000, Orchard apple 1000"
    }

    expect crew.get("/returns?bulk_cents_per_kg=500&estimate=true").status() == 403
  })
}

const returns_path: Str = "/returns?bulk_cents_per_kg=500"

// S and B fill D1, the Meadow cost $60, and requirements 1 and 2 are for 80% and 81% clover.
fn sell_season() {
  _ = sampled_season()
  _ = extract(owner(), 22, ["S", "B"], into("D1", 20_000))
  _ = created(scenes.post_payment(11, site_id: 2, kind: "cost", cents: 6_000))
  for percent in [80, 81] {
    wanted = json.object().put("buyer", "Acme").put("flower", "clover").put("min_percent", percent)
    _ = created(owner().post("/requirements", wanted.finish()))
  }
}

// D1's verdict and grams of clover, as measured and as estimated.
fn assessed(requirement: Int) -> List<Text> {
  reply = owner().get("/requirements/{requirement}/drums?estimate=true")
  ["items.0", "items.0.estimate"].map(
    path => "{reply.text_at("{path}.verdict")} {reply.int_at("{path}.flower_grams")}"
  )
}

// The Meadow comes second, since sites stay in the order of their measured returns.
fn expect_meadow(net_cents: Int, estimate: Str) {
  report = owner().get("{returns_path}&estimate=true")
  expect report.text_at("sites.1.site") == "Meadow"
  expect report.text_at("sites.1.verdict") == "not_repaid"
  expect report.int_at("sites.1.net_cents") == net_cents
  expect report.json_at("sites.1.estimate") == estimate
  expect report.text_at("sites.0.estimate.verdict") == "no_costs_recorded"
  expect report.int_at("unknown_grams") == 10_000 and report.int_at("estimated_unknown_grams") == 0
}

fn expect_likely_sale() {
  expect assessed(1) == ["short 8000", "likely 16000"]
  expect assessed(2) == ["short 8000", "short 16000"]
  expect_meadow(
    net_cents: -2_000,
    estimate: `{"saleable_grams":16000,"held_grams":0,"rejected_grams":0,`
      + `"honey_cents":8000,"net_cents":2000,"verdict":"likely_repaid"}`,
  )
}

test "a drum that's short as measured may be likely, and its site likely repaid" {
  with_server(() => {
    sell_season()
    expect_likely_sale()
  })
}

test "a held or rejected drum isn't likely, and doesn't repay its site, until it's released" {
  with_server(() => {
    sell_season()
    _ = created(post_feeding(owner(), "H2", 3, 5))
    expect assessed(1) == ["held 8000", "held 16000"]
    expect_meadow(
      net_cents: -6_000,
      estimate: `{"saleable_grams":0,"held_grams":16000,"rejected_grams":0,`
        + `"honey_cents":0,"net_cents":-6000,"verdict":"depends_on_review"}`,
    )

    review("D1", "reject")
    expect assessed(1) == ["rejected 8000", "rejected 16000"]
    expect_meadow(
      net_cents: -6_000,
      estimate: `{"saleable_grams":0,"held_grams":0,"rejected_grams":16000,`
        + `"honey_cents":0,"net_cents":-6000,"verdict":"not_repaid"}`,
    )

    review("D1", "release")
    expect_likely_sale()
  })
}

test "a period with no honey still has its estimates" {
  with_server(() => {
    sell_season()
    report = owner().get("{returns_path}&until={scenes.may(22)}&estimate=true")
    expect report.int_at("sites.1.estimate.net_cents") == -6_000
    expect report.int_at("estimated_unknown_grams") == 0
  })
}

// No estimate has an object in it but its sources, which are in a list.
fn without_estimates(reply: Str) -> Text {
  (before, found) = reply.cut_text(`,"estimate":`)
  rest = found else return reply.replace(`,"estimated_unknown_grams":0`, "")
  (_, after) = rest.cut_text(if rest.starts_with(`{"sources"`) { "]}" } else { "}" })
  before + without_estimates(after else panic("an estimate has an end"))
}

test "the option is true or false, and changes nothing else in a reply" {
  with_server(() => {
    sell_season()
    for path in ["/drums?", "/drums/D1?", "/requirements/1/drums?", returns_path] {
      plain = owner().get(path)
      expect plain.status() == 200 and not plain.contains("estimate")
      expect owner().get("{path}&estimate=false").body == plain.body
      expect without_estimates(owner().get("{path}&estimate=true").body) == plain.body
      for value in ["maybe", "", "1", "0", "on", "off", "yes", "TRUE", "null"] {
        expect bad_field(owner().get("{path}&estimate={value}")) == "estimate"
      }
    }
  })
}
