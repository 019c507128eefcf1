import keys
import server/scenarios
import ./scenes {
  bad_field, created, into, may, owner, post_extraction, post_feeding, post_payment, review,
  server_keys, with_server,
}
import ./seasons { fill_clover_drum, work_season }

with scenarios
with Keys, keys.KeyChecks = server_keys()

const report_path: Str = "/returns?bulk_cents_per_kg=400"

test "the owner sees which sites repaid the trip, best first" {
  with_server(() => {
    _ = created(post_extraction(work_season(), 21, ["B1", "B2", "B3"], [into("D1", 25_000)]))
    expect owner().put("/prices", `{"items":[{"flower":"clover","cents_per_kg":600}]}`).status()
      == 204
    _ = created(post_payment(1, site_id: 1, kind: "cost", cents: 3_000))
    _ = created(post_payment(11, site_id: 1, kind: "income", cents: 1_000))
    _ = created(post_payment(11, site_id: 2, kind: "cost", cents: 5_000))

    all = owner().get(report_path)
    expect all.text_at("sites.0.site") == "Meadow" and all.text_at("sites.0.verdict") == "repaid"
    expect all.int_at("sites.0.net_cents") == 16 * 600 - 5_000
    expect all.text_at("sites.1.verdict") == "not_repaid"
    expect all.int_at("sites.1.net_cents") == 4 * 400 + 1_000 - 3_000
    expect all.int_at("unknown_grams") == 5_000

    early = owner().get("{report_path}&until={may(11)}")
    expect early.int_at("sites.0.net_cents") == 0 and early.int_at("sites.1.net_cents") == -3_000
    expect bad_field(owner().get("{report_path}&from={may(2)}&until={may(1)}")) == "until"
  })
}

test "a top-up after the period holds the honey from within it, until it's reviewed" {
  with_server(() => {
    crew = work_season()
    _ = created(post_feeding(crew, "H1", 8, 9))
    _ = created(post_extraction(crew, 21, ["B2"], [into("D1", 10_000)]))
    _ = created(post_extraction(crew, 25, ["B1"], [into("D1", 10_000, top_up: true)]))

    reply = owner().get("{report_path}&until={may(22)}")
    expect reply.int_at("sites.1.held_grams") == 10_000 and reply.int_at("sites.1.honey_cents") == 0

    for (decision, field) in [("reject", "1.rejected_grams"), ("release", "0.saleable_grams")] {
      review("D1", decision)
      expect owner().get("{report_path}&until={may(22)}").int_at("sites.{field}") == 10_000
    }
  })
}

// The Meadow's verdict, net cents and held grams.
fn meadow_return(period: Str = "") -> (Text, Int, Int) {
  report = owner().get("{report_path}{period}")
  site = if report.text_at("sites.0.site") == "Meadow" { "sites.0" } else { "sites.1" }
  (
    report.text_at("{site}.verdict"),
    report.int_at("{site}.net_cents"),
    report.int_at("{site}.held_grams"),
  )
}

test "a released drum repays its site for as long as its feeding ends when the owner saw it end" {
  with_server(() => {
    north = fill_clover_drum()
    feeding = created(post_feeding(north, "H1", 3, 5))
    review("D1", "release")
    _ = created(post_payment(11, site_id: 2, kind: "cost", cents: 2_800))
    expect meadow_return() == ("repaid", 0, 0)

    // An unknown query parameter is ignored.
    expect meadow_return("&to={may(20)}") == ("repaid", 0, 0)
    expect meadow_return("&until={may(20)}") == ("not_repaid", -2_800, 0)

    for (day, expected, returned) in [
      (5, "released", ("repaid", 0, 0)),
      (6, "held", ("depends_on_review", -2_800, 7_000)),
      (5, "released", ("repaid", 0, 0)),
    ] {
      expect scenes.post_feeding_end(owner(), feeding, day).status() == 204
      expect scenes.status("D1") == expected
      expect meadow_return() == returned
    }
  })
}
