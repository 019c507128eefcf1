// Which weighed boxes are samples, and what they say of their unweighed neighbors.
import keys
import server/scenarios
import ./scenes {
  created, estimated, extract, into, measured, owner, post_extraction, post_feeding, post_swap,
  record_weights, server_keys, with_server,
}
import ./seasons { sampled_season, two_crews }

with scenarios
with Keys, keys.KeyChecks = server_keys()

test "a sample that was never extracted speaks for each drum, until its weighing is erased" {
  with_server(() => {
    crew = sampled_season()
    _ = created(post_extraction(crew, 22, ["B"], [into("D1", 6_000), into("D2", 4_000)]))
    expect measured("D1") == "unknown 6000" and measured("D2") == "unknown 4000"
    expect estimated("D1") == "Meadow clover 4800, Orchard apple 1200"
    expect estimated("D2") == "Meadow clover 3200, Orchard apple 800"

    expect owner().delete("/weighings/3").status() == 204
    expect estimated("D1") == "unknown 4800, Orchard apple 1200"
  })
}

test "the flow is the mean of the samples, and a loss comes off the gain before it" {
  with_server(() => {
    _ = created(post_swap(sampled_season(), 11, "T", "H1"))
    record_weights(owner(), "T", [(11, 5_000), (16, 7_000), (21, 6_000)])
    _ = extract(owner(), 22, ["B"], into("D1", 10_000))
    expect estimated("D1") == "Meadow clover 4500, unknown 3500, Orchard apple 2000"
  })
}

test "a loss is a gain of zero, and a box that's under its empty weight is empty" {
  with_server(() => {
    (north, _) = two_crews()
    _ = created(post_swap(north, 11, "B1", "H1"))
    record_weights(north, "B", [(11, 4_700), (21, 13_000)])
    record_weights(north, "B1", [(11, 5_900), (21, 5_100)])
    _ = extract(north, 22, ["C"], into("D1", 5_000))
    expect estimated("D1") == "Meadow clover 4000, unknown 1000"
  })
}

test "a sample's loss counts until its own extraction, even after its neighbor's" {
  (extracted_on, estimate): (Int?, Str) = each(
    (none, "Orchard apple 6000, unknown 3000, Meadow clover 1000"),
    (28, "Orchard apple 6000, unknown 3000, Meadow clover 1000"),
    (27, "Orchard apple 6000, Meadow clover 4000"),
  )
  with_server(() => {
    (north, _) = two_crews()
    record_weights(north, "B", [(11, 11_000), (21, 15_000), (25, 15_000), (28, 12_000)])
    _ = extract(north, 22, ["C"], into("D2", 10_000))
    if extracted_on is some(day) { _ = extract(north, day, ["B"], into("D1", 7_000)) }
    expect estimated("D2") == estimate
  })
}

test "syrup spoils a sample, and pollen doesn't" {
  (feed, estimate) = each(
    ("syrup", "Meadow clover 8000, unknown 2000"),
    ("pollen", "Meadow clover 8000, Orchard apple 2000"),
  )
  with_server(() => {
    crew = sampled_season()
    _ = created(post_feeding(crew, "H1", 3, 5, feed))
    _ = extract(owner(), 22, ["B"], into("D1", 10_000))
    expect crew.get("/drums/D1?estimate=true").text_at("status") == "clear"
    expect estimated("D1") == estimate
  })
}

test "a sample is spoiled by the hive that it left at the instant that it began" {
  with_server(() => {
    crew = sampled_season()
    expect crew.post("/hives", `{"tags":["H3"]}`).status() == 204
    _ = created(post_feeding(crew, "H3", 11, 12))
    _ = created(post_swap(crew, 5, "T", "H3"))
    _ = created(post_swap(crew, 11, "T", "H1"))
    record_weights(owner(), "T", [(11, 5_000), (21, 6_000)])
    _ = extract(owner(), 22, ["B"], into("D1", 10_000))
    expect estimated("D1") == "Meadow clover 8000, Orchard apple 2000"
  })
}

test "a sample is spoiled by the hive that it went on at the instant that it ended" {
  with_server(() => {
    crew = sampled_season()
    _ = created(post_feeding(crew, "H1", 22, 23))
    _ = created(post_swap(crew, 11, "T", "H2"))
    _ = created(post_swap(crew, 22, "T", "H1"))
    record_weights(owner(), "T", [(11, 5_000), (22, 6_000)])
    _ = extract(owner(), 22, ["B"], into("D1", 10_000))
    expect estimated("D1") == "Meadow clover 8000, Orchard apple 2000"
  })
}

test "a weighing at an extraction ends one sample, and the next starts empty" {
  with_server(() => {
    crew = sampled_season()
    for day in [1, 11] { _ = created(post_swap(crew, day, "T", "H1")) }
    record_weights(owner(), "T", [(1, 5_000), (11, 9_000), (21, 7_000)])
    _ = created(post_extraction(crew, 11, ["T"], [into("D2", 4_000)]))
    _ = extract(owner(), 22, ["B"], into("D1", 8_000))
    expect estimated("D1") == "Meadow clover 5000, Orchard apple 3000"
  })
}

test "a drum with two fills of a box has the samples of both" {
  with_server(() => {
    crew = sampled_season()
    _ = created(post_extraction(crew, 11, ["B"], [into("D1", 2_000)]))
    _ = created(post_swap(crew, 11, "B", "H2"))
    _ = created(post_extraction(crew, 22, ["B"], [into("D1", 8_000, top_up: true)]))
    expect estimated("D1") == "Meadow clover 8000, Orchard apple 2000"
  })
}
