import keys
import server/scenarios { TestClient }
import ./scenes {
  bad_field, created, equipped_crew, estimated, extract, into, measured, owner, post_weighing,
  record_weights, server_keys, with_server,
}
import ./seasons { two_crews }

with scenarios
with Keys, keys.KeyChecks = server_keys()

test "a known box has one weight at a time" {
  with_server(() => {
    crew = equipped_crew()
    id = created(post_weighing(crew, 1, "B1", 5_000))
    _ = created(post_weighing(crew, 1, "B2", 7_000))
    expect post_weighing(crew, 1, "B1", 6_000).status() == 409
    expect bad_field(post_weighing(crew, 1, "B9", 5_000)) == "box"
    expect bad_field(post_weighing(crew, 2, "B1", 0)) == "grams"
    expect crew.get("/weighings?box=B2").int_at("items.0.grams") == 7_000

    expect owner().delete("/weighings/{id}").status() == 204
    expect crew.get("/weighings?box=B1").int_at("items.size") == 0
  })
}

test "a weight that rises and falls each day turns no apple into clover" {
  with_server(() => {
    (north, _) = two_crews()
    record_weights(north, "B", [(11, 15_000)])
    for day in 11..41 {
      _ = created(post_weighing(north, day, "B", 15_500, hour: 18))
      record_weights(north, "B", [(day + 1, 15_000)])
    }

    _ = extract(north, 42, ["B"], into("D1", 10_000))
    _ = extract(north, 42, ["C"], into("D2", 12_000))
    expect measured("D1") == "Orchard apple 10000"
    expect estimated("D2") == "Orchard apple 10000, unknown 2000"
  })
}

test "a loss comes off the newest honey, unless it's weighed after the extraction" {
  (on_16th, shares) = each(
    (15_000, "Orchard apple 6000, Meadow clover 3000"),
    (8_000, "Meadow clover 6000, Orchard apple 3000"),
  )
  with_server(() => {
    (north, _) = two_crews()
    record_weights(north, "B", [(11, 11_000), (16, on_16th), (21, 14_000)])
    _ = extract(north, 22, ["B"], into("D1", 9_000))
    expect measured("D1") == shares

    record_weights(north, "B", [(25, 5_000)])
    _ = extract(north, 22, ["C"], into("D2", 9_000))
    expect measured("D1") == shares and estimated("D2") == shares

    listed = north.get("/weighings?box=B")
    expect listed.int_at("items.1.grams") == 11_000 and listed.int_at("items.2.grams") == on_16th
  })
}

test "nobody may record a weight that's under half the box's empty weight" {
  with_server(() => {
    (north, _) = two_crews()
    record_weights(north, "B", [(11, 13_000), (21, 15_000)])
    expect bad_field(post_weighing(north, 12, "B", 1_300)) == "grams"
    expect bad_field(post_weighing(owner(), 12, "B", 2_499)) == "grams"
    _ = extract(north, 22, ["B"], into("D1", 10_000))
    expect measured("D1") == "Orchard apple 8000, Meadow clover 2000"
    _ = created(post_weighing(north, 12, "C", 2_500))

    expect owner().put("/boxes/C", `{"empty_grams":5001}`).status() == 204
    expect bad_field(post_weighing(north, 13, "C", 2_500)) == "grams"
    _ = created(post_weighing(north, 13, "C", 2_501))
  })
}

test "what a refilled box holds after an hour or less on a hive is unknown, and is no sample" {
  minute = each(0, 1, 60, 61)
  shares = if minute == 61 { "Meadow clover 4000" } else { "unknown 3000, Meadow clover 1000" }
  with_server(() => {
    (north, _) = two_crews()
    _ = extract(north, 10, ["B"], into("D0", 7_000))
    _ = created(scenes.post_swap(north, 12, "B", "H1"))
    _ = created(post_weighing(north, 12, "B", 8_000, minute: minute))
    record_weights(north, "B", [(21, 9_000)])
    _ = extract(north, 22, ["B"], into("D1", 4_000))
    _ = extract(north, 22, ["C"], into("D2", 4_000))
    expect measured("D1") == shares and estimated("D2") == shares
  })
}

type Minutes = Int where 1 <= it <= 40

test "that hour is all of a box's time on hives, and only follows an extraction" (
  stays: [Minutes; 3],
  is_weighed_empty: Bool,
) {
  set_time_limit(5m)
  with_server(() => {
    (north, _) = two_crews()
    _ = extract(north, 10, ["B"], into("D0", 7_000))
    if is_weighed_empty { record_weights(north, "B", [(11, 5_000)]) }
    for at, minutes in stays {
      _ = created(scenes.post_swap(north, 12 + at, "B", "H{1 + at % 2}"))
      _ = created(scenes.post_swap(north, 12 + at, "B", none, minute: minutes))
    }

    record_weights(north, "B", [(21, 8_000)])
    _ = extract(north, 22, ["B"], into("D1", 3_000))
    _ = extract(north, 22, ["C"], into("D2", 3_000))
    is_gain = is_weighed_empty or stays.sum(minutes => Int(minutes)) > 60
    shares = if is_gain { "Meadow clover 3000" } else { "unknown 3000" }
    expect measured("D1") == shares and estimated("D2") == shares
  })
}
