import ./fixtures { day }

test "a change to any part of the evidence changes its fingerprint" {
  seen = Exposure { box: "B1", hive: "H1", feeding_id: 1, from: day(3), until: day(5) }
  other = each(
    Exposure { ..seen, box: "B2" },
    Exposure { ..seen, hive: "H2" },
    Exposure { ..seen, feeding_id: 2 },
    Exposure { ..seen, from: day(3) - 1us },
    Exposure { ..seen, until: day(5) + 1us },
  )

  expect of(1, [other]) != of(1, [seen])
  expect of(1, [seen, other]) != of(1, [seen])
}
