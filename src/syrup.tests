import ./fixtures { day, new_box, place }

// A box that's on H1 from day 10, and on H2 from day 20.
fn swapped_box() -> Fill {
  var fill = new_box()
  place(edit fill, 20, "H2")
  place(edit fill, 10, "H1")
  fill
}

fn fed(hive: Str, from: Int, until: Int?) -> Field {
  var field = Field {}
  field.syrup_by_hive[hive] = [
    history.Feeding { id: 7, starts_at: day(from), ends_at: until.map(last => day(last)) },
  ]
  field
}

fn is_exposed(fill: Fill, field: Field) -> Bool { not exposures(fill, field).is_empty() }

test "an exposure is the time that a stay and a feeding share" {
  expect exposures(swapped_box(), fed("H1", 15, 30))
    == [Exposure { box: "B1", hive: "H1", feeding_id: 7, from: day(15), until: day(20) }]
}

test "feeding before, after or elsewhere doesn't count" {
  expect not is_exposed(swapped_box(), fed("H1", 0, 9))
  expect not is_exposed(swapped_box(), fed("H1", 21, none))
  expect not is_exposed(swapped_box(), fed("H2", 51, 60))
  expect not is_exposed(swapped_box(), fed("H3", 0, none))
}

test "a feeding that only touches a stay counts" {
  expect is_exposed(swapped_box(), fed("H1", 0, 10))
  expect is_exposed(swapped_box(), fed("H1", 20, 25))
  expect is_exposed(swapped_box(), fed("H1", 15, 15))
}

test "a feeder that was never taken off is still feeding" {
  expect is_exposed(swapped_box(), fed("H2", 0, none))
}

test "syrup carries through an extraction" {
  emptied = Fill { ..swapped_box(), emptied_at: day(30) }
  expect exposures(emptied, fed("H2", 25, 30))
    == [Exposure { box: "B1", hive: "H2", feeding_id: 7, from: day(25), until: day(30) }]
}

test "going back on a hive clears the syrup before an extraction, and not the syrup after it" {
  var refilled = Fill { ..swapped_box(), emptied_at: day(30), cleared_at: day(30) }
  place(edit refilled, 40, "H1")
  expect not is_exposed(refilled, fed("H2", 25, 30))
  expect is_exposed(refilled, fed("H2", 25, 31))
}
