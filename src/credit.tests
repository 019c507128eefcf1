import ./history { Arrival, Bloom }
import ./fixtures { amounts, apple, bare_orchard, clover, day, new_box, place, season, weigh }

// A box that goes on H1 on day 10, and is weighed empty.
fn started_box() -> Fill {
  var fill = new_box()
  place(edit fill, 10, "H1")
  weigh(edit fill, 10, 0)
  fill
}

fn credited(fill: Fill) -> List<(Source, Int)> { amounts(weighed_honey(fill, season())) }

test "a gain across several stops is divided by the time at each" {
  var fill = started_box()
  weigh(edit fill, 50, 8_000)
  expect credited(fill) == [(apple, 2_000), (bare_orchard, 2_000), (clover, 4_000)]
}

test "weighings at each stop say what each gave, in whatever order they come" {
  var fill = started_box()
  weigh(edit fill, 50, 8_000)
  weigh(edit fill, 20, 7_000)
  weigh(edit fill, 30, 7_000)
  expect credited(fill) == [(apple, 7_000), (clover, 1_000)]
}

test "honey that the bees ate doesn't come back with a later gain" {
  var fill = started_box()
  weigh(edit fill, 20, 7_000)
  weigh(edit fill, 30, -40)
  weigh(edit fill, 50, 8_000)
  expect credited(fill) == [(clover, 8_000)]
}

test "a box follows the hive that it's on, and earns nothing in the shed" {
  var fill = started_box()
  place(edit fill, 15, none)
  place(edit fill, 25, "H2")
  weigh(edit fill, 40, 8_000)
  expect credited(fill) == [(apple, 2_000), (clover, 6_000)]
}

test "what a new box holds at its first weighing is unknown" {
  var fill = new_box()
  place(edit fill, 0, "H2")
  expect credited(fill) == []

  weigh(edit fill, 20, 3_000)
  weigh(edit fill, 30, 4_000)
  expect credited(fill) == [(Source.unknown, 3_000), (clover, 1_000)]
}

test "a gain is unknown if the box was on no hive, or its hive at no site" {
  var fill = new_box()
  if each(true, false) { place(edit fill, 0, "H1") }
  weigh(edit fill, 0, 0)
  weigh(edit fill, 10, 500)
  expect credited(fill) == [(Source.unknown, 500)]
}

test "an extraction empties a box and takes it off its hive" {
  var fill = Fill { ..started_box(), emptied_at: day(15) }
  weigh(edit fill, 15, 9_000)
  place(edit fill, 25, "H2")
  weigh(edit fill, 40, 3_000)
  weigh(edit fill, 51, 100)
  expect credited(fill) == [(clover, 3_000)]
}

// ## A model that walks through the season a day at a time

type Day = Int where 0 <= it < 12
type Few = Int where 0 <= it < 3
type Event = put_on(Few) | take_off | move(hive: Few, site: Few) | bloom(site: Few, flower: Few)

test "a gain is divided as a diary of the box's days would divide it" (events: List<(Day, Event)>) {
  var swaps = Map<Int, Int?>(), moves = Map<(Int, Int), Int>(), blooms = Map<(Int, Int), Text>()
  for (today, event) in events {
    match event {
      :put_on(hive) => swaps[today] = some(Int(hive))
      :take_off => swaps[today] = none
      :move(hive, site) => moves[(today, hive)] = site
      :bloom(site, flower) => blooms[(today, site)] = "flower {flower}"
    }
  }

  // The box gains 100 g on each day that it's on a hive.
  var expected = Map<Source, Int>(), on_hive: Int? = none, site_of = Map<Int, Int>()
  for today in 0..12 {
    if swaps.get(today) is some(hive) { on_hive = hive }
    for hive in 0..3 {
      if moves.get((today, hive)) is some(site) { site_of[hive] = site }
    }

    source: Source = if site_of.get(on_hive else continue) is some(site) {
      :site(site, blooms.get((today, site)))
    } else {
      :unknown
    }

    expected.get_or_insert(source, 0) += 100
  }

  var fill = new_box(), field = Field {}
  for today, hive in swaps { place(edit fill, today, hive.map(number => "H{number}")) }
  for (today, hive), site_id in moves {
    field.arrivals_by_hive.get_or_insert("H{hive}", []).push(Arrival { at: day(today), site_id })
  }

  for (today, site), flower in blooms {
    field.blooms_by_site.get_or_insert(site, [])
      .push(Bloom { flower, starts_at: day(today), ends_at: day(today + 1) })
  }

  weigh(edit fill, 0, 0)
  weigh(edit fill, 12, expected.values().sum())
  expect Map.of_pairs(amounts(weighed_honey(fill, field))) == expected
}
