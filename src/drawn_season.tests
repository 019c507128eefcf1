// Sends drawn records to the server in any order, erases some, and compares its shares with those
// of a ledger that walks through the days. This covers the SQL, which no claim can see.
import json { Json }
import keys
import server/scenarios { Reply }
import ./scenes { Pick, created, erase, owner, server_keys, with_server }

with scenarios
with Keys, keys.KeyChecks = server_keys()

// With so few days, records often fall at the same instant.
const last_day = 9

type Day = Int where 1 <= it <= last_day
type Either = Int where 1 <= it <= 2
type Kilos = Int where 1 <= it <= 20
type Flower = apple | clover

data Bloom { site: Either, flower: Flower, from: Day, days: Day }
data Move { day: Day, hive: Either, site: Either }
data Swap { day: Day, box: Either, hive: Either? }
data Weighing { day: Day, box: Either, kilos: Kilos }
data Extraction { day: Day, boxes: Choice, drums: Choice, kilos: Kilos }

type Choice = first | second | both

fn Choice.numbers(self) -> List<Int> {
  match self {
    :first => [1]
    :second => [2]
    :both => [1, 2]
  }
}

// Drum 2 gets twice as much as drum 1.
fn Extraction.grams_into(self, drum: Int) -> Int {
  if @drums.numbers().has(drum) { @kilos * 500 * drum } else { 0 }
}

// The records are kept by their ids.
data Ledger {
  blooms: Map<Int, Bloom> = Map(),
  moves: Map<Int, Move> = Map(),
  swaps: Map<Int, Swap> = Map(),
  weighings: Map<Int, Weighing> = Map(),
  extractions: Map<Int, Extraction> = Map(),
  empty_kilos: [Int; 2] = [5, 5],
}

// ## The shares that README.md describes, with no rounding

// Unknown honey has neither.
data Origin { site_id: Int? = none, flower: Text? = none }
type Honey = Map<Origin, F64>

fn total(honey: Honey) -> F64 { honey.values().sum() }

fn add(edit honey: Honey, more: Honey, times: F64) {
  for origin, grams in more { honey.get_or_insert(origin, 0.0) += grams * times }
}

// `days` has where the box stood on each day that it spent on a hive.
fn brought_to(grams: F64, honey: Honey, days: [Origin]) -> Honey {
  gain = grams - total(honey)
  var after: Honey = Map()
  add(edit after, honey, times: if gain < 0.0 { grams / total(honey) } else { 1.0 })
  if gain > 0.0 {
    earners: List<Origin> = if days.is_empty() { [Origin {}] } else { copy days }
    for origin in earners { after.get_or_insert(origin, 0.0) += gain / F64(earners.size) }
  }

  after
}

fn Ledger.origin(self, hive: Int, day: Int) -> Origin {
  moves = @moves.values().filter(move => move.hive == hive and move.day <= day)
  latest = moves.max_by(move => move.day) else return Origin {}
  Origin { site_id: Int(latest.site), flower: @flower(latest.site, day) }
}

fn Ledger.flower(self, site: Int, day: Int) -> Text? {
  for _, bloom in @blooms {
    if bloom.site == site and bloom.from <= day < bloom.from + bloom.days {
      return bloom.flower.name
    }
  }

  none
}

fn Ledger.is_extracted(self, box: Int, day: Int) -> Bool {
  @extractions.any((_, record) => record.day == day and record.boxes.numbers().has(box))
}

// A box's honey is a stack of kilograms, so that the last to be gained is the first to be lost. On
// each day it's weighed, extracted and swapped, in that order, and then the bees work.
fn Ledger.box_honey(self, box: Int, on_day: Int) -> Honey {
  var stack = List<Honey>(), hive: Either? = none, days = List<Origin>(), is_measured = false
  for today in 1..=on_day {
    for _, weighing in @weighings {
      if weighing.box != box or weighing.day != today { continue }
      kilos = max(weighing.kilos - @empty_kilos[box - 1], 0)
      stack.truncate(kilos)
      stack.grow_to(kilos, brought_to(1_000.0, Map(), days))
      days.clear()
      is_measured = true
    }

    if today < on_day and @is_extracted(box, today) {
      stack.clear()
      days.clear()
      hive = none
      is_measured = true
    }

    for _, swap in @swaps {
      if swap.box == box and swap.day == today { hive = swap.hive }
    }

    if is_measured and hive is some(number) { days.push(@origin(number, today)) }
  }

  var honey: Honey = Map()
  for kilo in stack { add(edit honey, kilo, times: 1.0) }
  honey
}

fn Ledger.poured(self, record: Extraction, drum: Int) -> Honey {
  var boxes: Honey = Map(), honey: Honey = Map()
  for box in record.boxes.numbers() { add(edit boxes, @box_honey(box, record.day), times: 1.0) }
  grams = F64(record.grams_into(1) + record.grams_into(2))
  add(edit honey, brought_to(grams, boxes, days: []), times: F64(record.grams_into(drum)) / grams)
  honey
}

// Either end may be open.
data Period { from: Day? = none, days: Day? = none }

fn Period.until(self) -> Int? { @days.map(days => (@from else 1) + days) }
fn Period.has(self, day: Int) -> Bool { (@from else day) <= day < (@until() else (day + 1)) }

fn Ledger.drum_honey(self, drum: Int, period: Period = Period {}) -> Honey {
  var honey: Honey = Map()
  for _, record in @extractions {
    if period.has(record.day) { add(edit honey, @poured(record, drum), times: 1.0) }
  }

  honey
}

// ## Sending the records

type Erasable = bloom | move | swap | weighing | extraction

type Step =
  | weigh(Weighing)
  | swap(Swap)
  | move(Move)
  | bloom(Bloom)
  | extract(Extraction)
  | correct_box(Either, Kilos)
  | erase(Erasable, Pick)

// Expects the server to refuse a record just if it clashes with another, and otherwise keeps it.
fn keep<T: Owned>(edit records: Map<Int, T>, take record: T, reply: Reply, clashes: Bool) {
  if clashes { expect reply.status() == 409 } else { records[created(reply)] = record }
}

fn Ledger.record(edit self, step: Step) {
  match step {
    :weigh(new) => {
      clashes = @weighings.any((_, other) => other.box == new.box and other.day == new.day)
      reply = scenes.post_weighing(owner(), new.day, "B{new.box}", new.kilos * 1_000)
      if new.kilos * 2 < @empty_kilos[new.box - 1] {
        expect scenes.bad_field(reply) == "grams"
      } else {
        keep(edit @weighings, new, reply, clashes)
      }
    }
    :swap(new) => {
      clashes = @swaps.any((_, other) => other.box == new.box and other.day == new.day)
      hive = new.hive.map(number => "H{number}")
      keep(edit @swaps, new, scenes.post_swap(owner(), new.day, "B{new.box}", hive), clashes)
    }
    :move(new) => {
      clashes = @moves.any((_, other) => other.hive == new.hive and other.day == new.day)
      keep(edit @moves, new, scenes.post_move(owner(), new.day, ["H{new.hive}"], new.site), clashes)
    }
    :bloom(new) => {
      until = new.from + new.days
      clashes = any day in new.from..until { @flower(new.site, day) is not none }
      reply = scenes.post_bloom(owner(), new.site, new.flower.name, new.from, until)
      keep(edit @blooms, new, reply, clashes)
    }
    :extract(new) => {
      clashes = new.boxes.numbers().any(box => @is_extracted(box, new.day))
      boxes = new.boxes.numbers().map(box => "B{box}")
      drums = new.drums.numbers().map(drum => {
        scenes.into("D{drum}", new.grams_into(drum), top_up: @drum_grams(drum) > 0)
      })

      keep(edit @extractions, new, scenes.post_extraction(owner(), new.day, boxes, drums), clashes)
    }
    :correct_box(box, kilos) => {
      body = json.object().put("empty_grams", kilos * 1_000).finish()
      expect owner().put("/boxes/B{box}", body).status() == 204
      @empty_kilos[box - 1] = kilos
    }
    :erase(:bloom, pick) => erase(edit @blooms, "blooms", pick)
    :erase(:move, pick) => erase(edit @moves, "moves", pick)
    :erase(:swap, pick) => erase(edit @swaps, "swaps", pick)
    :erase(:weighing, pick) => erase(edit @weighings, "weighings", pick)
    :erase(:extraction, pick) => erase(edit @extractions, "extractions", pick)
  }
}

fn Ledger.drum_grams(self, drum: Int) -> Int {
  @extractions.values().sum(record => record.grams_into(drum))
}

// ## Comparing the replies

data Shown is Json { source: Text, site_id: Int?, site: Text?, flower: Text?, grams: Int }

const site_names: List<Text> = ["Orchard", "Meadow"]

// Each time that the server rounds a share, it moves by less than a gram.
fn expect_shares(listed: Str, expected: Honey, roundings: Int) {
  shares = json.decode<List<Shown>>(listed)
  expect F64(shares.sum(share => share.grams)) == total(expected).round()

  var missing = copy expected
  for Shown { source, site_id, site, flower, grams } in shares {
    expect source == if site_id is none { "unknown" } else { "site" }
    expect site == site_id.map(id => copy site_names[id - 1])
    origin = Origin { site_id, flower }
    expect (expected.get(origin) else 0.0) > 0.0
    missing[origin] -= F64(grams)
  }

  expect missing.all((_, grams) => grams.abs() <= F64(roundings))
}

// A pour's shares are rounded at each weighing, in the tank, and as the first drum is drawn.
fn Ledger.roundings(self) -> Int { @weighings.size + 2 * @extractions.size }

fn Ledger.expect_same_shares(self) {
  for id, record in @extractions {
    traced = owner().get("/extractions/{id}/boxes")
    for at, box in record.boxes.numbers() {
      honey = @box_honey(box, record.day)
      expect F64(traced.int_at("items.{at}.weighed_grams")) == total(honey).round()
      expect_shares(traced.json_at("items.{at}.sources"), honey, @weighings.size)
    }
  }

  for drum in 1..=2 {
    reply = owner().get("/drums/D{drum}")
    if @drum_grams(drum) == 0 {
      expect reply.status() == 404
      continue
    }

    expect reply.int_at("grams") == @drum_grams(drum)
    expect_shares(reply.json_at("sources"), @drum_honey(drum), @roundings())
  }
}

// Drawn records alone would seldom give a site any honey, so they're added to this season.
const opening: List<Step> = [
  :bloom(Bloom { site: 1, flower: :apple, from: 1, days: 2 }),
  :bloom(Bloom { site: 2, flower: :clover, from: 5, days: 6 }),
  :move(Move { day: 1, hive: 1, site: 1 }),
  :move(Move { day: 4, hive: 1, site: 2 }),
  :move(Move { day: 3, hive: 2, site: 2 }),
  :swap(Swap { day: 2, box: 1, hive: 1 }),
  :swap(Swap { day: 2, box: 2, hive: 2 }),
  :weigh(Weighing { day: 2, box: 1, kilos: 5 }),
  :weigh(Weighing { day: 2, box: 2, kilos: 6 }),
  :weigh(Weighing { day: 6, box: 1, kilos: 16 }),
  :extract(Extraction { day: 6, boxes: :first, drums: :first, kilos: 19 }),
  :swap(Swap { day: 7, box: 1, hive: 1 }),
  :weigh(Weighing { day: 8, box: 2, kilos: 13 }),
  :weigh(Weighing { day: 9, box: 1, kilos: 12 }),
  :extract(Extraction { day: 9, boxes: :both, drums: :both, kilos: 11 }),
]

test "every box and drum has the shares that its days give it" (drawn: [Step; 20]) {
  set_time_limit(10m)
  with_server(() => {
    _ = scenes.equipped_crew()
    var ledger = Ledger {}
    for step in opening { ledger.record(step) }
    for step in drawn {
      ledger.record(step)
      ledger.expect_same_shares()
    }
  })
}

// ## The owner's reports

type Dollars = Int where 1 <= it <= 100
data Payment { day: Day, site: Either, is_cost: Bool, dollars: Dollars }

fn grams_where(honey: Honey, is_wanted: fn(Origin) -> Bool) -> F64 {
  honey.map((origin, grams) => if is_wanted(origin) { grams } else { 0.0 }).sum()
}

fn Ledger.expect_same_clover(self) {
  id = created(owner().post("/requirements", `{"buyer":"Acme","flower":"clover","min_percent":50}`))
  assessed = owner().get("/requirements/{id}/drums")
  expect assessed.int_at("items.size") == [1, 2].count(drum => @drum_grams(drum) > 0)
  for at in 0..assessed.int_at("items.size") {
    drum = if assessed.text_at("items.{at}.drum") == "D1" { 1 } else { 2 }
    shown = assessed.int_at("items.{at}.flower_grams")
    clover = grams_where(@drum_honey(drum), origin => origin.flower == "clover")
    expect (F64(shown) - clover).abs() <= F64(site_names.size * @roundings())
    expect assessed.text_at("items.{at}.verdict")
      == if shown * 2 >= @drum_grams(drum) { "meets" } else { "short" }
  }
}

// Clover sells for a cent a gram, and any other honey for half that.
fn Ledger.expect_same_returns(self, payments: [Payment], period: Period) {
  var path = "/returns?bulk_cents_per_kg=500"
  if period.from is some(day) { path += "&from={scenes.may(day)}" }
  if period.until() is some(day) { path += "&until={scenes.may(day)}" }
  report = owner().get(path)

  var honey = @drum_honey(1, period)
  add(edit honey, @drum_honey(2, period), times: 1.0)

  // A site has a share for each flower, and one with none.
  slack = F64((Flower.all.size + 1) * @roundings())
  var counted = report.int_at("unknown_grams")
  for at in 0..site_names.size {
    site = report.int_at("sites.{at}.site_id")
    grams = grams_where(honey, origin => origin.site_id == site)
    clover = grams_where(honey, origin => origin == Origin { site_id: site, flower: "clover" })
    shown = report.int_at("sites.{at}.saleable_grams")
    cents = report.int_at("sites.{at}.honey_cents")
    expect (F64(shown) - grams).abs() <= slack
    expect (F64(cents) - (grams + clover) / 2.0).abs() <= slack
    counted += shown

    books = payments.filter(payment => payment.site == site and period.has(payment.day))
    cost = books.filter(payment => payment.is_cost).sum(payment => payment.dollars * 100)
    income = books.filter(payment => not payment.is_cost).sum(payment => payment.dollars * 100)
    expect report.int_at("sites.{at}.cost_cents") == cost
    expect report.int_at("sites.{at}.income_cents") == income
    expect report.int_at("sites.{at}.net_cents") == cents + income - cost
  }

  expect F64(counted) == total(honey).round()
}

test "the owner's reports count that honey, and just the period's honey and payments" (
  drawn: [Step; 10],
  payments: [Payment; 6],
  periods: [Period; 3],
) {
  set_time_limit(10m)
  with_server(() => {
    _ = scenes.equipped_crew()
    var ledger = Ledger {}
    for step in opening + copy drawn[..] { ledger.record(step) }
    for Payment { day, site, is_cost, dollars } in payments {
      _ = created(
        scenes.post_payment(day, site, if is_cost { "cost" } else { "income" }, dollars * 100)
      )
    }

    prices = `{"items":[{"flower":"clover","cents_per_kg":1000}]}`
    expect owner().put("/prices", prices).status() == 204

    ledger.expect_same_clover()
    for period in periods { ledger.expect_same_returns(payments, period) }
  })
}
