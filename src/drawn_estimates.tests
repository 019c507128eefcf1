// Sends drawn records to the server in any order, erases some, and compares its estimates with
// those of a diary that walks through the days. src/drawn_season.tests checks the measured shares.
import json { Json }
import keys
import server/scenarios { Reply }
import ./scenes { Pick, created, erase, into, owner, server_keys, with_server }

with scenarios
with Keys, keys.KeyChecks = server_keys()

// With so few days, records often fall at the same instant.
type Day = Int where 1 <= it <= 9
type Either = Int where 1 <= it <= 2
type BoxNumber = Int where 1 <= it <= 3
type Kilos = Int where 1 <= it <= 20

data Move { day: Day, hive: Either, site: Either }
data Swap { day: Day, box: BoxNumber, hive: Either? }
data Weighing { day: Day, box: BoxNumber, kilos: Kilos }
data Feeding { day: Day, hive: Either, days: Either? }
data Extraction { day: Day, box: BoxNumber, other_box: BoxNumber, kilos: Kilos }

fn Extraction.boxes(self) -> List<Int> { Set.of([Int(@box), Int(@other_box)]).keys() }

// No other extraction has the same day and box.
fn Extraction.drums(self) -> List<Text> { ["D{@day}-{@box}", "E{@day}-{@box}"] }

// Each site has one bloom, as (site, flower, from, until).
const blooms: List<(Int, Text, Int, Int)> = [(1, "apple", 1, 3), (2, "clover", 5, 20)]
const empty_kilos = 5

data Diary {
  moves: Map<Int, Move> = Map(),
  swaps: Map<Int, Swap> = Map(),
  weighings: Map<Int, Weighing> = Map(),
  feedings: Map<Int, Feeding> = Map(),
  extractions: Map<Int, Extraction> = Map(),
}

// ## The estimate that README.md describes, with no rounding

fn Diary.last_swap(self, box: Int, day: Int) -> Swap? {
  @swaps.values()
    .filter(swap => swap.box == box and swap.day <= day)
    .sorted_by(swap => swap.day)
    .pop()
}

fn Diary.is_extracted(self, box: Int, day: Int) -> Bool {
  @extractions.any((_, record) => record.day == day and record.boxes().has(box))
}

// The hive that the box spent the day on. It's weighed, extracted and swapped before the day
// begins.
fn Diary.hive(self, box: Int, day: Int) -> Either? {
  swap = try @last_swap(box, day)
  if any since in swap.day + 1..=day { @is_extracted(box, since) } { none } else { swap.hive }
}

fn Diary.site(self, box: Int, day: Int) -> Int? {
  hive = try @hive(box, day)
  moves = @moves.values().filter(move => move.hive == hive and move.day <= day)
  Int((try moves.max_by(move => move.day)).site)
}

// As the day begins, the box is on both the hive that it leaves and the one that it goes to.
fn Diary.meets_syrup(self, box: Int, day: Int) -> Bool {
  @feedings.any((_, fed) => {
    fed.day <= day <= fed.day + (fed.days else 0)
      and [day - 1, day].any(each => @last_swap(box, each)?.hive == fed.hive)
  })
}

fn Diary.weighed_kilos(self, box: Int, day: Int) -> Int? {
  weighings = @weighings.values()
  weighing = try weighings.first_where(each => each.box == box and each.day == day)
  max(weighing.kilos - empty_kilos, 0)
}

// How much of that day's weighed honey the box still had at each weighing until it was extracted.
fn Diary.kept_kilos(self, box: Int, day: Int) -> Int? {
  var kept = try @weighed_kilos(box, day)
  for later in day..=9 {
    if @weighed_kilos(box, later) is some(kilos) { kept = min(kept, kilos) }
    if @is_extracted(box, later) { break }
  }

  kept
}

data Span { from: Int, until: Int, gain_kilos: Int }

// The measured span that this day is in.
fn Diary.span(self, box: Int, day: Int) -> Span? {
  var start: (Int, Int)? = none
  for today in 1..=9 {
    if @kept_kilos(box, today) is some(kilos) {
      if start is some((from, had)) and from <= day < today {
        return Span { from, until: today, gain_kilos: kilos - had }
      }

      start = (today, kilos)
    }

    if @is_extracted(box, today) { start = (today, 0) }
  }

  none
}

fn Diary.flow(self, site: Int, day: Int) -> F64 {
  rates = [1, 2, 3].filter(box => @site(box, day) == site).filter_map(box => {
    Span { from, until, gain_kilos } = try @span(box, day)
    if any instant in from..=until { @meets_syrup(box, instant) } { return none }
    days_on_hives =
      List.filled_by(until - from, past => from + past).count(each => @hive(box, each) is not none)
    some(F64(gain_kilos * 1_000) / F64(days_on_hives))
  })

  if rates.is_empty() { 0.0 } else { rates.sum() / F64(rates.size) }
}

// Unknown honey has neither.
data Origin { site_id: Int? = none, flower: Text? = none }
type Honey = Map<Origin, F64>

fn Diary.expected(self, record: Extraction) -> Honey {
  var honey: Honey = Map()
  for box in record.boxes() {
    for day in reverse 1..Int(record.day) {
      if @span(box, day) is none and @site(box, day) is some(site_id) {
        (_, name, from, until) = blooms[site_id - 1]
        flower: Text? = if from <= day < until { name } else { none }
        honey.get_or_insert(Origin { site_id, flower }, 0.0) += @flow(site_id, day)
      }

      if @is_extracted(box, day) { break }
    }
  }

  honey
}

// ## Sending the records

type Erasable = move | swap | weighing | feeding | extraction

type Step =
  | weigh(Weighing)
  | swap(Swap)
  | move(Move)
  | feed(Feeding)
  | extract(Extraction)
  | erase(Erasable, Pick)

// src/drawn_season.tests checks which records clash.
fn keep<T: Owned>(edit records: Map<Int, T>, take record: T, reply: Reply) {
  if reply.status() != 409 { records[created(reply)] = record }
}

fn Diary.record(edit self, step: Step) {
  match step {
    :weigh(new) => {
      reply = scenes.post_weighing(owner(), new.day, "B{new.box}", new.kilos * 1_000)
      if new.kilos * 2 < empty_kilos {
        expect scenes.bad_field(reply) == "grams"
      } else {
        keep(edit @weighings, new, reply)
      }
    }
    :swap(new) => {
      hive = new.hive.map(number => "H{number}")
      keep(edit @swaps, new, scenes.post_swap(owner(), new.day, "B{new.box}", hive))
    }
    :move(new) =>
      keep(edit @moves, new, scenes.post_move(owner(), new.day, ["H{new.hive}"], new.site))
    :feed(new) => {
      until = new.day + (new.days else 0)
      keep(edit @feedings, new, scenes.post_feeding(owner(), "H{new.hive}", new.day, until))
    }
    :extract(new) => {
      boxes = new.boxes().map(box => "B{box}")
      drums = [into(new.drums()[0], new.kilos * 1_000), into(new.drums()[1], 777)]
      keep(edit @extractions, new, scenes.post_extraction(owner(), new.day, boxes, drums))
    }
    :erase(:move, pick) => erase(edit @moves, "moves", pick)
    :erase(:swap, pick) => erase(edit @swaps, "swaps", pick)
    :erase(:weighing, pick) => erase(edit @weighings, "weighings", pick)
    :erase(:feeding, pick) => erase(edit @feedings, "feedings", pick)
    :erase(:extraction, pick) => erase(edit @extractions, "extractions", pick)
  }
}

// ## Comparing the replies

data Shown is Json { site_id: Int?, flower: Text?, grams: Int }
data ShownEstimate is Json { sources: List<Shown> }
data ShownDrum is Json { tag: Text, grams: Int, sources: List<Shown>, estimate: ShownEstimate }

fn grams_of(shares: [Shown], origin: Origin) -> Int {
  shares
    .filter(share => Origin { site_id: share.site_id, flower: share.flower } == origin)
    .sum(share => share.grams)
}

// Expected honey is rounded twice as it's added up, once as it shrinks, and once as it's drawn.
const roundings = 4.0

fn expect_estimates(drums: [ShownDrum], expected: Honey) {
  unknown = F64(drums.sum(drum => grams_of(drum.sources, Origin {})))
  whole = max(unknown, expected.values().sum())
  for drum in drums {
    expect drum.estimate.sources.sum(share => share.grams) == drum.grams
    origins = (drum.sources + drum.estimate.sources).map(share => Origin {
      site_id: share.site_id,
      flower: share.flower,
    })

    for origin in origins + expected.keys() {
      if origin == Origin {} { continue }
      added = grams_of(drum.estimate.sources, origin) - grams_of(drum.sources, origin)
      met = expected.get(origin) else 0.0
      if met == 0.0 {
        expect added == 0
      } else {
        exact = F64(grams_of(drum.sources, Origin {})) * met / whole
        expect added >= 0 and (F64(added) - exact).abs() < roundings
      }
    }
  }
}

fn Diary.expect_same_estimates(self) {
  listed = json.decode<List<ShownDrum>>(owner().get("/drums?estimate=true").json_at("items"))
  for _, record in @extractions {
    drums = listed.filter(drum => record.drums().has(drum.tag))
    expect drums.size == 2
    expect_estimates(drums, @expected(record))

    // A drum by itself is given fewer samples than a page is.
    expect json.decode<ShownDrum>(owner().get("/drums/{drums[0].tag}?estimate=true").body)
      == drums[0]
  }
}

// Drawn records alone would seldom have a sample beside an unweighed box.
const opening: List<Step> = [
  :move(Move { day: 1, hive: 1, site: 1 }),
  :move(Move { day: 2, hive: 2, site: 1 }),
  :move(Move { day: 4, hive: 1, site: 2 }),
  :move(Move { day: 5, hive: 2, site: 2 }),
  :swap(Swap { day: 1, box: 1, hive: 1 }),
  :swap(Swap { day: 1, box: 2, hive: 2 }),
  :swap(Swap { day: 2, box: 3, hive: 1 }),
  :weigh(Weighing { day: 1, box: 1, kilos: 5 }),
  :weigh(Weighing { day: 1, box: 2, kilos: 6 }),
  :weigh(Weighing { day: 4, box: 1, kilos: 7 }),
  :weigh(Weighing { day: 9, box: 1, kilos: 16 }),
  :weigh(Weighing { day: 8, box: 2, kilos: 13 }),
  :extract(Extraction { day: 6, box: 3, other_box: 3, kilos: 9 }),
  :swap(Swap { day: 6, box: 3, hive: 2 }),
  :extract(Extraction { day: 9, box: 2, other_box: 3, kilos: 11 }),
]

test "every drum has the estimate that its days give it" (drawn: [Step; 12]) {
  set_time_limit(10m)
  with_server(() => {
    _ = scenes.equipped_crew()
    for (site, flower, from, until) in blooms {
      _ = created(scenes.post_bloom(owner(), site, flower, from, until))
    }

    var diary = Diary {}
    for step in opening { diary.record(step) }
    for step in drawn {
      diary.record(step)
      diary.expect_same_estimates()
    }
  })
}
