// The seasons that the tests of the routes start from.
import json
import server/scenarios { Reply, TestClient }
import ./scenes {
  add_crew, created, equipped_crew, extract, into, may, post_bloom, post_feeding, post_move,
  post_swap, post_weighing, record_weights, status,
}

// Records a season up to May 21, with nothing extracted yet, and returns a member of the crew.
// - B1 is on H1. It gains 4 kg of apple in the Orchard, and then 6 kg of clover in the Meadow.
// - B2 is on H2, and gains 10 kg of clover in the Meadow.
// - B3 is on H2 as well, and is never weighed.
pub fn work_season() -> TestClient {
  crew = equipped_crew()
  _ = created(post_bloom(crew, 1, "apple", 1, 11))
  _ = created(post_bloom(crew, 2, "clover", 1, 31))
  _ = created(post_move(crew, 11, ["H1"], site_id: 2))
  _ = created(post_move(crew, 1, ["H1"], site_id: 1))
  _ = created(post_move(crew, 1, ["H2"], site_id: 2))
  for (box, hive) in [("B1", "H1"), ("B2", "H2"), ("B3", "H2")] {
    _ = created(post_swap(crew, 7, box, hive))
  }

  for box in ["B1", "B2"] {
    _ = created(post_weighing(crew, 7, box, 5_000))
    _ = created(post_weighing(crew, 17, box, 15_000))
  }

  crew
}

// ## From apple to clover

// H1 and H2 are in the Orchard's apple from May 1, and in the Meadow's clover from the 11th. The
// boxes weigh 5 kg when they're empty. Returns the crew that recorded this, which is account 2.
fn apple_then_clover(boxes: List<Text>) -> TestClient {
  crew = equipped_crew()
  new_boxes = json.object().put("tags", boxes).put("empty_grams", 5_000)
  expect crew.post("/boxes", new_boxes.finish()).status() == 204
  for (site_id, flower, day) in [(1, "apple", 1), (2, "clover", 11)] {
    _ = created(post_bloom(crew, site_id, flower, 1, 62))
    _ = created(post_move(crew, day, ["H1", "H2"], site_id))
  }

  crew
}

// Returns the crews North and South, which are accounts 2 and 3. North has recorded that on the
// 1st, box B goes on H1 and is weighed empty, and box C goes on H2 unweighed.
pub fn two_crews() -> (TestClient, TestClient) {
  north = apple_then_clover(["B", "C"])
  for (box, hive) in [("B", "H1"), ("C", "H2")] { _ = created(post_swap(north, 1, box, hive)) }
  record_weights(north, "B", [(1, 5_000)])
  (north, add_crew("south"))
}

// After `two_crews`, North fills D1 from B on May 22, with 7 kg of clover and 3 kg of apple.
pub fn fill_clover_drum() -> TestClient {
  (north, _) = two_crews()
  record_weights(north, "B", [(11, 8_000), (21, 15_000)])
  _ = extract(north, 22, ["B"], into("D1", 10_000))
  north
}

// Box S on H1 shows flows of 200 g and 800 g a day. Box B on H2 isn't weighed. Both come off on the
// 21st, and box T is spare.
pub fn sampled_season(b_goes_on: Int = 1, grams_on_11th: Int = 7_000) -> TestClient {
  crew = apple_then_clover(["S", "B", "T"])
  _ = created(post_swap(crew, 1, "S", "H1"))
  _ = created(post_swap(crew, b_goes_on, "B", "H2"))
  for box in ["S", "B"] { _ = created(post_swap(crew, 21, box, none)) }
  record_weights(crew, "S", [(1, 5_000), (11, grams_on_11th), (21, 15_000)])
  crew
}

// ## A held drum

// B1 and B2 are on H1 from the 1st to the 20th, and feeding 1 begins there on the 3rd. So
// D1, which extraction 1 fills, is held.
pub fn fill_held_drum(
  boxes: List<Text> = ["B1"],
  day: Int = 21,
  fed_until: Int? = 5,
) -> TestClient {
  crew = equipped_crew()
  _ = created(post_move(crew, 1, ["H1"], site_id: 2))
  for box in ["B1", "B2"] { _ = created(post_swap(crew, 1, box, "H1")) }
  _ = created(post_feeding(crew, "H1", 3, fed_until))
  _ = created(take_both_off(crew, 20))
  _ = extract(crew, day, boxes, into("D1", 12_000))
  expect status("D1") == "held"
  crew
}

pub fn take_both_off(client: TestClient, day: Int) -> Reply {
  client.post(
    "/swaps",
    `{"at":"` + may(day) + `","boxes":[{"box":"B1","hive":null},{"box":"B2","hive":null}]}`,
  )
}
