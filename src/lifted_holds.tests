// Only an owner's request can make a held drum saleable. src/drawn_holds.tests tries that for
// drawn records.
import json
import keys
import tasks
import server/scenarios { Reply, TestClient }
import ./scenes {
  created, extract, into, may, owner, post_extraction, post_feeding, post_feeding_end, post_swap,
  refused, review, server_keys, status, with_server,
}
import ./seasons { fill_held_drum, take_both_off }

with scenarios
with Keys, keys.KeyChecks = server_keys()

fn expect_lifts_hold(drum: Str, send: fn() -> Reply) {
  reply = refused(409, send)
  expect reply.text_at("code") == "lifts_hold"
  expect reply.text_at("error")
    == "that would lift the hold on drum {drum}, so the owner has to record this"
}

test "only an owner may record that a held drum's box came off before the feeding" {
  is_first_owner = each(true, false)
  with_server(() => {
    crew = fill_held_drum()
    expect_lifts_hold("D1", () => take_both_off(crew, 2))

    sender = if is_first_owner { owner() } else { scenes.add_account("cy", "owner") }
    _ = created(take_both_off(sender, 2))
    expect status("D1") == "clear"
  })
}

test "only an owner may end a feeding before a held drum's box went on" {
  with_server(() => {
    crew = fill_held_drum(fed_until: none)
    _ = created(post_swap(crew, 22, "B1", "H1"))
    _ = extract(crew, 30, ["B1"], into("D2", 12_000))
    expect status("D2") == "held"
    expect_lifts_hold("D2", () => post_feeding_end(crew, 1, 5))

    expect post_feeding_end(owner(), 1, 5).status() == 204
    expect status("D2") == "clear" and status("D1") == "held"
  })
}

test "only an owner may record the refill that stops syrup from carrying into a drum" {
  with_server(() => {
    crew = fill_held_drum()
    _ = extract(crew, 30, ["B1"], into("D2", 12_000))
    expect status("D2") == "held"
    expect_lifts_hold("D2", () => post_swap(crew, 22, "B1", "H1"))

    _ = created(post_swap(owner(), 22, "B1", "H1"))
    expect status("D2") == "clear"
  })
}

test "only an owner may record the extraction that took a held drum's syrup" {
  with_server(() => {
    crew = fill_held_drum(day: 30)
    _ = created(post_swap(crew, 22, "B1", "H1"))
    expect status("D1") == "held"
    expect_lifts_hold("D1", () => post_extraction(crew, 21, ["B1"], [into("D2", 12_000)]))
    expect crew.get("/drums/D2").status() == 404

    _ = extract(owner(), 21, ["B1"], into("D2", 12_000))
    expect status("D1") == "clear" and status("D2") == "held"
  })
}

test "only an owner may take a drum back to what was released" {
  with_server(() => {
    crew = fill_held_drum()
    review("D1", "release")
    _ = extract(crew, 23, ["B2"], into("D1", 12_000, top_up: true))
    expect status("D1") == "held"
    expect_lifts_hold("D1", () => post_swap(crew, 2, "B2", none))

    _ = created(post_swap(owner(), 2, "B2", none))
    expect status("D1") == "released"
  })
}

test "a crew may clear one of a held drum's boxes, but not the last" {
  with_server(() => {
    crew = fill_held_drum(["B1", "B2"])
    _ = created(post_swap(crew, 2, "B1", none))
    expect status("D1") == "held"
    expect_lifts_hold("D1", () => post_swap(crew, 2, "B2", none))
  })
}

test "two crews can't lift a hold between them at the same time" {
  set_time_limit(5m)
  with_server(() => {
    crews = [fill_held_drum(["B1", "B2"]), scenes.add_crew("bo")]
    replies =
      simulate(only: [], () => tasks.map_index(2, i => post_swap(crews[i], 2, "B{i + 1}", none)))

    expect replies.map(reply => reply.status()).sorted() == [201, 409]
    expect replies.any(reply => reply.contains("lifts_hold"))
    expect status("D1") == "held"
  })
}

test "a crew may hold a released drum again, or clear it" {
  with_server(() => {
    crew = fill_held_drum()
    review("D1", "release")
    _ = created(post_swap(crew, 4, "B1", none))
    expect status("D1") == "held"

    review("D1", "release")
    _ = created(post_swap(crew, 2, "B1", none))
    expect status("D1") == "clear"
  })
}

test "a request that's wrong in another way gets that error, and a retry is refused again" {
  with_server(() => {
    crew = fill_held_drum(day: 30)
    _ = created(post_swap(crew, 22, "B1", "H1"))
    expect post_extraction(crew, 21, ["B1"], [into("D1", 12_000)]).text_at("code") == "tag_taken"
    expect post_swap(crew, 2, "B1", "H9").text_at("code") == "unknown_tag"

    retrying = crew.with_header("idempotency-key", "k")
    for _ in 0..2 { expect_lifts_hold("D1", () => take_both_off(retrying, 2)) }
  })
}

test "a large extraction is judged by all of its boxes" {
  with_server(() => {
    crew = fill_held_drum()
    others = List.filled_by(250, number => "B1-{number}")
    expect crew.post("/boxes", json.object().put("tags", others).put("empty_grams", 1).finish())
        .status()
      == 204

    // In the order of their tags, B1 is the first box and B2 is the last.
    _ = created(post_extraction(crew, 22, others + ["B1", "B2"], [into("D2", 12_000)]))
    review("D2", "release")
    _ = created(post_swap(crew, 20, "B1-0", "H2"))
    _ = created(post_feeding(crew, "H2", 22, 22))
    expect_lifts_hold("D2", () => post_swap(crew, 21, "B1-0", none))

    _ = created(post_extraction(crew, 23, others[1..] + ["B2"], [into("D3", 12_000)]))
    expect_lifts_hold("D3", () => post_swap(crew, 22, "B2", "H1", hour: 1))
  })
}

// ## A crew's erasures

test "only an owner may erase the feeding or the swap that holds a drum" {
  path = each("/feedings/1", "/swaps/1")
  with_server(() => {
    crew = fill_held_drum()
    expect_lifts_hold("D1", () => crew.delete(path))
    expect scenes.add_crew("bo").delete(path).status() == 403

    expect owner().delete(path).status() == 204
    expect status("D1") == "clear"
  })
}

test "a crew may erase a released or rejected drum's syrup" {
  path = each("/feedings/1", "/swaps/1")
  (decision, expected) = each(("release", "clear"), ("reject", "rejected"))
  with_server(() => {
    crew = fill_held_drum()
    review("D1", decision)
    expect crew.delete(path).status() == 204
    expect status("D1") == expected
  })
}

test "only an owner may erase the syrup that was recorded after a release" {
  with_server(() => {
    crew = fill_held_drum()
    review("D1", "release")
    id = created(post_feeding(crew, "H1", 7, 8))
    expect_lifts_hold("D1", () => crew.delete("/feedings/{id}"))
  })
}

test "two crews can't lift a hold by erasing their feedings at the same time" {
  set_time_limit(5m)
  with_server(() => {
    crews = [fill_held_drum(), scenes.add_crew("bo")]
    _ = created(post_feeding(crews[1], "H1", 7, 8))
    replies =
      simulate(only: [], () => tasks.map_index(2, i => crews[i].delete("/feedings/{i + 1}")))

    expect replies.map(reply => reply.status()).sorted() == [204, 409]
    expect status("D1") == "held"
  })
}

// ## A crew's record that's already on its way

// Each of these leaves D1 held for B1's syrup alone, which it wasn't before.
type Rival = extraction | feeding | swap | erasure | other_feeding_ended

fn Rival.prepare(self, crew: TestClient) {
  _ = created(post_swap(crew, 1, "B1", "H1"))
  if self != :feeding { _ = created(post_feeding(crew, "H1", 3, 5)) }
  if self is :swap | :erasure { _ = created(post_swap(crew, 1, "B1", none, hour: 1)) }
  if self == :other_feeding_ended {
    _ = created(post_feeding(crew, "H2", 3, none))
    _ = created(post_swap(crew, 9, "B2", "H2"))
  }

  if self != :extraction {
    _ = created(post_extraction(crew, 21, ["B1", "B2"], [into("D1", 12_000)]))
  }
}

fn Rival.send(self, crew: TestClient) -> Reply {
  match self {
    :extraction => post_extraction(crew, 21, ["B1"], [into("D1", 12_000)])
    :feeding => post_feeding(crew, "H1", 3, 5)
    :swap => post_swap(owner(), 1, "B1", "H1", hour: 2)
    :erasure => owner().delete("/swaps/2")
    :other_feeding_ended => post_feeding_end(owner(), 2, 4)
  }
}

test "a drum that's seen to be held isn't cleared by a crew's record that was on its way" {
  set_time_limit(10m)
  rival = each(Rival.all)
  with_server(() => {
    crew = scenes.equipped_crew()
    rival.prepare(crew)
    seen = simulate(only: [], () => tasks.map_index(2, i => {
      if i == 0 { return "{post_swap(crew, 2, "B1", none).status()}" }
      expect rival.send(crew).status() is 201 | 204
      status("D1")
    }))

    expect (seen[0], seen[1]) is ("201", "clear") | ("409", "held")
    expect status("D1") == seen[1]
  })
}
