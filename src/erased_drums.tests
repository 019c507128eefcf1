// A crew never erases honey from a held, released or rejected drum, and gets `needs_owner` if it
// tries. An erased drum leaves nothing behind.
import json
import keys
import sql
import tasks
import server/scenarios { TestClient }
import ./database
import ./scenes {
  created, extract, holds_on, into, owner, post_extraction, post_feeding, post_review, post_swap,
  refused, review, server_keys, status, with_server, with_upgrade,
}
import ./seasons { fill_held_drum, two_crews }

with scenarios
with Keys, keys.KeyChecks = server_keys()

fn expect_needs_owner(crew: TestClient, extraction_id: Int, drum: Str) {
  reply = refused(409, () => crew.delete("/extractions/{extraction_id}"))
  expect reply.text_at("code") == "needs_owner"
  expect reply.text_at("error")
    == "drum {drum} is held, released or rejected, so the owner has to erase this"
}

test "only an owner may erase the extraction of a held, rejected or released drum" {
  with_server(() => {
    (north, south) = (fill_held_drum(), scenes.add_crew("south"))
    expect_needs_owner(north, 1, "D1")
    expect south.delete("/extractions/1").status() == 403
    expect north.delete("/feedings/1").text_at("code") == "lifts_hold"

    for (decision, reviewed) in [("reject", "rejected"), ("release", "released")] {
      review("D1", decision)
      expect_needs_owner(north, 1, "D1")
      expect status("D1") == reviewed
      expect north.get("/drums/D1").text_at("review.decision") == decision
    }
  })
}

test "only an owner may erase the top-up that holds a drum" {
  with_server(() => {
    crew = fill_held_drum()
    review("D1", "release")
    _ = extract(crew, 21, ["B3"], into("D2", 12_000))
    for (drum, day, lifted) in [("D1", 23, "released"), ("D2", 24, "clear")] {
      id = extract(crew, day, ["B2"], into(drum, 12_000, top_up: true))
      expect_needs_owner(crew, id, drum)
      expect owner().delete("/extractions/{id}").status() == 204
      expect status(drum) == lifted
    }
  })
}

test "only an owner may erase the earlier extraction that changed a released drum's evidence" {
  with_server(() => {
    crew = fill_held_drum(day: 30)
    _ = created(post_swap(crew, 22, "B1", "H1"))
    _ = created(post_feeding(crew, "H1", 24, 25))
    review("D1", "release")
    id = extract(crew, 21, ["B1"], into("D2", 12_000))
    expect_needs_owner(crew, id, "D2")
  })
}

test "a crew can't erase a rejected drum, even once its syrup has been erased" {
  with_server(() => {
    crew = fill_held_drum()
    review("D1", "reject")
    expect crew.delete("/feedings/1").status() == 204
    expect_needs_owner(crew, 1, "D1")
    expect status("D1") == "rejected"

    review("D1", "release")
    expect status("D1") == "clear"
  })
}

test "a crew may clear a released drum and then erase it, with the review that any crew could read" {
  with_server(() => {
    (north, south) = two_crews()
    _ = created(post_feeding(north, "H1", 3, 5))
    _ = extract(north, 22, ["B"], into("D1", 10_000))
    release = json.object().put("decision", "release").put("fingerprints", holds_on("D1"))
    _ = created(owner().post("/drums/D1/reviews", release.put("note", "lab").finish()))
    expect south.get("/drums/D1").text_at("review.note") == "lab"

    expect north.delete("/feedings/1").status() == 204
    expect status("D1") == "clear"
    expect north.delete("/extractions/1").status() == 204
    expect north.get("/drums/D1").status() == 404

    _ = created(post_extraction(north, 22, ["B"], [into("D1", 10_000)]))
    expect status("D1") == "clear" and not north.get("/drums/D1").contains("review")
  })
}

// ## Once a drum has been erased

test "a fed box's drum that the owner erases is held again when it's recorded anew" {
  decision: Str? = each(none, "release", "reject")
  with_server(() => {
    crew = fill_held_drum()
    if decision is some(made) { review("D1", made) }
    _ = created(owner().post("/requirements", `{"buyer":"Acme","flower":"fern","min_percent":1}`))
    expect owner().delete("/extractions/1").status() == 204

    expect crew.get("/drums/D1").status() == 404
      and post_review("D1", "release", []).status() == 404
    for path in ["/extractions", "/drums", "/requirements/1/drums"] {
      expect owner().get(path).int_at("items.size") == 0
    }

    expect scenes.bad_field(post_extraction(crew, 21, ["B1"], [into("D1", 12_000, top_up: true)]))
      == "drums[0]"
    _ = extract(crew, 21, ["B1"], into("D1", 12_000))
    expect status("D1") == "held"
  })
}

test "clean honey is clear under the tag of a held or released drum that was erased" {
  is_released = each(true, false)
  with_server(() => {
    crew = fill_held_drum()
    if is_released { review("D1", "release") }
    expect owner().delete("/extractions/1").status() == 204
    _ = extract(crew, 21, ["B3"], into("D1", 12_000))
    expect status("D1") == "clear"
  })
}

test "an erased drum's tag is free, and a crew may erase a record if all its drums are clear" {
  tops_up = each(false, true)
  with_server(() => {
    (north, south) = (fill_held_drum(), scenes.add_crew("south"))
    review("D1", "reject")
    expect owner().delete("/extractions/1").status() == 204
    _ = created(post_extraction(north, 21, ["B1"], [into("D2", 10_000)]))
    expect status("D2") == "held"

    _ = created(post_swap(south, 1, "B3", "H2"))
    var drums: List<scenes.NewPour> = [into("D1", 9_000)]
    if tops_up { drums.push(into("D2", 1_000, top_up: true)) }
    id = created(post_extraction(south, 23, ["B3"], drums))
    expect status("D1") == "clear" and not south.get("/drums/D1").contains("review")

    if tops_up {
      expect_needs_owner(south, id, "D2")
    } else {
      expect south.delete("/extractions/{id}").status() == 204
      expect south.get("/drums/D1").status() == 404
    }
  })
}

// A crew's erasure once left the rows of a held drum and a rejected one, with no honey.
const old_drums: Sql = """
  insert into drum (tag) values ('D1'), ('D2'), ('Full');
  insert into box values ('Old', 5000);
  insert into extraction (at, recorded_by) values ('2026-05-21Z', 1);
  insert into extracted_box values (1, 'Old', '2026-05-21Z');
  insert into pour values (1, 3, 12000);
  insert into review (drum_id, decision, note, reviewed_by, fingerprints)
    values (2, 'reject', 'Syrup.', 1, array['f-9']), (3, 'reject', 'Syrup.', 1, array['f-1'])
  """

test "an upgrade frees the tags that crews had erased, and keeps every other drum's review" {
  with_upgrade(database.free_erased_drums_tags, [old_drums], () => {
    crew = scenes.equipped_crew()
    _ = created(post_extraction(crew, 22, ["B1"], [into("D1", 900), into("D2", 100)]))
    for drum in ["D1", "D2"] {
      expect status(drum) == "clear" and not crew.get("/drums/{drum}").contains("review")
    }

    expect status("Full") == "rejected"
  })
}

// ## A crew's erasure that's already on its way

test "a rejection that races a crew's erasure of its drum is kept" {
  set_time_limit(5m)
  with_server(() => {
    crew = fill_held_drum()
    review("D1", "release")
    seen = holds_on("D1")
    statuses = simulate(only: [], () => tasks.map_index(2, i => {
      if i == 0 { return crew.delete("/extractions/1").status() }
      post_review("D1", "reject", seen).status()
    }))

    expect statuses == [409, 201] and status("D1") == "rejected"
  })
}

// Each of these holds D1, which was clear.
type Rival = feeding | later_end | swap | erased_swap | top_up

fn Rival.send(self, crew: TestClient) -> scenarios.Reply {
  match self {
    :feeding => post_feeding(crew, "H2", 7, 8)
    :later_end => scenes.post_feeding_end(owner(), 2, 30)
    :swap => post_swap(crew, 4, "B", "H1")
    :erased_swap => crew.delete("/swaps/4")
    :top_up => post_extraction(crew, 23, ["C"], [into("D1", 1_000, top_up: true)])
  }
}

test "a drum that's seen to be held keeps its honey, whatever a crew's erasure was racing" {
  set_time_limit(10m)
  rival = each(Rival.all)
  with_server(() => {
    (north, south) = two_crews()
    for (box, hive) in [("C", "H1"), ("B", "H2")] { _ = created(post_swap(south, 2, box, hive)) }
    _ = created(post_feeding(north, "H1", 3, 5))
    _ = created(post_feeding(north, "H2", 0, 0))
    _ = created(post_extraction(north, 22, ["B"], [into("D1", 10_000)]))
    expect status("D1") == "clear"

    replies = simulate(only: [], () => tasks.map_index(2, i => {
      if i == 0 { return north.delete("/extractions/1") }
      expect (rival, rival.send(south).status()) is (_, 201 | 204) | (:top_up, 400)
      south.get("/drums/D1")
    }))

    // Either the erasure came first, and left no drum to hold or top up, or it's refused.
    expect (replies[0].status(), replies[1].status()) is (204, 404) | (409, 200)
    if replies[1].status() == 200 {
      expect replies[0].text_at("code") == "needs_owner" and replies[1].text_at("status") == "held"
      expect south.get("/drums/D1").body == replies[1].body
    }
  })
}
