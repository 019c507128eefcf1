import keys
import tasks
import server/scenarios { TestClient }
import ./scenes {
  created, holds_on, into, owner, post_extraction, post_feeding, post_review, post_swap,
  work_season, server_keys, with_server,
}

with scenarios
with Keys, keys.KeyChecks = server_keys()

// Fills D1 from B1 and B2, after feeding 1 has begun on B1's hive.
fn fill_held_drum() -> TestClient {
  crew = work_season()
  _ = created(post_feeding(crew, "H1", 8, none))
  _ = created(post_extraction(crew, 21, ["B1", "B2"], [into("D1", 20_000)]))
  crew
}

fn status() -> Text { owner().get("/drums/D1").text_at("status") }

test "the owner's last review decides" {
  with_server(() => {
    crew = fill_held_drum()
    _ = created(post_review("D1", "release", holds_on("D1")))
    expect status() == "released"

    // The box had been extracted by then, so this changes no evidence.
    expect scenes.post_feeding_end(crew, 1, 25).status() == 204
    expect status() == "released"

    _ = created(post_review("D1", "reject", holds_on("D1")))
    expect owner().delete("/feedings/1").status() == 204
    expect status() == "rejected"

    _ = created(post_review("D1", "release", []))
    expect status() == "clear"
    expect post_review("D1", "release", []).text_at("code") == "not_held"
  })
}

type Evidence = another_feeding | another_box | fed_top_up

test "a released drum is held again by new evidence" {
  evidence = each(Evidence.all)
  with_server(() => {
    crew = fill_held_drum()
    seen = holds_on("D1")
    _ = created(post_review("D1", "release", seen))

    _ = created(match evidence {
      :another_feeding => post_feeding(crew, "H2", 8, 9)
      :another_box => post_swap(crew, 20, "B2", "H1")
      :fed_top_up => post_extraction(crew, 28, ["B1"], [into("D1", 500, top_up: true)])
    })

    expect post_review("D1", "release", seen).text_at("code") == "holds_changed"
    expect status() == "held"
  })
}

test "a release doesn't cover a feeding that's recorded at the same time" {
  with_server(() => {
    crew = fill_held_drum()
    seen = holds_on("D1")
    statuses = tasks.map_index(2, i => {
      if i == 0 {
        post_review("D1", "release", seen).status()
      } else {
        post_feeding(crew, "H2", 8, 9).status()
      }
    })

    expect statuses[0] is 201 | 409 and statuses[1] == 201
    expect status() == "held"
  })
}
