import keys
import sql
import tasks
import server/scenarios { TestClient }
import ./database
import ./scenes {
  created, holds_on, into, owner, post_extraction, post_feeding, post_review, post_swap, review,
  server_keys, status, with_server, with_upgrade,
}
import ./seasons { work_season }

with scenarios
with Keys, keys.KeyChecks = server_keys()

// Fills D1 from B1 and B2, while feeding 1 is still going on B1's hive. B2's hive isn't fed.
fn fill_drum_during_feeding() -> TestClient {
  crew = work_season()
  _ = created(post_feeding(crew, "H1", 8, none))
  _ = created(post_extraction(crew, 21, ["B1", "B2"], [into("D1", 20_000)]))
  crew
}

test "the owner's last review decides" {
  with_server(() => {
    crew = fill_drum_during_feeding()
    review("D1", "release")
    expect status("D1") == "released"

    // The box had been extracted by then, so this changes no evidence.
    expect scenes.post_feeding_end(crew, 1, 25).status() == 204
    expect status("D1") == "released"

    review("D1", "reject")
    expect owner().delete("/feedings/1").status() == 204
    expect status("D1") == "rejected"

    _ = created(post_review("D1", "release", []))
    expect status("D1") == "clear"
    expect post_review("D1", "release", []).text_at("code") == "not_held"
  })
}

type Evidence = another_feeding | another_box | fed_top_up

test "a released drum is held again by new evidence" {
  evidence = each(Evidence.all)
  with_server(() => {
    crew = fill_drum_during_feeding()
    seen = holds_on("D1")
    _ = created(post_review("D1", "release", seen))

    _ = created(match evidence {
      :another_feeding => post_feeding(crew, "H2", 8, 9)
      :another_box => post_swap(crew, 20, "B2", "H1")
      :fed_top_up => post_extraction(crew, 28, ["B1"], [into("D1", 500, top_up: true)])
    })

    expect post_review("D1", "release", seen).text_at("code") == "holds_changed"
    expect status("D1") == "held"
  })
}

test "a release doesn't cover a feeding that's recorded at the same time" {
  with_server(() => {
    crew = fill_drum_during_feeding()
    seen = holds_on("D1")
    statuses = tasks.map_index(2, i => {
      if i == 0 {
        post_review("D1", "release", seen).status()
      } else {
        post_feeding(crew, "H2", 8, 9).status()
      }
    })

    expect statuses[0] is 201 | 409 and statuses[1] == 201
    expect status("D1") == "held"
  })
}

// Releases are stored by fingerprint, so this also fails if the way that one is made changes.
const old_release: Sql = """
  insert into hive values ('H1');
  insert into box values ('B1', 5000);
  insert into swap (at, recorded_by) values ('2026-05-01Z', 1);
  insert into placement values (1, 'B1', 'H1', '2026-05-01Z');
  insert into feeding (feed, starts_at, ends_at, recorded_by)
    values ('syrup', '2026-05-03Z', '2026-05-05Z', 1);
  insert into fed_hive values (1, 'H1');
  insert into extraction (at, recorded_by) values ('2026-05-21Z', 1);
  insert into extracted_box values (1, 'B1', '2026-05-21Z');
  insert into drum (tag) values ('D1');
  insert into pour values (1, 1, 12000);
  insert into review (drum_id, decision, note, reviewed_by, fingerprints)
    values (1, 'release', 'It tested clean.', 1,
      array['a82efdf8ecb603cc4cabd63ca942e7796cc3071efe77675ddb880bc50b2b1c7b'])
  """

test "a release from before reviews named their extractions still stands" {
  with_upgrade(database.add_review_extraction_ids, [old_release], () => {
    expect status("D1") == "released"
  })
}

test "a crew can't lift the hold on a drum from before the upgrade that forbade it" {
  with_upgrade(database.add_review_extraction_ids, [old_release], () => {
    crew = scenes.add_crew("ann")
    _ = created(post_swap(crew, 4, "B1", none))
    expect post_swap(crew, 2, "B1", none).text_at("code") == "lifts_hold"
    expect status("D1") == "held"
  })
}

// These add to `old_release`. The top-up has the first pour's syrup, and so the same digest.
const old_top_up: Sql = """
  insert into extraction (at, recorded_by) values ('2026-05-22Z', 1);
  insert into extracted_box values (2, 'B1', '2026-05-22Z');
  insert into pour values (2, 1, 8000)
  """

const saw_first: Sql = "update review set extraction_ids = array[1]"
const saw_top_up: Sql = "update review set extraction_ids = array[2]"
const given_both: Sql = "update review set extraction_ids = array[2, 1]"
const saw_both: Sql = """
  update review
  set extraction_ids = array[1, 2], fingerprints = fingerprints || (fingerprints[1] || '-2')
  """

test "a release from before fingerprints named their extractions covers just what it saw" {
  set_time_limit(2m)
  (review, erased, before_erasing, after_erasing) = each(
    (saw_both, 1, "released", "released"),
    (saw_first, 1, "held", "held"),
    (saw_first, 2, "held", "released"),
    (saw_top_up, 1, "held", "released"),
    (saw_top_up, 2, "held", "held"),
    (given_both, 1, "held", "held"),
  )

  with_upgrade(database.name_extractions_in_fingerprints, [old_release, old_top_up, review], () => {
    expect status("D1") == before_erasing
    expect owner().delete("/extractions/{erased}").status() == 204
    expect status("D1") == after_erasing
  })
}

test "a release stands once the column of its extractions has been dropped" {
  named: Sql = "update review set fingerprints = array[fingerprints[1] || '-1']"
  with_upgrade(database.drop_review_extraction_ids, [old_release, named, saw_first], () => {
    expect status("D1") == "released"
    review("D1", "reject")
    expect status("D1") == "rejected"
  })
}
