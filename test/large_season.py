#!/usr/bin/env python3
# Runs a large business's season through the built server: 10,000 hives and 20,000 boxes, with five
# crews at work at once, and each record as large as the limits allow.
import sys
from concurrent.futures import ThreadPoolExecutor

sys.dont_write_bytecode = True
from client import (
    BATCH, DRUMS, TOKEN, add_crew, call, day, record, running_server, tags, taken_off, timed_delete, timed_get, timed_post,
)

CREWS, STOPS, DRUM_GRAMS = 5, 8, 80_001


def work_season(crew):
    """Each hive carries two boxes, which are extracted after every fourth stop."""
    hives, tiers = tags(f"H{crew}", BATCH), [tags(f"B{crew}-{tier}", BATCH) for tier in range(2)]
    call("POST", "/hives", tags=hives)
    for boxes in tiers:
        call("POST", "/boxes", tags=boxes, empty_grams=5000)

    call("POST", "/feedings", feed="syrup", starts_at=day(1), ends_at=day(5), hives=hives)
    for stop in range(STOPS):
        arrives, leaves = day(stop * 20), day(stop * 20 + 19)
        site = call("POST", "/sites", name=f"Stop {stop} of crew {crew}")["id"]
        call("POST", "/blooms", site_id=site, flower=f"flower {stop}", starts_at=arrives, ends_at=leaves)
        call("POST", "/moves", at=arrives, site_id=site, hives=hives)
        call("POST", "/payments", at=arrives, site_id=site, kind="cost", cents=100_000)
        for tier, boxes in enumerate(tiers):
            if stop % 4 == 0:
                placed = [{"box": box, "hive": hive} for box, hive in zip(boxes, hives)]
                call("POST", "/swaps", at=arrives, boxes=placed)
            for box in boxes[:50]:
                call("POST", "/weighings", at=arrives, box=box, grams=5000 + stop % 4 * 5003)
            if stop % 4 == 3:
                drums = [{"drum": tag, "grams": DRUM_GRAMS} for tag in tags(f"D{crew}-{tier}-{stop}", DRUMS)]
                call("POST", "/extractions", at=leaves, boxes=boxes, drums=drums)


def check_reports():
    for drum in timed_get("/drums")["items"]:
        assert sum(share["grams"] for share in drum["sources"]) == drum["grams"] == DRUM_GRAMS
        assert drum["status"] == "held"

    first = timed_get("/extractions")["items"][0]["id"]
    assert len(timed_get(f"/extractions/{first}/boxes")["items"]) == BATCH
    for path in ["/moves", "/swaps", "/feedings", "/weighings"]:
        assert timed_get(path)["items"]

    wanted = call("POST", "/requirements", buyer="Acme", flower="flower 1", min_percent=70)["id"]
    assert {item["verdict"] for item in timed_get(f"/requirements/{wanted}/drums")["items"]} == {"held"}

    # Three stops in every four have a measured gain, and the first harvest was fed.
    report = timed_get("/returns?bulk_cents_per_kg=400")
    measured = CREWS * 2 * 50 * 3 * 5003
    assert sum(site["held_grams"] for site in report["sites"]) == measured
    assert sum(site["saleable_grams"] for site in report["sites"]) == measured
    assert report["unknown_grams"] == CREWS * 4 * DRUMS * DRUM_GRAMS - 2 * measured


def grams_by_source(shares):
    return {(share.get("site_id"), share.get("flower")): share["grams"] for share in shares}


def check_estimates():
    """The first stop's samples were fed, and no sample covers the last stop before an extraction."""
    for drum in timed_get("/drums?estimate=true")["items"]:
        estimated = grams_by_source(drum["estimate"]["sources"])
        assert sum(estimated.values()) == DRUM_GRAMS
        for (site, flower), grams in grams_by_source(drum["sources"]).items():
            assert site is None or estimated[site, flower] >= grams

    items = timed_get("/requirements/1/drums?estimate=true")["items"]
    assert {item["estimate"]["verdict"] for item in items} == {"held"}

    report = timed_get("/returns?bulk_cents_per_kg=400&estimate=true")
    held, saleable = CREWS * 2 * (50 + 2 * BATCH) * 5003, CREWS * 2 * 3 * BATCH * 5003
    assert sum(site["estimate"]["held_grams"] for site in report["sites"]) == held
    assert sum(site["estimate"]["saleable_grams"] for site in report["sites"]) == saleable
    assert report["estimated_unknown_grams"] == CREWS * 4 * DRUMS * DRUM_GRAMS - held - saleable


def record_late():
    """Each record is as large as the limits allow, and bears on 500 held drums."""
    crew, hives, boxes = add_crew(), tags("H0", BATCH), tags("B0-0", BATCH)
    assert timed_post(crew, "/swaps", at="2024-01-01T12:00:00Z", boxes=taken_off(boxes)) == "lifts_hold"
    assert timed_post(crew, "/swaps", at=day(6), boxes=taken_off(boxes)) == 201

    placed = [{"box": box, "hive": hive} for box, hive in zip(boxes, hives)]
    drums = [{"drum": tag, "grams": DRUM_GRAMS} for tag in tags("L", DRUMS)]
    assert timed_post(crew, "/swaps", at=day(8), boxes=placed) == 201
    assert timed_post(crew, "/extractions", at=day(7), boxes=boxes, drums=drums) == "lifts_hold"

    feeding = call("POST", "/feedings", feed="syrup", starts_at=day(70), hives=hives)["id"]
    assert timed_post(crew, f"/feedings/{feeding}/end", ends_at=day(71)) == "lifts_hold"
    assert timed_post(crew, f"/feedings/{feeding}/end", ends_at=day(81)) == 204
    assert timed_post(crew, "/swaps", at=day(160), boxes=taken_off(boxes)) == 201


def erase_own_records():
    """Each record is as large as the limits allow, and the extraction fills 500 held drums."""
    crew, other_crew, hives, boxes = add_crew(), add_crew(), tags("E", BATCH), tags("E", BATCH)
    call("POST", "/hives", tags=hives)
    call("POST", "/boxes", tags=boxes, empty_grams=5000)
    drums = [{"drum": tag, "grams": DRUM_GRAMS} for tag in tags("E", DRUMS)]
    move = record(crew, "/moves", at=day(0), site_id=1, hives=hives)
    swap = record(crew, "/swaps", at=day(0), boxes=[{"box": box, "hive": hive} for box, hive in zip(boxes, hives)])
    weighing = record(crew, "/weighings", at=day(0), box=boxes[0], grams=10_000_000)
    feeding = record(crew, "/feedings", feed="syrup", starts_at=day(1), hives=hives)
    extraction = record(crew, "/extractions", at=day(9), boxes=boxes, drums=drums)

    assert timed_delete(other_crew, extraction) == 403
    for path in [swap, feeding]:
        assert timed_delete(crew, path) == "lifts_hold"
    assert timed_delete(crew, extraction) == "needs_owner"
    assert timed_delete(TOKEN, feeding) == 204
    for path in [extraction, weighing, swap, move]:
        assert timed_delete(crew, path) == 204
    assert timed_post(crew, "/extractions", at=day(9), boxes=boxes, drums=drums) == 201


def review_drum_of_many_blooms():
    """Tracing this drum takes more than a request's default CPU time."""
    boxes = tags("M", BATCH)
    call("POST", "/hives", tags=["M"])
    call("POST", "/boxes", tags=boxes, empty_grams=5000)
    site = call("POST", "/sites", name="Botanic garden")["id"]
    for number in range(200):
        call("POST", "/blooms", site_id=site, flower=f"rarity {number}", starts_at=day(number), ends_at=day(number + 1))
    call("POST", "/moves", at=day(0), site_id=site, hives=["M"])
    call("POST", "/feedings", feed="syrup", starts_at=day(1), hives=["M"])
    call("POST", "/extractions", at=day(0), boxes=boxes, drums=[{"drum": "M1", "grams": 1}])
    call("POST", "/swaps", at=day(0), boxes=[{"box": box, "hive": "M"} for box in boxes])
    for box in boxes:
        call("POST", "/weighings", at=day(200), box=box, grams=10_000)
    call("POST", "/extractions", at=day(200), boxes=boxes, drums=[{"drum": "M2", "grams": 10_000_000}])

    drum = timed_get("/drums/M2")
    assert [share["grams"] for share in drum["sources"]] == [50_000] * 200
    fingerprints = [hold["fingerprint"] for hold in drum["holds"]]
    call("POST", "/drums/M2/reviews", decision="release", note="It tested clean.", fingerprints=fingerprints)
    assert call("GET", "/drums/M2")["status"] == "released"


def extract_a_drum_at_a_time():
    """One fed box among 2,000 holds the drum of every record that names them."""
    boxes, drums = tags("S", BATCH), tags("S", 20)
    call("POST", "/hives", tags=["S"])
    call("POST", "/boxes", tags=boxes, empty_grams=5000)
    call("POST", "/swaps", at=day(0), boxes=[{"box": boxes[-1], "hive": "S"}])
    call("POST", "/feedings", feed="syrup", starts_at=day(1), ends_at=day(5), hives=["S"])
    for number, drum in enumerate(drums):
        poured = [{"drum": drum, "grams": DRUM_GRAMS}]
        last = call("POST", "/extractions", at=day(10 + number), boxes=boxes, drums=poured)["id"]

    assert {call("GET", f"/drums/{drum}")["status"] for drum in drums} == {"held"}
    traced = timed_get(f"/extractions/{last}/boxes")["items"]
    assert [item["box"] for item in traced if item["syrup"]] == boxes[-1:]


with running_server():
    with ThreadPoolExecutor(CREWS) as crews:
        list(crews.map(work_season, range(CREWS)))
    check_reports()
    check_estimates()
    record_late()
    erase_own_records()
    review_drum_of_many_blooms()
    extract_a_drum_at_a_time()
