#!/usr/bin/env python3
# Traces that take too long for the gate. After `stet build`, run this from the project's top:
#
#     DATA=$(mktemp -d) PORT=8091 PROGRAM=$PWD/tmp/main kit/bin/with-database slow/long_traces.py
import sys

sys.dont_write_bytecode = True
sys.path.insert(0, "test")
from client import BATCH, DRUMS, call, day, running_server, tags, timed_get


def review_drum_that_takes_seconds_to_trace():
    """The server works for longer than a transaction may be idle by default."""
    boxes = tags("M", BATCH)
    call("POST", "/hives", tags=["M"])
    call("POST", "/boxes", tags=boxes, empty_grams=5000)
    site = call("POST", "/sites", name="Botanic garden")["id"]
    for number in range(1000):
        call("POST", "/blooms", site_id=site, flower=f"rarity {number}", starts_at=day(number), ends_at=day(number + 1))
    call("POST", "/moves", at=day(0), site_id=site, hives=["M"])
    call("POST", "/swaps", at=day(0), boxes=[{"box": box, "hive": "M"} for box in boxes])
    call("POST", "/feedings", feed="syrup", starts_at=day(1), hives=["M"])
    for box in boxes:
        call("POST", "/weighings", at=day(0), box=box, grams=5000)
        call("POST", "/weighings", at=day(1000), box=box, grams=10_000)
    call("POST", "/extractions", at=day(1000), boxes=boxes, drums=[{"drum": "M", "grams": 10_000_000}])

    drum = timed_get("/drums/M")
    assert [share["grams"] for share in drum["sources"]] == [10_000] * 1000
    fingerprints = [hold["fingerprint"] for hold in drum["holds"]]
    call("POST", "/drums/M/reviews", decision="release", note="It tested clean.", fingerprints=fingerprints)


def estimate_drums_of_many_blooms():
    """Those boxes are the samples for 2,000 more on the same hive, which fill 500 drums."""
    boxes, drums = tags("U", BATCH), tags("U", DRUMS)
    call("DELETE", "/feedings/1")
    call("POST", "/boxes", tags=boxes, empty_grams=5000)
    call("POST", "/swaps", at=day(0), boxes=[{"box": box, "hive": "M"} for box in boxes])
    call("POST", "/extractions", at=day(1000), boxes=boxes, drums=[{"drum": drum, "grams": 20_000} for drum in drums])

    for drum in timed_get("/drums?estimate=true")["items"][1:]:
        assert [share["grams"] for share in drum["estimate"]["sources"]] == [20] * 1000
    assert timed_get("/returns?bulk_cents_per_kg=400&estimate=true")["estimated_unknown_grams"] == 0


def report_on_season_recorded_a_drum_at_a_time():
    """10,000 boxes fill 665 drums, and each drum's record names all 2,000 boxes of its run."""
    site = call("POST", "/sites", name="Prairie")["id"]
    for run in range(5):
        hives, boxes = tags(f"H{run}", BATCH), tags(f"B{run}", BATCH)
        call("POST", "/hives", tags=hives)
        call("POST", "/boxes", tags=boxes, empty_grams=5000)
        call("POST", "/swaps", at=day(0), boxes=[{"box": box, "hive": hive} for box, hive in zip(boxes, hives)])
        for stop in range(8):
            call("POST", "/moves", at=day(stop * 20), site_id=site, hives=hives)
        for week in range(6):
            call("POST", "/feedings", feed="syrup", starts_at=day(week * 7), ends_at=day(week * 7 + 1), hives=hives)
        for number, drum in enumerate(tags(f"D{run}", 133)):
            call("POST", "/extractions", at=day(160 + number), boxes=boxes, drums=[{"drum": drum, "grams": 300_000}])

    report = timed_get(f"/returns?bulk_cents_per_kg=400&until={day(365)}")
    assert report["unknown_grams"] == 665 * 300_000
    report = timed_get(f"/returns?bulk_cents_per_kg=400&until={day(365)}&estimate=true")
    assert report["estimated_unknown_grams"] == 665 * 300_000


with running_server():
    review_drum_that_takes_seconds_to_trace()
    estimate_drums_of_many_blooms()
    report_on_season_recorded_a_drum_at_a_time()
