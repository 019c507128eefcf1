#!/usr/bin/env python3
# Estimates at full size: 10,000 hives, with a tenth of their 20,000 boxes weighed at each move. After
# `stet build`, run this from the project's top:
#
#     DATA=$(mktemp -d) PORT=8091 PROGRAM=$PWD/tmp/main kit/bin/with-database slow/sampled_season.py
import sys
from concurrent.futures import ThreadPoolExecutor

sys.dont_write_bytecode = True
sys.path.insert(0, "test")
from client import BATCH, call, day, running_server, tags, timed_get

CREWS, SEASONS, STOPS, YARD_BOXES = 5, 3, 8, 200
GAINS = [500 * (stop + 1) for stop in range(STOPS)]


def work_seasons(crew):
    """Every box gains the same at a stop, and each yard's boxes fill one drum. So a season's page of
    drums has 100 extractions, and needs all of its samples."""
    hives, tiers = tags(f"H{crew}", BATCH), [tags(f"B{crew}-{tier}", BATCH) for tier in range(2)]
    call("POST", "/hives", tags=hives)
    for boxes in tiers:
        call("POST", "/boxes", tags=boxes, empty_grams=5000)
    sites = [call("POST", "/sites", name=f"Stop {stop} of crew {crew}")["id"] for stop in range(STOPS)]

    for season in range(SEASONS):
        days = [day(season * 365 + stop * 20) for stop in range(STOPS + 1)]
        for boxes in tiers:
            call("POST", "/swaps", at=days[0], boxes=[{"box": box, "hive": hive} for box, hive in zip(boxes, hives)])
        for stop, site in enumerate(sites):
            call("POST", "/blooms", site_id=site, flower=f"flower {stop}", starts_at=days[stop], ends_at=days[stop + 1])
            call("POST", "/moves", at=days[stop], site_id=site, hives=hives)
        for stop, at in enumerate(days):
            for box in (tiers[0] + tiers[1])[::10]:
                call("POST", "/weighings", at=at, box=box, grams=5000 + sum(GAINS[:stop]))


def extract(season):
    for crew in range(CREWS):
        boxes = tags(f"B{crew}-0", BATCH) + tags(f"B{crew}-1", BATCH)
        for first in range(0, len(boxes), YARD_BOXES):
            drums = [{"drum": f"D{season}-{crew}-{first}", "grams": YARD_BOXES * sum(GAINS)}]
            call("POST", "/extractions", at=day(season * 365 + STOPS * 20), boxes=boxes[first:first + YARD_BOXES], drums=drums)


def check_estimates():
    wanted = call("POST", "/requirements", buyer="Acme", flower="flower 7", min_percent=20)["id"]
    after = ""
    for _ in range(SEASONS):
        timed_get(f"/drums?{after}")
        page = timed_get(f"/drums?{after}&estimate=true")
        assert len(page["items"]) == 100
        for drum in page["items"]:
            assert [share["grams"] for share in drum["estimate"]["sources"]] == [YARD_BOXES * gain for gain in GAINS[::-1]]
        assert timed_get(f"/drums/{drum['tag']}?estimate=true") == drum
        for item in timed_get(f"/requirements/{wanted}/drums?{after}&estimate=true")["items"]:
            assert (item["verdict"], item["estimate"]["verdict"]) == ("short", "likely")
        after = f"after={page.get('next')}"

    timed_get("/returns?bulk_cents_per_kg=400")
    assert timed_get("/returns?bulk_cents_per_kg=400&estimate=true")["estimated_unknown_grams"] == 0


with running_server():
    with ThreadPoolExecutor(CREWS) as crews:
        list(crews.map(work_seasons, range(CREWS)))
    for season in range(SEASONS):
        extract(season)
    check_estimates()
