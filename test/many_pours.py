#!/usr/bin/env python3
# If each extraction of a period can be traced, so can the period, however their drums overlap. These
# periods' pours have 10,000,000 shares, and as many estimated, which no request can keep at once.
import sys

sys.dont_write_bytecode = True
from client import DRUMS, call, day, running_server, tags, timed_get

RUNS, FLOWERS = 20, 1000


def plant_garden():
    call("POST", "/hives", tags=["H", "Fed"])
    call("POST", "/feedings", feed="syrup", starts_at=day(0), hives=["Fed"])
    site = call("POST", "/sites", name="Botanic garden")["id"]
    call("POST", "/moves", at=day(0), site_id=site, hives=["H"])
    for number in range(FLOWERS):
        call("POST", "/blooms", site_id=site, flower=f"rarity {number}", starts_at=day(number), ends_at=day(number + 1))


def report_on_period(number, topped_up):
    """Each run tops up this many of the last one's drums. The last run has syrup, so it holds the
    honey that earlier runs poured into its drums."""
    extracted, step = FLOWERS + number, DRUMS - topped_up
    boxes, drums = tags(f"B{number}", RUNS), tags(f"D{number}", RUNS * DRUMS)
    runs = [drums[run * step:][:DRUMS] for run in range(RUNS)]
    call("POST", "/boxes", tags=boxes, empty_grams=5000)
    call("POST", "/swaps", at=day(0), boxes=[{"box": box, "hive": "H"} for box in boxes])
    call("POST", "/swaps", at=day(FLOWERS), boxes=[{"box": boxes[-1], "hive": "Fed"}])
    for box, filled in zip(boxes, runs):
        call("POST", "/weighings", at=day(0), box=box, grams=5000)
        call("POST", "/weighings", at=day(FLOWERS), box=box, grams=5000 + DRUMS * FLOWERS)
        is_first = box == boxes[0]
        poured = [{"drum": tag, "grams": FLOWERS, "top_up": not is_first and at < topped_up} for at, tag in enumerate(filled)]
        call("POST", "/extractions", at=day(extracted), boxes=[box], drums=poured)

    held = sum(len(set(filled) & set(runs[-1])) for filled in runs) * FLOWERS
    period = f"from={day(extracted)}&until={day(extracted + 1)}"
    [site] = timed_get(f"/returns?bulk_cents_per_kg=400&estimate=true&{period}")["sites"]
    for shown in [site, site["estimate"]]:
        assert (shown["held_grams"], shown["saleable_grams"]) == (held, RUNS * DRUMS * FLOWERS - held)


with running_server():
    plant_garden()
    for number, topped_up in enumerate([0, DRUMS // 2, DRUMS]):
        report_on_period(number, topped_up)
