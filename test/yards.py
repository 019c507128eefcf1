# Seasons of a business with many yards, for test/many_yards.py and slow/seasons_of_yards.py.
import random
from concurrent.futures import ThreadPoolExecutor

from client import BATCH, call, day, tags

CREWS, YARDS, YARD_HIVES, STOPS, GAIN, RUN_DRUMS, DRUM_GRAMS = 5, 250, 40, 5, 4000, 133, 300_000
SITE_GRAMS = 319_200
REPORT = "/returns?bulk_cents_per_kg=400"


def hives_of(yard):
    return tags(f"H{yard}", YARD_HIVES)


def boxes_of(yard):
    return tags(f"B{yard}", 2 * YARD_HIVES)


def add_yards():
    for yard in range(YARDS):
        call("POST", "/hives", tags=hives_of(yard))
        call("POST", "/boxes", tags=boxes_of(yard), empty_grams=5000)


def work_season(season, is_sampled):
    """Either one box in ten is weighed at every move, or every box is at the start and the end."""
    first = season * 200

    def work_yard(yard):
        hives, boxes = hives_of(yard), boxes_of(yard)
        call("POST", "/swaps", at=day(first), boxes=[{"box": box, "hive": hive} for box, hive in zip(boxes, hives * 2)])
        for stop in range(STOPS):
            arrives = first + stop * 30
            site = call("POST", "/sites", name=f"Stop {stop} of yard {yard} in season {season}")["id"]
            call("POST", "/moves", at=day(arrives), site_id=site, hives=hives)
            for flower, opens in [("apple", arrives), ("clover", arrives + 15)]:
                call("POST", "/blooms", site_id=site, flower=flower, starts_at=day(opens), ends_at=day(opens + 15))
        for box in boxes[::10] if is_sampled else boxes:
            for stops in range(STOPS + 1) if is_sampled else [0, STOPS]:
                call("POST", "/weighings", at=day(first + stops * 30), box=box, grams=5000 + stops * GAIN)

    with ThreadPoolExecutor(CREWS) as crews:
        list(crews.map(work_yard, range(YARDS)))

    shed = [box for yard in range(YARDS) for box in boxes_of(yard)]
    random.Random(season).shuffle(shed)
    for run in range(len(shed) // BATCH):
        drums = [{"drum": tag, "grams": DRUM_GRAMS} for tag in tags(f"D{season}-{run}", RUN_DRUMS)]
        call("POST", "/extractions", at=day(first + 151 + run), boxes=shed[run * BATCH:][:BATCH], drums=drums)


def check_sites(grams_by_site, seasons):
    """Each of a season's ten runs rounds each of a site's two flowers."""
    earned = [grams for grams in grams_by_site if grams]
    assert len(earned) == seasons * YARDS * STOPS and sum(earned) == len(earned) * SITE_GRAMS
    assert all(abs(grams - SITE_GRAMS) <= 20 for grams in earned)
