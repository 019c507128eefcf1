#!/usr/bin/env python3
# Crews' late records whose check takes too long for the gate. After `stet build`, run this from the
# project's top:
#
#     DATA=$(mktemp -d) PORT=8091 PROGRAM=$PWD/tmp/main kit/bin/with-database slow/late_records.py
import os
import subprocess
import sys
import threading
from concurrent.futures import ThreadPoolExecutor

sys.dont_write_bytecode = True
sys.path.insert(0, "test")
from client import BATCH, add_crew, call, day, record, running_server, send, tags, taken_off, timed_delete, timed_post


def put_on_hives(prefix):
    hives, boxes = tags(f"H{prefix}", BATCH), tags(f"B{prefix}", BATCH)
    call("POST", "/hives", tags=hives)
    call("POST", "/boxes", tags=boxes, empty_grams=5000)
    call("POST", "/swaps", at=day(0), boxes=[{"box": box, "hive": hive} for box, hive in zip(boxes, hives)])
    return hives, boxes


def extract_a_drum_at_a_time(boxes, drums):
    for number, drum in drums:
        call("POST", "/extractions", at=day(number), boxes=boxes, drums=[{"drum": drum, "grams": 300_000}])


def swap_beside_daily_work(crew):
    """The check takes seconds, and every other swap that's saved meanwhile conflicts with it."""
    hives, boxes = put_on_hives("A")
    mistake = record(crew, "/swaps", at=day(101), boxes=taken_off(boxes))
    call("POST", "/feedings", feed="syrup", starts_at=day(3), ends_at=day(5), hives=hives)
    extract_a_drum_at_a_time(boxes, enumerate(tags("A", 133), start=160))

    # Once Postgres knows that a table is small, it scans all of it.
    subprocess.run(["psql", os.environ["DATABASE_URL"], "-qc", "analyze swap"], check=True)
    is_done = threading.Event()

    def work():
        for box in boxes:
            if is_done.wait(0.1):
                break
            assert send(crew, "POST", "/swaps", at=day(1000), boxes=taken_off([box]))[0] == 201

    with ThreadPoolExecutor(1) as other_crew:
        working = other_crew.submit(work)
        try:
            assert timed_post(crew, "/swaps", at=day(100), boxes=taken_off(boxes)) == 201

            # Other writes are paused for a fifth of the time at most, so this mostly waits.
            assert timed_delete(crew, mistake) == 204
        finally:
            is_done.set()
        working.result()


def swap_before_years_of_drums(crew):
    """The check takes longer than a request's usual 30 seconds."""
    hives, boxes = put_on_hives("Y")
    call("POST", "/feedings", feed="syrup", starts_at=day(3), ends_at=day(5), hives=hives)
    extract_a_drum_at_a_time(boxes, enumerate(tags("Y", 800), start=160))
    assert timed_post(crew, "/swaps", at=day(100), boxes=taken_off(boxes)) == 201

    feeding = record(crew, "/feedings", feed="syrup", starts_at=day(6), ends_at=day(7), hives=hives)
    assert timed_delete(crew, feeding) == 204


def swap_before_hundreds_of_feedings(crew):
    """These drums get 507. One was released while it had less evidence, so all of that is needed."""
    hives, boxes = put_on_hives("F")
    call("POST", "/feedings", feed="syrup", starts_at=day(3), ends_at=day(3), hives=hives)
    extract_a_drum_at_a_time(boxes, [(900, "F1"), (901, "F2")])
    fingerprints = [hold["fingerprint"] for hold in call("GET", "/drums/F1")["holds"]]
    call("POST", "/drums/F1/reviews", decision="release", note="It tested clean.", fingerprints=fingerprints)
    for number in range(4, 504):
        fed = send(crew, "POST", "/feedings", feed="syrup", starts_at=day(number), ends_at=day(number), hives=hives)
        assert fed[0] == 201

    assert timed_post(crew, "/swaps", at=day(800), boxes=taken_off(boxes)) == 201
    assert timed_post(crew, "/swaps", at=day(1), boxes=taken_off(boxes)) == "lifts_hold"

    swap = record(crew, "/swaps", at=day(700), boxes=taken_off(boxes))
    drums = [{"drum": "F1", "grams": 1, "top_up": True}, {"drum": "F3", "grams": 1}]
    extraction = record(crew, "/extractions", at=day(902), boxes=boxes, drums=drums)
    assert timed_delete(crew, extraction) == "needs_owner"
    for path in [swap, f"/feedings/{fed[1]['id']}"]:
        assert timed_delete(crew, path) == 204


with running_server():
    token = add_crew()
    swap_beside_daily_work(token)
    swap_before_years_of_drums(token)
    swap_before_hundreds_of_feedings(token)
