#!/usr/bin/env python3
# The returns report over several of test/many_yards.py's seasons. After `stet build`, run this from
# the project's top:
#
#     DATA=$(mktemp -d) PORT=8091 PROGRAM=$PWD/tmp/main kit/bin/with-database slow/seasons_of_yards.py
import sys

sys.dont_write_bytecode = True
sys.path.insert(0, "test")
from client import day, running_server, timed_get
from yards import REPORT, add_yards, check_sites, work_season

with running_server():
    add_yards()
    for season in range(4):
        work_season(season, is_sampled=season < 2)

    sampled = timed_get(f"{REPORT}&until={day(400)}&estimate=true")["sites"]
    check_sites([site["estimate"]["saleable_grams"] for site in sampled], seasons=2)
    weighed = timed_get(f"{REPORT}&from={day(400)}")["sites"]
    check_sites([site["saleable_grams"] for site in weighed], seasons=2)
    both = timed_get(f"{REPORT}&estimate=true")["sites"]
    check_sites([site["estimate"]["saleable_grams"] for site in both], seasons=4)
