#!/usr/bin/env python3
# The returns report, when every drum has honey from thousands of sources.
import sys

sys.dont_write_bytecode = True
from client import running_server, timed_get
from yards import GAIN, REPORT, add_yards, check_sites, work_season

with running_server():
    add_yards()
    work_season(0, is_sampled=True)
    sites = timed_get(f"{REPORT}&estimate=true")["sites"]
    assert {site["saleable_grams"] for site in sites} == {8 * GAIN}
    check_sites([site["estimate"]["saleable_grams"] for site in sites], seasons=1)
