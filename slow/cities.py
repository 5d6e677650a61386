#!/usr/bin/env python3
# Times --shortest in more cities than the gate has time for. Run it as
# `PROGRAM=tmp/main slow/cities.py`, after `stet build`.
import pathlib
import sys

sys.dont_write_bytecode = True
sys.path.insert(0, str(pathlib.Path(__file__).resolve().parent.parent / "test"))
from helpers.city import check_shortest, york

# check_shortest says how the steps and the requests were measured.
museum = york(30_000, (1650, 1700), (1780, 1850))
check_shortest(museum, steps=6, requests_in_small_rounds=8_834)
museum = york(20_000, (1600, 1650), (1800, 1850), seed=2)
check_shortest(museum, steps=8, requests_in_small_rounds=9_350)
museum = york(20_000, (1600, 1610), (1930, 1950), seed=3)
check_shortest(museum, steps=14, requests_in_small_rounds=15_719)
museum = york(25_000, (1700, 1705), (1790, 1800), seed=4)
check_shortest(museum, steps=6, requests_in_small_rounds=3_553)
