#!/usr/bin/env python3
# Times --shortest in more cities than the gate has time for. Run it as
# `PROGRAM=tmp/main slow/cities.py`, after `stet build`.
import pathlib
import sys

sys.dont_write_bytecode = True
sys.path.insert(0, str(pathlib.Path(__file__).resolve().parent.parent / "test"))
from city import check_shortest, york

check_shortest(york(30_000, (1650, 1700), (1780, 1850)), 6, 8_834)
check_shortest(york(20_000, (1600, 1650), (1800, 1850), seed=2), 8, 9_350)
check_shortest(york(20_000, (1600, 1610), (1930, 1950), seed=3), 14, 15_719)
check_shortest(york(25_000, (1700, 1705), (1790, 1800), seed=4), 6, 3_553)
