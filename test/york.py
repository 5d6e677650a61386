#!/usr/bin/env python3
# Times --shortest in a city of 20,000 people, against reading that whole museum.
import sys

sys.dont_write_bytecode = True
from helpers.city import AMPLE_REQUESTS, check_shortest, york
from helpers.program import run

museum = york(20_000, (1600, 1650), (1850, 1900))

# No rule gives this count. It's what the first chain was measured to take, so it shows any change
# in what that search asks for.
_, story = run(museum, f"vase bowl {AMPLE_REQUESTS}")
assert "\n10. " in story and len(museum.requests) == 11_891, story

# check_shortest says how these were measured.
check_shortest(museum, steps=10, requests_in_small_rounds=15_503)
