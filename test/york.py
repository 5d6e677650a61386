#!/usr/bin/env python3
# Times --shortest in a city of 20,000 people, against reading that whole museum.
import sys

sys.dont_write_bytecode = True
from city import ask, check_shortest, york

museum = york(20_000, (1600, 1650), (1850, 1900))
story, requests, _ = ask(museum, "vase bowl")
assert "\n10. " in story and requests == 11_891, story
check_shortest(museum, steps=10, requests_in_small_rounds=15_503)
