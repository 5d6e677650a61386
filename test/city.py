"""The city of York from the first review in REVIEWS.md, for test/york.py and slow/cities.py."""
import os
import pathlib
import random
import subprocess
import sys
import time

sys.path.insert(0, str(pathlib.Path(__file__).resolve().parent.parent / "demo"))
from museum import Museum


def york(people, vase_years, bowl_years, seed=1):
    """Each person lived in a village first. The Vase and the Bowl were in York, and the Cup nowhere."""
    museum, dice = Museum(), random.Random(seed)
    for id in "objects/vase", "objects/bowl", "objects/cup", "places/york":
        museum.add(id, id)
    museum.link("objects/vase", "kept_in", "places/york", *vase_years)
    museum.link("objects/bowl", "kept_in", "places/york", *bowl_years)
    for n in range(people // 5):
        museum.add(f"places/v{n}", "a village")
    for n in range(people):
        who, year = f"people/p{n}", dice.randrange(1600, 1900)
        museum.add(who, who)
        museum.link(who, "lived_in", "places/york", year, year + dice.randrange(60))
        village = f"places/v{dice.randrange(people // 5)}"
        museum.link(who, "lived_in", village, year - dice.randrange(15, 30), year)
    return museum


def ask(museum, question):
    """Returns the answer, and how many requests and seconds it took."""
    museum.requests.clear()
    settings = museum.serve(0)
    began = time.monotonic()
    command = [os.environ["PROGRAM"], *question.split(), "--requests", "100000"]
    done = subprocess.run(command, env={**os.environ, **settings}, capture_output=True, text=True)
    seconds = time.monotonic() - began
    print(f"{question}: {len(museum.requests)} requests in {seconds:.1f} s", flush=True)
    assert done.stderr == "", done.stderr
    return done.stdout, len(museum.requests), seconds


def check_shortest(museum, steps, requests_in_small_rounds):
    """It may take a tenth more requests than in small rounds, and twice as long as reading all."""
    story, requests, seconds = ask(museum, "vase bowl --shortest")
    assert f"\n{steps}. " in story and f"\n{steps + 1}. " not in story, story
    assert story.endswith("This is the shortest chain.\n"), story
    assert requests <= requests_in_small_rounds * 11 // 10, requests

    story, _, seconds_for_all = ask(museum, "vase cup")
    assert story.startswith("No connection."), story
    assert seconds <= 2 * seconds_for_all, (seconds, seconds_for_all)
