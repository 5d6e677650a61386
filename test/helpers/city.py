"""A large city, and a check of what --shortest costs there, for test/york.py and slow/cities.py."""
import random

from .program import Museum, timed_run

AMPLE_REQUESTS = "--requests 100000"


def york(people, vase_years, bowl_years, seed=1):
    """Each person lived in a village first. The Vase and the Bowl were in York, and the Cup nowhere."""
    museum, dice = Museum(), random.Random(seed)
    for id in "objects/vase", "objects/bowl", "objects/cup", "places/york":
        museum.add(id, id)
    museum.link("objects/vase", "kept_in", "places/york", *vase_years)
    museum.link("objects/bowl", "kept_in", "places/york", *bowl_years)
    for n in range(people // 5):
        museum.add(f"places/v{n}", "a village")
    for n in range(people):
        who, year = f"people/p{n}", dice.randrange(1600, 1900)
        museum.add(who, who)
        museum.link(who, "lived_in", "places/york", year, year + dice.randrange(60))
        village = f"places/v{dice.randrange(people // 5)}"
        museum.link(who, "lived_in", village, year - dice.randrange(15, 30), year)
    return museum


def check_shortest(museum, steps, requests_in_small_rounds):
    """It may take a tenth more requests than in small rounds, and twice as long as reading all.

    `steps` and `requests_in_small_rounds` were measured with a program that keeps its rounds small
    however many links it has read. To measure them again, raise `many_links` in src/rounds.stet
    above the museum's count of links, and run this question. That takes a few minutes.
    """
    _, story, seconds = timed_run(museum, f"vase bowl --shortest {AMPLE_REQUESTS}")
    assert f"\n{steps}. " in story and f"\n{steps + 1}. " not in story, story
    assert story.endswith("This is the shortest chain.\n"), story
    assert len(museum.requests) <= requests_in_small_rounds * 11 // 10, len(museum.requests)

    _, story, seconds_for_all = timed_run(museum, f"vase cup {AMPLE_REQUESTS}")
    assert story.startswith("No connection."), story
    assert seconds <= 2 * seconds_for_all, (seconds, seconds_for_all)
