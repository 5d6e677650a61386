#!/usr/bin/env python3
# Runs the built command on museums that take thousands of requests. SCALE multiplies their size.
import json
import os
import random
import sys

sys.dont_write_bytecode = True
from helpers.program import Museum, run

scale = int(os.environ.get("SCALE", "1"))


def two_objects():
    museum = Museum()
    museum.add("objects/a", "A")
    museum.add("objects/z", "Z")
    return museum


def search(title, museum, allowance, *options):
    """Asks about A and Z, and checks that no page is asked for twice, or beyond the allowance."""
    code, story = run(museum, f"a z --requests {allowance} {' '.join(options)}", title)
    assert len(set(museum.requests)) == len(museum.requests) <= allowance
    return code, story


def city(people):
    """Object A is in a city with three centuries of people, and Z has no links at all."""
    museum = two_objects()
    museum.add("places/city", "City")
    museum.link("objects/a", "kept_in", "places/city", 1600, 1610)
    dice = random.Random(1)
    for n in range(people):
        year = dice.randrange(1600, 1900)
        museum.add(f"people/p{n}", f"P{n}")
        museum.link(f"people/p{n}", "lived_in", "places/city", year, year + dice.randrange(30))
    return museum


def generations(people):
    """Each member of a workshop overlaps only with the one before and the one after."""
    museum = two_objects()
    museum.add("workshops/w", "W")
    for n in range(people):
        museum.add(f"people/p{n}", f"P{n}")
        museum.link(f"people/p{n}", "belonged_to", "workshops/w", n + 1, n + 2)
    museum.link("people/p0", "made", "objects/a")
    museum.link(f"people/p{people - 1}", "made", "objects/z")
    return museum


def two_cities(people):
    """Each object is in a city of its own. All that joins them is a chain of eight steps."""
    museum = two_objects()
    dice = random.Random(1)
    for end in "az":
        museum.add(f"places/{end}", "City")
        museum.link(f"objects/{end}", "kept_in", f"places/{end}", 1600, 1900)
        for n in range(people):
            year = dice.randrange(1600, 1900)
            museum.add(f"people/{end}{n}", f"P{n}")
            museum.link(f"people/{end}{n}", "lived_in", f"places/{end}", year, year + dice.randrange(30))
    objects = ["objects/a", "objects/b", "objects/c", "objects/d", "objects/z"]
    for id in objects[1:-1]:
        museum.add(id, "Thing")
    for n in range(4):
        museum.add(f"people/owner{n}", "Owner")
        for id in objects[n : n + 2]:
            museum.link(f"people/owner{n}", "owned", id)
    return museum


def dealers(people):
    """Object A's owners are all huge, as each of them owned 60 other objects."""
    museum = two_objects()
    for n in range(60):
        museum.add(f"objects/o{n}", "Thing")
    for n in range(people):
        museum.add(f"people/p{n}", f"P{n}")
        for id in ["objects/a", *(f"objects/o{other}" for other in range(60))]:
            museum.link(f"people/p{n}", "owned", id)
    return museum


museum = city(4000 * scale)
code, story = search("all of a city", museum, 10**18)
assert code == 1 and len(museum.requests) == 3 + 4100 * scale, story

museum = city(50_000 * scale)
code, story = search("part of a huge city", museum, 3000 * scale)
assert code == 3 and len(museum.requests) == 3000 * scale, story

code, story = search("a long chain", generations(400 * scale), 10**18)
assert code == 0 and story.count("were both there") == 400 * scale - 1, story

code, story = search("a long chain, settled", generations(400 * scale), 10**18, "--shortest")
assert code == 0 and story.endswith("This is the shortest chain.\n"), story

# Only one city's people have to be read, to show that none of them knew the other's.
museum = two_cities(3000 * scale)
code, story = search("one of two cities", museum, 10**18, "--shortest")
assert code == 0 and "\n8. " in story and story.endswith("This is the shortest chain.\n"), story
assert len(museum.requests) < 3300 * scale, story

code, story = search("round two cities", two_cities(3000 * scale), 10**18, "--shortest", "--skip-huge")
assert code == 0 and "\n8. " in story and "\nFound with 11 requests.\n" in story, story
assert story.endswith("There may be a shorter chain, but only through a huge record.\n"), story

museum = dealers(2000 * scale)
code, story = search("many huge records", museum, 10**18, "--skip-huge")
assert code == 6 and len(museum.requests) == 1 + 2050 * scale, story

# One page of nearly 16 MiB, the most that's taken. A's earliest making is its last known link.
museum = two_objects()
museum.add("people/p", "P", ended=None)
museum.link("people/p", "made", "objects/z")
museum.link("people/p", "owned", "objects/a", 1, 200_000)
years = [{"first": n, "last": n} for n in range(150_000, 1000, -1)]
links = [{"relation": "made", "to": "people/q", "years": each} for each in years]
links += [{"relation": "taught"}] * 160_000
page = json.dumps({"id": "objects/a", "name": "A", "links": links})
assert 15 << 20 < len(page) < 16 << 20, len(page)
respond = museum.respond


def respond_with_the_page(target):
    status, headers, body = respond(target)
    return status, headers, page if target.endswith("objects/a") else body


museum.respond = respond_with_the_page
code, story = search("the largest page", museum, 200)
assert code == 0 and "A was owned by P from 1001 to 200000." in story, story
assert search("the largest page, kept", museum, 200, "--skip-huge") == (code, story)
