#!/usr/bin/env python3
# Runs the built command against the demo's museum, over a real socket.
import sys

sys.dont_write_bytecode = True
from helpers.program import exhibit, run

museum = exhibit()

code, story = run(museum, "heron-jug moon-clock")
assert (code, story) == (0, """\
From the Heron Jug to the Moon Clock:

1. The Heron Jug was made by Ada Finch in 1721. [objects/heron-jug]
2. Ada Finch belonged to the Lantern Works from 1712 to 1730. [people/ada-finch]
3. Bram Oake belonged to the Lantern Works from 1725 to 1741. [workshops/lantern-works]
   So Ada Finch and Bram Oake were both there from 1725 to 1730. [people/ada-finch, workshops/lantern-works]
4. Bram Oake made the Tide Glass in 1738. [objects/tide-glass]
5. The Tide Glass was owned by Dov Arden from 1770 to 1790. [people/dov-arden]
6. Dov Arden made the Moon Clock between 1764 and 1766. [objects/moon-clock]

Found with 10 requests.
"""), story
assert len(museum.requests) == 10, museum.requests
assert not any("citizen" in path or "?page" in path for path in museum.requests), museum.requests

assert run(museum, "heron-jug moon-clock --skip-huge") == (0, story)
assert not any("citizen" in path or "?page" in path for path in museum.requests), museum.requests

# The records around the Moon Clock settle it, so Great Harwick isn't paged through.
for objects in "heron-jug moon-clock", "moon-clock heron-jug":
    code, story = run(museum, f"{objects} --shortest")
    assert code == 0 and "\n6. " in story and "\n7. " not in story, story
    count = len(museum.requests)
    assert story.endswith(f"Found with {count} requests.\nThis is the shortest chain.\n"), story
    assert count <= 20 and not any("?page" in path for path in museum.requests), museum.requests

code, story = run(museum, "reed-flute salt-spoon")
assert code == 1 and story.startswith("No connection."), story
assert run(museum, "reed-flute salt-spoon --skip-huge") == (1, story) and len(museum.requests) == 5

# Only Great Harwick is left to read, so this stops well short of the allowance.
code, story = run(museum, "heron-jug reed-flute --skip-huge")
assert code == 6 and story.startswith("Not settled. Huge records were left out"), story
assert not any("citizen" in path or "?page" in path for path in museum.requests), museum.requests

code, story = run(museum, "heron-jug reed-flute")
assert code == 3 and story.startswith("Not settled.") and len(museum.requests) == 200, story

# A server that hangs up on every other request still gets no more than the allowance.
respond = museum.respond


def hang_up_half_the_time(target):
    response = respond(target)
    return response if len(museum.requests) % 2 else (None, {}, "")


museum.respond = hang_up_half_the_time
code, story = run(museum, "heron-jug moon-clock --requests 7")
assert code == 3 and len(museum.requests) == 7, (story, museum.requests)
