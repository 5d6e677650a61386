# From This Object to That

Finds a short, historically possible chain of makers, owners and places between two museum objects.
It reads a collection server and a register of people and workshops, working outward from both
objects, and prints each sentence with the record that supports it.

## Running it
Build it with `stet build`, which writes tmp/main. To try it on the demo's invented museum, run
`python3 demo/museum.py 8642` in one terminal, and this in another:

    export COLLECTION_URL=http://127.0.0.1:8642/collection
    export REGISTER_URL=http://127.0.0.1:8642/register
    tmp/main heron-jug moon-clock

It prints:

    From the Heron Jug to the Moon Clock:

    1. The Heron Jug was made by Ada Finch in 1721. [objects/heron-jug]
    2. Ada Finch belonged to the Lantern Works from 1712 to 1730. [people/ada-finch]
    3. Bram Oake belonged to the Lantern Works from 1725 to 1741. [workshops/lantern-works]
       So Ada Finch and Bram Oake were both there from 1725 to 1730. [people/ada-finch, workshops/lantern-works]
    4. Bram Oake made the Tide Glass in 1738. [objects/tide-glass]
    5. The Tide Glass was owned by Dov Arden from 1770 to 1790. [people/dov-arden]
    6. Dov Arden made the Moon Clock between 1764 and 1766. [objects/moon-clock]

    Found with 10 requests.

The search stops at the first chain that it finds, so one through unread records may be shorter.
`--requests N` sets the allowance for both servers together, which is 200 by default. Each page,
redirect and retry counts.

| Exit code | Meaning | In the demo |
|-|-|-|
| 0 | Here is a chain | `heron-jug fox-locket` |
| 1 | No connection: all that either object leads to was read | `reed-flute salt-spoon` |
| 2 | No such object, or a wrong option or setting | `heron-jug glass-slipper` |
| 3 | Not settled: the requests ran out | `heron-jug moon-clock --requests 5` |
| 4 | Not settled: some records couldn't be read | any two, with the server stopped |
| 5 | The answer couldn't be printed | |

## The servers
The collection answers `GET /objects/KEY` and `/places/KEY`, and the register `/people/KEY` and
`/workshops/KEY`. A key is ASCII letters and digits, and may have `.`, `_` or `-` after the first.

    {"id": "people/ada-finch", "name": "Ada Finch", "began": 1694, "ended": 1731, "pages": 1,
     "links": [{"relation": "made", "to": "objects/heron-jug", "years": {"first": 1721, "last": 1721}}]}

- `began`, `ended`, `pages` and `years` may be left out. Years include both ends, and are negative
  for BC.
- A person `made` or `owned` an object, `belonged_to` a workshop or `lived_in` a place, and an
  object was `kept_in` a place. Either record may list the link, or both, under the same relation.
- A long record's other pages are at `?page=2` and so on, in the same form.
- An old id answers with an HTTP redirect to the new one, or with the record under its new `id`.

## What's proved and what's tested
**Checked on every run.** A chain is checked against the fetched records before it's printed, and
the program would crash rather than print one that failed. It's proved that the search returns no
unchecked chain, and that in a chain that passes:
- The steps join the two objects, and each is a link on the fetched page that it names.
- No person or object appears twice, even through a redirect.
- Each step's years are within both ends' lifetimes.
- Two who meet at a workshop or a place were, by the records cited, both there in the same year.

**Proved.**
- A search makes no more HTTP calls than its allowance, and nothing else makes any.
- A search ends with "no connection" only if both objects, and every page, link and redirect that
  they lead to, were read without a failure. So running out of requests can't cause it.

**Only tested.** That a chain is found whenever the records read hold one, and is their shortest, is
tested against a slow model on random museums. "No connection" relies on that too. Reading the
replies, postponing huge records, retrying, the sentences and the exit codes are tested by examples,
with simulated failures, and by running the built program against real sockets.
