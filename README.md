# From This Object to That

Finds a short, historically possible chain of makers, owners and places between two museum objects.
It reads a collection server and a register of people and workshops, working outward from both
objects, and prints each sentence with the record that supports it.

## Running it
Build it with `stet build`, which writes tmp/main. To try it on the demo's invented museum, run
`python3 demo/museum.py 8642` in one terminal, and this in another:

    export COLLECTION_URL=http://127.0.0.1:8642/collection
    export REGISTER_URL=http://127.0.0.1:8642/register
    tmp/main heron-jug moon-clock

It prints:

    From the Heron Jug to the Moon Clock:

    1. The Heron Jug was made by Ada Finch in 1721. [objects/heron-jug]
    2. Ada Finch belonged to the Lantern Works from 1712 to 1730. [people/ada-finch]
    3. Bram Oake belonged to the Lantern Works from 1725 to 1741. [workshops/lantern-works]
       So Ada Finch and Bram Oake were both there from 1725 to 1730. [people/ada-finch, workshops/lantern-works]
    4. Bram Oake made the Tide Glass in 1738. [objects/tide-glass]
    5. The Tide Glass was owned by Dov Arden from 1770 to 1790. [people/dov-arden]
    6. Dov Arden made the Moon Clock between 1764 and 1766. [objects/moon-clock]

    Found with 10 requests.

`--requests N` sets the allowance for both servers together, which is 200 by default. Each page,
redirect and retry counts.

The search stops at the first chain that it finds, so one through unread records may be shorter.
With `--shortest` it goes on from there, within the same allowance, and shows a chain with the
fewest numbered steps in the records read. Once it has read over 10,000 links, it may spend up to a
tenth more requests on that, to save time. The exit code is still 0, and one of these lines follows
"Found with N requests.":

| Line | Meaning |
|-|-|
| This is the shortest chain. | It's *settled*, as Limits explains. If any link was skipped, a line says so |
| There may be a shorter chain: the allowance of 200 requests ran out. | Something that could help is still to be asked for |
| There may be a shorter chain: some records couldn't be read. | Nothing that could help is left to ask for. The unreadable records are listed |

`--skip-huge` leaves out huge records, such as a city or a dealer, and looks for a chain that passes
through none. A record is huge if its first page's links times its pages come to more than 50. That
page costs a request, but its other pages aren't asked for, nor anything that only it leads to. The
two objects are never left out. It works with the other options, and one of these lines may follow
"Found with N requests.":

| Line | Meaning |
|-|-|
| There may be a shorter chain, but only through a huge record. | With `--shortest`, it's settled among the chains that pass through none, but not among all. If any link was skipped, a line says so |
| This chain passes through a huge record. … | A *last resort*: no other was found, and the first pages that were read hold this one. The line goes on to say that every other lead was followed, that the allowance ran out, or that some records couldn't be read. `--shortest` adds no line of its own |

| Exit code | Meaning | In the demo |
|-|-|-|
| 0 | Here is a chain | `heron-jug fox-locket` |
| 1 | No connection: all that either object leads to was read | `reed-flute salt-spoon` |
| 2 | No such object, or a wrong option or setting | `heron-jug glass-slipper` |
| 3 | Not settled: the requests ran out | `heron-jug moon-clock --requests 5` |
| 4 | Not settled: some records couldn't be read | any two, with the server stopped |
| 5 | The answer couldn't be printed | |
| 6 | Not settled: all that's left to read is by way of huge records | `heron-jug reed-flute --skip-huge` |

## The servers
The collection answers `GET /objects/KEY` and `/places/KEY`, and the register `/people/KEY` and
`/workshops/KEY`. A key is ASCII letters and digits, and may have `.`, `_` or `-` after the first.

    {"id": "people/ada-finch", "name": "Ada Finch", "began": 1694, "ended": 1731, "pages": 1,
     "links": [{"relation": "made", "to": "objects/heron-jug", "years": {"first": 1721, "last": 1721}}]}

- `began`, `ended`, `pages` and `years` may be left out or null. Years include both ends, and are
  negative for BC. There's no year 0, so a 0 or a null for `began`, `ended`, `first` or `last`
  counts as left out. If `years` gives only one of `first` and `last`, the link is dated, for that
  one year alone. If it gives neither, the link is undated.
- A person `made` or `owned` an object, `belonged_to` a workshop or `lived_in` a place, and an
  object was `kept_in` a place. Either record may list the link, or both, under the same relation.
- A link whose relation is any other text is skipped, whatever else it holds. Any other flaw makes
  its page unreadable, including a link with no relation or a faulty link of a known one. If any
  link was skipped, "No connection" and "This is the shortest chain." get another line, which names
  one page that had such a link.
- A long record's other pages are at `?page=2` and so on, in the same form. One is unreadable if it
  has any links of known relations, and they're just those of the first page, in the same order. The
  reason given is `it repeats page 1`.
- An old id answers with an HTTP redirect to the new one, or with the record under its new `id`.
- After a 429 with no usable Retry-After, the program waits 1 s if it was the page's first try, and
  4 s if it was the second.

## Limits
- The records can't say whether a making was the first. So if an object has no `began`, the earliest
  year of the dated makings on the first page of its own record counts as its `began`, for every
  link but a dated making. Makings that are listed only elsewhere don't set that year, and later
  work can be mistaken for the first making.
- The records can't say how long someone lived if they have only one date. So for an undated link, a
  person with only `began` counts as having ended 110 years later, and one with only `ended` as
  having begun 110 years earlier. That year is never printed, and the real life may have been much
  shorter. Dated links, people with both dates or neither, and other kinds of record have no such
  limit, so they can still span centuries.
- A link with only one of its years counts for that year alone, even if the server meant "still
  there" or "since who knows when". So a meeting in any other year is missed. And a server that
  writes 0 for 1 BC loses that date.
- A page gets three tries, and is never asked for again. So a rate limit that gives no Retry-After,
  and lasts over 5 s, still loses that page.
- A search has no time limit, and prints nothing until it ends. Only the allowance bounds it, and
  each request may take 5 s and be followed by a pause.
- "No connection" is about the records that the two objects lead to, so there are links that it
  can't see:
  - A link may be listed at one end only. Someone who lists both objects is never found if nothing
    that was read lists them.
  - Records are taken not to change during a search. If a long record loses a link between two of
    its pages, another can move back a page unseen.
  - A server that sends the wrong page is only noticed if that repeats the first page's links of
    known relations. It isn't if the first page has none, if they come in another order, or if it's
    another page that's repeated. And a real page with just those links is taken for a repeat.
  - A record that's served under an old id is fetched again under its own. A link that only the copy
    under the old id has isn't used.
  - A link with an unknown relation is never followed, so nothing that only it leads to is read.
- A link may be listed at one end only, so being certain of the shortest chain would mean reading
  everything. A chain is settled when the records read hold no shorter one, and the rest can't hold
  a shorter one whose every link is listed at both its ends, with the same relation and years, under
  any of their ids. A page that's unread or unreadable might list anything, and an id that hasn't
  been read might be an old id for another. So a shorter chain can still be missed if one of its
  links is listed at one end only, or differently at the two.

## What's proved and what's tested
**Proved of a chain.** Each chain is also checked again before it's printed, and it's proved that
the check never refuses one.
- The steps join the two objects, and each is a link on the fetched page that it names.
- The records that were read hold no shorter chain. With `--skip-huge`, they may hold a shorter one
  through a huge record, unless the chain is a last resort.
- No person or object appears twice, even through a redirect or a record served under an old id.
- Each step's years are just those of its link in which both ends existed. If a making has no
  years, the maker was alive when the object began, where that's known.
- No undated step needs someone with only one known date to have lived over 110 years.
- Nothing is owned or kept before its `began`, or if it has none, before the earliest dated making
  on its first page. Other makings don't count, even one in the same chain (see Limits).
- Two who meet at a workshop or a place were, by the records cited, both there in the same year.
- The sentences give those steps' names, verbs, years and sources, in order, as src/wording.stet
  spells them out. None gives a year 0.

**Proved of `--shortest`.** All of the above still holds.
- A chain gets a line on whether it's the shortest just when the option was given. A last resort
  gets none, and nor do two ids for one object.
- "This is the shortest chain." is only said if the chain is settled, as Limits explains, whatever
  the unread and unreadable records would have said. What was read is taken not to change.
- It never loses the first chain that it found, or ends with a longer one.

**Proved of `--skip-huge`.**
- It never asks for a later page of a huge record, other than the two objects.
- A chain passes through a huge record just when its line says so. The records that were read then
  hold no chain without one.
- "Only through a huge record" is only said if the chain is settled among those that pass through
  none.
- "Every other lead was followed" and "Huge records were left out" are only said if there was a
  huge record, and all that the other records lead to was read without a failure.

**Proved of an answer with no chain.** It's never given if the records that were read hold a chain.
A record only counts as read once it's been fetched under its own id.
- "No connection" is only said once both objects, and every page, link and redirect that they lead
  to, have been read without a failure. So running out of requests can't cause it. Limits lists the
  links that it can't see.
- "The collection has no object" is only said after a 404 or a 410 for that object, or for where it
  redirects.
- A record that can't be read doesn't end the search while there are other leads, unless it's one of
  the two objects. Leads that `--skip-huge` leaves out don't count. Nor do those on a server that
  has been given up on, which are never asked for, so three failing records in a row can hide a
  chain. When it gives up on a server is only tested.

**Proved of every run.**
- It makes no more HTTP calls than its allowance. That each call is one request is only tested.
- It only says that the allowance ran out once its own count of requests has reached it.
- It only says that some records couldn't be read if a page was missing, failed, repeated page 1,
  redirected in a circle or was on a server that had been given up on.
- A later page that repeats its record's first page never counts as read.
- The line about skipped links follows "No connection" or a settled chain just when a page that was
  read had such a link, and it names such a page.
- Each page that it keeps is the one that a server sent, under its own id. A valid page of the
  record that was asked for is always kept, if it arrives whole in a 200 reply and isn't such a
  repeat. One that takes over 5 s, or is over 16 MiB, doesn't count as having arrived.
- If it finishes a search and can print, it prints that verdict, and exits with that verdict's code.

**Where the proofs stop.**
- They take a page to be what its JSON was parsed as, and a redirect to be what its Location was
  read as.
- They don't say that a search ends, that it spends its requests well, or that it never crashes.
- When it says "There may be a shorter chain", they don't say that the chain is really unsettled, or
  whether anything could still help.
- Of the text for "Not settled", they only cover the opening words, and they cover no list of unread
  records.

**Only tested.**
- Against a slow model, on random museums with huge records, several redirects in a row and lost
  records: that a chain is the shortest in the records read, that huge records are postponed, and
  that a search ends with the verdict that's due.
- Of `--shortest`, on random museums: that it first makes the requests that it would without the
  option, so that its first chain is the same, and that an answer with no chain doesn't change.
  Against a slow model, that it says a chain is settled, and stops, as soon as that's so. Which
  records it asks for, and that it spares a city when it can, are tested by examples. So is that in
  a large search it spends at most a tenth more requests, and at most twice the time of reading the
  whole museum, in cities of 20,000 to 30,000 people (test/york.py, and slow/cities.py by hand).
- Of `--skip-huge`, on random museums: that it asks for nothing that only a huge record leads to,
  and that a search which meets none makes the same requests and ends the same way. Against slow
  models, that it finds a chain without one just when there is one to find, and that `--shortest`
  stops as soon as that's settled.
- On generated cases: that a small allowance changes no verdict except into "the allowance ran
  out", and that a redirect is followed however its address is spelled. Also that a page gives all
  its links of known relations despite nulls, unknown relations and years that are left out or 0,
  that the skipped ones are counted, and that a faulty link makes it unreadable.
- By examples, with simulated failures, and by running the built program against real sockets:
  the addresses that are called, parsing the replies, retrying and its pauses, when a server is
  given up on, the count of requests and the list of unread records that are printed, and wrong
  options or settings.
