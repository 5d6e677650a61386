# From This Object to That

This command tells a visitor to a history exhibit how two museum objects are connected. It reads a
collection server and a register of people and workshops, working outward from both objects, until
it finds a short chain of makers, owners and places that the dates allow. It prints each step as a
sentence, with the record that supports it.

## Running it
Build the program, and start the demo's invented museum:

    stet build
    python3 demo/museum.py 8642

Then, in another terminal, say where the two servers are, and name two objects:

    export COLLECTION_URL=http://127.0.0.1:8642/collection
    export REGISTER_URL=http://127.0.0.1:8642/register
    tmp/main heron-jug moon-clock

It prints:

    From the Heron Jug to the Moon Clock:

    1. The Heron Jug was made by Ada Finch in 1721. [objects/heron-jug]
    2. Ada Finch belonged to the Lantern Works from 1712 to 1730. [people/ada-finch]
    3. Bram Oake belonged to the Lantern Works from 1725 to 1741. [workshops/lantern-works]
       So Ada Finch and Bram Oake were both there from 1725 to 1730. [people/ada-finch, workshops/lantern-works]
    4. Bram Oake made the Tide Glass in 1738. [objects/tide-glass]
    5. The Tide Glass was owned by Dov Arden from 1770 to 1790. [people/dov-arden]
    6. Dov Arden made the Moon Clock between 1764 and 1766. [objects/moon-clock]

    Found with 10 requests.

A search has an *allowance* of 200 requests for both servers together, which `--requests N` changes.
Each page, redirect and retry counts. If it has to stop without knowing whether there's a chain, its
answer begins with "Not settled".

| Exit code | Meaning | In the demo |
|-|-|-|
| 0 | Here is a chain, or the two ids are one object. | `heron-jug fox-locket` |
| 1 | There's no connection. All that either object leads to was read. | `reed-flute salt-spoon` |
| 2 | There's no such object, or an option or a setting is wrong. | `heron-jug glass-slipper` |
| 3 | The allowance ran out. | `heron-jug moon-clock --requests 5` |
| 4 | Some records couldn't be read. | any two, with the server stopped |
| 5 | The answer couldn't be printed. | |
| 6 | All that's left to read is by way of records that `--skip-huge` left out. | `heron-jug reed-flute --skip-huge` |

### Finding the shortest chain
The search stops at the first chain that it finds, so unread records may hold a shorter one. With
`--shortest` it reads on, within the same allowance, until the chain is *settled*. That means that
the records read hold no chain with fewer numbered steps, and that the others can't hold one whose
every link is listed alike at both its ends. The chain is then followed by "This is the shortest
chain." If the allowance ran out first, or only unreadable records could still help, it says "There
may be a shorter chain", and why.

### Leaving out huge records
A record, such as a city or a dealer, is *huge* if its first page's links times its pages come to
more than 50. The search usually leaves those until last. With `--skip-huge` it looks for a chain
through none of them. It reads only a huge record's first page, and nothing that only that record
leads to. The two objects are never left out.

If it finds no such chain, but the pages read hold one through a huge record, it shows the shortest
of those as a *last resort*. It then says "This chain passes through a huge record", and whether
every other lead was followed, the allowance ran out, or some records couldn't be read. `--shortest`
adds nothing to a last resort. If a chain is settled only among those that avoid huge records, it
says "There may be a shorter chain, but only through a huge record."

## What's proved and what's tested
`stet prove --thorough` checks the proofs, and `stet test --thorough --scripts` runs the tests.

**Every chain is proved true to the records.** Its steps join the two objects, and each is a link on
the fetched page that it names. No person or object appears twice, even under an old id. Two who
meet at a workshop or a place were, by the records cited, both there in the same year. A step's
years are just those of its link in which both ends existed, and an undated maker was alive when the
object began, where that's known. Where a date is missing, that holds with the first making or the
110 years that Limits describes. The sentences give the steps' names, verbs, years and sources, as
src/wording.stet spells them out, and never a year 0. Each chain is checked again before it's
printed, and that check is proved never to refuse one.

**What it says about a chain is proved.** The records read hold no shorter one, except through a
record that was left out. `--shortest` never loses the first chain or ends with a longer one. A line
on whether a chain is the shortest is printed just when that option was given and the chain isn't a
last resort. A chain is only called the shortest if it's settled, and "only through a huge record"
is only said if it's settled among those that avoid them. With `--skip-huge`, a chain passes through
a huge record just when it says so, and the records read then hold no other.

**The other answers are proved to be justified.** None is given if the records read hold a chain.
- "No connection" needs both objects, and every page, link and redirect that they lead to, to have
  been read without a failure. A record is only read under its own id, and a repeat of its first
  page doesn't count.
- "The collection has no object" needs a 404 or a 410 for that object, or for where it redirects.
- It only says that the allowance ran out once its count of requests has reached it.
- It only says that records couldn't be read if a page was missing, failed, repeated page 1,
  redirected in a circle or was on a server that it had given up on. That only ends a search with no
  chain if it's one of the two objects, or no other lead is left to ask for.
- "Huge records were left out" and "Every other lead was followed" need a huge record, and all that
  the other records lead to must have been read without a failure.

**Its requests and its output are proved too.** It makes no more HTTP calls than its allowance, and
with `--skip-huge` none for a later page of a record that's left out. Each page that it keeps is the
one that a server sent. It keeps every valid page that arrives whole in a 200 reply under the id
that was asked for, unless it's a repeat. If it finishes a search and can print, it prints that
verdict and exits with its code. The line about skipped links, which the next section describes, is
printed just when it's due, and names a page that had one.

**The proofs stop there.** They take a page to be what its JSON was parsed as, and a redirect to be
what its Location was read as. They don't say that a search ends, spends its requests well or never
crashes, or that there really is a doubt when it says "There may be a shorter chain". They cover
only the opening words of "Not settled", and no list of unreadable records.

**The rest is only tested.**
- Random museums are searched and compared with slow models. That tests that a search ends with the
  verdict that's due, postpones huge records, finds a chain without them whenever there is one, and
  stops as soon as a chain is settled.
- Other generated cases test parsing and redirects, that a small allowance changes a verdict only
  into "the allowance ran out", that `--shortest` begins with the same requests as a plain search
  and changes no answer that has no chain, and that `--skip-huge` asks for nothing that only a huge
  record leads to, and changes nothing if it meets none.
- Examples, simulated failures and runs over real sockets test which records are asked for, that
  each call is one request, retries and giving up on a server, the counts and lists that are
  printed, and wrong options or settings.
- In cities of 20,000 to 30,000 people, test/york.py and slow/cities.py test that `--shortest` makes
  at most a tenth more requests than it needs, and takes at most twice as long as reading
  everything. The second is run by hand.

## The servers
The collection answers `GET /objects/KEY` and `/places/KEY`, and the register `/people/KEY` and
`/workshops/KEY`. A key is ASCII letters and digits, and may have `.`, `_` or `-` after the first.

    {"id": "people/ada-finch", "name": "Ada Finch", "began": 1694, "ended": 1731, "pages": 1,
     "links": [{"relation": "made", "to": "objects/heron-jug", "years": {"first": 1721, "last": 1721}}]}

- `began`, `ended`, `pages` and `years` may be left out or null, but `pages` can't be 0. Years
  include both ends, and are negative for BC. There's no year 0, so a 0 or a null for `began`,
  `ended`, `first` or `last` counts as left out. If `years` gives only one of `first` and `last`,
  the link is for that one year alone. If it gives neither, the link is undated.
- A person `made` or `owned` an object, `belonged_to` a workshop or `lived_in` a place, and an
  object was `kept_in` a place. Either record may list the link, or both, under the same relation.
- A link whose relation is any other text is skipped, whatever else it holds. Any other flaw makes
  its page unreadable, including a link with no relation or a faulty link of a known one. If any
  link was skipped, "No connection" and a settled chain get another line, which names one page that
  had such a link.
- A long record's other pages are at `?page=2` and so on, in the same form. One is a *repeat*, and
  unreadable, if it has any links of known relations, and they're just those of the first page, in
  the same order. The reason given is `it repeats page 1`.
- An old id answers with an HTTP redirect to the new one, or with the record under its new `id`.

## Limits
**A chain is only as good as the records' dates.**
- The records can't say whether a making was the first. So if an object has no `began`, the earliest
  year of the dated makings on its own first page counts as that, for every link but a dated making.
  Later work can be mistaken for the first making, and so hide an earlier owner.
- That year ignores makings that are undated or listed only elsewhere, and it isn't cut to the
  maker's life. So a chain can still have an object owned before it's made, with no warning.
- For an undated link, a person with only `began` counts as having ended 110 years later, and one
  with only `ended` as having begun 110 years earlier. That year is never printed, and the real life
  may have been much shorter. Dated links, people with both dates or neither, and other kinds of
  record have no such limit, so they can still span centuries.
- A link with only one of its years misses a meeting in any other, even if the server meant "still
  there". A server that writes 0 for 1 BC loses that date.
- One record that states a step is enough, and the chain doesn't mention another that disagrees. If
  a workshop has Ada there until 1745, she meets someone who came in 1740, even if her own record
  says that she left in 1710.

**"No connection" can't see every link,** and only warns of skipped ones.
- A link may be listed at one end only. Someone who lists both objects is never found if nothing
  that was read lists them.
- Records are taken not to change during a search. If a long record loses a link between two of its
  pages, another can move back a page unseen.
- A server that sends the wrong page is only noticed if that's a repeat. It isn't if the first page
  has no links of known relations, if they come in another order, or if it's another page that's
  sent again. And a real page with just those links is taken for a repeat.
- A record that's served under an old id is fetched again under its own, so a link that only the
  first copy has isn't used.
- Nothing is read that only a skipped link leads to.

**A settled chain may not be the shortest,** since being certain would mean reading everything. It
allows for whatever an unread or unreadable page might list, and for any unread id being an old one.
But it misses a shorter chain if one of its links is listed at one end only, or with another
relation or other years at the two.

**A record can be huge with under 50 links.** At 40 links a page, one of 41 counts as 80.

**A failing server can hide a chain.**
- A reply has 5 s to arrive, and may be up to 16 MiB. If its body is too slow, the reason that's
  printed speaks of a timeout of "10 s by default", though the 5 s can't be changed.
- A page gets up to three tries, and is never asked for again. After a 429 with no usable
  Retry-After, the program waits 1 s before the second and 4 s before the third, so a longer rate
  limit loses that page.
- It gives up on a server for the rest of a search once three pages in a row have used up their
  tries, or it asks for a pause of over 10 s. Its other records then go unread, even if they'd have
  been served.

**A search has no time limit,** and prints nothing until it ends. Only the allowance bounds it, and
each request may be followed by a pause. `--shortest` also has to compute, which took 40 s for 200
requests between two cities of 150,000 people. Once it has read over 10,000 links of known
relations, it may spend up to a tenth more requests to save time.

## Where things are
NOTES.md has the rules that a change must keep. Start reading at src/search.stet, which runs the
searches in src/first_chain.stet and src/shorter_chain.stet. What each answer means is in
src/verdicts.stet, and the rules about dates are in src/dates.stet. Lemmas are in src/proofs/, and
tests of the whole command are in src/command/.
