# Notes

README.md explains the terms, such as huge, settled and a repeat.

## Rules that must always hold
1. Every step comes from a record that was fetched, and names that record. Its sentence says what
   the record does, and gives no year that the record doesn't, nor a year 0.
2. No person or object appears twice, even under two ids of which one redirects to the other.
3. Two people are never linked through a workshop that they belonged to at different times. The same
   goes for any two people or objects at a place.
4. Nobody makes, owns or joins anything in a year when one of the two didn't exist. Nothing is owned
   or kept before the first making that its own first page gives, unless its `began` says so. No
   undated step needs someone with only one known date to have lived over 110 years.
5. I'm never told "No connection" because the requests ran out, because a record was left out, or
   because a record, a page or a link of a known relation couldn't be read. A repeat never counts as
   read.
6. If the records that were read hold a chain, I'm shown one. A chain needs the record of everyone
   and everything in it.
7. I'm only told that an object doesn't exist, or that a record couldn't be read, when that's so.
8. A null in place of a missing value, a year that's left out or 0, or a relation that the program
   doesn't know never costs me the rest of a page.
9. The servers never get more requests than I allowed.
10. I'm never told "This is the shortest chain." when the records read hold a shorter one, or the
    servers hold a shorter one whose links are all listed alike at both ends.
11. With the same servers and allowance, `--shortest` never loses me a chain, or gives me a longer
    one than I'd get without it.
12. With `--skip-huge`, no request is spent on a later page of a huge record, other than my two
    objects.

## Other rules
### Dates and chains
- If a link has no years left within both ends' lifetimes, it isn't used. Lifetimes come from a
  record's first page alone, so a `began` on a later one doesn't count.
- A dated making sets an object's first year even if it can't be a step itself, as when its maker
  had died or can't be read. If the object `ended` before that year, only a dated making is used.
- One shared year is enough for a meeting, but an undated link to a workshop or a place shows none.
  An undated ownership is used if the two lifetimes overlap. So is an undated making, unless the
  maker was born after the object began. For that, a `began` of -2147483648 counts as unknown.
- The 110 years for a person with one date skip the year 0, so from 50 BC they end in 61.
- A workshop or a place may appear twice. If Ada overlapped with Bram at a workshop, and Bram later
  with Cleo, the chain can pass through Ada, Bram and Cleo. It never goes from Ada straight to Cleo.
- Two makers or owners of one object needn't have met, and the chain doesn't say that they did.
- A name that begins a step only gets a capital if it starts with "the", so a step can read "1. a
  silver spoon was made by".

### Reading records
- A relation is known only by its exact spelling, so a link with `Made` is skipped. A link that
  gives `relation` twice is a flaw, and so is `"links": null`. Skipped links count toward being
  huge.
- A record can't be read if it redirects to another server, or to another kind of record. One that's
  served under an old id is missing if its own id gives a 404.
- Where an answer lists the records that couldn't be read, it names the first five. A long record's
  remaining pages are dropped once its server is given up on, so the count may leave some out.
- Requests go one at a time. A page is only tried again after no answer, or a 429, 502, 503 or 504.
  Except for a 429's longer waits, the three tries are followed by pauses of 0.25, 0.5 and 0.75 s,
  or by what Retry-After asks for if that's longer. If the allowance runs out first, that's what is
  reported, and the page isn't listed as unreadable.
- A repeat doesn't keep its record's other pages from being asked for.

### What's read for a first chain
- The two ends take turns, but an unread record that both lead to is read first.
- A record that's only named by an undated link to a workshop or a place may give the years, so it's
  read after that end's other leads. A huge record's other pages, and all that's only reached
  through it, come after that.
- Records that the dates seem to rule out are read last, but before "No connection" is said, since a
  link may be listed at only one end. So in a large museum, "Not settled" is far likelier.
- With `--skip-huge`, a huge record is left out under all its ids. It's still "No connection" if
  leaving records out left nothing unread.

### What's read for a shorter chain
- It only asks for an id or a page that a shorter chain, with its links listed alike at both ends,
  would come to first from either object. So it doesn't follow a link that one end is known to leave
  out, though the chain that's shown may use one.
- An id that couldn't be read, even for a 404 or a circle of redirects, might still be an old id for
  any record of its kind. So the other end's leads are read, in case one of them is that record.
- An id that both ends name is read first, if it would make the chain shorter. Otherwise it works
  from the end that has fewer requests left to make, nearest first. A huge record's other pages wait
  for that end's other leads, and for the other end's if those take at most 50 requests. What a huge
  record lists waits for its pages.
- It looks again after each of the first 256 requests that follow the first chain. After that, up to
  one request in 256 may come after the chain was settled. Past 10,000 links, that's one in 32 of
  all its requests.
- With `--skip-huge`, it makes no request just to rule out a chain through a huge record. It only
  says "This is the shortest chain." if what it has read does that too.
