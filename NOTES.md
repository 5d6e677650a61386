# Notes

## Rules that must always hold
1. Every step comes from a record that was fetched, and names that record.
2. No person or object appears twice, even under two ids of which one redirects to the other.
3. Two people are never linked through a workshop that they belonged to at different times. The same
   goes for any two people or objects at a place.
4. Nobody makes, owns or joins anything in a year when one of the two didn't exist.
5. I'm never told that there's no connection because the requests ran out, or because a record
   couldn't be read or was left out.
6. The servers never get more requests than I allowed.
7. If the records that were read hold a chain, I'm shown one. A chain needs the record of everyone
   and everything in it.
8. I'm only told that an object doesn't exist, or that a record couldn't be read, when that's so.
9. Each sentence says what its record does, and gives no year that the record doesn't.
10. A null in place of a missing value, or a relation that the program doesn't know, never costs me
    the rest of a page.
11. I'm never told "No connection" when a link of a known relation couldn't be read.
12. Nothing is owned or kept before the first making that its own record's first page gives, unless
    its `began` says so.
13. I'm never told "This is the shortest chain." when the records read hold a shorter one, or the
    servers hold a shorter one whose links are all listed alike at both ends.
14. With the same servers and allowance, `--shortest` never loses me a chain, or gives me a longer
    one than I'd get without it.
15. With `--skip-huge`, no request is spent on a later page of a huge record, other than my two
    objects.
16. A page that only repeats its record's first page never counts as read. README.md says what
    counts as a repeat.
17. No undated step needs someone with only one known date to have lived over 110 years.
18. A year that's null, left out or 0 never costs me a page, and no sentence gives a year 0.

## Other rules
- A category is any record with many links, such as a city. It's huge if its first page's links
  times its pages come to more than 50, counting links that are skipped. Its other pages, and all
  that's only reached through it, wait until that end of the search has no other leads. It can still
  be part of a chain. `--skip-huge` leaves it out instead.
- The two ends take turns, but an unread record that both lead to is read first. A record that's
  only named by an undated link to a workshop or a place may give the years, so it's read after that
  end's other leads, and before a huge record's.
- A link's years are cut down to both ends' lifetimes, and printed that way. If none are left, the
  link isn't used. Lifetimes come from a record's first page alone, so a `began` on a later one
  doesn't count.
- A dated making sets an object's first year even if it can't be a step itself, as when its maker
  had died or can't be read. If the object `ended` before that year, only a dated making is used.
- One shared year is enough for a meeting. An undated link to a workshop or a place shows none. An
  undated ownership is used if the two lifetimes overlap. So is an undated making, unless the maker
  was born after the object began. For that, a `began` of -2147483648 counts as unknown.
- The 110 years for a person with one date skip the year 0, so from 50 BC they end in 61.
- A workshop or a place may appear twice. If Ada overlapped with Bram at a workshop, and Bram later
  with Cleo, the chain can pass through Ada, Bram and Cleo. It never goes from Ada straight to Cleo.
- One record that states a step is enough, even if another disagrees. So if a workshop has Ada there
  until 1745, she meets someone who came in 1740, even if her own record says that she left in 1710.
- Two makers or owners of one object needn't have met, and the chain doesn't say that they did.
- Records that the dates seem to rule out are read last, but before "no connection" is said, since a
  link may be listed at only one end. So in a large museum, "not settled" is far likelier.
- A record can't be read if it's missing, invalid or has a page over 16 MiB, or redirects in a
  circle, to another server or to another kind of record. The search goes on without it. If no chain
  is found, or `--shortest` says that some couldn't be read, the first five such records are listed.
- A page that repeats page 1 isn't tried again, and its record's other pages are still asked for.
- A relation is known only by its exact spelling, so a link with `Made` is skipped. A link that
  gives `relation` twice is a flaw, and so is `"links": null`, since `links` can't be left out.
- A record that's served under an old id only counts as a redirect, and is fetched again under its
  own, or one person could pass for two. That costs a request, and if its own id gives a 404, it's
  missing.
- Requests go one at a time, and each has 5 s. After no answer, or a 429, 502, 503 or 504, a page
  gets up to three tries. They're followed by pauses of 0.25, 0.5 and 0.75 s, or by what Retry-After
  asks for if that's longer. README.md gives those after a 429 without one. If the allowance runs
  out first, that's what is reported, and the page isn't listed as unreadable.
- A server is left alone for the rest of a search once three pages in a row have used up their
  tries, or it asks for a pause of over 10 s. A long record's remaining pages are then dropped, so
  the count of what couldn't be read may leave some of them out.
- Two ids for the same object are reported as the same object, with exit code 0.

## Other rules of `--shortest`
- Until it has a chain, it makes the same requests as without the option. Then it only asks for what
  could be part of a shorter chain whose links are listed alike at both ends. So it doesn't follow a
  link that one end is known to leave out, though the chain that's shown may use one.
- An id that couldn't be read, even for a 404 or a circle of redirects, might still be an old id for
  any record of its kind. So the other end's leads are read, in case one of them is that record.
- What could still help is an unread id or page that such a chain would come to first, from either
  object. An id that no such chain names is left alone.
- An id that both ends name is read first, if it would make the chain shorter. Otherwise it works
  from the end that has fewer requests left to make, nearest first. A huge record's other pages wait
  for that end's other leads, and for the other end's if those take at most 50 requests. What a huge
  record lists waits for its pages.
- Once it has a chain, it looks again after each of the next 256 requests. After that it looks less
  often, so up to one request in 256 may come after the chain was settled. Once it has read over
  10,000 links of known relations, that's one in 32 of all its requests. The search may then take up
  to a tenth more in all, within the allowance.

## Other rules of `--skip-huge`
- A huge record of any kind is left out, under all its ids, unless it's one of my two objects. Only
  its first page is asked for, and nothing that only it leads to.
- A chain through a huge record is a last resort, for when the requests or the other leads have run
  out. It's the shortest in the records read, and `--shortest` adds nothing to that answer.
- With no chain at all, it's only "No connection" if leaving records out left nothing unread.
  Otherwise it's "Not settled". Huge records are only given as the reason once every other lead has
  been followed without a failure.
- `--shortest` stops once no chain without a huge record could be shorter. It makes no request just
  to rule out one through a huge record, and only says "This is the shortest chain." if what it has
  read does that too.
